// Circulates a small bundle, amends it, and prints what the parties would be sent.
#include <iostream>

#include "hearing_bundle.hpp"

using namespace hearing;

int main() {
  Bundle bundle;
  BinderId pleadings = bundle.add_binder("Pleadings", "A");
  BinderId exhibits = bundle.add_binder("Exhibits", "B");

  // The numbers are this program's own keys for its page images.
  bundle.add_document("Statement of Claim", {101, 102, 103}, end_of(pleadings));
  DocumentId defence = bundle.add_document("Defence", {201, 202}, end_of(pleadings));
  DocumentId letter = bundle.add_document("Letter of 3 May", {301}, end_of(exhibits));
  bundle.add_document("Charterparty", {401, 402, 403}, end_of(exhibits));
  bundle.cite(bundle.page_labelled("B/2"), bundle.page_labelled("B/4"));
  std::string first_mark = bundle.mark_of(bundle.circulate());

  bundle.add_document("Reply", {501, 502}, after(defence));
  bundle.withdraw_document(letter);
  bundle.insert_pages({404}, Side::after, bundle.page_labelled("B/2"));
  bundle.replace_page(bundle.page_labelled("B/4"), 405);
  bundle.circulate();

  for (const IndexEntry &entry : bundle.index()) {
    std::cout << "Tab " << entry.tab->text << ", " << entry.title << ": " << entry.pages << "\n";
  }
  std::cout << "\nCited: " << bundle.current_citations()[0].text << "\n\n";

  // Whoever holds a set gives the mark that's printed on it.
  Edition held = bundle.edition_marked(first_mark);
  std::cout << "From " << first_mark << " to " << bundle.mark_of(bundle.edition()) << ":\n";
  for (const std::string &sentence : bundle.instructions_from(held).sentences) {
    std::cout << sentence << "\n";
  }
}
