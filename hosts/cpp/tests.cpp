// Makes every call through the C++ class. The rules themselves are tested beside the library.
#include <thread>

#include "expect.hpp"

using namespace hearing;

namespace {

template <class Call> bool is_refused(bundle_Problem problem, Call call) {
  try {
    call();
  } catch (const Refused &refusal) {
    return refusal.problem == problem && refusal.what()[0] != '\0';
  }
  return false;
}

std::string labels(const Bundle &bundle) {
  std::string text;
  for (const Sheet &sheet : bundle.sheets()) text += (text.empty() ? "" : " ") + sheet.label.text;
  return text;
}

struct Draft {
  Bundle bundle;
  BinderId binder = bundle.add_binder("Volume 1");
  DocumentId claim = bundle.add_document("Claim", {11, 12, 13}, end_of(binder));
  DocumentId contract = bundle.add_document("合同", {21, 22}, after(claim));
};

void a_draft_is_renumbered_and_citations_follow() {
  auto [bundle, binder, claim, contract] = Draft();
  std::vector<PageId> pages = bundle.pages_of(contract);
  CitationId kept = bundle.cite(pages[0], pages[1]);
  bundle.remove_citation(bundle.cite(pages[0], pages[0]));
  EXPECT(bundle.current_citations()[0].text == "4–5");

  bundle.move_document(contract, before(claim));
  bundle.withdraw_pages({pages[0]});
  std::vector<Citation> citations = bundle.current_citations();
  EXPECT(citations.size() == 1 && citations[0].id == kept && citations[0].is_provisional);
  EXPECT(!citations[0].pages[0].label && citations[0].pages[0].status == Status::withdrawn);
  EXPECT(citations[0].pages[1].page == pages[1] && citations[0].pages[1].label->text == "1");
  EXPECT(bundle.edition() == 0 && bundle.has_uncirculated_changes());
}

void a_citation_can_go_by_an_edition() {
  Draft draft;
  Bundle &bundle = draft.bundle;
  std::vector<PageId> pages = bundle.pages_of(draft.claim);
  Edition read = bundle.circulate();
  bundle.replace_page(pages[1], 31);
  bundle.withdraw_pages({pages[2]});
  Edition next = bundle.circulate();

  CitationId late = bundle.cite_in(read, pages[0], pages[2]);
  EXPECT(is_refused(bundle_Problem_not_in_edition, [&] { bundle.cite_in(next, pages[0], pages[2]); }));
  std::vector<Citation> citations = bundle.current_citations();
  EXPECT(citations.size() == 1 && citations[0].id == late);
  EXPECT(citations[0].text == "1, 2 (replaced), 3 (withdrawn)");
}

void the_index_shows_inserted_and_withdrawn_pages() {
  auto [bundle, binder, claim, contract] = Draft();
  bundle.circulate();
  std::vector<PageId> pages = bundle.pages_of(claim);
  bundle.replace_document(claim, {{11, pages[0]}, {14}, {15, pages[1]}});
  bundle.retitle(claim, "Amended Claim");
  EXPECT(labels(bundle) == "1 1A 2 4 5");

  std::vector<IndexEntry> index = bundle.index();
  EXPECT(index.size() == 2 && index[0].title == "Amended Claim" && index[1].title == "合同");
  EXPECT(index[0].pages == "1–2, 3 (withdrawn)" && index[0].is_provisional);
  EXPECT(index[1].document == contract && index[1].binder == binder && !index[1].is_provisional);
  const Span &span = index[0].spans[0];
  EXPECT(span.first.text == "1" && span.last.text == "2" && span.page_count == 3);

  std::vector<IndexEntry> first = bundle.index_in(1);
  EXPECT(first.size() == 2 && first[0].title == "Claim" && first[0].pages == "1–3");
  EXPECT(is_refused(bundle_Problem_unknown_edition, [&b = bundle] { b.index_in(2); }));
}

void every_edition_can_be_brought_up_to_date() {
  auto [bundle, binder, claim, contract] = Draft();
  bundle.circulate();
  std::vector<Sheet> first = bundle.sheets();
  bundle.insert_pages({31}, Side::before, bundle.page_labelled("1"));
  bundle.replace_page(bundle.page_labelled("2"), 32);
  bundle.circulate();
  std::vector<Sheet> second = bundle.sheets();
  bundle.withdraw_document(contract);
  BinderId next = bundle.split_binder(bundle.page_labelled("3"), "Volume 2");

  EXPECT(is_refused(bundle_Problem_uncirculated_changes, [&b = bundle] { b.instructions_from(1); }));
  EXPECT(follow(first, bundle.instructions_between(1, 2).steps) == second);
  EXPECT(bundle.circulate() == 3 && bundle.sheets_in(1) == first);

  std::vector<Step> steps = bundle.instructions_from(1).steps;
  EXPECT(follow(first, steps) == bundle.sheets());
  EXPECT(follow(second, bundle.instructions_from(2).steps) == bundle.sheets());
  EXPECT(steps.size() == 4 && steps[0].action == Action::insert && steps[0].put_in[0].image == 31);
  EXPECT(steps[1].action == Action::replace && steps[1].put_in[0].document == claim);
  EXPECT(steps[2].action == Action::move && steps[2].put_in[0].binder == next);
  EXPECT(steps[3].action == Action::remove);
  EXPECT(bundle.instructions_from(1).replaces_index && !bundle.instructions_from(3).replaces_index);
  EXPECT(bundle.list_binders()[1].id == next && bundle.list_binders()[1].name == "Volume 2");
}

void binders_and_labels_sort_by_section() {
  Draft draft;
  Bundle &bundle = draft.bundle;
  bundle.add_binder("Exhibits", "c");
  bundle.add_binder("Annexes", "AA");
  EXPECT(is_refused(bundle_Problem_bad_section, [&] { bundle.add_binder("Other", ""); }));
  EXPECT(is_refused(bundle_Problem_bad_section, [&] { bundle.add_binder("Other", "\xc9"); }));

  std::vector<Binder> shelf = bundle.list_binders();
  EXPECT(shelf.size() == 3 && shelf[0].id == draft.binder && shelf[0].section.empty());
  EXPECT(shelf[1].section == "AA" && shelf[2].section == "C");

  for (const Binder &binder : shelf) bundle.add_document("Note", {31}, end_of(binder.id));
  std::vector<Sheet> sheets = bundle.sheets();
  EXPECT(labels(bundle) == "1 2 3 4 5 6 AA/1 C/1" && is_in_label_order(sheets));
  EXPECT(!(sheets[6].label == sheets[7].label) && bundle.page_labelled("c/1") == sheets[7].page);
}

void documents_in_a_section_have_tabs() {
  Draft draft;
  Bundle &bundle = draft.bundle;
  DocumentId first = bundle.add_document("Letter", {31}, end_of(bundle.add_binder("Letters", "B")));
  bundle.circulate();
  DocumentId late = bundle.add_document("Note", {32}, before(first));
  bundle.cite(bundle.page_labelled("5"), bundle.page_labelled("B/1"));
  EXPECT(bundle.document_at_tab("b", "0a") == late);
  EXPECT(is_refused(bundle_Problem_unknown_tab, [&] { bundle.document_at_tab("B", "2"); }));
  EXPECT(is_refused(bundle_Problem_bad_tab, [&] { bundle.document_at_tab("B", {}); }));

  std::vector<Sheet> sheets = bundle.sheets();
  EXPECT(!sheets[4].tab && sheets[5].tab->text == "0A" && *sheets[5].tab < *sheets[6].tab);
  EXPECT(!bundle.index()[1].tab && bundle.index_in(1)[2].tab->text == "1");
  std::vector<CitedPage> cited = bundle.current_citations()[0].pages;
  EXPECT(!cited[0].tab && cited[1].tab == sheets[5].tab);
}

void a_binder_can_be_renamed() {
  Draft draft;
  Bundle &bundle = draft.bundle;
  BinderId other = bundle.add_binder("Volume 2");
  std::string mark = bundle.mark_of(bundle.circulate());
  bundle.rename_binder(draft.binder, " 卷一 ");
  EXPECT(is_refused(bundle_Problem_duplicate_binder, [&] { bundle.rename_binder(other, "卷一"); }));
  EXPECT(is_refused(bundle_Problem_bad_name, [&] { bundle.rename_binder(other, {}); }));
  EXPECT(is_refused(bundle_Problem_unknown_binder, [&] { bundle.rename_binder(BinderId(2), "A"); }));
  EXPECT(bundle.list_binders()[0].name == "卷一" && bundle.index()[0].binder_name == "卷一");

  bundle.circulate();
  EXPECT(bundle.index_in(1)[0].binder_name == "Volume 1");
  std::vector<Renaming> renamings = bundle.instructions_from(bundle.edition_marked(mark)).renamings;
  EXPECT(renamings.size() == 1 && renamings[0].binder == draft.binder);
  EXPECT(renamings[0].first->text == "1" && renamings[0].from == "Volume 1" && renamings[0].to == "卷一");

  for (DocumentId document : {draft.claim, draft.contract}) bundle.withdraw_document(document);
  Edition emptied = bundle.circulate();
  bundle.rename_binder(draft.binder, "Spare");
  bundle.circulate();
  renamings = bundle.instructions_from(emptied).renamings;
  EXPECT(renamings.size() == 1 && !renamings[0].first && renamings[0].to == "Spare");
}

void a_set_from_another_copy_is_refused() {
  Draft ours, theirs;
  theirs.bundle.retitle(theirs.claim, "Amended Claim");
  std::string own = ours.bundle.mark_of(ours.bundle.circulate());
  std::string other = theirs.bundle.mark_of(theirs.bundle.circulate());
  EXPECT(own.size() == 10 && ours.bundle.edition_marked(" " + own + " ") == 1);
  EXPECT(is_refused(bundle_Problem_unknown_mark, [&] { ours.bundle.edition_marked(other); }));
  EXPECT(is_refused(bundle_Problem_bad_mark, [&] { ours.bundle.edition_marked({}); }));
  EXPECT(is_refused(bundle_Problem_unknown_edition, [&] { ours.bundle.mark_of(2); }));
}

void a_crowded_gap_stays_in_order_across_saves() {
  auto [bundle, binder, claim, contract] = Draft();
  for (int round = 0; round < 200; round++) {
    bundle.circulate();
    bundle = Bundle::load(bundle.save());
    bundle.insert_pages({round}, Side::after, bundle.page_labelled("2"));
  }

  std::vector<Sheet> sheets = bundle.sheets();
  EXPECT(sheets.size() == 205 && is_in_label_order(sheets));
  for (const Sheet &sheet : sheets) EXPECT(bundle.page_labelled(sheet.label.text) == sheet.page);
}

void several_threads_can_read_at_once() {
  Draft draft;
  draft.bundle.cite(draft.bundle.page_labelled("1"), draft.bundle.page_labelled("5"));
  draft.bundle.circulate();
  draft.bundle.insert_pages({31, 32}, Side::after, draft.bundle.page_labelled("2"));
  draft.bundle.circulate();

  auto read = [&bundle = std::as_const(draft.bundle)] {
    return labels(bundle) + bundle.index()[0].pages + bundle.current_citations()[0].text +
           bundle.instructions_from(1).sentences[0] + bundle.mark_of(1) + bundle.save();
  };
  std::string alone = read();
  std::vector<std::thread> readers;
  for (int i = 0; i < 4; i++) {
    readers.emplace_back([&] {
      for (int round = 0; round < 500; round++) EXPECT(read() == alone);
    });
  }
  for (std::thread &reader : readers) reader.join();
}

void bad_input_throws_and_changes_nothing() {
  Draft draft;
  Bundle &bundle = draft.bundle;
  std::string save = bundle.save();
  EXPECT(is_refused(bundle_Problem_bad_name, [&] { bundle.add_binder("caf\xe9"); }));
  EXPECT(is_refused(bundle_Problem_bad_name, [&] { bundle.add_binder({}); }));
  EXPECT(is_refused(bundle_Problem_no_pages, [&] { bundle.add_document("A", {}, after(draft.claim)); }));
  EXPECT(is_refused(bundle_Problem_unknown_page, [&] { bundle.replace_page(PageId(INT64_MIN), 1); }));
  EXPECT(is_refused(bundle_Problem_bad_label, [&] { bundle.page_labelled("\xff"); }));
  EXPECT(is_refused(bundle_Problem_bad_save, [&] { Bundle::load(save.substr(1)); }));
  EXPECT(is_refused(bundle_Problem_bad_save, [&] { Bundle::load({}); }));
  EXPECT(bundle.save() == save);
}

}  // namespace

int main() {
  a_draft_is_renumbered_and_citations_follow();
  a_citation_can_go_by_an_edition();
  the_index_shows_inserted_and_withdrawn_pages();
  every_edition_can_be_brought_up_to_date();
  binders_and_labels_sort_by_section();
  documents_in_a_section_have_tabs();
  a_binder_can_be_renamed();
  a_set_from_another_copy_is_refused();
  a_crowded_gap_stays_in_order_across_saves();
  several_threads_can_read_at_once();
  bad_input_throws_and_changes_nothing();
}
