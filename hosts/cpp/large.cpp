// Takes a very large arbitration through 30 editions, and prints how long each stage took. Given an
// argument, it puts the binders in 26 sections.
#include <chrono>
#include <random>

#include "expect.hpp"

using namespace hearing;

namespace {

constexpr int binder_count = 250, document_count = 10'000, pages_per_document = 10;
constexpr int edition_count = 30, changes_per_edition = 100;

template <class Stage> void timed(const char *name, Stage stage) {
  auto start = std::chrono::steady_clock::now();
  stage();
  std::chrono::duration<double> took = std::chrono::steady_clock::now() - start;
  std::printf("%6.3f s  %s\n", took.count(), name);
}

}  // namespace

int main(int argc, char **) {
  bool has_sections = argc > 1;
  Bundle bundle;
  std::mt19937 random(1);
  std::vector<DocumentId> documents;

  timed("add 100,000 pages", [&] {
    std::vector<BinderId> binders;
    for (int i = 0; i < binder_count; i++) {
      std::string name = std::to_string(i), section(1, char('A' + i % 26));
      binders.push_back(has_sections ? bundle.add_binder(name, section) : bundle.add_binder(name));
    }
    for (int i = 0; i < document_count; i++) {
      Place place = end_of(binders[random() % binder_count]);
      documents.push_back(bundle.add_document("Exhibit", new_images(pages_per_document), place));
    }
  });

  std::vector<Sheet> first;
  timed("list the sheets", [&] { first = bundle.sheets(); });
  timed("find 100 draft pages by label", [&] {
    for (size_t at = 0; at < first.size(); at += 1000) {
      EXPECT(bundle.page_labelled(first[at].label.text) == first[at].page);
    }
  });
  if (has_sections) {
    timed("find 100 draft documents by tab", [&] {
      for (size_t at = 0; at < first.size(); at += 1000) {
        std::string section = first[at].label.text.substr(0, 1);
        EXPECT(bundle.document_at_tab(section, first[at].tab->text) == first[at].document);
      }
    });
  }
  timed("cite every document", [&] {
    for (size_t at = 0; at < first.size(); at += pages_per_document) {
      bundle.cite(first[at].page, first[at + pages_per_document - 1].page);
    }
  });

  timed("amend and circulate 30 editions", [&] {
    for (int edition = 1; edition < edition_count; edition++) {
      bundle.circulate();
      for (int i = 0; i < changes_per_edition; i++) {
        DocumentId &document = documents[random() % documents.size()];
        DocumentId added = bundle.add_document("Late exhibit", new_images(40), after(document));
        bundle.retitle(document, "Exhibit of edition " + std::to_string(edition));
        if (i % 2 == 0) bundle.replace_page(bundle.pages_of(document)[0], new_images(1)[0]);
        else bundle.withdraw_document(std::exchange(document, added));
      }
    }
    bundle.circulate();
  });

  timed("save and load", [&] { bundle = Bundle::load(bundle.save()); });
  timed("list the index", [&] { EXPECT(bundle.index().size() > document_count); });
  timed("list the first index", [&] { EXPECT(bundle.index_in(1).size() == document_count); });
  timed("list the citations", [&] { EXPECT(bundle.current_citations().size() == document_count); });

  timed("cite all of the first edition", [&] { bundle.cite_in(1, first[0].page, first.back().page); });
  EXPECT(bundle.current_citations().back().pages.size() == first.size());

  timed("look for changes", [&] { EXPECT(!bundle.has_uncirculated_changes()); });

  std::string mark;
  timed("work out a mark", [&] { mark = bundle.mark_of(edition_count); });
  timed("look up a mark", [&] { EXPECT(bundle.edition_marked(mark) == edition_count); });

  Instructions instructions;
  timed("work out instructions", [&] { instructions = bundle.instructions_from(1); });
  std::vector<Sheet> current = bundle.sheets();
  EXPECT(is_in_label_order(current));
  EXPECT(follow(first, instructions.steps) == current);

  timed("rename every binder", [&] {
    for (const Binder &each : bundle.list_binders()) bundle.rename_binder(each.id, "Box " + each.name);
  });
  bundle.circulate();
  timed("work out instructions to rename them", [&] {
    instructions = bundle.instructions_from(bundle.edition_marked(mark));
  });
  EXPECT(instructions.renamings.size() == binder_count && instructions.steps.empty());
}
