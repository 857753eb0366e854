// Checks that a call's time doesn't grow with its pages times the bundle's. Each is given 40,000
// pages of 120,000, and is measured against listing the sheets, so that any machine will do.
#include <ctime>
#include <random>

#include "expect.hpp"

using namespace hearing;

namespace {

constexpr int page_count = 40'000, most_listings = 20;

template <class Call> double cpu_seconds(Call call) {
  std::clock_t start = std::clock();
  call();
  return double(std::clock() - start) / CLOCKS_PER_SEC;
}

// A long document between two others, all cited.
struct Case {
  std::optional<std::string_view> section;
  Bundle bundle{};
  BinderId binder = bundle.add_binder("Volume 1", section);
  DocumentId first = bundle.add_document("First", new_images(page_count), end_of(binder));
  DocumentId middle = bundle.add_document("Middle", new_images(page_count), end_of(binder));
  DocumentId last = bundle.add_document("Last", new_images(page_count), end_of(binder));
  std::vector<PageId> pages = bundle.pages_of(middle);
  CitationId cited = bundle.cite(pages.front(), pages.back());
  double listing = cpu_seconds([this] { bundle.sheets(); });
};

// The change has to be quick, and so does each call that comes after it.
template <class Change>
void expect_quick_in(Case c, const char *name, bool is_circulated, Change change) {
  if (is_circulated) c.bundle.circulate();
  auto check = [&](const char *stage, auto call) {
    double listings = cpu_seconds(call) / c.listing;
    if (listings < most_listings) return;
    std::fprintf(stderr, "%s: %s took as long as %.0f listings\n", name, stage, listings);
    std::exit(1);
  };

  check("the change", [&] { change(c); });
  check("circulating", [&] { c.bundle.circulate(); });
  check("the index", [&] { c.bundle.index(); });
  check("the first index", [&] { c.bundle.index_in(1); });
  check("the mark", [&] { c.bundle.edition_marked(c.bundle.mark_of(c.bundle.edition())); });
  check("the citations", [&] { c.bundle.current_citations(); });
  check("the instructions", [&] { c.bundle.instructions_from(1); });
  check("saving and loading", [&] { Bundle::load(c.bundle.save()); });
}

template <class Change> void expect_quick(const char *name, bool is_circulated, Change change) {
  expect_quick_in(Case{std::nullopt}, name, is_circulated, change);
  expect_quick_in(Case{"A"}, name, is_circulated, change);
}

// Keeps that share of the pages, and puts a new page behind that share.
auto new_version(double kept, double added) {
  return [=](Case &c) {
    std::mt19937 random(1);
    std::vector<NewPage> version;
    for (PageId page : c.pages) {
      if (std::bernoulli_distribution(kept)(random)) version.push_back({new_images(1)[0], page});
      if (std::bernoulli_distribution(added)(random)) version.push_back({new_images(1)[0]});
    }
    c.bundle.replace_document(c.middle, version);
  };
}

}  // namespace

int main() {
  expect_quick("move", false, [](Case &c) { c.bundle.move_document(c.middle, after(c.last)); });
  expect_quick("cite an edition", true, [](Case &c) { c.bundle.cite_in(1, c.pages[0], c.pages.back()); });
  for (bool is_circulated : {false, true}) {
    auto each = [&](const char *name, auto change) { expect_quick(name, is_circulated, change); };
    each("add", [](Case &c) { c.bundle.add_document("A", new_images(page_count), after(c.first)); });
    each("insert", [](Case &c) { c.bundle.insert_pages(new_images(page_count), Side::after, c.pages[9]); });
    each("split", [](Case &c) { c.bundle.split_binder(c.pages[9], "Volume 2"); });
    each("split before withdrawn pages", [](Case &c) {
      c.bundle.withdraw_document(c.last);
      c.bundle.circulate();
      c.bundle.split_binder(c.pages[9], "Volume 2");
    });
    each("add behind withdrawn pages", [](Case &c) {
      c.bundle.withdraw_document(c.last);
      c.bundle.withdraw_pages({c.pages.begin() + 1, c.pages.end()});
      c.bundle.add_document("A", new_images(page_count), after(c.middle));
      c.bundle.insert_pages(new_images(page_count), Side::after, c.pages[0]);
    });
    each("cite", [](Case &c) { c.bundle.cite(c.pages.front(), c.pages.back()); });
    each("withdraw a document", [](Case &c) { c.bundle.withdraw_document(c.middle); });
    each("withdraw pages", [](Case &c) {
      std::shuffle(c.pages.begin(), c.pages.end(), std::mt19937(1));
      c.pages.resize(page_count / 2);
      c.bundle.withdraw_pages(c.pages);
    });
    each("scan again", new_version(1, 0));
    each("replace whole", new_version(0, 1));
    each("rewrite", new_version(0.5, 0.5));
    each("put a page behind each", new_version(1, 1));
  }
}
