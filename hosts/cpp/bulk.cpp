// Checks that a call's time doesn't grow with its pages times the bundle's. Each is given 40,000
// pages of 120,000, and is measured against listing the sheets, so that any machine will do.
#include <ctime>

#include "expect.hpp"

using namespace hearing;

namespace {

constexpr int page_count = 40'000, most_listings = 20;

template <class Call> double cpu_seconds(Call call) {
  std::clock_t start = std::clock();
  call();
  return double(std::clock() - start) / CLOCKS_PER_SEC;
}

// A long document between two others.
struct Case {
  Bundle bundle;
  BinderId binder = bundle.add_binder("Volume 1");
  DocumentId first = bundle.add_document("First", new_images(page_count), end_of(binder));
  DocumentId middle = bundle.add_document("Middle", new_images(page_count), end_of(binder));
  DocumentId last = bundle.add_document("Last", new_images(page_count), end_of(binder));
  std::vector<PageId> pages = bundle.pages_of(middle);
  double listing = cpu_seconds([this] { bundle.sheets(); });

  template <class Call> void expect_quick(const char *name, Call call) {
    double took = cpu_seconds(call);
    std::printf("%6.3f s  %s\n", took, name);
    EXPECT(took < most_listings * listing);
  }
};

void a_translation_goes_behind_every_page() {
  Case c;
  c.bundle.circulate();
  std::vector<NewPage> version;
  for (PageId page : c.pages) {
    version.push_back({new_images(1)[0], page});
    version.push_back({new_images(1)[0]});
  }

  c.expect_quick("put a page behind each", [&] { c.bundle.replace_document(c.middle, version); });
}

}  // namespace

int main() { a_translation_goes_behind_every_page(); }
