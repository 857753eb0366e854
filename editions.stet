// Why an edition keeps its sheets, its index and its mark, whatever has been done since.

part of bundle

// Nothing that had been circulated by the time of `earlier` has been rewritten. Every call is
// proved to keep this.
spec fn Bundle.carries_on_from(self, earlier: Bundle) -> Bool {
  earlier.latest_edition <= @latest_edition
    and page.keeps_history(earlier.pages, @pages, earlier.latest_edition)
    and pagination.keeps_labels(earlier.pagination.frozen, @pagination.frozen)
    and @keeps_tabs_of(earlier)
    and @keeps_titles_of(earlier)
    and @keeps_listings_of(earlier)
    and @keeps_binders_of(earlier)
}

// Each binder is in the section that it was, and has the name that it had in each edition.
spec fn Bundle.keeps_binders_of(self, earlier: Bundle) -> Bool {
  earlier.binders.size <= @binders.size and every binder in 0..earlier.binders.size {
    section_of(@binders, binder) == section_of(earlier.binders, binder)
      and every edition in 1..=earlier.latest_edition {
        @name_in(binder, edition) == earlier.name_in(binder, edition)
      }
  }
}

spec fn Bundle.name_in(self, binder: BinderId, edition: Edition) -> Str {
  @past_names.value_in(binder, edition) else name_of(@binders, binder)
}

// Each document that had been circulated has the tab that it had, or still has none.
spec fn Bundle.keeps_tabs_of(self, earlier: Bundle) -> Bool {
  pagination.keeps_labels(earlier.tabs.frozen, @tabs.frozen) and every id, page in earlier.pages {
    earlier.pagination.frozen[id] is none
      or @tabs.frozen[page.document] == earlier.tabs.frozen[page.document]
  }
}

spec fn Bundle.keeps_titles_of(self, earlier: Bundle) -> Bool {
  earlier.titles.size <= @titles.size and every document in 0..earlier.titles.size {
    every edition in 1..=earlier.latest_edition {
      @title_in(document, edition) == earlier.title_in(document, edition)
    }
  }
}

// Each edition lists the same pages, and has its withdrawn ones in the same binders.
spec fn Bundle.keeps_listings_of(self, earlier: Bundle) -> Bool {
  every id, page in @pages {
    every edition in 1..=earlier.latest_edition {
      page.is_listed_in(edition)
          == (id < earlier.pages.size and earlier.pages[id].is_listed_in(edition))
        and if page.is_listed_in(edition) {
          @binder_in(id, edition) == earlier.binder_in(id, edition)
        }
    }
  }
}

proof fn circulated_pages_are_listed(bundle: Bundle, edition: Edition) {
  require edition >= bundle.latest_edition
  claim every id, page in bundle.pages {
    page.is_listed_in(edition) == (bundle.pagination.frozen[id] is not none)
  }

  prove every page in bundle.pages {
    page.history.is_empty() or page.history[0].edition <= edition
  }
}

// So it holds across any number of calls.
pub proof fn carrying_on_is_transitive(first: Bundle, second: Bundle, third: Bundle) {
  require second.carries_on_from(first), third.carries_on_from(second)
  claim third.carries_on_from(first)
}

pub proof fn an_edition_never_changes(earlier: Bundle, later: Bundle, edition: Edition) {
  require later.carries_on_from(earlier), 1 <= edition <= earlier.latest_edition
  claim later.sheets_in(edition) == earlier.sheets_in(edition) by {
    sheet.same_sheets_are_the_same_set(later.sheets_in(edition), earlier.sheets_in(edition))
  }
}

pub proof fn an_index_never_changes(earlier: Bundle, later: Bundle, edition: Edition) {
  require later.carries_on_from(earlier), 1 <= edition <= earlier.latest_edition
  claim if earlier.index_in(edition) returns was and later.index_in(edition) returns now {
    now == was
  }

  prove every id in 0..later.pages.size {
    later.listing_in(id, edition, later.names_in(edition))
      == if id < earlier.pages.size {
        earlier.listing_in(id, edition, earlier.names_in(edition))
      } else {
        none
      }
  }

  same_listings(later.listings_in(edition), earlier.listings_in(edition))
}

pub proof fn a_mark_never_changes(earlier: Bundle, later: Bundle, edition: Edition) {
  require later.carries_on_from(earlier), 1 <= edition <= earlier.latest_edition
  claim if earlier.mark_of(edition) returns was and later.mark_of(edition) returns now {
    now == was
  }

  an_edition_never_changes(earlier, later, edition)
  an_index_never_changes(earlier, later, edition)
  prove every id in 0..earlier.binders.size {
    later.name_in(id, edition) == earlier.name_in(id, edition)
  }
}

// `early` is what `cite` held just after an edition went out, and `late` is what `cite_in` holds of
// that edition at any time since. How a citation reads depends on nothing else that it keeps.
pub proof fn a_late_citation_is_the_same(
  earlier: Bundle,
  later: Bundle,
  early: [Cited],
  late: [Cited],
  first: PageId,
  last: PageId,
) {
  spec edition = earlier.latest_edition

  require later.carries_on_from(earlier), edition >= 1
  require every page in earlier.pages { page.filing_in(edition) == page.current_filing() }
  require earlier.is_standing(first), earlier.is_standing(last)
  require earlier.is_range(early, first, last), later.is_range_in(edition, late, first, last)

  claim late == early

  // The edition's sheets are the pages that were standing then, and their labels keep their order.
  prove every id in 0..later.pages.size {
    later.is_sheet_in(id, edition) == earlier.is_standing(id)
  }

  prove every id in 0..earlier.pages.size {
    not earlier.is_standing(id) or earlier.pagination.frozen[id] is not none
  }

  circulated_pages_keep_their_order(earlier.pagination, later.pagination)
  prove every a in 0..earlier.pages.size {
    every b in 0..earlier.pages.size {
      if earlier.is_standing(a) and earlier.is_standing(b) {
        earlier.comes_before(a, b) == later.comes_before(a, b)
      }
    }
  }

  prove every each in early { earlier.is_standing(each.page) }
  prove every i in 0..early.size {
    every j in i + 1..early.size { earlier.comes_before(early[i].page, early[j].page) }
  }

  // So the early citation is still that range of the edition, and there's only one.
  prove later.is_range_in(edition, early, first, last)
  a_range_is_unique(later, edition, late, early, first, last)
}

proof fn a_range_is_unique(
  bundle: Bundle,
  edition: Edition,
  a: [Cited],
  b: [Cited],
  first: PageId,
  last: PageId,
) {
  require bundle.is_range_in(edition, a, first, last), bundle.is_range_in(edition, b, first, last)
  claim a == b

  same_members_sorted(a, b, (x, y) => bundle.comes_before(x.page, y.page))
}

proof fn circulated_pages_keep_their_order(earlier: Pagination, later: Pagination) {
  require pagination.keeps_labels(earlier.frozen, later.frozen)
  claim every a, first in earlier.frozen {
    every b, second in earlier.frozen {
      if first is not none and second is not none {
        (0 <= earlier.position(a) < earlier.position(b))
          == (0 <= later.position(a) < later.position(b))
      }
    }
  }
}
