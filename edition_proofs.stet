// Proves that an edition keeps its sheets, its index and its mark, whatever has been done since.

part of bundle

// Nothing that had been circulated by the time of `earlier` has been rewritten. Every call is
// proved to keep this.
spec fn Bundle.carries_on_from(self, earlier: Bundle) -> Bool {
  earlier.latest_edition <= @latest_edition
    and page.keeps_history(earlier.pages, @pages, earlier.latest_edition)
    and pagination.keeps_labels(earlier.pagination.frozen, @pagination.frozen)
    and @keeps_tabs_of(earlier)
    and @keeps_titles_of(earlier)
    and @keeps_listings_of(earlier)
    and @keeps_binders_of(earlier)
}

// Each binder is in the section that it was, and has the name that it had in each edition.
spec fn Bundle.keeps_binders_of(self, earlier: Bundle) -> Bool {
  earlier.binders.size <= @binders.size and every binder in 0..earlier.binders.size {
    section_of(@binders, binder) == section_of(earlier.binders, binder)
      and every edition in 1..=earlier.latest_edition {
        @name_in(binder, edition) == earlier.name_in(binder, edition)
      }
  }
}

// Each document that had been circulated has the tab that it had, or still has none.
spec fn Bundle.keeps_tabs_of(self, earlier: Bundle) -> Bool {
  pagination.keeps_labels(earlier.tabs.frozen, @tabs.frozen) and every id, page in earlier.pages {
    earlier.pagination.frozen[id] is none
      or @tabs.frozen[page.document] == earlier.tabs.frozen[page.document]
  }
}

spec fn Bundle.keeps_titles_of(self, earlier: Bundle) -> Bool {
  earlier.titles.size <= @titles.size and every document in 0..earlier.titles.size {
    every edition in 1..=earlier.latest_edition {
      @title_in(document, edition) == earlier.title_in(document, edition)
    }
  }
}

// Each edition lists the same pages, and has its withdrawn ones in the same binders.
spec fn Bundle.keeps_listings_of(self, earlier: Bundle) -> Bool {
  every id, page in @pages {
    every edition in 1..=earlier.latest_edition {
      page.is_listed_in(edition)
          == (id < earlier.pages.size and earlier.pages[id].is_listed_in(edition))
        and if page.is_listed_in(edition) {
          @binder_in(id, edition) == earlier.binder_in(id, edition)
        }
    }
  }
}

proof fn circulated_pages_are_listed(bundle: Bundle, edition: Edition) {
  require edition >= bundle.latest_edition
  claim every id, page in bundle.pages {
    page.is_listed_in(edition) == (bundle.pagination.frozen[id] is not none)
  }

  prove every page in bundle.pages {
    page.history.is_empty() or page.history[0].edition <= edition
  }
}

// So it holds across any number of calls.
pub proof fn carrying_on_is_transitive(first: Bundle, second: Bundle, third: Bundle) {
  require second.carries_on_from(first), third.carries_on_from(second)
  claim third.carries_on_from(first)
}

pub proof fn an_edition_never_changes(earlier: Bundle, later: Bundle, edition: Edition) {
  require later.carries_on_from(earlier), 1 <= edition <= earlier.latest_edition
  claim later.sheets_in(edition) == earlier.sheets_in(edition) by {
    sheet.same_sheets_are_the_same_set(later.sheets_in(edition), earlier.sheets_in(edition))
  }
}

pub proof fn an_index_never_changes(earlier: Bundle, later: Bundle, edition: Edition) {
  require later.carries_on_from(earlier), 1 <= edition <= earlier.latest_edition
  claim if earlier.index_in(edition) returns was and later.index_in(edition) returns now {
    now == was
  }

  prove every id in 0..later.pages.size {
    later.listing_in(id, edition, later.names_in(edition))
      == if id < earlier.pages.size {
        earlier.listing_in(id, edition, earlier.names_in(edition))
      } else {
        none
      }
  }

  same_listings(later.listings_in(edition), earlier.listings_in(edition))
}

pub proof fn a_mark_never_changes(earlier: Bundle, later: Bundle, edition: Edition) {
  require later.carries_on_from(earlier), 1 <= edition <= earlier.latest_edition
  claim if earlier.mark_of(edition) returns was and later.mark_of(edition) returns now {
    now == was
  }

  an_edition_never_changes(earlier, later, edition)
  an_index_never_changes(earlier, later, edition)
  prove every id in 0..earlier.binders.size {
    later.name_in(id, edition) == earlier.name_in(id, edition)
  }
}
