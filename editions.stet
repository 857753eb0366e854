// Why an edition is always listed just as it was circulated, whatever has been done since.

part of bundle

// Nothing that had been circulated by the time of `earlier` has been rewritten. Every call is
// proved to keep this.
spec fn Bundle.carries_on_from(self, earlier: Bundle) -> Bool {
  earlier.latest_edition <= @latest_edition
    and page.keeps_history(earlier.pages, @pages, earlier.latest_edition)
    and pagination.keeps_labels(earlier.pagination.frozen, @pagination.frozen)
}

// So it holds across any number of calls.
pub proof fn carrying_on_is_transitive(first: Bundle, second: Bundle, third: Bundle) {
  require second.carries_on_from(first), third.carries_on_from(second)
  claim third.carries_on_from(first)
}

pub proof fn an_edition_never_changes(earlier: Bundle, later: Bundle, edition: Edition) {
  require later.carries_on_from(earlier), 1 <= edition <= earlier.latest_edition
  claim later.sheets_in(edition) == earlier.sheets_in(edition) by {
    sheet.same_sheets_are_the_same_set(later.sheets_in(edition), earlier.sheets_in(edition))
  }
}
