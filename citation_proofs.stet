// Proves that a citation of an edition is the one that could have been made as it went out.

part of bundle

// `early` is what `cite` held just after an edition went out, and `late` is what `cite_in` holds of
// that edition at any time since. How a citation reads depends on nothing else that it keeps.
pub proof fn a_late_citation_is_the_same(
  earlier: Bundle,
  later: Bundle,
  early: [Cited],
  late: [Cited],
  first: PageId,
  last: PageId,
) {
  spec edition = earlier.latest_edition

  require later.carries_on_from(earlier), edition >= 1
  require every page in earlier.pages { page.filing_in(edition) == page.current_filing() }
  require earlier.is_standing(first), earlier.is_standing(last)
  require earlier.is_range(early, first, last), later.is_range_in(edition, late, first, last)

  claim late == early

  // The edition's sheets are the pages that were standing then, and their labels keep their order.
  prove every id in 0..later.pages.size {
    later.is_sheet_in(id, edition) == earlier.is_standing(id)
  }

  prove every id in 0..earlier.pages.size {
    not earlier.is_standing(id) or earlier.pagination.frozen[id] is not none
  }

  circulated_pages_keep_their_order(earlier.pagination, later.pagination)
  prove every a in 0..earlier.pages.size {
    every b in 0..earlier.pages.size {
      if earlier.is_standing(a) and earlier.is_standing(b) {
        earlier.comes_before(a, b) == later.comes_before(a, b)
      }
    }
  }

  prove every each in early { earlier.is_standing(each.page) }
  prove every i in 0..early.size {
    every j in i + 1..early.size { earlier.comes_before(early[i].page, early[j].page) }
  }

  // So the early citation is still that range of the edition, and there's only one.
  prove later.is_range_in(edition, early, first, last)
  a_range_is_unique(later, edition, late, early, first, last)
}

proof fn a_range_is_unique(
  bundle: Bundle,
  edition: Edition,
  a: [Cited],
  b: [Cited],
  first: PageId,
  last: PageId,
) {
  require bundle.is_range_in(edition, a, first, last), bundle.is_range_in(edition, b, first, last)
  claim a == b

  same_members_sorted(a, b, (x, y) => bundle.comes_before(x.page, y.page))
}

proof fn circulated_pages_keep_their_order(earlier: Pagination, later: Pagination) {
  require pagination.keeps_labels(earlier.frozen, later.frozen)
  claim every a, first in earlier.frozen {
    every b, second in earlier.frozen {
      if first is not none and second is not none {
        (0 <= earlier.position(a) < earlier.position(b))
          == (0 <= later.position(a) < later.position(b))
      }
    }
  }
}
