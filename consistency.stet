// What holds of every bundle. Each call is proved to keep it, and `load` to accept nothing else.

part of bundle

// The pages that were circulated have labels, and the order has just those and the standing ones.
spec fn labels_are_where_due(pages: [Page], numbered: Pagination) -> Bool {
  pages.size == numbered.frozen.size and every id, page in pages {
    (numbered.frozen[id] is none) == page.history.is_empty()
      and numbered.order.has(id) == (numbered.frozen[id] is not none or not page.is_withdrawn)
  }
}

// Binders are counted from 0 as they are added, wherever they go.
spec fn binders_are_counted(binders: [Binder]) -> Bool {
  (every binder in binders { 0 <= binder.id < binders.size })
    and binders.all_distinct(binder => binder.id)
    and every id in 0..binders.size { binders.any(binder => binder.id == id) }
}

spec fn names_differ(binders: [Binder]) -> Bool { binders.all_distinct(binder => binder.name) }

spec fn sections_follow_each_other(binders: [Binder]) -> Bool {
  every i in 0..binders.size {
    every j in i + 1..binders.size { binders[i].section <= binders[j].section }
  }
}

spec fn ids_are_known(pages: [Page], documents: Int, binders: Int, latest: Int) -> Bool {
  every page in pages {
    0 <= page.document < documents
      and 0 <= page.filing.binder < binders
      and every change in page.history {
        1 <= change.edition <= latest
          and if change.filing is some(filing) { 0 <= filing.binder < binders }
      }
  }
}

spec fn cited_pages_are_known(citations: [List<Cited>?], pages: Int) -> Bool {
  every citation in citations {
    if citation is some(cited) {
      every each in cited { 0 <= each.page < pages }
    }
  }
}

// Each binder's pages come before the next one's.
spec fn binders_follow_each_other(binders: [Binder], pages: [Page], numbered: Pagination) -> Bool {
  every a, first in pages {
    every b, second in pages {
      if 0 <= numbered.position(a) < numbered.position(b) {
        rank(binders, first.filing.binder) <= rank(binders, second.filing.binder)
      }
    }
  }
}

// Where a binder stands on the shelf, or -1 if it isn't there.
spec fn rank(binders: [Binder], id: BinderId) -> Int {
  binders.find_where(binder => binder.id == id) else -1
}

spec fn section_of(binders: [Binder], id: BinderId) -> Section {
  binders.get(rank(binders, id))?.section else no_section
}

spec fn name_of(binders: [Binder], id: BinderId) -> Str {
  if binders.get(rank(binders, id)) is some(binder) { binder.name } else { "" }
}

// A circulated page is in a binder of the section that its label gives.
spec fn labels_are_in_their_sections(
  binders: [Binder],
  pages: [Page],
  numbered: Pagination,
) -> Bool {
  opaque

  every id, page in pages {
    if numbered.frozen.get(id) is some(some(given)) {
      given.section == section_of(binders, page.filing.binder)
    }
  }
}

// No document's standing pages have another's page among them, even a withdrawn one.
spec fn documents_are_whole(pages: [Page], numbered: Pagination) -> Bool {
  documents_are_whole_before(pages, numbered, numbered.order.size)
}

spec fn documents_are_whole_before(pages: [Page], numbered: Pagination, end: Int) -> Bool {
  every a, first in pages {
    every b, middle in pages {
      every c, last in pages {
        if 0 <= numbered.position(a) < numbered.position(b) < numbered.position(c) < end
            and not (first.is_withdrawn or last.is_withdrawn)
            and first.document == last.document {
          middle.document == first.document
        }
      }
    }
  }
}

// A page that was withdrawn before it was circulated doesn't count, since a move leaves it behind.
spec fn documents_are_in_one_section(
  binders: [Binder],
  pages: [Page],
  numbered: Pagination,
) -> Bool {
  opaque

  every a, first in pages {
    every b, second in pages {
      if numbered.order.has(a) and numbered.order.has(b) and first.document == second.document {
        section_of(binders, first.filing.binder) == section_of(binders, second.filing.binder)
      }
    }
  }
}

// The documents that were circulated in a section have a tab in it, and no other has one.
spec fn tabs_are_where_due(pages: [Page], numbered: Pagination, tabbed: Tabs) -> Bool {
  opaque

  (every id, page in pages {
    if numbered.frozen.get(id) is some(some(given)) and given.section != no_section {
      tabbed.frozen.get(page.document) is some(some(tab)) and tab.section == given.section
    }
  })
    and every document, tab in tabbed.frozen {
      tab is none or any id, page in pages {
        page.document == document
          and numbered.frozen.get(id) is some(some(given))
          and given.section != no_section
      }
    }
}

// Of two standing pages whose tabs were circulated, the later never has the earlier tab.
spec fn tabs_follow_each_other(pages: [Page], numbered: Pagination, tabbed: Tabs) -> Bool {
  opaque

  tabs_follow_each_other_before(pages, numbered, tabbed, numbered.order.size)
}

spec fn tabs_follow_each_other_before(
  pages: [Page],
  numbered: Pagination,
  tabbed: Tabs,
  end: Int,
) -> Bool {
  every a, first in pages {
    every b, second in pages {
      if 0 <= numbered.position(a) < numbered.position(b) < end
          and not (first.is_withdrawn or second.is_withdrawn)
          and tabbed.frozen.get(first.document) is some(some(earlier))
          and tabbed.frozen.get(second.document) is some(some(later)) {
        not later.is_before(earlier)
      }
    }
  }
}
