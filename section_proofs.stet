// Proves that every document stays in one section, behind a tab that sorts with the others.

part of bundle

import ./src/tabs

// They are what `Tabs` needs to know of each page, in reading order.
spec fn Bundle.are_leaves(self, leaves: [Leaf]) -> Bool {
  leaves.size == @pagination.order.size and every at, id in @pagination.order {
    leaves[at].document == @pages[id].document
      and leaves[at].section == section_of(@binders, @pages[id].filing.binder)
      and leaves[at].is_standing == not @pages[id].is_withdrawn
  }
}

proof fn leaves_suit_the_tabs(bundle: Bundle, leaves: [Leaf]) {
  require bundle.are_leaves(leaves)
  claim bundle.tabs.suit(leaves)

  prove every at, id in bundle.pagination.order { bundle.pagination.position(id) == at }
  prove every leaf in leaves { bundle.tabs.suit_leaf(leaf) }
}

// The tabs, by document, are right for the pages as they are now.
spec fn Bundle.are_current_tabs(self, current: [Tab?]) -> Bool {
  current.size == @titles.size
    and pagination.keeps_labels(@tabs.frozen, current)
    and tabs.are_distinct(current)
    and (every id, page in @pages {
      @pagination.frozen[id] is none or current[page.document] == @tabs.frozen[page.document]
    })
    and @are_due(current)
    and @sort_in_the_set(current)
}

// Each document in the index has a tab just if it's in a section, and then it's of that section.
spec fn Bundle.are_due(self, current: [Tab?]) -> Bool {
  opaque

  current.size == @titles.size
    and (every id, page in @pages {
      if @pagination.order.has(id) {
        section = section_of(@binders, page.filing.binder)
        if current[page.document] is some(tab) {
          tab.section == section and section != no_section
        } else {
          section == no_section
        }
      }
    })
    and every document, tab in current {
      tab is none
        or any id, page in @pages { page.document == document and @pagination.order.has(id) }
    }
}

spec fn Bundle.sort_in_the_set(self, current: [Tab?]) -> Bool {
  opaque

  every a, first in @pages {
    every b, second in @pages {
      if @comes_before(a, b)
          and not (first.is_withdrawn or second.is_withdrawn)
          and current.get(first.document) is some(some(earlier))
          and current.get(second.document) is some(some(later)) {
        not later.is_before(earlier)
      }
    }
  }
}

proof fn tabs_by_page(bundle: Bundle, leaves: [Leaf], current: [Tab?]) {
  require bundle.are_leaves(leaves)
  require current.size == bundle.tabs.frozen.size
    and pagination.keeps_labels(bundle.tabs.frozen, current)
  require every leaf in leaves { tabs.has_its_tab(current, leaf) }
  require every document, tab in current {
    tab == bundle.tabs.frozen[document] or leaves.any(leaf => leaf.document == document)
  }

  require tabs.are_distinct(current), tabs.sort_in_order(current, leaves)
  claim bundle.are_current_tabs(current)

  prove every id, page in bundle.pages {
    at = bundle.pagination.position(id)
    at < 0 or (leaves[at].document == page.document and tabs.has_its_tab(current, leaves[at]))
  }

  prove bundle.sort_in_the_set(current)
}

proof fn tabs_are_in_order(bundle: Bundle, set: [Sheet], current: [Tab?]) {
  require bundle.sort_in_the_set(current), tabs.are_distinct(current)
  require every each in set {
    bundle.is_standing_in(each.page, each.document) and current.get(each.document) == some(each.tab)
  }

  require every i in 0..set.size {
    every j in i + 1..set.size { bundle.comes_before(set[i].page, set[j].page) }
  }

  claim sheet.are_in_tab_order(set)
}

// What `Bundle` claims of sections and tabs.
spec fn sections_hold(
  binders: [Binder],
  pages: [Page],
  numbered: Pagination,
  tabbed: Tabs,
) -> Bool {
  labels_are_in_their_sections(binders, pages, numbered)
    and documents_are_in_one_section(binders, pages, numbered)
    and tabs_are_where_due(pages, numbered, tabbed)
    and tabs_follow_each_other(pages, numbered, tabbed)
}

proof fn circulating_keeps_the_sections(
  was: Bundle,
  pages: [Page],
  numbered: Pagination,
  tabbed: Tabs,
) {
  require pages.size == was.pages.size and every id, page in was.pages {
    (pages[id].document, pages[id].filing, pages[id].is_withdrawn)
      == (page.document, page.filing, page.is_withdrawn)
  }

  require numbered.order == was.pagination.order and numbered.frozen.size == pages.size
  require every id, page in was.pages {
    (numbered.frozen[id] is not none) == numbered.order.has(id)
      and if numbered.frozen[id] is some(given) {
        given.section == section_of(was.binders, page.filing.binder)
      }
  }

  require was.are_due(tabbed.frozen), was.sort_in_the_set(tabbed.frozen)
  claim sections_hold(was.binders, pages, numbered, tabbed)
}

proof fn moving_keeps_the_sections(
  was: Bundle,
  pages: [Page],
  numbered: Pagination,
  document: DocumentId,
  binder: BinderId,
) {
  require was.is_uncirculated(document), numbered.frozen == was.pagination.frozen
  require pages.size == was.pages.size and every id, page in was.pages {
    numbered.order.has(id) == was.pagination.order.has(id)
      and pages[id] == if was.is_standing_in(id, document) { page.refiled(binder) } else { page }
  }

  require every a, first in was.pages {
    every b, second in was.pages {
      if first.document != document
          and second.document != document
          and 0 <= numbered.position(a) < numbered.position(b) {
        was.comes_before(a, b)
      }
    }
  }

  claim sections_hold(was.binders, pages, numbered, was.tabs)

  prove was.tabs.frozen.get(document) is not some(some(_))
}

proof fn adding_keeps_the_sections(
  was: Bundle,
  pages: [Page],
  numbered: Pagination,
  document: DocumentId,
  additions: [Addition],
) {
  spec first = was.pages.size
  spec positions = additions.map(each => each.gap.at)

  require was.are_beside_pages_of(additions, document)
    or was.are_first_pages_of(additions, document)
  require pages.size == first + additions.size and numbered.frozen.size == pages.size
  require every id, page in pages {
    if id < first {
      page == was.pages[id]
        and numbered.frozen[id] == was.pagination.frozen[id]
        and numbered.order.has(id) == was.pagination.order.has(id)
    } else {
      page.document == document
        and page.filing.binder == additions[id - first].gap.binder
        and numbered.frozen[id] is none
    }
  }

  require every a in 0..pages.size {
    every b in 0..pages.size {
      if 0 <= numbered.position(a) < numbered.position(b) {
        was.pagination.goes_before(a, b, positions)
      }
    }
  }

  claim sections_hold(was.binders, pages, numbered, was.tabs)
}
