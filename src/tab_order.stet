// What it is for tabs to be in reading order, and why giving them one at a time keeps them so.

part of tabs

// The circulated tabs agree with the pages, so there's room for the other documents' tabs.
pub spec fn Tabs.suit(self, leaves: [Leaf]) -> Bool {
  (every leaf in leaves { @suit_leaf(leaf) })
    and (every i in 0..leaves.size {
      every j in i + 1..leaves.size {
        leaves[i].section <= leaves[j].section
          and (leaves[i].document != leaves[j].document or leaves[i].section == leaves[j].section)
      }
    })
    and are_whole(leaves)
    and sort_in_order(@frozen, leaves)
}

// A circulated tab is in its page's section. A withdrawn page in a section has such a tab.
pub spec fn Tabs.suit_leaf(self, leaf: Leaf) -> Bool {
  0 <= leaf.document < @frozen.size
    and if @frozen[leaf.document] is some(tab) {
      tab.section == leaf.section and leaf.section != no_section
    } else {
      leaf.is_standing or leaf.section == no_section
    }
}

// No document's standing pages have another's page among them.
pub spec fn are_whole(leaves: [Leaf]) -> Bool {
  opaque

  every i in 0..leaves.size {
    every j in i + 1..leaves.size {
      every k in j + 1..leaves.size {
        if leaves[i].is_standing
            and leaves[k].is_standing
            and leaves[i].document == leaves[k].document {
          leaves[j].document == leaves[i].document
        }
      }
    }
  }
}

// Of two standing pages that have tabs, the one that's read later never has the earlier tab.
pub spec fn sort_in_order(tabs: [Tab?], leaves: [Leaf]) -> Bool {
  opaque

  every i in 0..leaves.size {
    every j in i + 1..leaves.size {
      if standing_tab(tabs, leaves[i]) is some(a) and standing_tab(tabs, leaves[j]) is some(b) {
        not b.is_before(a)
      }
    }
  }
}

pub spec fn standing_tab(tabs: [Tab?], leaf: Leaf) -> Tab? {
  if leaf.is_standing { try tabs.get(leaf.document) } else { none }
}

// The page's document has a tab in the page's section, or none if it has no section.
pub spec fn has_its_tab(tabs: [Tab?], leaf: Leaf) -> Bool {
  0 <= leaf.document < tabs.size
    and if tabs[leaf.document] is some(tab) {
      tab.section == leaf.section and leaf.section != no_section
    } else {
      leaf.section == no_section
    }
}

// No standing page before `at` has a tab after `previous`. Those from `at` on all have, unless they
// are the rest of the document whose tab it is.
spec fn parts_the_set(previous: Tab?, tabs: [Tab?], leaves: [Leaf], at: Int) -> Bool {
  opaque

  every i, leaf in leaves {
    if standing_tab(tabs, leaf) is some(tab) {
      if i < at {
        is_passed(tab, previous)
      } else {
        not is_passed(tab, previous) or (previous == tab and runs_on(leaves, at, i))
      }
    }
  }
}

spec fn runs_on(leaves: [Leaf], start: Int, end: Int) -> Bool {
  0 <= start <= end < leaves.size
    and every k in start..end { leaves[k].document == leaves[end].document }
}

spec fn is_before_the_rest(tab: Tab, tabs: [Tab?], leaves: [Leaf], at: Int) -> Bool {
  every j, leaf in leaves {
    if at < j and standing_tab(tabs, leaf) is some(later) { tab.is_before(later) }
  }
}

// At a withdrawn page, a tab that's before the next circulated one is before all the rest.
proof fn skipping_ahead(given: Tabs, tabs: [Tab?], leaves: [Leaf], at: Int, next: Int, tab: Tab) {
  require 0 <= at < leaves.size,
    not leaves[at].is_standing,
    given.is_first_fixed_from(leaves, at, next)
  require next == leaves.size
    or standing_tab(given.frozen, leaves[next]) is some(first) and tab.is_before(first)
  require given.suit(leaves),
    tabs.size == given.frozen.size,
    pagination.keeps_labels(given.frozen, tabs)
  require every i in 0..at { has_its_tab(tabs, leaves[i]) }
  require every document, each in tabs {
    each == given.frozen[document] or any i in 0..at { leaves[i].document == document }
  }

  claim is_before_the_rest(tab, tabs, leaves, at)

  // No new document runs across a withdrawn page, so the tabs still to come are all frozen.
  prove every j in at..leaves.size {
    standing_tab(tabs, leaves[j]) == standing_tab(given.frozen, leaves[j])
  }
}

proof fn passing(previous: Tab?, tabs: [Tab?], leaves: [Leaf], at: Int, tab: Tab) {
  require 0 <= at < leaves.size, parts_the_set(previous, tabs, leaves, at)
  require are_whole(leaves), are_distinct(tabs), sort_in_order(tabs, leaves)
  require tabs.get(leaves[at].document) == some(some(tab)), not is_passed(tab, previous)
  require leaves[at].is_standing or is_before_the_rest(tab, tabs, leaves, at)
  claim parts_the_set(tab, tabs, leaves, at + 1)
}

proof fn giving(previous: Tab?, tabs: [Tab?], leaves: [Leaf], at: Int, tab: Tab) {
  require 0 <= at < leaves.size, parts_the_set(previous, tabs, leaves, at)
  require are_whole(leaves), sort_in_order(tabs, leaves), leaves[at].is_standing
  require 0 <= leaves[at].document < tabs.size, tabs[leaves[at].document] is none
  require not is_passed(tab, previous)
  require every j in at + 1..leaves.size {
    if standing_tab(tabs, leaves[j]) is some(later) {
      is_passed(later, previous) or tab.is_before(later)
    }
  }

  spec after = tabs.with_item_at(leaves[at].document, tab)

  claim sort_in_order(after, leaves)
  claim parts_the_set(tab, after, leaves, at + 1)
}
