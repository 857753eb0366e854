// Gives each document in a section a tab, just as a page is given a label. Only this module can
// change a tab.

part tab_order

import ./label { Label }
import ./page { DocumentId }
import ./pagination
import ./section { Section, no_section }

// A tab is kept and sorted as a label in its section, and printed without the section.
pub type Tab = Label

pub type Tabs {
  // The tabs that have been circulated, by document.
  pub readonly frozen: List<Tab?> = [],
}
  claim are_distinct(@frozen)
  claim pagination.parts_are_small(@frozen)
  claim every method { pagination.keeps_labels(old @frozen, @frozen) }

// What the tabs depend on, of one page in the reading order.
pub data Leaf { document: DocumentId, section: Section, is_standing: Bool }

pub spec fn are_distinct(tabs: [Tab?]) -> Bool {
  every a in 0..tabs.size {
    every b in 0..tabs.size { a == b or tabs[a] is none or tabs[a] != tabs[b] }
  }
}

pub fn Tabs.new() -> Tabs { Tabs {} }

// Rebuilds the tabs from their field. Returns none if it breaks one of their rules.
pub fn Tabs.restore(frozen: [Tab?]) -> Tabs? {
  claim if result is some(restored) { restored.frozen == frozen }
  claim every saved: Tabs {
    if saved.frozen == frozen { result is not none }
  }

  circulated = frozen.count(each => each is not none)
  var seen = Set<Tab>()
  for document, each in frozen {
    invariant every tab: Tab { seen.has(tab) == frozen[..document].has(tab) }

    tab = each else continue
    if seen.has(tab) or tab.parts.any(part => part > circulated) { return none }
    seen.add(tab)
  }

  Tabs { frozen }
}

pub fn Tabs.add_document(edit self) { @frozen.push(none) }

// Returns the tab that each document would have if it were circulated now, by document. It's given
// every page that has a label, in reading order.
pub fn Tabs.current(self, leaves: [Leaf]) -> List<Tab?> {
  proved require @suit(leaves)
  claim result.size == @frozen.size and pagination.keeps_labels(@frozen, result)
  claim every leaf in leaves { has_its_tab(result, leaf) }
  claim every document, tab in result {
    tab == @frozen[document] or leaves.any(leaf => leaf.document == document)
  }

  claim are_distinct(result) and pagination.parts_are_small(result)
  claim sort_in_order(result, leaves)

  taken = @in_order()

  // `previous` is the latest tab that has been passed, which the next new one will follow.
  var tabs = copy @frozen, previous: Tab? = none, next_fixed = 0
  for at, leaf in leaves {
    invariant tabs.size == @frozen.size and pagination.keeps_labels(@frozen, tabs)
    invariant every i in 0..at { has_its_tab(tabs, leaves[i]) }
    invariant every document, tab in tabs {
      tab == @frozen[document] or any i in 0..at { leaves[i].document == document }
    }

    invariant are_distinct(tabs) and pagination.parts_are_small(tabs)
    invariant if at < next_fixed { @is_first_fixed_from(leaves, at, next_fixed) }

    invariant every document, each in tabs {
      if each is some(tab) and @frozen[document] is none { is_passed(tab, previous) }
    }

    invariant previous is none or any i in 0..at { tabs[leaves[i].document] == previous }

    // The tabs are in order, and `previous` shows where in that order a new one goes.
    invariant sort_in_order(tabs, leaves) and parts_the_set(previous, tabs, leaves, at)

    if leaf.section == no_section { continue }

    if tabs[leaf.document] is none {
      tab = @next_tab(taken, previous, leaf.section)
      proof giving(previous, tabs, leaves, at, tab)
      tabs[leaf.document] = tab
      previous = tab
      continue
    }

    // A document can go between another's withdrawn pages and its standing ones. So a withdrawn
    // page's tab is only passed if that leaves room before the next tab in the set.
    if next_fixed <= at { next_fixed = @first_fixed_from(leaves, at) }
    tab = tabs[leaf.document] else never
    if not is_passed(tab, previous)
        and (leaf.is_standing or @is_before_tab_at(tab, leaves, next_fixed)) {
      prove if not leaf.is_standing { is_before_the_rest(tab, tabs, leaves, at) } by {
        skipping_ahead(self, tabs, leaves, at, next_fixed, tab)
      }

      proof passing(previous, tabs, leaves, at, tab)
      previous = tab
    }
  }

  tabs
}

// Every tab is before the end.
fn Tabs.is_before_tab_at(self, tab: Tab, leaves: [Leaf], at: Size) -> Bool {
  proved require at >= leaves.size or standing_tab(@frozen, leaves[at]) is not none

  at >= leaves.size or tab.is_before(@frozen[leaves[at].document] else never)
}

fn is_passed(tab: Tab, previous: Tab?) -> Bool {
  previous is some(last) and not last.is_before(tab)
}

spec fn are_in_order(tabs: [Tab]) -> Bool {
  every i in 0..tabs.size {
    every j in i + 1..tabs.size { not tabs[j].is_before(tabs[i]) }
  }
}

fn Tabs.in_order(self) -> List<Tab> {
  claim are_in_order(result)
  claim every each in @frozen {
    if each is some(tab) { result.has(tab) }
  }

  @frozen.filter_map(tab => tab).sorted_by(tab => (tab.section, tab.parts[..]))
}

// Returns a tab that comes after `previous`, and before the next one that was circulated.
fn Tabs.next_tab(self, taken: [Tab], previous: Tab?, section: Section) -> Tab {
  proved require are_in_order(taken)
  proved require every each in @frozen {
    if each is some(tab) { taken.has(tab) }
  }

  proved require if previous is some(last) {
    last.section <= section and last.is_within(Int.max_value() - 1)
  }

  claim result.section == section and not is_passed(result, previous)
  claim every each in @frozen {
    if each is some(tab) {
      tab.section < section or is_passed(tab, previous) or result.is_before(tab)
    }
  }

  claim every limit: Size {
    if previous is none or previous is some(last) and last.is_within(limit) {
      result.is_within(limit + 1)
    }
  }

  next = taken.partition_point(tab => tab.section < section or is_passed(tab, previous))
  label.between(previous, taken.get(next), section)
}

// Returns the position of the next standing page whose tab was circulated, or else the end.
fn Tabs.first_fixed_from(self, leaves: [Leaf], start: Size) -> Size {
  proved require start <= leaves.size and every leaf in leaves { 0 <= leaf.document < @frozen.size }
  claim @is_first_fixed_from(leaves, start, result)

  for at in start..leaves.size {
    if leaves[at].is_standing and @frozen[leaves[at].document] is not none { return at }
  }

  leaves.size
}

spec fn Tabs.is_first_fixed_from(self, leaves: [Leaf], start: Int, at: Int) -> Bool {
  0 <= start <= at <= leaves.size
    and (at == leaves.size or standing_tab(@frozen, leaves[at]) is not none)
    and every i in start..at { standing_tab(@frozen, leaves[i]) is none }
}

pub fn Tabs.freeze(edit self, leaves: [Leaf]) {
  proved require @suit(leaves)
  claim @frozen == (old self).current(leaves)

  @frozen = @current(leaves)
}

// Returns a tab as it's printed, such as "1A".
export fn tab_text(tab: Tab) -> Text {
  claim result == tab.printed_from(0)

  tab.number()
}
