// Gives each document in a section a tab, just as a page is given a label. Only this module can
// change a tab.

import ./label { Label }
import ./page { DocumentId }
import ./pagination
import ./section { Section, no_section }

// A tab is kept and sorted as a label in its section, and printed without the section.
pub type Tab = Label

pub type Tabs {
  // The tabs that have been circulated, by document.
  pub readonly frozen: List<Tab?> = [],
}
  claim are_distinct(@frozen)
  claim pagination.parts_are_small(@frozen)
  claim every method { pagination.keeps_labels(old @frozen, @frozen) }

// What the tabs depend on, of one page in the reading order.
pub data Leaf { document: DocumentId, section: Section, is_standing: Bool }

pub spec fn are_distinct(tabs: [Tab?]) -> Bool {
  every a in 0..tabs.size {
    every b in 0..tabs.size { a == b or tabs[a] is none or tabs[a] != tabs[b] }
  }
}

pub fn Tabs.new() -> Tabs { Tabs {} }

// Rebuilds the tabs from their field. Returns none if it breaks one of their rules.
pub fn Tabs.restore(frozen: [Tab?]) -> Tabs? {
  claim if result is some(restored) { restored.frozen == frozen }
  claim every saved: Tabs {
    if saved.frozen == frozen { result is not none }
  }

  circulated = frozen.count(each => each is not none)
  var seen = Set<Tab>()
  for each in frozen {
    tab = each else continue
    if seen.has(tab) or tab.parts.any(part => part > circulated) { return none }
    seen.add(tab)
  }

  Tabs { frozen }
}

pub fn Tabs.add_document(edit self) { @frozen.push(none) }

// Returns the tab that each document would have if it were circulated now, by document. It's given
// every page that has a label, in reading order.
pub fn Tabs.current(self, leaves: [Leaf]) -> List<Tab?> {
  taken = @in_order()
  var tabs = copy @frozen, previous: Tab? = none, next_fixed = 0
  for at, leaf in leaves {
    if leaf.section == no_section { continue }
    if tabs[leaf.document] is none {
      limit = first_after(taken, previous, leaf.section)
      tabs[leaf.document] = label.between(previous, limit, leaf.section)
    }

    tab = tabs[leaf.document] else never
    if previous is some(last) and not last.is_before(tab) { continue }

    // A document can go between another's withdrawn pages and its standing ones. So a withdrawn
    // page's tab is only passed if that leaves room before the next tab in the set.
    if not leaf.is_standing {
      if next_fixed <= at { next_fixed = @first_fixed_from(leaves, at) }
      if next_fixed < leaves.size
          and not tab.is_before(@frozen[leaves[next_fixed].document] else never) {
        continue
      }
    }

    previous = tab
  }

  tabs
}

fn Tabs.in_order(self) -> List<Tab> {
  @frozen.filter_map(tab => tab).sorted_by(tab => (tab.section, tab.parts[..]))
}

// Returns the first of the tabs that comes after `previous`, and isn't in an earlier section.
fn first_after(taken: [Tab], previous: Tab?, section: Section) -> Tab? {
  taken.get(taken.partition_point(tab => {
    tab.section < section or previous is some(last) and not last.is_before(tab)
  }))
}

// Returns the position of the next standing page whose tab was circulated, or else the end.
fn Tabs.first_fixed_from(self, leaves: [Leaf], start: Size) -> Size {
  for at in start..leaves.size {
    if leaves[at].is_standing and @frozen[leaves[at].document] is not none { return at }
  }

  leaves.size
}

pub fn Tabs.freeze(edit self, leaves: [Leaf]) { @frozen = @current(leaves) }

// Returns a tab as it's printed, such as "1A".
export fn tab_text(tab: Tab) -> Text { tab.number() }
