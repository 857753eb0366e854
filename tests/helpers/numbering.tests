// Checks the labels and tabs of a bundle, going by what's printed.

import ../../bundle { Bundle }
import ../../src/label { Label }
import ./clerk { PrintedSet }

fn number_of(text: Str) -> Label {
  label.parse(clerk.halves_of(text).1) else panic("can't read {text}")
}

// Each that hasn't been circulated is what it would be if its section were the whole bundle.
// `in_use` has every label, in order. Tabs are checked by this too, with their sections.
pub fn check_labels(in_use: [Text], is_circulated: fn(Str) -> Bool) {
  for section in in_use.chunks_by(text => clerk.halves_of(text).0) {
    for at, text in section {
      if is_circulated(text) { continue }
      low = section.get(at - 1).map(other => number_of(other))
      high = section[at..].first_where(other => is_circulated(other)).map(other => number_of(other))
      expect number_of(text) == label.between(low, high)
    }
  }
}

// A document, the section of one of its pages, and the tab that was printed with that page.
data Sighting { document: Int, section: Text, tab: Text? }

fn sighting(document: Int, label: Label, tab: Label?) -> Sighting {
  Sighting { document, section: clerk.halves_of("{label}").0, tab: clerk.printed(tab) }
}

fn on_sheets(set: PrintedSet) -> List<Sighting> {
  var seen = set.sheets.map(sheet => sighting(sheet.document, sheet.label, sheet.tab))
  seen.dedup()
  seen
}

fn in_index(set: PrintedSet) -> List<Sighting> {
  var seen = set.index.map(entry => sighting(entry.document, entry.spans[0].first, entry.tab))
  seen.dedup()
  seen
}

fn Sighting.full_tab(self) -> Text? { "{@section}/{try @tab}" }

fn are_in_order(seen: [Sighting]) -> Bool {
  keys = seen.filter_map(each => clerk.sort_key(try each.full_tab()))
  every i in 1..keys.size { keys[i - 1] < keys[i] }
}

// Checks the rules about tabs, and returns each document's.
pub fn checked_tabs(real: Bundle, editions: [PrintedSet]) -> Map<Int, Text> {
  current = PrintedSet { mark: "", sheets: real.sheets(), index: real.index() }
  (circulated, listed) = (editions.flat_map(set => in_index(set)), in_index(current))

  // One tab for each document, and one document for each tab, in all that was ever printed.
  var first_seen = Map<Int, Sighting>(), document_at = Map<Text, Int>()
  for each in circulated + listed + on_sheets(current) {
    expect (each.tab is none) == (each.section == "")
    expect first_seen.get_or_insert(each.document, each) == each
    if each.full_tab() is some(tab) {
      expect document_at.get_or_insert(tab, each.document) == each.document
    }
  }

  // The index is in order too, unless a document is among another's withdrawn pages.
  expect are_in_order(on_sheets(current))
  for section in listed.chunks_by(each => each.section[..]) {
    if Set.of(section).size == section.size { expect are_in_order(section) }
  }

  in_use = document_at.keys().sorted_by(tab => clerk.sort_key(tab))
  frozen = Set.of(circulated.map(each => each.document))
  check_labels(in_use, tab => frozen.has(document_at[tab]))
  if in_use.last() is some(last) {
    check_lookups(real, document_at, [in_use[in_use.size / 2], last])
  }

  Map.of_pairs(listed.filter_map(each => (each.document, try each.tab)))
}

// Looks up each of the tabs, and one that would be inserted after it.
fn check_lookups(real: Bundle, document_at: Map<Text, Int>, tabs: [Text]) {
  for tab in tabs {
    for tried in [tab, if tab[tab.size - 1].is_digit() { "{tab}A" } else { "{tab}1" }] {
      (section, number) = clerk.halves_of(tried)
      if document_at.get(tried) is some(document) {
        expect real.document_at_tab(section, number) == document
      } else {
        expect real.document_at_tab(section, number) fails :unknown_tab
      }
    }
  }
}

// Returns each label and tab that a section has now, on its sheets and in the index.
pub fn shown_in(real: Bundle, section: Str) -> List<(Label, Label?)> {
  shown = real.sheets().map(sheet => (sheet.label, sheet.tab))
    + real.index().map(entry => (entry.spans[0].first, entry.tab))
  shown.filter(((label, _)) => clerk.halves_of("{label}").0 == section)
}
