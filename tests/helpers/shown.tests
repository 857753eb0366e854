// What a bundle shows, as text that a worked example can write out.

import ../../bundle { Bundle, IndexEntry }
import ../../src/section { section_text }
import ./clerk

// Returns a line such as "A: Pleadings" for each binder.
pub fn shelf_of(bundle: Bundle) -> List<Text> {
  bundle.list_binders().map(binder => "{section_text(binder.section)}: {binder.name}")
}

// Returns the current labels, with a bar between binders.
pub fn labels_of(bundle: Bundle) -> Text {
  sheets = bundle.sheets()
  bundle.list_binders()
    .map(binder => {
      sheets.filter(sheet => sheet.binder == binder.id).map(sheet => "{sheet.label}").join(" ")
    })
    .join(" | ")
}

pub fn images_of(bundle: Bundle) -> List<Int> { bundle.sheets().map(sheet => sheet.image) }

// Returns a line such as "binder 0, tab 1: Claim A/1–A/2" for each entry.
pub fn lines_of(index: [IndexEntry]) -> List<Text> {
  index.map(entry => {
    tab = clerk.printed(entry.tab).map(text => ", tab {text}") else ""
    "binder {entry.binder}{tab}: {entry.title} {entry.pages}"
  })
}

pub fn citations_of(bundle: Bundle) -> List<Text> {
  bundle.current_citations().map(citation => citation.text)
}

// Circulates the bundle, and returns what whoever holds edition 1 is told.
pub fn sentences_of(edit bundle: Bundle) -> List<Text> {
  _ = bundle.circulate()
  bundle.instructions_from(1).sentences
}
