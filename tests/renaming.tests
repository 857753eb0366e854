// Worked examples of renaming a binder.

import ./helpers/examples { end_of, lettered, lettered_draft, rename }
import ./helpers/shown { citations_of, lines_of, sentences_of, shelf_of }

test "a new name is trimmed, changes no label, tab or citation, and goes out with the next edition" {
  var bundle = lettered_draft()
  cited = bundle.page_labelled("C/2")
  _ = bundle.cite(cited, cited)
  rename(edit bundle, "Exhibits", "  Evidence ")
  expect shelf_of(bundle) == ["A: Pleadings", "C: Evidence"]
  expect lines_of(bundle.index())[2] == "binder 0, tab 1: Contract C/1–C/2"
  expect citations_of(bundle) == ["C/2 (tab 1)"]

  _ = bundle.circulate()
  _ = bundle.add_document("Invoice", [107], end_of(bundle, "Evidence"))
  expect sentences_of(edit bundle)
    == ["Insert page C/3 (tab 2) after C/2 in Evidence.", "Replace the index."]
}

test "a renamed binder keeps its place on the shelf, and its pages" {
  var bundle = lettered_draft()
  _ = bundle.split_binder(bundle.page_labelled("A/3"), "Pleadings 2")
  rename(edit bundle, "Pleadings", "Pleadings 1")
  expect shelf_of(bundle) == ["A: Pleadings 1", "A: Pleadings 2", "C: Exhibits"]
  rename(edit bundle, "Pleadings 1", "Statements of case")
  expect shelf_of(bundle) == ["A: Statements of case", "A: Pleadings 2", "C: Exhibits"]
  expect lines_of(bundle.index())[..2]
    == ["binder 1, tab 1: Claim A/1–A/2", "binder 2, tab 2: Defence A/3–A/4"]
}

test "a new name has to be circulated, and earlier indexes keep the old one" {
  var bundle = lettered()
  rename(edit bundle, "Exhibits", "Evidence")
  expect bundle.index()[2].binder_name == "Evidence" and bundle.has_uncirculated_changes()
  expect bundle.instructions_from(1) fails :uncirculated_changes
  rename(edit bundle, "Evidence", "Exhibits")
  expect not bundle.has_uncirculated_changes()

  rename(edit bundle, "Exhibits", "Evidence")
  _ = bundle.circulate()
  expect not bundle.has_uncirculated_changes() and bundle.instructions_from(1).replaces_index
  expect bundle.index_in(1) == lettered().index() and bundle.index_in(2) == bundle.index()
}

test "a name that isn't in the index is no change" {
  var bundle = lettered_draft()
  spare = bundle.add_binder("Spare")
  _ = bundle.circulate()
  bundle.rename_binder(spare, "Cover")
  expect not bundle.has_uncirculated_changes()
  expect sentences_of(edit bundle).is_empty()
}

test "a new name for a binder that has only withdrawn pages has to be circulated too" {
  var bundle = lettered()
  bundle.withdraw_document(bundle.document_at_tab("C", "1"))
  _ = bundle.circulate()
  rename(edit bundle, "Exhibits", "Evidence")
  expect bundle.has_uncirculated_changes()
  _ = bundle.circulate()
  expect bundle.instructions_from(2).sentences
    == ["Rename Exhibits, which is empty, to Evidence.", "Replace the index."]
}
