// Worked examples of renaming a binder.

import ../bundle { Bundle }
import ./helpers/examples { binder_named, end_of, lettered, lettered_draft, rename, swap_names }
import ./helpers/shown { citations_of, lines_of, sentences_of, shelf_of }

test "a new name is trimmed, changes no label, tab or citation, and goes out with the next edition" {
  var bundle = lettered_draft()
  cited = bundle.page_labelled("C/2")
  _ = bundle.cite(cited, cited)
  rename(edit bundle, "Exhibits", "  Evidence ")
  expect shelf_of(bundle) == ["A: Pleadings", "C: Evidence"]
  expect lines_of(bundle.index())[2] == "binder 0, tab 1: Contract C/1–C/2"
  expect citations_of(bundle) == ["C/2 (tab 1)"]

  _ = bundle.circulate()
  _ = bundle.add_document("Invoice", [107], end_of(bundle, "Evidence"))
  expect sentences_of(edit bundle)
    == ["Insert page C/3 (tab 2) after C/2 in Evidence.", "Replace the index."]
}

test "a renamed binder keeps its place on the shelf, and its pages" {
  var bundle = lettered_draft()
  _ = bundle.split_binder(bundle.page_labelled("A/3"), "Pleadings 2")
  rename(edit bundle, "Pleadings", "Pleadings 1")
  expect shelf_of(bundle) == ["A: Pleadings 1", "A: Pleadings 2", "C: Exhibits"]
  rename(edit bundle, "Pleadings 1", "Statements of case")
  expect shelf_of(bundle) == ["A: Statements of case", "A: Pleadings 2", "C: Exhibits"]
  expect lines_of(bundle.index())[..2]
    == ["binder 1, tab 1: Claim A/1–A/2", "binder 2, tab 2: Defence A/3–A/4"]
}

test "a name that never went out isn't in the instructions" {
  var bundle = lettered()
  statements = bundle.add_binder("Witnesses", "B")
  bundle.rename_binder(statements, "Statements")
  _ = bundle.add_document("Note", [107], :end_of(statements))
  expect sentences_of(edit bundle)
    == ["Insert page B/1 (tab 1) at the front of Statements.", "Replace the index."]
}

test "each edition's mark goes by the names that it went out with" {
  var bundle = lettered(), early = lettered_draft()
  rename(edit early, "Exhibits", "Evidence")
  for _ in 0..2 { _ = early.circulate() }

  exhibits = binder_named(bundle, "Exhibits")
  for name in ["Evidense", "Evidence"] { bundle.rename_binder(exhibits, name) }
  _ = bundle.circulate()
  bundle.rename_binder(exhibits, "Documents")
  if each(false, true) { bundle = Bundle.load(bundle.save()) }
  expect bundle.edition_marked(lettered().mark_of(1)) == 1
  expect bundle.edition_marked(early.mark_of(2)) == 2
  expect bundle.edition_marked(early.mark_of(1)) fails :unknown_mark
}

test "a new name has to be circulated, and earlier indexes keep the old one" {
  var bundle = lettered()
  rename(edit bundle, "Exhibits", "Evidence")
  expect bundle.index()[2].binder_name == "Evidence" and bundle.has_uncirculated_changes()
  expect bundle.instructions_from(1) fails :uncirculated_changes
  rename(edit bundle, "Evidence", "Exhibits")
  expect not bundle.has_uncirculated_changes()

  rename(edit bundle, "Exhibits", "Evidence")
  _ = bundle.circulate()
  expect not bundle.has_uncirculated_changes() and bundle.instructions_from(1).replaces_index
  expect bundle.index_in(1) == lettered().index() and bundle.index_in(2) == bundle.index()
}

test "a name that isn't in the index is no change" {
  var bundle = lettered_draft()
  spare = bundle.add_binder("Spare")
  _ = bundle.circulate()
  bundle.rename_binder(spare, "Cover")
  expect not bundle.has_uncirculated_changes()
  expect sentences_of(edit bundle).is_empty()
}

test "a new name for a binder that has only withdrawn pages has to be circulated too" {
  var bundle = lettered()
  bundle.withdraw_document(bundle.document_at_tab("C", "1"))
  _ = bundle.circulate()
  rename(edit bundle, "Exhibits", "Evidence")
  expect bundle.has_uncirculated_changes()
  _ = bundle.circulate()
  expect bundle.instructions_from(2).sentences
    == ["Rename Exhibits, which is empty, to Evidence.", "Replace the index."]
}

test "whoever holds a set is told to rename a binder before a step uses its new name" {
  var bundle = lettered()
  rename(edit bundle, "Exhibits", "Evidence")
  _ = bundle.add_document("Invoice", [107], :before(bundle.document_at_tab("C", "1")))
  expect sentences_of(edit bundle) == [
    "Rename Exhibits, which starts with page C/1, to Evidence.",
    "Insert page C/0A (tab 0A) at the front of Evidence.",
    "Replace the index.",
  ]
  expect bundle.instructions_from(1).renamings.map(each => each.binder)
    == [binder_named(bundle, "Evidence")]
}

test "binders that swap names are told apart by their first pages" {
  var bundle = lettered()
  swap_names(edit bundle)
  expect sentences_of(edit bundle) == [
    "Rename Pleadings, which starts with page A/1, to Exhibits.",
    "Rename Exhibits, which starts with page C/1, to Pleadings.",
    "Replace the index.",
  ]

  // A set that missed their coming and going needs nothing.
  swap_names(edit bundle)
  expect sentences_of(edit bundle).is_empty()
}

test "a new binder that takes another's old name isn't mistaken for it, going forward or back" {
  var bundle = lettered()
  rename(edit bundle, "Pleadings", "Claims")
  _ = bundle.split_binder(bundle.page_labelled("A/3"), "Pleadings")
  _ = bundle.circulate()

  // What's done later makes no difference.
  rename(edit bundle, "Claims", "Statements of case")
  if each(false, true) { _ = bundle.circulate() }
  expect bundle.instructions_between(1, 2).sentences == [
    "Rename Pleadings, which starts with page A/1, to Claims.",
    "Take the 2 pages A/3–A/4 (tab 2) from Claims, and file at the front of Pleadings.",
    "Replace the index.",
  ]
  expect bundle.instructions_between(2, 1).sentences == [
    "Take the 2 pages A/3–A/4 (tab 2) from Pleadings, and file after A/2 in Claims.",
    "Rename Claims, which starts with page A/1, to Pleadings.",
    "Replace the index.",
  ]
}

test "whoever holds an emptied binder is told its new name, going forward or back" {
  var bundle = Bundle()
  (emptied, supplement) = (bundle.add_binder("Exhibits", "C"), bundle.add_binder("Supplement", "D"))
  exhibit = bundle.add_document("Contract", [101], :end_of(emptied))
  invoice = bundle.add_document("Invoice", [102], :end_of(supplement))
  _ = bundle.circulate()
  bundle.withdraw_document(exhibit)
  _ = bundle.circulate()

  bundle.rename_binder(emptied, "Authorities")
  bundle.rename_binder(supplement, "Exhibits")
  _ = bundle.add_document("Award", [103], :end_of(emptied))
  _ = bundle.add_document("Tender", [104], :before(invoice))
  _ = bundle.circulate()
  expect bundle.instructions_from(2).sentences == [
    "Rename Exhibits, which is empty, to Authorities.",
    "Rename Supplement, which starts with page D/1, to Exhibits.",
    "Insert page C/2 (tab 2) at the front of Authorities.",
    "Insert page D/0A (tab 0A) at the front of Exhibits.",
    "Replace the index.",
  ]
  expect bundle.instructions_between(3, 2).sentences == [
    "Remove page C/2 (tab 2) from Authorities.",
    "Remove page D/0A (tab 0A) from Exhibits.",
    "Rename Authorities, which is empty, to Exhibits.",
    "Rename Exhibits, which starts with page D/1, to Supplement.",
    "Replace the index.",
  ]
}
