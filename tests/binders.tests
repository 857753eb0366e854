// Worked examples of adding, splitting and renaming binders.

import ../bundle { Bundle }
import ./helpers/examples { end_of, lettered, lettered_draft, plain, rename }
import ./helpers/shown { citations_of, images_of, labels_of, lines_of, sentences_of, shelf_of }

test "binders can be filled in any order" {
  var bundle = Bundle()
  for name in ["A", "B", "C"] { _ = bundle.add_binder(name) }
  for binder in [2, 0, 1] { _ = bundle.add_document("Letter", [binder], :end_of(binder)) }
  expect images_of(bundle) == [0, 1, 2]
}

test "binders stand by section, and a new one goes behind the others of its own" {
  var bundle = lettered()
  _ = bundle.add_binder("Statements", "b")
  _ = bundle.add_binder("Annexes", "AA")
  _ = bundle.add_binder("More pleadings", "A")
  _ = bundle.add_binder("Cover")
  expect shelf_of(bundle) == [
    ": Cover", "A: Pleadings", "A: More pleadings", "AA: Annexes", "B: Statements", "C: Exhibits",
  ]
  expect not bundle.has_uncirculated_changes()
}

test "a binder in a bad section, or with a name that another section has, isn't added" {
  var bundle = lettered()
  expect bundle.add_binder("Annexes", each("A1", "ABCD", "É", "")) fails :bad_section
  expect bundle.add_binder("Exhibits", "D") fails :duplicate_binder
  expect bundle == lettered()
}

test "a binder can be split, even in the middle of a document" {
  var bundle = plain()
  second = bundle.split_binder(1, "Pleadings 2")
  expect labels_of(bundle) == "1 | 2 3 4 5 | 6 7 8 9"
  expect bundle.list_binders().map(binder => binder.id) == [0, second, 1]
  expect bundle.add_document("Reply", [1], :end_of(0)) fails :inside_document
  expect bundle.split_binder(3, "Exhibits") fails :duplicate_binder

  bundle.withdraw_pages([1, 2])
  _ = bundle.add_document("Reply", [1], :end_of(0))
  expect labels_of(bundle) == "1 1A | 4 5 | 6 7 8 9"
}

test "both halves of a split binder are in its section" {
  var bundle = lettered()
  _ = bundle.add_binder("More pleadings", "A")
  _ = bundle.split_binder(3, "Pleadings 2")
  expect shelf_of(bundle) == ["A: Pleadings", "A: Pleadings 2", "A: More pleadings", "C: Exhibits"]
}

test "a new name is trimmed, changes no label, tab or citation, and goes out with the next edition" {
  var bundle = lettered_draft()
  cited = bundle.page_labelled("C/2")
  _ = bundle.cite(cited, cited)
  rename(edit bundle, "Exhibits", "  Evidence ")
  expect shelf_of(bundle) == ["A: Pleadings", "C: Evidence"]
  expect lines_of(bundle.index())[2] == "binder 0, tab 1: Contract C/1–C/2"
  expect citations_of(bundle) == ["C/2 (tab 1)"]

  _ = bundle.circulate()
  _ = bundle.add_document("Invoice", [107], end_of(bundle, "Evidence"))
  expect sentences_of(edit bundle)
    == ["Insert page C/3 (tab 2) after C/2 in Evidence.", "Replace the index."]
}

test "a renamed binder keeps its place on the shelf, and its pages" {
  var bundle = lettered_draft()
  _ = bundle.split_binder(bundle.page_labelled("A/3"), "Pleadings 2")
  rename(edit bundle, "Pleadings", "Pleadings 1")
  expect shelf_of(bundle) == ["A: Pleadings 1", "A: Pleadings 2", "C: Exhibits"]
  rename(edit bundle, "Pleadings 1", "Statements of case")
  expect shelf_of(bundle) == ["A: Statements of case", "A: Pleadings 2", "C: Exhibits"]
  expect lines_of(bundle.index())[..2]
    == ["binder 1, tab 1: Claim A/1–A/2", "binder 2, tab 2: Defence A/3–A/4"]
}
