// Worked examples of which tab a document gets.

import ./helpers/clerk
import ./helpers/examples { added, binder_named, claim_form, defence, end_of, lettered }
import ./helpers/shown { labels_of, lines_of, sentences_of }

test "tabs are renumbered until they are circulated" {
  var bundle = lettered()
  reply = bundle.add_document("Reply", [1], end_of(bundle, "Pleadings"))
  rejoinder = bundle.add_document("Rejoinder", [2], end_of(bundle, "Pleadings"))
  expect ["3", "4"].map(tab => bundle.document_at_tab("A", tab)) == [reply, rejoinder]

  bundle.withdraw_document(reply)
  _ = bundle.circulate()
  expect bundle.document_at_tab("A", "3") == rejoinder
  expect bundle.document_at_tab("A", "4") fails :unknown_tab
}

test "a document keeps its tab through a new title, and a version that has none of its pages" {
  var bundle = lettered()
  bundle.retitle(claim_form, "Amended Claim")
  _ = bundle.replace_document(claim_form, [added(1)])
  if each(false, true) { _ = bundle.circulate() }
  expect bundle.document_at_tab("A", "1") == claim_form
  expect bundle.document_at_tab("A", "1A") fails :unknown_tab
}

test "a document among another's withdrawn pages gets a tab that sorts in the set" {
  (withdrawn, tab) = each((2, "1A"), (3, "3"))
  var bundle = lettered()
  _ = bundle.split_binder(3, "Pleadings 2")
  bundle.withdraw_pages([withdrawn])
  letter = bundle.add_document("Letter", [1], end_of(bundle, "Pleadings"))
  _ = bundle.circulate()
  expect bundle.page_labelled("A/3A") == bundle.pages_of(letter)[0]
  expect bundle.document_at_tab("A", tab) == letter

  // Defence's pages are now on both sides of Letter, and all of them are withdrawn.
  bundle.withdraw_document(defence)
  before = bundle.add_document("Note", [2], :before(letter))
  after = bundle.add_document("Note", [3], :after(letter))
  tabs = if tab == "3" { ["2A", "4"] } else { ["1.1", "1B"] }
  expect tabs.map(each => bundle.document_at_tab("A", each)) == [before, after]
}

test "late documents get inserted tabs, and earlier editions stay as they were" {
  var bundle = lettered()
  _ = bundle.add_document("Particulars", [1, 2], :after(claim_form))
  _ = bundle.add_document("Request", [3], :before(claim_form))
  _ = bundle.circulate()
  _ = bundle.add_document("Letter", [4], :after(claim_form))
  _ = bundle.insert_pages([5], :after, bundle.page_labelled("A/3"))
  expect lines_of(bundle.index()) == [
    "binder 1, tab 0A: Request A/0A",
    "binder 1, tab 1: Claim A/1–A/2",
    "binder 1, tab 1.1: Letter A/2.1",
    "binder 1, tab 1A: Particulars A/2A–A/2B",
    "binder 1, tab 2: Defence A/3–A/4",
    "binder 0, tab 1: Contract C/1–C/2",
  ]
  expect labels_of(bundle) == "A/0A A/1 A/2 A/2.1 A/2A A/2B A/3 A/3A A/4 | C/1 C/2"
  expect bundle.sheets().map(sheet => clerk.printed(sheet.tab) else "-").join(" ")
    == "0A 1 1 1.1 1A 1A 2 2 2 1 1"

  expect lines_of(bundle.index_in(1)) == [
    "binder 1, tab 1: Claim A/1–A/2",
    "binder 1, tab 2: Defence A/3–A/4",
    "binder 0, tab 1: Contract C/1–C/2",
  ]
  expect bundle.sheets_in(1).map(sheet => clerk.printed(sheet.tab) else "-").join(" ")
    == "1 1 2 2 1 1"
  expect bundle.index_in(1) == lettered().index() and bundle.mark_of(1) == lettered().mark_of(1)
}

test "a withdrawn document keeps its tab" {
  var bundle = lettered()
  bundle.withdraw_document(defence)
  _ = bundle.add_document("Amended Defence", [1], end_of(bundle, "Pleadings"))
  expect sentences_of(edit bundle) == [
    "Remove the 2 pages A/3–A/4 (tab 2) from Pleadings.",
    "Insert page A/5 (tab 3) after A/2 in Pleadings.",
    "Replace the index.",
  ]
  expect lines_of(bundle.index())[1..3]
    == ["binder 1, tab 2: Defence A/3–A/4 (withdrawn)", "binder 1, tab 3: Amended Defence A/5"]
  expect bundle.document_at_tab("A", "2") == defence
}

test "a document that's split has its tab in both binders" {
  var bundle = lettered()
  second = bundle.split_binder(bundle.page_labelled("A/4"), "Pleadings 2")
  _ = bundle.add_document("Reply", [1], :end_of(second))
  expect sentences_of(edit bundle) == [
    "Take page A/4 (tab 2) from Pleadings, and file at the front of Pleadings 2.",
    "Insert page A/5 (tab 3) after A/4 in Pleadings 2.",
    "Replace the index.",
  ]
  expect lines_of(bundle.index())[1..3]
    == ["binder 1, tab 2: Defence A/3", "binder 2, tab 2: Defence A/4"]
  expect bundle.index()[1..3].map(entry => entry.binder)
    == [binder_named(bundle, "Pleadings"), second]
}
