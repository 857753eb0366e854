// Worked examples of finding a page by its label, and a document by its tab.

import ../bundle { Bundle }
import ./helpers/examples { claim_form, contract, defence, lettered, plain }

test "a label finds its page" {
  var bundle = plain()
  bundle.withdraw_pages([1])
  inserted = bundle.insert_pages([1], :after, 0)
  expect bundle.page_labelled("2") == 1
  expect bundle.page_labelled("1a") == inserted[0]
  expect bundle.page_labelled("1B") fails :unknown_page
  expect bundle.page_labelled("p. 1") fails :bad_label
}

test "a label is looked up in its own section" {
  bundle = lettered()
  expect bundle.page_labelled("a/03") == bundle.pages_of(defence)[0]
  expect bundle.page_labelled(each("3", "A/9", "B/1")) fails :unknown_page
  expect bundle.page_labelled(each("A/", "/3", "A3", "ABCD/1", "A/A/1", "A /1")) fails :bad_label
}

test "a document is found by its section and tab" {
  var bundle = lettered()
  late = bundle.add_document("Particulars", [1], :after(claim_form))
  bundle.withdraw_document(defence)
  if each(false, true) { bundle = Bundle.load(bundle.save()) }
  expect bundle.document_at_tab("c", "1") == contract
  expect bundle.document_at_tab("A", "01a") == late and bundle.document_at_tab("A", "2") == defence
  expect bundle.document_at_tab("A", "3") fails :unknown_tab
  expect bundle.document_at_tab("B", "1") fails :unknown_tab
  expect bundle.document_at_tab("A", each("", "0", "A/1", "tab 1")) fails :bad_tab
  expect bundle.document_at_tab(each("", "A1"), "1") fails :bad_section
}

test "a label or a tab may have spaces around it, as a mark may, but a section may not" {
  bundle = lettered()
  space = each(" ", "\t\r\n", "\u{a0}", "\u{3000}")
  (front, back) = each((space, space), (space, ""), ("", space))
  expect bundle.page_labelled("{front}a/2{back}") == bundle.pages_of(claim_form)[1]
  expect bundle.document_at_tab("A", "{front}1{back}") == claim_form

  for text in ["A/{space}2", "{space}{space}"] {
    expect bundle.page_labelled(text) fails :bad_label
  }

  for text in ["1{space}A", "{space}{space}"] {
    expect bundle.document_at_tab("A", text) fails :bad_tab
  }

  expect bundle.document_at_tab("{front}A{back}", "1") fails :bad_section
}

test "a label or a tab that isn't UTF-8 is refused, after its section" {
  bundle = lettered()
  expect bundle.page_labelled([0xa0, '1']) fails :bad_label
  expect bundle.document_at_tab("A", [0xa0, '1']) fails :bad_tab
  expect bundle.document_at_tab("", [0xa0, '1']) fails :bad_section
}
