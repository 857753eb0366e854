// Worked examples of replacing and moving pages and documents, and of changes that are refused.

import ../bundle { Place }
import ./helpers/examples { added, claim_form, contract, defence, plain, plain_draft, standing_for }
import ./helpers/shown { images_of, labels_of }

test "a replaced page keeps its label" {
  var bundle = plain()
  bundle.replace_page(1, 202)
  expect labels_of(bundle) == "1 2 3 4 5 | 6 7 8 9"
  expect images_of(bundle)[..3] == [101, 202, 103]
  expect bundle.sheets_in(1) == plain().sheets()
}

test "a new version keeps the labels of the pages that it replaces, and no others" {
  var bundle = plain()
  version = [added(1), standing_for(5, 106), added(2), standing_for(7, 3), added(4)]
  expect bundle.replace_document(contract, version) == [9, 5, 10, 7, 11]
  expect labels_of(bundle) == "1 2 3 4 5 | 5A 6 7A 8 10"
  expect images_of(bundle)[5..] == [1, 106, 2, 3, 4]
}

test "a version that shares no page with the old one gets labels of its own" {
  var bundle = plain()
  _ = bundle.replace_document(claim_form, [added(1), added(2)])
  expect labels_of(bundle) == "3A 3B 4 5 | 6 7 8 9"
}

test "a document can be moved until it's circulated" {
  var bundle = plain_draft()
  bundle.move_document(contract, :before(defence))
  expect images_of(bundle) == [101, 102, 103, 106, 107, 108, 109, 104, 105]
  bundle.move_document(claim_form, :end_of(1))
  bundle.move_document(defence, each(Place.before(defence), Place.after(defence)))
  expect images_of(bundle) == [106, 107, 108, 109, 104, 105, 101, 102, 103]
  expect labels_of(bundle) == "1 2 3 4 5 6 | 7 8 9"

  _ = bundle.circulate()
  expect bundle.move_document(contract, :end_of(1)) fails :already_circulated
  late = bundle.add_document("Reply", [1], :end_of(1))
  bundle.move_document(late, :after(contract))
  expect labels_of(bundle) == "1 2 3 4 4A 5 6 | 7 8 9"
}

test "bad additions are refused" {
  var bundle = plain_draft()
  expect bundle.add_document("Reply", [], :end_of(0)) fails :no_pages
  expect bundle.add_document("Reply", [1], :end_of(2)) fails :unknown_binder
  expect bundle.add_document("Reply", [1], :after(each(-1, 3))) fails :unknown_document
}

test "bad withdrawals and replacements are refused" {
  var bundle = plain()
  bundle.withdraw_document(defence)
  expect bundle.withdraw_document(defence) fails :withdrawn_document
  expect bundle.add_document("Reply", [1], :after(defence)) fails :withdrawn_document
  expect bundle.withdraw_pages([0, 3]) fails :withdrawn_page
  expect bundle.replace_page(each(-1, 9), 1) fails :unknown_page
  expect bundle.insert_pages([], :after, 0) fails :no_pages
  expect bundle.replace_document(contract, []) fails :no_pages
  expect bundle.replace_document(contract, [standing_for(0, 1)]) fails :not_in_document
  expect bundle.replace_document(contract, [
    standing_for(6, 1),
    standing_for(each(5, 6), 2),
  ]) fails :out_of_order
  expect labels_of(bundle) == "1 2 3 | 6 7 8 9"
}
