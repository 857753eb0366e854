// Worked examples of which label a page gets.

import ./helpers/examples { claim_form, contract, defence, lettered, plain, plain_draft }
import ./helpers/shown { images_of, labels_of }

test "one sequence runs through the binders, and is renumbered until it's circulated" {
  var bundle = plain_draft()
  expect labels_of(bundle) == "1 2 3 4 5 | 6 7 8 9"
  _ = bundle.add_document("Notice", [1, 2], :before(claim_form))
  expect labels_of(bundle) == "1 2 3 4 5 6 7 | 8 9 10 11"
  expect images_of(bundle)[..3] == [1, 2, 101]
}

test "each section is numbered through its binders, as if it were the whole bundle" {
  var bundle = lettered()
  for (name, section) in [("More pleadings", "A"), ("Statements", "B")] {
    _ = bundle.add_document("Note", [1, 2], :end_of(bundle.add_binder(name, section)))
  }

  _ = bundle.add_document("Note", [3], :end_of(bundle.add_binder("Cover")))
  _ = bundle.add_document("Tender", [4], :before(contract))
  expect labels_of(bundle) == "1 | A/1 A/2 A/3 A/4 | A/5 A/6 | B/1 B/2 | C/0A C/1 C/2"
}

test "late documents get inserted labels, in the binder that they were put in" {
  var bundle = plain()
  _ = bundle.add_document("Reply", [1, 2], :after(defence))
  _ = bundle.add_document("Tender", [3], :before(contract))
  _ = bundle.add_document("Rejoinder", [4], :end_of(0))
  _ = bundle.add_document("Invoice", [5], :end_of(1))
  expect labels_of(bundle) == "1 2 3 4 5 5A 5B 5C | 5D 6 7 8 9 10"
  expect images_of(bundle)[5..9] == [1, 2, 4, 3]
}

test "a withdrawal closes the gap before circulation, and leaves it afterward" {
  var early = plain_draft(), late = plain()
  early.withdraw_document(defence)
  late.withdraw_document(defence)
  expect labels_of(early) == "1 2 3 | 4 5 6 7"
  expect labels_of(late) == "1 2 3 | 6 7 8 9"
}

test "a withdrawn label isn't used again, even at the end" {
  var bundle = plain()
  bundle.withdraw_pages([4, 8])
  _ = bundle.circulate()
  _ = bundle.add_document("Reply", [1], :after(defence))
  _ = bundle.add_document("Invoice", [2], :end_of(1))
  expect labels_of(bundle) == "1 2 3 4 5A | 6 7 8 10"
}

test "a page that's added and withdrawn between editions leaves no trace" {
  var bundle = plain()
  inserted = bundle.insert_pages([1, 2], :after, 0)
  bundle.withdraw_pages(inserted)
  expect not bundle.has_uncirculated_changes()
  _ = bundle.insert_pages([3], :before, 1)
  expect labels_of(bundle) == "1 1A 2 3 4 5 | 6 7 8 9"
}
