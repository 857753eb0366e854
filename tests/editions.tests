// Worked examples of what has to be circulated, and of what an edition then keeps.

import ./helpers/examples {
  contract, defence, lettered, lettered_draft, plain, plain_draft, rename, two_pages,
}
import ./helpers/shown { lines_of, sentences_of }

test "an edition stays as it was circulated" {
  var bundle = plain_draft()
  first = bundle.sheets()
  expect bundle.has_uncirculated_changes()
  expect bundle.circulate() == 1
  expect not bundle.has_uncirculated_changes()

  _ = bundle.add_document("Reply", [1], :after(defence))
  expect bundle.has_uncirculated_changes()
  expect bundle.circulate() == 2
  expect bundle.sheets_in(1) == first and bundle.sheets_in(2) == bundle.sheets()
  expect bundle.sheets_in(each(-1, 0, 3)) fails :unknown_edition
}

test "an edition's index keeps its titles, and the binders of its withdrawn pages" {
  var bundle = plain()
  bundle.withdraw_pages([7])
  bundle.retitle(contract, "Charter")
  bundle.retitle(contract, "Charterparty")
  _ = bundle.circulate()
  second = bundle.index()

  _ = bundle.split_binder(6, "Exhibits 2")
  _ = bundle.insert_pages([1], :after, 6)
  bundle.retitle(contract, "Fixture")
  if each(false, true) { _ = bundle.circulate() }
  expect bundle.index_in(1) == plain().index() and bundle.index_in(2) == second
  expect lines_of(second)[2..] == ["binder 1: Charterparty 6–7, 8 (withdrawn), 9"]
  expect bundle.index_in(each(-1, 0, 4)) fails :unknown_edition
}

test "a new title has to be circulated, and then the index is replaced" {
  var bundle = two_pages()
  bundle.retitle(1, "Contract of 3 May")
  expect bundle.has_uncirculated_changes()
  expect bundle.instructions_from(1) fails :uncirculated_changes
  bundle.retitle(1, "Contract")
  expect not bundle.has_uncirculated_changes()

  bundle.retitle(1, "Contract of 3 May")
  _ = bundle.circulate()
  expect bundle.instructions_from(1).sentences == ["Replace the index."]
  expect lines_of(bundle.index_in(1)) == ["binder 0: Claim 1", "binder 0: Contract 2"]
  expect bundle.mark_of(1) == two_pages().mark_of(1)
}

test "a title that isn't in the index is no change" {
  var bundle = two_pages()
  unsent = bundle.add_document("Draft", [103], :after(0))
  bundle.withdraw_document(unsent)
  bundle.retitle(unsent, "First draft")
  expect not bundle.has_uncirculated_changes()
}

test "a new name has to be circulated, and earlier indexes keep the old one" {
  var bundle = lettered()
  rename(edit bundle, "Exhibits", "Evidence")
  expect bundle.index()[2].binder_name == "Evidence" and bundle.has_uncirculated_changes()
  expect bundle.instructions_from(1) fails :uncirculated_changes
  rename(edit bundle, "Evidence", "Exhibits")
  expect not bundle.has_uncirculated_changes()

  rename(edit bundle, "Exhibits", "Evidence")
  _ = bundle.circulate()
  expect not bundle.has_uncirculated_changes() and bundle.instructions_from(1).replaces_index
  expect bundle.index_in(1) == lettered().index() and bundle.index_in(2) == bundle.index()
}

test "a name that isn't in the index is no change" {
  var bundle = lettered_draft()
  spare = bundle.add_binder("Spare")
  _ = bundle.circulate()
  bundle.rename_binder(spare, "Cover")
  expect not bundle.has_uncirculated_changes()
  expect sentences_of(edit bundle).is_empty()
}

test "a new name for a binder that has only withdrawn pages has to be circulated too" {
  var bundle = lettered()
  bundle.withdraw_document(bundle.document_at_tab("C", "1"))
  _ = bundle.circulate()
  rename(edit bundle, "Exhibits", "Evidence")
  expect bundle.has_uncirculated_changes()
  _ = bundle.circulate()
  expect bundle.instructions_from(2).sentences
    == ["Rename Exhibits, which is empty, to Evidence.", "Replace the index."]
}
