// Worked examples of the instructions that turn one edition into another.

import ../bundle { Bundle }
import ./helpers/examples {
  binder_named, claim_only, contract, corrected, defence, end_of, lettered, plain, rename,
  swap_names, two_pages,
}
import ./helpers/shown { lines_of, sentences_of }

test "instructions say what to remove, insert and replace, a run at a time" {
  var bundle = plain()
  bundle.replace_page(0, 201)
  bundle.withdraw_pages([3, 4, 5])
  _ = bundle.insert_pages([1, 2], :after, 1)
  _ = bundle.insert_pages([3], :before, 6)
  _ = bundle.circulate()
  expect bundle.instructions_from(1).sentences == [
    "Replace page 1 in Pleadings.",
    "Insert the 2 pages 2A–2B after 2 in Pleadings.",
    "Remove the 2 pages 4–5 from Pleadings.",
    "Remove page 6 from Exhibits.",
    "Insert page 6A at the front of Exhibits.",
    "Replace the index.",
  ]
  expect bundle.instructions_from(2).steps.is_empty()
}

test "pages that only change binders aren't printed again" {
  var bundle = plain()
  _ = bundle.split_binder(6, "Exhibits 2")
  bundle.replace_page(7, 208)
  _ = bundle.circulate()
  expect bundle.instructions_from(1).sentences == [
    "Take page 7 from Exhibits, and file at the front of Exhibits 2.",
    "Remove page 8 from Exhibits.",
    "Insert page 8 after 7 in Exhibits 2.",
    "Take page 9 from Exhibits, and file after 8 in Exhibits 2.",
    "Replace the index.",
  ]
}

test "pages that were both replaced and moved are changed a run at a time" {
  var bundle = plain()
  for page in bundle.pages_of(contract) { bundle.replace_page(page, 201 + page) }
  _ = bundle.circulate()
  _ = bundle.split_binder(6, "Exhibits 2")
  _ = bundle.circulate()
  expect bundle.instructions_from(1).sentences == [
    "Replace page 6 in Exhibits.",
    "Remove the 3 pages 7–9 from Exhibits.",
    "Insert the 3 pages 7–9 at the front of Exhibits 2.",
    "Replace the index.",
  ]
}

test "a set that missed an edition skips what came and went" {
  var bundle = plain()
  reply = bundle.add_document("Reply", [1], :after(defence))
  bundle.replace_page(0, 201)
  _ = bundle.circulate()
  bundle.withdraw_document(reply)
  bundle.replace_page(0, 101)
  _ = bundle.circulate()
  expect bundle.instructions_from(1).steps.is_empty()
  expect bundle.instructions_from(2).sentences
    == ["Replace page 1 in Pleadings.", "Remove page 5A from Pleadings.", "Replace the index."]
}

test "instructions never carry a label that could still change" {
  var bundle = plain()
  bundle.withdraw_pages([0])
  _ = bundle.circulate()
  _ = bundle.insert_pages([1], :after, 1)
  expect bundle.instructions_from(1) fails :uncirculated_changes
  expect bundle.instructions_between(1, 2).sentences
    == ["Remove page 1 from Pleadings.", "Replace the index."]
  expect bundle.instructions_between(1, 3) fails :unknown_edition
}

test "a new image leaves the index alone" {
  var bundle = two_pages()
  bundle.replace_page(1, 105)
  _ = bundle.circulate()
  expect bundle.instructions_from(1).sentences == ["Replace page 2 in Volume 1."]
  expect not bundle.instructions_from(1).replaces_index
  _ = bundle.circulate()
  expect bundle.mark_of(3).starts_with("3-") and bundle.instructions_from(2).sentences.is_empty()
}

test "a set that missed a document's coming and going needs only a new index" {
  var bundle = two_pages()
  reply = bundle.add_document("Reply", [103], :after(0))
  _ = bundle.circulate()
  bundle.withdraw_document(reply)
  _ = bundle.circulate()
  expect bundle.instructions_from(2).sentences
    == ["Remove page 1A from Volume 1.", "Replace the index."]
  expect bundle.instructions_from(1).sentences == ["Replace the index."]
  expect bundle.instructions_from(1).replaces_index
  expect lines_of(bundle.index_in(1)) == ["binder 0: Claim 1", "binder 0: Contract 2"]
  expect lines_of(bundle.index_in(2))
    == ["binder 0: Claim 1", "binder 0: Reply 1A", "binder 0: Contract 2"]
  expect lines_of(bundle.index_in(3))
    == ["binder 0: Claim 1", "binder 0: Reply 1A (withdrawn)", "binder 0: Contract 2"]
}

test "the index is replaced if only a count of pages differs" {
  var bundle = two_pages()
  inserted = bundle.insert_pages([103], :before, 1)
  _ = bundle.circulate()
  _ = bundle.insert_pages([104], :after, inserted[0])
  _ = bundle.circulate()
  expect lines_of(bundle.index_in(each(2, 3))) == ["binder 0: Claim 1", "binder 0: Contract 1A–2"]
  expect bundle.index()[1].spans[0].page_count == 3
  expect bundle.instructions_from(2).sentences
    == ["Insert page 1B after 1A in Volume 1.", "Replace the index."]
}

test "the index is replaced if only a withdrawn page's binder differs" {
  var bundle = two_pages()
  bundle.withdraw_document(1)
  _ = bundle.circulate()
  inserted = bundle.insert_pages([103], :after, 0)
  _ = bundle.split_binder(inserted[0], "Volume 2")
  bundle.withdraw_pages(inserted)
  expect bundle.sheets() == bundle.sheets_in(2) and bundle.has_uncirculated_changes()
  _ = bundle.circulate()
  expect bundle.instructions_from(2).sentences == ["Replace the index."]
}

test "a new image is one step, with its tab" {
  var bundle = lettered()
  bundle.replace_page(bundle.page_labelled("A/4"), 1)
  expect sentences_of(edit bundle) == ["Replace page A/4 (tab 2) in Pleadings."]
}

test "long documents at the end of a section get plain numbers, and a step each" {
  var bundle = lettered()
  _ = bundle.add_document(
    "Reply",
    List.filled_by(120, at => 1000 + at),
    end_of(bundle, "Pleadings"),
  )
  _ = bundle.add_document(
    "Rejoinder",
    List.filled_by(90, at => 2000 + at),
    end_of(bundle, "Pleadings"),
  )
  expect sentences_of(edit bundle) == [
    "Insert the 120 pages A/5–A/124 (tab 3) after A/4 in Pleadings.",
    "Insert the 90 pages A/125–A/214 (tab 4) after A/124 in Pleadings.",
    "Replace the index.",
  ]
  expect bundle.index().last() == lettered().index().last()
}

test "pages that are removed, replaced or moved together get a step for each document" {
  var removed = lettered(), replaced = lettered(), moved = lettered()
  removed.withdraw_pages([1, 2])
  for page in [1, 2] { replaced.replace_page(page, page) }
  _ = moved.split_binder(1, "Pleadings 2")
  expect sentences_of(edit removed)[..2]
    == ["Remove page A/2 (tab 1) from Pleadings.", "Remove page A/3 (tab 2) from Pleadings."]
  expect sentences_of(edit replaced)
    == ["Replace page A/2 (tab 1) in Pleadings.", "Replace page A/3 (tab 2) in Pleadings."]
  expect sentences_of(edit moved)[..2] == [
    "Take page A/2 (tab 1) from Pleadings, and file at the front of Pleadings 2.",
    "Take the 2 pages A/3–A/4 (tab 2) from Pleadings, and file after A/2 in Pleadings 2.",
  ]
}

test "a name that never went out isn't in the instructions" {
  var bundle = lettered()
  statements = bundle.add_binder("Witnesses", "B")
  bundle.rename_binder(statements, "Statements")
  _ = bundle.add_document("Note", [107], :end_of(statements))
  expect sentences_of(edit bundle)
    == ["Insert page B/1 (tab 1) at the front of Statements.", "Replace the index."]
}

test "whoever holds a set is told to rename a binder before a step uses its new name" {
  var bundle = lettered()
  rename(edit bundle, "Exhibits", "Evidence")
  _ = bundle.add_document("Invoice", [107], :before(bundle.document_at_tab("C", "1")))
  expect sentences_of(edit bundle) == [
    "Rename Exhibits, which starts with page C/1, to Evidence.",
    "Insert page C/0A (tab 0A) at the front of Evidence.",
    "Replace the index.",
  ]
  expect bundle.instructions_from(1).renamings.map(each => each.binder)
    == [binder_named(bundle, "Evidence")]
}

test "binders that swap names are told apart by their first pages" {
  var bundle = lettered()
  swap_names(edit bundle)
  expect sentences_of(edit bundle) == [
    "Rename Pleadings, which starts with page A/1, to Exhibits.",
    "Rename Exhibits, which starts with page C/1, to Pleadings.",
    "Replace the index.",
  ]

  // A set that missed their coming and going needs nothing.
  swap_names(edit bundle)
  expect sentences_of(edit bundle).is_empty()
}

test "a new binder that takes another's old name isn't mistaken for it, going forward or back" {
  var bundle = lettered()
  rename(edit bundle, "Pleadings", "Claims")
  _ = bundle.split_binder(bundle.page_labelled("A/3"), "Pleadings")
  _ = bundle.circulate()

  // What's done later makes no difference.
  rename(edit bundle, "Claims", "Statements of case")
  if each(false, true) { _ = bundle.circulate() }
  expect bundle.instructions_between(1, 2).sentences == [
    "Rename Pleadings, which starts with page A/1, to Claims.",
    "Take the 2 pages A/3–A/4 (tab 2) from Claims, and file at the front of Pleadings.",
    "Replace the index.",
  ]
  expect bundle.instructions_between(2, 1).sentences == [
    "Take the 2 pages A/3–A/4 (tab 2) from Pleadings, and file after A/2 in Claims.",
    "Rename Claims, which starts with page A/1, to Pleadings.",
    "Replace the index.",
  ]
}

test "whoever holds an emptied binder is told its new name, going forward or back" {
  var bundle = Bundle()
  (emptied, supplement) = (bundle.add_binder("Exhibits", "C"), bundle.add_binder("Supplement", "D"))
  exhibit = bundle.add_document("Contract", [101], :end_of(emptied))
  invoice = bundle.add_document("Invoice", [102], :end_of(supplement))
  _ = bundle.circulate()
  bundle.withdraw_document(exhibit)
  _ = bundle.circulate()

  bundle.rename_binder(emptied, "Authorities")
  bundle.rename_binder(supplement, "Exhibits")
  _ = bundle.add_document("Award", [103], :end_of(emptied))
  _ = bundle.add_document("Tender", [104], :before(invoice))
  _ = bundle.circulate()
  expect bundle.instructions_from(2).sentences == [
    "Rename Exhibits, which is empty, to Authorities.",
    "Rename Supplement, which starts with page D/1, to Exhibits.",
    "Insert page C/2 (tab 2) at the front of Authorities.",
    "Insert page D/0A (tab 0A) at the front of Exhibits.",
    "Replace the index.",
  ]
  expect bundle.instructions_between(3, 2).sentences == [
    "Remove page C/2 (tab 2) from Authorities.",
    "Remove page D/0A (tab 0A) from Exhibits.",
    "Rename Authorities, which is empty, to Exhibits.",
    "Rename Exhibits, which starts with page D/1, to Supplement.",
    "Replace the index.",
  ]
}

test "a binder that a split has emptied is renamed by the page that it had in the earlier edition" {
  var bundle = claim_only()
  _ = bundle.split_binder(bundle.page_labelled("A/1"), "Claims")
  rename(edit bundle, "Pleadings", "Spare")
  expect sentences_of(edit bundle) == [
    "Rename Pleadings, which starts with page A/1, to Spare.",
    "Take the 4 pages A/1–A/4 (tab 1) from Spare, and file at the front of Claims.",
    "Replace the index.",
  ]
  expect bundle.instructions_between(2, 1).sentences == [
    "Take the 4 pages A/1–A/4 (tab 1) from Claims, and file at the front of Spare.",
    "Rename Spare, which starts with page A/1, to Pleadings.",
    "Replace the index.",
  ]

  for edition in [1, 2] {
    same = bundle.instructions_between(edition, edition)
    expect same.sentences.is_empty() and same.steps.is_empty() and same.renamings.is_empty()
  }
}

test "going back restores an old image and a withdrawn page" {
  expect corrected().instructions_between(2, 1).sentences == [
    "Replace page A/2 (tab 1) in Pleadings.",
    "Insert page A/3 (tab 1) after A/2 in Pleadings.",
    "Replace the index.",
  ]
}
