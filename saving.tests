// Worked examples of saving and loading. They are here, and not in tests/ with the other subjects,
// because they build damaged saves from the module's private parts.

import ./tests/helpers/examples { claim_form, contract, defence, plain, plain_draft }
import ./tests/helpers/shown { citations_of, lines_of }

// Has something of everything that the first version could save.
fn eventful() -> Bundle {
  var bundle = plain()
  _ = bundle.cite(0, 4)
  bundle.remove_citation(bundle.cite(1, 1))
  bundle.withdraw_document(defence)
  bundle.replace_page(0, 201)
  _ = bundle.split_binder(7, "Exhibits 2")
  _ = bundle.circulate()
  inserted = bundle.insert_pages([1, 2], :after, 0)
  bundle.withdraw_pages(inserted[..1])
  bundle
}

test "a saved bundle loads as it was" {
  bundle = each(Bundle(), plain_draft(), eventful())
  expect Bundle.load(bundle.save()) == bundle
}

// The first version of the library wrote this. The proof that a save loads only covers saves that
// the same build wrote, so never write this file again.
const first_save: [u8] = embed "golden/eventful.save"

test "a save from the first version still loads" { expect Bundle.load(first_save) == eventful() }

// Marks are on paper, so never change these. They were worked out without the library.
const first_marks: List<Text> = ["1-AB13F991", "2-06979AB4", "3-CAA91A8C"]

// The first version that had marks wrote this, as in the test below. Never write it again.
const marked_save: [u8] = embed "golden/marked.save"

test "marks and indexes last through edits, saves and versions of the library" {
  var bundle = Bundle.load(first_save)
  indexes = [bundle.index_in(1), bundle.index_in(2)]
  expect [bundle.mark_of(1), bundle.mark_of(2)] == first_marks[..2]

  bundle.retitle(defence, "Défense")
  bundle.withdraw_pages([1])
  _ = bundle.split_binder(2, "Pleadings 2")
  _ = bundle.circulate()
  bundle = Bundle.load(each(bundle.save(), copy marked_save))
  for at, mark in first_marks { expect bundle.mark_of(at + 1) == mark }
  expect [bundle.index_in(1), bundle.index_in(2)] == indexes
  expect lines_of(bundle.index_in(1))
    == ["binder 0: Claim 1–3", "binder 0: Defence 4–5", "binder 1: Contract 6–9"]
  expect lines_of(bundle.index_in(2)) == [
    "binder 0: Claim 1–3",
    "binder 0: Defence 4–5 (withdrawn)",
    "binder 1: Contract 6–7",
    "binder 2: Contract 8–9",
  ]
  expect lines_of(bundle.index_in(3))[..3] == [
    "binder 0: Claim 1–1A, 2 (withdrawn)",
    "binder 3: Claim 3",
    "binder 3: Défense 4–5 (withdrawn)",
  ]
}

test "a save from before there were sections gives the citations and sentences that it did" {
  bundle = Bundle.load(marked_save)
  expect citations_of(bundle) == ["1 (replaced), 2 (withdrawn), 3, 4–5 (withdrawn)"]
  expect bundle.instructions_from(1).sentences == [
    "Replace page 1 in Pleadings.",
    "Insert page 1A after 1 in Pleadings.",
    "Remove page 2 from Pleadings.",
    "Take page 3 from Pleadings, and file at the front of Pleadings 2.",
    "Remove the 2 pages 4–5 from Pleadings.",
    "Take the 2 pages 8–9 from Exhibits, and file at the front of Exhibits 2.",
    "Replace the index.",
  ]
}

// Adds a section to the save from before there were any, and circulates it as edition 4.
fn with_section() -> Bundle {
  var bundle = Bundle.load(marked_save)
  _ = bundle.add_document("Award", [301], :end_of(bundle.add_binder("Authorities", "A")))
  _ = bundle.circulate()
  bundle
}

// The first version that had sections wrote this from `with_section`. Never write it again.
const sectioned_save: [u8] = embed "golden/sectioned.save"

// This too was worked out without the library, so never change it.
const sectioned_mark = "4-CA88A23E"

test "an older save can have a section added, and its labels, tabs and marks then last" {
  var bundle = Bundle.load(each(with_section().save(), copy sectioned_save))
  for at, mark in first_marks { expect bundle.mark_of(at + 1) == mark }
  expect bundle.mark_of(4) == sectioned_mark

  _ = bundle.add_document("Invoice", [302], :end_of(2))
  expect lines_of(bundle.index())[5..] == ["binder 2: Invoice 10", "binder 4, tab 1: Award A/1"]
  expect bundle.index()[5].tab is none and bundle.index()[6].tab.map(tab => tab_text(tab)) == "1"
  expect bundle.document_at_tab("A", "1") == bundle.index()[6].document
}

// The first version that could rename a binder wrote this, as in the test below. Never write it
// again.
const renamed_save: [u8] = embed "golden/renamed.save"

test "a binder's earlier names last through saves and versions of the library" {
  var bundle = with_section()
  bundle.rename_binder(0, "Pleadings 1")
  _ = bundle.circulate()
  expect Bundle.load(renamed_save) == bundle
  for at, mark in first_marks + [sectioned_mark] { expect bundle.mark_of(at + 1) == mark }
  expect bundle.instructions_from(4).sentences
    == ["Rename Pleadings, which starts with page 1, to Pleadings 1.", "Replace the index."]
}

// This was written before earlier indexes were kept, so never write it again. Page 3 was withdrawn
// in edition 2. In edition 3, "Contract" got a new title, and binder 1 was split off at page 2.
const retitled_save: [u8] = embed "golden/retitled.save"

test "an older save's editions get the titles that it has, and its binders for withdrawn pages" {
  var bundle = Bundle.load(retitled_save)
  expect not bundle.has_uncirculated_changes()

  bundle.retitle(1, "Charterparty")
  _ = bundle.split_binder(1, "Volume 3")
  _ = bundle.circulate()
  bundle = Bundle.load(bundle.save())
  expect lines_of(bundle.index_in(1)) == ["binder 0: Claim 1", "binder 0: Contract of 3 May 2–3"]
  expect lines_of(bundle.index_in(2)) == [
    "binder 0: Claim 1",
    "binder 0: Contract of 3 May 2",
    "binder 1: Contract of 3 May 3 (withdrawn)",
  ]
  expect lines_of(bundle.index_in(3))
    == ["binder 0: Claim 1", "binder 1: Contract of 3 May 2, 3 (withdrawn)"]
  expect lines_of(bundle.index_in(4))
    == ["binder 0: Claim 1", "binder 2: Charterparty 2, 3 (withdrawn)"]
}

test "a save still loads if it has names that only earlier versions accepted" {
  var saved = plain().saved()
  saved.binders[1].name = each("Pleadings\u{200b}", "\u{200b}")
  expect Bundle.load(saved.sealed()).list_binders() == saved.binders
}

test "a binder can be given its own name, even one that only earlier versions accepted" {
  var saved = plain().saved()
  saved.binders[1].name = each("Pleadings\u{200b}", "\u{200b}")
  var bundle = Bundle.load(saved.sealed())
  for binder in saved.binders { bundle.rename_binder(binder.id, binder.name) }
  expect bundle.saved() == saved

  expect bundle.rename_binder(1, "\u{200b}Pleadings") fails :duplicate_binder
  bundle.rename_binder(1, "Exhibits")
  expect bundle.list_binders() == plain().list_binders()
}

// The last version that accepted these names wrote this, so never write it again. It also put A/1A
// and A/1B, which isn't circulated yet, in front of their document's withdrawn A/2.
const misnamed_save: [u8] = embed "golden/misnamed.save"

test "a save keeps the names, labels and marks that it got under earlier rules" {
  var bundle = Bundle.load(misnamed_save)
  names: List<Text> = ["Affidavits", "Af\u{fb01}davits", "Vol\n1", "\u{2800}"]
  for binder, name in names { bundle.rename_binder(binder, name) }
  expect bundle == Bundle.load(misnamed_save)
  expect bundle.list_binders().map(binder => binder.name) == names
  expect lines_of(bundle.index()) == [
    "binder 0, tab 1: Claim A/1–A/1B, A/2 (withdrawn)",
    "binder 1, tab 1: Statement B/1",
    "binder 2, tab 1: Contract C/1",
    "binder 3, tab 1: \u{2800} D/1",
  ]
  expect [bundle.mark_of(1), bundle.mark_of(2)] == ["1-0DBEDB8D", "2-F156C2BD"]
  expect bundle.add_binder("Vol 1") fails :duplicate_binder
}

test "an older save's binders can be renamed, and its editions keep their marks and indexes" {
  older = Bundle.load(each(first_save, marked_save, sectioned_save, retitled_save, misnamed_save))
  var bundle = copy older
  for binder in older.list_binders() { bundle.rename_binder(binder.id, "Box {binder.id}") }
  _ = bundle.circulate()
  bundle = Bundle.load(bundle.save())
  expect bundle.list_binders().all(binder => binder.name == "Box {binder.id}")
  for edition in 1..=older.edition() {
    expect bundle.mark_of(edition) == older.mark_of(edition)
    expect bundle.index_in(edition) == older.index_in(edition)
  }
}

test "a save that's cut short or has a changed byte is refused" {
  save = eventful().save()
  for at in 0..save.size {
    var changed = copy save
    changed[at] ^= 1
    expect Bundle.load(changed) fails :bad_save
    expect Bundle.load(save[..at]) fails :bad_save
  }
}

test "a save that contradicts itself is refused, even with the right checksum" {
  var saved = eventful().saved()
  match each(0..29) {
    0 => saved.order.swap(0, 2)
    1 => saved.order.push(10)
    2 => saved.order.push(99)
    3 => { _ = saved.order.pop() }
    4 => saved.frozen[1] = saved.frozen[0]
    5 => saved.frozen[1] = none
    6 => saved.frozen[8] = Label { parts: [Int.max_value()] }
    7 => { _ = saved.pages.pop() }
    8 => saved.pages[1].document = contract
    9 => saved.binders.swap(0, 1)
    10 => saved.titles.clear()
    11 => saved.latest_edition = 1
    12 => saved.citations.push([Cited { page: 99, image: 0 }])
    // Page 9 was withdrawn before it was ever circulated, and page 10 is waiting to be.
    13 => saved.order.insert(1, 9)
    14 => saved.order.retain(page => page != 10)
    15 => saved.pages[10].history = saved.pages[1].history
    16 => saved.pages[1].history.clear()
    17 => saved.binders.push(saved.binders[0])
    18 => saved.pages[9].filing.binder = 3
    19 => saved.pages[1].history[0].filing = Filing { binder: 3, image: 102 }
    20 => saved.pages[1].history[0].edition = 0
    21 => saved.past_titles.remember(defence, "Answer", 3)
    22 => saved.past_binders.remember(3, 1, 3)
    23 => saved.past_binders.remember(3, each(-1, 3), 2)
    24 => saved.binders[0].section = 1
    25 => saved.binders[2].section = 1
    26 => saved.past_names.remember(0, "Statements", 3)
    27 => saved.binders[2].name = saved.binders[0].name
    // Only nine pages have been circulated.
    else => saved.frozen[8] = Label { parts: [10] }
  }

  expect Bundle.load(saved.sealed()) fails :bad_save
}

test "a save whose sections and tabs contradict it is refused" {
  var bundle = Bundle()
  for name in ["A", "B"] { _ = bundle.add_binder(name, name) }
  for _ in 0..2 { _ = bundle.add_document("Letter", [1, 2], :end_of(0)) }
  _ = bundle.circulate()
  _ = bundle.add_document("Draft", [3, 4], :end_of(0))

  var saved = bundle.saved()
  match each(0..9) {
    0 => saved.frozen_tabs.clear()
    1 => { _ = saved.frozen_tabs.pop() }
    2 => saved.frozen_tabs.swap(0, 1)
    3 => saved.frozen_tabs[1] = saved.frozen_tabs[0]
    4 => saved.frozen_tabs[1] = none
    5 => saved.frozen_tabs[1] = label.parse("B/1")
    6 => saved.frozen_tabs[2] = label.parse("A/3")
    // Only two tabs have been circulated.
    7 => saved.frozen_tabs[1] = label.parse("A/3")
    else => saved.pages[5].filing.binder = 1
  }

  expect Bundle.load(saved.sealed()) fails :bad_save
}

test "a save that has a withdrawn page in the middle of another document is refused" {
  var bundle = plain()
  bundle.withdraw_document(defence)
  _ = bundle.add_document("Reply", [1, 2], :after(claim_form))
  var saved = bundle.saved()
  expect saved.order[3..6] == [9, 10, 3]
  saved.order.swap(4, 5)
  expect Bundle.load(saved.sealed()) fails :bad_save
}

test "another kind of file is refused, even with the right checksum" {
  body = bytes.encode(eventful().saved())
  var file = each(concat(["hearing bungle\n", body]), concat([signature, body, "x"]))
  file.put_be32(crc.crc32(0, file))
  expect Bundle.load(file) fails :bad_save
}
