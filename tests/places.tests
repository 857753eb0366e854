// Worked examples of where new pages go among withdrawn ones.

import ../bundle { Bundle, Place }
import ./helpers/examples { added, claim_form, claim_only, defence, end_of, plain, standing_for }
import ./helpers/shown { labels_of, lines_of }

fn images(count: Size) -> List<Int> { List.filled_by(count, at => 1000 + at) }

// Withdraws Claim's last page, and adds 120 by a new version or by inserting them.
fn lengthened(take bundle: Bundle, is_new_version: Bool) -> Bundle {
  bundle.withdraw_pages([3])
  if is_new_version {
    kept = [0, 1, 2].map(page => standing_for(page, 101 + page))
    _ = bundle.replace_document(claim_form, kept + images(120).map(image => added(image)))
  } else {
    _ = bundle.insert_pages(images(120), :after, 2)
  }

  bundle
}

test "pages at a document's end go behind its withdrawn ones, and so get plain numbers" {
  is_new_version = each(true, false)
  expect lines_of(lengthened(claim_only(none), is_new_version).index())
    == ["binder 0: Claim 1–3, 4 (withdrawn), 5–124"]

  var bundle = lengthened(claim_only(), is_new_version)
  expect lines_of(bundle.index()) == ["binder 0, tab 1: Claim A/1–A/3, A/4 (withdrawn), A/5–A/124"]
  _ = bundle.circulate()
  expect bundle.instructions_from(1).sentences == [
    "Remove page A/4 (tab 1) from Pleadings.",
    "Insert the 120 pages A/5–A/124 (tab 1) after A/3 in Pleadings.",
    "Replace the index.",
  ]
}

// Adds Defence, of two pages, and circulates it.
fn with_defence(take bundle: Bundle) -> Bundle {
  _ = bundle.add_document("Defence", [105, 106], end_of(bundle, "Pleadings"))
  _ = bundle.circulate()
  bundle
}

test "a document after the last that was circulated goes behind a withdrawn one" {
  var bundle = with_defence(claim_only()), plain = with_defence(claim_only(none))
  bundle.withdraw_document(defence)
  plain.withdraw_document(defence)
  _ = bundle.add_document("Amended Defence", images(120), :after(claim_form))
  _ = plain.add_document("Amended Defence", images(120), :after(claim_form))
  expect lines_of(bundle.index())[1..] == [
    "binder 0, tab 2: Defence A/5–A/6 (withdrawn)",
    "binder 0, tab 3: Amended Defence A/7–A/126",
  ]
  expect lines_of(plain.index())[2] == "binder 0: Amended Defence 7–126"
}

test "a document stays in front of a withdrawn one just if a circulated sheet follows" {
  var bundle = claim_only()
  _ = bundle.add_document("Defence", [105, 106], end_of(bundle, "Pleadings"))
  is_reply_circulated = each(true, false)
  if not is_reply_circulated { _ = bundle.circulate() }
  _ = bundle.add_document("Reply", [107], end_of(bundle, "Pleadings"))
  if is_reply_circulated { _ = bundle.circulate() }

  bundle.withdraw_document(defence)
  _ = bundle.add_document("Amended Defence", images(2), :after(claim_form))
  expect lines_of(bundle.index())[1..]
    == if is_reply_circulated {
      [
        "binder 0, tab 1A: Amended Defence A/4A–A/4B",
        "binder 0, tab 2: Defence A/5–A/6 (withdrawn)",
        "binder 0, tab 3: Reply A/7",
      ]
    } else {
      [
        "binder 0, tab 2: Defence A/5–A/6 (withdrawn)",
        "binder 0, tab 3: Amended Defence A/7–A/8",
        "binder 0, tab 4: Reply A/9",
      ]
    }
}

test "a document that's moved after another goes behind a withdrawn one, wherever it was" {
  var bundle = with_defence(claim_only())
  place = each(Place.before(claim_form), Place.after(claim_form), end_of(bundle, "Pleadings"))
  late = bundle.add_document("Amended Defence", images(2), place)
  bundle.withdraw_document(defence)
  bundle.move_document(late, :after(claim_form))
  expect lines_of(bundle.index())[1..]
    == ["binder 0, tab 2: Defence A/5–A/6 (withdrawn)", "binder 0, tab 3: Amended Defence A/7–A/8"]
}

test "a document that's moved after itself stays where it is" {
  var bundle = with_defence(claim_only())
  late = bundle.add_document("Amended Defence", images(2), :after(claim_form))
  bundle.withdraw_document(defence)
  before = copy bundle
  bundle.move_document(late, :after(late))
  expect bundle == before
}

test "a circulated sheet holds a document back from a later binder, but not from another section" {
  (section, line) = each(
    ("A", "binder 0, tab 1A: Amended Defence A/4A"),
    ("B", "binder 0, tab 3: Amended Defence A/7"),
  )
  var bundle = with_defence(claim_only())
  _ = bundle.add_document("Reply", [107], :end_of(bundle.add_binder("Replies", section)))
  _ = bundle.circulate()
  bundle.withdraw_document(defence)
  _ = bundle.add_document("Amended Defence", images(1), :after(claim_form))
  expect lines_of(bundle.index()).has(line)
}

test "a document goes behind the withdrawn pages of one whose new version hasn't gone out" {
  var bundle = with_defence(claim_only())
  _ = bundle.replace_document(defence, [added(107)])
  _ = bundle.add_document("Particulars", images(1), :after(claim_form))
  expect lines_of(bundle.index())[1..] == [
    "binder 0, tab 2: Defence A/5–A/6 (withdrawn)",
    "binder 0, tab 1A: Particulars A/7",
    "binder 0, tab 2: Defence A/8",
  ]
}

test "withdrawn pages still force inserted labels from a later binder, or on a document that grows" {
  var split = with_defence(claim_only()), grown = with_defence(claim_only())
  _ = split.split_binder(split.page_labelled("A/5"), "Pleadings 2")
  split.withdraw_document(defence)
  _ = split.add_document("Amended Defence", images(1), :after(claim_form))
  expect lines_of(split.index())[1] == "binder 0, tab 1A: Amended Defence A/4A"

  grown.withdraw_document(defence)
  _ = grown.insert_pages(images(1), :after, 3)
  expect lines_of(grown.index())[0] == "binder 0, tab 1: Claim A/1–A/4A"
}

test "a late document that's moved past only withdrawn pages is renumbered" {
  var bundle = plain()
  bundle.withdraw_document(defence)
  late = bundle.add_document("Reply", [1], :end_of(0))
  expect labels_of(bundle) == "1 2 3 5A | 6 7 8 9"
  bundle.move_document(late, :after(claim_form))
  expect labels_of(bundle) == "1 2 3 3A | 6 7 8 9"
}

test "a page goes straight beside the one that it's put by, and a document before all of another" {
  var bundle = claim_only()
  bundle.withdraw_pages(["A/1", "A/3"].map(label => bundle.page_labelled(label)))
  _ = bundle.insert_pages([1], :before, bundle.page_labelled("A/2"))
  _ = bundle.insert_pages([2], :after, bundle.page_labelled("A/2"))
  _ = bundle.insert_pages([3], :before, bundle.page_labelled("A/4"))
  _ = bundle.add_document("Notice", [4], :before(claim_form))
  expect labels_of(bundle) == "A/0A A/1A A/2 A/2A A/3A A/4"
  expect lines_of(bundle.index()) == [
    "binder 0, tab 0A: Notice A/0A",
    "binder 0, tab 1: Claim A/1 (withdrawn), A/1A–A/2A, A/3 (withdrawn), A/3A–A/4",
  ]
}

test "a document ends in the binder of its last sheet, even if it has withdrawn pages in the next" {
  var bundle = claim_only()
  second = bundle.split_binder(bundle.page_labelled("A/4"), "Pleadings 2")
  bundle.withdraw_pages([bundle.page_labelled("A/4")])
  _ = bundle.insert_pages([1], :after, bundle.page_labelled("A/3"))
  _ = bundle.add_document("Defence", [2], :after(claim_form))
  _ = bundle.add_document("Reply", [3], :end_of(second))
  expect lines_of(bundle.index()) == [
    "binder 0, tab 1: Claim A/1–A/3A",
    "binder 0, tab 2: Defence A/3B",
    "binder 1, tab 1: Claim A/4 (withdrawn)",
    "binder 1, tab 3: Reply A/5",
  ]
}
