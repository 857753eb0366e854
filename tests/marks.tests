// Worked examples of an edition's mark.

import ../bundle { Bundle }
import ./helpers/examples { binder_named, lettered, lettered_draft, rename, two_pages }
import ./helpers/shown { lines_of }

// Adds a document after Claim, and circulates it.
fn with_late(take bundle: Bundle, title: Str, image: Int) -> Bundle {
  _ = bundle.add_document(title, [image], :after(0))
  _ = bundle.circulate()
  bundle
}

test "a set that came from another copy is refused" {
  first = with_late(two_pages(), "Reply", 103)
  second = with_late(Bundle.load(two_pages().save()), "Letter", 104)
  expect first.mark_of(2).starts_with("2-") and second.mark_of(2).starts_with("2-")
  expect first.mark_of(2) != second.mark_of(2)
  expect second.edition_marked(first.mark_of(2)) fails :unknown_mark
  expect first.edition_marked(second.mark_of(2)) fails :unknown_mark

  mark = first.mark_of(1)
  expect second.mark_of(1) == mark
  expect first.edition_marked(mark) == 1 and second.edition_marked(mark) == 1
}

test "a mark depends on what's on paper, and not on how the bundle got there" {
  mark = with_late(two_pages(), "Reply", 103).mark_of(2)
  expect with_late(two_pages(), "Reply", 104).mark_of(2) != mark
  expect with_late(two_pages(), "Letter", 103).mark_of(2) != mark

  var bundle = Bundle.load(two_pages().save())
  bundle.withdraw_document(bundle.add_document("Draft", [999], :after(0)))
  _ = bundle.add_binder("Volume 2")
  _ = bundle.cite(0, 0)
  expect with_late(bundle, "Reply", 103).mark_of(2) == mark
}

test "a mark goes by a binder's name, and not by its id" {
  var marks = List<Text>()
  for (spare, name) in [(0, "Volume 2"), (1, "Volume 2"), (0, "Volume 3")] {
    var bundle = two_pages()
    for _ in 0..spare { _ = bundle.add_binder("Spare") }
    _ = bundle.split_binder(1, name)
    marks.push(bundle.mark_of(bundle.circulate()))
  }

  expect marks[0] == marks[1] and marks[0] != marks[2]
}

test "a mark depends on the sections" {
  marks = ["A", "B"].map(section => {
    var bundle = Bundle()
    _ = bundle.add_document("Claim", [1], :end_of(bundle.add_binder("Pleadings", section)))
    bundle.mark_of(bundle.circulate())
  })

  expect marks[0] != marks[1]
}

test "a mark depends on the tabs" {
  // These differ only in whether the page in the second binder is a document of its own.
  bundles = [true, false].map(is_one_document => {
    var bundle = Bundle()
    _ = bundle.add_document("Claim", [1], :end_of(bundle.add_binder("Pleadings", "A")))
    if is_one_document {
      _ = bundle.insert_pages([2], :after, 0)
    } else {
      _ = bundle.add_document("Claim", [2], :after(0))
    }

    _ = bundle.split_binder(1, "Pleadings 2")
    _ = bundle.circulate()
    bundle
  })

  expect lines_of(bundles[0].index())
    == ["binder 0, tab 1: Claim A/1", "binder 1, tab 1: Claim A/2"]
  expect lines_of(bundles[1].index())
    == ["binder 0, tab 1: Claim A/1", "binder 1, tab 2: Claim A/2"]
  expect bundles[0].mark_of(1) != bundles[1].mark_of(1)
}

test "each edition's mark goes by the names that it went out with" {
  var bundle = lettered(), early = lettered_draft()
  rename(edit early, "Exhibits", "Evidence")
  for _ in 0..2 { _ = early.circulate() }

  exhibits = binder_named(bundle, "Exhibits")
  for name in ["Evidense", "Evidence"] { bundle.rename_binder(exhibits, name) }
  _ = bundle.circulate()
  bundle.rename_binder(exhibits, "Documents")
  if each(false, true) { bundle = Bundle.load(bundle.save()) }
  expect bundle.edition_marked(lettered().mark_of(1)) == 1
  expect bundle.edition_marked(early.mark_of(2)) == 2
  expect bundle.edition_marked(early.mark_of(1)) fails :unknown_mark
}

test "a mark is found in either case, and with spaces around it" {
  bundle = two_pages()
  (mark, space) = (bundle.mark_of(1), each("", " ", "\t\r\n", "\u{a0}"))
  expect mark.lower_ascii() != mark
  expect bundle.edition_marked("{space}{each(mark, mark.lower_ascii())}{space}") == 1
}

test "a mistyped mark is refused as one that the bundle doesn't have" {
  var bundle = two_pages()
  expect bundle.mark_of(each(-1, 0, 2)) fails :unknown_edition
  expect bundle.index_in(each(0, 2)) fails :unknown_edition

  mark = bundle.mark_of(1)
  for last in "0123456789ABCDEF".chars {
    typed = "{mark[..9]}{last}"
    if typed != mark { expect bundle.edition_marked(typed) fails :unknown_mark }
  }

  // A wrong number is refused even if that edition is the same on paper.
  if each(false, true) { _ = bundle.circulate() }
  for number in ["2", "0", "01", "99999999999999999999"] {
    expect bundle.edition_marked("{number}{mark[1..]}") fails :unknown_mark
  }
}

test "text that isn't a mark is refused as that" {
  bundle = two_pages()
  code = bundle.mark_of(1)[2..]
  expect bundle.edition_marked(each("1", "1-", "", " ")) fails :bad_mark
  expect bundle.edition_marked([0xff]) fails :bad_mark
  for front in ["", "-", "1", "1 ", "1 - ", "1--", "+1-", "-1-", "1A-"] {
    expect bundle.edition_marked("{front}{code}") fails :bad_mark
  }

  for end in ["", "G", "é", "00"] {
    expect bundle.edition_marked("1-{code[..7]}{end}") fails :bad_mark
  }
}
