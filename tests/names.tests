// Worked examples of which names and titles are accepted. A name is what a reader sees, so the
// later ones try each character that Unicode says a reader can't see.

import unicode
import ../bundle { Bundle }
import ./helpers/examples {
  binder_named, claim_only, lettered, lettered_draft, plain_draft, rename, swap_names,
}
import ./helpers/shown { shelf_of }

test "a new name or title that's taken, blank or not UTF-8 is refused" {
  var bundle = plain_draft()
  expect bundle.add_binder(" Exhibits ") fails :duplicate_binder
  expect bundle.add_binder(" ") fails :bad_name
  expect bundle.add_document([0xff], [1], :end_of(0)) fails :bad_name
}

test "two binders can't have names that print alike" {
  var bundle = Bundle()
  _ = bundle.add_binder("Pièces 1")
  expect bundle.add_binder(each("Pièces\u{a0}1", "Pie\u{300}ces 1")) fails :duplicate_binder
}

test "a name that prints as nothing is blank" {
  var bundle = Bundle()
  expect bundle.add_binder(each("\u{200b}", "\u{feff}")) fails :bad_name
}

test "a name that's taken or blank is refused, and so is an unknown binder" {
  var bundle = lettered_draft()
  expect rename(edit bundle, "Exhibits", each("Pleadings", " Pleadings ")) fails :duplicate_binder
  expect rename(edit bundle, "Exhibits", each("", "   ")) fails :bad_name
  expect rename(edit bundle, "Exhibits", [0xff]) fails :bad_name
  expect bundle.rename_binder(each(-1, 2), "Evidence") fails :unknown_binder
  expect bundle == lettered_draft()
}

test "a binder never clashes with itself" {
  before = each(lettered_draft(), lettered())
  var bundle = copy before
  pleadings = binder_named(bundle, "Pleadings")
  bundle.rename_binder(pleadings, each("Pleadings", " Pleadings "))
  expect bundle == before

  for name in ["Main  pleadings", "Main pleadings", "Main Pleadings"] {
    bundle.rename_binder(pleadings, name)
    expect shelf_of(bundle) == ["A: {name}", "C: Exhibits"]
  }
}

test "an old name is free straight away" {
  var bundle = each(lettered_draft(), lettered())
  swap_names(edit bundle)
  _ = bundle.add_binder("Spare", "B")
  bundle = Bundle.load(bundle.save())
  expect shelf_of(bundle) == ["A: Exhibits", "B: Spare", "C: Pleadings"]
  expect bundle.add_binder("Pleadings") fails :duplicate_binder
}

fn chars_with(property: Str) -> List<Char> {
  ranges = unicode.property_ranges(property) else panic("Unicode has no {property}")
  ranges.chunks(2).list().flat_map(range => {
    List.filled_by(range[1] - range[0] + 1, offset => {
      Char.of(u32(range[0] + offset)) else panic("{property} has only characters")
    })
  })
}

// The last is the blank Braille cell.
fn spaces() -> List<Char> { chars_with("White_Space") + ['\u{2800}'] }

// These leave neither a mark nor a gap.
fn traceless() -> List<Char> {
  gaps = spaces()
  (chars_with("Default_Ignorable_Code_Point") + chars_with("Cc")).filter(c => not gaps.has(c))
}

// Has one binder, and document 0 with page 0.
fn with_binder(name: Str) -> Bundle {
  var bundle = Bundle()
  _ = bundle.add_document("Claim", [1], :end_of(bundle.add_binder(name)))
  bundle
}

fn expect_alike(a: Str, b: Str) {
  for (first, second) in [(a, b), (b, a)] {
    var bundle = with_binder(first)
    expect bundle.add_binder(second) fails :duplicate_binder
    expect bundle.split_binder(0, second) fails :duplicate_binder
    expect bundle.rename_binder(bundle.add_binder("Spare"), second) fails :duplicate_binder

    // A binder never clashes with itself.
    bundle.rename_binder(0, second)
    expect bundle.list_binders()[0].name == unicode.trim(second)
  }
}

test "no call takes a name or a title that has nothing to see" {
  var bundle = with_binder("Volume 1")
  for c in spaces() + traceless() {
    for name in ["{c}", "{c} {c}"] {
      expect bundle.add_binder(name) fails :bad_name
      expect bundle.split_binder(0, name) fails :bad_name
      expect bundle.rename_binder(0, name) fails :bad_name
      expect bundle.add_document(name, [2], :after(0)) fails :bad_name
      expect bundle.retitle(0, name) fails :bad_name
    }
  }
}

test "no kind or amount of space tells two binders apart" {
  c = each(spaces())
  expect_alike("Volume 1", "{c}Volume 1{c}")
  if not controls().has(c) {
    expect_alike("Volume 1", each("Volume{c}1", "{c}Volume {c}1{c}"))
  }
}

test "no character that leaves no trace tells two binders apart" {
  refused = controls()
  for c in traceless() {
    name = "{c} Pie{c}\u{300}ces {c} 1{c}"
    if refused.has(c) { expect_bad(name) } else { expect_alike("Pièces 1", name) }
  }
}

test "the way that an accent was typed doesn't tell two binders apart" {
  for c in chars_with(each("Latin", "Greek", "Tamil")) {
    expect_alike("Volume {c}", unicode.nfd("Volume {c}"))
  }
}

test "no compatibility form tells two binders apart" {
  var tried = 0
  for c in chars_with("Changes_When_NFKC_Casefolded") {
    name = "Vol {c} 1"
    if unicode.nfkd(name) == unicode.nfd(name) { continue }
    expect_alike(name, unicode.nfkd(name))
    tried += 1
  }

  expect tried > 3000
}

test "names that a reader can tell apart are accepted, and kept as they were typed" {
  names: List<Text> = [
    "Volume 1",
    "Volume 11",
    "Volume 1 1",
    "Volume A",
    "Volume a",
    "Volume a\u{300}",
    "卷\u{3000}一",
    "Af\u{fb01}davits\u{2800}",
    "Volume \u{2801}",
  ]
  var bundle = Bundle()
  for name in names { _ = bundle.add_binder(name) }
  expect bundle.list_binders().map(binder => binder.name) == names
}

// Expects each call that names a binder to refuse the name, and to change nothing.
fn expect_bad(name: Str) {
  var bundle = with_binder("Vol 1")
  expect bundle.add_binder(name) fails :bad_name
  expect bundle.split_binder(0, name) fails :bad_name
  expect bundle.rename_binder(0, name) fails :bad_name
  expect bundle == with_binder("Vol 1")
}

test "a binder's name can't carry a line that would print as an instruction" {
  expect_bad("A\nRemove page A/1 from B")
  expect_bad("Vol{each("\n", "\t", "\u{0}", "\u{2028}")}1")
  expect with_binder("Notes\n").list_binders()[0].name == "Notes"
}

// These are Unicode's control characters, and all that it says must end a line.
fn controls() -> List<Char> {
  chars_with("Cc") + "\n\u{b}\u{c}\r\u{85}\u{2028}\u{2029}".char_list()
}

test "no binder's name has a line break or a control character once it's trimmed, but a title may" {
  for c in controls() {
    expect_bad("Vol{c}1")
    for name in ["{c}Notes", "Notes{c}"] {
      if c.is_space() {
        expect with_binder(name).list_binders()[0].name == "Notes"
      } else {
        expect_bad(name)
      }
    }

    var bundle = with_binder("Vol 1")
    bundle.retitle(0, "Amended{c}Claim")
    _ = bundle.add_document("Amended{c}Defence", [2], :after(0))
    expect bundle.index().map(entry => entry.title) == ["Amended{c}Claim", "Amended{c}Defence"]
  }
}

test "a pasted ligature, a wide digit or a blank Braille cell doesn't tell two binders apart" {
  var bundle = with_binder("Affidavits")
  _ = bundle.add_binder("Vol 1")
  name = each("Af\u{fb01}davits", "Vol \u{ff11}", "Vol\u{2800}1")
  expect bundle.add_binder(name) fails :duplicate_binder
}

test "a blank Braille cell is no name" { expect_bad("\u{2800}") }

test "a name may have a mark that changes the direction of text, which counts as invisible" {
  var bundle = claim_only()
  _ = bundle.add_binder("Vol\u{202e}1")
  expect bundle.add_binder("Vol1") fails :duplicate_binder
  _ = bundle.add_binder("Vol 1")
  expect shelf_of(bundle) == [": Vol\u{202e}1", ": Vol 1", "A: Pleadings"]
}
