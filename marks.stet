// A mark, such as 2-9F04C1AB, tells an edition from one that another copy gave the same number.

part of bundle

import codec
import sha256

const code_size = 8
const decimal_digits = ascii_set("0123456789")
const hex_digits = ascii_set("0123456789ABCDEF")

// Returns the mark to print on an edition's sets.
export fn Bundle.mark_of(self, edition: Edition) -> Text fails Problem {
  claim succeeds == (1 <= edition <= @latest_edition)

  names = @names_in(edition)
  sheets = @sheets_in(edition).map(each => sheet_line(each, names[each.binder]))
  entries = @index_in(edition).map(entry => entry_line(entry))
  "{edition}-{code_of(edition, sheets, entries)}"
}

// Returns the number of the edition that has a mark. The mark may be typed in either case, and with
// spaces around it.
export fn Bundle.edition_marked(self, text: [u8]) -> Edition fails Problem {
  // An edition is found only by its own mark.
  claim if succeeds {
    1 <= result <= @latest_edition
      and text.utf8() is some(typed)
      and @mark_of(result) == unicode.trim(typed).upper_ascii()
  }

  mark = unicode.trim(text.utf8() else fail :bad_mark).upper_ascii()
  number = number_in(mark) else fail :bad_mark

  edition = number.to_int() else fail :unknown_mark
  if not 1 <= edition <= @latest_edition or @mark_of(edition) != mark { fail :unknown_mark }
  edition
}

// Returns the digits that a mark begins with, or none if the text doesn't have a mark's form.
fn number_in(text: [u8]) -> [u8]? {
  hyphen = text.skip(0, decimal_digits)
  code = try text[hyphen..].strip_prefix("-")
  if hyphen == 0 or code.size != code_size or code.skip(0, hex_digits) != code_size { return none }
  text[..hyphen]
}

// Marks are on paper, and are worked out afresh from an edition, so never change what this hashes,
// or the lines below. They have no ids, since those depend on how the bundle got there.
fn code_of(edition: Edition, sheets: [Text], entries: [Text]) -> Text {
  var hash = sha256.Sha256()
  hash.add("edition {edition}\n")
  for line in sheets { hash.add(line) }
  for line in entries { hash.add(line) }
  codec.hex(hash.digest()[..code_size / 2]).upper_ascii()
}

fn sheet_line(each: Sheet, binder: Str) -> Text {
  "sheet {each.label} {each.image} {counted(binder)}{tab_suffix(each.tab)}\n"
}

fn entry_line(entry: IndexEntry) -> Text {
  (title, binder) = (counted(entry.title), counted(entry.binder_name))
  spans = entry.spans.map(each => "{each.first} {each.last} {each.page_count} {each.status.name}")
  "entry {title} {binder} {spans.join(" ")}{tab_suffix(entry.tab)}\n"
}

// It's empty outside a section, so a bundle with no sections has the marks that it always had.
fn tab_suffix(tab: Tab?) -> Text {
  if tab is some(given) { " tab {tab_text(given)}" } else { "" }
}

// A name can have any character in it, so only its size can say where it ends.
fn counted(name: Str) -> Text { "{name.size}:{name}" }
