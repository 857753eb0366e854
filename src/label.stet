// Page labels, such as 212, 212A and B/212, and how to make one that sorts between two others.

part printed

import bytes { Bytes }
import ./section { Section, no_section, section_text }

const letters = "ABCDEFGHIJKLMNOPQRSTUVWXYZ"
const digits = ascii_set("0123456789")

// A label's parts are numbers and letters in turn, so 212A3 is [212, 1, 3]. Labels sort by section,
// and then by their parts, from the left. A label comes before any longer one that begins with it.
//
// A letter of 0 is printed as a dot, which gives 212.1 a place between 212 and 212A. No label ends
// in 0, since nothing could ever be put between 212A and 212A0.
pub data Label { parts: List<Int>, section: Section = no_section } where is_well_formed(parts)

pub Label is Bytes

fn is_well_formed(parts: [Int]) -> Bool {
  parts.size > 0 and parts[parts.size - 1] > 0 and every depth, part in parts { fits(depth, part) }
}

fn is_letter(depth: Int) -> Bool { depth % 2 == 1 }

fn fits(depth: Int, part: Int) -> Bool {
  part >= 0 and (not is_letter(depth) or part <= letters.size)
}

pub fn Label.is_before(self, other: Label) -> Bool {
  if @section == other.section { @parts < other.parts } else { @section < other.section }
}

pub spec fn Label.is_within(self, limit: Int) -> Bool {
  every part in @parts { part <= limit }
}

pub proof fn order_is_transitive(a: Label, b: Label, c: Label) {
  claim if a.is_before(b) and b.is_before(c) { a.is_before(c) }
  claim not a.is_before(a)
}

// Returns the label for a page that comes straight after `low` and somewhere before `high`. None
// stands for an end of the section, and so does a label in another.
pub fn between(low: Label?, high: Label?, section: Section = no_section) -> Label {
  proved require if low is some(a) { a.section <= section }
  proved require if high is some(b) { section <= b.section }
  proved require if low is some(a) and high is some(b) { a.is_before(b) }
  proved require if low is some(a) { a.is_within(Int.max_value() - 1) }
  claim terminates
  claim result.section == section
  claim if low is some(a) { a.is_before(result) }
  claim if high is some(b) { result.is_before(b) }
  claim every limit: Size {
    if low is none or low is some(a) and a.is_within(limit) { result.is_within(limit + 1) }
  }

  lower = if low is some(a) and a.section == section { a.parts[..] } else { [] }
  upper = if high is some(b) and b.section == section { b.parts[..] } else { [] }

  var parts = List<Int>(), is_level_with_upper = not upper.is_empty()
  loop {
    invariant if is_level_with_upper { parts.size < upper.size and parts == upper[..parts.size] }
    invariant if not upper.is_empty() and not is_level_with_upper {
      any at in 0..min(parts.size, upper.size) {
        parts[..at] == upper[..at] and parts[at] < upper[at]
      }
    }

    decreases max(lower.size, upper.size) + 1 - parts.size

    depth = parts.size
    part = lower.get(depth) else 0
    if fits(depth, part + 1) and (not is_level_with_upper or part + 1 < upper[depth]) {
      parts.push(part + 1)
      return Label { parts, section }
    }

    if is_level_with_upper and part < upper[depth] { is_level_with_upper = false }
    parts.push(part)
  }
}

pub Label is Shown {
  fn text(self) -> Text {
    claim result == @printed()

    if @section == no_section { @number() } else { "{section_text(@section)}/{@number()}" }
  }
}

// Returns the label as it's printed, but without its section.
pub fn Label.number(self) -> Text {
  claim result == @printed_from(0)

  var text = ""
  for depth, part in @parts {
    invariant text + @printed_from(depth) == @printed_from(0)

    if not is_letter(depth) {
      text.add_int(part)
    } else if part == 0 {
      text.push('.')
    } else {
      text.add(letters[part - 1..part])
    }
  }

  text
}

pub fn range_text(first: Label, last: Label) -> Text {
  if first == last { "{first}" } else { "{first}–{last}" }
}

// Reads a label as it's printed, or with small letters or leading zeros. Returns none for any other
// text.
pub fn parse(text: [u8]) -> Label? {
  claim every label: Label {
    if text == label.printed() { result == label }
  }

  slash = text.find('/') else return parse_number(text, no_section)
  parse_number(text[slash + 1..], try section.parse(text[..slash]))
}

// Reads what follows the slash in a label of this section.
pub fn parse_number(text: [u8], section: Section) -> Label? {
  claim every label: Label {
    if text == label.printed_from(0) { result == Label { ..label, section } }
  }

  var parts = List<Int>(), at = 0
  while at < text.size {
    invariant every label: Label {
      if text == label.printed_from(0) {
        parts.is_prefix_of(label.parts) and text[at..] == label.printed_from(parts.size)
      }
    }

    prove every label: Label {
      if text == label.printed_from(0) { label.has_part_at(text, at, parts.size) }
    } by {
      part_is_at(label, text, at, parts.size)
    }

    if is_letter(parts.size) {
      parts.push(if text[at] == '.' { 0 } else { (try letters.find(text[at].upper_ascii())) + 1 })
      at += 1
    } else {
      end = text.skip(at, digits)
      parts.push(try text[at..end].to_int())
      at = end
    }
  }

  if is_well_formed(parts) { Label { parts, section } } else { none }
}
