// What a label looks like on paper, and why that text alone is enough to file and find its page.

part of label

pub spec fn Label.printed(self) -> [u8] {
  claim every byte in result { '!' <= byte <= '~' }

  if @section == no_section { return @printed_from(0) }
  section.printed(@section) + ['/'] + @printed_from(0)
}

pub spec fn Label.printed_from(self, depth: Int) -> [u8] {
  decreases @parts.size - depth
  claim not result.has('/')
  claim every byte in result { '!' <= byte <= '~' }

  if not 0 <= depth < @parts.size { return [] }
  printed_part(depth, @parts[depth]) + @printed_from(depth + 1)
}

spec fn printed_part(depth: Int, part: Int) -> [u8] {
  if depth % 2 == 0 { return signed_decimal(part) }
  if 1 <= part <= 26 { [u8(Int('A') + part - 1)] } else { ['.'] }
}

// How a person sorts two labels, knowing only their text: by the letters before the slash, if any,
// and then by the rest.
pub spec fn reads_before(a: [u8], b: [u8]) -> Bool {
  if letters_in(a) != letters_in(b) { return letters_in(a) < letters_in(b) }
  number_reads_before(number_in(a), number_in(b))
}

spec fn letters_in(text: [u8]) -> [u8] { text[..text.find('/') else 0] }

spec fn number_in(text: [u8]) -> [u8] { text[(text.find('/') else -1) + 1..] }

// From the left, numbers by value and letters by the alphabet, with a dot before A. One that runs
// out first comes first.
spec fn number_reads_before(a: [u8], b: [u8]) -> Bool {
  decreases a.size

  if a.is_empty() or b.is_empty() { return not b.is_empty() }

  (a_end, b_end) = (a.skip(0, digits), b.skip(0, digits))
  if a_end == 0 or b_end == 0 {
    return if a[0] == b[0] { number_reads_before(a[1..], b[1..]) } else { a[0] < b[0] }
  }

  (x, y) = (value_of_digits(a[..a_end], 10), value_of_digits(b[..b_end], 10))
  if x == y { number_reads_before(a[a_end..], b[b_end..]) } else { x < y }
}

pub proof fn text_sorts_as_labels_do(a: Label, b: Label) {
  claim reads_before(a.printed(), b.printed()) == a.is_before(b)

  // A reader can tell each label's section from its number.
  parts_at_the_slash(a)
  parts_at_the_slash(b)
  section.sections_sort_by_the_alphabet(a.section, b.section)
  sorts_alike_from(a, b, 0)
}

proof fn parts_at_the_slash(label: Label) {
  claim label.printed().has('/') == (label.section != no_section)
  claim letters_in(label.printed()) == section.printed(label.section)
  claim number_in(label.printed()) == label.printed_from(0)
}

pub proof fn no_two_print_alike(a: Label, b: Label) {
  claim (a.printed() == b.printed()) == (a == b)

  text_sorts_as_labels_do(a, b)
  text_sorts_as_labels_do(b, a)
}

proof fn sorts_alike_from(a: Label, b: Label, depth: Int) {
  require 0 <= depth <= min(a.parts.size, b.parts.size), a.parts[..depth] == b.parts[..depth]
  decreases a.parts.size - depth
  claim number_reads_before(a.printed_from(depth), b.printed_from(depth)) == (a.parts < b.parts)

  if depth < a.parts.size { first_part(a, depth) }
  if depth < b.parts.size { first_part(b, depth) }
  if depth < min(a.parts.size, b.parts.size) and a.parts[depth] == b.parts[depth] {
    sorts_alike_from(a, b, depth + 1)
  }
}

// A reader can tell where a part ends, since a number is never followed by a digit.
proof fn first_part(label: Label, depth: Int) {
  require 0 <= depth < label.parts.size

  spec text = label.printed_from(depth)
  spec size = printed_part(depth, label.parts[depth]).size

  claim 0 < size <= text.size and text[size..] == label.printed_from(depth + 1)
  claim text[..size] == printed_part(depth, label.parts[depth])
  claim text.skip(0, digits) == if is_letter(depth) { 0 } else { size }
  claim is_letter(depth) or value_of_digits(text[..size], 10) == label.parts[depth]
}

// The label has a part at this depth, and it's what `parse` finds at `at`.
spec fn Label.has_part_at(self, text: [u8], at: Int, depth: Int) -> Bool {
  if not (0 <= at < text.size and 0 <= depth < @parts.size) { return false }

  end = if is_letter(depth) { at + 1 } else { text.skip(at, digits) }
  text[end..] == @printed_from(depth + 1)
    and if is_letter(depth) {
      text[at] == if @parts[depth] == 0 { '.' } else { Int('A') + @parts[depth] - 1 }
    } else {
      parsed_int(text[at..end]) == some(@parts[depth])
    }
}

proof fn part_is_at(label: Label, text: [u8], at: Int, depth: Int) {
  require 0 <= at < text.size, 0 <= depth, text[at..] == label.printed_from(depth)
  claim label.has_part_at(text, at, depth)

  first_part(label, depth)
}
