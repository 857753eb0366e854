// The lettered sections of a bundle, such as A and AB.

// One to three capitals, kept as their place in the alphabetical order of all such sections. So A
// is 1, AA is 2, AAA is 3 and B is 704, and sections compare as they stand on the shelf.
pub type Section = Int where 0 <= it <= 26 * per_first_letter

// It stands before all the others, and has no letters.
pub const no_section: Section = 0

// How many sections begin with the same two letters, or with the same one.
const per_second_letter = 1 + 26
const per_first_letter = 1 + 26 * per_second_letter

pub spec fn printed(section: Section) -> [u8] {
  claim result.size <= 3 and result.is_empty() == (section == no_section)
  claim every each in result { 'A' <= each <= 'Z' }

  (first, rest) = ((section - 1) / per_first_letter, (section - 1) % per_first_letter)
  (second, third) = ((rest - 1) / per_second_letter, (rest - 1) % per_second_letter - 1)
  if section == no_section { return [] }
  if rest == 0 { return [letter(first)] }
  if third < 0 { return [letter(first), letter(second)] }
  [letter(first), letter(second), letter(third)]
}

spec fn letter(offset: Int) -> u8 {
  if 0 <= offset < 26 { u8(Int('A') + offset) } else { 'Z' }
}

pub proof fn sections_sort_by_the_alphabet(a: Section, b: Section) {
  claim (printed(a) < printed(b)) == (a < b)
  claim (printed(a) == printed(b)) == (a == b)
}

// Returns a section as it's printed, such as "AB". That's empty for no section.
export fn section_text(section: Section) -> Text {
  claim result == printed(section)

  var text = "", rest: Int = section
  for count in [per_first_letter, per_second_letter, 1] {
    if rest == 0 { break }
    text.push(u8(Int('A') + (rest - 1) / count))
    rest = (rest - 1) % count
  }

  text
}

// Reads one to three letters, in either case. Returns none for any other text.
pub fn parse(text: [u8]) -> Section? {
  claim every each: Section {
    if each != no_section and text == printed(each) { result == each }
  }

  if not 1 <= text.size <= 3 or not text.all(byte => byte.is_letter()) { return none }

  var section = 0
  for at, byte in text {
    section += 1
      + (Int(byte.upper_ascii()) - Int('A')) * [per_first_letter, per_second_letter, 1][at]
  }

  section
}
