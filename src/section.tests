test "every section reads back in either case, and they sort by the alphabet" {
  for section in 1..=26 + 26 * 26 + 26 * 26 * 26 {
    text = section_text(section)
    expect parse(text) == section and parse(text.lower_ascii()) == section
    expect section_text(section - 1) < text and text == text.upper_ascii()
  }
}

// Saves hold these numbers, so never change them.
test "a section is kept as its place in that order" {
  expect ["A", "AA", "AAA", "B", "ZZZ"].filter_map(text => parse(text)) == [1, 2, 3, 704, 18_278]
}

test "other text isn't a section" {
  expect parse(each("", " ", "A ", " A", "A1", "ABCD", "É", "A/", "@", "[", "`", "\{")) is none
}
