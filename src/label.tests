fn read(text: Str) -> Label { parse(text) else panic("{text} isn't a label") }

fn next(low: Str, high: Str) -> Text {
  require parse(low) is some(a) and parse(high) is some(b) and a.is_before(b)

  "{between(read(low), read(high))}"
}

test "pages at the end get plain numbers" {
  expect "{between(none, none)}" == "1"
  expect "{between(read("212"), none)}" == "213"
  expect "{between(read("212Z4"), none)}" == "213"
}

test "pages in a gap get letters, and then numbers after Z" {
  expect next("212", "213") == "212A"
  expect next("212A", "213") == "212B"
  expect next("212Z", "213") == "212Z1"
  expect next("212Z9", "213") == "212Z10"
}

test "there is room in every kind of gap" {
  expect "{between(none, read("1"))}" == "0A"
  expect "{between(none, read("0A"))}" == "0.1"
  expect next("212A", "212B") == "212A1"
  expect next("212A1", "212A2") == "212A1A"
  expect next("212A", "212A1") == "212A0A"
  expect next("212", "212A") == "212.1"
  expect next("212.1", "212A") == "212.2"
  expect next("212", "212.1") == "212.0A"
}

test "a label in another section is no neighbour" {
  section = read("B/1").section
  expect "{between(read("A/7"), read("C/1"), section)}" == "B/1"
  expect "{between(read("B/7"), read("C/1"), section)}" == "B/8"
  expect "{between(read("7"), read("B/1"), section)}" == "B/0A"
  expect "{between(read("7"), read("B/1"))}" == "8"
}

test "labels sort by section first" {
  labels = ["9", "10", "A/9", "A/10", "AA/0A", "B/1"].map(text => read(text))
  expect every i in 1..labels.size { labels[i - 1].is_before(labels[i]) }
}

test "ten thousand pages in one gap keep short labels" {
  var last = read("212")
  for _ in 0..10_000 { last = between(last, read("213")) }
  expect "{last}" == "212Z9974"
}

test "a gap can be halved again and again, on either side" (sides: List<Bool>) {
  var low = read("212"), high = read("213")
  for is_low_side in sides {
    middle = between(low, high)
    expect low.is_before(middle) and middle.is_before(high)
    expect parse("{middle}") == middle
    if is_low_side { high = middle } else { low = middle }
  }
}

test "a gap never runs out" {
  low = read("212")
  var high = read("213")
  for _ in 0..1000 {
    middle = between(low, high)
    expect low.is_before(middle) and middle.is_before(high)
    high = middle
  }
}

test "a printed label reads back" (label: Label) { expect parse("{label}") == label }

test "small letters and leading zeros are read" { expect parse("0212a") == read("212A") }

test "other text isn't a label" {
  text =
    each("", "0", "A", "-1", "+1", " 1", "1 ", "1.", "1A0", "1AA", "1é", "99999999999999999999")
  expect parse(text) is none
}
