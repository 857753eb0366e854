// Someone who reads the index or a citation, and works out which pages it means.

import ./clerk

// A page that the text takes in, and what it says about it, such as "(withdrawn)".
pub data Mention { label: Text, remark: Text }

// Reads text such as "4–5, 7 (withdrawn)" or "A/4 (tab 2, replaced)". `labels` has every label
// that's in use, in order.
pub fn mentions_in(text: Str, labels: [Text]) -> List<Mention> {
  var mentions = List<Mention>(), previous_end = 0
  for item in items_of(text) {
    (range, rest) = item.cut(' ')
    (first, last) = range.cut_text("–")
    remark = rest else ""
    (start, end) = (find(labels, first), find(labels, last else first) + 1)
    expect if last is none { end == start + 1 } else { end > start + 1 }

    section = clerk.halves_of(first).0
    expect clerk.halves_of(last else first).0 == section

    // Two ranges that could have been one aren't printed as two.
    if mentions.last() is some(previous) and clerk.halves_of(previous.label).0 == section {
      expect start != previous_end or remark != previous.remark
    }

    mentions.append(labels[start..end].map(label => Mention { label, remark }))
    previous_end = end
  }

  mentions
}

// Splits the text at each comma that isn't in brackets.
fn items_of(text: Str) -> List<Text> {
  var items = List<Text>()
  for piece in text.split_text(", ") {
    if items.last() is some(open) and open.has('(') and not open.has(')') {
      items[items.size - 1].add(", {piece}")
    } else {
      items.push(piece)
    }
  }

  items
}

fn find(labels: [Text], wanted: Str) -> Int {
  labels.find_where(label => label == wanted) else panic("no page is labelled {wanted}")
}

// Expects a citation to name just these pages, and to own up to `lost` more that have no label.
pub fn expect_citation(text: Str, labels: [Text], mentions: [Mention], lost: Int) {
  loss = "{lost} {if lost == 1 { "page" } else { "pages" }} withdrawn before circulation)"
  if mentions.is_empty() {
    expect text == "({loss}"
    return
  }

  (ranges, rest) = text.cut_text(" (and ")
  expect mentions_in(ranges, labels) == mentions
  expect if lost == 0 { rest is none } else { rest == loss }
}
