// Sums up a list of pages as ranges, such as "212–214, 215 (withdrawn)".

import ./label { Label }
import ./tabs { Tab, tab_text }

pub type Status = standing | replaced | withdrawn

// A page, by its position in the reading order.
pub data Member { at: Size, label: Label, tab: Tab? = none, status: Status }

// Pages that have the same status, and no other page between them.
pub data Span { first: Label, last: Label, page_count: Size, status: Status }

pub fn spans_of(members: [Member]) -> List<Span> {
  var spans = List<Span>()
  for index, member in members {
    if members.get(index - 1) is some(previous)
        and previous.at + 1 == member.at
        and previous.status == member.status {
      edit span = spans[spans.size - 1]
      span.last = member.label
      span.page_count += 1
    } else {
      spans.push(Span {
        first: member.label,
        last: member.label,
        page_count: 1,
        status: member.status,
      })
    }
  }

  spans
}

pub fn text_of(spans: [Span]) -> Text { spans.map(span => span.text(none)).join(", ") }

// Here a span stays behind one tab, and is followed by it, as in "A/4 (tab 2, replaced)".
pub fn text_with_tabs(members: [Member]) -> Text {
  members
    .chunks_by(member => member.tab)
    .flat_map(run => spans_of(run).map(span => span.text(run[0].tab)))
    .join(", ")
}

fn Span.text(self, tab: Tab?) -> Text {
  range = label.range_text(@first, @last)
  match (tab, @status) {
    (none, :standing) => range
    (none, _) => "{range} ({@status.name})"
    (some(given), :standing) => "{range} (tab {tab_text(given)})"
    (some(given), _) => "{range} (tab {tab_text(given)}, {@status.name})"
  }
}
