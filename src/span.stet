// Sums up a list of pages as ranges, such as "212–214, 215 (withdrawn)".

import ./label { Label }

pub type Status = standing | replaced | withdrawn

// A page, by its position in the reading order.
pub data Member { at: Size, label: Label, status: Status }

// Pages that have the same status, and no other page between them.
pub data Span { first: Label, last: Label, page_count: Size, status: Status }

pub fn spans_of(members: [Member]) -> List<Span> {
  var spans = List<Span>()
  for index, member in members {
    if members.get(index - 1) is some(previous)
        and previous.at + 1 == member.at
        and previous.status == member.status {
      edit span = spans[spans.size - 1]
      span.last = member.label
      span.page_count += 1
    } else {
      spans.push(Span {
        first: member.label,
        last: member.label,
        page_count: 1,
        status: member.status,
      })
    }
  }

  spans
}

pub fn text_of(spans: [Span]) -> Text { spans.map(span => span.text()).join(", ") }

fn Span.text(self) -> Text {
  range = label.range_text(@first, @last)
  if @status == :standing { range } else { "{range} ({@status.name})" }
}
