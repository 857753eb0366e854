// Sums up a list of pages as ranges, such as "212–214, 215 (withdrawn)".

import ./label { Label }

pub type Status = standing | replaced | withdrawn

// A page, by its position in the reading order.
pub data Mark { at: Size, label: Label, status: Status }

// Pages that have the same status, and no other page between them.
pub data Span { first: Label, last: Label, page_count: Size, status: Status }

pub fn spans_of(marks: [Mark]) -> List<Span> {
  var spans = List<Span>()
  for index, mark in marks {
    if index > 0 and marks[index - 1].at + 1 == mark.at and marks[index - 1].status == mark.status {
      edit span = spans[spans.size - 1]
      span.last = mark.label
      span.page_count += 1
    } else {
      spans.push(Span { first: mark.label, last: mark.label, page_count: 1, status: mark.status })
    }
  }

  spans
}

pub fn text_of(spans: [Span]) -> Text { spans.map(span => span.text()).join(", ") }

fn Span.text(self) -> Text {
  range = label.range_text(@first, @last)
  if @status == :standing { range } else { "{range} ({@status.name})" }
}
