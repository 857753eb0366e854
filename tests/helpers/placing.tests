// Works out from the index where new pages belong among withdrawn ones, which the model leaves out.

import ../../bundle { Bundle }

// A page in the index. `page` is none if it has been withdrawn.
pub data Slot { page: Int?, document: Int, binder: Int, section: Int, is_circulated: Bool }

// `circulated` has the document of each page that has been circulated.
pub fn slots_of(real: Bundle, circulated: Map<Int, Int>) -> List<Slot> {
  sheets = real.sheets()
  var slots = List<Slot>(), next = 0
  for entry in real.index() {
    for span in entry.spans {
      for _ in 0..span.page_count {
        page: Int? = if span.status == :withdrawn { none } else { sheets[next].page }
        if page is not none { next += 1 }
        slots.push(Slot {
          page,
          document: entry.document,
          binder: entry.binder,
          section: span.first.section,
          is_circulated: page.map(id => circulated.has(id)) else true,
        })
      }
    }
  }

  slots
}

pub fn find(slots: [Slot], page: Int) -> Int {
  slots.find_where(slot => slot.page == page) else panic("page {page} isn't in the index")
}

pub fn last_sheet_of(slots: [Slot], document: Int) -> Int {
  slots.find_last_where(slot => slot.document == document and slot.page is not none)
    else panic("it has a sheet")
}

// This is behind all of the document's pages that are in the binder of its last sheet.
pub fn end_of(slots: [Slot], document: Int) -> Int {
  binder = slots[last_sheet_of(slots, document)].binder
  1 + (slots.find_last_where(slot => (slot.document, slot.binder) == (document, binder)) else never)
}

// Where another document goes, if it's put after this one.
pub fn after(slots: [Slot], document: Int) -> Int {
  end = end_of(slots, document)
  (last, rest) = (slots[end - 1], slots[end..])
  if rest.any(
    slot => slot.section == last.section and slot.is_circulated and slot.page is not none
  ) {
    return end
  }

  end
    + (rest.find_where(slot => slot.page is not none or slot.binder != last.binder) else rest.size)
}

// Expects a page to have been put at a position in `before`. The model knows the order of the
// sheets, so it's enough to count the circulated pages that are in front.
pub fn expect_at(before: [Slot], at: Int, now: [Slot], page: Int) {
  expect now[..find(now, page)].count(slot => slot.is_circulated)
    == before[..at].count(slot => slot.is_circulated)
}
