// Keeps pages in reading order, and gives them labels. Only this module can change a label.

import ./label { Label }
import ./section { Section }

// Pages are counted from 0 as they are added, wherever they go, and an id is never used again.
pub type PageId = Int

pub type Pagination {
  // A circulated page stays here even if it's withdrawn, so that no other page can get its label.
  pub readonly order: List<PageId> = [],
  // The labels that have been circulated, by page.
  pub readonly frozen: List<Label?> = [],
}
  claim every page in @order { 0 <= page < @frozen.size }
  claim every i in 0..@order.size {
    every j in i + 1..@order.size { @order[i] != @order[j] }
  }
  claim every page in 0..@frozen.size { @frozen[page] is none or @order.has(page) }
  claim sort_in_order(@frozen, @order)
  claim parts_are_small(@frozen)
  claim every method { keeps_labels(old @frozen, @frozen) }

// Of any two pages that have labels, the one that's read first has the earlier label.
pub spec fn sort_in_order(labels: [Label?], order: [PageId]) -> Bool {
  every i in 0..order.size {
    every j in i + 1..order.size {
      if labels.get(order[i]) is some(some(a)) and labels.get(order[j]) is some(some(b)) {
        a.is_before(b)
      }
    }
  }
}

// It takes a page to add one to a part, so this is no limit, and it keeps parts from overflowing.
pub spec fn parts_are_small(labels: [Label?]) -> Bool {
  every each in labels {
    if each is some(given) { given.is_within(labels.count(other => other is not none)) }
  }
}

// Each page that had a label still has that label.
pub spec fn keeps_labels(before: [Label?], after: [Label?]) -> Bool {
  before.size <= after.size
    and every page in 0..before.size { before[page] is none or after[page] == before[page] }
}

// Where a page is in the order, or -1 if it isn't there.
pub spec fn Pagination.position(self, page: Int) -> Int {
  claim -1 <= result < @order.size and (result < 0 or @order[result] == page)
  claim every at, each in @order { (each == page) == (at == result) }

  @order.find(page) else -1
}

pub fn Pagination.new() -> Pagination { Pagination {} }

// Rebuilds a pagination from its fields. Returns none if they break one of its rules.
pub fn Pagination.restore(order: [PageId], frozen: [Label?]) -> Pagination? {
  claim if result is some(restored) { restored.order == order and restored.frozen == frozen }
  claim every saved: Pagination {
    if saved.order == order and saved.frozen == frozen { result is not none }
  }

  circulated = frozen.count(each => each is not none)
  var is_seen = List.filled(frozen.size, false), previous: Label? = none
  for at, page in order {
    invariant every i in 0..at {
      if frozen[order[i]] is some(a) { previous is some(b) and (a == b or a.is_before(b)) }
    }

    invariant sort_in_order(frozen, order[..at])
    invariant every other in 0..frozen.size { is_seen[other] == order[..at].has(other) }
    invariant previous is none or any i in 0..at { frozen[order[i]] == previous }
    invariant every i in 0..at {
      if frozen[order[i]] is some(a) { a.is_within(circulated) }
    }

    if not 0 <= page < frozen.size or is_seen[page] { return none }
    is_seen[page] = true

    next = frozen[page] else continue
    if previous is some(last) and not last.is_before(next) { return none }
    if next.parts.any(part => part > circulated) { return none }
    previous = next
  }

  if any page in 0..frozen.size { frozen[page] is not none and not is_seen[page] } { return none }
  Pagination { order, frozen }
}

pub fn Pagination.is_frozen(self, page: PageId) -> Bool {
  require 0 <= page < @frozen.size

  @frozen[page] is not none
}

// Returns each page's position in the order, by page. A page that was discarded has none.
pub fn Pagination.positions(self) -> List<Size?> {
  claim result.size == @frozen.size
  claim every page, position in result { position == @order.find(page) }

  var positions = List<Size?>.filled(@frozen.size, none)
  for at, page in @order { positions[page] = at }
  positions
}

// Puts a new page in front of what is now each of the positions. They get the next ids.
pub fn Pagination.insert(edit self, positions: [Size]) {
  proved require positions.is_sorted() and every at in positions { at <= @order.size }

  spec first = old @frozen.size

  claim @frozen.size == first + positions.size and every page, given in @frozen {
    given == if page < first { (old @frozen)[page] } else { none }
  }

  claim every page in 0..@frozen.size {
    @order.has(page) == (page >= first or (old @order).has(page))
  }

  claim every a in 0..@frozen.size {
    every b in 0..@frozen.size {
      if @order.has(a) and @order.has(b) {
        (@position(a) < @position(b)) == (old self).goes_before(a, b, positions)
      }
    }
  }

  var order = List<PageId>(), done = 0
  order.reserve(@order.size + positions.size)
  for added, at in positions {
    invariant done == if added == 0 { 0 } else { positions[added - 1] }
    invariant every page: PageId {
      order.has(page) == (0 <= @position(page) < done or first <= page < first + added)
    }

    invariant every i in 0..order.size {
      every j in i + 1..order.size { @goes_before(order[i], order[j], positions) }
    }

    order.extend(@order[done..at])
    order.push(@frozen.size + added)
    done = at
  }

  order.extend(@order[done..])
  @order = order
  @frozen.grow_by(positions.size, none)
}

// Whether page `a` will be read before page `b`, once new pages are put at the positions.
pub spec fn Pagination.goes_before(self, a: PageId, b: PageId, positions: [Size]) -> Bool {
  match (positions.get(a - @frozen.size), positions.get(b - @frozen.size)) {
    (none, none) => @position(a) < @position(b)
    (none, some(at)) => @position(a) < at
    (some(at), none) => at <= @position(b)
    (some(_), some(_)) => a < b
  }
}

// Moves the pages at `start..end`, which were never circulated, to what is now position `to`.
pub fn Pagination.move(edit self, start: Size, end: Size, to: Size) {
  proved require start <= end <= @order.size, to <= start or end <= to <= @order.size
  proved require every at in start..end { not @is_frozen(@order[at]) }
  claim every page in 0..@frozen.size { @order.has(page) == (old @order).has(page) }
  claim every page in 0..@frozen.size {
    @position(page) == moved((old self).position(page), start, end, to)
  }

  (low, middle, high) = if to <= start { (to, start, end) } else { (start, end, to) }
  @order = @order[..low] + @order[middle..high] + @order[low..middle] + @order[high..]
}

// Where the page at `at` ends up.
pub spec fn moved(at: Int, start: Int, end: Int, to: Int) -> Int {
  if start <= at < end {
    return at + to - if to <= start { start } else { end }
  }

  if to <= at < start { return at + (end - start) }
  if end <= at < to { at - (end - start) } else { at }
}

// Forgets those of the pages that were never circulated.
pub fn Pagination.discard(edit self, pages: Set<PageId>) {
  claim every a in 0..@frozen.size {
    every b in 0..@frozen.size {
      if 0 <= @position(a) < @position(b) { 0 <= (old self).position(a) < (old self).position(b) }
    }
  }

  @order.retain(page => @frozen[page] is not none or not pages.has(page))
}

// Each section's pages come before the next one's, and a circulated page is in its label's section.
pub spec fn Pagination.suits(self, sections: [Section]) -> Bool {
  sections.size == @frozen.size
    and are_in_sections(@frozen, sections)
    and every i in 0..@order.size {
      every j in i + 1..@order.size { sections[@order[i]] <= sections[@order[j]] }
    }
}

pub spec fn are_in_sections(labels: [Label?], sections: [Section]) -> Bool {
  every page, each in labels {
    if each is some(given) { sections.get(page) == some(given.section) }
  }
}

// Returns the label that each page would have if it were circulated now, given its section. Both
// lists are by page. A page that was discarded has no label.
pub fn Pagination.labels(self, sections: [Section]) -> List<Label?> {
  proved require @suits(sections)
  claim are_in_sections(result, sections)
  claim result.size == @frozen.size and keeps_labels(@frozen, result)
  claim every page in 0..result.size { (result[page] is not none) == @order.has(page) }
  claim sort_in_order(result, @order)
  claim parts_are_small(result)
  claim every a in 0..result.size {
    every b in 0..result.size { a == b or result[a] is none or result[a] != result[b] }
  }

  var labels = copy @frozen, previous: Label? = none, next_frozen = 0
  for at, page in @order {
    invariant labels.size == @frozen.size and keeps_labels(@frozen, labels)

    // A page that was discarded never gets a label.
    invariant every other in 0..labels.size { labels[other] is none or @order.has(other) }
    invariant every i in 0..at { labels[@order[i]] is not none }
    invariant every i in at..@order.size { labels[@order[i]] == @frozen[@order[i]] }
    invariant previous == if at == 0 { none } else { labels[@order[at - 1]] }
    invariant 0 <= next_frozen <= @order.size
    invariant if at < next_frozen { @is_first_frozen_from(at, next_frozen) }
    invariant sort_in_order(labels, @order)
    invariant parts_are_small(labels)
    invariant are_in_sections(labels, sections)

    if next_frozen <= at { next_frozen = @first_frozen_from(at) }
    if labels[page] is none {
      limit = if next_frozen < @order.size { @frozen[@order[next_frozen]] } else { none }
      labels[page] = label.between(previous, limit, sections[page])
    }

    previous = labels[page]
  }

  labels
}

// Returns the position of the next circulated page, or the end if there's none.
fn Pagination.first_frozen_from(self, start: Size) -> Size {
  require start <= @order.size
  claim @is_first_frozen_from(start, result)

  for at in start..@order.size {
    if @is_frozen(@order[at]) { return at }
  }

  @order.size
}

spec fn Pagination.is_first_frozen_from(self, start: Int, at: Int) -> Bool {
  0 <= start <= at <= @order.size
    and (at == @order.size or @frozen[@order[at]] is not none)
    and every i in start..at { @frozen[@order[i]] is none }
}

pub fn Pagination.freeze(edit self, sections: [Section]) {
  proved require @suits(sections)
  claim @order == old @order and @frozen == (old self).labels(sections)

  @frozen = @labels(sections)
}
