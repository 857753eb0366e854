// Finds where in the reading order new pages go. Start from `gap_for_document` or `gap_for_pages`.
// A new version of a document has many gaps, and `additions_in` chooses those.
//
// A circulated page stays in the order when it's withdrawn, and a page that's put in front of it
// needs an inserted label. So at the end of a document, new pages go behind withdrawn ones.

part of bundle

// Where a document goes. After another, it's behind the withdrawn pages that directly follow in
// that binder, unless a circulated sheet follows in the section.
pub type Place = end_of(BinderId) | before(DocumentId) | after(DocumentId)

pub type Side = before | after

// A position in the reading order, and the binder that pages go in if they are put there.
data Gap { at: Size, binder: BinderId }

// Returns where the `placed` document goes, whether it's new or being moved.
fn Bundle.gap_for_document(self, place: Place, placed: DocumentId) -> Gap fails Problem {
  proved require @is_uncirculated(placed)
  claim if succeeds { @suits_binders(result) and @is_between_documents(result.at) }

  match place {
    :end_of(binder) => @gap_at_binder_end(binder)
    :before(document) => @gap_before_document(document)
    :after(document) => @gap_after_document(document, placed)
  }
}

// Returns where pages go that are inserted on one side of a page, in its document.
fn Bundle.gap_for_pages(self, side: Side, page: PageId) -> Gap {
  proved require @is_standing(page)
  claim @suits_binders(result) and @suits_document(result.at, @pages[page].document)
  claim @is_beside(result, page)

  match side {
    :before => @gap_before_page(page)
    :after if @is_last_sheet(page) => @gap_behind_own_withdrawn(page)
    :after => @gap_after_page(page)
  }
}

// It's behind all of the binder's pages, even withdrawn ones.
fn Bundle.gap_at_binder_end(self, binder: BinderId) -> Gap fails Problem {
  claim if succeeds { @suits_binders(result) and @is_between_documents(result.at) }

  if not 0 <= binder < @binders.size { fail :unknown_binder }
  later = Set.of(@binders[@rank_of(binder) + 1..].map(each => each.id))
  prove every id in 0..@binders.size {
    later.has(id) == (rank(@binders, id) > rank(@binders, binder))
  }

  var at = @pagination.order.size
  while at > 0 and later.has(@page_at(at - 1).filing.binder) { at -= 1 }

  if @is_inside_document(at) { fail :inside_document }
  Gap { at, binder }
}

// It's in front of the document's own withdrawn pages in that binder, so that the index keeps those
// with the rest.
fn Bundle.gap_before_document(self, document: DocumentId) -> Gap fails Problem {
  claim if succeeds { @suits_binders(result) and @is_between_documents(result.at) }

  var gap = @gap_before_page(@standing_pages_of(document)[0])
  while gap.at > 0 and @page_at(gap.at - 1).is_in(document, gap.binder) {
    invariant @suits_binders(gap) and @is_between_documents(gap.at)

    gap.at -= 1
  }

  gap
}

fn Bundle.gap_after_document(self, document: DocumentId, placed: DocumentId) -> Gap fails Problem {
  proved require @is_uncirculated(placed)
  claim if succeeds { @suits_binders(result) and @is_between_documents(result.at) }

  pages = @standing_pages_of(document)
  end = @gap_behind_own_withdrawn(pages[pages.size - 1])

  // A document that's moved after itself was asked to stay where it is. Passing another's withdrawn
  // pages would give it new labels.
  if document == placed { end } else { @gap_behind_any_withdrawn(end, placed) }
}

// Returns the end of the document whose `last` sheet this is, which is behind its own withdrawn
// pages in that binder.
fn Bundle.gap_behind_own_withdrawn(self, last: PageId) -> Gap {
  proved require @is_standing(last)

  spec next = @pagination.position(last) + 1

  claim @suits_binders(result) and @suits_document(result.at, @pages[last].document)
  claim @is_beside(result, last) and next <= result.at
  claim if @is_between_documents(next) { @is_between_documents(result.at) }

  var gap = @gap_after_page(last)
  while gap.at < @pagination.order.size
      and @page_at(gap.at).is_in(@pages[last].document, gap.binder) {
    invariant @suits_binders(gap) and @suits_document(gap.at, @pages[last].document)
    invariant @is_beside(gap, last) and next <= gap.at

    // Only withdrawn pages are passed, so no document is parted.
    invariant if @is_between_documents(next) { @is_between_documents(gap.at) }

    gap.at += 1
  }

  gap
}

// Steps over the withdrawn pages of any document that directly follow in the binder, unless a
// circulated sheet follows in the section. The `placed` document is about to leave where it is, so
// it isn't in the way.
fn Bundle.gap_behind_any_withdrawn(self, gap: Gap, placed: DocumentId) -> Gap {
  proved require @suits_binders(gap) and @is_between_documents(gap.at) and @is_uncirculated(placed)
  claim @suits_binders(result) and @is_between_documents(result.at)

  var end = gap.at
  for at in gap.at..@pagination.order.size {
    invariant every i in gap.at..at { @page_at(i).is_withdrawn or @page_at(i).document == placed }

    page = @page_at(at)
    if page.filing.binder != gap.binder { break }
    if page.is_withdrawn { end = at + 1 } else if page.document != placed { break }
  }

  if end == gap.at or @has_circulated_sheet_behind(gap) { gap } else { Gap { ..gap, at: end } }
}

fn Bundle.gap_before_page(self, page: PageId) -> Gap {
  proved require @is_standing(page)
  claim @suits_binders(result) and @suits_document(result.at, @pages[page].document)

  Gap { at: @position_of(page), binder: @pages[page].filing.binder }
}

fn Bundle.gap_after_page(self, page: PageId) -> Gap {
  proved require @is_standing(page)
  claim @suits_binders(result) and @suits_document(result.at, @pages[page].document)

  Gap { at: @position_of(page) + 1, binder: @pages[page].filing.binder }
}

// Whether no standing page of its document comes after it.
fn Bundle.is_last_sheet(self, page: PageId) -> Bool {
  proved require @is_standing(page)
  claim result == not any id in 0..@pages.size {
    @is_standing_in(id, @pages[page].document) and @comes_before(page, id)
  }

  rest = @pagination.order[@position_of(page) + 1..]
  next = rest.first_where(id => not @pages[id].is_withdrawn) else return true
  @pages[next].document != @pages[page].document
}

// Whether there's one anywhere in the rest of the gap's section.
fn Bundle.has_circulated_sheet_behind(self, gap: Gap) -> Bool {
  proved require gap.at <= @pagination.order.size and 0 <= gap.binder < @binders.size

  next = @pagination.order[gap.at..].first_where(
    id => @pagination.is_frozen(id) and not @pages[id].is_withdrawn
  ) else return false
  @pagination.frozen[next]?.section == @binders[@rank_of(gap.binder)].section
}

// Whether a document has standing pages on both sides of the position.
fn Bundle.is_inside_document(self, at: Size) -> Bool {
  require at <= @pagination.order.size
  claim result or @is_between_documents(at)

  order = @pagination.order
  before = order[..at].last_where(id => not @pages[id].is_withdrawn) else return false
  after = order[at..].first_where(id => not @pages[id].is_withdrawn) else return false
  @pages[before].document == @pages[after].document
}

fn Bundle.page_at(self, at: Int) -> read Page {
  require 0 <= at < @pagination.order.size

  @pages[@pagination.order[at]]
}

fn Bundle.position_of(self, page: PageId) -> Size {
  proved require @is_standing(page)
  claim result == @pagination.position(page)

  @pagination.order.find(page) else never
}

fn Bundle.rank_of(self, binder: BinderId) -> Size {
  proved require 0 <= binder < @binders.size
  claim result == rank(@binders, binder)

  @binders.find_where(each => each.id == binder) else never
}

// Pages can go in the gap without putting the binders out of order.
spec fn Bundle.suits_binders(self, gap: Gap) -> Bool {
  gap.at <= @pagination.order.size
    and 0 <= gap.binder < @binders.size
    and every id, page in @pages {
      (theirs, ours) = (rank(@binders, page.filing.binder), rank(@binders, gap.binder))
      at = @pagination.position(id)
      at < 0 or if at < gap.at { theirs <= ours } else { ours <= theirs }
    }
}

// No document has standing pages on both sides of the position.
spec fn Bundle.is_between_documents(self, at: Int) -> Bool {
  every a, first in @pages {
    every b, second in @pages {
      if @is_standing(a) and @is_standing(b) and first.document == second.document {
        (@pagination.position(a) < at) == (@pagination.position(b) < at)
      }
    }
  }
}

// A document's pages can go at the position without parting it, or any other.
spec fn Bundle.suits_document(self, at: Int, document: DocumentId) -> Bool {
  every a, first in @pages {
    every b, second in @pages {
      (i, j) = (@pagination.position(a), @pagination.position(b))
      if 0 <= i < j {
        if j < at {
          not @is_standing_in(a, document) or second.document == document
        } else if i < at {
          not (@is_standing(a) and @is_standing_in(b, first.document)) or first.document == document
        } else {
          not @is_standing_in(b, document) or first.document == document
        }
      }
    }
  }
}

// Gap `b` is no earlier than `a`, and only the document's own pages lie between them.
spec fn Bundle.leads_to(self, a: Gap, b: Gap, document: DocumentId) -> Bool {
  a.at <= b.at
    and rank(@binders, a.binder) <= rank(@binders, b.binder)
    and every id, page in @pages {
      not a.at <= @pagination.position(id) < b.at or page.document == document
    }
}

// The gap is in a page's binder. It's just before the page, or else behind it with only that
// document's pages between.
spec fn Bundle.is_beside(self, gap: Gap, id: PageId) -> Bool {
  @pages.get(id) is some(page)
    and page.filing.binder == gap.binder
    and @pagination.position(id) <= gap.at
    and every other, between in @pages {
      not @pagination.position(id) < @pagination.position(other) < gap.at
        or between.document == page.document
    }
}
