// Finds where in the reading order new pages go.

part of bundle

// Where a document goes.
pub type Place = end_of(BinderId) | before(DocumentId) | after(DocumentId)

pub type Side = before | after

// A position in the reading order, and the binder that pages go in if they are put there.
data Gap { at: Size, binder: BinderId }

fn Bundle.page_at(self, at: Int) -> read Page { @pages[@pagination.order[at]] }

fn Bundle.position_of(self, page: PageId) -> Size {
  @pagination.order.find(page) else panic("a page that isn't withdrawn is in the order")
}

fn Bundle.gap_at(self, place: Place) -> Gap fails Problem {
  match place {
    :end_of(binder) => @gap_at_end_of(binder)
    :before(document) => @gap_before_document(document)
    :after(document) => @gap_after_document(document)
  }
}

// This and the next step over the document's own withdrawn pages, so that the index keeps those
// with the rest.
fn Bundle.gap_before_document(self, document: DocumentId) -> Gap fails Problem {
  var gap = @gap_before(@standing_pages_of(document)[0])
  while gap.at > 0 and @page_at(gap.at - 1).is_in(document, gap.binder) { gap.at -= 1 }
  gap
}

fn Bundle.gap_after_document(self, document: DocumentId) -> Gap fails Problem {
  pages = @standing_pages_of(document)
  var gap = @gap_after(pages[pages.size - 1])
  while gap.at < @pagination.order.size and @page_at(gap.at).is_in(document, gap.binder) {
    gap.at += 1
  }

  gap
}

fn Bundle.gap_before(self, page: PageId) -> Gap {
  Gap { at: @position_of(page), binder: @pages[page].filing.binder }
}

fn Bundle.gap_after(self, page: PageId) -> Gap {
  Gap { at: @position_of(page) + 1, binder: @pages[page].filing.binder }
}

fn Bundle.gap_at_end_of(self, binder: BinderId) -> Gap fails Problem {
  if not 0 <= binder < @binders.size { fail :unknown_binder }
  later = Set.of(@binders[@rank_of(binder) + 1..].map(each => each.id))

  var at = @pagination.order.size
  while at > 0 and later.has(@page_at(at - 1).filing.binder) { at -= 1 }
  if @is_inside_document(at) { fail :inside_document }
  Gap { at, binder }
}

fn Bundle.is_inside_document(self, at: Size) -> Bool {
  order = @pagination.order
  before = order[..at].last_where(id => not @pages[id].is_withdrawn) else return false
  after = order[at..].first_where(id => not @pages[id].is_withdrawn) else return false
  @pages[before].document == @pages[after].document
}

fn Bundle.rank_of(self, binder: BinderId) -> Size {
  @binders.find_where(each => each.id == binder) else panic("binders are never removed")
}
