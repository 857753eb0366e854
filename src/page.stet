// What a page shows and where it's filed, now and in each edition that was circulated.

pub type BinderId = Int
pub type DocumentId = Int

// The caller's own key for a page image. It has to give a new key to an image that has changed.
pub type ImageId = Int

// Editions are counted from 1, as they are circulated.
pub type Edition = Int

pub data Filing { binder: BinderId, image: ImageId }

// How a page was filed from this edition on. None means that it was left out.
pub data Change { edition: Edition, filing: Filing? }

pub data Page {
  document: DocumentId,
  // A withdrawn page keeps its binder, so that the index can show where it was.
  filing: Filing,
  is_withdrawn: Bool = false,
  history: List<Change> = [],
}

pub fn Page.is_in(self, document: DocumentId, binder: BinderId) -> Bool {
  @document == document and @filing.binder == binder
}

pub spec fn Page.refiled(self, binder: BinderId) -> Page {
  Page { ..self, filing: Filing { ..@filing, binder } }
}

pub fn Page.current_filing(self) -> Filing? {
  // The claims on a set call this just as its code does, so they would miss a slip here.
  claim (result is none) == @is_withdrawn
  claim result is none or result == @filing

  if @is_withdrawn { none } else { @filing }
}

pub fn Page.filing_in(self, edition: Edition) -> Filing? {
  (try @history.last_where(change => change.edition <= edition)).filing
}

// Whether it had been circulated by then, even if it had also been withdrawn.
pub fn Page.is_listed_in(self, edition: Edition) -> Bool {
  @history.any(change => change.edition <= edition)
}

// Whether any edition lists it as withdrawn.
pub fn Page.was_ever_left_out(self) -> Bool { @history.any(change => change.filing is none) }

pub fn Page.has_ids_within(self, documents: Size, binders: Size, latest: Edition) -> Bool {
  0 <= @document < documents and 0 <= @filing.binder < binders and @history.all(change => {
    1 <= change.edition <= latest
      and if change.filing is some(filing) { 0 <= filing.binder < binders } else { true }
  })
}

// Records that the page, as it is now, went out in a new edition.
pub fn Page.circulate(edit self, edition: Edition) {
  claim @filing_in(edition) == @current_filing()
  claim every earlier in 0..edition { @filing_in(earlier) == (old self).filing_in(earlier) }
  claim every earlier in 0..edition { @is_listed_in(earlier) == (old self).is_listed_in(earlier) }
  claim @is_listed_in(edition) == ((old self).is_listed_in(edition) or not @is_withdrawn)
  claim self == Page { ..old self, history: @history }

  filing = @current_filing()
  if @filing_in(edition) != filing { @history.push(Change { edition, filing }) }
}

// The editions up to `latest` still have the same pages, with the same images in the same binders.
// No page has passed to another document.
pub spec fn keeps_history(before: [Page], after: [Page], latest: Int) -> Bool {
  before.size <= after.size and every id, page in after {
    (id >= before.size or page.document == before[id].document) and every edition in 1..=latest {
      page.filing_in(edition) == if id < before.size { before[id].filing_in(edition) } else { none }
    }
  }
}

// No page shows anything other than it did, so no label has passed to another image.
pub spec fn keeps_images(before: [Page], after: [Page]) -> Bool {
  every id, page in before { after.get(id)?.filing.image == page.filing.image }
}

// No page has been withdrawn, and none has come back.
pub spec fn keeps_standing(before: [Page], after: [Page]) -> Bool {
  every id, page in before { after.get(id)?.is_withdrawn == page.is_withdrawn }
}
