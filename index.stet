// Finds pages, by their document or by their label.

part of bundle

import ./src/span { Member, Span }

// A document's pages in one binder.
pub data IndexEntry {
  document: DocumentId,
  title: Text,
  binder: BinderId,
  // Each is standing or withdrawn.
  spans: List<Span>,
  // The spans as they are printed, such as "212–214, 215 (withdrawn)".
  pages: Text,
  // Some of the labels haven't been circulated, so they may still change.
  is_provisional: Bool,
}

// Returns the current index, in reading order. Circulated pages stay in it once they are withdrawn,
// so that a reader can account for every label.
export fn Bundle.index(self) -> List<IndexEntry> {
  labels = @pagination.labels()
  var entries = List<IndexEntry>()
  for ids in @pagination.order.chunks_by(id => (@pages[id].document, @pages[id].filing.binder)) {
    spans = span.spans_of(List.filled_by(ids.size, offset => Member {
      at: offset,
      label: labels[ids[offset]] else never,
      status: if @pages[ids[offset]].is_withdrawn { :withdrawn } else { :standing },
    }))

    page = @pages[ids[0]]
    entries.push(IndexEntry {
      document: page.document,
      title: @titles[page.document],
      binder: page.filing.binder,
      pages: span.text_of(spans),
      spans,
      is_provisional: ids.any(id => not @pagination.is_frozen(id)),
    })
  }

  entries
}

// Returns the page that has a label such as "212A" now, even if it has been withdrawn.
export fn Bundle.page_labelled(self, text: [u8]) -> PageId fails Problem {
  // A label that's typed as it's printed finds its own page, and no other.
  claim every id, each in @pagination.labels() {
    if each is some(shown) and text == shown.printed() { succeeds and result == id }
  }

  wanted = label.parse(text) else fail :bad_label

  // Most labels are frozen, and those can be searched without working out the rest.
  if @pagination.frozen.find(wanted) is some(page) { return page }
  @pagination.labels().find(wanted) else fail :unknown_page
}
