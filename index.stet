// Builds the index, as it is now or as it went out with an edition.

part of bundle

import ./src/span { Member, Span }

// A document's pages in one binder.
pub data IndexEntry {
  document: DocumentId,
  title: Text,
  // None if the document isn't in a section.
  tab: Tab?,
  binder: BinderId,
  // An earlier edition's index has the name that went out with it.
  binder_name: Text,
  // Each is standing or withdrawn.
  spans: List<Span>,
  // The spans as they are printed, such as "212–214, 215 (withdrawn)".
  pages: Text,
  // Some of the labels haven't been circulated, so they may still change.
  is_provisional: Bool,
}

// What an index says of one page.
data Listing {
  label: read Label,
  document: DocumentId,
  title: Str,
  tab: read Tab?,
  binder: BinderId,
  binder_name: Str,
  is_withdrawn: Bool,
  is_provisional: Bool,
}

// Returns the current index, in reading order. Circulated pages stay in it once they are withdrawn,
// so that a reader can account for every label.
export fn Bundle.index(self) -> List<IndexEntry> {
  claim result.is_empty() == @pagination.order.is_empty()
  claim every entry in result { entry.binder_name == name_of(@binders, entry.binder) }
  claim if @latest_edition > 0 and @is_listed_as_last_edition() {
    if @index_in(@latest_edition) returns last { result == last }
  }

  (labels, tabs, names) = (@labels(), @current_tabs(), @names())
  listings = @pagination.order.map(id => @listing(id, labels[id] else never, tabs, names))

  // Both lists are in label order, so it's enough that they have the same members.
  prove if @is_listed_as_last_edition() and @listings_in(@latest_edition) returns last {
    listings == last
  } by {
    same_listings(listings, @listings_in(@latest_edition))
  }

  entries_of(listings)
}

// Returns the index as it was just after an edition was circulated.
export fn Bundle.index_in(self, edition: Edition) -> List<IndexEntry> fails Problem {
  claim succeeds == (1 <= edition <= @latest_edition)
  claim if succeeds { result == entries_of(@listings_in(edition)) }
  claim if succeeds {
    every entry in result { 0 <= entry.binder < @binders.size }
  }

  // It has every binder that has one of the edition's sheets.
  claim if succeeds {
    every page in @pages {
      if page.filing_in(edition) is some(filing) {
        result.any(entry => entry.binder == filing.binder)
      }
    }
  }

  if not 1 <= edition <= @latest_edition { fail :unknown_edition }

  entries_of(@listings_in(edition))
}

fn Bundle.listings_in(self, edition: Edition) -> List<Listing> {
  claim are_in_label_order(result)
  claim every each in result {
    any id in 0..@pages.size { @listing_in(id, edition, @names_in(edition)) == each }
  }

  claim every id in 0..@pages.size {
    if @listing_in(id, edition, @names_in(edition)) is some(each) { result.has(each) }
  }

  names = @names_in(edition)
  @pagination.order.filter_map(id => @listing_in(id, edition, names))
}

spec fn are_in_label_order(listings: [Listing]) -> Bool {
  every i in 0..listings.size {
    every j in i + 1..listings.size { listings[i].label.is_before(listings[j].label) }
  }
}

proof fn same_listings(a: [Listing], b: [Listing]) {
  require are_in_label_order(a), are_in_label_order(b)
  require every each in a { b.has(each) }
  require every each in b { a.has(each) }
  claim a == b

  same_members_sorted(a, b, (x, y) => x.label.is_before(y.label))
}

// Whether every page is listed as the last edition lists it. If so, the two indexes are the same,
// and this is much quicker than building them.
fn Bundle.is_listed_as_last_edition(self) -> Bool {
  (names, last_names) = (@names(), @names_in(@latest_edition))
  @pagination.order.all(id => @is_listed_as_circulated(id, names, last_names))
}

fn Bundle.is_listed_as_circulated(self, id: PageId, names: [Str], last_names: [Str]) -> Bool {
  require 0 <= id < @pages.size, names.size == @binders.size, last_names.size == @binders.size

  @pagination.frozen[id] is some(label)
    and @listing_in(id, @latest_edition, last_names) == @listing(id, label, @tabs.frozen, names)
}

fn Bundle.listing(self, id: PageId, label: Label, tabs: [Tab?], names: [Str]) -> Listing {
  require 0 <= id < @pages.size, tabs.size == @titles.size, names.size == @binders.size

  page = @pages[id]
  Listing {
    label,
    document: page.document,
    title: @titles[page.document],
    tab: tabs[page.document],
    binder: page.filing.binder,
    binder_name: names[page.filing.binder],
    is_withdrawn: page.is_withdrawn,
    is_provisional: not @pagination.is_frozen(id),
  }
}

fn Bundle.listing_in(self, id: PageId, edition: Edition, names: [Str]) -> Listing? {
  require 0 <= id < @pages.size, names.size == @binders.size

  page = @pages[id]
  if not page.is_listed_in(edition) { return none }

  binder = @binder_in(id, edition)
  Listing {
    label: @pagination.frozen[id] else never,
    document: page.document,
    title: @title_in(page.document, edition),
    tab: @tabs.frozen[page.document],
    binder,
    binder_name: names[binder],
    is_withdrawn: page.filing_in(edition) is none,
    is_provisional: false,
  }
}

fn Bundle.title_in(self, document: DocumentId, edition: Edition) -> Str {
  require 0 <= document < @titles.size

  @past_titles.value_in(document, edition) else @titles[document]
}

fn Bundle.binder_in(self, id: PageId, edition: Edition) -> BinderId {
  require 0 <= id < @pages.size

  page = @pages[id]
  page.filing_in(edition)?.binder else @past_binders.value_in(id, edition) else page.filing.binder
}

fn entries_of(listings: [Listing]) -> List<IndexEntry> {
  claim result.is_empty() == listings.is_empty()
  claim every entry in result {
    listings.any(each => each.binder == entry.binder and each.binder_name == entry.binder_name)
  }

  claim every each in listings { result.any(entry => entry.binder == each.binder) }

  listings.chunks_by(each => (each.document, each.binder)).map(run => {
    spans = span.spans_of(List.filled_by(run.size, offset => Member {
      at: offset,
      label: run[offset].label,
      status: if run[offset].is_withdrawn { :withdrawn } else { :standing },
    }))

    IndexEntry {
      document: run[0].document,
      title: run[0].title,
      tab: run[0].tab,
      binder: run[0].binder,
      binder_name: run[0].binder_name,
      pages: span.text_of(spans),
      spans,
      is_provisional: run.any(each => each.is_provisional),
    }
  })
}
