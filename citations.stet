// A citation holds pages and not labels, so it follows them wherever they go.

part of bundle

import ./src/span { Status }

pub type CitationId = Int

// A page, and what it showed when it was cited.
data Cited { page: PageId, image: ImageId }

pub data CitedPage {
  page: PageId,
  // None if the page was withdrawn before it was ever circulated.
  label: Label?,
  // Its document's. None if it has no label, or isn't in a section.
  tab: Tab?,
  // A page counts as replaced while its image isn't the one that was cited.
  status: Status,
}

pub data Citation {
  id: CitationId,
  pages: List<CitedPage>,
  // Such as "212, 213 (replaced)" or "A/3–A/4 (tab 2)". A range never covers a page that wasn't
  // cited, and in a section it stays within one document.
  text: Text,
  // Some of the labels haven't been circulated, so they may still change.
  is_provisional: Bool,
}

// Cites the pages from `first` to `last`, leaving out any that have been withdrawn. Pages that are
// put among them later aren't part of the citation.
export fn Bundle.cite(edit self, first: PageId, last: PageId) -> CitationId fails Problem {
  claim if fails { identical(self, old self) }
  claim if succeeds {
    result == old @citations.size and @citations[..result] == old @citations
  }

  claim if succeeds {
    @citations[result] is some(cited)
      and cited.first()?.page == first
      and cited.last()?.page == last
  }

  claim succeeds == (@is_standing(first) and @is_standing(last) and not @comes_before(last, first))
  claim if succeeds {
    @citations[result] is some(cited) and @is_range(cited, first, last)
  }

  @check_standing(first)
  @check_standing(last)
  (start, end) = (@position_of(first), @position_of(last))
  if end < start { fail :out_of_order }

  pages = @pagination.order[start..end + 1].filter(page => not @pages[page].is_withdrawn)
  @citations.push(pages.map(page => Cited { page, image: @pages[page].filing.image }))
  @citations.size - 1
}

// It has each standing page from `first` to `last` and no other, in reading order, with the image
// that the page has now.
spec fn Bundle.is_range(self, cited: [Cited], first: PageId, last: PageId) -> Bool {
  is_complete = every id in 0..@pages.size {
    cited.any(each => each.page == id)
      == (@is_standing(id) and not @comes_before(id, first) and not @comes_before(last, id))
  }

  is_complete
    and (every each in cited { @pages.get(each.page)?.filing.image == each.image })
    and every i in 1..cited.size { @comes_before(cited[i - 1].page, cited[i].page) }
}

// Cites an edition's sheets from `first` to `last`, with the images that they had there. So the
// citation tells of any that has been replaced or withdrawn since, however late it's entered.
export fn Bundle.cite_in(edit self, edition: Edition, first: PageId, last: PageId) -> CitationId
    fails Problem {
  claim if fails { identical(self, old self) }
  claim if succeeds {
    result == old @citations.size and @citations[..result] == old @citations
  }

  claim succeeds
    == (1 <= edition <= @latest_edition
      and @is_sheet_in(first, edition)
      and @is_sheet_in(last, edition)
      and not @comes_before(last, first))
  claim if succeeds {
    @citations[result] is some(cited) and @is_range_in(edition, cited, first, last)
  }

  if not 1 <= edition <= @latest_edition { fail :unknown_edition }
  (start, end) = (@position_in(edition, first), @position_in(edition, last))
  if end < start { fail :out_of_order }

  // Circulated pages never leave the order or change places in it, so it's every edition's too.
  @citations.push(@pagination.order[start..end + 1].filter_map(page => {
    Cited { page, image: (try @pages[page].filing_in(edition)).image }
  }))

  @citations.size - 1
}

spec fn Bundle.is_sheet_in(self, id: PageId, edition: Edition) -> Bool {
  @pages.get(id) is some(page) and page.filing_in(edition) is not none
}

// It has each of the edition's sheets from `first` to `last` and no other, in reading order, with
// the image that the sheet had.
spec fn Bundle.is_range_in(
  self,
  edition: Edition,
  cited: [Cited],
  first: PageId,
  last: PageId,
) -> Bool {
  is_complete = every id in 0..@pages.size {
    cited.any(each => each.page == id)
      == (@is_sheet_in(id, edition)
        and not @comes_before(id, first)
        and not @comes_before(last, id))
  }

  is_complete
    and (every each in cited {
      @pages.get(each.page) is some(page) and page.filing_in(edition)?.image == each.image
    })
    and every i in 0..cited.size {
      every j in i + 1..cited.size { @comes_before(cited[i].page, cited[j].page) }
    }
}

// Returns where one of an edition's sheets is in today's order.
fn Bundle.position_in(self, edition: Edition, page: PageId) -> Size fails Problem {
  if not 0 <= page < @pages.size { fail :unknown_page }
  if @pages[page].filing_in(edition) is none { fail :not_in_edition }
  @pagination.order.find(page) else never
}

export fn Bundle.remove_citation(edit self, id: CitationId) fails Problem {
  claim if fails { identical(self, old self) }
  claim succeeds == ((old @citations).get(id) is some(some(_)))
  claim @citations.size == old @citations.size and if succeeds { @citations[id] is none }
  claim every other, cited in old @citations { other == id or @citations[other] == cited }

  if not 0 <= id < @citations.size or @citations[id] is none { fail :unknown_citation }
  @citations[id] = none
}

// Returns every citation as it should read now, in the order that they were made.
export fn Bundle.current_citations(self) -> List<Citation> {
  claim result.size == @citations.count(cited => cited is not none)
  claim every citation in result { @is_current(citation, @labels()) }
  claim every i in 1..result.size { result[i - 1].id < result[i].id }
  claim every id, cited in @citations { cited is none or result.any(citation => citation.id == id) }

  // It passes as final only if every label in it has been circulated, and so can never change.
  claim every citation in result {
    citation.is_provisional
      == any shown in citation.pages { @pagination.frozen.get(shown.page) != some(shown.label) }
  }

  // Each page that has a label gives its document's tab. That's final too, if the citation is.
  claim every citation in result {
    every shown in citation.pages { @gives_tab(shown, @current_tabs()) }
  }

  claim every citation in result {
    citation.is_provisional or every shown in citation.pages { @gives_tab(shown, @tabs.frozen) }
  }

  @citations_under(@labels(), @current_tabs())
}

// This doesn't read the binders, which is how a rename is proved to leave every citation alone.
fn Bundle.citations_under(self, labels: [Label?], tabs: [Tab?]) -> List<Citation> {
  proved require labels.size == @pages.size and tabs.size == @titles.size

  positions = @pagination.positions()

  var citations = List<Citation>()
  for id, citation in @citations {
    cited = citation else continue
    pages = cited.map(each => CitedPage {
      page: each.page,
      label: labels[each.page],
      tab: if labels[each.page] is none { none } else { tabs[@pages[each.page].document] },
      status: @status_of(each),
    })

    citations.push(Citation {
      id,
      text: citation_text(pages, positions),
      is_provisional: pages.any(
        each => each.label is not none and not @pagination.is_frozen(each.page)
      ),
      pages,
    })
  }

  citations
}

// It has just the pages that were cited, under their labels, and hides nothing that befell them.
spec fn Bundle.is_current(self, citation: Citation, labels: [Label?]) -> Bool {
  @citations.get(citation.id) is some(some(cited))
    and citation.pages.size == cited.size
    and every i, shown in citation.pages {
      shown.page == cited[i].page
        and labels.get(shown.page) == some(shown.label)
        and @pages.get(shown.page) is some(page)
        and (shown.status == :withdrawn) == page.is_withdrawn
        and (shown.status == :standing) == (page.current_filing()?.image == cited[i].image)
    }
}

spec fn Bundle.gives_tab(self, shown: CitedPage, tabs: [Tab?]) -> Bool {
  if shown.label is none { return shown.tab is none }
  @pages.get(shown.page) is some(page) and tabs.get(page.document) == some(shown.tab)
}

fn Bundle.status_of(self, cited: Cited) -> Status {
  require 0 <= cited.page < @pages.size

  page = @pages[cited.page]
  if page.is_withdrawn { return :withdrawn }
  if page.filing.image == cited.image { :standing } else { :replaced }
}

fn citation_text(pages: [CitedPage], positions: [Size?]) -> Text {
  proved require every each in pages { 0 <= each.page < positions.size }

  members = pages.filter_map(each => {
    Member {
      at: try positions[each.page],
      label: try each.label,
      tab: each.tab,
      status: each.status,
    }
  })

  labelled = span.text_with_tabs(members)
  if members.size == pages.size { return labelled }

  lost = "{(pages.size - members.size).with_noun("page", "pages")} withdrawn before circulation"
  if members.is_empty() { "({lost})" } else { "{labelled} (and {lost})" }
}
