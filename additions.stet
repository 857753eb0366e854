// Puts new pages into the reading order, at the gaps that places.stet finds or a new version needs.

part of bundle

// A new page, and where it goes.
data Addition { gap: Gap, image: ImageId }

// Adds pages to a document. It rebuilds the whole order, so give it all of a change's pages at
// once.
fn Bundle.add_pages(edit self, document: DocumentId, additions: [Addition]) {
  proved require 0 <= document < @titles.size and @are_in_suitable_gaps(additions, document)
  proved require @are_beside_pages_of(additions, document)
    or @are_first_pages_of(additions, document)

  @pagination.insert(additions.map(each => each.gap.at))
  @pages.append(additions.map(each => Page {
    document,
    filing: Filing { binder: each.gap.binder, image: each.image },
  }))

  proof adding_keeps_the_sections(old self, @pages, @pagination, document, additions)
}

// Each new page goes just before the next page that's kept, or else at the end. `last` is the old
// version's last page.
fn Bundle.additions_in(self, version: [NewPage], last: PageId) -> List<Addition> {
  proved require @is_standing(last)

  spec document = @pages[last].document

  proved require every i, new_page in version {
    if new_page.replaces is some(page) {
      @is_standing_in(page, document)
        and not @comes_before(last, page)
        and every j in i + 1..version.size {
          if version[j].replaces is some(later) { @comes_before(page, later) }
        }
    }
  }

  claim @are_in_suitable_gaps(result, document) and @are_beside_pages_of(result, document)

  positions = @pagination.positions()
  var additions = List<Addition>(), gap = @gap_behind_own_withdrawn(last)
  for at, new_page in reverse version {
    invariant @suits_binders(gap) and @suits_document(gap.at, document)
    invariant @touches_document(gap, document)
      and every each in additions { @touches_document(each.gap, document) }
    invariant every i in 0..at {
      if version[i].replaces is some(page) { @pagination.position(page) < gap.at }
    }

    invariant every i, each in additions {
      @suits_binders(each.gap)
        and @suits_document(each.gap.at, document)
        and @leads_to(gap, each.gap, document)
        and every j in 0..i { @leads_to(each.gap, additions[j].gap, document) }
    }

    if new_page.replaces is some(page) {
      gap = Gap { at: positions[page] else never, binder: @pages[page].filing.binder }
    } else {
      additions.push(Addition { gap, image: new_page.image })
    }
  }

  additions.reverse()
  additions
}

// Each gap suits the document, and they are in order.
spec fn Bundle.are_in_suitable_gaps(self, additions: [Addition], document: DocumentId) -> Bool {
  every i, each in additions {
    @suits_binders(each.gap)
      and @suits_document(each.gap.at, document)
      and every j in i + 1..additions.size { @leads_to(each.gap, additions[j].gap, document) }
  }
}

// Each gap is beside one of the document's standing pages.
spec fn Bundle.are_beside_pages_of(self, additions: [Addition], document: DocumentId) -> Bool {
  opaque

  every each in additions { @touches_document(each.gap, document) }
}

// The gap is beside one of the document's standing pages.
spec fn Bundle.touches_document(self, gap: Gap, document: DocumentId) -> Bool {
  any id in 0..@pages.size { @is_standing_in(id, document) and @is_beside(gap, id) }
}

// The document has no pages yet, and they all go in one binder.
spec fn Bundle.are_first_pages_of(self, additions: [Addition], document: DocumentId) -> Bool {
  opaque

  (every page in @pages { page.document != document })
    and every each in additions { each.gap.binder == additions[0].gap.binder }
}
