// The calls that change what's in a bundle. Each makes all its checks before it changes anything.

part of bundle

// Adds an empty binder behind the others of its section, which is one to three letters in either
// case. Binders with no section stand first, and then the sections in alphabetical order.
export fn Bundle.add_binder(edit self, name: [u8], letters: [u8]? = none) -> BinderId
    fails Problem {
  claim if fails { identical(self, old self) }
  claim if succeeds {
    some(section_of(@binders, result))
      == if letters is some(text) { section.parse(text) } else { some(no_section) }
  }

  binder = @new_binder(name, if letters is some(text) { read_section(text) } else { no_section })
  at = @binders.partition_point(each => each.section <= binder.section)
  @binders.insert(at, binder)
  prove every id in 0..binder.id {
    was = rank(old @binders, id)
    rank(@binders, id) == if was < at { was } else { was + 1 }
  }

  binder.id
}

// Starts a new binder at a page, for when one is too full. The page and those behind it in its
// binder move to the new one, which comes next in the same section. No label changes.
export fn Bundle.split_binder(edit self, page: PageId, name: [u8]) -> BinderId fails Problem {
  claim if fails { identical(self, old self) }

  @check_standing(page)
  (full, start) = (@pages[page].filing.binder, @position_of(page))
  binder = @new_binder(name, @binders[@rank_of(full)].section)

  @binders.insert(@rank_of(full) + 1, binder)
  prove rank(@binders, binder.id) == rank(old @binders, full) + 1
  prove every id in 0..binder.id {
    was = rank(old @binders, id)
    rank(@binders, id) == if was <= rank(old @binders, full) { was } else { was + 1 }
  }

  for done, id in @pagination.order[start..] {
    invariant @pages.size == old @pages.size and every other, was in old @pages {
      is_moved = start <= @pagination.position(other) < start + done and was.filing.binder == full
      @pages[other] == if is_moved { was.refiled(binder.id) } else { was }
    }

    invariant past.has_ids_within(@past_binders, @binders.size)
    invariant every other, was in old @pages {
      every edition in 1..=@latest_edition {
        if was.is_listed_in(edition) and was.filing_in(edition) is none {
          (@past_binders.value_in(other, edition) else @pages[other].filing.binder)
            == ((old @past_binders).value_in(other, edition) else was.filing.binder)
        }
      }
    }

    if @pages[id].filing.binder != full { continue }
    if @pages[id].was_ever_left_out() { @past_binders.remember(id, full, @latest_edition) }
    @pages[id].filing.binder = binder.id
  }

  binder.id
}

// Gives a binder a new name, by the rules for a new binder's. Earlier editions keep the one that
// they had.
export fn Bundle.rename_binder(edit self, binder: BinderId, name: [u8]) fails Problem {
  claim if fails { identical(self, old self) }
  claim succeeds
    == (name.utf8() is some(typed) and (old self).may_be_named(binder, unicode.trim(typed)))
  claim if @binders == old @binders { identical(self, old self) }

  // That binder gets the name, and nothing else on the shelf changes.
  claim @binders.size == old @binders.size and every at, was in old @binders {
    if succeeds and was.id == binder {
      (@binders[at].id, @binders[at].section) == (was.id, was.section)
        and name.utf8() is some(typed)
        and @binders[at].name == unicode.trim(typed)
    } else {
      @binders[at] == was
    }
  }

  // No label, tab or citation changes.
  claim identical(self, Bundle { ..old self, binders: @binders, past_names: @past_names })
  claim @labels() == (old self).labels() and @current_tabs() == (old self).current_tabs()
  claim @current_citations() == (old self).current_citations()

  if not 0 <= binder < @binders.size { fail :unknown_binder }
  at = @rank_of(binder)

  // This comes first, since an older save may have a name that today's rules would refuse.
  if name.utf8() is some(typed) and unicode.trim(typed) == @binders[at].name { return }
  text = @read_binder_name(binder, name)

  @past_names.remember(binder, @binders[at].name, @latest_edition)
  @binders[at].name = text
}

fn Bundle.new_binder(self, name: [u8], section: Section) -> Binder fails Problem {
  Binder { id: @binders.size, name: @read_binder_name(@binders.size, name), section }
}

fn read_section(letters: [u8]) -> Section fails Problem {
  section.parse(letters) else fail :bad_section
}

// Adds a document that has a page for each image.
export fn Bundle.add_document(edit self, title: [u8], images: [ImageId], place: Place) -> DocumentId
    fails Problem {
  claim if fails { identical(self, old self) }

  checked_title = read_name(title)
  if images.is_empty() { fail :no_pages }
  document = @titles.size
  gap = @gap_for_document(place, document)

  @titles.push(checked_title)
  @tabs.add_document()
  @add_pages(document, images.map(image => Addition { gap, image }))
  document
}

// Changes the title that the index shows. Earlier editions keep the one that they had.
export fn Bundle.retitle(edit self, document: DocumentId, title: [u8]) fails Problem {
  claim if fails { identical(self, old self) }

  if not 0 <= document < @titles.size { fail :unknown_document }
  checked_title = read_name(title)

  @past_titles.remember(document, @titles[document], @latest_edition)
  @titles[document] = checked_title
}

// Moves a document that hasn't been circulated, even to another section. Its citations go with it.
export fn Bundle.move_document(edit self, document: DocumentId, place: Place) fails Problem {
  claim if fails { identical(self, old self) }

  pages = @standing_pages_of(document)
  if @pagination.order.any(id => @pages[id].document == document and @pagination.is_frozen(id)) {
    fail :already_circulated
  }

  gap = @gap_for_document(place, document)

  start = @position_of(pages[0])
  proof fill_one_block(self, document, pages)
  @pagination.move(start, start + pages.size, gap.at)
  for done, page in pages {
    invariant @pages.size == old @pages.size and every id, was in old @pages {
      is_moved = start <= (old @pagination).position(id) < start + done
      @pages[id] == if is_moved { was.refiled(gap.binder) } else { was }
    }

    @pages[page].filing.binder = gap.binder
  }

  proof moving_keeps_the_sections(old self, @pages, @pagination, document, gap.binder)
}

// Adds pages to a document, on one side of a page that it already has. Returns the new pages.
// After its last sheet, they go behind its own withdrawn pages in that binder.
export fn Bundle.insert_pages(
  edit self,
  images: [ImageId],
  side: Side,
  page: PageId,
) -> List<PageId> fails Problem {
  claim if fails { identical(self, old self) }

  if images.is_empty() { fail :no_pages }
  @check_standing(page)

  first = @pages.size
  gap = @gap_for_pages(side, page)
  @add_pages(@pages[page].document, images.map(image => Addition { gap, image }))
  List.filled_by(images.size, offset => first + offset)
}

// Withdraws pages. The labels of those that were circulated are never used again.
export fn Bundle.withdraw_pages(edit self, pages: [PageId]) fails Problem {
  claim if fails { identical(self, old self) }
  claim succeeds == every id in pages { (old self).is_standing(id) }
  claim if succeeds {
    every id in 0..@pages.size {
      @is_standing(id) == ((old self).is_standing(id) and not pages.has(id))
    }
  }

  for page in pages { @check_standing(page) }
  @withdraw(Set.of(pages))
}

export fn Bundle.withdraw_document(edit self, document: DocumentId) fails Problem {
  claim if fails { identical(self, old self) }
  claim succeeds == any id in 0..old @pages.size { (old self).is_standing_in(id, document) }
  claim every id, page in @pages {
    @is_standing(id) == ((old self).is_standing(id) and page.document != document)
  }

  @withdraw(Set.of(@standing_pages_of(document)))
}

// Gives a page a corrected image. It's still the same page, so it keeps its label and citations.
export fn Bundle.replace_page(edit self, page: PageId, image: ImageId) fails Problem {
  claim if fails { identical(self, old self) }
  claim succeeds == (old self).is_standing(page)
  claim every id, was in old @pages {
    @pages[id].filing.image == if succeeds and id == page { image } else { was.filing.image }
  }

  @check_standing(page)
  @pages[page].filing.image = image
}

// A page in a new version of a document, and the page of the old version that it stands for, if
// any.
pub data NewPage { image: ImageId, replaces: PageId? }

// Replaces a document with a new version, and returns its pages. Old pages that nothing replaces
// are withdrawn. The caller says which page is which, since matching them by position would pass a
// label to an unrelated page as soon as one was added in the middle.
export fn Bundle.replace_document(
  edit self,
  document: DocumentId,
  version: [NewPage],
) -> List<PageId> fails Problem {
  claim if fails { identical(self, old self) }

  // A label goes to just the image that the caller said stands for its page.
  claim if succeeds {
    every new_page in version {
      if new_page.replaces is some(id) {
        @is_standing_in(id, document) and @pages[id].filing.image == new_page.image
      }
    }
  }

  claim if succeeds {
    every id, was in old @pages {
      if not version.any(new_page => new_page.replaces == id) {
        @pages[id].filing.image == was.filing.image
          and @pages[id].is_withdrawn == (was.is_withdrawn or was.document == document)
      }
    }
  }

  claim every id, was in old @pages { not was.is_withdrawn or @pages[id].is_withdrawn }

  old_pages = @standing_pages_of(document)
  if version.is_empty() { fail :no_pages }
  kept = version.filter_map(page => page.replaces)
  for page in kept {
    @check_standing(page)
    if @pages[page].document != document { fail :not_in_document }
  }

  is_kept = Set.of(kept)
  if old_pages.filter(page => is_kept.has(page)) != kept { fail :out_of_order }

  @add_pages(document, @additions_in(version, old_pages[old_pages.size - 1]))
  for new_page in version {
    invariant @pages.size >= old @pages.size

    if new_page.replaces is some(page) { @pages[page].filing.image = new_page.image }
  }

  @withdraw(Set.of(old_pages).difference(is_kept))
  @standing_in(document)
}

fn Bundle.withdraw(edit self, pages: Set<PageId>) {
  proved require every page in pages { 0 <= page < @pages.size }
  claim @pages.size == old @pages.size and every id, page in old @pages {
    @pages[id] == Page { ..page, is_withdrawn: page.is_withdrawn or pages.has(id) }
  }

  for page in pages {
    invariant @pages.size == old @pages.size and every id, was in old @pages {
      @pages[id]
        == Page { ..was, is_withdrawn: was.is_withdrawn or (pages.has(id) and not _rest.has(id)) }
    }

    @pages[page].is_withdrawn = true
  }

  @pagination.discard(pages)
}
