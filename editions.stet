// Circulates an edition, and lists the sheets of a set, as they are now or as they went out.

part of bundle

// Freezes every label and tab, and returns the number of the new edition.
export fn Bundle.circulate(edit self) -> Edition {
  claim result == @latest_edition and result == old @latest_edition + 1
  claim every id, each in old @pages { @pages[id].filing_in(result) == each.current_filing() }
  claim every page in @pages { page.filing_in(result) == page.current_filing() }

  // The labels that are frozen are the ones that the set showed.
  claim every each in (old self).sheets() { @pagination.frozen[each.page] == some(each.label) }
  claim if (old self).sheets() returns shown { @sheets_in(result) == shown } by {
    if (old self).sheets() returns shown {
      sheet.same_sheets_are_the_same_set(@sheets_in(result), shown)
    }
  }

  claim @is_listed_as_last_edition()
  claim if @index() returns shown and @index_in(result) returns kept { kept == shown }
  claim not @has_uncirculated_changes()

  (sections, leaves) = (@page_sections(), @leaves())
  proof tabs_by_page(self, leaves, @tabs.current(leaves))
  @latest_edition += 1
  @pagination.freeze(sections)
  @tabs.freeze(leaves)
  for edit page in @pages { page.circulate(@latest_edition) }
  prove every id, was in old @pages {
    @pages[id] == Page { ..was, history: @pages[id].history }
      and @pages[id].is_listed_in(@latest_edition)
        == (was.is_listed_in(@latest_edition) or not was.is_withdrawn)
  }

  proof circulated_pages_are_listed(old self, @latest_edition)
  prove ids_are_known(@pages, @titles.size, @binders.size, @latest_edition)

  proof circulating_keeps_the_sections(old self, @pages, @pagination, @tabs)

  // The new edition lists every page that the index has, with today's titles and binders.
  prove every id, page in @pages {
    @pagination.order.has(id) == page.is_listed_in(@latest_edition)
  }

  prove every id, page in @pages {
    @past_binders.value_in(id, @latest_edition) is none
      and @past_titles.value_in(page.document, @latest_edition) is none
  }

  @latest_edition
}

// Returns the number of the last edition that was circulated, or 0 before the first.
export fn Bundle.edition(self) -> Edition { @latest_edition }

// Returns whether the sheets or the index differ from the last edition's.
export fn Bundle.has_uncirculated_changes(self) -> Bool {
  claim if @latest_edition == 0 and @sheets() returns current { result == not current.is_empty() }
  claim if @sheets() returns current
      and @index() returns index
      and @index_in(@latest_edition) returns last {
    result == (current != @sheets_in(@latest_edition) or index != last)
  } by {
    if not result and @sheets() returns current {
      sheet.same_sheets_are_the_same_set(current, @sheets_in(@latest_edition))
    }
  }

  if @pages.any(page => page.current_filing() != page.filing_in(@latest_edition)) { return true }

  // Before the first edition, there's now nothing to list.
  prove if @latest_edition == 0 {
    every page in @pages { page.history.is_empty() and page.is_withdrawn }
  }

  not @is_listed_as_last_edition() and @index() != entries_of(@listings_in(@latest_edition))
}

// Returns the current set. Labels and tabs that haven't been circulated may still change.
export fn Bundle.sheets(self) -> List<Sheet> {
  claim sheet.are_in_label_order(result)
  claim every each in result { @labels()[each.page] == some(each.label) }
  claim @lists(result, page => page.current_filing())
  claim every each in result { each.tab == @current_tabs()[each.document] }
  claim sheet.are_in_tab_order(result) by { tabs_are_in_order(self, result, @current_tabs()) }

  // A label is in its binder's section, and there's a tab just if there's a section.
  claim every each in result {
    each.label.section == section_of(@binders, each.binder)
      and (each.tab is none) == (each.label.section == no_section)
      and if each.tab is some(tab) { tab.section == each.label.section }
  }

  // A circulated document shows its own tab, and no other document shows that tab.
  claim every each in result {
    every document, frozen in @tabs.frozen {
      frozen is none or (frozen == each.tab) == (document == each.document)
    }
  }

  // A circulated page shows its own label, and no other page shows that label.
  claim every each in result {
    every id, frozen in @pagination.frozen {
      frozen is none or (frozen == some(each.label)) == (id == each.page)
    }
  }

  @set_of(@labels(), @current_tabs(), page => page.current_filing())
}

// Returns a set as it was circulated.
export fn Bundle.sheets_in(self, edition: Edition) -> List<Sheet> fails Problem {
  claim succeeds == (1 <= edition <= @latest_edition)
  claim if succeeds { sheet.are_in_label_order(result) }
  claim if succeeds {
    every each in result { @pagination.frozen[each.page] == some(each.label) }
  }

  claim if succeeds { @lists(result, page => page.filing_in(edition)) }
  claim if succeeds {
    every each in result { each.tab == @tabs.frozen[each.document] }
  }

  if not 1 <= edition <= @latest_edition { fail :unknown_edition }

  @set_of(@pagination.frozen, @tabs.frozen, page => page.filing_in(edition))
}

// The set has every page that's filed and no other, each with its own document, binder and image.
spec fn Bundle.lists(self, set: [Sheet], filing_of: fn(Page) -> Filing?) -> Bool {
  (every id, page in @pages { filing_of(page) is none or set.any(each => each.page == id) })
    and every each in set { @is_sheet_of_its_page(each, filing_of) }
}

spec fn Bundle.is_sheet_of_its_page(self, each: Sheet, filing_of: fn(Page) -> Filing?) -> Bool {
  @pages.get(each.page) is some(page)
    and filing_of(page) is some(filing)
    and (each.document, each.binder, each.image) == (page.document, filing.binder, filing.image)
}

fn Bundle.set_of(
  self,
  labels: [Label?],
  tabs: [Tab?],
  filing_of: pure fn(Page) -> Filing?,
) -> List<Sheet> {
  proved require pagination.sort_in_order(labels, @pagination.order)
  proved require every id, page in @pages { filing_of(page) is none or @pagination.order.has(id) }
  proved require labels.size == @pages.size and tabs.size == @titles.size
  proved require every id, page in @pages { filing_of(page) is none or labels[id] is not none }
  claim sheet.are_in_label_order(result) and @lists(result, filing_of)
  claim every each in result {
    0 <= each.page < labels.size and labels[each.page] == some(each.label)
  }

  claim every each in result { tabs.get(each.document) == some(each.tab) }
  claim every i in 0..result.size {
    every j in i + 1..result.size { @comes_before(result[i].page, result[j].page) }
  }

  order = @pagination.order
  var sheets = List<Sheet>()
  sheets.reserve(order.size)
  for at, id in order {
    invariant every done in sheets { 0 <= @pagination.position(done.page) < at }
    invariant every done in sheets {
      every later in at..order.size {
        if labels.get(order[later]) is some(some(next)) { done.label.is_before(next) }
      }
    }

    page = @pages[id]
    Filing { binder, image } = filing_of(page) else continue
    label = labels[id] else never
    sheets.push(Sheet {
      label,
      page: id,
      document: page.document,
      image,
      binder,
      tab: tabs[page.document],
    })
  }

  sheets
}
