// Numbers the pages of a hearing bundle, for a C++ program that keeps the images and prints them.

part additions
part citations
part consistency
part editing
part index
part lookups
part marks
part names
part places
part saving
part updates

// These have only proofs and the terms that they use, so nothing in them runs.
part citation_proofs
part edition_proofs
part move_proofs
part section_proofs

// A panic would end the caller's process, so every index, sum and `never` has to be proved.
must only panic explicitly

import ./src/label { Label }
import ./src/page { BinderId, DocumentId, Edition, Filing, ImageId, Page }
import ./src/pagination { PageId, Pagination }
import ./src/past { Past }
import ./src/problem { Problem }
import ./src/section { Section, no_section }
import ./src/sheet { Sheet }
import ./src/tabs { Leaf, Tab, Tabs, tab_text }

pub data Binder { id: BinderId, name: Text, section: Section = no_section }

pub type Bundle {
  // In reading order.
  binders: List<Binder> = [],
  // By document.
  titles: List<Text> = [],
  // By page.
  pages: List<Page> = [],
  pagination: Pagination = Pagination(),
  tabs: Tabs = Tabs(),
  // By citation. One that was removed is none.
  citations: List<List<Cited>?> = [],
  latest_edition: Size = 0,
  // By document.
  past_titles: Past<Text> = Past {},
  // By page. These are for the index alone, since a page's own history has its sheet's binder.
  past_binders: Past<BinderId> = Past {},
  // By binder.
  past_names: Past<Text> = Past {},
}
  claim @pages.size == @pagination.frozen.size and @titles.size == @tabs.frozen.size
  claim labels_are_where_due(@pages, @pagination)
  claim binders_are_counted(@binders)
  claim names_differ(@binders)
  claim sections_follow_each_other(@binders)
  claim ids_are_known(@pages, @titles.size, @binders.size, @latest_edition)
  claim @past_titles.ends_by(@latest_edition) and @past_binders.ends_by(@latest_edition)
  claim @past_names.ends_by(@latest_edition)
  claim past.has_ids_within(@past_binders, @binders.size)
  claim cited_pages_are_known(@citations, @pages.size)
  claim binders_follow_each_other(@binders, @pages, @pagination)
  claim labels_are_in_their_sections(@binders, @pages, @pagination)
  claim documents_are_whole(@pages, @pagination)
  claim documents_are_in_one_section(@binders, @pages, @pagination)
  claim tabs_are_where_due(@pages, @pagination, @tabs)
  claim tabs_follow_each_other(@pages, @pagination, @tabs)
  claim every method { @carries_on_from(old self) }
  claim every method except [circulate] { @latest_edition == old @latest_edition }
  claim every method except [replace_page, replace_document] {
    page.keeps_images(old @pages, @pages)
  }
  claim every method except [withdraw_pages, withdraw_document, replace_document, withdraw] {
    page.keeps_standing(old @pages, @pages)
  }
  claim every method except [cite, cite_in, remove_citation] { @citations == old @citations }
  claim every method except [rename_binder] {
    every binder in old @binders { @binders.has(binder) }
  }
  // An older save may have such a name, but no call gives one.
  claim every method {
    every binder in @binders { not has_controls(binder.name) or (old @binders).has(binder) }
  }

export fn Bundle.new() -> Bundle { Bundle {} }

// Returns the binders in reading order.
export fn Bundle.list_binders(self) -> List<Binder> { @binders }

// Returns the name that each binder has now, by binder.
fn Bundle.names(self) -> List<Str> {
  claim result.size == @binders.size
  claim every id, name in result { name == name_of(@binders, id) }

  var names = List<Str>.filled(@binders.size, "")
  for binder in @binders { names[binder.id] = binder.name }
  names
}

// Returns the name that each binder had in an edition, by binder. One that was added later has its
// first name, which another may have had then.
fn Bundle.names_in(self, edition: Edition) -> List<Str> {
  claim result.size == @binders.size
  claim every id, name in result { name == @name_in(id, edition) }

  names = @names()
  List.filled_by(names.size, id => @past_names.value_in(id, edition) else names[id])
}

spec fn Bundle.name_in(self, binder: BinderId, edition: Edition) -> Str {
  @past_names.value_in(binder, edition) else name_of(@binders, binder)
}

// Returns the pages of a document that haven't been withdrawn, in reading order.
export fn Bundle.pages_of(self, document: DocumentId) -> List<PageId> fails Problem {
  claim succeeds == (0 <= document < @titles.size)
  claim if succeeds { @are_pages_of(result, document) }

  if not 0 <= document < @titles.size { fail :unknown_document }

  @standing_in(document)
}

// A page or a document is standing until it's withdrawn.
fn Bundle.standing_in(self, document: DocumentId) -> List<PageId> {
  claim @are_pages_of(result, document)

  @pagination.order.filter(id => @pages[id].document == document and not @pages[id].is_withdrawn)
}

// They are all of the document's standing pages, in reading order.
spec fn Bundle.are_pages_of(self, ids: [PageId], document: DocumentId) -> Bool {
  (every id in ids { @is_standing_in(id, document) })
    and (every id in 0..@pages.size { not @is_standing_in(id, document) or ids.has(id) })
    and every i in 0..ids.size {
      every j in i + 1..ids.size { @comes_before(ids[i], ids[j]) }
    }
}

spec fn Bundle.is_standing_in(self, id: PageId, document: DocumentId) -> Bool {
  @is_standing(id) and @pages[id].document == document
}

fn Bundle.standing_pages_of(self, document: DocumentId) -> List<PageId> fails Problem {
  pages = @pages_of(document)
  if pages.is_empty() { fail :withdrawn_document }
  pages
}

spec fn Bundle.is_standing(self, id: PageId) -> Bool {
  @pages.get(id) is some(page) and not page.is_withdrawn
}

spec fn Bundle.is_uncirculated(self, document: DocumentId) -> Bool {
  every id, page in @pages { page.document != document or @pagination.frozen[id] is none }
}

spec fn Bundle.comes_before(self, a: PageId, b: PageId) -> Bool {
  0 <= @pagination.position(a) < @pagination.position(b)
}

fn Bundle.check_standing(self, page: PageId) fails Problem {
  if not 0 <= page < @pages.size { fail :unknown_page }
  if @pages[page].is_withdrawn { fail :withdrawn_page }
}

// Returns the label that each page has now, by page.
fn Bundle.labels(self) -> List<Label?> { @pagination.labels(@page_sections()) }

// Returns the tab that each document has now, by document.
fn Bundle.current_tabs(self) -> List<Tab?> {
  claim @are_current_tabs(result)

  leaves = @leaves()
  current = @tabs.current(leaves)
  proof tabs_by_page(self, leaves, current)
  current
}

fn Bundle.leaves(self) -> List<Leaf> {
  claim @are_leaves(result)
  claim @tabs.suit(result) by { leaves_suit_the_tabs(self, result) }

  sections = @page_sections()
  @pagination.order.map(id => Leaf {
    document: @pages[id].document,
    section: sections[id],
    is_standing: not @pages[id].is_withdrawn,
  })
}

fn Bundle.page_sections(self) -> List<Section> {
  claim @pagination.suits(result)

  sections_by_page(@binders, @pages)
}

fn sections_by_page(binders: [Binder], pages: [Page]) -> List<Section> {
  proved require binders_are_counted(binders)
  proved require every page in pages { 0 <= page.filing.binder < binders.size }
  claim result.size == pages.size
  claim every id, page in pages { result[id] == section_of(binders, page.filing.binder) }

  var by_binder = List<Section>.filled(binders.size, no_section)
  for binder in binders { by_binder[binder.id] = binder.section }
  pages.map(page => by_binder[page.filing.binder])
}

// Freezes every label and tab, and returns the number of the new edition.
export fn Bundle.circulate(edit self) -> Edition {
  claim result == @latest_edition and result == old @latest_edition + 1
  claim every id, each in old @pages { @pages[id].filing_in(result) == each.current_filing() }
  claim every page in @pages { page.filing_in(result) == page.current_filing() }

  // The labels that are frozen are the ones that the set showed.
  claim every each in (old self).sheets() { @pagination.frozen[each.page] == some(each.label) }
  claim if (old self).sheets() returns shown { @sheets_in(result) == shown } by {
    if (old self).sheets() returns shown {
      sheet.same_sheets_are_the_same_set(@sheets_in(result), shown)
    }
  }

  claim @is_listed_as_last_edition()
  claim if @index() returns shown and @index_in(result) returns kept { kept == shown }
  claim not @has_uncirculated_changes()

  (sections, leaves) = (@page_sections(), @leaves())
  proof tabs_by_page(self, leaves, @tabs.current(leaves))
  @latest_edition += 1
  @pagination.freeze(sections)
  @tabs.freeze(leaves)
  for edit page in @pages { page.circulate(@latest_edition) }
  prove every id, was in old @pages {
    @pages[id] == Page { ..was, history: @pages[id].history }
      and @pages[id].is_listed_in(@latest_edition)
        == (was.is_listed_in(@latest_edition) or not was.is_withdrawn)
  }

  proof circulated_pages_are_listed(old self, @latest_edition)
  prove ids_are_known(@pages, @titles.size, @binders.size, @latest_edition)

  proof circulating_keeps_the_sections(old self, @pages, @pagination, @tabs)

  // The new edition lists every page that the index has, with today's titles and binders.
  prove every id, page in @pages {
    @pagination.order.has(id) == page.is_listed_in(@latest_edition)
  }

  prove every id, page in @pages {
    @past_binders.value_in(id, @latest_edition) is none
      and @past_titles.value_in(page.document, @latest_edition) is none
  }

  @latest_edition
}

// Returns the number of the last edition that was circulated, or 0 before the first.
export fn Bundle.edition(self) -> Edition { @latest_edition }

// Returns whether the sheets or the index differ from the last edition's.
export fn Bundle.has_uncirculated_changes(self) -> Bool {
  claim if @latest_edition == 0 and @sheets() returns current { result == not current.is_empty() }
  claim if @sheets() returns current
      and @index() returns index
      and @index_in(@latest_edition) returns last {
    result == (current != @sheets_in(@latest_edition) or index != last)
  } by {
    if not result and @sheets() returns current {
      sheet.same_sheets_are_the_same_set(current, @sheets_in(@latest_edition))
    }
  }

  if @pages.any(page => page.current_filing() != page.filing_in(@latest_edition)) { return true }

  // Before the first edition, there's now nothing to list.
  prove if @latest_edition == 0 {
    every page in @pages { page.history.is_empty() and page.is_withdrawn }
  }

  not @is_listed_as_last_edition() and @index() != entries_of(@listings_in(@latest_edition))
}

// Returns the current set. Labels and tabs that haven't been circulated may still change.
export fn Bundle.sheets(self) -> List<Sheet> {
  claim sheet.are_in_label_order(result)
  claim every each in result { @labels()[each.page] == some(each.label) }
  claim @lists(result, page => page.current_filing())
  claim every each in result { each.tab == @current_tabs()[each.document] }
  claim sheet.are_in_tab_order(result) by { tabs_are_in_order(self, result, @current_tabs()) }

  // A label is in its binder's section, and there's a tab just if there's a section.
  claim every each in result {
    each.label.section == section_of(@binders, each.binder)
      and (each.tab is none) == (each.label.section == no_section)
      and if each.tab is some(tab) { tab.section == each.label.section }
  }

  // A circulated document shows its own tab, and no other document shows that tab.
  claim every each in result {
    every document, frozen in @tabs.frozen {
      frozen is none or (frozen == each.tab) == (document == each.document)
    }
  }

  // A circulated page shows its own label, and no other page shows that label.
  claim every each in result {
    every id, frozen in @pagination.frozen {
      frozen is none or (frozen == some(each.label)) == (id == each.page)
    }
  }

  @set_of(@labels(), @current_tabs(), page => page.current_filing())
}

// Returns a set as it was circulated.
export fn Bundle.sheets_in(self, edition: Edition) -> List<Sheet> fails Problem {
  claim succeeds == (1 <= edition <= @latest_edition)
  claim if succeeds { sheet.are_in_label_order(result) }
  claim if succeeds {
    every each in result { @pagination.frozen[each.page] == some(each.label) }
  }

  claim if succeeds { @lists(result, page => page.filing_in(edition)) }
  claim if succeeds {
    every each in result { each.tab == @tabs.frozen[each.document] }
  }

  if not 1 <= edition <= @latest_edition { fail :unknown_edition }

  @set_of(@pagination.frozen, @tabs.frozen, page => page.filing_in(edition))
}

// The set has every page that's filed and no other, each with its own document, binder and image.
spec fn Bundle.lists(self, set: [Sheet], filing_of: fn(Page) -> Filing?) -> Bool {
  (every id, page in @pages { filing_of(page) is none or set.any(each => each.page == id) })
    and every each in set { @is_sheet_of_its_page(each, filing_of) }
}

spec fn Bundle.is_sheet_of_its_page(self, each: Sheet, filing_of: fn(Page) -> Filing?) -> Bool {
  @pages.get(each.page) is some(page)
    and filing_of(page) is some(filing)
    and (each.document, each.binder, each.image) == (page.document, filing.binder, filing.image)
}

fn Bundle.set_of(
  self,
  labels: [Label?],
  tabs: [Tab?],
  filing_of: pure fn(Page) -> Filing?,
) -> List<Sheet> {
  proved require pagination.sort_in_order(labels, @pagination.order)
  proved require every id, page in @pages { filing_of(page) is none or @pagination.order.has(id) }
  proved require labels.size == @pages.size and tabs.size == @titles.size
  proved require every id, page in @pages { filing_of(page) is none or labels[id] is not none }
  claim sheet.are_in_label_order(result) and @lists(result, filing_of)
  claim every each in result {
    0 <= each.page < labels.size and labels[each.page] == some(each.label)
  }

  claim every each in result { tabs.get(each.document) == some(each.tab) }
  claim every i in 0..result.size {
    every j in i + 1..result.size { @comes_before(result[i].page, result[j].page) }
  }

  order = @pagination.order
  var sheets = List<Sheet>()
  for at, id in order {
    invariant every done in sheets { 0 <= @pagination.position(done.page) < at }
    invariant every done in sheets {
      every later in at..order.size {
        if labels.get(order[later]) is some(some(next)) { done.label.is_before(next) }
      }
    }

    page = @pages[id]
    Filing { binder, image } = filing_of(page) else continue
    label = labels[id] else never
    sheets.push(Sheet {
      label,
      page: id,
      document: page.document,
      image,
      binder,
      tab: tabs[page.document],
    })
  }

  sheets
}

// Returns a label as it's printed, such as "212A" or "B/212A".
export fn label_text(label: Label) -> Text {
  claim result == label.printed()

  "{label}"
}
