// Numbers the pages of a hearing bundle, for a C++ program that keeps the images and prints them.
// This file has the bundle, the rules that every call keeps, and what its parts all read from it.

part additions
part citations
part consistency
part editing
part editions
part index
part lookups
part marks
part names
part places
part saving
part updates

// These have only proofs and the terms that they use, so nothing in them runs.
part citation_proofs
part edition_proofs
part move_proofs
part section_proofs

// A panic would end the caller's process, so every index, sum and `never` has to be proved.
must only panic explicitly

import ./src/label { Label }
import ./src/page { BinderId, DocumentId, Edition, Filing, ImageId, Page }
import ./src/pagination { PageId, Pagination }
import ./src/past { Past }
import ./src/problem { Problem }
import ./src/section { Section, no_section }
import ./src/sheet { Sheet }
import ./src/tabs { Leaf, Tab, Tabs, tab_text }

pub data Binder { id: BinderId, name: Text, section: Section = no_section }

pub type Bundle {
  // In reading order.
  binders: List<Binder> = [],
  // By document.
  titles: List<Text> = [],
  // By page.
  pages: List<Page> = [],
  pagination: Pagination = Pagination(),
  tabs: Tabs = Tabs(),
  // By citation. One that was removed is none.
  citations: List<List<Cited>?> = [],
  latest_edition: Size = 0,
  // By document.
  past_titles: Past<Text> = Past {},
  // By page. These are for the index alone, since a page's own history has its sheet's binder.
  past_binders: Past<BinderId> = Past {},
  // By binder.
  past_names: Past<Text> = Past {},
}
  claim @pages.size == @pagination.frozen.size and @titles.size == @tabs.frozen.size
  claim labels_are_where_due(@pages, @pagination)
  claim binders_are_counted(@binders)
  claim names_differ(@binders)
  claim sections_follow_each_other(@binders)
  claim ids_are_known(@pages, @titles.size, @binders.size, @latest_edition)
  claim @past_titles.ends_by(@latest_edition) and @past_binders.ends_by(@latest_edition)
  claim @past_names.ends_by(@latest_edition)
  claim past.has_ids_within(@past_binders, @binders.size)
  claim cited_pages_are_known(@citations, @pages.size)
  claim binders_follow_each_other(@binders, @pages, @pagination)
  claim labels_are_in_their_sections(@binders, @pages, @pagination)
  claim documents_are_whole(@pages, @pagination)
  claim documents_are_in_one_section(@binders, @pages, @pagination)
  claim tabs_are_where_due(@pages, @pagination, @tabs)
  claim tabs_follow_each_other(@pages, @pagination, @tabs)
  claim every method { @carries_on_from(old self) }
  claim every method except [circulate] { @latest_edition == old @latest_edition }
  claim every method except [replace_page, replace_document] {
    page.keeps_images(old @pages, @pages)
  }
  claim every method except [withdraw_pages, withdraw_document, replace_document, withdraw] {
    page.keeps_standing(old @pages, @pages)
  }
  claim every method except [cite, cite_in, remove_citation] { @citations == old @citations }
  claim every method except [rename_binder] {
    every binder in old @binders { @binders.has(binder) }
  }
  // An older save may have such a name, but no call gives one.
  claim every method {
    every binder in @binders { not has_controls(binder.name) or (old @binders).has(binder) }
  }

export fn Bundle.new() -> Bundle { Bundle {} }

// Returns the binders in reading order.
export fn Bundle.list_binders(self) -> List<Binder> { @binders }

// Returns the name that each binder has now, by binder.
fn Bundle.names(self) -> List<Str> {
  claim result.size == @binders.size
  claim every id, name in result { name == name_of(@binders, id) }

  var names = List<Str>.filled(@binders.size, "")
  for binder in @binders { names[binder.id] = binder.name }
  names
}

// Returns the name that each binder had in an edition, by binder. One that was added later has its
// first name, which another may have had then.
fn Bundle.names_in(self, edition: Edition) -> List<Str> {
  claim result.size == @binders.size
  claim every id, name in result { name == @name_in(id, edition) }

  names = @names()
  List.filled_by(names.size, id => @past_names.value_in(id, edition) else names[id])
}

spec fn Bundle.name_in(self, binder: BinderId, edition: Edition) -> Str {
  @past_names.value_in(binder, edition) else name_of(@binders, binder)
}

// Returns the pages of a document that haven't been withdrawn, in reading order.
export fn Bundle.pages_of(self, document: DocumentId) -> List<PageId> fails Problem {
  claim succeeds == (0 <= document < @titles.size)
  claim if succeeds { @are_pages_of(result, document) }

  if not 0 <= document < @titles.size { fail :unknown_document }

  @standing_in(document)
}

// A page or a document is standing until it's withdrawn.
fn Bundle.standing_in(self, document: DocumentId) -> List<PageId> {
  claim @are_pages_of(result, document)

  @pagination.order.filter(id => @pages[id].document == document and not @pages[id].is_withdrawn)
}

// They are all of the document's standing pages, in reading order.
spec fn Bundle.are_pages_of(self, ids: [PageId], document: DocumentId) -> Bool {
  (every id in ids { @is_standing_in(id, document) })
    and (every id in 0..@pages.size { not @is_standing_in(id, document) or ids.has(id) })
    and every i in 0..ids.size {
      every j in i + 1..ids.size { @comes_before(ids[i], ids[j]) }
    }
}

spec fn Bundle.is_standing_in(self, id: PageId, document: DocumentId) -> Bool {
  @is_standing(id) and @pages[id].document == document
}

fn Bundle.standing_pages_of(self, document: DocumentId) -> List<PageId> fails Problem {
  pages = @pages_of(document)
  if pages.is_empty() { fail :withdrawn_document }
  pages
}

spec fn Bundle.is_standing(self, id: PageId) -> Bool {
  @pages.get(id) is some(page) and not page.is_withdrawn
}

spec fn Bundle.is_uncirculated(self, document: DocumentId) -> Bool {
  every id, page in @pages { page.document != document or @pagination.frozen[id] is none }
}

spec fn Bundle.comes_before(self, a: PageId, b: PageId) -> Bool {
  0 <= @pagination.position(a) < @pagination.position(b)
}

fn Bundle.check_standing(self, page: PageId) fails Problem {
  if not 0 <= page < @pages.size { fail :unknown_page }
  if @pages[page].is_withdrawn { fail :withdrawn_page }
}

// Returns the label that each page has now, by page.
fn Bundle.labels(self) -> List<Label?> { @pagination.labels(@page_sections()) }

// Returns the tab that each document has now, by document.
fn Bundle.current_tabs(self) -> List<Tab?> {
  claim @are_current_tabs(result)

  leaves = @leaves()
  current = @tabs.current(leaves)
  proof tabs_by_page(self, leaves, current)
  current
}

fn Bundle.leaves(self) -> List<Leaf> {
  claim @are_leaves(result)
  claim @tabs.suit(result) by { leaves_suit_the_tabs(self, result) }

  sections = @page_sections()
  @pagination.order.map(id => Leaf {
    document: @pages[id].document,
    section: sections[id],
    is_standing: not @pages[id].is_withdrawn,
  })
}

fn Bundle.page_sections(self) -> List<Section> {
  claim @pagination.suits(result)

  sections_by_page(@binders, @pages)
}

fn sections_by_page(binders: [Binder], pages: [Page]) -> List<Section> {
  proved require binders_are_counted(binders)
  proved require every page in pages { 0 <= page.filing.binder < binders.size }
  claim result.size == pages.size
  claim every id, page in pages { result[id] == section_of(binders, page.filing.binder) }

  var by_binder = List<Section>.filled(binders.size, no_section)
  for binder in binders { by_binder[binder.id] = binder.section }
  pages.map(page => by_binder[page.filing.binder])
}

// Returns a label as it's printed, such as "212A" or "B/212A".
export fn label_text(label: Label) -> Text {
  claim result == label.printed()

  "{label}"
}
