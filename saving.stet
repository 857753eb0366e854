// Turns a bundle into bytes for the caller to keep, and back again.

part of bundle

import bytes { Bytes }
import crc

// A save is this, then a Saved, and then the CRC-32 of both.
const signature = "hearing bundle\n"
const checksum_size = 4

// The labels themselves are saved, so no later change to how they're chosen can alter them.
data Saved is Bytes {
  binders: List<Binder>,
  titles: List<Text>,
  pages: List<Page>,
  order: List<PageId>,
  frozen: List<Label?>,
  citations: List<List<Cited>?>,
  latest_edition: Size,
  // Older saves lack these, so all of their editions are listed as the save has them.
  past_titles: Past<Text> = Past {},
  past_binders: Past<BinderId> = Past {},
  // By document. Older saves lack this, and none of their documents has a tab.
  frozen_tabs: List<Tab?> = [],
  // Older saves lack this, and none of their binders has been renamed.
  past_names: Past<Text> = Past {},
}

// Returns everything that the bundle knows. Store this after `circulate` and before you print,
// since a bundle that's loaded from an earlier save doesn't know that those labels are taken.
export fn Bundle.save(self) -> List<u8> {
  claim Bundle.load(result) == self

  @saved().sealed()
}

export fn Bundle.load(save: [u8]) -> Bundle fails Problem {
  claim every bundle: Bundle {
    if is_sealed(save) and holds(save, bundle) { succeeds and result == bundle }
  }

  claim if not is_sealed(save) { fails }
  claim never panics

  end = save.size - checksum_size
  checksum = save.be32(end) else fail :bad_save
  if checksum != crc.crc32(0, save[..end]) { fail :bad_save }
  body = save[..end].strip_prefix(signature) else fail :bad_save

  var saved = bytes.try_decode<Saved>(body) else fail :bad_save
  if saved.frozen_tabs.is_empty() { saved.frozen_tabs.grow_by(saved.titles.size, none) }
  if saved.frozen_tabs.size != saved.titles.size { fail :bad_save }
  if not has_counted_binders(saved.binders) { fail :bad_save }
  if not has_different_names(saved.binders) { fail :bad_save }
  if not saved.binders.map(binder => binder.section).is_sorted() { fail :bad_save }
  if not (saved.has_known_ids() and saved.cites_known_pages()) { fail :bad_save }

  Saved {
    binders,
    titles,
    pages,
    order,
    frozen,
    citations,
    latest_edition,
    past_titles,
    past_binders,
    frozen_tabs,
    past_names,
  } = take saved

  if not past_titles.ends_by(latest_edition) { fail :bad_save }
  if not past_binders.ends_by(latest_edition) { fail :bad_save }
  if not past_names.ends_by(latest_edition) { fail :bad_save }
  if not past.has_ids_within(past_binders, binders.size) { fail :bad_save }
  restored = Pagination.restore(order, frozen) else fail :bad_save
  if not has_labels_where_due(pages, restored) { fail :bad_save }
  if not has_binders_in_order(binders, pages, restored) { fail :bad_save }
  if not has_whole_documents(pages, restored) { fail :bad_save }

  sections = sections_by_page(binders, pages)
  if not has_labels_in_sections(restored.frozen, sections) { fail :bad_save }
  if not has_documents_in_one_section(pages, restored, sections) { fail :bad_save }

  tabs = Tabs.restore(frozen_tabs) else fail :bad_save
  if not has_tabs_where_due(pages, restored, tabs) { fail :bad_save }
  if not has_tabs_in_order(pages, restored, tabs) { fail :bad_save }

  Bundle {
    binders,
    titles,
    pages,
    pagination: restored,
    tabs,
    citations,
    latest_edition,
    past_titles,
    past_binders,
    past_names,
  }
}

// It ends with the checksum of all that comes before.
spec fn is_sealed(save: [u8]) -> Bool {
  end = save.size - checksum_size
  end >= 0 and big_endian(save[end..]) == crc.crc32_of(0, save[..end])
}

// What's before the checksum is the signature, and then this bundle.
spec fn holds(save: [u8], bundle: Bundle) -> Bool {
  end = save.size - checksum_size
  signature.size <= end
    and save[..signature.size] == signature.bytes
    and bytes.spells(save[signature.size..end], bundle.saved())
}

fn Bundle.saved(self) -> Saved {
  Saved {
    binders: @binders,
    titles: @titles,
    pages: @pages,
    order: @pagination.order,
    frozen: @pagination.frozen,
    citations: @citations,
    latest_edition: @latest_edition,
    past_titles: @past_titles,
    past_binders: @past_binders,
    frozen_tabs: @tabs.frozen,
    past_names: @past_names,
  }
}

fn Saved.sealed(self) -> List<u8> {
  var save = copy signature.bytes
  bytes.encode_to(self, edit save)
  save.put_be32(crc.crc32(0, save))
  save
}

fn has_counted_binders(binders: [Binder]) -> Bool {
  claim result == binders_are_counted(binders)

  every i, binder in binders {
    0 <= binder.id < binders.size
      and binders.any(other => other.id == i)
      and every j in 0..i { binders[j].id != binder.id }
  }
}

// Earlier versions accepted names that only look alike, so this lets those through.
fn has_different_names(binders: [Binder]) -> Bool {
  claim result == names_differ(binders)

  every i, binder in binders {
    every j in 0..i { binders[j].name != binder.name }
  }
}

fn Saved.has_known_ids(self) -> Bool {
  claim result == ids_are_known(@pages, @titles.size, @binders.size, @latest_edition)

  @pages.all(page => page.has_ids_within(@titles.size, @binders.size, @latest_edition))
}

fn Saved.cites_known_pages(self) -> Bool {
  claim result == cited_pages_are_known(@citations, @pages.size)

  @citations.all(citation => {
    cited = citation else return true
    cited.all(each => 0 <= each.page < @pages.size)
  })
}

fn has_labels_where_due(pages: [Page], restored: Pagination) -> Bool {
  claim result == labels_are_where_due(pages, restored)

  if pages.size != restored.frozen.size { return false }

  positions = restored.positions()
  every id, page in pages {
    restored.is_frozen(id) == not page.history.is_empty()
      and (positions[id] is not none) == (restored.is_frozen(id) or not page.is_withdrawn)
  }
}

fn has_labels_in_sections(labels: [Label?], sections: [Section]) -> Bool {
  proved require labels.size == sections.size
  claim result == pagination.are_in_sections(labels, sections)

  every id, each in labels { each is none or each?.section == sections[id] }
}

fn has_documents_in_one_section(pages: [Page], restored: Pagination, sections: [Section]) -> Bool {
  proved require pages.size == restored.frozen.size and sections.size == pages.size
  claim result == every a in restored.order {
    every b in restored.order {
      pages[a].document != pages[b].document or sections[a] == sections[b]
    }
  }

  var by_document = Map<DocumentId, Section>()
  for at, id in restored.order {
    invariant every done in restored.order[..at] {
      by_document.get(pages[done].document) == sections[done]
    }

    invariant every document, _ in by_document {
      restored.order[..at].any(done => pages[done].document == document)
    }

    if by_document.get_or_insert(pages[id].document, sections[id]) != sections[id] { return false }
  }

  true
}

fn has_tabs_where_due(pages: [Page], restored: Pagination, tabs: Tabs) -> Bool {
  proved require pages.size == restored.frozen.size
  proved require every page in pages { 0 <= page.document < tabs.frozen.size }
  claim result == tabs_are_where_due(pages, restored, tabs)

  var is_due = List.filled(tabs.frozen.size, false)
  for id, page in pages {
    invariant is_due.size == tabs.frozen.size and every document, due in is_due {
      due == any done in 0..id {
        pages[done].document == document
          and restored.frozen[done] is some(given)
          and given.section != no_section
      }
    }

    given = restored.frozen[id] else continue
    if given.section == no_section { continue }
    if tabs.frozen[page.document]?.section != given.section { return false }
    is_due[page.document] = true
  }

  every document, tab in tabs.frozen { tab is none or is_due[document] }
}

fn has_tabs_in_order(pages: [Page], restored: Pagination, tabs: Tabs) -> Bool {
  proved require pages.size == restored.frozen.size
  proved require every page in pages { 0 <= page.document < tabs.frozen.size }
  claim result == tabs_follow_each_other(pages, restored, tabs)

  var previous: Tab? = none
  for at, id in restored.order {
    invariant previous is none or any a, page in pages {
      0 <= restored.position(a) < at
        and not page.is_withdrawn
        and tabs.frozen[page.document] == previous
    }

    invariant every a, page in pages {
      if 0 <= restored.position(a) < at
          and not page.is_withdrawn
          and tabs.frozen[page.document] is some(tab) {
        previous is some(last) and not last.is_before(tab)
      }
    }

    invariant tabs_follow_each_other_before(pages, restored, tabs, at)

    if pages[id].is_withdrawn { continue }
    tab = tabs.frozen[pages[id].document] else continue
    if previous is some(last) and tab.is_before(last) { return false }
    previous = tab
  }

  true
}

fn has_binders_in_order(binders: [Binder], pages: [Page], restored: Pagination) -> Bool {
  proved require pages.size == restored.frozen.size
  claim result == binders_follow_each_other(binders, pages, restored)

  ranks = restored.order.map(id => {
    binders.find_where(binder => binder.id == pages[id].filing.binder) else -1
  })

  prove every id, page in pages {
    at = restored.position(id)
    at < 0 or ranks[at] == rank(binders, page.filing.binder)
  }

  prove every at, id in restored.order { restored.position(id) == at }
  ranks.is_sorted()
}

fn has_whole_documents(pages: [Page], restored: Pagination) -> Bool {
  proved require pages.size == restored.frozen.size
  claim result == documents_are_whole(pages, restored)

  // `previous` is the last standing page, unless another document's page has come since.
  var begun = Set<DocumentId>(), previous: PageId? = none
  for at, id in restored.order {
    invariant if previous is some(last) {
      0 <= last < pages.size
        and 0 <= restored.position(last) < at
        and not pages[last].is_withdrawn
        and every b, other in pages {
          not restored.position(last) < restored.position(b) < at
            or other.document == pages[last].document
        }
    }

    invariant every a, first in pages {
      if 0 <= restored.position(a) < at and not first.is_withdrawn {
        begun.has(first.document)
          and if previous is some(last) {
            restored.position(a) <= restored.position(last)
          } else {
            any b, other in pages {
              restored.position(a) < restored.position(b) < at and other.document != first.document
            }
          }
      }
    }

    invariant every document: DocumentId {
      not begun.has(document) or any a, first in pages {
        0 <= restored.position(a) < at and not first.is_withdrawn and first.document == document
      }
    }

    invariant documents_are_whole_before(pages, restored, at)

    page = pages[id]
    if previous is some(last) and pages[last].document != page.document { previous = none }
    if page.is_withdrawn { continue }
    if previous is none and begun.has(page.document) { return false }
    begun.add(page.document)
    previous = id
  }

  true
}

// Bytes that differ from a save in one place are never loaded.
pub proof fn a_changed_byte_is_noticed(bundle: Bundle, damaged: [u8], at: Int, byte: u8) {
  require 0 <= at < damaged.size, byte != damaged[at]
  claim if bundle.save() == damaged.with_item_at(at, byte) { Bundle.load(damaged) fails :bad_save }

  if at < damaged.size - checksum_size {
    crc.crc32_shows_change(0, damaged[..damaged.size - checksum_size], at, byte)
  }
}
