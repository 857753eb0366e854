// Turns a bundle into bytes for the caller to keep, and back again.

part of bundle

import bytes { Bytes }
import crc

// A save is this, then a Saved, and then the CRC-32 of both.
const signature = "hearing bundle\n"
const checksum_size = 4

// The labels themselves are saved, so no later change to how they're chosen can alter them.
data Saved is Bytes {
  binders: List<Binder>,
  titles: List<Text>,
  pages: List<Page>,
  order: List<PageId>,
  frozen: List<Label?>,
  citations: List<List<Cited>?>,
  latest_edition: Size,
}

// Returns everything that the bundle knows. Store this after `circulate` and before you print,
// since a bundle that's loaded from an earlier save doesn't know that those labels are taken.
export fn Bundle.save(self) -> List<u8> { @saved().sealed() }

export fn Bundle.load(save: [u8]) -> Bundle fails Problem {
  end = save.size - checksum_size
  checksum = save.be32(end) else fail :bad_save
  if checksum != crc.crc32(0, save[..end]) { fail :bad_save }
  body = save[..end].strip_prefix(signature) else fail :bad_save

  saved = bytes.try_decode<Saved>(body) else fail :bad_save
  if not saved.has_known_ids() { fail :bad_save }

  Saved { binders, titles, pages, order, frozen, citations, latest_edition } = take saved
  restored = Pagination.restore(order, frozen) else fail :bad_save
  if not has_labels_where_due(pages, restored) { fail :bad_save }

  bundle = Bundle { binders, titles, pages, pagination: restored, citations, latest_edition }
  if not bundle.is_filed_in_order() { fail :bad_save }

  bundle
}

fn Bundle.saved(self) -> Saved {
  Saved {
    binders: @binders,
    titles: @titles,
    pages: @pages,
    order: @pagination.order,
    frozen: @pagination.frozen,
    citations: @citations,
    latest_edition: @latest_edition,
  }
}

fn Saved.sealed(self) -> List<u8> {
  var save = copy signature.bytes
  bytes.encode_to(self, edit save)
  save.put_be32(crc.crc32(0, save))
  save
}

fn Saved.has_known_ids(self) -> Bool {
  claim result
    == (binders_are_counted(@binders)
      and ids_are_known(@pages, @titles.size, @binders.size, @latest_edition)
      and cited_pages_are_known(@citations, @pages.size))

  @binders.all(binder => 0 <= binder.id < @binders.size)
    and (every id in 0..@binders.size { @binders.any(binder => binder.id == id) })
    and @pages.all(page => page.has_ids_within(@titles.size, @binders.size, @latest_edition))
    and @citations.all(cited => (cited else []).all(each => 0 <= each.page < @pages.size))
}

fn has_labels_where_due(pages: [Page], restored: Pagination) -> Bool {
  claim result == labels_are_where_due(pages, restored)

  if pages.size != restored.frozen.size { return false }

  positions = restored.positions()
  every id, page in pages {
    restored.is_frozen(id) == not page.history.is_empty()
      and (positions[id] is not none) == (restored.is_frozen(id) or not page.is_withdrawn)
  }
}

// The binders follow each other, and so do the documents.
fn Bundle.is_filed_in_order(self) -> Bool {
  order = @pagination.order
  var documents = order.filter(id => not @pages[id].is_withdrawn).map(id => @pages[id].document)
  documents.dedup()
  Set.of(documents).size == documents.size
    and order.map(id => @rank_of(@pages[id].filing.binder)).is_sorted()
}
