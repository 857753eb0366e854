// Proves that moving one block of the order moves a document, all of it and nothing else.

part of bundle

proof fn fill_one_block(bundle: Bundle, document: DocumentId, pages: [PageId]) {
  require pages.size > 0, bundle.are_pages_of(pages, document)
  require bundle.is_uncirculated(document)

  spec start = bundle.pagination.position(pages[0])

  claim start + pages.size <= bundle.pagination.order.size
  claim every offset, page in pages { bundle.pagination.position(page) == start + offset }
  claim every id in 0..bundle.pages.size {
    bundle.is_standing_in(id, document)
      == (start <= bundle.pagination.position(id) < start + pages.size)
  }

  // Each page is straight behind the one before it.
  prove every offset, page in pages { bundle.pagination.position(page) == start + offset } by {
    lie_side_by_side(bundle, document, pages, offset)
  }

  lie_side_by_side(bundle, document, pages, pages.size - 1)
}

proof fn lie_side_by_side(bundle: Bundle, document: DocumentId, pages: [PageId], offset: Int) {
  require 0 <= offset < pages.size, bundle.are_pages_of(pages, document)
  require bundle.is_uncirculated(document)
  decreases offset
  claim bundle.pagination.position(pages[offset]) == bundle.pagination.position(pages[0]) + offset

  if offset == 0 { return }

  lie_side_by_side(bundle, document, pages, offset - 1)
  next = bundle.pagination.order[bundle.pagination.position(pages[offset - 1]) + 1]
  prove bundle.is_standing_in(next, document)
}
