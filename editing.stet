// The calls that change what's in a bundle. Each makes all its checks before it changes anything.

part of bundle

import unicode

// Where a document goes.
pub type Place = end_of(BinderId) | before(DocumentId) | after(DocumentId)

// A position in the reading order, and the binder that pages go in if they are put there.
data Gap { at: Size, binder: BinderId }

// Adds an empty binder after the others.
export fn Bundle.add_binder(edit self, name: [u8]) -> BinderId fails Problem {
  claim if fails { identical(self, old self) }

  binder = @new_binder(name)
  @binders.push(binder)
  binder.id
}

// Adds a document that has a page for each image.
export fn Bundle.add_document(edit self, title: [u8], images: [ImageId], place: Place) -> DocumentId
    fails Problem {
  claim if fails { identical(self, old self) }

  checked_title = read_name(title)
  if images.is_empty() { fail :no_pages }
  gap = @gap_at(place)

  document = @titles.size
  @titles.push(checked_title)
  @fill(gap, document, images)
  document
}

// Names come in as bytes, since text that isn't UTF-8 would stop the caller's process.
fn read_name(name: [u8]) -> Text fails Problem {
  text = unicode.trim(name.utf8() else fail :bad_name)
  if text.is_empty() { fail :bad_name }
  text
}

fn Bundle.new_binder(self, name: [u8]) -> Binder fails Problem {
  text = read_name(name)

  // Update instructions call a binder by its name.
  if @binders.any(binder => binder.name == text) { fail :duplicate_binder }
  Binder { id: @binders.size, name: text }
}

fn Bundle.fill(edit self, gap: Gap, document: DocumentId, images: [ImageId]) {
  @pagination.insert(gap.at, images.size)
  @pages.append(images.map(image => Page {
    document,
    filing: Filing { binder: gap.binder, image },
  }))
}

fn Bundle.page_at(self, at: Int) -> read Page { @pages[@pagination.order[at]] }

fn Bundle.position_of(self, page: PageId) -> Size {
  @pagination.order.find(page) else panic("a page that isn't withdrawn is in the order")
}

fn Bundle.gap_at(self, place: Place) -> Gap fails Problem {
  match place {
    :end_of(binder) => @gap_at_end_of(binder)
    :before(document) => @gap_before(@pages_of(document)[0])
    :after(document) => {
      pages = @pages_of(document)
      @gap_after(pages[pages.size - 1])
    }
  }
}

fn Bundle.gap_before(self, page: PageId) -> Gap {
  Gap { at: @position_of(page), binder: @pages[page].filing.binder }
}

fn Bundle.gap_after(self, page: PageId) -> Gap {
  Gap { at: @position_of(page) + 1, binder: @pages[page].filing.binder }
}

fn Bundle.gap_at_end_of(self, binder: BinderId) -> Gap fails Problem {
  rank = @binders.find_where(each => each.id == binder) else fail :unknown_binder
  later = Set.of(@binders[rank + 1..].map(each => each.id))

  var at = @pagination.order.size
  while at > 0 and later.has(@page_at(at - 1).filing.binder) { at -= 1 }
  Gap { at, binder }
}
