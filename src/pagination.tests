fn Pagination.unlettered(self) -> List<Section> { List.filled(@frozen.size, section.no_section) }

fn Pagination.printed(self) -> Text {
  labels = @labels(@unlettered())
  @order.map(page => "{labels[page] else panic("every page in the order has a label")}").join(" ")
}

fn circulated(count: Size) -> Pagination {
  var pages = Pagination()
  pages.insert(List.filled(count, 0))
  pages.freeze(pages.unlettered())
  pages
}

test "before circulation, pages are renumbered freely" {
  var pages = Pagination()
  expect pages.printed() == ""
  pages.insert([0, 0, 0])
  pages.insert([1, 1])
  pages.discard(Set.of([0]))
  expect pages.order == [3, 4, 1, 2]
  expect pages.printed() == "1 2 3 4"
}

test "after circulation, new pages get inserted labels" {
  var pages = circulated(3)
  pages.insert([3])
  pages.insert([2, 2])
  pages.insert([0])
  expect pages.printed() == "0A 1 2 2A 2B 3 4"
}

test "inserted labels are renumbered until they too are circulated" {
  var pages = circulated(2)
  pages.insert([1])
  pages.insert([1])
  expect pages.printed() == "1 1A 1B 2"
  pages.freeze(pages.unlettered())
  pages.insert([1])
  pages.insert([3])
  expect pages.printed() == "1 1.1 1A 1A1 1B 2"
}

test "pages can go in several gaps at once" {
  var pages = circulated(3)
  pages.insert([0, 2, 2, 3])
  expect pages.order == [3, 0, 1, 4, 5, 2, 6]
  expect pages.printed() == "0A 1 2 2A 2B 3 4"
}

test "a circulated page can't be discarded, so its label stays taken" {
  var pages = circulated(2)
  pages.discard(Set.of([1]))
  pages.insert([2])
  expect pages.printed() == "1 2 3"
}
