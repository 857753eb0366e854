// What holds of every bundle. Each call is proved to keep it, and `load` to accept nothing else.

part of bundle

// The pages that were circulated have labels, and the order has just those and the standing ones.
spec fn labels_are_where_due(pages: [Page], numbered: Pagination) -> Bool {
  pages.size == numbered.frozen.size and every id, page in pages {
    (numbered.frozen[id] is none) == page.history.is_empty()
      and numbered.order.has(id) == (numbered.frozen[id] is not none or not page.is_withdrawn)
  }
}
