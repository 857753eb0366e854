// What holds of every bundle. Each call is proved to keep it, and `load` to accept nothing else.

part of bundle

// The pages that were circulated have labels, and the order has just those and the standing ones.
spec fn labels_are_where_due(pages: [Page], numbered: Pagination) -> Bool {
  pages.size == numbered.frozen.size and every id, page in pages {
    (numbered.frozen[id] is none) == page.history.is_empty()
      and numbered.order.has(id) == (numbered.frozen[id] is not none or not page.is_withdrawn)
  }
}

// Binders are counted from 0 as they are added, wherever they go.
spec fn binders_are_counted(binders: [Binder]) -> Bool {
  (every binder in binders { 0 <= binder.id < binders.size })
    and every id in 0..binders.size { binders.any(binder => binder.id == id) }
}

spec fn ids_are_known(pages: [Page], documents: Int, binders: Int, latest: Int) -> Bool {
  every page in pages {
    0 <= page.document < documents
      and 0 <= page.filing.binder < binders
      and every change in page.history {
        1 <= change.edition <= latest
          and if change.filing is some(filing) { 0 <= filing.binder < binders }
      }
  }
}

spec fn cited_pages_are_known(citations: [List<Cited>?], pages: Int) -> Bool {
  every citation in citations {
    if citation is some(cited) {
      every each in cited { 0 <= each.page < pages }
    }
  }
}
