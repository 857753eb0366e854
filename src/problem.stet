// Why a call was refused. A call that's refused changes nothing.

pub table Problem      | message: Str {
  bad_name             | "a name or title has to be UTF-8, and can't be blank, and a name can't have a line break or a control character"
  bad_label            | "that isn't a page label"
  bad_save             | "that isn't a saved bundle, or it has been damaged"
  duplicate_binder     | "another binder already has that name"
  unknown_binder       | "there is no such binder"
  unknown_document     | "there is no such document"
  unknown_page         | "there is no such page"
  unknown_citation     | "there is no such citation"
  unknown_edition      | "no such edition has been circulated"
  no_pages             | "there has to be at least one page"
  withdrawn_document   | "that document has been withdrawn"
  withdrawn_page       | "that page has been withdrawn"
  not_in_document      | "that page belongs to another document"
  out_of_order         | "the pages have to be in reading order"
  already_circulated   | "a document that has been circulated can't be moved"
  inside_document      | "that binder ends in the middle of a document"
  uncirculated_changes | "there are changes that have to be circulated first"
  bad_mark             | "that isn't an edition's mark"
  unknown_mark         | "no edition has that mark, so it was mistyped or the set came from another copy"
  bad_section          | "a section has to be one to three letters from A to Z"
  bad_tab              | "that isn't a tab"
  unknown_tab          | "no document in that section has that tab"
  not_in_edition       | "that page isn't one of that edition's sheets"
}

export fn Problem.explanation(self) -> Str { @message }
