// Finds a page by its label, and a document by its tab.

part of bundle

// Returns the page that has a label such as "212A" or "B/212A" now, even if it has been withdrawn.
// The label may have spaces around it.
export fn Bundle.page_labelled(self, text: [u8]) -> PageId fails Problem {
  // A label that's typed as it's printed finds its own page, and no other.
  claim every id, each in @labels() {
    if each is some(shown) and text == shown.printed() { succeeds and result == id }
  }

  wanted = label.parse(trimmed(text)) else fail :bad_label

  // Most labels are frozen, and those can be searched without working out the rest.
  if @pagination.frozen.find(wanted) is some(page) { return page }
  @labels().find(wanted) else fail :unknown_page
}

// Returns the document that has a tab such as "1A" in a section now, even if it has been withdrawn.
// The tab may have spaces around it, but the section may not.
export fn Bundle.document_at_tab(self, letters: [u8], tab: [u8]) -> DocumentId fails Problem {
  // A tab that's typed as it's printed finds its own document, and no other.
  claim every document, each in @current_tabs() {
    if each is some(shown)
        and shown.section != no_section
        and letters == section.printed(shown.section)
        and tab == shown.printed_from(0) {
      succeeds and result == document
    }
  }

  wanted = label.parse_number(trimmed(tab), read_section(letters)) else fail :bad_tab

  if @tabs.frozen.find(wanted) is some(document) { return document }
  @current_tabs().find(wanted) else fail :unknown_tab
}

// Text that isn't UTF-8 is left as it is, since it will be refused anyway.
fn trimmed(text: [u8]) -> [u8] {
  claim if every byte in text { '!' <= byte <= '~' } { result == text }

  if text.utf8() is some(typed) { unicode.trim(typed).bytes } else { text }
}
