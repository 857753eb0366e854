# Notes

## Open questions
There are none.

## Rules that must always hold
1. Once it has been circulated, a page's label or a document's tab never changes. Even after a withdrawal, no other page gets that label, and no other document in the section gets that tab.
2. In every set, labels sort in reading order across all sections, and so do the tabs within each section. There is always room for another page between two others.
3. If I look up my set's mark and follow the instructions, however old the set is, I end up with exactly the current sheets and index, or else I'm refused.
4. My citation always points at the pages that I cited, and tells me if one was replaced or withdrawn. If it's of an edition, it reads exactly as if I'd entered it just after that edition went out.
5. A change that is refused changes nothing.
6. A bundle that is saved and loaded again is the same bundle, and a damaged save is refused.
7. Once an edition is circulated, its mark and its index never change, through later edits, saving and loading, or later versions of the library.
8. A change never alters a label or a tab in a section that it doesn't touch. Renaming a binder alters none at all, and no citation.
9. No two binders on the shelf have the same name.
10. In a document that's in one binder, a new version gets the same labels whether I withdrew a page first or the version drops it.

## Other rules
**Binders and names**
- A new binder goes behind the others of its section, and a split leaves both halves in it.
- Binders have no size limit, and can't be reordered or removed.
- A document may run across binders, and then has an index entry in each. Nothing can be put at the end of a binder that ends in the middle of one.
- Names clash, in any section, if they differ only by the kind or amount of space, by invisible characters, by how an accent was typed, or by Unicode's compatibility forms. Capitals count as a difference, and so does a like letter from another alphabet.
- The blank Braille cell, U+2800, counts as a space for whether a name or a title is blank and whether names clash, but isn't trimmed.

**Pages and documents**
- Labels, tabs and sections use every letter, including I and O. A label or a tab may be typed with leading zeros.
- A page that's added after circulation is renumbered freely too, until the next edition.
- A withdrawn page leaves no slip sheet. It is taken out, and the index shows its label as withdrawn. A document that comes back is a new one, with new labels.
- A page that's withdrawn before it's ever circulated has no label and no tab, and isn't in the index. A citation of it says so. A document with only such pages gives up its tab.
- A new version of a document keeps only the labels of the pages that the caller says it replaces, and those have to stay in their order. Its other pages go just before the next page that's kept, or else at its end.
- A document that's put before or after another goes in the binder of that one's first or last page. A withdrawn document can't be used as a place.
- A document can be moved even to another section. When it's moved after another, its own pages don't count as lying between that one and the withdrawn pages that follow. One that's moved after itself doesn't pass any.
- A new document's tab goes by where its pages are, among withdrawn documents too.

**Editions and updates**
- Every `circulate` makes a new edition, even if nothing has changed.
- A mark's number has to be typed as it's printed. With a leading zero, or as 0, it's `unknown_mark`, as is one that was mistyped or came from another copy. Only text that hasn't a mark's form is `bad_mark`.
- Instructions don't mention a binder that's in neither edition's index.

**Citations**
- A citation may run across documents, but in a section each run of pages in its text stays within one.
- A citation doesn't take in pages that are inserted later, so "6–9" may become "6–7, 8–9". If one of its documents is moved, it may become "8–9, 1–2".
- A cited page counts as replaced while its image isn't the one that was cited. To accept the new one, cite it again.
- A citation of an edition is checked for its edition first, then for its first and last pages, and then for their order. An end that the edition's index lists as withdrawn is `not_in_edition`, and an id that no page ever had is `unknown_page`.
