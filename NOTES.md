# Notes

## Open questions
- **Should a binder's name be refused for a mark that changes the direction of text, such as U+202E?** The ticket says "any kind of line break or control character". That's taken as Unicode's control characters (Cc), U+2028 and U+2029. Direction marks are still accepted and count as invisible, since Arabic and Hebrew names use some of them. But an override can make the rest of a sentence print backward.

## Rules that must always hold
1. Once a page has been circulated, its label never changes.
2. A circulated label is never given to another page, even after its own page is withdrawn.
3. In every set, labels sort in reading order across all sections, and so do the tabs within each section. There is always room for another page between two others.
4. If I look up my set's mark and follow the instructions, however old the set is, I end up with exactly the current sheets and index, or else I'm refused.
5. My citation always points at the pages that I cited, and tells me if one was replaced or withdrawn.
6. A change that is refused changes nothing.
7. A bundle that is saved and loaded again is the same bundle, and a damaged save is refused.
8. Once an edition is circulated, its mark and its index never change, through later edits, saving and loading, or later versions of the library.
9. Once a document is circulated, its tab never changes, and no other document in its section ever gets that tab.
10. A change never alters a label or a tab in a section that it doesn't touch.
11. Renaming a binder never changes a label, a tab or a citation.
12. No two binders on the shelf have the same name.
13. A citation of an edition reads exactly as if I'd entered it just after that edition went out.
14. In a document that's in one binder, a new version gets the same labels whether I withdrew a page first or the version drops it.

## Other rules
- A binder may have a section of one to three letters, which never changes. Binders with no section stand first, and then the sections in alphabetical order. A new binder goes behind the others of its section, and a split leaves both halves in it.
- A section isn't trimmed, so an empty one, or one with a space, is refused.
- Each section has its own sequence of labels, such as A/212, through all its binders. Pages with no section have theirs, with no slash. So a label alone finds a page.
- Every document in a section has a tab, which is given as a label is to a page. It keeps it even after it's withdrawn, unless it was never circulated. Documents with no section have none.
- A new document's tab goes by where its pages are, among withdrawn documents too. If it lands between the withdrawn and the remaining pages of another, it goes by the remaining ones, so the index may show a withdrawn page's tab out of order. A set never does.
- In a section, a run of pages in a citation, or a step in instructions, stays within one document and gives its tab. An index entry's text for its pages doesn't.
- Labels, tabs and sections use every letter, including I and O.
- A withdrawn page leaves no slip sheet. It is taken out, and the index shows its label as withdrawn.
- A circulated document can't be moved. Withdraw it and add it again. Any other can be, even to another section.
- A page that's added after circulation is renumbered freely too, until the next edition.
- Every `circulate` makes a new edition, even if nothing has changed.
- A withdrawal is final. A document that comes back is a new one, with new labels.
- A page that's withdrawn before it's ever circulated has no label and no tab, even if its document has one, and isn't in the index. A citation of it says so.
- A new version of a document keeps only the labels of the pages that the caller says it replaces, and those have to stay in their order. Its other pages go just before the next page that's kept, or else at its end.
- A document that's put before or after another goes in the binder of that one's first or last page. A withdrawn document can't be used as a place.
- When a document is moved after another, its own pages don't count as lying between that one and the withdrawn pages that follow. One that's moved after itself doesn't pass any.
- A document may run across binders, and then has an index entry in each. Nothing can be put at the end of a binder that ends in the middle of one.
- Binders have no size limit, and can't be reordered or removed. One that's in neither edition's index isn't mentioned in instructions.
- A binder can be renamed at any time, and its old name is free at once. The name that it already has is always accepted, even one that only an earlier version of the library allowed.
- An edition keeps the names that it went out with. A new name for a binder that's in the index has to be circulated, as a new title does, and the index is then replaced.
- The steps in instructions call each binder by its name in the later of the two editions. A binder that's in the earlier one's index, under another name, is renamed before the steps, or after them when going back. It's said to be empty, or to start with a page, as it was in the earlier one.
- Names and titles are trimmed, and have to have something visible in them. The blank Braille cell, U+2800, counts as a space for that and for whether names clash, but isn't trimmed.
- A binder's name, when it's added or renamed, has to differ from the others, in every section, by more than the kind or amount of space, invisible characters, how an accent was typed, or Unicode's compatibility forms. So "Vol ²" clashes with "Vol 2". Capitals count as a difference, and so does a like letter from another alphabet.
- A citation may run across documents. It doesn't take in pages that are inserted later, so "6–9" may become "6–7, 8–9". If one of its documents is moved, it may become "8–9, 1–2".
- A citation of an edition is checked for its edition first, then for its first and last pages, and then for their order. An end that the edition's index lists as withdrawn isn't one of its sheets.
- A cited page counts as replaced while its image isn't the one that was cited. To accept the new one, cite it again.
- A label or a tab may be typed with small letters or leading zeros, and with any kind of space around it, as a mark may.
- A mark's number has to be typed as it's printed. With a leading zero, or as 0, it's refused as a mark that the bundle doesn't have.
