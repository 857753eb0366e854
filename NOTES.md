# Notes

## Open questions
SPEC.md is silent on these. Each says what the library does until the owner decides otherwise.

- **Does numbering restart in each binder?** No. One sequence runs through all the binders, so a label alone finds a page.
- **Do documents have tab numbers?** No. Only pages are labelled, and the index finds a document by its pages.
- **Does a withdrawn page leave a slip sheet?** No. It is taken out, and the index shows its label as withdrawn.
- **May a circulated document be moved?** No, since its labels would have to change or fall out of order. Withdraw it and add it again.

## Rules that must always hold
1. Once a page has been circulated, its label never changes.
2. A circulated label is never given to another page, even after its own page is withdrawn.
3. Labels sort in reading order, and there is always room for another page between two others.
4. If I follow the update instructions for my set, however old it is, I end up with exactly the current set.
5. My citation always points at the pages that I cited, and tells me if one was replaced or withdrawn.
6. A change that is refused changes nothing.
7. A bundle that is saved and loaded again is the same bundle, and a damaged save is refused.
