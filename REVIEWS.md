# Reviews

## 2027-01-07, after `rename_binder` (at 9d3ceaf)
I found one bug, which gives awkward labels but loses nothing. It isn't in renaming.

### Bug: a new version's pages at the end of a section don't get plain numbers, if the document's last page was withdrawn first
**Input.** Add a binder Pleadings in section A, with one document, Claim, of three pages. Circulate. Withdraw A/3. Call `replace_document` on Claim with a version that keeps A/1 and A/2, and then has 120 new pages. Circulate.

**Right answer.** The new pages are A/4–A/123, and the index reads "A/1–A/2, A/3 (withdrawn), A/4–A/123". They are the last pages of their section, and README.md says that "pages at its end get plain numbers". NOTES.md says that a new version's last pages go "at its end". The library gives just this answer if the withdrawal is left out and the same version drops A/3. It also gives A/4–A/123 to a new document that's put after Claim.

**What it did.** The index reads "A/1–A/2Z94, A/3 (withdrawn)", and the sentence is "Insert the 120 pages A/2A–A/2Z94 (tab 1) after A/2 in Pleadings." Those labels are now frozen, and they are the kind that the ticket for sections says nobody can read out at a hearing. It's the same if the withdrawal is circulated first, or if the version keeps no page. `insert_pages` after A/2 gives them too, so Claim can't get plain numbers by that call either.

### For the owner to decide
Each of these is as README.md or NOTES.md allows, but could hurt a user.
1. **Should the holder of an emptied binder hear that it was renamed?** Exhibits (section C) has Contract, and Supplement (section D) has Invoice. Circulate, withdraw Contract, and circulate again, so that holders have an empty Exhibits, which is still in their index. Rename it to Authorities, rename Supplement to Exhibits, add a page at the front of each, and circulate. The sentences from edition 2 are "Rename Supplement, which starts with page D/1, to Exhibits.", "Insert page C/2 (tab 2) at the front of Authorities.", "Insert page D/0A (tab 0A) at the front of Exhibits." and "Replace the index." The holder then has no Authorities and two binders called Exhibits, and could file D/0A in the wrong one.
2. **Should a document that's put after the last standing one go behind withdrawn ones too?** Claim is A/1–A/2, and Defence is A/3–A/4. Circulate, withdraw Defence, and add 120 pages `after` Claim. They are tab 1A, A/2A–A/2Z94, though no sheet follows them. `end_of` the binder is the way to plain numbers, and README.md doesn't say so.
3. **Should a tab be out of order in the index?** Claim is A/1, and Defence is A/2–A/3. Circulate, withdraw A/2, split at A/3, and add Reply at the end of the first binder. The index gives the tabs as 1, 2, 1A, 2.
4. **Should more names be refused?** "Afﬁdavits", with the ligature that comes from pasting out of a PDF, is accepted beside "Affidavits", and so is "Vol １", with a full-width digit, beside "Vol 1". A name may be just U+2800, the blank Braille cell. It may also have a line break in it, which then breaks every sentence about that binder.

I also saw two gaps that the owner has already accepted. A copy that's loaded from an older save gives out a label again, and only a mark shows it. `replace_page` accepts another page's image.

### What I tried
All of it was through the C++ class, in callers that aren't committed.
- 3,000 random histories, with sections, splits, renames, reused names, extreme image keys, and saving and loading. A separate clerk followed the sentences between every two editions, forward and back, and always ended with the right sheets in the right binders. Marks and indexes lasted, and every label and tab found its page or document.
- 400 histories on each of three earlier versions: before marks, before sections and before renaming. Today's version gave the same labels, indexes, citations and sentences, and the same marks where there were any, both afresh and from their saves. Those bundles then passed the clerk's check, with renames.
- Odd names, empty arguments, ids and editions at the limits of 64 bits, malformed labels, and a save joined to itself.
- 100,000 documents of one page in 2,000 binders. Adding them took 13 s in all, renaming every binder 1 s, and loading, the index or an update about 0.2 s each.
- 1,000 editions that each used the same gap and renamed the binder, which took 2 s.
- Four threads at a time reading one bundle and loading its save, 800 times over, with no growth in memory.
