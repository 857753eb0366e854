# Reviews

## 2027-01-07, after `rename_binder` (at 9d3ceaf)
I found one bug, which gives awkward labels but loses nothing. It isn't in renaming.

### Bug: a new version's pages at the end of a section don't get plain numbers, if the document's last page was withdrawn first
**Input.** Add a binder Pleadings in section A, with one document, Claim, of three pages. Circulate. Withdraw A/3. Call `replace_document` on Claim with a version that keeps A/1 and A/2, and then has 120 new pages. Circulate.

**Right answer.** The new pages are A/4–A/123, and the index reads "A/1–A/2, A/3 (withdrawn), A/4–A/123". They are the last pages of their section, and README.md says that "pages at its end get plain numbers". NOTES.md says that a new version's last pages go "at its end". The library gives just this answer if the withdrawal is left out and the same version drops A/3. It also gives A/4–A/123 to a new document that's put after Claim.

**What it did.** The index reads "A/1–A/2Z94, A/3 (withdrawn)", and the sentence is "Insert the 120 pages A/2A–A/2Z94 (tab 1) after A/2 in Pleadings." Those labels are now frozen, and they are the kind that the ticket for sections says nobody can read out at a hearing. It's the same if the withdrawal is circulated first, or if the version keeps no page. `insert_pages` after A/2 gives them too, so Claim can't get plain numbers by that call either.

### For the owner to decide
Each of these is as README.md or NOTES.md allows, but could hurt a user.
1. **Should the holder of an emptied binder hear that it was renamed?** Exhibits (section C) has Contract, and Supplement (section D) has Invoice. Circulate, withdraw Contract, and circulate again, so that holders have an empty Exhibits, which is still in their index. Rename it to Authorities, rename Supplement to Exhibits, add a page at the front of each, and circulate. The sentences from edition 2 are "Rename Supplement, which starts with page D/1, to Exhibits.", "Insert page C/2 (tab 2) at the front of Authorities.", "Insert page D/0A (tab 0A) at the front of Exhibits." and "Replace the index." The holder then has no Authorities and two binders called Exhibits, and could file D/0A in the wrong one.
2. **Should a document that's put after the last standing one go behind withdrawn ones too?** Claim is A/1–A/2, and Defence is A/3–A/4. Circulate, withdraw Defence, and add 120 pages `after` Claim. They are tab 1A, A/2A–A/2Z94, though no sheet follows them. `end_of` the binder is the way to plain numbers, and README.md doesn't say so.
3. **Should a tab be out of order in the index?** Claim is A/1, and Defence is A/2–A/3. Circulate, withdraw A/2, split at A/3, and add Reply at the end of the first binder. The index gives the tabs as 1, 2, 1A, 2.
4. **Should more names be refused?** "Afﬁdavits", with the ligature that comes from pasting out of a PDF, is accepted beside "Affidavits", and so is "Vol １", with a full-width digit, beside "Vol 1". A name may be just U+2800, the blank Braille cell. It may also have a line break in it, which then breaks every sentence about that binder.

I also saw two gaps that the owner has already accepted. A copy that's loaded from an older save gives out a label again, and only a mark shows it. `replace_page` accepts another page's image.

### What I tried
All of it was through the C++ class, in callers that aren't committed.
- 3,000 random histories, with sections, splits, renames, reused names, extreme image keys, and saving and loading. A separate clerk followed the sentences between every two editions, forward and back, and always ended with the right sheets in the right binders. Marks and indexes lasted, and every label and tab found its page or document.
- 400 histories on each of three earlier versions: before marks, before sections and before renaming. Today's version gave the same labels, indexes, citations and sentences, and the same marks where there were any, both afresh and from their saves. Those bundles then passed the clerk's check, with renames.
- Odd names, empty arguments, ids and editions at the limits of 64 bits, malformed labels, and a save joined to itself.
- 100,000 documents of one page in 2,000 binders. Adding them took 13 s in all, renaming every binder 1 s, and loading, the index or an update about 0.2 s each.
- 1,000 editions that each used the same gap and renamed the binder, which took 2 s.
- Four threads at a time reading one bundle and loading its save, 800 times over, with no growth in memory.

## 2027-01-07, a second look (at 678e724)
I found no new bug. The code hasn't changed since the review above, so its bug and its four questions still stand.

### For the owner to decide
Each of these is as README.md or NOTES.md allows, but could hurt a user.
1. **Should a citation go by the edition that the lawyer was reading?** Claim is A/1–A/4. Circulate, give A/2 a new image, and withdraw A/3, without circulating again. Counsel, who holds the only edition there is, now cites A/1–A/4. The citation reads "A/1–A/2 (tab 1), A/4 (tab 1)", isn't provisional, and stays so after the next edition. It never says that A/2 isn't the page that counsel read, or that A/3 was cited and withdrawn. Entered before those two changes, it reads "A/1 (tab 1), A/2 (tab 1, replaced), A/3 (tab 1, withdrawn), A/4 (tab 1)". So whether a lawyer is warned depends on when the citation is typed in, and `cite` can't be given an edition.
2. **Should a new version stay spread over its document's binders?** Report is C/1–C/900, split into three binders of 300 pages. Circulate, and replace it with a version of 900 pages that keeps none. The sentences empty all three binders, and then say "Insert the 900 pages C/901–C/1800 (tab 1) at the front of Exhibits 3." More splits can spread it out, but only into new binders, and the first two stay on the shelf with no sheets.
3. **Should a split be possible to undo?** Claim is A/1–A/2, and Defence is A/3–A/4. Circulate, and split at A/3 by mistake. Moving Defence back, to the end of the first binder or after Claim, is refused as already circulated, though no label would change and the split hasn't gone out. Only an earlier save brings it back.
4. **Should a binder that has only withdrawn pages cost its section the plain numbers?** Claim is A/1–A/3 in Pleadings, split at A/3. Circulate, withdraw A/3, and add a Reply of 120 pages. It's A/2A–A/2Z94, whether it's put after Claim or at the end of Pleadings, though no sheet follows it. So `end_of`, the way out in question 2 of the review above, works only if it's given the emptied binder.

### What I tried
The review above followed the instructions, so I looked at what each change does, at the printed citations and index, and at the C++ program around the library. It was all through the C++ class, in callers that aren't committed, on an archive from README.md's own commands in a fresh clone.
- 6,000 random histories against a model of my own. After every change it checked each page's place, binder and image, the refusals, plain numbering before circulation, the index and the exact text of every citation. A draft that came and went left no trace, and documents of one page had tabs that matched their labels.
- 1,500 saves from each of the two earliest finished versions (e2a0146 and b5e772a), which the review above didn't try. All loaded with the same sheets, index and citations, and their marks lasted through a split, a new title, a rename and a new section.
- A save cut at every length, zeroed from every byte on, and with zeros or a line end added. All were refused.
- All 18,278 sections, typed in small letters, each with its label and tab looked up.
- Calls before `main` and at exit, after `fork`, on a stack of 32 KB, and from 6,000 short-lived threads, with no growth in memory. Valgrind found no leak or bad access in a shorter run. The library also links into a shared one, and the header compiles as C++20 and C++23.
- A bundle of 100,000 pages in which each of 10,000 documents was moved, given a new version and withdrawn, at under 2 ms a document for each. Citations cost by the page: with 2,000 of 1,000 pages each, listing them took 2.7 s and about 700 MB.
