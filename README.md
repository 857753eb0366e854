# Hearing bundle page numbers
This library, which a C++ program calls, numbers the pages of a hearing bundle: the binders of documents that everyone in an arbitration works from. Once lawyers have cited page 212, it has to stay page 212, even as documents are added, corrected and withdrawn.

Your program keeps the page images and prints them, and tells the library about each change. The library gives back the page numbers, the index, the current citations, and instructions that bring any earlier copy up to date.

- A **label** is what's printed as a page's number. Pages are renumbered freely until you circulate them. After that their labels are frozen, and a late page between 212 and 213 is 212A.
- Each time that you **circulate** the bundle, it becomes a new **edition**, and a **set** is one printed copy of it. A set has an index, and a **sheet** for each page that hasn't been withdrawn.
- A **mark**, such as 2-9F04C1AB, is printed on a set to say which edition it is.
- Binders may be in lettered **sections**. Each section has its own labels, such as A/212, and a numbered **tab** for each document.

## Try it
This program circulates a bundle, adds two late documents, and prints what the holder of the first edition has to do. Save it as example.cpp in this folder.

```cpp
#include <iostream>
#include "hearing_bundle.hpp"

int main() {
  hearing::Bundle bundle;
  auto pleadings = bundle.add_binder("Pleadings", "A");

  // The numbers are your own keys for the page images.
  auto claim = bundle.add_document("Claim", {101, 102}, hearing::end_of(pleadings));
  bundle.add_document("Defence", {103, 104}, hearing::end_of(pleadings));

  // After each circulate(), store bundle.save(), and then print the sets with their mark.
  std::string mark = bundle.mark_of(bundle.circulate());

  bundle.add_document("Particulars", {105}, hearing::after(claim));
  bundle.add_document("Reply", {106, 107}, hearing::end_of(pleadings));
  bundle.circulate();
  for (auto &entry : bundle.index()) std::cout << entry.title << ": " << entry.pages << "\n";

  // Whoever holds a set gives its mark. This throws if the set came from another copy.
  auto held = bundle.edition_marked(mark);
  for (auto &sentence : bundle.instructions_from(held).sentences) std::cout << sentence << "\n";
}
```

Run these commands in this folder. You need `stet` and a C++17 compiler. The first command proves and tests the library as it builds it, which takes a few minutes.

```sh
stet release bundle.stet --lib c -o dist/c
c++ -std=c++17 -Ihosts/cpp -Idist/c example.cpp dist/c/libbundle.a -pthread -o dist/example
dist/example
```

The program prints this:

```text
Claim: A/1–A/2
Particulars: A/2A
Defence: A/3–A/4
Reply: A/5–A/6
Insert page A/2A (tab 1A) after A/2 in Pleadings.
Insert the 2 pages A/5–A/6 (tab 3) after A/4 in Pleadings.
Replace the index.
```

[demo.cpp](hosts/cpp/demo.cpp) also cites, replaces and withdraws pages, and is built in the same way.

## Before you rely on it
- **Keep one master copy, and store `save()` after `circulate()` and before you print.** A bundle that's loaded from an older save doesn't know about later editions, so it could give out their labels again.
- **Make sure that a replacement is the same page.** `replace_page` and `replace_document` accept any image, even one that another page has, so a wrong one puts an unrelated page under a circulated label.
- **Give a changed image a new key.** The library sees only the keys. If you use one again for another image, as you might after a crash, two sets that differ can have one mark.
- **Print the mark on every set,** and give a set the new mark once it has been updated.
- **Use `cite_in` for pages that were read from a circulated set.** `cite` goes by the master copy as it is now, so it doesn't tell of changes that were made before it was entered.
- **Print an edition with the `binder_name` in its index entries,** since `list_binders` has today's names.
- **Tell holders to put aside any binder that isn't in their index,** both before an update and after it. It's empty, and they won't hear if it's renamed, so another binder may come to have its name. Someone who missed editions may be told to rename an empty binder that they never had, and can skip that.
- **Compare `Label`s or `Tab`s, and not their text,** which would put 10 before 9.

## Limits
- A document that has been circulated can't be moved, so a split of its pages can't be undone, even before the split has gone out.
- A new version's pages behind the last one that it keeps all go in the binder where the document ended, even if it ran across several.
- Withdrawn pages can force labels such as A/4A, though no sheet follows. That happens if they are in a later binder of the section, or when the document before theirs grows.
- The index can show a withdrawn page's tab out of order, as in 2, 1A, 2. That happens when a document lands between another's withdrawn and remaining pages, since its tab has to sort among the sheets.
- A binder's name can make a sentence print backward. Direction marks are accepted, since Arabic and Hebrew names need some, and an override such as U+202E turns the rest of the sentence round.
- Running out of memory ends your process. So does passing a `Side`, a `Place`, a `Label` or a section's number that isn't one, or counting more than 2^56 editions, which takes a forged save, or that many pages in a span.
- `load` checks a save's checksum, and that it's consistent. The checksum could miss damage to several bytes about once in four billion times, and it doesn't catch forgery.

**Marks can't prevent every mix-up.**
- Two copies can still give one label to different pages, and a citation of it can be misread. You find out only when a mark is looked up, and a set that's refused has to be printed again.
- A copy that's behind knows nothing of later editions, so it will call its own last one up to date.
- Instructions that are asked for by an edition's number aren't checked against a mark.
- A mark says what was issued, and not what's in the binders now. It isn't a signature either.
- Two different editions with the same number have one mark by chance, about once in four billion times.

**Saves from earlier versions load, but may lack things.** Those versions can't load a save that this one wrote.
- A save from before there were marks lacks earlier titles, and the binders that earlier indexes gave for withdrawn pages. These are taken to have always been as they are in the save. So an early index may show a later title or binder, and two such saves may give one edition different marks. Give each set from that time a new index with its first mark, since its titles may be out of date.
- A save from before there were sections keeps its marks, and can have sections added, but its binders stay without one.
- A binder whose saved name has a line break or a control character keeps it, and its sentences print it, until you rename it.

## The calls
[hearing_bundle.hpp](hosts/cpp/hearing_bundle.hpp) has the class, and the comments in dist/c/bundle.h describe each call. One that's refused throws `hearing::Refused`, with one of the reasons in [problem.stet](src/problem.stet).

| To | Call |
|-|-|
| Arrange binders | `add_binder`, `split_binder`, `rename_binder`, `list_binders` |
| Change documents | `add_document`, `replace_document`, `withdraw_document`, `move_document`, `retitle` |
| Change pages | `insert_pages`, `replace_page`, `withdraw_pages` |
| Find pages and documents | `pages_of`, `page_labelled`, `document_at_tab`, `index` |
| Cite pages | `cite`, `cite_in`, `remove_citation`, `current_citations` |
| Issue an edition | `circulate`, `edition`, `mark_of`, `has_uncirculated_changes` |
| Print a set | `sheets`, `sheets_in`, `index`, `index_in` |
| Update a set | `edition_marked`, `instructions_from`, `instructions_between` |
| Keep a bundle between runs | `save`, `Bundle::load` |

**Labels** sort by section, and then from the left, numbers by value and letters by the alphabet, with a dot before A. A gap never fills up, but labels grow by a character or two for each edition that puts a page in its narrowest part.

| Between | Come |
|-|-|
| 212 and 213 | 212A to 212Z, and then 212Z1, 212Z2, … |
| 212A and 212B | 212A1, 212A2, … |
| 212 and 212A | 212.1, 212.2, … |
| 212 and 212.1 | 212.0A, 212.0B, … |
| the front and 1 | 0A, 0B, … |
| the last page, 500, and the end of its section | 501, 502, … |

Pages that are added at a document's end go behind its own withdrawn pages in that binder. So if A/4 was the last page and is withdrawn, they are A/5, A/6, … A document that's put `after` another also goes behind any withdrawn pages that directly follow in that binder, unless a circulated sheet follows in the section.

**A section** is one to three letters, and a binder never leaves its own. Binders with no section stand first, and then come A, AA, B and so on. Each section is numbered through its binders as if it were the whole bundle. Its tabs are given as labels are, so a late document between 1 and 2 is 1A. Sheets, index entries and cited pages each have a `tab`, though an entry's `pages` leaves it out.

**Names and titles** are trimmed, and have to have something visible in them. A binder's name also can't have a line break or a control character, or look like another binder's, even through a ligature or a full-width digit. It's kept as it was typed. A binder can be renamed at any time, and its old name is free at once. A new title or name that's in the index has to be circulated, and earlier editions keep the old one.

**Instructions** rename binders first, and then the steps use the new names. Going back to an earlier edition, the steps come first. Two binders may be swapping names, so a renaming gives the binder's first page, as in "Rename Exhibts, which starts with page C/1, to Exhibits."

**A citation** says what has happened to its pages, as in "A/1 (tab 1), A/2 (tab 1, replaced), A/3 (tab 1, withdrawn)".

**A mark** depends on the edition's number and on what's on paper: the index, and each sheet's label, tab, image and binder name. A mark, a label or a tab may be typed in either case, and with spaces around it, but a section by itself can't have spaces. Looking up a label or a tab finds even what was withdrawn.

**Most calls are quick.** [large.cpp](hosts/cpp/large.cpp) takes a bundle from 100,000 pages to 200,000 over 30 editions, in about 270 MB. There a change takes about a millisecond, `has_uncirculated_changes` 15 ms, and an index, the citations, a mark or an update a tenth of a second. Looking up a label that hasn't been circulated takes about 10 ms, and such a tab 3 ms, so take many of them from one call of `sheets`. Citations cost by the page, so listing 2,000 of 1,000 pages each takes about 3 s and 700 MB.

## What's proved
The compiler proves these rules for every call that returns, on a new bundle or a loaded one. They are about one copy of a bundle, in this version of the library, and they stop at the C interface.

**Labels and tabs**
- A circulated page keeps its label, and no other page ever shows it. A page with a new image counts as the same page. A circulated document keeps its tab in the same way, within its section.
- Labels sort in reading order in every set, and a new one fits between any two. Tabs sort in reading order within each section of the current set, and so of each as it's circulated.
- Each label is in its binder's section, and a sheet has a tab just if it's in a section.
- No two labels print alike, and their text sorts by the rule under [The calls](#the-calls). Typed as it's printed, a label finds its own page, and a section and tab find their own document.

**Binders**
- Binders stand in the order of their sections, and keep the ones that you gave them.
- No two have exactly the same name, a name changes only by `rename_binder`, and each entry in `index` has its binder's name. No call gives a binder a new name with a line break or a control character.
- `rename_binder` accepts just the binder's own name, which changes nothing, and any other that meets the rules for names. It gives that binder the trimmed name, and changes no other name, no binder's place, section or pages, and no label, tab or citation.

**Pages and changes**
- `sheets` lists just the pages that haven't been withdrawn, each with its own label, document, tab, image and binder. Each binder's pages come before the next one's, and no document has another's pages among its own.
- A page's image changes only by `replace_page` or `replace_document`, and then to the image that you gave for that page.
- A withdrawal takes out just the pages that you named, or that a new version drops, and they never come back.
- A change that's refused changes nothing.

**Editions and marks**
- `sheets_in` and `index_in` give exactly what `sheets` and `index` showed just after that edition was circulated.
- `has_uncirculated_changes` is true just when the sheets or the index differ from the last edition's.
- No call changes an edition's mark, and `edition_marked` gives an edition only for its own mark.

**Updates**
- Following the `steps` turns the held sheets into exactly the current ones, or into those of the edition that you named.
- Each step does what its `action` says, so a `move` never hides a new image. It takes sheets from one binder and puts sheets in one, and in a section they are from one document.
- `renamings` lists, in shelf order, just the binders in the earlier edition's index whose names differ in the two. That index has every binder that had a sheet. Each renaming has both names, and the binder's first page then, or none if it was empty.
- `replaces_index` is true just when the two indexes differ.
- `sentences` has one for each renaming and then one for each step, or the steps' first when going back. It ends with "Replace the index." if that's needed. The wording of the others is only tested.
- An update is refused only for an unknown edition, or by `instructions_from` while there are uncirculated changes.

**Citations**
- `cite` holds the pages from its first to its last, apart from any that were already withdrawn.
- `cite_in` holds just the pages and images that `cite` would have held straight after that edition went out. It's refused only for an unknown edition, an end that isn't one of its sheets, or ends that are out of order.
- A citation keeps just those pages, in the order that they had then, until you remove it. It gives each one's current label and tab, and says whether it was replaced or withdrawn.
- It's provisional just when one of its labels hasn't been circulated. Otherwise its labels and tabs are final.

**Saves and crashes**
- Any bundle that's saved loads again as the same bundle. A save is refused if any one byte has changed, or if its checksum is wrong, and no bytes can make `load` panic.
- Apart from the cases under [Limits](#limits), the library's own code can't end your process by going out of range, overflowing or failing a check. That leaves out Stet's libraries, such as the one for Unicode.

## What's only tested
- **The wording of sentences and citations is only tested,** and so is what the index says of each document. In random histories, a simulated clerk follows the printed sentences between editions, forward and back, and a simulated reader works out which pages the index and the citations mean.
- Those histories and worked examples check the rest of what a change does, and when it's refused. That covers which pages are added, where they and new binders go, which labels and tabs they get, and that other sections are left alone. A new version in one binder has to get the same labels whether a page was withdrawn first or dropped.
- Updates are checked to leave correct sheets alone, and to have no step that could have been part of another.
- Random copies of one bundle are shown each other's marks, and have to accept just the editions that are alike on paper.
- Tests check which names count as visible or alike, and which characters are controls, with every space, control character, invisible character and compatibility form in Unicode. They also try labels, tabs and sections that are unknown, or aren't typed as they're printed.
- A save that's cut short has to be refused, and saves from earlier versions have to load with the marks and indexes that they had.
- The C++ class, its way of comparing labels, and reading from several threads are tested under the address and undefined-behaviour sanitizers. [bulk.cpp](hosts/cpp/bulk.cpp) checks that a change of 40,000 pages stays quick.

To check all of this yourself, run `stet prove --thorough` and then `stet test --thorough --scripts`.
