# Hearing bundle page numbers
A library, called from C++, that labels the pages of a hearing bundle. Your program keeps the page images and prints them, and tells the library about additions, withdrawals, replacements and citations. Pages are renumbered freely until you circulate them. After that their labels are frozen, and late pages get labels such as 212A. A bundle may have lettered sections, each with its own page numbers and a tab for each document. You get back the index, the current citations, and instructions that bring any earlier set up to date.

## Build and run
    stet release bundle.stet --lib c -o dist/c
    c++ -std=c++17 -Idist/c hosts/cpp/demo.cpp dist/c/libbundle.a -pthread -o dist/demo
    dist/demo

In your own program, include [hearing_bundle.hpp](hosts/cpp/hearing_bundle.hpp) and link the same archive. [demo.cpp](hosts/cpp/demo.cpp) is a fuller version of this:

```cpp
#include <iostream>
#include "hearing_bundle.hpp"

int main() {
  hearing::Bundle bundle;
  auto pleadings = bundle.add_binder("Pleadings", "A");
  auto exhibits = bundle.add_binder("Exhibits", "B");

  // The numbers are your own keys for the page images. A changed image needs a new key.
  auto claim = bundle.add_document("Claim", {101, 102}, hearing::end_of(pleadings));
  bundle.add_document("Defence", {103, 104}, hearing::end_of(pleadings));
  bundle.add_document("Contract", {105}, hearing::end_of(exhibits));

  // Print the mark on every set of this edition.
  std::string mark = bundle.mark_of(bundle.circulate());

  bundle.add_document("Particulars", {106}, hearing::after(claim));
  bundle.add_document("Reply", {107, 108}, hearing::end_of(pleadings));
  bundle.circulate();

  // Whoever holds a set gives its mark. This throws if the set came from another copy.
  auto held = bundle.edition_marked(mark);

  // Insert page A/2A (tab 1A) after A/2 in Pleadings.
  // Insert the 2 pages A/5–A/6 (tab 3) after A/4 in Pleadings.
  // Replace the index.
  for (auto &sentence : bundle.instructions_from(held).sentences) std::cout << sentence << "\n";
}
```

| To | Call |
|-|-|
| Arrange binders | `add_binder`, `split_binder`, `rename_binder`, `list_binders` |
| Change documents | `add_document`, `replace_document`, `withdraw_document`, `move_document`, `retitle` |
| Change pages | `insert_pages`, `replace_page`, `withdraw_pages` |
| Find pages and documents | `pages_of`, `page_labelled`, `document_at_tab`, `index` |
| Cite pages | `cite`, `cite_in`, `remove_citation`, `current_citations` |
| Issue an edition | `circulate`, `edition`, `mark_of`, `has_uncirculated_changes` |
| Print a set | `sheets`, `sheets_in`, `index`, `index_in` |
| Update a set | `edition_marked`, `instructions_from`, `instructions_between` |
| Keep a bundle between runs | `save`, `Bundle::load` |

The comments in dist/c/bundle.h describe each call. One that's refused throws `hearing::Refused`. Running out of memory ends the process.

**Store `save()` after `circulate()` and before you print, and keep one master copy.** A bundle that's loaded from an older save doesn't know about later editions, so it could give out their labels again.

**You answer for a replacement being the same page.** `replace_page` and `replace_document` accept any image, even one that another page has, so a wrong one puts an unrelated page under a circulated label.

The index is part of a set, so a new title has to be circulated like any other change. If the index that someone holds is out of date, their instructions have `replaces_index` set, and end with the sentence "Replace the index."

## Citing an edition
`cite(first, last)` goes by the master copy as it is now. **If the pages were read from a circulated set, use `cite_in(edition, first, last)`.** That holds the edition's sheets from the first page to the last, with the images that they had there, so it tells of changes that were made before it was entered:

    A/1 (tab 1), A/2 (tab 1, replaced), A/3 (tab 1, withdrawn), A/4 (tab 1)

It refuses an edition that hasn't been circulated with `unknown_edition`, a first or last page that isn't one of its sheets with `not_in_edition`, and ends that are the wrong way round with `out_of_order`. An id that no page ever had is `unknown_page`.

## Names and titles
Both are trimmed, and have to have something visible in them. A binder's name is printed in instructions, so it also can't have a line break or a control character, such as a tab. Those are all refused with `bad_name`. A binder from an older save keeps such a name, and its sentences print it, until you rename it.

A name that looks like another binder's is refused with `duplicate_binder`. That includes one that differs only by Unicode's compatibility forms, such as a ligature or a full-width digit. A name that's accepted is kept as it was typed.

## Renaming a binder
`rename_binder(binder, name)` takes a name by the rules for a new binder's, or the one that it already has. `list_binders` gives the new name at once, and the old one is free. If the binder is in the index, its new name has to be circulated, as a new title does. Earlier editions keep their names and marks, so **print an edition with the `binder_name` in its index entries,** and not with the names from `list_binders`.

If a binder in someone's index has been renamed since, their instructions list it in `renamings`, in shelf order, and begin with a sentence for it. That gives its first page, since two binders may be swapping names. If all its pages had been withdrawn, `first` has no value, and the sentence says that it's empty. The steps then use the new name:

    Rename Witnesses, which is empty, to Statements.
    Rename Exhibts, which starts with page C/1, to Exhibits.
    Insert page C/3 (tab 2) after C/2 in Exhibits.
    Replace the index.

Going back to an earlier edition, the steps come first, with the names that the holder has, and the renamings follow.

**Tell holders to put aside any binder that isn't in their index,** both before an update and after it. It's empty, and they won't hear if it's renamed, so another binder may come to have its name. Someone who missed the editions in which a binder had sheets may be told to rename an empty one that they never had, and can skip that.

## Sections and tabs
A binder's section is one to three letters, and never changes. Leave it out of `add_binder` for a binder with none. Those stand first on the shelf, and then the sections in alphabetical order: A, AA, B. Each section is numbered through its binders as if it were the whole bundle, so pages at its end get plain numbers, whatever follows.

Each document in a section has a tab, which is given as a label is to a page. Tabs are 1, 2, 3 until they're circulated, and a late document between 1 and 2 is then 1A. Each sheet, index entry and cited page has a `tab`, which is empty if there's no section. A citation reads "A/3 (tab 2), A/4 (tab 2, replaced)", and a step in instructions covers just one tab. An index entry's `pages` leaves the tab out.

A section that isn't one is refused with `bad_section`. `document_at_tab` finds even a withdrawn document. It refuses text that isn't a tab with `bad_tab`, and a tab that no document has with `unknown_tab`.

## Marks
Each edition has a mark, such as 2-9F04C1AB. It depends on the edition's number and on what's on paper: each sheet's label, tab, image and binder name, and the index. `edition_marked` takes it in either case, and with spaces around it. It refuses text that isn't a mark with `bad_mark`, and a mark that was mistyped or came from another copy with `unknown_mark`. Give a set the new mark once it has been updated.

Marks can't prevent these:
- Two copies can still give one label to different pages, and a citation of it can be misread. You find out only when a mark is looked up, and a set that's refused has to be printed again.
- A copy that's behind knows nothing of later editions, so it will call its own last one up to date.
- Instructions that are asked for by number aren't checked.
- A mark says what was issued, and not what's in the binders now. It isn't a signature either.
- The library sees only your keys for images. If you use a key again for another image, as you might after a crash, two sets that differ can have one mark.
- Two different editions with the same number have one mark by chance, about once in four billion times.

## Older saves
A save from before there were sections loads with none, keeps its marks, and can have sections added. Its binders stay without one.

A save from before there were marks still loads, and its editions get marks and indexes. It lacks earlier titles, and the binder that each edition's index gave for a withdrawn page. **What it lacks is taken to have always been as it is in the save,** and stays so through later changes. So an early edition's index may show a later title, or a withdrawn page under a binder that was split off later, and two such saves may give one edition different marks.

Sets from that time have no mark, and the bundle can't tell if their titles are out of date, so give each a new index with its first mark. Earlier versions of the library can't load a save that this one wrote.

## Labels
A label in a section begins with it and a slash, as in A/212A. Labels sort by section, as the binders do, and then from the left, numbers by value and letters by the alphabet, with a dot before A. In C++, compare `Label`s, or `Tab`s, and not their text. `page_labelled` and `document_at_tab` accept spaces around a label or a tab, but not around a section that's given by itself.

| Between | Come |
|-|-|
| 212 and 213 | 212A to 212Z, and then 212Z1, 212Z2, … |
| 212A and 212B | 212A1, 212A2, … |
| 212 and 212A | 212.1, 212.2, … |
| 212 and 212.1 | 212.0A, 212.0B, … |
| the front and 1 | 0A, 0B, … |
| the last page, 500, and the end of its section | 501, 502, … |

A gap never fills up. Labels grow by a character or two for each edition that puts a page in the narrowest part of the same gap.

So that a withdrawal doesn't cost the end of a section its plain numbers, these hold with sections or without:
- Pages that are added at a document's end, by a new version or by inserting after its last sheet, go behind its own withdrawn pages in that binder. So if A/4 was the last page and is withdrawn, they are A/5, A/6, …
- A document that's added or moved `after` another goes behind the withdrawn pages that directly follow in that binder, unless a circulated sheet follows in the section.

## Limits
- **A split of circulated pages can't be undone,** even before the split itself has gone out, since a circulated document can't be moved.
- **A new version's last pages all go in one binder.** Those behind the last page that it keeps go in the binder where the document ended, even if it ran across several.
- **Withdrawn pages can still force inserted labels,** such as A/4A, though no sheet follows. That happens if they are in a later binder of the section, or when the document before theirs grows.
- **The index can show a withdrawn page's tab out of order.** A document that lands between another's withdrawn and remaining pages gets a tab that sorts among the sheets, so the index may read 2, 1A, 2.
- **A binder's name can make a sentence print backward.** Direction marks are accepted, since Arabic and Hebrew names need some, and an override such as U+202E turns the rest of the sentence round.

## What's proved
These rules hold for every call that returns, on a new bundle or a loaded one. They all have the same limits:
- They are about one copy of a bundle. A second copy, or one that's loaded from an older save, can give a label or a tab to something else. See [Marks](#marks).
- They are about this version of the library. That it agrees with earlier versions, and reads their saves, is only tested.
- They stop at the C interface, so they don't cover the C++ class.
- They cover little of the printed wording. **The `sentences` that a holder follows, a citation's `text`, and what the index says of each document are only tested,** except where a rule below says more.

**Labels and tabs**
- A circulated page keeps its label, and no other page ever shows that label, even after a withdrawal. A page that you give a new image counts as the same page, whatever the image shows.
- A circulated document keeps its tab, and no other document in its section ever shows that tab, even after a withdrawal.
- In every set, labels sort in reading order across all sections, and a new one fits between any two.
- In the current set, and so in each as it's circulated, tabs sort in reading order within each section.
- Each label is in its binder's section. A sheet has a tab if it's in a section, and otherwise has none.
- No two labels print alike, and their text sorts by the rule under [Labels](#labels).
- Typed as it's printed, a label finds its own page, and a section and tab find their own document.

**Binders**
- Binders stand in the order of their sections. Each keeps the section that you gave it. Reading a section from small letters is only tested.
- No two binders have exactly the same name, and a name changes only by `rename_binder`.
- `rename_binder` accepts the binder's own name, and then changes nothing. It accepts any other name if it's visible, has no line break or control character, and doesn't look like another binder's, and refuses the rest. What counts as visible or alike is only tested.
- No call gives a binder a new name that has a line break or a control character. Which characters those are is only tested.
- A rename gives that binder the trimmed name. It changes no other name, no binder's place, section or pages, and no label, tab or citation.
- Each entry in `index` has its binder's name.

**Pages and changes**
- `sheets` lists every page that hasn't been withdrawn and no other, each with its own label, document, tab, image and binder.
- Each binder's pages come before the next one's, and no document has another's pages among its own.
- A page's image changes only by `replace_page` or `replace_document`, and then to the image that you gave for that page.
- A withdrawal takes out just the pages that you named, or that a new version drops, and they never come back.
- A change that's refused changes nothing.

The rest of what a change does is only tested, such as which pages it adds, where they go, and which binder they're in.

**Editions and marks**
- `sheets_in` and `index_in` give exactly what `sheets` and `index` showed just after that edition was circulated, whatever has been done since.
- `has_uncirculated_changes` is true just when the sheets or the index differ from the last edition's.
- No call changes an edition's mark.
- `edition_marked` gives an edition only for that edition's own mark. That it accepts every such mark, and that editions which differ on paper get different marks, are only tested.

**Updates**
- Following the `steps` turns the held sheets into exactly the current ones, or into those of the edition that you named.
- Each step does what its `action` says, so a `move` never hides a new image.
- A step takes sheets from one binder, and puts sheets in one binder. In a section, the sheets that it takes or puts in are from one document.
- `replaces_index` is true just when the two indexes differ, and then the last sentence is "Replace the index."
- `renamings` lists, in shelf order, just the binders that are in the earlier edition's index and whose names differ in the two. That index has every binder that had a sheet. Each renaming has both names, and the binder's first page in that edition, or none if it was empty.
- An update is refused only for an unknown edition, or by `instructions_from` while there are uncirculated changes.

**Citations**
- `cite` holds the pages from its first to its last, apart from any that were already withdrawn.
- `cite_in` holds just the pages and images that `cite` would have held straight after that edition went out. It's refused only for an unknown edition, an end that isn't one of its sheets, or ends that are out of order.
- A citation keeps just those pages, in the order that they had then, until you remove it.
- It gives each page's current label and tab, and says whether the page was replaced or withdrawn.
- It's provisional just when one of its labels hasn't been circulated. Otherwise its labels and tabs are final.

**Saves and crashes**
- Any bundle that's saved loads again, as the same bundle.
- A save is refused if any one byte has changed, or if its checksum is wrong. No bytes can make `load` panic.
- The library's own code can't end your process by going out of range, overflowing or failing a check. That leaves out the cases [below](#whats-checked-at-run-time), running out of memory, and Stet's own libraries, such as the one for Unicode.

## What's only tested
Random histories are run against a plain model, with sections and without. A simulated clerk follows the printed `sentences` from every earlier edition, and forward or back between two editions, and has to end with the right sheets and index, in binders with the right names. Names often pass from one binder to another in those histories. Random copies of one bundle are shown each other's marks, and have to accept just the editions that are alike on paper. A simulated reader works out which pages the printed index and citations mean. Those tests and worked examples cover what each change does and when it's refused, which label a new page gets, which withdrawn pages it goes behind, that a new version in one binder gets the same labels whether a page was withdrawn first or dropped, which tab a new document gets, plain numbering before circulation, that a change leaves the uncirculated labels and tabs of other sections alone, where a new binder goes within its section, what the index says, looking up a label or a tab that isn't in use or has spaces around it, that updates leave correct sheets alone, and that no step could have been part of another.

Worked examples cover a save that's cut short, and saves that earlier versions wrote. Those have their marks and indexes written out, so that a later version can't change them unnoticed. Names are tried with every space, control character, invisible character and compatibility form in Unicode. The C++ class, its way of comparing labels, and reading from several threads are tested under the address and undefined-behaviour sanitizers.

## What's checked at run time
Each `load` checks the save's checksum and that it's consistent. The checksum has 32 bits, so it could miss wider damage about once in four billion times, and it doesn't catch forgery. Passing a `Side`, a `Place`, a `Label` or a section's number that isn't one ends the process. So does counting more than 2^56 editions, which takes a forged save, or that many pages in a span.

## Size and speed
[large.cpp](hosts/cpp/large.cpp) takes a bundle from 100,000 pages to about 200,000 over 30 editions, with sections or without, in about 270 MB. There a change takes about a millisecond, and an index, the citations, a mark or an update about a tenth of a second. Looking up a mark takes as long, and `has_uncirculated_changes` about 15 ms. Looking up a label that hasn't been circulated takes about 10 ms, and such a tab about 3 ms, so take many of them from one call of `sheets`. [bulk.cpp](hosts/cpp/bulk.cpp) checks that a change of 40,000 pages stays quick too. Citations cost by the page, so listing 2,000 of 1,000 pages each takes about 3 s and 700 MB.
