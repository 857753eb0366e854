# Hearing bundle page numbers
A library, called from C++, that labels the pages of a hearing bundle. Your program keeps the page images and prints them, and tells the library about additions, withdrawals, replacements and citations. Pages are renumbered freely until you circulate them. After that their labels are frozen, and late pages get labels such as 212A. You get back the index, the current citations, and instructions that bring any earlier set up to date.

## Build and run
    stet release bundle.stet --lib c -o dist/c
    c++ -std=c++17 -Idist/c hosts/cpp/demo.cpp dist/c/libbundle.a -pthread -o dist/demo
    dist/demo

In your own program, include [hearing_bundle.hpp](hosts/cpp/hearing_bundle.hpp) and link the same archive. [demo.cpp](hosts/cpp/demo.cpp) is a fuller version of this:

```cpp
#include <iostream>
#include "hearing_bundle.hpp"

int main() {
  hearing::Bundle bundle;
  auto binder = bundle.add_binder("Volume 1");

  // The numbers are your own keys for the page images. A changed image needs a new key.
  auto claim = bundle.add_document("Claim", {101, 102}, hearing::end_of(binder));
  bundle.add_document("Contract", {103}, hearing::end_of(binder));
  auto first = bundle.circulate();

  bundle.add_document("Reply", {104, 105}, hearing::after(claim));
  bundle.circulate();

  // Insert the 2 pages 2A–2B after 2 in Volume 1.
  for (auto &sentence : bundle.instructions_from(first).sentences) std::cout << sentence << "\n";
}
```

| To | Call |
|-|-|
| Arrange binders | `add_binder`, `split_binder`, `list_binders` |
| Change documents | `add_document`, `replace_document`, `withdraw_document`, `move_document`, `retitle` |
| Change pages | `insert_pages`, `replace_page`, `withdraw_pages` |
| Find pages | `pages_of`, `page_labelled`, `index` |
| Cite pages | `cite`, `remove_citation`, `current_citations` |
| Issue an edition | `circulate`, `edition`, `has_uncirculated_changes` |
| Print a set | `sheets`, `sheets_in` |
| Update a set | `instructions_from`, `instructions_between` |
| Keep a bundle between runs | `save`, `Bundle::load` |

The comments in dist/c/bundle.h describe each call. One that's refused throws `hearing::Refused`. Running out of memory ends the process.

**Store `save()` after `circulate()` and before you print, and keep one master copy.** A bundle that's loaded from an older save doesn't know about later editions, so it could give out their labels again. Reprint the index with each update, since the instructions cover only the pages.

## Labels
Labels sort from the left, numbers by value and letters by the alphabet, with a dot before A. In C++, compare `Label`s and not their text.

| Between | Come |
|-|-|
| 212 and 213 | 212A to 212Z, and then 212Z1, 212Z2, … |
| 212A and 212B | 212A1, 212A2, … |
| 212 and 212A | 212.1, 212.2, … |
| 212 and 212.1 | 212.0A, 212.0B, … |
| the front and 1 | 0A, 0B, … |
| the last page, 500, and the end | 501, 502, … |

A gap never fills up. Labels grow by a character or two for each edition that puts a page in the narrowest part of the same gap.

## What's proved
These hold for every call that returns.
- A circulated page keeps its label, and no other page ever shows that label, even after a withdrawal.
- In every set, labels sort in reading order, and a new one fits between any two. That's for labels as the library compares them. Their printed text, and comparing them in C++, are only tested.
- Following an update's `steps` turns the library's record of the older set into exactly the current one. Updates are refused only for an unknown edition, or by `instructions_from` while there are uncirculated changes. Detecting those changes is only tested.
- Circulating records each page's image and binder as they stand, and that record is never rewritten. Listing a set from the record is only tested.
- A citation's pages never change until you remove it. It gives each one's current label, and says whether it was replaced or withdrawn. Choosing the pages between its first and last, and its printed text, are only tested.
- A change that's refused changes nothing.

## What's only tested
Random histories are run against a plain model, and a simulated clerk follows the printed `sentences` from every earlier edition. Those tests and worked examples cover where pages go, plain numbering before circulation, the index, saving and loading, and that updates leave correct sheets alone. The C++ class is tested under the address and undefined-behaviour sanitizers.

Each `load` checks the save's checksum and that it's consistent. That catches damage, and not forgery. Indexes and arithmetic are checked at run time where they aren't proved, so a bug there would end the process.

[large.cpp](hosts/cpp/large.cpp) takes a bundle from 100,000 pages to about 200,000 over 30 editions, in 160 MB. There a change takes about a millisecond, and the index, the citations or an update about a tenth of a second.
