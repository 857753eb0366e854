// Worked examples of citing pages, as they are now or as they were in an edition.

import ../bundle { Bundle, CitedPage }
import ./helpers/clerk
import ./helpers/examples {
  claim_form, claim_only, contract, corrected, defence, lettered, plain, plain_draft,
}
import ./helpers/shown { citations_of, lines_of }

test "a citation follows its pages through renumbering" {
  var bundle = plain_draft()
  _ = bundle.cite(3, 4)
  expect citations_of(bundle) == ["4–5"]
  _ = bundle.add_document("Notice", [1, 2], :before(claim_form))
  expect citations_of(bundle) == ["6–7"]
  bundle.move_document(defence, :end_of(1))
  expect citations_of(bundle) == ["10–11"]
  expect bundle.current_citations()[0].is_provisional
  _ = bundle.circulate()
  expect not bundle.current_citations()[0].is_provisional
}

test "a citation keeps the order that its pages had when they were cited" {
  var bundle = plain_draft()
  _ = bundle.cite(1, 4)
  bundle.move_document(defence, :before(claim_form))
  expect citations_of(bundle) == ["4–5, 1–2"]
}

test "a citation is provisional while any one of its labels may change" {
  var bundle = plain()
  late = bundle.insert_pages([1], :after, 1)[0]
  for (first, last) in [(1, late), (late, 2), (1, 2), (0, 1)] { _ = bundle.cite(first, last) }
  expect citations_of(bundle) == ["2–2A", "2A–3", "2–3", "1–2"]
  expect bundle.current_citations().map(citation => citation.is_provisional)
    == [true, true, true, false]

  bundle.withdraw_pages([late])
  expect bundle.current_citations().all(citation => not citation.is_provisional)
}

test "a citation doesn't take in a page that's put inside it" {
  var bundle = plain()
  _ = bundle.cite(5, 8)
  _ = bundle.insert_pages([1], :after, 6)
  _ = bundle.cite(5, 8)
  expect citations_of(bundle) == ["6–7, 8–9", "6–9"]
}

test "a citation says which pages were replaced or withdrawn" {
  var bundle = plain()
  _ = bundle.cite(5, 8)
  bundle.replace_page(6, 207)
  bundle.withdraw_pages([7])
  _ = bundle.cite(5, 8)
  expect citations_of(bundle) == ["6, 7 (replaced), 8 (withdrawn), 9", "6–7, 9"]
}

test "a citation of a page that was never circulated doesn't pass to the next page" {
  var bundle = plain_draft()
  _ = bundle.cite(0, 0)
  _ = bundle.cite(0, 2)
  bundle.withdraw_pages([0, 1])
  expect citations_of(bundle)
    == ["(1 page withdrawn before circulation)", "1 (and 2 pages withdrawn before circulation)"]
  expect bundle.current_citations()[0].pages
    == [CitedPage { page: 0, label: none, tab: none, status: :withdrawn }]
}

test "a citation can be removed, and bad ones are refused" {
  var bundle = plain()
  first = bundle.cite(0, 0)
  second = bundle.cite(1, 1)
  bundle.remove_citation(first)
  expect bundle.current_citations().map(citation => citation.id) == [second]
  expect bundle.remove_citation(each(first, -1, 2)) fails :unknown_citation
  expect bundle.cite(2, 1) fails :out_of_order
  expect bundle.cite(0, 9) fails :unknown_page
  bundle.withdraw_pages([2])
  expect bundle.cite(0, 2) fails :withdrawn_page
}

test "a cited page gives its tab, unless it was withdrawn before it was circulated" {
  var bundle = lettered()
  inserted = bundle.insert_pages([1], :after, 2)
  _ = bundle.cite(1, 3)
  bundle.withdraw_pages(inserted + [3])
  expect bundle.current_citations()[0].pages.map(page => clerk.printed(page.tab) else "-")
    == ["1", "2", "-", "2"]
}

test "a citation gives the tab of each run, and no run leaves its document" {
  var bundle = lettered()
  _ = bundle.cite(bundle.page_labelled("A/2"), bundle.page_labelled("C/1"))
  expect citations_of(bundle) == ["A/2 (tab 1), A/3–A/4 (tab 2), C/1 (tab 1)"]

  bundle.replace_page(bundle.page_labelled("A/4"), 1)
  _ = bundle.circulate()
  expect citations_of(bundle) == ["A/2 (tab 1), A/3 (tab 2), A/4 (tab 2, replaced), C/1 (tab 1)"]

  bundle.withdraw_document(defence)
  expect citations_of(bundle) == ["A/2 (tab 1), A/3–A/4 (tab 2, withdrawn), C/1 (tab 1)"]
}

test "a run with no section may cross documents, but stops at a section" {
  var bundle = lettered()
  cover = bundle.add_binder("Cover")
  for image in [1, 2] { _ = bundle.add_document("Note", [image], :end_of(cover)) }
  lost = bundle.insert_pages([3], :after, 0)
  _ = bundle.cite(bundle.page_labelled("1"), 1)
  bundle.withdraw_pages(lost)
  expect citations_of(bundle) == ["1–2, A/1–A/2 (tab 1) (and 1 page withdrawn before circulation)"]
}

test "a citation follows its document into another section, and out of one" {
  var bundle = lettered()
  statements = bundle.add_binder("Statements", "b")
  more = bundle.add_binder("More pleadings", "A")
  cover = bundle.add_binder("Cover")
  note = bundle.add_document("Note", [1], :end_of(statements))
  page = bundle.pages_of(note)[0]
  _ = bundle.cite(page, page)
  expect citations_of(bundle) == ["B/1 (tab 1)"] and bundle.current_citations()[0].is_provisional

  bundle.move_document(note, :end_of(more))
  expect citations_of(bundle) == ["A/5 (tab 3)"]
  bundle.move_document(note, :end_of(cover))
  expect citations_of(bundle) == ["1"] and lines_of(bundle.index())[0] == "binder 4: Note 1"
  bundle.move_document(note, :before(contract))
  expect citations_of(bundle) == ["C/0A (tab 0A)"]
}

// Claim was A/1–A/4 in edition 1. Since then A/2 has a new image, A/3 was withdrawn, and A/1A was
// inserted.
fn amended() -> Bundle {
  var bundle = claim_only()
  bundle.replace_page(bundle.page_labelled("A/2"), 202)
  bundle.withdraw_pages([bundle.page_labelled("A/3")])
  _ = bundle.insert_pages([105], :after, bundle.page_labelled("A/1"))
  bundle
}

fn cite(edit bundle: Bundle, edition: Int, first: Str, last: Str) {
  _ = bundle.cite_in(edition, bundle.page_labelled(first), bundle.page_labelled(last))
}

test "a citation that's entered late says what has changed since its edition" {
  texts: List<Text> = [
    "A/1 (tab 1), A/2 (tab 1, replaced), A/3 (tab 1, withdrawn), A/4 (tab 1)",
    "A/3 (tab 1, withdrawn)",
  ]
  var bundle = amended()
  cite(edit bundle, 1, "A/1", "A/4")
  cite(edit bundle, 1, "A/3", "A/3")
  expect citations_of(bundle) == texts
  expect bundle.current_citations().map(each => (each.pages.size, each.is_provisional))
    == [(4, false), (1, false)]

  _ = bundle.circulate()
  bundle = Bundle.load(bundle.save())
  cite(edit bundle, 1, "A/1", "A/4")
  cite(edit bundle, 1, "A/3", "A/3")
  expect citations_of(bundle) == texts + texts
}

test "a citation of the current set is the same with its edition or without" {
  var bundle = amended()
  _ = bundle.circulate()
  cite(edit bundle, 2, "A/1", "A/4")
  _ = bundle.cite(bundle.page_labelled("A/1"), bundle.page_labelled("A/4"))
  expect bundle.current_citations().size == 2
  for citation in bundle.current_citations() {
    expect citation.text == "A/1–A/2 (tab 1), A/4 (tab 1)"
    expect citation.pages.map(each => each.page)
      == ["A/1", "A/1A", "A/2", "A/4"].map(label => bundle.page_labelled(label))
  }
}

test "a citation of what an edition doesn't have is refused, and changes nothing" {
  var bundle = amended()
  _ = bundle.circulate()
  before = copy bundle
  expect cite(edit bundle, 2, "A/3", each("A/3", "A/4")) fails :not_in_edition
  expect cite(edit bundle, 1, each("A/1", "A/1A"), "A/1A") fails :not_in_edition
  expect cite(edit bundle, 1, "A/4", "A/1") fails :out_of_order
  expect cite(edit bundle, each(0, 3), "A/1", "A/1") fails :unknown_edition
  expect bundle.cite_in(1, 0, each(-1, 5)) fails :unknown_page
  expect bundle == before
}

test "a citation is checked for its edition, then its first and last pages, and then their order" {
  var bundle = corrected()
  expect cite(edit bundle, 1, "A/4", "A/3") fails :out_of_order
  expect cite(edit bundle, 2, "A/4", "A/3") fails :not_in_edition
  expect cite(edit bundle, 3, "A/4", "A/3") fails :unknown_edition

  withdrawn = bundle.page_labelled("A/3")
  expect bundle.cite_in(2, 99, withdrawn) fails :unknown_page
  expect bundle.cite_in(2, withdrawn, 99) fails :not_in_edition
}

test "a page counts as replaced just while its image isn't the one in the edition that was cited" {
  (changed, same) = ("A/1 (tab 1), A/2 (tab 1, replaced)", "A/1–A/2 (tab 1)")
  var bundle = claim_only()
  bundle.replace_page(bundle.page_labelled("A/2"), 202)
  _ = bundle.circulate()
  for edition in [1, 2] { cite(edit bundle, edition, "A/1", "A/2") }
  expect citations_of(bundle) == [changed, same]

  bundle.replace_page(bundle.page_labelled("A/2"), 102)
  expect citations_of(bundle) == [same, changed]
}
