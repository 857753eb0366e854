// Worked examples of citing an edition.

import ../bundle { Bundle }
import ./helpers/examples { claim_only }
import ./helpers/shown { citations_of }

// Claim was A/1–A/4 in edition 1. Since then A/2 has a new image, A/3 was withdrawn, and A/1A was
// inserted.
fn amended() -> Bundle {
  var bundle = claim_only()
  bundle.replace_page(bundle.page_labelled("A/2"), 202)
  bundle.withdraw_pages([bundle.page_labelled("A/3")])
  _ = bundle.insert_pages([105], :after, bundle.page_labelled("A/1"))
  bundle
}

fn cite(edit bundle: Bundle, edition: Int, first: Str, last: Str) {
  _ = bundle.cite_in(edition, bundle.page_labelled(first), bundle.page_labelled(last))
}

test "a citation that's entered late says what has changed since its edition" {
  texts: List<Text> = [
    "A/1 (tab 1), A/2 (tab 1, replaced), A/3 (tab 1, withdrawn), A/4 (tab 1)",
    "A/3 (tab 1, withdrawn)",
  ]
  var bundle = amended()
  cite(edit bundle, 1, "A/1", "A/4")
  cite(edit bundle, 1, "A/3", "A/3")
  expect citations_of(bundle) == texts
  expect bundle.current_citations().map(each => (each.pages.size, each.is_provisional))
    == [(4, false), (1, false)]

  _ = bundle.circulate()
  bundle = Bundle.load(bundle.save())
  cite(edit bundle, 1, "A/1", "A/4")
  cite(edit bundle, 1, "A/3", "A/3")
  expect citations_of(bundle) == texts + texts
}

test "a citation of the current set is the same with its edition or without" {
  var bundle = amended()
  _ = bundle.circulate()
  cite(edit bundle, 2, "A/1", "A/4")
  _ = bundle.cite(bundle.page_labelled("A/1"), bundle.page_labelled("A/4"))
  expect bundle.current_citations().size == 2
  for citation in bundle.current_citations() {
    expect citation.text == "A/1–A/2 (tab 1), A/4 (tab 1)"
    expect citation.pages.map(each => each.page)
      == ["A/1", "A/1A", "A/2", "A/4"].map(label => bundle.page_labelled(label))
  }
}

test "a citation of what an edition doesn't have is refused, and changes nothing" {
  var bundle = amended()
  _ = bundle.circulate()
  before = copy bundle
  expect cite(edit bundle, 2, "A/3", each("A/3", "A/4")) fails :not_in_edition
  expect cite(edit bundle, 1, each("A/1", "A/1A"), "A/1A") fails :not_in_edition
  expect cite(edit bundle, 1, "A/4", "A/1") fails :out_of_order
  expect cite(edit bundle, each(0, 3), "A/1", "A/1") fails :unknown_edition
  expect bundle.cite_in(1, 0, each(-1, 5)) fails :unknown_page
  expect bundle == before
}
