// Worked examples of the current index.

import ../bundle { Bundle }
import ./helpers/examples { claim_form, defence, plain, plain_draft }
import ./helpers/shown { lines_of }

test "the index accounts for every circulated label" {
  var bundle = plain()
  bundle.withdraw_pages([0, 2])
  bundle.withdraw_document(defence)
  _ = bundle.add_document("Notice", [1], :before(claim_form))
  _ = bundle.add_document("Reply", [2, 3], :after(claim_form))
  _ = bundle.insert_pages([4], :after, 5)
  _ = bundle.split_binder(7, "Exhibits 2")
  expect lines_of(bundle.index()) == [
    "binder 0: Notice 0A",
    "binder 0: Claim 1 (withdrawn), 2, 3 (withdrawn)",
    "binder 0: Reply 3A–3B",
    "binder 0: Defence 4–5 (withdrawn)",
    "binder 1: Contract 6–7",
    "binder 2: Contract 8–9",
  ]
  expect bundle.index().map(entry => entry.is_provisional)
    == [true, false, true, false, true, false]
  expect bundle.index()[4].spans.map(span => span.page_count) == [3]
}

test "the index of a draft shows only what's in it now" {
  var bundle = plain_draft()
  bundle.withdraw_document(claim_form)
  bundle.retitle(defence, "Defence and Counterclaim")
  expect lines_of(bundle.index())
    == ["binder 0: Defence and Counterclaim 1–2", "binder 1: Contract 3–6"]
  expect bundle.retitle(3, "Reply") fails :unknown_document
  expect bundle.retitle(defence, "") fails :bad_name
  expect Bundle().index().is_empty()
}
