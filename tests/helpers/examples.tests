// The bundles that the worked examples start from, and short ways to change them. In each, pages
// have the ids 0, 1, 2, … and the images 101, 102, 103, …

import ../../bundle { Bundle, NewPage, Place }

// The documents of `plain` and `lettered`. Claim is the first in every bundle.
pub const claim_form = 0
pub const defence = 1
pub const contract = 2

// It has no sections. Pleadings has Claim on pages 1 to 3 and Defence on 4 and 5, and Exhibits has
// Contract on 6 to 9.
pub fn plain_draft() -> Bundle {
  var bundle = Bundle()
  pleadings = bundle.add_binder("Pleadings")
  exhibits = bundle.add_binder("Exhibits")
  _ = bundle.add_document("Claim", [101, 102, 103], :end_of(pleadings))
  _ = bundle.add_document("Defence", [104, 105], :end_of(pleadings))
  _ = bundle.add_document("Contract", [106, 107, 108, 109], :end_of(exhibits))
  bundle
}

pub fn plain() -> Bundle { circulated(plain_draft()) }

// Pleadings, in section A, has Claim and Defence, and Exhibits, in section C, has Contract. Each
// has two pages. Exhibits is added first, so that the binders' ids aren't in shelf order.
pub fn lettered_draft() -> Bundle {
  var bundle = Bundle()
  exhibits = bundle.add_binder("Exhibits", "C")
  pleadings = bundle.add_binder("Pleadings", "A")
  _ = bundle.add_document("Claim", [101, 102], :end_of(pleadings))
  _ = bundle.add_document("Defence", [103, 104], :end_of(pleadings))
  _ = bundle.add_document("Contract", [105, 106], :end_of(exhibits))
  bundle
}

pub fn lettered() -> Bundle { circulated(lettered_draft()) }

// Volume 1 has Claim at page 1 and Contract at page 2, and has been circulated as edition 1.
pub fn two_pages() -> Bundle {
  var bundle = Bundle()
  binder = bundle.add_binder("Volume 1")
  _ = bundle.add_document("Claim", [101], :end_of(binder))
  _ = bundle.add_document("Contract", [102], :end_of(binder))
  circulated(bundle)
}

// Pleadings has just Claim, of four pages, and has been circulated as edition 1.
pub fn claim_only(section: Str? = "A") -> Bundle {
  var bundle = Bundle()
  pleadings = bundle.add_binder("Pleadings", section.map(letters => letters.bytes))
  _ = bundle.add_document("Claim", [101, 102, 103, 104], :end_of(pleadings))
  circulated(bundle)
}

// In edition 2 of `claim_only`, A/2 has a new image and A/3 is withdrawn.
pub fn corrected() -> Bundle {
  var bundle = claim_only()
  bundle.replace_page(bundle.page_labelled("A/2"), 202)
  bundle.withdraw_pages([bundle.page_labelled("A/3")])
  circulated(bundle)
}

fn circulated(take bundle: Bundle) -> Bundle {
  _ = bundle.circulate()
  bundle
}

pub fn binder_named(bundle: Bundle, name: Str) -> Int {
  bundle.list_binders().first_where(binder => binder.name == name)?.id
    else panic("there's no {name}")
}

pub fn end_of(bundle: Bundle, name: Str) -> Place { :end_of(binder_named(bundle, name)) }

pub fn rename(edit bundle: Bundle, from: Str, to: [u8]) {
  bundle.rename_binder(binder_named(bundle, from), to)
}

// Gives each binder of `lettered` the other's name.
pub fn swap_names(edit bundle: Bundle) {
  rename(edit bundle, "Pleadings", "Spare")
  rename(edit bundle, "Exhibits", "Pleadings")
  rename(edit bundle, "Spare", "Exhibits")
}

pub fn added(image: Int) -> NewPage { NewPage { image, replaces: none } }
pub fn standing_for(page: Int, image: Int) -> NewPage { NewPage { image, replaces: page } }
