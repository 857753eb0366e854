// Keeps what a value was in earlier editions, if it has since been changed. A bundle has one of
// these for documents' titles, one for withdrawn pages' binders and one for binders' names.
// Whatever has no record here has always been as it is now.

import ./page { Edition }

// A value that held up to and including an edition.
pub data Former<T: Owned> { value: T, until: Edition }

pub data Past<T: Owned> { by_id: Map<Int, List<Former<T>>> = Map() }

// Returns what a value was in an edition, or none if it hasn't been changed since.
pub fn Past.value_in(self, id: Int, edition: Edition) -> read T? {
  (try (try @by_id.get(id)).first_where(former => edition <= former.until)).value
}

// Call this with a value that's about to be changed.
pub fn Past.remember(edit self, id: Int, take value: T, latest: Edition) {
  claim if (old self).ends_by(latest) { @ends_by(latest) }
  claim every other, formers in @by_id {
    every former in formers {
      identical(former.value, old value)
        or (old @by_id).get(other) is some(kept) and any each in kept { identical(each, former) }
    }
  }

  claim every other: Int {
    every edition in 1..=latest {
      was = (old self).value_in(other, edition)
      identical(
        @value_in(other, edition),
        if other == id and was is none { some(old value) } else { was },
      )
    }
  }

  // Only the first change after an edition replaces a value that was circulated.
  if latest > 0 and @value_in(id, latest) is none {
    @by_id.get_or_insert(id, []).push(Former { value, until: latest })
  }
}

// It says nothing of editions that are still to come.
pub fn Past.ends_by(self, latest: Edition) -> Bool {
  every _, formers in @by_id { formers.all(former => former.until <= latest) }
}

pub fn has_ids_within(ids: Past<Int>, count: Size) -> Bool {
  every _, formers in ids.by_id { formers.all(former => 0 <= former.value < count) }
}
