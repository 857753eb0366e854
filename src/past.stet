// Keeps what the index showed in earlier editions, for each document or page where that has since
// been changed. Whatever has no record here has always been as it is now.

import ./page { Edition }

// A value that held up to and including an edition.
pub data Former<T: Owned> { value: T, until: Edition }

pub data Past<T: Owned> { by_id: Map<Int, List<Former<T>>> = Map() }

// Returns what a value was in an edition, or none if it hasn't been changed since.
pub fn Past.value_in(self, id: Int, edition: Edition) -> read T? {
  (try (try @by_id.get(id)).first_where(former => edition <= former.until)).value
}

// Call this with a value that's about to be changed.
pub fn Past.remember(edit self, id: Int, take value: T, latest: Edition) {
  // Only the first change after an edition replaces a value that was circulated.
  if latest > 0 and @value_in(id, latest) is none {
    @by_id.get_or_insert(id, []).push(Former { value, until: latest })
  }
}

// It says nothing of editions that are still to come.
pub fn Past.ends_by(self, latest: Edition) -> Bool {
  every _, formers in @by_id { formers.all(former => former.until <= latest) }
}
