// A set is a list of sheets, in reading order.

import ./label { Label }
import ./page { BinderId, DocumentId, ImageId }
import ./pagination { PageId }

// One printed page of a set.
pub data Sheet {
  label: Label,
  page: PageId,
  document: DocumentId,
  image: ImageId,
  binder: BinderId,
}

pub spec fn are_in_label_order(sheets: [Sheet]) -> Bool {
  every i in 0..sheets.size {
    every j in i + 1..sheets.size { sheets[i].label.is_before(sheets[j].label) }
  }
}
