// A set is a list of sheets, in reading order.

import ./label { Label }
import ./page { BinderId, DocumentId, ImageId }
import ./pagination { PageId }

// One printed page of a set.
pub data Sheet {
  label: Label,
  page: PageId,
  document: DocumentId,
  image: ImageId,
  binder: BinderId,
}
