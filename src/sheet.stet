// A set is a list of sheets, in reading order.

import ./label { Label }
import ./page { BinderId, DocumentId, ImageId }
import ./pagination { PageId }
import ./tabs { Tab }

// One printed page of a set.
pub data Sheet {
  label: Label,
  page: PageId,
  document: DocumentId,
  image: ImageId,
  binder: BinderId,
  // Its document's, or none if it isn't in a section.
  tab: Tab?,
}

pub spec fn are_in_label_order(sheets: [Sheet]) -> Bool {
  every i in 0..sheets.size {
    every j in i + 1..sheets.size { sheets[i].label.is_before(sheets[j].label) }
  }
}

// Sheets of one document have one tab. Otherwise the one that's read first has the earlier tab.
pub spec fn are_in_tab_order(sheets: [Sheet]) -> Bool {
  opaque

  every i in 0..sheets.size {
    every j in i + 1..sheets.size {
      if sheets[i].tab is some(a) and sheets[j].tab is some(b) {
        if sheets[i].document == sheets[j].document { a == b } else { a.is_before(b) }
      }
    }
  }
}

// There is only one way to put some sheets in label order.
pub proof fn same_sheets_are_the_same_set(a: [Sheet], b: [Sheet]) {
  require are_in_label_order(a), are_in_label_order(b)
  require every each in a { b.has(each) }
  require every each in b { a.has(each) }
  claim a == b

  same_members_sorted(a, b, (x, y) => x.label.is_before(y.label))
}
