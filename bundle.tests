// Binder 0 has a claim on pages 1 to 3 and a defence on 4 and 5. Binder 1 has a contract on 6 to 9.
// A page's id is one less than its first number, and its image is a hundred more.
fn draft() -> Bundle {
  var bundle = Bundle()
  pleadings = bundle.add_binder("Pleadings")
  exhibits = bundle.add_binder("Exhibits")
  _ = bundle.add_document("Claim", [101, 102, 103], :end_of(pleadings))
  _ = bundle.add_document("Defence", [104, 105], :end_of(pleadings))
  _ = bundle.add_document("Contract", [106, 107, 108, 109], :end_of(exhibits))
  bundle
}

const claim_form = 0
const defence = 1
const contract = 2

fn circulated() -> Bundle {
  var bundle = draft()
  _ = bundle.circulate()
  bundle
}

// Returns the current labels, with a bar between binders.
fn Bundle.shown(self) -> Text {
  sheets = @sheets()
  @binders
    .map(binder => {
      sheets.filter(sheet => sheet.binder == binder.id).map(sheet => "{sheet.label}").join(" ")
    })
    .join(" | ")
}

fn Bundle.images(self) -> List<ImageId> { @sheets().map(sheet => sheet.image) }

test "one sequence runs through the binders, and is renumbered until it's circulated" {
  var bundle = draft()
  expect bundle.shown() == "1 2 3 4 5 | 6 7 8 9"
  _ = bundle.add_document("Notice", [1, 2], :before(claim_form))
  expect bundle.shown() == "1 2 3 4 5 6 7 | 8 9 10 11"
  expect bundle.images()[..3] == [1, 2, 101]
}

test "late documents get inserted labels, in the binder that they were put in" {
  var bundle = circulated()
  _ = bundle.add_document("Reply", [1, 2], :after(defence))
  _ = bundle.add_document("Tender", [3], :before(contract))
  _ = bundle.add_document("Rejoinder", [4], :end_of(0))
  _ = bundle.add_document("Invoice", [5], :end_of(1))
  expect bundle.shown() == "1 2 3 4 5 5A 5B 5C | 5D 6 7 8 9 10"
  expect bundle.images()[5..9] == [1, 2, 4, 3]
}

test "binders can be filled in any order" {
  var bundle = Bundle()
  for name in ["A", "B", "C"] { _ = bundle.add_binder(name) }
  for binder in [2, 0, 1] { _ = bundle.add_document("Letter", [binder], :end_of(binder)) }
  expect bundle.images() == [0, 1, 2]
}

test "an edition stays as it was circulated" {
  var bundle = draft()
  first = bundle.sheets()
  expect bundle.has_uncirculated_changes()
  expect bundle.circulate() == 1
  expect not bundle.has_uncirculated_changes()

  _ = bundle.add_document("Reply", [1], :after(defence))
  expect bundle.has_uncirculated_changes()
  expect bundle.circulate() == 2
  expect bundle.sheets_in(1) == first and bundle.sheets_in(2) == bundle.sheets()
  expect bundle.sheets_in(each(-1, 0, 3)) fails :unknown_edition
}

test "bad additions are refused" {
  var bundle = draft()
  expect bundle.add_binder(" Exhibits ") fails :duplicate_binder
  expect bundle.add_binder(" ") fails :bad_name
  expect bundle.add_document([0xff], [1], :end_of(0)) fails :bad_name
  expect bundle.add_document("Reply", [], :end_of(0)) fails :no_pages
  expect bundle.add_document("Reply", [1], :end_of(2)) fails :unknown_binder
  expect bundle.add_document("Reply", [1], :after(each(-1, 3))) fails :unknown_document
}
