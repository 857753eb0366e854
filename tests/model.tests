// Runs random changes on a bundle and on plain lists of pages, and checks each rule after each one.
// Labels, instructions, citations and the index are read as the text that a lawyer would see.

import random
import ../bundle { Bundle, Instructions, NewPage, Place }
import ../src/section { section_text }
import ../src/sheet { Sheet }
import ./helpers/clerk { PrintedSet }
import ./helpers/numbering
import ./helpers/placing { Slot }
import ./helpers/reader { Mention }

type Kind =
  | add
  | move
  | insert
  | withdraw_page
  | withdraw_document
  | replace_page
  | replace_document
  | retitle
  | add_binder
  | rename_binder
  | split
  | cite
  | cite_in
  | remove_citation
  | circulate

// The numbers choose among whatever pages and places there are at the time.
data Change { kind: Kind, a: u8, b: u8, c: u8 }

data Leaf { page: Int, document: Int, image: Int, binder: Int }

type Model {
  // The sections that a new binder may be given. An empty one stands for none.
  sections: List<Text>,
  binders: List<Int> = [],
  // By binder.
  section_of: List<Text> = [],
  names: List<Text> = [],
  leaves: List<Leaf> = [],
  last_image: Int = 0,
  titles: Map<Int, Text> = Map(),
  citations: Map<Int, List<Leaf>> = Map(),
  removed_citations: List<Int> = [],
  editions: List<PrintedSet> = [],
  // What `names` was as each edition went out.
  past_names: List<List<Text>> = [],
  // The document of each page that has been circulated.
  circulated: Map<Int, Int> = Map(),
  // The section that each move was to. One that passes only withdrawn pages leaves `leaves` alone.
  moves: List<Text> = [],
}

fn Model.new_images(edit self, count: Int) -> List<Int> {
  @last_image += count
  List.filled_by(count, offset => @last_image - offset)
}

// It's the lowest that's free, so that names often pass from one binder to another.
fn Model.free_name(self) -> Text {
  var number = 0
  while @names.has("B{number}") { number += 1 }
  "B{number}"
}

fn Model.add_binder(edit self, edit real: Bundle, choice: Int) {
  (name, section) = (@free_name(), copy @sections[choice % @sections.size])
  binder = if section == "" { real.add_binder(name) } else { real.add_binder(name, section) }
  @binders.insert(@binders.count(each => @section_of[each] <= section), binder)
  @section_of.push(section)
  @names.push(name)
}

fn Model.rename_binder(edit self, edit real: Bundle, change: Change) {
  (binder, other) = (Int(change.a) % @names.size, Int(change.b) % @names.size)
  before = copy real
  if other == binder {
    real.rename_binder(binder, @names[other])
  } else {
    expect real.rename_binder(binder, @names[other]) fails :duplicate_binder
  }

  expect real == before

  @names[binder] = @free_name()
  real.rename_binder(binder, " {@names[binder]} ")
  expect real.sheets() == before.sheets() and real.current_citations() == before.current_citations()
}

fn Model.range_of(self, document: Int) -> (Int, Int) {
  start = @leaves.find_where(leaf => leaf.document == document) else panic("it has pages")
  (start, start + @leaves.count(leaf => leaf.document == document))
}

// Returns a place, its position and its binder.
fn Model.place(self, change: Change) -> (Place, Int, Int) {
  if change.b % 3 == 0 or @leaves.is_empty() {
    rank = Int(change.a) % @binders.size
    at = @leaves.count(leaf => @binders[..rank + 1].has(leaf.binder))
    return (:end_of(@binders[rank]), at, @binders[rank])
  }

  document = @leaves[Int(change.a) % @leaves.size].document
  (start, end) = @range_of(document)
  if change.b % 3 == 1 {
    (:before(document), start, @leaves[start].binder)
  } else {
    (:after(document), end, @leaves[end - 1].binder)
  }
}

fn Model.is_inside_document(self, at: Int) -> Bool {
  0 < at < @leaves.size and @leaves[at - 1].document == @leaves[at].document
}

fn Model.put(edit self, at: Int, pages: [Int], images: [Int], document: Int, binder: Int) {
  for i, page in pages {
    @leaves.insert(at + i, Leaf { page, document, image: images[i], binder })
  }
}

fn Model.slots(self, real: Bundle) -> List<Slot> { placing.slots_of(real, @circulated) }

// Checks which withdrawn pages a document went behind, if it was put after another.
fn Model.check_place(self, real: Bundle, before: [Slot], document: Int, place: Place) {
  :after(other) = place else return
  first = real.pages_of(document)[0]
  if other == document {
    placing.expect_at(before, placing.find(before, first), @slots(real), first)
  } else {
    rest = before.filter(slot => slot.document != document)
    placing.expect_at(rest, placing.after(rest, other), @slots(real), first)
  }
}

fn Model.add(edit self, edit real: Bundle, change: Change) {
  (place, at, binder) = @place(change)

  // Now and then a document is long enough to run past Z.
  images = @new_images(if change.c % 16 == 15 { 30 } else { 1 + Int(change.c) % 3 })
  if @is_inside_document(at) {
    expect real.add_document("Letter", images, place) fails :inside_document
    return
  }

  (title, before) = ("Letter {@last_image}", @slots(real))
  document = real.add_document(title, images, place)
  @check_place(real, before, document, place)
  @titles[document] = title
  @put(at, real.pages_of(document), images, document, binder)
}

fn Model.move(edit self, edit real: Bundle, document: Int, change: Change) {
  (place, at, binder) = @place(change)
  if @editions.any(set => set.sheets.any(sheet => sheet.document == document)) {
    expect real.move_document(document, place) fails :already_circulated
  } else if @is_inside_document(at) {
    expect real.move_document(document, place) fails :inside_document
  } else {
    before = @slots(real)
    real.move_document(document, place)
    @check_place(real, before, document, place)
    @moves.push(@section_of[binder])
    moved = @leaves.filter(leaf => leaf.document == document).map(leaf => Leaf { ..leaf, binder })
    @leaves = @leaves[..at].filter(leaf => leaf.document != document)
      + moved
      + @leaves[at..].filter(leaf => leaf.document != document)
  }
}

fn Model.insert(edit self, edit real: Bundle, at: Int, change: Change) {
  (leaf, before) = (@leaves[at], @slots(real))
  images = @new_images(1 + Int(change.a) % 2)
  is_after = change.b % 2 == 0
  pages = real.insert_pages(images, if is_after { :after } else { :before }, leaf.page)
  @put(if is_after { at + 1 } else { at }, pages, images, leaf.document, leaf.binder)

  var gap = placing.find(before, leaf.page)
  if is_after {
    is_last = gap == placing.last_sheet_of(before, leaf.document)
    gap = if is_last { placing.end_of(before, leaf.document) } else { gap + 1 }
  }

  placing.expect_at(before, gap, @slots(real), pages[0])
}

// Each old page is kept, corrected or dropped, and may get a new page in front of it.
fn Model.replace_document(edit self, edit real: Bundle, document: Int, seed: Int) {
  var rng = random.new(seed), version = List<NewPage>(), binders = List<Int>()
  (start, end) = @range_of(document)
  for leaf in copy @leaves[start..end] {
    if rng.below(4) == 0 {
      version.push(NewPage { image: @new_images(1)[0], replaces: none })
    }

    if rng.below(3) == 0 { continue }
    image = if rng.below(2) == 0 { leaf.image } else { @new_images(1)[0] }
    version.push(NewPage { image, replaces: leaf.page })
    binders.grow_to(version.size, leaf.binder)
  }

  if version.is_empty() or rng.below(2) == 0 {
    version.push(NewPage { image: @new_images(1)[0], replaces: none })
  }

  binders.grow_to(version.size, @leaves[end - 1].binder)

  before = copy real
  pages = real.replace_document(document, version)
  expect pages.size == version.size
  if version[version.size - 1].replaces is none {
    slots = @slots(before)
    placing.expect_at(slots, placing.end_of(slots, document), @slots(real), pages[pages.size - 1])
  }

  // In one binder, it makes no difference which of the dropped pages were withdrawn first.
  if @leaves[start].binder == @leaves[end - 1].binder {
    first = before.pages_of(document).filter(page => not pages.has(page) and rng.below(3) > 0)
    var other = copy before
    other.withdraw_pages(first.last_items(end - start - 1))
    _ = other.replace_document(document, version)
    expect other == real
  }

  @leaves.remove_range(start, end)
  for i, new_page in version {
    @put(start + i, [new_page.replaces else pages[i]], [new_page.image], document, binders[i])
  }
}

// Tries any two pages that were ever circulated, and then cites a few of the edition's sheets.
fn Model.cite_in(edit self, edit real: Bundle, change: Change) {
  expect real.cite_in(@editions.size + 1, 0, 0) fails :unknown_edition
  if @circulated.is_empty() { return }

  edition = 1 + Int(change.a) % @editions.size
  held = leaves_of(@editions[edition - 1].sheets)
  pages = @circulated.keys()
  (first, last) = (pages[Int(change.b) % pages.size], pages[Int(change.c) % pages.size])
  match (held.find_where(leaf => leaf.page == first), held.find_where(leaf => leaf.page == last)) {
    (some(start), some(end)) if start <= end => {
      @citations[real.cite_in(edition, first, last)] = copy held[start..end + 1]
    }
    (some(_), some(_)) => expect real.cite_in(edition, first, last) fails :out_of_order
    else => expect real.cite_in(edition, first, last) fails :not_in_edition
  }

  if held.is_empty() { return }
  cited = held[Int(change.c) % held.size..].first_items(1 + Int(change.b) % 4)
  @citations[real.cite_in(edition, cited[0].page, cited[cited.size - 1].page)] = copy cited
}

fn leaves_of(sheets: [Sheet]) -> List<Leaf> {
  sheets.map(sheet => {
    Leaf { page: sheet.page, document: sheet.document, image: sheet.image, binder: sheet.binder }
  })
}

fn Model.remove_citation(edit self, edit real: Bundle, choice: Int) {
  for id in @removed_citations { expect real.remove_citation(id) fails :unknown_citation }
  if @citations.is_empty() { return }

  removed = @citations.keys()[choice % @citations.size]
  real.remove_citation(removed)
  @citations.retain((id, _) => id != removed)
  @removed_citations.push(removed)
}

fn Model.apply(edit self, edit real: Bundle, change: Change) {
  if @leaves.is_empty() { return @add(edit real, change) }

  at = Int(change.c) % @leaves.size
  leaf = @leaves[at]
  match change.kind {
    :add => @add(edit real, change)
    :move => @move(edit real, leaf.document, change)
    :insert => @insert(edit real, at, change)
    :withdraw_page => {
      real.withdraw_pages([leaf.page])
      _ = @leaves.remove(at)
    }
    :withdraw_document => {
      real.withdraw_document(leaf.document)
      @leaves.retain(each => each.document != leaf.document)
    }
    :replace_page => {
      @leaves[at].image = @new_images(1)[0]
      real.replace_page(leaf.page, @leaves[at].image)
    }
    :replace_document => @replace_document(edit real, leaf.document, Int(change.a))
    :retitle => {
      // A withdrawn document can be retitled too, since it may still be in the index.
      document = @titles.keys()[Int(change.a) % @titles.size]
      real.retitle(document, " Note {change.b} ")
      @titles[document] = "Note {change.b}"
    }
    :add_binder => @add_binder(edit real, Int(change.a))
    :rename_binder => @rename_binder(edit real, change)
    :split => {
      @section_of.push(@section_of[leaf.binder])
      name = @free_name()
      binder = real.split_binder(leaf.page, name)
      @names.push(name)
      @binders.insert((@binders.find(leaf.binder) else panic("it's listed")) + 1, binder)
      for edit each in @leaves[at..] {
        if each.binder == leaf.binder { each.binder = binder }
      }
    }
    :cite => {
      end = min(at + 1 + Int(change.a) % 4, @leaves.size)
      id = real.cite(leaf.page, @leaves[end - 1].page)
      expect not @citations.has(id) and not @removed_citations.has(id)
      @citations[id] = copy @leaves[at..end]
    }
    :cite_in => @cite_in(edit real, change)
    :remove_citation => @remove_citation(edit real, Int(change.a))
    :circulate => @circulate(edit real)
  }
}

fn Model.circulate(edit self, edit real: Bundle) {
  current = real.sheets()
  for leaf in copy @leaves { @circulated[leaf.page] = leaf.document }
  expect real.circulate() == @editions.size + 1
  expect real.sheets() == current
  @editions.push(PrintedSet {
    mark: real.mark_of(real.edition()),
    sheets: current,
    index: real.index(),
  })

  @past_names.push(@names)
  for index, held in @editions {
    expect set_in(real, index + 1) == held
    @check_instructions(index, real.instructions_from(index + 1), @editions.size - 1)
  }
}

fn Model.last_set(self) -> PrintedSet {
  @editions.last() else PrintedSet { mark: "", sheets: [], index: [] }
}

fn set_in(real: Bundle, edition: Int) -> PrintedSet {
  PrintedSet {
    mark: real.mark_of(edition),
    sheets: real.sheets_in(edition),
    index: real.index_in(edition),
  }
}

// `from` and `to` are positions in `editions`.
fn Model.check_instructions(self, from: Int, instructions: Instructions, to: Int) {
  (held, wanted) = (@editions[from], @editions[to])
  clerk.expect_to_reach(held, instructions.sentences, wanted)
  expect instructions.replaces_index == instructions.sentences.has("Replace the index.")

  // Each binder in the earlier index is renamed if its name differs, in the order of the shelf.
  listed =
    @binders.filter(binder => @editions[min(from, to)].index.any(entry => entry.binder == binder))
  expect instructions.renamings.map(each => (each.binder, each.from, each.to))
    == listed
      .map(binder => (binder, @past_names[from][binder], @past_names[to][binder]))
      .filter(((_, was, now)) => was != now)

  // Sheets that are already right are left alone.
  expect instructions.steps.all(step => step.take_out.all(sheet => not wanted.sheets.has(sheet)))

  // No step could have been part of the one before. Sheets that lie together are removed together,
  // even if others are to go among them.
  for at, step in instructions.steps {
    earlier = instructions.steps[..at].last_where(each => {
      step.action != :remove or each.action == :remove
    })

    if earlier is some(previous) and previous.action == step.action {
      expect is_parted(held.sheets, previous.take_out, step.take_out)
        or is_parted(wanted.sheets, previous.put_in, step.put_in)
    }
  }
}

// Two runs of a set are in different binders, or in different documents of a section, or have other
// sheets between them.
fn is_parted(set: [Sheet], first: [Sheet], second: [Sheet]) -> Bool {
  end = first.last() else return false
  if end.tab is not none and end.document != second[0].document { return true }
  end.binder != second[0].binder or set.find(end).map(at => at + 1) != set.find(second[0])
}

// Goes forward or back between any two editions, whatever has changed since.
fn Model.check_editions(self, real: Bundle, change: Change) {
  expect real.edition() == @editions.size
  if @editions.is_empty() { return }

  (held, wanted) = (Int(change.a) % @editions.size, Int(change.b) % @editions.size)
  expect set_in(real, held + 1) == @editions[held]
  expect real.edition_marked(@editions[held].mark) == held + 1
  @check_instructions(held, real.instructions_between(held + 1, wanted + 1), wanted)
}

fn Model.check(self, real: Bundle, change: Change) {
  sheets = real.sheets()
  expect @leaves == leaves_of(sheets)

  expect real.list_binders().map(binder => (binder.id, binder.name, section_text(binder.section)))
    == @binders.map(binder => (binder, @names[binder], @section_of[binder]))
  last = @last_set()
  expect real.has_uncirculated_changes() == (sheets != last.sheets or real.index() != last.index)

  labels = sheets.map(sheet => "{sheet.label}")
  keys = labels.map(label => clerk.sort_key(label))
  expect every i in 1..keys.size { keys[i - 1] < keys[i] }
  for i, leaf in @leaves {
    (section, number) = clerk.halves_of(labels[i])
    expect section == @section_of[leaf.binder]
    if @editions.is_empty() {
      expect number == "{@leaves[..i + 1].count(each => @section_of[each.binder] == section)}"
    }
  }

  // One label for each page, and one page for each label, across everything that was ever printed.
  var label_of = Map<Int, Text>(), page_of = Map<Text, Int>()
  for sheet in @editions.flat_map(set => set.sheets) + sheets {
    label = "{sheet.label}"
    expect label_of.get_or_insert(sheet.page, label) == label
    expect page_of.get_or_insert(label, sheet.page) == sheet.page
  }

  check_lookups(real, page_of, change)
  @check_editions(real, change)
  in_use = page_of.keys().sorted_by(label => clerk.sort_key(label))
  numbering.check_labels(in_use, label => @circulated.has(page_of[label]))
  tab_of = numbering.checked_tabs(real, @editions)
  @check_citations(real, label_of, tab_of, in_use)
  check_index(real, sheets, page_of.size)
  @check_printed_index(real, page_of, in_use)
}

// A label finds its own page, even a withdrawn one, and a label that no page has finds nothing.
fn check_lookups(real: Bundle, page_of: Map<Text, Int>, change: Change) {
  labels = page_of.keys()
  var tried: List<Text> = ["{1 + Int(change.a)}"]
  if not labels.is_empty() {
    chosen = labels[Int(change.b) % labels.size]
    inserted = if chosen[chosen.size - 1].is_digit() { "{chosen}A" } else { "{chosen}1" }
    tried.extend([chosen, inserted, labels[labels.size - 1]])
  }

  for label in tried {
    if page_of.get(label) is some(page) {
      expect real.page_labelled(label) == page
    } else {
      expect real.page_labelled(label) fails :unknown_page
    }
  }
}

fn Model.check_citations(
  self,
  real: Bundle,
  label_of: Map<Int, Text>,
  tab_of: Map<Int, Text>,
  in_use: [Text],
) {
  citations = real.current_citations()
  expect citations.map(citation => citation.id) == @citations.keys()
  for citation in citations {
    cited = @citations[citation.id]
    expect citation.pages.map(each => each.page) == cited.map(leaf => leaf.page)
    for i, each in citation.pages {
      expect each.label.map(label => "{label}") == label_of.get(each.page)
      expect clerk.printed(each.tab)
        == if each.label is none { none } else { tab_of.get(cited[i].document) }
      now = @leaves.first_where(leaf => leaf.page == each.page)
      expect (each.status == :withdrawn) == (now is none)
      expect (each.status == :standing) == (now?.image == cited[i].image)
    }

    mentions = cited.filter_map(leaf => {
      Mention { label: try label_of.get(leaf.page), remark: @remark_on(leaf, tab_of) }
    })

    reader.expect_citation(citation.text, in_use, mentions, cited.size - mentions.size)
    expect citation.is_provisional
      == cited.any(leaf => label_of.has(leaf.page) and not @circulated.has(leaf.page))
  }
}

fn Model.remark_on(self, cited: Leaf, tab_of: Map<Int, Text>) -> Text {
  var notes = List<Text>()
  if tab_of.get(cited.document) is some(tab) { notes.push("tab {tab}") }
  match @leaves.first_where(leaf => leaf.page == cited.page) {
    none => notes.push("withdrawn")
    some(now) => if now.image != cited.image { notes.push("replaced") }
  }

  if notes.is_empty() { "" } else { "({notes.join(", ")})" }
}

// Read from top to bottom, the index names every label once, in order, under its document's title.
fn Model.check_printed_index(self, real: Bundle, page_of: Map<Text, Int>, in_use: [Text]) {
  standing = Map.of(@leaves, leaf => (leaf.page, leaf))
  entries = real.index()
  var listed = List<Text>()
  for entry in entries {
    expect entry.title == @titles[entry.document] and entry.binder_name == @names[entry.binder]
    mentions = reader.mentions_in(entry.pages, in_use)
    expect entry.is_provisional == mentions.any(each => not @circulated.has(page_of[each.label]))
    for each in mentions {
      listed.push(each.label)
      page = page_of[each.label]
      if standing.get(page) is some(leaf) {
        expect each.remark == "" and (leaf.document, leaf.binder) == (entry.document, entry.binder)
      } else {
        expect each.remark == "(withdrawn)" and @circulated[page] == entry.document
      }
    }
  }

  expect listed == in_use
  expect every i in 1..entries.size {
    entries[i - 1].document != entries[i].document or entries[i - 1].binder != entries[i].binder
  }
}

fn check_index(real: Bundle, sheets: [Sheet], labels_used: Int) {
  var at = 0, listed = 0
  for entry in real.index() {
    for span in entry.spans {
      listed += span.page_count
      if span.status == :withdrawn { continue }
      run = sheets[at..at + span.page_count]
      expect run[0].label == span.first and run[run.size - 1].label == span.last
      expect run.all(sheet => sheet.document == entry.document and sheet.binder == entry.binder)
      at += run.size
    }
  }

  expect at == sheets.size and listed == labels_used
}

// Returns the model of a bundle that was empty, and now has two binders.
fn start(edit real: Bundle, has_sections: Bool) -> Model {
  var model = Model { sections: if has_sections { ["B", "A", "", "AA"] } else { [""] } }
  for choice in 0..2 { model.add_binder(edit real, choice) }
  model
}

// Returns a section's pages, and how many documents have been moved to it or within it.
fn Model.state_of(self, section: Str) -> (List<Leaf>, Int) {
  (@leaves.filter(leaf => @section_of[leaf.binder] == section), @moves.count(to => to == section))
}

fn run(changes: [Change], has_sections: Bool) {
  var real = Bundle(), model = start(edit real, has_sections)
  for change in changes {
    before = model.sections.map(each => (model.state_of(each), numbering.shown_in(real, each)))
    model.apply(edit real, change)

    // A section whose pages weren't touched has the same labels and tabs.
    for at, (state, shown) in before {
      section = model.sections[at]
      if model.state_of(section) == state { expect numbering.shown_in(real, section) == shown }
    }

    model.check(real, change)
    expect Bundle.load(real.save()) == real
  }

  model.circulate(edit real)
}

test "any changes keep the rules" (changes: List<Change>) {
  set_time_limit(120s)
  run(changes, has_sections: each(false, true))
}

test "long histories keep the rules" {
  set_time_limit(120s)
  var rng = random.new(each(0..40))
  run(random_changes(edit rng, 140), has_sections: each(false, true))
}

fn random_changes(edit rng: random.Rng, count: Size) -> List<Change> {
  kinds = Kind.all[..] + [Kind.add, Kind.cite, Kind.circulate]
  List.filled_by(count, _ => Change {
    kind: kinds[rng.below(kinds.size)],
    a: u8(rng.below(256)),
    b: u8(rng.below(256)),
    c: u8(rng.below(256)),
  })
}

// A bundle that was loaded from a save, and then changed and circulated.
data Branch { real: Bundle, model: Model }

fn branch(save: [u8], take model: Model, changes: [Change]) -> Branch {
  var real = Bundle.load(save)
  for change in changes { model.apply(edit real, change) }
  model.circulate(edit real)
  Branch { real, model }
}

// Brings each set that one copy circulated to another. It has to be refused, unless that copy has
// the same edition, and then it has to be brought right up to date.
fn check_sets_from(source: Branch, asked: Branch) {
  for at, held in source.model.editions {
    if asked.model.editions.get(at) is some(own) and clerk.are_alike_on_paper(held, own) {
      instructions = asked.real.instructions_from(asked.real.edition_marked(held.mark))
      clerk.expect_to_reach(held, instructions.sentences, asked.model.last_set())
    } else {
      expect asked.real.edition_marked(held.mark) fails :unknown_mark
    }
  }
}

test "a copy updates every set that is its own, and refuses every other" {
  set_time_limit(120s)
  var rng = random.new(each(0..100)), real = Bundle()
  var model = start(edit real, has_sections: each(false, true))
  for change in random_changes(edit rng, rng.below(30)) { model.apply(edit real, change) }

  // They part by only a few changes, so that many are alike or nearly so.
  branches = List.filled_by(6, count => branch(real.save(), model, random_changes(edit rng, count)))
  for source in branches {
    for asked in branches { check_sets_from(source, asked) }
  }
}
