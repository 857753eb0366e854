// Someone with a shelf of binders, who knows only what's printed. Binders are named B0, B1 and so
// on.

import ../bundle { IndexEntry }
import ../src/sheet { Sheet }
import ../src/tabs { Tab, tab_text }

// All that's sent out with an edition.
pub data PrintedSet { mark: Text, sheets: List<Sheet>, index: List<IndexEntry> }

data Paper { label: Text, image: Int, tab: Text? }

type Shelf = Map<Text, List<Paper>>

pub fn printed(tab: Tab?) -> Text? { tab.map(given => tab_text(given)) }

// Returns a label's section, which may be empty, and the rest of it.
pub fn halves_of(label: Str) -> (Str, Str) {
  (front, back) = label.cut('/')
  if back is some(number) { (front, number) } else { ("", label) }
}

// Sections sort first. Numbers sort by their value, and other characters as in ASCII.
pub fn sort_key(label: Str) -> Text {
  (section, number) = halves_of(label)
  var key = section.pad_end(3)
  for run in number.bytes.chunks_by(byte => byte.is_digit()) {
    text = run.utf8_lossy()
    key.add(if run[0].is_digit() { text.pad_start(20, '0') } else { text })
  }

  key
}

fn shelf_of(set: [Sheet]) -> Shelf {
  var shelf = Shelf()
  for sheet in set {
    shelf.get_or_insert("B{sheet.binder}", [])
      .push(Paper { label: "{sheet.label}", image: sheet.image, tab: printed(sheet.tab) })
  }

  shelf
}

fn find(papers: [Paper], label: Str) -> Int {
  papers.find_where(paper => paper.label == label) else panic("page {label} isn't there")
}

// Takes a range such as "4–5" out of a binder, and expects it to have the stated number of pages,
// all behind the stated tab.
fn pull(edit shelf: Shelf, binder: Str, range: Str, count: Int, tab: Text?) -> List<Paper> {
  edit papers = shelf.get_or_insert(binder, [])
  (first, last) = range.cut_text("–")
  (start, end) = (find(papers, first), find(papers, last else first) + 1)
  expect end - start == count

  pulled = copy papers[start..end]
  expect pulled.all(paper => paper.tab == tab)
  papers.remove_range(start, end)
  pulled
}

fn file(edit shelf: Shelf, papers: [Paper], words: [Str]) {
  edit binder = shelf.get_or_insert(words[words.size - 1], [])
  at = match words {
    ["at", "the", "front", "of", _] => 0
    ["after", label, "in", _] => find(binder, label) + 1
    else => panic("can't tell where to file them")
  }

  for offset, paper in papers { binder.insert(at + offset, paper) }
}

fn lines_of(index: [IndexEntry]) -> List<Text> {
  index.map(entry => {
    (tab, counts) = (printed(entry.tab) else "no tab", entry.spans.map(span => span.page_count))
    "{tab}, {entry.title}, B{entry.binder}, {entry.pages}, {counts}"
  })
}

pub fn are_alike_on_paper(a: PrintedSet, b: PrintedSet) -> Bool {
  shelf_of(a.sheets) == shelf_of(b.sheets) and lines_of(a.index) == lines_of(b.index)
}

pub fn expect_to_reach(held: PrintedSet, sentences: [Text], wanted: PrintedSet) {
  var shelf = shelf_of(held.sheets), fresh = shelf_of(wanted.sheets), index = lines_of(held.index)
  for at, sentence in sentences {
    if sentence == "Replace the index." {
      expect at == sentences.size - 1 and index != lines_of(wanted.index)
      index = lines_of(wanted.index)
      continue
    }

    words = sentence.trim_suffix(".").words().map(word => word.trim_suffix(","))
    (count, rest) = match words[1..] {
      ["page", ..] => (1, words[2..])
      ["the", number, "pages", ..] => (number.to_int() else panic("no count"), words[4..])
      else => panic("can't read: {sentence}")
    }

    (range, binder) = (rest[0], rest[rest.size - 1])
    tab: Text? = if rest[1] == "(tab" { copy rest[2].trim_suffix(")") } else { none }
    place = rest[if tab is none { 1 } else { 3 }..]

    match words[0] {
      "Remove" => { _ = pull(edit shelf, binder, range, count, tab) }
      "Insert" => file(edit shelf, pull(edit fresh, binder, range, count, tab), place)
      "Take" => file(edit shelf, pull(edit shelf, place[1], range, count, tab), place[4..])
      "Replace" => {
        edit papers = shelf.get_or_insert(binder, [])
        for paper in pull(edit fresh, binder, range, count, tab) {
          papers[find(papers, paper.label)] = paper
        }
      }
      else => panic("can't read: {sentence}")
    }
  }

  shelf.retain((_, papers) => not papers.is_empty())
  expect shelf == shelf_of(wanted.sheets)
  expect index == lines_of(wanted.index)
}
