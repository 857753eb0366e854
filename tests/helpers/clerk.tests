// Someone with a shelf of binders, who knows only what's printed. A binder's name is one word.

import ../../bundle { IndexEntry }
import ../../src/sheet { Sheet }
import ../../src/tabs { Tab, tab_text }

// All that's sent out with an edition.
pub data PrintedSet { mark: Text, sheets: List<Sheet>, index: List<IndexEntry> }

data Paper { label: Text, image: Int, tab: Text? }

type Shelf = Map<Text, List<Paper>>

pub fn printed(tab: Tab?) -> Text? { tab.map(given => tab_text(given)) }

// Returns a label's section, which may be empty, and the rest of it.
pub fn halves_of(label: Str) -> (Str, Str) {
  (front, back) = label.cut('/')
  if back is some(number) { (front, number) } else { ("", label) }
}

// Sections sort first. Numbers sort by their value, and other characters as in ASCII.
pub fn sort_key(label: Str) -> Text {
  (section, number) = halves_of(label)
  var key = section.pad_end(3)
  for run in number.bytes.chunks_by(byte => byte.is_digit()) {
    text = run.utf8_lossy()
    key.add(if run[0].is_digit() { text.pad_start(20, '0') } else { text })
  }

  key
}

// It has every binder that's in the index, even an empty one.
fn shelf_of(set: PrintedSet) -> Shelf {
  names = Map.of(set.index, entry => (entry.binder, entry.binder_name))
  var shelf = Shelf()
  for _, name in names { shelf[name] = [] }
  for sheet in set.sheets {
    shelf.get_or_insert(names[sheet.binder], [])
      .push(Paper { label: "{sheet.label}", image: sheet.image, tab: printed(sheet.tab) })
  }

  shelf
}

fn find(papers: [Paper], label: Str) -> Int {
  papers.find_where(paper => paper.label == label) else panic("page {label} isn't there")
}

// Takes a range such as "4–5" out of a binder, and expects it to have the stated number of pages,
// all behind the stated tab.
fn pull(edit shelf: Shelf, binder: Str, range: Str, count: Int, tab: Text?) -> List<Paper> {
  edit papers = shelf.get_or_insert(binder, [])
  (first, last) = range.cut_text("–")
  (start, end) = (find(papers, first), find(papers, last else first) + 1)
  expect end - start == count

  pulled = copy papers[start..end]
  expect pulled.all(paper => paper.tab == tab)
  papers.remove_range(start, end)
  pulled
}

// Takes a range out of the new printing, whatever its binder is called there.
fn pull_fresh(edit fresh: Shelf, range: Str, count: Int, tab: Text?) -> List<Paper> {
  (first, _) = range.cut_text("–")
  binder = fresh.keys().first_where(name => fresh[name].any(paper => paper.label == first))
    else panic("page {first} wasn't printed")
  pull(edit fresh, binder, range, count, tab)
}

// Follows sentences that each rename a binder. Afterward no two may share a name, even if one is
// empty. But going back, the steps have emptied the later binders, and those are put aside.
fn rename(edit shelf: Shelf, sentences: [Text], is_going_back: Bool) {
  var renamed = Shelf()
  for sentence in sentences {
    words = words_of(sentence)
    (from, to) = (words[1], words[words.size - 1])

    // An earlier index may have an empty binder that the later one doesn't.
    if is_going_back { _ = shelf.get_or_insert(from, []) }
    papers = shelf.swap_remove(from) else panic("there's no {from}")
    state = if papers.first() is some(first) {
      "starts with page {first.label}"
    } else {
      "is empty"
    }

    expect sentence == "Rename {from}, which {state}, to {to}."
    expect from != to and not renamed.has(to)
    renamed[to] = papers
  }

  for name, papers in renamed {
    if shelf.get(name) is some(other) { expect is_going_back and other.is_empty() }
    shelf[name] = papers
  }
}

fn edition_of(set: PrintedSet) -> Int { set.mark.cut('-').0.to_int() else panic("it has no mark") }

fn words_of(sentence: Str) -> List<Str> {
  sentence.trim_suffix(".").words().map(word => word.trim_suffix(","))
}

fn file(edit shelf: Shelf, papers: [Paper], words: [Str]) {
  edit binder = shelf.get_or_insert(words[words.size - 1], [])
  at = match words {
    ["at", "the", "front", "of", _] => 0
    ["after", label, "in", _] => find(binder, label) + 1
    else => panic("can't tell where to file them")
  }

  for offset, paper in papers { binder.insert(at + offset, paper) }
}

fn lines_of(index: [IndexEntry]) -> List<Text> {
  index.map(entry => {
    (tab, counts) = (printed(entry.tab) else "no tab", entry.spans.map(span => span.page_count))
    "{tab}, {entry.title}, {entry.binder_name}, {entry.pages}, {counts}"
  })
}

pub fn are_alike_on_paper(a: PrintedSet, b: PrintedSet) -> Bool {
  shelf_of(a) == shelf_of(b) and lines_of(a.index) == lines_of(b.index)
}

fn in_use(take shelf: Shelf) -> Shelf {
  shelf.retain((_, papers) => not papers.is_empty())
  shelf
}

pub fn expect_to_reach(held: PrintedSet, sentences: [Text], wanted: PrintedSet) {
  var shelf = shelf_of(held), fresh = shelf_of(wanted), index = lines_of(held.index)
  var renamings = List<Text>()
  for at, sentence in sentences {
    // Binders may be swapping names, so those in a row are done together.
    if sentence.starts_with("Rename ") {
      renamings.push(sentence)
      continue
    }

    rename(edit shelf, replace(edit renamings, []), edition_of(wanted) < edition_of(held))
    if sentence == "Replace the index." {
      expect at == sentences.size - 1 and index != lines_of(wanted.index)
      index = lines_of(wanted.index)
      continue
    }

    words = words_of(sentence)
    (count, rest) = match words[1..] {
      ["page", ..] => (1, words[2..])
      ["the", number, "pages", ..] => (number.to_int() else panic("no count"), words[4..])
      else => panic("can't read: {sentence}")
    }

    (range, binder) = (rest[0], rest[rest.size - 1])
    tab: Text? = if rest[1] == "(tab" { copy rest[2].trim_suffix(")") } else { none }
    place = rest[if tab is none { 1 } else { 3 }..]

    match words[0] {
      "Remove" => { _ = pull(edit shelf, binder, range, count, tab) }
      "Insert" => file(edit shelf, pull_fresh(edit fresh, range, count, tab), place)
      "Take" => file(edit shelf, pull(edit shelf, place[1], range, count, tab), place[4..])
      "Replace" => {
        edit papers = shelf.get_or_insert(binder, [])
        for paper in pull_fresh(edit fresh, range, count, tab) {
          papers[find(papers, paper.label)] = paper
        }
      }
      else => panic("can't read: {sentence}")
    }
  }

  expect renamings.is_empty() and in_use(shelf) == in_use(shelf_of(wanted))
  expect index == lines_of(wanted.index)
}
