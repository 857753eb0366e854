// Instructions for bringing an older set up to date.

part of bundle

import ./src/update { Step }

// A binder that needs a new name. Two binders may be swapping theirs, so it's told by its first
// page in the earlier edition. That's none if it had no sheets then.
pub data Renaming { binder: BinderId, first: Label?, from: Text, to: Text }

// What whoever holds a set has to do. Print `sentences` for them. The rest is the same as data.
pub data Instructions {
  // They are in shelf order.
  renamings: List<Renaming>,
  // They have to be followed in order.
  steps: List<Step>,
  // The index that's held is out of date.
  replaces_index: Bool,
  // One for each renaming and then one for each step, so `sentences[i]` needn't be about
  // `steps[i]`. Going back, the steps' come first. If the index is replaced, one more at the end
  // says so.
  sentences: List<Text>,
}

const index_sentence = "Replace the index."

// Returns the instructions that turn an edition into the current set. Changes have to be circulated
// first, or a label would reach paper while it could still change. Get `held` from
// `edition_marked`, since a set from another copy of the bundle may have the same number.
export fn Bundle.instructions_from(self, held: Edition) -> Instructions fails Problem {
  claim fails == (@has_uncirculated_changes() or not 1 <= held <= @latest_edition)
  claim if succeeds {
    every step in result.steps { step.is_what_it_says() }
  }

  claim if succeeds {
    update.followed(@sheets_in(held), result.steps) == some(@sheets())
  }

  claim if succeeds and @index() returns current {
    result.replaces_index == (@index_in(held) != current)
  }

  claim if succeeds {
    @are_renamings(result.renamings, @sheets_in(held), @index_in(held), held, @latest_edition)
  }

  claim if succeeds { @has_its_sentences(result, held, @latest_edition) }

  if @has_uncirculated_changes() { fail :uncirculated_changes }

  current = Issue { edition: @latest_edition, sheets: @sheets(), index: @index_in(@latest_edition) }
  @instructions_for(@issue_of(held), current)
}

// Returns the instructions that turn one edition into another, whatever has changed since.
export fn Bundle.instructions_between(self, held: Edition, wanted: Edition) -> Instructions
    fails Problem {
  claim succeeds == (1 <= held <= @latest_edition and 1 <= wanted <= @latest_edition)
  claim if succeeds {
    every step in result.steps { step.is_what_it_says() }
  }

  claim if succeeds {
    update.followed(@sheets_in(held), result.steps) == some(@sheets_in(wanted))
  }

  claim if succeeds {
    result.replaces_index == (@index_in(held) != @index_in(wanted))
  }

  claim if succeeds {
    earlier = min(held, wanted)
    @are_renamings(result.renamings, @sheets_in(earlier), @index_in(earlier), held, wanted)
  }

  claim if succeeds { @has_its_sentences(result, held, wanted) }

  @instructions_for(@issue_of(held), @issue_of(wanted))
}

// An edition's sheets and index.
data Issue { edition: Edition, sheets: List<Sheet>, index: List<IndexEntry> }

fn Bundle.issue_of(self, edition: Edition) -> Issue fails Problem {
  Issue { edition, sheets: @sheets_in(edition), index: @index_in(edition) }
}

fn Bundle.instructions_for(self, held: Issue, wanted: Issue) -> Instructions {
  proved require sheet.are_in_label_order(wanted.sheets)
  proved require every each in held.sheets + wanted.sheets { 0 <= each.binder < @binders.size }

  steps = update.steps_between(held.sheets, wanted.sheets)

  // The steps use the later edition's names, since only then did every binder have one of its own.
  // So binders are renamed while they have the earlier edition's sheets in them.
  var renamings = List<Renaming>(), sentences = List<Text>()
  if held.edition <= wanted.edition {
    renamings = @renamings_in(held, held.edition, wanted.edition)
    sentences = renaming_sentences(renamings) + step_sentences(steps, @names_in(wanted.edition))
  } else {
    renamings = @renamings_in(wanted, held.edition, wanted.edition)
    sentences = step_sentences(steps, @names_in(held.edition)) + renaming_sentences(renamings)
  }

  replaces_index = held.index != wanted.index
  if replaces_index { sentences.push(index_sentence) }
  Instructions { renamings, steps, replaces_index, sentences }
}

fn Bundle.renamings_in(self, earlier: Issue, held: Edition, wanted: Edition) -> List<Renaming> {
  proved require earlier.edition == min(held, wanted)
  proved require every each in earlier.sheets { 0 <= each.binder < @binders.size }
  claim @are_renamings(result, earlier.sheets, earlier.index, held, wanted)

  firsts = first_labels(earlier.sheets, @binders.size)
  (from, to) = (@names_in(held), @names_in(wanted))
  listed = Set.of(earlier.index.map(entry => entry.binder))
  var renamings = List<Renaming>()
  for at, each in @binders {
    invariant every done in renamings { rank(@binders, done.binder) < at }

    binder = each.id
    if from[binder] == to[binder] or not listed.has(binder) { continue }
    renamings.push(Renaming { binder, first: firsts[binder], from: from[binder], to: to[binder] })
  }

  renamings
}

// Returns the label of each binder's first sheet, by binder.
fn first_labels(set: [Sheet], binders: Size) -> List<Label?> {
  proved require every each in set { 0 <= each.binder < binders }
  claim result.size == binders
  claim every binder, first in result { first == first_label(set, binder) }

  var firsts = List<Label?>.filled(binders, none)
  for at, each in set {
    invariant every binder, first in firsts { first == first_label(set[..at], binder) }

    if firsts[each.binder] is none { firsts[each.binder] = each.label }
  }

  firsts
}

spec fn first_label(set: [Sheet], binder: BinderId) -> Label? {
  set.first_where(each => each.binder == binder)?.label
}

// They are for just those of an index's binders whose names differ in two editions, in shelf order.
// Each gives the first of the set's sheets that's in its binder, if any is.
spec fn Bundle.are_renamings(
  self,
  renamings: [Renaming],
  set: [Sheet],
  index: [IndexEntry],
  held: Edition,
  wanted: Edition,
) -> Bool {
  opaque

  (every each in renamings {
    each.from == @name_in(each.binder, held)
      and each.to == @name_in(each.binder, wanted)
      and each.from != each.to
      and index.any(entry => entry.binder == each.binder)
      and each.first == first_label(set, each.binder)
  })
    and (every binder in @binders {
      not index.any(entry => entry.binder == binder.id)
        or @name_in(binder.id, held) == @name_in(binder.id, wanted)
        or renamings.any(each => each.binder == binder.id)
    })
    and every i in 1..renamings.size {
      rank(@binders, renamings[i - 1].binder) < rank(@binders, renamings[i].binder)
    }
}

// The sentences are the renamings' and the steps', each in their order, and then the one about the
// index if it's needed. The wording of each comes from the code, and is only tested.
spec fn Bundle.has_its_sentences(
  self,
  given: Instructions,
  held: Edition,
  wanted: Edition,
) -> Bool {
  names = @names_in(max(held, wanted))
  if not every step in given.steps { can_be_worded(step, names) } { return false }

  renaming = given.renamings.map(each => renaming_sentence(each))
  filing = given.steps.map(step => step_sentence(step, names))
  body = if wanted < held { filing + renaming } else { renaming + filing }
  given.sentences == if given.replaces_index { body + [index_sentence] } else { body }
}

spec fn can_be_worded(step: Step, names: [Str]) -> Bool {
  step.is_what_it_says() and are_named(step.take_out, names) and are_named(step.put_in, names)
}

spec fn are_named(sheets: [Sheet], names: [Str]) -> Bool {
  every each in sheets { 0 <= each.binder < names.size }
}

fn renaming_sentences(renamings: [Renaming]) -> List<Text> {
  renamings.map(each => renaming_sentence(each))
}

fn renaming_sentence(renaming: Renaming) -> Text {
  state = if renaming.first is some(first) { "starts with page {first}" } else { "is empty" }
  "Rename {renaming.from}, which {state}, to {renaming.to}."
}

fn step_sentences(steps: [Step], names: [Str]) -> List<Text> {
  proved require every step in steps { can_be_worded(step, names) }

  steps.map(step => step_sentence(step, names))
}

fn step_sentence(step: Step, names: [Str]) -> Text {
  proved require can_be_worded(step, names)

  match step.action {
    :remove => "Remove {pages_text(step.take_out)} from {names[step.take_out[0].binder]}."
    :insert => "Insert {pages_text(step.put_in)} {destination(step, names)}."
    :replace => "Replace {pages_text(step.put_in)} in {names[step.put_in[0].binder]}."
    :move => {
      source = names[step.take_out[0].binder]
      "Take {pages_text(step.take_out)} from {source}, and file {destination(step, names)}."
    }
  }
}

fn destination(step: Step, names: [Str]) -> Text {
  proved require not step.put_in.is_empty() and are_named(step.put_in, names)

  first = step.put_in[0]
  if step.after is some(previous) and previous.binder == first.binder {
    "after {previous.label} in {names[first.binder]}"
  } else {
    "at the front of {names[first.binder]}"
  }
}

fn pages_text(sheets: [Sheet]) -> Text {
  require not sheets.is_empty()

  range = label.range_text(sheets[0].label, sheets[sheets.size - 1].label)
  pages = if sheets.size == 1 { "page {range}" } else { "the {sheets.size} pages {range}" }
  if sheets[0].tab is some(tab) { "{pages} (tab {tab_text(tab)})" } else { pages }
}
