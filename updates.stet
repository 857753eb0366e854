// Instructions for bringing an older set up to date.

part of bundle

import ./src/update { Step }

// Steps to follow in order, and a sentence for each, for whoever holds the set.
pub data Instructions {
  steps: List<Step>,
  // The index that's held is out of date. The sentences then end with one more, which says so.
  replaces_index: Bool,
  sentences: List<Text>,
}

const index_sentence = "Replace the index."

// Returns the instructions that turn an edition into the current set. Changes have to be circulated
// first, or a label would reach paper while it could still change. Get `held` from
// `edition_marked`, since a set from another copy of the bundle may have the same number.
export fn Bundle.instructions_from(self, held: Edition) -> Instructions fails Problem {
  claim fails == (@has_uncirculated_changes() or not 1 <= held <= @latest_edition)
  claim if succeeds {
    every step in result.steps { step.is_what_it_says() }
  }

  claim if succeeds {
    update.followed(@sheets_in(held), result.steps) == some(@sheets())
  }

  claim if succeeds and @index() returns current {
    result.replaces_index == (@index_in(held) != current)
  }

  claim if succeeds { result.says_what_it_does() }

  if @has_uncirculated_changes() { fail :uncirculated_changes }

  @instructions_for(held, @sheets(), @index_in(@latest_edition))
}

// Returns the instructions that turn one edition into another, whatever has changed since.
export fn Bundle.instructions_between(self, held: Edition, wanted: Edition) -> Instructions
    fails Problem {
  claim succeeds == (1 <= held <= @latest_edition and 1 <= wanted <= @latest_edition)
  claim if succeeds {
    every step in result.steps { step.is_what_it_says() }
  }

  claim if succeeds {
    update.followed(@sheets_in(held), result.steps) == some(@sheets_in(wanted))
  }

  claim if succeeds {
    result.replaces_index == (@index_in(held) != @index_in(wanted))
  }

  claim if succeeds { result.says_what_it_does() }

  @instructions_for(held, @sheets_in(wanted), @index_in(wanted))
}

fn Bundle.instructions_for(
  self,
  held: Edition,
  sheets: [Sheet],
  index: [IndexEntry],
) -> Instructions fails Problem {
  proved require sheet.are_in_label_order(sheets) and @has_binders_of(sheets)

  steps = update.steps_between(@sheets_in(held), sheets)
  var sentences = steps.map(step => @sentence_for(step))

  replaces_index = @index_in(held) != index
  if replaces_index { sentences.push(index_sentence) }
  Instructions { steps, replaces_index, sentences }
}

// After a sentence for each step comes the one about the index, if it's needed, and nothing else.
spec fn Instructions.says_what_it_does(self) -> Bool {
  if @replaces_index {
    @sentences.size == @steps.size + 1 and @sentences[@steps.size] == index_sentence
  } else {
    @sentences.size == @steps.size
  }
}

spec fn Bundle.has_binders_of(self, sheets: [Sheet]) -> Bool {
  every each in sheets { 0 <= each.binder < @binders.size }
}

fn Bundle.sentence_for(self, step: Step) -> Text {
  proved require step.is_what_it_says()
  proved require @has_binders_of(step.take_out) and @has_binders_of(step.put_in)

  match step.action {
    :remove => "Remove {pages_text(step.take_out)} from {@name_of(step.take_out[0].binder)}."
    :insert => "Insert {pages_text(step.put_in)} {@destination(step)}."
    :replace => "Replace {pages_text(step.put_in)} in {@name_of(step.put_in[0].binder)}."
    :move => {
      source = @name_of(step.take_out[0].binder)
      "Take {pages_text(step.take_out)} from {source}, and file {@destination(step)}."
    }
  }
}

fn Bundle.destination(self, step: Step) -> Text {
  proved require not step.put_in.is_empty() and @has_binders_of(step.put_in)

  first = step.put_in[0]
  if step.after is some(previous) and previous.binder == first.binder {
    "after {previous.label} in {@name_of(first.binder)}"
  } else {
    "at the front of {@name_of(first.binder)}"
  }
}

fn Bundle.name_of(self, binder: BinderId) -> Str {
  require 0 <= binder < @binders.size

  @binders[@rank_of(binder)].name
}

fn pages_text(sheets: [Sheet]) -> Text {
  require not sheets.is_empty()

  range = label.range_text(sheets[0].label, sheets[sheets.size - 1].label)
  pages = if sheets.size == 1 { "page {range}" } else { "the {sheets.size} pages {range}" }
  if sheets[0].tab is some(tab) { "{pages} (tab {tab_text(tab)})" } else { pages }
}
