// Instructions for bringing an older set up to date.

part of bundle

import ./src/update { Step }

// Steps to follow in order, and a sentence for each, for whoever holds the set.
pub data Instructions { steps: List<Step>, sentences: List<Text> }

// Returns the instructions that turn an edition into the current set. Changes have to be circulated
// first, or a label would reach paper while it could still change.
export fn Bundle.instructions_from(self, held: Edition) -> Instructions fails Problem {
  claim fails == (@has_uncirculated_changes() or not 1 <= held <= @latest_edition)
  claim if succeeds {
    every step in result.steps { step.is_what_it_says() }
  }

  claim if succeeds {
    update.followed(@sheets_in(held), result.steps) == some(@sheets())
  }

  if @has_uncirculated_changes() { fail :uncirculated_changes }

  @instructions_for(@sheets_in(held), @sheets())
}

// Returns the instructions that turn one edition into another, whatever has changed since.
export fn Bundle.instructions_between(self, held: Edition, wanted: Edition) -> Instructions
    fails Problem {
  claim succeeds == (1 <= held <= @latest_edition and 1 <= wanted <= @latest_edition)
  claim if succeeds {
    every step in result.steps { step.is_what_it_says() }
  }

  claim if succeeds {
    update.followed(@sheets_in(held), result.steps) == some(@sheets_in(wanted))
  }

  @instructions_for(@sheets_in(held), @sheets_in(wanted))
}

fn Bundle.instructions_for(self, held: [Sheet], wanted: [Sheet]) -> Instructions {
  proved require sheet.are_in_label_order(wanted)
  proved require @has_binders_of(held) and @has_binders_of(wanted)

  steps = update.steps_between(held, wanted)
  Instructions { sentences: steps.map(step => @sentence_for(step)), steps }
}

spec fn Bundle.has_binders_of(self, sheets: [Sheet]) -> Bool {
  every each in sheets { 0 <= each.binder < @binders.size }
}

fn Bundle.sentence_for(self, step: Step) -> Text {
  proved require step.is_what_it_says()
  proved require @has_binders_of(step.take_out) and @has_binders_of(step.put_in)

  match step.action {
    :remove => "Remove {pages_text(step.take_out)} from {@binder_name(step.take_out[0])}."
    :insert => "Insert {pages_text(step.put_in)} {@destination(step)}."
    :replace => "Replace {pages_text(step.put_in)} in {@binder_name(step.put_in[0])}."
    :move => {
      source = @binder_name(step.take_out[0])
      "Take {pages_text(step.take_out)} from {source}, and file {@destination(step)}."
    }
  }
}

fn Bundle.destination(self, step: Step) -> Text {
  proved require not step.put_in.is_empty() and @has_binders_of(step.put_in)

  first = step.put_in[0]
  if step.after is some(previous) and previous.binder == first.binder {
    "after {previous.label} in {@binder_name(first)}"
  } else {
    "at the front of {@binder_name(first)}"
  }
}

fn Bundle.binder_name(self, sheet: Sheet) -> Str {
  require 0 <= sheet.binder < @binders.size

  @binders[@rank_of(sheet.binder)].name
}

fn pages_text(sheets: [Sheet]) -> Text {
  require not sheets.is_empty()

  range = label.range_text(sheets[0].label, sheets[sheets.size - 1].label)
  if sheets.size == 1 { "page {range}" } else { "the {sheets.size} pages {range}" }
}
