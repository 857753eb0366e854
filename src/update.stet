// Works out the steps that turn an older set into a newer one.

import ./section { no_section }
import ./sheet { Sheet }

pub type Action = remove | insert | replace | move

// Straight behind the sheet `after`, or at the very front if that's none, take out some sheets and
// put in others. Each list is within one binder, and in a section within one document. A move's
// sheets differ only in their binder, so they needn't be printed again.
pub data Step { action: Action, after: Sheet?, take_out: List<Sheet>, put_in: List<Sheet> }

// Someone who goes by a step's action, and by the binder and tab of its first sheet, does all that
// it needs.
pub spec fn Step.is_what_it_says(self) -> Bool {
  is_in_one_place(@take_out) and is_in_one_place(@put_in) and match @action {
    :remove => not @take_out.is_empty() and @put_in.is_empty()
    :insert => @take_out.is_empty() and not @put_in.is_empty()
    :replace => 0 < @take_out.size == @put_in.size
      and every i, have in @take_out { have == Sheet { ..@put_in[i], image: have.image } }
    :move => 0 < @take_out.size == @put_in.size
      and every i, have in @take_out { have == Sheet { ..@put_in[i], binder: have.binder } }
  }
}

spec fn is_in_one_place(sheets: [Sheet]) -> Bool {
  every each in sheets {
    (each.binder, each.tab) == (sheets[0].binder, sheets[0].tab)
      and (each.label.section == no_section or each.document == sheets[0].document)
  }
}

// What a set becomes if the steps are followed in order. It's none if a step can't be followed.
pub spec fn followed(set: [Sheet], steps: [Step]) -> [Sheet]? {
  step = steps.last() else return set
  step_followed(try followed(set, steps[..steps.size - 1]), step)
}

spec fn step_followed(set: [Sheet], step: Step) -> [Sheet]? {
  start = if step.after is some(sheet) { (try set.find(sheet)) + 1 } else { 0 }
  end = start + step.take_out.size
  if end > set.size or set[start..end] != step.take_out { return none }
  set[..start] + step.put_in + set[end..]
}

// Returns the steps from `held` to `wanted`, from front to back.
pub fn steps_between(held: [Sheet], wanted: [Sheet]) -> List<Step> {
  proved require sheet.are_in_label_order(wanted)
  claim followed(held, result) == some(wanted)
  claim every step in result {
    step.is_what_it_says()
      and (every each in step.take_out { held.has(each) })
      and every each in step.put_in { wanted.has(each) }
  }

  var steps = List<Step>(), taken = 0, placed = 0
  while taken < held.size or placed < wanted.size {
    invariant followed(held, steps) == some(wanted[..placed] + held[taken..])

    if first_action(held[taken..], wanted[placed..]) is some(action) {
      size = run_size(action, held[taken..], wanted[placed..])
      step = Step {
        action,
        after: wanted[..placed].last(),
        take_out: held[taken..taken + action.taken_of(size)],
        put_in: wanted[placed..placed + action.placed_of(size)],
      }

      taken += step.take_out.size
      placed += step.put_in.size
      steps.push(step)
    } else {
      taken += 1
      placed += 1
    }
  }

  steps
}

fn Action.taken_of(self, size: Size) -> Size {
  if self == :insert { 0 } else { size }
}

fn Action.placed_of(self, size: Size) -> Size {
  if self == :remove { 0 } else { size }
}

// Returns what has to be done at the front of what's left of the two sets, if anything.
fn first_action(held: [Sheet], wanted: [Sheet]) -> Action? {
  have = held.first() else return if wanted.is_empty() { none } else { :insert }
  want = wanted.first() else return :remove

  if have == want { return none }
  if want.label.is_before(have.label) { return :insert }
  if have == Sheet { ..want, image: have.image } { return :replace }
  if have == Sheet { ..want, binder: have.binder } { return :move }
  :remove
}

// Returns how many sheets in a row need the same action in the same places.
fn run_size(action: Action, held: [Sheet], wanted: [Sheet]) -> Size {
  proved require first_action(held, wanted) == action
  claim 0 < result
    and action.taken_of(result) <= held.size
    and action.placed_of(result) <= wanted.size
  claim every i in 0..action.taken_of(result) { is_filed_with(held[i], held[0]) }
  claim every i in 0..action.placed_of(result) { is_filed_with(wanted[i], wanted[0]) }
  claim if action is :replace | :move {
    every i in 0..result { first_action(held[i..], wanted[i..]) == action }
  }

  if action == :remove { return removal_size(held, wanted) }

  var size = 1
  loop {
    (taken, placed) = (action.taken_of(size), action.placed_of(size))
    if first_action(held[taken..], wanted[placed..]) != action { return size }
    if taken > 0 and not is_filed_with(held[taken], held[0]) { return size }
    if not is_filed_with(wanted[placed], wanted[0]) { return size }
    size += 1
  }
}

// Sheets that lie together are removed together, even if others are to go among them.
fn removal_size(held: [Sheet], wanted: [Sheet]) -> Size {
  for size in 1..held.size {
    next = held[size]
    passed = wanted.partition_point(each => each.label.is_before(next.label))
    is_removed = first_action(held[size..], wanted[passed..]) == :remove
    if not is_removed or not is_filed_with(next, held[0]) { return size }
  }

  held.size
}

// Whether a sheet is in the same binder as another, and behind the same divider.
fn is_filed_with(each: Sheet, first: Sheet) -> Bool {
  each.binder == first.binder
    and each.tab == first.tab
    and (each.label.section == no_section or each.document == first.document)
}
