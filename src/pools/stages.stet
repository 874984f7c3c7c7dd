// Divides a pool's steps into stages. The steps of one stage are taken in one go, without listing
// the pools between them.
part of pools

// `need` is what's needed of the stage's result.
type Stage { steps: [Step], need: Need }

// The steps that are left, and what's needed after the last of them.
type Stages { left: [Step], need: Need }

// The stage that's taken along with a fresh roll. It may have no steps.
fn Stages.with_roll(edit self) -> Stage { @split_off(usual_count(@left)) }

// A step that rolls dice again takes the usual steps after it along. Any other is a stage by
// itself.
fn Stages.next(edit self) -> Stage? {
  first = try @left.first()
  @split_off(if first.action.rolls() { 1 + usual_count(@left[1..]) } else { 1 })
}

fn Stages.split_off(edit self, count: Size) -> Stage {
  steps = @left[..count]
  @left = @left[count..]
  Stage { steps, need: if @left.is_empty() { @need } else { :dice } }
}

// The usual order of steps is to change each die, then to keep some, and then to count them.
// Returns how many of the steps follow it.
fn usual_count(steps: [Step]) -> Size {
  var at = 0
  while at < steps.size and steps[at].action is :each_die(_) { at += 1 }
  while at < steps.size and steps[at].action is :keep(_) | :drop(_) { at += 1 }
  if at < steps.size and steps[at].action is :count(_) { at + 1 } else { at }
}
