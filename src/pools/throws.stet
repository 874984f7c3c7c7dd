// The chances of one die.
part of pools

// How to roll one die: a first roll, and the steps that then change it because of its own face.
// That roll's face is known if the die was on the table when it exploded. Only `fresh_throw` and
// `with_change` hand out a Throw, and they leave its chances in `Roller.throws`.
type Throw { kind: Kind, first_face: Int? = none, changes: List<Step> = [] }

type Throws = Memo<Throw, Distribution<Die>>

fn Roller.fresh_throw(edit self, kind: Kind) -> Throw {
  throw = Throw { kind }
  if @throws.get(throw) is none { @throws.add(throw, @fresh_die(kind)) }
  throw
}

fn Roller.with_change(edit self, take throw: Throw, step: Step) -> Throw {
  throw.changes.push(step)
  if @throws.get(throw) is not none { return throw }
  before = Throw { ..throw, changes: throw.changes[..throw.changes.size - 1] }
  chances = if before.first_face is some(face) and before.changes.is_empty() {
    @changed(Die { face, kind: before.kind }, step)
  } else {
    before.chances(@throws).then(@max_states, die => @changed(die, step))
  }

  @throws.add(throw, chances)
  throw
}

fn Throw.chances(self, throws: Throws) -> read Distribution<Die> {
  from throws

  throws.get(self) else panic("a throw's chances are remembered when it's made")
}

fn Roller.is_always_cut_off(self, throw: Throw) -> Bool {
  throw.chances(@throws).weights.is_empty()
}

// Takes a die off the table, to reroll it or because it explodes.
fn Roller.throw_again(edit self, die: Die, step: Step) -> Throw {
  if step.action is :reroll_from(_) | :each_die(:reroll(_)) {
    return @fresh_throw(kind_to_roll(die, step))
  }

  @with_change(Throw { kind: die.kind, first_face: die.face }, step)
}

fn Step.change(self) -> Change {
  :each_die(change) = @action else panic("a throw's steps only change each die")
  change
}

fn Roller.is_changed(self, die: Die, step: Step) -> Bool {
  match step.change() {
    :reroll(test) | :explode(test) => step.matches(test, die.face)
    :explode_on_top => @top_face(die.kind) == die.face
  }
}

fn Roller.changed(self, die: Die, step: Step) -> Distribution<Die> {
  if not @is_changed(die, step) { return certain(die) }
  match step.change() {
    :reroll(_) => @fresh_die(kind_to_roll(die, step))
    :explode(test) => @exploded(die, test, step)
    :explode_on_top => @exploded(die, :equal, Step { ..step, argument: die.face })
  }
}

// An exploding die is rolled again for as long as it matches, and its rolls add up to one face.
fn Roller.exploded(self, die: Die, test: Comparison, step: Step) -> Distribution<Die> {
  again = @fresh_die(kind_to_roll(die, step))

  // What the further rolls add, when there may be no more of them, then one, and so on.
  var further = all_cut_off<i128>()
  for _ in 0..@limit {
    further = again.then(@max_states, next => {
      if not step.matches(test, next.face) { return certain<i128>(next.face) }
      further.map(more => more + next.face)
    })
  }

  further.map(more => Die { ..die, face: value.of_total(more + die.face).to_number(step.at) })
}

fn kind_to_roll(die: Die, step: Step) -> Kind {
  if die.kind is :plain {
    fail Mistake { at: step.at, message: "this can reach a plain number, which has no die to roll" }
  }

  die.kind
}

fn Roller.fresh_die(self, kind: Kind) -> Distribution<Die> {
  uniform(@faces(kind).map(face => Die { face, kind }), @max_states)
}

// From the lowest to the highest.
fn Roller.faces(self, kind: Kind) -> List<Int> {
  match kind {
    :sided(sides) => {
      check_size(sides, @max_states)  // The list alone could fill the memory.
      List.filled_by(sides, index => index + 1)
    }
    :custom(rank) => @custom_dice[rank]
    :plain => []
  }
}

fn Roller.top_face(self, kind: Kind) -> Int? {
  match kind {
    :sided(sides) => sides
    :custom(rank) => @custom_dice[rank].last()
    :plain => none
  }
}
