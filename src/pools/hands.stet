// A pool while it's being rolled. Its dice wait until it's known what's asked of them, since there
// may be far too many ways for them to fall.
part of pools

// Some dice that have been rolled, or some that each have the same throw still to be made.
type Lot = on_table(Pool) | waiting(Throw, count: Size)

fn Lot.size(self) -> Size {
  match self {
    :on_table(pool) => pool.dice.size
    :waiting(_, count) => count
  }
}

// The first lot has all the dice on the table, so hands merge whatever order those were added in.
// The others wait, in the order that they're written.
pub type Hand { lots: List<Lot> }

pub fn Hand.new(take rolled: Pool) -> Hand { Hand { lots: [:on_table(rolled)] } }

fn Hand.table(self) -> read Pool {
  :on_table(pool) = @lots[0] else panic("the table comes first")
  pool
}

pub fn Hand.plus(self, more: Hand) -> Hand {
  var lots: List<Lot> = [:on_table(@table().plus(more.table().dice))]
  lots.extend(@lots[1..])
  lots.extend(more.lots[1..])
  Hand { lots }
}

// Takes a step that changes each die. The dice keep their order.
fn Roller.change_each(edit self, take lots: List<Lot>, step: Step) -> List<Lot> {
  var changed = List<Lot>()
  changed.reserve(2 * lots.size + 2)  // Growing it bit by bit is slower.
  for lot in take lots {
    match take lot {
      :waiting(throw, count) => changed.push(:waiting(@with_change(throw, step), count))
      :on_table(pool) if not pool.dice.any(die => @is_changed(die, step)) =>
        changed.push(:on_table(pool))
      :on_table(pool) => @pick_out(pool, step, edit changed)
    }
  }

  changed
}

// Adds a pool's dice to `lots`. Those that the step changes leave the table.
fn Roller.pick_out(edit self, pool: Pool, step: Step, edit lots: List<Lot>) {
  for run in pool.dice.chunks_by(die => @is_changed(die, step)) {
    if not @is_changed(run[0], step) {
      lots.push(:on_table(Pool(run)))
      continue
    }

    for alike in run.chunks_by(die => die) {
      lots.push(:waiting(@throw_again(alike[0], step), alike.size))
    }
  }
}
