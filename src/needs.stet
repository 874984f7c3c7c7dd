// Works out, from the end of a script backward, what the rest of it needs of each variable. States
// that differ only in what isn't needed can merge, which is what keeps a long fight small.
import ./syntax {
  Block, Expression, Part, Procedure, Question, Statement, Step, Unary, parameter_slot, result_slot,
}
import ./value { Value }

// From the least to the most. `value` is all of a value, except that a pool's total will do.
// `plurality` is that, and whether it's a pool of two or more.
pub type Need = nothing | value | plurality | dice

// A need for each variable, by slot.
pub type Needs = List<Need>

// Returns as much of a value as is needed.
pub fn Need.keep(self, value: Value) -> Value? {
  match (self, value) {
    (:nothing, _) => none
    (:value | :plurality, :pool(pool)) if pool.total() is some(total) =>
      @of_total(total, pool.dice.size)
    (:value, :several(total)) => :number(total)
    else => value
  }
}

// Returns what stands in for a pool of `size` dice, if they aren't needed.
pub fn Need.of_total(self, total: i128, size: Size) -> Value {
  stand_in = value.of_total(total)
  if self is :plurality and size >= 2 and stand_in is :number(sum) {
    :several(sum)
  } else {
    stand_in
  }
}

// Knows what each procedure needs as it starts.
pub type Planner { procedures: List<Start> = [] }

// That depends on what the caller needs of the result.
type Start { by_need: List<Needs> }

pub fn Planner.new(procedures: [Procedure]) -> Planner {
  var planner = Planner {}
  for procedure in procedures {
    by_need = Need.all.map(need => {
      planner.before_block(procedure.body, only_result(procedure.variable_count, need))
    })

    planner.procedures.push(Start { by_need })
  }

  planner
}

pub fn Planner.of_parameter(self, procedure: Size, position: Size, of_result: Need) -> Need {
  @procedures[procedure].by_need[Int(of_result)][parameter_slot(position)]
}

// A result is always kept, since it's what marks a run as having returned.
pub fn only_result(variable_count: Size, need: Need) -> Needs {
  List.filled_by(variable_count, slot => if slot == result_slot {
    greater(need, :value)
  } else {
    :nothing
  })
}

// Returns what's needed after each of a script's parts.
pub fn Planner.after_each_part(self, parts: [Part], variable_count: Size) -> List<Needs> {
  var needs = List.filled(variable_count, Need.nothing), found = List<Needs>()
  for part in reverse parts {
    found.push(needs)
    match part {
      :statement(statement) => needs = @before(statement, needs)
      :question(question) => needs = @before_question(question, needs)
      :compare(sides, _) => for side in sides { needs = @before_question(side, needs) }
    }
  }

  found.reversed()
}

pub fn Planner.before_question(self, question: Question, take needs: Needs) -> Needs {
  @add_reads(edit needs, question.subject, :value)
  if question.assumption is some(assumption) { @add_reads(edit needs, assumption, :value) }
  needs
}

// Returns what's needed after each of a block's statements.
pub fn Planner.after_each(self, block: Block, after: Needs) -> List<Needs> {
  var needs = copy after, found = List<Needs>()
  for statement in reverse block {
    found.push(needs)
    needs = @before(statement, needs)
  }

  found.reversed()
}

pub fn Planner.before_block(self, block: Block, after: Needs) -> Needs {
  var needs = copy after
  for statement in reverse block { needs = @before(statement, needs) }
  needs
}

fn Planner.before(self, statement: Statement, take after: Needs) -> Needs {
  match statement {
    :assign(slot, value) => {
      need = replace(edit after[slot], :nothing)
      @with_reads(after, value, need)
    }
    :branch(condition, when_yes, when_no) =>
      @with_reads(union(@before_block(when_yes, after), @before_block(when_no, after)), condition)
    :loop_while(condition, body) => @of_loop(body, @with_reads(after, condition)).between
    :repeat(times, body) => @with_reads(@of_loop(body, after).between, times)
    :give_back(value) =>
      @with_reads(only_result(after.size, after[result_slot]), value, after[result_slot])
  }
}

// `between` is what's needed when a loop may either end or take any number of further passes. Once
// it's sure to take another, what that pass replaces isn't needed.
pub data Loop { between: Needs, before_pass: Needs }

pub fn Planner.of_loop(self, body: Block, take needs: Needs) -> Loop {
  loop {
    before_pass = @before_block(body, needs)
    wider = union(needs, before_pass)
    if wider == needs { return Loop { between: needs, before_pass } }
    needs = wider
  }
}

// Adds what an expression reads, when `need` is needed of its result.
pub fn Planner.with_reads(
  self,
  take needs: Needs,
  expression: Expression,
  need: Need = :value,
) -> Needs {
  @add_reads(edit needs, expression, need)
  needs
}

fn Planner.add_reads(self, edit needs: Needs, expression: Expression, need: Need) {
  // Even a result that nobody uses is worked out, since it may hold a mistake.
  if expression.form is :variable(slot, _) {
    needs[slot] = greater(needs[slot], greater(need, :value))
  }

  @each_operand(expression, need, (operand, needed) => @add_reads(edit needs, operand, needed))
}

// Visits each operand of an expression, with what's needed of it when `need` is needed of the
// whole.
pub fn Planner.each_operand(self, expression: Expression, need: Need, visit: fn(Expression, Need)) {
  match expression.form {
    :constant(_) | :variable(_, _) => {}
    :call(procedure, arguments) => for at, argument in arguments {
      visit(argument, @of_parameter(procedure, at, need))
    }
    :roll(roll) => {
      visit(roll.count, :value)
      if roll.faces is :numbered(sides) { visit(sides, :value) }
    }
    :gather(items) => for item in items { visit(item, :dice) }
    :steps(pool, steps) => {
      visit(pool, :dice)
      for step in steps { visit(step.argument, of_argument(step)) }
    }
    :unary(operator, operand) => visit(operand, of_operand(operator))
    :chain(first, links) => {
      visit(first, :value)
      for link in links { visit(link.operand, :value) }
    }
  }
}

pub fn of_operand(operator: Unary) -> Need {
  if operator.needs_dice { :dice } else { :value }
}

pub fn of_argument(step: Step) -> Need {
  if step.looks_like_call { :plurality } else { :value }
}

// Whether `a` needs the dice of a pool that `b` doesn't.
pub fn has_more_dice(a: Needs, b: Needs) -> Bool {
  for slot, need in a {
    if need is :dice and b[slot] is not :dice { return true }
  }

  false
}

fn union(a: Needs, b: Needs) -> Needs { List.filled_by(a.size, slot => greater(a[slot], b[slot])) }

pub fn greater(a: Need, b: Need) -> Need {
  if Int(a) > Int(b) { a } else { b }
}
