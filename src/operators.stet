// What operators and built-in functions do to values that are already known.
import ./dice { Die, Pool }
import ./mistake { Mistake }
import ./syntax { Arithmetic, Comparison, Operator, Unary }
import ./value { Value, too_large }

// Whether the left side settles the result, so that the right side isn't evaluated.
pub fn is_settled(operator: Operator, left: Value, at: Size) -> Bool {
  match operator {
    :both => not left.to_truth(at)
    :either => left.to_truth(at)
    :compare(_) | :arithmetic(_) => false
  }
}

pub fn apply(operator: Operator, left: Value, right: Value, at: Size) -> Value {
  match operator {
    :both => :truth(left.to_truth(at) and right.to_truth(at))
    :either => :truth(left.to_truth(at) or right.to_truth(at))
    :compare(:equal) => :truth(is_equal(left, right, at))
    :compare(:unequal) => :truth(not is_equal(left, right, at))
    :compare(comparison) => :truth(holds(comparison, left.to_number(at), right.to_number(at)))
    :arithmetic(kind) => :number(calculate(kind, left.to_number(at), right.to_number(at), at))
  }
}

// A word can be compared with anything, since a result may be either "miss" or some damage.
fn is_equal(left: Value, right: Value, at: Size) -> Bool {
  match (left, right) {
    (:word(_), _) | (_, :word(_)) => left == right
    (:truth(truth), _) => truth == right.to_truth(at)
    else => left.to_number(at) == right.to_number(at)
  }
}

pub fn holds(comparison: Comparison, left: Int, right: Int) -> Bool {
  match comparison {
    :equal => left == right
    :unequal => left != right
    :less => left < right
    :at_most => left <= right
    :greater => left > right
    :at_least => left >= right
  }
}

// Division rounds down, as it does in most games' rules.
pub fn calculate(kind: Arithmetic, left: Int, right: Int, at: Size) -> Int {
  // A result is never wrapped or clamped.
  claim if succeeds {
    match kind {
      :add => result == left + right
      :subtract => result == left - right
      :multiply => result == left * right
      :min => result == min(left, right)
      :max => result == max(left, right)
      :divide => is_left_over(left - result * right, right)
      :remainder => is_left_over(result, right) and (left - result) % right == 0
    }
  }

  // It's a mistake only if there's no answer, or it doesn't fit.
  claim succeeds == match kind {
    :add => fits(left + right)
    :subtract => fits(left - right)
    :multiply => fits(left * right)
    :min | :max => true
    :divide => right != 0 and fits(left / right)
    :remainder => right != 0
  }

  if right == 0 and kind is :divide | :remainder {
    fail Mistake { at, message: "this can divide by zero" }
  }

  exact: Int? = match kind {
    :add => left.checked_add(right)
    :subtract => left.checked_sub(right)
    :multiply => left.checked_mul(right)
    :min => min(left, right)
    :max => max(left, right)
    :divide => if right == -1 { left.checked_mul(-1) } else { left.floor_div(right) }
    :remainder => if right == -1 { 0 } else { left.floor_mod(right) }
  }

  exact else fail too_large(at)
}

spec fn fits(number: Int) -> Bool { Int.min_value() <= number <= Int.max_value() }

spec fn is_left_over(remainder: Int, divisor: Int) -> Bool {
  0 <= remainder < divisor or divisor < remainder <= 0
}

pub fn apply_unary(operator: Unary, operand: Value, at: Size) -> Value {
  match operator {
    :opposite => :truth(not operand.to_truth(at))
    :negative => :number(calculate(:subtract, 0, operand.to_number(at), at))
    :absolute if operand.to_number(at) < 0 => apply_unary(:negative, operand, at)
    :absolute | :total => :number(operand.to_number(at))
    :size => :number(operand.to_pool(at).dice.size)
    :only_face => {
      die = operand.to_pool(at).dice.first()
        else fail Mistake { at, message: "this pool can be empty" }
      :number(die.face)
    }
  }
}

// What a value adds to a pool in brackets: its dice, or else a plain number.
pub fn as_pool(value: Value, at: Size) -> Pool {
  if value is :pool(pool) { return pool }
  Pool([Die { face: value.to_number(at), kind: :plain }])
}
