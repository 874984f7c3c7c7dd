// The outcomes of one answer in order, each with its weight and that of "at least".
part of figures

pub data Row { outcome: Outcome, weight: Nat, this_or_more: Nat }

pub fn rows_of(odds: Distribution<Outcome>) -> List<Row> {
  claim result.map(row => row.outcome) == sorted_rows(odds).map(entry => entry.key)
  claim every row in result { row.weight.value() == weight_of(odds.weights, row.outcome) }
  claim result.sum(row => row.weight.value()) + odds.cut_off.value() == odds.total.value()

  // "At least" counts just the runs that finished with that number or a higher one.
  claim every row in result {
    if row.outcome is :number(least) {
      row.this_or_more.value() == weight_from(odds.weights.entry_list(), least)
    }
  }

  entries = sorted_rows(odds)
  var rows = List<Row>(), this_or_more = Nat.zero()
  for at, entry in reverse entries {
    invariant rows.size == entries.size - at
    invariant every place, row in rows { row.outcome == entries[entries.size - 1 - place].key }
    invariant rows.sum(row => row.weight.value()) == entries[at..].sum(each => each.value.value())
    invariant this_or_more.value() == weight_from(entries[at..], Int.min_value())
    invariant every row in rows {
      row.weight.value() == weight_of(odds.weights, row.outcome)
        and if row.outcome is :number(least) {
          row.this_or_more.value() == weight_from(entries, least)
        }
    }

    if entry.key is :number(_) { this_or_more = this_or_more.add(entry.value) }
    proof higher_numbers_come_later(entries, at)
    rows.push(Row { outcome: entry.key, weight: entry.value, this_or_more })
  }

  rows.reverse()
  rows
}

fn sorted_rows(odds: Distribution<Outcome>) -> List<MapEntry<Outcome, Nat>> {
  claim result.sum(row => row.value.value()) + odds.cut_off.value() == odds.total.value()
  claim is_permutation(result, odds.weights.entry_list()) and numbers_rise(result)

  odds.weights.entry_list().sorted_by(row => row.key.row_order())
}
