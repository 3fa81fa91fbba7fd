// A second way to validate a list, in which each row is a value of its own.
part of validate

// Every row of a list, in one or the other. Both are in the input's order.
pub data Sifted<T, E: Owned> { accepted: List<Accepted<T>>, refused: List<Refused<E>> }

pub data Accepted<T> { index: Size, value: T }

// The report's paths start with the row's index.
pub data Refused<E: Owned> { index: Size, report: Invalid<E> }

// Starts a list with `Input.rows`, gives it its keys and rules, and returns it unfinished.
pub type ListChecks<T, E: Owned> = fn(Input<E>) -> Rows<T, E> fails Invalid<E> | E

// Returns the rows that passed and those that didn't. If the value isn't a list or has the wrong
// size, or a rule across rows failed or was skipped, it fails with the report that `finish` gives.
pub fn keep_good_rows<T, E: Owned>(value: Value, checks: ListChecks<T, E>) -> Sifted<T, E>
    fails Invalid<E> {
  run<Sifted<T, E>, E>(value, input => checks(input).sift())
}

// This isn't public, so that `run` never returns a list that has lost its bad rows.
fn Rows.sift(take self) -> Sifted<T, E> fails Invalid<E> {
  claim succeeds == @is_sound()
  claim if fails report { @is_reported_by(report) }
  claim if succeeds { is_sifted<T, E>(result.accepted, result.refused, @rows) }
  claim if succeeds {
    every row in result.accepted {
      row.index < @rows.size and identical(@passing()[row.index], some(row.value))
    }
  }

  spec list = self
  if not @wrong_size.is_empty() or not @rule_failures.is_empty() {
    _ = @finish()  // This fails, with the ordinary report.
    never
  }

  Rows { rows, .. } = take self
  var accepted = List<Accepted<T>>(), refused = List<Refused<E>>()
  for index, row in take rows {
    invariant is_sifted<T, E>(accepted, refused, list.rows[..index])

    value = row.finish(index) catch report {
      refused.push(Refused { index, report })
      continue
    }

    accepted.push(Accepted { index, value })
  }

  Sifted { accepted, refused }
}

// Says whether just the rows that passed are accepted, with their values, and just the others are
// refused, with their failures.
spec fn is_sifted<T, E: Owned>(
  accepted: [Accepted<T>],
  refused: [Refused<E>],
  rows: [CheckedRow<T, E>],
) -> Bool {
  accepted.size + refused.size == rows.size
    and accepted.map(row => Int(row.index)) == indexes_where<T, E>(rows, has_passed: true)
    and refused.map(row => Int(row.index)) == indexes_where<T, E>(rows, has_passed: false)
    and (every row in accepted {
      row.index < rows.size
        and rows[row.index].has_passed()
        and identical(some(row.value), rows[row.index].value)
    })
    and (every row in refused {
      row.index < rows.size
        and identical(
          without_skips(account(row.report.failures)),
          rows[row.index].account_at(row.index),
        )
    })
    and identical(refusals<E>(refused), row_failures<T, E>(rows))
}

spec fn indexes_where<T, E: Owned>(rows: [CheckedRow<T, E>], has_passed: Bool) -> List<Int> {
  if rows.is_empty() { return [] }
  last = rows.size - 1
  indexes_where<T, E>(rows[..last], has_passed)
    + if rows[last].has_passed() == has_passed { [last] } else { [] }
}

// Skips aside, the failures of each refused row in turn.
spec fn refusals<E: Owned>(refused: [Refused<E>]) -> Account<E> {
  refused.flat_map(row => without_skips(account(row.report.failures)))
}
