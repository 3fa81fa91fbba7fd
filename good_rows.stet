// A second way to validate a list, in which each row is a value of its own.
part of validate

// Every row of a list, in one or the other. Both are in the input's order.
pub data Sifted<T, E: Owned> { accepted: List<Accepted<T>>, refused: List<Refused<E>> }

pub data Accepted<T> { index: Size, value: T }

// The report's paths start with the row's index.
pub data Refused<E: Owned> { index: Size, report: Invalid<E> }

// Starts a list with `Input.rows`, gives it its keys and rules, and returns it unfinished.
pub type ListChecks<T, E: Owned> = fn(Input<E>) -> Rows<T, E> fails Invalid<E> | E

// Returns the rows that passed and those that didn't. If the value isn't a list or has the wrong
// size, or a rule across rows failed or was skipped, it fails with the report that `finish` gives.
pub fn keep_good_rows<T, E: Owned>(value: Value, checks: ListChecks<T, E>) -> Sifted<T, E>
    fails Invalid<E> {
  run<Sifted<T, E>, E>(value, input => checks(input).sift())
}

// This isn't public, so that `run` never returns a list that has lost its bad rows.
fn Rows.sift(take self) -> Sifted<T, E> fails Invalid<E> {
  if not @wrong_size.is_empty() or not @rule_failures.is_empty() {
    _ = @finish()  // This fails, with the ordinary report.
    never
  }

  Rows { rows, .. } = take self
  var accepted = List<Accepted<T>>(), refused = List<Refused<E>>()
  for index, row in take rows {
    value = row.finish() catch report {
      refused.push(Refused { index, report: report.under(:index(index)) })
      continue
    }

    accepted.push(Accepted { index, value })
  }

  Sifted { accepted, refused }
}
