// Checks a list whose rows have to agree with one another:
//
//     var rows = input.rows(check_sample)
//     rows.key(row => row.field("id", Input.parse_int), at: "id")
//     masses = rows.column(row => row.field("mass", Input.float))
//     rows.rule(masses, check_total)
//     rows.finish()
part of validate

// A list that's being checked, and its failures so far. Like a form, it has to be finished.
pub unique type Rows<T, E: Owned> {
  values: [Value],
  blank_text: BlankText,
  wrong_size: List<Failure<E>>,
  rows: List<CheckedRow<T, E>>,
  rule_failures: List<Failure<E>> = [],
} where rows.size == values.size must finish

// What's known of one row. The paths start at the row.
type CheckedRow<T, E: Owned> {
  value: T?,
  failures: List<Failure<E>> = [],
  repeats: List<Failure<E>> = [],
} where value is not none or not failures.is_empty()

// Checks a list's size and each of its rows, as `list` does, and leaves it open for keys and rules.
// `blank_text` is for the fields that those name, so it should be what the row's own form has.
pub fn Input.rows<E: Owned, T>(
  self,
  row: Validator<T, E>,
  min: Int = 0,
  max: Int = Int.max_value(),
  blank_text: BlankText = :keep,
) -> Rows<T, E> fails Invalid<E> {
  :list(values) = @value else fail Invalid<E>.new(:expected(:list))
  rows = values.map(value => check_row<T, E>(value, row))
  Rows { values, blank_text, wrong_size: size_failures<E>(values.size, min, max), rows }
}

fn check_row<T, E: Owned>(value: Value, validator: Validator<T, E>) -> CheckedRow<T, E> {
  made = run<T, E>(value, validator) catch report {
    return CheckedRow { value: none, failures: report.failures }
  }

  CheckedRow { value: some(made) }
}

// Checks some fields of one row again, and adds any new failures to that row's.
fn Rows.pick<T, E: Owned, F: Owned>(edit self, index: Size, picker: Picker<F, E>) -> Field<F> {
  require index < @rows.size

  (field, found) = pick_from<F, E>(@values[index], @blank_text, @rows[index].failures, picker)
  @rows[index].failures.append(found)
  field
}

// Returns every row's value, or fails with a wrong size, then each row's failures and repeats, and
// then the failures of the rules.
pub fn Rows.finish(take self) -> List<T> fails Invalid<E> {
  Rows { wrong_size, rows, rule_failures, .. } = take self
  var items = List<T>(), failures = wrong_size
  for index, row in take rows {
    items.push(row.finish() catch report {
      failures.append(report.under(:index(index)).failures)
      continue
    })
  }

  failures.append(rule_failures)
  if not failures.is_empty() { fail Invalid<E>.of(failures) }
  items
}

fn CheckedRow.finish(take self) -> T fails Invalid<E> {
  CheckedRow { value, failures: own, repeats } = take self
  var failures = own
  failures.append(repeats)
  if not failures.is_empty() { fail Invalid<E>.of(failures) }
  (take value) else never
}
