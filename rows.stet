// Checks a list whose rows have to agree with one another:
//
//     var rows = input.rows(check_sample)
//     rows.key(row => row.field("id", Input.parse_int), at: "id")
//     masses = rows.column(row => row.field("mass", Input.float))
//     rows.rule(masses, check_total)
//     rows.finish()
part of validate

// A list that's being checked, and its failures so far. Like a form, it has to be finished.
pub unique type Rows<T, E: Owned> {
  values: [Value],
  blank_text: BlankText,
  wrong_size: List<Failure<E>>,
  rows: List<CheckedRow<T, E>>,
  rule_failures: List<Failure<E>> = [],
} where rows.size == values.size must finish

// What's known of one row. The paths start at the row.
type CheckedRow<T, E: Owned> { value: T?, failures: RowFailures<E>, repeats: List<Failure<E>> = [] }
  where value is not none or failures.validator_count > 0

// Checks a list's size and each of its rows, as `list` does, and leaves it open for keys and rules.
// With `blank_text: :leave_out`, those count every blank as left out, whatever its row says of it.
pub fn Input.rows<E: Owned, T>(
  self,
  row: Validator<T, E>,
  min: Int = 0,
  max: Int = Int.max_value(),
  blank_text: BlankText = :keep,
) -> Rows<T, E> fails Invalid<E> {
  claim succeeds == (@value is :list(_))
  claim if fails report { report.says_only(:expected(:list)) }
  claim if succeeds and @value is :list(values) {
    result.is_new(values, min, max, blank_text) and every i, checked in result.rows {
      checked.repeats.is_empty()
        and checked.failures.validator_count == checked.failures.all.size
        and if run<T, E>(values[i], row) fails report {
          checked.value is none and identical(checked.failures.all, report.failures)
        } else {
          checked.failures.all.is_empty()
            and identical(checked.value, some(run<T, E>(values[i], row)))
        }
    }
  }

  :list(values) = @value else fail Invalid<E>.new(:expected(:list))
  rows = values.map(value => check_row<T, E>(value, row))
  start_rows<T, E>(values, rows, min, max, blank_text)
}

fn start_rows<T, E: Owned>(
  values: [Value],
  take rows: List<CheckedRow<T, E>>,
  min: Int,
  max: Int,
  blank_text: BlankText,
) -> Rows<T, E> {
  require rows.size == values.size

  Rows { values, blank_text, wrong_size: size_failures<E>(values.size, min, max), rows }
}

fn check_row<T, E: Owned>(value: Value, validator: Validator<T, E>) -> CheckedRow<T, E> {
  made = run<T, E>(value, validator) catch report {
    failures = RowFailures<E> { validator_count: report.failures.size, all: report.failures }
    return CheckedRow { value: none, failures }
  }

  CheckedRow { value: some(made), failures: RowFailures {} }
}

fn Rows.pick<T, E: Owned, F: Owned>(edit self, index: Size, picker: Picker<F, E>) -> Field<F> {
  require index < @rows.size
  claim identical(result, (old self).picked<F>(index, picker).0)
  claim identical(self, Rows { ..old self, rows: @rows })
  claim @has_picked<F>(index, picker, old self)
  claim identical(@rows[index].repeats, (old @rows)[index].repeats)
  claim every i, row in old @rows { i == index or identical(@rows[i], row) }

  @rows[index].pick<F>(@values[index], @blank_text, picker)
}

// Checks some fields of the row again, and adds any new failures to the row's.
fn CheckedRow.pick<T, E: Owned, F: Owned>(
  edit self,
  value: Value,
  blank_text: BlankText,
  picker: Picker<F, E>,
) -> Field<F> {
  (field, found) = pick_from<T, F, E>(value, blank_text, self, picker)
  @failures.all.append(found)
  field
}

// Returns every row's value, or fails with a wrong size, then each row's failures and repeats, and
// then the failures of the rules.
pub fn Rows.finish(take self) -> List<T> fails Invalid<E> {
  claim succeeds == (@is_sound() and every row in @rows { row.has_passed() })
  claim if succeeds {
    result.size == @rows.size and every i, row in @rows { identical(some(result[i]), row.value) }
  }

  claim if fails report { @is_reported_by(report) }

  spec list = self
  Rows { wrong_size, rows, rule_failures, .. } = take self
  var items = List<T>(), failures = wrong_size
  for index, row in take rows {
    invariant identical(
      without_skips(account(failures)),
      without_skips(account(list.wrong_size)) + row_failures<T, E>(list.rows[..index]),
    )
    invariant failures.is_empty()
      == (list.wrong_size.is_empty() and every i in 0..index { list.rows[i].has_passed() })
    invariant if failures.is_empty() {
      items.size == index and every i in 0..index { identical(some(items[i]), list.rows[i].value) }
    }

    items.push(row.finish(index) catch report {
      failures.append(report.failures)
      continue
    })
  }

  failures.append(rule_failures)
  if not failures.is_empty() { fail Invalid<E>.of(failures) }
  items
}

fn CheckedRow.finish(take self, index: Size) -> T fails Invalid<E> {
  claim succeeds == @has_passed()
  claim if succeeds { identical(some(result), @value) }
  claim if fails report {
    identical(without_skips(account(report.failures)), @account_at(index))
  }

  CheckedRow { value, failures: RowFailures { all, .. }, repeats } = take self
  var failures = all
  failures.append(repeats)
  if failures.is_empty() { return (take value) else never }

  spec found = failures
  report = Invalid<E>.of(failures)
  prove identical(real_failures(report.failures), real_failures(found))
  proof real_failures_under<E>([Frozen.of(:index(index))], report.failures)
  fail report.under(:index(index))
}

// Says whether this is a list of these values whose size has been checked, and no rule has run.
spec fn Rows.is_new(self, values: [Value], min: Int, max: Int, blank_text: BlankText) -> Bool {
  identical(@values, values)
    and @blank_text == blank_text
    and identical(@wrong_size, size_failures<E>(values.size, min, max))
    and @rule_failures.is_empty()
}

// Says whether the list has the right size, and no rule that failed or was skipped.
internal spec fn Rows.is_sound(self) -> Bool {
  @wrong_size.is_empty() and @rule_failures.is_empty()
}

// Skips aside, the ordinary report has a wrong size, then the rows in turn, and then the rules.
spec fn Rows.is_reported_by(self, report: Invalid<E>) -> Bool {
  identical(
    without_skips(account(report.failures)),
    without_skips(account(@wrong_size))
      + row_failures<T, E>(@rows)
      + without_skips(account(@rule_failures)),
  )
}

spec fn CheckedRow.has_passed(self) -> Bool { @failures.all.is_empty() and @repeats.is_empty() }

// Skips aside, a row's failures and then its repeats, under its index.
spec fn CheckedRow.account_at(self, index: Size) -> Account<E> {
  account_under([Frozen.of(:index(index))], real_failures(@failures.all + @repeats))
}

spec fn row_failures<T, E: Owned>(rows: [CheckedRow<T, E>]) -> Account<E> {
  if rows.is_empty() { return [] }
  last = rows.size - 1
  row_failures<T, E>(rows[..last]) + rows[last].account_at(last)
}

// The field that a picker would choose from a row, and the failures that it would add.
internal spec fn Rows.picked<T, E: Owned, F: Owned>(
  self,
  index: Int,
  picker: Picker<F, E>,
) -> (Field<F>, List<Failure<E>>) {
  if not (0 <= index < @rows.size) { return (Field { value: none }, []) }
  pick_from<T, F, E>(@values[index], @blank_text, @rows[index], picker)
}

// Says whether a row has its value and its failures from before, and then just the picker's.
spec fn Rows.has_picked<T, E: Owned, F: Owned>(
  self,
  index: Int,
  picker: Picker<F, E>,
  before: Rows<T, E>,
) -> Bool {
  @rows.get(index) is some(row)
    and before.rows.get(index) is some(was)
    and identical(row.value, was.value)
    and row.failures.validator_count == was.failures.validator_count
    and identical(row.failures.all, was.failures.all + before.picked<F>(index, picker).1)
}

// Each row's value, if it has passed so far. This lets the law in any_rows.stet see them.
internal spec fn Rows.passing(self) -> List<T?> {
  @rows.map(row => if row.has_passed() { row.value } else { none })
}
