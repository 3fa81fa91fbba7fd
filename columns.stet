// Rules across the rows of a list, such as a limit on a total.
part of validate

// Gathers the field that `picker` returns from every row, in order. The column has passed if that
// field did in each row, whatever else failed or repeated.
//
// This checks the field again. If the validator calls itself through it, use `rows_with_column`.
pub fn Rows.column<T, E: Owned, F: Owned>(edit self, picker: Picker<F, E>) -> Field<List<F>> {
  spec before = old self

  claim identical(self, Rows { ..old self, rows: @rows })
  claim every i, row in @rows {
    @has_picked<F>(i, picker, before) and identical(row.repeats, before.rows[i].repeats)
  }

  claim before.is_column<F>(result, @rows.size, picker)

  var column = Field<List<F>> { value: some([]) }
  for index in 0..@rows.size {
    invariant identical(self, Rows { ..before, rows: @rows })
    invariant every i in index..@rows.size { identical(@rows[i], before.rows[i]) }
    invariant every i in 0..index {
      @has_picked<F>(i, picker, before) and identical(@rows[i].repeats, before.rows[i].repeats)
    }

    invariant before.is_column<F>(column, index, picker)

    column = with_cell<F>(column, @pick<F>(index, picker))
  }

  column
}

// A row's validator that hands one of its form's fields to a column, by assigning it to the second
// parameter. If it does that before `finish`, the column has the field even if the row then fails.
pub type SharingValidator<T, F, E: Owned> = fn(Input<E>, edit Field<F>?) -> T fails Invalid<E> | E

// Like `rows` and then `column`, but doesn't check a field again if its row has shared it. In a
// validator that calls itself through that field, a second check doubles the time at each level.
//
// `picker` is for rows that share nothing, such as a null one or one whose tag is bad.
pub fn Input.rows_with_column<E: Owned, T, F: Owned>(
  self,
  row: SharingValidator<T, F, E>,
  picker: Picker<F, E>,
  min: Int = 0,
  max: Int = Int.max_value(),
  blank_text: BlankText = :keep,
) -> (Rows<T, E>, Field<List<F>>) fails Invalid<E> {
  claim succeeds == (@value is :list(_))
  claim if fails report { report.says_only(:expected(:list)) }
  claim if succeeds and @value is :list(values) {
    identical(result.0.values, values[..])
      and result.0.blank_text == blank_text
      and identical(result.0.wrong_size, size_failures<E>(values.size, min, max))
      and result.0.rule_failures.is_empty()
      and are_rows_with_column<T, E, F>(result.0.rows, result.1, values, blank_text, row, picker)
  }

  :list(values) = @value else fail Invalid<E>.new(:expected(:list))
  var rows = List<CheckedRow<T, E>>(), column = Field<List<F>> { value: some([]) }
  for index, value in values {
    invariant are_rows_with_column<T, E, F>(rows, column, values[..index], blank_text, row, picker)

    (checked, cell) = check_row_and_cell<T, E, F>(value, blank_text, row, picker)
    rows.push(checked)
    column = with_cell<F>(column, cell)
  }

  (Rows { values, blank_text, wrong_size: size_failures<E>(values.size, min, max), rows }, column)
}

fn check_row_and_cell<T, E: Owned, F: Owned>(
  value: Value,
  blank_text: BlankText,
  row: SharingValidator<T, F, E>,
  picker: Picker<F, E>,
) -> (CheckedRow<T, E>, Field<F>) {
  var shared: Field<F>? = none
  var checked = {
    made = reporting<T, E>(() => row(Input<E> { value }, edit shared))
    CheckedRow<T, E> { value: some(made), failures: RowFailures {} }
  } catch report {
    failed_row<T, E>(report)
  }

  // If the row passed and its field didn't, that field came from an alternative that failed.
  if take shared is some(cell) and (cell.has_passed() or checked.value is none) {
    return (checked, cell)
  }

  (cell, found) = pick_from<T, F, E>(value, blank_text, checked, picker)
  checked.failures.all.append(found)
  (checked, cell)
}

fn with_cell<F>(take column: Field<List<F>>, take cell: Field<F>) -> Field<List<F>> {
  distance = nearest_failure(column, cell)
  var cells = (take column.value) else return Field { value: none, distance }
  cells.push((take cell.value) else return Field { value: none, distance })
  Field { value: some(cells) }
}

// Runs `test` on a column if it has passed, and skips it otherwise. It refuses by failing, which is
// reported at the list. A list with a skipped rule doesn't pass.
pub fn Rows.rule<T, E: Owned, A>(edit self, column: Field<A>, test: fn(A) fails Invalid<E> | E) {
  claim identical(self, Rows { ..old self, rule_failures: @rule_failures })
  claim identical(
    @rule_failures,
    old @rule_failures + verdict<E, A, A>(column, column, (cells, _) => test(cells)),
  )

  @rule_with(column, column, (cells, _) => test(cells))
}

// Like `rule`, for a test that also needs a field of a record further out, or a second column.
pub fn Rows.rule_with<T, E: Owned, A, B>(
  edit self,
  column: Field<A>,
  other: Field<B>,
  test: fn(A, B) fails Invalid<E> | E,
) {
  claim apply_rule.calls.size == if column.has_passed() and other.has_passed() { 1 } else { 0 }
  claim identical(self, Rows { ..old self, rule_failures: @rule_failures })
  claim identical(@rule_failures, old @rule_failures + verdict<E, A, B>(column, other, test))

  (some(a), some(b)) = (column.value, other.value) else {
    @rule_failures.push(Failure { path: [], reason: :skipped(nearest_failure(column, other)) })
    return
  }

  apply_rule<E, A, B, ()>(a, b, test) catch report { @rule_failures.append(report.failures) }
}

// Says whether this is the column of the first `count` rows: all their values, if they all passed.
spec fn Rows.is_column<T, E: Owned, F: Owned>(
  self,
  column: Field<List<F>>,
  count: Int,
  picker: Picker<F, E>,
) -> Bool {
  match column.value {
    some(cells) => cells.size == count
      and every i in 0..count { identical(some(cells[i]), @picked<F>(i, picker).0.value) }
    none => any i in 0..count { @picked<F>(i, picker).0.value is none }
  }
}

// Says whether these are the checked rows, and their cells' values if those all passed.
spec fn are_rows_with_column<T, E: Owned, F: Owned>(
  rows: [CheckedRow<T, E>],
  column: Field<List<F>>,
  values: [Value],
  blank_text: BlankText,
  row: SharingValidator<T, F, E>,
  picker: Picker<F, E>,
) -> Bool {
  rows.size == values.size
    and (every i, value in values {
      identical(rows[i], check_row_and_cell<T, E, F>(value, blank_text, row, picker).0)
    })
    and match column.value {
      some(cells) => cells.size == values.size and every i, value in values {
        identical(
          some(cells[i]),
          check_row_and_cell<T, E, F>(value, blank_text, row, picker).1.value,
        )
      }
      none => any value in values {
        check_row_and_cell<T, E, F>(value, blank_text, row, picker).1.value is none
      }
    }
}

// What a rule finds wrong, or a skip if it can't run.
spec fn verdict<E: Owned, A, B>(
  column: Field<A>,
  other: Field<B>,
  test: fn(A, B) fails Invalid<E> | E,
) -> List<Failure<E>> {
  if column.value is some(a) and other.value is some(b) {
    if apply_rule<E, A, B, ()>(a, b, test) fails report { report.failures } else { [] }
  } else {
    [Failure { path: [], reason: :skipped(nearest_failure(column, other)) }]
  }
}
