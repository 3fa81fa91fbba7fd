// Rules across the rows of a list, such as a limit on a total.
part of validate

// Gathers the field that `picker` returns from every row, in order. The column has passed if that
// field did in each row, whatever else failed or repeated.
//
// This checks the field again. If the validator calls itself through it, use `rows_with_column`.
pub fn Rows.column<T, E: Owned, F: Owned>(edit self, picker: Picker<F, E>) -> Field<List<F>> {
  spec before = old self

  claim identical(self, Rows { ..old self, rows: @rows })
  claim every i, row in @rows {
    @has_picked<F>(i, picker, before) and identical(row.repeats, before.rows[i].repeats)
  }

  claim before.is_column<F>(result, @rows.size, picker)

  var column = Field<List<F>> { value: some([]) }
  for index in 0..@rows.size {
    invariant identical(self, Rows { ..before, rows: @rows })
    invariant every i in index..@rows.size { identical(@rows[i], before.rows[i]) }
    invariant every i in 0..index {
      @has_picked<F>(i, picker, before) and identical(@rows[i].repeats, before.rows[i].repeats)
    }

    invariant before.is_column<F>(column, index, picker)

    column = with_cell<F>(column, @pick<F>(index, picker))
  }

  column
}

// Runs `test` on a column if it has passed, and skips it otherwise. It refuses by failing, which is
// reported at the list. A list with a skipped rule doesn't pass.
pub fn Rows.rule<T, E: Owned, A>(edit self, column: Field<A>, test: fn(A) fails Invalid<E> | E) {
  claim identical(self, Rows { ..old self, rule_failures: @rule_failures })
  claim identical(
    @rule_failures,
    old @rule_failures + verdict<E, A, A>(column, column, (cells, _) => test(cells)),
  )

  @rule_with(column, column, (cells, _) => test(cells))
}

// Like `rule`, for a test that also needs a field of a record further out, or a second column.
pub fn Rows.rule_with<T, E: Owned, A, B>(
  edit self,
  column: Field<A>,
  other: Field<B>,
  test: fn(A, B) fails Invalid<E> | E,
) {
  claim apply_rule.calls.size == if column.has_passed() and other.has_passed() { 1 } else { 0 }
  claim identical(self, Rows { ..old self, rule_failures: @rule_failures })
  claim identical(@rule_failures, old @rule_failures + verdict<E, A, B>(column, other, test))

  (some(a), some(b)) = (column.value, other.value) else {
    @rule_failures.push(Failure { path: [], reason: :skipped(nearest_failure(column, other)) })
    return
  }

  apply_rule<E, A, B, ()>(a, b, test) catch report { @rule_failures.append(report.failures) }
}

// Says whether this is the column of the first `count` rows: all their values, if they all passed.
spec fn Rows.is_column<T, E: Owned, F: Owned>(
  self,
  column: Field<List<F>>,
  count: Int,
  picker: Picker<F, E>,
) -> Bool {
  match column.value {
    some(cells) => cells.size == count
      and every i in 0..count { identical(some(cells[i]), @picked<F>(i, picker).0.value) }
    none => any i in 0..count { @picked<F>(i, picker).0.value is none }
  }
}

// What a rule finds wrong, or a skip if it can't run.
spec fn verdict<E: Owned, A, B>(
  column: Field<A>,
  other: Field<B>,
  test: fn(A, B) fails Invalid<E> | E,
) -> List<Failure<E>> {
  if column.value is some(a) and other.value is some(b) {
    if apply_rule<E, A, B, ()>(a, b, test) fails report { report.failures } else { [] }
  } else {
    [Failure { path: [], reason: :skipped(nearest_failure(column, other)) }]
  }
}
