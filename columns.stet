// Rules across the rows of a list, such as a limit on a total.
part of validate

// Gathers the field that `picker` returns from every row, in order. The column has passed if that
// field did in each row, whatever else failed or repeated.
pub fn Rows.column<T, E: Owned, F: Owned>(edit self, picker: Picker<F, E>) -> Field<List<F>> {
  var column = Field<List<F>> { value: some([]) }
  for index in 0..@rows.size { column = with_cell<F>(column, @pick<F>(index, picker)) }
  column
}

fn with_cell<F>(take column: Field<List<F>>, take cell: Field<F>) -> Field<List<F>> {
  distance = nearest_failure(column, cell)
  var cells = (take column.value) else return Field { value: none, distance }
  cells.push((take cell.value) else return Field { value: none, distance })
  Field { value: some(cells) }
}

// Runs `test` on a column if it has passed, and skips it otherwise. It refuses by failing, which is
// reported at the list. A list with a skipped rule doesn't pass.
pub fn Rows.rule<T, E: Owned, A>(edit self, column: Field<A>, test: fn(A) fails Invalid<E> | E) {
  @rule_with(column, column, (cells, _) => test(cells))
}

// Like `rule`, for a test that also needs a field of a record further out, or a second column.
pub fn Rows.rule_with<T, E: Owned, A, B>(
  edit self,
  column: Field<A>,
  other: Field<B>,
  test: fn(A, B) fails Invalid<E> | E,
) {
  (some(a), some(b)) = (column.value, other.value) else {
    @rule_failures.push(Failure { path: [], reason: :skipped(nearest_failure(column, other)) })
    return
  }

  apply_rule<E, A, B, ()>(a, b, test) catch report { @rule_failures.append(report.failures) }
}
