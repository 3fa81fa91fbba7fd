// A column whose field is handed over by each row's validator, so that it's checked only once.
part of validate

// A row's validator that hands one of its form's fields to a column, by assigning it to the second
// parameter. If it does that before `finish`, the column has the field even if the row then fails.
pub type SharingValidator<T, F, E: Owned> = fn(Input<E>, edit Field<F>?) -> T fails Invalid<E> | E

// Starts a list as `rows` does, and returns a column of the field that each row shared. `column`
// checks its field again, which doubles the time at each level if a validator calls itself there.
//
// A shared field is what the row's form made of it, blank or not, whatever `blank_text` is given
// here. `picker` is for a row that shares nothing, such as a null one or one whose tag is bad, and
// for one that passes though the field that it shared didn't.
pub fn Input.rows_with_column<E: Owned, T, F: Owned>(
  self,
  row: SharingValidator<T, F, E>,
  picker: Picker<F, E>,
  min: Int = 0,
  max: Int = Int.max_value(),
  blank_text: BlankText = :keep,
) -> (Rows<T, E>, Field<List<F>>) fails Invalid<E> {
  claim succeeds == (@value is :list(_))
  claim if fails report { report.says_only(:expected(:list)) }
  claim if succeeds and @value is :list(values) {
    result.0.is_new(values, min, max, blank_text)
      and are_rows_with_column<T, E, F>(result.0.rows, result.1, values, blank_text, row, picker)
  }

  :list(values) = @value else fail Invalid<E>.new(:expected(:list))
  var rows = List<CheckedRow<T, E>>(), column = Field<List<F>> { value: some([]) }
  for index, value in values {
    invariant are_rows_with_column<T, E, F>(rows, column, values[..index], blank_text, row, picker)

    (checked, cell) = check_row_and_cell<T, E, F>(value, blank_text, row, picker)
    rows.push(checked)
    column = with_cell<F>(column, cell)
  }

  (start_rows<T, E>(values, rows, min, max, blank_text), column)
}

fn check_row_and_cell<T, E: Owned, F: Owned>(
  value: Value,
  blank_text: BlankText,
  row: SharingValidator<T, F, E>,
  picker: Picker<F, E>,
) -> (CheckedRow<T, E>, Field<F>) {
  var shared: Field<F>? = none
  var checked = check_row<T, E>(value, input => row(input, edit shared))

  // If the row passed and its field didn't, that field came from an alternative that failed.
  if take shared is some(cell) and (cell.has_passed() or checked.value is none) {
    return (checked, cell)
  }

  cell = checked.pick<F>(value, blank_text, picker)
  (checked, cell)
}

// Says whether these are the checked rows, and their cells' values if those all passed.
spec fn are_rows_with_column<T, E: Owned, F: Owned>(
  rows: [CheckedRow<T, E>],
  column: Field<List<F>>,
  values: [Value],
  blank_text: BlankText,
  row: SharingValidator<T, F, E>,
  picker: Picker<F, E>,
) -> Bool {
  rows.size == values.size
    and (every i, value in values {
      identical(rows[i], check_row_and_cell<T, E, F>(value, blank_text, row, picker).0)
    })
    and match column.value {
      some(cells) => cells.size == values.size and every i, value in values {
        identical(
          some(cells[i]),
          check_row_and_cell<T, E, F>(value, blank_text, row, picker).1.value,
        )
      }
      none => any value in values {
        check_row_and_cell<T, E, F>(value, blank_text, row, picker).1.value is none
      }
    }
}
