// The law about a whole import of rows, from its start to its finish. This file is only here for
// its proofs, and the package's users can't import it.
import ./validate { Input, Invalid, Rows, Sifted, Validator, Value }

pub data Problem { code: Int }

type Check = Validator<Int, Problem>

// One call is given this twice, which it can't be if it may edit what it captures.
type IdCheck = readonly fn(Input<Problem>) -> Int fails Invalid<Problem> | Problem

// An import whose rows have the key "id", with any checks of the row and of the id.
pub fn import_by_id(value: Value, check_row: Check, check_id: IdCheck) -> Sifted<Int, Problem>
    fails Invalid<Problem> {
  // Bad rows never cost the importer the good ones, and no row goes missing.
  claim succeeds == (value is :list(_))
  claim if succeeds and value is :list(values) {
    result.accepted.size + result.refused.size == values.size
  }

  // Nothing is imported unchecked or without an id, and no id is imported twice.
  claim if succeeds and value is :list(values) {
    every row in result.accepted {
      may_import(values, row.index, row.value, check_row, check_id)
    }
  }

  validate.keep_good_rows<Int, Problem>(
    value,
    input => rows_by_id(input, check_row, check_id, row => row.field("id", check_id)),
  )
}

spec fn may_import(
  values: [Value],
  index: Int,
  made: Int,
  check_row: Check,
  check_id: IdCheck,
) -> Bool {
  opaque

  0 <= index < values.size
    and validate.run<Int, Problem>(values[index], check_row) returns checked
    and checked == made
    and id_of(values[index], check_row, check_id) is some(id)
    and every earlier in 0..index { id_of(values[earlier], check_row, check_id) != id }
}

// The picker is a parameter so that a step can name it.
fn rows_by_id(
  input: Input<Problem>,
  check_row: Check,
  check_id: IdCheck,
  pick_id: validate.Picker<Int, Problem>,
) -> Rows<Int, Problem> fails Invalid<Problem> {
  claim succeeds == (input.value is :list(_))
  claim if succeeds and input.value is :list(values) {
    result.is_sound()
      and result.passing().size == values.size
      and every i, row in result.passing() {
        if row is some(made) { may_import(values, i, made, check_row, check_id) }
      }
  }

  var rows = input.rows(check_row)
  spec before = rows
  rows.key(pick_id)

  // Each row's key is its id, and a row that has none doesn't go on passing.
  prove if input.value is :list(values) {
    every i, value in values {
      before.keys<Int>(pick_id)[i] == id_of(value, check_row, check_id)
    }
  }

  prove every i, made in before.passing() {
    if made is not none and before.picked<Int>(i, pick_id).1.is_empty() {
      before.keys<Int>(pick_id)[i] is not none
    }
  }

  rows
}

// A blank that its row says is required isn't an id.
spec fn id_of(row: Value, check_row: Check, check_id: IdCheck) -> Int? {
  :record(fields) = row else return none
  cell = try fields.get("id")
  if validate.is_left_out(fields, "id", :leave_out)
      and validate.run<Int, Problem>(row, check_row) fails report
      and report.says_missing("id") {
    return none
  }

  if validate.run<Int, Problem>(cell, check_id) returns id { id } else { none }
}
