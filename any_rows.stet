// Laws about a whole list of rows, from its start to its finish. This file is only here for its
// proofs, and the package's users can't import it.
import ./validate { Field, Input, Invalid, Rows, Sifted, Validator, Value }

pub data Problem { code: Int }

type Check = Validator<Int, Problem>
type Test = fn(List<Int>, Int) fails Invalid<Problem> | Problem

// An import whose rows have the key "id", with any checks of the row and of the id.
pub fn import_by_id(value: Value, check_row: Check, check_id: Check) -> Sifted<Int, Problem>
    fails Invalid<Problem> {
  // Bad rows never cost the importer the good ones, and no row goes missing.
  claim succeeds == (value is :list(_))
  claim if succeeds and value is :list(values) {
    result.accepted.size + result.refused.size == values.size
  }

  // Nothing unchecked is imported, and no id is imported twice.
  claim if succeeds and value is :list(values) {
    every row in result.accepted {
      may_import(values, row.index, row.value, check_row, check_id)
    }
  }

  validate.keep_good_rows<Int, Problem>(value, input => rows_by_id(input, check_row, check_id))
}

spec fn may_import(
  values: [Value],
  index: Int,
  made: Int,
  check_row: Check,
  check_id: Check,
) -> Bool {
  opaque

  0 <= index < values.size
    and validate.run<Int, Problem>(values[index], check_row) returns checked
    and checked == made
    and if id_of(values[index], check_id) is some(id) {
      every earlier in 0..index { id_of(values[earlier], check_id) != id }
    }
}

fn rows_by_id(input: Input<Problem>, check_row: Check, check_id: Check) -> Rows<Int, Problem>
    fails Invalid<Problem> {
  claim succeeds == (input.value is :list(_))
  claim if succeeds and input.value is :list(values) {
    result.is_sound()
      and result.passing().size == values.size
      and every i, row in result.passing() {
        if row is some(made) { may_import(values, i, made, check_row, check_id) }
      }
  }

  var rows = input.rows(check_row)
  rows.key(row => row.field("id", check_id))
  rows
}

spec fn id_of(row: Value, check_id: Check) -> Int? {
  :record(fields) = row else return none
  cell = try fields.get("id")
  if validate.run<Int, Problem>(cell, check_id) returns id { id } else { none }
}

// Every call on a list of rows. A rule may be given any field at all.
pub type Call = key(Text, Text, at: Text?) | rule(Text) | rule_with(Text, Field<Int>)

fn make_calls(
  input: Input<Problem>,
  min: Int,
  max: Int,
  blank_text: validate.BlankText,
  calls: [Call],
  check: Check,
  test: Test,
) -> Rows<Int, Problem> fails Invalid<Problem> {
  var rows = input.rows(check, min, max, blank_text)
  for call in calls {
    match call {
      :key(first, second, at) =>
        rows.key(row => row.field(first, check).zip(row.optional(second, check)), at)
      :rule(name) => {
        column = rows.column(row => row.field(name, check))
        rows.rule(column, cells => test(cells, 0))
      }
      :rule_with(name, other) => {
        column = rows.column(row => row.field(name, check))
        rows.rule_with(column, other, test)
      }
    }
  }

  rows
}

pub fn validate_both_ways(
  value: Value,
  min: Int,
  max: Int,
  blank_text: validate.BlankText,
  calls: [Call],
  check: Check,
  test: Test,
) {
  claim never panics

  _ = validate.run<List<Int>, Problem>(
    value,
    input => make_calls(input, min, max, blank_text, calls, check, test).finish(),
  ) catch _ {}
  _ = validate.keep_good_rows<Int, Problem>(
    value,
    input => make_calls(input, min, max, blank_text, calls, check, test),
  ) catch _ {}
}
