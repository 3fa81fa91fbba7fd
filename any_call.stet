// The law that no call panics, unless the code that it's given does. This file is only here for its
// proofs, and the package's users can't import it.
import ./validate { Field, Input, Invalid, Rows, Validator, Value }

pub data Problem { code: Int }

type Check = Validator<Int, Problem>
type Rule = fn(Int, Int) fails Invalid<Problem> | Problem
type Test = fn(List<Int>, Int) fails Invalid<Problem> | Problem

// A form that has passed can be asked for any field, even another form's that didn't.
pub fn get_any_field(input: Input<Problem>, field: Field<Int>) -> Int fails Invalid<Problem> {
  claim never panics

  input.record().finish().get(field)
}

// Every call that a validator can make on its input.
pub type Call =
  | bool
  | int(min: Int, max: Int)
  | float(min: F64, max: F64)
  | text(min: Int, max: Int)
  | parse_int(min: Int, max: Int)
  | parse_float(min: F64, max: F64)
  | one_of(List<Text>)
  | ensure_all(List<(Bool, Problem)>)
  | optional
  | list(min: Int, max: Int)
  | dictionary(min: Int, max: Int)
  | either
  | both
  | tag(Text)
  | tagged(Text)
  | record(List<FormCall>, validate.UnknownFields, validate.BlankText)

// Every call on a form. It may be given any field at all, such as one from further out.
pub type FormCall =
  | field(Text)
  | optional(Text)
  | rule(Field<Int>, Field<Int>, at: Text?)
  | zip(Field<Int>, Field<Int>)

// No call panics unless the code that it's given does. Validators only nest by being given to these
// calls, so that holds for each level of one in turn.
pub fn make_call(input: Input<Problem>, call: Call, a: Check, b: Check, rule: Rule)
    fails Invalid<Problem> {
  claim never panics

  match call {
    :bool => _ = input.bool()
    :int(min, max) => _ = input.int(min, max)
    :float(min, max) => _ = input.float(min, max)
    :text(min, max) => _ = input.text(min, max)
    :parse_int(min, max) => _ = input.parse_int(min, max)
    :parse_float(min, max) => _ = input.parse_float(min, max)
    :one_of(choices) => _ = input.one_of(choices)
    :ensure_all(conditions) => input.ensure_all(conditions)
    :optional => _ = input.optional(a)
    :list(min, max) => _ = input.list(a, min, max)
    :dictionary(min, max) => _ = input.dictionary(a, min, max)
    :either => _ = input.either(a, b)
    :both => _ = input.both(a, b)
    :tag(name) => _ = input.tag(name, a)
    :tagged(name) => {
      tagged = input.tagged(name, a)
      _ = tagged.input()
    }
    :record(calls, unknown_fields, blank_text) => {
      var form = input.record(unknown_fields, blank_text)
      for next in calls {
        match next {
          :field(name) => _ = form.field(name, a)
          :optional(name) => _ = form.optional(name, a)
          :rule(first, second, at) => form.rule(first, second, rule, at)
          :zip(first, second) => _ = first.zip(second)
        }
      }

      _ = form.finish()
    }
  }
}

// A whole nested validator, from `run` down: a shipment whose rows each need its limit.
pub fn check_shipment(value: Value) -> List<Int> fails Invalid<Problem> {
  claim never panics

  validate.run<List<Int>, Problem>(value, input => {
    var form = input.record()
    limit = form.field("limit", Input.int)
    rows = form.field("rows", field => field.list(item => {
      var row = item.record(unknown_fields: :refuse)
      mass = row.field("mass", Input.parse_int)
      capped = row.rule(limit, mass, (most, amount) => min(most, amount))
      row.finish().get(capped)
    }))

    form.finish().get(rows)
  })
}

// Every call on a list of rows. A rule may be given any field at all.
pub type RowsCall = key(Text, Text, at: Text?) | rule(Text) | rule_with(Text, Field<Int>)

fn make_rows_calls(
  input: Input<Problem>,
  min: Int,
  max: Int,
  blank_text: validate.BlankText,
  calls: [RowsCall],
  check: Check,
  test: Test,
) -> Rows<Int, Problem> fails Invalid<Problem> {
  var rows = input.rows(check, min, max, blank_text)
  for call in calls {
    match call {
      :key(first, second, at) =>
        rows.key(row => row.field(first, check).zip(row.optional(second, check)), at)
      :rule(name) => {
        column = rows.column(row => row.field(name, check))
        rows.rule(column, cells => test(cells, 0))
      }
      :rule_with(name, other) => {
        column = rows.column(row => row.field(name, check))
        rows.rule_with(column, other, test)
      }
    }
  }

  rows
}

pub fn validate_both_ways(
  value: Value,
  min: Int,
  max: Int,
  blank_text: validate.BlankText,
  calls: [RowsCall],
  check: Check,
  test: Test,
) {
  claim never panics

  _ = validate.run<List<Int>, Problem>(
    value,
    input => make_rows_calls(input, min, max, blank_text, calls, check, test).finish(),
  ) catch _ {}
  _ = validate.keep_good_rows<Int, Problem>(
    value,
    input => make_rows_calls(input, min, max, blank_text, calls, check, test),
  ) catch _ {}
}

// A list whose rows may share any field at all with its column.
pub fn validate_with_column(
  input: Input<Problem>,
  check_row: Check,
  check_cell: Check,
  field: Field<Int>?,
  name: Text,
  test: Test,
) -> List<Int> fails Invalid<Problem> {
  claim never panics

  var (rows, column) = input.rows_with_column<Int, Int>(
    (row, edit shared) => {
      shared = field
      check_row(row)
    },
    row => row.field(name, check_cell),
  )
  rows.rule(column, cells => test(cells, 0))
  rows.finish()
}
