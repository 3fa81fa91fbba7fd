// Rules that need a field of a record further out, on a shipment that names its unit once.
import validate { Field, Invalid, Value }
import ./helpers { Input, Problem, complaints, outside_field }

type Unit = mg | g

fn check_unit(input: Input) -> Unit { input.one_of(Unit.all) }

fn grams(unit: Unit, mass: F64) -> F64 {
  match unit {
    :mg => mass / 1000
    :g => mass
  }
}

fn check_row(input: Input, unit: Field<Unit>) -> F64 {
  var form = input.record()
  mass = form.field("mass", field => field.float(min: 0))
  weight = form.rule(unit, mass, grams)
  form.finish().get(weight)
}

fn shipment_of(
  input: Input,
  row: fn(Input, Field<Unit>) -> F64 fails Invalid<Problem> | Problem,
) -> List<F64> {
  var form = input.record()
  unit = form.field("unit", check_unit)
  rows = form.field("rows", field => field.list(item => row(item, unit)))
  limit = form.optional("limit", Input.float)
  form.rule(rows, limit, at: "limit", (weights, most) => {
    if most is some(allowed) and weights.sum() > allowed { fail Problem.too_heavy }
  })

  form.finish().get(rows)
}

fn check_shipment(input: Input) -> List<F64> { shipment_of(input, check_row) }

const bad_unit = "unit: must be one of mg, g"

test "a good shipment gives its rows in grams" {
  shipment = Value.from_json(`{"unit": "mg", "rows": [{"mass": 5}, {"mass": 1500}]}`)
  expect validate.run(shipment, check_shipment) == [0.005, 1.5]
}

test "a bad unit is reported once, and the rows are still checked" {
  expect complaints(`{"unit": "kg", "rows": [{"mass": 5}, {"mass": -1}]}`, check_shipment)
    == [bad_unit, "rows[1].mass: must be at least 0"]
  expect complaints(`{"rows": [{"mass": 5}, {"mass": 7}]}`, check_shipment) == ["unit: is required"]
}

test "a rule on the rows is skipped if a rule in one of them was" {
  expect complaints(`{"unit": "g", "rows": [{"mass": 5}], "limit": 1}`, check_shipment)
    == ["limit: too_heavy"]
  expect complaints(`{"unit": "kg", "rows": [{"mass": 5}], "limit": 1}`, check_shipment)
    == [bad_unit]

  // Even no rows at all are over this limit.
  expect complaints(`{"unit": "kg", "rows": [{"mass": 5}], "limit": -1}`, check_shipment)
    == [bad_unit]
  expect complaints(`{"unit": "kg", "rows": [], "limit": -1}`, check_shipment)
    == [bad_unit, "limit: too_heavy"]
}

test "a check after the skipped rule still runs" {
  expect complaints(`{"unit": "kg", "rows": [{"mass": 5}], "limit": "x"}`, check_shipment)
    == [bad_unit, "limit: must be a number"]
}

// Each row names its unit again, and the two have to agree.
fn check_same_units(input: Input) {
  var form = input.record()
  unit = form.field("unit", Input.text)
  _ = form.field("rows", rows => rows.list(row => {
    var inner = row.record()
    inner.rule(unit, inner.field("unit", Input.text), at: "unit", (a, b) => if a != b {
      fail Problem.wrong_unit
    })

    _ = inner.finish()
  }))

  _ = form.finish()
}

test "a nested record's rule may need a field of the record around it" {
  mixed = Value.from_json(`{"unit": "g", "rows": [{"unit": "g"}, {"unit": "mg"}]}`)
  expect validate.run(mixed, check_same_units) fails report
    and report.lines() == ["rows[1].unit: wrong_unit"]

  unknown = Value.from_json(`{"rows": [{"unit": "mg"}, {}]}`)
  expect validate.run(unknown, check_same_units) fails report
    and report.lines() == ["unit: is required", "rows[1].unit: is required"]
}

fn check_lost(input: Input) -> F64 {
  _ = input.one_of(["lost"])
  0
}

fn row_or_lost(input: Input, unit: Field<Unit>) -> F64 {
  input.either(row => check_row(row, unit), check_lost)
}

fn lost_or_row(input: Input, unit: Field<Unit>) -> F64 {
  input.either(check_lost, row => check_row(row, unit))
}

test "an alternative that lacks only a skipped rule isn't a failure to match" {
  source = `{"unit": "kg", "rows": [{"mass": 5}, "lost"]}`
  expect complaints(source, input => shipment_of(input, row_or_lost)) == [bad_unit]
  expect complaints(source, input => shipment_of(input, lost_or_row)) == [bad_unit]
}

test "an alternative with a fault of its own is a failure to match" {
  source = `{"unit": "kg", "rows": [{"mass": -1}]}`
  expect complaints(source, input => shipment_of(input, row_or_lost))
    == [bad_unit, "rows[0]: matches no alternative: (mass: must be at least 0) or (must be text)"]
}

test "if the failed field is outside the value, the report says that a check couldn't run" {
  unit = outside_field(:failed, Unit.g)
  expect complaints(`{"mass": 5}`, row => check_row(row, unit)) == ["a check couldn't run"]
  expect complaints(`{"mass": -1}`, row => check_row(row, unit)) == ["mass: must be at least 0"]
}

test "that's said once for many rows, and only if there's nothing else to report" {
  unit = outside_field(:failed, Unit.g)
  expect complaints(`[{"mass": 5}, {"mass": 7}]`, rows => rows.list(row => check_row(row, unit)))
    == ["[0]: a check couldn't run"]
  expect complaints(`[{"mass": 5}, {"mass": -1}]`, rows => rows.list(row => check_row(row, unit)))
    == ["[1].mass: must be at least 0"]
}

test "a later alternative doesn't stand in for one that might have passed" {
  unit = outside_field(:failed, Unit.g)
  expect complaints(`{"mass": 5}`, input => input.either(row => check_row(row, unit), _ => 0.0))
    == ["a check couldn't run"]
}

fn row_without_rule(input: Input, unit: Field<Unit>) -> F64 {
  var form = input.record()
  mass = form.field("mass", field => field.float(min: 0))
  passed = form.finish()
  grams(passed.get(unit), passed.get(mass))
}

test "a row that gets the unit itself, with no rule, is skipped in the same way" {
  source = `{"unit": "kg", "rows": [{"mass": 5}, {"mass": -1}]}`
  expect complaints(source, input => shipment_of(input, row_without_rule))
    == [bad_unit, "rows[1].mass: must be at least 0"]

  unit = outside_field(:failed, Unit.g)
  expect complaints(`{"mass": 5}`, row => row_without_rule(row, unit)) == ["a check couldn't run"]
}

// The header's rule needs a unit from outside, and the body's needs the header.
fn check_parts(input: Input, unit: Field<Unit>) {
  var form = input.record()
  header = form.field("header", field => check_row(field, unit))
  _ = form.field("body", field => {
    var body = field.record()
    body.rule(header, body.field("mass", Input.float), (a, b) => a + b)
    _ = body.finish()
  })

  form.rule(header, header, (a, b) => a + b)
  _ = form.finish()
}

test "the record that's named needed the outside field, and isn't one that was skipped in turn" {
  unit = outside_field(:failed, Unit.g)
  expect complaints(`{"header": {"mass": 5}, "body": {"mass": 7}}`, all => check_parts(all, unit))
    == ["header: a check couldn't run"]
}

test "which record is named doesn't depend on the order of the checks" {
  unit = outside_field(:failed, Unit.g)
  names = each(["a", "b"], ["b", "a"])
  lines = complaints(`{"b": {"mass": 5}, "a": {"mass": 7}}`, input => {
    var form = input.record()
    for name in names { _ = form.field(name, row => check_row(row, unit)) }
    _ = form.finish()
  })

  expect lines == ["a: a check couldn't run"]
}

test "a zipped field is as near to the failure as the nearer of its parts" {
  unit = outside_field(:failed, Unit.g)
  lines = complaints(`{"z": {"mass": 5}, "a": {}}`, input => {
    var form = input.record()
    row = form.field("z", field => check_row(field, unit))
    _ = form.field("a", field => {
      var inner = field.record()
      inner.rule(row.zip(unit), row, (_, _) => panic("was run"))
      _ = inner.finish()
    })

    _ = form.finish()
  })

  expect lines == ["a: a check couldn't run"]
}
