// Uses of the package that README.md promises, seen from outside it.
import validate { Input, Invalid, Value }

// An error type may be a record, and needn't be printable.
type Taken { name: Text }

port Accounts {
  has(name: Str) -> Bool
}

fn free_name(input: Input<Taken>) -> Text {
  name = input.text()
  if Accounts.has(name) { fail Taken { name } }
  name
}

test "a validator may use a port, and is run once on each value" {
  Accounts.has.answer_next(false)
  Accounts.has.answer_next(true)
  names = Value.from_json(`["ann", "bob"]`)
  expect validate.run(names, (input: Input<Taken>) => input.list(free_name)) fails Invalid {
    failures: [failure],
  }
    and failure.path is [:index(1)]
    and failure.reason == :custom(Taken { name: "bob" })
  expect Accounts.has.calls.size == 2
}

type Problem = wrong_unit

fn batch(input: Input<Problem>) {
  var form = input.record()
  unit = form.field("unit", Input.text)
  _ = form.field("rows", rows => rows.list(row => {
    var inner = row.record()
    inner.rule(unit, inner.field("unit", Input.text), at: "unit", (a, b) => if a != b {
      fail Problem.wrong_unit
    })

    _ = inner.finish()
  }))

  _ = form.finish()
}

test "a nested record's rule may need a field of the record around it" {
  mixed = Value.from_json(`{"unit": "g", "rows": [{"unit": "g"}, {"unit": "mg"}]}`)
  expect validate.run(mixed, batch) fails report and report.lines() == ["rows[1].unit: wrong_unit"]

  unknown = Value.from_json(`{"rows": [{"unit": "mg"}, {}]}`)
  expect validate.run(unknown, batch) fails report
    and report.lines() == ["unit: is required", "rows[1].unit: is required"]
}
