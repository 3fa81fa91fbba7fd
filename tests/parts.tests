// A validator that calls itself, with a rule on the column that it calls itself through.
import validate { Validator, Value }

type Problem = too_heavy
type Input = validate.Input<Problem>

// This is here so that a test can count how many masses are checked.
port Scale {
  weigh()
}

fn check_mass(input: Input) -> Int {
  Scale.weigh()
  input.int(0, 1_000)
}

fn check_total(totals: List<Int>) {
  if totals.sum() > 100 { fail Problem.too_heavy }
}

// A part's value is its mass plus the values of its parts.
fn check_part(input: Input) -> Int {
  var form = input.record()
  mass = form.field("mass", check_mass)
  parts = form.field("parts", check_parts)
  passed = form.finish()
  passed.get(mass) + passed.get(parts)
}

fn check_parts(input: Input) -> Int {
  var rows = input.rows(check_part)
  totals = rows.column(row => row.field("parts", check_parts))
  rows.rule(totals, check_total)
  rows.finish().sum()
}

type Answer = total(Int) | refused(List<Text>)

fn answer(value: Value, validator: Validator<Int, Problem>) -> Answer {
  total = validate.run<Int, Problem>(value, validator) catch report {
    return :refused(report.lines())
  }

  :total(total)
}

fn nested(depth: Size) -> Value {
  Value.from_json(`{"mass":1,"parts":[`.repeat(depth) + "]}".repeat(depth))
}

test "each of some nested parts is checked once" {
  expect answer(nested(10), check_part) == :total(10)
  expect Scale.weigh.calls.size == 10
}

test "the rule runs when a row's other fields are bad" {
  inner = `[{"mass": 60, "parts": []}]`
  source = `{"mass": 1, "parts": [{"mass": "x", "parts": `
    + inner
    + `}, {"mass": 1, "parts": `
    + inner
    + "}]}"
  expect answer(Value.from_json(source), check_part)
    == :refused(["parts[0].mass: must be a whole number", "parts: too_heavy"])
}
