// A validator that calls itself, with a rule on the column that it calls itself through.
import random
import validate { Validator, Value }

type Problem = too_heavy
type Input = validate.Input<Problem>

// This is here so that a test can count how many masses are checked.
port Scale {
  weigh()
}

fn check_mass(input: Input) -> Int {
  Scale.weigh()
  input.int(0, 1_000)
}

fn check_total(totals: List<Int>) {
  if totals.sum() > 100 { fail Problem.too_heavy }
}

// A part's value is its mass plus the values of its parts.
fn check_part(input: Input) -> Int {
  var form = input.record()
  mass = form.field("mass", check_mass)
  parts = form.field("parts", check_parts)
  passed = form.finish()
  passed.get(mass) + passed.get(parts)
}

fn check_parts(input: Input) -> Int {
  var rows = input.rows(check_part)
  totals = rows.column(row => row.field("parts", check_parts))
  rows.rule(totals, check_total)
  rows.finish().sum()
}

type Answer = total(Int) | refused(List<Text>)

fn answer(value: Value, validator: Validator<Int, Problem>) -> Answer {
  total = validate.run<Int, Problem>(value, validator) catch report {
    return :refused(report.lines())
  }

  :total(total)
}

fn nested(depth: Size) -> Value {
  Value.from_json(`{"mass":1,"parts":[`.repeat(depth) + "]}".repeat(depth))
}

test "each of some nested parts is checked once" {
  expect answer(nested(10), check_part) == :total(10)
  expect Scale.weigh.calls.size == 10
}

test "the rule runs when a row's other fields are bad" {
  inner = `[{"mass": 60, "parts": []}]`
  source = `{"mass": 1, "parts": [{"mass": "x", "parts": `
    + inner
    + `}, {"mass": 1, "parts": `
    + inner
    + "}]}"
  expect answer(Value.from_json(source), check_part)
    == :refused(["parts[0].mass: must be a whole number", "parts: too_heavy"])
}

// Mostly a good part, so that rules get to run at several levels.
fn any_part(depth: Size, edit rng: random.Rng) -> Value {
  if rng.below(30) == 0 { return [Value.null, :int(5)][rng.below(2)] }

  var fields = Map<Text, Value>()
  fields["mass"] = if rng.below(12) == 0 { :text("x") } else { :int([1, 1, 9, 60][rng.below(4)]) }
  if rng.below(30) > 0 {
    count = if depth == 0 { 0 } else { rng.below(4) }
    fields["parts"] = :list(List.filled_by(count, _ => any_part(depth - 1, edit rng)))
  }

  :record(fields)
}

fn count_masses(part: Value) -> Int {
  :record(fields) = part else return 0
  1 + if fields.get("parts") is some(:list(parts)) { parts.sum(count_masses) } else { 0 }
}

test "in any tree, good or bad, each mass is checked once" (seed: u64) {
  var rng = random.new(seed)
  tree = any_part(each(1..=4), edit rng)
  _ = answer(tree, check_part)
  expect Scale.weigh.calls.size == count_masses(tree)
}
