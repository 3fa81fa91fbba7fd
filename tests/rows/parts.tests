// A validator that calls itself, with a rule on the column that it calls itself through.
import random
import validate { Field, Validator, Value }

type Problem = too_heavy
type Input = validate.Input<Problem>

// This is here so that a test can count how many masses are checked.
port Scale {
  weigh()
}

fn check_mass(input: Input) -> Int {
  Scale.weigh()
  input.int(0, 1_000)
}

fn check_total(totals: List<Int>) {
  if totals.sum() > 100 { fail Problem.too_heavy }
}

// A part's value is its mass plus the values of its parts.
fn check_part(input: Input, edit shared: Field<Int>?) -> Int {
  var form = input.record()
  mass = form.field("mass", check_mass)
  parts = form.field("parts", check_parts)
  shared = parts
  passed = form.finish()
  passed.get(mass) + passed.get(parts)
}

fn check_parts(input: Input) -> Int {
  var (rows, totals) = input.rows_with_column(check_part, row => row.field("parts", check_parts))
  rows.rule(totals, check_total)
  rows.finish().sum()
}

fn check_tree(input: Input) -> Int {
  var unused: Field<Int>? = none
  check_part(input, edit unused)
}

type Answer = total(Int) | refused(List<Text>)

fn answer(value: Value, validator: Validator<Int, Problem>) -> Answer {
  total = validate.run<Int, Problem>(value, validator) catch report {
    return :refused(report.lines())
  }

  :total(total)
}

fn nested(depth: Size) -> Value {
  Value.from_json(`{"mass":1,"parts":[`.repeat(depth) + "]}".repeat(depth))
}

test "each of some nested parts is checked once" {
  expect answer(nested(50), check_tree) == :total(50)
  expect Scale.weigh.calls.size == 50
}

test "the rule runs when a row's other fields are bad" {
  inner = `[{"mass": 60, "parts": []}]`
  source = `{"mass": 1, "parts": [{"mass": "x", "parts": `
    + inner
    + `}, {"mass": 1, "parts": `
    + inner
    + "}]}"
  expect answer(Value.from_json(source), check_tree)
    == :refused(["parts[0].mass: must be a whole number", "parts: too_heavy"])
}

// Mostly a good part, so that rules get to run at several levels.
fn any_part(depth: Size, edit rng: random.Rng) -> Value {
  if rng.below(30) == 0 { return [Value.null, :int(5)][rng.below(2)] }

  var fields = Map<Text, Value>()
  fields["mass"] = if rng.below(12) == 0 { :text("x") } else { :int([1, 1, 9, 60][rng.below(4)]) }
  if rng.below(30) > 0 {
    count = if depth == 0 { 0 } else { rng.below(4) }
    fields["parts"] = :list(List.filled_by(count, _ => any_part(depth - 1, edit rng)))
  }

  :record(fields)
}

fn count_masses(part: Value) -> Int {
  :record(fields) = part else return 0
  1 + if fields.get("parts") is some(:list(parts)) { parts.sum(count_masses) } else { 0 }
}

test "in any tree, good or bad, each mass is checked once" (seed: u64) {
  var rng = random.new(seed)
  tree = any_part(each(1..=4), edit rng)
  _ = answer(tree, check_tree)
  expect Scale.weigh.calls.size == count_masses(tree)
}

// The same validator with a plain column, which checks each row's parts again.
fn slow_part(input: Input) -> Int {
  var form = input.record()
  mass = form.field("mass", check_mass)
  parts = form.field("parts", slow_parts)
  passed = form.finish()
  passed.get(mass) + passed.get(parts)
}

fn slow_parts(input: Input) -> Int {
  var rows = input.rows(slow_part)
  totals = rows.column(row => row.field("parts", slow_parts))
  rows.rule(totals, check_total)
  rows.finish().sum()
}

test "sharing a field gives the same answer as checking it again" (seed: u64) {
  var rng = random.new(seed)
  tree = any_part(each(1..=4), edit rng)
  expect answer(tree, check_tree) == answer(tree, slow_part)
}

// A part, or else anything at all, which weighs nothing.
fn part_or_other(input: Input, edit shared: Field<Int>?) -> Int {
  input.either(same => check_part(same, edit shared), _ => 0)
}

test "a row that passes without sharing a good field is named by the column's own check" {
  expect answer(Value.from_json(`[null, {"mass": 1, "parts": 5}]`), input => {
    var (rows, totals) =
      input.rows_with_column(part_or_other, row => row.field("parts", check_parts))
    rows.rule(totals, check_total)
    rows.finish().sum()
  }) == :refused(["[0].parts: is required", "[1].parts: must be a list"])
}

test "such a list has limits on its size, and may leave out blanks" {
  blank = Value.from_json(`[{"parts": ""}]`)
  (min, max, line) = each((2, 9, "must have at least 2 items"), (0, 0, "must have at most 0 items"))
  expect answer(blank, input => {
    (rows, _) = input.rows_with_column(
      part_or_other,
      row => row.field("parts", check_parts),
      min,
      max,
      :leave_out,
    )
    rows.finish().sum()
  }) == :refused([line, "[0].parts: is required"])
}
