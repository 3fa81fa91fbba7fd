// Compares the package with a plain model, on generated validators and on input made to suit them.
import random
import validate { Step, Value }
import ../helpers { Outside }
import ./generators { any_batch, any_list_check, input_for, partial_form, shape_with_skips }
import ./generators { shape_with_tags }
import ./plain { Found, Verdicts, known_from, model, model_rows, without_blanks }
import ./real { Order, findings, outcome, outer_fields, validated_rows }
import ./shapes { Batch, Check, Finding, Member, Name, Problem, Shape, max_rows, optional_cell }

// Returns the same text for findings that differ only in their order. Alternatives keep theirs.
fn unordered(found: [Finding]) -> Text {
  lines = found.map(one => "{one.path} {one.reason} {one.alternatives.map(unordered)}")
  "{lines.sorted()}"
}

// Sorts paths as NOTES.md says: names in byte order, and a record before what's inside it.
fn path_key(path: [Step]) -> List<Text> {
  path.map(step => match step {
    :field(name) => copy name
    :index(index) => index.zero_pad(20)
  })
}

fn expect_as_modeled(value: Value, shape: Shape, outside: Outside) {
  var found = Found {}
  modeled = model(value, shape, [known_from(outside)], [], edit found)
  (made, failures) = outcome(value, shape, outside, :written)
  expect made == modeled
  if modeled is none and found.failures.is_empty() {
    // A list that lacks a record is as near to the cause as a rule that needs a failed field.
    nearest = if outside == :skipped and not found.unexplained.is_empty() {
      found.unexplained
    } else {
      found.stranded + found.unexplained
    }

    expect failures is [Finding { path, reason, .. }]
      and "{reason}" == "a check couldn't run"
      and nearest.min_by(path_key) == path
  } else {
    expect failures == found.failures
  }
}

fn expect_same_reordered(value: Value, shape: Shape, outside: Outside, edit rng: random.Rng) {
  (made, found) = outcome(value, shape, outside, :written)
  for order in [Order.backward, :shuffled(u64(rng.below(1_000_000)))] {
    (made_again, found_again) = outcome(value, shape, outside, order)
    expect made == made_again
    expect unordered(found) == unordered(found_again)
  }
}

fn expect_kept_as_modeled(value: Value, batch: Batch, outside: Outside) {
  var found = Found {}
  verdicts = if value is :list(items) {
    model_rows(items, batch, [known_from(outside)], [], edit found)
  } else {
    Verdicts { rows: [], is_refused_whole: true }
  }

  outer = outer_fields(outside)
  sifted = validate.keep_good_rows<Value, Problem>(
    value,
    input => validated_rows(input, batch, outer, :written),
  ) catch report {
    expect verdicts.is_refused_whole
    expect findings(report) == outcome(value, :rows(batch), outside, :written).1
    return
  }

  var accepted = List<(Int, Value)>(), reports = List<(Int, List<Finding>)>()
  for index, row in verdicts.rows {
    match row {
      some(made) => accepted.push((index, made))
      none =>
        reports.push((index, found.failures.filter(one => one.path.first() == Step.index(index))))
    }
  }

  expect not verdicts.is_refused_whole
  expect sifted.accepted.map(row => (Int(row.index), row.value)) == accepted
  expect sifted.refused.map(row => Int(row.index)) == reports.map(report => report.0)
  for at, (index, modeled) in reports {
    report = sifted.refused[at].report
    if modeled.is_empty() {
      expect report.failures is [only]
        and only.reason is :skipped(_)
        and only.path[0] is :index(first)
        and first == index
    } else {
      expect findings(report) == modeled
    }
  }
}

test "the value, or the failures and their order, are the model's" (
  shape: Shape,
  outside: Outside,
  seed: u64,
) {
  var rng = random.new(seed)
  for _ in 0..10 {
    expect_as_modeled(input_for(shape, edit rng), shape, outside)
  }
}

test "reordering checks changes only the order of the failures" (
  shape: Shape,
  outside: Outside,
  seed: u64,
) {
  var rng = random.new(seed)
  for _ in 0..10 {
    value = input_for(shape, edit rng)
    expect_same_reordered(value, shape, outside, edit rng)
  }
}

test "both hold where many checks need fields further out" (outside: Outside, seed: u64) {
  var rng = random.new(seed)
  for _ in 0..100 {
    shape = shape_with_skips(1 + rng.below(3), edit rng)
    value = input_for(shape, edit rng)
    expect_as_modeled(value, shape, outside)
    expect_same_reordered(value, shape, outside, edit rng)
  }
}

test "a form knows just the tags that chose it" (seed: u64) {
  var rng = random.new(seed)
  for _ in 0..30 {
    shape = shape_with_tags(1 + rng.below(4), edit rng)
    value = input_for(shape, edit rng)
    expect_as_modeled(value, shape, :passed)
    expect_same_reordered(value, shape, :passed, edit rng)
  }
}

test "keys and rules across rows are the model's, in any order" (outside: Outside, seed: u64) {
  var rng = random.new(seed)
  for _ in 0..20 {
    shape = Shape.rows(any_batch(1, edit rng))
    value = input_for(shape, edit rng)
    expect_as_modeled(value, shape, outside)
    expect_same_reordered(value, shape, outside, edit rng)
  }
}

test "a blank that the row's form leaves out is as if absent, to keys and columns too" (seed: u64) {
  var rng = random.new(seed)
  cell = each(Shape.even, Shape.anything)
  members = Name.all.map(name => Check.member(Member {
    name,
    shape: cell,
    is_optional: name == optional_cell,
  }))

  form = Shape.record(members, false, :leave_out)
  for row in [form, :either(:even, form), :both(form, form)] {
    checks = List.filled_by(3, _ => any_list_check(cell, edit rng))
    shape = Shape.rows(Batch { row, checks, blank_text: :keep })
    blank = List.filled_by(max_rows, _ => input_for(form, edit rng))
    absent = blank.map(item => match item {
      :record(given) => Value.record(without_blanks(given, :leave_out))
      else => copy item
    })

    expect outcome(:list(blank), shape, :passed, :written)
      == outcome(:list(absent), shape, :passed, :written)
  }
}

test "keys that check other parts of a field than its row does lose no failure" (seed: u64) {
  var rng = random.new(seed)
  for _ in 0..5 {
    depth = 1 + rng.below(2)
    row = partial_form(depth + 1, edit rng)
    checks = List.filled_by(3, _ => any_list_check(partial_form(depth, edit rng), edit rng))
    shape = Shape.rows(Batch { row, checks, blank_text: :keep })
    expect_as_modeled(input_for(shape, edit rng), shape, :passed)
  }
}

test "if nothing outside has failed, a refused list names a real failure" (seed: u64) {
  var rng = random.new(seed)
  for row in [Shape.anything, :even, :list(:even), :optional(:record([], false, :keep))] {
    checks = List.filled_by(2, _ => any_list_check(:even, edit rng))
    shape = Shape.rows(Batch { row, checks, blank_text: :keep })
    (_, found) = outcome(input_for(shape, edit rng), shape, :passed, :written)
    expect found.all(finding => finding.reason is not :skipped(_))
  }
}

test "the rows that are kept and refused are the model's" (outside: Outside, seed: u64) {
  var rng = random.new(seed)
  for _ in 0..20 {
    batch = any_batch(1, edit rng)
    expect_kept_as_modeled(input_for(:rows(batch), edit rng), batch, outside)
  }
}
