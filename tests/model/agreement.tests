// Compares the package with a plain model, on generated validators and on input made to suit them.
import random
import validate { BlankText, Step, Value }
import ../helpers { Outside }
import ./plain { Found, Verdicts, known_from, model, model_rows, without_blanks }
import ./real { Order, findings, outcome, outer_fields, validated_rows }
import ./shapes { Batch, Check, Finding, ListCheck, ListCheckKind, Member, Name, Problem, Rule }
import ./shapes { Shape, Tag, TagName, max_rows, optional_cell }

// Makes input that's mostly of the right shape, since a random tree would be refused at its root.
fn input_for(shape: Shape, edit rng: random.Rng) -> Value {
  if rng.below(10) == 0 {
    return if rng.below(2) == 0 { :null } else { :text("wrong") }
  }

  if rng.below(16) == 0 { return :text(["", " \t\r\n\u{c}", "\u{b}"][rng.below(3)]) }

  match shape {
    :even => :int([0, 0, 2, 1][rng.below(4)])
    :anything => if rng.below(2) == 0 { :int(0) } else { :text("") }
    :optional(inner) => input_for(inner, edit rng)
    :list(inner) => :list(List.filled_by(rng.below(4), _ => input_for(inner, edit rng)))
    :dictionary(inner) => :record(
      Map.of_pairs(List.filled_by(rng.below(4), i => ("k{9 - i}", input_for(inner, edit rng))))
    )
    :either(first, second) | :both(first, second) =>
      input_for(if rng.below(2) == 0 { first } else { second }, edit rng)
    :record(checks, _, _) => {
      var fields = Map<Text, Value>()
      if rng.below(4) == 0 {
        unknown = ["extra", "B", "é", "cA", "bx"][rng.below(5)]
        fields[unknown] = if rng.below(2) == 0 { :null } else { :text("") }
      }

      if rng.below(8) == 0 { fields["kind"] = :int(0) }
      for check in checks.reversed() {
        :member(member) = check else continue
        if rng.below(8) > 0 { fields[member.name.name] = input_for(member.shape, edit rng) }
      }

      :record(fields)
    }
    :tagged(tag, if_zero, otherwise) => {
      kind = input_for(tag.shape, edit rng)
      rest = input_for(if kind == :int(0) { if_zero } else { otherwise }, edit rng)
      var fields = if rest is :record(given) { copy given } else { Map<Text, Value>() }
      if rng.below(8) > 0 { fields[tag.name.name] = kind }
      :record(fields)
    }
    :headed(head, body) => :record(Map.of_pairs([
      ("body", input_for(body, edit rng)),
      ("head", input_for(head, edit rng)),
    ]))
    :borrowed(_) => :record(Map())
    :rows(batch) =>
      :list(List.filled_by(rng.below(max_rows + 2), _ => input_for(batch.row, edit rng)))
  }
}

// Returns the same text for findings that differ only in their order. Alternatives keep theirs.
fn unordered(found: [Finding]) -> Text {
  lines = found.map(one => "{one.path} {one.reason} {one.alternatives.map(unordered)}")
  "{lines.sorted()}"
}

// Sorts paths as NOTES.md says: names in byte order, and a record before what's inside it.
fn path_key(path: [Step]) -> List<Text> {
  path.map(step => match step {
    :field(name) => copy name
    :index(index) => index.zero_pad(20)
  })
}

fn expect_as_modeled(value: Value, shape: Shape, outside: Outside) {
  var found = Found {}
  modeled = model(value, shape, [known_from(outside)], [], edit found)
  (made, failures) = outcome(value, shape, outside, :written)
  expect made == modeled
  if modeled is none and found.failures.is_empty() {
    // A list that lacks a record is as near to the cause as a rule that needs a failed field.
    nearest = if outside == :skipped and not found.unexplained.is_empty() {
      found.unexplained
    } else {
      found.stranded + found.unexplained
    }

    expect failures is [Finding { path, reason, .. }]
      and "{reason}" == "a check couldn't run"
      and nearest.min_by(path_key) == path
  } else {
    expect failures == found.failures
  }
}

fn expect_same_reordered(value: Value, shape: Shape, outside: Outside, edit rng: random.Rng) {
  (made, found) = outcome(value, shape, outside, :written)
  for order in [Order.backward, :shuffled(u64(rng.below(1_000_000)))] {
    (made_again, found_again) = outcome(value, shape, outside, order)
    expect made == made_again
    expect unordered(found) == unordered(found_again)
  }
}

test "the value, or the failures and their order, are the model's" (
  shape: Shape,
  outside: Outside,
  seed: u64,
) {
  var rng = random.new(seed)
  for _ in 0..10 {
    expect_as_modeled(input_for(shape, edit rng), shape, outside)
  }
}

test "reordering checks changes only the order of the failures" (
  shape: Shape,
  outside: Outside,
  seed: u64,
) {
  var rng = random.new(seed)
  for _ in 0..10 {
    value = input_for(shape, edit rng)
    expect_same_reordered(value, shape, outside, edit rng)
  }
}

// Generated shapes seldom have several skips and nothing else wrong, so these are made to.
fn shape_with_skips(depth: Int, edit rng: random.Rng) -> Shape {
  if depth == 0 {
    return if rng.below(2) == 0 { :even } else { :borrowed(u8(rng.below(2))) }
  }

  first = shape_with_skips(rng.below(depth), edit rng)
  second = shape_with_skips(depth - 1, edit rng)
  match rng.below(8) {
    0 => :list(second)
    1 => :dictionary(second)
    2 => :either(first, second)
    3 => :both(first, second)
    4 => :headed(first, second)
    5 => :tagged(Tag { name: :kind, shape: first }, second, second)
    else => {
      var checks: List<Check> = [
        :member(Member { name: :b, shape: first, is_optional: false }),
        :member(Member { name: :a, shape: second, is_optional: true }),
      ]
      for _ in 0..1 + rng.below(2) {
        checks.insert(rng.below(2) + checks.size - 1, :rule(any_rule(edit rng)))
      }

      :record(checks, false, BlankText.all[rng.below(2)])
    }
  }
}

fn any_rule(edit rng: random.Rng) -> Rule {
  Rule {
    first: u8(rng.below(3)),
    second: u8(rng.below(3)),
    third: if rng.below(2) == 0 { u8(rng.below(3)) } else { none },
    reaches_out: rng.below(2) == 0,
    at: :c,
  }
}

test "both hold where many checks need fields further out" (outside: Outside, seed: u64) {
  var rng = random.new(seed)
  for _ in 0..100 {
    shape = shape_with_skips(1 + rng.below(3), edit rng)
    value = input_for(shape, edit rng)
    expect_as_modeled(value, shape, outside)
    expect_same_reordered(value, shape, outside, edit rng)
  }
}

// Nor do they often have tags above, beside and around forms that refuse unknown fields.
fn shape_with_tags(depth: Int, edit rng: random.Rng) -> Shape {
  if depth == 0 { return :record([], true, :keep) }

  first = shape_with_tags(rng.below(depth), edit rng)
  second = shape_with_tags(depth - 1, edit rng)
  match rng.below(10) {
    0 => :optional(second)
    1 => :list(second)
    2 => :dictionary(second)
    3 => :either(first, second)
    4 => :both(first, second)
    5 => :record(
      [:member(Member { name: :b, shape: second, is_optional: rng.below(2) == 0 })],
      true,
      BlankText.all[rng.below(2)],
    )
    else => :tagged(
      Tag { name: TagName.all[rng.below(3)], shape: :even, is_passed_on: rng.below(4) > 0 },
      first,
      second,
    )
  }
}

test "a form knows just the tags that chose it" (seed: u64) {
  var rng = random.new(seed)
  for _ in 0..30 {
    shape = shape_with_tags(1 + rng.below(4), edit rng)
    value = input_for(shape, edit rng)
    expect_as_modeled(value, shape, :passed)
    expect_same_reordered(value, shape, :passed, edit rng)
  }
}

// Nor do their rows often have the fields that the keys and rules name.
fn any_batch(depth: Int, edit rng: random.Rng) -> Batch {
  cell: Shape = match rng.below(6) {
    0 if depth > 0 => :rows(any_batch(depth - 1, edit rng))
    1 => shape_with_skips(rng.below(2), edit rng)
    2 => :anything
    else => :even
  }

  var members = Name.all.map(name => Check.member(Member {
    name,
    shape: if rng.below(4) > 0 { cell } else { [Shape.even, :anything][rng.below(2)] },
    is_optional: name == optional_cell,
  }))

  if rng.below(8) == 0 { _ = members.pop() }
  if rng.below(4) == 0 { members.push(:rule(any_rule(edit rng))) }
  form = Shape.record(members, false, BlankText.all[rng.below(2)])
  row: Shape = match rng.below(6) {
    0 => :optional(form)
    1 => :either(:even, form)
    2 => :tagged(Tag { name: :kind, shape: :even }, form, form)
    else => form
  }

  Batch {
    row,
    checks: List.filled_by(rng.below(4), _ => any_list_check(cell, edit rng)),
    blank_text: BlankText.all[rng.below(2)],
  }
}

fn any_list_check(take cell: Shape, edit rng: random.Rng) -> ListCheck {
  name = Name.all[rng.below(3)]
  kind: ListCheckKind = if rng.below(3) == 0 {
    :rule(name, if rng.below(2) == 0 { 0 } else { none })
  } else {
    :key(name, Name.all.get(rng.below(6)), Name.all.get(rng.below(4)))
  }

  ListCheck { kind, cell }
}

test "keys and rules across rows are the model's, in any order" (outside: Outside, seed: u64) {
  var rng = random.new(seed)
  for _ in 0..20 {
    shape = Shape.rows(any_batch(1, edit rng))
    value = input_for(shape, edit rng)
    expect_as_modeled(value, shape, outside)
    expect_same_reordered(value, shape, outside, edit rng)
  }
}

test "a blank that the row's form leaves out is as if absent, to keys and columns too" (seed: u64) {
  var rng = random.new(seed)
  cell = each(Shape.even, Shape.anything)
  members = Name.all.map(name => Check.member(Member {
    name,
    shape: cell,
    is_optional: name == optional_cell,
  }))

  form = Shape.record(members, false, :leave_out)
  for row in [form, :either(:even, form), :both(form, form)] {
    checks = List.filled_by(3, _ => any_list_check(cell, edit rng))
    shape = Shape.rows(Batch { row, checks, blank_text: :keep })
    blank = List.filled_by(max_rows, _ => input_for(form, edit rng))
    absent = blank.map(item => match item {
      :record(given) => Value.record(without_blanks(given, :leave_out))
      else => copy item
    })

    expect outcome(:list(blank), shape, :passed, :written)
      == outcome(:list(absent), shape, :passed, :written)
  }
}

// Any two of these check some of the same parts of a value, and some different ones.
fn partial_form(depth: Int, edit rng: random.Rng) -> Shape {
  if depth == 0 { return :even }
  match rng.below(8) {
    0 => :either(partial_form(depth, edit rng), partial_form(depth, edit rng))
    1 => :both(partial_form(depth, edit rng), partial_form(depth, edit rng))
    2 => :dictionary(partial_form(depth - 1, edit rng))
    else => {
      names = Name.all.filter(_ => rng.below(3) > 0)
      :record(names.map(name => required(name, partial_form(depth - 1, edit rng))), false, :keep)
    }
  }
}

fn required(name: Name, take shape: Shape) -> Check {
  :member(Member { name, shape, is_optional: false })
}

test "keys that check other parts of a field than its row does lose no failure" (seed: u64) {
  var rng = random.new(seed)
  for _ in 0..5 {
    depth = 1 + rng.below(2)
    row = partial_form(depth + 1, edit rng)
    checks = List.filled_by(3, _ => any_list_check(partial_form(depth, edit rng), edit rng))
    shape = Shape.rows(Batch { row, checks, blank_text: :keep })
    expect_as_modeled(input_for(shape, edit rng), shape, :passed)
  }
}

test "if nothing outside has failed, a refused list names a real failure" (seed: u64) {
  var rng = random.new(seed)
  for row in [Shape.anything, :even, :list(:even), :optional(:record([], false, :keep))] {
    checks = List.filled_by(2, _ => any_list_check(:even, edit rng))
    shape = Shape.rows(Batch { row, checks, blank_text: :keep })
    (_, found) = outcome(input_for(shape, edit rng), shape, :passed, :written)
    expect found.all(finding => finding.reason is not :skipped(_))
  }
}

fn expect_kept_as_modeled(value: Value, batch: Batch, outside: Outside) {
  var found = Found {}
  verdicts = if value is :list(items) {
    model_rows(items, batch, [known_from(outside)], [], edit found)
  } else {
    Verdicts { rows: [], is_refused_whole: true }
  }

  outer = outer_fields(outside)
  sifted = validate.keep_good_rows<Value, Problem>(
    value,
    input => validated_rows(input, batch, outer, :written),
  ) catch report {
    expect verdicts.is_refused_whole
    expect findings(report) == outcome(value, :rows(batch), outside, :written).1
    return
  }

  var accepted = List<(Int, Value)>(), reports = List<(Int, List<Finding>)>()
  for index, row in verdicts.rows {
    match row {
      some(made) => accepted.push((index, made))
      none =>
        reports.push((index, found.failures.filter(one => one.path.first() == Step.index(index))))
    }
  }

  expect not verdicts.is_refused_whole
  expect sifted.accepted.map(row => (Int(row.index), row.value)) == accepted
  expect sifted.refused.map(row => Int(row.index)) == reports.map(report => report.0)
  for at, (index, modeled) in reports {
    report = sifted.refused[at].report
    if modeled.is_empty() {
      expect report.failures is [only]
        and only.reason is :skipped(_)
        and only.path[0] is :index(first)
        and first == index
    } else {
      expect findings(report) == modeled
    }
  }
}

test "the rows that are kept and refused are the model's" (outside: Outside, seed: u64) {
  var rng = random.new(seed)
  for _ in 0..20 {
    batch = any_batch(1, edit rng)
    expect_kept_as_modeled(input_for(:rows(batch), edit rng), batch, outside)
  }
}
