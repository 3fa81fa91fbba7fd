// Compares the package with a plain model, on generated validators and on input made to suit them.
// The model is written from SPEC.md and NOTES.md. It passes whole paths downward, where the package
// builds them on the way back, and it shares only the data types.
import random
import validate { BlankText, Reason, Step, Value }
import ../helpers { Outside }
import ./real { Order, findings, outcome, outer_fields, validated_rows }
import ./shapes { Batch, Check, Finding, ListCheck, ListCheckKind, Member, Name, Problem, Rule }
import ./shapes { Shape, Tag, TagName, all_equal, max_items, max_rows, optional_cell, picked }
import ./shapes { spelling }

// What the model has come across so far.
data Found {
  failures: List<Finding> = [],
  skip_count: Int = 0,
  // The records that hold a check which was skipped for want of a field outside the value.
  stranded: List<List<Step>> = [],
  // The lists that hold a rule which was skipped because a row isn't a record, and didn't pass.
  unexplained: List<List<Step>> = [],
}

fn Found.add(edit self, other: Found) {
  @failures.extend(other.failures)
  @skip_count += other.skip_count
  @stranded.extend(other.stranded)
  @unexplained.extend(other.unexplained)
}

// A field that didn't pass has no outcome, and an optional one that's absent has some(none).
data Known { outcome: Value??, is_outside: Bool = false }

// Returns the checked value, or else none, having added what's wrong or was skipped to `found`.
// `tags` names the fields of this very value that led to the shape's being chosen.
fn model(
  value: Value,
  shape: Shape,
  outer: [Known],
  path: [Step],
  edit found: Found,
  tags: [TagName] = [],
) -> Value? {
  before = (found.failures.size, found.skip_count)
  made: Value? = match (shape, value) {
    (:even, :int(number)) => if number % 2 == 0 {
      value
    } else {
      refused(path, :custom(:odd), edit found)
    }
    (:even, _) => refused(path, :expected(:int), edit found)
    (:anything, _) => value
    (:optional(_), :null) => Value.null
    (:optional(inner), _) => model(value, inner, outer, path, edit found, tags)
    (:list(inner), :list(items)) => {
      if items.size > max_items { _ = refused(path, :too_many(max_items), edit found) }
      var kept = List<Value>()
      for index, item in items {
        if model(item, inner, outer, path + [:index(index)], edit found) is some(good) {
          kept.push(good)
        }
      }

      Value.list(kept)
    }
    (:rows(batch), :list(items)) =>
      Value.list(model_rows(items, batch, outer, path, edit found).rows.filter_map(row => row))
    (:list(_) | :rows(_), _) => refused(path, :expected(:list), edit found)
    (:dictionary(inner), :record(items)) => {
      if items.size > max_items { _ = refused(path, :too_many(max_items), edit found) }
      var kept = Map<Text, Value>()
      for name, item in items {
        if model(item, inner, outer, path + [:field(name)], edit found) is some(good) {
          kept[name] = good
        }
      }

      Value.record(kept)
    }
    (:record(checks, is_strict, blank_text), :record(given)) =>
      model_record(given, checks, is_strict, blank_text, tags, outer, path, edit found)
    (:tagged(tag, if_zero, otherwise), :record(given)) => {
      field = model_field(given, tag.name.name, tag.shape, outer, path, edit found)
      kind = try (field.outcome else none)
      chosen = if kind == :int(0) { if_zero } else { otherwise }
      known: List<TagName> = if tag.is_passed_on { tags + [tag.name] } else { tags }
      Value.list([kind, try model(value, chosen, outer, path, edit found, known)])
    }
    (:headed(head_shape, body_shape), :record(given)) => {
      head = model_field(given, "head", head_shape, outer, path, edit found)
      model_field(given, "body", body_shape, [head] + outer, path, edit found).outcome else none
    }
    (:borrowed(number), :record(_)) => {
      needed = picked(outer, number)
      if needed.outcome is none { skip([needed], path, edit found) }
      (needed.outcome else none) else Value.null
    }
    (:dictionary(_) | :record(..) | :tagged(..) | :headed(..) | :borrowed(_), _) =>
      refused(path, :expected(:record), edit found)
    (:either(first, second), _) => {
      // The first alternative with nothing wrong with it decides, whether or not it's complete.
      var alternatives = List<List<Finding>>()
      for alternative in [first, second] {
        var aside = Found {}
        _ = model(value, alternative, outer, [], edit aside, tags)
        match aside.failures {
          [] => return model(value, alternative, outer, path, edit found, tags)
          [only] if only.path.is_empty() and only.reason is :no_match(_) =>
            alternatives.extend(only.alternatives)
          else => alternatives.push(aside.failures)
        }
      }

      found.failures.push(Finding { path, reason: :no_match([]), alternatives })
      none
    }
    (:both(first, second), _) => {
      a = model(value, first, outer, path, edit found, tags)
      b = model(value, second, outer, path, edit found, tags)
      Value.list([try a, try b])
    }
  }

  if (found.failures.size, found.skip_count) == before { made } else { none }
}

fn model_record(
  given: Map<Text, Value>,
  checks: [Check],
  is_strict: Bool,
  blank_text: BlankText,
  tags: [TagName],
  outer: [Known],
  path: [Step],
  edit found: Found,
) -> Value {
  filled = without_blanks(given, blank_text)
  var own = List<Known>()
  for position, check in checks {
    needed = check.needs(position).map(need => match need {
      :own(earlier) => copy own[earlier]
      :outer(number) => picked(outer, number)
    })

    own.push(match check {
      :member(member)
        if member.is_optional and filled.get(member.name.name) is none | some(:null) => Known {
          outcome: some(none),
        }
      :member(member) =>
        model_field(filled, member.name.name, member.shape, outer, path, edit found)
      :rule(rule) => model_rule(needed, rule.at, path, edit found)
    })
  }

  for name, _ in given {
    if is_strict
        and not tags.any(tag => tag.name == name)
        and not checks.any(check => check is :member(member) and member.name.name == name) {
      suggestion = model_suggestion(name, checks, filled)
      _ = refused(path + [:field(name)], :unknown_field(suggestion), edit found)
    }
  }

  :list(own.filter_map(field => field.outcome.map(value => value else Value.null)))
}

// A form's names are single letters, so one edit makes one of them from any name that's no longer,
// or from two characters that include it.
fn model_suggestion(unknown: Str, checks: [Check], filled: Map<Text, Value>) -> Text? {
  lower = unknown.lower_ascii()
  fitting = Name.all.filter(name => {
    checks.any(check => check is :member(member) and member.name == name)
      and not filled.has(name.name)
      and lower.char_count() <= if lower.contains(name.name) { 2 } else { 1 }
  })

  if fitting.any(name => name.name == lower) { return lower }
  copy (try fitting.first()).name
}

// The checks see the record as if its blanks had been left out.
fn without_blanks(given: Map<Text, Value>, blank_text: BlankText) -> Map<Text, Value> {
  var filled = copy given
  if blank_text == :leave_out {
    filled.retain(
      (_, value) => value is not :text(text)
        or text.bytes.any(byte => byte is not ' ' | '\t' | '\n' | '\r' | 0x0c)
    )
  }

  filled
}

// Each row's value if it's accepted, and whether the list as a whole may stand.
data Verdicts { rows: List<Value?>, is_refused_whole: Bool }

// This goes a row at a time and searches the earlier rows, where the package goes a key at a time.
fn model_rows(
  items: [Value],
  batch: Batch,
  outer: [Known],
  path: [Step],
  edit found: Found,
) -> Verdicts {
  if items.size > max_rows { _ = refused(path, :too_many(max_rows), edit found) }

  var rows = List<Value?>(), picks = batch.checks.map(_ => List<Map<Name, Text?>>())
  var lacks_a_record = false
  for index, item in items {
    here: List<Step> = path + [:index(index)]
    var own = Found {}
    made = model(item, batch.row, outer, here, edit own)
    by_row = spread_out(own.failures)
    seen: Value = if made is none or item is :record(_) { item } else { :record(Map()) }
    if seen is not :record(_) { lacks_a_record = true }
    for position, check in batch.checks {
      picks[position].push(
        model_cells(seen, check, batch.blank_text, by_row, outer, here, edit own)
      )
    }

    for position, check in batch.checks {
      :key(first, second, at) = check.kind else continue
      cells = picks[position]
      earlier = cells[..index].find_where(other => [first, second else first].all(name => {
        cells[index].get(name) is some(some(text))
          and other.get(name) is some(some(same))
          and same == text
      })) else continue

      place: List<Step> = if at is some(name) { here + [:field(name.name)] } else { here }
      _ = refused(place, :repeats(earlier), edit own)
    }

    rows.push(if own.failures.is_empty() and own.skip_count == 0 { made } else { none })
    found.add(own)
  }

  var of_rules = Found {}
  for position, check in batch.checks {
    :rule(name, further_out) = check.kind else continue
    cells = picks[position]
    var needed = List<Known>()
    if further_out is some(number) { needed.push(picked(outer, number)) }
    if cells.any(row => not row.has(name)) or needed.any(field => field.outcome is none) {
      skip(needed, path, edit of_rules)
      continue
    }

    column = cells.map(row => copy row[name])
    if needed is [Known { outcome: some(wanted), .. }] {
      if not all_equal(column, wanted.map(spelling)) {
        _ = refused(path, :custom(:unequal), edit of_rules)
      }
    } else if not all_equal(column, column.first() else none) {
      _ = refused(path, :custom(:odd), edit of_rules)
    }
  }

  // Such a row may only have been skipped, and then no failure lies behind this skip.
  if of_rules.skip_count > 0 and lacks_a_record { of_rules.unexplained.push(path) }

  found.add(of_rules)
  Verdicts { rows, is_refused_whole: items.size > max_rows or of_rules != Found {} }
}

// Returns those fields of a row that a key or a rule names, and that passed. `by_row` is what the
// row's validator found. `own` has all of the row's failures, and gains those at any new path.
fn model_cells(
  item: Value,
  check: ListCheck,
  blank_text: BlankText,
  by_row: [Finding],
  outer: [Known],
  path: [Step],
  edit own: Found,
) -> Map<Name, Text?> {
  var cells = Map<Name, Text?>()
  :record(given) = item else return cells
  for name in check.names() {
    faults = by_row.filter(finding => finding.path == path + [:field(name.name)])
    is_blank_left_out = (name == optional_cell and faults.is_empty())
      or faults.any(finding => finding.reason is :missing)
    filled = without_blanks(given, if is_blank_left_out { :leave_out } else { blank_text })
    if name == optional_cell and filled.get(name.name) is none | some(:null) {
      cells[name] = none
      continue
    }

    var aside = Found {}
    field = model_field(filled, name.name, check.cell, outer, path, edit aside)
    if field.outcome is some(made) { cells[name] = made.map(spelling) }
    earlier = spread_out(own.failures)
    aside.failures.retain(finding => earlier.all(other => other.path != finding.path))
    own.add(aside)
  }

  cells
}

// Returns these findings and all that their alternatives hold, each with its full path.
fn spread_out(found: [Finding], start: [Step] = []) -> List<Finding> {
  var all = List<Finding>()
  for finding in found {
    path: List<Step> = start + finding.path
    all.push(Finding { path, reason: finding.reason })
    for inner in finding.alternatives { all.append(spread_out(inner, path)) }
  }

  all
}

fn model_rule(needed: [Known], at: Name?, path: [Step], edit found: Found) -> Known {
  if needed.any(field => field.outcome is none) {
    skip(needed, path, edit found)
    return Known { outcome: none }
  }

  if needed[0].outcome != needed[1].outcome {
    here: List<Step> = if at is some(name) { path + [:field(name.name)] } else { path }
    _ = refused(here, :custom(:unequal), edit found)
    return Known { outcome: none }
  }

  Known { outcome: needed[if needed.size == 3 { 2 } else { 0 }].outcome }
}

fn model_field(
  given: Map<Text, Value>,
  name: Str,
  shape: Shape,
  outer: [Known],
  path: [Step],
  edit found: Found,
) -> Known {
  here: List<Step> = path + [:field(name)]
  made = if given.get(name) is some(value) {
    model(value, shape, outer, here, edit found)
  } else {
    refused(here, :missing, edit found)
  }

  Known { outcome: made.map(good => some(good)) }
}

fn refused(path: [Step], reason: Reason<Problem>, edit found: Found) -> Value? {
  found.failures.push(Finding { path, reason })
  none
}

fn skip(needed: [Known], path: [Step], edit found: Found) {
  found.skip_count += 1
  if needed.any(field => field.is_outside and field.outcome is none) { found.stranded.push(path) }
}

// Makes input that's mostly of the right shape, since a random tree would be refused at its root.
fn input_for(shape: Shape, edit rng: random.Rng) -> Value {
  if rng.below(10) == 0 {
    return if rng.below(2) == 0 { :null } else { :text("wrong") }
  }

  if rng.below(16) == 0 { return :text(["", " \t\r\n\u{c}", "\u{b}"][rng.below(3)]) }

  match shape {
    :even => :int([0, 0, 2, 1][rng.below(4)])
    :anything => if rng.below(2) == 0 { :int(0) } else { :text("") }
    :optional(inner) => input_for(inner, edit rng)
    :list(inner) => :list(List.filled_by(rng.below(4), _ => input_for(inner, edit rng)))
    :dictionary(inner) => :record(
      Map.of_pairs(List.filled_by(rng.below(4), i => ("k{9 - i}", input_for(inner, edit rng))))
    )
    :either(first, second) | :both(first, second) =>
      input_for(if rng.below(2) == 0 { first } else { second }, edit rng)
    :record(checks, _, _) => {
      var fields = Map<Text, Value>()
      if rng.below(4) == 0 {
        unknown = ["extra", "B", "é", "cA", "bx"][rng.below(5)]
        fields[unknown] = if rng.below(2) == 0 { :null } else { :text("") }
      }

      if rng.below(8) == 0 { fields["kind"] = :int(0) }
      for check in checks.reversed() {
        :member(member) = check else continue
        if rng.below(8) > 0 { fields[member.name.name] = input_for(member.shape, edit rng) }
      }

      :record(fields)
    }
    :tagged(tag, if_zero, otherwise) => {
      kind = input_for(tag.shape, edit rng)
      rest = input_for(if kind == :int(0) { if_zero } else { otherwise }, edit rng)
      var fields = if rest is :record(given) { copy given } else { Map<Text, Value>() }
      if rng.below(8) > 0 { fields[tag.name.name] = kind }
      :record(fields)
    }
    :headed(head, body) => :record(Map.of_pairs([
      ("body", input_for(body, edit rng)),
      ("head", input_for(head, edit rng)),
    ]))
    :borrowed(_) => :record(Map())
    :rows(batch) =>
      :list(List.filled_by(rng.below(max_rows + 2), _ => input_for(batch.row, edit rng)))
  }
}

fn known_from(outside: Outside) -> Known {
  Known { outcome: if outside == :passed { some(some(:int(0))) } else { none }, is_outside: true }
}

// Returns the same text for findings that differ only in their order. Alternatives keep theirs.
fn unordered(found: [Finding]) -> Text {
  lines = found.map(one => "{one.path} {one.reason} {one.alternatives.map(unordered)}")
  "{lines.sorted()}"
}

// Sorts paths as NOTES.md says: names in byte order, and a record before what's inside it.
fn path_key(path: [Step]) -> List<Text> {
  path.map(step => match step {
    :field(name) => copy name
    :index(index) => index.zero_pad(20)
  })
}

fn expect_as_modeled(value: Value, shape: Shape, outside: Outside) {
  var found = Found {}
  modeled = model(value, shape, [known_from(outside)], [], edit found)
  (made, failures) = outcome(value, shape, outside, :written)
  expect made == modeled
  if modeled is none and found.failures.is_empty() {
    // A list that lacks a record is as near to the cause as a rule that needs a failed field.
    nearest = if outside == :skipped and not found.unexplained.is_empty() {
      found.unexplained
    } else {
      found.stranded + found.unexplained
    }

    expect failures is [Finding { path, reason, .. }]
      and "{reason}" == "a check couldn't run"
      and nearest.min_by(path_key) == path
  } else {
    expect failures == found.failures
  }
}

fn expect_same_reordered(value: Value, shape: Shape, outside: Outside, edit rng: random.Rng) {
  (made, found) = outcome(value, shape, outside, :written)
  for order in [Order.backward, :shuffled(u64(rng.below(1_000_000)))] {
    (made_again, found_again) = outcome(value, shape, outside, order)
    expect made == made_again
    expect unordered(found) == unordered(found_again)
  }
}

test "the value, or the failures and their order, are the model's" (
  shape: Shape,
  outside: Outside,
  seed: u64,
) {
  var rng = random.new(seed)
  for _ in 0..10 {
    expect_as_modeled(input_for(shape, edit rng), shape, outside)
  }
}

test "reordering checks changes only the order of the failures" (
  shape: Shape,
  outside: Outside,
  seed: u64,
) {
  var rng = random.new(seed)
  for _ in 0..10 {
    value = input_for(shape, edit rng)
    expect_same_reordered(value, shape, outside, edit rng)
  }
}

// Generated shapes seldom have several skips and nothing else wrong, so these are made to.
fn shape_with_skips(depth: Int, edit rng: random.Rng) -> Shape {
  if depth == 0 {
    return if rng.below(2) == 0 { :even } else { :borrowed(u8(rng.below(2))) }
  }

  first = shape_with_skips(rng.below(depth), edit rng)
  second = shape_with_skips(depth - 1, edit rng)
  match rng.below(8) {
    0 => :list(second)
    1 => :dictionary(second)
    2 => :either(first, second)
    3 => :both(first, second)
    4 => :headed(first, second)
    5 => :tagged(Tag { name: :kind, shape: first }, second, second)
    else => {
      var checks: List<Check> = [
        :member(Member { name: :b, shape: first, is_optional: false }),
        :member(Member { name: :a, shape: second, is_optional: true }),
      ]
      for _ in 0..1 + rng.below(2) {
        checks.insert(rng.below(2) + checks.size - 1, :rule(any_rule(edit rng)))
      }

      :record(checks, false, BlankText.all[rng.below(2)])
    }
  }
}

fn any_rule(edit rng: random.Rng) -> Rule {
  Rule {
    first: u8(rng.below(3)),
    second: u8(rng.below(3)),
    third: if rng.below(2) == 0 { u8(rng.below(3)) } else { none },
    reaches_out: rng.below(2) == 0,
    at: :c,
  }
}

test "both hold where many checks need fields further out" (outside: Outside, seed: u64) {
  var rng = random.new(seed)
  for _ in 0..100 {
    shape = shape_with_skips(1 + rng.below(3), edit rng)
    value = input_for(shape, edit rng)
    expect_as_modeled(value, shape, outside)
    expect_same_reordered(value, shape, outside, edit rng)
  }
}

// Nor do they often have tags above, beside and around forms that refuse unknown fields.
fn shape_with_tags(depth: Int, edit rng: random.Rng) -> Shape {
  if depth == 0 { return :record([], true, :keep) }

  first = shape_with_tags(rng.below(depth), edit rng)
  second = shape_with_tags(depth - 1, edit rng)
  match rng.below(10) {
    0 => :optional(second)
    1 => :list(second)
    2 => :dictionary(second)
    3 => :either(first, second)
    4 => :both(first, second)
    5 => :record(
      [:member(Member { name: :b, shape: second, is_optional: rng.below(2) == 0 })],
      true,
      BlankText.all[rng.below(2)],
    )
    else => :tagged(
      Tag { name: TagName.all[rng.below(3)], shape: :even, is_passed_on: rng.below(4) > 0 },
      first,
      second,
    )
  }
}

test "a form knows just the tags that chose it" (seed: u64) {
  var rng = random.new(seed)
  for _ in 0..30 {
    shape = shape_with_tags(1 + rng.below(4), edit rng)
    value = input_for(shape, edit rng)
    expect_as_modeled(value, shape, :passed)
    expect_same_reordered(value, shape, :passed, edit rng)
  }
}

// Nor do their rows often have the fields that the keys and rules name.
fn any_batch(depth: Int, edit rng: random.Rng) -> Batch {
  cell: Shape = match rng.below(6) {
    0 if depth > 0 => :rows(any_batch(depth - 1, edit rng))
    1 => shape_with_skips(rng.below(2), edit rng)
    2 => :anything
    else => :even
  }

  var members = Name.all.map(name => Check.member(Member {
    name,
    shape: if rng.below(4) > 0 { cell } else { [Shape.even, :anything][rng.below(2)] },
    is_optional: name == optional_cell,
  }))

  if rng.below(8) == 0 { _ = members.pop() }
  if rng.below(4) == 0 { members.push(:rule(any_rule(edit rng))) }
  form = Shape.record(members, false, BlankText.all[rng.below(2)])
  row: Shape = match rng.below(6) {
    0 => :optional(form)
    1 => :either(:even, form)
    2 => :tagged(Tag { name: :kind, shape: :even }, form, form)
    else => form
  }

  Batch {
    row,
    checks: List.filled_by(rng.below(4), _ => any_list_check(cell, edit rng)),
    blank_text: BlankText.all[rng.below(2)],
  }
}

fn any_list_check(take cell: Shape, edit rng: random.Rng) -> ListCheck {
  name = Name.all[rng.below(3)]
  kind: ListCheckKind = if rng.below(3) == 0 {
    :rule(name, if rng.below(2) == 0 { 0 } else { none })
  } else {
    :key(name, Name.all.get(rng.below(6)), Name.all.get(rng.below(4)))
  }

  ListCheck { kind, cell }
}

test "keys and rules across rows are the model's, in any order" (outside: Outside, seed: u64) {
  var rng = random.new(seed)
  for _ in 0..20 {
    shape = Shape.rows(any_batch(1, edit rng))
    value = input_for(shape, edit rng)
    expect_as_modeled(value, shape, outside)
    expect_same_reordered(value, shape, outside, edit rng)
  }
}

test "a blank that the row's form leaves out is as if absent, to keys and columns too" (seed: u64) {
  var rng = random.new(seed)
  cell = each(Shape.even, Shape.anything)
  members = Name.all.map(name => Check.member(Member {
    name,
    shape: cell,
    is_optional: name == optional_cell,
  }))

  form = Shape.record(members, false, :leave_out)
  for row in [form, :either(:even, form), :both(form, form)] {
    checks = List.filled_by(3, _ => any_list_check(cell, edit rng))
    shape = Shape.rows(Batch { row, checks, blank_text: :keep })
    blank = List.filled_by(max_rows, _ => input_for(form, edit rng))
    absent = blank.map(item => match item {
      :record(given) => Value.record(without_blanks(given, :leave_out))
      else => copy item
    })

    expect outcome(:list(blank), shape, :passed, :written)
      == outcome(:list(absent), shape, :passed, :written)
  }
}

// Any two of these check some of the same parts of a value, and some different ones.
fn partial_form(depth: Int, edit rng: random.Rng) -> Shape {
  if depth == 0 { return :even }
  match rng.below(8) {
    0 => :either(partial_form(depth, edit rng), partial_form(depth, edit rng))
    1 => :both(partial_form(depth, edit rng), partial_form(depth, edit rng))
    2 => :dictionary(partial_form(depth - 1, edit rng))
    else => {
      names = Name.all.filter(_ => rng.below(3) > 0)
      :record(names.map(name => required(name, partial_form(depth - 1, edit rng))), false, :keep)
    }
  }
}

fn required(name: Name, take shape: Shape) -> Check {
  :member(Member { name, shape, is_optional: false })
}

test "keys that check other parts of a field than its row does lose no failure" (seed: u64) {
  var rng = random.new(seed)
  for _ in 0..5 {
    depth = 1 + rng.below(2)
    row = partial_form(depth + 1, edit rng)
    checks = List.filled_by(3, _ => any_list_check(partial_form(depth, edit rng), edit rng))
    shape = Shape.rows(Batch { row, checks, blank_text: :keep })
    expect_as_modeled(input_for(shape, edit rng), shape, :passed)
  }
}

test "if nothing outside has failed, a refused list names a real failure" (seed: u64) {
  var rng = random.new(seed)
  for row in [Shape.anything, :even, :list(:even), :optional(:record([], false, :keep))] {
    checks = List.filled_by(2, _ => any_list_check(:even, edit rng))
    shape = Shape.rows(Batch { row, checks, blank_text: :keep })
    (_, found) = outcome(input_for(shape, edit rng), shape, :passed, :written)
    expect found.all(finding => finding.reason is not :skipped(_))
  }
}

fn expect_kept_as_modeled(value: Value, batch: Batch, outside: Outside) {
  var found = Found {}
  verdicts = if value is :list(items) {
    model_rows(items, batch, [known_from(outside)], [], edit found)
  } else {
    Verdicts { rows: [], is_refused_whole: true }
  }

  outer = outer_fields(outside)
  sifted = validate.keep_good_rows<Value, Problem>(
    value,
    input => validated_rows(input, batch, outer, :written),
  ) catch report {
    expect verdicts.is_refused_whole
    expect findings(report) == outcome(value, :rows(batch), outside, :written).1
    return
  }

  var accepted = List<(Int, Value)>(), reports = List<(Int, List<Finding>)>()
  for index, row in verdicts.rows {
    match row {
      some(made) => accepted.push((index, made))
      none =>
        reports.push((index, found.failures.filter(one => one.path.first() == Step.index(index))))
    }
  }

  expect not verdicts.is_refused_whole
  expect sifted.accepted.map(row => (Int(row.index), row.value)) == accepted
  expect sifted.refused.map(row => Int(row.index)) == reports.map(report => report.0)
  for at, (index, modeled) in reports {
    report = sifted.refused[at].report
    if modeled.is_empty() {
      expect report.failures is [only]
        and only.reason is :skipped(_)
        and only.path[0] is :index(first)
        and first == index
    } else {
      expect findings(report) == modeled
    }
  }
}

test "the rows that are kept and refused are the model's" (outside: Outside, seed: u64) {
  var rng = random.new(seed)
  for _ in 0..20 {
    batch = any_batch(1, edit rng)
    expect_kept_as_modeled(input_for(:rows(batch), edit rng), batch, outside)
  }
}
