// Compares the package with a plain model, on generated validators and on input made to suit them.
// The model is written from SPEC.md and NOTES.md. It passes whole paths downward, where the package
// builds them on the way back, and it shares only the data types.
import random
import validate { Field, Input, Invalid, Reason, Step, Value }

type Problem = odd | unequal
type Name = a | b | c

type Shape =
  | even
  | optional(Shape)
  | list(Shape)
  | dictionary(Shape)
  | either(Shape, Shape)
  | both(Shape, Shape)
  | record(members: List<Member>, rules: List<Rule>, is_strict: Bool)
  // A record of two fields. Everything inside the body may need the head.
  | headed(head: Shape, body: Shape)
  // A record whose value is a field further out, which it gets with no rule.
  | borrowed(outer: u8)

data Member { name: Name, shape: Shape, is_optional: Bool }

// Two members have to be equal. The numbers pick them, counting round. One that reaches out picks
// its first from the fields further out.
data Rule { first: u8, second: u8, reaches_out: Bool, at: Name? }

// What became of a field that lies outside the value being validated.
type Outside = passed | failed | skipped

const max_items = 2

// Runs a shape through the package. A backward one makes independent checks in reverse order.
fn validated(
  input: Input<Problem>,
  shape: Shape,
  outer: [Field<Value?>],
  is_backward: Bool,
) -> Value fails Invalid<Problem> | Problem {
  match shape {
    :even => if input.int() % 2 == 0 { input.value } else { fail Problem.odd }
    :optional(inner) =>
      input.optional(part => validated(part, inner, outer, is_backward)) else :null
    :list(inner) =>
      :list(input.list(part => validated(part, inner, outer, is_backward), max: max_items))
    :dictionary(inner) =>
      :record(input.dictionary(part => validated(part, inner, outer, is_backward), max: max_items))
    :either(first, second) => input.either(
      same => validated(same, first, outer, is_backward),
      same => validated(same, second, outer, is_backward),
    )
    :both(first, second) => {
      sides = in_turn([first, second], is_backward)
      (a, b) = input.both(
        same => validated(same, sides[0], outer, is_backward),
        same => validated(same, sides[1], outer, is_backward),
      )
      :list(in_turn([a, b], is_backward))
    }
    :record(members, rules, is_strict) => {
      var form = input.record(if is_strict { :refuse } else { :ignore })
      var fields = List<Field<Value?>>()
      for member in in_turn(members, is_backward) {
        fields.push(
          if member.is_optional {
            form.optional(
              member.name.name,
              part => validated(part, member.shape, outer, is_backward),
            )
          } else {
            form.field(
              member.name.name,
              part => some(validated(part, member.shape, outer, is_backward)),
            )
          }
        )
      }

      if is_backward { fields.reverse() }
      for rule in in_turn(rules, is_backward) {
        if fields.is_empty() { break }
        form.rule(
          if rule.reaches_out { picked(outer, rule.first) } else { picked(fields, rule.first) },
          picked(fields, rule.second),
          at: rule.at?.name,
          (a, b) => {
            if a != b { fail Problem.unequal }
          },
        )
      }

      passed = form.finish()
      :list(fields.map(field => passed.get(field) else :null))
    }
    :headed(head_shape, body_shape) => {
      var form = input.record()
      head = form.field("head", part => some(validated(part, head_shape, outer, is_backward)))
      body = form.field("body", part => validated(part, body_shape, [head] + outer, is_backward))
      form.finish().get(body)
    }
    :borrowed(number) => input.record().finish().get(picked(outer, number)) else :null
  }
}

fn in_turn<T: Copy>(checks: [T], is_backward: Bool) -> List<T> {
  if is_backward { checks.reversed() } else { checks }
}

fn picked<T: Copy>(items: [T], number: u8) -> T { items[Int(number) % items.size] }

// A failure as the model sees it. What the alternatives found is left to the example tests.
type Finding = (List<Step>, Reason<Problem>)

// What the model has come across so far.
data Found {
  failures: List<Finding> = [],
  skip_count: Int = 0,
  // The records that hold a check which was skipped for want of a field outside the value.
  stranded: List<List<Step>> = [],
}

// A field that didn't pass has no outcome, and an optional one that's absent has some(none).
data Known { outcome: Value??, is_outside: Bool = false }

// Returns the checked value, or else none, having added what's wrong or was skipped to `found`.
fn model(value: Value, shape: Shape, outer: [Known], path: [Step], edit found: Found) -> Value? {
  before = (found.failures.size, found.skip_count)
  made: Value? = match (shape, value) {
    (:even, :int(number)) => if number % 2 == 0 {
      value
    } else {
      refused(path, :custom(:odd), edit found)
    }
    (:even, _) => refused(path, :expected(:int), edit found)
    (:optional(_), :null) => Value.null
    (:optional(inner), _) => model(value, inner, outer, path, edit found)
    (:list(inner), :list(items)) => {
      if items.size > max_items { found.failures.push((path, :too_many(max_items))) }
      var kept = List<Value>()
      for index, item in items {
        if model(item, inner, outer, path + [:index(index)], edit found) is some(good) {
          kept.push(good)
        }
      }

      Value.list(kept)
    }
    (:list(_), _) => refused(path, :expected(:list), edit found)
    (:dictionary(inner), :record(items)) => {
      if items.size > max_items { found.failures.push((path, :too_many(max_items))) }
      var kept = Map<Text, Value>()
      for name, item in items {
        if model(item, inner, outer, path + [:field(name)], edit found) is some(good) {
          kept[name] = good
        }
      }

      Value.record(kept)
    }
    (:record(members, rules, is_strict), :record(given)) =>
      model_record(given, members, rules, is_strict, outer, path, edit found)
    (:headed(head_shape, body_shape), :record(given)) => {
      head = model_field(given, "head", head_shape, outer, path, edit found)
      model_field(given, "body", body_shape, [head] + outer, path, edit found).outcome else none
    }
    (:borrowed(number), :record(_)) => {
      needed = picked(outer, number)
      if needed.outcome is none { skip([needed], path, edit found) }
      (needed.outcome else none) else Value.null
    }
    (:dictionary(_) | :record(..) | :headed(..) | :borrowed(_), _) =>
      refused(path, :expected(:record), edit found)
    (:either(first, second), _) => {
      // The first alternative with nothing wrong with it decides, whether or not it's complete.
      for alternative in [first, second] {
        var aside = Found {}
        _ = model(value, alternative, outer, path, edit aside)
        if aside.failures.is_empty() { return model(value, alternative, outer, path, edit found) }
      }

      refused(path, :no_match([]), edit found)
    }
    (:both(first, second), _) => {
      a = model(value, first, outer, path, edit found)
      b = model(value, second, outer, path, edit found)
      Value.list([try a, try b])
    }
  }

  if (found.failures.size, found.skip_count) == before { made } else { none }
}

fn model_record(
  given: Map<Text, Value>,
  members: [Member],
  rules: [Rule],
  is_strict: Bool,
  outer: [Known],
  path: [Step],
  edit found: Found,
) -> Value {
  var own = List<Known>()
  for member in members {
    if member.is_optional and given.get(member.name.name) is none | some(:null) {
      own.push(Known { outcome: some(none) })
    } else {
      own.push(model_field(given, member.name.name, member.shape, outer, path, edit found))
    }
  }

  for rule in rules {
    if members.is_empty() { break }
    first = if rule.reaches_out { picked(outer, rule.first) } else { picked(own, rule.first) }
    second = picked(own, rule.second)
    if first.outcome is none or second.outcome is none {
      skip([first, second], path, edit found)
    } else if first.outcome != second.outcome {
      found.failures.push(
        (if rule.at is some(at) { path + [:field(at.name)] } else { path }, :custom(:unequal))
      )
    }
  }

  for name, _ in given {
    if is_strict and not members.any(member => member.name.name == name) {
      found.failures.push((path + [:field(name)], :unknown_field))
    }
  }

  :list(own.filter_map(field => field.outcome.map(value => value else Value.null)))
}

fn model_field(
  given: Map<Text, Value>,
  name: Str,
  shape: Shape,
  outer: [Known],
  path: [Step],
  edit found: Found,
) -> Known {
  here: List<Step> = path + [:field(name)]
  made = if given.get(name) is some(value) {
    model(value, shape, outer, here, edit found)
  } else {
    refused(here, :missing, edit found)
  }

  Known { outcome: made.map(good => some(good)) }
}

fn refused(path: [Step], reason: Reason<Problem>, edit found: Found) -> Value? {
  found.failures.push((path, reason))
  none
}

fn skip(needed: [Known], path: [Step], edit found: Found) {
  found.skip_count += 1
  if needed.any(field => field.is_outside and field.outcome is none) { found.stranded.push(path) }
}

// Makes input that's mostly of the right shape, since a random tree would be refused at its root.
fn input_for(shape: Shape, edit rng: random.Rng) -> Value {
  if rng.below(10) == 0 {
    return if rng.below(2) == 0 { :null } else { :text("wrong") }
  }

  match shape {
    :even => :int([0, 0, 2, 1][rng.below(4)])
    :optional(inner) => input_for(inner, edit rng)
    :list(inner) => :list(List.filled_by(rng.below(4), _ => input_for(inner, edit rng)))
    :dictionary(inner) => :record(
      Map.of_pairs(List.filled_by(rng.below(4), i => ("k{9 - i}", input_for(inner, edit rng))))
    )
    :either(first, second) | :both(first, second) =>
      input_for(if rng.below(2) == 0 { first } else { second }, edit rng)
    :record(members, ..) => {
      var fields = Map<Text, Value>()
      if rng.below(4) == 0 { fields["extra"] = :null }
      for member in members.reversed() {
        if rng.below(8) > 0 { fields[member.name.name] = input_for(member.shape, edit rng) }
      }

      :record(fields)
    }
    :headed(head, body) => :record(Map.of_pairs([
      ("body", input_for(body, edit rng)),
      ("head", input_for(head, edit rng)),
    ]))
    :borrowed(_) => :record(Map())
  }
}

// Makes a field in a record of its own.
fn field_from(outside: Outside) -> Field<Value?> {
  other = Value.record(Map.of_pairs([("zero", Value.int(0))]))
  validate.run(other, (input: Input<Problem>) => {
    var form = input.record()
    good = form.field("zero", part => some(Value.int(part.int())))
    bad = form.field("missing", part => some(Value.int(part.int())))
    skipped = form.rule(good, bad, (a, _) => copy a)
    _ = form.finish() catch _ {
      return match outside {
        :passed => good
        :failed => bad
        :skipped => skipped
      }
    }

    panic("a field is missing")
  })
}

fn outcome(
  value: Value,
  shape: Shape,
  outside: Outside,
  is_backward: Bool,
) -> (Value?, List<Finding>) {
  made = validate.run<Value, Problem>(
    value,
    input => validated(input, shape, [field_from(outside)], is_backward),
  ) catch report {
    return (
      none,
      report.failures.map(
        failure => (
          failure.path,
          if failure.reason is :no_match(_) { :no_match([]) } else { failure.reason },
        )
      ),
    )
  }

  (made, [])
}

fn expect_as_modeled(value: Value, shape: Shape, outside: Outside) {
  var found = Found {}
  zero: Value?? = if outside == :passed { some(some(:int(0))) } else { none }
  modeled = model(value, shape, [Known { outcome: zero, is_outside: true }], [], edit found)
  (made, failures) = outcome(value, shape, outside, is_backward: false)
  expect made == modeled
  if modeled is none and found.failures.is_empty() {
    expect failures is [(path, reason)]
      and "{reason}" == "a check couldn't run"
      and found.stranded.has(path)
  } else {
    expect failures == found.failures
  }
}

fn expect_same_backward(value: Value, shape: Shape, outside: Outside) {
  (made, found) = outcome(value, shape, outside, is_backward: false)
  (made_backward, found_backward) = outcome(value, shape, outside, is_backward: true)
  expect made == made_backward and found.size == found_backward.size
  expect found.all(
    one => found.count(other => other == one) == found_backward.count(other => other == one)
  )
}

test "the value, or the failures and their order, are the model's" (
  shape: Shape,
  outside: Outside,
  seed: u64,
) {
  var rng = random.new(seed)
  for _ in 0..10 {
    expect_as_modeled(input_for(shape, edit rng), shape, outside)
  }
}

test "reordering checks changes only the order of the failures" (
  shape: Shape,
  outside: Outside,
  seed: u64,
) {
  var rng = random.new(seed)
  for _ in 0..10 {
    expect_same_backward(input_for(shape, edit rng), shape, outside)
  }
}

// Generated shapes seldom have several skips and nothing else wrong, so these are made to.
fn shape_with_skips(depth: Int, edit rng: random.Rng) -> Shape {
  if depth == 0 {
    return if rng.below(2) == 0 { :even } else { :borrowed(u8(rng.below(2))) }
  }

  first = shape_with_skips(rng.below(depth), edit rng)
  second = shape_with_skips(depth - 1, edit rng)
  match rng.below(7) {
    0 => :list(second)
    1 => :dictionary(second)
    2 => :either(first, second)
    3 => :both(first, second)
    4 => :headed(first, second)
    else => :record(
      [
        Member { name: :b, shape: first, is_optional: false },
        Member { name: :a, shape: second, is_optional: true },
      ],
      [
        Rule {
          first: u8(rng.below(2)),
          second: u8(rng.below(2)),
          reaches_out: rng.below(2) == 0,
          at: :c,
        },
      ],
      false,
    )
  }
}

test "both hold where many checks need fields further out" (outside: Outside, seed: u64) {
  var rng = random.new(seed)
  for _ in 0..100 {
    shape = shape_with_skips(1 + rng.below(3), edit rng)
    value = input_for(shape, edit rng)
    expect_as_modeled(value, shape, outside)
    expect_same_backward(value, shape, outside)
  }
}
