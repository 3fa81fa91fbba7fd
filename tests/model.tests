// Compares the package with a plain model, on generated validators and on input made to suit them.
// The model is written from SPEC.md. It passes whole paths downward, where the package builds them
// on the way back, and it shares only the data types.
import random
import validate { Field, Input, Invalid, Reason, Step, Value }

type Problem = odd | unequal
type Name = a | b | c

type Shape =
  | even
  | optional(Shape)
  | list(Shape)
  | dictionary(Shape)
  | either(Shape, Shape)
  | both(Shape, Shape)
  | record(members: List<Member>, rules: List<Rule>, is_strict: Bool)

data Member { name: Name, shape: Shape, is_optional: Bool }

// Two members have to be equal. The numbers pick them, counting round.
data Rule { first: u8, second: u8, at: Name? }

const max_items = 2

// Runs a shape through the package. A backward one makes each record's checks in reverse order.
fn validated(input: Input<Problem>, shape: Shape, is_backward: Bool) -> Value
    fails Invalid<Problem> | Problem {
  match shape {
    :even => if input.int() % 2 == 0 { input.value } else { fail Problem.odd }
    :optional(inner) => input.optional(part => validated(part, inner, is_backward)) else :null
    :list(inner) => :list(input.list(part => validated(part, inner, is_backward), max: max_items))
    :dictionary(inner) =>
      :record(input.dictionary(part => validated(part, inner, is_backward), max: max_items))
    :either(first, second) => input.either(
      same => validated(same, first, is_backward),
      same => validated(same, second, is_backward),
    )
    :both(first, second) => {
      (a, b) = input.both(
        same => validated(same, first, is_backward),
        same => validated(same, second, is_backward),
      )
      :list([a, b])
    }
    :record(members, rules, is_strict) => {
      var form = input.record(if is_strict { :refuse } else { :ignore })
      var fields = List<Field<Value?>>()
      for member in in_turn(members, is_backward) {
        fields.push(
          if member.is_optional {
            form.optional(member.name.name, part => validated(part, member.shape, is_backward))
          } else {
            form.field(member.name.name, part => some(validated(part, member.shape, is_backward)))
          }
        )
      }

      if is_backward { fields.reverse() }
      for rule in in_turn(rules, is_backward) {
        if fields.is_empty() { break }
        form.rule(
          picked(fields, rule.first),
          picked(fields, rule.second),
          at: rule.at?.name,
          (a, b) => {
            if a != b { fail Problem.unequal }
          },
        )
      }

      passed = form.finish()
      :list(fields.map(field => passed.get(field) else :null))
    }
  }
}

fn in_turn<T: Copy>(checks: [T], is_backward: Bool) -> List<T> {
  if is_backward { checks.reversed() } else { checks }
}

fn picked<T: Copy>(items: [T], number: u8) -> T { items[Int(number) % items.size] }

// A failure as the model sees it. What the alternatives found is left to the example tests.
type Finding = (List<Step>, Reason<Problem>)

// Returns the checked value, or else none, having added what's wrong to `found`.
fn model(value: Value, shape: Shape, path: [Step], edit found: List<Finding>) -> Value? {
  before = found.size
  made: Value? = match (shape, value) {
    (:even, :int(number)) => if number % 2 == 0 {
      value
    } else {
      refused(path, :custom(:odd), edit found)
    }
    (:even, _) => refused(path, :expected(:int), edit found)
    (:optional(_), :null) => Value.null
    (:optional(inner), _) => model(value, inner, path, edit found)
    (:list(inner), :list(items)) => {
      if items.size > max_items { found.push((path, :too_many(max_items))) }
      var kept = List<Value>()
      for index, item in items {
        if model(item, inner, path + [:index(index)], edit found) is some(good) { kept.push(good) }
      }

      Value.list(kept)
    }
    (:list(_), _) => refused(path, :expected(:list), edit found)
    (:dictionary(inner), :record(items)) => {
      if items.size > max_items { found.push((path, :too_many(max_items))) }
      var kept = Map<Text, Value>()
      for name, item in items {
        if model(item, inner, path + [:field(name)], edit found) is some(good) { kept[name] = good }
      }

      Value.record(kept)
    }
    (:record(members, rules, is_strict), :record(given)) =>
      model_record(given, members, rules, is_strict, path, edit found)
    (:dictionary(_) | :record(..), _) => refused(path, :expected(:record), edit found)
    (:either(first, second), _) => {
      var aside = List<Finding>()
      model(value, first, path, edit aside)
        else model(value, second, path, edit aside)
        else refused(path, :no_match([]), edit found)
    }
    (:both(first, second), _) => {
      a = model(value, first, path, edit found)
      b = model(value, second, path, edit found)
      Value.list([try a, try b])
    }
  }

  if found.size == before { made } else { none }
}

fn model_record(
  given: Map<Text, Value>,
  members: [Member],
  rules: [Rule],
  is_strict: Bool,
  path: [Step],
  edit found: List<Finding>,
) -> Value {
  // A member that failed is none, and an optional one that's absent is some(none).
  var outcomes = List<Value??>()
  for member in members {
    here: List<Step> = path + [:field(member.name.name)]
    value = given.get(member.name.name)
    if member.is_optional and value is none | some(:null) {
      outcomes.push(some(none))
    } else if value is some(present) {
      outcomes.push(model(present, member.shape, here, edit found).map(good => some(good)))
    } else {
      found.push((here, :missing))
      outcomes.push(none)
    }
  }

  for rule in rules {
    if members.is_empty() { break }
    if picked(outcomes, rule.first) is some(a)
        and picked(outcomes, rule.second) is some(b)
        and a != b {
      found.push(
        (if rule.at is some(at) { path + [:field(at.name)] } else { path }, :custom(:unequal))
      )
    }
  }

  for name, _ in given {
    if is_strict and not members.any(member => member.name.name == name) {
      found.push((path + [:field(name)], :unknown_field))
    }
  }

  :list(outcomes.filter_map(outcome => outcome.map(value => value else Value.null)))
}

fn refused(path: [Step], reason: Reason<Problem>, edit found: List<Finding>) -> Value? {
  found.push((path, reason))
  none
}

// Makes input that's mostly of the right shape, since a random tree would be refused at its root.
fn input_for(shape: Shape, edit rng: random.Rng) -> Value {
  if rng.below(10) == 0 {
    return if rng.below(2) == 0 { :null } else { :text("wrong") }
  }

  match shape {
    :even => :int([0, 0, 2, 1][rng.below(4)])
    :optional(inner) => input_for(inner, edit rng)
    :list(inner) => :list(List.filled_by(rng.below(4), _ => input_for(inner, edit rng)))
    :dictionary(inner) => :record(
      Map.of_pairs(List.filled_by(rng.below(4), i => ("k{9 - i}", input_for(inner, edit rng))))
    )
    :either(first, second) | :both(first, second) =>
      input_for(if rng.below(2) == 0 { first } else { second }, edit rng)
    :record(members, ..) => {
      var fields = Map<Text, Value>()
      if rng.below(4) == 0 { fields["extra"] = :null }
      for member in members.reversed() {
        if rng.below(8) > 0 { fields[member.name.name] = input_for(member.shape, edit rng) }
      }

      :record(fields)
    }
  }
}

fn outcome(value: Value, shape: Shape, is_backward: Bool) -> (Value?, List<Finding>) {
  made = validate.run<Value, Problem>(
    value,
    input => validated(input, shape, is_backward),
  ) catch report {
    return (
      none,
      report.failures.map(
        failure => (
          failure.path,
          if failure.reason is :no_match(_) { :no_match([]) } else { failure.reason },
        )
      ),
    )
  }

  (made, [])
}

test "the value, or the failures and their order, are the model's" (shape: Shape, seed: u64) {
  var rng = random.new(seed)
  for _ in 0..10 {
    value = input_for(shape, edit rng)
    var found = List<Finding>()
    made = model(value, shape, [], edit found)
    expect outcome(value, shape, is_backward: false) == (made, found)
  }
}

test "reordering checks changes only the order of the failures" (shape: Shape, seed: u64) {
  var rng = random.new(seed)
  for _ in 0..10 {
    value = input_for(shape, edit rng)
    (made, found) = outcome(value, shape, is_backward: false)
    (made_backward, found_backward) = outcome(value, shape, is_backward: true)
    expect made == made_backward and found.size == found_backward.size
    expect found.all(
      one => found.count(other => other == one) == found_backward.count(other => other == one)
    )
  }
}
