// Makes input that suits a shape, and the kinds of shape that Stet seldom generates by itself.
import random
import validate { BlankText, Value }
import ./shapes { Batch, Check, ListCheck, ListCheckKind, Member, Name, Rule, Shape, Tag, TagName }
import ./shapes { max_rows, optional_cell }

// Makes input that's mostly of the right shape, since a random tree would be refused at its root.
pub fn input_for(shape: Shape, edit rng: random.Rng) -> Value {
  if rng.below(10) == 0 {
    return if rng.below(2) == 0 { :null } else { :text("wrong") }
  }

  if rng.below(16) == 0 { return :text(["", " \t\r\n\u{c}", "\u{b}"][rng.below(3)]) }

  match shape {
    :even => :int([0, 0, 2, 1][rng.below(4)])
    :anything => if rng.below(2) == 0 { :int(0) } else { :text("") }
    :optional(inner) => input_for(inner, edit rng)
    :list(inner) => :list(List.filled_by(rng.below(4), _ => input_for(inner, edit rng)))
    :dictionary(inner) => :record(
      Map.of_pairs(List.filled_by(rng.below(4), i => ("k{9 - i}", input_for(inner, edit rng))))
    )
    :either(first, second) | :both(first, second) =>
      input_for(if rng.below(2) == 0 { first } else { second }, edit rng)
    :record(checks, _, _) => {
      var fields = Map<Text, Value>()
      if rng.below(4) == 0 {
        unknown = ["extra", "B", "é", "cA", "bx"][rng.below(5)]
        fields[unknown] = if rng.below(2) == 0 { :null } else { :text("") }
      }

      if rng.below(8) == 0 { fields["kind"] = :int(0) }
      for check in checks.reversed() {
        :member(member) = check else continue
        if rng.below(8) > 0 { fields[member.name.name] = input_for(member.shape, edit rng) }
      }

      :record(fields)
    }
    :tagged(tag, if_zero, otherwise) => {
      kind = input_for(tag.shape, edit rng)
      rest = input_for(if kind == :int(0) { if_zero } else { otherwise }, edit rng)
      var fields = if rest is :record(given) { copy given } else { Map<Text, Value>() }
      if rng.below(8) > 0 { fields[tag.name.name] = kind }
      :record(fields)
    }
    :headed(head, body) => :record(Map.of_pairs([
      ("body", input_for(body, edit rng)),
      ("head", input_for(head, edit rng)),
    ]))
    :borrowed(_) => :record(Map())
    :rows(batch) =>
      :list(List.filled_by(rng.below(max_rows + 2), _ => input_for(batch.row, edit rng)))
  }
}

// Makes a shape that often has several skips, and nothing else wrong.
pub fn shape_with_skips(depth: Int, edit rng: random.Rng) -> Shape {
  if depth == 0 {
    return if rng.below(2) == 0 { :even } else { :borrowed(u8(rng.below(2))) }
  }

  first = shape_with_skips(rng.below(depth), edit rng)
  second = shape_with_skips(depth - 1, edit rng)
  match rng.below(8) {
    0 => :list(second)
    1 => :dictionary(second)
    2 => :either(first, second)
    3 => :both(first, second)
    4 => :headed(first, second)
    5 => :tagged(Tag { name: :kind, shape: first }, second, second)
    else => {
      var checks: List<Check> = [
        :member(Member { name: :b, shape: first, is_optional: false }),
        :member(Member { name: :a, shape: second, is_optional: true }),
      ]
      for _ in 0..1 + rng.below(2) {
        checks.insert(rng.below(2) + checks.size - 1, :rule(any_rule(edit rng)))
      }

      :record(checks, false, BlankText.all[rng.below(2)])
    }
  }
}

fn any_rule(edit rng: random.Rng) -> Rule {
  Rule {
    first: u8(rng.below(3)),
    second: u8(rng.below(3)),
    third: if rng.below(2) == 0 { u8(rng.below(3)) } else { none },
    reaches_out: rng.below(2) == 0,
    at: :c,
  }
}

// Makes a shape with tags above, beside and around forms that refuse unknown fields.
pub fn shape_with_tags(depth: Int, edit rng: random.Rng) -> Shape {
  if depth == 0 { return :record([], true, :keep) }

  first = shape_with_tags(rng.below(depth), edit rng)
  second = shape_with_tags(depth - 1, edit rng)
  match rng.below(10) {
    0 => :optional(second)
    1 => :list(second)
    2 => :dictionary(second)
    3 => :either(first, second)
    4 => :both(first, second)
    5 => :record(
      [:member(Member { name: :b, shape: second, is_optional: rng.below(2) == 0 })],
      true,
      BlankText.all[rng.below(2)],
    )
    else => :tagged(
      Tag { name: TagName.all[rng.below(3)], shape: :even, is_passed_on: rng.below(4) > 0 },
      first,
      second,
    )
  }
}

// Makes a batch whose rows mostly have the fields that its keys and rules name.
pub fn any_batch(depth: Int, edit rng: random.Rng) -> Batch {
  cell: Shape = match rng.below(6) {
    0 if depth > 0 => :rows(any_batch(depth - 1, edit rng))
    1 => shape_with_skips(rng.below(2), edit rng)
    2 => :anything
    else => :even
  }

  var members = Name.all.map(name => Check.member(Member {
    name,
    shape: if rng.below(4) > 0 { cell } else { [Shape.even, :anything][rng.below(2)] },
    is_optional: name == optional_cell,
  }))

  if rng.below(8) == 0 { _ = members.pop() }
  if rng.below(4) == 0 { members.push(:rule(any_rule(edit rng))) }
  form = Shape.record(members, false, BlankText.all[rng.below(2)])
  row: Shape = match rng.below(6) {
    0 => :optional(form)
    1 => :either(:even, form)
    2 => :tagged(Tag { name: :kind, shape: :even }, form, form)
    else => form
  }

  Batch {
    row,
    checks: List.filled_by(rng.below(4), _ => any_list_check(cell, edit rng)),
    blank_text: BlankText.all[rng.below(2)],
  }
}

pub fn any_list_check(take cell: Shape, edit rng: random.Rng) -> ListCheck {
  name = Name.all[rng.below(3)]
  kind: ListCheckKind = if rng.below(3) == 0 {
    :rule(name, if rng.below(2) == 0 { 0 } else { none })
  } else {
    :key(name, Name.all.get(rng.below(6)), Name.all.get(rng.below(4)))
  }

  ListCheck { kind, cell }
}

// Makes a form of a given depth. Any two check some of the same parts of a value, and some
// different ones.
pub fn partial_form(depth: Int, edit rng: random.Rng) -> Shape {
  if depth == 0 { return :even }
  match rng.below(8) {
    0 => :either(partial_form(depth, edit rng), partial_form(depth, edit rng))
    1 => :both(partial_form(depth, edit rng), partial_form(depth, edit rng))
    2 => :dictionary(partial_form(depth - 1, edit rng))
    else => {
      names = Name.all.filter(_ => rng.below(3) > 0)
      :record(names.map(name => required(name, partial_form(depth - 1, edit rng))), false, :keep)
    }
  }
}

fn required(name: Name, take shape: Shape) -> Check {
  :member(Member { name, shape, is_optional: false })
}
