// Runs a shape through the real package.
import random
import validate { BlankText, Failure, Field, Input, Invalid, Row, Rows, Value }
import ../helpers { Outside, outside_field }
import ./shapes { Batch, Check, Finding, Member, Name, Need, Problem, Shape, all_equal, max_items }
import ./shapes { max_rows, optional_cell, picked, spelling }

// The order in which independent checks are made.
pub type Order = written | backward | shuffled(seed: u64)

fn validated(input: Input<Problem>, shape: Shape, outer: [Field<Value?>], order: Order) -> Value
    fails Invalid<Problem> | Problem {
  match shape {
    :even => if input.int() % 2 == 0 { input.value } else { fail Problem.odd }
    :anything => input.value
    :optional(inner) => input.optional(part => validated(part, inner, outer, order)) else :null
    :list(inner) => :list(input.list(part => validated(part, inner, outer, order), max: max_items))
    :dictionary(inner) =>
      :record(input.dictionary(part => validated(part, inner, outer, order), max: max_items))
    :either(first, second) => input.either(
      same => validated(same, first, outer, order),
      same => validated(same, second, outer, order),
    )
    :both(first, second) => {
      turns = in_turn([[], []], order)
      sides = turns.map(turn => if turn == 0 { copy first } else { copy second })
      (a, b) = input.both(
        same => validated(same, sides[0], outer, order),
        same => validated(same, sides[1], outer, order),
      )
      :list(if turns[0] == 0 { [a, b] } else { [b, a] })
    }
    :record(checks, is_strict, blank_text) =>
      validated_record(input, checks, is_strict, blank_text, outer, order)
    :tagged(tag, if_zero, otherwise) if tag.is_passed_on => {
      tagged = input.tagged(tag.name.name, part => validated(part, tag.shape, outer, order))
      chosen = if tagged.tag == :int(0) { if_zero } else { otherwise }
      :list([tagged.tag, validated(tagged.input(), chosen, outer, order)])
    }
    :tagged(tag, if_zero, otherwise) => {
      kind = input.tag(tag.name.name, part => validated(part, tag.shape, outer, order))
      chosen = if kind == :int(0) { if_zero } else { otherwise }
      :list([kind, validated(input, chosen, outer, order)])
    }
    :headed(head_shape, body_shape) => {
      var form = input.record()
      head = form.field("head", part => some(validated(part, head_shape, outer, order)))
      body = form.field("body", part => validated(part, body_shape, [head] + outer, order))
      form.finish().get(body)
    }
    :borrowed(number) => input.record().finish().get(picked(outer, number)) else :null
    :rows(batch) => :list(validated_rows(input, batch, outer, order).finish())
  }
}

pub fn validated_rows(
  input: Input<Problem>,
  batch: Batch,
  outer: [Field<Value?>],
  order: Order,
) -> Rows<Value, Problem> fails Invalid<Problem> {
  var rows = input.rows(
    part => validated(part, batch.row, outer, order),
    max: max_rows,
    blank_text: batch.blank_text,
  )
  for position in in_turn(List.filled(batch.checks.size, List<Need>()), order) {
    cell = batch.checks[position].cell
    match batch.checks[position].kind {
      :key(first, second, at) => rows.key(at: at?.name, row => {
        a = validated_cell(edit row, first, cell, outer, order)
        a.zip(
          if second is some(name) { validated_cell(edit row, name, cell, outer, order) } else { a }
        )
      })
      :rule(name, further_out) => {
        column = rows.column(row => validated_cell(edit row, name, cell, outer, order))
        if further_out is some(number) {
          rows.rule_with(column, picked(outer, number), (cells, wanted) => {
            if not all_equal(cells, wanted.map(spelling)) { fail Problem.unequal }
          })
        } else {
          rows.rule(column, cells => {
            if not all_equal(cells, cells.first() else none) { fail Problem.odd }
          })
        }
      }
    }
  }

  rows
}

fn validated_cell(
  edit row: Row<Problem>,
  name: Name,
  shape: Shape,
  outer: [Field<Value?>],
  order: Order,
) -> Field<Text?> {
  if name == optional_cell {
    row.optional(name.name, part => spelling(validated(part, shape, outer, order)))
  } else {
    row.field(name.name, part => some(spelling(validated(part, shape, outer, order))))
  }
}

fn validated_record(
  input: Input<Problem>,
  checks: [Check],
  is_strict: Bool,
  blank_text: BlankText,
  outer: [Field<Value?>],
  order: Order,
) -> Value fails Invalid<Problem> | Problem {
  needs = List.filled_by(checks.size, position => checks[position].needs(position))
  var form = input.record(if is_strict { :refuse } else { :ignore }, blank_text)
  var fields = Map<Int, Field<Value?>>()
  for position in in_turn(needs, order) {
    needed = needs[position].map(need => match need {
      :own(earlier) => copy fields[earlier]
      :outer(number) => picked(outer, number)
    })

    fields[position] = match checks[position] {
      :member(Member { name, shape, is_optional: true }) =>
        form.optional(name.name, part => validated(part, shape, outer, order))
      :member(Member { name, shape, is_optional: false }) =>
        form.field(name.name, part => some(validated(part, shape, outer, order)))
      :rule(rule) if needed.size == 2 =>
        form.rule(needed[0], needed[1], at: rule.at?.name, (a, b) => if_equal(a, b, a))
      :rule(rule) => form.rule(
        needed[0].zip(needed[2]),
        needed[1],
        at: rule.at?.name,
        ((a, c), b) => if_equal(a, b, c),
      )
    }
  }

  passed = form.finish()
  :list(List.filled_by(checks.size, position => passed.get(fields[position]) else :null))
}

fn if_equal(a: Value?, b: Value?, made: Value?) -> Value? {
  if a != b { fail Problem.unequal }
  made
}

// Returns the positions of some checks in an order in which each comes after those that it needs.
fn in_turn(needs: [List<Need>], order: Order) -> List<Int> {
  var turns = List<Int>(), rng = random.new(if order is :shuffled(seed) { seed } else { 0 })
  for _ in needs {
    ready = List.filled_by(needs.size, position => position).filter(position => {
      not turns.has(position)
        and needs[position].all(need => need is not :own(earlier) or turns.has(earlier))
    })

    turns.push(match order {
      :written => ready[0]
      :backward => ready[ready.size - 1]
      :shuffled(_) => ready[rng.below(ready.size)]
    })
  }

  turns
}

pub fn outer_fields(outside: Outside) -> List<Field<Value?>> {
  [outside_field(outside, some(Value.int(0)))]
}

pub fn outcome(
  value: Value,
  shape: Shape,
  outside: Outside,
  order: Order,
) -> (Value?, List<Finding>) {
  outer = outer_fields(outside)
  made = validate.run<Value, Problem>(
    value,
    input => validated(input, shape, outer, order),
  ) catch report {
    return (none, findings(report))
  }

  (made, [])
}

pub fn findings(report: Invalid<Problem>) -> List<Finding> {
  report.failures.map(Failure { path: steps, reason } => {
    path = steps.map(step => copy step.value)
    match reason {
      :no_match(reports) => Finding {
        path,
        reason: :no_match([]),
        alternatives: reports.map(findings),
      }
      else => Finding { path, reason }
    }
  })
}
