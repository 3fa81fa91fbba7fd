// Laws about a whole form, from its start to its finish. This file is only here for its proofs, and
// the package's users can't import it.
import ./validate { Field, Form, Input, Invalid, Validator }

pub data Problem { code: Int }

type Check = Validator<Int, Problem>
type Rule = fn(Int, Int) fails Invalid<Problem> | Problem

// A form of three fields, with a rule on two of them.
fn in_order(input: Input<Problem>, a: Check, b: Check, c: Check, rule: Rule) -> (Int, Int, Int)
    fails Invalid<Problem> {
  var form = input.record()
  first = form.field("a", a)
  second = form.field("b", b)
  form.rule(first, second, rule)
  third = form.field("c", c)
  passed = form.finish()
  (passed.get(first), passed.get(second), passed.get(third))
}

fn reordered(input: Input<Problem>, a: Check, b: Check, c: Check, rule: Rule) -> (Int, Int, Int)
    fails Invalid<Problem> {
  var form = input.record()
  third = form.field("c", c)
  second = form.field("b", b)
  first = form.field("a", a)
  form.rule(first, second, rule)
  passed = form.finish()
  (passed.get(first), passed.get(second), passed.get(third))
}

pub proof fn order_changes_nothing_else(
  input: Input<Problem>,
  a: Check,
  b: Check,
  c: Check,
  rule: Rule,
) {
  // Neither passes where the other fails. Put this way, it allows for running out of memory.
  claim if in_order(input, a, b, c, rule) returns _ and reordered(input, a, b, c, rule) fails _ {
    false
  }

  claim if reordered(input, a, b, c, rule) returns _ and in_order(input, a, b, c, rule) fails _ {
    false
  }

  claim if in_order(input, a, b, c, rule) returns one
      and reordered(input, a, b, c, rule) returns other {
    one == other
  }

  claim if in_order(input, a, b, c, rule) fails one
      and reordered(input, a, b, c, rule) fails other {
    is_permutation(one.failures, other.failures)
  }

  // Each check finds the same as it would in a form of its own, wherever it comes.
  if in_order(input, a, b, c, rule) fails one
      and reordered(input, a, b, c, rule) fails other
      and field_alone(input, "a", a) returns (form_a, first)
      and field_alone(input, "b", b) returns (form_b, second)
      and field_alone(input, "c", c) returns (form_c, _)
      and rule_alone(input, first, second, rule) returns form_rule {
    forward = form_a.found() + form_b.found() + form_rule.found() + form_c.found()
    backward = form_c.found() + form_b.found() + form_a.found() + form_rule.found()
    prove validate.is_report_of<Problem>(one, forward)
    prove validate.is_report_of<Problem>(other, backward)
    validate.reports_agree<Problem>(one, other, forward, backward)
  }
}

fn field_alone(input: Input<Problem>, name: Str, check: Check) -> (Form<Problem>, Field<Int>)
    fails Invalid<Problem> {
  var form = input.record()
  field = form.field(name, check)
  (form, field)
}

fn rule_alone(
  input: Input<Problem>,
  first: Field<Int>,
  second: Field<Int>,
  rule: Rule,
) -> Form<Problem> fails Invalid<Problem> {
  var form = input.record()
  form.rule(first, second, rule)
  form
}

pub proof fn nothing_unchecked_gets_out(
  input: Input<Problem>,
  a: Check,
  b: Check,
  c: Check,
  rule: Rule,
) {
  claim if in_order(input, a, b, c, rule) returns (x, y, z) {
    input.value is :record(fields)
      and fields.has("a")
      and fields.has("b")
      and fields.has("c")
      and validate.run<Int, Problem>(fields["a"], a) == x
      and validate.run<Int, Problem>(fields["b"], b) == y
      and validate.run<Int, Problem>(fields["c"], c) == z
      and rule(x, y) succeeds
  }
}

// A record with a rule that needs a field from further out, which may or may not have passed.
fn with_outer_field(input: Input<Problem>, outer: Field<Int>, a: Check, rule: Rule) -> Int
    fails Invalid<Problem> {
  var form = input.record()
  own = form.field("a", a)
  form.rule(outer, own, rule)
  form.finish().get(own)
}

pub proof fn a_skipped_rule_lets_no_value_out(
  input: Input<Problem>,
  outer: Field<Int>,
  a: Check,
  rule: Rule,
) {
  claim if with_outer_field(input, outer, a, rule) returns _ { outer.has_passed() }
}

// A form that has passed can be asked for any field, even another form's that didn't.
pub fn get_any_field(input: Input<Problem>, field: Field<Int>) -> Int fails Invalid<Problem> {
  claim never panics

  input.record().finish().get(field)
}
