// A form of any number of fields and rules, made in any order, and what it should come to. This
// file is only here for its proofs, and the package's users can't import it.
import ./near
import ./validate { Account, BlankText, Field, Form, Input, Invalid, Step, UnknownFields, Value }
import ./validate { account, is_left_out, without_skips }

// These stand for any error and any value of a user's.
pub data Problem { code: Int }
pub data Item { code: Int }

// One line of a form. Checks are known by their numbers, and a rule needs two with lower ones.
pub type Check =
  | field(Text)
  | optional(Text)
  | rule(first: Size, second: Size, at: Text?)
  // A field from further out, which may or may not have passed.
  | outer(Field<Item?>)

// The user's code for each check, by its number.
pub type Validators = fn(Size, Input<Problem>) -> Item fails Invalid<Problem> | Problem
pub type Tests = fn(Size, Item?, Item?) -> Item? fails Invalid<Problem> | Problem

type Given = Map<Text, Value>
type Fields = Map<Size, Field<Item?>>

// Makes the checks in the given order, and returns their fields if the form passes.
pub fn check_form(
  input: Input<Problem>,
  unknown_fields: UnknownFields,
  blank_text: BlankText,
  checks: [Check],
  order: [Size],
  validators: Validators,
  tests: Tests,
) -> Fields fails Invalid<Problem> {
  proved require can_be_written(checks, order)

  claim never panics

  // The form passes exactly if each of its checks does, and it has no field to refuse.
  claim succeeds
    == (input.value is :record(given)
      and (every number in order {
        checks[number] is :outer(_)
          or outcome(given, blank_text, checks, number, validators, tests).value is not none
      })
      and (unknown_fields == :ignore
        or every name, _ in given { is_asked_for(name, input, checks, order) }))

  // Each field has the value of its own check.
  claim if succeeds and input.value is :record(given) {
    every number in order {
      result.get(number) is some(field)
        and is_field(field, outcome(given, blank_text, checks, number, validators, tests))
    }
  }

  // Skips aside, the report is each check's failures in turn, and then the unknown fields.
  claim if fails report and input.value is :record(given) {
    identical(
      without_skips<Problem>(account<Problem>(report.failures)),
      without_skips<Problem>(found_by(given, blank_text, checks, order, validators, tests))
        + unknown(
          given.entry_list(),
          input,
          unknown_fields,
          checks,
          order,
          lacking(given, blank_text, checks, order),
        ),
    )
  }

  (form, fields) = make_checks(input, unknown_fields, blank_text, checks, order, validators, tests)
  spec candidates = lacking(form.given(), blank_text, checks, order)
  proof refuses_the_unknown(
    form,
    form.given().entry_list(),
    input,
    unknown_fields,
    checks,
    order,
    candidates,
  )
  _ = form.finish()
  fields
}

pub fn make_checks(
  input: Input<Problem>,
  unknown_fields: UnknownFields,
  blank_text: BlankText,
  checks: [Check],
  order: [Size],
  validators: Validators,
  tests: Tests,
) -> (Form<Problem>, Fields) fails Invalid<Problem> {
  proved require can_be_written(checks, order)

  claim succeeds == (input.value is :record(_))
  claim if fails report { report.says_only(:expected(:record)) }
  claim if succeeds and input.value is :record(given) {
    identical(result.0.given(), given)
      and identical(
        account<Problem>(result.0.found()),
        found_by(given, blank_text, checks, order, validators, tests),
      )
      and (every name, _ in given {
        result.0.would_refuse(name)
            == (unknown_fields == :refuse and not is_asked_for(name, input, checks, order))
          and if result.0.would_refuse(name) {
            result.0.candidates() == lacking(given, blank_text, checks, order)
          }
      })
      and every number in order {
        result.1.get(number) is some(field)
          and is_field(field, outcome(given, blank_text, checks, number, validators, tests))
      }
  }

  var form = input.record(unknown_fields, blank_text), fields = Fields()
  spec given = form.given()
  for turn, number in order {
    invariant identical(form.given(), given) and form.blanks() == blank_text
    invariant identical(
      account<Problem>(form.found()),
      found_by(given, blank_text, checks, order[..turn], validators, tests),
    )
    invariant every name, _ in given {
      form.would_refuse(name)
        == (unknown_fields == :refuse and not is_asked_for(name, input, checks, order[..turn]))
    }

    invariant every name, _ in given {
      if form.would_refuse(name) {
        form.candidates() == lacking(given, blank_text, checks, order[..turn])
      }
    }

    invariant every earlier in order[..turn] {
      fields.get(earlier) is some(field)
        and is_field(field, outcome(given, blank_text, checks, earlier, validators, tests))
    }

    field = make_check(edit form, checks, number, fields, validators, tests)
    fields[number] = field
  }

  (form, fields)
}

fn make_check(
  edit form: Form<Problem>,
  checks: [Check],
  number: Size,
  fields: Fields,
  validators: Validators,
  tests: Tests,
) -> Field<Item?> {
  spec given = (old form).given()
  spec blank_text = (old form).blanks()
  spec expected = outcome(given, blank_text, checks, number, validators, tests)

  proved require number < checks.size
  proved require if checks[number] is :rule(first, second, _) {
    every needed in [first, second] {
      needed < number
        and fields.get(needed) is some(field)
        and is_field(field, outcome(form.given(), form.blanks(), checks, needed, validators, tests))
    }
  }

  claim is_field(result, expected)
  claim identical(
    account<Problem>(form.found()),
    account<Problem>((old form).found()) + expected.found,
  )
  claim identical(form.given(), given) and form.blanks() == blank_text
  claim every name, _ in given {
    form.would_refuse(name)
      == ((old form).would_refuse(name) and not asks_for(checks[number], name))
  }

  claim every name, _ in given {
    if form.would_refuse(name) {
      form.candidates() == (old form).candidates() + lacked_by(checks[number], given, blank_text)
    }
  }

  match checks[number] {
    :field(name) => form.field<Item?>(name, input => some(validators(number, input)))
    :optional(name) => form.optional<Item>(name, input => validators(number, input))
    :rule(first, second, at) =>
      form.rule(fields[first], fields[second], (a, b) => tests(number, a, b), at)
    :outer(field) => field
  }
}

// Says whether each rule in this order comes after the checks that it needs.
pub spec fn can_be_written(checks: [Check], order: [Size]) -> Bool {
  every turn, number in order {
    number < checks.size
      and if checks[number] is :rule(first, second, _) {
        first < number
          and second < number
          and order[..turn].has(first)
          and order[..turn].has(second)
      }
  }
}

// What a check comes to: its value if it passed, and otherwise what it found.
pub spec data Outcome {
  value: Item??,
  distance: Int,
  found: Account<Problem>,
  has_absent_part: Bool = false,
}

// This goes by the input and the checks that are needed. It knows of no order, and no other check.
pub spec fn outcome(
  given: Given,
  blank_text: BlankText,
  checks: [Check],
  number: Size,
  validators: Validators,
  tests: Tests,
) -> Outcome {
  opaque

  decreases number
  claim Int.min_value() <= result.distance <= Int.max_value()
  claim result.found.is_empty()
    == (result.value is not none or checks.get(number) is some(:outer(_)))

  match checks.get(number) {
    some(:field(name)) => field_outcome(given, blank_text, name, number, validators)
    some(:optional(name)) => if is_left_out(given, name, blank_text) or given[name] is :null {
      passed(none)
    } else {
      field_outcome(given, blank_text, name, number, validators)
    }
    some(:rule(first, second, at)) if first < number and second < number => rule_outcome(
      outcome(given, blank_text, checks, first, validators, tests),
      outcome(given, blank_text, checks, second, validators, tests),
      at,
      number,
      tests,
    )
    some(:outer(field)) => {
      (value, distance, has_absent_part) = field.state()
      Outcome { value, distance, found: [], has_absent_part }
    }
    else => passed(none)  // No such check can be written.
  }
}

spec fn field_outcome(
  given: Given,
  blank_text: BlankText,
  name: Str,
  number: Size,
  validators: Validators,
) -> Outcome {
  if is_left_out(given, name, blank_text) { return failed([([Frozen.of(:field(name))], :missing)]) }
  value = given[name]
  outcome_of(
    [Frozen.of(:field(name))],
    () => some(validators(number, validate.input_of<Problem>(value))),
  )
}

spec fn rule_outcome(
  first: Outcome,
  second: Outcome,
  at: Text?,
  number: Size,
  tests: Tests,
) -> Outcome {
  match (first.value, second.value) {
    (some(a), some(b)) => outcome_of(
      if at is some(name) { [Frozen.of(:field(name))] } else { [] },
      () => tests(number, a, b),
    )
    (some(_), none) => skipped(second.distance)
    (none, some(_)) => skipped(first.distance)
    (none, none) => skipped(min(first.distance, second.distance))
  }
}

// What comes of running the user's code at the end of a path.
spec fn outcome_of(
  path: [Frozen<Step>],
  code: fn() -> Item? fails Invalid<Problem> | Problem,
) -> Outcome {
  passed(code()) catch failure {
    match failure {
      Invalid(report) => failed(validate.account_under<Problem>(path, report.failures))
      Problem(problem) => failed([(path, :custom(problem))])
    }
  }
}

spec fn passed(value: Item?) -> Outcome { Outcome { value: some(value), distance: 0, found: [] } }

spec fn failed(found: Account<Problem>) -> Outcome {
  Outcome { value: none, distance: validate.distance_past<Problem>(found), found }
}

spec fn skipped(distance: Int) -> Outcome { failed([([], :skipped(distance))]) }

pub spec fn is_field(field: Field<Item?>, outcome: Outcome) -> Bool {
  identical(field.state(), (outcome.value, outcome.distance, outcome.has_absent_part))
}

// What each check finds, in turn.
pub spec fn found_by(
  given: Given,
  blank_text: BlankText,
  checks: [Check],
  order: [Size],
  validators: Validators,
  tests: Tests,
) -> Account<Problem> {
  claim result.is_empty() == every number in order {
    outcome(given, blank_text, checks, number, validators, tests).found.is_empty()
  }

  last = order.last() else return []
  found_by(given, blank_text, checks, order[..order.size - 1], validators, tests)
    + outcome(given, blank_text, checks, last, validators, tests).found
}

spec fn asks_for(check: Check, name: Str) -> Bool {
  check is :field(asked) | :optional(asked) and asked == name
}

// Says whether a tag that led to the form, or one of its own checks, asks for this field.
pub spec fn is_asked_for(name: Str, input: Input<Problem>, checks: [Check], order: [Size]) -> Bool {
  input.has_tag(name)
    or any number in order { checks.get(number) is some(check) and asks_for(check, name) }
}

// The names that a form may suggest: those that it asks for, and that are left out.
pub spec fn lacking(given: Given, blank_text: BlankText, checks: [Check], order: [Size]) -> [Text] {
  claim every name in result { name.size <= Size.max_items() }

  last = order.last() else return []
  lacking(given, blank_text, checks, order[..order.size - 1])
    + if checks.get(last) is some(check) { lacked_by(check, given, blank_text) } else { [] }
}

spec fn lacked_by(check: Check, given: Given, blank_text: BlankText) -> [Text] {
  if check is :field(name) | :optional(name) and is_left_out(given, name, blank_text) {
    [name]
  } else {
    []
  }
}

// Says whether one of the form's own checks asks for a name that the record doesn't have.
pub spec fn is_wanted(
  name: Str,
  given: Given,
  blank_text: BlankText,
  checks: [Check],
  order: [Size],
) -> Bool {
  is_left_out(given, name, blank_text)
    and any number in order { checks.get(number) is some(check) and asks_for(check, name) }
}

pub proof fn lacks_what_is_wanted(
  name: Text,
  given: Given,
  blank_text: BlankText,
  checks: [Check],
  order: [Size],
) {
  claim lacking(given, blank_text, checks, order).has(name)
    == is_wanted(name, given, blank_text, checks, order)

  if not order.is_empty() {
    lacks_what_is_wanted(name, given, blank_text, checks, order[..order.size - 1])
  }
}

// The suggestion that `check_form` reports for an unknown field is a name that fits, if any does.
pub proof fn suggests_what_fits(
  field: Text,
  given: Given,
  blank_text: BlankText,
  checks: [Check],
  order: [Size],
  name: Text,
) {
  claim match near.suggestion(field, lacking(given, blank_text, checks, order)) {
    some(chosen) =>
      is_wanted(chosen, given, blank_text, checks, order) and near.are_near(field, chosen)
    none => not (is_wanted(name, given, blank_text, checks, order) and near.are_near(field, name))
  }
}

// A failure for each field that nothing asks for, in the input's order, if those are refused.
pub spec fn unknown(
  entries: [MapEntry<Text, Value>],
  input: Input<Problem>,
  unknown_fields: UnknownFields,
  checks: [Check],
  order: [Size],
  candidates: [Text],
) -> Account<Problem> {
  // A proof's text can be longer than a failure can hold.
  require every candidate in candidates { candidate.size <= Size.max_items() }

  last = entries.last() else return []
  is_refused = unknown_fields == :refuse and not is_asked_for(last.key, input, checks, order)
  reason = validate.Reason<Problem>.unknown_field(near.suggestion(last.key, candidates))
  unknown(entries[..entries.size - 1], input, unknown_fields, checks, order, candidates)
    + if is_refused { [([Frozen.of(:field(last.key))], reason)] } else { [] }
}

proof fn refuses_the_unknown(
  form: Form<Problem>,
  entries: [MapEntry<Text, Value>],
  input: Input<Problem>,
  unknown_fields: UnknownFields,
  checks: [Check],
  order: [Size],
  candidates: [Text],
) {
  require every candidate in candidates { candidate.size <= Size.max_items() }
  require every entry in entries {
    form.would_refuse(entry.key)
        == (unknown_fields == :refuse and not is_asked_for(entry.key, input, checks, order))
      and if form.would_refuse(entry.key) { form.candidates() == candidates }
  }

  claim identical(
    form.unknown_among(entries),
    unknown(entries, input, unknown_fields, checks, order, candidates),
  )
}
