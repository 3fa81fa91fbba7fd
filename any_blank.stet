// The law that a blank which counts as left out gives the same answer as leaving its field out.
// This file is only here for its proofs, and the package's users can't import it.
import ./any_form { Check, Problem, Tests, Validators, check_form, found_by, outcome, unknown }
import ./validate { Input, UnknownFields, Value, account, without_skips }

type Given = Map<Text, Value>

pub proof fn a_blank_is_as_if_left_out(
  blank: Input<Problem>,
  absent: Input<Problem>,
  name: Text,
  unknown_fields: UnknownFields,
  checks: [Check],
  order: [Size],
  validators: Validators,
  tests: Tests,
) {
  require any_form.can_be_written(checks, order), any_form.is_asked_for(name, blank, checks, order)
  require blank.value is :record(one)
    and absent.value is :record(other)
    and differ_by_blank(one, other, name)
  require every tag: Text { blank.has_tag(tag) == absent.has_tag(tag) }

  claim if check_form(blank, unknown_fields, :leave_out, checks, order, validators, tests) returns _
      and check_form(absent, unknown_fields, :leave_out, checks, order, validators, tests) fails _ {
    false
  }

  claim if check_form(blank, unknown_fields, :leave_out, checks, order, validators, tests) fails _
      and check_form(
        absent, unknown_fields, :leave_out, checks, order, validators, tests,
      ) returns _ {
    false
  }

  claim if check_form(blank, unknown_fields, :leave_out, checks, order, validators, tests) returns a
      and check_form(
        absent, unknown_fields, :leave_out, checks, order, validators, tests,
      ) returns b {
    every number in order { identical(a[number], b[number]) }
  }

  claim if check_form(blank, unknown_fields, :leave_out, checks, order, validators, tests) fails a
      and check_form(absent, unknown_fields, :leave_out, checks, order, validators, tests) fails b {
    identical(
      without_skips<Problem>(account<Problem>(a.failures)),
      without_skips<Problem>(account<Problem>(b.failures)),
    )
  }

  if blank.value is :record(one) and absent.value is :record(other) {
    prove every number in order {
      identical(
        outcome(one, :leave_out, checks, number, validators, tests),
        outcome(other, :leave_out, checks, number, validators, tests),
      )
    } by {
      same_outcome(one, other, name, checks, number, validators, tests)
    }

    same_findings(one, other, name, checks, order, validators, tests)
    same_lacking(one, other, name, checks, order)
    candidates = any_form.lacking(one, :leave_out, checks, order)
    same_unknown(one.entry_list(), blank, absent, name, unknown_fields, checks, order, candidates)
  }
}

// Says whether the first record has a blank in this field, and the second is the same without it.
spec fn differ_by_blank(one: Given, other: Given, name: Text) -> Bool {
  one.get(name) is some(:text(text))
    and text.trim() == ""
    and not other.has(name)
    and (every key: Text { key == name or identical(one.get(key), other.get(key)) })
    and identical(other.entry_list(), one.entry_list().filter(entry => entry.key != name))
}

proof fn same_outcome(
  one: Given,
  other: Given,
  name: Text,
  checks: [Check],
  number: Size,
  validators: Validators,
  tests: Tests,
) {
  require differ_by_blank(one, other, name)
  decreases number
  claim identical(
    outcome(one, :leave_out, checks, number, validators, tests),
    outcome(other, :leave_out, checks, number, validators, tests),
  )

  if checks.get(number) is some(:rule(first, second, _)) and first < number and second < number {
    same_outcome(one, other, name, checks, first, validators, tests)
    same_outcome(one, other, name, checks, second, validators, tests)
  }
}

proof fn same_findings(
  one: Given,
  other: Given,
  name: Text,
  checks: [Check],
  order: [Size],
  validators: Validators,
  tests: Tests,
) {
  require differ_by_blank(one, other, name)
  claim identical(
    found_by(one, :leave_out, checks, order, validators, tests),
    found_by(other, :leave_out, checks, order, validators, tests),
  )

  if order.last() is some(last) {
    same_findings(one, other, name, checks, order[..order.size - 1], validators, tests)
    same_outcome(one, other, name, checks, last, validators, tests)
  }
}

proof fn same_lacking(one: Given, other: Given, name: Text, checks: [Check], order: [Size]) {
  require differ_by_blank(one, other, name)
  claim any_form.lacking(one, :leave_out, checks, order)
    == any_form.lacking(other, :leave_out, checks, order)

  if not order.is_empty() {
    same_lacking(one, other, name, checks, order[..order.size - 1])
  }
}

proof fn same_unknown(
  entries: [MapEntry<Text, Value>],
  blank: Input<Problem>,
  absent: Input<Problem>,
  name: Text,
  unknown_fields: UnknownFields,
  checks: [Check],
  order: [Size],
  candidates: [Text],
) {
  require every candidate in candidates { candidate.size <= Size.max_items() }
  require any_form.is_asked_for(name, blank, checks, order)
  require every tag: Text { blank.has_tag(tag) == absent.has_tag(tag) }
  claim identical(
    unknown(entries, blank, unknown_fields, checks, order, candidates),
    unknown(
      entries.filter(entry => entry.key != name),
      absent,
      unknown_fields,
      checks,
      order,
      candidates,
    ),
  )

  if not entries.is_empty() {
    same_unknown(
      entries[..entries.size - 1],
      blank,
      absent,
      name,
      unknown_fields,
      checks,
      order,
      candidates,
    )
  }
}
