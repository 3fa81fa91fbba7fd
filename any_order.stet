// The law that reordering a form's checks changes only the order of its failures. This file is only
// here for its proofs, and the package's users can't import it.
import ./any_form { Check, Problem, Tests, Validators, check_form, found_by, make_checks, outcome }
import ./near
import ./validate { Account, BlankText, Failure, Form, Input, Invalid, UnknownFields, Value }
import ./validate { account, real_failures, without_skips }

// The two orders can be swapped, so what this says of one holds for the other too.
pub proof fn order_changes_nothing_else(
  input: Input<Problem>,
  unknown_fields: UnknownFields,
  blank_text: BlankText,
  checks: [Check],
  one: [Size],
  other: [Size],
  validators: Validators,
  tests: Tests,
) {
  require any_form.can_be_written(checks, one), any_form.can_be_written(checks, other)
  require is_permutation(one, other)

  // Neither passes where the other fails. Put this way, it allows for running out of memory.
  claim if check_form(input, unknown_fields, blank_text, checks, one, validators, tests) returns _
      and check_form(input, unknown_fields, blank_text, checks, other, validators, tests) fails _ {
    false
  }

  claim if check_form(input, unknown_fields, blank_text, checks, one, validators, tests) returns a
      and check_form(
        input, unknown_fields, blank_text, checks, other, validators, tests,
      ) returns b {
    every number in one { identical(a[number], b[number]) }
  }

  claim if check_form(input, unknown_fields, blank_text, checks, one, validators, tests) fails a
      and check_form(input, unknown_fields, blank_text, checks, other, validators, tests) fails b {
    is_permutation(a.failures, b.failures)
  }

  permutation_has_same_items(one, other)
  if input.value is :record(given)
      and check_form(input, unknown_fields, blank_text, checks, one, validators, tests) fails a
      and check_form(input, unknown_fields, blank_text, checks, other, validators, tests) fails b
      and make_checks(input, unknown_fields, blank_text, checks, one, validators, tests) returns (
        first,
        _,
      )
      and make_checks(input, unknown_fields, blank_text, checks, other, validators, tests) returns (
        second,
        _,
      ) {
    same_findings(
      first.found(),
      second.found(),
      given,
      blank_text,
      checks,
      one,
      other,
      validators,
      tests,
    )
    prove every name, _ in given { first.would_refuse(name) == second.would_refuse(name) }
    prove every name, _ in given { refuse_alike(first, second, name) } by {
      same_suggestion(name, given, blank_text, checks, one, other)
    }

    finishes_agree(first, second, a, b)
  }
}

// Says whether two forms both know a field, or both refuse it with the same suggestion.
spec fn refuse_alike(first: Form<Problem>, second: Form<Problem>, name: Str) -> Bool {
  first.would_refuse(name) == second.would_refuse(name)
    and if first.would_refuse(name) {
      near.suggestion(name, first.candidates()) == near.suggestion(name, second.candidates())
    }
}

proof fn same_suggestion(
  field: Text,
  given: Map<Text, Value>,
  blank_text: BlankText,
  checks: [Check],
  one: [Size],
  other: [Size],
) {
  spec a = any_form.lacking(given, blank_text, checks, one)
  spec b = any_form.lacking(given, blank_text, checks, other)

  require is_permutation(one, other)

  claim near.suggestion(field, a) == near.suggestion(field, b)

  prove every name: Text { a.has(name) == b.has(name) } by {
    // Each list has just the names that are wanted, and those don't depend on the order.
    any_form.lacks_what_is_wanted(name, given, blank_text, checks, one)
    any_form.lacks_what_is_wanted(name, given, blank_text, checks, other)
  }

  near.same_suggestion(field, a, b)
}

// What `finish` claims of its report.
spec fn is_finished_with(form: Form<Problem>, report: Invalid<Problem>) -> Bool {
  unknown = form.unknown_among(form.given().entry_list())
  if unknown.is_empty() { return validate.is_report_of<Problem>(report, form.found()) }
  identical(real_account(report.failures), real_account(form.found()) + unknown)
}

spec fn real_account(failures: [Failure<Problem>]) -> Account<Problem> {
  without_skips<Problem>(account<Problem>(failures))
}

// Forms that found the same, in whatever order, report the same.
proof fn finishes_agree(
  first: Form<Problem>,
  second: Form<Problem>,
  a: Invalid<Problem>,
  b: Invalid<Problem>,
) {
  require identical(first.given(), second.given()), is_permutation(first.found(), second.found())
  require every name, _ in first.given() { refuse_alike(first, second, name) }
  require is_finished_with(first, a), is_finished_with(second, b)
  claim is_permutation(a.failures, b.failures)

  entries = first.given().entry_list()
  same_unknown(first, second, entries)
  unknown = first.unknown_among(entries)
  if unknown.is_empty() {
    validate.reports_agree<Problem>(a, b, first.found(), second.found())
  } else {
    // Each report has the real failures that its form found, and the same unknown fields.
    prove every failure in a.failures + b.failures {
      a.failures.count_of(failure) == b.failures.count_of(failure)
    } by {
      times_reported(a, first.found(), unknown, failure)
      times_reported(b, second.found(), unknown, failure)

      // Both forms found it equally often.
      permutation_count_of(first.found(), second.found(), failure)
    }
  }
}

// An unknown field is a real failure, so a report that has one has no skip.
proof fn times_reported(
  report: Invalid<Problem>,
  found: [Failure<Problem>],
  unknown: Account<Problem>,
  failure: Failure<Problem>,
) {
  require not unknown.is_empty(),
    identical(real_account(report.failures), real_account(found) + unknown)
  claim report.failures.count_of(failure)
    == times(unknown, failure)
      + if failure.reason is :skipped(_) { 0 } else { found.count_of(failure) }

  validate.account_of_real_failures<Problem>(report.failures)
  prove identical(real_failures<Problem>(report.failures), report.failures)
  times_in_account(report.failures, failure)
  times_in_account(real_failures<Problem>(found), failure)
}

proof fn same_unknown(
  first: Form<Problem>,
  second: Form<Problem>,
  entries: [MapEntry<Text, Value>],
) {
  require every entry in entries { refuse_alike(first, second, entry.key) }
  claim identical(first.unknown_among(entries), second.unknown_among(entries))
}

// Two orders of the same checks find each failure equally often.
proof fn same_findings(
  a: [Failure<Problem>],
  b: [Failure<Problem>],
  given: Map<Text, Value>,
  blank_text: BlankText,
  checks: [Check],
  one: [Size],
  other: [Size],
  validators: Validators,
  tests: Tests,
) {
  require is_permutation(one, other)
  require identical(
    account<Problem>(a),
    found_by(given, blank_text, checks, one, validators, tests),
  )
  require identical(
    account<Problem>(b),
    found_by(given, blank_text, checks, other, validators, tests),
  )
  claim is_permutation(a, b)

  prove every failure in a + b { a.count_of(failure) == b.count_of(failure) } by {
    times_in_account(a, failure)
    times_in_account(b, failure)  // Each count is the same in its account.
    times_found(given, blank_text, checks, one, validators, tests, failure)
    times_found(given, blank_text, checks, other, validators, tests, failure)

    // So both are sums over the checks, of the same terms in another order.
    permutation_sum(
      one,
      other,
      number => times(outcome(given, blank_text, checks, number, validators, tests).found, failure),
    )
  }
}

spec fn times(found: Account<Problem>, failure: Failure<Problem>) -> Int {
  found.count(entry => identical(entry, (failure.path, failure.reason)))
}

proof fn times_found(
  given: Map<Text, Value>,
  blank_text: BlankText,
  checks: [Check],
  order: [Size],
  validators: Validators,
  tests: Tests,
  failure: Failure<Problem>,
) {
  claim times(found_by(given, blank_text, checks, order, validators, tests), failure) == order.sum(
    number => times(outcome(given, blank_text, checks, number, validators, tests).found, failure)
  )
}

proof fn times_in_account(failures: [Failure<Problem>], failure: Failure<Problem>) {
  claim times(account<Problem>(failures), failure) == failures.count_of(failure)
}
