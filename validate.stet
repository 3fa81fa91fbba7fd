// Composable checks that turn raw input into your own types.
//
// A validator is an ordinary function from an `Input<E>` to a value, where E is your error type. It
// refuses its input by failing, either with an E or with the `Invalid<E>` of a check that it
// called.

pub module

must only panic explicitly

part value, report, scalars, collections, field, form, blanks, rules, alternatives, together
part rows, row, row_failures, faults, keys, columns, shared_column, good_rows

import error
import json
import ./names { Names }
import ./near
import ./paths { PathSet }

// The value that a validator is given. Its methods are the stock checks, and the calls that compose
// validators. It carries E so that none of those calls needs a type argument.
pub type Input<E: Owned> {
  pub readonly value: read Value,
  // The fields of this value that `tagged` checked on the way here. They're borrowed, since if an
  // Input owned anything, no validator could return a Str.
  tags: [Str] = [],
}

pub type Validator<T, E: Owned> = fn(Input<E>) -> T fails Invalid<E> | E

// Returns what the validator makes of the value, or fails with everything that was wrong.
pub fn run<T, E: Owned>(value: Value, validator: Validator<T, E>) -> T fails Invalid<E> {
  spec input = Input<E> { value }

  claim succeeds == (validator(input) succeeds)
  claim if succeeds and validator(input) returns made { identical(result, made) }
  claim if validator(input) fails Invalid(inner) { fails outer and identical(outer, inner) }
  claim if own_error<T, E>(() => validator(input)) is some(problem) {
    fails report and report.says_only(:custom(problem))
  }

  Input<E> { value }.pass_to<T>(validator)
}

// Runs another validator on the same input. `run` would start afresh, and so forget the tags.
fn Input.pass_to<E: Owned, T>(self, validator: Validator<T, E>) -> T fails Invalid<E> {
  claim succeeds == (validator(self) succeeds)
  claim if succeeds and validator(self) returns made { identical(result, made) }
  claim if validator(self) fails Invalid(inner) { fails outer and identical(outer, inner) }
  claim if own_error<T, E>(() => validator(self)) is some(problem) {
    fails report and report.says_only(:custom(problem))
  }

  reporting<T, E>(() => validator(self))
}

// Runs the user's code, and turns a failure of their own type into a report.
fn reporting<T, E: Owned>(code: fn() -> T fails Invalid<E> | E) -> T fails Invalid<E> {
  (code() catch Invalid(report) { fail report }) catch problem {
    fail Invalid<E>.new(:custom(problem))
  }
}

// The error of the user's own type that their code fails with, if it does. No pattern can name E.
spec fn own_error<T, E: Owned>(code: fn() -> T fails Invalid<E> | E) -> E? {
  _ = (code() catch Invalid(_) { return none }) catch problem { return some(problem) }
  none
}

// What a validator has to say about a value that lies at the end of a path.
spec fn failures_at<T, E: Owned>(
  path: [Frozen<Step>],
  value: Value,
  validator: Validator<T, E>,
) -> Account<E> {
  if run<T, E>(value, validator) fails report { account_under(path, report.failures) } else { [] }
}
