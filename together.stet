// Independent checks of one value. Written one after another, the first to fail would hide the
// rest.
part of validate

// Runs two validators on the value, and reports the failures of both.
pub fn Input.both<E: Owned, A, B>(self, first: Validator<A, E>, second: Validator<B, E>) -> (A, B)
    fails Invalid<E> {
  claim succeeds == (@pass_to<A>(first) succeeds and @pass_to<B>(second) succeeds)
  claim if succeeds { identical(result, (@pass_to<A>(first), @pass_to<B>(second))) }

  claim if fails report {
    identical(
      without_skips(account(report.failures)),
      without_skips(@failures_from<A>(first) + @failures_from<B>(second)),
    )
  }

  var failures = List<Failure<E>>()
  a = some(@pass_to<A>(first)) catch report {
    failures.append(report.failures)
    none
  }

  b = some(@pass_to<B>(second)) catch report {
    failures.append(report.failures)
    none
  }

  match (take a, take b) {
    (some(x), some(y)) => (x, y)
    else => fail Invalid<E>.of(failures)
  }
}

spec fn Input.failures_from<E: Owned, T>(self, validator: Validator<T, E>) -> Account<E> {
  if @pass_to<T>(validator) fails report { account(report.failures) } else { [] }
}

// Reports the problem beside each condition that's false, as in
// `input.ensure_all([(has_digit, :no_digit), (has_letter, :no_letter)])`.
pub fn Input.ensure_all(self, take conditions: List<(Bool, E)>) fails Invalid<E> {
  claim succeeds == conditions.all(condition => condition.0)
  claim if fails report {
    report.failures.size == conditions.count(condition => not condition.0)
  }

  claim if fails report { identical(account(report.failures), unmet<E>(conditions)) }

  var failures = List<Failure<E>>()
  for (holds, problem) in take conditions {
    if not holds {
      failures.push(Failure { path: [], reason: :custom(problem) })
    }
  }

  if not failures.is_empty() { fail Invalid { failures } }
}

// The problem beside each condition that's false, as a failure of the value itself.
spec fn unmet<E: Owned>(conditions: [(Bool, E)]) -> Account<E> {
  conditions.flat_map(((holds, problem)) => if holds { [] } else { [([], :custom(problem))] })
}
