// Rules across the fields of a form.
part of validate

// Runs `test` on two fields if both have passed, whatever became of the others, and skips it
// otherwise. It refuses them by failing, as a validator does. That's reported at the field `at`, or
// else at the record, and doesn't stop those fields from counting as passed for other rules.
//
// What `test` returns is a field like any other, so it may be a constructor such as `Period.new`,
// and a later rule may need it.
//
// The fields may be those of a record further out. A form with a skipped rule doesn't pass.
pub fn Form.rule<E: Owned, A, B, T>(
  edit self,
  first: Field<A>,
  second: Field<B>,
  test: fn(A, B) -> T fails Invalid<E> | E,
  at: Str? = none,
) -> ignorable Field<T> {
  claim apply_rule.calls.size == if first.has_passed() and second.has_passed() { 1 } else { 0 }
  claim identical(self, Form { ..old self, failures: @failures })
  claim if first.value is some(a) and second.value is some(b) {
    if apply_rule<E, A, B, T>(a, b, test) fails report {
      not result.has_passed()
        and identical(
          account(@failures),
          account(old @failures) + account_under(path_to(at), report.failures),
        )
    } else {
      identical(result.value, some(apply_rule<E, A, B, T>(a, b, test)))
        and identical(self, old self)
    }
  } else {
    not result.has_passed()
      and identical(
        account(@failures),
        account(old @failures) + [([], :skipped(nearest_failure(first, second)))],
      )
  }

  claim result.distance == distance_past<E>(account(@failures)[(old @failures).size..])
  claim not result.has_absent_part

  // The field that didn't pass may be another form's, so this one has to be kept from passing too.
  (some(a), some(b)) = (first.value, second.value)
    else return @reject<T>(Invalid<E>.new(:skipped(nearest_failure(first, second))))

  made = apply_rule<E, A, B, T>(a, b, test) catch report {
    return @reject<T>(if at is some(name) { report.under(:field(name)) } else { report })
  }

  Field { value: some(made) }
}

// This has a name so that a claim can count its calls.
fn apply_rule<E: Owned, A, B, T>(a: A, b: B, test: fn(A, B) -> T fails Invalid<E> | E) -> T
    fails Invalid<E> {
  claim succeeds == (test(a, b) succeeds)
  claim if succeeds and test(a, b) returns made { identical(result, made) }
  claim if test(a, b) fails Invalid(inner) { fails outer and identical(outer, inner) }
  claim if own_error<T, E>(() => test(a, b)) is some(problem) {
    fails report and report.says_only(:custom(problem))
  }

  reporting<T, E>(() => test(a, b))
}

spec fn path_to(field: Str?) -> Steps {
  if field is some(name) { [Frozen.of(:field(name))] } else { [] }
}
