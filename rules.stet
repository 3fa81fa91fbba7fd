// Rules across the fields of a form.
part of validate

// Runs `test` on two fields if both have passed, whatever became of the others, and skips it
// otherwise. It refuses them by failing, as a validator does. That's reported at the field `at`, or
// else at the record, and doesn't stop those fields from counting as passed for other rules.
//
// What `test` returns is a field like any other, so it may be a constructor such as `Period.new`,
// and a later rule may need it.
//
// The fields may be those of a record further out. A form with a skipped rule doesn't pass.
pub fn Form.rule<E: Owned, A, B, T>(
  edit self,
  first: Field<A>,
  second: Field<B>,
  test: fn(A, B) -> T fails Invalid<E> | E,
  at: Str? = none,
) -> ignorable Field<T> {
  claim apply_rule.calls.size == if first.has_passed() and second.has_passed() { 1 } else { 0 }
  claim identical(self, Form { ..old self, failures: @failures })
  claim if first.value is some(a) and second.value is some(b) {
    if apply_rule<E, A, B, T>(a, b, test) fails report {
      not result.has_passed()
        and identical(
          account(@failures),
          account(old @failures) + account_under(path_to(at), report.failures),
        )
    } else {
      identical(result.value, some(apply_rule<E, A, B, T>(a, b, test)))
        and identical(self, old self)
    }
  } else {
    not result.has_passed()
      and identical(
        account(@failures),
        account(old @failures) + [([], :skipped(nearest_failure(first, second)))],
      )
  }

  claim result.distance == distance_past<E>(account(@failures)[(old @failures).size..])
  claim not result.has_gap

  // The field that didn't pass may be another form's, so this one has to be kept from passing too.
  (some(a), some(b)) = (first.value, second.value)
    else return @reject<T>(Invalid<E>.new(:skipped(nearest_failure(first, second))))

  made = apply_rule<E, A, B, T>(a, b, test) catch report {
    return @reject<T>(if at is some(name) { report.under(:field(name)) } else { report })
  }

  Field { value: some(made) }
}

// This has a name so that a claim can count its calls.
fn apply_rule<E: Owned, A, B, T>(a: A, b: B, test: fn(A, B) -> T fails Invalid<E> | E) -> T
    fails Invalid<E> {
  claim succeeds == (test(a, b) succeeds)
  claim if succeeds and test(a, b) returns made { identical(result, made) }
  claim if test(a, b) fails Invalid(inner) { fails outer and identical(outer, inner) }
  claim if own_error<T, E>(() => test(a, b)) is some(problem) {
    fails report and report.says_only(:custom(problem))
  }

  reporting<T, E>(() => test(a, b))
}

spec fn path_to(field: Str?) -> Steps {
  if field is some(name) { [Frozen.of(:field(name))] } else { [] }
}

// Joins two fields into one, for a rule that needs more than two:
// `form.rule(net.zip(tax), gross, ((a, b), total) => …)`.
pub fn Field.zip<T: Copy, U: Copy>(self, other: Field<U>) -> Field<(T, U)> {
  claim result.has_passed() == (@has_passed() and other.has_passed())
  claim if result.value is some((a, b)) {
    identical(some(a), @value) and identical(some(b), other.value)
  }

  claim if result.has_passed() { result.has_gap == (@has_gap or other.has_gap) }
  claim result.has_passed() or result.distance == nearest_failure(self, other)

  (some(a), some(b)) = (@value, other.value)
    else return Field { value: none, distance: nearest_failure(self, other) }

  Field { value: some((a, b)), has_gap: @has_gap or other.has_gap }
}

// Returns the least distance of those of two fields that didn't pass.
fn nearest_failure<A, B>(first: Field<A>, second: Field<B>) -> Int {
  claim first.has_passed() or result <= first.distance
  claim second.has_passed() or result <= second.distance
  claim (first.has_passed() and second.has_passed())
    or (not first.has_passed() and result == first.distance)
    or (not second.has_passed() and result == second.distance)

  if first.has_passed() { return second.distance }
  if second.has_passed() { return first.distance }
  min(first.distance, second.distance)
}
