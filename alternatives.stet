// Validators for a value that may take one of several forms.
part of validate

// Returns the value from the first validator that passes. If neither does, that's one failure,
// which holds what each found wrong. For more than two, nest the calls.
//
// An alternative that lacks only a skipped check might have been the one to pass. So then the value
// is skipped too, and no later alternative is tried.
//
// Both may go through the whole value, so in a recursive validator the time can double with each
// level, and on bad input so can the memory. Use `tagged` there if a field says which form it is.
pub fn Input.either<E: Owned, T>(self, first: Validator<T, E>, second: Validator<T, E>) -> T
    fails Invalid<E> {
  spec is_first_skipped = @pass_to<T>(first) fails one and one.is_skip()
  spec is_second_skipped = @pass_to<T>(second) fails other and other.is_skip()

  claim succeeds
    == (@pass_to<T>(first) succeeds or (not is_first_skipped and @pass_to<T>(second) succeeds))
  claim if fails report { report.is_skip() == (is_first_skipped or is_second_skipped) }
  claim if succeeds {
    if @pass_to<T>(first) succeeds {
      identical(result, @pass_to<T>(first))
    } else {
      identical(result, @pass_to<T>(second))
    }
  }

  claim if fails report and @pass_to<T>(first) fails one {
    if one.is_skip() {
      identical(report, one)
    } else {
      @pass_to<T>(second) fails other
        and if other.is_skip() { identical(report, other) } else { is_no_match(report, one, other) }
    }
  }

  @pass_to<T>(first) catch first_report {
    if first_report.is_skip() { fail first_report }
    @pass_to<T>(second) catch second_report {
      if second_report.is_skip() { fail second_report }
      var alternatives = first_report.into_alternatives()
      alternatives.append(second_report.into_alternatives())
      fail Invalid<E>.new(:no_match(alternatives))
    }
  }
}

// Flattens the report of a nested `either`, so that three alternatives are listed as three.
fn Invalid.into_alternatives(take self) -> List<Invalid<E>> {
  if edit @failures is [Failure { path: [], reason: :no_match(alternatives) }] {
    return replace(edit alternatives, [])
  }

  [self]
}

// Says whether a report is one failure to match, which holds all that two alternatives found.
spec fn is_no_match<E: Owned>(report: Invalid<E>, one: Invalid<E>, other: Invalid<E>) -> Bool {
  report.failures is [Failure { path: [], reason: :no_match(held) }]
    and identical(held, tried_in(one) + tried_in(other))
}

// An alternative that's itself a choice counts as those that it tried.
spec fn tried_in<E: Owned>(report: Invalid<E>) -> List<Invalid<E>> {
  if report.failures is [Failure { path: [], reason: :no_match(held) }] { held } else { [report] }
}

// Checks the one field that says which form a record takes, for the caller to `match` on. It fails
// at once if that field is bad, since nothing then says how to check the others.
//
// This leaves the input as it was, so use `tagged` if a form may refuse unknown fields.
pub fn Input.tag<E: Owned, T>(self, name: Str, validator: Validator<T, E>) -> T fails Invalid<E> {
  claim succeeds
    == (@value is :record(fields)
      and fields.get(name) is some(value)
      and run<T, E>(value, validator) succeeds)
  claim if succeeds and @value is :record(fields) {
    identical(result, run<T, E>(fields[name], validator))
  }

  claim if fails report and @value is not :record(_) { report.says_only(:expected(:record)) }
  claim if fails report and @value is :record(fields) {
    identical(
      without_skips(account(report.failures)),
      without_skips(field_failures<T, E>(fields, name, :keep, validator)),
    )
  }

  var form = @record()
  tag = form.field<T>(name, validator)
  form.finish().get(tag)
}

// Like `tag`, but also gives an input for the form that's chosen, which then knows the tag's field:
//
//     payment = input.tagged("kind", field => field.one_of(Kind.all))
//     match payment.tag { :card => check_card(payment.input()); … }
pub fn Input.tagged<E: Owned, T>(self, name: Str, validator: Validator<T, E>) -> Tagged<T, E>
    fails Invalid<E> {
  claim succeeds == (@tag<T>(name, validator) succeeds)
  claim if succeeds { identical(result.tag, @tag<T>(name, validator)) }
  claim if fails report {
    @tag<T>(name, validator) fails inner and identical(report, inner)
  }

  // The form's input is the same value, with just this one more tag.
  claim if succeeds { identical(result.input().value, @value) }
  claim if succeeds {
    every other: Text {
      result.input().has_tag(other) == (other == name or @has_tag(other))
    }
  }

  Tagged { tag: @tag<T>(name, validator), value: @value, names: @tags + [name] }
}

// A record whose tag has passed. `names` has the name of that tag, and of any that led to it.
pub type Tagged<T, E: Owned> { pub readonly tag: T, value: read Value, names: List<Str> }

pub fn Tagged.input(self) -> Input<E> { Input { value: @value, tags: @names } }
