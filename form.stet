// Assembles a record from any number of fields:
//
//     var form = input.record()
//     name = form.field("name", Input.text)
//     age = form.optional("age", Input.int)
//     passed = form.finish()
//     Person { name: passed.get(name), age: passed.get(age) }
part of validate

// A record that's being checked, and its failures so far. It has to be finished, so a validator
// that could return or fail partway, and so lose failures, doesn't compile.
pub unique type Form<E: Owned> {
  fields: read Map<Text, Value>,
  unknown_fields: UnknownFields,
  // The names that were asked for. They're only kept if the others are to be refused.
  known: Set<Text>,
  failures: List<Failure<E>>,
} must finish

pub type UnknownFields = ignore | refuse

// What came of checking a field. Its value can't be had until the whole form has passed.
pub type Field<T> { value: T? }

// Evidence that every check of a form passed.
pub check Passed {}

// Starts checking a record. Anything else fails at once, since it has no fields to report on.
pub fn Input.record(self, unknown_fields: UnknownFields = :ignore) -> Form<E> fails Invalid<E> {
  claim succeeds == (@value is :record(_))
  claim if succeeds { result.failures.is_empty() }

  :record(fields) = @value else fail Invalid<E>.new(:expected(:record))
  Form { fields, unknown_fields, known: Set(), failures: [] }
}

// Checks a field that has to be there.
pub fn Form.field<E: Owned, T>(edit self, name: Str, validator: Validator<T, E>) -> Field<T> {
  claim result.has_passed()
    == (@fields.get(name) is some(value) and run<T, E>(value, validator) succeeds)
  claim if result.value is some(made) { identical(made, run<T, E>(@fields[name], validator)) }
  claim identical(
    account(@failures),
    account(old @failures) + field_failures<T, E>(@fields, name, validator),
  )

  if @unknown_fields == :refuse { @known.add(name) }
  value = @fields.get(name) else return @reject<T>(Invalid<E>.new(:missing).under(:field(name)))
  made = run<T, E>(value, validator) catch report { return @reject<T>(report.under(:field(name))) }
  Field { value: some(made) }
}

// Checks a field that may be left out or null. It passes as none in both cases.
pub fn Form.optional<E: Owned, T>(edit self, name: Str, validator: Validator<T, E>) -> Field<T?> {
  claim result.has_passed()
    == (@fields.get(name) is not some(value)
      or value is :null
      or run<T, E>(value, validator) succeeds)
  claim identical(
    account(@failures),
    account(old @failures)
      + if result.has_passed() { [] } else { field_failures<T, E>(@fields, name, validator) },
  )

  if not @fields.has(name) { return Field { value: some(none) } }
  @field<T?>(name, input => input.optional<T>(validator))
}

fn Form.reject<E: Owned, T>(edit self, take report: Invalid<E>) -> Field<T> {
  @failures.append(report.failures)
  Field { value: none }
}

// Fails with all of the form's failures, if it has any. Unknown fields come last, since only now is
// it certain that no check will ask for them.
pub fn Form.finish(take self) -> Passed fails Invalid<E> {
  claim succeeds
    == (@failures.is_empty()
      and (@unknown_fields == :ignore or every name, _ in @fields { @known.has(name) }))
  claim if fails report {
    identical(report.failures.first_items(@failures.size), @failures)
  }

  claim if fails report and @unknown_fields == :ignore { identical(report.failures, @failures) }

  Form { fields, unknown_fields, known, failures: found } = take self
  var failures = found
  if unknown_fields == :refuse {
    for name, _ in fields {
      if not known.has(name) {
        failures.push(Failure { path: [:field(name)], reason: :unknown_field })
      }
    }
  }

  if not failures.is_empty() { fail Invalid { failures } }
  Passed {}
}

pub fn Field.has_passed(self) -> Bool { @value is not none }

// Returns a field's value. The field has to be from the form that passed, and not from another.
pub fn Passed.get<T>(self, take field: Field<T>) -> T {
  require field.has_passed()
  claim identical(some(result), field.value)

  (take field.value) else never
}

spec fn field_failures<T, E: Owned>(
  fields: Map<Text, Value>,
  name: Str,
  validator: Validator<T, E>,
) -> Account<E> {
  value = fields.get(name) else return [([:field(name)], :missing)]
  failures_at<T, E>([:field(name)], value, validator)
}
