// Assembles a record from any number of fields:
//
//     var form = input.record()
//     name = form.field("name", Input.text)
//     age = form.optional("age", Input.int)
//     passed = form.finish()
//     Person { name: passed.get(name), age: passed.get(age) }
part of validate

// A record that's being checked, and its failures so far. It has to be finished, so a validator
// that could return or fail partway, and so lose failures, doesn't compile.
pub unique type Form<E: Owned> {
  fields: read Map<Text, Value>,
  unknown_fields: UnknownFields,
  // The names that were asked for. They're only kept if the others are to be refused.
  known: Set<Text>,
  // These include every skipped check, until `finish` leaves out those that needn't be reported.
  failures: List<Failure<E>>,
} must finish

pub type UnknownFields = ignore | refuse

// What came of checking a field. Its value can't be had until the whole form has passed.
pub type Field<T> {
  value: T?,
  // If there's no value, how many skipped checks lie between this field and a real failure.
  distance: Int = 0,
}

// Evidence that every check of a form passed.
pub check Passed<E: Owned> {}

// Starts checking a record. Anything else fails at once, since it has no fields to report on.
pub fn Input.record(self, unknown_fields: UnknownFields = :ignore) -> Form<E> fails Invalid<E> {
  claim succeeds == (@value is :record(_))
  claim if succeeds { result.failures.is_empty() }

  :record(fields) = @value else fail Invalid<E>.new(:expected(:record))
  Form { fields, unknown_fields, known: Set(), failures: [] }
}

// Checks a field that has to be there.
pub fn Form.field<E: Owned, T>(edit self, name: Str, validator: Validator<T, E>) -> Field<T> {
  claim result.has_passed()
    == (@fields.get(name) is some(value) and run<T, E>(value, validator) succeeds)
  claim if result.value is some(made) { identical(made, run<T, E>(@fields[name], validator)) }
  claim identical(
    account(@failures),
    account(old @failures) + field_failures<T, E>(@fields, name, validator),
  )

  if @unknown_fields == :refuse { @known.add(name) }
  value = @fields.get(name) else return @reject<T>(Invalid<E>.new(:missing).under(:field(name)))
  made = run<T, E>(value, validator) catch report { return @reject<T>(report.under(:field(name))) }
  Field { value: some(made) }
}

// Checks a field that may be left out or null. It passes as none in both cases.
pub fn Form.optional<E: Owned, T>(edit self, name: Str, validator: Validator<T, E>) -> Field<T?> {
  claim result.has_passed()
    == (@fields.get(name) is not some(value)
      or value is :null
      or run<T, E>(value, validator) succeeds)
  claim identical(
    account(@failures),
    account(old @failures)
      + if result.has_passed() { [] } else { field_failures<T, E>(@fields, name, validator) },
  )

  if not @fields.has(name) { return Field { value: some(none) } }
  @field<T?>(name, input => input.optional<T>(validator))
}

fn Form.reject<E: Owned, T>(edit self, take report: Invalid<E>) -> Field<T> {
  distance = if report.failures[0].reason is :skipped(nearer) { nearer + 1 } else { 0 }
  @failures.append(report.failures)
  Field { value: none, distance }
}

// Fails with all of the form's failures, if it has any, or else if a check was skipped. Unknown
// fields come last, since only now is it certain that no check will ask for them.
pub fn Form.finish(take self) -> Passed<E> fails Invalid<E> {
  claim succeeds
    == (@failures.is_empty()
      and (@unknown_fields == :ignore or every name, _ in @fields { @known.has(name) }))
  claim if fails report {
    identical(report.failures.first_items(real_failures(@failures).size), real_failures(@failures))
  }

  claim if fails report and @unknown_fields == :ignore { is_report_of(report, @failures) }

  Form { fields, unknown_fields, known, failures: found } = take self
  var failures = found
  if unknown_fields == :refuse {
    for name, _ in fields {
      if not known.has(name) {
        failures.push(Failure { path: [:field(name)], reason: :unknown_field })
      }
    }
  }

  if not failures.is_empty() { fail Invalid<E>.of(failures) }
  Passed {}
}

pub fn Field.has_passed(self) -> Bool { @value is not none }

// Returns a field's value. Only another form's field can have none, and then the record is skipped,
// as it would be if a rule had needed that field.
pub fn Passed.get<E: Owned, T>(self, take field: Field<T>) -> T fails Invalid<E> {
  claim succeeds == field.has_passed()
  claim if succeeds { identical(some(result), field.value) }
  claim if fails report { report.is_skip() }

  (take field.value) else fail Invalid<E>.new(:skipped(field.distance))
}

spec fn field_failures<T, E: Owned>(
  fields: Map<Text, Value>,
  name: Str,
  validator: Validator<T, E>,
) -> Account<E> {
  value = fields.get(name) else return [([:field(name)], :missing)]
  failures_at<T, E>([:field(name)], value, validator)
}

// This is for the laws in proved.stet.
internal spec fn Form.found(self) -> List<Failure<E>> { @failures }
