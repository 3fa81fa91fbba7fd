// How a key or a column names the fields of a row, and checks them again.
part of validate

// A record that the row's own validator has already checked.
pub unique type Row<E: Owned> {
  fields: read Map<Text, Value>,
  blank_text: BlankText,
  // The row's failures so far, and those that only this key or column has found.
  reported: [Failure<E>],
  found: List<Failure<E>> = [],
}

// Returns a field of the row, or a `zip` of several.
pub type Picker<F, E: Owned> = fn(edit Row<E>) -> Field<F>

// Checks a field that has to be there, as a form does.
pub fn Row.field<E: Owned, T>(edit self, name: Str, validator: Validator<T, E>) -> Field<T> {
  claim result.has_passed()
    == (not is_left_out(@fields, name, @blank_text)
      and run<T, E>(@fields[name], validator) succeeds)
  claim if result.value is some(made) {
    identical(made, run<T, E>(@fields[name], validator)) and not result.has_gap
  }

  claim @has_reported<T>(name, validator, old self)

  // A row never passes with a field that didn't.
  claim result.has_passed() or not @reported.is_empty() or not @found.is_empty()

  var form = lenient_form<E>(@fields, @blank_text)
  field = form.field<T>(name, validator)
  @report_once(name, form.into_failures())
  field
}

// Checks a field that may be left out or null. It passes as none then, and makes no key.
pub fn Row.optional<E: Owned, T>(edit self, name: Str, validator: Validator<T, E>) -> Field<T?> {
  spec is_absent = is_left_out(old @fields, name, old @blank_text) or (old @fields)[name] is :null

  claim result.has_passed() == (is_absent or run<T, E>(@fields[name], validator) succeeds)
  claim if result.value is some(made) {
    result.has_gap == is_absent
      and if is_absent {
        made is none
      } else {
        identical(made, some(run<T, E>(@fields[name], validator)))
      }
  }

  claim if is_absent {
    identical(self, old self)
  } else {
    @has_reported<T>(name, validator, old self)
  }

  if find_field(@fields, name, @blank_text) is none | some(:null) {
    return Field { value: some(none), has_gap: true }
  }

  @field<T?>(name, input => input.optional<T>(validator))
}

fn lenient_form<E: Owned>(fields: Map<Text, Value>, blank_text: BlankText) -> Form<E> {
  Form { fields, blank_text, failures: [] }
}

fn Form.into_failures(take self) -> List<Failure<E>> {
  Form { failures, .. } = take self
  failures
}

// The row's validator has usually reported what's wrong with a field. If it hasn't, the failures
// are kept, or a misspelled name would turn a key off without a word.
fn Row.report_once(edit self, name: Str, take failures: List<Failure<E>>) {
  if failures.is_empty() or speaks_of<E>(@reported, name) or speaks_of<E>(@found, name) { return }
  @found.append(failures)
}

// Says whether a row's failures already account for one of its fields. A row that matched no
// alternative has its fields' failures inside that one.
fn speaks_of<E: Owned>(failures: [Failure<E>], name: Str) -> Bool {
  // A failure is never left out of a row that would then pass, or only say that it was skipped.
  claim if result {
    any failure in failures { not failure.is_skip() }
  }

  failures.any(failure => match failure.path {
    [] => failure.reason is :no_match(_)
    [:field(first), ..] => first == name and not failure.is_skip()
    [:index(_), ..] => false
  })
}

// Returns the field that a picker chooses from a row, and any failures that are new.
fn pick_from<F: Owned, E: Owned>(
  value: Value,
  blank_text: BlankText,
  reported: [Failure<E>],
  picker: Picker<F, E>,
) -> (Field<F>, List<Failure<E>>) {
  // Whether a row has to be a record is for its own validator to say.
  :record(fields) = value else return (Field { value: none }, [])
  var row = Row<E> { fields, blank_text, reported }
  field = picker(edit row)
  (field, take row.found)
}

// Says whether this is the same row as before, but with a field's failures if they were new.
spec fn Row.has_reported<E: Owned, T>(
  self,
  name: Str,
  validator: Validator<T, E>,
  before: Row<E>,
) -> Bool {
  is_new = not speaks_of<E>(before.reported, name) and not speaks_of<E>(before.found, name)
  identical(self, Row { ..before, found: @found })
    and identical(
      account(@found),
      account(before.found)
        + if is_new { field_failures<T, E>(@fields, name, @blank_text, validator) } else { [] },
    )
}
