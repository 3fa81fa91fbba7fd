// How a key or a column names the fields of a row, and checks them again.
part of validate

// A row that its validator has already checked. If it passed and isn't a record, it has no fields.
pub unique type Row<E: Owned> {
  fields: read Map<Text, Value>,
  blank_text: BlankText,
  // This is only borrowed, so that no picker can remove a failure.
  failures: read RowFailures<E>,
  // What this key or column has found, which joins `failures` when its picker returns.
  found: List<Failure<E>> = [],
}

// Returns a field of the row, or a `zip` of several.
pub type Picker<F, E: Owned> = fn(edit Row<E>) -> Field<F>

// Checks a field that has to be there, as a form does.
pub fn Row.field<E: Owned, T>(edit self, name: Str, validator: Validator<T, E>) -> Field<T> {
  claim result.has_passed()
    == (not @lacks(name, is_optional: false) and run<T, E>(@fields[name], validator) succeeds)
  claim if result.value is some(made) {
    identical(made, run<T, E>(@fields[name], validator)) and not result.has_absent_part
  }

  claim @has_reported<T>(name, validator, old self)

  // A row never passes with a field that didn't.
  claim result.has_passed() or not @failures.all.is_empty() or not @found.is_empty()

  value = @fields.get(name) else return @reject<T>(name, Invalid<E>.new(:missing))
  if is_blank(value) and @leaves_out_blank(name, is_optional: false) {
    return @reject<T>(name, Invalid<E>.new(:missing))
  }

  made = run<T, E>(value, validator) catch report { return @reject<T>(name, report) }
  Field { value: some(made) }
}

// Checks a field that may be left out or null. It passes as none then, and makes no key. So does a
// blank that the row's validator doesn't fault.
pub fn Row.optional<E: Owned, T>(edit self, name: Str, validator: Validator<T, E>) -> Field<T?> {
  spec is_absent = (old self).lacks(name, is_optional: true) or (old @fields)[name] is :null

  claim result.has_passed() == (is_absent or run<T, E>(@fields[name], validator) succeeds)
  claim if result.value is some(made) {
    result.has_absent_part == is_absent
      and if is_absent {
        made is none
      } else {
        identical(made, some(run<T, E>(@fields[name], validator)))
      }
  }

  claim if is_absent {
    identical(self, old self)
  } else {
    @has_reported<T>(name, validator, old self)
  }

  absent = Field<T?> { value: some(none), has_absent_part: true }
  value = @fields.get(name) else return absent
  if value is :null { return absent }
  if is_blank(value) and @leaves_out_blank(name, is_optional: true) { return absent }

  made = run<T, E>(value, validator) catch report { return @reject<T?>(name, report) }
  Field { value: some(some(made)) }
}

fn Row.reject<E: Owned, T>(edit self, name: Str, take report: Invalid<E>) -> Field<T> {
  field = failed_field<T, E>(report)
  @failures.collect_new(name, report.under(:field(name)).failures, edit @found)
  field
}

const no_fields = Map<Text, Value>()

// Returns the field that a picker chooses from a row, and any failures that are new.
fn pick_from<T, F: Owned, E: Owned>(
  value: Value,
  blank_text: BlankText,
  checked: CheckedRow<T, E>,
  picker: Picker<F, E>,
) -> (Field<F>, List<Failure<E>>) {
  // Whether a row has to be a record is for its validator to say.
  fields = match value {
    :record(given) => given
    _ if checked.value is not none => no_fields
    else => return (Field { value: none }, [])
  }

  var row = Row<E> { fields, blank_text, failures: checked.failures }
  field = picker(edit row)
  (field, take row.found)
}

// Says whether this is the same row as before, but with a field's failures if they were new.
spec fn Row.has_reported<E: Owned, T>(
  self,
  name: Str,
  validator: Validator<T, E>,
  before: Row<E>,
) -> Bool {
  path: Steps = [Frozen.of(:field(name))]
  failures: Account<E> = if before.lacks(name, is_optional: false) {
    [(path, :missing)]
  } else {
    failures_at<T, E>(path, @fields[name], validator)
  }

  identical(self, Row { ..before, found: @found })
    and before.failures.has_collected(name, failures, before.found, @found)
}
