// How a key or a column names the fields of a row, and checks them again.
part of validate

// A row that its own validator has already checked. If it passed and isn't a record, it has no
// fields.
pub unique type Row<E: Owned> {
  fields: read Map<Text, Value>,
  blank_text: BlankText,
  // The failures from the row's validator.
  own: [Failure<E>],
  // All of the row's failures so far, and those that only this key or column has found.
  reported: [Failure<E>],
  found: List<Failure<E>> = [],
}

// Returns a field of the row, or a `zip` of several.
pub type Picker<F, E: Owned> = fn(edit Row<E>) -> Field<F>

// Checks a field that has to be there, as a form does.
pub fn Row.field<E: Owned, T>(edit self, name: Str, validator: Validator<T, E>) -> Field<T> {
  claim result.has_passed()
    == (not is_left_out(@fields, name, @blank_text_for(name, is_optional: false))
      and run<T, E>(@fields[name], validator) succeeds)
  claim if result.value is some(made) {
    identical(made, run<T, E>(@fields[name], validator)) and not result.has_gap
  }

  claim @has_reported<T>(name, validator, old self)

  // A row never passes with a field that didn't.
  claim result.has_passed() or not @reported.is_empty() or not @found.is_empty()

  value = @fields.get(name) else return @reject<T>(name, Invalid<E>.new(:missing))
  if is_blank(value) and @blank_text_for(name, is_optional: false) == :leave_out {
    return @reject<T>(name, Invalid<E>.new(:missing))
  }

  made = run<T, E>(value, validator) catch report { return @reject<T>(name, report) }
  Field { value: some(made) }
}

// Checks a field that may be left out or null. It passes as none then, and makes no key. So does a
// blank that the row's validator doesn't fault.
pub fn Row.optional<E: Owned, T>(edit self, name: Str, validator: Validator<T, E>) -> Field<T?> {
  spec blank_text = (old self).blank_text_for(name, is_optional: true)
  spec is_absent = is_left_out(old @fields, name, blank_text) or (old @fields)[name] is :null

  claim result.has_passed() == (is_absent or run<T, E>(@fields[name], validator) succeeds)
  claim if result.value is some(made) {
    result.has_gap == is_absent
      and if is_absent {
        made is none
      } else {
        identical(made, some(run<T, E>(@fields[name], validator)))
      }
  }

  claim if is_absent {
    identical(self, old self)
  } else {
    @has_reported<T>(name, validator, old self)
  }

  gap = Field<T?> { value: some(none), has_gap: true }
  value = @fields.get(name) else return gap
  if value is :null { return gap }
  if is_blank(value) and @blank_text_for(name, is_optional: true) == :leave_out { return gap }

  made = run<T, E>(value, validator) catch report { return @reject<T?>(name, report) }
  Field { value: some(some(made)) }
}

// Says what to make of a blank in one field. The row's form can't be seen from here, so this goes
// by what the row's validator said of that field.
fn Row.blank_text_for(self, name: Str, is_optional: Bool) -> BlankText {
  faults = faults_in<E>(name, @own)
  is_lacking = if faults.is_empty() {
    is_optional
  } else {
    faults.any(fault => fault.is_missing and fault.path.size == 1)
  }

  if is_lacking { :leave_out } else { @blank_text }
}

// A failure's full path from its row, and whether it's "is required".
data Fault { path: Steps, is_missing: Bool }

// Returns the failures at or inside one field of a row, including those that a :no_match holds.
// allow(may-not-terminate): Each pass takes one report, and adds only those that lie inside it.
fn faults_in<E: Owned>(name: Str, failures: [Failure<E>]) -> List<Fault> {
  // A failure is never left out of a row that would then pass, or only say that it was skipped.
  claim result.is_empty() or any failure in failures { not failure.is_skip() }

  if failures.all(Failure.is_skip) { return [] }  // So a good row allocates nothing.

  // Each report that's left to read, with the path from the row to where its own paths begin.
  var pending: List<(Steps, [Failure<E>])> = [([], failures)]
  var faults = List<Fault>()
  while pending.pop() is some((start, held)) {
    for failure in held {
      if failure.is_skip() or (start.is_empty() and leads_elsewhere(failure.path, name)) {
        continue
      }

      path: Steps = start + failure.path
      if failure.reason is :no_match(alternatives) {
        for report in alternatives { pending.push((path, report.failures[..])) }
      }

      if not path.is_empty() {
        faults.push(Fault { path, is_missing: failure.reason is :missing })
      }
    }
  }

  faults
}

fn leads_elsewhere(path: [Frozen<Step>], name: Str) -> Bool {
  match path {
    [] => false
    [:field(first), ..] => first != name
    [:index(_), ..] => true
  }
}

fn Row.reject<E: Owned, T>(edit self, name: Str, take report: Invalid<E>) -> Field<T> {
  field = failed_field<T, E>(report)
  @report_once(name, report.under(:field(name)).failures)
  field
}

// Keeps each of a field's failures, unless the row already has one at that very path.
fn Row.report_once(edit self, name: Str, take failures: List<Failure<E>>) {
  claim @has_added(name, account(failures), old self)
  claim failures.is_empty() or not @reported.is_empty() or not @found.is_empty()

  spec before = self
  spec given = failures
  faults = faults_in<E>(name, @reported) + faults_in<E>(name, @found)
  var faulted = PathSet()
  for at, fault in faults {
    invariant every path: Steps {
      faulted.holds(path) == faults[..at].any(other => other.path == path)
    }

    faulted.add(fault.path)
  }

  for at, failure in take failures {
    invariant every path: Steps {
      faulted.holds(path) == faults.any(other => other.path == path)
    }

    invariant identical(self, Row { ..before, found: @found })
    invariant identical(
      account(@found),
      account(before.found) + at_new_paths<E>(account(given[..at]), faults),
    )
    invariant @found.size >= before.found.size + if faults.is_empty() { at } else { 0 }

    if not faulted.has(failure.path) { @found.push(failure) }
  }
}

const no_fields = Map<Text, Value>()

// Returns the field that a picker chooses from a row, and any failures that are new.
fn pick_from<T, F: Owned, E: Owned>(
  value: Value,
  blank_text: BlankText,
  checked: CheckedRow<T, E>,
  picker: Picker<F, E>,
) -> (Field<F>, List<Failure<E>>) {
  // Whether a row has to be a record is for its own validator to say.
  fields = match value {
    :record(given) => given
    _ if checked.value is not none => no_fields
    else => return (Field { value: none }, [])
  }

  own = checked.failures[..checked.own_count]
  var row = Row<E> { fields, blank_text, own, reported: checked.failures }
  field = picker(edit row)
  (field, take row.found)
}

// Says whether this is the same row as before, but with a field's failures if they were new.
spec fn Row.has_reported<E: Owned, T>(
  self,
  name: Str,
  validator: Validator<T, E>,
  before: Row<E>,
) -> Bool {
  blank_text = before.blank_text_for(name, is_optional: false)
  @has_added(name, field_failures<T, E>(@fields, name, blank_text, validator), before)
}

spec fn Row.has_added(self, name: Str, failures: Account<E>, before: Row<E>) -> Bool {
  faults = faults_in<E>(name, before.reported) + faults_in<E>(name, before.found)
  identical(self, Row { ..before, found: @found })
    and identical(account(@found), account(before.found) + at_new_paths<E>(failures, faults))
}

// Those of some failures that aren't at the path of an earlier one.
spec fn at_new_paths<E: Owned>(found: Account<E>, earlier: [Fault]) -> Account<E> {
  found.flat_map(entry => if earlier.any(fault => fault.path == entry.0) { [] } else { [entry] })
}

// Says whether a row's report has "is required" at one of its fields.
internal spec fn Invalid.says_missing(self, name: Str) -> Bool {
  any fault in faults_in<E>(name, @failures) { fault.is_missing and fault.path.size == 1 }
}
