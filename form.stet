// Assembles a record from any number of fields:
//
//     var form = input.record()
//     name = form.field("name", Input.text)
//     age = form.optional("age", Input.int)
//     passed = form.finish()
//     Person { name: passed.get(name), age: passed.get(age) }
part of validate

// A record that's being checked, and its failures so far. It has to be finished, so a validator
// that could return or fail partway, and so lose failures, doesn't compile.
pub unique type Form<E: Owned> {
  fields: read Map<Text, Value>,
  blank_text: BlankText,
  // Which fields no tag or check has asked for yet, by their positions, and how many those are.
  // They're only tracked if they're to be refused.
  is_unknown: List<Bool> = [],
  unknown_count: Int = 0,
  // The names that were asked for and left out, for as long as a field may need a suggestion.
  lacking: Names = Names(),
  // These include every skipped check, until `finish` leaves out those that needn't be reported.
  failures: List<Failure<E>>,
} must finish
  claim @unknown_count == @is_unknown.count(flag => flag)
  claim @is_unknown.is_empty() or @is_unknown.size == @fields.size

pub type UnknownFields = ignore | refuse

// Evidence that every check of a form passed.
pub check Passed<E: Owned> {}

// Starts checking a record. Anything else fails at once, since it has no fields to report on.
pub fn Input.record(
  self,
  unknown_fields: UnknownFields = :ignore,
  blank_text: BlankText = :keep,
) -> Form<E> fails Invalid<E> {
  claim succeeds == (@value is :record(_))
  claim if succeeds {
    result.failures.is_empty()
      and result.candidates().is_empty()
      and result.blank_text == blank_text
  }

  claim if succeeds and @value is :record(fields) {
    identical(result.fields, fields) and every name, _ in fields {
      result.would_refuse(name) == (unknown_fields == :refuse and not @has_tag(name))
    }
  }

  claim if fails report { report.says_only(:expected(:record)) }

  :record(fields) = @value else fail Invalid<E>.new(:expected(:record))
  is_unknown = if unknown_fields == :refuse {
    fields.map((name, _) => not @tags.has(name))
  } else {
    []
  }

  unknown_count = is_unknown.count(flag => flag)
  Form { fields, blank_text, is_unknown, unknown_count, failures: [] }
}

// Checks a field that has to be there.
pub fn Form.field<E: Owned, T>(edit self, name: Str, validator: Validator<T, E>) -> Field<T> {
  claim result.has_passed() == (not @lacks(name) and run<T, E>(@fields[name], validator) succeeds)
  claim if result.value is some(made) { identical(made, run<T, E>(@fields[name], validator)) }
  claim identical(
    account(@failures),
    account(old @failures) + field_failures<T, E>(@fields, name, @blank_text, validator),
  )
  claim result.distance
    == distance_past<E>(field_failures<T, E>(@fields, name, @blank_text, validator))
  claim not result.has_absent_part
  claim @has_asked_for(name, old self)

  @mark_known(name)
  value = find_field(@fields, name, @blank_text) else {
    @mark_lacking(name)
    return @reject<T>(Invalid<E>.new(:missing).under(:field(name)))
  }

  made = run<T, E>(value, validator) catch report { return @reject<T>(report.under(:field(name))) }
  Field { value: some(made) }
}

// Checks a field that may be left out or null. It passes as none in both cases.
pub fn Form.optional<E: Owned, T>(edit self, name: Str, validator: Validator<T, E>) -> Field<T?> {
  claim result.has_passed()
    == (@lacks(name) or @fields[name] is :null or run<T, E>(@fields[name], validator) succeeds)
  claim if result.value is some(made) {
    if not @lacks(name) and @fields[name] is not :null {
      identical(made, some(run<T, E>(@fields[name], validator)))
    } else {
      made is none
    }
  }

  claim identical(
    account(@failures),
    account(old @failures)
      + if result.has_passed() {
        []
      } else {
        field_failures<T, E>(@fields, name, @blank_text, validator)
      },
  )
  claim result.distance
    == if result.has_passed() {
      0
    } else {
      distance_past<E>(field_failures<T, E>(@fields, name, @blank_text, validator))
    }

  claim not result.has_absent_part
  claim @has_asked_for(name, old self)

  if find_field(@fields, name, @blank_text) is none {
    if @blank_text == :leave_out { @mark_known(name) }  // It may be there, but blank.
    @mark_lacking(name)
    return Field { value: some(none) }
  }

  @field<T?>(name, input => input.optional<T>(validator))
}

fn Form.mark_known(edit self, name: Str) {
  if @unknown_count > 0 and @fields.position(name) is some(at) and @is_unknown[at] {
    @is_unknown[at] = false
    @unknown_count -= 1
  }
}

fn Form.mark_lacking(edit self, name: Str) {
  if @unknown_count > 0 { @lacking.push(name) }
}

fn Form.reject<E: Owned, T>(edit self, take report: Invalid<E>) -> Field<T> {
  field = failed_field<T, E>(report)
  @failures.append(report.failures)
  field
}

// Fails with all of the form's failures, if it has any, or else if a check was skipped. Unknown
// fields come last, since only now is it certain that no check will ask for them.
pub fn Form.finish(take self) -> Passed<E> fails Invalid<E> {
  claim succeeds == (@failures.is_empty() and every name, _ in @fields { not @would_refuse(name) })
  claim if fails report {
    identical(report.failures.first_items(real_failures(@failures).size), real_failures(@failures))
  }

  claim if fails report and every name, _ in @fields { not @would_refuse(name) } {
    is_report_of(report, @failures)
  }

  claim if fails report {
    identical(
      without_skips(account(report.failures)),
      without_skips(account(@failures)) + @unknown_among(@fields.entry_list()),
    )
  }

  spec form = self
  prove every at, entry in @fields.entry_list() {
    @would_refuse(entry.key) == (@unknown_count > 0 and @is_unknown[at])
  }

  Form { fields, is_unknown, unknown_count, lacking, failures: found, .. } = take self
  var failures = found
  if unknown_count > 0 {
    finder = near.Finder(lacking.list(), unknown_count)
    for at in 0..fields.size {
      invariant identical(
        account(failures),
        account(form.failures) + form.unknown_among(fields.entry_list()[..at]),
      )

      if is_unknown[at] {
        name = fields.key_at(at)
        reason = Reason<E>.unknown_field(finder.nearest(name))
        failures.push(Failure { path: [Frozen.of(:field(name))], reason })
      }
    }
  }

  spec unknown = form.unknown_among(fields.entry_list())
  prove identical(account(failures), account(form.failures) + unknown)
  prove identical(without_skips(account(failures)), without_skips(account(form.failures)) + unknown)
  prove if unknown.is_empty() { identical(failures, form.failures) }

  if not failures.is_empty() { fail Invalid<E>.of(failures) }
  Passed {}
}

// Returns a field's value. Only another form's field can have none, and then the record is skipped,
// as it would be if a rule had needed that field.
pub fn Passed.get<E: Owned, T>(self, take field: Field<T>) -> T fails Invalid<E> {
  claim succeeds == field.has_passed()
  claim if succeeds { identical(some(result), field.value) }
  claim if fails report { report.says_only(:skipped(field.distance)) }

  (take field.value) else fail Invalid<E>.new(:skipped(field.distance))
}

spec fn field_failures<T, E: Owned>(
  fields: Map<Text, Value>,
  name: Str,
  blank_text: BlankText,
  validator: Validator<T, E>,
) -> Account<E> {
  if is_left_out(fields, name, blank_text) { return [([Frozen.of(:field(name))], :missing)] }
  failures_at<T, E>([Frozen.of(:field(name))], fields[name], validator)
}

// Says whether `finish` would report this field as unknown.
internal spec fn Form.would_refuse(self, name: Str) -> Bool {
  @fields.position(name) is some(at) and @is_unknown.get(at) == true
}

// Says whether this is the same form as before, failures aside, but with one more name that it
// knows. If that's left out, the form can suggest it for any field that's still unknown.
spec fn Form.has_asked_for(self, name: Str, before: Form<E>) -> Bool {
  identical(@fields, before.fields)
    and @blank_text == before.blank_text
    and every other, _ in @fields {
      @would_refuse(other) == (before.would_refuse(other) and other != name)
        and if @would_refuse(other) {
          @candidates() == before.candidates() + if @lacks(name) { [name] } else { [] }
        }
    }
}

// A failure for each of these fields that's unknown, in their order.
internal spec fn Form.unknown_among(self, entries: [MapEntry<Text, Value>]) -> Account<E> {
  claim identical(without_skips(result), result)
  claim result.is_empty() == every entry in entries { not @would_refuse(entry.key) }

  last = entries.last() else return []
  reason = Reason<E>.unknown_field(near.suggestion(last.key, @candidates()))
  @unknown_among(entries[..entries.size - 1])
    + if @would_refuse(last.key) { [([Frozen.of(:field(last.key))], reason)] } else { [] }
}

// These let the laws in any_form.stet and any_order.stet see what users can't.
internal spec fn Form.found(self) -> List<Failure<E>> { @failures }

internal spec fn Form.given(self) -> Map<Text, Value> { @fields }

internal spec fn Form.candidates(self) -> [Text] {
  claim every name in result { name.size <= Size.max_items() }

  @lacking.all()
}

internal spec fn Form.blanks(self) -> BlankText { @blank_text }

internal spec fn Input.has_tag(self, name: Str) -> Bool { @tags.has(name) }

internal spec fn input_of<E: Owned>(value: Value) -> Input<E> { Input { value } }
