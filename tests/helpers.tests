// The error type and the helpers that the package's tests share.
import validate { Field, Invalid, Validator, Value }

// A closure's error type can't be inferred, so `complaints` needs one that suits every test.
pub type Problem =
  | odd
  | no_at_sign
  | backward
  | too_wide
  | wrong_sum
  | too_heavy
  | age_needed
  | mass_needed
  | wrong_unit

pub type Input = validate.Input<Problem>

// Returns the lines of the report on some JSON, which are none if it's valid.
pub fn complaints<T>(source: Str, validator: Validator<T, Problem>) -> List<Text> {
  _ = validate.run<T, Problem>(Value.from_json(source), validator) catch Invalid(report) {
    return report.lines()
  }

  []
}

// What became of a field that lies outside the value being validated.
pub type Outside = passed | failed | skipped

// Makes such a field, in a record of its own. It holds `value` if it passed.
pub fn outside_field<T: Copy + Owned>(outside: Outside, value: T) -> Field<T> {
  record = Value.record(Map.of_pairs([("good", Value.null)]))
  validate.run<Field<T>, Problem>(record, input => {
    var form = input.record()
    good = form.field<T>("good", _ => copy value)
    bad = form.field<T>("missing", _ => copy value)
    skipped = form.rule(good, bad, (a, _) => copy a)
    _ = form.finish() catch _ {
      return match outside {
        :passed => good
        :failed => bad
        :skipped => skipped
      }
    }

    panic("a field is missing")
  })
}
