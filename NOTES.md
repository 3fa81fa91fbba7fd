# Notes

## Open questions
- Should a record refuse fields that its validator doesn't name? SPEC.md doesn't say. They're
  ignored unless the validator asks for them to be refused.
- Does a field that holds null count as left out? Here it does for an optional field. For a
  required one, the null goes to the field's validator like any other value.
- If an alternative lacks only a skipped rule, may a later one that passes give the value? Here it
  may not, and isn't tried, since the earlier one might have won.
- May `Passed` take the error type? `passed.get` needs it to skip a record when it's asked for an
  outer field that didn't pass, and would otherwise have to crash. So a function that names the type
  has to write `Passed<E>`, even if its rules use only their own record's fields.
- Should `either` give up on an alternative at its first failure? Here it finds all of them, for the
  report. So in a validator that calls itself from both alternatives, the time doubles with each
  level, even on valid input: 550 bytes of JSON, 26 levels deep, take 9 s.
- Should a report have a limit on its failures? Here it has none, since SPEC.md asks for every one.
- Does blank text count as left out, as an HTML form sends an empty box? Here it doesn't, so an
  optional `parse_int` field refuses it.

## Rules that must always hold
1. I get a value back only when every check has passed, and I always get one then.
2. One failure never hides another that doesn't depend on it, and none is reported twice.
3. Each failure has the path of fields and indexes that leads to it.
4. Failures come in the order that I wrote the checks, and a list's in the order of its items.
5. A rule across fields runs whenever the fields it needs have passed, even if others failed, and
   never otherwise.
6. If I reorder independent checks, only the order of the failures changes.
7. Whatever the input, I get a value or at least one failure, and never a crash, also when rules
   need fields further out.
8. A skipped rule hides no independent failure, and adds none beside the failure that caused it to be
   skipped.
9. A record that holds a skipped rule hasn't passed, and nor has anything that contains it.
10. What a failure costs to hold or to print doesn't grow with the length of the names above it.
11. A stock failure prints as one line, whatever the input holds.
12. What a failure costs to hold or to print doesn't grow with the number of choices beyond 20, apart
    from the count's digits.
13. A form that a tag chose with `tagged`, and that refuses unknown fields, refuses exactly those that
    neither it nor that tag asked for. If several tags led to it, it knows them all.

## Other rules
- A JSON number is an int only if it's written without a fraction or an exponent and fits 64 bits.
  JSON that repeats a name, or has a number too large for a float, is refused.
- Half of a surrogate pair in JSON, such as `"\ud800"`, is read as U+FFFD.
- A stock failure never holds or prints the value that was refused.
- `parse_int` and `parse_float` ignore ASCII spaces around the number. No other check trims.
- Limits that cross, or a limit that's NaN, refuse every value.
- An optional field that's left out has passed, so a rule that needs it runs, and is given none.
- A tag's field stays in its record. A form may ask for it again, and `dictionary` checks it like any
  other entry.
- Two checks that find the same fault each report it, as when `both` is given two validators of text
  and the value is a number.
- If several records need a failed field outside the value, "a check couldn't run" is reported at
  one of them: the first by path, with names in byte order, whatever order the checks are in. It's
  never at a record that was only skipped in turn, and a rule's `at` doesn't move it.
