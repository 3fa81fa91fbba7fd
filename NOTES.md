# Notes

## Open questions
None.

## Rules that must always hold
1. I get a value back only when every check has passed, and I always get one then.
2. One failure never hides another that doesn't depend on it, and none is reported twice.
3. Each failure has the path of fields and indexes that leads to it.
4. Failures come in the order that I wrote the checks, and a list's in the order of its items.
5. A rule across fields runs whenever the fields it needs have passed, even if others failed, and
   never otherwise.
6. If I reorder independent checks, only the order of the failures changes.
7. Whatever the input, I get a value or at least one failure, and never a crash, also when rules
   need fields further out.
8. A skipped rule hides no independent failure, and adds none beside the failure that caused it to be
   skipped.
9. A record that holds a skipped rule hasn't passed, and nor has anything that contains it.
10. What a failure costs to hold or to print doesn't grow with the length of the names above it.
11. A stock failure prints as one line, whatever the input holds.
12. What a failure costs to hold or to print doesn't grow with the number of choices beyond 20, apart
    from the count's digits.
13. A form that a tag chose with `tagged`, and that refuses unknown fields, refuses exactly those that
    neither it nor that tag asked for. If several tags led to it, it knows them all.
14. Where a form counts blank text as left out, a blank in a field that it asks for gives the same
    answer as leaving that field out.

## Other rules
- Unknown fields are ignored unless the form refuses them.
- Null counts as left out only for an optional field. For a required one, it goes to the field's
  validator like any other value.
- After an alternative that lacks only a skipped rule, later ones aren't tried.
- `Passed` takes the error type, as in `Passed<E>`.
- A report has no limit on its number of failures.
- `either` finds every failure of each alternative that it tries.
- Blank text is empty, or has only the ASCII white space that `parse_int` ignores. A vertical tab or a
  no-break space isn't blank.
- A tag is checked before its form is chosen, so a blank tag goes to the tag's validator, even if that
  form counts blank text as left out.
- A JSON number is an int only if it's written without a fraction or an exponent and fits 64 bits.
  JSON that repeats a name, or has a number too large for a float, is refused.
- Half of a surrogate pair in JSON, such as `"\ud800"`, is read as U+FFFD.
- A stock failure never holds or prints the value that was refused.
- `parse_int` and `parse_float` ignore ASCII spaces around the number. No other check trims.
- Limits that cross, or a limit that's NaN, refuse every value.
- An optional field that's left out has passed, so a rule that needs it runs, and is given none.
- A tag's field stays in its record. A form may ask for it again, and `dictionary` checks it like any
  other entry.
- Two checks that find the same fault each report it, as when `both` is given two validators of text
  and the value is a number.
- If several records need a failed field outside the value, "a check couldn't run" is reported at
  one of them: the first by path, with names in byte order, whatever order the checks are in. It's
  never at a record that was only skipped in turn, and a rule's `at` doesn't move it.
