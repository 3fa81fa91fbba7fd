# Notes

## Open questions
- Is it all right that, in two cases, rule 14 reaches keys and columns only if `rows` is given
  `blank_text: :leave_out` too? A list sees its rows' failures and not their forms, so by rule 23 a
  blank in an optional field of the form still goes to the check of a key or a column when:
  - the key or column requires that field, or
  - a rule of the form fails `at` that field, which counts as faulting the blank.

## Rules that must always hold
1. I get a value back only when every check has passed, and I always get one then. When I keep the
   good rows, each row is a value of its own.
2. One failure never hides another that doesn't depend on it, and none is reported twice.
3. Each failure has the path of fields and indexes that leads to it.
4. Failures come in the order that I wrote the checks, and a list's in the order of its items. A row's
   repeats follow its own failures, and rules across rows follow every row.
5. A rule across fields runs whenever the fields it needs have passed, even if others failed, and
   never otherwise.
6. If I reorder independent checks, only the order of the failures changes.
7. Whatever the input, I get a value or at least one failure, and never a crash, also when rules
   need fields further out.
8. A skipped rule hides no independent failure, and adds none beside the failure that caused it to be
   skipped.
9. A record that holds a skipped rule hasn't passed, and nor has anything that contains it.
10. What a failure costs to hold or to print doesn't grow with the length of the names above it.
11. A stock failure prints as one line, whatever the input holds.
12. What a failure costs to hold or to print doesn't grow with the number of choices beyond 20, apart
    from the count's digits.
13. A form that a tag chose with `tagged`, and that refuses unknown fields, refuses exactly those that
    neither it nor that tag asked for. If several tags led to it, it knows them all.
14. Where a form counts blank text as left out, a blank in a field that it asks for gives the same
    answer as leaving that field out, for keys and columns too.
15. A row has a key whenever that key's fields passed and none counts as left out, whatever else
    failed. The first row with a key keeps it, and each later one in that list gets a failure that
    holds the first row's index, and never the key. Keys are compared as checked values.
16. A repeat changes nothing inside its row: it skips no rule, and changes no choice of alternative.
17. A rule across rows runs whenever its field passed in every row, and any field further out that it
    needs has passed, whatever else failed or repeated, and never otherwise.
18. A list with a repeat, or with a rule that failed or was skipped, hasn't passed.
19. When I keep the good rows, the list is refused whole exactly if it isn't a list, has the wrong
    size, or has a rule across rows that failed or was skipped. Otherwise every row is accepted or
    refused, never both, and it's accepted exactly when all its checks passed and it repeats no key.
20. Skips aside, keeping the good rows reports the same failures as the ordinary way, in the same
    order.
21. An unknown field gets a suggestion exactly when some name fits, and the suggestion is such a name.
    A name fits if this same form asked for it, the record doesn't have it, and it's near: ignoring
    the case of ASCII letters, the two are equal or one edit apart. An edit adds, drops or replaces one
    code point, or swaps two that are side by side. A record has a field that's null or was refused.
    It doesn't have a blank that its form counts as left out.
22. A suggestion is only advice. It changes no value, nor which failures there are, nor their paths or
    order.
23. Whatever the form, a blank counts as left out where a key or a column names its field as optional
    and the row's validator doesn't fault it. Where the row says that a blank `is required`, keys and
    columns lack that field too. Any other blank goes by the `blank_text` given to `rows`.
24. What a key or a column finds is left out only if the row's validator, or an earlier key or column,
    has a failure at that very path. One inside "matches no alternative" counts, at its full path.
    The rest is reported after the row's own failures, and before its repeats.
25. To keys and columns, a row that passed its own validator without being a record has every field
    left out. One that didn't pass and isn't a record has no key, and rules across rows are skipped.
26. A column doesn't check a field again if its row shared it, so a validator that calls itself through
    that field checks each part once.
27. The time for suggestions follows the sizes of the record and the form, and not their product.

## Other rules
- Unknown fields are ignored unless the form refuses them.
- If several names fit an unknown field, one that differs only in case is suggested before one that
  needs an edit, and then the first in byte order. By rule 6, the order of the checks can't decide.
- A tag is never suggested unless the form asks for it too.
- A suggested name is printed whole, however long. Quotes, backslashes and control characters in it are
  escaped, as in a path.
- Null counts as left out only for an optional field. For a required one, it goes to the field's
  validator like any other value.
- After an alternative that lacks only a skipped rule, later ones aren't tried.
- `Passed` takes the error type, as in `Passed<E>`.
- A report has no limit on its number of failures.
- `either` finds every failure of each alternative that it tries.
- Blank text is empty, or has only the ASCII white space that `parse_int` ignores. A vertical tab or a
  no-break space isn't blank.
- A tag is checked before its form is chosen, so a blank tag goes to the tag's validator, even if that
  form counts blank text as left out.
- A JSON number is an int only if it's written without a fraction or an exponent and fits 64 bits.
  JSON that repeats a name, or has a number too large for a float, is refused.
- Half of a surrogate pair in JSON, such as `"\ud800"`, is read as U+FFFD.
- A stock failure never holds or prints the value that was refused.
- `parse_int` and `parse_float` ignore ASCII spaces around the number. No other check trims.
- Limits that cross, or a limit that's NaN, refuse every value.
- An optional field that's left out has passed, so a rule that needs it runs, and is given none.
- A tag's field stays in its record. A form may ask for it again, and `dictionary` checks it like any
  other entry.
- Two checks that find the same fault each report it, as when `both` is given two validators of text
  and the value is a number.
- If several records need a failed field outside the value, "a check couldn't run" is reported at
  one of them: the first by path, with names in byte order, whatever order the checks are in. It's
  never at a record that was only skipped in turn, and a rule's `at` doesn't move it.
- A failure that only a key or a column finds refuses its row.
- If one key or column names a field twice, the first check counts as an earlier one for rule 24.
- A key's own "matches no alternative" is one failure at its own path, whatever it holds.
- A rule across rows is given none for an optional field that's left out, and is given the fields of
  refused and repeated rows too.
- `rows_with_column` gives the answers of `rows` and then `column`, so its column is earlier than any key.
- A refused row keeps its key, so a later row that repeats it is refused too.
