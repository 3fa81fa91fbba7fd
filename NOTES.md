# Notes

## Open questions
None.

## Rules that must always hold
1. I get a value back only when every check has passed, and I always get one then. When I keep the
   good rows, each row is a value of its own.
2. One failure never hides another that doesn't depend on it, and none is reported twice. So what a
   key or a column finds refuses its row, and is left out only if the row's validator, or an earlier
   key or column, has a failure at that very path. One inside "matches no alternative" counts, at its
   full path.
3. Each failure has the path of fields and indexes that leads to it.
4. Failures come in the order that I wrote the checks, and a list's in the order of its items. A row
   has its validator's failures, then those that keys and columns found, and then its repeats. Rules
   across rows follow every row.
5. If I reorder independent checks, only the order of the failures changes.
6. Whatever the input, I get a value or at least one failure, and never a crash.
7. A rule runs whenever the fields that it needs have passed, whatever else failed or repeated, and is
   skipped otherwise. Those may be fields further out, and a rule across rows needs its field in every
   row. A skipped rule hides no independent failure, and adds none beside the failure that caused it.
   A record or a list that holds one hasn't passed, and nor has anything that contains it. After an
   alternative that lacks only a skipped rule, later ones aren't tried.
8. What a failure costs to hold or to print doesn't grow with the length of the names above it, or with
   the number of choices beyond 20, apart from the count's digits.
9. A stock failure prints as one line, whatever the input holds.
10. A form that a tag chose with `tagged`, and that refuses unknown fields, refuses exactly those that
    neither it nor that tag asked for. If several tags led to it, it knows them all.
11. Where a form counts blank text as left out, a blank in a field that it asks for gives the same
    answer as leaving that field out. Keys and columns can't see the form, so they count a blank as
    left out if the row says that it `is required`, or if they name it as optional and the row's
    validator doesn't fault it. Any other blank goes by the `blank_text` given to `rows`. So the list
    has to be told about blanks too if a key or a column requires a field that's optional in the form,
    or if a rule of the form fails `at` such a field.
12. A row has a key whenever that key's fields passed and none counts as left out, whatever else
    failed. The first row with a key keeps it, even if it's refused, and each later one in that list
    gets a failure that holds the first row's index, and never the key. Keys are compared as checked
    values. A repeat changes nothing inside its row: it skips no rule, and changes no choice of
    alternative.
13. To keys and columns, a row that passed its validator without being a record has every field left
    out. One that didn't pass and isn't a record has no key, and rules across rows are skipped.
14. A list with a repeat, or with a rule that failed, hasn't passed. When I keep the good rows, it's
    refused whole exactly if it isn't a list, has the wrong size, or has a rule across rows that failed
    or was skipped. Otherwise every row is accepted or refused, never both, and it's accepted exactly
    when all its checks passed and it repeats no key. Skips aside, both ways report the same failures,
    in the same order.
15. `rows_with_column` doesn't check a field again if its row shared it, unless the row passed and that
    field didn't. A shared field is what the row's form made of it, blank or not, whatever `blank_text`
    the list has, so the answers aren't always those of `rows` and `column`.
16. An unknown field gets a suggestion exactly when some name fits, and the suggestion is such a name.
    A name fits if this same form asked for it, the record doesn't have it, and it's near, as README.md
    defines those. A suggestion is only advice: it changes no value, nor which failures there are, nor
    their paths or order. The time for suggestions follows the sizes of the record and the form, and
    not their product.

## Other rules
Values:
- A JSON number is an int only if it's written without a fraction or an exponent and fits 64 bits.
  JSON that repeats a name, or has a number too large for a float, is refused.
- Half of a surrogate pair in JSON, such as `"\ud800"`, is read as U+FFFD.
- `parse_int` and `parse_float` ignore ASCII spaces around the number. No other check trims.
- Limits that cross, or a limit that's NaN, refuse every value.

Forms and tags:
- Null counts as left out only for an optional field. For a required one, it goes to the field's
  validator like any other value.
- An optional field that's left out has passed, so a rule that needs it runs, and is given none.
- A tag's field stays in its record. A form may ask for it again, and `dictionary` checks it like any
  other entry. It's never suggested unless the form asks for it too.
- A tag is checked before its form is chosen, so a blank tag goes to the tag's validator, even if that
  form counts blank text as left out.

Failures:
- A stock failure never holds or prints the value that was refused.
- A suggested name is printed whole, however long. Quotes, backslashes and control characters in it are
  escaped, as in a path.
- Two checks that find the same fault each report it, as when `both` is given two validators of text
  and the value is a number.
- If several records need a failed field outside the value, "a check couldn't run" is reported at
  one of them: the first by path, with names in byte order, whatever order the checks are in. It's
  never at a record that was only skipped in turn, and a rule's `at` doesn't move it.
- For rule 2, a key or a column that names a field twice has the first check as an earlier one, and the
  column of `rows_with_column` is earlier than any key. A key's own "matches no alternative" is one
  failure at its own path, whatever it holds.
