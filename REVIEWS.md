# Reviews

## 2027-01-06, of 1dfe960
Tried, through callers that aren't committed: keys and columns together with nested records, tags,
alternatives, blanks, nulls and fields further out; numbers at the edges of 64 bits; odd and repeated
JSON names; 500,000 equal or patterned keys; 200,000 skips beside a name of 1 MB; 10,000 levels; very
wide forms; and 19 odd CSV files in the laboratory example. Nothing panicked.

### Bugs
**1. One failure in a row hides an independent one that a key finds.** A row's validator asks for the
whole number `site.depth`. Its key is `row.field("site", v)`, where `v` is a form that asks for the
whole number `id`.
- Input: `[{"site": {"depth": "x", "id": "x"}}, {"site": {"depth": 1, "id": "x"}}]`.
- Right: failures at `[0].site.depth`, `[0].site.id` and `[1].site.id`. SPEC.md says that every
  independent failure is reported, and these are different checks of different values.
- Got: nothing at `[0].site.id`, so it shows only after the depth is mended.

Two more inputs lose a failure in the same way:
- With keys on `site.id` and `site.code`, `[{"site": {"depth": 1, "id": "x", "code": "x"}}]` should
  report both. It gives only `[0].site.id`, or with the keys swapped only `[0].site.code`. SPEC.md
  lets reordering change only the order.
- A row is `either` a form with `grams` or one with `ml`, and only the key checks the whole number
  `id`. `[{"id": "x", "grams": "x"}]` should report the id too. It gives only `[0]: matches no
  alternative: (grams: must be a whole number) or (ml: is required)`.

README.md and NOTES.md describe leaving out such failures, so that none is reported twice. These
aren't reported even once.

**2. Suggestions make a wide file with miscased headings take minutes.** A form refuses unknown fields,
and asks for the 901 optional numbers of a spectrum, `absorbance_200` to `absorbance_1100`.
- Input: a list of 2,000 rows whose fields are `Absorbance_200` to `Absorbance_1100`, each 0.5. As a
  CSV file that would be about 7 MB.
- Right: its 1,802,000 failures within seconds. That took 0.23 s before there were suggestions
  (231c8c9), and the rows pass in 0.11 s if they're spelled right.
- Got: that many failures after 111 s. One record of 440 KB, with 20,000 unknown fields such as
  `ENSG00000000007.1` for a form that asks for them without the `.1`, took 30 s.

README.md says that each unknown field is compared with each one that's left out. But a heading in the
wrong case is the very mistake that suggestions are for, and they can't be turned off.

### For the owner to decide
These follow what README.md or NOTES.md says, but could hurt a user.
- **A null row can refuse a whole import without being named.** Let rows be `optional`, with a rule on
  their total mass. Keeping the good rows of `[{"id": 1, "mass": 1}, null]` gives only `a check
  couldn't run`, with no path. If another row has a bad pH, only that is reported, though it isn't
  why the good rows were refused.
- **A key can be off without a word.** With `row.optional("barcod", …)` for `barcode`, two rows with
  the same barcode are both accepted. So are two equal rows whose key is zipped with a failed field
  from outside the list, where a rule would have said that a check couldn't run.
- **Empty cells can repeat each other.** If the row's form has `blank_text: :leave_out` and `rows`
  doesn't, the second good row with a blank optional barcode is refused as `repeats [0]`. So is the
  second null one, if the key is `row.field("barcode", cell => cell.optional(Input.text))`.
- **A recursive `either` still doubles at each level.** 44 bytes of nested lists took 0.2 s.
- **Deep and wide bad input makes a very large report.** 1 MB of JSON, with 500,000 bad items under
  100 levels, took 5.6 s and printed 161 MB.

The laboratory example has two limits that no page mentions. One row with a cell too few or too many
ends the run with that line's number, so no other row is vetted or kept. And a file of one sample
with no heading gives `0 samples ready to import`, and exits with 0.

## 2027-01-06, of c23c794
A second look at the same code, so the two bugs above still stand. Tried, through callers that aren't
committed: adding the package to another project and releasing that; validators that use a port, edit
what they capture, return a borrow or a unique value, or run in several tasks; skips with alternatives
and keys; two tags with suggestions; every code point in a suggested name; JSON's options; odd spellings
of numbers; a large field further out; 200 alternatives; a column in a recursive validator; the speed of
good input; and more odd input in both examples. Nothing panicked, and I found no wrong answer.

### Bug
**A column in a validator that calls itself takes minutes on under 1 KB of good input.** A part has a
whole number `mass` and a list `parts`, and its value is its total mass. `check_parts` starts
`input.rows(check_part)`, and has a rule that limits the total of
`rows.column(row => row.field("parts", check_parts))`. There's no `either` or `both`.
- Input: `{"mass":1,"parts":[` 32 times and then `]}` 32 times. That's 672 bytes, and inside the default
  limit on depth, which allows 50 such parts.
- Right: the value 32, at once. With the column on `mass` instead, it takes under 1 ms.
- Got: 32, after 320 s. 24 parts took 1.1 s, 28 took 17 s and 30 took 71 s.

An ordinary tree is seldom that deep, but any caller of a web service could send one. README.md says
that a column's check runs again. Its advice on untrusted input warns of doubling only with `either` and
`both`, so a user who follows it is still exposed.

### For the owner to decide
- **Some good input is slower since suggestions, though the ticket asked that none be.** A form refuses
  unknown fields and asks for 300 optional ones. 200,000 records that have only the last took 0.54 s,
  against 0.33 s at 231c8c9 (medians of 15 runs). With 30 fields it's about 30% slower. Records that
  have all 30 are 40% faster.
- **The rows that are kept may break the rule that passed.** With a total of at most 100, take the
  amounts 90, -90 and 90, where the second row repeats the first's id. Rows 0 and 2 are accepted, and
  add up to 180. NOTES.md does say that a rule is given refused rows too.
- **A key is off, without a word, for rows that are lists.** If the row's validator accepts them,
  `[["S-1", 1], ["S-1", 2]]` passes, since a key can only name a record's field.
- **A rule that needs one field of an inner record waits for all of it.** With a rule on `address` and
  `phone` that reads only the country, a bad `address.zip` hides the bad phone.
- **Two keys without `at` can't be told apart.** A row that repeats both gets `[1]: repeats [0]` twice.
- **`one_of` is slow with many choices.** 500,000 good cells against 2,000 codes took 5 s, where
  searching the same list with `has` took 0.6 s.

Users may copy these from the examples:
- The laboratory example imports both `S-1` and `S-1 `, with a space after it, as different ids. It
  reports an empty id as `must be text`, and not as `is required`.
- The sign-up example accepts the addresses `" @ "` and `"a@b\r\nBcc: c@d"`, and prints the line break.
