# validate
This Stet package checks raw input, such as a sign-up form or the rows of a file, and turns it into
your own types. You get either a fully checked value, or every independent failure with the path that
leads to it.

## Getting started
Add the package to your project with `stet add DIR forms/validate`, where DIR is this folder. Then
write a function that checks each part of the input, and give the outermost one to `validate.run`.
Save this program as src/main.stet, and run it with `stet run`.

```stet
import forms/validate { Value }

type Problem = no_at_sign | ends_before_start  // Your own errors.
type Input = validate.Input<Problem>

data Booking { email: Text, nights: Int, guests: List<Text> }

fn check_email(input: Input) -> Text {
  address = input.text(max: 254)
  if not address.has('@') { fail Problem.no_at_sign }
  address
}

fn count_nights(start: Int, end: Int) -> Int {
  if end < start { fail Problem.ends_before_start }
  end - start
}

fn check_booking(input: Input) -> Booking {
  var form = input.record()
  email = form.field("email", check_email)
  start = form.field("start", day => day.int(1, 366))
  end = form.field("end", day => day.int(1, 366))
  nights = form.rule(start, end, count_nights, at: "end")
  guests = form.optional("guests", names => names.list(name => name.text(min: 1)))

  passed = form.finish()  // This fails with everything that was wrong.
  Booking {
    email: passed.get(email),
    nights: passed.get(nights),
    guests: passed.get(guests) else [],
  }
}

fn main() {
  value = Value.from_json(`{"email": "ann", "start": 9, "end": 2, "guests": ["Bo", 7]}`)
  booking = validate.run(value, check_booking) catch report {
    Console.print("{report}")
    return
  }

  Console.print("{booking.nights} nights")
}
```
It prints:

    email: no_at_sign
    end: ends_before_start
    guests[1]: must be text

This folder has two larger examples, whose [limits](#limits-of-the-examples) you should know before
you copy them.
- `stet run demo/sign_up/main.stet` checks a web service's forms, with messages and constructors of
  its own.
- `stet run demo/samples/main.stet -- demo/samples/samples.csv` vets a CSV file of laboratory samples,
  and keeps its good rows.

The next three sections cover [validators](#validators), [failures](#failures) and
[importing a batch](#importing-a-batch), which is all that most programs need. Read
[Large or untrusted input](#large-or-untrusted-input) before you accept input from strangers. The last
two sections say [what's proved](#whats-proved) and [what's only tested](#whats-only-tested).

## Validators
The input is a `Value`, which is a `:null`, `:bool`, `:int`, `:float`, `:text`, `:list` or `:record`.
You can build one yourself, or read one with `Value.from_json`, which takes `json.Options` and by
default allows 100 levels.

A validator is a function or a closure from `Input<E>` to any type. E is your error type, which may be
a variant or a record. A validator refuses its input by failing with an E, or by letting one of the
calls below fail. It may use ports, but has to handle their failures itself.

| On an `Input` | What it does |
|-|-|
| `text(min, max)` | It accepts text, whose length is counted in Unicode code points. |
| `bool()`, `int(min, max)`, `float(min, max)` | Each accepts that scalar. `float` takes an int too, and never NaN or infinity. |
| `parse_int(min, max)`, `parse_float(min, max)` | Each accepts a number, or one written as text, as in an HTML form or a CSV cell. |
| `one_of(choices)` | It accepts text that names one of the choices, such as `["mg", "g"]` or `Plan.all`. |
| `record()` | It accepts a record, and starts a form that checks its fields. |
| `list(v, min, max)` | It accepts a list of what the validator `v` accepts. |
| `optional(v)` | It accepts null as none, or else what `v` accepts. |

Limits are inclusive, and you can leave any out. For a check of your own, `input.value` is the raw
Value. There are [more calls](#more-calls-on-an-input) for alternatives, tags and dictionaries.

Lines that follow one another stop at the first failure, which suits a check that depends on the one
before. A form goes on after a failure, so it finds all that's wrong with a record.

| On a form | What it does |
|-|-|
| `field(name, v)` | It checks a field that has to be there. |
| `optional(name, v)` | It checks a field that may be left out or null. |
| `rule(a, b, test, at: name)` | It runs `test` on two fields if both passed, and skips it otherwise. What `test` returns is a new field. For more fields, pass `a.zip(b)`. Without `at`, it reports at the record. |
| `finish()` | It fails with all that the form found, or returns a `Passed<E>`, whose `get` gives each field's value. |

A form ignores the fields that it doesn't ask for, unless you have it
[refuse them](#misspelled-fields). A validator that could return or fail between `record()` and
`finish()` doesn't compile, so failures can't be lost that way.

A rule that needs one field of an inner record waits for all of that record. So if a rule reads only
the country of an `address`, a bad `address.zip` still skips it.

## Failures
`run` fails with an `Invalid<E>`, whose `failures` is never empty. Each has a `path` of `:field(name)`
and `:index(n)` steps, counted from 0, and a `reason`. That's `:custom(e)` for your own error, or a
stock case such as `:missing` or `:too_long(max)`, all listed in [report.stet](report.stet). Print the
report for a line on each, or use `path_text()` and match on the reason to word them yourself.
Failures share their steps, so each is a `Frozen<Step>`. Test a path with a pattern, as in
`failure.path is [:field("email")]`.

A form's failures come in the order that you wrote its fields and rules, and then any unknown fields.
A list's or a dictionary's start with a wrong size, and then follow the input. A row's repeats follow
its other failures, in the order of the keys, and rules across rows come last. If no alternative
passes, that's one `:no_match` failure. It holds a full report for each, with paths that go on from
its own.

In a path, a name of more than 200 bytes is printed by its two ends, unless you give `path_text` a
larger `max_name_bytes`. Control characters in a name or a choice are printed as escapes. Your own
errors are printed as you word them, so escape any input that you put in one.

A failure of `one_of` is `:not_one_of(choices, more)`. It holds the first 20 choices and how many more
there are, so its line may end as in `T19, T20, or 1980 more`.

## Importing a batch
A batch is a list whose rows have to agree with one another. `input.rows(v, min, max)` checks it as
`list` does, and leaves it open for keys, which no two rows may share, and for rules across rows.

This import finds its bad fields and repeated ids, checks a total and keeps the good rows, in one run.

```stet
import forms/validate { Value }

type Problem = too_heavy
type Input = validate.Input<Problem>

data Sample { id: Int, mass: F64, ph: F64? }

fn check_mass(input: Input) -> F64 { input.float(min: 0) }

fn check_sample(input: Input) -> Sample {
  var form = input.record()
  id = form.field("id", Input.parse_int)
  mass = form.field("mass", check_mass)
  ph = form.optional("ph", cell => cell.float(0, 14))

  passed = form.finish()
  Sample { id: passed.get(id), mass: passed.get(mass), ph: passed.get(ph) }
}

fn check_total(masses: List<F64>) {
  if masses.sum() > 100 { fail Problem.too_heavy }
}

fn check_samples(input: Input) -> validate.Rows<Sample, Problem> {
  var rows = input.rows(check_sample, max: 10_000)
  rows.key(row => row.field("id", Input.parse_int), at: "id")
  masses = rows.column(row => row.field("mass", check_mass))
  rows.rule(masses, check_total)
  rows
}

fn import_samples(source: Str) {
  value = Value.from_json(source)
  samples = validate.keep_good_rows(value, check_samples) catch report {
    Console.print("nothing was imported:\n{report}")
    return
  }

  for row in samples.accepted { Console.print("row {row.index} is sample {row.value.id}") }
  for row in samples.refused { Console.print("{row.report}") }
}

fn main() {
  import_samples(`[{"id": 7, "mass": 1, "ph": 15}, {"id": 8, "mass": 2}, {"id": "07", "mass": 3}]`)
  import_samples(`[{"id": 1, "mass": 60}, {"id": 2, "mass": 60, "ph": -1}]`)
}
```
It prints:

    row 1 is sample 8
    [0].ph: must be at most 14
    [2].id: repeats [0]
    nothing was imported:
    [1].ph: must be at least 0
    too_heavy

For all of the rows or none, write `input => check_samples(input).finish()`. That's an ordinary
validator, so it can go to `run`, or to a list at any depth.

| On `Rows` | What it does |
|-|-|
| `key(pick, at: name)` | It reports each row whose key an earlier row has, as `:repeats(first)`. Without `at`, it reports at the row. |
| `column(pick)` | It gathers a field of every row, in order. The column has passed if that field did in each row. |
| `rule(column, test)` | It runs `test` on a column if that passed, and skips it otherwise. It reports at the list. |
| `rule_with(column, other, test)` | It does the same, with a [field further out](#fields-further-out) or a second column. |
| `finish()` | It fails with all that was found, or returns every row's value. |

`keep_good_rows` gives each row as accepted or refused, in the input's order. It refuses the list
whole, with the ordinary report, if it isn't a list or has the wrong size, or if a rule across rows
failed or was skipped. So above, one bad mass refuses the whole batch, since its total isn't known.

### Keys and columns
A `pick` names a field and its check again, by `row.field(name, v)` or `row.optional(name, v)`. For
several fields, zip them: `row => row.field("plate", Input.text).zip(row.field("well", Input.text))`.
- That check runs again, so it shouldn't change anything. If only some of a row's forms have the
  field, name it with `optional`.
- What it finds follows the failures from the row's validator. A failure is left out only if that
  validator, or an earlier key or column, has one at that very path. One inside `matches no
  alternative` counts, at its full path.
- A row that passed without being a record, as a null one may, has every field left out. So `field`
  gives `is required` there, and `optional` gives none.
- A row has a key if those fields passed and none was left out, even if the row is refused.
- A key can be any owned type that a Map's key can, such as Text, so it can't be a Str or a float. For
  a float, have the check return `(number + 0.0).bits()`.
- A column has the fields of refused and repeated rows too, and none for an optional one that's left
  out.
- A [blank](#empty-boxes) counts as left out if the row says that it `is required`, or if it's named
  with `optional` and the row's validator doesn't fault it. That holds for any form. Any other blank
  goes to the check, unless you give `rows` its own `blank_text: :leave_out`.

### Limits of a batch
- A list can't see its rows' form. So if that form counts blank text as left out, the list has to be
  told too in two cases:
  - If a rule of the form fails `at` a blank optional field, a column checks that blank. If it fails
    there, the rule across rows is skipped, and the whole batch is refused.
  - If a key or a column requires a field that's optional in the form, a blank is a value like any
    other. So a second blank `repeats` the first, and neither `is required`.
- If a key requires a field and its check accepts null, then null is a key, and a second null repeats
  the first. Name the field with `row.optional` to let many rows go without it.
- Nothing checks a key's name against the form. A key on a misspelled optional field finds no repeats,
  and reports nothing.
- The repeats of two keys without `at` look alike. A row that repeats both gets `[1]: repeats [0]`
  twice.
- A rule across rows is given the refused rows too, so the rows that are kept may break it. The masses
  90, -90 and 90 meet a limit of 100, but if the second row is refused, those kept add up to 180.

## Less common needs
### More calls on an input
| On an `Input` | What it does |
|-|-|
| `either(a, b)` | It accepts what `a` accepts, or if `a` refuses it, what `b` does. Nest it for more alternatives. |
| `both(a, b)` | It runs both validators, and returns their values as a pair or reports the failures of both. |
| `ensure_all([(condition, problem), …])` | It reports the problem beside each condition that's false. |
| `dictionary(v, min, max)` | It accepts a record with any names, as a Map. |
| `tagged(name, v)` | It accepts a record whose field `name` says [what form it takes](#tagged-records). |
| `tag(name, v)` | It does the same, but returns only the tag, so no form knows of it. |
| `rows_with_column(v, pick, min, max)` | It starts a batch, and returns a column whose field is [checked only once](#a-column-in-a-validator-that-calls-itself). |

### Empty boxes
A browser sends an empty box as empty text. Start a form with `record(blank_text: :leave_out)` to have
blank text count as left out, so that an optional field passes as none and a required one gives
`is required`. Blank means empty, or only spaces, tabs, line feeds, carriage returns and form feeds.

That covers the form's own fields, and not the lists or records inside them. Other text isn't trimmed,
and an unknown field is still unknown when it's blank.

### Misspelled fields
Start a form with `record(unknown_fields: :refuse)` to report each field that it doesn't ask for,
apart from a tag that it knows. It suggests a near name, if it can.

```stet
import forms/validate { Value }

type Problem = too_acidic

fn check_sample(input: validate.Input<Problem>) -> F64? {
  var form = input.record(unknown_fields: :refuse)
  ph = form.optional("ph", cell => cell.float(0, 14))
  form.finish().get(ph)
}

fn main() {
  value = Value.from_json(`{"pH": 7, "colour": "red"}`)
  _ = validate.run(value, check_sample) catch report { Console.print("{report}") }
}
```
It prints:

    pH: isn't a known field (did you mean "ph"?)
    colour: isn't a known field

- The name is one that this same form asked for, and that the record doesn't have. A record has a
  field that's null or was refused, but not a [blank that counts as left out](#empty-boxes).
- Two names are near if, ignoring the case of ASCII letters, they're equal or one edit apart. An edit
  adds, drops or replaces one code point, or swaps two that are side by side.
- If several fit, one that differs only in case wins, and then the first in byte order.
- The failure is `:unknown_field(suggestion)`, which holds the name or none.

### Tagged records
If one field says what form a record takes, `match` on that tag, and give its `input()` to the form.

```stet
fn check_payment(input: Input) -> Payment {
  payment = input.tagged("kind", field => field.one_of(Kind.all))
  match payment.tag {
    :card => check_card(payment.input())
    :cash => check_cash(payment.input())
  }
}
```
A form that starts from `payment.input()` knows the field "kind", so it can refuse unknown fields and
never mention the tag. That carries through `either`, `both`, `optional` and a further `tagged` on
that input. The name is still unknown in a record inside it, and to a form that starts from the
original `input` or from a new `run`.

### Fields further out
A rule may need a field of any record around it. Here each row needs the unit of its shipment.

```stet
fn check_shipment(input: Input) -> List<F64> {
  var form = input.record()
  unit = form.field("unit", field => field.one_of(["mg", "g"]))
  rows = form.field("rows", field => field.list(item => {
    var row = item.record()
    mass = row.field("mass", cell => cell.float(min: 0))
    grams = row.rule(unit, mass, (name, size) => if name == "mg" { size / 1000 } else { size })
    row.finish().get(grams)
  }))

  form.finish().get(rows)
}
```
If that field didn't pass, the rule is skipped, and the field's failure is reported once. Every other
check still runs. The rule's record hasn't passed, and nor has anything that contains it, so a rule
that needs one of those is skipped too. So is an `either` that comes to an alternative which lacks
only a skipped rule. Asking `passed.get` for an outer field that didn't pass skips the record too.

If the field lies outside the value that's being validated, and there's nothing else to report, you
get one `:skipped` failure, "a check couldn't run", at the record that holds the rule. A validator
that catches an inner one's report sees a skip in the same form, and should fail with it again.

### A column in a validator that calls itself
`column` checks its field again, so if that field holds more rows of the same kind, the time doubles
with each level. Start such a list with `rows_with_column`, and have the row's validator share the
field that it has already checked. Then each part is checked once.

```stet
import forms/validate { Field, Value }

type Problem = too_heavy
type Input = validate.Input<Problem>

// A part's value is its mass plus the values of its parts.
fn check_part(input: Input, edit shared: Field<Int>?) -> Int {
  var form = input.record()
  mass = form.field("mass", cell => cell.int(0, 1_000))
  parts = form.field("parts", check_parts)
  shared = parts  // This comes before `finish`, so that the rule runs even if the mass is bad.

  passed = form.finish()
  passed.get(mass) + passed.get(parts)
}

fn check_parts(input: Input) -> Int {
  var (rows, totals) = input.rows_with_column(check_part, row => row.field("parts", check_parts))
  rows.rule(totals, cells => if cells.sum() > 100 { fail Problem.too_heavy })
  rows.finish().sum()
}

// The outermost part isn't in a list, so no column needs its field.
fn check_tree(input: Input) -> Int {
  var unused: Field<Int>? = none
  check_part(input, edit unused)
}

fn weigh(mass: Int, depth: Size) -> Text {
  source = "\{\"mass\": {mass}, \"parts\": [".repeat(depth) + "]}".repeat(depth)
  value = Value.from_json(source)
  total = validate.run(value, check_tree) catch report { return "{report}" }
  "{total}"
}

fn main() {
  Console.print(weigh(mass: 1, depth: 50))
  Console.print(weigh(mass: 101, depth: 3))
}
```
It prints:

    50
    parts: too_heavy

The `pick` should name the same field and check as the form does. It's used for a row that shares
nothing, such as a null one or one whose tag is bad, and for one that passes though the field it
shared didn't.

A shared field is what the row's form made of it, blank or not, whatever `blank_text` the list has. So
the answers aren't always those of `rows` and `column`. If the form keeps blank text in an optional
field, a rule is given that blank, where a plain `column` would give it none.

## Large or untrusted input
- Limit the size of the input itself. A `max` on a list doesn't limit the work or the failures, since
  every item is still checked, and a report has no limit on its number of failures.
- Deep, bad input makes a large report, since each failure has its whole path. 1 MB of JSON printed
  161 MB.
- In a validator that calls itself, the time doubles with each level if two checks go into the same
  children. Under 1 KB of JSON can then take hours, well inside the default limit on depth. If you
  can't avoid that, lower the limit. It happens when they're checked by:
  - both sides of an `either` or a `both`. Choose between forms with `tagged` instead. On bad input
    the memory doubles too: 18 levels, under 400 bytes, took 192 MB.
  - a row's validator and a `column`. Use [`rows_with_column`](#a-column-in-a-validator-that-calls-itself)
    instead. That still doubles if the row doesn't share the field, or if you add a `column` on it.
    To gather two such fields, share their `zip`.
  - a row that passes by another alternative, though the field that it shared failed, and then the
    `pick` of `rows_with_column`. 22 such levels took 4 seconds.
  - a row's validator and a `key`. Give the key a check that doesn't go into the children.
  - a `tag` or `tagged` and then its form, or two `field` or `optional` calls with the same name.
  - your own code twice, as when it gives one input to two validators, or a rule calls `run`.
- `one_of` tries its choices in turn, so its time grows with their number. If that's too slow, look
  the text up in a Set, and fail with an error of your own.
- The time for suggestions follows the sizes of the record and the form, and not their product. Many
  names are looked up by hashes that aren't cryptographic. A collision costs only time.
- `zip` and `passed.get` may copy a field's value, where `rule` only borrows it. So if each row needs
  a large field further out, give that field straight to `rule`, and zip the row's own.

This validator calls itself and chooses by a tag, so it checks each filter once. It also lowers the
limit on depth from 100 to 8. A record and a list each count as a level, so that allows four filters,
one inside the other.

```stet
import forms/validate { Value }
import json

type Problem = no_args
type Input = validate.Input<Problem>

type Op = has | any_of
type Filter = has(Text) | any_of(List<Filter>)

fn check_filter(input: Input) -> Filter {
  filter = input.tagged("op", field => field.one_of(Op.all))
  match filter.tag {
    :has => check_has(filter.input())
    :any_of => check_any_of(filter.input())
  }
}

fn check_has(input: Input) -> Filter {
  var form = input.record(unknown_fields: :refuse)
  word = form.field("word", Input.text)
  :has(form.finish().get(word))
}

fn check_any_of(input: Input) -> Filter {
  var form = input.record(unknown_fields: :refuse)
  args = form.field("args", field => field.list(check_filter))
  filters = form.finish().get(args)
  if filters.is_empty() { fail Problem.no_args }
  :any_of(filters)
}

fn reply(body: Str) -> Text {
  value = Value.from_json(body, json.Options { max_depth: 8 }) catch error { return "{error}" }
  filter = validate.run(value, check_filter) catch report { return "{report}" }
  "{filter}"
}

fn main() {
  Console.print(reply(`{"op": "any_of", "args": [{"op": "has", "word": "otter"}]}`))
  Console.print(reply(`{"op": "any_of", "args": [{"op": "xor"}]}`))
  Console.print(reply(`{"op": "any_of", "args": [`.repeat(5) + "]}".repeat(5)))
}
```
It prints:

    any_of([has("otter")])
    args[0].op: must be one of has, any_of
    is nested too deeply: the limit is 8 levels

## Limits of the examples
- The laboratory example stops at a row with too few cells or too many, and then vets no row at all.
  It always takes the first line as headings. It doesn't trim ids, so `S-1` with a space after it is a
  different id. It reads an empty cell as null, so an empty id gives `must be text`.
- The sign-up example's address needs only text on each side of an `@`, so it may hold a line break.

## What's proved
`stet prove` shows that what follows holds for every input, within the bounds under
[Where the proofs stop](#where-the-proofs-stop). [proved.stet](proved.stet) lists the laws that span
several calls. A *skip* is the failure "a check couldn't run", and "skips aside" means that only the
other failures count.

### Single values
- `bool`, `int`, `float`, `text`, `parse_int` and `parse_float` accept exactly the values within
  their limits, and return them. What a text spells is left to Stet's own `trim`, `to_int` and
  `to_float`.
- `one_of` accepts exactly the text that a choice prints as, and returns the first such choice.
- Each of those refuses with one failure: the kind that it expected, the limit that was missed, or
  the first 20 choices and the number of the rest.
- Your own error comes out of `run`, or of a rule, as one `:custom` failure that holds it.
  `ensure_all` reports the problem beside each false condition, in order, and passes if there's
  none.

### Values that hold others
- `optional`, `list`, `dictionary`, `tag` and `both` pass exactly when the value has the right kind
  and size and the checks inside them pass, and return what those checks made.
- `either` returns what its first alternative makes. If that one fails, and wasn't just skipped, it
  returns what the second makes.
- Skips aside, a list or a dictionary reports a wrong size, and then every failure of every item,
  once, in order and under the item's index or name. `tag` reports its field's failures under the
  name, and `both` those of one validator and then the other's.
- `tagged` passes and fails just as `tag` does. Its `input()` has the same value, and knows that tag
  too. `optional`, `either` and `both` pass an input's tags on, and a field or an item starts with none.
- If neither alternative passes and one was skipped, so is `either`. Otherwise its `:no_match` holds
  both reports, in order, with a nested `either`'s spread out.
- A report is never empty, and never holds a skip beside another failure, or more than one skip.

### Forms
These hold for a form of any number of fields, optional fields and rules, whose rules may need other
rules or fields further out ([any_form.stet](any_form.stet), [any_order.stet](any_order.stet),
[any_blank.stet](any_blank.stet)).
- It passes exactly when every check does, no rule is skipped and there's no unknown field to
  refuse. Each field then has its own check's value, which is none for an optional one that's left out
  or null.
- If it refuses unknown fields, those are exactly the ones that neither it nor its input's tags asked
  for.
- An unknown field's failure holds a suggestion exactly when [some name fits](#misspelled-fields), and
  it's the one that wins among those ([near.stet](near.stet)). Suggestions play no part in the values,
  in which failures there are, or in their paths or order.
- If it counts blank text as left out, a blank in a field that it asks for gives the same values as
  leaving that field out, or, skips aside, the same failures. What's blank is left to Stet's `trim`.
- Skips aside, it reports each check's failures, once, in the order written and under the field's
  name, and then the unknown fields in the input's order.
- A rule is run if its fields have passed, whatever else failed, and otherwise never.
- Any two orders of its checks give the same values, or the same failures in another order.
- `a.zip(b)` has passed exactly if both have, and holds their values. `passed.get` gives a value
  exactly if that field passed, whichever form it's from.

### Batches
All but the last of these are about one call at a time.
- `rows` checks the size and every row. `row.field` and `row.optional` pass exactly when a form's
  would, with the same value. Which blanks they count as left out is only tested, and so is that a
  row which passed without being a record has no fields.
- `row.field` and `row.optional` note each of their failures, in order, unless one that they found in
  the row has that very path. So a row never passes if such a field failed. Finding the row's
  failures is only tested, and so is that what's noted reaches the report.
- `key` gives one repeat to just those rows whose key an earlier row has, after their earlier repeats.
  It holds the first such row's index. A field that failed or was left out makes no key. A key or a
  column changes no row's value, and removes none of its failures.
- A column has passed exactly if its field did in every row, and holds their values in order. A rule
  is run if what it needs has passed. Otherwise it's never run, and the list doesn't pass.
- `rows_with_column` checks the size, and gathers a field of each row as a column does. That this is
  the field the row shared, and that each row has its validator's answer, is only tested.
- `finish` passes exactly when the size is right, every row passed and repeats nothing, and every rule
  ran and passed. Skips aside, it reports a wrong size, each row's failures and then its repeats, and
  then the rules' failures.
- Keeping the good rows of a list refuses it whole exactly when its size or a rule is at fault.
  Otherwise it accepts just the rows that passed and repeat nothing, and refuses just the others, in
  order. Either way, skips aside, it has the same failures as `finish`, in the same order.
- One law covers a whole call of `keep_good_rows`, with a required `id` as its one key and no rules or
  limits ([any_rows.stet](any_rows.stet)). As many rows come out as went in, and each accepted row
  passed its check, has an id, and has no earlier row's id. A blank that its row says `is required`
  isn't an id.

### Crashes
No call on an input, a form, a list of rows or a field panics, unless the code that you give it does
([any_call.stet](any_call.stet)). That's proved of each call for any inner validators, and of a whole
`run` for one nested validator, a shipment whose rows need a field further out.

### Where the proofs stop
Each call is proved for sample types, which are those that these files and the demos give it, or else
Int. The proofs don't cover a validator that edits what it captures, uses a port or calls itself, or
running out of memory. The laws about a form are about one level. They take each field's validator as
given, and leave out rules on a `zip`, and nested validators that need another field of the same form.

The law on reordering doesn't cover keys and columns. If two of them fail at the very same path, the
one that you wrote first is reported.

The stack is only checked at run time. A validator that calls itself uses some for each level of its
input, and so do `Value.from_json` and printing a nested `:no_match`. So limit the depth of any Value
that you build from untrusted data.

## What's only tested
`stet test --scripts` runs the tests. Beside what's marked as only tested above, they cover these
things, and no proof does.
- Checks can be reordered at several levels at once, inside `both`, and with what the laws about a
  form leave out.
- A rule or a validator is called only once, and a blank field's validator isn't called at all.
- The characters that count as blank are those listed above.
- A skip is reported at the right record or list.
- Large input takes a reasonable time. test/large.stet runs it, test/wide.sh times suggestions, and
  tests/rows/parts.tests counts the checks of nested parts.
- JSON is read and reports are printed as described, and long names don't make a report costly.

The tests in [tests/model](tests/model/agreement.tests) compare generated, nested validators with a
plain model, and run them in reverse and random orders. test/misuse.sh shows that a form or a list of
rows which isn't finished doesn't compile, and test/readme.sh runs the five whole programs on this page.
