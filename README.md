# validate
Composable checks that turn raw input into your own types. You get either a fully checked value, or
every independent failure with its path.

Add the package to your project with `stet add DIR forms/validate`, where DIR is this folder.

```stet
import forms/validate { Value }

type Problem = no_at_sign | ends_before_start  // Your own errors.
type Input = validate.Input<Problem>

data Booking { email: Text, nights: Int, guests: List<Text> }

fn check_email(input: Input) -> Text {
  address = input.text(max: 254)
  if not address.has('@') { fail Problem.no_at_sign }
  address
}

fn count_nights(start: Int, end: Int) -> Int {
  if end < start { fail Problem.ends_before_start }
  end - start
}

fn check_booking(input: Input) -> Booking {
  var form = input.record()
  email = form.field("email", check_email)
  start = form.field("start", day => day.int(1, 366))
  end = form.field("end", day => day.int(1, 366))
  nights = form.rule(start, end, count_nights, at: "end")
  guests = form.optional("guests", names => names.list(name => name.text(min: 1)))

  passed = form.finish()  // This fails with everything that was wrong.
  Booking {
    email: passed.get(email),
    nights: passed.get(nights),
    guests: passed.get(guests) else [],
  }
}

fn main() {
  value = Value.from_json(`{"email": "ann", "start": 9, "end": 2, "guests": ["Bo", 7]}`)
  booking = validate.run(value, check_booking) catch report {
    Console.print("{report}")
    return
  }

  Console.print("{booking.nights} nights")
}
```
It prints:

    email: no_at_sign
    end: ends_before_start
    guests[1]: must be text

[demo/sign_up](demo/sign_up/main.stet) checks a web service's forms, with messages and constructors
of its own. [demo/samples](demo/samples/main.stet) vets a CSV file of laboratory samples.

## Validators
The input is a `Value`: `:null`, `:bool`, `:int`, `:float`, `:text`, `:list` or `:record`. Build one
yourself, or with `Value.from_json`, which takes `json.Options` and by default allows 100 levels.

A validator is a function or a closure from `Input<E>` to any type. E is your error type, a variant
or a record. A validator refuses its input by failing with an E, or by letting a call below fail.
Lines that follow one another stop at the first failure, which suits a check that depends on the one
before. For independent checks, use a form, `both` or `ensure_all`. A validator may use ports, but
has to handle their failures itself.

| On an `Input` | Accepts |
|-|-|
| `bool()`, `int(min, max)`, `float(min, max)` | That scalar. `float` takes an int too, and never NaN or infinity |
| `text(min, max)` | Text, whose length is counted in Unicode code points |
| `parse_int(min, max)`, `parse_float(min, max)` | A number, or one written as text, as in an HTML form or a CSV cell |
| `one_of(choices)` | Text that names one of the choices, such as `["mg", "g"]` or `Plan.all` |
| `optional(v)` | Null as none, or what `v` accepts |
| `list(v, min, max)` | A list of what `v` accepts |
| `dictionary(v, min, max)` | A record with any names, as a Map |
| `either(a, b)` | What `a` accepts, or if `a` refuses it, what `b` does. Nest it for more |
| `tag(name, v)` | A record whose field `name` says what form it takes. `match` on the result |
| `both(a, b)` | What both validators accept, as a pair |
| `ensure_all([(condition, problem), …])` | Anything, if every condition is true |
| `record()` | A record, and starts a form. `record(unknown_fields: :refuse)` also reports each field that this form doesn't ask for, even a tag |

Limits are inclusive, and you can leave any out. For a check of your own, `input.value` is the raw
Value.

| On a form | Does |
|-|-|
| `field(name, v)` | Checks a field that has to be there |
| `optional(name, v)` | Checks a field that may be left out or null |
| `rule(a, b, test, at: name)` | Runs `test` on two fields if both passed, and skips it otherwise. What it returns is a new field. For more fields, pass `a.zip(b)`. Without `at`, it reports at the record |
| `finish()` | Fails with all that the form found, or returns a `Passed<E>`, whose `get` gives each field's value |

A validator that could return or fail between `record()` and `finish()` doesn't compile, so failures
can't be lost that way.

### Fields further out
A rule may need a field of any record around it:

```stet
fn check_batch(input: Input) -> List<F64> {
  var form = input.record()
  unit = form.field("unit", field => field.one_of(["mg", "g"]))
  rows = form.field("rows", field => field.list(item => {
    var row = item.record()
    mass = row.field("mass", cell => cell.float(min: 0))
    grams = row.rule(unit, mass, (name, size) => if name == "mg" { size / 1000 } else { size })
    row.finish().get(grams)
  }))

  form.finish().get(rows)
}
```
If that field didn't pass, the rule is skipped, and the field's failure is reported once. Every other
check still runs. The rule's record hasn't passed, and nor has anything that contains it, so a rule
that needs one of those is skipped too. So is an `either` that comes to an alternative which lacks
only a skipped rule. Asking `passed.get` for an outer field that didn't pass skips the record too.

If the field lies outside the value that's being validated, and there's nothing else to report, you
get one `:skipped` failure, "a check couldn't run", at the record that holds the rule. A validator
that catches an inner one's report sees a skip in the same form, and should fail with it again.

## Failures
`run` fails with an `Invalid<E>`, whose `failures` is never empty. Each has a `path` of `:field(name)`
and `:index(n)` steps, counted from 0, and a `reason`. That's `:custom(e)` for your own error, or a
stock case such as `:missing` or `:too_long(max)`, all listed in [report.stet](report.stet). Print the
report for a line on each, or use `path_text()` and match on the reason to word them yourself.

A form's failures come in the order that you wrote its fields and rules, and then any unknown fields.
A list's or a dictionary's start with a wrong size, and then follow the input. If no alternative
passes, that's one `:no_match` failure. It holds a report for each, with paths that go on from its own.

## What's proved
- `bool`, `int`, `float` and `text` accept exactly the values within their limits, and return them.
  `parse_int` and `parse_float` return nothing outside their limits.
- `optional`, `list`, `dictionary`, `either`, `tag`, `both` and `ensure_all` pass exactly when the
  value has the right kind and size and the checks inside them pass. For `either`, that's the first,
  or the second if the first wasn't skipped. If neither passes and one was skipped, so is `either`.
- Skips aside, a list reports every failure of every item, once, in order and under the item's index,
  and `both` reports the failures of one validator and then the other's.
- A form adds each field's failures after those it has, under the field's name. If it has any, or a
  rule was skipped, `finish` fails. It reports all the failures that aren't skips, in order.
- A rule is called once if its fields have passed, whatever else failed, and otherwise never.
- A report never holds a skip beside another failure, or more than one skip.
- `passed.get` doesn't panic, whichever form its field is from, and gives a value exactly if that
  field passed.
- For a form of three fields and a rule (proved.stet), a value comes back only if all four passed,
  and two different orders of them give the same value, or the same failures in another order.

The proofs are checked for the types and validators in the demos and proved.stet, or for Ints where
those don't use a call. They don't cover a validator that edits what it captures, uses a port or
calls itself.

**Only tested:** reordering in any other form, a dictionary's values and failures, the report on
unknown fields, what `:no_match` holds, which record a skip is reported at, which reason a check
gives, `one_of`, parsing numbers and JSON, and printing. So is that a whole nested validator never
panics. tests/model.tests compares generated, nested validators with a plain model, including ones
that need fields further out.

**Checked at run time:** a validator that calls itself uses stack for each level of its input, so
limit the depth of any Value that you build from untrusted data.
