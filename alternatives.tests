import ./tests/helpers { Problem, complaints }

type Contact = phone(Int) | mail(Email) | phones(List<Int>)

fn contact(input: Raw) -> Contact {
  input.either(one => Contact.phone(even(one)), other => Contact.mail(email(other)))
}

fn contacts(input: Raw) -> Contact { input.either(contact, many => :phones(many.list(even))) }

test "any alternative will do, and the failures of those before it are forgotten" {
  expect run(:int(2), contacts) == :phone(2)
  expect run(:text("a@b"), contacts) == :mail(Email { user: "a", domain: "b" })
  expect run(parse("[2]"), contacts) == :phones([2])
}

test "the first alternative that passes wins, and the second isn't run" {
  expect run(:int(2), (input: Raw) => input.either(even, _ => panic("was run"))) == 2
}

test "if no alternative passes, the report says what each found wrong" {
  expect complaints("[2, [1, null]]", input => input.list(contacts)) == [
    "[1]: matches no alternative: (must be a whole number) or (must be text) or ([0]: odd; [1]: must be a whole number)",
  ]
}

test "alternatives that failed further in aren't flattened" {
  lines =
    complaints("[1]", input => input.either(many => many.list(contact), _ => fail Problem.odd))
  expect lines
    == ["matches no alternative: ([0]: matches no alternative: (odd) or (must be text)) or (odd)"]
}

type Channel = phone | mail

fn tagged_contact(input: Raw) -> Contact {
  channel = input.tag("by", field => field.one_of(Channel.all))
  var form = input.record()
  to = form.field("to", field => match channel {
    :phone => Contact.phone(even(field))
    :mail => Contact.mail(email(field))
  })

  form.finish().get(to)
}

test "a tag chooses the alternative, and only that one's failures are reported" {
  expect run(parse(`{"by": "phone", "to": 2}`), tagged_contact) == :phone(2)
  expect complaints(`{"by": "mail", "to": 2}`, tagged_contact) == ["to: must be text"]
  expect complaints(`{"by": "fax", "to": 1}`, tagged_contact) == ["by: must be one of phone, mail"]
  expect complaints(`{"to": 1}`, tagged_contact) == ["by: is required"]
}

data Payment { kind: Text, amount: Int, payer: Text? }

fn payer(input: Raw) -> Text {
  var form = input.record(unknown_fields: :refuse)
  name = form.field("name", Input.text)
  form.finish().get(name)
}

fn payment_form(input: Raw, kind: Str) -> Payment {
  var form = input.record(unknown_fields: :refuse)
  amount = form.field("amount", field => field.int(min: 1))
  payer = form.optional("payer", payer)
  passed = form.finish()
  Payment { kind, amount: passed.get(amount), payer: passed.get(payer) }
}

fn payment(input: Raw) -> Payment {
  tagged = input.tagged("kind", field => field.one_of(["card", "cash"]))
  payment_form(tagged.input(), tagged.tag)
}

test "the form that a tag chooses knows the tag's field" {
  expect run(parse(`{"kind": "card", "amount": 5}`), payment)
    == Payment { kind: "card", amount: 5, payer: none }
  expect complaints(`{"kind": "gift", "tip": 1}`, payment) == ["kind: must be one of card, cash"]
}

test "other fields are still unknown, and so is the tag's name in a record inside" {
  source = `{"tip": 1, "kind": "cash", "amount": 0, "payer": {"name": "Bo", "kind": "card"}}`
  expect complaints(source, payment)
    == ["amount: must be at least 1", "payer.kind: isn't a known field", "tip: isn't a known field"]
}

fn amount_only(input: Raw) -> Int {
  var form = input.record(unknown_fields: :refuse)
  amount = form.field("amount", Input.int)
  form.finish().get(amount)
}

test "the other side of both doesn't know a tag that it didn't check" {
  source = `{"kind": "card", "amount": 5}`
  unknown: List<Text> = ["kind: isn't a known field"]
  expect complaints(source, input => input.both(payment, amount_only)) == unknown
  expect complaints(source, input => input.both(amount_only, payment)) == unknown
}

test "nor does another alternative" {
  lines = complaints(`{"kind": "card", "amount": 0}`, input => {
    input.either(same => payment(same).amount, amount_only)
  })

  expect lines
    == ["matches no alternative: (amount: must be at least 1) or (kind: isn't a known field)"]
}

test "a tag is known to every form that it leads to on the same record" {
  expect complaints(`{"kind": "card", "version": 2, "amount": 5}`, input => {
    once = input.tagged("kind", Input.text)
    twice = once.input().tagged("version", Input.int)
    twice.input().both(same => same.either(even, amount_only), same => same.optional(amount_only))
  }).is_empty()
}

fn unit_of(input: Raw) -> Str {
  var form = input.record(unknown_fields: :refuse)
  unit = form.field("unit", field => field.one_of(["mg", "g"]))
  form.finish().get(unit)
}

fn tagged_unit(input: Raw) -> Str {
  tagged = input.tagged("kind", field => field.one_of(["mass"]))
  unit_of(tagged.input())
}

test "the form that a tag chooses may return a borrow" {
  expect run(parse(`{"kind": "mass", "unit": "g"}`), tagged_unit) == "g"
}

// Returns how many filters there are.
fn filter(input: Raw) -> Int {
  tagged = input.tagged("op", field => field.one_of(["and", "or"]))
  var form = tagged.input().record(unknown_fields: :refuse)
  args = form.field("args", field => field.list(filter))
  1 + form.finish().get(args).sum()
}

fn nested_filters(innermost_op: Str) -> Text {
  `{"op": "and", "args": [`.repeat(44)
    + "\{\"op\": \"{innermost_op}\", \"args\": []}"
    + "]}".repeat(44)
}

// If the work doubled with each level, this would never end.
test "a validator that chooses by a tag can call itself 45 levels deep" {
  expect run(parse(nested_filters("or")), filter) == 45
  expect complaints(nested_filters("xor"), filter)
    == ["{"args[0].".repeat(44)}op: must be one of and, or"]
}
