type Contact = phone(Int) | mail(Email) | phones(List<Int>)

fn contact(input: Raw) -> Contact {
  input.either(one => Contact.phone(even(one)), other => Contact.mail(email(other)))
}

fn contacts(input: Raw) -> Contact { input.either(contact, many => :phones(many.list(even))) }

test "any alternative will do, and the failures of those before it are forgotten" {
  expect run(:int(2), contacts) == :phone(2)
  expect run(:text("a@b"), contacts) == :mail(Email { user: "a", domain: "b" })
  expect run(parse("[2]"), contacts) == :phones([2])
}

test "the first alternative that passes wins, and the second isn't run" {
  expect run(:int(2), (input: Raw) => input.either(even, _ => panic("was run"))) == 2
}

test "if no alternative passes, the report says what each found wrong" {
  expect complaints("[2, [1, null]]", input => input.list(contacts)) == [
    "[1]: matches no alternative: (must be a whole number) or (must be text) or ([0]: odd; [1]: must be a whole number)",
  ]
}

test "alternatives that failed further in aren't flattened" {
  lines =
    complaints("[1]", input => input.either(many => many.list(contact), _ => fail Problem.odd))
  expect lines
    == ["matches no alternative: ([0]: matches no alternative: (odd) or (must be text)) or (odd)"]
}

type Channel = phone | mail

fn tagged_contact(input: Raw) -> Contact {
  channel = input.tag("by", field => field.one_of(Channel.all))
  var form = input.record()
  to = form.field("to", field => match channel {
    :phone => Contact.phone(even(field))
    :mail => Contact.mail(email(field))
  })

  form.finish().get(to)
}

test "a tag chooses the alternative, and only that one's failures are reported" {
  expect run(parse(`{"by": "phone", "to": 2}`), tagged_contact) == :phone(2)
  expect complaints(`{"by": "mail", "to": 2}`, tagged_contact) == ["to: must be text"]
  expect complaints(`{"by": "fax", "to": 1}`, tagged_contact) == ["by: must be one of phone, mail"]
  expect complaints(`{"to": 1}`, tagged_contact) == ["by: is required"]
}
