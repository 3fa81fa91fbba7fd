import ./tests/helpers { Problem, complaints }

data Person { email: Email, shoes: Int, spare: Int? }

fn person(input: Raw, unknown_fields: UnknownFields = :ignore) -> Person {
  var form = input.record(unknown_fields)
  email = form.field("email", email)
  shoes = form.field("shoes", even)
  spare = form.optional("spare", even)
  passed = form.finish()
  Person { email: passed.get(email), shoes: passed.get(shoes), spare: passed.get(spare) }
}

test "a record is assembled from its fields" {
  ann = run(parse(`{"spare": 4, "shoes": 2, "email": "a@b"}`), (input: Raw) => person(input))
  expect ann == Person { email: Email { user: "a", domain: "b" }, shoes: 2, spare: 4 }
}

test "every bad field is reported, in the validator's order and not the input's" {
  expect complaints(`{"spare": 1, "email": "a"}`, person)
    == ["email: no_at_sign", "shoes: is required", "spare: odd"]
}

test "an optional field may be left out or null" {
  source = each(`{"email": "a@b", "shoes": 2}`, `{"email": "a@b", "shoes": 2, "spare": null}`)
  expect run(parse(source), (input: Raw) => person(input, :refuse)).spare is none
}

test "a required field that's null goes to its validator" {
  expect complaints(`{"email": "a@b", "shoes": null}`, person) == ["shoes: must be a whole number"]
}

test "what isn't a record is one failure, and not one for each field" {
  expect complaints(each("null", "[]", "1"), person) == ["must be a record"]
}

test "a field that's checked but never used still fails the form" {
  lines = complaints(`{"terms": 1}`, input => {
    var form = input.record()
    _ = form.field("terms", Input.bool)
    _ = form.finish()
  })

  expect lines == ["terms: must be true or false"]
}

test "unknown fields are ignored, or else reported last in the input's order" {
  source = `{"z": 1, "email": "a@b", "shoes": 1, "a": null}`
  expect complaints(source, person) == ["shoes: odd"]
  expect complaints(source, input => person(input, :refuse))
    == ["shoes: odd", "z: isn't a known field", "a: isn't a known field"]
}

data Tree { size: Int, children: List<Tree> }

fn tree(input: Raw) -> Tree {
  var form = input.record()
  size = form.field("size", even)
  children = form.optional("children", field => field.list(tree))
  passed = form.finish()
  Tree { size: passed.get(size), children: passed.get(children) else [] }
}

test "a validator may call itself, and paths lead all the way down" {
  source = `{"size": 1, "children": [{"size": 2}, {"children": [{"size": 3}]}]}`
  expect complaints(source, tree)
    == ["size: odd", "children[1].size: is required", "children[1].children[0].size: odd"]
}

test "a skip that a validator makes itself can't crash its form" {
  distance = each(Int.min_value(), Int.max_value())
  lines = complaints(`{"a": 1}`, input => {
    var form = input.record()
    a = form.field<Int>("a", _ => fail Invalid<Problem>.new(:skipped(distance)))
    form.rule(a, a, (_, _) => panic("was run"))
    _ = form.finish()
  })

  expect lines.size == 1 and lines[0].ends_with("a check couldn't run")
}
