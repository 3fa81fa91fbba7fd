// Forms that count blank text as left out.
import validate { BlankText, Value }
import ./helpers { Input, Problem, complaints }

data SignUp { name: Text, age: Int?, scores: List<Int>? }

fn sign_up(input: Input, blank_text: BlankText = :leave_out, needs_age: Bool = false) -> SignUp {
  var form = input.record(:refuse, blank_text)
  name = form.field("name", Input.text)
  age = form.optional("age", Input.parse_int)
  scores = form.optional("scores", field => field.list(Input.parse_int))
  if needs_age {
    form.rule(name, age, at: "age", (_, years) => if years is none { fail Problem.age_needed })
  }

  passed = form.finish()
  SignUp { name: passed.get(name), age: passed.get(age), scores: passed.get(scores) }
}

fn signed_up(source: Str) -> SignUp {
  validate.run(Value.from_json(source), (input: Input) => sign_up(input))
}

test "a blank optional field passes as none, and other text isn't trimmed" {
  expect signed_up(`{"name": " Ann ", "age": "", "scores": " "}`)
    == SignUp { name: " Ann ", age: none, scores: none }
}

test "a form that doesn't ask gives blank text to its validators" {
  expect complaints(`{"name": " Ann ", "age": "", "scores": " "}`, input => sign_up(input, :keep))
    == ["age: must be a whole number", "scores: must be a list"]
}

test "a blank required field is missing, but not a blank item or a blank unknown field" {
  expect complaints(`{"name": " \t", "age": "x", "scores": [""], "note": ""}`, sign_up) == [
    "name: is required",
    "age: must be a whole number",
    "scores[0]: must be a whole number",
    "note: isn't a known field",
  ]
}

test "null isn't blank, and nor is a no-break space" {
  expect complaints(`{"name": null}`, sign_up) == ["name: must be text"]
  expect signed_up(`{"name": "\u00a0", "age": null}`)
    == SignUp { name: "\u{a0}", age: none, scores: none }
}

test "a character is blank exactly if parse_int ignores it" {
  for code in 0..=0x3000 {
    escape = "\\u{code.hex(4)}"
    is_ignored = complaints("\"{escape}+7{escape}\"", Input.parse_int).is_empty()
    expect complaints("\{\"name\": \"{escape}\"}", sign_up).is_empty() == not is_ignored
  }
}

test "a rule runs on a blank optional field, and is skipped for a blank required one" {
  expect complaints(`{"name": "Ann", "age": " "}`, input => sign_up(input, needs_age: true))
    == ["age: age_needed"]
  expect complaints(`{"name": "", "age": ""}`, input => sign_up(input, needs_age: true))
    == ["name: is required"]
}

test "a blank field's validator isn't called" {
  lines = complaints(`{"a": "", "b": " "}`, input => {
    var form = input.record(blank_text: :leave_out)
    _ = form.field<Int>("a", _ => panic("was run"))
    _ = form.optional<Int>("b", _ => panic("was run"))
    _ = form.finish()
  })

  expect lines == ["a: is required"]
}

test "a record inside the form keeps its blanks, since it didn't ask" {
  lines = complaints(`{"child": {"age": ""}}`, input => {
    var form = input.record(blank_text: :leave_out)
    _ = form.field("child", field => {
      var child = field.record()
      _ = child.optional("age", Input.parse_int)
      _ = child.finish()
    })

    _ = form.finish()
  })

  expect lines == ["child.age: must be a whole number"]
}
