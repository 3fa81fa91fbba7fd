// The name that's suggested for an unknown field.
import validate { BlankText, UnknownFields, Value }
import ./helpers { Input, complaints }

// Returns the sample's pH.
fn sample(
  input: Input,
  unknown_fields: UnknownFields = :refuse,
  blank_text: BlankText = :keep,
) -> F64? {
  var form = input.record(unknown_fields, blank_text)
  _ = form.field("id", Input.int)
  _ = form.field("tare_grams", Input.float)
  ph = form.optional("ph", Input.float)
  form.finish().get(ph)
}

fn only_optional(input: Input, names: [Str], blank_text: BlankText = :keep) {
  var form = input.record(:refuse, blank_text)
  for name in names { _ = form.optional(name, Input.int) }
  _ = form.finish()
}

test "a required or an optional field is suggested" {
  expect complaints(`{"id": 1, "tare_gram": 2, "pH": 7}`, sample) == [
    "tare_grams: is required",
    `tare_gram: isn't a known field (did you mean "tare_grams"?)`,
    `pH: isn't a known field (did you mean "ph"?)`,
  ]
}

// Returns what's suggested for the one field that a sample has beside its id.
fn suggestion_for(name: Str) -> Text? {
  value = Value.record(Map.of_pairs([("id", Value.int(1)), (copy name, Value.int(2))]))
  _ = validate.run(value, (input: Input) => sample(input)) catch report {
    [first, second] = report.failures else panic("there should be two failures")
    expect "{first}" == "tare_grams: is required"
    expect second.path is [:field(unknown)] and unknown == name
    :unknown_field(suggestion) = second.reason else panic("the field should be unknown")
    return suggestion
  }

  panic("it passed")
}

test "the failure holds a name that's at most one edit away" {
  name = each("TARE_GRAMS", "tare_gramss", "Tare_grans", "tare_grmas")
  expect suggestion_for(name) == "tare_grams"
}

test "nothing further away is suggested" {
  for name in ["tare_gra", "atre_grmas", "colour"] { expect suggestion_for(name) is none }
  expect suggestion_for("t".repeat(1_000_000)) is none
}

test "a field that the record has isn't suggested, even if it's null or refused" {
  line = "pH: isn't a known field"
  expect complaints(`{"id": 1, "tare_grams": 2, "ph": 7, "pH": 7}`, sample) == [line]
  expect complaints(`{"id": 1, "tare_grams": 2, "ph": null, "pH": 7}`, sample) == [line]
  expect complaints(`{"id": 1, "tare_grams": 2, "ph": "x", "pH": 7}`, sample)
    == ["ph: must be a number", line]
}

test "several fields may get the same suggestion" {
  expect complaints(`{"id": 1, "tare_grams": 2, "pH": 7, "hp": 7}`, sample) == [
    `pH: isn't a known field (did you mean "ph"?)`,
    `hp: isn't a known field (did you mean "ph"?)`,
  ]
}

test "a form that ignores unknown fields doesn't take one for a near name" {
  value = Value.from_json(`{"id": 1, "tare_grams": 2, "pH": 7}`)
  expect validate.run(value, (input: Input) => sample(input, :ignore)) is none
}

test "a character is a code point" {
  expect complaints(`{"große": 1, "grosse": 1}`, input => only_optional(input, ["größe"]))
    == [`["große"]: isn't a known field (did you mean "größe"?)`, "grosse: isn't a known field"]
}

test "a form suggests only its own fields" {
  lines = complaints(`{"site": {"notes": 1, "City": 1}, "cty": 1}`, input => {
    var form = input.record(:refuse)
    _ = form.optional("note", Input.text)
    _ = form.field("site", site => only_optional(site, ["city"]))
    _ = form.finish()
  })

  expect lines == [
    "site.notes: isn't a known field",
    `site.City: isn't a known field (did you mean "city"?)`,
    "cty: isn't a known field",
  ]
}

test "a name is printed as the form spells it, and can't end its quotes or its line" {
  expect complaints(`{"ph": 1, "ab": 1, "c": 1}`, input => only_optional(input, [
    "pH", "a\"b", "c\n",
  ]))
    == [
      `ph: isn't a known field (did you mean "pH"?)`,
      `ab: isn't a known field (did you mean "a\"b"?)`,
      `c: isn't a known field (did you mean "c\n"?)`,
    ]
}

test "a blank field is suggested only if it counts as left out" {
  blank = `{"id": 1, "tare_grams": " ", "ph": "", "tare_gram": 2, "pH": 7}`
  expect complaints(blank, input => sample(input, blank_text: :leave_out))
    == complaints(`{"id": 1, "tare_gram": 2, "pH": 7}`, sample)
  expect complaints(blank, sample) == [
    "tare_grams: must be a number",
    "ph: must be a number",
    "tare_gram: isn't a known field",
    "pH: isn't a known field",
  ]
}

fn after_blank_tag(names: [Str]) -> List<Text> {
  complaints(`{"kind": "", "Kind": 1}`, input => {
    tagged = input.tagged("kind", Input.text)
    only_optional(tagged.input(), names, :leave_out)
  })
}

test "a blank tag is suggested only if the form asks for it too" {
  expect after_blank_tag([]) == ["Kind: isn't a known field"]
  expect after_blank_tag(["kind"]) == [`Kind: isn't a known field (did you mean "kind"?)`]
}
