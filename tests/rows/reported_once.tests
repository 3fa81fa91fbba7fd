// What a key finds is reported once, and no other failure of its row hides it.
import ../helpers { Input, complaints }
import ./samples { by_id, check_materials, check_numbers, check_sample }

test "a failure that only a key finds is reported once, and before the row's repeats" {
  lines = complaints(`[{"id": 1, "mass": 1}, {"id": 1, "mass": -1}, 3]`, input => {
    var rows = by_id(input, check_sample)
    for _ in 0..2 { rows.key(row => row.field("code", Input.int)) }
    rows.finish()
  })

  expect lines == [
    "[0].code: is required",
    "[1].mass: must be at least 0",
    "[1].code: is required",
    "[1].id: repeats [0]",
    "[2]: must be a record",
  ]
}

test "it's also reported once if one key names the field twice" {
  lines = complaints(`[{"id": 1, "mass": 1}]`, input => {
    var rows = input.rows(check_sample)
    rows.key(row => row.field("code", Input.int).zip(row.field("code", Input.int)))
    rows.finish()
  })

  expect lines == ["[0].code: is required"]
}

// The row checks only the site's depth, and there's a key on each of these other fields of it.
fn site_complaints(source: Str, keys: [Str]) -> List<Text> {
  complaints(source, input => {
    var rows = input.rows(row => row.tag("site", site => site.tag("depth", Input.int)))
    for name in keys {
      rows.key(row => row.field("site", site => site.tag(name, Input.int)))
    }

    rows.finish()
  })
}

test "a failure inside a field doesn't hide another that a key finds there" {
  source = `[{"site": {"depth": "x", "id": "x", "code": "x"}}]`
  keys = each(["id", "code"], ["code", "id"])
  expect site_complaints(source, keys)
    == ["depth", keys[0], keys[1]].map(name => "[0].site.{name}: must be a whole number")
}

test "a failure at the same path is reported once" {
  expect site_complaints(`[{"site": 5}, {}]`, ["id", "code"])
    == ["[0].site: must be a record", "[1].site: is required"]
}

test "a bad key isn't reported again beside the alternatives that found it" {
  bad_id = "id: must be a whole number"
  expect complaints(`[{"id": "x", "material": "soil"}]`, check_materials)
    == ["[0]: matches no alternative: ({bad_id}) or ({bad_id}; material: must be one of water)"]
}

fn complaints_of_either(first: [Str], second: [Str]) -> List<Text> {
  complaints(
    `[{"id": "x", "grams": "x"}]`,
    input => by_id(input, row => {
      row.either(same => check_numbers(same, first), same => check_numbers(same, second))
    }).finish(),
  )
}

test "matching no alternative hides only what one of them found" {
  bad_id = "id: must be a whole number"
  bad_grams = "grams: must be a whole number"
  expect complaints_of_either(["grams"], ["ml"])
    == ["[0]: matches no alternative: ({bad_grams}) or (ml: is required)", "[0].{bad_id}"]
  expect complaints_of_either(["grams", "id"], ["ml"])
    == ["[0]: matches no alternative: ({bad_grams}; {bad_id}) or (ml: is required)"]
  expect complaints_of_either(["grams"], ["ml", "id"])
    == ["[0]: matches no alternative: ({bad_grams}) or (ml: is required; {bad_id})"]
}
