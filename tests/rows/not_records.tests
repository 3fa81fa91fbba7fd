// Rows that pass without being records, as null ones may.
import ../helpers { Input, complaints }
import ./samples { Rows, by_id, check_sample, check_total, kept, limit_optional_masses, mass_of }

fn sample_or_null(input: Input) -> Int { input.optional(check_sample) else 0 }

test "a null row lacks a key's field, and has no key if that's optional" {
  expect complaints("[null, null]", input => by_id(input, sample_or_null).finish())
    == ["[0].id: is required", "[1].id: is required"]

  lines = complaints("[null, null]", input => {
    var rows = input.rows(sample_or_null)
    rows.key(row => row.optional("id", Input.parse_int))
    rows.finish()
  })

  expect lines.is_empty()
}

fn nullable_with_required_mass(input: Input) -> Rows {
  var rows = input.rows(sample_or_null)
  masses = rows.column(mass_of)
  rows.rule(masses, cells => check_total(cells, 100))
  rows
}

test "a null row is named if a column requires a field of it" {
  expect kept(`[{"id": 1, "mass": 1}, null]`, nullable_with_required_mass)
    == :whole(["[1].mass: is required"])
  expect kept(`[{"id": 1, "mass": 1}, 5]`, nullable_with_required_mass)
    == :whole(["[1]: must be a record"])
}

fn nullable_with_optional_mass(input: Input) -> Rows {
  var rows = input.rows(sample_or_null)
  limit_optional_masses(edit rows)
  rows
}

test "a null row has none in an optional column" {
  expect kept(`[{"id": 1, "mass": 1}, null]`, nullable_with_optional_mass)
    == :rows([(0, 1), (1, 0)], [])
  expect kept(`[{"id": 1, "mass": 60}, null, {"id": 2, "mass": 60}]`, nullable_with_optional_mass)
    == :whole(["too_heavy"])
}

test "a row that's a list lacks a key's field" {
  lines = complaints(`[["S-1", 1], ["S-1", 2]]`, input => {
    by_id(input, row => row.list(_ => 0).size).finish()
  })

  expect lines == ["[0].id: is required", "[1].id: is required"]
}
