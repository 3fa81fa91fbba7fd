// Rules across the rows of a list, such as a limit on a total.
import validate { Invalid }
import ../helpers { Input, Problem, complaints, outside_field }
import ./samples { by_id, check_sample, check_total, mass_of }

fn check_batch(input: Input) -> List<Int> {
  var form = input.record()
  limit = form.field("limit", Input.int)
  ids = form.field("rows", field => {
    var rows = by_id(field, check_sample)
    masses = rows.column(mass_of)
    rows.rule_with(masses, limit, check_total)
    rows.finish()
  })

  form.finish().get(ids)
}

test "a rule across rows runs whatever else failed or repeated" {
  source = `{"limit": 5, "rows": [{"id": 1, "mass": 4, "ph": 15}, {"id": 1, "mass": 4}]}`
  expect complaints(source, check_batch)
    == ["rows[0].ph: must be at most 14", "rows[1].id: repeats [0]", "rows: too_heavy"]
  expect complaints(`{"limit": 5, "rows": [{"id": 1, "mass": 5}]}`, check_batch).is_empty()
}

test "it's skipped if a row isn't a record, or the field further out failed" {
  expect complaints(`{"limit": 5, "rows": [{"id": 1, "mass": 9}, 3]}`, check_batch)
    == ["rows[1]: must be a record"]
  expect complaints(`{"limit": "x", "rows": [{"id": 1, "mass": 9}]}`, check_batch)
    == ["limit: must be a whole number"]
}

test "it runs on no rows" {
  expect complaints(`{"limit": -1, "rows": []}`, check_batch) == ["rows: too_heavy"]
}

test "rules are given their columns in row order, and report in the order written" {
  var given = List<List<Int?>>()
  lines = complaints(`[{"id": 2, "mass": 1, "ph": 7}, {"id": 1, "mass": "x"}]`, input => {
    var rows = input.rows(check_sample)
    acidities = rows.column(row => row.optional("ph", Input.int))
    rows.rule(acidities, cells => given.push(cells))
    rows.rule(acidities, _ => fail Invalid<Problem>.new(:missing))
    rows.rule(acidities, _ => fail Problem.too_heavy)
    rows.finish()
  })

  expect given == [[7, none]]
  expect lines == ["[1].mass: must be a whole number", "is required", "too_heavy"]
}

test "a list whose rule was skipped hasn't passed, even if every row has" {
  limit = outside_field(:failed, 1)
  lines = complaints(`[{"id": 1, "mass": 1}]`, input => {
    var rows = input.rows(check_sample)
    masses = rows.column(mass_of)
    rows.rule_with(masses, limit, (_, _) => panic("was run"))
    rows.finish()
  })

  expect lines == ["a check couldn't run"]
}
