// Keeping the good rows of a list, and refusing the others.
import validate { Field }
import ../helpers { Input, outside_field }
import ./samples { Rows, by_id, check_mass, check_numbers, check_sample, check_total }
import ./samples { faults_of_seven, kept, mass_of, seven_samples }

fn samples(input: Input) -> Rows { by_id(input, check_sample) }

test "the good rows are kept, and the others have the failures that the ordinary way gives" {
  faults = faults_of_seven
  expect kept(seven_samples, samples) == :rows(
    [(1, 8), (6, 9)],
    [
      (0, [faults[0]]),
      (2, [faults[1], faults[2]]),
      (3, [faults[3]]),
      (4, [faults[4]]),
      (5, [faults[5]]),
    ],
  )
}

test "a list is refused whole if it isn't one, or has the wrong size" {
  expect kept("[]", samples) == :rows([], [])
  expect kept(`{}`, samples) == :whole(["must be a list"])

  source = `[{"id": 1, "mass": 1}, {"id": 2, "mass": 1}, {"id": 1, "mass": 1}]`
  expect kept(source, input => by_id(input, check_sample, max: 2))
    == :whole(["must have at most 2 items", "[2].id: repeats [0]"])
  expect kept("[]", input => input.rows(check_sample, min: 1))
    == :whole(["must have at least 1 item"])
}

fn light_samples(input: Input) -> Rows {
  var rows = samples(input)
  masses = rows.column(mass_of)
  rows.rule(masses, cells => check_total(cells, 5))
  rows
}

test "it's refused whole if a rule across rows failed or was skipped" {
  bad_ph = "[0].ph: must be at most 14"
  expect kept(`[{"id": 1, "mass": 2, "ph": 15}, {"id": 2, "mass": 3}]`, light_samples)
    == :rows([(1, 2)], [(0, [bad_ph])])
  expect kept(`[{"id": 1, "mass": 2, "ph": 15}, {"id": 2, "mass": 4}]`, light_samples)
    == :whole([bad_ph, "too_heavy"])
  expect kept(`[{"id": 1, "mass": 2}, {"id": 2, "mass": "x"}]`, light_samples)
    == :whole(["[1].mass: must be a whole number"])
}

test "the rows that are kept may break a rule that all of the rows met" {
  source = `[{"id": 1, "mass": 90}, {"id": 1, "mass": -90}, {"id": 2, "mass": 90}]`
  expect kept(source, input => {
    var rows = by_id(input, row => check_numbers(row, ["id", "mass"]))
    masses = rows.column(row => row.field("mass", Input.int))
    rows.rule(masses, cells => check_total(cells, 100))
    rows
  }) == :rows([(0, 0), (2, 0)], [(1, ["[1].id: repeats [0]"])])
}

fn check_scaled(input: Input, scale: Field<Int>) -> Int {
  var form = input.record()
  _ = form.field("id", Input.parse_int)
  mass = form.field("mass", check_mass)
  scaled = form.rule(mass, scale, (a, b) => a * b)
  form.finish().get(scaled)
}

test "a row says that a check couldn't run only if nothing else is wrong with it" {
  scale = outside_field(:failed, 1)
  source = `[{"id": 1, "mass": 1}, {"id": 2, "mass": -1}, {"id": 1, "mass": 1}]`
  expect kept(source, input => by_id(input, row => check_scaled(row, scale))) == :rows(
    [],
    [
      (0, ["[0]: a check couldn't run"]),
      (1, ["[1].mass: must be at least 0"]),
      (2, ["[2].id: repeats [0]"]),
    ],
  )
}
