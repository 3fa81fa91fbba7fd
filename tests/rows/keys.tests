// Keys, which no two rows of a list may share.
import validate { Value }
import ../helpers { Input, complaints }
import ./samples { by_id, check_materials, check_sample, faults_of_seven, id_of, kept, mass_of }
import ./samples { seven_samples }

fn check_samples(input: Input) -> List<Int> { by_id(input, check_sample).finish() }

test "keys are compared as checked values, even in rows that failed" {
  expect complaints(seven_samples, check_samples) == faults_of_seven
}

test "rows with different keys give their values in order" {
  samples = Value.from_json(`[{"id": 8, "mass": 1}, {"id": "7", "mass": 1}]`)
  expect validate.run(samples, check_samples) == [8, 7]
  expect validate.run(Value.list([]), check_samples).is_empty()
}

test "a repeat is reported at its row unless a field is named" {
  lines = complaints(`[{"id": 1, "mass": 1}, {"id": 1, "mass": 1}]`, input => {
    var rows = input.rows(check_sample)
    rows.key(id_of)
    rows.finish()
  })

  expect lines == ["[1]: repeats [0]"]
}

test "the repeats of two keys without a field to report at look alike" {
  expect kept(`[{"id": 1, "mass": 1}, {"id": 1, "mass": 1}]`, input => {
    var rows = input.rows(check_sample)
    rows.key(id_of)
    rows.key(mass_of)
    rows
  }) == :rows([(0, 1)], [(1, ["[1]: repeats [0]", "[1]: repeats [0]"])])
}

fn check_well(input: Input) {
  var form = input.record(blank_text: :leave_out)
  _ = form.field("plate", Input.text)
  _ = form.field("well", Input.text)
  _ = form.optional("barcode", Input.text)
  _ = form.finish()
}

type WellKey = place | barcode

fn check_wells(input: Input, keys: [WellKey]) {
  var rows = input.rows(check_well, blank_text: :leave_out)
  for key in keys {
    match key {
      :place => rows.key(
        row => row.field("plate", Input.text).zip(row.field("well", Input.text)),
        at: "well",
      )
      :barcode => rows.key(row => row.optional("barcode", Input.text), at: "barcode")
    }
  }

  _ = rows.finish()
}

test "a key may have several fields, and repeats come in the order of the keys" {
  source = `[{"plate": "P1", "well": "A1", "barcode": ""},`
    + `{"plate": "P1", "well": "A2", "barcode": ""},`
    + `{"plate": "P2", "well": "A1", "barcode": "B"},`
    + `{"plate": "P1", "well": "A1", "barcode": "B"},`
    + `{"plate": "P1A", "well": "1", "barcode": null}]`
  expect complaints(source, input => check_wells(input, [:place, :barcode]))
    == ["[3].well: repeats [0]", "[3].barcode: repeats [2]"]
  expect complaints(source, input => check_wells(input, [:barcode, :place]))
    == ["[3].barcode: repeats [2]", "[3].well: repeats [0]"]
}

fn water(id: Int) -> Text { "\{\"id\": {id}, \"material\": \"water\"}" }

test "a row doesn't repeat itself in a later alternative, and a repeat changes no choice" {
  expect complaints(
    `[{"id": 1, "material": "water"}, {"id": 2, "material": "soil"}]`,
    check_materials,
  ).is_empty()
  expect complaints(
    `[{"id": 1, "material": "water"}, {"id": 1, "material": "soil"}]`,
    check_materials,
  ) == ["[1].id: repeats [0]"]
}

test "each list starts afresh" {
  source = "[[{water(1)}], [{water(2)}, {water(1)}, {water(1)}]]"
  expect complaints(source, input => input.list(check_materials)) == ["[1][2].id: repeats [1]"]
}

test "a float is a key by its bits, and adding zero makes the two zeros one" {
  lines = complaints(`[{"x": 0}, {"x": "-0.0"}, {"x": 1.5}, {"x": "1.50"}]`, input => {
    var rows = input.rows(row => row.tag("x", Input.parse_float))
    rows.key(row => row.field("x", cell => (cell.parse_float() + 0.0).bits()))
    rows.finish()
  })

  expect lines == ["[1]: repeats [0]", "[3]: repeats [2]"]
}
