// Keys, rules across rows and keeping the good rows, as an importer of samples would use them.
import validate { Field, Invalid, Row, Validator, Value }
import ./helpers { Input, Problem, complaints, outside_field }

type Rows = validate.Rows<Int, Problem>

fn check_mass(input: Input) -> Int { input.int(min: 0) }

fn id_of(edit row: Row<Problem>) -> Field<Int> { row.field("id", Input.parse_int) }

fn mass_of(edit row: Row<Problem>) -> Field<Int> { row.field("mass", check_mass) }

// A sample's value is its id.
fn check_sample(input: Input) -> Int {
  var form = input.record()
  id = form.field("id", Input.parse_int)
  _ = form.field("mass", check_mass)
  _ = form.optional("ph", cell => cell.int(0, 14))
  form.finish().get(id)
}

fn sample_or_null(input: Input) -> Int { input.optional(check_sample) else 0 }

fn by_id(input: Input, row: Validator<Int, Problem>, max: Int = 100) -> Rows {
  var rows = input.rows(row, max: max)
  rows.key(id_of, at: "id")
  rows
}

fn check_samples(input: Input) -> List<Int> { by_id(input, check_sample).finish() }

const seven_samples = """
  [\{"id": "7", "mass": 1, "ph": 15}, \{"id": 8, "mass": 2}, \{"id": " 007", "mass": -1},
  \{"id": "x", "mass": 1}, \{"id": "x", "mass": 1}, \{"id": 7, "mass": 3}, \{"id": 9, "mass": 4}]
  """

const faults_of_seven: List<Text> = [
  "[0].ph: must be at most 14",
  "[2].mass: must be at least 0",
  "[2].id: repeats [0]",
  "[3].id: must be a whole number",
  "[4].id: must be a whole number",
  "[5].id: repeats [0]",
]

test "keys are compared as checked values, even in rows that failed" {
  expect complaints(seven_samples, check_samples) == faults_of_seven
}

test "rows with different keys give their values in order" {
  samples = Value.from_json(`[{"id": 8, "mass": 1}, {"id": "7", "mass": 1}]`)
  expect validate.run(samples, check_samples) == [8, 7]
  expect validate.run(Value.list([]), check_samples).is_empty()
}

test "a repeat is reported at its row unless a field is named" {
  lines = complaints(`[{"id": 1, "mass": 1}, {"id": 1, "mass": 1}]`, input => {
    var rows = input.rows(check_sample)
    rows.key(id_of)
    rows.finish()
  })

  expect lines == ["[1]: repeats [0]"]
}

fn check_well(input: Input) {
  var form = input.record(blank_text: :leave_out)
  _ = form.field("plate", Input.text)
  _ = form.field("well", Input.text)
  _ = form.optional("barcode", Input.text)
  _ = form.finish()
}

type WellKey = place | barcode

fn check_wells(input: Input, keys: [WellKey]) {
  var rows = input.rows(check_well, blank_text: :leave_out)
  for key in keys {
    match key {
      :place => rows.key(
        row => row.field("plate", Input.text).zip(row.field("well", Input.text)),
        at: "well",
      )
      :barcode => rows.key(row => row.optional("barcode", Input.text), at: "barcode")
    }
  }

  _ = rows.finish()
}

test "a key may have several fields, and repeats come in the order of the keys" {
  source = `[{"plate": "P1", "well": "A1", "barcode": ""},`
    + `{"plate": "P1", "well": "A2", "barcode": ""},`
    + `{"plate": "P2", "well": "A1", "barcode": "B"},`
    + `{"plate": "P1", "well": "A1", "barcode": "B"},`
    + `{"plate": "P1A", "well": "1", "barcode": null}]`
  expect complaints(source, input => check_wells(input, [:place, :barcode]))
    == ["[3].well: repeats [0]", "[3].barcode: repeats [2]"]
  expect complaints(source, input => check_wells(input, [:barcode, :place]))
    == ["[3].barcode: repeats [2]", "[3].well: repeats [0]"]
}

test "a row has no key if any of the key's fields is left out" {
  row = each(`{"id": 1, "mass": 1}`, `{"id": 1, "mass": 1, "ph": null}`)
  lines = complaints("[{row}, {row}]", input => {
    var rows = input.rows(check_sample)
    rows.key(form => id_of(edit form).zip(form.optional("ph", Input.int)))
    rows.key(form => form.optional("ph", Input.int).zip(id_of(edit form)).zip(mass_of(edit form)))
    rows.finish()
  })

  expect lines.is_empty()
}

fn check_material(input: Input, word: Str) -> Int {
  var form = input.record()
  id = form.field("id", Input.parse_int)
  _ = form.field("material", cell => cell.one_of([word]))
  form.finish().get(id)
}

fn soil_or_water(input: Input) -> Int {
  input.either(row => check_material(row, "soil"), row => check_material(row, "water"))
}

fn check_materials(input: Input) -> List<Int> { by_id(input, soil_or_water).finish() }

fn water(id: Int) -> Text { "\{\"id\": {id}, \"material\": \"water\"}" }

test "a row doesn't repeat itself in a later alternative, and a repeat changes no choice" {
  expect complaints(
    `[{"id": 1, "material": "water"}, {"id": 2, "material": "soil"}]`,
    check_materials,
  ).is_empty()
  expect complaints(
    `[{"id": 1, "material": "water"}, {"id": 1, "material": "soil"}]`,
    check_materials,
  ) == ["[1].id: repeats [0]"]
}

test "each list starts afresh" {
  source = "[[{water(1)}], [{water(2)}, {water(1)}, {water(1)}]]"
  expect complaints(source, input => input.list(check_materials)) == ["[1][2].id: repeats [1]"]
}

test "a bad key isn't reported again beside the alternatives that found it" {
  bad_id = "id: must be a whole number"
  expect complaints(`[{"id": "x", "material": "soil"}]`, check_materials)
    == ["[0]: matches no alternative: ({bad_id}) or ({bad_id}; material: must be one of water)"]
}

test "a failure that only a key finds is reported once, and before the row's repeats" {
  lines = complaints(`[{"id": 1, "mass": 1}, {"id": 1, "mass": -1}, 3]`, input => {
    var rows = by_id(input, check_sample)
    for _ in 0..2 { rows.key(row => row.field("code", Input.int)) }
    rows.finish()
  })

  expect lines == [
    "[0].code: is required",
    "[1].mass: must be at least 0",
    "[1].code: is required",
    "[1].id: repeats [0]",
    "[2]: must be a record",
  ]
}

test "it's also reported once if one key names the field twice" {
  lines = complaints(`[{"id": 1, "mass": 1}]`, input => {
    var rows = input.rows(check_sample)
    rows.key(row => row.field("code", Input.int).zip(row.field("code", Input.int)))
    rows.finish()
  })

  expect lines == ["[0].code: is required"]
}

test "a null row lacks a key's field, and has no key if that's optional" {
  expect complaints("[null, null]", input => by_id(input, sample_or_null).finish())
    == ["[0].id: is required", "[1].id: is required"]

  lines = complaints("[null, null]", input => {
    var rows = input.rows(sample_or_null)
    rows.key(row => row.optional("id", Input.parse_int))
    rows.finish()
  })

  expect lines.is_empty()
}

test "a float is a key by its bits, and adding zero makes the two zeros one" {
  lines = complaints(`[{"x": 0}, {"x": "-0.0"}, {"x": 1.5}, {"x": "1.50"}]`, input => {
    var rows = input.rows(row => row.tag("x", Input.parse_float))
    rows.key(row => row.field("x", cell => (cell.parse_float() + 0.0).bits()))
    rows.finish()
  })

  expect lines == ["[1]: repeats [0]", "[3]: repeats [2]"]
}

fn check_total(masses: List<Int>, limit: Int) {
  if masses.sum() > limit { fail Problem.too_heavy }
}

fn check_batch(input: Input) -> List<Int> {
  var form = input.record()
  limit = form.field("limit", Input.int)
  ids = form.field("rows", field => {
    var rows = by_id(field, check_sample)
    masses = rows.column(mass_of)
    rows.rule_with(masses, limit, check_total)
    rows.finish()
  })

  form.finish().get(ids)
}

test "a rule across rows runs whatever else failed or repeated" {
  source = `{"limit": 5, "rows": [{"id": 1, "mass": 4, "ph": 15}, {"id": 1, "mass": 4}]}`
  expect complaints(source, check_batch)
    == ["rows[0].ph: must be at most 14", "rows[1].id: repeats [0]", "rows: too_heavy"]
  expect complaints(`{"limit": 5, "rows": [{"id": 1, "mass": 5}]}`, check_batch).is_empty()
}

test "it's skipped if a row isn't a record, or the field further out failed" {
  expect complaints(`{"limit": 5, "rows": [{"id": 1, "mass": 9}, 3]}`, check_batch)
    == ["rows[1]: must be a record"]
  expect complaints(`{"limit": "x", "rows": [{"id": 1, "mass": 9}]}`, check_batch)
    == ["limit: must be a whole number"]
}

test "it runs on no rows" {
  expect complaints(`{"limit": -1, "rows": []}`, check_batch) == ["rows: too_heavy"]
}

test "rules are given their columns in row order, and report in the order written" {
  var given = List<List<Int?>>()
  lines = complaints(`[{"id": 2, "mass": 1, "ph": 7}, {"id": 1, "mass": "x"}]`, input => {
    var rows = input.rows(check_sample)
    acidities = rows.column(row => row.optional("ph", Input.int))
    rows.rule(acidities, cells => given.push(cells))
    rows.rule(acidities, _ => fail Invalid<Problem>.new(:missing))
    rows.rule(acidities, _ => fail Problem.too_heavy)
    rows.finish()
  })

  expect given == [[7, none]]
  expect lines == ["[1].mass: must be a whole number", "is required", "too_heavy"]
}

test "a list whose rule was skipped hasn't passed, even if every row has" {
  limit = outside_field(:failed, 1)
  lines = complaints(`[{"id": 1, "mass": 1}]`, input => {
    var rows = input.rows(check_sample)
    masses = rows.column(mass_of)
    rows.rule_with(masses, limit, (_, _) => panic("was run"))
    rows.finish()
  })

  expect lines == ["a check couldn't run"]
}

// What came of keeping the good rows: each row's index, with its value or its report's lines.
type Kept = rows(accepted: List<(Int, Int)>, refused: List<(Int, List<Text>)>) | whole(List<Text>)

fn kept(source: Str, checks: validate.ListChecks<Int, Problem>) -> Kept {
  sifted = validate.keep_good_rows(Value.from_json(source), checks) catch Invalid(report) {
    return :whole(report.lines())
  }

  :rows(
    sifted.accepted.map(row => (Int(row.index), row.value)),
    sifted.refused.map(row => (Int(row.index), row.report.lines())),
  )
}

fn samples(input: Input) -> Rows { by_id(input, check_sample) }

test "the good rows are kept, and the others have the failures that the ordinary way gives" {
  faults = faults_of_seven
  expect kept(seven_samples, samples) == :rows(
    [(1, 8), (6, 9)],
    [
      (0, [faults[0]]),
      (2, [faults[1], faults[2]]),
      (3, [faults[3]]),
      (4, [faults[4]]),
      (5, [faults[5]]),
    ],
  )
}

test "a list is refused whole if it isn't one, or has the wrong size" {
  expect kept("[]", samples) == :rows([], [])
  expect kept(`{}`, samples) == :whole(["must be a list"])

  source = `[{"id": 1, "mass": 1}, {"id": 2, "mass": 1}, {"id": 1, "mass": 1}]`
  expect kept(source, input => by_id(input, check_sample, max: 2))
    == :whole(["must have at most 2 items", "[2].id: repeats [0]"])
  expect kept("[]", input => input.rows(check_sample, min: 1))
    == :whole(["must have at least 1 item"])
}

fn light_samples(input: Input) -> Rows {
  var rows = samples(input)
  masses = rows.column(mass_of)
  rows.rule(masses, cells => check_total(cells, 5))
  rows
}

test "it's refused whole if a rule across rows failed or was skipped" {
  bad_ph = "[0].ph: must be at most 14"
  expect kept(`[{"id": 1, "mass": 2, "ph": 15}, {"id": 2, "mass": 3}]`, light_samples)
    == :rows([(1, 2)], [(0, [bad_ph])])
  expect kept(`[{"id": 1, "mass": 2, "ph": 15}, {"id": 2, "mass": 4}]`, light_samples)
    == :whole([bad_ph, "too_heavy"])
  expect kept(`[{"id": 1, "mass": 2}, {"id": 2, "mass": "x"}]`, light_samples)
    == :whole(["[1].mass: must be a whole number"])
}

test "the rows that are kept may break a rule that all of the rows met" {
  source = `[{"id": 1, "mass": 90}, {"id": 1, "mass": -90}, {"id": 2, "mass": 90}]`
  expect kept(source, input => {
    var rows = by_id(input, row => check_numbers(row, ["id", "mass"]))
    masses = rows.column(row => row.field("mass", Input.int))
    rows.rule(masses, cells => check_total(cells, 100))
    rows
  }) == :rows([(0, 0), (2, 0)], [(1, ["[1].id: repeats [0]"])])
}

test "the repeats of two keys without a field to report at look alike" {
  expect kept(`[{"id": 1, "mass": 1}, {"id": 1, "mass": 1}]`, input => {
    var rows = input.rows(check_sample)
    rows.key(id_of)
    rows.key(mass_of)
    rows
  }) == :rows([(0, 1)], [(1, ["[1]: repeats [0]", "[1]: repeats [0]"])])
}

fn check_scaled(input: Input, scale: Field<Int>) -> Int {
  var form = input.record()
  _ = form.field("id", Input.parse_int)
  mass = form.field("mass", check_mass)
  scaled = form.rule(mass, scale, (a, b) => a * b)
  form.finish().get(scaled)
}

test "a row says that a check couldn't run only if nothing else is wrong with it" {
  scale = outside_field(:failed, 1)
  source = `[{"id": 1, "mass": 1}, {"id": 2, "mass": -1}, {"id": 1, "mass": 1}]`
  expect kept(source, input => by_id(input, row => check_scaled(row, scale))) == :rows(
    [],
    [
      (0, ["[0]: a check couldn't run"]),
      (1, ["[1].mass: must be at least 0"]),
      (2, ["[2].id: repeats [0]"]),
    ],
  )
}

// A tube's value is its mass.
fn check_tube(input: Input, blank_text: validate.BlankText) -> Int {
  var form = input.record(blank_text: blank_text)
  _ = form.field("id", Input.text)
  _ = form.optional("barcode", Input.text)
  mass = form.optional("mass", Input.int)
  form.finish().get(mass) else 0
}

fn limit_optional_masses(edit rows: Rows) {
  masses = rows.column(row => row.optional("mass", Input.int))
  rows.rule(masses, cells => check_total(cells.filter_map(mass => mass), 100))
}

// Only the row's form is told what to make of blanks.
fn kept_tubes(source: Str, blank_text: validate.BlankText) -> Kept {
  kept(source, input => {
    var rows = input.rows(row => check_tube(row, blank_text))
    rows.key(row => row.field("id", Input.text), at: "id")
    rows.key(row => row.optional("barcode", Input.text), at: "barcode")
    limit_optional_masses(edit rows)
    rows
  })
}

test "a blank that the row's form leaves out is left out of keys and columns" {
  source = `[{"id": "a", "barcode": "", "mass": " "}, {"id": "b", "barcode": "", "mass": 5}]`
  expect kept_tubes(source, :leave_out) == :rows([(0, 0), (1, 5)], [])
  expect kept_tubes(source.replace("5", "101"), :leave_out) == :whole(["too_heavy"])
}

test "a blank that the row says is required makes no key" {
  expect kept_tubes(`[{"id": ""}, {"id": ""}]`, :leave_out)
    == :rows([], [(0, ["[0].id: is required"]), (1, ["[1].id: is required"])])
}

test "a blank that the form keeps is a key only where the key requires it" {
  expect kept_tubes(`[{"id": "", "barcode": ""}, {"id": "", "barcode": ""}]`, :keep)
    == :rows([(0, 0)], [(1, ["[1].id: repeats [0]"])])
}

test "a blank that the row faults isn't left out" {
  expect kept_tubes(`[{"id": "a", "mass": " "}, {"id": "b", "mass": 101}]`, :keep)
    == :whole(["[0].mass: must be a whole number"])
}

// Soil has to have a mass, which is the row's value.
fn check_weighed_soil(input: Input) -> Int {
  var form = input.record(blank_text: :leave_out)
  material = form.field("material", Input.text)
  mass = form.optional("mass", Input.int)
  form.rule(material, mass, at: "mass", (name, grams) => {
    if name == "soil" and grams is none { fail Problem.mass_needed }
  })

  form.finish().get(mass) else 0
}

fn kept_weighed_soil(source: Str, list_blanks: validate.BlankText) -> Kept {
  kept(source, input => {
    var rows = input.rows(check_weighed_soil, blank_text: list_blanks)
    limit_optional_masses(edit rows)
    rows
  })
}

test "a blank that the form's rule fails at is left out only if the list is told too" {
  source = `[{"material": "soil", "mass": ""}, {"material": "water", "mass": 5}]`
  expect kept_weighed_soil(source, :keep) == :whole(["[0].mass: mass_needed"])
  expect kept_weighed_soil(source, :leave_out) == :rows([(1, 5)], [(0, ["[0].mass: mass_needed"])])
}

// The rows' form counts blank text as left out, and its barcode is optional.
fn kept_by_barcode<K: Key + Copy + Owned>(
  source: Str,
  key: validate.Picker<K, Problem>,
  list_blanks: validate.BlankText = :keep,
) -> Kept {
  kept(source, input => {
    var rows = input.rows(blank_text: list_blanks, row => {
      var form = row.record(blank_text: :leave_out)
      _ = form.optional("barcode", Input.text)
      _ = form.finish()
      0
    })

    rows.key(key, at: "barcode")
    rows
  })
}

test "a blank that only a key requires is left out only if the list is told too" {
  source = `[{"barcode": ""}, {"barcode": ""}]`
  expect kept_by_barcode(source, row => row.field("barcode", Input.text))
    == :rows([(0, 0)], [(1, ["[1].barcode: repeats [0]"])])
  expect kept_by_barcode(source, row => row.field("barcode", Input.text), :leave_out)
    == :rows([], [(0, ["[0].barcode: is required"]), (1, ["[1].barcode: is required"])])
}

test "null is a key if the key requires its field, and its check accepts null" {
  source = `[{"barcode": null}, {"barcode": null}]`
  expect kept_by_barcode(source, row => row.field("barcode", cell => cell.optional(Input.text)))
    == :rows([(0, 0)], [(1, ["[1].barcode: repeats [0]"])])
}

test "a key on a misspelled optional field finds no repeats" {
  source = `[{"barcode": "a"}, {"barcode": "a"}]`
  expect kept_by_barcode(source, row => row.optional("barcod", Input.text))
    == :rows([(0, 0), (1, 0)], [])
}

fn check_note(input: Input, blank_text: validate.BlankText, edit shared: Field<Text?>?) -> Int {
  var form = input.record(blank_text: blank_text)
  shared = form.optional("note", Input.text)
  _ = form.finish()
  0
}

fn note_of(edit row: Row<Problem>) -> Field<Text?> { row.optional("note", Input.text) }

// Returns what a rule is given for a blank note and a filled one, in two rows that both pass.
fn notes_given(
  is_shared: Bool,
  form_blanks: validate.BlankText,
  list_blanks: validate.BlankText,
) -> List<Text?> {
  var given = List<Text?>()
  expect kept(`[{"note": ""}, {"note": "a"}]`, input => {
    if is_shared {
      var (rows, notes) = input.rows_with_column<Int, Text?>(
        (row, edit shared) => check_note(row, form_blanks, edit shared),
        note_of,
        blank_text: list_blanks,
      )
      rows.rule(notes, cells => given.extend(cells))
      return rows
    }

    var rows = input.rows(blank_text: list_blanks, row => {
      var unused: Field<Text?>? = none
      check_note(row, form_blanks, edit unused)
    })

    notes = rows.column(note_of)
    rows.rule(notes, cells => given.extend(cells))
    rows
  }) == :rows([(0, 0), (1, 0)], [])

  given
}

test "a shared field is what the row's form made of it, whatever the list is told" {
  list_blanks = each(validate.BlankText.all)
  expect notes_given(is_shared: false, form_blanks: :keep, list_blanks) == [none, "a"]
  expect notes_given(is_shared: true, form_blanks: :keep, list_blanks) == ["", "a"]
  expect notes_given(each(false, true), form_blanks: :leave_out, list_blanks) == [none, "a"]
}

// The row checks only the site's depth, and there's a key on each of these other fields of it.
fn site_complaints(source: Str, keys: [Str]) -> List<Text> {
  complaints(source, input => {
    var rows = input.rows(row => row.tag("site", site => site.tag("depth", Input.int)))
    for name in keys {
      rows.key(row => row.field("site", site => site.tag(name, Input.int)))
    }

    rows.finish()
  })
}

test "a failure inside a field doesn't hide another that a key finds there" {
  source = `[{"site": {"depth": "x", "id": "x", "code": "x"}}]`
  keys = each(["id", "code"], ["code", "id"])
  expect site_complaints(source, keys)
    == ["depth", keys[0], keys[1]].map(name => "[0].site.{name}: must be a whole number")
}

test "a failure at the same path is reported once" {
  expect site_complaints(`[{"site": 5}, {}]`, ["id", "code"])
    == ["[0].site: must be a record", "[1].site: is required"]
}

fn check_numbers(input: Input, names: [Str]) -> Int {
  var form = input.record()
  for name in names { _ = form.field(name, Input.int) }
  _ = form.finish()
  0
}

fn complaints_of_either(first: [Str], second: [Str]) -> List<Text> {
  complaints(
    `[{"id": "x", "grams": "x"}]`,
    input => by_id(input, row => {
      row.either(same => check_numbers(same, first), same => check_numbers(same, second))
    }).finish(),
  )
}

test "matching no alternative hides only what one of them found" {
  bad_id = "id: must be a whole number"
  bad_grams = "grams: must be a whole number"
  expect complaints_of_either(["grams"], ["ml"])
    == ["[0]: matches no alternative: ({bad_grams}) or (ml: is required)", "[0].{bad_id}"]
  expect complaints_of_either(["grams", "id"], ["ml"])
    == ["[0]: matches no alternative: ({bad_grams}; {bad_id}) or (ml: is required)"]
  expect complaints_of_either(["grams"], ["ml", "id"])
    == ["[0]: matches no alternative: ({bad_grams}) or (ml: is required; {bad_id})"]
}

fn nullable_with_required_mass(input: Input) -> Rows {
  var rows = input.rows(sample_or_null)
  masses = rows.column(mass_of)
  rows.rule(masses, cells => check_total(cells, 100))
  rows
}

test "a null row is named if a column requires a field of it" {
  expect kept(`[{"id": 1, "mass": 1}, null]`, nullable_with_required_mass)
    == :whole(["[1].mass: is required"])
  expect kept(`[{"id": 1, "mass": 1}, 5]`, nullable_with_required_mass)
    == :whole(["[1]: must be a record"])
}

fn nullable_with_optional_mass(input: Input) -> Rows {
  var rows = input.rows(sample_or_null)
  limit_optional_masses(edit rows)
  rows
}

test "a null row has none in an optional column" {
  expect kept(`[{"id": 1, "mass": 1}, null]`, nullable_with_optional_mass)
    == :rows([(0, 1), (1, 0)], [])
  expect kept(`[{"id": 1, "mass": 60}, null, {"id": 2, "mass": 60}]`, nullable_with_optional_mass)
    == :whole(["too_heavy"])
}

test "a row that's a list lacks a key's field" {
  lines = complaints(`[["S-1", 1], ["S-1", 2]]`, input => {
    by_id(input, row => row.list(_ => 0).size).finish()
  })

  expect lines == ["[0].id: is required", "[1].id: is required"]
}
