// What keys and columns count as left out: blanks, nulls and fields that no row has.
import validate { BlankText, Field, Row }
import ../helpers { Input, Problem, complaints }
import ./samples { Kept, check_sample, id_of, kept, limit_optional_masses, mass_of }

test "a row has no key if any of the key's fields is left out" {
  row = each(`{"id": 1, "mass": 1}`, `{"id": 1, "mass": 1, "ph": null}`)
  lines = complaints("[{row}, {row}]", input => {
    var rows = input.rows(check_sample)
    rows.key(form => id_of(edit form).zip(form.optional("ph", Input.int)))
    rows.key(form => form.optional("ph", Input.int).zip(id_of(edit form)).zip(mass_of(edit form)))
    rows.finish()
  })

  expect lines.is_empty()
}

// A tube's value is its mass.
fn check_tube(input: Input, blank_text: BlankText) -> Int {
  var form = input.record(blank_text: blank_text)
  _ = form.field("id", Input.text)
  _ = form.optional("barcode", Input.text)
  mass = form.optional("mass", Input.int)
  form.finish().get(mass) else 0
}

// Only the row's form is told what to make of blanks.
fn kept_tubes(source: Str, blank_text: BlankText) -> Kept {
  kept(source, input => {
    var rows = input.rows(row => check_tube(row, blank_text))
    rows.key(row => row.field("id", Input.text), at: "id")
    rows.key(row => row.optional("barcode", Input.text), at: "barcode")
    limit_optional_masses(edit rows)
    rows
  })
}

test "a blank that the row's form leaves out is left out of keys and columns" {
  source = `[{"id": "a", "barcode": "", "mass": " "}, {"id": "b", "barcode": "", "mass": 5}]`
  expect kept_tubes(source, :leave_out) == :rows([(0, 0), (1, 5)], [])
  expect kept_tubes(source.replace("5", "101"), :leave_out) == :whole(["too_heavy"])
}

test "a blank that the row says is required makes no key" {
  expect kept_tubes(`[{"id": ""}, {"id": ""}]`, :leave_out)
    == :rows([], [(0, ["[0].id: is required"]), (1, ["[1].id: is required"])])
}

test "a blank that the form keeps is a key only where the key requires it" {
  expect kept_tubes(`[{"id": "", "barcode": ""}, {"id": "", "barcode": ""}]`, :keep)
    == :rows([(0, 0)], [(1, ["[1].id: repeats [0]"])])
}

test "a blank that the row faults isn't left out" {
  expect kept_tubes(`[{"id": "a", "mass": " "}, {"id": "b", "mass": 101}]`, :keep)
    == :whole(["[0].mass: must be a whole number"])
}

// Soil has to have a mass, which is the row's value.
fn check_weighed_soil(input: Input) -> Int {
  var form = input.record(blank_text: :leave_out)
  material = form.field("material", Input.text)
  mass = form.optional("mass", Input.int)
  form.rule(material, mass, at: "mass", (name, grams) => {
    if name == "soil" and grams is none { fail Problem.mass_needed }
  })

  form.finish().get(mass) else 0
}

fn kept_weighed_soil(source: Str, list_blanks: BlankText) -> Kept {
  kept(source, input => {
    var rows = input.rows(check_weighed_soil, blank_text: list_blanks)
    limit_optional_masses(edit rows)
    rows
  })
}

test "a blank that the form's rule fails at is left out only if the list is told too" {
  source = `[{"material": "soil", "mass": ""}, {"material": "water", "mass": 5}]`
  expect kept_weighed_soil(source, :keep) == :whole(["[0].mass: mass_needed"])
  expect kept_weighed_soil(source, :leave_out) == :rows([(1, 5)], [(0, ["[0].mass: mass_needed"])])
}

// The rows' form counts blank text as left out, and its barcode is optional.
fn kept_by_barcode<K: Key + Copy + Owned>(
  source: Str,
  key: validate.Picker<K, Problem>,
  list_blanks: BlankText = :keep,
) -> Kept {
  kept(source, input => {
    var rows = input.rows(blank_text: list_blanks, row => {
      var form = row.record(blank_text: :leave_out)
      _ = form.optional("barcode", Input.text)
      _ = form.finish()
      0
    })

    rows.key(key, at: "barcode")
    rows
  })
}

test "a blank that only a key requires is left out only if the list is told too" {
  source = `[{"barcode": ""}, {"barcode": ""}]`
  expect kept_by_barcode(source, row => row.field("barcode", Input.text))
    == :rows([(0, 0)], [(1, ["[1].barcode: repeats [0]"])])
  expect kept_by_barcode(source, row => row.field("barcode", Input.text), :leave_out)
    == :rows([], [(0, ["[0].barcode: is required"]), (1, ["[1].barcode: is required"])])
}

test "null is a key if the key requires its field, and its check accepts null" {
  source = `[{"barcode": null}, {"barcode": null}]`
  expect kept_by_barcode(source, row => row.field("barcode", cell => cell.optional(Input.text)))
    == :rows([(0, 0)], [(1, ["[1].barcode: repeats [0]"])])
}

test "a key on a misspelled optional field finds no repeats" {
  source = `[{"barcode": "a"}, {"barcode": "a"}]`
  expect kept_by_barcode(source, row => row.optional("barcod", Input.text))
    == :rows([(0, 0), (1, 0)], [])
}

fn check_note(input: Input, blank_text: BlankText, edit shared: Field<Text?>?) -> Int {
  var form = input.record(blank_text: blank_text)
  shared = form.optional("note", Input.text)
  _ = form.finish()
  0
}

fn note_of(edit row: Row<Problem>) -> Field<Text?> { row.optional("note", Input.text) }

// Returns what a rule is given for a blank note and a filled one, in two rows that both pass.
fn notes_given(is_shared: Bool, form_blanks: BlankText, list_blanks: BlankText) -> List<Text?> {
  var given = List<Text?>()
  expect kept(`[{"note": ""}, {"note": "a"}]`, input => {
    if is_shared {
      var (rows, notes) = input.rows_with_column<Int, Text?>(
        (row, edit shared) => check_note(row, form_blanks, edit shared),
        note_of,
        blank_text: list_blanks,
      )
      rows.rule(notes, cells => given.extend(cells))
      return rows
    }

    var rows = input.rows(blank_text: list_blanks, row => {
      var unused: Field<Text?>? = none
      check_note(row, form_blanks, edit unused)
    })

    notes = rows.column(note_of)
    rows.rule(notes, cells => given.extend(cells))
    rows
  }) == :rows([(0, 0), (1, 0)], [])

  given
}

test "a shared field is what the row's form made of it, whatever the list is told" {
  list_blanks = each(BlankText.all)
  expect notes_given(is_shared: false, form_blanks: :keep, list_blanks) == [none, "a"]
  expect notes_given(is_shared: true, form_blanks: :keep, list_blanks) == ["", "a"]
  expect notes_given(each(false, true), form_blanks: :leave_out, list_blanks) == [none, "a"]
}
