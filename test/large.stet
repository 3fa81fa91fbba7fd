// Runs large input through a built program. It tries lists, forms, choices, keys, columns and
// suggestions on very many rows, fields and failures, and on very long names.
import validate { Value }
import ./answers { confirm }

type Problem = backward
type Input = validate.Input<Problem>

const row_count = 500_000
const field_count = 200_000

fn span(input: Input) -> Int {
  var form = input.record(unknown_fields: :refuse)
  start = form.field("start", Input.int)
  end = form.field("end", Input.int)
  length =
    form.rule(start, end, at: "end", (a, b) => if b < a { fail Problem.backward } else { b - a })
  form.finish().get(length)
}

fn spans(input: Input) -> List<Int> { input.list(span) }

fn tags(input: Input) -> Map<Text, List<Text>> { input.dictionary(field => field.list(Input.text)) }

fn record(start: Int, end: Int) -> Value {
  :record(Map.of_pairs([("start", :int(start)), ("end", :int(end))]))
}

fn failures<T>(
  value: Value,
  validator: validate.Validator<T, Problem>,
) -> List<validate.Failure<Problem>> {
  _ = validate.run<T, Problem>(value, validator) catch report { return report.failures }
  []
}

fn confirm_many_rows() {
  good = Value.list(List.filled_by(row_count, row => record(row, row + 1)))
  confirm(validate.run(good, spans).sum() == row_count, "good rows")

  bad = failures(:list(List.filled_by(row_count, row => record(row, -1))), spans)
  confirm(bad.size == row_count, "bad rows")
  confirm(bad[row_count - 1].path_text() == "[{row_count - 1}].end", "the last row's path")
}

// Each row's rule needs the shipment's unit.
fn shipment(input: Input) -> List<F64> {
  var form = input.record()
  unit = form.field("unit", field => field.one_of(["mg", "g"]))
  rows = form.field("rows", field => field.list(item => {
    var row = item.record()
    mass = row.field("mass", cell => cell.float(min: 0))
    grams =
      row.rule(unit, mass, (name, amount) => if name == "mg" { amount / 1000 } else { amount })
    row.finish().get(grams)
  }))

  form.finish().get(rows)
}

fn confirm_field_further_out() {
  rows = Value.list(List.filled(row_count, Value.record(Map.of_pairs([("mass", Value.int(5))]))))
  mistyped = failures(:record(Map.of_pairs([("unit", :text("kg")), ("rows", rows)])), shipment)
  confirm(mistyped.size == 1 and "{mistyped[0]}" == "unit: must be one of mg, g", "a bad unit")
}

fn confirm_wide_record() {
  wide = Value.record(Map.of_pairs(List.filled_by(field_count, n => ("f{n}", Value.null))))
  confirm(failures(wide, span).size == field_count + 2, "a wide record")
}

// As JSON, this is 1.5 MB. A copy of the name for each failure would come to 250 GB.
fn confirm_long_name() {
  items = Value.list(List.filled(row_count, Value.int(0)))
  named = failures(:record(Map.of_pairs([("x".repeat(500_000), items)])), tags)
  confirm(named.size == row_count and named.all(failure => "{failure}".size < 300), "a long name")
}

fn confirm_wrong_codes() {
  codes = List.filled_by(2_000, index => "T{index + 1}")
  cells = Value.list(List.filled(10_000, Value.text("x")))
  wrong = failures(cells, input => input.list(cell => cell.one_of(codes)))
  confirm(wrong.size == 10_000, "a wrong column of codes")

  listed = codes[..20].join(", ")
  for row, failure in wrong {
    confirm("{failure}" == "[{row}]: must be one of {listed}, or 1980 more", "a wrong code")
  }
}

// No two rows may start together, and the ends may not add up to less than the starts.
fn distinct_spans(input: Input) -> validate.Rows<Int, Problem> {
  var rows = input.rows(span)
  rows.key(row => row.field("start", Input.int), at: "start")
  starts = rows.column(row => row.field("start", Input.int))
  ends = rows.column(row => row.field("end", Input.int))
  rows.rule_with(starts, ends, (a, b) => {
    if b.sum() < a.sum() { fail Problem.backward }
  })

  rows
}

fn confirm_keys_and_totals() {
  half = row_count / 2
  twice = Value.list(List.filled_by(row_count, row => record(row % half, row)))
  sifted = validate.keep_good_rows(twice, distinct_spans)
  confirm(sifted.accepted.size == half and sifted.refused.size == half, "repeated rows")

  backward = Value.list(List.filled(row_count, record(0, -1)))
  whole = failures(backward, input => distinct_spans(input).finish())
  confirm(whole.size == 2 * row_count and "{whole[whole.size - 1]}" == "backward", "a bad total")
}

// A search of the row's failures for each of the key's would take hours.
fn confirm_large_key() {
  items = Value.list(List.filled(row_count, Value.null))
  one_row = Value.list([:record(Map.of_pairs([("a", items), ("b", items)]))])
  found = failures(one_row, input => {
    var rows = input.rows(tags)
    rows.key(row => row.field("b", field => field.list(Input.text)))
    rows.finish()
  })

  confirm(found.size == 2 * row_count, "a key with many failures")
}

// Counts the failures of one row, whose readings are checked by both the row and a column.
fn count_bad_readings(take readings: Value, check: validate.Validator<Int, Problem>) -> Int {
  one_row = Value.list([:record(Map.of_pairs([("readings", readings)]))])
  found = failures(one_row, input => {
    var rows = input.rows(row => row.tag("readings", check))
    _ = rows.column(row => row.field("readings", check))
    rows.finish()
  })

  found.size
}

fn count_readings(input: Input) -> Int { input.list(Input.int).size }

fn confirm_large_column() {
  readings = Value.list(List.filled(200_000, Value.null))
  confirm(count_bad_readings(readings, count_readings) == 200_000, "a column with many failures")

  // Reading this name for each failure would come to 2 TB.
  named = Value.record(Map.of_pairs([("x".repeat(10_000_000), readings)]))
  count = count_bad_readings(named, input => input.dictionary(count_readings).size)
  confirm(count == 200_000, "a column with many failures under a long name")
}

// Returns the suggestion for each of a record's fields, from a form that asks for other names.
fn suggestions(given: [Text], asked: [Text]) -> List<Text> {
  found = failures(:record(Map.of(given, name => (copy name, Value.null))), input => {
    var form = input.record(unknown_fields: :refuse)
    for name in asked { _ = form.optional(name, Input.int) }
    _ = form.finish()
  })

  found.filter_map(failure => if failure.reason is :unknown_field(name) { copy name } else { none })
}

fn confirm_suggestions() {
  // A table of edit distances between these two would have a trillion cells.
  long = "t".repeat(1_000_000)
  confirm(suggestions(["{long}ba"], ["{long}ab"]) == ["{long}ab"], "two long names")

  given = List.filled_by(field_count, n => "f{n}_{n}")
  asked = List.filled_by(100, n => "g{n}_{n}")
  confirm(suggestions(given, asked) == asked, "many unknown fields")

  // Both sides are wide enough to be indexed.
  found = suggestions(given + ["{long}ba"], asked + ["{long}ab"])
  confirm(found == asked + ["{long}ab"], "two long names among many")
}

fn main() {
  confirm_many_rows()
  confirm_field_further_out()
  confirm_wide_record()
  confirm_long_name()
  confirm_wrong_codes()
  confirm_keys_and_totals()
  confirm_large_key()
  confirm_large_column()
  confirm_suggestions()
}
