const example: Str = embed "samples.csv"

fn complaints(text: Str) -> List<Text> {
  _ = validate.run(read_rows(text), check_samples) catch validate.Invalid(report) {
    return report.lines()
  }

  []
}

test "good rows become samples" {
  rows = read_rows("id,material,gross_grams,tare_grams,ph\nS-1,soil,12.5,2.5,\n")
  expect validate.run(rows, check_samples)
    == [Sample { id: "S-1", material: :soil, net_grams: 10, ph: none }]
}

test "every fault in the example file is found in one run" {
  expect complaints(example) == [
    "[1].tare_grams: is more than the gross mass",
    "[1].ph: must be at most 14",
    "[2].id: is the id of an earlier sample",
    "[2].material: must be one of soil, water",
    "[2].gross_grams: must be a number",
  ]
}

test "a misspelled column is refused" {
  expect complaints("id,material,gross_grams,tare_grams,pH\nS-1,soil,2,1,7\n")
    == ["[0].pH: isn't a known field"]
}
