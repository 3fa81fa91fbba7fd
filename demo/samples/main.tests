const example: Str = embed "samples.csv"

fn vetted(text: Str) -> validate.Sifted<Sample, Problem> {
  validate.keep_good_rows(read_rows(text), check_samples)
}

fn complaints(text: Str) -> List<Text> { vetted(text).refused.flat_map(row => row.report.lines()) }

test "good rows become samples" {
  samples = vetted("id,material,gross_grams,tare_grams,ph\nS-1,soil,12.5,2.5,\n")
  expect samples.accepted.map(row => row.value)
    == [Sample { id: "S-1", material: :soil, net_grams: 10, ph: none }]
  expect summary(samples) == "1 sample ready to import"
}

test "every fault in the example file is found in one run" {
  expect complaints(example) == [
    "[1].tare_grams: is more than the gross mass",
    "[1].ph: must be at most 14",
    "[2].material: must be one of soil, water",
    "[2].gross_grams: must be a number",
    "[2].id: repeats [1]",
  ]
  expect summary(vetted(example)) == "1 sample ready to import, 2 refused"
}

test "a misspelled column is refused" {
  expect complaints("id,material,gross_grams,tare_grams,pH\nS-1,soil,2,1,7\n")
    == [`[0].pH: isn't a known field (did you mean "ph"?)`]
}
