// Vets rows of laboratory samples, as an importer would. It reads the CSV file that it's given.
import csv
import io
import validate { Value }

type Problem = tare_exceeds_gross

Problem is Shown {
  fn text(self) -> Text {
    match self {
      :tare_exceeds_gross => "is more than the gross mass"
    }
  }
}

type Input = validate.Input<Problem>
type Material = soil | water

data Sample { id: Text, material: Material, net_grams: F64, ph: F64? }

fn net_mass(gross: F64, tare: F64) -> F64 {
  if tare > gross { fail Problem.tare_exceeds_gross }
  gross - tare
}

fn check_id(input: Input) -> Text { input.text(min: 1) }

fn check_sample(input: Input) -> Sample {
  // A misspelled "ph" column would otherwise be dropped without a word.
  var form = input.record(unknown_fields: :refuse)
  id = form.field("id", check_id)
  material = form.field("material", cell => cell.one_of(Material.all))
  gross = form.field("gross_grams", cell => cell.parse_float(min: 0))
  tare = form.field("tare_grams", cell => cell.parse_float(min: 0))
  net = form.rule(gross, tare, net_mass, at: "tare_grams")
  ph = form.optional("ph", cell => cell.parse_float(0, 14))

  passed = form.finish()
  Sample {
    id: passed.get(id),
    material: passed.get(material),
    net_grams: passed.get(net),
    ph: passed.get(ph),
  }
}

fn check_samples(input: Input) -> validate.Rows<Sample, Problem> {
  var rows = input.rows(check_sample)
  rows.key(row => row.field("id", check_id), at: "id")
  rows
}

// Returns a list with a record for each row, in which a blank cell is null.
fn read_rows(text: Str) -> Value {
  var reader = csv.named_reader(text, ','), rows = List<Value>()
  while reader.next() {
    var row = Map<Text, Value>()
    for column, cell in reader.row {
      row[reader.names[column]] = if cell.is_blank() { :null } else { :text(cell) }
    }

    rows.push(:record(row))
  }

  :list(rows)
}

fn summary(samples: validate.Sifted<Sample, Problem>) -> Text {
  ready = "{samples.accepted.size.with_noun("sample", "samples")} ready to import"
  if samples.refused.is_empty() { return ready }
  "{ready}, {samples.refused.size.with_commas()} refused"
}

fn main() -> u8 {
  [file] = Env.args() else {
    Log.line("usage: samples FILE.csv")
    return 2
  }

  samples = validate.keep_good_rows(read_rows(io.read_text("{file}")), check_samples)
  for row in samples.refused { Console.print("{row.report}") }
  Console.print(summary(samples))
  if samples.refused.is_empty() { 0 } else { 1 }
}
