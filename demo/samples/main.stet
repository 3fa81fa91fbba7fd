// Vets rows of laboratory samples, as an importer would. It reads the CSV file that it's given.
import csv
import io
import validate { Value }

type Problem = repeated_id | tare_exceeds_gross

Problem is Shown {
  fn text(self) -> Text {
    match self {
      :repeated_id => "is the id of an earlier sample"
      :tare_exceeds_gross => "is more than the gross mass"
    }
  }
}

type Input = validate.Input<Problem>
type Material = soil | water

data Sample { id: Text, material: Material, net_grams: F64, ph: F64? }

fn net_mass(gross: F64, tare: F64) -> F64 {
  if tare > gross { fail Problem.tare_exceeds_gross }
  gross - tare
}

// An id is remembered even if the rest of its row is bad, so one run finds every repeat.
fn check_id(input: Input, edit seen: Set<Text>) -> Text {
  id = input.text(min: 1)
  if seen.has(id) { fail Problem.repeated_id }
  seen.add(id)
  id
}

fn check_sample(input: Input, edit seen: Set<Text>) -> Sample {
  // A misspelled "ph" column would otherwise be dropped without a word.
  var form = input.record(unknown_fields: :refuse)
  id = form.field("id", cell => check_id(cell, edit seen))
  material = form.field("material", cell => cell.one_of(Material.all))
  gross = form.field("gross_grams", cell => cell.parse_float(min: 0))
  tare = form.field("tare_grams", cell => cell.parse_float(min: 0))
  net = form.rule(gross, tare, net_mass, at: "tare_grams")
  ph = form.optional("ph", cell => cell.parse_float(0, 14))

  passed = form.finish()
  Sample {
    id: passed.get(id),
    material: passed.get(material),
    net_grams: passed.get(net),
    ph: passed.get(ph),
  }
}

fn check_samples(input: Input) -> List<Sample> {
  var seen = Set<Text>()
  input.list(row => check_sample(row, edit seen))
}

// Returns a list with a record for each row, in which a blank cell is null.
fn read_rows(text: Str) -> Value {
  var reader = csv.named_reader(text, ','), rows = List<Value>()
  while reader.next() {
    var row = Map<Text, Value>()
    for column, cell in reader.row {
      row[reader.names[column]] = if cell.is_blank() { :null } else { :text(cell) }
    }

    rows.push(:record(row))
  }

  :list(rows)
}

fn main() -> u8 {
  [file] = Env.args() else {
    Log.line("usage: samples FILE.csv")
    return 2
  }

  samples = validate.run(
    read_rows(io.read_text("{file}")),
    check_samples,
  ) catch validate.Invalid(report) {
    Console.print("{report}")
    return 1
  }

  Console.print("{samples.size.with_noun("sample", "samples")} ready to import")
  0
}
