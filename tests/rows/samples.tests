// The validators and helpers that the tests of rows share, as an importer of samples would write
// them.
import validate { Field, Invalid, Row, Validator, Value }
import ../helpers { Input, Problem }

pub type Rows = validate.Rows<Int, Problem>

pub fn check_mass(input: Input) -> Int { input.int(min: 0) }

pub fn id_of(edit row: Row<Problem>) -> Field<Int> { row.field("id", Input.parse_int) }

pub fn mass_of(edit row: Row<Problem>) -> Field<Int> { row.field("mass", check_mass) }

// A sample's value is its id.
pub fn check_sample(input: Input) -> Int {
  var form = input.record()
  id = form.field("id", Input.parse_int)
  _ = form.field("mass", check_mass)
  _ = form.optional("ph", cell => cell.int(0, 14))
  form.finish().get(id)
}

pub fn by_id(input: Input, row: Validator<Int, Problem>, max: Int = 100) -> Rows {
  var rows = input.rows(row, max: max)
  rows.key(id_of, at: "id")
  rows
}

pub const seven_samples = """
  [\{"id": "7", "mass": 1, "ph": 15}, \{"id": 8, "mass": 2}, \{"id": " 007", "mass": -1},
  \{"id": "x", "mass": 1}, \{"id": "x", "mass": 1}, \{"id": 7, "mass": 3}, \{"id": 9, "mass": 4}]
  """

pub const faults_of_seven: List<Text> = [
  "[0].ph: must be at most 14",
  "[2].mass: must be at least 0",
  "[2].id: repeats [0]",
  "[3].id: must be a whole number",
  "[4].id: must be a whole number",
  "[5].id: repeats [0]",
]

pub fn check_material(input: Input, word: Str) -> Int {
  var form = input.record()
  id = form.field("id", Input.parse_int)
  _ = form.field("material", cell => cell.one_of([word]))
  form.finish().get(id)
}

pub fn soil_or_water(input: Input) -> Int {
  input.either(row => check_material(row, "soil"), row => check_material(row, "water"))
}

pub fn check_materials(input: Input) -> List<Int> { by_id(input, soil_or_water).finish() }

pub fn check_numbers(input: Input, names: [Str]) -> Int {
  var form = input.record()
  for name in names { _ = form.field(name, Input.int) }
  _ = form.finish()
  0
}

pub fn check_total(masses: List<Int>, limit: Int) {
  if masses.sum() > limit { fail Problem.too_heavy }
}

pub fn limit_optional_masses(edit rows: Rows) {
  masses = rows.column(row => row.optional("mass", Input.int))
  rows.rule(masses, cells => check_total(cells.filter_map(mass => mass), 100))
}

// What came of keeping the good rows: each row's index, with its value or its report's lines.
pub type Kept =
  | rows(accepted: List<(Int, Int)>, refused: List<(Int, List<Text>)>)
  | whole(List<Text>)

pub fn kept(source: Str, checks: validate.ListChecks<Int, Problem>) -> Kept {
  sifted = validate.keep_good_rows(Value.from_json(source), checks) catch Invalid(report) {
    return :whole(report.lines())
  }

  :rows(
    sifted.accepted.map(row => (Int(row.index), row.value)),
    sifted.refused.map(row => (Int(row.index), row.report.lines())),
  )
}
