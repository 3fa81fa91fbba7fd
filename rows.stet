// Checks a list whose rows have to agree with one another:
//
//     var rows = input.rows(check_sample)
//     rows.key(row => row.field("id", Input.parse_int), at: "id")
//     masses = rows.column(row => row.field("mass", Input.float))
//     rows.rule(masses, check_total)
//     rows.finish()
part of validate

// A list that's being checked, and its failures so far. Like a form, it has to be finished.
pub unique type Rows<T, E: Owned> {
  values: [Value],
  blank_text: BlankText,
  wrong_size: List<Failure<E>>,
  rows: List<Row<T, E>>,
  rule_failures: List<Failure<E>> = [],
} where rows.size == values.size must finish

// What's known of one row. The paths start at the row.
type Row<T, E: Owned> { value: T?, failures: List<Failure<E>> = [], repeats: List<Failure<E>> = [] }
  where value is not none or not failures.is_empty()

// Names some fields of a row and their checks again, on a form that's been started for that row.
pub type Picker<F, E: Owned> = fn(edit Form<E>) -> Field<F>

// Checks a list's size and each of its rows, as `list` does, and leaves it open for keys and rules.
// `blank_text` is for the fields that those name, so it should be what the row's own form has.
pub fn Input.rows<E: Owned, T>(
  self,
  row: Validator<T, E>,
  min: Int = 0,
  max: Int = Int.max_value(),
  blank_text: BlankText = :keep,
) -> Rows<T, E> fails Invalid<E> {
  :list(values) = @value else fail Invalid<E>.new(:expected(:list))
  rows = values.map(value => check_row<T, E>(value, row))
  Rows { values, blank_text, wrong_size: size_failures<E>(values.size, min, max), rows }
}

fn check_row<T, E: Owned>(value: Value, validator: Validator<T, E>) -> Row<T, E> {
  made = run<T, E>(value, validator) catch report {
    return Row { value: none, failures: report.failures }
  }

  Row { value: some(made) }
}

// Checks some fields of one row again. Its own validator has usually reported their failures, but
// any that it hasn't are kept, or a misspelled name would turn a key off without a word.
fn Rows.pick<T, E: Owned, F>(edit self, index: Size, picker: Picker<F, E>) -> Field<F> {
  require index < @rows.size

  (field, found) = pick_from<F, E>(@values[index], @blank_text, picker)
  if not found.is_empty() {
    @rows[index].failures.append(unreported<E>(found, @rows[index].failures))
  }

  field
}

fn pick_from<F, E: Owned>(
  row: Value,
  blank_text: BlankText,
  picker: Picker<F, E>,
) -> (Field<F>, List<Failure<E>>) {
  // Whether a row has to be a record is for its own validator to say.
  var form = Input<E> { value: row }.record(blank_text: blank_text) catch _ {
    return (Field { value: none }, [])
  }

  field = picker(edit form)
  Form { failures, .. } = take form
  (field, failures)
}

// Returns the failures of those fields that a row's report doesn't cover yet.
fn unreported<E: Owned>(take found: List<Failure<E>>, reported: [Failure<E>]) -> List<Failure<E>> {
  // One field may hold any number of failures, so the report is searched only once for each field.
  var fields = List<Frozen<Step>?>()
  for failure in found { fields.push_unique(failure.first_step()) }
  fields.retain(field => not reported.any(failure => failure.covers(field)))

  found.retain(failure => fields.has(failure.first_step()))
  found
}

fn Failure.first_step(self) -> Frozen<Step>? { @path.first() }

// Says whether a row's failure speaks for one of its fields, or with none, for the row itself. A
// row that matched no alternative has its fields' failures inside that one.
fn Failure.covers(self, field: Frozen<Step>?) -> Bool {
  if @path.is_empty() and @reason is :no_match(_) { return true }
  not @is_skip() and @first_step() == field
}

// Returns every row's value, or fails with a wrong size, then each row's failures and repeats, and
// then the failures of the rules.
pub fn Rows.finish(take self) -> List<T> fails Invalid<E> {
  Rows { wrong_size, rows, rule_failures, .. } = take self
  var items = List<T>(), failures = wrong_size
  for index, row in take rows {
    items.push(row.finish() catch report {
      failures.append(report.under(:index(index)).failures)
      continue
    })
  }

  failures.append(rule_failures)
  if not failures.is_empty() { fail Invalid<E>.of(failures) }
  items
}

fn Row.finish(take self) -> T fails Invalid<E> {
  Row { value, failures: own, repeats } = take self
  var failures = own
  failures.append(repeats)
  if not failures.is_empty() { fail Invalid<E>.of(failures) }
  (take value) else never
}
