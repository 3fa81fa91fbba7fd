// Runs large input through a built program: many rows, and a very wide record.
import validate { Value }

type Problem = backward
type Input = validate.Input<Problem>

const row_count = 500_000
const field_count = 200_000

fn span(input: Input) -> Int {
  var form = input.record(unknown_fields: :refuse)
  start = form.field("start", Input.int)
  end = form.field("end", Input.int)
  length =
    form.rule(start, end, at: "end", (a, b) => if b < a { fail Problem.backward } else { b - a })
  form.finish().get(length)
}

fn spans(input: Input) -> List<Int> { input.list(span) }

fn record(start: Int, end: Int) -> Value {
  :record(Map.of_pairs([("start", :int(start)), ("end", :int(end))]))
}

fn failures<T>(
  value: Value,
  validator: validate.Validator<T, Problem>,
) -> List<validate.Failure<Problem>> {
  _ = validate.run<T, Problem>(value, validator) catch report { return report.failures }
  []
}

fn confirm(holds: Bool, what: Str) {
  if not holds { panic("wrong answer for {what}") }
}

fn main() {
  good = Value.list(List.filled_by(row_count, row => record(row, row + 1)))
  confirm(validate.run(good, spans).sum() == row_count, "good rows")

  bad = failures(:list(List.filled_by(row_count, row => record(row, -1))), spans)
  confirm(bad.size == row_count, "bad rows")
  confirm(bad[row_count - 1].path_text() == "[{row_count - 1}].end", "the last row's path")

  wide = Value.record(Map.of_pairs(List.filled_by(field_count, n => ("f{n}", Value.null))))
  confirm(failures(wide, span).size == field_count + 2, "a wide record")
}
