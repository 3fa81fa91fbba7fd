// Times suggestions on wide records, in a built program.
import validate { Value }

type Problem = unused
type Input = validate.Input<Problem>
type Failure = validate.Failure<Problem>

fn check_row(input: Input, asked: [Text]) {
  var form = input.record(unknown_fields: :refuse)
  for name in asked { _ = form.optional(name, Input.float) }
  _ = form.finish()
}

fn record(names: [Text]) -> Value {
  :record(Map.of(names, name => (copy name, Value.float(0.5))))
}

// Returns the failures of some rows, and panics if they took ten seconds to find.
fn refuse_in_time(take rows: List<Value>, asked: [Text], what: Str) -> List<Failure> {
  start = Clock.monotonic()
  _ = validate.run(
    :list(rows),
    (input: Input) => input.list(row => check_row(row, asked)),
  ) catch report {
    elapsed = Clock.monotonic() - start
    Console.print("{what}: {elapsed}")
    if elapsed >= 10s { panic("too slow for {what}") }
    return report.failures
  }

  panic("no failure for {what}")
}

fn confirm(holds: Bool, what: Str) {
  if not holds { panic("wrong answer for {what}") }
}

fn confirm_miscased_headings() {
  asked = List.filled_by(901, n => "absorbance_{200 + n}")
  row = record(List.filled_by(901, n => "Absorbance_{200 + n}"))
  found = refuse_in_time(List.filled(2_000, row), asked, "miscased headings")
  last = `[1999].Absorbance_1100: isn't a known field (did you mean "absorbance_1100"?)`
  confirm(found.size == 1_802_000 and "{found[found.size - 1]}" == last, "miscased headings")
}

fn confirm_versioned_genes() {
  asked = List.filled_by(20_000, n => "ENSG{n.zero_pad(11)}")
  found = refuse_in_time([record(asked.map(name => "{name}.1"))], asked, "versioned genes")
  confirm(found.size == 20_000, "versioned genes")
  confirm(found.all(failure => failure.reason is :unknown_field(none)), "a versioned gene")
}

fn main() {
  confirm_versioned_genes()
  confirm_miscased_headings()
}
