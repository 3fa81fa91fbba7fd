// Tests that suggestions on wide records are right, and come in time. The limits are for optimized
// code, so this isn't a script itself: test/wide.sh builds and runs it.
import random
import validate { Value }
import ../test/answers { confirm }

type Problem = unused
type Input = validate.Input<Problem>
type Failure = validate.Failure<Problem>

fn check_row(input: Input, asked: [Text]) {
  var form = input.record(unknown_fields: :refuse)
  for name in asked { _ = form.optional(name, Input.float) }
  _ = form.finish()
}

fn record(names: [Text]) -> Value {
  :record(Map.of(names, name => (copy name, Value.float(0.5))))
}

// Returns the failures of some rows, and panics if they took ten seconds to find.
fn refuse_in_time(take rows: List<Value>, asked: [Text], what: Str) -> List<Failure> {
  start = Clock.monotonic()
  _ = validate.run(
    :list(rows),
    (input: Input) => input.list(row => check_row(row, asked)),
  ) catch report {
    elapsed = Clock.monotonic() - start
    Console.print("{what}: {elapsed}")
    if elapsed >= 10s { panic("too slow for {what}") }
    return report.failures
  }

  panic("no failure for {what}")
}

fn absorbances(stem: Str) -> List<Text> { List.filled_by(901, n => "{stem}_{200 + n}") }

fn confirm_miscased_headings() {
  asked = absorbances("absorbance")
  row = record(absorbances("Absorbance"))
  found = refuse_in_time(List.filled(2_000, row), asked, "miscased headings")
  last = `[1999].Absorbance_1100: isn't a known field (did you mean "absorbance_1100"?)`
  confirm(found.size == 1_802_000 and "{found[found.size - 1]}" == last, "miscased headings")
}

fn confirm_versioned_genes() {
  asked = List.filled_by(20_000, n => "ENSG{n.zero_pad(11)}")
  found = refuse_in_time([record(asked.map(name => "{name}.1"))], asked, "versioned genes")
  confirm(found.size == 20_000, "versioned genes")
  confirm(found.all(failure => failure.reason is :unknown_field(none)), "a versioned gene")
}

table Slip     | is_near: Bool {
  miscase      | true
  add          | true
  drop         | true
  replace      | true
  swap         | true
  swap_and_add | false
}

fn misspelled(name: Str, slip: Slip, edit rng: random.Rng) -> Text {
  var chars = name.char_list()
  at = rng.below(chars.size - 1)
  match slip {
    :miscase => {}
    :add => chars.insert(at, '?')
    :drop => _ = chars.remove(at)
    :replace => chars[at] = '?'
    :swap => chars.swap(at, at + 1)
    :swap_and_add => {
      chars.swap(at, at + 1)
      chars.insert(at + 1, '?')
    }
  }

  // This keeps it from being another of the form's names.
  chars.map(char => "{char}").join("").upper_ascii()
}

fn letter(number: Int) -> Char { Char.of(u32(0x20000 + number)) else panic("no such letter") }

// Comparing each pair of names would take about a minute for any one of these. Names that differ in
// one letter of a large alphabet are all near one another, so they can't just be sorted into
// groups.
fn confirm_any_slip() {
  var rng = random.new(1)
  numbered = List.filled_by(40_000, n => "well_{n}_mass")
  lettered = List.filled_by(40_000, n => "well_{letter(n)}_mass")
  for asked in [numbered, lettered] {
    for slip in Slip.all {
      row = record(asked.map(name => misspelled(name, slip, edit rng)))
      found = refuse_in_time([row], asked, slip.name)
      is_suggested = found.all(failure => failure.reason is :unknown_field(some(_)))
      confirm(is_suggested == slip.is_near, slip.name)
    }
  }
}

fn confirm_different_slips() {
  var rng = random.new(2)
  asked = absorbances("absorbance")
  rows = List.filled_by(2_000, _ => record(asked.map(name => misspelled(name, :add, edit rng))))
  found = refuse_in_time(rows, asked, "other slips in each row")
  confirm(
    found.count(failure => failure.reason is :unknown_field(some(_))) == 1_802_000,
    "other slips in each row",
  )
}

fn main() {
  confirm_different_slips()
  confirm_any_slip()
  confirm_versioned_genes()
  confirm_miscased_headings()
}
