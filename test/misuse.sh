#!/bin/sh
# Shows that a validator which could lose failures, or get at an unchecked value, doesn't compile.
set -eu

mkdir -p tmp
file="tmp/misuse_$$.stet"
trap 'rm -f "$file"' EXIT

# Checks a user's program whose validator starts a form, and goes on with the given lines.
check() {
  cat > "$file" <<END
import validate { Value }

type Problem = too_old
type Input = validate.Input<Problem>

fn check_age(input: Input) -> Int {
  var form = input.record()
  age = form.field("age", Input.int)
$1
}

fn main() {
  Console.print("{validate.run(Value.null, check_age)}")
}
END
  stet check "$file" 2>&1
}

# It has to be refused with this code and no other, so that a slip in the program can't pass for it.
refuses() {
  if output=$(check "$3"); then
    echo "compiled: $1"
    exit 1
  fi

  codes=$(echo "$output" | sed -n 's/.*: error: \([a-z-]*\):.*/\1/p' | sort -u)
  if [ "$codes" != "$2" ]; then
    echo "not refused as $2: $1"
    echo "$output"
    exit 1
  fi
}

output=$(check '  form.finish().get(age)') || {
  echo "a finished form was refused"
  echo "$output"
  exit 1
}

refuses "a form that's never finished" not-finished '  Int(age.has_passed())'

refuses "a return before finish" not-finished '  if not age.has_passed() { return 0 }
  form.finish().get(age)'

refuses "a failure before finish" not-finished '  if not age.has_passed() { fail Problem.too_old }
  form.finish().get(age)'

refuses "a call that can fail before finish" not-finished '  _ = input.text()
  form.finish().get(age)'

refuses "a form that's replaced by a new one" not-finished '  form = input.record() catch _ { panic("it was a record") }
  form.finish().get(age)'

refuses "a check after finish" use-after-move '  passed = form.finish()
  _ = form.field("name", Input.text)
  passed.get(age)'

refuses "a list of rows that's never finished" not-finished '  _ = form.field("scores", field => {
    var rows = field.rows(Input.int)
    rows.key(row => row.field("id", Input.int))
  })

  form.finish().get(age)'

refuses "one that came with a column" not-finished '  _ = form.field("scores", field => {
    (rows, ids) = field.rows_with_column<Int, Int>((row, _) => row.int(), row => row.field("id", Input.int))
    ids.has_passed()
  })

  form.finish().get(age)'

refuses "clearing a form's failures" private-field '  form.failures.clear()
  form.finish().get(age)'

refuses "reading a field without get" private-field '  _ = form.finish() catch _ { return age.value else 0 }
  0'

refuses "making a Passed" private-field '  _ = form.finish() catch _ { return validate.Passed<Problem> {}.get(age) }
  0'

refuses "emptying a report" private-field '  passed = form.finish() catch report {
    var edited = report
    edited.failures.clear()
    fail edited
  }

  passed.get(age)'
