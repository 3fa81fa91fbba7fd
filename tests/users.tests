// Uses of the package that README.md promises, seen from outside it.
import validate { Input, Invalid, Value }

// An error type may be a record, and needn't be printable.
type Taken { name: Text }

port Accounts {
  has(name: Str) -> Bool
}

fn free_name(input: Input<Taken>) -> Text {
  name = input.text()
  if Accounts.has(name) { fail Taken { name } }
  name
}

test "a validator may use a port, and is run once on each value" {
  Accounts.has.answer_next(false)
  Accounts.has.answer_next(true)
  names = Value.from_json(`["ann", "bob"]`)
  expect validate.run(names, (input: Input<Taken>) => input.list(free_name)) fails Invalid {
    failures: [failure],
  }
    and failure.path is [:index(1)]
    and failure.reason == :custom(Taken { name: "bob" })
  expect Accounts.has.calls.size == 2
}
