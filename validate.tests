// The helpers that the tests of every part share.
import ./tests/helpers { Problem, complaints }

type Raw = Input<Problem>

fn parse(source: Str) -> Value { Value.from_json(source) }

fn even(input: Raw) -> Int {
  number = input.int()
  if number % 2 != 0 { fail Problem.odd }
  number
}

data Email { user: Text, domain: Text }

fn email(input: Raw) -> Email {
  address = input.text()
  (user, rest) = address.cut('@')
  Email { user, domain: rest else fail Problem.no_at_sign }
}

test "a validator returns the user's own type" {
  expect run(:text("ann@example.org"), email) == Email { user: "ann", domain: "example.org" }
}

test "a validator fails with the user's own error, or with a stock check's" {
  expect run(:text("ann"), email) fails Invalid {
    failures: [Failure { path: [], reason: :custom(:no_at_sign) }],
  }

  expect run(:int(1), email) fails Invalid {
    failures: [Failure { path: [], reason: :expected(:text) }],
  }
}

test "a stock failure can be replaced by the user's own" {
  expect complaints("1", input => input.text() catch _ { fail Problem.no_at_sign })
    == ["no_at_sign"]
}
