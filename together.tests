import ./tests/helpers { complaints }

fn small_and_even(input: Raw) -> (Int, Int) { input.both(same => same.int(max: 9), even) }

test "both returns two values, or the failures of each validator in turn" {
  expect run(:int(8), small_and_even) == (8, 8)
  expect complaints("10", small_and_even) == ["must be at most 9"]
  expect complaints("9", small_and_even) == ["odd"]
  expect complaints("11", small_and_even) == ["must be at most 9", "odd"]
}

fn short_address(input: Raw) -> Text {
  text = input.text()
  input.ensure_all([(text.has('@'), :no_at_sign), (text.size <= 3, :too_wide)])
  text
}

test "ensure_all reports each condition that's false, in order" {
  expect run(:text("a@b"), short_address) == "a@b"
  expect complaints(`"ann@b"`, short_address) == ["too_wide"]
  expect complaints(`["abcd"]`, input => input.list(short_address))
    == ["[0]: no_at_sign", "[0]: too_wide"]
}
