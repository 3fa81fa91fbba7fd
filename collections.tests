import ./tests/helpers { complaints }

test "an optional is none for null, and is checked otherwise" {
  expect run(:null, (input: Raw) => input.optional(even)) is none
  expect run(:int(2), (input: Raw) => input.optional(even)) == 2
  expect complaints("3", input => input.optional(even)) == ["odd"]
}

test "a list returns its items in order" {
  expect run(parse("[4, 2, 6]"), (input: Raw) => input.list(even, 3, 3)) == [4, 2, 6]
  expect run(parse("[]"), (input: Raw) => input.list(even)).is_empty()
  expect complaints("\{}", input => input.list(even)) == ["must be a list"]
}

test "every bad item is reported, at its own index" {
  expect complaints(`[[1, 2], 5, [], [2, "x", 3]]`, input => input.list(row => row.list(even)))
    == ["[0][0]: odd", "[1]: must be a list", "[3][1]: must be a whole number", "[3][2]: odd"]
}

test "a list of the wrong size still has its items checked" {
  expect complaints("[1]", input => input.list(even, min: 2))
    == ["must have at least 2 items", "[0]: odd"]
  expect complaints("[2, 1]", input => input.list(even, max: 1))
    == ["must have at most 1 item", "[1]: odd"]
}

test "a dictionary keeps its names, in the input's order" {
  counts = run(parse(`{"b": 2, "a": 4}`), (input: Raw) => input.dictionary(even, 2, 2))
  expect counts.keys() == ["b", "a"] and counts.values() == [2, 4]
  expect complaints("[]", input => input.dictionary(even)) == ["must be a record"]
  expect complaints("\{}", input => input.dictionary(even, min: 1)) == ["must have at least 1 item"]
  expect complaints(`{"b": 1, "c": 2, "a": 3}`, input => input.dictionary(even, max: 2))
    == ["must have at most 2 items", "b: odd", "a: odd"]
}

fn nesting(input: Raw) -> Int { 1 + input.list(nesting).sum() }

test "a failure deep in a tree has its whole path" {
  depth = 2_000
  source = "[".repeat(depth) + "1" + "]".repeat(depth)
  deep = Value.from_json(source, json.Options { max_depth: depth })
  expect run(deep, nesting) fails Invalid { failures: [failure] }
    and failure.path == List.filled(depth, Frozen.of(Step.index(0)))
}
