test "JSON becomes a tree, and a record keeps the order of its fields" {
  value = Value.from_json(`{"b": [1, 2.5, null], "a": {"ok": true, "name": "Zo\u00eb"}}`)
  :record(fields) = value else panic("not a record")
  expect fields.keys() == ["b", "a"]
  expect fields["b"] == :list([:int(1), :float(2.5), :null])
  expect fields["a"] == :record(Map.of_pairs([("ok", :bool(true)), ("name", :text("Zoë"))]))
}

test "only a number that's written whole, and fits, is an int" {
  expect Value.from_json("9223372036854775807") == :int(Int.max_value())
  expect Value.from_json("9223372036854775808") == :float(9223372036854775808.0)
  expect Value.from_json("-9223372036854775808") == :int(Int.min_value())
  expect Value.from_json(each("3.0", "3e0", "3E0", "30e-1")) == :float(3.0)
}

test "JSON that can't be read without a guess is refused" {
  expect Value.from_json(each("", "[1,", "1e999", `{"a": 1, "a": 2}`)) fails json.Error
}

test "the caller chooses how deep JSON may be" {
  deep = "[".repeat(101) + "]".repeat(101)
  expect Value.from_json(deep) fails json.Error { cause: :too_deep, .. }
  expect Value.from_json(deep, json.Options { keep_deeper_raw: true }) fails json.Error
  expect Value.from_json(deep, json.Options { max_depth: 101 }) succeeds
}
