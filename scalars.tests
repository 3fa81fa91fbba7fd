import ./tests/helpers { complaints }

fn raw(value: Value) -> Raw { Input { value } }

test "a scalar isn't converted from another kind" {
  expect complaints(each("null", "1", `"true"`), Input.bool) == ["must be true or false"]
  expect complaints(each("null", "3.0", `"3"`), Input.int) == ["must be a whole number"]
  expect complaints(each("null", "true", `"3"`), Input.float) == ["must be a number"]
  expect complaints(each("null", "3", `["a"]`), Input.text) == ["must be text"]
  expect raw(:bool(true)).bool() and not raw(:bool(false)).bool()
}

test "an int's limits are inclusive" {
  number = each(1, 9)
  expect raw(:int(number)).int(1, 9) == number
  expect complaints("0", input => input.int(1, 9)) == ["must be at least 1"]
  expect complaints("10", input => input.int(1, 9)) == ["must be at most 9"]
}

test "a float's limits are inclusive, and an int will do" {
  expect raw(:float(0.5)).float(0.5, 2) == 0.5 and raw(:int(2)).float(0.5, 2) == 2
  expect complaints("0.25", input => input.float(0.5, 2)) == ["must be at least 0.5"]
  expect complaints("3", input => input.float(0.5, 2)) == ["must be at most 2"]
}

test "a limit that isn't given refuses nothing" {
  whole = each(Int.min_value(), Int.max_value())
  expect raw(:int(whole)).int() == whole and raw(:text("{whole}")).parse_int() == whole
  number = each(-F64.max_value(), F64.max_value())
  expect raw(:float(number)).float() == number and raw(:float(number)).parse_float() == number
  expect raw(:text("")).text() == ""
}

test "NaN and infinity are never numbers, and a NaN limit lets nothing through" {
  nan = 0.0 / 0.0
  infinity = F64.infinity()
  expect raw(:float(each(nan, infinity, -infinity))).float(-infinity, infinity) fails _
  expect raw(:float(1)).float(min: nan) fails _
  expect raw(:float(1)).float(max: nan) fails _
}

test "text is measured in characters and not bytes" {
  expect raw(:text("Zoë")).text(3, 3) == "Zoë"
  expect complaints(`""`, input => input.text(min: 1)) == ["must have at least 1 character"]
  expect complaints(`"Zoë"`, input => input.text(max: 2)) == ["must have at most 2 characters"]
}

test "a whole number can be parsed from text" {
  expect raw(parse(each("42", `"42"`, `" +42 "`))).parse_int() == 42
  bad = each(`""`, `"4.0"`, `"4 2"`, `"9223372036854775808"`, "null")
  expect complaints(bad, Input.parse_int) == ["must be a whole number"]
  expect complaints(each("0", `"0"`), input => input.parse_int(1, 9)) == ["must be at least 1"]
  expect complaints(each("10", `"10"`), input => input.parse_int(1, 9)) == ["must be at most 9"]
}

test "a float can be parsed from text" {
  expect raw(parse(each("2.5", `"2.5"`, `" 25e-1 "`))).parse_float() == 2.5
  bad = each(`""`, `"2,5"`, `"nan"`, `"inf"`, `"1e999"`, "null")
  expect complaints(bad, Input.parse_float) == ["must be a number"]
  expect complaints(each("0", `"0"`), input => input.parse_float(1, 9)) == ["must be at least 1"]
  expect complaints(each("10", `"10"`), input => input.parse_float(1, 9)) == ["must be at most 9"]
}

type Plan = free | team

test "a choice is a word or one of the user's cases" {
  expect raw(:text("team")).one_of(Plan.all) == :team
  expect raw(:text("g")).one_of(["mg", "g"]) == "g"
  expect complaints(`"Team"`, input => input.one_of(Plan.all)) == ["must be one of free, team"]
  expect complaints("1", input => input.one_of(Plan.all)) == ["must be text"]
}

fn codes(count: Size) -> List<Text> { List.filled_by(count, index => "T{index + 1}") }

test "a failure lists the first 20 choices, and counts the rest" {
  listed = "must be one of T1, T2, T3, T4, T5, T6, T7, T8, T9, T10, "
    + "T11, T12, T13, T14, T15, T16, T17, T18, T19, T20"
  expect complaints(`"x"`, input => input.one_of(codes(20))) == [listed]
  expect complaints(`"x"`, input => input.one_of(codes(21))) == ["{listed}, or 1 more"]
  expect complaints(`"x"`, input => input.one_of(codes(2_000))) == ["{listed}, or 1980 more"]
}

test "a choice is accepted whether or not a failure would list it" {
  code = each("T1", "T20", "T21", "T2000")
  expect raw(:text(code)).one_of(codes(2_000)) == code
}

test "any number that's printed is parsed back" (whole: Int, number: F64) {
  expect raw(:text("{whole}")).parse_int() == whole
  if number.is_finite() { expect raw(:text("{number}")).parse_float() == number }
}

test "only ASCII spaces are trimmed, and only around a number" {
  expect raw(:text("\t7\r\n")).parse_int() == 7 and raw(:text("\t7\r\n")).parse_float() == 7
  expect raw(:text("\u{a0}7")).parse_int() fails _ and raw(:text("\u{a0}7")).parse_float() fails _
  expect raw(:text(" g ")).text() == " g " and raw(:text(" g ")).one_of(["g"]) fails _
}
