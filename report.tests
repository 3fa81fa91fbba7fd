type Problem = stale

fn failure_at(path: List<Step>) -> Failure<Problem> {
  Failure { path: path.map(step => Frozen.of(step)), reason: :custom(:stale) }
}

fn path_text(path: List<Step>) -> Text { failure_at(path).path_text() }

test "a path is written as it would be in code" {
  expect path_text([]) == ""
  expect path_text([:field("samples"), :index(2), :field("mass_mg")]) == "samples[2].mass_mg"
  expect path_text([:index(0), :index(1), :field("id")]) == "[0][1].id"
}

test "an odd name can't pass for another path, or start a new line" {
  expect path_text([:field("a.b")]) == `["a.b"]`
  expect path_text([:field("a"), :field("")]) == `a[""]`
  expect path_text([:field("x\nname")]) == `["x\nname"]`
}

test "nor can a name hold a Unicode line break, or anything that a terminal acts on" {
  expect path_text([:field("x\u{2028}email: is required")]) == `["x\u{2028}email: is required"]`
  expect path_text([:field("\u{9b}2J")]) == `["\u{9b}2J"]`
  expect path_text([:field("größe")]) == `["größe"]`
}

test "a choice can't start a new line" {
  expect "{Invalid<Problem>.new(:not_one_of(["a\nb: is required", "c"], 0))}"
    == `must be one of a\u{a}b: is required, c`
}

fn is_one_safe_line(report: Invalid<Problem>) -> Bool {
  not "{report}".chars.any(char => char.is_unsafe_to_print())
}

test "any failure prints as one line that's safe to show" (failure: Failure<Problem>) {
  expect is_one_safe_line(Invalid { failures: [failure] })
}

// Generated text seldom has the rarer of these characters, so this tries them all.
test "that holds for each unsafe character, wherever a failure has text" {
  for code in 0..=0x10_ffff {
    char = Char.of(u32(code)) else continue
    if not char.is_unsafe_to_print() { continue }
    named = Invalid<Problem>.new(:missing).under(:field("a{char}"))
    chosen = Invalid<Problem>.new(:not_one_of(["a{char}"], 1))
    expect is_one_safe_line(named) and is_one_safe_line(chosen)
    expect is_one_safe_line(Invalid<Problem>.new(:unknown_field("a{char}")))
    expect is_one_safe_line(Invalid<Problem>.new(:no_match([named, chosen])))
  }
}

test "different paths are written differently, if names are kept whole" (
  a: List<Step>,
  b: List<Step>,
) {
  whole = [a, b].map(path => failure_at(path).path_text(max_name_bytes: 1 << 56))
  expect (whole[0] == whole[1]) == (a == b)
}

test "a very long name is printed by its two ends, unless the caller allows more" {
  start = "a".repeat(100)
  end = "z".repeat(100)
  expect path_text([:field(start + end)]) == start + end

  long = failure_at([:field("{start}m{end}"), :index(0)])
  expect "{long}" == "[\"{start}\"...\"{end}\"][0]: stale"
  expect long.path_text(max_name_bytes: 201) == "{start}m{end}[0]"
}

test "the ends of a long name are whole characters, and are escaped" {
  expect failure_at([:field("\u{85}émé\n")]).path_text(max_name_bytes: 6) == `["\u{85}"..."é\n"]`
}

test "a report has a line for each failure" {
  own = Invalid<Problem>.new(:custom(:stale))
  nested = Invalid<Problem>.new(:expected(:int)).under(:index(3)).under(:field("ages"))
  report = Invalid { failures: own.failures + nested.failures }
  expect "{report}" == "stale\nages[3]: must be a whole number"
}
