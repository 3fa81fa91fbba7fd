type Problem = stale

fn path_text(path: List<Step>) -> Text {
  Failure<Problem> { path, reason: :custom(:stale) }.path_text()
}

test "a path is written as it would be in code" {
  expect path_text([]) == ""
  expect path_text([:field("samples"), :index(2), :field("mass_mg")]) == "samples[2].mass_mg"
  expect path_text([:index(0), :index(1), :field("id")]) == "[0][1].id"
}

test "an odd name can't pass for another path, or start a new line" {
  expect path_text([:field("a.b")]) == `["a.b"]`
  expect path_text([:field("a"), :field("")]) == `a[""]`
  expect path_text([:field("x\nname")]) == `["x\nname"]`
}

test "nor can a name hold a Unicode line break, or anything that a terminal acts on" {
  expect path_text([:field("x\u{2028}email: is required")]) == `["x\u{2028}email: is required"]`
  expect path_text([:field("\u{9b}2J")]) == `["\u{9b}2J"]`
  expect path_text([:field("größe")]) == `["größe"]`
}

test "a choice can't start a new line" {
  expect "{Invalid<Problem>.new(:not_one_of(["a\nb: is required", "c"]))}"
    == `must be one of a\u{a}b: is required, c`
}

test "different paths are written differently" (a: List<Step>, b: List<Step>) {
  expect (path_text(a) == path_text(b)) == (a == b)
}

test "a report has a line for each failure" {
  own = Invalid<Problem>.new(:custom(:stale))
  nested = Invalid<Problem>.new(:expected(:int)).under(:index(3)).under(:field("ages"))
  report = Invalid { failures: own.failures + nested.failures }
  expect "{report}" == "stale\nages[3]: must be a whole number"
}
