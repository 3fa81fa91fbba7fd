// How the programs that test a build check an answer, since `expect` is only for tests.

pub fn confirm(holds: Bool, what: Str) {
  if not holds { panic("wrong answer for {what}") }
}
