// Finds the name that a misspelled one was meant to be.

// Returns the best of the candidates that are near a name, if any are.
pub fn nearest(name: Str, candidates: [Text]) -> Text? {
  var best: Text? = none
  for candidate in candidates {
    if not is_near(name, candidate) { continue }
    if best is some(rival) and not is_better(candidate, rival, name) { continue }
    best = candidate
  }

  best
}

// A name that needs no edit wins. Ties go by byte order, and not by which came first, so that
// reordering a form's checks doesn't change what's suggested.
fn is_better(one: Str, other: Str, name: Str) -> Bool {
  (not is_same(one.chars, name.chars), one) < (not is_same(other.chars, name.chars), other)
}

// Says whether two names are equal or one edit apart, ignoring the case of ASCII letters. This
// allocates nothing and stops at the end of the shorter, since either may be huge.
pub fn is_near(one: Str, other: Str) -> Bool {
  var a = one.chars, b = other.chars
  loop {
    (from_a, from_b) = (a, b)
    (x, y) = (next_folded(edit a), next_folded(edit b))
    if x != y {
      // The edit has to be here: a replacement, a drop, an addition or a swap.
      if is_same(a, b) or is_same(a, from_b) or is_same(from_a, b) { return true }
      return next_folded(edit a) == y and next_folded(edit b) == x and is_same(a, b)
    }

    if x is none { return true }
  }
}

// Says whether the characters that are left differ at most in the case of ASCII letters.
fn is_same(one: Chars, other: Chars) -> Bool {
  var a = one, b = other
  loop {
    x = next_folded(edit a)
    if x != next_folded(edit b) { return false }
    if x is none { return true }
  }
}

fn next_folded(edit chars: Chars) -> Char? { chars.next()?.lower_ascii() }
