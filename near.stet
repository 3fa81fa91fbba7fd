// Finds the name that a misspelled one was meant to be.

part finder

// Returns the best of the candidates that are near a name, if any are, by trying each one.
fn nearest(name: Str, candidates: [Text]) -> Text? {
  claim result == suggestion(name, candidates)

  var best: Text? = none
  for at, candidate in candidates {
    invariant best == suggestion(name, candidates[..at])

    if not is_near(name, candidate) { continue }
    if best is some(rival) and not is_better(candidate, rival, name) { continue }
    best = candidate
  }

  best
}

// A name that needs no edit wins. Ties go by byte order, and not by which came first, so that
// reordering a form's checks doesn't change what's suggested.
fn is_better(one: Str, other: Str, name: Str) -> Bool {
  claim result == ranks_before(one, other, name)

  proof starts_whole(one)    // The code reads characters, where the claim has code points.
  proof starts_whole(other)  // Likewise.
  proof starts_whole(name)   // Likewise.
  (not is_same(one.chars, name.chars), one) < (not is_same(other.chars, name.chars), other)
}

// Says whether two names are equal or one edit apart, ignoring the case of ASCII letters. This
// allocates nothing and stops at the end of the shorter, since either may be huge.
pub fn is_near(one: Str, other: Str) -> Bool {
  claim result == are_near(one, other)

  proof starts_whole(one)    // At first, all of the name is left.
  proof starts_whole(other)  // Likewise.
  var a = one.chars, b = other.chars
  loop {
    invariant are_near(one, other) == are_within_one_edit(folded(a), folded(b))
    decreases folded(a).size

    proof first_difference_decides(folded(a), folded(b))
    (from_a, from_b) = (a, b)
    (x, y) = (next_folded(edit a), next_folded(edit b))
    if x != y {
      // The edit has to be here: a replacement, a drop, an addition or a swap.
      if is_same(a, b) or is_same(a, from_b) or is_same(from_a, b) { return true }
      return next_folded(edit a) == y and next_folded(edit b) == x and is_same(a, b)
    }

    if x is none { return true }
  }
}

// Says whether the characters that are left differ at most in the case of ASCII letters.
fn is_same(one: Chars, other: Chars) -> Bool {
  claim result == (folded(one) == folded(other))

  var a = one, b = other
  loop {
    invariant (folded(one) == folded(other)) == (folded(a) == folded(b))
    decreases folded(a).size

    x = next_folded(edit a)
    if x != next_folded(edit b) { return false }
    if x is none { return true }
  }
}

fn next_folded(edit chars: Chars) -> Char? {
  claim match result {
    some(char) => folded(old chars) == [Int(char)] + folded(chars)
    none => folded(old chars).is_empty() and folded(chars).is_empty()
  }

  chars.next()?.lower_ascii()
}

spec fn lower(code: Int) -> Int {
  if 'A' <= code <= 'Z' { code - 'A' + 'a' } else { code }
}

// A name's code points, with ASCII letters in lowercase.
spec fn spelling(name: Str) -> [Int] { utf8_chars(name).map(lower) }

// The same for what's left of a name.
spec fn folded(chars: Chars) -> [Int] { chars.remaining().map(char => Int(char)).map(lower) }

proof fn starts_whole(name: Str) {
  require name.size <= Size.max_items()
  claim folded(name.chars) == spelling(name)
}

pub spec fn are_near(one: Str, other: Str) -> Bool {
  opaque
  are_within_one_edit(spelling(one), spelling(other))
}

spec fn are_within_one_edit(a: [Int], b: [Int]) -> Bool {
  opaque
  a == b or any at in 0..=min(a.size, b.size) { has_edit_at(a, b, at) }
}

spec fn has_edit_at(a: [Int], b: [Int], at: Int) -> Bool {
  0 <= at <= min(a.size, b.size) and a[..at] == b[..at] and starts_with_edit(a[at..], b[at..])
}

// Says whether a's first character was dropped or replaced, b's was added, or two were swapped.
spec fn starts_with_edit(a: [Int], b: [Int]) -> Bool {
  (a.size > 0 and a[1..] == b)
    or (b.size > 0 and a == b[1..])
    or (a.size > 0 and b.size > 0 and a[1..] == b[1..])
    or (a.size > 1 and b.size > 1 and a[0] == b[1] and a[1] == b[0] and a[2..] == b[2..])
}

// An edit could be anywhere, but it's enough to try one where the names first differ.
proof fn first_difference_decides(a: [Int], b: [Int]) {
  claim are_within_one_edit(a, b)
    == if a.first() != b.first() {
      starts_with_edit(a, b)
    } else {
      a.is_empty() or are_within_one_edit(a[1..], b[1..])
    }
}

// What should be suggested for a name: the near candidate that ranks first.
pub spec fn suggestion(name: Str, candidates: [Text]) -> Text? {
  opaque

  claim (result is none) == every candidate in candidates { not are_near(name, candidate) }
  claim if result is some(best) {
    candidates.has(best) and are_near(name, best) and every rival in candidates {
      rival == best or not are_near(name, rival) or ranks_before(best, rival, name)
    }
  }

  last = candidates.last() else return none
  earlier = suggestion(name, candidates[..candidates.size - 1])
  if not are_near(name, last) { return earlier }
  if earlier is some(rival) and not ranks_before(last, rival, name) { earlier } else { last }
}

spec fn ranks_before(one: Str, other: Str, name: Str) -> Bool {
  is_one_exact = spelling(one) == spelling(name)
  is_other_exact = spelling(other) == spelling(name)
  if is_one_exact == is_other_exact { one < other } else { is_one_exact }
}

// It doesn't matter in what order the candidates come, or how often.
pub proof fn same_suggestion(name: Str, one: [Text], other: [Text]) {
  require every candidate in one { other.has(candidate) }
  require every candidate in other { one.has(candidate) }
  claim suggestion(name, one) == suggestion(name, other)
}
