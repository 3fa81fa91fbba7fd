// Finds the nearest candidate for each of many names, without comparing every pair.
//
// A *cut* splits a name in two, and a *gap* does that and drops the character between the halves.
// Two names are near just if they have a gap in common, or one's gap is the other's cut, or they
// have a cut in common, perhaps once the characters beside it are swapped.
part of near

// Indexing a name takes about as long as comparing it with this many others.
const max_unindexed = 32

// With an index, the candidates are in byte order, so that the first one to fit is the best.
pub type Finder { candidates: List<Text>, index: Index? }

// The position of the first candidate that has each cut and each gap.
type Index { cuts: Map<Split, Size>, gaps: Map<Split, Size> }

// The hashes of two halves. A collision only makes a search start too early.
type Split = (u64, u64)

// `name_count` is how many names will be looked up.
pub fn Finder.new(take candidates: List<Text>, name_count: Int) -> Finder {
  if min(candidates.size, name_count) <= max_unindexed { return Finder { candidates, index: none } }

  sorted = candidates.sorted()
  var index = Index { cuts: Map(), gaps: Map() }
  for position, candidate in sorted { index.add(Hashes(candidate), position) }
  Finder { candidates: sorted, index }
}

// Returns the best of the candidates that are near a name, if any are.
pub fn Finder.nearest(self, name: Str) -> Text? {
  index = @index else return nearest(name, @candidates)
  hashes = Hashes(name)
  if index.cuts.get(hashes.cut(0)) is some(start) {
    for at in start..@candidates.size {
      if is_same(@candidates[at].chars, name.chars) { return @candidates[at] }
    }
  }

  for at in index.first_near(hashes, @candidates.size)..@candidates.size {
    if is_near(name, @candidates[at]) { return @candidates[at] }
  }

  none
}

fn Index.add(edit self, hashes: Hashes, position: Size) {
  for at in 0..hashes.codes.size + 1 { _ = @cuts.get_or_insert(hashes.cut(at), position) }
  for at in 0..hashes.codes.size { _ = @gaps.get_or_insert(hashes.gap(at), position) }
}

// Returns the position of the first candidate that may be near a name, or else `end`.
fn Index.first_near(self, hashes: Hashes, end: Size) -> Size {
  var first = end
  for at in 0..hashes.codes.size + 1 {
    first = earlier(first, @gaps, hashes.cut(at))  // The name lacks a character.
    if at < hashes.codes.size {
      first = earlier(first, @cuts, hashes.gap(at))  // It has one too many.
      first = earlier(first, @gaps, hashes.gap(at))  // It has a wrong one.
    }

    if at + 1 < hashes.codes.size { first = earlier(first, @cuts, hashes.swapped(at)) }
  }

  first
}

fn earlier(position: Size, firsts: Map<Split, Size>, split: Split) -> Size {
  if firsts.get(split) is some(first) { min(first, position) } else { position }
}

// A name's code points, with ASCII letters in lowercase, and the hash of all that's before and
// after each position. With those, no split has to read the name again.
type Hashes { codes: List<Int>, before: List<u64>, after: List<u64> }
  where before.size == codes.size + 1 and after.size == codes.size + 1

fn Hashes.new(name: Str) -> Hashes {
  codes = name.chars.map(char => Int(char.lower_ascii()))
  var before = List.filled(codes.size + 1, u64(0)), after = List.filled(codes.size + 1, u64(0))
  for at, code in codes { before[at + 1] = mix(before[at], code) }
  for at, code in reverse codes { after[at] = mix(after[at + 1], code) }
  Hashes { codes, before, after }
}

fn Hashes.cut(self, at: Size) -> Split {
  require at <= @codes.size

  (@before[at], @after[at])
}

fn Hashes.gap(self, at: Size) -> Split {
  require at < @codes.size

  (@before[at], @after[at + 1])
}

// The cut between the character at this position and the next, once they're swapped.
fn Hashes.swapped(self, at: Size) -> Split {
  require at + 1 < @codes.size

  (mix(@before[at], @codes[at + 1]), mix(@after[at + 2], @codes[at]))
}

// Names come from the input, so this folds a wide product, which can't be run backward to find one
// with a chosen hash.
fn mix(hash: u64, code: Int) -> u64 {
  a = hash ^ u64.wrap(code) ^ 0x9e37_79b9_7f4a_7c15
  b = a.rotate_left(32) ^ 0xd1b5_4a32_d192_ed03
  (a *% b) ^ a.mul_high(b)
}
