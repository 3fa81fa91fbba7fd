// Finds the nearest candidate for each of many names, without comparing every pair.
//
// A *cut* splits a name in two, and a *gap* does that and drops the character between the halves.
// Two names are near just if they have a gap in common, or one's gap is the other's cut, or they
// have a cut in common, perhaps once the characters beside it are swapped.
part of near

// Indexing a name takes about as long as comparing it with this many others.
const max_unindexed = 32

// With an index, the candidates are in byte order, so that the first one to fit is the best.
pub type Finder { candidates: List<Text>, index: Index? }
  claim if @index is some(index) {
    @candidates.is_sorted()
      and every position, candidate in @candidates { index.covers(spelling(candidate), position) }
  }

// The position of the first candidate that has each cut and each gap.
type Index { cuts: Map<Split, Size>, gaps: Map<Split, Size> }

// The hashes of two halves. A collision only makes a search start too early.
type Split = (u64, u64)

// `name_count` is how many names will be looked up.
pub fn Finder.new(take candidates: List<Text>, name_count: Int) -> Finder {
  claim every name: Text { result.suggestion(name) == suggestion(name, candidates) }

  if min(candidates.size, name_count) <= max_unindexed { return Finder { candidates, index: none } }

  spec given = candidates
  sorted = candidates.sorted()
  var index = Index { cuts: Map(), gaps: Map() }
  for position, candidate in sorted {
    invariant every done in 0..position { index.covers(spelling(sorted[done]), done) }
    invariant index.ends_by(position)

    spec before = index
    index.add(Hashes(candidate), position)
    prove every done in 0..position { index.covers(spelling(sorted[done]), done) } by {
      still_covers(before, index, spelling(sorted[done]), done)
    }
  }

  prove every name: Text { suggestion(name, sorted) == suggestion(name, given) }

  Finder { candidates: sorted, index }
}

// Returns the best of the candidates that are near a name, if any are.
pub fn Finder.nearest(self, name: Str) -> Text? {
  claim result == @suggestion(name)

  index = @index else return nearest(name, @candidates)
  hashes = Hashes(name)
  end = @candidates.size
  first_same = earlier(end, index.cuts, hashes.cut(0))

  for at in first_same..end {
    invariant every other in 0..at { spelling(@candidates[other]) != spelling(name) }

    proof starts_whole(name)
    if is_same(@candidates[at].chars, name.chars) {
      prove are_near(name, @candidates[at])
      return @candidates[at]
    }
  }

  first_near = index.first_near(hashes, end)
  prove every at in 0..first_near { not are_near(name, @candidates[at]) } by {
    near_name_is_reached(index, spelling(name), spelling(@candidates[at]), at, first_near)
  }

  for at in first_near..end {
    invariant every other in 0..at { not are_near(name, @candidates[other]) }

    if is_near(name, @candidates[at]) { return @candidates[at] }
  }

  none
}

fn Index.add(edit self, hashes: Hashes, position: Size) {
  proved require @ends_by(position)
  claim @ends_by(position) and @extends(old self) and @covers(hashes.codes, position)

  for at in 0..hashes.codes.size + 1 {
    invariant @ends_by(position) and @extends(old self)
    invariant every done in 0..at { @covers_at(hashes.codes, done, position) }

    _ = @cuts.get_or_insert(hashes.cut(at), position)
    if at < hashes.codes.size { _ = @gaps.get_or_insert(hashes.gap(at), position) }
  }
}

// Returns the position of the first candidate that may be one edit from a name, or else `end`.
fn Index.first_near(self, hashes: Hashes, end: Size) -> Size {
  claim result <= end
  claim every at in 0..hashes.codes.size + 1 { @has_no_edit_before(hashes.codes, at, result) }

  var first = end
  for at in 0..hashes.codes.size + 1 {
    invariant every done in 0..at { @has_no_edit_before(hashes.codes, done, first) }

    first = earlier(first, @gaps, hashes.cut(at))  // The name lacks a character.
    if at < hashes.codes.size {
      first = earlier(first, @cuts, hashes.gap(at))  // It has one too many.
      first = earlier(first, @gaps, hashes.gap(at))  // It has a wrong one.
    }

    if at + 1 < hashes.codes.size { first = earlier(first, @cuts, hashes.swapped(at)) }
  }

  first
}

fn earlier(position: Size, firsts: Map<Split, Size>, split: Split) -> Size {
  if firsts.get(split) is some(first) { min(first, position) } else { position }
}

// A name's code points, with ASCII letters in lowercase, and the hash of all that's before and
// after each position. With those, no split has to read the name again.
type Hashes { codes: List<Int>, before: List<u64>, after: List<u64> }
  where before.size == codes.size + 1 and after.size == codes.size + 1
  claim every at in 0..@codes.size + 1 {
    @before[at] == hash_forward(@codes[..at]) and @after[at] == hash_backward(@codes[at..])
  }

fn Hashes.new(name: Str) -> Hashes {
  claim result.codes == spelling(name)

  codes = name.chars.map(char => Int(char.lower_ascii()))
  var before = List.filled(codes.size + 1, u64(0)), after = List.filled(codes.size + 1, u64(0))
  for at, code in codes {
    invariant every done in 0..at + 1 { before[done] == hash_forward(codes[..done]) }

    before[at + 1] = mix(before[at], u64(code))
  }

  for at, code in reverse codes {
    invariant every done in at..codes.size + 1 { after[done] == hash_backward(codes[done..]) }

    after[at] = mix(after[at + 1], u64(code))
  }

  Hashes { codes, before, after }
}

fn Hashes.cut(self, at: Size) -> Split {
  require at <= @codes.size
  claim result == cut_at(@codes, at)

  (@before[at], @after[at])
}

fn Hashes.gap(self, at: Size) -> Split {
  require at < @codes.size
  claim result == gap_at(@codes, at)

  (@before[at], @after[at + 1])
}

// The cut between the character at this position and the next, once they're swapped.
fn Hashes.swapped(self, at: Size) -> Split {
  require at + 1 < @codes.size
  claim result == swapped_at(@codes, at)

  (mix(@before[at], u64.wrap(@codes[at + 1])), mix(@after[at + 2], u64.wrap(@codes[at])))
}

// Names come from the input, so this folds a wide product, which can't be run backward to find one
// with a chosen hash.
fn mix(hash: u64, code: u64) -> u64 {
  a = hash ^ code ^ 0x9e37_79b9_7f4a_7c15
  b = a.rotate_left(32) ^ 0xd1b5_4a32_d192_ed03
  (a *% b) ^ a.mul_high(b)
}

// What should be suggested for a name.
pub spec fn Finder.suggestion(self, name: Str) -> Text? { suggestion(name, @candidates) }

spec fn hash_forward(codes: [Int]) -> u64 {
  last = codes.last() else return 0
  mix(hash_forward(codes[..codes.size - 1]), u64.wrap(last))
}

spec fn hash_backward(codes: [Int]) -> u64 {
  first = codes.first() else return 0
  mix(hash_backward(codes[1..]), u64.wrap(first))
}

spec fn cut_at(codes: [Int], at: Int) -> Split {
  require 0 <= at <= codes.size

  (hash_forward(codes[..at]), hash_backward(codes[at..]))
}

spec fn gap_at(codes: [Int], at: Int) -> Split {
  require 0 <= at < codes.size

  (hash_forward(codes[..at]), hash_backward(codes[at + 1..]))
}

spec fn swapped_at(codes: [Int], at: Int) -> Split {
  require 0 <= at < codes.size - 1

  (hash_forward(codes[..at] + [codes[at + 1]]), hash_backward([codes[at]] + codes[at + 2..]))
}

// Says whether a split leads to a position before this one.
spec fn leads_before(firsts: Map<Split, Size>, split: Split, position: Int) -> Bool {
  firsts.get(split) is some(first) and first < position
}

// Says whether each cut and gap of a candidate leads to its position, or an earlier one.
spec fn Index.covers(self, codes: [Int], position: Int) -> Bool {
  opaque
  every at in 0..codes.size + 1 { @covers_at(codes, at, position) }
}

spec fn Index.covers_at(self, codes: [Int], at: Int, position: Int) -> Bool {
  require 0 <= at <= codes.size

  leads_before(@cuts, cut_at(codes, at), position + 1)
    and if at < codes.size { leads_before(@gaps, gap_at(codes, at), position + 1) }
}

// Says whether no edit at this place in a name leads to a position before `first`.
spec fn Index.has_no_edit_before(self, codes: [Int], at: Int, first: Int) -> Bool {
  require 0 <= at <= codes.size

  not leads_before(@gaps, cut_at(codes, at), first)
    and (if at < codes.size {
      not leads_before(@cuts, gap_at(codes, at), first)
        and not leads_before(@gaps, gap_at(codes, at), first)
    })
    and if at + 1 < codes.size { not leads_before(@cuts, swapped_at(codes, at), first) }
}

spec fn Index.ends_by(self, position: Int) -> Bool {
  (every _, first in @cuts { first <= position }) and every _, first in @gaps { first <= position }
}

spec fn Index.extends(self, before: Index) -> Bool {
  (every split, first in before.cuts { @cuts.get(split) == first })
    and every split, first in before.gaps { @gaps.get(split) == first }
}

proof fn still_covers(before: Index, after: Index, codes: [Int], position: Int) {
  require before.covers(codes, position), after.extends(before)
  claim after.covers(codes, position)
}

// The index never leads past a candidate that's one edit away, whatever collides.
proof fn near_name_is_reached(
  index: Index,
  name: [Int],
  candidate: [Int],
  position: Int,
  first: Int,
) {
  require index.covers(candidate, position), position < first, name != candidate
  require every at in 0..name.size + 1 { index.has_no_edit_before(name, at, first) }
  claim not are_within_one_edit(name, candidate)

  prove every at in 0..=min(name.size, candidate.size) { not has_edit_at(name, candidate, at) } by {
    edit_shares_a_split(name, candidate, at)
  }
}

proof fn edit_shares_a_split(a: [Int], b: [Int], at: Int) {
  claim if has_edit_at(a, b, at) {
    (at < a.size and gap_at(a, at) == cut_at(b, at))
      or (at < b.size and cut_at(a, at) == gap_at(b, at))
      or (at < a.size and at < b.size and gap_at(a, at) == gap_at(b, at))
      or (at + 1 < a.size and at + 1 < b.size and swapped_at(a, at) == cut_at(b, at + 1))
  }
}
