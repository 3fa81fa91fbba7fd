import random

test "a name is near if only its case differs, or it's one edit away" {
  name = each("TARE_GRAMS", "tare_gram", "tare_gramss", "Tare_grans", "tare_grmas")
  expect is_near(name, "tare_grams") and is_near("tare_grams", name)
}

test "two edits are too many" {
  expect not is_near(each("tare_gra", "atre_grmas", "rate_grams", "colour", ""), "tare_grams")
}

test "an edit is of a code point, and only ASCII letters have a case" {
  expect is_near("große", "größe") and is_near("grßöe", "größe") and is_near("🦦", "")
  expect not is_near("grosse", "größe") and not is_near("ÖÄ", "öä")
  expect not is_near("e\u{301}", "é")
}

test "of several near names, one that needs no edit wins, and then the first in byte order" {
  names: List<Text> = ["pi", "ph", "ah", "zone"]
  candidates = if each(false, true) { names.reversed() } else { names }
  expect nearest("pH", candidates) == "ph"
  expect nearest("h", candidates) == "ah"
  expect nearest("id", candidates) is none
}

// Every name of up to this many characters. The last two letters start with the same byte.
fn all_names(max_size: Size) -> List<Text> {
  var names: List<Text> = [""]
  for _ in 0..max_size {
    names = names.flat_map(name => "aAbéÉ".chars.map(char => "{name}{char}"))
    names.push("")
  }

  names
}

// The textbook table of distances between prefixes.
fn edit_distance(a: [Char], b: [Char]) -> Int {
  var edits = List.filled_by(a.size + 1, i => List.filled_by(b.size + 1, j => i + j))
  for i, x in a {
    for j, y in b {
      var least = min(edits[i][j] + Int(x != y), min(edits[i][j + 1], edits[i + 1][j]) + 1)
      if i > 0 and j > 0 and x == b[j - 1] and y == a[i - 1] {
        least = min(least, edits[i - 1][j - 1] + 1)
      }

      edits[i + 1][j + 1] = least
    }
  }

  edits[a.size][b.size]
}

test "every pair of short names is near exactly if its edit distance is at most 1" {
  names = all_names(4)
  others = all_names(3)
  for a in names {
    for b in others {
      expected = edit_distance(a.lower_ascii().char_list(), b.lower_ascii().char_list()) <= 1
      expect is_near(a, b) == expected and is_near(b, a) == expected
    }
  }
}

test "an index suggests what a search does, and leads straight to a near name" (seed: u64) {
  var rng = random.new(seed)
  names = all_names(4)
  candidates = List.filled_by(max_unindexed + 1, _ => copy names[rng.below(names.size)])
  finder = Finder(candidates, names.size)
  index = finder.index else panic("there are enough names for an index")
  for _ in 0..50 {
    name = names[rng.below(names.size)]
    expect finder.nearest(name) == nearest(name, candidates)

    // Only the empty name has no gap in common with itself.
    if name.is_empty() { continue }
    first = finder.candidates.find_where(candidate => is_near(name, candidate))
    expect index.first_near(Hashes(name), candidates.size) == (first else candidates.size)
  }
}
