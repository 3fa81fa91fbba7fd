// A set of paths, for telling whether a failure is at the same place as an earlier one.
import ./validate { Step }

// One long name from the input may lie above any number of failures, and hashing each whole path
// would read that name every time. So this numbers a path a step at a time, and doesn't look up the
// steps that it shares with the path before it.
pub type PathSet {
  // The empty path is number 0, and the one that ends with the link at position n is n + 1.
  links: Set<Link>,
  members: Set<Size>,
  // The latest link at each depth, and its path's number.
  latest: List<(Link, Size)>,
  // The path that each number stands for.
  paths: ProofOnly<List<List<Frozen<Step>>>> = proof_only([[]]),
}
  claim @paths.size == @links.size + 1 and @paths[0].is_empty()
  claim every at, link in @links.keys() { is_linked(@paths, link, at + 1) }
  claim every (link, number) in @latest { is_linked(@paths, link, number) }
  claim every number in @members { number < @paths.size }
  claim every a in 0..@paths.size {
    every b in 0..a { @paths[a] != @paths[b] }
  }

// A path's last step, and the number of the path before that.
data Link { parent: Size, step: Frozen<Step> }

pub fn PathSet.new() -> PathSet {
  claim every path: List<Frozen<Step>> { not result.holds(path) }

  PathSet { links: Set(), members: Set(), latest: [] }
}

pub fn PathSet.add(edit self, path: [Frozen<Step>]) {
  claim every other: List<Frozen<Step>> {
    @holds(other) == (other == path or (old self).holds(other))
  }

  number = @number(path)
  @members.add(number)
}

pub fn PathSet.has(edit self, path: [Frozen<Step>]) -> Bool {
  claim result == (old self).holds(path)
  claim every other: List<Frozen<Step>> { @holds(other) == (old self).holds(other) }

  number = @number(path)
  @members.has(number)
}

fn PathSet.number(edit self, path: [Frozen<Step>]) -> Size {
  claim result < @paths.size and @paths[result] == path
  claim @extends(old self)

  var number: Size = 0
  for depth, step in path { number = @follow(Link { parent: number, step }, depth) }

  number
}

fn PathSet.follow(edit self, take link: Link, depth: Size) -> Size {
  proved require link.parent < @paths.size
  claim is_linked(@paths, link, result)
  claim @extends(old self)

  // Two copies of one Frozen are found equal without reading what they hold.
  number = if @latest.get(depth) is some((last, known)) and last == link {
    known
  } else {
    @look_up(link)
  }

  if depth < @latest.size { @latest[depth] = (link, number) } else { @latest.push((link, number)) }
  number
}

fn PathSet.look_up(edit self, link: Link) -> Size {
  proved require link.parent < @paths.size
  claim is_linked(@paths, link, result)
  claim @extends(old self)

  if @links.position(link) is some(at) { return at + 1 }

  spec path = @paths[link.parent] + [link.step]

  @links.add(link)
  @paths = proof_only(@paths + [path])
  @links.size
}

pub spec fn PathSet.holds(self, path: [Frozen<Step>]) -> Bool {
  any number in @members { number < @paths.size and @paths[number] == path }
}

// Says whether this has the same members as before, and each number stands for the same path.
spec fn PathSet.extends(self, before: PathSet) -> Bool {
  identical(@members, before.members) and before.paths.is_prefix_of(@paths)
}

// Says whether the path with this number is the one that ends with this link.
spec fn is_linked(paths: [List<Frozen<Step>>], link: Link, number: Int) -> Bool {
  link.parent < number < paths.size and paths[number] == paths[link.parent] + [link.step]
}
