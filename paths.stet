// A set of paths, for telling whether a failure is at the same place as an earlier one.
import ./validate { Step }

// One long name from the input may lie above any number of failures, and hashing each whole path
// would read that name every time. So this numbers a path a step at a time, and doesn't look up the
// steps that it shares with the path before it.
pub type PathSet {
  // The empty path is number 0, and the one that ends with the link at position n is n + 1.
  links: Set<Link>,
  members: Set<Size>,
  // The latest link at each depth, and its path's number.
  latest: List<(Link, Size)>,
}

// A path's last step, and the number of the path before that.
data Link { parent: Size, step: Frozen<Step> }

pub fn PathSet.new() -> PathSet { PathSet { links: Set(), members: Set(), latest: [] } }

pub fn PathSet.add(edit self, path: [Frozen<Step>]) { @members.add(@number(path)) }

pub fn PathSet.has(edit self, path: [Frozen<Step>]) -> Bool {
  number = @number(path)
  @members.has(number)
}

fn PathSet.number(edit self, path: [Frozen<Step>]) -> Size {
  var number: Size = 0
  for depth, step in path { number = @follow(Link { parent: number, step }, depth) }
  number
}

fn PathSet.follow(edit self, take link: Link, depth: Size) -> Size {
  // Two copies of one Frozen are found equal without reading what they hold.
  number = if @latest.get(depth) is some((last, known)) and last == link {
    known
  } else {
    @links.add(link)
    (@links.position(link) else never) + 1
  }

  if depth < @latest.size { @latest[depth] = (link, number) } else { @latest.push((link, number)) }
  number
}
