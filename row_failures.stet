// Keeps a row's failures, so that keys and columns don't report any of them a second time.
part of validate

// What's wrong with one row, apart from its repeats. The paths start at the row.
type RowFailures<E: Owned> {
  all: List<Failure<E>> = [],
  // The first so many came from the row's validator. Keys and columns found the rest.
  validator_count: Size = 0,
} where validator_count <= all.size

fn RowFailures.by_validator(self) -> [Failure<E>] { @all[..@validator_count] }

// Adds each of a field's failures to `found`, unless the row or `found` has one at that very path.
fn RowFailures.collect_new(
  self,
  name: Str,
  take failures: List<Failure<E>>,
  edit found: List<Failure<E>>,
) {
  claim @has_collected(name, account(failures), old found, found)
  claim failures.is_empty() or not @all.is_empty() or not found.is_empty()

  spec before = found
  spec given = failures
  faults = faults_in<E>(name, @all) + faults_in<E>(name, found)
  var faulted = PathSet()
  for at, fault in faults {
    invariant every path: Steps {
      faulted.holds(path) == faults[..at].any(other => other.path == path)
    }

    faulted.add(fault.path)
  }

  for at, failure in take failures {
    invariant every path: Steps {
      faulted.holds(path) == faults.any(other => other.path == path)
    }

    invariant identical(
      account(found),
      account(before) + at_new_paths<E>(account(given[..at]), faults),
    )
    invariant found.size >= before.size + if faults.is_empty() { at } else { 0 }

    if not faulted.has(failure.path) { found.push(failure) }
  }
}

// Says whether a list has gained just those of a field's failures that were at new paths.
spec fn RowFailures.has_collected(
  self,
  name: Str,
  failures: Account<E>,
  before: [Failure<E>],
  after: [Failure<E>],
) -> Bool {
  faults = faults_in<E>(name, @all) + faults_in<E>(name, before)
  identical(account(after), account(before) + at_new_paths<E>(failures, faults))
}

// Those of some failures that aren't at the path of an earlier one.
spec fn at_new_paths<E: Owned>(found: Account<E>, earlier: [Fault]) -> Account<E> {
  found.flat_map(entry => if earlier.any(fault => fault.path == entry.0) { [] } else { [entry] })
}
