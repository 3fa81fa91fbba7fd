// Finds where a row has failed, even inside the alternatives that it didn't match.
part of validate

// A failure's full path from its row, and whether it's "is required".
data Fault { path: Steps, is_missing: Bool }

// Returns the failures at or inside one field of a row, including those that a :no_match holds.
// allow(may-not-terminate): Each pass takes one report, and adds only those that lie inside it.
fn faults_in<E: Owned>(name: Str, failures: [Failure<E>]) -> List<Fault> {
  // A failure is never left out of a row that would then pass, or only say that it was skipped.
  claim result.is_empty() or any failure in failures { not failure.is_skip() }

  if failures.all(Failure.is_skip) { return [] }  // So a good row allocates nothing.

  // Each report that's left to read, with the path from the row to where its own paths begin.
  var pending: List<(Steps, [Failure<E>])> = [([], failures)]
  var faults = List<Fault>()
  while pending.pop() is some((start, held)) {
    for failure in held {
      if failure.is_skip() or (start.is_empty() and leads_elsewhere(failure.path, name)) {
        continue
      }

      path: Steps = start + failure.path
      if failure.reason is :no_match(alternatives) {
        for report in alternatives { pending.push((path, report.failures[..])) }
      }

      if not path.is_empty() {
        faults.push(Fault { path, is_missing: failure.reason is :missing })
      }
    }
  }

  faults
}

fn leads_elsewhere(path: [Frozen<Step>], name: Str) -> Bool {
  match path {
    [] => false
    [:field(first), ..] => first != name
    [:index(_), ..] => true
  }
}

// Says whether a row's report has "is required" at one of its fields.
internal spec fn Invalid.says_missing(self, name: Str) -> Bool {
  any fault in faults_in<E>(name, @failures) { fault.is_missing and fault.path.size == 1 }
}
