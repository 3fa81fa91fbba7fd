// The account of what was wrong, and where. E is the user's own error type.
part of validate

// Every failure of one validation, in order. There's always at least one.
pub type Invalid<E: Owned> { pub readonly failures: List<Failure<E>> } where failures.size > 0
  // A skipped check is only reported if there's nothing else to report, and then only once.
  claim @failures.size == 1 or every failure in @failures { not failure.is_skip() }

// The path leads from the value that was validated to the part that's wrong.
pub data Failure<E: Owned> { path: Steps, reason: Reason<E> }

// Failures share their steps, since one long name from the input may lie above any number of them.
pub type Steps = List<Frozen<Step>>

pub type Step = field(Text) | index(Size)

// No stock reason holds the value that was refused, since that may be a password.
pub type Reason<E: Owned> =
  | custom(E)
  | missing
  // A near name that the form asked for and the record lacks, if there is one.
  | unknown_field(suggestion: Text?)
  | expected(Kind)
  | too_small(min: Int)
  | too_large(max: Int)
  | float_too_small(min: F64)
  | float_too_large(max: F64)
  | too_short(min: Int)
  | too_long(max: Int)
  | too_few(min: Int)
  | too_many(max: Int)
  // The first choices, and how many more there are.
  | not_one_of(choices: ListedChoices, more: Size)
  // The index of the first row that has the same key.
  | repeats(first: Size)
  // What each alternative found wrong. Those paths go on from where this failure's path ends.
  | no_match(alternatives: List<Invalid<E>>)
  // A check couldn't run, since a field that it needs didn't pass. The distance is how many other
  // skipped checks lie between it and the failure that caused them.
  | skipped(distance: Int)

// A report may have a failure for each of thousands of cells, so none may hold every choice.
pub type ListedChoices = List<Text> where it.size <= max_listed_choices

pub const max_listed_choices = 20

pub table Kind | description: Str {
  bool         | "true or false"
  int          | "a whole number"
  float        | "a number"
  text         | "text"
  list         | "a list"
  record       | "a record"
}

// Reports one failure, of the value itself.
pub fn Invalid.new(take reason: Reason<E>) -> Invalid<E> {
  claim identical(result.failures, [Failure<E> { path: [], reason }])

  Invalid { failures: [Failure { path: [], reason }] }
}

// Makes one report of all that some checks found. A skip is only there to keep its value from
// passing until the failure behind it is reported, so any real failure takes its place.
fn Invalid.of(take found: List<Failure<E>>) -> Invalid<E> {
  require not found.is_empty()
  claim is_report_of(result, found)
  claim identical(without_skips(account(result.failures)), without_skips(account(found))) by {
    account_of_real_failures<E>(found)
    account_of_real_failures<E>(result.failures)
  }

  var failures = found
  if failures.all(Failure.is_skip) {
    nearest = failures.find_min_by(skip_rank) else never
    return Invalid { failures: [failures.swap_remove(nearest)] }
  }

  failures.retain(failure => not failure.is_skip())
  Invalid { failures }
}

fn Failure.is_skip(self) -> Bool { @reason is :skipped(_) }

// Puts a skip before those that it caused. Ties go by path, and not by which came first, so that
// reordering checks doesn't change which one is reported.
fn skip_rank<E: Owned>(failure: Failure<E>) -> (Int, List<(Int, Text)>) {
  steps = failure.path.map(step => match step {
    :field(name) => (-1, copy name)
    :index(index) => (Int(index), "")
  })

  (if failure.reason is :skipped(distance) { distance } else { 0 }, steps)
}

// Says whether all that's wrong is that a check was skipped.
fn Invalid.is_skip(self) -> Bool { @failures[0].is_skip() }

// Returns the same failures as seen from the value one step further out.
pub fn Invalid.under(take self, step: Step) -> Invalid<E> {
  claim identical(account(result.failures), account_under([Frozen.of(step)], @failures))

  shared_step = Frozen.of(step)
  var failures = take @failures
  for edit failure in failures { failure.path.insert(0, shared_step) }
  Invalid { failures }
}

// Returns the path as in `samples[2].mass`, or "" for the value itself.
//
// A name of more than `max_name_bytes` has its middle left out, as in `["start"..."end"]`. Printing
// it whole for each failure could make a report thousands of times the size of its input.
pub fn Failure.path_text(self, max_name_bytes: Size = 200) -> Text {
  var text = ""
  for step in @path {
    text.add(match step {
      :index(index) => "[{index}]"
      :field(name) if name.size > max_name_bytes => {
        kept = max_name_bytes / 2
        "[{quoted(name.first_bytes(kept))}...{quoted(name.last_bytes(kept))}]"
      }
      :field(name) if not is_plain_name(name) => "[{quoted(name)}]"
      :field(name) => if text.is_empty() { name } else { ".{name}" }
    })
  }

  text
}

// Names come from the input, so any that could pass for more of a path, or for a new line of the
// report, is quoted.
fn is_plain_name(name: Str) -> Bool {
  not name.is_empty() and name.bytes.all(byte => byte.is_letter() or byte.is_digit() or byte == '_')
}

fn quoted(name: Str) -> Text { printable(json.quote(name)) }

// Escapes whatever could start a new line, or be acted on by a terminal. JSON's quoting leaves some
// of that as it is, such as U+2028.
fn printable(text: Str) -> Text { error.printable(text, Int.max_value()) }

// Returns a line of text for each failure.
pub fn Invalid.lines<E: Owned + Shown>(self) -> List<Text> { @failures.map(failure => "{failure}") }

Invalid<E: Owned + Shown> is Shown {
  fn text(self) -> Text { @lines().join("\n") }
}

Failure<E: Owned + Shown> is Shown {
  fn text(self) -> Text {
    if @path.is_empty() { "{@reason}" } else { "{@path_text()}: {@reason}" }
  }
}

Reason<E: Owned + Shown> is Shown {
  fn text(self) -> Text {
    match self {
      :custom(problem) => "{problem}"
      :missing => "is required"
      :unknown_field(none) => "isn't a known field"
      :unknown_field(some(name)) => "isn't a known field (did you mean {quoted(name)}?)"
      :expected(kind) => "must be {kind.description}"
      :too_small(min) => "must be at least {min}"
      :too_large(max) => "must be at most {max}"
      :float_too_small(min) => "must be at least {min}"
      :float_too_large(max) => "must be at most {max}"
      :too_short(min) => "must have at least {min.with_noun("character", "characters")}"
      :too_long(max) => "must have at most {max.with_noun("character", "characters")}"
      :too_few(min) => "must have at least {min.with_noun("item", "items")}"
      :too_many(max) => "must have at most {max.with_noun("item", "items")}"
      :not_one_of(choices, more) => {
        listed = "must be one of {printable(choices.join(", "))}"
        if more == 0 { listed } else { "{listed}, or {more} more" }
      }
      :repeats(first) => "repeats [{first}]"
      :skipped(_) => "a check couldn't run"
      :no_match(alternatives) => {
        accounts = alternatives.map(report => "({report.lines().join("; ")})")
        "matches no alternative: {accounts.join(" or ")}"
      }
    }
  }
}

// Says whether a report has just one failure, of the value itself and for this reason.
internal spec fn Invalid.says_only(self, reason: Reason<E>) -> Bool {
  @failures is [failure] and failure.path.is_empty() and identical(failure.reason, reason)
}

// Claims speak of failures as pairs of a path and a reason, since a proof can't lengthen the path
// in a Failure without showing that it fits in memory.
internal type Account<E> = List<(Steps, Reason<E>)>

internal spec fn account<E: Owned>(failures: [Failure<E>]) -> Account<E> {
  failures.map(failure => (failure.path, failure.reason))
}

internal spec fn account_under<E: Owned>(
  start: [Frozen<Step>],
  failures: [Failure<E>],
) -> Account<E> {
  failures.map(failure => (start + failure.path, failure.reason))
}

// This isn't a `filter`, which only takes paths that fit in memory.
internal spec fn without_skips<E: Owned>(found: Account<E>) -> Account<E> {
  found.flat_map(entry => if entry.1 is :skipped(_) { [] } else { [entry] })
}

internal spec fn real_failures<E: Owned>(failures: [Failure<E>]) -> List<Failure<E>> {
  failures.filter(failure => not failure.is_skip())
}

// A report has all the real failures that were found, in order, or else the skip that ranks first.
internal spec fn is_report_of<E: Owned>(report: Invalid<E>, found: [Failure<E>]) -> Bool {
  opaque
  if real_failures(found).is_empty() {
    report.is_skip()
      and (any skip in found { identical(report.failures[0], skip) })
      and every skip in found {
        identical(skip, report.failures[0]) or skip_rank(report.failures[0]) < skip_rank(skip)
      }
  } else {
    identical(report.failures, real_failures(found))
  }
}

// Reports of the same findings differ only in their order.
internal proof fn reports_agree<E: Owned>(
  one: Invalid<E>,
  other: Invalid<E>,
  a: [Failure<E>],
  b: [Failure<E>],
) {
  claim if is_report_of(one, a) and is_report_of(other, b) and is_permutation(a, b) {
    is_permutation(one.failures, other.failures)
  }

  permutation_filter(a, b, failure => not failure.is_skip())
  permutation_has_same_items(a, b)
}

internal proof fn account_of_real_failures<E: Owned>(failures: [Failure<E>]) {
  claim identical(without_skips(account(failures)), account(real_failures(failures)))

  if not failures.is_empty() { account_of_real_failures<E>(failures[..failures.size - 1]) }
}

proof fn real_failures_under<E: Owned>(start: [Frozen<Step>], failures: [Failure<E>]) {
  claim identical(
    without_skips(account_under(start, failures)),
    account_under(start, real_failures(failures)),
  )

  if not failures.is_empty() { real_failures_under<E>(start, failures[..failures.size - 1]) }
}
