// The outcome of one check, which forms and rows both make, and rules and keys both take.
part of validate

// What came of checking a field, running a rule or gathering a column. A rule is given its value as
// soon as it has passed, whatever else failed. Other code gets that from `Passed.get`.
pub type Field<T> {
  value: T?,
  // If there's no value, how many skipped checks lie between this field and a real failure.
  distance: Int = 0,
  // Whether this is an optional field that a `Row` lacks, or is zipped with one. It makes no key.
  has_absent_part: Bool = false,
}

fn failed_field<T, E: Owned>(report: Invalid<E>) -> Field<T> {
  // A validator can make a skip of its own, with any distance. The farthest stays the farthest.
  distance = if report.failures[0].reason is :skipped(nearer) {
    nearer.saturating_add(1)
  } else {
    0
  }

  Field { value: none, distance }
}

pub fn Field.has_passed(self) -> Bool { @value is not none }

// Joins two fields into one, for a rule that needs more than two:
// `form.rule(net.zip(tax), gross, ((a, b), total) => …)`.
pub fn Field.zip<T: Copy, U: Copy>(self, other: Field<U>) -> Field<(T, U)> {
  claim result.has_passed() == (@has_passed() and other.has_passed())
  claim if result.value is some((a, b)) {
    identical(some(a), @value) and identical(some(b), other.value)
  }

  claim if result.has_passed() {
    result.has_absent_part == (@has_absent_part or other.has_absent_part)
  }

  claim result.has_passed() or result.distance == nearest_failure(self, other)

  (some(a), some(b)) = (@value, other.value)
    else return Field { value: none, distance: nearest_failure(self, other) }

  Field { value: some((a, b)), has_absent_part: @has_absent_part or other.has_absent_part }
}

// Adds a row's field to a column, which has passed only while every such field has.
fn with_cell<F>(take column: Field<List<F>>, take cell: Field<F>) -> Field<List<F>> {
  distance = nearest_failure(column, cell)
  var cells = (take column.value) else return Field { value: none, distance }
  cells.push((take cell.value) else return Field { value: none, distance })
  Field { value: some(cells) }
}

fn Field.into_key(take self) -> T? {
  if @has_absent_part { none } else { take @value }
}

// Returns the least distance of those of two fields that didn't pass.
fn nearest_failure<A, B>(first: Field<A>, second: Field<B>) -> Int {
  claim first.has_passed() or result <= first.distance
  claim second.has_passed() or result <= second.distance
  claim (first.has_passed() and second.has_passed())
    or (not first.has_passed() and result == first.distance)
    or (not second.has_passed() and result == second.distance)

  if first.has_passed() { return second.distance }
  if second.has_passed() { return first.distance }
  min(first.distance, second.distance)
}

// A field that was skipped is one step further from the real failure than the skip that it holds.
internal spec fn distance_past<E: Owned>(found: Account<E>) -> Int {
  if found is [(_, :skipped(nearer)), ..] { min(nearer + 1, Int.max_value()) } else { 0 }
}

// This lets the laws in any_form.stet see what users can't.
internal spec fn Field.state(self) -> (T?, Int, Bool) { (@value, @distance, @has_absent_part) }
