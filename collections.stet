// Validators for values that hold any number of others: optionals, lists and dictionaries.
part of validate

// Returns none for null, and gives anything else to the validator.
pub fn Input.optional<E: Owned, T>(self, validator: Validator<T, E>) -> T? fails Invalid<E> {
  claim succeeds == (@value is :null or @pass_to<T>(validator) succeeds)
  claim if succeeds { (result is none) == (@value is :null) }
  claim if succeeds and result is some(made) { identical(made, @pass_to<T>(validator)) }
  claim if fails report {
    @pass_to<T>(validator) fails inner and identical(report, inner)
  }

  if @value is :null { return none }
  some(@pass_to<T>(validator))
}

// Checks the size of a list, and then every item, even if the size was wrong.
pub fn Input.list<E: Owned, T>(
  self,
  item: Validator<T, E>,
  min: Int = 0,
  max: Int = Int.max_value(),
) -> List<T> fails Invalid<E> {
  claim succeeds
    == (@value is :list(values)
      and min <= values.size <= max
      and every value in values { run<T, E>(value, item) succeeds })
  claim if succeeds and @value is :list(values) {
    result.size == values.size
      and every i, value in values { identical(result[i], run<T, E>(value, item)) }
  }

  claim if fails report and @value is not :list(_) { report.says_only(:expected(:list)) }
  claim if fails report and @value is :list(values) {
    identical(
      without_skips(account(report.failures)),
      without_skips(
        account(size_failures<E>(values.size, min, max)) + item_failures<T, E>(values, item)
      ),
    )
  }

  :list(values) = @value else fail Invalid<E>.new(:expected(:list))
  var items = List<T>(), failures = size_failures<E>(values.size, min, max)
  for index, value in values {
    invariant identical(
      account(failures),
      account(size_failures<E>(values.size, min, max)) + item_failures<T, E>(values[..index], item),
    )
    invariant failures.is_empty()
      == (min <= values.size <= max and every i in 0..index { run<T, E>(values[i], item) succeeds })
    invariant if failures.is_empty() {
      items.size == index
        and every i in 0..index { identical(items[i], run<T, E>(values[i], item)) }
    }

    items.push(run<T, E>(value, item) catch report {
      failures.append(report.under(:index(index)).failures)
      continue
    })
  }

  if not failures.is_empty() { fail Invalid<E>.of(failures) }
  items
}

// Checks a record whose names are data, such as readings by instrument, as `list` checks a list.
pub fn Input.dictionary<E: Owned, T>(
  self,
  item: Validator<T, E>,
  min: Int = 0,
  max: Int = Int.max_value(),
) -> Map<Text, T> fails Invalid<E> {
  claim succeeds
    == (@value is :record(values)
      and min <= values.size <= max
      and every _, value in values { run<T, E>(value, item) succeeds })
  claim if succeeds and @value is :record(values) {
    result.keys() == values.keys()
      and every name, value in values { identical(result[name], run<T, E>(value, item)) }
  }

  claim if fails report and @value is not :record(_) { report.says_only(:expected(:record)) }
  claim if fails report and @value is :record(values) {
    identical(
      without_skips(account(report.failures)),
      without_skips(
        account(size_failures<E>(values.size, min, max))
          + entry_failures<T, E>(values.entry_list(), item)
      ),
    )
  }

  :record(values) = @value else fail Invalid<E>.new(:expected(:record))
  var items = Map<Text, T>(), failures = size_failures<E>(values.size, min, max)
  spec entries = values.entry_list()
  for name, value in values {
    spec done = entries[..values.size - _rest.size()]

    invariant identical(
      account(failures),
      account(size_failures<E>(values.size, min, max)) + entry_failures<T, E>(done, item),
    )
    invariant failures.is_empty()
      == (min <= values.size <= max
        and every entry in done { run<T, E>(entry.value, item) succeeds })
    invariant if failures.is_empty() {
      items.keys() == values.keys()[..done.size]
        and every entry in done { identical(items[entry.key], run<T, E>(entry.value, item)) }
    }

    items[name] = run<T, E>(value, item) catch report {
      failures.append(report.under(:field(name)).failures)
      continue
    }
  }

  if not failures.is_empty() { fail Invalid<E>.of(failures) }
  items
}

fn size_failures<E: Owned>(size: Int, min: Int, max: Int) -> List<Failure<E>> {
  claim result.is_empty() == (min <= size <= max)
  claim if size < min {
    result is [Failure { path: [], reason: :too_few(least) }] and least == min
  }

  claim if min <= size and max < size {
    result is [Failure { path: [], reason: :too_many(most) }] and most == max
  }

  if size < min { return [Failure { path: [], reason: :too_few(min) }] }
  if size > max { return [Failure { path: [], reason: :too_many(max) }] }
  []
}

// The failures of each item in turn, each under its index.
spec fn item_failures<T, E: Owned>(values: [Value], item: Validator<T, E>) -> Account<E> {
  if values.is_empty() { return [] }
  last = values.size - 1
  item_failures<T, E>(values[..last], item)
    + failures_at<T, E>([Frozen.of(:index(last))], values[last], item)
}

// The failures of each entry in turn, each under its name.
spec fn entry_failures<T, E: Owned>(
  entries: [MapEntry<Text, Value>],
  item: Validator<T, E>,
) -> Account<E> {
  last = entries.last() else return []
  entry_failures<T, E>(entries[..entries.size - 1], item)
    + failures_at<T, E>([Frozen.of(:field(last.key))], last.value, item)
}
