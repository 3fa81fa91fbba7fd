// Keys, which no two rows of a list may share.
part of validate

// Reports each row whose key an earlier row has, at the field `at`, or else at the row. The key is
// the checked value of the field that `picker` returns, which may be a `zip` of several.
//
// A row has its key whenever those fields passed and none was left out, whatever else is wrong.
pub fn Rows.key<T, E: Owned, K: Key + Copy + Owned>(
  edit self,
  picker: Picker<K, E>,
  at: Str? = none,
) {
  path: Steps = if at is some(name) { [Frozen.of(:field(name))] } else { [] }
  var first_rows = Map<K, Size>()
  for index in 0..@rows.size {
    key = @pick<K>(index, picker).into_key() else continue
    first = first_rows.get_or_insert(key, index)
    if first != index {
      @rows[index].repeats.push(Failure { path, reason: :repeats(first) })
    }
  }
}

fn Field.into_key(take self) -> T? {
  if @has_gap { none } else { take @value }
}
