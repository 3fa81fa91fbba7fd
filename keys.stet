// Keys, which no two rows of a list may share.
part of validate

// Reports each row whose key an earlier row has, at the field `at`, or else at the row. The key is
// the checked value of the field that `picker` returns, which may be a `zip` of several.
//
// A row has its key whenever those fields passed and none was left out, whatever else is wrong.
pub fn Rows.key<T, E: Owned, K: Key + Copy + Owned>(
  edit self,
  picker: Picker<K, E>,
  at: Str? = none,
) {
  spec before = old self

  claim identical(self, Rows { ..old self, rows: @rows })
  claim every i in 0..@rows.size { @has_picked<K>(i, picker, before) }

  // Without this, a caller's proof couldn't look inside `keys`.
  claim every i, row in before.rows {
    pick_from<T, K, E>(@values[i], @blank_text, row, picker) returns _
  }

  claim every i, row in @rows {
    identical(
      row.repeats,
      before.rows[i].repeats + repeat_at<K, E>(before.keys<K>(picker), i, path_to(at)),
    )
  }

  path: Steps = if at is some(name) { [Frozen.of(:field(name))] } else { [] }
  var first_rows = Map<K, Size>()
  for index in 0..@rows.size {
    invariant every i in 0..index {
      if before.keys<K>(picker)[i] is some(seen) { first_rows.has(seen) }
    }

    invariant every seen, row in first_rows {
      row < index and before.keys<K>(picker).find(some(seen)) == row
    }

    key = @pick<K>(index, picker).into_key() else continue
    first = first_rows.get_or_insert(key, index)
    if first != index {
      @rows[index].repeats.push(Failure { path, reason: :repeats(first) })
    }
  }
}

// Each row's key, if it has one.
internal spec fn Rows.keys<T, E: Owned, K: Owned>(self, picker: Picker<K, E>) -> List<K?> {
  range_list(0, @rows.size).map(index => {
    field = @picked<K>(index, picker).0
    if field.has_absent_part { none } else { field.value }
  })
}

// A failure if this row has a key, and isn't the first to have it.
spec fn repeat_at<K: Key, E: Owned>(keys: [K?], index: Size, path: Steps) -> List<Failure<E>> {
  if keys.get(index) is some(some(key)) and keys.find(some(key)) is some(first) and first < index {
    [Failure { path, reason: :repeats(first) }]
  } else {
    []
  }
}
