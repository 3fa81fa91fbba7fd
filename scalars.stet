// The stock checks of single values. Every limit is inclusive, and none applies unless it's given.
part of validate

pub fn Input.bool(self) -> Bool fails Invalid<E> {
  claim succeeds == (@value is :bool(_))
  claim if succeeds { @value is :bool(flag) and result == flag }
  claim if fails report { report.says_only(:expected(:bool)) }

  :bool(flag) = @value else fail Invalid<E>.new(:expected(:bool))
  flag
}

// Accepts a whole number. A float is refused even if it looks whole, since it may have been
// rounded.
pub fn Input.int(self, min: Int = Int.min_value(), max: Int = Int.max_value()) -> Int
    fails Invalid<E> {
  claim succeeds == (@value is :int(number) and min <= number <= max)
  claim if succeeds { @value is :int(number) and result == number }
  claim if fails report {
    report.says_only(match @value {
      :int(number) => if number < min { :too_small(min) } else { :too_large(max) }
      else => :expected(:int)
    })
  }

  :int(number) = @value else fail Invalid<E>.new(:expected(:int))
  if number < min { fail Invalid<E>.new(:too_small(min)) }
  if number > max { fail Invalid<E>.new(:too_large(max)) }
  number
}

// Accepts a finite float, or an int as the nearest float.
pub fn Input.float(self, min: F64 = -F64.max_value(), max: F64 = F64.max_value()) -> F64
    fails Invalid<E> {
  claim succeeds == match @value {
    :int(whole) => min <= F64(whole) <= max
    :float(number) => number.is_finite() and min <= number <= max
    else => false
  }

  claim if succeeds and @value is :int(whole) { result == F64(whole) }
  claim if succeeds and @value is :float(number) { result == number }
  claim if fails report {
    report.says_only(match @value {
      :int(whole) => limit_missed<E>(F64(whole), min, max)
      :float(number) if number.is_finite() => limit_missed<E>(number, min, max)
      else => :expected(:float)
    })
  }

  number = match @value {
    :int(whole) => F64(whole)
    :float(given) if given.is_finite() => given
    else => fail Invalid<E>.new(:expected(:float))
  }

  // These are negated so that a limit that's NaN lets nothing through.
  if not (number >= min) { fail Invalid<E>.new(:float_too_small(min)) }
  if not (number <= max) { fail Invalid<E>.new(:float_too_large(max)) }
  number
}

spec fn limit_missed<E: Owned>(number: F64, min: F64, max: F64) -> Reason<E> {
  if min <= number { :float_too_large(max) } else { :float_too_small(min) }
}

// Accepts text as it is, without trimming it. The limits count Unicode code points.
pub fn Input.text(self, min: Int = 0, max: Int = Int.max_value()) -> Text fails Invalid<E> {
  claim succeeds == (@value is :text(text) and min <= text.char_count() <= max)
  claim if succeeds { @value is :text(text) and result == text }
  claim if fails report {
    report.says_only(match @value {
      :text(text) => if text.char_count() < min { :too_short(min) } else { :too_long(max) }
      else => :expected(:text)
    })
  }

  :text(text) = @value else fail Invalid<E>.new(:expected(:text))
  length = text.char_count()
  if length < min { fail Invalid<E>.new(:too_short(min)) }
  if length > max { fail Invalid<E>.new(:too_long(max)) }
  text
}

// Like `int`, but also accepts the number as text, as an HTML form or a CSV file sends it.
pub fn Input.parse_int(self, min: Int = Int.min_value(), max: Int = Int.max_value()) -> Int
    fails Invalid<E> {
  spec given = int_in(@value)

  claim succeeds == (given is some(number) and min <= number <= max)
  claim if succeeds { min <= result <= max and given == result }
  claim if fails report {
    report.says_only(match given {
      some(number) => if number < min { :too_small(min) } else { :too_large(max) }
      none => :expected(:int)
    })
  }

  :text(text) = @value else return @int(min, max)
  number = text.trim().to_int() else fail Invalid<E>.new(:expected(:int))
  Input<E> { value: Value.int(number) }.int(min, max)
}

// The whole number that a value holds or spells, if it fits an Int.
spec fn int_in(value: Value) -> Int? {
  match value {
    :int(number) => number
    :text(text) => {
      number = try parsed_int(text.trim())
      if Int.min_value() <= number <= Int.max_value() { number } else { none }
    }
    else => none
  }
}

// Like `float`, but also accepts the number as text.
pub fn Input.parse_float(self, min: F64 = -F64.max_value(), max: F64 = F64.max_value()) -> F64
    fails Invalid<E> {
  spec given = float_in(@value)

  claim succeeds == (given is some(number) and min <= number <= max)
  claim if succeeds {
    min <= result <= max and given is some(number) and result == number
  }

  claim if fails report {
    report.says_only(match given {
      some(number) => limit_missed<E>(number, min, max)
      none => :expected(:float)
    })
  }

  :text(text) = @value else return @float(min, max)
  number = text.trim().to_float() else fail Invalid<E>.new(:expected(:float))
  Input<E> { value: Value.float(number) }.float(min, max)
}

// The finite number that a value holds or spells.
spec fn float_in(value: Value) -> F64? {
  number = match value {
    :int(whole) => return F64(whole)
    :float(given) => given
    :text(text) => try text.trim().to_float()
    else => return none
  }

  if number.is_finite() { number } else { none }
}

// Returns the first choice that prints as the given text, as in `one_of(["mg", "g"])`, or
// `one_of(Plan.all)` for a variant. A failure lists only the first 20, and counts the rest.
pub fn Input.one_of<E: Owned, T: Shown + Copy>(self, choices: [T]) -> T fails Invalid<E> {
  claim succeeds == (@value is :text(text) and any choice in choices { "{choice}" == text })
  claim if succeeds and @value is :text(text) {
    choices.find_where(choice => "{choice}" == text) is some(first)
      and identical(result, choices[first])
  }

  claim if fails report and @value is not :text(_) { report.says_only(:expected(:text)) }
  claim if fails report and @value is :text(_) {
    report.failures is [Failure { path: [], reason: :not_one_of(names, more) }]
      and names.size == min(choices.size, 20)
      and names.size + more == choices.size
      and every i, name in names { name == "{choices[i]}" }
  }

  text = @text()
  for choice in choices {
    if "{choice}" == text { return choice }
  }

  listed = choices.first_items(max_listed_choices).map(choice => "{choice}")
  fail Invalid<E>.new(:not_one_of(listed, choices.size - listed.size))
}
