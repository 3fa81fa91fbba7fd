// The stock checks of single values. Every limit is inclusive, and none applies unless it's given.
part of validate

pub fn Input.bool(self) -> Bool fails Invalid<E> {
  claim succeeds == (@value is :bool(_))
  claim if succeeds { @value is :bool(flag) and result == flag }

  :bool(flag) = @value else fail Invalid<E>.new(:expected(:bool))
  flag
}

// Accepts a whole number. A float is refused even if it looks whole, since it may have been
// rounded.
pub fn Input.int(self, min: Int = Int.min_value(), max: Int = Int.max_value()) -> Int
    fails Invalid<E> {
  claim succeeds == (@value is :int(number) and min <= number <= max)
  claim if succeeds { @value is :int(number) and result == number }

  :int(number) = @value else fail Invalid<E>.new(:expected(:int))
  if number < min { fail Invalid<E>.new(:too_small(min)) }
  if number > max { fail Invalid<E>.new(:too_large(max)) }
  number
}

// Accepts a finite float, or an int as the nearest float.
pub fn Input.float(self, min: F64 = -F64.max_value(), max: F64 = F64.max_value()) -> F64
    fails Invalid<E> {
  claim succeeds == match @value {
    :int(whole) => min <= F64(whole) <= max
    :float(number) => number.is_finite() and min <= number <= max
    else => false
  }

  claim if succeeds and @value is :int(whole) { result == F64(whole) }
  claim if succeeds and @value is :float(number) { result == number }

  number = match @value {
    :int(whole) => F64(whole)
    :float(given) if given.is_finite() => given
    else => fail Invalid<E>.new(:expected(:float))
  }

  // These are negated so that a limit that's NaN lets nothing through.
  if not (number >= min) { fail Invalid<E>.new(:float_too_small(min)) }
  if not (number <= max) { fail Invalid<E>.new(:float_too_large(max)) }
  number
}

// Accepts text as it is, without trimming it. The limits count Unicode code points.
pub fn Input.text(self, min: Int = 0, max: Int = Int.max_value()) -> Text fails Invalid<E> {
  claim succeeds == (@value is :text(text) and min <= text.char_count() <= max)
  claim if succeeds { @value is :text(text) and result == text }

  :text(text) = @value else fail Invalid<E>.new(:expected(:text))
  length = text.char_count()
  if length < min { fail Invalid<E>.new(:too_short(min)) }
  if length > max { fail Invalid<E>.new(:too_long(max)) }
  text
}

// Like `int`, but also accepts the number as text, as an HTML form or a CSV file sends it.
pub fn Input.parse_int(self, min: Int = Int.min_value(), max: Int = Int.max_value()) -> Int
    fails Invalid<E> {
  claim if succeeds { min <= result <= max }

  :text(text) = @value else return @int(min, max)
  number = text.trim().to_int() else fail Invalid<E>.new(:expected(:int))
  Input<E> { value: Value.int(number) }.int(min, max)
}

// Like `float`, but also accepts the number as text.
pub fn Input.parse_float(self, min: F64 = -F64.max_value(), max: F64 = F64.max_value()) -> F64
    fails Invalid<E> {
  claim if succeeds { min <= result <= max }

  :text(text) = @value else return @float(min, max)
  number = text.trim().to_float() else fail Invalid<E>.new(:expected(:float))
  Input<E> { value: Value.float(number) }.float(min, max)
}

// Returns the first choice that prints as the given text, as in `one_of(["mg", "g"])`, or
// `one_of(Plan.all)` for a variant.
pub fn Input.one_of<E: Owned, T: Shown + Copy>(self, choices: [T]) -> T fails Invalid<E> {
  text = @text()
  for choice in choices {
    if "{choice}" == text { return choice }
  }

  fail Invalid<E>.new(:not_one_of(choices.map(choice => "{choice}")))
}
