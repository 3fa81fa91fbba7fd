// A list of names in one buffer. A form notes each field that's left out, even on good input, and
// an allocation for each would take longer than the rest of its work.
pub type Names { bytes: List<u8>, pushed: ProofOnly<List<Text>> = proof_only([]) }
  claim @bytes == packed(@pushed)
  claim every name in @pushed { name.size <= Size.max_items() }

// This follows each name. No text has this byte.
const end_mark: u8 = 0xff

// Enough for most forms, so that the buffer seldom has to grow.
const first_capacity = 512

pub fn Names.new() -> Names { Names { bytes: [] } }

pub fn Names.push(edit self, name: Str) {
  claim @all() == (old self).all() + [name]

  @pushed = proof_only(@pushed + [name])
  if @bytes.is_empty() { @bytes.reserve(first_capacity) }
  @bytes.extend(name)
  @bytes.push(end_mark)
}

pub fn Names.list(self) -> List<Text> {
  claim result == @all()

  var names = List<Text>(), rest = @bytes[..]
  while rest.find(end_mark) is some(end) {
    invariant names.size <= @pushed.size and names == @pushed[..names.size]
    invariant rest == packed(@pushed[names.size..])

    proof first_mark_ends_a_name(@pushed[names.size..])
    names.push(rest[..end].utf8() else panic("each name was text"))
    rest = rest[end + 1..]
  }

  names
}

pub spec fn Names.all(self) -> [Text] { @pushed }

spec fn packed(names: [Text]) -> [u8] {
  first = names.first() else return []
  first.bytes + [end_mark] + packed(names[1..])
}

proof fn first_mark_ends_a_name(names: [Text]) {
  claim if packed(names).find(end_mark) is some(end) {
    not names.is_empty()
      and packed(names)[..end] == names[0].bytes
      and packed(names)[end + 1..] == packed(names[1..])
  }

  if names.first() is some(first) { text_has_no_mark(first) }
}

proof fn text_has_no_mark(text: [u8]) {
  require is_utf8(text)
  decreases text.size
  claim not text.has(end_mark)

  if not text.is_empty() { text_has_no_mark(text[utf8_width(text[0])..]) }
}
