// A list of names in one buffer. A form notes each field that's left out, even on good input, and
// an allocation for each would take longer than the rest of its work.
pub type Names { bytes: List<u8> }

// This follows each name. No text has this byte.
const end_mark: u8 = 0xff

// Enough for most forms, so that the buffer seldom has to grow.
const first_capacity = 512

pub fn Names.new() -> Names { Names { bytes: [] } }

pub fn Names.push(edit self, name: Str) {
  if @bytes.is_empty() { @bytes.reserve(first_capacity) }
  @bytes.extend(name)
  @bytes.push(end_mark)
}

pub fn Names.list(self) -> List<Text> {
  var names = List<Text>(), rest = @bytes[..]
  while rest.find(end_mark) is some(end) {
    names.push(rest[..end].utf8() else panic("each name was text"))
    rest = rest[end + 1..]
  }

  names
}
