// Decides whether blank text counts as left out, for a form and for a row.
part of validate

// What a form makes of blank text in one of its own fields, which is how a browser sends an empty
// box.
pub type BlankText = keep | leave_out

// This trims as `parse_int` does. `Str.is_blank` would count Unicode's spaces too.
fn is_blank(value: Value) -> Bool { value is :text(text) and text.trim().is_empty() }

// Returns a field's value, unless it counts as left out.
fn find_field(fields: Map<Text, Value>, name: Str, blank_text: BlankText) -> read Value? {
  from fields

  value = try fields.get(name)
  if blank_text == :leave_out and is_blank(value) { return none }
  value
}

// Says whether a blank in this field counts as left out, for a key or a column. The row's form
// can't be seen from here, so unless the list was told, this goes by what the row's validator said.
fn Row.leaves_out_blank(self, name: Str, is_optional: Bool) -> Bool {
  if @blank_text == :leave_out { return true }

  faults = faults_in<E>(name, @failures.by_validator())
  if faults.is_empty() { return is_optional }
  faults.any(fault => fault.is_missing and fault.path.size == 1)
}

// Says whether a field is absent, or is a blank that counts as left out.
internal spec fn is_left_out(fields: Map<Text, Value>, name: Str, blank_text: BlankText) -> Bool {
  match fields.get(name) {
    none => true
    some(:text(text)) => blank_text == :leave_out and text.trim() == ""
    some(_) => false
  }
}

spec fn Form.lacks(self, name: Str) -> Bool { is_left_out(@fields, name, @blank_text) }

spec fn Row.lacks(self, name: Str, is_optional: Bool) -> Bool {
  is_left_out(@fields, name, if @leaves_out_blank(name, is_optional) { :leave_out } else { :keep })
}
