// The raw input: a tree of records, lists and scalars.
part of validate

pub type Value =
  | null
  | bool(Bool)
  | int(Int)
  | float(F64)
  | text(Text)
  | list(List<Value>)
  | record(Map<Text, Value>)

// Reads JSON as a Value. A number is an :int if it's written as a whole number that fits an Int,
// and otherwise the nearest :float. `options` sets the limits on size and depth.
pub fn Value.from_json(source: [u8], options: json.Options = json.Options {}) -> Value
    fails json.Error {
  value_of_node(json.parse_with(source, options).root())
}

// allow(may-not-terminate): Each call goes one level into a document whose depth the parser limits.
fn value_of_node(node: json.Node) -> Value fails json.Error {
  match node.value() {
    :null => :null
    :bool(flag) => :bool(flag)
    :number(_) => if node.as_int() is some(number) { :int(number) } else { :float(node.float()) }
    :text(text) => :text(text)
    :list(items) => :list(items.map(value_of_node))
    :object(members) => {
      :record(Map.of_pairs(members.map(member => (copy member.name, value_of_node(member.value)))))
    }
    :raw => fail node.error("is nested deeper than max_depth")
    :missing => panic("a node that was reached by iterating can't be missing")
  }
}
