// Describes a validator as data, so that it can be generated, and then run by both the package and
// the model. The rules that these validators are given are here too.
import validate { BlankText, Reason, Step, Value }

pub type Problem = odd | unequal
pub type Name = a | b | c
pub type TagName = kind | version | a  // A form may ask for the last as a field too.

pub type Shape =
  | even
  | anything
  | optional(Shape)
  | list(Shape)
  | dictionary(Shape)
  | either(Shape, Shape)
  | both(Shape, Shape)
  | record(checks: List<Check>, is_strict: Bool, blank_text: BlankText)
  // A record with a field that chooses how it's checked.
  | tagged(tag: Tag, if_zero: Shape, otherwise: Shape)
  // A record of two fields. Everything inside the body may need the head.
  | headed(head: Shape, body: Shape)
  // A record whose value is a field further out, which it gets with no rule.
  | borrowed(outer: u8)
  | rows(Batch)

// A list with keys and rules.
pub data Batch { row: Shape, checks: List<ListCheck>, blank_text: BlankText }

// This checks each field that it names as a `cell`, which needn't be how the row checks it.
pub data ListCheck { kind: ListCheckKind, cell: Shape }

pub type ListCheckKind =
  | key(first: Name, second: Name?, at: Name?)
  // Every row's field has to equal a field further out, or else the first row's.
  | rule(column: Name, outer: u8?)

// To keys and rules, this field is optional and the others are required.
pub const optional_cell = Name.b

pub type Check = member(Member) | rule(Rule)

// A tag is passed on if it's checked by `tagged`, and not if it's checked by `tag`.
pub data Tag { name: TagName, shape: Shape, is_passed_on: Bool = true }

pub data Member { name: Name, shape: Shape, is_optional: Bool }

// The first two fields have to be equal. The rule's value is the third, if there's one to zip with,
// and otherwise the first. The numbers pick from the record's earlier checks, counting round. A
// rule that reaches out picks its first from the fields further out.
pub data Rule { first: u8, second: u8, third: u8?, reaches_out: Bool, at: Name? }

pub type Need = own(Int) | outer(u8)

// Returns what a check needs if it's written at this position. At the top, it can only reach out.
pub fn Check.needs(self, position: Int) -> List<Need> {
  :rule(rule) = self else return []
  var numbers: List<u8> = [rule.first, rule.second], needs = List<Need>()
  if rule.third is some(third) { numbers.push(third) }
  for number in numbers {
    is_outer = position == 0 or (rule.reaches_out and needs.is_empty())
    needs.push(if is_outer { :outer(number) } else { :own(Int(number) % position) })
  }

  needs
}

pub fn ListCheck.names(self) -> List<Name> {
  match @kind {
    :key(first, some(second), _) => [first, second]
    :key(name, none, _) | :rule(name, _) => [name]
  }
}

pub const max_items = 2
pub const max_rows = 3

pub fn picked<T: Copy>(items: [T], number: u8) -> T { items[Int(number) % items.size] }

// A Value can't be a key, since it may hold a float or a Map.
pub fn spelling(value: Value) -> Text { "{value}" }

pub fn all_equal(cells: [Text?], wanted: Text?) -> Bool { cells.all(cell => cell == wanted) }

// A failure as the model sees it. What the alternatives found is kept beside a :no_match, and not
// in it, since only the package can make a report of several failures.
pub data Finding {
  path: List<Step>,
  reason: Reason<Problem>,
  alternatives: List<List<Finding>> = [],
}
