// A plain model of the package, written from SPEC.md, README.md and NOTES.md. It passes whole paths
// downward, where the package builds them on the way back, and it shares only the data types.
import validate { BlankText, Reason, Step, Value }
import ../helpers { Outside }
import ./shapes { Batch, Check, Finding, ListCheck, Name, Problem, Shape, TagName, all_equal }
import ./shapes { max_items, max_rows, optional_cell, picked, spelling }

// What the model has come across so far.
pub data Found {
  failures: List<Finding> = [],
  skip_count: Int = 0,
  // The records that hold a check which was skipped for want of a field outside the value.
  stranded: List<List<Step>> = [],
  // The lists that hold a rule which was skipped because a row isn't a record, and didn't pass.
  unexplained: List<List<Step>> = [],
}

fn Found.add(edit self, other: Found) {
  @failures.extend(other.failures)
  @skip_count += other.skip_count
  @stranded.extend(other.stranded)
  @unexplained.extend(other.unexplained)
}

// A field that didn't pass has no outcome, and an optional one that's absent has some(none).
data Known { outcome: Value??, is_outside: Bool = false }

// Returns the checked value, or else none, having added what's wrong or was skipped to `found`.
// `tags` names the fields of this very value that led to the shape's being chosen.
pub fn model(
  value: Value,
  shape: Shape,
  outer: [Known],
  path: [Step],
  edit found: Found,
  tags: [TagName] = [],
) -> Value? {
  before = (found.failures.size, found.skip_count)
  made: Value? = match (shape, value) {
    (:even, :int(number)) => if number % 2 == 0 {
      value
    } else {
      refused(path, :custom(:odd), edit found)
    }
    (:even, _) => refused(path, :expected(:int), edit found)
    (:anything, _) => value
    (:optional(_), :null) => Value.null
    (:optional(inner), _) => model(value, inner, outer, path, edit found, tags)
    (:list(inner), :list(items)) => {
      if items.size > max_items { _ = refused(path, :too_many(max_items), edit found) }
      var kept = List<Value>()
      for index, item in items {
        if model(item, inner, outer, path + [:index(index)], edit found) is some(good) {
          kept.push(good)
        }
      }

      Value.list(kept)
    }
    (:rows(batch), :list(items)) =>
      Value.list(model_rows(items, batch, outer, path, edit found).rows.filter_map(row => row))
    (:list(_) | :rows(_), _) => refused(path, :expected(:list), edit found)
    (:dictionary(inner), :record(items)) => {
      if items.size > max_items { _ = refused(path, :too_many(max_items), edit found) }
      var kept = Map<Text, Value>()
      for name, item in items {
        if model(item, inner, outer, path + [:field(name)], edit found) is some(good) {
          kept[name] = good
        }
      }

      Value.record(kept)
    }
    (:record(checks, is_strict, blank_text), :record(given)) =>
      model_record(given, checks, is_strict, blank_text, tags, outer, path, edit found)
    (:tagged(tag, if_zero, otherwise), :record(given)) => {
      field = model_field(given, tag.name.name, tag.shape, outer, path, edit found)
      kind = try (field.outcome else none)
      chosen = if kind == :int(0) { if_zero } else { otherwise }
      known: List<TagName> = if tag.is_passed_on { tags + [tag.name] } else { tags }
      Value.list([kind, try model(value, chosen, outer, path, edit found, known)])
    }
    (:headed(head_shape, body_shape), :record(given)) => {
      head = model_field(given, "head", head_shape, outer, path, edit found)
      model_field(given, "body", body_shape, [head] + outer, path, edit found).outcome else none
    }
    (:borrowed(number), :record(_)) => {
      needed = picked(outer, number)
      if needed.outcome is none { skip([needed], path, edit found) }
      (needed.outcome else none) else Value.null
    }
    (:dictionary(_) | :record(..) | :tagged(..) | :headed(..) | :borrowed(_), _) =>
      refused(path, :expected(:record), edit found)
    (:either(first, second), _) => {
      // The first alternative with nothing wrong with it decides, whether or not it's complete.
      var alternatives = List<List<Finding>>()
      for alternative in [first, second] {
        var aside = Found {}
        _ = model(value, alternative, outer, [], edit aside, tags)
        match aside.failures {
          [] => return model(value, alternative, outer, path, edit found, tags)
          [only] if only.path.is_empty() and only.reason is :no_match(_) =>
            alternatives.extend(only.alternatives)
          else => alternatives.push(aside.failures)
        }
      }

      found.failures.push(Finding { path, reason: :no_match([]), alternatives })
      none
    }
    (:both(first, second), _) => {
      a = model(value, first, outer, path, edit found, tags)
      b = model(value, second, outer, path, edit found, tags)
      Value.list([try a, try b])
    }
  }

  if (found.failures.size, found.skip_count) == before { made } else { none }
}

fn model_record(
  given: Map<Text, Value>,
  checks: [Check],
  is_strict: Bool,
  blank_text: BlankText,
  tags: [TagName],
  outer: [Known],
  path: [Step],
  edit found: Found,
) -> Value {
  filled = without_blanks(given, blank_text)
  var own = List<Known>()
  for position, check in checks {
    needed = check.needs(position).map(need => match need {
      :own(earlier) => copy own[earlier]
      :outer(number) => picked(outer, number)
    })

    own.push(match check {
      :member(member)
        if member.is_optional and filled.get(member.name.name) is none | some(:null) => Known {
          outcome: some(none),
        }
      :member(member) =>
        model_field(filled, member.name.name, member.shape, outer, path, edit found)
      :rule(rule) => model_rule(needed, rule.at, path, edit found)
    })
  }

  for name, _ in given {
    if is_strict
        and not tags.any(tag => tag.name == name)
        and not checks.any(check => check is :member(member) and member.name.name == name) {
      suggestion = model_suggestion(name, checks, filled)
      _ = refused(path + [:field(name)], :unknown_field(suggestion), edit found)
    }
  }

  :list(own.filter_map(field => field.outcome.map(value => value else Value.null)))
}

// A form's names are single letters, so one edit makes one of them from any name that's no longer,
// or from two characters that include it.
fn model_suggestion(unknown: Str, checks: [Check], filled: Map<Text, Value>) -> Text? {
  lower = unknown.lower_ascii()
  fitting = Name.all.filter(name => {
    checks.any(check => check is :member(member) and member.name == name)
      and not filled.has(name.name)
      and lower.char_count() <= if lower.contains(name.name) { 2 } else { 1 }
  })

  if fitting.any(name => name.name == lower) { return lower }
  copy (try fitting.first()).name
}

// The checks see the record as if its blanks had been left out.
pub fn without_blanks(given: Map<Text, Value>, blank_text: BlankText) -> Map<Text, Value> {
  var filled = copy given
  if blank_text == :leave_out {
    filled.retain(
      (_, value) => value is not :text(text)
        or text.bytes.any(byte => byte is not ' ' | '\t' | '\n' | '\r' | 0x0c)
    )
  }

  filled
}

// Each row's value if it's accepted, and whether the list as a whole may stand.
pub data Verdicts { rows: List<Value?>, is_refused_whole: Bool }

// This goes a row at a time and searches the earlier rows, where the package goes a key at a time.
pub fn model_rows(
  items: [Value],
  batch: Batch,
  outer: [Known],
  path: [Step],
  edit found: Found,
) -> Verdicts {
  if items.size > max_rows { _ = refused(path, :too_many(max_rows), edit found) }

  var rows = List<Value?>(), picks = batch.checks.map(_ => List<Map<Name, Text?>>())
  var lacks_a_record = false
  for index, item in items {
    here: List<Step> = path + [:index(index)]
    var own = Found {}
    made = model(item, batch.row, outer, here, edit own)
    by_row = spread_out(own.failures)
    seen: Value = if made is none or item is :record(_) { item } else { :record(Map()) }
    if seen is not :record(_) { lacks_a_record = true }
    for position, check in batch.checks {
      picks[position].push(
        model_cells(seen, check, batch.blank_text, by_row, outer, here, edit own)
      )
    }

    for position, check in batch.checks {
      :key(first, second, at) = check.kind else continue
      cells = picks[position]
      earlier = cells[..index].find_where(other => [first, second else first].all(name => {
        cells[index].get(name) is some(some(text))
          and other.get(name) is some(some(same))
          and same == text
      })) else continue

      place: List<Step> = if at is some(name) { here + [:field(name.name)] } else { here }
      _ = refused(place, :repeats(earlier), edit own)
    }

    rows.push(if own.failures.is_empty() and own.skip_count == 0 { made } else { none })
    found.add(own)
  }

  var of_rules = Found {}
  for position, check in batch.checks {
    :rule(name, further_out) = check.kind else continue
    cells = picks[position]
    var needed = List<Known>()
    if further_out is some(number) { needed.push(picked(outer, number)) }
    if cells.any(row => not row.has(name)) or needed.any(field => field.outcome is none) {
      skip(needed, path, edit of_rules)
      continue
    }

    column = cells.map(row => copy row[name])
    if needed is [Known { outcome: some(wanted), .. }] {
      if not all_equal(column, wanted.map(spelling)) {
        _ = refused(path, :custom(:unequal), edit of_rules)
      }
    } else if not all_equal(column, column.first() else none) {
      _ = refused(path, :custom(:odd), edit of_rules)
    }
  }

  // Such a row may only have been skipped, and then no failure lies behind this skip.
  if of_rules.skip_count > 0 and lacks_a_record { of_rules.unexplained.push(path) }

  found.add(of_rules)
  Verdicts { rows, is_refused_whole: items.size > max_rows or of_rules != Found {} }
}

// Returns those fields of a row that a key or a rule names, and that passed. `by_row` is what the
// row's validator found. `own` has all of the row's failures, and gains those at any new path.
fn model_cells(
  item: Value,
  check: ListCheck,
  blank_text: BlankText,
  by_row: [Finding],
  outer: [Known],
  path: [Step],
  edit own: Found,
) -> Map<Name, Text?> {
  var cells = Map<Name, Text?>()
  :record(given) = item else return cells
  for name in check.names() {
    faults = by_row.filter(finding => finding.path == path + [:field(name.name)])
    is_blank_left_out = (name == optional_cell and faults.is_empty())
      or faults.any(finding => finding.reason is :missing)
    filled = without_blanks(given, if is_blank_left_out { :leave_out } else { blank_text })
    if name == optional_cell and filled.get(name.name) is none | some(:null) {
      cells[name] = none
      continue
    }

    var aside = Found {}
    field = model_field(filled, name.name, check.cell, outer, path, edit aside)
    if field.outcome is some(made) { cells[name] = made.map(spelling) }
    earlier = spread_out(own.failures)
    aside.failures.retain(finding => earlier.all(other => other.path != finding.path))
    own.add(aside)
  }

  cells
}

// Returns these findings and all that their alternatives hold, each with its full path.
fn spread_out(found: [Finding], start: [Step] = []) -> List<Finding> {
  var all = List<Finding>()
  for finding in found {
    path: List<Step> = start + finding.path
    all.push(Finding { path, reason: finding.reason })
    for inner in finding.alternatives { all.append(spread_out(inner, path)) }
  }

  all
}

fn model_rule(needed: [Known], at: Name?, path: [Step], edit found: Found) -> Known {
  if needed.any(field => field.outcome is none) {
    skip(needed, path, edit found)
    return Known { outcome: none }
  }

  if needed[0].outcome != needed[1].outcome {
    here: List<Step> = if at is some(name) { path + [:field(name.name)] } else { path }
    _ = refused(here, :custom(:unequal), edit found)
    return Known { outcome: none }
  }

  Known { outcome: needed[if needed.size == 3 { 2 } else { 0 }].outcome }
}

fn model_field(
  given: Map<Text, Value>,
  name: Str,
  shape: Shape,
  outer: [Known],
  path: [Step],
  edit found: Found,
) -> Known {
  here: List<Step> = path + [:field(name)]
  made = if given.get(name) is some(value) {
    model(value, shape, outer, here, edit found)
  } else {
    refused(here, :missing, edit found)
  }

  Known { outcome: made.map(good => some(good)) }
}

fn refused(path: [Step], reason: Reason<Problem>, edit found: Found) -> Value? {
  found.failures.push(Finding { path, reason })
  none
}

fn skip(needed: [Known], path: [Step], edit found: Found) {
  found.skip_count += 1
  if needed.any(field => field.is_outside and field.outcome is none) { found.stranded.push(path) }
}

pub fn known_from(outside: Outside) -> Known {
  Known { outcome: if outside == :passed { some(some(:int(0))) } else { none }, is_outside: true }
}
