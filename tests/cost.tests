// What a report costs, on input that's made to be costly.
import sim
import validate { Input, Invalid, Validator, Value }

type Problem = unused

// Returns how many bytes are allocated to validate a bad value, and print its report.
fn cost(value: Value, validator: Validator<Int, Problem>) -> Int {
  sim.bytes_allocated(() => {
    _ = validate.run<Int, Problem>(value, validator) catch report {
      expect not "{report}".is_empty()
      return
    }

    panic("it passed")
  })
}

fn record_of(name: Str, take value: Value) -> Value { :record(Map.of_pairs([(copy name, value)])) }

test "a long name above many bad items doesn't fill the memory" {
  // As JSON, this is 54 KB.
  value = record_of("x".repeat(50_000), :list(List.filled(2_000, Value.int(0))))
  bytes =
    cost(value, input => input.dictionary(tags => tags.list(Input.text, max: 10), max: 10).size)
  expect bytes < 10_000_000
}

// Each way that a failure is passed outward.
type Layer = dictionary | list | rows | field | optional | tag | tagged | rule | either | both

// Checks each layer in turn, and then a list of texts.
fn check_layers(input: Input<Problem>, layers: [Layer], name: Str) -> Int
    fails Invalid<Problem> | Problem {
  layer = layers.first() else return input.list(Input.text).size
  rest = layers[1..]
  match layer {
    :dictionary => input.dictionary(part => check_layers(part, rest, name)).size
    :list => input.list(part => check_layers(part, rest, name)).size
    :rows => input.rows(part => check_layers(part, rest, name)).finish().size
    :tag => input.tag(name, part => check_layers(part, rest, name))
    :tagged => input.tagged(name, part => check_layers(part, rest, name)).tag
    :either => input.either(Input.int, same => check_layers(same, rest, name))
    :both => input.both(Input.int, same => check_layers(same, rest, name)).1
    :field => {
      var form = input.record()
      made = form.field(name, part => check_layers(part, rest, name))
      form.finish().get(made)
    }
    :optional => {
      var form = input.record()
      made = form.optional(name, part => check_layers(part, rest, name))
      form.finish().get(made) else 0
    }
    :rule => {
      var form = input.record()
      raw = form.field(name, part => copy part.value)
      made = form.rule(raw, raw, at: name, (value, _) => {
        validate.run<Int, Problem>(value, part => check_layers(part, rest, name))
      })

      form.finish().get(made)
    }
  }
}

fn cost_of_layers(layers: [Layer], name_size: Size, bad_items: Size) -> Int {
  name = "x".repeat(name_size)
  var value = Value.list(List.filled(bad_items, Value.null))
  for layer in reverse layers {
    value = match layer {
      :either | :both => value
      :list | :rows => :list([value])
      :dictionary | :field | :optional | :tag | :tagged | :rule => record_of(name, value)
    }
  }

  cost(value, input => check_layers(input, layers, name))
}

test "more failures cost the same, however long the names above them are" (layers: [Layer; 3]) {
  depth = each(1..=3)

  // The first run in a process allocates a few bytes that later ones don't.
  _ = cost_of_layers(layers[..depth], 1_000, 1)
  extra = [1_000, 5_000].map(name_size => {
    cost_of_layers(layers[..depth], name_size, 20) - cost_of_layers(layers[..depth], name_size, 10)
  })

  expect extra[0] == extra[1]
}

fn cost_of_repeats(name_size: Size, row_count: Size) -> Int {
  name = "x".repeat(name_size)
  cost(:list(List.filled(row_count, record_of(name, :int(0)))), input => {
    var rows = input.rows(row => row.tag(name, Input.int))
    rows.key(row => row.field(name, Input.int), at: name)
    rows.finish().size
  })
}

test "more repeats cost the same, however long the name that they're reported at is" {
  _ = cost_of_repeats(1_000, 2)  // The first run allocates more, as above.
  extra = [1_000, 5_000].map(size => cost_of_repeats(size, 20) - cost_of_repeats(size, 10))
  expect extra[0] == extra[1]
}

// Returns how many bytes it takes to hold and print one failure. It measures a copy, to leave out
// what the search for a match allocates and frees.
fn cost_of_choices(count: Size) -> Int {
  codes = List.filled_by(count, index => "T{index + 1}")
  _ = validate.run(:text("x"), (input: Input<Problem>) => input.one_of(codes)) catch report {
    return sim.bytes_allocated(() => {
      held = [copy report]
      expect not "{held[0]}".is_empty()
    })
  }

  panic("it passed")
}

type Unlisted = Int where 1 <= it <= 10_000

test "more choices than 20 cost a failure only the digits that count them" (more: Unlisted) {
  least_with_those_digits = 10.pow("{more}".size - 1)

  _ = cost_of_choices(21)  // The first run allocates more, as above.
  expect cost_of_choices(20 + more) == cost_of_choices(20 + least_with_those_digits)
}

// The record's one field is asked for last, so until then any other name might be suggested for it.
fn cost_of_good_record(left_out: Size) -> Int {
  names = List.filled_by(left_out, index => "optional_{index}")
  value = record_of("id", :int(1))
  sim.bytes_allocated(() => validate.run(value, (input: Input<Problem>) => {
    var form = input.record(unknown_fields: :refuse)
    for name in names { _ = form.optional(name, Input.int) }
    _ = form.field("id", Input.int)
    _ = form.finish()
  }))
}

test "a good record doesn't allocate for each field that it leaves out" {
  _ = cost_of_good_record(1)  // The first run allocates more, as above.
  expect cost_of_good_record(30) == cost_of_good_record(1)
}
