// What a report costs, on input that's made to be costly.
import sim
import validate { Input, Validator, Value }

type Problem = unused

// Returns how many bytes are allocated to validate a bad value, and print its report.
fn cost(value: Value, validator: Validator<Int, Problem>) -> Int {
  sim.bytes_allocated(() => {
    _ = validate.run<Int, Problem>(value, validator) catch report {
      expect not "{report}".is_empty()
      return
    }

    panic("it passed")
  })
}

fn record_of(name: Str, take value: Value) -> Value { :record(Map.of_pairs([(copy name, value)])) }

test "a long name above many bad items doesn't fill the memory" {
  // As JSON, this is 54 KB.
  value = record_of("x".repeat(50_000), :list(List.filled(2_000, Value.int(0))))
  bytes =
    cost(value, input => input.dictionary(tags => tags.list(Input.text, max: 10), max: 10).size)
  expect bytes < 10_000_000
}
