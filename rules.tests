import ./tests/helpers { Problem, complaints }

data Period { start: Int, end: Int }

fn Period.new(start: Int, end: Int) -> Period {
  if end < start { fail Problem.backward }
  Period { start, end }
}

fn booking(input: Raw) -> Period {
  var form = input.record()
  start = form.field("start", even)
  end = form.field("end", even)
  period = form.rule(start, end, Period.new, at: "end")
  limit = form.optional("limit", even)
  form.rule(period, limit, (span, most) => {
    if most is some(days) and span.end - span.start > days { fail Problem.too_wide }
  })

  form.finish().get(period)
}

test "a rule may build a value from its fields" {
  expect run(parse(`{"start": 2, "end": 8}`), booking) == Period { start: 2, end: 8 }
}

test "a rule runs even if other fields failed, and is reported in its turn" {
  expect complaints(`{"start": 4, "end": 2, "limit": 1}`, booking)
    == ["end: backward", "limit: odd"]
}

test "a rule is skipped if a field that it needs failed or is missing" {
  expect complaints(`{"start": 5, "end": 2}`, booking) == ["start: odd"]
  expect complaints(`{"start": 4, "end": 1}`, booking) == ["end: odd"]
  expect complaints(`{"start": 4}`, booking) == ["end: is required"]
}

test "a rule may need another rule's value" {
  expect complaints(`{"start": 2, "end": 8, "limit": 4}`, booking) == ["too_wide"]
  expect complaints(`{"start": 8, "end": 2, "limit": -8}`, booking) == ["end: backward"]
}

test "a rule that fails doesn't stop another on the same fields" {
  lines = complaints(`{"a": 4, "b": 2}`, input => {
    var form = input.record()
    a = form.field("a", even)
    b = form.field("b", even)
    form.rule(a, b, Period.new, at: "b")
    form.rule(a, b, (x, y) => if x + y != 0 { fail Problem.wrong_sum })
    _ = form.finish()
  })

  expect lines == ["b: backward", "wrong_sum"]
}

test "a rule on three fields is called once if all have passed, and otherwise not at all" {
  net = each(2, 1)
  tax = each(4, 1)
  gross = each(8, 1)
  var calls = List<(Int, Int, Int)>()
  lines = complaints("\{\"net\": {net}, \"tax\": {tax}, \"gross\": {gross}}", input => {
    var form = input.record()
    parts = form.field("net", even).zip(form.field("tax", even))
    form.rule(parts, form.field("gross", even), ((a, b), total) => {
      calls.push((a, b, total))
      if a + b != total { fail Problem.wrong_sum }
    })

    _ = form.finish()
  })

  is_ready = not [net, tax, gross].has(1)
  expect calls == if is_ready { [(2, 4, 8)].list() } else { [] }
  expect lines.has("wrong_sum") == is_ready
}

test "one field may decide how another is validated" {
  lines = complaints(`{"size": 2, "cells": [1]}`, input => {
    var form = input.record()
    size = form.field("size", even)
    cells = form.field("cells", field => copy field.value)
    form.rule(size, cells, at: "cells", (count, value) => {
      run(value, (field: Raw) => field.list(even, count, count))
    })

    _ = form.finish()
  })

  expect lines == ["cells: must have at least 2 items", "cells[0]: odd"]
}
