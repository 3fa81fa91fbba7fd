test "names come out as they went in" (given: List<Text>) {
  var names = Names()
  for name in given { names.push(name) }
  expect names.list() == given
}
