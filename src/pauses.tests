fn Pauses.ended_by(edit self, number: Int) -> List<Text> {
  @end(number).map(service => service.utf8_lossy()).sorted()
}

test "a pause ends at an interval that's its length or more away, earlier or later" {
  var pauses = Pauses(3)
  pauses.start("a", 10)
  pauses.start("b", 10)
  pauses.start("c", 12)
  expect pauses.ended_by(each(10, 11, 12)) == []
  expect pauses.ended_by(9) == ["c"]
  expect pauses.has("a") and not pauses.has("c")
  expect pauses.ended_by(each(7, 13)) == ["a", "b"]
}

test "a far interval ends every pause, and nothing is kept of them" {
  var pauses = Pauses(3)
  pauses.start("a", -1)
  pauses.start("b", 1)
  expect pauses.ended_by(each(-1_000_000, 1_000_000)) == ["a", "b"]
  expect pauses.starts.is_empty() and pauses.by_start.is_empty()
}
