test "intervals begin at whole lengths from 1970, and the first timestamp's is 0" {
  var numbering = Numbering(10s)
  numbers = [27, 20, 29, 30, 19, 0, -1].map(at => numbering.number_of(Moment.from_seconds(at)))
  expect numbers == [0, 0, 0, 1, -1, -2, -3]
}
