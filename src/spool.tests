// Holds a line of one letter for each of these, all for interval 0.
fn spool_of(letters: Str) -> Spool {
  var spool = Spool()
  for letter in letters.bytes { spool.hold([letter], 0) }
  spool
}

// Decides one line, and returns what that lets out.
fn Spool.settle(edit self, position: Size, fate: Fate) -> Text {
  @mark([Span { position, size: 1 }], fate)
  @write_decided()
  @take_output().utf8_lossy()
}

test "a line is written once it and all before it have been decided" {
  var spool = spool_of("abcd")
  expect spool.settle(1, :passed) == ""
  expect spool.settle(0, :passed) == "ab"
  expect spool.settle(3, :passed) == ""
  expect spool.settle(2, :lost) == "d"
}

test "notices follow their line, even a lost one, in the order of their places" {
  var spool = spool_of("ab")
  spool.add_notices(0, NoticeText { line_number: 9, text: copy "Y".bytes })
  spool.add_notices(0, NoticeText { line_number: 4, text: copy "X".bytes })
  expect spool.settle(1, :passed) == ""
  expect spool.settle(0, :lost) == "XYb"
}

test "notices can follow all the lines so far, whether or not those have been written" {
  var spool = spool_of("a")
  spool.add_last(NoticeText { line_number: 1, text: copy "X".bytes })
  spool.hold("b", 0)
  expect spool.settle(2, :passed) == ""
  expect spool.settle(0, :passed) == "aXb"
  spool.add_last(NoticeText { line_number: 2, text: copy "Y".bytes })
  spool.write_decided()
  expect spool.take_output() == "Y".bytes
}

test "written text isn't kept, even if some line is always waiting" {
  var spool = spool_of("abc")
  for position in 0..100 {
    spool.hold("x", 0)
    _ = spool.settle(position, :passed)
    expect spool.text.size < 6
  }
}
