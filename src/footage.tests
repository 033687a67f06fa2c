import ./filming { film, span }

test "a shot runs from the keyframe before a moment to the frame that ends it" {
  filmed = film("K--K--K--")
  expect filmed.cut(span(45, 65)) == Shot { time: span(30, 70), bytes: span(300, 700) }
  expect filmed.cut(span(30, 60)) == Shot { time: span(30, 60), bytes: span(300, 600) }
  expect filmed.cut(span(29, 61)) == Shot { time: span(0, 70), bytes: span(0, 700) }
}

test "a shot never reaches across a pause" {
  expect film("K-- -K-K-").cut(span(10, 90)) == Shot { time: span(50, 90), bytes: span(400, 800) }
}

test "there's no shot if the end wasn't filmed, or has no keyframe to play from" {
  expect film("").cut(span(0, 10)) is none
  expect film("K--").cut(span(0, 31)) is none
  expect film("K- K-").cut(span(0, 30)) is none
  expect film("K- --").cut(span(30, 50)) is none
}

test "a frame that's only partly held is left out" {
  var held = SpanSet()
  held.add(span(0, 250))
  held.add(span(300, 500))
  expect film("K--K--").within(held).frames.map(frame => frame.time.start) == [0, 10, 30, 40]
}
