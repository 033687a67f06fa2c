import ./filming { film, span }

fn camera(phone: Name, picture: Str, frame_size: Int = 100) -> Camera {
  Camera { phone, footage: film(picture, frame_size), paid_for: SpanSet() }
}

fn planned(moment: Span, cameras: [Camera]) -> Text {
  parts = plan(moment, cameras) else return "none"
  parts.map(part => "{part.phone} {part.shot.time.start}-{part.shot.time.end}").join(", ")
}

test "the camera with the fewest bytes to send is chosen" {
  expect planned(span(40, 60), [camera("a", "K-----"), camera("b", "K--K--")]) == "b 30-60"
  expect planned(span(40, 60), [camera("a", "K-----", 10), camera("b", "K--K--")]) == "a 0-60"
}

test "the first camera wins a tie" {
  expect planned(span(0, 20), [camera("a", "K-"), camera("b", "K-")]) == "a 0-20"
}

test "bytes that another highlight pays for are free" {
  var busy = camera("a", "K-----")
  busy.paid_for.add(span(0, 500))
  expect planned(span(40, 60), [camera("b", "K--K--"), busy]) == "a 0-60"
}

test "one costly camera beats two cheap ones" {
  cameras = [camera("a", "K--", 1), camera("b", "   K--", 1), camera("c", "K-----", 1_000)]
  expect planned(span(10, 50), cameras) == "c 0-50"
}

test "cameras share a moment that none has whole, and hand over at a keyframe" {
  cameras = [camera("a", "K----  K--"), camera("b", "  -K-K--")]
  expect planned(span(10, 95), cameras) == "a 0-30, b 30-70, a 70-100"
}

test "footage on both sides of a hole isn't a clip" {
  expect planned(span(10, 60), [camera("a", "K--"), camera("b", "    K--")]) == "none"
  expect planned(span(10, 60), [camera("a", "K--"), camera("b", "   -K--")]) == "none"
  expect planned(span(10, 60), []) == "none"
}
