import codec
import ./filming { span }

test "a long range is asked for in pieces, around what's held" {
  var wanted = SpanSet(), held = SpanSet(), asked = List<Span>()
  wanted.add(span(0, 400_000))
  wanted.add(span(500_000, 500_010))
  held.add(span(100, 200))
  while next_piece(wanted, held) is some(piece) {
    asked.push(piece)
    held.add(piece)
  }

  expect asked == [span(0, 100), span(200, 262_344), span(262_344, 400_000), span(500_000, 500_010)]
}

test "a piece has to match its size and its SHA-256" {
  digest =
    codec.from_hex("ba7816bf8f01cfea414140de5dae2223b00361a396177a9cb410ff61f20015ad") else []
  expect verify(span(5, 8), copy "abc".bytes, digest) is not none
  expect verify(span(5, 8), copy "abd".bytes, digest) is none
  expect verify(span(5, 9), copy "abc".bytes, digest) is none
}
