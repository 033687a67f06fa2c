test "an index line lists frames, and marks the keyframes" {
  :index(run) = parse_phone_request("INDEX -20 7 K40:900 33:80") else panic("it didn't parse")
  expect run.start == -20 and run.offset == 7
  expect run.entries == [
    Entry { millis: 40, size: 900, is_keyframe: true },
    Entry { millis: 33, size: 80, is_keyframe: false },
  ]
}

test "an index line is refused if it's malformed or out of range" {
  rest = each(
    "0 0",
    "0 0 40:900",
    "0 0 K40",
    "0 0 KK40:900",
    "0 0 K3:900",
    "0 0 K60001:900",
    "0 0 K40:0",
    "0 0 K40:4294967296",
    "0 -1 K40:900",
    "1000000000000001 0 K40:900",
  )
  expect parse_phone_request("INDEX {rest}") is none
}

test "a moment has to end after it starts" {
  expect parse_scorer_request("MARK goal -5 5")
    == :mark("goal", Span { start: -5, end: 5 }, phone: none)
  expect parse_scorer_request("MARK goal {each("5 5", "6 5", "5", "5 5 south")}") is none
}

test "a moment may name one phone" {
  expect parse_scorer_request("MARK goal 5 6 7")
    == :mark("goal", Span { start: 5, end: 6 }, phone: "7")
  expect parse_scorer_request("MARK goal 5 6 {each("7 8", "from:south", "s".repeat(65))}") is none
}

test "an allowance is none, or from 0 to 10^15" {
  expect parse_phone_request("ALLOW none") == :allow(none)
  bytes = each(0, 1_000_000_000_000_000)
  expect parse_phone_request("ALLOW {bytes}") == :allow(bytes)
  expect parse_phone_request("ALLOW {each("", "-1", "1000000000000001", "1.5", "NONE", "1 2")}")
    is none
}

test "no line makes a parser panic" (verb: Bool, rest: Text, numbers: (Int, Int, Int, Int)) {
  (a, b, c, d) = numbers
  _ = parse_greeting(if verb { "PHONE t m {rest}" } else { rest })
  _ = parse_phone_request("PIECE {a} {b} {"0f".repeat(32)}")
  _ = parse_phone_request("LOST {a} {b}")
  _ = parse_phone_request("ALLOW {a}")
  _ = parse_scorer_request(if verb { "MARK m {a} {b}" } else { rest })
  _ = parse_phone_request(if verb { "INDEX {a} {b} K{c}:{d} {rest}" } else { rest })
}
