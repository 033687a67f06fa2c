import sha256
import ./filming { span }
import ./index { Entry }
import ./pieces

// A keyframe and then `count - 1` other frames, each of 10 ms and 100 bytes.
fn run(start: Millis, offset: Size, count: Size) -> Run {
  entries = List.filled_by(count, i => Entry { millis: 10, size: 100, is_keyframe: i == 0 })
  Run { start, offset, entries }
}

fn with_phone(clock_offset: Millis = 0) -> (State, MatchId) {
  var state = State {}
  id = state.open_match("shanice", "final")
  state.admit_phone(id, "north", clock_offset)
  (state, id)
}

test "an index is moved onto the scorer's clock, and only the runs that matter are read" {
  var (state, id) = with_phone(-1_000)
  for i in 0..4 {
    _ = state.add_run(id, "north", -1_000, run(1_000 + 20 * i, 200 * i, 2))
  }

  frames = state.footage(id, "north", span(35, 60)).frames
  expect frames.map(frame => frame.time.start) == [20, 30, 40, 50]
  expect frames.map(frame => frame.bytes.start) == [200, 300, 400, 500]
}

test "the time of some bytes is that of the runs which they're in" {
  var (state, id) = with_phone()
  for i in 0..4 { _ = state.add_run(id, "north", 0, run(50 * i, 200 * i, 2)) }
  expect state.time_of(id, "north", span(200, 400)) == span(50, 70)
  expect state.time_of(id, "north", span(199, 401)) == span(0, 120)
  expect state.time_of(id, "north", span(799, 800)) == span(150, 170)
}

test "an index only grows at its end, though it may skip some time" {
  var (state, id) = with_phone()
  expect state.add_run(id, "north", 0, run(0, 0, 2)) == span(0, 20)
  expect state.add_run(id, "north", 0, run(0, 0, 2)) == span(0, 20)
  expect state.add_run(id, "north", 0, run(0, 0, 3)) fails :order
  expect state.add_run(id, "north", 0, run(19, 200, 1)) fails :order
  expect state.add_run(id, "north", 0, run(20, 201, 1)) fails :order
  expect state.add_run(id, "north", 0, run(500, 200, 1)) == span(500, 510)
}

test "a phone can change its clock offset until it has sent some index" {
  var (state, id) = with_phone(5)
  state.admit_phone(id, "north", 7)
  expect state.add_run(id, "north", 7, run(0, 0, 1)) == span(7, 17)
  expect state.admit_phone(id, "north", 5) fails :clock
}

test "there are quotas on matches, phones and indexes" {
  var (state, id) = with_phone()
  for i in 1..1_000 { _ = state.open_match("shanice", "match-{i}") }
  expect state.open_match("shanice", "another") fails :full

  for i in 1..16 { state.admit_phone(id, "phone-{i}", 0) }
  expect state.admit_phone(id, "another", 0) fails :full
  state.admit_phone(id, "north", 0)

  expect state.add_run(id, "north", 0, run(0, 0, 2_000_001)) fails :full
  huge = List.filled(33, Entry { millis: 10, size: 4_294_967_295, is_keyframe: true })
  expect state.add_run(id, "north", 0, Run { start: 0, offset: 0, entries: huge }) fails :full
  for i in 0..50_000 { _ = state.add_run(id, "north", 0, run(10 * i, 100 * i, 1)) }
  expect state.add_run(id, "north", 0, run(500_000, 5_000_000, 1)) fails :full
}

test "there are quotas on a moment's length, their total and their number" {
  var (state, id) = with_phone()
  expect state.mark(id, "long", span(0, 300_001)) fails :long
  for i in 0..24 { state.mark(id, "m{i}", span(0, 300_000)) }
  expect state.mark(id, "another", span(0, 1)) fails :full

  _ = state.unmark(id, "m0")
  for i in 23..500 { state.mark(id, "short-{i}", span(0, 1)) }
  expect state.mark(id, "another", span(0, 1)) fails :full
}

test "a named phone has to be in this match, but the other errors come first" {
  var (state, id) = with_phone()
  state.admit_phone(state.open_match("shanice", "semi"), "west", 0)
  expect state.mark(id, "m0", span(0, 10), "west") fails :unknown
  for i in 0..24 { state.mark(id, "m{i}", span(0, 300_000), "north") }
  expect state.mark(id, "m0", span(0, 300_000), "west") fails :exists
  expect state.mark(id, "another", span(0, 1), "west") fails :full
}

test "a new mark doesn't keep a stand-in that was shown for the old one" {
  var (state, id) = with_phone()
  state.mark(id, "goal", span(0, 10), "north")
  shown = state.mark_id(id, "goal")
  _ = state.unmark(id, "goal")
  state.mark(id, "goal", span(0, 10), "north")
  state.keep_stand_in(id, shown)
  expect not state.keeps_stand_in(id, "goal")
}

fn piece(offset: Int, text: Str) -> Piece {
  pieces.verify(span(offset, offset + text.size), copy text.bytes, sha256.sha256(text))
    else panic("it's intact")
}

test "where two pieces overlap, the bytes are kept once" {
  var (state, id) = with_phone()
  state.add_piece(id, "north", piece(2, "cd"))
  state.add_piece(id, "north", piece(0, "abCDef"))
  expect state.phone(id, "north").held.spans == [span(0, 6)]
  expect state.first_bytes(id, "north", span(1, 6)) == "b".bytes
  expect state.first_bytes(id, "north", span(2, 6)) == "cd".bytes
  expect state.first_bytes(id, "north", span(4, 5)) == "e".bytes
}

test "every piece is spent in full, on top of what older data holds" {
  var (state, id) = with_phone()
  var held = SpanSet()
  for bytes in [span(0, 2), span(10, 15)] { held.add(bytes) }
  state.phones.put((id, "north"), Phone { clock_offset: 0, held })
  expect state.phone(id, "north").spent() == 7

  state.add_piece(id, "north", piece(1, "bcd"))
  expect state.phone(id, "north").spent() == 10
  state.add_damaged_piece(id, "north", span(4, 8))
  expect state.phone(id, "north").spent() == 14
}

test "sweeping removes all of a deleted match's rows, and none of another's" {
  var (state, id) = with_phone()
  kept = state.open_match("shanice", "semi")
  state.admit_phone(kept, "north", 0)
  for each_id in [id, kept] {
    state.mark(each_id, "goal", span(0, 10), "north")
    state.set_star(each_id, "goal", true)
    for i in 0..1_500 {
      _ = state.add_run(each_id, "north", 0, run(10 * i, 100 * i, 1))
    }

    for i in 0..40 { state.add_piece(each_id, "north", piece(i, "x")) }
  }

  state.delete(id)
  while state.has_deleted_matches() { state.sweep_batch() }
  expect state.phones.all().keys() == [(kept, "north")]
  expect state.moments.all().keys() == [(kept, "goal")]
  expect state.mark_numbers.all().keys() == [(kept, "goal")]
  expect state.stars.all().keys() == [(kept, "goal")]
  expect state.named_cameras.all().keys() == [(kept, "goal")]
  expect state.runs.size() == 1_500 and state.runs.count_under(kept) == 1_500
  expect state.pieces.size() == 40 and state.pieces.count_under(kept) == 40
}

test "a long run is read only from the keyframe before a moment to its end" {
  var (state, id) = with_phone()
  entries = List.filled_by(9, i => Entry { millis: 10, size: 100, is_keyframe: i % 3 == 0 })
  _ = state.add_run(id, "north", 0, Run { start: 0, offset: 0, entries })
  frames = state.footage(id, "north", span(each(30, 59), 61)).frames
  expect frames.map(frame => frame.bytes.start) == [300, 400, 500, 600]
}
