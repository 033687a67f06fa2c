import random
import ./filming { describe, film, span }
import ./footage { Frame }

fn camera(phone: Name, picture: Str, frame_size: Int = 100) -> Camera {
  Camera { phone, footage: Frozen.of(film(picture, frame_size)), paid_for: SpanSet() }
}

// Its frame has a byte for each millisecond.
fn one_frame(phone: Name, start: Int, end: Int) -> Camera {
  var filmed = Footage()
  filmed.push(Frame { time: span(start, end), bytes: span(0, end - start), is_keyframe: true })
  Camera { phone, footage: Frozen.of(filmed), paid_for: SpanSet() }
}

fn planned(moment: Span, cameras: [Camera]) -> Text {
  describe(plan(moment, cameras) else return "none")
}

test "the camera with the fewest bytes to send is chosen" {
  expect planned(span(40, 60), [camera("a", "K-----"), camera("b", "K--K--")]) == "b 30-60"
  expect planned(span(40, 60), [camera("a", "K-----", 10), camera("b", "K--K--")]) == "a 0-60"
}

test "the first camera wins a tie" {
  expect planned(span(0, 20), [camera("a", "K-"), camera("b", "K-")]) == "a 0-20"
}

test "bytes that another highlight pays for are free" {
  var busy = camera("a", "K-----")
  busy.paid_for.add(span(0, 500))
  expect planned(span(40, 60), [camera("b", "K--K--"), busy]) == "a 0-60"
}

test "one costly camera beats two cheap ones" {
  cameras = [camera("a", "K--", 1), camera("b", "   K--", 1), camera("c", "K-----", 1_000)]
  expect planned(span(10, 50), cameras) == "c 0-50"
}

test "cameras share a moment that none has whole, and hand over at a keyframe" {
  cameras = [camera("a", "K----  K--"), camera("b", "  -K-K--")]
  expect planned(span(10, 95), cameras) == "a 0-30, b 30-70, a 70-100"
}

test "footage on both sides of a hole isn't a clip" {
  expect planned(span(10, 60), [camera("a", "K--"), camera("b", "    K--")]) == "none"
  expect planned(span(10, 60), [camera("a", "K--"), camera("b", "   -K--")]) == "none"
  expect planned(span(10, 60), []) == "none"
}

test "a handover that's proposed too late leaves no part to spare" {
  cameras = [one_frame("north", 0, 40), one_frame("south", 40, 100), one_frame("east", 80, 100)]
  starts = Map.of([40, 80, 100], end => (Handover { time: end }, Proposal { start: end - 1 }))
  expect plan_in_parts(span(0, 100), cameras, starts).map(parts => describe(parts))
    == "north 0-40, south 40-100"
}

fn named(take unnamed: Camera) -> Camera { Camera { ..unnamed, is_named: true } }

test "a named camera that has the whole moment is chosen, even if another is free" {
  var free = camera("a", "K--K--")
  free.paid_for.add(span(0, 600))
  expect planned(span(40, 60), [free, named(camera("b", "K-----", 1_000))]) == "b 0-60"
}

test "a named camera that has just part of a moment doesn't split a clip that another has whole" {
  cameras = [named(camera("a", "KKK", 1)), camera("b", "KKKK", 3), camera("c", "KKKK", 2)]
  expect planned(span(0, 40), cameras) == "c 0-40"
}

test "in a clip in parts, a named camera shows as much as it can" {
  cheap = [camera("a", "KKKK", 1), camera("b", "  KKKK", 1)]
  expect planned(span(0, 60), cheap + [named(camera("c", "KKKK"))]) == "c 0-40, b 40-60"
  expect planned(span(0, 60), cheap + [named(camera("c", " KKKKK"))]) == "a 0-10, c 10-60"
}

test "a named camera's part isn't cut short to let a cheaper camera follow it" {
  cameras = [camera("a", " K---", 1), camera("b", "   K-", 9), named(camera("c", "KKK"))]
  expect planned(span(0, 50), cameras) == "c 0-30, b 30-50"
}

// ## A slow search of every clip

fn random_camera(phone: Name, edit rng: random.Rng) -> Camera {
  var filmed = Footage(), paid_for = SpanSet(), time = rng.below(6), offset = 0
  for _ in 0..14 {
    frame = Frame {
      time: span(time, time + 1 + rng.below(1 + rng.below(9))),
      bytes: span(offset, offset + 1 + rng.below(6)),
      is_keyframe: rng.below(2) == 0,
    }

    if rng.below(7) > 0 { filmed.push(frame) }
    if rng.below(8) == 0 { paid_for.add(span(offset + 1, offset + 2 + rng.below(20))) }
    time = frame.time.end
    offset = frame.bytes.end
  }

  Camera { phone, footage: Frozen.of(filmed), paid_for }
}

fn all_shots(frames: [Frame]) -> List<Shot> {
  var shots = List<Shot>()
  for at, first in frames {
    var end = first.time.start
    for last in frames[at..] {
      if not first.is_keyframe or last.time.start != end { break }
      end = last.time.end
      shots.push(Shot {
        time: span(first.time.start, end),
        bytes: span(first.bytes.start, last.bytes.end),
      })
    }
  }

  shots
}

fn price(source: Camera, shot: Shot) -> Int {
  List
    .filled_by(shot.bytes.size(), i => shot.bytes.start + i)
    .count(at => not source.paid_for.covers(span(at, at + 1)))
}

// The fewest parts that can show the moment, and the fewest new bytes that so many can do it in.
fn least_clip(moment: Span, cameras: [Camera]) -> (Int, Int)? {
  shots =
    cameras.flat_map(it => all_shots(it.footage.frames).map(shot => (shot.time, price(it, shot))))
  var least_up_to = Map.of_pairs([(moment.start, (0, 0))])
  for end in moment.start + 1..=moment.end {
    clips = shots.filter_map(((time, cost)) => {
      if not (time.start < end <= time.end) { return none }
      (part_count, total) = try least_up_to.get(max(time.start, moment.start))
      some((part_count + 1, total + cost))
    })

    if clips.min() is some(least) { least_up_to[end] = least }
  }

  least_up_to.get(moment.end)
}

test "whatever handovers are proposed, there's a clip if there can be, with no part to spare" (
  seed: u32,
) {
  var rng = random.new(seed)
  names: List<Name> = ["a", "b", "c", "d"]
  var cameras = names.map(name => random_camera(name, edit rng))
  cameras[0].is_named = each(false, true)
  for _ in 0..10 {
    start = rng.below(20)
    moment = span(start, start + 1 + rng.below(35))
    starts = Map.of_pairs(List.filled_by(120, i => {
      handover = Handover { time: i / 2, is_to_named: i % 2 == 0 }
      (handover, Proposal { start: handover.time + 1 - rng.below(12), camera: rng.below(5) })
    }))

    clip = plan_in_parts(moment, cameras, starts)
    expect (clip is none) == (least_clip(moment, cameras) is none)

    times = (clip else continue).map(part => part.shot.time)
    for i, time in times {
      from = times.get(i - 1)?.end else moment.start
      up_to = times.get(i + 1)?.start else moment.end
      expect time.start <= from < up_to <= time.end
    }
  }
}

test "a clip has the fewest parts, and no clip with so few would add less to the uploads" (
  seed: u32,
) {
  var rng = random.new(seed)
  names: List<Name> = ["a", "b", "c", "d"]
  cameras = Map.of(names, name => (name, random_camera(name, edit rng)))
  for _ in 0..10 {
    start = rng.below(20)
    moment = span(start, start + 1 + rng.below(35))
    found = plan(moment, cameras.values()).map(parts => {
      (Int(parts.size), parts.sum(part => price(cameras[part.phone], part.shot)))
    })

    expect found == least_clip(moment, cameras.values())
  }
}

// These cameras' frames line up, so a handover never falls partway through one.
fn lined_up_camera(phone: Name, edit rng: random.Rng) -> Camera {
  letters = List.filled_by(12, _ => ["K", "K", "K", "-", "-", " "][rng.below(6)])
  camera(phone, letters.join(""), 1 + rng.below(5))
}

// One of these cameras' frames can outlast several of another's keyframes.
fn uneven_camera(phone: Name, edit rng: random.Rng) -> Camera {
  longest = [8, 20, 40][rng.below(3)]
  var filmed = Footage(), time = 0, offset = 0
  while time < 120 {
    frame = Frame {
      time: span(time, time + 2 + rng.below(longest)),
      bytes: span(offset, offset + 1 + rng.below(4)),
      is_keyframe: rng.below(4) > 0,
    }

    if rng.below(5) > 0 { filmed.push(frame) }
    time = frame.time.end
    offset = frame.bytes.end
  }

  var paid_for = SpanSet()
  if rng.below(3) == 0 { paid_for.add(span(0, 1 + rng.below(offset))) }
  Camera { phone, footage: Frozen.of(filmed), paid_for }
}

// The least is the best: the parts, the named camera's time as a negative number, and the bytes.
fn rank(source: Camera, shot: Shot, moment: Span) -> (Int, Int, Int) {
  millis = min(shot.time.end, moment.end) - max(shot.time.start, moment.start)
  (1, if source.is_named { -millis } else { 0 }, price(source, shot))
}

fn sum_of(ranks: [(Int, Int, Int)]) -> (Int, Int, Int) {
  (ranks.sum(it => it.0), ranks.sum(it => it.1), ranks.sum(it => it.2))
}

// Each way to go on from a clip that ends with one of `ends`, which hold their best ranks. A part
// stops with the frame in which the next one starts, and the next starts at its last keyframe by
// then.
fn add_part(
  ends: [(Span, (Int, Int, Int))],
  moment: Span,
  cameras: [Camera],
) -> List<(Span, (Int, Int, Int))> {
  cameras.flat_map(source => all_shots(source.footage.frames).filter_map(shot => {
    frames = source.footage.frames.filter(frame => shot.time.contains(frame.time))
    spare_from = frames[1..].first_where(frame => frame.is_keyframe)?.time.start else shot.time.end
    ranks = ends.filter_map(((last_frame, so_far)) => {
      if last_frame.start < shot.time.start <= last_frame.end < spare_from { so_far } else { none }
    })

    some((frames[frames.size - 1].time, sum_of([try ranks.min(), rank(source, shot, moment)])))
  }))
}

fn best_rank(moment: Span, cameras: [Camera]) -> (Int, Int, Int)? {
  var ends: List<(Span, (Int, Int, Int))> = [(span(-1, moment.start), (0, 0, 0))]
  while not ends.is_empty() {
    ends = add_part(ends, moment, cameras)
    finished = ends.filter(it => it.0.end >= moment.end)
    if not finished.is_empty() { return finished.map(it => it.1).min() }
  }

  none
}

test "no clip with so few parts has more from the named camera, or as much for fewer bytes" (
  seed: u32,
) {
  var rng = random.new(seed)
  names: List<Name> = ["a", "b", "c", "d"]
  is_lined_up = each(true, false)
  var cameras = Map.of(names, name => {
    (
      name,
      if is_lined_up { lined_up_camera(name, edit rng) } else { uneven_camera(name, edit rng) },
    )
  })

  cameras[names[rng.below(4)]].is_named = true
  for _ in 0..10 {
    start = rng.below(40)
    moment = span(start, start + 1 + rng.below(80))
    found = plan(moment, cameras.values()).map(parts => {
      sum_of(parts.map(part => rank(cameras[part.phone], part.shot, moment)))
    })

    expect found == best_rank(moment, cameras.values())
  }
}
