// Plays out a match, and compares the State and the Court with a plain model after every step.
import random
import sha256
import ./filming { span }
import ./footage { Frame, Shot }
import ./index { Entry, Run }

const phone_names: List<Name> = ["a", "b", "c"]
const moment_names: List<Name> = ["m0", "m1", "m2", "m3"]

// ## The model

// Its frames are on the scorer's clock.
type ModelPhone { frames: List<Frame> = [], uploaded: Set<Int> = Set(), is_connected: Bool = false }

type Reach = filmed | reachable

fn positions(stretch: Span) -> List<Int> { List.filled_by(stretch.size(), i => stretch.start + i) }

fn is_in(at: Int, stretch: Span) -> Bool { stretch.start <= at < stretch.end }

fn ModelPhone.frames_within(self, reach: Reach) -> List<Frame> {
  if reach is :filmed or @is_connected { return @frames }
  @frames.filter(frame => positions(frame.bytes).all(at => @uploaded.has(at)))
}

// The times that can be played, each from a keyframe up to a hole.
fn ModelPhone.playable(self, reach: Reach) -> List<Span> {
  var times = List<Span>()
  for frame in @frames_within(reach) {
    if times.last()?.end == frame.time.start {
      times[times.size - 1].end = frame.time.end
    } else if frame.is_keyframe {
      times.push(frame.time)
    }
  }

  times
}

// From the last keyframe at or before `time` to the frame that ends it, if all that can be played.
fn ModelPhone.smallest_shot(self, time: Span, reach: Reach) -> Shot? {
  if not @playable(reach).any(it => it.start <= time.start and time.end <= it.end) { return none }
  first = try @frames.last_where(frame => frame.is_keyframe and frame.time.start <= time.start)
  last = try @frames.first_where(frame => is_in(time.end - 1, frame.time))
  Shot {
    time: span(first.time.start, last.time.end),
    bytes: span(first.bytes.start, last.bytes.end),
  }
}

fn file_byte(phone: Int, offset: Int) -> u8 { u8.wrap(phone * 85 + offset) }

// ## The model beside the real thing

type Game {
  saved: State,
  id: MatchId,
  court: Court,
  phones: List<ModelPhone>,
  moments: Map<Name, Span> = Map(),
  was_ready: Set<Name> = Set(),
}

fn Game.new() -> Game {
  var saved = State()
  id = saved.open_match("shanice", "final")
  Game { saved, id, court: Court(id), phones: List.filled(3, ModelPhone {}) }
}

fn clock_offset(phone: Int) -> Int { (phone - 1) * 1_234 }

fn Game.connect(edit self, phone: Int) {
  @saved.admit_phone(@id, phone_names[phone], clock_offset(phone))
  @court.connect(@saved, phone_names[phone], SessionId(0))
  @phones[phone].is_connected = true
}

fn Game.disconnect(edit self, phone: Int) {
  @court.disconnect(@saved, phone_names[phone], SessionId(0))
  @phones[phone].is_connected = false
}

fn Game.restart(edit self) {
  @court = Court(@id)
  for edit phone in @phones { phone.is_connected = false }
}

fn Game.index(edit self, phone: Int, pause: Int, entries: [Entry]) {
  edit frames = @phones[phone].frames
  var time = (frames.last()?.time.end else 0) + pause, offset = frames.last()?.bytes.end else 0
  run = Run { start: time - clock_offset(phone), offset, entries }
  for entry in entries {
    frames.push(Frame {
      time: span(time, time + entry.millis),
      bytes: span(offset, offset + entry.size),
      is_keyframe: entry.is_keyframe,
    })

    time += entry.millis
    offset += entry.size
  }

  filmed = @saved.add_run(@id, phone_names[phone], run)
  @court.replan_near(@saved, filmed)
}

// Films in ticks of 10 ms, so that all cameras' frames line up. A later phone's frames are larger.
fn Game.film(edit self, phone: Int, pause_ticks: Int, keyframes: [Bool]) {
  entries = keyframes.map(is_keyframe => Entry { millis: 10, size: u32(phone + 1), is_keyframe })
  @index(phone, pause_ticks * 10, entries)
}

fn Game.mark_or_unmark(edit self, name: Name, moment: Span) {
  if @moments.swap_remove(name) is some(marked) {
    _ = @saved.unmark(@id, name)
    _ = @was_ready.swap_remove(name)
    @court.replan_near(@saved, marked)
  } else {
    @moments[name] = moment
    @saved.mark(@id, name, moment)
    @court.replan_near(@saved, moment)
  }
}

// Uploads up to `max_size` bytes of what the phone is asked for. Returns false if that's nothing.
fn Game.upload(edit self, phone: Int, max_size: Int) -> Bool {
  asked = @court.ask(@saved, phone_names[phone], SessionId(0)) else return false
  for at in asked.start..asked.end {
    expect not @phones[phone].uploaded.has(at)
    expect @is_needed(@phones[phone], at)
  }

  sent = span(asked.start, min(asked.end, asked.start + max_size))
  bytes = List.filled_by(sent.size(), i => file_byte(phone, sent.start + i))
  piece = pieces.verify(sent, bytes, sha256.sha256(bytes)) else panic("it's intact")
  @saved.add_piece(@id, phone_names[phone], piece)
  for at in sent.start..sent.end { _ = @phones[phone].uploaded.add(at) }

  true
}

// The byte is in a frame of a moment, or in one that's needed to play such a frame.
fn Game.is_needed(self, phone: ModelPhone, at: Int) -> Bool {
  @moments.any((_, moment) => phone.frames.any(frame => {
    frame.time.overlaps(moment)
      and phone.smallest_shot(frame.time, :filmed) is some(shot)
      and is_in(at, shot.bytes)
  }))
}

fn Game.can_show(self, moment: Span, reach: Reach) -> Bool {
  playable = @phones.flat_map(phone => phone.playable(reach))
  positions(moment).all(at => playable.any(time => is_in(at, time)))
}

fn Game.check_moments(edit self) {
  for name, moment in copy @moments {
    status = @court.status(@saved, name)
    expect (status == :missing) == not @can_show(moment, :filmed)
    expect (status is :ready | :uploading) == @can_show(moment, :reachable)
    if @was_ready.has(name) { expect status == :ready }

    if status is :uploading
        and @phones.any(phone => phone.smallest_shot(moment, :reachable) is not none) {
      expect @court.clips.get(name)?.plan is some(:parts([_]))
    }

    if @court.delivery(@saved, name) is :ready(parts) {
      _ = @was_ready.add(name)
      @check_clip(moment, parts)
    }
  }
}

fn Game.check_clip(self, moment: Span, parts: [Part]) {
  for i, part in parts {
    phone = phone_names.find(part.phone) else panic("no such phone")
    start = parts.get(i - 1)?.shot.time.end else moment.start
    end = parts.get(i + 1)?.shot.time.start else moment.end
    expect moment.start <= start < end <= moment.end
    expect @phones[phone].smallest_shot(span(start, end), :filmed) == part.shot

    var delivered = List<u8>()
    while delivered.size < part.shot.bytes.size() {
      rest = span(part.shot.bytes.start + delivered.size, part.shot.bytes.end)
      delivered.append(@saved.first_bytes(@id, part.phone, rest))
    }

    expect delivered == positions(part.shot.bytes).map(at => file_byte(phone, at))
  }
}

// Frames that line up make many ties. Real cameras' frames differ in length and size.
type Frames = lined_up | uneven

fn Game.film_some(edit self, phone: Int, frames: Frames, edit rng: random.Rng) {
  keyframes = List.filled_by(1 + rng.below(4), i => i == 0 or rng.below(3) == 0)
  if frames is :lined_up { return @film(phone, max(rng.below(6) - 2, 0), keyframes) }

  entries = keyframes.map(is_keyframe => Entry {
    millis: u16(if rng.below(4) == 0 { 4 + rng.below(40) } else { 4 + rng.below(4) }),
    size: u32(1 + rng.below(4)),
    is_keyframe,
  })

  @index(phone, rng.below(2) * rng.below(30), entries)
}

fn Game.take_step(edit self, frames: Frames, edit rng: random.Rng) {
  phone = rng.below(3)
  action = rng.below(20)
  if action == 0 { @restart() }
  if action == 0 or not @phones[phone].is_connected { return @connect(phone) }

  match action {
    1..=3 => @disconnect(phone)
    4..=10 => @film_some(phone, frames, edit rng)
    11..=14 => {
      start = rng.below(200)
      @mark_or_unmark(moment_names[rng.below(4)], span(start, start + 1 + rng.below(70)))
    }
    else => _ = @upload(phone, 1 + rng.below(9))
  }
}

// The steps come from a seed, since a generated list is seldom long enough to film a whole moment.
test "a match agrees with a plain model, and every moment that was filmed ends up ready" (
  frames: Frames,
  seed: u32,
) {
  var game = Game(), rng = random.new(seed)
  for _ in 0..80 {
    game.take_step(frames, edit rng)
    game.check_moments()
  }

  for phone in 0..3 { game.connect(phone) }
  for phone in 0..3 {
    while game.upload(phone, 1_000) {}
  }

  game.check_moments()
  for name, moment in game.moments {
    expect game.was_ready.has(name) == game.can_show(moment, :filmed)
  }
}

// ## Choosing cameras

fn Game.asked_of(edit self, phone: Int) -> Span? {
  @court.ask(@saved, phone_names[phone], SessionId(0))
}

test "a highlight moves to a costlier camera if it can then share another's footage" {
  var game = Game()
  for phone in 0..2 { game.connect(phone) }
  game.film(0, 0, [true, false, false])
  game.film(1, 0, [true, false, false, false])
  game.mark_or_unmark("m0", span(0, 30))
  game.mark_or_unmark("m1", span(10, 40))
  expect game.asked_of(0) is none
  expect game.asked_of(1) == span(0, 8)
}

test "a cheaper camera takes over only if that leaves less to upload" {
  has_begun = each(false, true)
  var game = Game()
  for phone in 0..2 { game.connect(phone) }
  game.film(1, 0, [true, false, false])
  game.mark_or_unmark("m0", span(0, 30))
  if has_begun { expect game.asked_of(1) == span(0, 6) }

  game.film(0, 0, [true, false, false])
  expect (game.asked_of(0) is none) == has_begun
}

test "a clip that's ready in two parts stays ready, even if one camera could now supply it all" {
  var game = Game()
  for phone in 0..3 { game.connect(phone) }
  game.film(0, 0, [true])
  game.film(1, 1, [true])
  game.mark_or_unmark("m0", span(0, 20))
  expect game.upload(0, 1_000) and game.upload(1, 1_000)

  game.film(2, 0, [true, false])
  expect game.asked_of(2) is none

  game.restart()
  game.connect(2)
  expect game.court.status(game.saved, "m0") == :ready
  expect game.asked_of(2) is none
}
