// Plays out a match, and compares the State and the Court with a plain model after every step.
import random
import sha256
import ./filming { span }
import ./index { Entry, Run }

const phone_names: List<Name> = ["a", "b", "c"]
const moment_names: List<Name> = ["m0", "m1", "m2", "m3"]

// ## The model
// Time is in ticks of 10 ms, and every frame lasts one tick.

type Tick = nothing | frame(is_keyframe: Bool, offset: Int)

type ModelPhone {
  frame_size: Int,
  ticks: List<Tick> = [],
  file_size: Int = 0,
  uploaded: Set<Int> = Set(),
  is_connected: Bool = false,
}

type Reach = filmed | reachable

fn ModelPhone.has_frame(self, tick: Int, reach: Reach) -> Bool {
  some(:frame(_, offset)) = @ticks.get(tick) else return false
  reach is :filmed
    or @is_connected
    or List.filled_by(@frame_size, i => offset + i).all(at => @uploaded.has(at))
}

fn ModelPhone.is_keyframe(self, tick: Int) -> Bool { @ticks.get(tick) is some(:frame(true, _)) }

fn ModelPhone.offset_of(self, tick: Int) -> Int {
  :frame(_, offset) = @ticks[tick] else panic("nothing was filmed then")
  offset
}

// The latest keyframe from which the phone can play every tick from `first` through `last`.
fn ModelPhone.keyframe(self, first: Int, last: Int, reach: Reach) -> Int? {
  for tick in reverse 0..=last {
    if not @has_frame(tick, reach) { return none }
    if tick <= first and @is_keyframe(tick) { return tick }
  }

  none
}

fn ticks_of(time: Span) -> List<Int> {
  first = time.start / 10
  List.filled_by(time.end.ceil_div(10) - first, i => first + i)
}

fn file_byte(phone: Int, offset: Int) -> u8 { u8.wrap(phone * 85 + offset) }

// ## The model beside the real thing

type Game {
  saved: State,
  id: MatchId,
  court: Court,
  phones: List<ModelPhone>,
  moments: Map<Name, Span> = Map(),
  was_ready: Set<Name> = Set(),
}

fn Game.new() -> Game {
  var saved = State()
  id = saved.open_match("shanice", "final")
  phones = List.filled_by(3, i => ModelPhone { frame_size: i + 1 })
  Game { saved, id, court: Court(id), phones }
}

fn clock_offset(phone: Int) -> Int { (phone - 1) * 1_234 }

fn Game.connect(edit self, phone: Int) {
  @saved.admit_phone(@id, phone_names[phone], clock_offset(phone))
  @court.connect(@saved, phone_names[phone], SessionId(0))
  @phones[phone].is_connected = true
}

fn Game.disconnect(edit self, phone: Int) {
  @court.disconnect(@saved, phone_names[phone], SessionId(0))
  @phones[phone].is_connected = false
}

fn Game.restart(edit self) {
  @court = Court(@id)
  for edit phone in @phones { phone.is_connected = false }
}

fn Game.film(edit self, phone: Int, pause: Int, keyframes: [Bool]) {
  edit model = @phones[phone]
  model.ticks.grow_by(pause, :nothing)
  run = Run {
    start: model.ticks.size * 10 - clock_offset(phone),
    offset: model.file_size,
    entries: keyframes.map(is_keyframe => Entry {
      millis: 10,
      size: u32(model.frame_size),
      is_keyframe,
    }),
  }

  for is_keyframe in keyframes {
    model.ticks.push(:frame(is_keyframe, model.file_size))
    model.file_size += model.frame_size
  }

  time = @saved.add_run(@id, phone_names[phone], run)
  @court.replan_near(@saved, time)
}

fn Game.mark_or_unmark(edit self, name: Name, moment: Span) {
  if @moments.swap_remove(name) is some(marked) {
    _ = @saved.unmark(@id, name)
    _ = @was_ready.swap_remove(name)
    @court.replan_near(@saved, marked)
  } else {
    @moments[name] = moment
    @saved.mark(@id, name, moment)
    @court.replan_near(@saved, moment)
  }
}

// Uploads up to `max_size` bytes of what the phone is asked for. Returns false if that's nothing.
fn Game.upload(edit self, phone: Int, max_size: Int) -> Bool {
  asked = @court.ask(@saved, phone_names[phone], SessionId(0)) else return false
  for at in asked.start..asked.end {
    expect not @phones[phone].uploaded.has(at)
    expect @is_needed(@phones[phone], at)
  }

  sent = span(asked.start, min(asked.end, asked.start + max_size))
  bytes = List.filled_by(sent.size(), i => file_byte(phone, sent.start + i))
  piece = pieces.verify(sent, bytes, sha256.sha256(bytes)) else panic("it's intact")
  @saved.add_piece(@id, phone_names[phone], piece)
  for at in sent.start..sent.end { _ = @phones[phone].uploaded.add(at) }

  true
}

// The byte is in a frame of a moment, or in one that's needed to play such a frame.
fn Game.is_needed(self, phone: ModelPhone, at: Int) -> Bool {
  @moments.any((_, moment) => ticks_of(moment).any(tick => {
    phone.keyframe(tick, tick, :filmed) is some(first)
      and phone.offset_of(first) <= at < phone.offset_of(tick) + phone.frame_size
  }))
}

fn Game.can_show(self, moment: Span, reach: Reach) -> Bool {
  ticks_of(moment).all(tick => @phones.any(phone => phone.keyframe(tick, tick, reach) is not none))
}

fn Game.check_moments(edit self) {
  for name, moment in copy @moments {
    status = @court.status(@saved, name)
    expect (status == :missing) == not @can_show(moment, :filmed)
    expect (status is :ready | :uploading) == @can_show(moment, :reachable)
    if @was_ready.has(name) { expect status == :ready }

    ticks = ticks_of(moment)
    if status is :uploading
        and @phones.any(
          phone => phone.keyframe(ticks[0], ticks[ticks.size - 1], :reachable) is not none
        ) {
      expect @court.clips.get(name)?.plan is some(:parts([_]))
    }

    if @court.delivery(@saved, name) is :ready(parts) {
      _ = @was_ready.add(name)
      @check_clip(moment, parts)
    }
  }
}

fn Game.check_clip(self, moment: Span, parts: [Part]) {
  expect parts[parts.size - 1].shot.time.end == moment.end.round_up(10)
  for i in 1..parts.size {
    expect parts[i - 1].shot.time.end == parts[i].shot.time.start
  }

  for i, part in parts {
    phone = phone_names.find(part.phone) else panic("no such phone")
    model = @phones[phone]
    ticks = ticks_of(part.shot.time)
    first_shown = if i == 0 { moment.start / 10 } else { ticks[0] }
    expect model.keyframe(first_shown, ticks[ticks.size - 1], :filmed) == ticks[0]

    var delivered = List<u8>()
    while delivered.size < part.shot.bytes.size() {
      rest = span(part.shot.bytes.start + delivered.size, part.shot.bytes.end)
      delivered.append(@saved.first_bytes(@id, part.phone, rest))
    }

    start = model.offset_of(ticks[0])
    expect delivered
      == List.filled_by(ticks.size * model.frame_size, at => file_byte(phone, start + at))
  }
}

fn Game.take_step(edit self, edit rng: random.Rng) {
  phone = rng.below(3)
  action = rng.below(20)
  if action == 0 { @restart() }
  if action == 0 or not @phones[phone].is_connected { return @connect(phone) }

  match action {
    1..=3 => @disconnect(phone)
    4..=10 => {
      keyframes = List.filled_by(1 + rng.below(4), i => i == 0 or rng.below(3) == 0)
      @film(phone, max(rng.below(6) - 2, 0), keyframes)
    }
    11..=14 => {
      start = rng.below(200)
      @mark_or_unmark(moment_names[rng.below(4)], span(start, start + 1 + rng.below(70)))
    }
    else => _ = @upload(phone, 1 + rng.below(9))
  }
}

// The steps come from a seed, since a generated list is seldom long enough to film a whole moment.
test "a match agrees with a plain model, and every moment that was filmed ends up ready" (
  seed: u32,
) {
  var game = Game(), rng = random.new(seed)
  for _ in 0..80 {
    game.take_step(edit rng)
    game.check_moments()
  }

  for phone in 0..3 { game.connect(phone) }
  for phone in 0..3 {
    while game.upload(phone, 1_000) {}
  }

  game.check_moments()
  for name, moment in game.moments {
    expect game.was_ready.has(name) == game.can_show(moment, :filmed)
  }
}

// ## Choosing cameras

fn Game.asked_of(edit self, phone: Int) -> Span? {
  @court.ask(@saved, phone_names[phone], SessionId(0))
}

test "a highlight moves to a costlier camera if it can then share another's footage" {
  var game = Game()
  for phone in 0..2 { game.connect(phone) }
  game.film(0, 0, [true, false, false])
  game.film(1, 0, [true, false, false, false])
  game.mark_or_unmark("m0", span(0, 30))
  game.mark_or_unmark("m1", span(10, 40))
  expect game.asked_of(0) is none
  expect game.asked_of(1) == span(0, 8)
}

test "a cheaper camera takes over only if that leaves less to upload" {
  has_begun = each(false, true)
  var game = Game()
  for phone in 0..2 { game.connect(phone) }
  game.film(1, 0, [true, false, false])
  game.mark_or_unmark("m0", span(0, 30))
  if has_begun { expect game.asked_of(1) == span(0, 6) }

  game.film(0, 0, [true, false, false])
  expect (game.asked_of(0) is none) == has_begun
}

test "a clip that's ready in two parts stays ready, even if one camera could now supply it all" {
  var game = Game()
  for phone in 0..3 { game.connect(phone) }
  game.film(0, 0, [true])
  game.film(1, 1, [true])
  game.mark_or_unmark("m0", span(0, 20))
  expect game.upload(0, 1_000) and game.upload(1, 1_000)

  game.film(2, 0, [true, false])
  expect game.asked_of(2) is none

  game.restart()
  game.connect(2)
  expect game.court.status(game.saved, "m0") == :ready
  expect game.asked_of(2) is none
}
