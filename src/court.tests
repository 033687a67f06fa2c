// Plays out a match, and compares the State and the Court with a plain model after every step.
import random
import sha256
import ./filming { span }
import ./footage { Frame, Shot }
import ./index { Entry, Run }

const phone_names: List<Name> = ["a", "b", "c"]
const moment_names: List<Name> = ["m0", "m1", "m2", "m3"]

// ## The model

// Its frames are on the scorer's clock.
type ModelPhone {
  frames: List<Frame> = [],
  uploaded: Set<Int> = Set(),
  withdrawn: Set<Int> = Set(),
  asked: Span? = none,
  is_connected: Bool = false,
  session: SessionId = SessionId(0),
  allowance: state.Allowance? = none,
  spent: Int = 0,
  lapses: Int = 0,
  lapsed_at: Int = 0,
  lapses_before: Map<Name, Int> = Map(),  // how many of them came before each mark
  held_up: Set<Name> = Set(),
}

fn ModelPhone.is_passed_over(self, name: Name) -> Bool {
  @held_up.has(name) and @lapses - (@lapses_before.get(name) else 0) >= 2
}

type Reach = filmed | reachable

fn positions(stretch: Span) -> List<Int> { List.filled_by(stretch.size(), i => stretch.start + i) }

fn is_in(at: Int, stretch: Span) -> Bool { stretch.start <= at < stretch.end }

fn ModelPhone.frames_within(self, reach: Reach) -> List<Frame> {
  var filmed = List<Frame>(), is_broken = false
  for frame in @frames {
    if frame.is_keyframe { is_broken = false }
    if positions(frame.bytes).any(at => @withdrawn.has(at)) { is_broken = true }
    if not is_broken { filmed.push(frame) }
  }

  if reach is :filmed or @is_connected { return filmed }
  filmed.filter(frame => positions(frame.bytes).all(at => @uploaded.has(at)))
}

// The times that can be played, each from a keyframe up to a hole.
fn ModelPhone.playable(self, reach: Reach) -> List<Span> {
  var times = List<Span>()
  for frame in @frames_within(reach) {
    if times.last()?.end == frame.time.start {
      times[times.size - 1].end = frame.time.end
    } else if frame.is_keyframe {
      times.push(frame.time)
    }
  }

  times
}

// From the last keyframe at or before `time` to the frame that ends it, if all that can be played.
fn ModelPhone.smallest_shot(self, time: Span, reach: Reach) -> Shot? {
  if not @playable(reach).any(it => it.start <= time.start and time.end <= it.end) { return none }
  first = try @frames.last_where(frame => frame.is_keyframe and frame.time.start <= time.start)
  last = try @frames.first_where(frame => is_in(time.end - 1, frame.time))
  Shot {
    time: span(first.time.start, last.time.end),
    bytes: span(first.bytes.start, last.bytes.end),
  }
}

fn ModelPhone.has_paid_for(self, at: Int) -> Bool {
  @uploaded.has(at) or (@asked is some(asked) and is_in(at, asked))
}

fn file_byte(phone: Int, offset: Int) -> u8 { u8.wrap(phone * 85 + offset) }

// ## The model beside the real thing

type Game {
  saved: State,
  id: MatchId,
  court: Court,
  phones: List<ModelPhone>,
  moments: Map<Name, Span> = Map(),
  starred: Set<Name> = Set(),
  named: Map<Name, Int> = Map(),
  names_phones: Bool = false,    // whether random marks may
  puts_off_plans: Bool = false,  // for new index
  was_ready: Set<Name> = Set(),
  unseen: Set<Name> = Set(),  // those that a restart made ready, until the scorer is shown them
  delivered: Map<Name, List<Part>> = Map(),  // since the last restart
  given_up_at: Int? = none,  // the Court's revision when bytes last stopped being on their way
  has_asked_since_plan: Bool = false,  // Asking for a piece changes no plan by itself.
}

fn Game.new(names_phones: Bool = false) -> Game {
  var saved = State()
  id = saved.open_match("shanice", "final")
  Game { saved, id, court: Court(id), phones: List.filled(3, ModelPhone {}), names_phones }
}

fn clock_offset(phone: Int) -> Int { (phone - 1) * 1_234 }

fn Game.connect(edit self, phone: Int) {
  @note_lapse(phone)
  @saved.admit_phone(@id, phone_names[phone], clock_offset(phone))
  replaced = @phones[phone].session
  @phones[phone].session = SessionId(Int(replaced) + 1)
  @court.connect(@saved, phone_names[phone], @phones[phone].session)
  if @phones[phone].asked is not none { @court.disconnect(@saved, phone_names[phone], replaced) }
  @set_connected(phone, true)
  @was_ready.retain(name => not (@unseen.has(name) and @named.get(name) == phone))
  @check_cheapest()
}

fn Game.disconnect(edit self, phone: Int) {
  @note_lapse(phone)
  @court.disconnect(@saved, phone_names[phone], @phones[phone].session)
  @set_connected(phone, false)
  @check_cheapest()
}

fn Game.set_connected(edit self, phone: Int, is_connected: Bool) {
  @note_new_plans()
  @phones[phone].is_connected = is_connected
  @phones[phone].asked = none
}

fn Game.note_new_plans(edit self) {
  @has_asked_since_plan = false
  @given_up_at = none
}

fn Game.note_lapse(edit self, phone: Int) {
  if @phones[phone].asked is none { return }
  held_up = @moments.keys().filter(name => {
    parts = @parts_of(name) + @begun_of(name)
    parts.any(part => phone_of(part) == phone and not @has_uploaded(part))
  })

  latest = @phones.map(it => it.lapsed_at).max() else 0
  edit model = @phones[phone]
  model.lapses += 1
  model.lapsed_at = latest + 1
  model.held_up.extend(held_up)
}

fn Game.has_uploaded(self, part: Part) -> Bool {
  @phones[phone_of(part)].uploaded.has_all(Set.of(positions(part.shot.bytes)))
}

fn Game.clear_lapses(edit self, phone: Int) {
  @phones[phone].lapses = 0
  @phones[phone].lapses_before.clear()
  @phones[phone].held_up.clear()
}

fn Game.restart(edit self) {
  @court = Court(@id)
  @delivered.clear()
  @given_up_at = none
  for phone in 0..3 {
    @set_connected(phone, false)
    @clear_lapses(phone)
  }

  // No phone is within reach, so a moment that can be shown is one that the server has.
  for name, moment in copy @moments {
    if can_show(@phones, moment, :reachable) and @was_ready.add(name) { _ = @unseen.add(name) }
  }
}

fn Game.show_scorer(edit self) {
  for name in @court.new_stand_ins(@saved) { @saved.keep_stand_in(@id, name) }
  @unseen.clear()
}

fn Game.index(edit self, phone: Int, pause: Int, entries: [Entry]) {
  edit frames = @phones[phone].frames
  var time = (frames.last()?.time.end else 0) + pause, offset = frames.last()?.bytes.end else 0
  run = Run { start: time - clock_offset(phone), offset, entries }
  for entry in entries {
    frames.push(Frame {
      time: span(time, time + entry.millis),
      bytes: span(offset, offset + entry.size),
      is_keyframe: entry.is_keyframe,
    })

    time += entry.millis
    offset += entry.size
  }

  filmed = @saved.add_run(@id, phone_names[phone], clock_offset(phone), run)
  if @puts_off_plans { @court.replan_later(filmed) } else { @court.replan_near(@saved, filmed) }
}

// Films in ticks of 10 ms, so that all cameras' frames line up. A later phone's frames are larger.
fn Game.film(edit self, phone: Int, pause_ticks: Int, keyframes: [Bool]) {
  entries = keyframes.map(is_keyframe => Entry { millis: 10, size: u32(phone + 1), is_keyframe })
  @index(phone, pause_ticks * 10, entries)
}

fn Game.mark_or_unmark(edit self, name: Name, moment: Span, phone: Int? = none) {
  @note_new_plans()
  if @moments.has(name) {
    marked = @save_unmark(name)
    @court.replan_near(@saved, marked)
    return
  }

  @moments[name] = moment
  if phone is some(named) { @named[name] = named }
  for edit model in @phones {
    model.lapses_before[name] = model.lapses
    _ = model.held_up.swap_remove(name)
  }

  @saved.mark(@id, name, moment, phone.map(named => phone_names[named]))
  @court.replan_near(@saved, moment)
}

fn Game.save_unmark(edit self, name: Name) -> Span {
  _ = @moments.swap_remove(name)
  _ = @starred.swap_remove(name)
  _ = @named.swap_remove(name)
  _ = @was_ready.swap_remove(name)
  _ = @delivered.swap_remove(name)
  @saved.unmark(@id, name)
}

fn Game.set_asked(edit self, phone: Int, asked: Span?) {
  if asked is not none or @phones[phone].asked is not none {
    @has_asked_since_plan = asked is not none
  }

  earlier = replace(edit @phones[phone].asked, asked) else return
  if not positions(earlier).all(at => @phones[phone].has_paid_for(at)) {
    @given_up_at = @court.revision
  }
}

// Returns the piece that the phone is asked for, if there is one.
fn Game.ask(edit self, phone: Int) -> Span? {
  asked = @court.ask(@saved, phone_names[phone], @phones[phone].session)
  @set_asked(phone, asked)
  piece = try asked
  if @phones[phone].allowance is some(allowance) {
    expect @phones[phone].spent + piece.size() <= allowance
  }

  for at in positions(piece) {
    expect not @phones[phone].uploaded.has(at) and not @phones[phone].withdrawn.has(at)
    expect @is_needed(phone, at)
  }

  asked
}

// Uploads up to `max_size` bytes of what the phone is asked for. Returns false if that's nothing.
fn Game.upload(edit self, phone: Int, max_size: Int) -> Bool {
  asked = @ask(phone) else return false
  @deliver(phone, span(asked.start, min(asked.end, asked.start + max_size)))
  true
}

fn Game.deliver(edit self, phone: Int, sent: Span) {
  bytes = List.filled_by(sent.size(), i => file_byte(phone, sent.start + i))
  piece = pieces.verify(sent, bytes, sha256.sha256(bytes)) else panic("it's intact")
  @saved.add_piece(@id, phone_names[phone], piece)
  @court.note_upload(@saved, phone_names[phone], @phones[phone].session, sent)
  @phones[phone].uploaded.extend(positions(sent))
  @phones[phone].spent += sent.size()
  @set_asked(phone, none)
  @clear_lapses(phone)
}

// Reports that the piece which the phone is asked for can't be read.
fn Game.lose(edit self, phone: Int) {
  asked = @ask(phone) else return
  @saved.add_loss(@id, phone_names[phone], asked)
  @court.note_loss(@saved, phone_names[phone], @phones[phone].session, asked)
  @phones[phone].withdrawn.extend(positions(asked))
  @has_asked_since_plan = false
  @phones[phone].asked = none
  @clear_lapses(phone)
}

// ## What has to hold

fn Game.parts_of(self, name: Name) -> List<Part> {
  some(:parts(parts)) = @court.clips.get(name)?.plan.outcome else return []
  parts.value
}

fn Game.begun_of(self, name: Name) -> List<Part> {
  if @court.status(@saved, name) is :ready { [] } else { @court.clips[name].plan.begun.value }
}

fn Game.has_allowances(self) -> Bool { @phones.any(phone => phone.allowance is not none) }

fn Game.all_begun(self) -> List<Part> { @moments.keys().flat_map(name => @begun_of(name)) }

// Cameras may tie, so the model doesn't guess a clip's parts. It takes them from the Court, and
// `check_parts` sees that they show the moment once, with nothing to spare.
fn Game.is_in_clip(self, name: Name, phone: Int, at: Int) -> Bool {
  is_in_parts(@parts_of(name), phone, at)
}

fn is_in_parts(parts: [Part], phone: Int, at: Int) -> Bool {
  parts.any(part => part.phone == phone_names[phone] and is_in(at, part.shot.bytes))
}

// The byte is for a moment that can be finished or begun, and hasn't been finished. With
// allowances, it's `check_turns` that knows which should be begun.
fn Game.is_needed(self, phone: Int, at: Int) -> Bool {
  @moments.any((name, moment) => {
    not @was_ready.has(name)
      and @court.status(@saved, name) is not :capped
      and ((@is_in_clip(name, phone, at) and can_show(@phones, moment, :reachable))
        or (is_in_parts(@begun_of(name), phone, at) and (@has_allowances() or @should_begin(name))))
  })
}

// The phones that answer can't finish the moment now. But those that filmed only part of it could,
// with what the server holds, and one of them is away.
fn Game.should_begin(self, name: Name) -> Bool {
  moment = @moments[name]
  var in_parts = copy @phones, is_one_away = false
  for edit phone in in_parts {
    filmed_part = phone.playable(:filmed).any(time => time.overlaps(moment))
      and phone.smallest_shot(moment, :filmed) is none
    if filmed_part and not phone.is_connected { is_one_away = true }
    phone.is_connected = filmed_part
  }

  not can_show(@answering(name), moment, :reachable)
    and can_show(in_parts, moment, :reachable)
    and is_one_away
}

fn can_show(phones: [ModelPhone], moment: Span, reach: Reach) -> Bool {
  playable = phones.flat_map(phone => phone.playable(reach))
  positions(moment).all(at => playable.any(time => is_in(at, time)))
}

// A phone that has held a mark up, and lapsed twice since it was made, counts as gone.
fn Game.answering(self, name: Name) -> List<ModelPhone> {
  var phones = copy @phones
  for edit phone in phones {
    if phone.is_passed_over(name) { phone.is_connected = false }
  }

  phones
}

// The phones as this moment's clip has to see them. Those that count as gone are used if needed.
fn Game.phones_for(self, name: Name) -> List<ModelPhone> {
  var phones = @answering(name)
  for phone in positions(span(0, 3)).sorted_by(it => @phones[it].lapsed_at) {
    if @phones[phone].is_connected
        and not phones[phone].is_connected
        and not can_show(phones, @moments[name], :reachable) {
      phones[phone].is_connected = true
    }
  }

  phones
}

// The whole clip from the phone that the moment names, if that's within reach.
fn Game.named_part(self, name: Name) -> Part? {
  phone = try @named.get(name)
  moment = @moments[name]
  shot = try @phones_for(name)[phone].smallest_shot(moment, :reachable)
  Part { phone: phone_names[phone], shot }
}

fn Game.check_moments(edit self) {
  @show_scorer()
  for name, moment in copy @moments {
    status = @court.status(@saved, name)
    expect (status == :missing) == not can_show(@phones, moment, :filmed)
    expect (status is :ready | :uploading) == can_show(@phones, moment, :reachable)

    parts = @parts_of(name)
    expect parts.is_empty() == (status is :missing | :waiting)
    phones = @phones_for(name)
    check_parts(phones, moment, parts)
    if @was_ready.has(name) {
      expect status == :ready
    } else if @named_part(name) is some(part) {
      expect parts == [part]
    } else if phones.any(phone => phone.smallest_shot(moment, :reachable) is not none) {
      expect parts.size == 1
    }

    if status is :ready {
      expect @court.delivery(@saved, name) == :ready(Frozen.of(parts))
      for part in parts { @check_bytes(part) }
      if @delivered.get(name) is some(earlier) { expect parts == earlier }
      @delivered[name] = parts
      _ = @was_ready.add(name)
    } else {
      expect @court.delivery(@saved, name) == :not_ready(status)
      @check_begun(name, @begun_of(name))
    }
  }

  @check_least_upload()
}

fn phone_of(part: Part) -> Int { phone_names.find(part.phone) else panic("no such phone") }

// Each part is the smallest shot of the time that the parts beside it leave.
fn check_parts(phones: [ModelPhone], moment: Span, parts: [Part]) {
  for i, part in parts {
    start = parts.get(i - 1)?.shot.time.end else moment.start
    end = parts.get(i + 1)?.shot.time.start else moment.end
    expect moment.start <= start < end <= moment.end
    expect phones[phone_of(part)].smallest_shot(span(start, end), :reachable) == part.shot
  }
}

// What's asked for and what the server holds show all that the connected phones can. A phone that
// counts as gone is never relied on for an instant that one which answers can show.
fn Game.check_begun(self, name: Name, begun: [Part]) {
  moment = @moments[name]
  if not @should_begin(name) {
    expect begun.is_empty()
    return
  }

  for part in begun {
    phone = @phones[phone_of(part)]
    expect phone.is_connected and phone.smallest_shot(part.shot.time, :filmed) == part.shot
  }

  held = @held_time()
  for part in begun {
    @phones[phone_of(part)].check_is_new(moment, part.shot, held)
  }

  for phones in [@phones, @answering(name)] {
    asked = begun.filter(part => phones[phone_of(part)].is_connected).map(part => part.shot.time)
    expect instants(moment, held + asked)
      == instants(moment, phones.flat_map(phone => phone.playable(:reachable)))
  }
}

// Each frame that's still to come is needed to play some of the moment that the server can't show.
fn ModelPhone.check_is_new(self, moment: Span, shot: Shot, held: [Span]) {
  shown = Set.of(instants(moment, held))
  var is_needed = false
  for frame in reverse @frames.filter(it => it.time.overlaps(shot.time)) {
    if instants(moment, [frame.time]).any(at => not shown.has(at)) { is_needed = true }
    expect is_needed or @uploaded.has_all(Set.of(positions(frame.bytes)))
    if frame.is_keyframe { is_needed = false }
  }
}

fn Game.held_time(self) -> List<Span> {
  @phones.flat_map(phone => ModelPhone { ..phone, is_connected: false }.playable(:reachable))
}

fn instants(moment: Span, times: [Span]) -> List<Int> {
  positions(moment).filter(at => times.any(time => is_in(at, time)))
}

fn Game.check_bytes(self, part: Part) {
  var bytes = List<u8>()
  while bytes.size < part.shot.bytes.size() {
    rest = span(part.shot.bytes.start + bytes.size, part.shot.bytes.end)
    bytes.append(@saved.first_bytes(@id, part.phone, rest))
  }

  expect bytes == positions(part.shot.bytes).map(at => file_byte(phone_of(part), at))
}

// Just after everything has been planned, a clip that's the only one uploading has only begun
// footage to share, and so it comes from the camera that adds least to that, if all can afford it.
fn Game.check_cheapest(self) {
  if @has_allowances() { return }
  [name] = @moments.keys().filter(it => @court.status(@saved, it) is :uploading) else return
  [part] = @parts_of(name) else return
  if @named_part(name) is not none { return }
  begun = @all_begun()
  phones = @phones_for(name)
  costs = positions(span(0, 3)).filter_map(phone => {
    shot = try phones[phone].smallest_shot(@moments[name], :reachable)
    @cost_of(begun + [Part { phone: phone_names[phone], shot }])
  })

  expect costs.min() == @cost_of(begun + [part])
}

// How many bytes of these parts are neither uploaded nor on their way. A shared one counts once.
fn Game.cost_of(self, parts: [Part]) -> Int {
  positions(span(0, 3)).sum(phone => {
    wanted = parts.filter(part => phone_of(part) == phone).flat_map(it => positions(it.shot.bytes))
    Set.of(wanted).count(at => not @phones[phone].has_paid_for(at))
  })
}

// Tries every choice of cameras for the one-camera clips that no named phone supplies, and sees
// that none leaves less to upload. That isn't promised while a phone is passed over, or of plans
// that counted on bytes which then didn't come.
fn Game.check_least_upload(self) {
  if @phones.any(phone => phone.lapses >= 2) or @given_up_at == @court.revision { return }

  var planned = List<Part>(), choices: List<List<Part>> = [[]]
  for name, moment in @moments {
    parts = @parts_of(name) + @begun_of(name)
    planned.extend(parts)
    var ways: List<List<Part>> = [parts]
    for phone, model in @phones {
      if @named_part(name) is not none { break }
      shot = model.smallest_shot(moment, :reachable) else continue
      ways.push_unique([Part { phone: phone_names[phone], shot }])
    }

    choices = choices.flat_map(chosen => ways.map(way => chosen + way))
  }

  expect choices.map(chosen => @cost_of(chosen)).min() == @cost_of(planned)
}

// Lets the phones upload all that they're asked for. Once no phone can come back and win a clip,
// each of those bytes has to end up in a clip that the scorer is given, unless it's for a moment
// that can only be begun.
fn Game.finish_uploads(edit self, edit rng: random.Rng) {
  var earlier = copy @phones
  while @moments.any((name, _) => @court.status(@saved, name) is :uploading)
      or @all_begun().any(part => not @has_uploaded(part)) {
    var order = positions(span(0, 3)).filter(phone => @phones[phone].is_connected)
    rng.shuffle(edit order)
    var has_uploaded = false
    for phone in order {
      for part in @all_begun() {
        earlier[phone_of(part)].uploaded.extend(positions(part.shot.bytes))
      }

      comes_back = @phones[phone].lapses >= 2
      if not @upload(phone, 1 + rng.below(30)) { continue }
      has_uploaded = true
      if comes_back { earlier = copy @phones }
      @check_moments()
    }

    expect has_uploaded
  }

  for phone in 0..3 {
    if @phones[phone].is_connected { expect @ask(phone) is none }
    for at in @phones[phone].uploaded.difference(earlier[phone].uploaded) {
      expect @delivered.keys().any(name => @is_in_clip(name, phone, at))
    }
  }
}

// ## Random matches

// Frames that line up make many ties. Real cameras' frames differ in length and size.
type Frames = lined_up | uneven

fn Game.film_some(edit self, phone: Int, frames: Frames, edit rng: random.Rng) {
  keyframes = List.filled_by(1 + rng.below(4), i => i == 0 or rng.below(3) == 0)
  if frames is :lined_up { return @film(phone, max(rng.below(6) - 2, 0), keyframes) }

  entries = keyframes.map(is_keyframe => Entry {
    millis: u16(if rng.below(4) == 0 { 4 + rng.below(40) } else { 4 + rng.below(4) }),
    size: u32(1 + rng.below(4)),
    is_keyframe,
  })

  @index(phone, rng.below(2) * rng.below(30), entries)
}

// Returns the phone for a mark to name, if any. It has to have signed in.
fn Game.draw_phone(self, edit rng: random.Rng) -> Int? {
  if not @names_phones { return none }
  phone = rng.below(5)
  if (try @phones.get(phone)).session == SessionId(0) { none } else { phone }
}

fn Game.take_step(edit self, frames: Frames, edit rng: random.Rng) {
  phone = rng.below(3)
  action = rng.below(25)
  if action == 0 { @restart() }
  if action == 0 or not @phones[phone].is_connected { return @connect(phone) }

  match action {
    1..=3 => @disconnect(phone)
    4..=10 => @film_some(phone, frames, edit rng)
    11..=14 => {
      start = rng.below(200)
      @mark_or_unmark(
        moment_names[rng.below(4)],
        span(start, start + 1 + rng.below(70)),
        @draw_phone(edit rng),
      )
    }
    15..=17 => _ = @ask(phone)
    18 => @connect(phone)
    19 => @lose(phone)
    else => _ = @upload(phone, 1 + rng.below(9))
  }
}

// Plays some of a match, and then connects every phone.
fn random_match(frames: Frames, edit rng: random.Rng) -> Game {
  var game = Game(names_phones: each(false, true))
  for _ in 0..100 {
    game.take_step(frames, edit rng)
    game.check_moments()
  }

  for phone in 0..3 {
    game.connect(phone)
    game.check_moments()
  }

  game
}

// The steps come from a seed, since a generated list is seldom long enough to film a whole moment.
test "a match agrees with a plain model, and every moment that was filmed ends up ready" (
  frames: Frames,
  seed: u32,
) {
  var rng = random.new(seed)
  var game = random_match(frames, edit rng)
  game.finish_uploads(edit rng)
  for name, moment in game.moments {
    expect game.was_ready.has(name) == can_show(game.phones, moment, :filmed)
  }
}

test "one plan for many lines of index agrees with the model too, and wakes the phones" (
  frames: Frames,
  seed: u32,
) {
  var rng = random.new(seed)
  var game = relay_match(edit rng, names_phones: true)
  for phone in 0..3 { game.connect(phone) }
  game.puts_off_plans = true
  for _ in 0..1 + rng.below(8) { game.film_some(rng.below(3), frames, edit rng) }
  revision = game.court.revision
  expect game.ask(rng.below(3)) is none and game.court.is_behind()

  game.court.update_plans(game.saved)
  expect not game.court.is_behind() and game.court.revision > revision
  game.check_moments()
}

// In those matches, cameras seldom compete for several moments. Here they all film nearly all the
// time, and the moments are crowded together.
test "however highlights overlap, no other choice of cameras would leave less to upload" (
  seed: u32,
) {
  var rng = random.new(seed), game = Game(names_phones: each(false, true))
  for phone in 0..3 {
    game.connect(phone)
    for _ in 0..2 {
      entries = List.filled_by(8, i => Entry {
        millis: u16(4 + rng.below(8)),
        size: u32(1 + rng.below(6)),
        is_keyframe: i == 0 or rng.below(4) == 0,
      })

      game.index(phone, rng.below(2) * rng.below(20), entries)
    }
  }

  for _ in 0..30 {
    start = rng.below(90)
    game.mark_or_unmark(
      moment_names[rng.below(4)],
      span(start, start + 1 + rng.below(50)),
      game.draw_phone(edit rng),
    )
    game.check_moments()
    if rng.below(4) == 0 {
      game.take_step(:uneven, edit rng)
      game.check_moments()
    }
  }

  game.finish_uploads(edit rng)
}

// This knows nothing of how the Court deals with lapses. The bad phones sign in just before each of
// the good ones' uploads, when it does most harm.
test "phones that keep signing in and never answer can't hold up a clip that others can supply" (
  frames: Frames,
  is_bad: [Bool; 3],
  seed: u32,
) {
  var rng = random.new(seed)
  var game = random_match(frames, edit rng)
  var good_phones = copy game.phones
  for phone, edit model in good_phones { model.is_connected = not is_bad[phone] }
  due = game.moments.keys().filter(name => can_show(good_phones, game.moments[name], :reachable))

  // A bad phone may hold the clips up a few times, but not again and again.
  var wasted_rounds = 0
  while due.any(name => game.court.status(game.saved, name) != :ready) {
    for phone in 0..3 {
      if not is_bad[phone] { continue }
      if rng.below(2) == 0 { game.disconnect(phone) }
      game.check_moments()
      game.connect(phone)
      game.check_moments()
      _ = game.ask(phone)
    }

    var has_uploaded = false
    for phone in 0..3 {
      if not is_bad[phone] and game.upload(phone, 1 + rng.below(9)) { has_uploaded = true }
      game.check_moments()
    }

    if not has_uploaded { wasted_rounds += 1 }
    expect wasted_rounds <= 3 * is_bad.count(it => it) * due.size
  }
}

// Each phone films one stretch, so that moments often need two or three of them. Then a few things
// happen at random.
fn relay_match(edit rng: random.Rng, names_phones: Bool = false) -> Game {
  var game = Game(names_phones), starts: List<Int> = [0, rng.below(40), 30 + rng.below(30)]
  rng.shuffle(edit starts)
  for phone, start in starts {
    game.connect(phone)
    entries = List.filled_by(4 + rng.below(8), i => Entry {
      millis: u16(4 + rng.below(8)),
      size: u32(1 + rng.below(6)),
      is_keyframe: i == 0 or rng.below(3) == 0,
    })

    game.index(phone, start, entries)
  }

  for name in moment_names {
    start = rng.below(50)
    game.mark_or_unmark(name, span(start, start + 10 + rng.below(50)), game.draw_phone(edit rng))
  }

  for _ in 0..rng.below(30) {
    game.take_step(:uneven, edit rng)
    game.check_moments()
  }

  game
}

type Habit = visits | never_returns | never_answers

// Whatever the rules for asking are, the clips have to arrive. A visitor sends one piece and
// leaves, and no two are ever there together. A phone that never answers is there all the time.
test "phones that visit one at a time deliver every moment that they filmed between them" (
  seed: u32,
) {
  var rng = random.new(seed), habits: List<Habit> = [:visits, :visits, each(Habit.all)]
  rng.shuffle(edit habits)
  var game = relay_match(edit rng, names_phones: each(false, true))
  for phone in 0..3 {
    game.check_moments()
    game.disconnect(phone)
  }

  var visitors = copy game.phones
  for phone, edit model in visitors { model.is_connected = habits[phone] is :visits }
  due = game.moments.keys().filter(name => can_show(visitors, game.moments[name], :reachable))

  var wasted_rounds = 0
  while due.any(name => game.court.status(game.saved, name) != :ready) {
    var has_uploaded = false
    for phone in 0..3 {
      if habits[phone] is not :visits { continue }
      game.check_moments()
      game.connect(phone)
      game.check_moments()
      if habits.find(:never_answers) is some(silent) {
        game.connect(silent)
        _ = game.ask(silent)
      }

      game.check_moments()
      if game.upload(phone, 1 + rng.below(20)) { has_uploaded = true }
      game.check_moments()
      game.disconnect(phone)
    }

    if not has_uploaded { wasted_rounds += 1 }
    expect wasted_rounds <= 3 * habits.count(it => it is :never_answers) * due.size
  }
}

// ## Choosing cameras

test "a highlight moves to a costlier camera if it can then share another's footage" {
  var game = Game()
  for phone in 0..2 { game.connect(phone) }
  game.film(0, 0, [true, false, false])
  game.film(1, 0, [true, false, false, false])
  game.mark_or_unmark("m0", span(0, 30))
  game.mark_or_unmark("m1", span(10, 40))
  expect game.ask(0) is none
  expect game.ask(1) == span(0, 8)
}

test "a cheaper camera takes over only if that leaves less to upload" {
  has_begun = each(false, true)
  var game = Game()
  for phone in 0..2 { game.connect(phone) }
  game.film(1, 0, [true, false, false])
  game.mark_or_unmark("m0", span(0, 30))
  if has_begun { expect game.ask(1) == span(0, 6) }

  game.film(0, 0, [true, false, false])
  expect (game.ask(0) is none) == has_begun
}

test "a clip that's ready in two parts stays ready, even if one camera could now supply it all" {
  var game = Game()
  for phone in 0..3 { game.connect(phone) }
  game.film(0, 0, [true])
  game.film(1, 1, [true])
  game.mark_or_unmark("m0", span(0, 20))
  expect game.upload(0, 1_000) and game.upload(1, 1_000)

  game.film(2, 0, [true, false])
  expect game.ask(2) is none

  game.restart()
  game.connect(2)
  expect game.court.status(game.saved, "m0") == :ready
  expect game.ask(2) is none
}

test "a moment in the frames that lead up to another clip shares them" {
  var game = Game()
  for phone in 0..2 { game.connect(phone) }
  game.film(0, 0, [true])
  game.film(1, 0, [true, false, false])
  game.mark_or_unmark("m0", span(20, 30))
  game.mark_or_unmark("m1", span(0, 10))
  expect game.ask(0) is none
}

// Two phones film 10 ms frames of these sizes, and only the first frame is a keyframe.
fn game_with_frames(first_sizes: [u32], second_sizes: [u32]) -> Game {
  var game = Game()
  for phone, sizes in [first_sizes, second_sizes] {
    game.connect(phone)
    entries =
      List.filled_by(sizes.size, i => Entry { millis: 10, size: sizes[i], is_keyframe: i == 0 })
    game.index(phone, 0, entries)
  }

  game
}

test "a moment isn't uploaded from one camera when another's upload holds it too" {
  var game = game_with_frames([7, 30], [10, 10])
  var moments: List<Span> = [span(0, 10), each(span(0, 20), span(10, 20))]
  if each(false, true) { moments.reverse() }
  for i, moment in moments { game.mark_or_unmark(moment_names[i], moment) }

  expect game.ask(0) is none
  expect game.ask(1) == span(0, 20)
}

test "a clip in parts changes camera early if another clip needs that footage anyway" {
  var game = Game()
  for phone in 0..2 {
    game.connect(phone)
    game.film(phone, phone, [true, true, true])
  }

  var moments: List<Span> = [span(0, 40), span(10, 40)]
  if each(false, true) { moments.reverse() }
  for i, moment in moments { game.mark_or_unmark(moment_names[i], moment) }

  expect game.ask(0) == span(0, 1) and game.ask(1) == span(0, 6)
}

test "two clips in parts share footage" {
  var game = Game()
  for phone in 0..3 { game.connect(phone) }
  game.film(0, 0, [true, true])
  game.film(1, 2, [true])
  game.film(2, 2, [true, true])
  game.mark_or_unmark("m0", span(0, 40))
  game.mark_or_unmark("m1", span(10, 30))
  expect game.ask(0) == span(0, 2) and game.ask(1) is none and game.ask(2) == span(0, 6)
}

test "a clip in parts isn't begun until all of it has been indexed" {
  var game = Game()
  game.mark_or_unmark("m0", span(0, 20))
  game.connect(0)
  game.film(0, 0, [true])
  expect game.ask(0) is none
  game.disconnect(0)

  game.connect(1)
  game.film(1, 1, [true])
  expect game.ask(1) == span(0, 2) and game.court.status(game.saved, "m0") == :waiting
  game.connect(0)
  expect game.ask(0) == span(0, 1) and game.ask(1) == span(0, 2)
}

test "connected phones share a stretch in the fewest parts, and then for the fewest bytes" {
  second_has_all = each(false, true)
  var game = Game()
  for phone in 0..3 { game.connect(phone) }
  game.film(0, 1, [true, true])
  game.film(1, 0, if second_has_all { [true, true, true][..] } else { [true, true][..] })
  game.film(2, 3, [true])
  game.disconnect(2)
  game.mark_or_unmark("m0", span(0, 40))
  if second_has_all {
    expect game.ask(0) is none and game.ask(1) == span(0, 6)
  } else {
    expect game.ask(0) == span(0, 2) and game.ask(1) == span(0, 2)
  }
}

test "a phone isn't asked for a stretch that another has since uploaded for a different clip" {
  var game = Game()
  for phone in 0..3 { game.connect(phone) }
  game.film(0, 1, [true])
  game.film(1, 0, [true, true, true])
  game.film(2, 3, [true])
  game.mark_or_unmark("m0", span(10, 20))
  expect game.ask(0) == span(0, 1)
  game.disconnect(2)
  game.mark_or_unmark("m1", span(0, 40))
  expect game.upload(0, 1_000) and game.ask(1) == span(0, 2)
  expect game.upload(1, 1_000) and game.ask(1) == span(4, 6)
}

test "a phone keeps its stretch while it uploads it, though another could then show all the rest" {
  var game = Game()
  for phone in 0..3 { game.connect(phone) }
  game.film(0, 0, [true, true])
  game.film(1, 1, [true, true])
  game.film(2, 3, [true])
  game.disconnect(2)
  game.mark_or_unmark("m0", span(0, 40))
  expect game.upload(0, 1) and game.ask(0) == span(1, 2) and game.ask(1) == span(2, 4)
}

test "a piece that's only partly for a clip's own stretch can still spare another phone" {
  var game = Game()
  for phone in 0..3 { game.connect(phone) }
  game.film(0, 0, [true, true])
  game.film(1, 1, [true, true, true])
  game.film(2, 4, [true])
  game.disconnect(2)
  game.mark_or_unmark("m0", span(0, 50))
  game.mark_or_unmark("m1", span(10, 50))
  expect game.upload(1, 3) and game.ask(0) == span(0, 1)
}

test "a stretch isn't asked for if the frames that lead up to a later one show it" {
  var game = Game()
  for phone in 0..3 { game.connect(phone) }
  game.film(0, 0, [true])
  game.film(1, 0, [true, false, false])
  game.film(2, 1, [true])
  game.film(2, 1, [true])
  game.disconnect(1)
  game.mark_or_unmark("m0", span(10, 20))
  expect game.upload(2, 1_000)
  game.disconnect(2)

  game.connect(1)
  game.mark_or_unmark("m1", span(0, 40))
  expect game.ask(0) is none and game.ask(1) == span(0, 6)
}

// ## Named cameras

test "a named moment keeps its camera inside one that names none, or names another" {
  var game = game_with_frames([1, 1, 1], [5, 5, 5])
  game.mark_or_unmark("m0", span(0, 30), each(none, some(0)))
  game.mark_or_unmark("m1", span(0, 10), 1)
  expect game.ask(0) == span(0, 3) and game.ask(1) == span(0, 5)
}

test "two moments share footage though a named one lies between them" {
  var game = Game()
  for phone in 0..3 { game.connect(phone) }
  game.film(0, 2, [true])
  game.film(1, 0, [true, false, false, false, false])
  game.index(2, 0, List.filled(5, Entry { millis: 10, size: 6, is_keyframe: true }))
  game.mark_or_unmark("m0", span(10, 20))
  game.mark_or_unmark("m1", span(20, 30), 0)
  game.mark_or_unmark("m2", span(30, 40))
  expect game.ask(0) == span(0, 1) and game.ask(1) == span(0, 8) and game.ask(2) is none
}

test "a named phone is asked for its part of a moment, whether or not the rest is within reach" {
  var game = Game()
  for phone in 0..3 { game.connect(phone) }
  game.film(0, 0, [true, true])
  game.film(1, 0, [true, true])
  game.film(2, 2, [true])
  if each(false, true) { game.disconnect(2) }
  game.mark_or_unmark("m0", span(0, 30), 1)
  expect game.ask(0) is none and game.ask(1) == span(0, 4)
}

test "a ready clip is dropped if its moment is marked again from another phone before any plan" {
  var game = game_with_frames([1], [5])
  game.mark_or_unmark("m0", span(0, 10))
  expect game.upload(0, 1_000)
  _ = game.saved.unmark(game.id, "m0")
  game.saved.mark(game.id, "m0", span(0, 10), "b")
  expect game.court.ask(game.saved, "b", game.phones[1].session) == span(0, 5)
}

// ## Lapses

// The first phone is passed over for m0, and could supply a later moment more cheaply too.
fn game_with_phone_passed_over() -> Game {
  var game = Game()
  for phone in 0..2 {
    game.connect(phone)
    game.film(phone, 0, [true, true])
  }

  game.mark_or_unmark("m0", span(0, 10))
  for _ in 0..2 {
    expect game.ask(0) == span(0, 1)
    game.connect(0)
  }

  expect game.ask(0) is none
  game
}

test "a phone that's passed over for a clip gets two chances at a new moment, as any other does" {
  var game = game_with_phone_passed_over()
  game.mark_or_unmark("m1", span(10, 20))
  for _ in 0..2 {
    expect game.ask(0) == span(1, 2)
    game.connect(0)
  }

  expect game.ask(0) is none and game.ask(1) == span(0, 4)
}

// This knows nothing of how lapses are counted. There are few names and times, so a new mark often
// looks like an old one. Two scorers' connections can replace a mark before either has planned.
test "whatever came before, a new mark's named phone is asked, and keeps it through one break" (
  seed: u32,
) {
  var rng = random.new(seed), game = Game()
  for phone in 0..3 {
    game.connect(phone)
    game.film(phone, 0, [true, true])
  }

  for _ in 0..12 {
    name = moment_names[rng.below(3)]
    start = 10 * rng.below(2)
    phone = rng.below(3)
    if game.moments.has(name) { _ = game.save_unmark(name) }
    if rng.below(2) == 0 { game.court.update_plans(game.saved) }
    game.mark_or_unmark(name, span(start, start + 10), phone)
    for _ in 0..1 + rng.below(2) {
      expect game.parts_of(name).map(phone_of) == [phone] and game.ask(phone) is not none
      game.connect(phone)
    }
  }
}

test "a phone that uploads a piece wins back the clip that it was passed over for" {
  var game = game_with_phone_passed_over()
  game.mark_or_unmark("m1", span(10, 20))
  expect game.upload(0, 1_000)
  expect game.ask(0) == span(0, 1) and game.ask(1) is none
}

// The first phone filmed all of m0 and is passed over. The second has its start, and the third,
// which is away, its end.
fn game_with_silent_phone() -> Game {
  var game = Game()
  for phone in 0..3 { game.connect(phone) }
  game.film(0, 0, [true, true])
  game.film(1, 0, [true])
  game.film(2, 1, [true])
  game.disconnect(2)
  game.mark_or_unmark("m0", span(0, 20))
  for _ in 0..2 {
    expect game.ask(1) is none and game.ask(0) == span(0, 2)
    game.connect(0)
  }

  game
}

test "a phone that filmed it all and never answers can't keep the others from beginning a clip" {
  var game = game_with_silent_phone()
  expect game.ask(0) == span(0, 2) and game.upload(1, 1_000)
  game.disconnect(1)
  game.connect(2)
  expect game.upload(2, 1_000) and game.court.status(game.saved, "m0") == :ready
}

test "if that phone answers after all, the others are asked for no more" {
  var game = game_with_silent_phone()
  expect game.upload(0, each(1, 2)) and game.ask(1) is none
}

test "reporting a piece lost counts as an answer, so the phone is no longer passed over" {
  var game = game_with_phone_passed_over()
  game.mark_or_unmark("m1", span(10, 20))
  game.lose(0)
  expect game.ask(0) == span(0, 1) and game.ask(1) == span(2, 4)
}

test "a piece that's saved late by a phone's old connection leaves its new one in charge" {
  var game = Game()
  game.connect(0)
  game.film(0, 0, [true])
  game.court.connect(game.saved, "a", SessionId(2))
  game.court.note_upload(game.saved, "a", SessionId(1), span(0, 1))
  expect game.court.is_current("a", SessionId(2))
}
