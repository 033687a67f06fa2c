// Plays out matches with allowances, and compares the Court with a plain model of taking turns. The
// model counts single bytes and remembers no plans. For the usual rules, it calls the planner.
import random
import ./filming { span }
import ./footage { Footage }

// ## The model

data ModelClip { status: Status, parts: List<Part> = [], begun: List<Part> = [] }

fn Game.bytes_in(self, parts: [Part], phone: Int) -> Set<Int> {
  var bytes = copy @phones[phone].uploaded
  if @phones[phone].asked is some(asked) { bytes.extend(positions(asked)) }
  for part in parts {
    if phone_of(part) == phone { bytes.extend(positions(part.shot.bytes)) }
  }

  bytes
}

// The phones that can't afford `parts`, on top of those that are `due`.
fn Game.short_of(self, due: [Part], parts: [Part]) -> List<Int> {
  positions(span(0, 3)).filter(phone => {
    model = @phones[phone]
    allowance = model.allowance else return false
    bytes = @bytes_in(due + parts, phone)
    bytes != @bytes_in(due, phone) and model.spent + bytes.size - model.uploaded.size > allowance
  })
}

fn span_set(bytes: Set<Int>) -> SpanSet {
  var set = SpanSet()
  for at in bytes { set.add(span(at, at + 1)) }

  set
}

fn Game.camera(
  self,
  phone: Int,
  named: Int?,
  due: [Part],
  reach: Reach,
  is_left_out: Bool,
) -> Camera {
  free = @bytes_in(due, phone)
  var filmed = Footage()
  for frame in ModelPhone { ..@phones[phone], is_connected: false }.frames_within(reach) {
    if not is_left_out or positions(frame.bytes).all(at => free.has(at)) { filmed.push(frame) }
  }

  Camera {
    phone: phone_names[phone],
    footage: Frozen.of(filmed),
    paid_for: span_set(free),
    is_named: named == phone,
  }
}

fn ModelPhone.place_for(self, name: Name) -> Int {
  if @is_passed_over(name) { @lapsed_at } else { 0 }
}

// Returns a clip's parts, or no parts, and the phones that were left out.
fn Game.fit(
  self,
  name: Name,
  named: Int?,
  due: [Part],
  is_everyone_here: Bool,
) -> (List<Part>, List<Int>) {
  var left_out = List<Int>()
  loop {
    clips = (@phones.map(it => it.place_for(name)) + [0]).sorted().filter_map(place => {
      cameras = positions(span(0, 3)).map(phone => {
        model = @phones[phone]
        is_used = (is_everyone_here or model.is_connected) and model.place_for(name) <= place
        @camera(phone, named, due, if is_used { :filmed } else { :reachable }, left_out.has(phone))
      })

      planner.plan(@moments[name], cameras)
    })

    if clips.is_empty() and named is not none { return @fit(name, none, due, is_everyone_here) }
    parts = clips.first() else return ([], left_out)
    short = @short_of(due, parts)
    if short.is_empty() { return (parts, left_out) }
    left_out.extend(short)
  }
}

fn Game.model_turn(self, name: Name, due: [Part]) -> ModelClip {
  moment = @moments[name]
  named = @named.get(name)
  var (parts, left_out) = @fit(name, named, due, false)
  status: Status = if parts.is_empty() { :waiting } else { :uploading }
  if parts.is_empty() {
    (with_everyone, also_left_out) = @fit(name, named, due, true)
    if with_everyone.is_empty() { return ModelClip { status: :capped } }
    left_out.extend(also_left_out)
  } else if parts.all(it => @phones[phone_of(it)].place_for(name) == 0 or @has_uploaded(it)) {
    return ModelClip { status, parts }
  }

  sources = positions(span(0, 3)).map(phone => Source {
    camera: @camera(phone, named, due + parts, :filmed, left_out.has(phone)),
    held: span_set(@phones[phone].uploaded),
    is_here: @phones[phone].is_connected,
    place: @phones[phone].place_for(name),
  })

  begun = stretches.plan(moment, sources)
  short = @short_of(due + parts, begun)
  ModelClip { status, parts, begun: begun.filter(part => not short.has(phone_of(part))) }
}

fn Game.clip_of(self, name: Name) -> ModelClip {
  ModelClip { status: @court.status(@saved, name), parts: @parts_of(name), begun: @begun_of(name) }
}

fn Game.turn_order(self) -> List<Name> {
  @moments.keys()
    .filter(name => @court.status(@saved, name) is not :ready | :missing)
    .sorted_by(it => (not @starred.has(it), @moments[it].start, @moments[it].end, it[..]))
}

// Returns none if the allowances don't cover those plans.
fn Game.usual_clips(self, usual: Game) -> List<ModelClip>? {
  var clips = List<ModelClip>(), due = List<Part>()
  for name in @turn_order() {
    var clip = usual.clip_of(name)
    if clip.status is :waiting | :capped {
      clip.status = @model_turn(name, due).status
      if clip.status is :capped { clip.begun.clear() }
    }

    due += clip.parts + clip.begun
    clips.push(clip)
  }

  if @short_of([], due).is_empty() { clips } else { none }
}

fn Game.clips_by_turns(self) -> List<ModelClip> {
  var clips = List<ModelClip>()
  for name in @turn_order() {
    clips.push(@model_turn(name, clips.flat_map(it => it.parts + it.begun)))
  }

  clips
}

// ## What has to hold

// Cameras may tie, so the usual plans come from lifting every allowance in a copy of the game. The
// model of a match without allowances then checks those.
fn Game.check_turns(self) {
  var usual = copy self
  for (name, _) in @saved.phones_of(@id) { usual.saved.set_allowance(@id, name, none) }
  usual.court.update_plans(usual.saved)

  // With allowances, a new revision needn't mean that the usual cameras were chosen again.
  if @given_up_at is not none { usual.given_up_at = usual.court.revision }
  usual.check_moments()

  clips = @turn_order().map(name => @clip_of(name))
  if clips == (@usual_clips(usual) else @clips_by_turns()) { return }

  // Otherwise a moment that's usually begun had to be dropped, and cameras were chosen again.
  expect @turn_order().any(name => {
    not usual.begun_of(name).is_empty() and @is_capped_after(usual, name)
  })

  if clips == @clips_by_turns() { return }
  expect @usual_clips(self) == clips
  if @given_up_at is none { @check_least_upload() }
}

fn Game.is_capped_after(self, usual: Game, name: Name) -> Bool {
  order = @turn_order()
  ahead = order[..order.find(name) else panic("it has a turn")]
  due = ahead.flat_map(it => usual.parts_of(it) + usual.begun_of(it))
  @model_turn(name, due).status is :capped
}

// These don't depend on how the cameras were chosen.
fn Game.check_allowances(edit self) {
  @show_scorer()
  var due = List<Part>()
  for name, moment in copy @moments {
    clip = @clip_of(name)
    due += clip.parts + clip.begun
    expect (clip.status is :missing) == not can_show(@phones, moment, :filmed)
    check_parts(@phones, moment, clip.parts)
    if @delivered.get(name) is some(earlier) {
      expect clip.status is :ready and clip.parts == earlier
    }

    if clip.status is :ready {
      @delivered[name] = clip.parts
      _ = @was_ready.add(name)
    }
  }

  expect @short_of([], due).is_empty()
  for phone, model in @phones {
    if not model.is_connected { continue }
    expect @saved.phone(@id, phone_names[phone]).spent() == model.spent
    expect @court.owed_by(@saved, phone_names[phone])
      == @bytes_in(due, phone).size - model.uploaded.size
  }
}

// No moment is capped that one phone could supply, after those ahead of it.
fn Game.check_capped(self) {
  var due = List<Part>()
  for name in @turn_order() {
    clip = @clip_of(name)
    due += clip.parts + clip.begun
    if clip.status is not :capped { continue }
    for phone, model in @phones {
      shot = model.smallest_shot(@moments[name], :filmed) else continue
      expect @short_of(due, [Part { phone: phone_names[phone], shot }]) == [phone]
    }
  }
}

// No moment has a stand-in that its named phone could supply, after those ahead of it.
fn Game.check_stand_ins(self) {
  var due = List<Part>()
  for name in @turn_order() {
    clip = @clip_of(name)
    if @named_part(name) is some(part) and @phones[phone_of(part)].place_for(name) == 0 {
      expect clip.parts == [part] or @short_of(due, [part]) == [phone_of(part)]
    }

    due += clip.parts + clip.begun
  }
}

// ## Random matches

fn Game.allow(edit self, phone: Int, allowance: state.Allowance?) {
  if allowance != @phones[phone].allowance { @has_asked_since_plan = false }
  @phones[phone].allowance = allowance
  @saved.set_allowance(@id, phone_names[phone], allowance)
  @court.update_plans(@saved)
}

fn Game.star_or_unstar(edit self, name: Name) {
  if not @moments.has(name) { return }
  if not @starred.add(name) { _ = @starred.swap_remove(name) }
  @saved.set_star(@id, name, @starred.has(name))
  @court.update_plans(@saved)
  @has_asked_since_plan = false
}

fn Game.damage(edit self, phone: Int) {
  asked = @ask(phone) else return
  @saved.add_damaged_piece(@id, phone_names[phone], asked)
  @phones[phone].spent += asked.size()
  _ = @ask(phone)
}

// Unlike `upload`, this sends the piece that's owed even if the plans have moved on. Returns false
// if the phone has nothing to do.
fn Game.answer_or_ask(edit self, phone: Int) -> Bool {
  asked = @phones[phone].asked else return @ask(phone) is not none
  @deliver(phone, asked)
  true
}

fn Game.take_rationed_step(edit self, edit rng: random.Rng) {
  phone = rng.below(3)
  if not @phones[phone].is_connected and rng.below(3) > 0 { return }
  if not @phones[phone].is_connected { return @connect(phone) }

  match rng.below(20) {
    0 => @allow(phone, none)
    1..=3 => @allow(phone, max(@phones[phone].spent + rng.below(35) - 5, 0))
    4..=5 => @star_or_unstar(moment_names[rng.below(4)])
    6 => @damage(phone)
    7..=8 => {
      start = rng.below(70)
      @mark_or_unmark(
        moment_names[rng.below(4)],
        span(start, start + 1 + rng.below(50)),
        @draw_phone(edit rng),
      )
    }
    9 => {
      _ = @ask(phone)
      @connect(phone)
    }
    10 => @disconnect(phone)
    11..=14 => _ = @answer_or_ask(phone)
    else => @take_step(:uneven, edit rng)
  }
}

fn play_with_allowances(seed: u32, names_phones: Bool = false) {
  var rng = random.new(seed)
  var game = relay_match(edit rng, names_phones)
  for _ in 0..60 {
    game.take_rationed_step(edit rng)
    game.check_allowances()
    if game.has_asked_since_plan or not game.has_allowances() { continue }
    game.check_capped()
    game.check_stand_ins()
    game.check_turns()
  }

  var is_busy = true
  while is_busy {
    is_busy = false
    for phone in 0..3 {
      if game.phones[phone].is_connected and game.answer_or_ask(phone) { is_busy = true }
      game.check_allowances()
    }
  }

  expect game.turn_order().all(name => game.clip_of(name).status != :uploading)
}

test "a match with allowances agrees with a plain model, and no upload is left hanging" (
  seed: u32,
) {
  play_with_allowances(seed)
}

test "so does a match with allowances and named cameras" (seed: u32) {
  play_with_allowances(seed, names_phones: true)
}

test "a match whose usual plans counted on a piece that didn't come" {
  play_with_allowances(4_027_904_954)
}

test "a match whose usual plans fit once a turn has made a clip ready" {
  play_with_allowances(3_502_443_895)
}

test "allowances that cover everything change no plan" (frames: Frames, seed: u32) {
  var rng = random.new(seed)
  var plain = relay_match(edit rng, names_phones: each(false, true))
  var limited = copy plain, same_rng = copy rng
  for phone in 0..3 { limited.allow(phone, 1_000_000) }
  for _ in 0..60 {
    plain.take_step(frames, edit rng)
    limited.take_step(frames, edit same_rng)
    for name, _ in plain.moments { expect limited.clip_of(name) == plain.clip_of(name) }
  }
}

// ## Examples

test "cameras are still chosen together if the allowances cover that, and else by turns" {
  var game = game_with_frames([7, 30], [10, 10])
  game.allow(1, 20)
  game.mark_or_unmark("m0", span(0, 10))
  game.mark_or_unmark("m1", span(0, 20))
  expect game.parts_of("m0")[0].phone == "b" and game.parts_of("m1")[0].phone == "b"
  game.allow(1, 19)
  expect game.parts_of("m0")[0].phone == "a" and game.parts_of("m1")[0].phone == "a"
}

test "a piece that has been saved, but not yet noted, is counted once" {
  var game = Game()
  for phone in 0..2 {
    game.connect(phone)
    game.film(phone, 0, [true, true, true])
  }

  game.allow(0, 3)
  game.mark_or_unmark("m0", span(0, 10))
  expect game.ask(0) == span(0, 1)
  game.saved.add_damaged_piece(game.id, "a", span(0, 1))
  game.mark_or_unmark("m1", span(10, 30))
  expect game.ask(1) is none
}

test "lifting an allowance doesn't move a part back from the phone that's already sending it" {
  var game = Game()
  for phone in 0..3 {
    game.connect(phone)
    game.film(phone, phone / 2, [true])
  }

  game.allow(0, 0)
  game.mark_or_unmark("m0", span(0, 20))
  expect game.ask(1) == span(0, 2)
  if each(false, true) { game.deliver(1, span(0, 2)) }
  game.allow(0, none)
  expect game.ask(0) is none
}

test "a moment is begun by a costlier phone if the cheaper one could never afford its share" {
  var game = Game()
  for phone in 0..3 {
    game.connect(phone)
    game.film(phone, phone / 2, [true])
  }

  game.allow(0, 0)
  game.disconnect(2)
  game.mark_or_unmark("m0", span(0, 20))
  expect game.clip_of("m0").status == :waiting and game.ask(1) == span(0, 2)
}

test "a phone that was left out of the connected phones' plan isn't counted on to begin a moment" {
  var game = Game()
  for phone in 0..3 { game.connect(phone) }
  game.film(0, 1, [true, true])
  game.film(1, 0, [true, true])
  game.film(2, 2, [true])
  game.allow(1, 2)
  game.disconnect(0)
  game.mark_or_unmark("m0", span(0, 30))
  expect game.clip_of("m0") == ModelClip { status: :waiting }
  game.connect(0)
  expect game.ask(0) == span(0, 2) and game.ask(1) == span(0, 2) and game.ask(2) is none
}

test "no clip goes to a costlier camera to share what a capped moment would have begun" {
  var game = Game()
  for phone in 0..3 { game.connect(phone) }
  game.film(0, 1, [true])
  game.film(1, 0, [true, true])
  game.film(2, 2, [true])
  game.allow(2, 0)
  game.disconnect(2)
  game.mark_or_unmark("m0", span(0, 30))
  game.mark_or_unmark("m1", span(10, 20))
  expect game.clip_of("m0").status == :capped
  expect game.ask(1) is none and game.ask(0) == span(0, 1)
}
