// One match as it stands now: which phones are connected, and where each clip is to come from. None
// of this is saved, since it can be worked out again from what is.
part turns

import ./budget { Budget, Stake }
import ./footage { Footage, Shot }
import ./lapses { Lapses }
import ./lineup { Source }
import ./names { MarkId, MatchId, Name }
import ./pieces
import ./planner { Camera, Part }
import ./rationing
import ./rejection { Rejection }
import ./sharing { Offers }
import ./spans { Span, SpanSet }
import ./state { State }
import ./stretches
import ./transit { Transit }

pub type Status =
  | ready      // The server has the whole clip.
  | uploading  // Phones that are connected have the rest.
  | waiting    // It was filmed, but it needs a phone that isn't connected.
  | capped     // It was filmed, but the phones' allowances don't cover it.
  | missing    // No phone filmed it, or the footage has been lost.

pub type SessionId = distinct Int

// The parts are frozen so that they aren't copied with the Court at each change. A clip is only
// `unplanned` partway through `replan`.
type Outcome = parts(Frozen<List<Part>>) | waiting | capped | missing | unplanned

// `begun` is what the connected phones upload in the meantime, if the moment needs a phone that's
// absent or passed over.
data Plan { outcome: Outcome, begun: Frozen<List<Part>> = Frozen.of([]) }

fn Plan.all_parts(self) -> List<Part> {
  if @outcome is :parts(parts) { parts.value + @begun.value } else { @begun.value }
}

// A clip shows its whole moment, and nothing is wanted on a capped moment's account.
spec fn is_sound(moment: Span, plan: Plan) -> Bool {
  match plan.outcome {
    :parts(parts) => planner.show_all(parts, moment)
    :capped => plan.begun.is_empty()
    :waiting | :missing | :unplanned => true
  }
}

// `offers` has a part from each camera that could supply the whole moment. They're kept so that
// cameras can be chosen again without reading every moment's index.
type Clip {
  mark: MarkId,
  moment: Span,
  named: Name?,  // the phone that the scorer wants it from
  offers: Frozen<List<Part>> = Frozen.of([]),
  plan: Plan = Plan { outcome: :unplanned },
  usual: Plan? = none,         // what it would have without allowances, if they've replaced that
  turn: Frozen<Turn>? = none,  // its latest
}
  claim is_sound(@moment, @plan)
  claim if @usual is some(usual) { is_sound(@moment, usual) }
  claim if @turn is some(turn) { is_sound(@moment, turn.plan) }

// `revision` goes up whenever a phone may have something new to do.
pub type Court {
  id: MatchId,
  pub readonly revision: Int = 0,
  links: Map<Name, SessionId> = Map(),  // each connected phone's latest connection
  transits: Map<Name, Transit> = Map(),
  lapses: Lapses = Lapses(),
  clips: Map<Name, Clip> = Map(),
  terms: Terms? = none,              // as they were when plans were last made
  settled: List<(Name, Span)> = [],  // the pieces that have stopped being on their way since
  put_off: SpanSet = SpanSet(),      // the times whose new index the next plans have to take in
}

pub fn Court.new(id: MatchId) -> Court { Court { id } }

// ## Phones

// A phone's new connection takes over from its old one, which may not have been seen to end yet.
pub fn Court.connect(edit self, saved: State, phone: Name, session: SessionId) {
  // After a restart, this finds the clips that were ready before the phone can be given their work.
  @update_plans(saved)
  @end_link(saved, phone)

  // A moment that names it may be ready only because it was away, and the server held other
  // footage.
  id = @id
  @clips.retain((name, clip) => clip.named != phone or not has_new_stand_in(saved, id, name, clip))

  @links[phone] = session
  @revision += 1
  @replan_all(saved)
}

pub fn Court.disconnect(edit self, saved: State, phone: Name, session: SessionId) {
  if @is_current(phone, session) { @end_link(saved, phone) }
  @settle(saved, phone, session)
  @replan_all(saved)
}

fn Court.end_link(edit self, saved: State, phone: Name) {
  asked = @asked_of(phone)
  @links.swap_remove(phone)
  if asked is not none { @add_lapse(saved, phone) }
}

// For when a phone stays connected, and keeps sending other lines in place of its answer.
pub fn Court.note_stall(edit self, saved: State, phone: Name) {
  @add_lapse(saved, phone)
  @replan_all(saved)
}

fn Court.add_lapse(edit self, saved: State, phone: Name) {
  marks = @clips.map((_, clip) => (clip.mark, waits_for(saved, @id, clip, phone)))
  @lapses.add(phone, marks)
}

// For when a phone's piece has been saved. It may show a stretch that another phone was to supply.
pub fn Court.note_upload(edit self, saved: State, phone: Name, session: SessionId, bytes: Span) {
  @note_answer(saved, phone, session)
  if @terms is not none { @update_plans(saved) }

  id = @id
  if not @clips.any((_, clip) => may_gain_from(saved, id, clip, phone, bytes)) { return }
  time = saved.time_of(id, phone, bytes)
  @replan(
    saved,
    clip => clip.moment.overlaps(time) and may_gain_from(saved, id, clip, phone, bytes),
  )
}

// For when a phone's report that it can't read a piece has been saved.
pub fn Court.note_loss(edit self, saved: State, phone: Name, session: SessionId, bytes: Span) {
  @note_answer(saved, phone, session)
  @replan_near(saved, saved.time_of(@id, phone, bytes))
}

// The phone no longer owes a piece, and its lapses are cleared.
pub fn Court.note_answer(edit self, saved: State, phone: Name, session: SessionId) {
  @settle(saved, phone, session)

  if not @lapses.has_any(phone) { return }
  earlier = copy @lapses
  @lapses.clear(phone)
  @replan(saved, clip => earlier.is_passed_over(phone, clip.mark))
}

// That connection's piece is no longer on its way.
fn Court.settle(edit self, saved: State, phone: Name, session: SessionId) {
  edit transit = @transits.get(phone) else return
  piece = transit.settle(session, saved.phone(@id, phone).spent()) else return
  if @terms is not none { @settled.push((phone, piece)) }
}

fn Court.transit_of(self, phone: Name) -> Transit { @transits.get(phone) else Transit() }

// The piece that a phone's latest connection owes.
fn Court.asked_of(self, phone: Name) -> Span? {
  (try @transits.get(phone)).pieces.get(try @links.get(phone))
}

pub fn Court.is_here(self, phone: Name) -> Bool { @links.has(phone) }

fn Court.is_current(self, phone: Name, session: SessionId) -> Bool { @links.get(phone) == session }

pub fn Court.check_current(self, phone: Name, session: SessionId) {
  if not @is_current(phone, session) { fail Rejection.replaced }
}

// Returns the next piece that a phone should upload. Its last one must have been saved or refused.
pub fn Court.ask(edit self, saved: State, phone: Name, session: SessionId) -> Span? {
  // A phone is asked only for bytes that a clip is waiting for, and is left alone only if there are
  // none, or its allowance doesn't cover them.
  claim if succeeds and result is some(piece) {
    every at: Int {
      if piece.has(at) {
        @is_wanted(saved, phone, at) and not saved.is_held(@id, phone, at)
      }
    }
  }

  claim if succeeds and result is none and @can_pay_for(saved, phone, @wanted_from(saved, phone)) {
    every at: Int {
      if @is_wanted(saved, phone, at) {
        saved.is_held(@id, phone, at) or saved.is_lost(@id, phone, at)
      }
    }
  }

  // It's never asked for bytes that it has reported lost, even by a plan that's out of date.
  claim if succeeds and result is some(piece) {
    every at in piece.start..piece.end { not saved.is_lost(@id, phone, at) }
  }

  // Its spending would be within its allowance even if every piece that's now on its way arrived.
  claim if succeeds and result is some(piece) {
    @transits.get(phone) is some(transit)
      and transit.pieces.get(session) == piece
      and if saved.phone(@id, phone).allowance is some(allowance) {
        saved.phone(@id, phone).spent() + transit.size() <= allowance
      }
  }

  claim if succeeds { @has_no_stale_clips(saved) }
  claim succeeds == ((old @links).get(phone) == session)

  @check_current(phone, session)
  @settle(saved, phone, session)

  // Another connection may have saved a change to the moments, and not yet planned for it.
  @update_plans(saved)

  row = saved.phone(@id, phone)
  wanted = @wanted_from(saved, phone)
  asked = try pieces.next_piece(wanted, row.answered())
  if not @can_pay_for(saved, phone, wanted) { return none }

  @transits.get_or_insert(phone, Transit()).add(session, asked, row.spent())
  asked
}

// Takes the place of `ask` while nothing may be asked for. Plans that were put off stay so.
pub fn Court.ask_nothing(edit self, saved: State, phone: Name, session: SessionId) {
  @check_current(phone, session)
  @settle(saved, phone, session)
  if not @is_behind() { @update_plans(saved) }
}

pub fn Court.wake_phones(edit self) { @revision += 1 }

// Plans pay for each byte once, but a replaced connection may still be sending some of these. If
// paying twice could cost a clip its place, the phone waits for that connection to end.
fn Court.can_pay_for(self, saved: State, phone: Name, wanted: SpanSet) -> Bool {
  row = saved.phone(@id, phone)
  allowance = row.allowance else return true
  row.spent() + @transit_of(phone).size() + wanted.size_outside(row.answered()) <= allowance
}

// How many bytes a phone is now due to upload, including those on their way.
pub fn Court.owed_by(self, saved: State, phone: Name) -> Int {
  if not @is_here(phone) { return 0 }

  coming = @transit_of(phone).bytes()
  var asked_for = saved.phone(@id, phone).answered()
  asked_for.add_all(coming)
  coming.size() + @wanted_from(saved, phone).size_outside(asked_for)
}

spec fn has_byte(parts: [Part], phone: Name, at: Int) -> Bool {
  any part in parts { part.phone == phone and part.shot.bytes.has(at) }
}

spec fn Court.is_wanted(self, saved: State, phone: Name, at: Int) -> Bool {
  any _, clip in @clips {
    (clip.plan.outcome is :parts(parts) and has_byte(parts, phone, at))
      or (has_byte(clip.plan.begun, phone, at) and not is_ready(saved, @id, clip))
  }
}

// The bytes of a phone's footage that any clip is to use.
fn Court.wanted_from(self, saved: State, phone: Name) -> SpanSet {
  claim every at: Int { result.has(at) == @is_wanted(saved, phone, at) }

  var wanted = SpanSet()
  for _, clip in @clips {
    if clip.plan.outcome is :parts(parts) { add_bytes_of(edit wanted, parts, phone) }
    if is_begun(saved, @id, clip) { add_bytes_of(edit wanted, clip.plan.begun, phone) }
  }

  wanted
}

fn add_bytes_of(edit bytes: SpanSet, parts: [Part], phone: Name) {
  claim every at: Int {
    bytes.has(at) == ((old bytes).has(at) or has_byte(parts, phone, at))
  }

  for part in parts {
    if part.phone == phone { bytes.add(part.shot.bytes) }
  }
}

// ## Clips

pub fn Court.status(self, saved: State, name: Name) -> Status {
  clip = @clips.get(name) else panic("every moment has been planned")
  match clip.plan.outcome {
    :parts(_) => if is_ready(saved, @id, clip) { :ready } else { :uploading }
    :waiting => :waiting
    :capped => :capped
    :missing => :missing
    :unplanned => panic("every moment has been planned")
  }
}

pub type Delivery = ready(Frozen<List<Part>>) | not_ready(Status)

pub fn Court.delivery(self, saved: State, name: Name) -> Delivery {
  // A clip is delivered only if the server has every byte of it, and it shows the whole moment.
  claim if succeeds and result is :ready(parts) {
    @clips.get(name) is some(clip)
      and planner.show_all(parts, clip.moment)
      and every part in parts {
        every at in part.shot.bytes.start..part.shot.bytes.end {
          saved.is_held(@id, part.phone, at)
        }
      }
  }

  // And it's never held back once the server has every byte of its parts.
  claim if @clips.get(name) is some(clip) and clip.plan.outcome is :parts(parts) {
    if every part in parts { saved.holds(@id, part.phone, part.shot.bytes) } {
      succeeds and result is :ready(delivered) and delivered == parts
    }
  }

  clip = @clips.get(name) else fail Rejection.unknown
  match (@status(saved, name), clip.plan.outcome) {
    (:ready, :parts(parts)) => :ready(parts)
    (status, _) => :not_ready(status)
  }
}

fn is_ready(saved: State, id: MatchId, clip: Clip) -> Bool {
  clip.plan.outcome is :parts(parts)
    and parts.all(part => saved.holds(id, part.phone, part.shot.bytes))
}

// The clip is ready with footage from a phone that it doesn't name, and that isn't yet to be kept.
fn has_new_stand_in(saved: State, id: MatchId, name: Name, clip: Clip) -> Bool {
  clip.named is some(named)
    and clip.plan.outcome is :parts(parts)
    and parts.any(part => part.phone != named)
    and is_ready(saved, id, clip)
    and not saved.keeps_stand_in(id, name)
}

pub fn Court.new_stand_ins(self, saved: State) -> List<MarkId> {
  @clips.filter_map((name, clip) => if has_new_stand_in(saved, @id, name, clip) {
    clip.mark
  } else {
    none
  })
}

pub fn Court.uses_any(self, name: Name, phone: Name, bytes: Span) -> Bool {
  @clips[name].plan.all_parts().any(part => part.phone == phone and part.shot.bytes.overlaps(bytes))
}

// A phone that was passed over may finish its clip after all, and then what was begun is dropped.
fn is_begun(saved: State, id: MatchId, clip: Clip) -> Bool {
  not (clip.plan.begun.is_empty() or is_ready(saved, id, clip))
}

fn waits_for(saved: State, id: MatchId, clip: Clip, phone: Name) -> Bool {
  (clip.plan.outcome is :parts(parts) and is_owed(saved, id, parts, phone))
    or (is_begun(saved, id, clip) and is_owed(saved, id, clip.plan.begun, phone))
}

// Another phone still owes the clip a stretch. But a clip is left alone partway through one of its
// own stretches, or the rest of that could move to a costlier camera just to save a part.
fn may_gain_from(saved: State, id: MatchId, clip: Clip, phone: Name, bytes: Span) -> Bool {
  owed = clip.plan.begun.filter(part => not saved.holds(id, part.phone, part.shot.bytes))
  owed.any(part => part.phone != phone)
    and not owed.any(part => part.phone == phone and part.shot.bytes.contains(bytes))
}

fn is_owed(saved: State, id: MatchId, parts: [Part], phone: Name) -> Bool {
  parts.any(part => part.phone == phone and not saved.holds(id, phone, part.shot.bytes))
}

// ## Planning

// Plans the moments that have no plan, forgets those that are no longer marked, takes in any index
// whose plans were put off, and follows any change to allowances, stars or spending.
pub fn Court.update_plans(edit self, saved: State) { @replan(saved, _ => false) }

// For when the footage or the moments have changed at that time.
pub fn Court.replan_near(edit self, saved: State, time: Span) {
  @replan(saved, clip => clip.moment.overlaps(time))
}

// Like `replan_near`, but it's left until plans are next made.
pub fn Court.replan_later(edit self, time: Span) { @put_off.add(time) }

pub fn Court.is_behind(self) -> Bool { not @put_off.spans.is_empty() }

fn Court.replan_all(edit self, saved: State) { @replan(saved, _ => true) }

spec fn Court.has_no_stale_clips(self, saved: State) -> Bool {
  every name, clip in @clips { is_marked(saved, @id, name, clip) }
}

spec fn Court.has_every_moment(self, saved: State) -> Bool {
  every name: Name { saved.moment(@id, name) is none or @clips.has(name) }
}

// A moment may have been unmarked, and then marked again.
spec fn is_marked(saved: State, id: MatchId, name: Name, clip: Clip) -> Bool {
  saved.mark_id(id, name) == clip.mark
    and saved.moment(id, name) == clip.moment
    and saved.named_phone(id, name) == clip.named
}

fn Court.replan(edit self, saved: State, is_affected: fn(Clip) -> Bool) {
  claim @has_no_stale_clips(saved)
  claim @has_every_moment(saved)

  // A clip that's ready is never planned again.
  claim every name, clip in old @clips {
    if is_marked(saved, @id, name, clip) and is_ready(saved, @id, clip) { @clips.get(name) == clip }
  }

  // Phones aren't asked for anything while the plans are behind.
  if @is_behind() { @revision += 1 }
  put_off = replace(edit @put_off, SpanSet())

  id = @id
  clip_count = @clips.size
  named_phones = saved.named_phones(id)
  @clips.retain((name, clip) => {
    saved.mark_id(id, name) == clip.mark
      and saved.moment(id, name) == clip.moment
      and named_phones.get(name) == clip.named
      and (not (is_affected(clip) or put_off.overlaps(clip.moment)) or is_ready(saved, id, clip))
  })

  // These keep the proof's search short.
  prove @has_no_stale_clips(saved)
  prove every name, clip in old @clips {
    if is_marked(saved, id, name, clip) and is_ready(saved, id, clip) { @clips.get(name) == clip }
  }

  unplanned = saved.moments_of(id).filter(((name, _)) => not @clips.has(name))
  has_changed = not unplanned.is_empty() or @clips.size != clip_count
  terms = terms_of(saved, id)
  if not has_changed and terms == @terms and @settled.is_empty() { return }
  @revision += 1

  is_due = @unration(saved) or has_changed
  if is_due { @plan_as_usual(saved, unplanned) }
  if terms is not none { @ration(saved, were_just_made: is_due) }
  @terms = terms
  @settled.clear()
}

// Plans as if no phone had an allowance.
fn Court.plan_as_usual(edit self, saved: State, unplanned: [(Name, Span)]) {
  proved require @has_no_stale_clips(saved)
  proved require every (name, moment) in unplanned {
    saved.moment(@id, name) == moment and not @clips.has(name)
  }

  proved require every name: Name {
    if saved.moment(@id, name) is some(moment) { @clips.has(name) or unplanned.has((name, moment)) }
  }

  claim @has_no_stale_clips(saved)
  claim @has_every_moment(saved)
  claim every name, clip in old @clips {
    if is_ready(saved, @id, clip) { @clips.get(name) == clip }
  }

  var paid_for = @paid_for(saved)
  spec kept = @clips
  for done, (name, moment) in unplanned {
    invariant every other, clip in kept { @clips.get(other) == clip }

    // Each moment that's done has a clip.
    invariant every i in 0..done { @clips.has(unplanned[i].0) }
    invariant @has_no_stale_clips(saved)

    clip = Clip { mark: saved.mark_id(@id, name), moment, named: saved.named_phone(@id, name) }
    @clips[name] = Clip { ..clip, offers: @offers_for(saved, clip, paid_for) }
  }

  // Every moment now has its clip, and the rest only changes their plans.
  prove @has_every_moment(saved)

  // A moment that no camera has whole goes first, and makes use of what the others would need
  // without it.
  @add_shared_bytes(saved, edit paid_for)
  @plan_where(
    saved,
    edit paid_for,
    clip => clip.offers.is_empty() and clip.plan.outcome is :unplanned,
  )

  // The others can then share its footage. Any of them may have to change camera.
  paid_for = @paid_for(saved)
  @add_shared_bytes(saved, edit paid_for)
  chosen = paid_for
  @plan_where(saved, edit paid_for, clip => not (clip.offers.is_empty() or is_within(clip, chosen)))
}

// Plans the clips that are due and aren't ready. Each can share the footage of those before it.
fn Court.plan_where(
  edit self,
  saved: State,
  edit paid_for: Map<Name, SpanSet>,
  is_due: fn(Clip) -> Bool,
) {
  proved require @has_every_phone(saved, paid_for)
  claim @keeps_clips_of(old self, saved)

  for name, clip in copy @clips {
    if not is_due(clip) or is_ready(saved, @id, clip) { continue }
    outcome = @plan_for(saved, clip, paid_for)
    if outcome is :parts(parts) { add_bytes(edit paid_for, parts) }

    var begun = List<Part>()
    if @is_stalled(saved, clip.mark, outcome) and @has_phone_for(saved, clip.moment) {
      begun = stretches.plan(clip.moment, @sources(saved, clip, paid_for))
      add_bytes(edit paid_for, begun)
    }

    @clips[name] = Clip { ..clip, plan: Plan { outcome, begun: Frozen.of(begun) } }
  }
}

// The plan needs a phone that's absent, or one that's passed over and so may never answer.
fn Court.is_stalled(self, saved: State, mark: MarkId, outcome: Outcome) -> Bool {
  :parts(parts) = outcome else return outcome is :waiting
  @lapses.passed_over(mark).any(phone => is_owed(saved, @id, parts, phone))
}

// Some connected phone filmed some of the moment. If not, there's no need to read the others'
// indexes.
fn Court.has_phone_for(self, saved: State, moment: Span) -> Bool {
  @links.any((phone, _) => {
    saved.footage(@id, phone, moment).frames.any(frame => frame.time.overlaps(moment))
  })
}

fn is_within(clip: Clip, by_phone: Map<Name, SpanSet>) -> Bool {
  clip.plan.outcome is :parts(parts)
    and parts.all(part => by_phone[part.phone].covers(part.shot.bytes))
}

spec fn Court.has_every_phone(self, saved: State, by_phone: Map<Name, SpanSet>) -> Bool {
  every phone: Name { by_phone.has(phone) or not saved.has_phone(@id, phone) }
}

// For each of the match's phones, the bytes that the server has, or will get whichever offers it
// takes.
fn Court.paid_for(self, saved: State) -> Map<Name, SpanSet> {
  claim @has_every_phone(saved, result)

  var paid_for = Map.of(saved.phones_of(@id), ((name, phone)) => (name, phone.held))
  for _, clip in @clips {
    if clip.offers.is_empty() and clip.plan.outcome is :parts(parts) {
      add_bytes(edit paid_for, parts)
    }

    if is_begun(saved, @id, clip) { add_bytes(edit paid_for, clip.plan.begun) }
  }

  for phone, _ in @links {
    if @asked_of(phone) is some(span) { paid_for.get_or_insert(phone, SpanSet()).add(span) }
  }

  paid_for
}

// Adds the offers of named phones, and the fewest bytes that would then finish the other clips that
// have offers. The planner then finds those bytes free, and so cuts the clips from them.
fn Court.add_shared_bytes(self, saved: State, edit paid_for: Map<Name, SpanSet>) {
  claim every phone, _ in old paid_for { paid_for.has(phone) }

  var offers = List<Offers>()
  for _, clip in @clips {
    if is_ready(saved, @id, clip) { continue }
    if clip.named_offer() is some(part) {
      add_bytes(edit paid_for, [part])
    } else {
      offers.push(Offers { moment: clip.moment, parts: clip.offers })
    }
  }

  parts = sharing.cheapest_parts(offers, paid_for)
  add_bytes(edit paid_for, parts)
}

fn Clip.named_offer(self) -> Part? {
  named = try @named
  @offers.first_where(part => part.phone == named)
}

fn add_bytes(edit by_phone: Map<Name, SpanSet>, parts: [Part]) {
  claim every phone, _ in old by_phone { by_phone.has(phone) }

  for part in parts {
    by_phone.get_or_insert(part.phone, SpanSet()).add(part.shot.bytes)
  }
}

// The phone has the shot, and either it's connected or the server has the bytes.
spec fn Court.can_supply(self, saved: State, moment: Span, phone: Name, shot: Shot) -> Bool {
  saved.footage(@id, phone, moment).can_play(shot)
    and (@links.has(phone) or saved.holds(@id, phone, shot.bytes))
}

spec fn Court.can_ask_for_whole(self, saved: State, clip: Clip, phone: Name) -> Bool {
  saved.has_phone(@id, phone)
    and saved.footage(@id, phone, clip.moment).has_whole(clip.moment)
    and @links.has(phone)
    and not @lapses.is_passed_over(phone, clip.mark)
}

spec fn Court.can_supply_all(self, saved: State, moment: Span, cameras: [Camera]) -> Bool {
  every camera in cameras {
    every shot: Shot {
      if camera.footage.can_play(shot) { @can_supply(saved, moment, camera.phone, shot) }
    }
  }
}

fn Court.plan_for(self, saved: State, clip: Clip, paid_for: Map<Name, SpanSet>) -> Outcome {
  proved require @has_every_phone(saved, paid_for)
  claim if result is :parts(parts) { planner.show_all(parts, clip.moment) }
  claim if result is :parts(parts) {
    every part in parts { @can_supply(saved, clip.moment, part.phone, part.shot) }
  }

  // No other camera is used if the named phone has it all and is within reach, whatever's paid for.
  claim if clip.named is some(phone) and @can_ask_for_whole(saved, clip, phone) {
    result is :parts(parts) and parts.size == 1 and parts[0].phone == phone
  }

  // A moment is missing only if there's an instant of it that none of the match's phones can play.
  claim if result is :missing {
    any at: Int {
      clip.moment.has(at) and every phone: Name {
        every shot: Shot {
          if saved.has_phone(@id, phone) and saved.footage(@id, phone, clip.moment).can_play(shot) {
            not shot.time.has(at)
          }
        }
      }
    }
  }

  // A moment that nobody filmed isn't left waiting for ever.
  claim if result is :waiting {
    every at in clip.moment.start..clip.moment.end {
      any phone: Name {
        any shot: Shot {
          saved.footage(@id, phone, clip.moment).can_play(shot) and shot.time.has(at)
        }
      }
    }
  }

  var cameras = @reachable_cameras(saved, clip, paid_for)
  if planner.plan(clip.moment, cameras) is some(parts) { return :parts(Frozen.of(parts)) }

  // The phones that are passed over join in one at a time, so that one that never answers can't
  // shut out one that now would.
  for phone in @lapses.passed_over(clip.mark) {
    invariant @can_supply_all(saved, clip.moment, cameras)

    if not @links.has(phone) { continue }
    at = cameras.find_where(camera => camera.phone == phone) else panic("it's in the match")
    cameras[at].footage = Frozen.of(saved.footage(@id, phone, clip.moment))

    if planner.plan(clip.moment, cameras) is some(parts) { return :parts(Frozen.of(parts)) }
  }

  all_cameras = paid_for.map((phone, bytes) => {
    filmed = saved.footage(@id, phone, clip.moment)
    Camera { phone, footage: Frozen.of(filmed), paid_for: bytes }
  })

  parts = planner.plan(clip.moment, all_cameras) else return :missing
  prove every part in parts {
    saved.footage(@id, part.phone, clip.moment).can_play(part.shot)
  }

  :waiting
}

fn Court.sources(self, saved: State, clip: Clip, paid_for: Map<Name, SpanSet>) -> List<Source> {
  paid_for.map((phone, bytes) => {
    filmed = saved.footage(@id, phone, clip.moment)
    Source {
      camera: Camera {
        phone,
        footage: Frozen.of(filmed),
        paid_for: bytes,
        is_named: clip.named == phone,
      },
      held: saved.phone(@id, phone).held,
      is_here: @is_here(phone),
      place: @lapses.place_in_line(phone, clip.mark),
    }
  })
}

fn Court.offers_for(
  self,
  saved: State,
  clip: Clip,
  paid_for: Map<Name, SpanSet>,
) -> Frozen<List<Part>> {
  offers = paid_for.filter_map((phone, _) => {
    Part { phone, shot: try @reachable_footage(saved, clip, phone).cut_whole(clip.moment) }
  })

  Frozen.of(offers)
}

fn Court.reachable_cameras(
  self,
  saved: State,
  clip: Clip,
  paid_for: Map<Name, SpanSet>,
) -> List<Camera> {
  claim @can_supply_all(saved, clip.moment, result)
  claim every camera in result { camera.is_named == (clip.named == camera.phone) }
  claim if clip.named is some(phone)
      and paid_for.has(phone)
      and @can_ask_for_whole(saved, clip, phone) {
    planner.named_can_play(result, clip.moment)
  }

  paid_for.map((phone, bytes) => {
    filmed = @reachable_footage(saved, clip, phone)
    Camera { phone, footage: Frozen.of(filmed), paid_for: bytes, is_named: clip.named == phone }
  })
}

// Of a phone that has gone, or is passed over, only what it already uploaded can be used.
fn Court.reachable_footage(self, saved: State, clip: Clip, phone: Name) -> Footage {
  if @links.has(phone) and not @lapses.is_passed_over(phone, clip.mark) {
    return saved.footage(@id, phone, clip.moment)
  }

  held = saved.phone(@id, phone).held
  if held.spans.is_empty() {
    Footage()
  } else {
    saved.footage(@id, phone, clip.moment).within(held)
  }
}
