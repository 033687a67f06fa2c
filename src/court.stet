// One match as it stands now: which phones are connected, and where each clip is to come from. None
// of this is saved, since it can be worked out again from what is.
//
// This file follows the phones' connections and answers, and its parts do the rest.
part clips, asking, replanning, usual, turns

import ./budget { Budget, Stake }
import ./footage { Footage, Shot }
import ./lapses { Lapses }
import ./lineup { Source }
import ./names { MarkId, MatchId, Name }
import ./pieces
import ./planner { Camera, Part }
import ./rationing
import ./rejection { Rejection }
import ./sharing { Offers }
import ./spans { Span, SpanSet }
import ./state { State }
import ./stretches
import ./transit { Transit }

pub type SessionId = distinct Int

// `revision` goes up whenever a phone may have something new to do.
pub type Court {
  id: MatchId,
  pub readonly revision: Int = 0,
  links: Map<Name, SessionId> = Map(),  // each connected phone's latest connection
  transits: Map<Name, Transit> = Map(),
  lapses: Lapses = Lapses(),
  clips: Map<Name, Clip> = Map(),
  terms: Terms? = none,              // as they were when plans were last made
  settled: List<(Name, Span)> = [],  // the pieces that have stopped being on their way since
  put_off: SpanSet = SpanSet(),      // the times whose new index the next plans have to take in
}

pub fn Court.new(id: MatchId) -> Court { Court { id } }

// A phone's new connection takes over from its old one, which may not have been seen to end yet.
pub fn Court.connect(edit self, saved: State, phone: Name, session: SessionId) {
  // After a restart, this finds the clips that were ready before the phone can be given their work.
  @update_plans(saved)
  @end_link(saved, phone)

  // A moment that names it may be ready only because it was away, and the server held other
  // footage.
  id = @id
  @clips.retain((name, clip) => clip.named != phone or not has_new_stand_in(saved, id, name, clip))

  @links[phone] = session
  @revision += 1
  @replan_all(saved)
}

pub fn Court.disconnect(edit self, saved: State, phone: Name, session: SessionId) {
  if @is_current(phone, session) { @end_link(saved, phone) }
  @settle(saved, phone, session)
  @replan_all(saved)
}

fn Court.end_link(edit self, saved: State, phone: Name) {
  asked = @asked_of(phone)
  @links.swap_remove(phone)
  if asked is not none { @add_lapse(saved, phone) }
}

// For when a phone stays connected, and keeps sending other lines in place of its answer.
pub fn Court.note_stall(edit self, saved: State, phone: Name) {
  @add_lapse(saved, phone)
  @replan_all(saved)
}

fn Court.add_lapse(edit self, saved: State, phone: Name) {
  marks = @clips.map((_, clip) => (clip.mark, waits_for(saved, @id, clip, phone)))
  @lapses.add(phone, marks)
}

// For when a phone's piece has been saved. It may show a stretch that another phone was to supply.
pub fn Court.note_upload(edit self, saved: State, phone: Name, session: SessionId, bytes: Span) {
  @note_answer(saved, phone, session)
  if @terms is not none { @update_plans(saved) }

  id = @id
  if not @clips.any((_, clip) => may_gain_from(saved, id, clip, phone, bytes)) { return }
  time = saved.time_of(id, phone, bytes)
  @replan(
    saved,
    clip => clip.moment.overlaps(time) and may_gain_from(saved, id, clip, phone, bytes),
  )
}

// For when a phone's report that it can't read a piece has been saved.
pub fn Court.note_loss(edit self, saved: State, phone: Name, session: SessionId, bytes: Span) {
  @note_answer(saved, phone, session)
  @replan_near(saved, saved.time_of(@id, phone, bytes))
}

// The phone no longer owes a piece, and its lapses are cleared.
pub fn Court.note_answer(edit self, saved: State, phone: Name, session: SessionId) {
  @settle(saved, phone, session)

  if not @lapses.has_any(phone) { return }
  earlier = copy @lapses
  @lapses.clear(phone)
  @replan(saved, clip => earlier.is_passed_over(phone, clip.mark))
}

// That connection's piece is no longer on its way.
fn Court.settle(edit self, saved: State, phone: Name, session: SessionId) {
  edit transit = @transits.get(phone) else return
  piece = transit.settle(session, saved.phone(@id, phone).spent()) else return
  if @terms is not none { @settled.push((phone, piece)) }
}

fn Court.transit_of(self, phone: Name) -> Transit { @transits.get(phone) else Transit() }

// The piece that a phone's latest connection owes.
fn Court.asked_of(self, phone: Name) -> Span? {
  (try @transits.get(phone)).pieces.get(try @links.get(phone))
}

pub fn Court.is_here(self, phone: Name) -> Bool { @links.has(phone) }

fn Court.is_current(self, phone: Name, session: SessionId) -> Bool { @links.get(phone) == session }

pub fn Court.check_current(self, phone: Name, session: SessionId) {
  if not @is_current(phone, session) { fail Rejection.replaced }
}

pub fn Court.wake_phones(edit self) { @revision += 1 }
