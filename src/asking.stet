// Decides which piece each phone is to upload next.
part of court

spec fn has_byte(parts: [Part], phone: Name, at: Int) -> Bool {
  any part in parts { part.phone == phone and part.shot.bytes.has(at) }
}

spec fn Court.is_wanted(self, saved: State, phone: Name, at: Int) -> Bool {
  any _, clip in @clips {
    (clip.plan.outcome is :parts(parts) and has_byte(parts, phone, at))
      or (has_byte(clip.plan.begun, phone, at) and not is_ready(saved, @id, clip))
  }
}

// Returns the next piece that a phone should upload. Its last one must have been saved or refused.
pub fn Court.ask(
  edit self,
  saved: State,
  phone: Name,
  session: SessionId,
  is_paused: Bool = false,
) -> Span? {
  // Nothing is due while uploads are paused, or plans have been put off.
  claim if succeeds and (is_paused or (old self).is_behind()) { result is none }

  // A phone is asked only for bytes that a clip is waiting for, and is left alone only if there are
  // none, or its allowance doesn't cover them.
  claim if succeeds and result is some(piece) {
    every at: Int {
      if piece.has(at) {
        @is_wanted(saved, phone, at) and not saved.is_held(@id, phone, at)
      }
    }
  }

  claim if succeeds
      and result is none
      and not (is_paused or (old self).is_behind())
      and @can_pay_for(saved, phone, @wanted_from(saved, phone)) {
    every at: Int {
      if @is_wanted(saved, phone, at) {
        saved.is_held(@id, phone, at) or saved.is_lost(@id, phone, at)
      }
    }
  }

  // It's never asked for bytes that it has reported lost, even by a plan that's out of date.
  claim if succeeds and result is some(piece) {
    every at in piece.start..piece.end { not saved.is_lost(@id, phone, at) }
  }

  // Its spending would be within its allowance even if every piece that's now on its way arrived.
  claim if succeeds and result is some(piece) {
    @transits.get(phone) is some(transit)
      and transit.pieces.get(session) == piece
      and if saved.phone(@id, phone).allowance is some(allowance) {
        saved.phone(@id, phone).spent() + transit.size() <= allowance
      }
  }

  claim if succeeds and not (old self).is_behind() { @has_no_stale_clips(saved) }
  claim succeeds == ((old @links).get(phone) == session)

  @check_current(phone, session)
  @settle(saved, phone, session)

  // This is called after every line of index, so catching up here would put nothing off.
  if @is_behind() { return none }

  // Another connection may have saved a change to the moments, and not yet planned for it.
  @update_plans(saved)
  if is_paused { return none }

  row = saved.phone(@id, phone)
  wanted = @wanted_from(saved, phone)
  asked = try pieces.next_piece(wanted, row.answered())
  if not @can_pay_for(saved, phone, wanted) { return none }

  @transits.get_or_insert(phone, Transit()).add(session, asked, row.spent())
  asked
}

// Plans pay for each byte once, but a replaced connection may still be sending some of these. If
// paying twice could cost a clip its place, the phone waits for that connection to end.
fn Court.can_pay_for(self, saved: State, phone: Name, wanted: SpanSet) -> Bool {
  row = saved.phone(@id, phone)
  allowance = row.allowance else return true
  row.spent() + @transit_of(phone).size() + wanted.size_outside(row.answered()) <= allowance
}

// How many bytes a phone is now due to upload, including those on their way.
pub fn Court.owed_by(self, saved: State, phone: Name) -> Int {
  if not @is_here(phone) { return 0 }

  coming = @transit_of(phone).bytes()
  var asked_for = saved.phone(@id, phone).answered()
  asked_for.add_all(coming)
  coming.size() + @wanted_from(saved, phone).size_outside(asked_for)
}

// The bytes of a phone's footage that any clip is to use.
fn Court.wanted_from(self, saved: State, phone: Name) -> SpanSet {
  claim every at: Int { result.has(at) == @is_wanted(saved, phone, at) }

  var wanted = SpanSet()
  for _, clip in @clips {
    if clip.plan.outcome is :parts(parts) { add_bytes_of(edit wanted, parts, phone) }
    if is_begun(saved, @id, clip) { add_bytes_of(edit wanted, clip.plan.begun, phone) }
  }

  wanted
}

fn add_bytes_of(edit bytes: SpanSet, parts: [Part], phone: Name) {
  claim every at: Int {
    bytes.has(at) == ((old bytes).has(at) or has_byte(parts, phone, at))
  }

  for part in parts {
    if part.phone == phone { bytes.add(part.shot.bytes) }
  }
}
