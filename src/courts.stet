// Every match's Court, which its connections share. It's kept beside the store and not in it, so
// that a phone's leaving is noticed even while the disk is failing.
import shared_state { SharedState, Table, Visitor }
import tasks
import server/listener
import ./court { Court, SessionId }
import ./index { Millis }
import ./names { MatchId, Name }
import ./outages { Outage }
import ./rejection { Rejection }
import ./spans { Span }
import ./state { database, State }

const replanned = tasks.Notify.new()

pub shared port Courts = SharedState<AllCourts>
pub type AllCourts { sessions_begun: Int = 0, by_match: Table<MatchId, Court> = Table() }

fn AllCourts.visit_tables(edit self, edit visitor: Visitor) { @by_match.visit(edit visitor) }

pub fn new() -> SharedState<AllCourts> { shared_state.new(AllCourts {}, AllCourts.visit_tables) }

// Edits a match's Court, given what's saved now. Nothing here waits, so those two are in step.
// It fails with `:unknown` if the match has been deleted.
pub fn change<T: Owned>(
  id: MatchId,
  apply: pure fn(edit Court, State) -> T fails Rejection uses nothing,
) -> T {
  saved = database.state()
  if not saved.has_match(id) {
    forget(id)
    fail Rejection.unknown
  }

  shared_state.change(Courts, (all, tx) => {
    edit court = all.by_match.get_or_insert(id, Court(id))
    revision = court.revision
    value = apply(edit court, saved)
    if court.revision != revision { tx.wake_all(replanned.derive(Int(id))) }
    value
  })
}

// Like `change`, but does nothing if the server is shutting down or the match has been deleted.
fn change_unless_over(id: MatchId, apply: pure fn(edit Court, State) uses nothing) {
  if listener.is_draining() { return }
  change(id, (court, saved) => apply(edit court, saved)) catch Rejection(_) {}
}

// Drops a deleted match's Court. Its phones wake, and find that it's gone.
pub fn forget(id: MatchId) {
  shared_state.change(Courts, (all, tx) => {
    all.by_match.remove(id)
    tx.wake_all(replanned.derive(Int(id)))
  })
}

// Has every match's phones look again for something to upload.
pub fn wake_phones() {
  shared_state.change(Courts, (all, tx) => {
    for id in all.by_match.keys() {
      all.by_match.at_to_edit(id).wake_phones()
      tx.wake_all(replanned.derive(Int(id)))
    }
  })
}

pub fn update_plans(id: MatchId) { change(id, (court, saved) => court.update_plans(saved)) }

pub fn replan_near(id: MatchId, time: Span) {
  change(id, (court, saved) => court.replan_near(saved, time))
}

pub fn is_behind(id: MatchId) -> Bool {
  shared_state.read(Courts, all => all.by_match.get(id)?.is_behind() == true)
}

pub fn that_are_behind() -> List<MatchId> {
  shared_state.read(Courts, all => all.by_match.keys_where((_, court) => court.is_behind()))
}

// Returns what `describe` has to tell the scorer of the moments that `is_shown` picks. A clip
// that's shown as ready has to stay so, and that's saved first if it has a stand-in.
pub fn report<T: Owned>(
  id: MatchId,
  is_shown: pure fn(Name) -> Bool uses nothing,
  describe: pure fn(Court, State) -> T fails Rejection uses nothing,
) -> T {
  loop {
    (stand_ins, description) = change(id, (court, saved) => {
      court.update_plans(saved)
      (court.new_stand_ins(saved).filter(mark => is_shown(mark.name)), describe(court, saved))
    })

    if stand_ins.is_empty() { return description }
    state.keep_stand_ins(id, stand_ins)
  }
}

// ## Sessions

// However a connection ends, its session is dropped and the plans are brought up to date. That also
// covers a change that the connection saved but didn't get to plan for.
pub unique type PhoneSession {
  pub readonly match_id: MatchId,
  pub readonly phone: Name,
  pub readonly clock_offset: Millis,
  id: SessionId,
} cleanup end_phone_session(match_id, phone, id)

pub unique type ScorerSession { pub readonly match_id: MatchId }
  cleanup end_scorer_session(match_id)

pub fn begin_phone_session(match_id: MatchId, phone: Name, clock_offset: Millis) -> PhoneSession {
  id = shared_state.change(Courts, (all, _) => {
    all.sessions_begun += 1
    SessionId(all.sessions_begun)
  })

  session = PhoneSession { match_id, phone, clock_offset, id }
  change(match_id, (court, saved) => court.connect(saved, phone, id))
  session
}

pub fn begin_scorer_session(match_id: MatchId) -> ScorerSession { ScorerSession { match_id } }

fn end_phone_session(match_id: MatchId, phone: Name, id: SessionId) {
  change_unless_over(match_id, (court, saved) => court.disconnect(saved, phone, id))
}

fn end_scorer_session(match_id: MatchId) {
  change_unless_over(match_id, (court, saved) => court.update_plans(saved))
}

// Returns the piece to ask this phone for, if there is one.
pub fn PhoneSession.ask(self) -> Span? {
  is_paused = Outage.is_on()
  change(@match_id, (court, saved) => court.ask(saved, @phone, @id, is_paused))
}

// A stand-in that this piece finished is kept, so that the upload isn't wasted.
pub fn PhoneSession.note_upload(self, bytes: Span) {
  finished = change(@match_id, (court, saved) => {
    court.note_upload(saved, @phone, @id, bytes)
    court.new_stand_ins(saved).filter(mark => court.uses_any(mark.name, @phone, bytes))
  })

  if not finished.is_empty() { state.keep_stand_ins(@match_id, finished) }
}

pub fn PhoneSession.note_loss(self, bytes: Span) {
  change(@match_id, (court, saved) => court.note_loss(saved, @phone, @id, bytes))
}

pub fn PhoneSession.note_stall(self) {
  change(@match_id, (court, saved) => court.note_stall(saved, @phone))
}

// For when the server fails a phone that owes a piece. That counts as an answer, and not a lapse.
pub fn PhoneSession.excuse(self) {
  change_unless_over(@match_id, (court, saved) => court.note_answer(saved, @phone, @id))
}

pub fn PhoneSession.check_current(self) {
  change(@match_id, (court, _) => court.check_current(@phone, @id))
}

pub fn PhoneSession.revision(self) -> Int? {
  shared_state.read(Courts, all => all.by_match.get(@match_id)?.revision)
}

// Waits until the phone sends something, or the Court moves on from that revision.
pub fn PhoneSession.wait_for_input(
  self,
  edit connection: listener.Connection,
  revision: Int?,
  timeout: Duration,
) -> listener.InputWaitResult {
  connection.mark_idle()
  connection.wait_for_input_or(
    replanned.derive(Int(@match_id)),
    timeout,
    () => @revision() != revision,
  )
}
