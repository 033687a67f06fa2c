// What's saved, and the rules for changing it.
import server/marks
import server/rules
import server/saved_state
import server/store
import ./footage { Footage, Shot }
import ./index { Millis, Run }
import ./names { MarkId, MatchId, Name }
import ./outages
import ./pieces { Piece }
import ./rejection { Rejection }
import ./spans { Span, SpanSet }

const max_matches_per_scorer = 1_000
const max_phones_per_match = 16
const max_runs_per_phone = 50_000
const max_frames_per_phone = 2_000_000
const max_bytes_per_phone = 128 << 30
const max_moments_per_match = 500
const max_moment_millis = 5 * 60_000
const max_marked_millis = 2 * 60 * 60_000  // All of a match's moments together.

data Match { name: Name, scorer: Text }
data MatchIndexes { name: store.Index<Text>, scorer: store.Index<Text> }

MatchIndexes is store.Indexes<MatchId, Match> {
  fn add_keys(edit self, _id: MatchId, row: Match) {
    @name.add_unique(row.name)
    @scorer.add(row.scorer)
  }
}

// The most that a phone will upload for one match, in bytes.
pub type Allowance = Int where 0 <= it <= 1_000_000_000_000_000

// A phone's clock plus `clock_offset` is the scorer's clock. `held` is the bytes that it has
// uploaded, and `lost` is those that it has said it can't read.
pub data Phone {
  clock_offset: Millis,
  frame_count: Size = 0,
  indexed_bytes: Size = 0,
  held: SpanSet = SpanSet(),
  lost: SpanSet = SpanSet(),
  counted_bytes: Size? = none,
  allowance: Allowance? = none,
}

// The size of all the pieces that have arrived in full. Older data has no count of those.
pub fn Phone.spent(self) -> Int { @counted_bytes else @held.size() }

pub fn Phone.answered(self) -> SpanSet {
  claim every at: Int { result.has(at) == (@held.has(at) or @lost.has(at)) }

  var bytes = copy @held
  bytes.add_all(@lost)
  bytes
}

data StoredPiece { bytes: List<u8> }
data Star {}
data MarkNumber { number: Int }

// The phone that a moment's clip is to come from. `keeps_stand_in` says that the clip is ready with
// another's footage, and has to stay ready. Held bytes alone can't tell that after a restart.
data NamedCamera { phone: Name, keeps_stand_in: Bool = false }

pub type State {
  matches_opened: Int = 0,
  marks_made: Int = 0,
  matches: store.Table<MatchId, Match, store.InMemory, MatchIndexes> = store.Table(),
  // The matches that are gone, but whose other rows are still to be removed.
  deleted: store.Table<MatchId, Match> = store.Table(),
  phones: store.Table<(MatchId, Name), Phone> = store.Table(),
  // By phone and start. A saved run's start is on the scorer's clock.
  runs: store.Table<(MatchId, Name, Int), Run> = store.Table(),
  moments: store.Table<(MatchId, Name), Span> = store.Table(),
  mark_numbers: store.Table<(MatchId, Name), MarkNumber> = store.Table(),
  stars: store.Table<(MatchId, Name), Star> = store.Table(),
  named_cameras: store.Table<(MatchId, Name), NamedCamera> = store.Table(),
  // By phone and offset. A phone's pieces never overlap, and make up its `held`.
  pieces: store.Table<(MatchId, Name, Int), StoredPiece, store.OnDisk> = store.Table(),
  trial_pieces: store.Table<Int, StoredPiece, store.OnDisk> = store.Table(),
}

pub State is store.Tables

pub fn State.new() -> State { State {} }

pub State is saved_state.Stored {
  // These are proved of every change that's saved, and cost nothing at run time.
  fn rules(before: State, after: State, edit _tx: saved_state.Tx) {
    proved require if before.is_valid() { after.is_valid() }
    proved require if before.is_valid() { after.keeps_matches_of(before) }
  }
}

// Ids aren't used twice, and the index and footage of a match that isn't being swept add up.
pub spec fn State.is_valid(self) -> Bool {
  every id: MatchId {
    if @deleted.row(id) is not none {
      Int(id) <= @matches_opened and @matches.row(id) is none
    } else {
      (Int(id) <= @matches_opened or @matches.row(id) is none) and every name: Name {
        @has_ordered_runs(id, name) and @pieces_make_up_held(id, name)
      }
    }
  }
}

pub proof fn new_state_is_valid() { claim State {}.is_valid() }

// Until it's deleted, a match keeps its scorer and all that it has accepted.
spec fn State.keeps_matches_of(self, before: State) -> Bool {
  every id: MatchId {
    if before.matches.row(id) is some(was) and @deleted.row(id) is none {
      @matches.row(id) == was and every name: Name { @keeps_phone_of(before, id, name) }
    }
  }
}

spec fn State.keeps_phone_of(self, before: State, id: MatchId, name: Name) -> Bool {
  keeps_clock = if before.phones.row((id, name)) is some(was) and was.frame_count > 0 {
    @phones.row((id, name)) is some(phone)
      and phone.frame_count > 0
      and phone.clock_offset == was.clock_offset
  } else {
    true
  }

  keeps_clock and every at: Int {
    key = (id, name, at)
    (@is_held(id, name, at) or not before.is_held(id, name, at))
      and (@is_lost(id, name, at) or not before.is_lost(id, name, at))
      and (before.runs.row(key) is none or @runs.row(key) == before.runs.row(key))
      and (before.pieces.row(key) is none or @pieces.row(key) == before.pieces.row(key))
  }
}

pub const database = saved_state.Database<State>.new()

// Runs `apply` on a draft of the State, and waits until its edits are on disk. If it fails, they're
// discarded.
pub fn save<T: Copy + Owned>(
  apply: pure fn(edit State) -> T fails Rejection allowing marks.Rows,
) -> T {
  change((state, _) => apply(edit state))
}

fn change<T: Copy + Owned, E: Copy + Owned>(apply: saved_state.Edit<State, T, E>) -> T {
  outages.watch(() => database.change(rules.no_caller(), apply))
}

// Fails unless a full piece can be saved. It's noise, and a new row, so that it needs as much room
// as footage does.
pub fn save_trial_piece() {
  piece = StoredPiece { bytes: Random.bytes(pieces.max_piece_size) }
  save(saved => saved.trial_pieces.insert(saved.trial_pieces.size(), piece))
  save(saved => {
    for key in saved.trial_pieces.all().keys() { saved.trial_pieces.remove(key) }
  })
}

// ## Matches

// Returns the scorer's match of that name, and creates it if there's none.
pub fn State.open_match(edit self, scorer: Str, name: Name) -> MatchId {
  claim if succeeds {
    @matches.row(result) is some(opened) and opened.name == name and opened.scorer == scorer
  }

  if @matches.find(it => it.name, name) is some((id, found)) {
    if found.scorer != scorer { fail Rejection.denied }
    return id
  }

  if @matches.count_by(it => it.scorer, scorer) >= max_matches_per_scorer { fail Rejection.full }
  @matches_opened += 1
  id = MatchId(@matches_opened)
  @matches.insert(id, Match { name, scorer })
  id
}

pub fn State.match_named(self, name: Name) -> MatchId {
  (id, _) = @matches.find(it => it.name, name) else fail Rejection.unknown
  id
}

pub fn State.has_match(self, id: MatchId) -> Bool { @matches.has(id) }

// A connection outlives the deletion of its match, so each of its requests has to check.
fn State.check_match(self, id: MatchId) {
  if not @has_match(id) { fail Rejection.unknown }
}

// ## Phones and their indexes

pub fn State.phone(self, id: MatchId, name: Name) -> Phone {
  @phones.get((id, name)) else panic("the phone was admitted to the match")
}

pub spec fn State.has_phone(self, id: MatchId, name: Name) -> Bool {
  @phones.row((id, name)) is not none
}

pub fn State.phones_of(self, id: MatchId) -> List<(Name, Phone)> {
  claim every name: Name {
    @has_phone(id, name) == any (listed, _) in result { listed == name }
  }

  claim every (name, phone) in result { @phones.row((id, name)) == phone }

  @phones.all().under(id).to_list().map(((key, phone)) => (key.1, phone))
}

pub fn State.holds(self, id: MatchId, name: Name, bytes: Span) -> Bool {
  claim result == every at in bytes.start..bytes.end { @is_held(id, name, at) }

  @phones.read((id, name), phone => phone.held.covers(bytes)) == true
}

// Adds a phone to a match, or takes back one that was there before.
pub fn State.admit_phone(edit self, id: MatchId, name: Name, clock_offset: Millis) {
  if @phones.get((id, name)) is some(phone) {
    if phone.clock_offset == clock_offset { return }
    if phone.frame_count > 0 { fail Rejection.clock }
    @phones.put((id, name), Phone { ..phone, clock_offset })
  } else {
    if @phones.count_under(id) >= max_phones_per_match { fail Rejection.full }
    @phones.insert((id, name), Phone { clock_offset })
  }
}

pub fn State.set_allowance(edit self, id: MatchId, name: Name, allowance: Allowance?) {
  @check_match(id)
  @phones.put((id, name), Phone { ..@phone(id, name), allowance })
}

// For each phone that has an allowance, how much of it is unspent. That may be negative.
pub fn State.balances(self, id: MatchId) -> Map<Name, Int> {
  var balances = Map<Name, Int>()
  for row in @phones.all().under(id) {
    allowance = row.value().allowance else continue
    balances[row.key().1] = allowance - row.value().spent()
  }

  balances
}

// Each of the phone's runs is saved under its own start, and ends before the next.
spec fn State.has_ordered_runs(self, id: MatchId, name: Name) -> Bool {
  every start: Int {
    if @runs.row((id, name, start)) is some(run) {
      run.start == start and every later: Int {
        if later > start and @runs.row((id, name, later)) is not none { run.end() <= later }
      }
    }
  }
}

// Adds a run, which is timed by the phone's own clock, to the end of its index. `clock_offset` is
// the one that its connection signed in with. Returns the run's time on the scorer's clock.
pub fn State.add_run(edit self, id: MatchId, name: Name, clock_offset: Millis, sent: Run) -> Span {
  // The run is saved just as it was sent, but on the scorer's clock.
  claim if succeeds {
    (old self).phones.row((id, name)) is some(phone)
      and phone.clock_offset == clock_offset
      and result.start == sent.start + clock_offset
      and @runs.row((id, name, result.start)) is some(run)
      and run.start == result.start
      and run.offset == sent.offset
      and run.entries == sent.entries
      and @runs.differs_only_at(old @runs, (id, name, result.start))
  }

  claim if (old self).has_ordered_runs(id, name) { @has_ordered_runs(id, name) }

  @check_match(id)
  var phone = @phone(id, name)

  // The phone may have signed in again since, with another offset.
  if phone.clock_offset != clock_offset { fail Rejection.clock }

  start = Millis.of(sent.start + clock_offset) else fail Rejection.syntax
  run = Run { ..sent, start }
  if @runs.get((id, name, start)) == run { return run.time() }  // A repeat is harmless.

  if run.offset != phone.indexed_bytes { fail Rejection.order }
  if @index_end(id, name) is some(end) and start < end { fail Rejection.order }

  phone.frame_count += run.entries.size
  phone.indexed_bytes = run.bytes().end
  if phone.frame_count > max_frames_per_phone
      or phone.indexed_bytes > max_bytes_per_phone
      or @runs.count_under((id, name)) >= max_runs_per_phone {
    fail Rejection.full
  }

  @phones.put((id, name), phone)
  @runs.insert((id, name, start), run)
  run.time()
}

// Returns the time at which the phone's last run ends.
fn State.index_end(self, id: MatchId, name: Name) -> Int? {
  claim if @has_ordered_runs(id, name) {
    every start: Int {
      if @runs.row((id, name, start)) is some(run) { result is some(end) and run.end() <= end }
    }
  }

  var latest_first = @runs.all().under((id, name)).reversed()
  last = try latest_first.next()
  prove @runs.row((id, name, last.key().2)) == last.value()
  prove every start: Int {
    if @runs.row((id, name, start)) is not none { start <= last.key().2 }
  }

  last.value().time().end
}

// Returns the time of the runs that these indexed bytes are in. No shot of any other time has them.
pub fn State.time_of(self, id: MatchId, name: Name, bytes: Span) -> Span {
  var time: Span? = none
  for row in @runs.all().under((id, name)) {
    run = row.value()
    if run.offset >= bytes.end { break }
    if run.offset <= bytes.start { time = run.time() }
    if edit time is some(so_far) { so_far.end = run.time().end }
  }

  time else panic("the bytes have been indexed")
}

// Returns the phone's frames that a clip of `time` could need, less those with a withdrawn byte.
// Each of those leaves a hole, and nothing after a hole can be played until the next keyframe.
pub fn State.footage(self, id: MatchId, name: Name, time: Span) -> Footage {
  claim every shot: Shot {
    result.can_play(shot)
      == (@indexed_footage(id, name, time).can_play(shot)
        and every at in shot.bytes.start..shot.bytes.end { not @is_withdrawn(id, name, at) })
  }

  indexed = @indexed_footage(id, name, time)
  bytes = indexed.bytes() else return indexed
  if @phones.read((id, name), row => row.lost.overlaps(bytes)) == false { return indexed }

  phone = @phone(id, name)
  var usable = phone.held
  for gap in phone.lost.gaps(bytes) { usable.add(gap) }
  prove every at in bytes.start..bytes.end { usable.has(at) == not @is_withdrawn(id, name, at) }
  indexed.within(usable)
}

// Returns all of a phone's frames that a clip of `time` could need. Each run begins with a
// keyframe, so nothing before the run that `time` starts in is among them.
fn State.indexed_footage(self, id: MatchId, name: Name, time: Span) -> Footage {
  // Each frame is one that this phone indexed for this match.
  claim every frame in result.frames {
    any start: Int {
      @runs.row((id, name, start)) is some(run) and run.has_frame(frame)
    }
  }

  claim if @has_ordered_runs(id, name) {
    every start: Int {
      if @runs.row((id, name, start)) is some(run) and run.end() > time.start {
        run.is_in(result, time)
      }
    }
  }

  index.footage_of(@runs_near(id, name, time), time)
}

// Returns the last run that starts at or before `time`, and those that start during it.
fn State.runs_near(self, id: MatchId, name: Name, time: Span) -> List<Run> {
  claim every run in result {
    any start: Int { @runs.row((id, name, start)) == run }
  }

  claim if @has_ordered_runs(id, name) {
    every start: Int {
      if @runs.row((id, name, start)) is some(run) and start < time.end and time.start < run.end() {
        result.has(run)
      }
    }
  }

  var near = List<Run>()
  var earlier = @runs.all().under((id, name)).through((id, name, time.start)).reversed()
  later = @runs.all().under((id, name)).after((id, name, time.start))
  spec earlier_rows = earlier.rows_left()
  prove every start: Int {
    if @runs.row((id, name, start)) is not none {
      earlier_rows.get((id, name, start)) is not none
        or later.rows_left().get((id, name, start)) is not none
    }
  }

  if earlier.next() is some(row) {
    prove @runs.row((id, name, row.key().2)) == row.value()
    prove every start: Int {
      if earlier_rows.get((id, name, start)) is not none { start <= row.key().2 }
    }

    if row.key().2 > time.start { panic("the walk ends at the time's start") }
    near.push(row.value())
  }

  prove if @has_ordered_runs(id, name) {
    every start: Int {
      if earlier_rows.get((id, name, start)) is not none
          and @runs.row((id, name, start)) is some(run)
          and run.end() > time.start {
        near.has(run)
      }
    }
  }

  for row in later {
    invariant every run in near {
      any start: Int { @runs.row((id, name, start)) == run }
    }

    invariant if @has_ordered_runs(id, name) {
      every start: Int {
        if @runs.row((id, name, start)) is some(run)
            and run.end() > time.start
            and _rest.rows_left().get((id, name, start)) is none {
          near.has(run)
        }
      }
    }

    if row.key().2 >= time.end { break }
    prove @runs.row((id, name, row.key().2)) == row.value()
    near.push(row.value())
  }

  near
}

// ## Moments

pub fn State.moment(self, id: MatchId, name: Name) -> Span? { @moments.get((id, name)) }

// They're in order of time.
pub fn State.moments_of(self, id: MatchId) -> List<(Name, Span)> {
  claim every (name, moment) in result { @moment(id, name) == moment }
  claim every name: Name {
    if @moments.row((id, name)) is some(moment) { result.has((name, moment)) }
  }

  var found = @moments.all().under(id).map(row => (row.key().1, row.value()))

  // This keeps the proof's search short.
  prove every name: Name {
    if @moments.row((id, name)) is some(moment) { found.has((name, moment)) }
  }

  found.sort_by(((_, moment)) => (moment.start, moment.end))
  found
}

// A mark in older data has no number.
pub fn State.mark_id(self, id: MatchId, name: Name) -> MarkId {
  MarkId { name, number: @mark_numbers.get((id, name))?.number else 0 }
}

pub fn State.named_phone(self, id: MatchId, name: Name) -> Name? {
  @named_cameras.get((id, name))?.phone
}

// Planning looks at every moment for each piece, and this spares it a search of the table for each.
pub fn State.named_phones(self, id: MatchId) -> Map<Name, Name> {
  claim every name: Name { result.get(name) == @named_phone(id, name) }

  var phones = Map<Name, Name>()
  for row in @named_cameras.all().under(id) {
    invariant every name: Name {
      phones.get(name)
        == if _rest.rows_left().get((id, name)) is none { @named_phone(id, name) } else { none }
    }

    prove @named_cameras.row((id, row.key().1)) == row.value()
    phones[row.key().1] = row.value().phone
  }

  phones
}

pub fn State.mark(edit self, id: MatchId, name: Name, moment: Span, phone: Name? = none) {
  @check_match(id)
  if @moments.get((id, name)) is some(marked) {
    if marked != moment or @named_phone(id, name) != phone { fail Rejection.exists }
    return
  }

  if moment.size() > max_moment_millis { fail Rejection.long }
  others = @moments.all().under(id).values()
  marked_millis = others.sum(other => other.size()) + moment.size()
  if others.size >= max_moments_per_match or marked_millis > max_marked_millis {
    fail Rejection.full
  }

  if phone is some(named) {
    if not @phones.has((id, named)) { fail Rejection.unknown }
    @named_cameras.insert((id, name), NamedCamera { phone: named })
  }

  @moments.insert((id, name), moment)
  @marks_made += 1
  @mark_numbers.insert((id, name), MarkNumber { number: @marks_made })
}

pub fn State.unmark(edit self, id: MatchId, name: Name) -> Span {
  @check_match(id)
  moment = @moments.get((id, name)) else fail Rejection.unknown
  @moments.remove((id, name))
  @mark_numbers.remove((id, name))
  @stars.remove((id, name))
  @named_cameras.remove((id, name))
  moment
}

pub fn State.keeps_stand_in(self, id: MatchId, name: Name) -> Bool {
  @named_cameras.get((id, name))?.keeps_stand_in == true
}

// Clips can still be fetched when there's no room for other changes.
pub fn keep_stand_ins(id: MatchId, kept: [MarkId]) {
  change((state, tx) => {
    tx.allow_when_full()
    for mark in kept { state.keep_stand_in(id, mark) }
  })
}

pub fn State.keep_stand_in(edit self, id: MatchId, mark: MarkId) {
  // It may have just been unmarked, or even marked afresh.
  if @mark_id(id, mark.name) != mark { return }
  camera = @named_cameras.get((id, mark.name)) else return
  @named_cameras.put((id, mark.name), NamedCamera { ..camera, keeps_stand_in: true })
}

pub fn State.starred(self, id: MatchId) -> Set<Name> {
  Set.of(@stars.all().under(id).map(row => row.key().1))
}

pub fn State.set_star(edit self, id: MatchId, name: Name, is_starred: Bool) {
  @check_match(id)
  if not @moments.has((id, name)) { fail Rejection.unknown }
  if is_starred { @stars.put((id, name), Star {}) } else { @stars.remove((id, name)) }
}

// ## Uploaded footage

pub spec fn State.is_held(self, id: MatchId, name: Name, at: Int) -> Bool {
  @phones.row((id, name)) is some(phone) and phone.held.has(at)
}

// The phone's piece that was saved at `start` reaches offset `at`.
spec fn State.is_in_piece(self, id: MatchId, name: Name, start: Int, at: Int) -> Bool {
  @pieces.row((id, name, start)) is some(piece) and start <= at < start + piece.bytes.size
}

spec fn State.has_byte(self, id: MatchId, name: Name, at: Int, byte: u8) -> Bool {
  any start: Int {
    @is_in_piece(id, name, start, at)
      and @pieces.row((id, name, start)) is some(piece)
      and piece.bytes[at - start] == byte
  }
}

// Each byte that's held is in just one saved piece, and no other byte is in any.
spec fn State.pieces_make_up_held(self, id: MatchId, name: Name) -> Bool {
  every at: Int {
    @is_held(id, name, at) == any start: Int { @is_in_piece(id, name, start, at) }
  }
    and every start: Int {
      if @pieces.row((id, name, start)) is some(piece) {
        piece.bytes.size > 0 and every later: Int {
          if later > start and @pieces.row((id, name, later)) is not none {
            start + piece.bytes.size <= later
          }
        }
      }
    }
}

pub fn State.add_piece(edit self, id: MatchId, name: Name, piece: Piece) {
  claim if succeeds {
    every at: Int {
      @is_held(id, name, at) == ((old self).is_held(id, name, at) or piece.span.has(at))
    }
  }

  claim if succeeds {
    @phone(id, name).spent() == (old self).phone(id, name).spent() + piece.bytes.size
  }

  // Each new byte is saved as it arrived.
  claim if succeeds {
    every at in piece.span.start..piece.span.end {
      (old self).is_held(id, name, at)
        or @has_byte(id, name, at, piece.bytes[at - piece.span.start])
    }
  }

  claim if (old self).pieces_make_up_held(id, name) { @pieces_make_up_held(id, name) }

  @check_match(id)
  var phone = @phone(id, name)

  // Some of it may be here already, if the phone's old connection was still saving a piece when its
  // new one was asked for this.
  gaps = phone.held.gaps(piece.span)
  for done, gap in gaps {
    // Only the pieces change.
    invariant identical(self, State { ..old self, pieces: @pieces })
    invariant every i in 0..done {
      @pieces.row((id, name, gaps[i].start)) is some(saved)
        and saved.bytes
          == piece.bytes[gaps[i].start - piece.span.start..gaps[i].end - piece.span.start]
    }

    invariant every key: (MatchId, Name, Int) {
      identical(@pieces.row(key), (old @pieces).row(key))
        or ((old @pieces).row(key) is none
          and key.0 == id
          and key.1 == name
          and any i in 0..done { gaps[i].start == key.2 })
    }

    bytes = piece.bytes[gap.start - piece.span.start..gap.end - piece.span.start]
    @pieces.insert((id, name, gap.start), StoredPiece { bytes })
  }

  phone.counted_bytes = phone.spent() + piece.span.size()
  phone.held.add(piece.span)
  @phones.put((id, name), phone)
}

// A damaged piece isn't kept, but the phone has paid for it.
pub fn State.add_damaged_piece(edit self, id: MatchId, name: Name, bytes: Span) {
  claim if succeeds {
    @phone(id, name).spent() == (old self).phone(id, name).spent() + bytes.end - bytes.start
  }

  @check_match(id)
  var phone = @phone(id, name)
  phone.counted_bytes = phone.spent() + bytes.size()
  @phones.put((id, name), phone)
}

// Returns the start of some bytes that are held, as far as the end of the piece that they start in.
pub fn State.first_bytes(self, id: MatchId, name: Name, wanted: Span) -> List<u8> {
  claim if succeeds {
    1 <= result.size <= wanted.end - wanted.start
      and every i, byte in result { @has_byte(id, name, wanted.start + i, byte) }
  }

  @check_match(id)
  var earlier = @pieces.all().under((id, name)).through((id, name, wanted.start)).reversed()
  row = earlier.next() else panic("the bytes are held")
  prove @pieces.row((id, name, row.key().2)) == row.value()
  bytes = row.value().bytes[wanted.start - row.key().2..].first_items(wanted.size())
  if bytes.is_empty() { panic("the bytes are held") }
  bytes
}

// ## Lost footage

pub spec fn State.is_lost(self, id: MatchId, name: Name, at: Int) -> Bool {
  @phones.row((id, name)) is some(phone) and phone.lost.has(at)
}

// A lost byte can be held too, if the phone's old connection was still sending it.
spec fn State.is_withdrawn(self, id: MatchId, name: Name, at: Int) -> Bool {
  @is_lost(id, name, at) and not @is_held(id, name, at)
}

pub fn State.add_loss(edit self, id: MatchId, name: Name, bytes: Span) {
  claim if succeeds {
    every at: Int {
      @is_lost(id, name, at) == ((old self).is_lost(id, name, at) or bytes.has(at))
    }
  }

  @check_match(id)
  var phone = @phone(id, name)
  phone.lost.add(bytes)
  @phones.put((id, name), phone)
}

// ## Deleting

// Other changes wait for each batch, and removing a piece reads it from the disk.
const pieces_per_batch = 32
const runs_per_batch = 1_000

// Saves the deletion, even if there's no room for other changes. `sweep_batch` then frees the
// space.
pub fn delete_match(id: MatchId) {
  change((state, tx) => {
    tx.allow_when_full()
    state.delete(id)
  })
}

fn State.delete(edit self, id: MatchId) {
  @deleted.insert(id, @matches.get(id) else fail Rejection.unknown)
  @matches.remove(id)
}

pub fn State.has_deleted_matches(self) -> Bool { @deleted.size() > 0 }

pub fn State.sweep_batch(edit self) {
  [id] = @deleted.all().limit(1).keys() else return
  if not @pieces.remove_range(:under(id), pieces_per_batch).is_empty() { return }
  if not @runs.remove_range(:under(id), runs_per_batch).is_empty() { return }

  _ = @moments.remove_range(:under(id))
  _ = @mark_numbers.remove_range(:under(id))
  _ = @stars.remove_range(:under(id))
  _ = @named_cameras.remove_range(:under(id))
  _ = @phones.remove_range(:under(id))
  @deleted.remove(id)
}
