// Talks to a phone that has signed in. It takes the phone's index, and asks it for one piece of
// footage at a time.
import error
import server/listener
import ./courts { PhoneSession }
import ./index { Millis, Run }
import ./names { Name }
import ./pacing
import ./patience
import ./pieces { Piece }
import ./protocol
import ./rejection { Rejection }
import ./spans { Span }
import ./state { Allowance }

const max_line_size = 32 << 10

// A phone that goes past these, or the limits in patience, is cut off so that others take over.
const max_time_on_index = 2m  // while it owes a piece
const max_damaged_in_a_row = 3

pub fn serve(
  edit connection: listener.Connection,
  match_name: Name,
  name: Name,
  clock_offset: Millis,
) {
  (id, indexed_bytes) = state.save(saved => {
    found = saved.match_named(match_name)
    saved.admit_phone(found, name, clock_offset)
    (found, saved.phone(found, name).indexed_bytes)
  })

  session = courts.begin_phone_session(id, name, clock_offset)
  connection.send("OK {indexed_bytes}\n")

  // Staying quiet costs a phone no data. TCP keepalive drops a dead one.
  connection.idle_timeout = forever
  var damaged_in_a_row = 0
  loop {
    asked = next_ask(edit connection, session)
    connection.send("SEND {asked.start} {asked.size()}\n")
    answer = take_answer(edit connection, session, asked) catch error.Error(failure) {
      session.excuse()
      fail failure
    }

    if answer is :damaged {
      damaged_in_a_row += 1
      if damaged_in_a_row == max_damaged_in_a_row { fail Rejection.checksum }
      connection.send("ERR checksum\n")
    } else {
      damaged_in_a_row = 0
      connection.send("OK\n")
    }
  }
}

// Takes the phone's index and allowance until there's something to ask it for.
fn next_ask(edit connection: listener.Connection, session: PhoneSession) -> Span {
  loop {
    revision = session.revision()
    if session.ask() is some(span) { return span }

    connection.mark_idle()
    if session.wait_for_input(edit connection, revision, forever) is not :input { continue }
    match parse(patience.read_line(edit connection, max_line_size)) {
      :index(run) => connection.send(add_run(session, run))
      :allow(allowance) => connection.send(allow(session, allowance))
      :piece(_, _) | :lost(_) => fail Rejection.unasked
    }
  }
}

type Answer = piece(Piece) | lost | damaged

fn take_answer(edit connection: listener.Connection, session: PhoneSession, asked: Span) -> Answer {
  answer = read_answer(edit connection, session, asked)
  match answer {
    :piece(piece) => {
      // Or it could finish a stand-in, though the named phone's index had come first.
      if courts.is_behind(session.match_id) { courts.update_plans(session.match_id) }
      state.save(saved => saved.add_piece(session.match_id, session.phone, piece))
      session.note_upload(asked)
    }
    :lost => {
      session.check_current()  // It may have been replaced while the line was arriving.
      state.save(saved => saved.add_loss(session.match_id, session.phone, asked))
      session.note_loss(asked)
    }
    :damaged => state.save(saved => saved.add_damaged_piece(session.match_id, session.phone, asked))
  }

  answer
}

// Takes the phone's index and allowance until it answers for the piece that it was asked for.
fn read_answer(edit connection: listener.Connection, session: PhoneSession, asked: Span) -> Answer {
  // The piece may be queued behind the index, so only silence counts against the shorter limit.
  var silence = 0s, time_on_lines = 0s, line_count = 0
  loop {
    revision = session.revision()
    session.check_current()
    if silence + time_on_lines >= max_time_on_index { fail Rejection.slow }

    connection.mark_idle()
    outcome = patience.wait_a_step(
      edit silence,
      timeout => session.wait_for_input(edit connection, revision, timeout),
    )
    if outcome is not :input {
      if silence >= patience.max_silence { fail Rejection.slow }
      continue
    }

    var request = patience.Request()
    line = request.read_line(edit connection, max_line_size)
    time_on_lines += request.waited
    match parse(line) {
      :index(run) => connection.send(add_run(session, run))
      :allow(allowance) => connection.send(allow(session, allowance))
      :piece(span, digest) => {
        if span != asked { fail Rejection.unasked }
        bytes = request.read_exact(edit connection, asked.size())
        return :piece(pieces.verify(asked, bytes, digest) else return :damaged)
      }
      :lost(span) => {
        if span != asked { fail Rejection.unasked }
        return :lost
      }
    }

    // A phone that repeats itself without a pause reaches no time limit, but mustn't hold a clip
    // up.
    line_count += 1
    if line_count % state.max_runs_per_phone == 0 { session.note_stall() }
  }
}

fn parse(line: [u8]) -> protocol.PhoneRequest {
  protocol.parse_phone_request(line) else fail Rejection.syntax
}

fn add_run(session: PhoneSession, run: Run) -> Text {
  session.check_current()  // It may have been replaced while the line was arriving.
  time = state.save(
    saved => saved.add_run(session.match_id, session.phone, session.clock_offset, run)
  ) catch Rejection(reason) {
    return "ERR {reason.name}\n"
  }

  pacing.note_index(session.match_id, time)
  "OK\n"
}

fn allow(session: PhoneSession, allowance: Allowance?) -> Text {
  session.check_current()  // It may have been replaced while the line was arriving.
  spent = state.save(saved => {
    saved.set_allowance(session.match_id, session.phone, allowance)
    saved.phone(session.match_id, session.phone).spent()
  })

  courts.update_plans(session.match_id)
  "OK {spent}\n"
}
