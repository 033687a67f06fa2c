// Talks to a phone that has signed in. It takes the phone's index, and asks it for one piece of
// footage at a time.
import error
import server/listener
import ./courts { PhoneSession }
import ./index { Millis, Run }
import ./names { Name }
import ./pacing
import ./patience
import ./pieces { Piece }
import ./protocol { AnswerLine }
import ./rejection { Rejection }
import ./spans { Span }
import ./state { Allowance }

const max_line_size = 32 << 10

// A phone that goes past this, or the limits in patience, is cut off so that others take over.
const max_damaged_in_a_row = 3

pub fn serve(
  edit connection: listener.Connection,
  match_name: Name,
  name: Name,
  clock_offset: Millis,
) {
  (id, indexed_bytes) = state.save(saved => {
    found = saved.match_named(match_name)
    saved.admit_phone(found, name, clock_offset)
    (found, saved.phone(found, name).indexed_bytes)
  })

  session = courts.begin_phone_session(id, name, clock_offset)
  connection.send("OK {indexed_bytes}\n")

  // Staying quiet costs a phone no data. TCP keepalive drops a dead one.
  connection.idle_timeout = forever
  var damaged_in_a_row = 0
  loop {
    asked = next_ask(edit connection, session)
    connection.send("SEND {asked.start} {asked.size()}\n")
    answer = take_answer(edit connection, session, asked) catch error.Error(failure) {
      session.excuse()
      fail failure
    }

    if answer is :damaged {
      damaged_in_a_row += 1
      if damaged_in_a_row == max_damaged_in_a_row { fail Rejection.checksum }
      connection.send("ERR checksum\n")
    } else {
      damaged_in_a_row = 0
      connection.send("OK\n")
    }
  }
}

// Serves the phone's other lines until there's something to ask it for.
fn next_ask(edit connection: listener.Connection, session: PhoneSession) -> Span {
  loop {
    revision = session.revision()
    if session.ask() is some(span) { return span }
    if session.wait_for_input(edit connection, revision, forever) is not :input { continue }

    line = patience.read_line(edit connection, max_line_size)
    if serve_line(edit connection, session, line) is not none { fail Rejection.unasked }
  }
}

type Answer = piece(Piece) | lost | damaged

fn take_answer(edit connection: listener.Connection, session: PhoneSession, asked: Span) -> Answer {
  answer = read_answer(edit connection, session, asked)
  match answer {
    :piece(piece) => {
      // A named phone's index may have won a clip that this piece would finish. Once that clip was
      // ready it couldn't be planned again, and this phone would stand in for no reason.
      pacing.catch_up(session.match_id)
      state.save(saved => saved.add_piece(session.match_id, session.phone, piece))
      session.note_upload(asked)
    }
    :lost => {
      session.check_current()  // It may have been replaced while the line was arriving.
      state.save(saved => saved.add_loss(session.match_id, session.phone, asked))
      session.note_loss(asked)
    }
    :damaged => state.save(saved => saved.add_damaged_piece(session.match_id, session.phone, asked))
  }

  answer
}

// Serves the phone's other lines until it answers for the piece that it was asked for.
fn read_answer(edit connection: listener.Connection, session: PhoneSession, asked: Span) -> Answer {
  var wait = patience.AnswerWait()
  loop {
    revision = session.revision()
    session.check_current()
    has_begun = wait.wait_for_line(step => session.wait_for_input(edit connection, revision, step))
    if not has_begun { continue }

    line = wait.read_line(edit connection, max_line_size)
    match serve_line(edit connection, session, line) {
      some(:piece(span, digest)) if span == asked => {
        bytes = wait.read_bytes(edit connection, asked.size())
        return :piece(pieces.verify(asked, bytes, digest) else return :damaged)
      }
      some(:lost(span)) if span == asked => return :lost
      some(_) => fail Rejection.unasked
      none => if wait.has_just_stalled() { session.note_stall() }
    }
  }
}

// Replies to an INDEX or an ALLOW, which may come at any time. An answer is returned instead.
fn serve_line(
  edit connection: listener.Connection,
  session: PhoneSession,
  line: [u8],
) -> AnswerLine? {
  match protocol.parse_phone_request(line) else fail Rejection.syntax {
    :index(run) => connection.send(add_run(session, run))
    :allow(allowance) => connection.send(allow(session, allowance))
    :answer(answer) => return answer
  }

  none
}

fn add_run(session: PhoneSession, run: Run) -> Text {
  session.check_current()  // It may have been replaced while the line was arriving.
  time = state.save(
    saved => saved.add_run(session.match_id, session.phone, session.clock_offset, run)
  ) catch Rejection(reason) {
    return "ERR {reason.name}\n"
  }

  pacing.note_index(session.match_id, time)
  "OK\n"
}

fn allow(session: PhoneSession, allowance: Allowance?) -> Text {
  session.check_current()  // It may have been replaced while the line was arriving.
  spent = state.save(saved => {
    saved.set_allowance(session.match_id, session.phone, allowance)
    saved.phone(session.match_id, session.phone).spent()
  })

  courts.update_plans(session.match_id)
  "OK {spent}\n"
}
