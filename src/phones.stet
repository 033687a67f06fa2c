// Talks to a phone that has signed in. It takes the phone's index, and asks it for one piece of
// footage at a time.
import server/listener
import ./courts { PhoneSession }
import ./index { Millis, Run }
import ./names { Name }
import ./pieces
import ./protocol
import ./rejection { Rejection }
import ./spans { Span }
import ./state

const max_line_size = 32 << 10

pub fn serve(
  edit connection: listener.Connection,
  match_name: Name,
  name: Name,
  clock_offset: Millis,
) {
  (id, indexed_bytes) = state.save(saved => {
    found = saved.match_named(match_name)
    saved.admit_phone(found, name, clock_offset)
    (found, saved.phone(found, name).indexed_bytes)
  })

  session = courts.begin_phone_session(id, name)
  connection.send("OK {indexed_bytes}\n")

  // Staying quiet costs a phone no data. TCP keepalive drops a dead one.
  connection.idle_timeout = forever
  var asked: Span? = none
  loop {
    revision = session.revision()
    if asked is none {
      asked = session.ask()
      if asked is some(span) { connection.send("SEND {span.start} {span.size()}\n") }
    }

    connection.mark_idle()
    if session.wait_for_input(edit connection, revision, forever) is not :input { continue }
    line = connection.read_line(max_line_size)
    match protocol.parse_phone_request(line) else fail Rejection.syntax {
      :index(run) => connection.send(add_run(session, run))
      :piece(span, digest) => {
        if asked != span { fail Rejection.unasked }
        is_saved = receive_piece(edit connection, session, span, digest)
        connection.send(if is_saved { "OK\n" } else { "ERR checksum\n" })
        asked = none
      }
    }
  }
}

fn add_run(session: PhoneSession, run: Run) -> Text {
  time = state.save(
    saved => saved.add_run(session.match_id, session.phone, run)
  ) catch Rejection(reason) {
    return "ERR {reason.name}\n"
  }

  courts.replan_near(session.match_id, time)
  "OK\n"
}

// Returns false if the bytes don't match the digest.
fn receive_piece(
  edit connection: listener.Connection,
  session: PhoneSession,
  span: Span,
  digest: [u8],
) -> Bool {
  piece = pieces.verify(span, connection.read_exact(span.size()), digest) else return false
  state.save(saved => saved.add_piece(session.match_id, session.phone, piece))
  true
}
