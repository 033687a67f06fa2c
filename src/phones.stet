// Talks to a phone that has signed in.
import server/listener
import ./courts
import ./index { Millis, Run }
import ./names { MatchId, Name }
import ./protocol
import ./rejection { Rejection }
import ./state

const max_line_size = 32 << 10

pub fn serve(
  edit connection: listener.Connection,
  match_name: Name,
  name: Name,
  clock_offset: Millis,
) {
  (id, indexed_bytes) = state.save(saved => {
    found = saved.match_named(match_name)
    saved.admit_phone(found, name, clock_offset)
    (found, saved.phone(found, name).indexed_bytes)
  })

  session = courts.begin_phone_session(id, name)
  connection.send("OK {indexed_bytes}\n")

  // Staying quiet costs a phone no data. TCP keepalive drops a dead one.
  connection.idle_timeout = forever
  loop {
    connection.mark_idle()
    line = connection.read_line(max_line_size)
    match protocol.parse_phone_request(line) else fail Rejection.syntax {
      :index(run) => connection.send(add_run(session.match_id, session.phone, run))
    }
  }
}

fn add_run(id: MatchId, name: Name, run: Run) -> Text {
  time = state.save(saved => saved.add_run(id, name, run)) catch Rejection(reason) {
    return "ERR {reason.name}\n"
  }

  courts.change(id, (court, saved) => court.replan_near(saved, time))
  "OK\n"
}
