// Talks to a scorer who has signed in.
import server/listener
import ./courts
import ./names { MatchId, Name }
import ./protocol { ScorerRequest }
import ./rejection { Rejection }
import ./state

const max_line_size = 256

pub fn serve(edit connection: listener.Connection, match_name: Name, scorer: Str) {
  id = state.save(saved => saved.open_match(scorer, match_name))
  session = courts.begin_scorer_session(id)
  connection.send("OK\n")

  // A scorer may have nothing to mark for a long time. TCP keepalive drops a dead connection.
  connection.idle_timeout = forever
  loop {
    connection.mark_idle()
    line = connection.read_line(max_line_size)
    request = protocol.parse_scorer_request(line) else fail Rejection.syntax
    respond(edit connection, session.match_id, request) catch Rejection(reason) {
      connection.send("ERR {reason.name}\n")
    }
  }
}

fn respond(edit connection: listener.Connection, id: MatchId, request: ScorerRequest) {
  match request {
    :mark(name, moment) => {
      state.save(saved => saved.mark(id, name, moment))
      courts.replan_near(id, moment)
      connection.send("OK\n")
    }
    :unmark(name) => {
      moment = state.save(saved => saved.unmark(id, name))
      courts.replan_near(id, moment)
      connection.send("OK\n")
    }
    :list => connection.send(listing(id))
  }
}

fn listing(id: MatchId) -> Text {
  lines = courts.change(id, (court, saved) => {
    court.plan_new(saved)
    saved.moments_of(id).map(((name, moment)) => {
      "{name} {moment.start} {moment.end} {court.status(saved, name).name}\n"
    })
  })

  "OK {lines.size}\n{lines.join("")}"
}
