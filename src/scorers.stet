// Talks to a scorer who has signed in.
import server/listener
import ./names { MatchId, Name }
import ./protocol { ScorerRequest }
import ./rejection { Rejection }
import ./state { database }

const max_line_size = 256

pub fn serve(edit connection: listener.Connection, match_name: Name, scorer: Str) {
  id = state.save(saved => saved.open_match(scorer, match_name))
  connection.send("OK\n")

  // A scorer may have nothing to mark for a long time. TCP keepalive drops a dead connection.
  connection.idle_timeout = forever
  loop {
    connection.mark_idle()
    line = connection.read_line(max_line_size)
    request = protocol.parse_scorer_request(line) else fail Rejection.syntax
    respond(edit connection, id, request) catch Rejection(reason) {
      connection.send("ERR {reason.name}\n")
    }
  }
}

fn respond(edit connection: listener.Connection, id: MatchId, request: ScorerRequest) {
  match request {
    :mark(name, moment) => {
      state.save(saved => saved.mark(id, name, moment))
      connection.send("OK\n")
    }
    :unmark(name) => {
      _ = state.save(saved => saved.unmark(id, name))
      connection.send("OK\n")
    }
    :list => {
      lines = database.state()
        .moments_of(id)
        .map(((name, moment)) => { "{name} {moment.start} {moment.end}\n" })
      connection.send("OK {lines.size}\n{lines.join("")}")
    }
  }
}
