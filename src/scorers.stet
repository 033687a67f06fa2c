// Talks to a scorer who has signed in.
import server/listener
import server/store
import ./courts
import ./names { MatchId, Name }
import ./patience
import ./planner { Part }
import ./protocol { ScorerRequest }
import ./rejection { Rejection }
import ./spans { Span }
import ./state { database }

const max_line_size = 256

pub fn serve(edit connection: listener.Connection, match_name: Name, scorer: Str) {
  id = state.save(saved => saved.open_match(scorer, match_name))
  session = courts.begin_scorer_session(id)
  connection.send("OK\n")

  // A scorer may have nothing to mark for a long time. TCP keepalive drops a dead connection.
  connection.idle_timeout = forever
  loop {
    connection.mark_idle()
    _ = connection.peek(1)
    line = patience.read_line(edit connection, max_line_size)
    request = protocol.parse_scorer_request(line) else fail Rejection.syntax
    respond(edit connection, session.match_id, request) catch Rejection(reason) {
      connection.send("ERR {reason.name}\n")
    }
  }
}

fn respond(edit connection: listener.Connection, id: MatchId, request: ScorerRequest) {
  match request {
    :mark(name, moment, phone) => {
      state.save(saved => saved.mark(id, name, moment, phone))
      courts.replan_near(id, moment)
      connection.send("OK\n")
    }
    :unmark(name) => {
      moment = state.save(saved => saved.unmark(id, name))
      courts.replan_near(id, moment)
      connection.send("OK\n")
    }
    :set_star(name, is_starred) => {
      state.save(saved => saved.set_star(id, name, is_starred))
      courts.update_plans(id)
      connection.send("OK\n")
    }
    :list => connection.send(listing(id))
    :clip(name) => send_clip(edit connection, id, name)
    :usage => connection.send(usage(id))
    :delete => {
      state.delete_match(id)
      courts.forget(id)
      connection.send("OK\n")
    }
  }
}

fn listing(id: MatchId) -> Text {
  lines = courts.report(
    id,
    _ => true,
    (court, saved) => {
      starred = saved.starred(id)
      named_phones = saved.named_phones(id)
      saved.moments_of(id).map(((name, moment)) => {
        star = if starred.has(name) { " starred" } else { "" }
        from = if named_phones.get(name) is some(phone) { " from:{phone}" } else { "" }
        "{name} {moment.start} {moment.end} {court.status(saved, name).name}{star}{from}\n"
      })
    },
  )

  reply_with(lines)
}

fn usage(id: MatchId) -> Text {
  lines = courts.change(id, (court, saved) => {
    court.update_plans(saved)
    saved.phones_of(id).map(((name, phone)) => {
      presence = if court.is_here(name) { "here" } else { "away" }
      allowance = if phone.allowance is some(bytes) { "{bytes}" } else { "none" }
      "{name} {presence} {phone.spent()} {court.owed_by(saved, name)} {allowance}\n"
    })
  })

  reply_with(lines)
}

fn reply_with(lines: [Text]) -> Text { "OK {lines.size}\n{lines.join("")}" }

fn send_clip(edit connection: listener.Connection, id: MatchId, name: Name) {
  delivery = courts.report(id, it => it == name, (court, saved) => court.delivery(saved, name))
  match delivery {
    :not_ready(status) => connection.send("ERR {status.name}\n")
    :ready(parts) => {
      connection.send("OK {parts.size}\n")
      for part in parts { send_part(edit connection, id, part) }
    }
  }
}

fn send_part(edit connection: listener.Connection, id: MatchId, part: Part) {
  time = part.shot.time
  bytes = part.shot.bytes
  connection.send("PART {part.phone} {time.start} {time.end} {bytes.size()}\n")

  var start = bytes.start
  while start < bytes.end {
    rest = Span { start, end: bytes.end }
    chunk = store.read_state(
      database.state(),
      saved => saved.first_bytes(id, part.phone, rest),
    ) catch e {
      // An error line here would be taken for footage, so the connection is reset instead.
      Log.line("can't read the rest of a clip: {e}")
      fail listener.EndReason.aborted
    }

    connection.send(chunk)
    start += chunk.size
  }
}
