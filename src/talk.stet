// Signs a connection in.
import error
import net
import server/auth_throttle
import server/config
import server/listener
import ./protocol
import ./rejection { Rejection }
import ./state

const max_greeting_size = 1_024

pub data Tokens { scorers: config.Tokens }

pub const options: listener.Options = listener.Options {
  idle_timeout: 30s,
  shutdown_timeout: 4s,
  files_per_connection: 0,
}

// A failure that gets this far ends the connection, after a last reply.
pub fn handle_connection(edit connection: listener.Connection, tokens: Tokens) {
  serve(edit connection, tokens) catch e {
    match e {
      Rejection(reason) => connection.send("ERR {reason.name}\n")
      error.Error(failure) => {
        Log.line("the store failed: {failure}")
        connection.send("ERR down\n")
      }
      listener.EndReason(reason) => fail reason
    }
  }
}

fn serve(edit connection: listener.Connection, tokens: Tokens) {
  connection.mark_idle()
  line = connection.read_line(max_greeting_size)
  match protocol.parse_greeting(line) else fail Rejection.syntax {
    :scorer(token, match_name) => {
      name = owner_of(token, tokens.scorers, connection)
      _ = state.save(saved => saved.open_match(name, match_name))
      connection.send("OK\n")
    }
  }
}

fn owner_of(token: Str, tokens: config.Tokens, connection: listener.Connection) -> Text {
  match auth_throttle.verify_token_text(connection.socket, token, tokens) {
    :valid(name) => name
    :invalid => fail Rejection.token
    :try_later => fail Rejection.later
  }
}

pub fn send_goodbye(socket: net.Conn, reason: listener.EndReason) {
  match reason {
    :full => _ = Net.write(socket, "ERR later\n")
    :too_long => _ = Net.write(socket, "ERR syntax\n")
    :draining | :idle | :stopped(_) | :closed | :aborted => {}
  }
}
