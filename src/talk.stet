// Signs a connection in, and hands it to the code for a scorer or a phone.
import error
import net
import tasks
import server/auth_throttle
import server/config
import server/listener
import ./names { Name }
import ./patience
import ./phones
import ./protocol
import ./rejection { Rejection }
import ./scorers

const max_greeting_size = 1_024

pub data Tokens { scorers: config.Tokens, phones: config.Tokens }

pub fn read_tokens() -> Tokens {
  tokens = Tokens {
    scorers: config.tokens_from_env("SCORERS"),
    phones: config.tokens_from_env("PHONES"),
  }

  if tokens.phones.overlaps(tokens.scorers) {
    fail config.exit_error(2, "a token is in both SCORERS and PHONES")
  }

  if tokens.phones.names().any(name => Name.of(name) is none) {
    fail config.exit_error(2, "a name in PHONES has to be 1 to 64 letters, digits, -, _ or .")
  }

  tokens
}

pub const options: listener.Options = listener.Options {
  // The quotas bound a plan, and one that was stopped would only be begun again by the next
  // request.
  limits: tasks.Limits { cpu: :per_slice(forever) },
  idle_timeout: patience.max_silence,
  read_timeout: patience.max_silence,
  shutdown_timeout: 4s,
  files_per_connection: 0,
  memory_per_connection: 1 << 20,
}

// A failure that gets this far ends the connection, after a last reply.
pub fn handle_connection(edit connection: listener.Connection, tokens: Tokens) {
  serve(edit connection, tokens) catch e {
    match e {
      Rejection(reason) => connection.send("ERR {reason.name}\n")
      error.Error(failure) => {
        Log.line("the store failed: {failure}")
        connection.send("ERR down\n")
      }
      listener.EndReason(reason) => fail reason
    }
  }
}

fn serve(edit connection: listener.Connection, tokens: Tokens) {
  connection.mark_idle()
  line = patience.read_line(edit connection, max_greeting_size)
  match protocol.parse_greeting(line) else fail Rejection.syntax {
    :scorer(token, match_name) => {
      name = owner_of(token, tokens.scorers, connection)
      scorers.serve(edit connection, match_name, name)
    }
    :phone(token, match_name, clock_offset) => {
      name = Name.of(owner_of(token, tokens.phones, connection))
        else panic("read_tokens checks the phones' names")
      phones.serve(edit connection, match_name, name, clock_offset)
    }
  }
}

fn owner_of(token: Str, tokens: config.Tokens, connection: listener.Connection) -> Text {
  match auth_throttle.verify_token_text(connection.socket, token, tokens) {
    :valid(name) => name
    :invalid => fail Rejection.token
    :try_later => fail Rejection.later
  }
}

pub fn send_goodbye(socket: net.Conn, reason: listener.EndReason) {
  match reason {
    :full => _ = Net.write(socket, "ERR later\n")
    :too_long => _ = Net.write(socket, "ERR syntax\n")
    :draining | :idle | :stopped(_) | :closed | :aborted => {}
  }
}
