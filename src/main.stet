// highlights --listen HOST:PORT [--data DIR]
//
// Asks courtside phones for just the footage that a scorer marked, and assembles the clips.
// SCORERS and PHONES hold the tokens, as `name:token,name:token`. README.md has the protocol.
import cli
import net
import system
import tasks
import server/listener
import server/saved_state
import server/saved_state_disk
import ./courts { Courts }
import ./outages { Outage }
import ./pacing { Pace }
import ./state { database }
import ./sweeper
import ./talk

data Options is cli.Cli {
  listen: net.Address,  // where scorers and phones connect
  data: cli.File?,      // the folder that holds matches and footage (data by default)
}

fn run_listener(address: net.Address, tokens: talk.Tokens) {
  has_listened = listener.serve(
    address.host,
    address.port,
    talk.options,
    port => Console.line("listening on {address.line_with_port(port)}"),
    connection => talk.handle_connection(edit connection, tokens),
    talk.send_goodbye,
    background: () => { _ = tasks.all(sweeper.run, outages.run, pacing.run) },
  )
  if not has_listened { tasks.quit(1) }
}

fn main() {
  system.private_file_modes()  // so that this machine's other users can't read what it saves
  options = cli.read<Options>("highlights")
  tokens = talk.read_tokens()
  data: Path = options.data?.path() else "data"
  with saved_state.Store = saved_state_disk.open_in(database, data),
      Courts = courts.new(),
      Outage = outages.new(),
      Pace = pacing.new() {
    database.upkeep().run(() => run_listener(options.listen, tokens))
  }
}
