// Frees the space that deleted matches took.
import tasks
import ./state { database }

const sweep_interval = 10s

pub fn run() {
  while tasks.sleep(sweep_interval) is :woke {
    tasks.isolated(sweep) catch e { Log.line("can't free a deleted match yet: {e}") }
  }
}

fn sweep() {
  while database.state().has_deleted_matches() { state.save(saved => saved.sweep_batch()) }
}
