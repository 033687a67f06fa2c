// An outage lasts from when a change can't be saved until a full piece can be. No phone is asked
// for a piece meanwhile, since it would pay for nothing.
import error
import tasks
import ./courts
import ./state

const trial_interval = 5s

pub shared port Outage = Flag { is_on, set }
pub type Flag { value: Bool = false }

pub fn new() -> Flag { Flag {} }

fn Flag.is_on(self) -> Bool { @value }

fn Flag.set(edit self, value: Bool) { @value = value }

// Runs `save`, and begins an outage if the store fails.
pub fn watch<T: Owned, E: Copy>(save: fn() -> T fails E | error.Error) -> T {
  save() catch error.Error(failure) {
    Outage.set(true)
    fail failure
  }
}

// Ends each outage once the disk has recovered.
pub fn run() {
  while tasks.sleep(trial_interval) is :woke {
    if not Outage.is_on() { continue }
    tasks.isolated(try_disk) catch e { Log.line("uploads are still paused: {e}") }
  }
}

fn try_disk() {
  state.save_trial_piece()
  Outage.set(false)
  courts.wake_phones()
}
