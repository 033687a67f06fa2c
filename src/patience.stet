// Reads from clients, with time limits that count only the time spent waiting for them. Every
// connection runs on one core, so any wait can be drawn out by another's plan.
import runtime
import server/listener { Connection }

pub const max_silence = 30s
const max_time_on_request = 2m

// Waits are made in steps, so a machine that's frozen can cost a client only one.
const step = 1s

// Reads a clock that stands still whenever the core has over 20 ms of work to do.
fn now() -> MonotonicTime {
  Clock.monotonic() - Duration.from_ms(runtime.read(:held_ms) else panic("the runtime is native"))
}

// Calls `wait` with the timeout for one step, and adds the time that counts to `silence`.
pub fn wait_a_step<T: Owned>(
  edit silence: Duration,
  wait: fn(Duration) -> T fails listener.EndReason,
) -> T {
  timeout = min(max_silence - silence, step)
  began = now()
  outcome = wait(timeout)
  silence += min(now() - began, timeout)
  outcome
}

// One request as it arrives.
pub type Request { pub readonly waited: Duration = 0s }

pub fn Request.new() -> Request { Request {} }

pub fn Request.read_line(edit self, edit connection: Connection, max_size: Int) -> List<u8> {
  while not connection.buffered().has('\n') and connection.buffered_size() <= max_size {
    @read_more(edit connection)
  }

  connection.read_line(max_size)
}

pub fn Request.read_exact(edit self, edit connection: Connection, size: Int) -> List<u8> {
  while connection.buffered_size() < size { @read_more(edit connection) }

  connection.read_exact(size)
}

// For a request that's just one line.
pub fn read_line(edit connection: Connection, max_size: Int) -> List<u8> {
  var request = Request()
  request.read_line(edit connection, max_size)
}

fn Request.read_more(edit self, edit connection: Connection) {
  var silence = 0s
  while not wait_a_step(edit silence, timeout => fills_within(edit connection, timeout)) {
    if silence >= max_silence or @waited + silence >= max_time_on_request {
      fail listener.EndReason.idle
    }
  }

  @waited += silence
  if @waited >= max_time_on_request { fail listener.EndReason.idle }
}

fn fills_within(edit connection: Connection, timeout: Duration) -> Bool {
  idle_timeout = replace(edit connection.idle_timeout, timeout)
  read_timeout = replace(edit connection.read_timeout, timeout)
  size = connection.buffered_size()
  connection.fill_buffer() catch :idle {}
  connection.idle_timeout = idle_timeout
  connection.read_timeout = read_timeout
  connection.buffered_size() > size
}
