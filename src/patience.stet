// Reads from clients, with time limits that count only the time spent waiting for them. Every
// connection runs on one core, so any wait can be drawn out by another's plan.
import runtime
import server/listener { Connection }
import ./rejection { Rejection }

pub const max_silence = 30s
const max_time_on_request = 2m
const max_time_before_answer = 2m  // on the lines that a phone sends while it owes a piece

// A phone that repeats itself without a pause reaches no time limit, but mustn't hold a clip up. An
// honest one's whole index may come ahead of its answer, and that has no more lines than this.
const lines_per_stall = 50_000

// Waits are made in steps, so a machine that's frozen can cost a client only one.
const step = 1s

// Reads a clock that stands still whenever the core has over 20 ms of work to do.
fn now() -> MonotonicTime {
  Clock.monotonic() - Duration.from_ms(runtime.read(:held_ms) else panic("the runtime is native"))
}

// Calls `wait` with the timeout for one step, and adds the time that counts to `silence`.
fn wait_a_step<T: Owned>(
  edit silence: Duration,
  wait: fn(Duration) -> T fails listener.EndReason,
) -> T {
  timeout = min(max_silence - silence, step)
  began = now()
  outcome = wait(timeout)
  silence += min(now() - began, timeout)
  outcome
}

// ## One request, as it arrives

type Request { waited: Duration = 0s }

fn Request.read_line(edit self, edit connection: Connection, max_size: Int) -> List<u8> {
  while not connection.buffered().has('\n') and connection.buffered_size() <= max_size {
    @read_more(edit connection)
  }

  connection.read_line(max_size)
}

fn Request.read_exact(edit self, edit connection: Connection, size: Int) -> List<u8> {
  while connection.buffered_size() < size { @read_more(edit connection) }

  connection.read_exact(size)
}

// For a request that's just one line.
pub fn read_line(edit connection: Connection, max_size: Int) -> List<u8> {
  var request = Request {}
  request.read_line(edit connection, max_size)
}

fn Request.read_more(edit self, edit connection: Connection) {
  var silence = 0s
  while not wait_a_step(edit silence, timeout => fills_within(edit connection, timeout)) {
    if silence >= max_silence or @waited + silence >= max_time_on_request {
      fail listener.EndReason.idle
    }
  }

  @waited += silence
  if @waited >= max_time_on_request { fail listener.EndReason.idle }
}

fn fills_within(edit connection: Connection, timeout: Duration) -> Bool {
  idle_timeout = replace(edit connection.idle_timeout, timeout)
  read_timeout = replace(edit connection.read_timeout, timeout)
  size = connection.buffered_size()
  connection.fill_buffer() catch :idle {}
  connection.idle_timeout = idle_timeout
  connection.read_timeout = read_timeout
  connection.buffered_size() > size
}

// ## A phone's answer to SEND

// It may be queued behind the phone's index, so only the `silence` between lines counts against the
// shorter limit. That adds up from one line to the next.
pub type AnswerWait {
  silence: Duration = 0s,
  time_on_lines: Duration = 0s,
  line_count: Int = 0,
  latest: Request = Request {},
}

pub fn AnswerWait.new() -> AnswerWait { AnswerWait {} }

// Calls `wait` for one step, and returns whether a line has begun. Fails once the time is up.
pub fn AnswerWait.wait_for_line(
  edit self,
  wait: fn(Duration) -> listener.InputWaitResult fails listener.EndReason,
) -> Bool {
  if @silence + @time_on_lines >= max_time_before_answer { fail Rejection.slow }
  if wait_a_step(edit @silence, wait) is :input { return true }
  if @silence >= max_silence { fail Rejection.slow }
  false
}

pub fn AnswerWait.read_line(edit self, edit connection: Connection, max_size: Int) -> List<u8> {
  @latest = Request {}
  line = @latest.read_line(edit connection, max_size)
  @time_on_lines += @latest.waited
  @line_count += 1
  line
}

// Reads the bytes that follow the latest line, and share its time limit.
pub fn AnswerWait.read_bytes(edit self, edit connection: Connection, size: Int) -> List<u8> {
  @latest.read_exact(edit connection, size)
}

// For when the latest line wasn't the answer. Returns whether that makes a stall.
pub fn AnswerWait.has_just_stalled(self) -> Bool { @line_count % lines_per_stall == 0 }
