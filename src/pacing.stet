// Plans for new index. A long moment is too slow to plan again for each of thousands of lines, so
// once that takes much of the server's time, it rests, and one plan covers the lines since the
// last.
//
// A plan that's put off is made when the rest ends (`run`), before a piece is saved (`catch_up`),
// or along with any other plan for that match, as for a scorer's request or a phone's coming or
// going.
import tasks
import ./courts
import ./names { MatchId }
import ./rejection { Rejection }
import ./spans { Span }

// Each plan books this many times as long as it took. A rest lasts while over `max_booked` is left.
const booking_factor = 4
const max_booked = 1s
const max_rest = 1s

const put_off = tasks.Notify.new()

// All matches share one, or each would spend its rest waiting for the others' plans.
pub shared port Pace = Bookings { rest_left, book }
pub type Bookings { until: MonotonicTime = MonotonicTime.distant_past() }

pub fn new() -> Bookings { Bookings {} }

fn Bookings.rest_left(self, now: MonotonicTime) -> Duration { max(@until - now - max_booked, 0s) }

fn Bookings.book(edit self, began: MonotonicTime, ended: MonotonicTime) {
  @until = min(max(@until, began) + (ended - began) * booking_factor, ended + max_booked + max_rest)
}

// For when a phone's index of that time has been saved.
pub fn note_index(id: MatchId, time: Span) {
  if Pace.rest_left(Clock.monotonic()) > 0s {
    courts.change(id, (court, _) => court.replan_later(time))
    put_off.wake_all()
  } else {
    began = Clock.monotonic()
    courts.replan_near(id, time)
    Pace.book(began, Clock.monotonic())
  }
}

// Makes the plans that were put off in this match, if there are any.
pub fn catch_up(id: MatchId) {
  if courts.is_behind(id) { courts.update_plans(id) }
}

// Makes the plans that were put off, if nothing else has called for them by the end of the rest.
pub fn run() {
  while put_off.wait_until(() => not courts.that_are_behind().is_empty())
      and tasks.sleep(Pace.rest_left(Clock.monotonic())) is :woke {
    began = Clock.monotonic()
    for id in courts.that_are_behind() {
      tasks.isolated(() => catch_up(id) catch Rejection(_) {}) catch e {
        Log.line("can't plan for a new index: {e}")
        _ = tasks.sleep(max_rest)
      }
    }

    Pace.book(began, Clock.monotonic())
  }
}
