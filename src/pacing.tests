// How long an index takes if each line is saved in a millisecond, and how many plans are made.
fn take_index(line_count: Int, plan_time: Duration) -> (Duration, Int) {
  start = Clock.monotonic()
  var bookings = new(), now = start, plans = 0
  for _ in 0..line_count {
    now += 1ms
    expect bookings.rest_left(now) <= 1s
    if bookings.rest_left(now) > 0s { continue }
    bookings.book(now, now + plan_time)
    now += plan_time
    plans += 1
  }

  (now - start, plans)
}

test "a match that's quick to plan is planned for every line" {
  expect take_index(7_080, 200us).1 == 7_080
}

test "slow plans add only a little to the time that a long index takes" {
  expect take_index(7_080, each(1ms, 25ms, 300ms)).0 < 11s
}

test "even the slowest plans are made only once for each second's lines" {
  expect take_index(7_080, each(2s, 1m)).1 <= 8
}
