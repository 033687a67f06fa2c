// Works out where a clip should change camera, when no camera has the whole moment. This only
// proposes times, and the planner cuts the parts.
import ./planner { Camera }
import ./spans { Span }

// A way to show the moment up to some time. The least is the best. `unnamed_millis` is how much of
// the whole moment it hasn't shown from a named camera.
data Route { part_count: Int, unnamed_millis: Int, new_bytes: Int, last_part_start: Int }

Route is Ordered

// How many of a camera's frames have been read, and the best route that ends with the last of them.
data Lane { frames_read: Size, route: Route? = none }

// A camera may have much more than this moment needs, so this skips to the keyframe before `start`.
fn Lane.new(camera: Camera, start: Int) -> Lane {
  claim result.frames_read <= camera.footage.frames.size and result.route is none

  frames = camera.footage.frames
  earlier = frames[..frames.partition_point(frame => frame.time.start <= start)]
  Lane { frames_read: earlier.find_last_where(frame => frame.is_keyframe) else 0 }
}

// For each time at which a part could end, returns when that part should start, so that the clip up
// to there has the fewest parts, then the most time from a named camera, and then the fewest new
// bytes. It stops at a hole.
pub fn part_starts(moment: Span, cameras: [Camera]) -> Map<Int, Int> {
  var starts = Map<Int, Int>(), lanes = cameras.map(camera => Lane(camera, moment.start))
  var time = moment.start
  var best = Route {
    part_count: 0,
    unnamed_millis: moment.size(),
    new_bytes: 0,
    last_part_start: time,
  }

  while time < moment.end {
    invariant lanes.size == cameras.size and every at, lane in lanes {
      lane.frames_read <= cameras[at].footage.frames.size
        and (lane.route is none or lane.frames_read > 0)
    }

    changing = Route { ..best, part_count: total(best.part_count, 1), last_part_start: time }
    var next_time = moment.end
    for at, edit lane in lanes {
      lane.read_through(cameras[at], moment, time, changing)
      next = cameras[at].footage.frames.get(lane.frames_read) else continue
      next_time = min(next_time, next.time.start)
    }

    time = next_time
    best = best_route(lanes, cameras, time) else break
    starts[time] = best.last_part_start
  }

  starts
}

// Reads the frames that start by `time`. A keyframe can begin a part, by the route `changing`.
fn Lane.read_through(edit self, camera: Camera, moment: Span, time: Int, changing: Route) {
  frames = camera.footage.frames
  while frames.get(@frames_read) is some(frame) and frame.time.start <= time {
    if @frames_read > 0 and not frames[@frames_read - 1].leads_into(frame) { @route = none }
    if frame.is_keyframe { @route = min(@route else changing, changing) }
    if edit @route is some(route) {
      route.new_bytes = total(route.new_bytes, camera.paid_for.gap_size(frame.bytes))
      if camera.is_named and frame.time.overlap_with(moment) is some(shown) {
        route.unnamed_millis = total(route.unnamed_millis, -shown.size())
      }
    }

    @frames_read += 1
  }
}

// The quotas keep this far from overflow. It's the one thing here that planner.plan lets panic.
pub fn total(a: Int, b: Int) -> Int { a + b }

fn best_route(lanes: [Lane], cameras: [Camera], end: Int) -> Route? {
  var best: Route? = none
  for at, lane in lanes {
    route = lane.route else continue
    last = cameras[at].footage.frames[lane.frames_read - 1]
    if last.time.end >= end { best = min(best else route, route) }
  }

  best
}
