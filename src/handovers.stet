// Works out where a clip should change camera, when no camera has the whole moment. This only
// proposes times, and the planner cuts the parts.
import ./footage { Frame }
import ./planner { Camera }
import ./spans { Span }

// A way to show the moment up to some time. The least is the best. `unnamed_millis` is how much of
// the whole moment it hasn't shown from a named camera.
data Route { part_count: Int, unnamed_millis: Int, new_bytes: Int, last_part_start: Int }

Route is Ordered

// How many of a camera's groups of frames have begun, the best route into the last of them, and
// that route as far as the time that has been reached.
data Lane { groups_begun: Size, entry: Route? = none, route: Route? = none }

// A camera may have much more than this moment needs, so this skips to the group that has `start`.
fn Lane.new(camera: Camera, start: Int) -> Lane {
  claim result.groups_begun <= camera.footage.groups.size and result.entry is none

  filmed = camera.footage
  begun = filmed.groups.partition_point(group => filmed.frames[group.start].time.start <= start)
  Lane { groups_begun: max(begun - 1, 0) }
}

// For each time at which a part could end, returns when that part should start, so that the clip up
// to there has the fewest parts, then the most time from a named camera, and then the fewest new
// bytes. It stops at a hole.
pub fn part_starts(moment: Span, cameras: [Camera]) -> Map<Int, Int> {
  var starts = Map<Int, Int>(), lanes = cameras.map(camera => Lane(camera, moment.start))
  var time = moment.start
  var best = Route {
    part_count: 0,
    unnamed_millis: moment.size(),
    new_bytes: 0,
    last_part_start: time,
  }

  while time < moment.end {
    invariant lanes.size == cameras.size and every at, lane in lanes {
      lane.groups_begun <= cameras[at].footage.groups.size
        and (lane.entry is none or lane.groups_begun > 0)
    }

    changing = Route { ..best, part_count: total(best.part_count, 1), last_part_start: time }
    var next_time = moment.end
    for at, edit lane in lanes {
      lane.begin_group(cameras[at], time, changing)
      next = lane.next_frame(cameras[at]) else continue
      next_time = min(next_time, next.time.start)
    }

    time = next_time
    for at, edit lane in lanes { lane.route = lane.route_to(cameras[at], moment, time) }
    best = best_route(lanes) else break
    starts[time] = best.last_part_start
  }

  starts
}

// The first frame of the next group.
fn Lane.next_frame(self, camera: Camera) -> Frame? {
  camera.footage.frames[(try camera.footage.groups.get(@groups_begun)).start]
}

// Begins the next group if it starts by `time`. A keyframe can begin a part, by the route
// `changing`.
fn Lane.begin_group(edit self, camera: Camera, time: Int, changing: Route) {
  frame = @next_frame(camera) else return
  if frame.time.start > time { return }

  at = camera.footage.groups[@groups_begun].start
  staying = if at > 0 and camera.footage.frames[at - 1].leads_into(frame) { @route } else { none }
  @entry = if frame.is_keyframe { min(staying else changing, changing) } else { none }
  @groups_begun += 1
}

// The best route that shows the instant before `end` from the group that was last begun.
fn Lane.route_to(self, camera: Camera, moment: Span, end: Int) -> Route? {
  var route = try @entry
  group = camera.footage.groups[@groups_begun - 1]
  frames = camera.footage.frames[group.start..group.end]
  var last = try frames.last()
  if last.time.end < end { return none }
  if last.time.start >= end {
    last = frames[frames.partition_point(frame => frame.time.end < end)]
  }

  bytes = Span { start: frames[0].bytes.start, end: last.bytes.end }
  route.new_bytes = total(route.new_bytes, camera.paid_for.gap_size(bytes))

  time = Span { start: frames[0].time.start, end: last.time.end }
  if camera.is_named and time.overlap_with(moment) is some(shown) {
    route.unnamed_millis = total(route.unnamed_millis, -shown.size())
  }

  route
}

// The quotas keep this far from overflow. It's the one thing here that planner.plan lets panic.
pub fn total(a: Int, b: Int) -> Int { a + b }

fn best_route(lanes: [Lane]) -> Route? {
  var best: Route? = none
  for lane in lanes {
    route = lane.route else continue
    best = min(best else route, route)
  }

  best
}
