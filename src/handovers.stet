// Works out where a clip should change camera, when no camera has the whole moment. This only
// proposes parts, and the planner cuts them.
import ./planner { Camera }
import ./spans { Span }

// What a clip should have least of. These are compared in order, so each only settles a tie in
// those above it.
data Cost {
  part_count: Int,
  unnamed_millis: Int,  // how much of the whole moment isn't shown from a named camera
  new_bytes: Int,
}

Cost is Ordered

// A way to show the moment up to some time. `end` is when its last frame ends, which may be later.
data Route { cost: Cost, last_part_start: Int, last_camera: Int = 0, end: Int }

// If they cost the same, the earlier handover wins, and then the first camera.
fn Route.is_better_than(self, other: Route) -> Bool {
  (@cost, @last_part_start, @last_camera) < (other.cost, other.last_part_start, other.last_camera)
}

// How many of a camera's groups of frames have begun, the best route into the last of them, and
// that route as far as the time that has been reached.
data Lane { groups_begun: Size, entry: Route? = none, route: Route? = none }

// A camera may have much more than this moment needs, so this skips to the group that has `start`.
fn Lane.new(camera: Camera, start: Int) -> Lane {
  claim result.groups_begun <= camera.footage.groups.size and result.entry is none

  filmed = camera.footage
  begun = filmed.groups.partition_point(group => filmed.frames[group.start].time.start <= start)
  Lane { groups_begun: max(begun - 1, 0) }
}

// A time at which a part could end, and whether a named camera's part is to follow it.
pub data Handover { time: Int, is_to_named: Bool = false }

// When a part should start, and the position of its camera.
pub data Proposal { start: Int, camera: Int? = none }

// Proposes the part ahead of each handover, so that the clip up to there has the least `Cost`. It
// goes through the times at which any camera begins a group of frames, and stops at a hole.
pub fn propose(moment: Span, cameras: [Camera]) -> Map<Handover, Proposal> {
  var proposals = Map<Handover, Proposal>()
  var lanes = cameras.map(camera => Lane(camera, moment.start))
  var time = moment.start
  cost = Cost { part_count: 0, unnamed_millis: moment.size(), new_bytes: 0 }
  var best = Route { cost, last_part_start: time, end: time }
  while time < moment.end {
    invariant lanes.size == cameras.size and every at, lane in lanes {
      lane.groups_begun <= cameras[at].footage.groups.size
        and (lane.entry is none or lane.groups_begun > 0)
    }

    var next_time = moment.end
    for at, camera in cameras {
      if lanes[at].next_group(camera) is some(group) and group.start <= time {
        is_to_named = camera.is_named and time > moment.start
        ahead = if is_to_named { lead_into_named(edit proposals, lanes, group) } else { best }
        lanes[at].begin_group(camera, ahead.map(route => route.changing_to(at, time)))
      }

      if lanes[at].next_group(camera) is some(group) { next_time = min(next_time, group.start) }
    }

    time = next_time
    for at, edit lane in lanes { lane.route = lane.route_to(cameras[at], moment, time) }
    best = best_route(lanes, _ => true) else break
    proposals[Handover { time }] = best.proposal()
  }

  proposals
}

// Proposes the part ahead of a named camera's group, and returns its route. That has to end within
// the group, since a frame that outlasted it would move the named part's start to its next
// keyframe.
fn lead_into_named(edit proposals: Map<Handover, Proposal>, lanes: [Lane], group: Span) -> Route? {
  ahead = try best_route(lanes, route => route.end < group.end)
  proposals[Handover { time: group.start, is_to_named: true }] = ahead.proposal()
  ahead
}

fn Route.proposal(self) -> Proposal { Proposal { start: @last_part_start, camera: @last_camera } }

fn Route.changing_to(self, camera: Int, time: Int) -> Route {
  cost = Cost { ..@cost, part_count: total(@cost.part_count, 1) }
  Route { ..self, cost, last_part_start: time, last_camera: camera }
}

// The time that the next group shows.
fn Lane.next_group(self, camera: Camera) -> Span? {
  group = try camera.footage.groups.get(@groups_begun)
  frames = camera.footage.frames
  Span { start: frames[group.start].time.start, end: frames[group.end - 1].time.end }
}

// A group that starts with a keyframe can carry on a part, or begin one by the route `changing`.
fn Lane.begin_group(edit self, camera: Camera, changing: Route?) {
  frames = camera.footage.frames
  at = camera.footage.groups[@groups_begun].start
  staying = if at > 0 and frames[at - 1].leads_into(frames[at]) { @route } else { none }
  @entry = if frames[at].is_keyframe { better(staying, changing) } else { none }
  @groups_begun += 1
}

// The best route that shows the instant before `end` from the group that was last begun.
fn Lane.route_to(self, camera: Camera, moment: Span, end: Int) -> Route? {
  var route = try @entry
  group = camera.footage.groups[@groups_begun - 1]
  frames = camera.footage.frames[group.start..group.end]
  var last = try frames.last()
  if last.time.end < end { return none }
  if last.time.start >= end {
    last = frames[frames.partition_point(frame => frame.time.end < end)]
  }

  route.end = last.time.end
  bytes = Span { start: frames[0].bytes.start, end: last.bytes.end }
  route.cost.new_bytes = total(route.cost.new_bytes, camera.paid_for.gap_size(bytes))

  time = Span { start: frames[0].time.start, end: last.time.end }
  if camera.is_named and time.overlap_with(moment) is some(shown) {
    route.cost.unnamed_millis = total(route.cost.unnamed_millis, -shown.size())
  }

  route
}

// The quotas keep this far from overflow. It's the one thing here that planner.plan lets panic.
pub fn total(a: Int, b: Int) -> Int { a + b }

fn best_route(lanes: [Lane], is_allowed: fn(Route) -> Bool) -> Route? {
  var best: Route? = none
  for lane in lanes {
    if lane.route is some(route) and is_allowed(route) { best = better(best, route) }
  }

  best
}

fn better(one: Route?, other: Route?) -> Route? {
  first = one else return other
  second = other else return one
  if second.is_better_than(first) { second } else { first }
}
