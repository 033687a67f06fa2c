// Chooses the cameras and shots that make up a moment's clip.
import ./footage { Footage, Shot }
import ./names { Name }
import ./spans { Span, SpanSet }

// `paid_for` is the bytes that would add nothing to the phone's upload, because the server has them
// or is getting them anyway.
pub data Camera { phone: Name, footage: Footage, paid_for: SpanSet }

pub data Part { phone: Name, shot: Shot }

spec fn is_from(cameras: [Camera], part: Part) -> Bool {
  any camera in cameras {
    camera.phone == part.phone and camera.footage.can_play(part.shot)
  }
}

// One camera can play all the time from `start` up to `end`.
spec fn one_can_play(cameras: [Camera], start: Int, end: Int) -> Bool {
  any camera in cameras {
    any shot: Shot {
      camera.footage.can_play(shot) and shot.time.start <= start and end <= shot.time.end
    }
  }
}

// Returns a clip's parts in order, or none if these cameras can't show the whole moment.
pub fn plan(moment: Span, cameras: [Camera]) -> List<Part>? {
  // Each part is a camera's unbroken footage from a keyframe, and none is merely near the moment.
  claim if result is some(parts) {
    every part in parts { is_from(cameras, part) and part.shot.time.overlaps(moment) }
  }

  // No instant of the moment is left out.
  claim if result is some(parts) {
    every at: Int {
      if moment.has(at) {
        any part in parts { part.shot.time.has(at) }
      }
    }
  }

  // It gives up only if there's an instant that no camera can play.
  claim if result is none {
    any at: Int { moment.has(at) and not one_can_play(cameras, at, at + 1) }
  }

  // It never changes camera if one has the whole moment.
  claim if one_can_play(cameras, moment.start, moment.end) {
    result is some(parts) and parts.size == 1
  }

  // Working back from the end lets each part stop at the keyframe where the next one starts.
  var parts = List<Part>(), left = moment
  loop {
    invariant left.start == moment.start and left.end <= moment.end
    invariant every part in parts { is_from(cameras, part) and part.shot.time.overlaps(moment) }
    invariant every at: Int {
      if left.end <= at < moment.end {
        any part in parts { part.shot.time.has(at) }
      }
    }

    // If one camera has it all, the first iteration is the last.
    invariant if one_can_play(cameras, moment.start, moment.end) {
      parts.is_empty() and left == moment
    }

    part = try last_part(left, cameras)
    parts.push(part)
    if part.shot.time.start <= left.start { return parts.reversed() }
    left.end = part.shot.time.start
  }
}

// Returns the part that shows most of the end of `time`. Among those, it's the one that adds the
// fewest bytes to an upload, and then the first.
fn last_part(time: Span, cameras: [Camera]) -> Part? {
  claim if result is some(part) { is_from(cameras, part) and part.shot.shows_end_of(time) }
  claim if one_can_play(cameras, time.end - 1, time.end) { result is not none }
  claim if one_can_play(cameras, time.start, time.end) {
    result is some(part) and part.shot.time.start <= time.start
  }

  var best: Part? = none, best_rank = (0, 0)
  for done, camera in cameras {
    invariant if best is some(part) {
      is_from(cameras, part)
        and part.shot.shows_end_of(time)
        and best_rank.0 == max(part.shot.time.start, time.start)
    }

    invariant if one_can_play(cameras[..done], time.start, time.end) {
      best is some(part) and part.shot.time.start <= time.start
    }

    shot = camera.footage.cut(time) else continue
    new_bytes = camera.paid_for.gaps(shot.bytes).sum(gap => gap.size())
    rank = (max(shot.time.start, time.start), new_bytes)
    if best is none or rank < best_rank {
      best = Part { phone: camera.phone, shot }
      best_rank = rank
    }
  }

  best
}
