// Chooses the cameras and shots that make up a moment's clip.
import ./footage { Footage, Shot }
import ./handovers { Handover, Proposal }
import ./names { Name }
import ./spans { Span, SpanSet }

// `paid_for` is the bytes that would add nothing to the phone's upload, because the server has them
// or is getting them anyway. A camera that the scorer named is preferred, whatever it costs. The
// footage is frozen so that a moment can be planned many times without copying it.
pub data Camera { phone: Name, footage: Frozen<Footage>, paid_for: SpanSet, is_named: Bool = false }

pub data Part { phone: Name, shot: Shot }

// The camera's smallest shot of the whole moment, if it has one.
pub fn Camera.offer(self, moment: Span) -> Part? {
  Part { phone: @phone, shot: try @footage.cut_whole(moment) }
}

pub fn Camera.unnamed(self) -> Camera { Camera { ..self, is_named: false } }

pub spec fn is_from(cameras: [Camera], part: Part) -> Bool {
  any camera in cameras {
    camera.phone == part.phone and camera.footage.can_play(part.shot)
  }
}

spec fn is_smallest(cameras: [Camera], part: Part, start: Int, end: Int) -> Bool {
  any camera in cameras {
    camera.phone == part.phone and camera.footage.is_smallest(part.shot, start, end)
  }
}

// No instant of the moment is left out.
pub spec fn show_all(parts: [Part], moment: Span) -> Bool {
  every at: Int {
    if moment.has(at) {
      any part in parts { part.shot.time.has(at) }
    }
  }
}

// Each part starts before the one ahead of it has run out.
spec fn are_in_order(parts: [Part]) -> Bool {
  every i in 1..parts.size {
    parts[i - 1].shot.time.start < parts[i].shot.time.start <= parts[i - 1].shot.time.end
      and parts[i - 1].shot.time.end < parts[i].shot.time.end
  }
}

// The parts beside it leave each part some of the moment to show, and it's its camera's smallest
// shot of that.
spec fn have_none_to_spare(parts: [Part], moment: Span, cameras: [Camera]) -> Bool {
  every i, part in parts {
    is_smallest(
      cameras,
      part,
      if i == 0 { moment.start } else { parts[i - 1].shot.time.end },
      if i == parts.size - 1 { moment.end } else { parts[i + 1].shot.time.start },
    )
  }
}

// Each part is a camera's unbroken footage from a keyframe, and none is merely near the moment.
spec fn is_clip(parts: [Part], moment: Span, cameras: [Camera]) -> Bool {
  (every part in parts { is_from(cameras, part) and part.shot.time.overlaps(moment) })
    and show_all(parts, moment)
    and are_in_order(parts)
    and have_none_to_spare(parts, moment, cameras)
}

// There's an instant of the moment that no camera can play.
spec fn has_hole(moment: Span, cameras: [Camera]) -> Bool {
  any at: Int { moment.has(at) and not one_can_play(cameras, at, at + 1) }
}

// One camera can play all the time from `start` up to `end`.
pub spec fn one_can_play(cameras: [Camera], start: Int, end: Int) -> Bool {
  any camera in cameras {
    any shot: Shot {
      camera.footage.can_play(shot) and shot.time.start <= start and end <= shot.time.end
    }
  }
}

// No camera has a shot of all of `time` that adds fewer bytes than this to its upload.
spec fn none_is_cheaper(cameras: [Camera], time: Span, new_bytes: Int) -> Bool {
  every camera in cameras {
    every other: Shot {
      if camera.footage.can_play(other)
          and other.time.start <= time.start
          and time.end <= other.time.end {
        new_bytes <= camera.new_bytes(other)
      }
    }
  }
}

// A camera that the scorer named can play all of `time`.
pub spec fn named_can_play(cameras: [Camera], time: Span) -> Bool {
  any camera in cameras { camera.is_named and camera.footage.has_whole(time) }
}

spec fn Camera.new_bytes(self, shot: Shot) -> Int {
  @paid_for.count_lacking(shot.bytes.start, shot.bytes.end)
}

// Returns a clip's parts in order, or none if these cameras can't show the whole moment.
pub fn plan(moment: Span, cameras: [Camera]) -> List<Part>? {
  claim if result is some(parts) { is_clip(parts, moment, cameras) }
  claim if result is none { has_hole(moment, cameras) }

  // It never changes camera if one has the whole moment.
  claim if one_can_play(cameras, moment.start, moment.end) {
    result is some(parts) and parts.size == 1
  }

  // And then that camera is the one that was named, or failing that, the cheapest of those that do.
  claim if result is some([part]) {
    any camera in cameras {
      camera.phone == part.phone
        and if named_can_play(cameras, moment) {
          camera.is_named and camera.footage.can_play(part.shot)
        } else {
          none_is_cheaper(cameras, moment, camera.new_bytes(part.shot))
        }
    }
  }

  // None of that rests on a check at run time. Only counting bytes or parts could panic, by
  // overflowing.
  claim never panics except [Span.size, prelude.Slice.sum, handovers.total]

  whole = try choose(moment, cameras)
  if whole.shot.time.start <= moment.start {
    return [Part { phone: cameras[whole.camera].phone, shot: whole.shot }]
  }

  plan_in_parts(moment, cameras, handovers.propose(moment, cameras))
}

// A bad proposal can make the clip cost more or show less of a named camera, but it's still a clip.
fn plan_in_parts(
  moment: Span,
  cameras: [Camera],
  proposals: Map<Handover, Proposal>,
) -> List<Part>? {
  cut_parts(moment, cameras, proposals) else cut_parts(moment, cameras, Map())
}

// Returns none at a hole, or if the proposals would leave a part to spare.
fn cut_parts(moment: Span, cameras: [Camera], proposals: Map<Handover, Proposal>) -> List<Part>? {
  claim if result is some(parts) { is_clip(parts, moment, cameras) }

  // A part that reaches back as far as any can is never spare.
  claim if result is none and proposals.is_empty() { has_hole(moment, cameras) }

  // Working back from the end lets each part stop at the keyframe where the next one starts.
  // `chosen` has to show the moment from `start` up to `end`, and `parts` has the rest, latest
  // first.
  var parts = List<Part>()
  var end = moment.end
  var proposal = proposal_for(moment, proposals, Handover { time: end })
  var chosen = try choose(Span { start: proposal.start, end }, cameras, proposal.camera)
  while chosen.shot.time.start > moment.start {
    invariant moment.start <= proposal.start < end <= moment.end
      and is_best(chosen, cameras, proposal.start, end)
    invariant if proposals.is_empty() { proposal.start == moment.start }
    invariant every part in parts { is_from(cameras, part) and part.shot.time.overlaps(moment) }
    invariant every at: Int {
      if chosen.shot.time.end <= at < moment.end {
        any part in parts { part.shot.time.has(at) }
      }
    }

    invariant if parts.last() is some(next) {
      end <= next.shot.time.start <= chosen.shot.time.end < next.shot.time.end
    } else {
      end == moment.end
    }

    invariant every i in 1..parts.size {
      parts[i].shot.time.start < parts[i - 1].shot.time.start <= parts[i].shot.time.end
        and parts[i].shot.time.end < parts[i - 1].shot.time.end
    }

    invariant every i, part in parts {
      is_smallest(
        cameras,
        part,
        if i == parts.size - 1 { chosen.shot.time.end } else { parts[i + 1].shot.time.end },
        if i == 0 { moment.end } else { parts[i - 1].shot.time.start },
      )
    }

    camera = cameras[chosen.camera]
    handover = Handover { time: chosen.shot.time.start, is_to_named: camera.is_named }
    proposal = proposal_for(moment, proposals, handover)
    ahead = Span { start: proposal.start, end: handover.time }
    earlier = try choose(ahead, cameras, proposal.camera)
    if earlier.shot.time.end >= end { return none }

    // The earlier part ends with a whole frame, which may reach a later keyframe of this one.
    shot = camera.footage.cut(Span { start: earlier.shot.time.end, end })
      else panic("the chosen shot shows all of that")
    prove camera.footage.is_smallest(shot, earlier.shot.time.end, end)
    parts.push(Part { phone: camera.phone, shot })
    end = chosen.shot.time.start
    chosen = earlier
  }

  parts.push(Part { phone: cameras[chosen.camera].phone, shot: chosen.shot })
  parts.reversed()
}

// Without a proposal that's in range, as beyond a hole, a part reaches back as far as it can.
fn proposal_for(moment: Span, proposals: Map<Handover, Proposal>, handover: Handover) -> Proposal {
  if proposals.get(handover) is some(proposal) and moment.start <= proposal.start < handover.time {
    proposal
  } else {
    Proposal { start: moment.start }
  }
}

// A shot, and the position of the camera that it's from.
data Candidate { camera: Int, shot: Shot }

// The candidate shows the instant before `end`, and no shot that does reaches back nearer to
// `start`.
spec fn is_best(candidate: Candidate, cameras: [Camera], start: Int, end: Int) -> Bool {
  start < end
    and 0 <= candidate.camera < cameras.size
    and cameras[candidate.camera].footage.can_play(candidate.shot)
    and cameras[candidate.camera].footage.cut(Span { start, end }) == candidate.shot
    and candidate.shot.time.start < end <= candidate.shot.time.end
    and every camera in cameras {
      every other: Shot {
        if camera.footage.can_play(other) and other.time.start < end <= other.time.end {
          candidate.shot.time.start <= max(start, other.time.start)
        }
      }
    }
}

// The shot with the least rank is chosen. These are compared in order, and false is less than true.
data Rank {
  shown_from: Int,  // how far back it reaches into the time that's wanted
  is_unnamed: Bool,
  is_unproposed: Bool,
  new_bytes: Int,
}

Rank is Ordered

spec fn has_named(cameras: [Camera]) -> Bool {
  any camera in cameras { camera.is_named }
}

// Chooses a shot of the end of `time` by its `Rank`. A tie goes to the first camera.
fn choose(time: Span, cameras: [Camera], proposed: Int? = none) -> Candidate? {
  claim if result is some(candidate) { is_best(candidate, cameras, time.start, time.end) }
  claim if one_can_play(cameras, time.end - 1, time.end) { result is not none }
  claim if result is some(candidate) {
    if named_can_play(cameras, time) {
      cameras[candidate.camera].is_named
    } else {
      (proposed is not none and has_named(cameras))
        or none_is_cheaper(cameras, time, cameras[candidate.camera].new_bytes(candidate.shot))
    }
  }

  // The proposed camera comes before a cheaper one only if some camera is named. Another's shot
  // could then start earlier or end later, and so take time from the named one's part.
  follows_proposal = proposed is not none and cameras.any(camera => camera.is_named)

  var best: (Candidate, Rank)? = none
  for at, camera in cameras {
    invariant if best is some((candidate, rank)) {
      is_best(candidate, cameras[..at], time.start, time.end)
        and rank.shown_from == max(candidate.shot.time.start, time.start)
        and rank.is_unnamed == not cameras[candidate.camera].is_named
        and (follows_proposal or not rank.is_unproposed)
        and rank.new_bytes == cameras[candidate.camera].new_bytes(candidate.shot)
        and if named_can_play(cameras[..at], time) {
          cameras[candidate.camera].is_named
        } else {
          follows_proposal or none_is_cheaper(cameras[..at], time, rank.new_bytes)
        }
    } else {
      not one_can_play(cameras[..at], time.end - 1, time.end)
    }

    shot = camera.footage.cut(time) else continue
    new_bytes = camera.paid_for.gap_size(shot.bytes)
    prove every other: Shot {
      if other.bytes.start <= shot.bytes.start and shot.bytes.end <= other.bytes.end {
        new_bytes <= camera.new_bytes(other)
      }
    }

    rank = Rank {
      shown_from: max(shot.time.start, time.start),
      is_unnamed: not camera.is_named,
      is_unproposed: follows_proposal and proposed != at,
      new_bytes,
    }

    if best is not some((_, least)) or rank < least {
      best = (Candidate { camera: at, shot }, rank)
    }
  }

  (candidate, _) = try best
  candidate
}
