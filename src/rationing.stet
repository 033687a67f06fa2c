// Plans one moment by the usual rules, leaving out the phones that can't afford their shares.
import ./budget { Budget }
import ./names { Name }
import ./planner { Camera, Part }
import ./spans { Span }
import ./stretches { Source }

// `parts` is none if there's no clip without the phones that had to be left out.
pub data Attempt { parts: List<Part>?, left_out: Set<Name> }

pub fn plan(moment: Span, sources: [Source], budget: Budget) -> Attempt {
  // A phone that has it all is tried before any clip in parts. So those that can't afford it are
  // left out together, which saves planning again for each.
  var left_out = Set<Name>()
  for source in sources {
    if source.turn == 0
        and source.camera.offer(moment) is some(part)
        and not budget.can_afford(part.phone, [part]) {
      _ = left_out.add(part.phone)
    }
  }

  loop {
    parts = plan_without(left_out, moment, sources, budget)
      else return Attempt { parts: none, left_out }
    short = budget.short_phones(parts)
    if short.is_empty() { return Attempt { parts, left_out } }
    left_out.extend(short)
  }
}

// Returns the shots to begin a moment with. A phone that can't afford all of its own gets none.
pub fn begin(moment: Span, sources: [Source], budget: Budget, left_out: Set<Name>) -> List<Part> {
  usable = sources.map(source => Source { ..source, camera: camera_of(source, budget, left_out) })
  parts = stretches.plan(moment, usable)
  short = budget.short_phones(parts)
  parts.filter(part => not short.has(part.phone))
}

// The phones that have lost the moment join in one at a time, as they do in a usual plan.
fn plan_without(
  left_out: Set<Name>,
  moment: Span,
  sources: [Source],
  budget: Budget,
) -> List<Part>? {
  last_turn = sources.filter_map(source => source.turn).max() else 0
  for turn in 0..last_turn + 1 {
    cameras = sources.map(source => camera_at(turn, source, budget, left_out))
    if planner.plan(moment, cameras) is some(parts) { return parts }
  }

  none
}

// Of a phone that's absent, or hasn't joined in yet, only what it already uploaded can be used.
fn camera_at(turn: Int, source: Source, budget: Budget, left_out: Set<Name>) -> Camera {
  if source.turn is some(own) and own <= turn { return camera_of(source, budget, left_out) }
  Camera { ..source.camera, footage: source.camera.footage.within(source.held) }
}

// Of a phone that's left out, only its free bytes can be used.
fn camera_of(source: Source, budget: Budget, left_out: Set<Name>) -> Camera {
  phone = source.camera.phone
  filmed = source.camera.footage
  free = budget.free[phone]
  Camera {
    phone,
    footage: if left_out.has(phone) { filmed.within(free) } else { filmed },
    paid_for: free,
  }
}
