// Plans one moment by the usual rules, leaving out the phones that can't afford their shares.
import ./budget { Budget }
import ./footage { Shot }
import ./lineup { Source }
import ./names { Name }
import ./planner { Camera, Part }
import ./spans { Span }
import ./stretches

// `parts` is none if there's no clip without the phones that had to be left out.
pub data Attempt { parts: List<Part>?, left_out: Set<Name> }

// The phone has a shot of the whole moment, and enough left for the bytes of it that aren't free.
pub spec fn can_supply(source: Source, moment: Span, budget: Budget) -> Bool {
  any shot: Shot {
    source.camera.footage.can_play(shot)
      and shot.time.start <= moment.start
      and moment.end <= shot.time.end
      and budget.covers(source.camera.phone, shot.bytes)
  }
}

// Each phone is listed once, and the bytes that it has uploaded are free.
pub spec fn are_consistent(sources: [Source], budget: Budget) -> Bool {
  every i, source in sources {
    (every j in 0..i { sources[j].camera.phone != source.camera.phone })
      and has_free_uploads(source, budget)
  }
}

spec fn named_can_supply(sources: [Source], moment: Span, budget: Budget) -> Bool {
  are_consistent(sources, budget) and any source in sources {
    source.camera.is_named and source.is_at(0) and can_supply(source, moment, budget)
  }
}

spec fn is_from_named(parts: [Part], sources: [Source]) -> Bool {
  parts.size == 1 and any source in sources {
    source.camera.is_named and source.camera.phone == parts[0].phone
  }
}

spec fn has_free_uploads(source: Source, budget: Budget) -> Bool {
  budget.free.get(source.camera.phone) is some(free)
    and every at: Int { free.has(at) or not source.held.has(at) }
}

// If the phone can afford any shot of the whole moment, it can afford this shot.
spec fn is_no_dearer(source: Source, shot: Shot, moment: Span, budget: Budget) -> Bool {
  budget.covers(source.camera.phone, shot.bytes) or not can_supply(source, moment, budget)
}

spec fn spares_suppliers(
  left_out: Set<Name>,
  moment: Span,
  sources: [Source],
  budget: Budget,
) -> Bool {
  every source in sources {
    if are_consistent(sources, budget) and source.is_here and left_out.has(source.camera.phone) {
      not can_supply(source, moment, budget)
    }
  }
}

// A larger shot costs no less than the smallest.
proof fn smallest_is_cheapest(source: Source, shot: Shot, moment: Span, budget: Budget) {
  claim if source.camera.footage.is_smallest(shot, moment.start, moment.end)
      and can_supply(source, moment, budget) {
    budget.covers(source.camera.phone, shot.bytes)
  }
}

// Giving a named camera as much as it can show moves the handovers, and that alone mustn't cost the
// moment its clip.
pub fn plan(moment: Span, sources: [Source], budget: Budget) -> Attempt {
  claim if result.parts is some(parts) {
    planner.show_all(parts, moment) and budget.short_phones(parts).is_empty()
  }

  // There's always a clip if one phone that's within reach has it all, and can afford that.
  claim every source in sources {
    if source.is_here and can_supply(source, moment, budget) and are_consistent(sources, budget) {
      result.parts is not none
    }
  }

  // If that's a named phone, and it isn't passed over, no other camera is used.
  claim if named_can_supply(sources, moment, budget) {
    result.parts is some(parts) and is_from_named(parts, sources)
  }

  attempt = fit(moment, sources, budget)
  if attempt.parts is not none or not sources.any(source => source.camera.is_named) {
    return attempt
  }

  unnamed =
    sources.map(source => Source { ..source, camera: Camera { ..source.camera, is_named: false } })
  fit(moment, unnamed, budget)
}

fn fit(moment: Span, sources: [Source], budget: Budget) -> Attempt {
  claim if result.parts is some(parts) {
    planner.show_all(parts, moment) and budget.short_phones(parts).is_empty()
  }

  claim every source in sources {
    if source.is_here and can_supply(source, moment, budget) and are_consistent(sources, budget) {
      result.parts is not none
    }
  }

  claim if named_can_supply(sources, moment, budget) {
    result.parts is some(parts) and is_from_named(parts, sources)
  }

  // A phone that has it all is tried before any clip in parts. So those that can't afford it are
  // left out together, which saves planning again for each.
  var left_out = Set<Name>()
  for source in sources {
    if source.is_at(0)
        and source.camera.offer(moment) is some(part)
        and not budget.can_afford(part.phone, [part]) {
      prove not can_supply(source, moment, budget) by {
        smallest_is_cheapest(source, part.shot, moment, budget)
      }

      _ = left_out.add(part.phone)
    }
  }

  loop {
    invariant spares_suppliers(left_out, moment, sources, budget)

    parts = plan_without(left_out, moment, sources, budget)
      else return Attempt { parts: none, left_out }
    short = budget.short_phones(parts)
    if short.is_empty() { return Attempt { parts, left_out } }

    left_out.extend(short)
  }
}

// Returns the shots to begin a moment with. A phone that can't afford all of its own gets none.
pub fn begin(moment: Span, sources: [Source], budget: Budget, left_out: Set<Name>) -> List<Part> {
  usable = sources.map(source => Source { ..source, camera: camera_of(source, budget, left_out) })
  parts = stretches.plan(moment, usable)
  short = budget.short_phones(parts)
  parts.filter(part => not short.has(part.phone))
}

// The phones that have lost the moment join in one at a time, as they do in a usual plan.
fn plan_without(
  left_out: Set<Name>,
  moment: Span,
  sources: [Source],
  budget: Budget,
) -> List<Part>? {
  claim if result is some(parts) { planner.show_all(parts, moment) }
  claim every source in sources {
    if are_consistent(sources, budget)
        and source.is_here
        and can_supply(source, moment, budget)
        and not left_out.has(source.camera.phone) {
      result is some(parts)
        and (parts.size == 1 or budget.is_share_free(source.camera.phone, parts))
    }
  }

  claim if result is some([part]) and are_consistent(sources, budget) {
    any source in sources {
      source.camera.phone == part.phone and is_no_dearer(source, part.shot, moment, budget)
    }
  }

  claim every source in sources {
    if source.camera.is_named
        and source.is_at(0)
        and can_supply(source, moment, budget)
        and not left_out.has(source.camera.phone) {
      result is some(parts) and is_from_named(parts, sources)
    }
  }

  last_place = lineup.places_of(sources).last() else 0
  for place in 0..last_place + 1 {
    invariant every source in sources {
      if source.is_here and source.place < place and not left_out.has(source.camera.phone) {
        not can_supply(source, moment, budget)
      }
    }

    cameras = sources.map(source => camera_at(place, source, budget, left_out))
    prove every i, source in sources {
      if source.has_joined_by(place)
          and not left_out.has(source.camera.phone)
          and can_supply(source, moment, budget) {
        cameras[i].footage == source.camera.footage
          and planner.one_can_play(cameras, moment.start, moment.end)
      }
    }

    parts = planner.plan(moment, cameras) else continue
    prove parts.size > 0 by { prove moment.has(moment.start) }
    prove every i in 0..sources.size {
      if are_consistent(sources, budget)
          and cameras[i].footage.is_smallest(parts[0].shot, moment.start, moment.end) {
        is_no_dearer(sources[i], parts[0].shot, moment, budget)
      }
    } by {
      smallest_is_cheapest(sources[i], parts[0].shot, moment, budget)
    }

    return parts
  }

  none
}

// Of a phone that's absent, or hasn't joined in yet, only what it already uploaded can be used.
fn camera_at(place: Int, source: Source, budget: Budget, left_out: Set<Name>) -> Camera {
  claim result.phone == source.camera.phone and result.is_named == source.camera.is_named
  claim if source.has_joined_by(place) and not left_out.has(result.phone) {
    result.footage == source.camera.footage
  } else {
    every shot: Shot {
      if result.footage.can_play(shot) and has_free_uploads(source, budget) {
        budget.is_free(result.phone, shot.bytes)
      }
    }
  }

  if source.has_joined_by(place) { return camera_of(source, budget, left_out) }
  Camera { ..source.camera, footage: Frozen.of(source.camera.footage.within(source.held)) }
}

// Of a phone that's left out, only its free bytes can be used.
fn camera_of(source: Source, budget: Budget, left_out: Set<Name>) -> Camera {
  phone = source.camera.phone
  filmed = source.camera.footage
  free = budget.free[phone]
  Camera {
    phone,
    footage: if left_out.has(phone) { Frozen.of(filmed.within(free)) } else { filmed },
    paid_for: free,
    is_named: source.camera.is_named,
  }
}
