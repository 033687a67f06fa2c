// Plans one moment by the usual rules, leaving out the phones that can't afford their shares.
import ./budget { Budget }
import ./footage { Shot }
import ./lineup { Source }
import ./names { Name }
import ./planner { Camera, Part }
import ./spans { Span }
import ./stretches

// `parts` is none if there's no clip without the phones that had to be left out.
pub data Attempt { parts: List<Part>?, left_out: Set<Name> }

// The phone has a shot of the whole moment, and enough left for the bytes of it that aren't free.
pub spec fn can_supply(source: Source, moment: Span, budget: Budget) -> Bool {
  any shot: Shot {
    source.camera.footage.can_play(shot)
      and shot.time.start <= moment.start
      and moment.end <= shot.time.end
      and budget.covers(source.camera.phone, shot.bytes)
  }
}

// Each phone is listed once, and the bytes that it has uploaded are free.
pub spec fn are_consistent(sources: [Source], budget: Budget) -> Bool {
  lineup.are_distinct(sources) and every source in sources { has_free_uploads(source, budget) }
}

spec fn named_can_supply(sources: [Source], moment: Span, budget: Budget) -> Bool {
  are_consistent(sources, budget) and any source in sources {
    source.camera.is_named and source.is_at(0) and can_supply(source, moment, budget)
  }
}

spec fn has_free_uploads(source: Source, budget: Budget) -> Bool {
  budget.free.get(source.camera.phone) is some(free)
    and every at: Int { free.has(at) or not source.held.has(at) }
}

// If the phone can afford any shot of the whole moment, it can afford this shot.
spec fn is_no_dearer(source: Source, shot: Shot, moment: Span, budget: Budget) -> Bool {
  budget.covers(source.camera.phone, shot.bytes) or not can_supply(source, moment, budget)
}

spec fn spares_suppliers(
  left_out: Set<Name>,
  moment: Span,
  sources: [Source],
  budget: Budget,
) -> Bool {
  every source in sources {
    if are_consistent(sources, budget) and source.is_here and left_out.has(source.camera.phone) {
      not can_supply(source, moment, budget)
    }
  }
}

// A larger shot costs no less than the smallest.
proof fn smallest_is_cheapest(source: Source, shot: Shot, moment: Span, budget: Budget) {
  claim if source.camera.footage.is_smallest(shot, moment.start, moment.end)
      and can_supply(source, moment, budget) {
    budget.covers(source.camera.phone, shot.bytes)
  }
}

// Giving a named camera as much as it can show moves the handovers, and that alone mustn't cost the
// moment its clip.
pub fn plan(moment: Span, sources: [Source], budget: Budget) -> Attempt {
  claim if result.parts is some(parts) {
    planner.show_all(parts, moment) and budget.short_phones(parts).is_empty()
  }

  // There's always a clip if one phone that's within reach has it all, and can afford that.
  claim every source in sources {
    if source.is_here and can_supply(source, moment, budget) and are_consistent(sources, budget) {
      result.parts is not none
    }
  }

  // If that's a named phone, and it isn't passed over, no other camera is used.
  claim if named_can_supply(sources, moment, budget) {
    result.parts is some(parts) and lineup.is_from_named(parts, sources)
  }

  attempt = fit(moment, sources, budget)
  if attempt.parts is not none or not sources.any(source => source.camera.is_named) {
    return attempt
  }

  unnamed = sources.map(source => Source { ..source, camera: source.camera.unnamed() })
  fit(moment, unnamed, budget)
}

fn fit(moment: Span, sources: [Source], budget: Budget) -> Attempt {
  claim if result.parts is some(parts) {
    planner.show_all(parts, moment) and budget.short_phones(parts).is_empty()
  }

  claim every source in sources {
    if source.is_here and can_supply(source, moment, budget) and are_consistent(sources, budget) {
      result.parts is not none
    }
  }

  claim if named_can_supply(sources, moment, budget) {
    result.parts is some(parts) and lineup.is_from_named(parts, sources)
  }

  // A phone that has it all is tried before any clip in parts. So those that can't afford it are
  // left out together, which saves planning again for each.
  var left_out = Set<Name>()
  for source in sources {
    if source.is_at(0)
        and source.camera.offer(moment) is some(part)
        and not budget.can_afford(part.phone, [part]) {
      prove not can_supply(source, moment, budget) by {
        smallest_is_cheapest(source, part.shot, moment, budget)
      }

      _ = left_out.add(part.phone)
    }
  }

  loop {
    invariant spares_suppliers(left_out, moment, sources, budget)

    parts = plan_without(left_out, moment, sources, budget)
      else return Attempt { parts: none, left_out }
    short = budget.short_phones(parts)
    if short.is_empty() { return Attempt { parts, left_out } }

    left_out.extend(short)
  }
}

// Returns the shots to begin a moment with. A phone that can't afford all of its own gets none.
pub fn begin(moment: Span, sources: [Source], budget: Budget, left_out: Set<Name>) -> List<Part> {
  parts = stretches.plan(moment, sources.map(source => limited(source, budget, left_out)))
  short = budget.short_phones(parts)
  parts.filter(part => not short.has(part.phone))
}

fn plan_without(
  left_out: Set<Name>,
  moment: Span,
  sources: [Source],
  budget: Budget,
) -> List<Part>? {
  claim if result is some(parts) { planner.show_all(parts, moment) }
  claim every source in sources {
    if are_consistent(sources, budget)
        and source.is_here
        and can_supply(source, moment, budget)
        and not left_out.has(source.camera.phone) {
      result is some(parts)
        and (parts.size == 1 or budget.is_share_free(source.camera.phone, parts))
    }
  }

  claim if result is some([part]) and are_consistent(sources, budget) {
    any source in sources {
      source.camera.phone == part.phone and is_no_dearer(source, part.shot, moment, budget)
    }
  }

  claim every source in sources {
    if source.camera.is_named
        and source.is_at(0)
        and can_supply(source, moment, budget)
        and not left_out.has(source.camera.phone) {
      result is some(parts) and lineup.is_from_named(parts, sources)
    }
  }

  usable = sources.map(source => limited(source, budget, left_out))
  prove if are_consistent(sources, budget) { lineup.are_distinct(usable) }
  prove every i, source in sources {
    if not left_out.has(source.camera.phone) and can_supply(source, moment, budget) {
      usable[i].camera.footage.has_whole(moment)
    }
  }

  parts = try lineup.plan(moment, usable)
  prove parts.size > 0 by { prove moment.has(moment.start) }
  prove every i in 0..sources.size {
    if are_consistent(sources, budget) and usable[i].wastes_nothing_on(parts[0].shot, moment) {
      is_no_dearer(sources[i], parts[0].shot, moment, budget)
    }
  } by {
    smallest_is_cheapest(sources[i], parts[0].shot, moment, budget)
  }

  parts
}

// Of a phone that's left out, only its free bytes can be used.
fn limited(source: Source, budget: Budget, left_out: Set<Name>) -> Source {
  claim result.camera.phone == source.camera.phone
    and result.camera.is_named == source.camera.is_named
    and identical(result, Source { ..source, camera: result.camera })
  claim if left_out.has(source.camera.phone) {
    every shot: Shot {
      if result.camera.footage.can_play(shot) { budget.is_free(source.camera.phone, shot.bytes) }
    }
  } else {
    identical(result.camera.footage, source.camera.footage)
  }

  var camera = Camera { ..source.camera, paid_for: budget.free[source.camera.phone] }
  if left_out.has(camera.phone) {
    camera.footage = Frozen.of(camera.footage.within(camera.paid_for))
  }

  Source { ..source, camera }
}
