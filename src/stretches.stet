// Chooses what the connected phones should upload of a moment that also needs an absent one, so
// that its phones never have to be connected together.
import ./footage { Shot }
import ./handovers
import ./lineup { Source }
import ./planner { Camera, Part }
import ./spans { Span, SpanSet }

// The server can show this instant from what has been uploaded.
spec fn is_held(sources: [Source], at: Int) -> Bool {
  any source in sources {
    any shot: Shot {
      source.camera.footage.can_play(shot) and shot.time.has(at) and source.held.covers(shot.bytes)
    }
  }
}

spec fn filmed_just_part(source: Source, moment: Span) -> Bool {
  (any at: Int { moment.has(at) and source.camera.footage.shows(at) })
    and any at: Int { moment.has(at) and not source.camera.footage.shows(at) }
}

// The phones that filmed only part of the moment can finish it, and one of them is absent. A phone
// that filmed all of it doesn't count, since it wouldn't need the others' footage.
spec fn is_worth_beginning(moment: Span, sources: [Source]) -> Bool {
  (any source in sources { not source.is_here and filmed_just_part(source, moment) })
    and every at: Int {
      if moment.has(at) {
        is_held(sources, at) or any source in sources {
          filmed_just_part(source, moment) and source.camera.footage.shows(at)
        }
      }
    }
}

spec fn show(parts: [Part], at: Int) -> Bool {
  any part in parts { part.shot.time.has(at) }
}

// The part is a connected phone's, and shows some of the moment that the server can't.
spec fn is_useful(part: Part, moment: Span, sources: [Source]) -> Bool {
  (any source in sources {
    source.is_here
      and source.camera.phone == part.phone
      and source.camera.footage.can_play(part.shot)
  })
    and any at: Int {
      moment.has(at) and part.shot.time.has(at) and not is_held(sources, at)
    }
}

// Returns the shots to ask for.
pub fn plan(moment: Span, sources: [Source]) -> List<Part> {
  claim is_worth_beginning(moment, sources) or result.is_empty()
  claim every part in result { is_useful(part, moment, sources) }

  // Nothing that a connected phone can show is held back.
  claim if is_worth_beginning(moment, sources) {
    every source in sources {
      every at: Int {
        if source.is_here and moment.has(at) and source.camera.footage.shows(at) {
          is_held(sources, at) or show(result, at)
        }
      }
    }
  }

  claim never panics except [Span.size, prelude.Slice.sum, handovers.total]

  var shown = held_time(sources)
  if not can_begin(moment, sources, shown) { return [] }

  var parts = List<Part>()
  places = lineup.places_of(sources)
  for done, place in places {
    invariant every at: Int { shown.has(at) == (is_held(sources, at) or show(parts, at)) }
    invariant every source in sources {
      every at: Int {
        if source.is_here
            and places[..done].has(source.place)
            and moment.has(at)
            and source.camera.footage.shows(at) {
          shown.has(at)
        }
      }
    }

    cameras = sources.filter_map(source => if source.is_at(place) { source.camera } else { none })
    parts.append(cover(moment, cameras, edit shown))
  }

  parts
}

fn held_time(sources: [Source]) -> SpanSet {
  claim every at: Int { result.has(at) == is_held(sources, at) }

  var time = SpanSet()
  for source in sources {
    time.add_all(source.camera.footage.within(source.held).playable_time())
  }

  time
}

fn can_begin(moment: Span, sources: [Source], held: SpanSet) -> Bool {
  proved require every at: Int { held.has(at) == is_held(sources, at) }
  claim result == is_worth_beginning(moment, sources)

  var in_parts = copy held, is_one_absent = false
  for done, source in sources {
    invariant is_one_absent == any i in 0..done {
      not sources[i].is_here and filmed_just_part(sources[i], moment)
    }

    invariant every at: Int {
      in_parts.has(at)
        == (held.has(at) or any i in 0..done {
          filmed_just_part(sources[i], moment) and sources[i].camera.footage.shows(at)
        })
    }

    time = source.camera.footage.playable_time()
    if time.covers(moment) or not time.overlaps(moment) { continue }
    in_parts.add_all(time)
    if not source.is_here { is_one_absent = true }
  }

  is_one_absent and in_parts.covers(moment)
}

spec fn adds_to(shown: SpanSet, part: Part, moment: Span, cameras: [Camera]) -> Bool {
  planner.is_from(cameras, part) and any at: Int {
    moment.has(at) and part.shot.time.has(at) and not shown.has(at)
  }
}

// Returns shots of all that these cameras can add to `shown`, and adds it.
fn cover(moment: Span, cameras: [Camera], edit shown: SpanSet) -> List<Part> {
  claim every at: Int { shown.has(at) == ((old shown).has(at) or show(result, at)) }
  claim every camera in cameras {
    every at: Int {
      if moment.has(at) and camera.footage.shows(at) { shown.has(at) }
    }
  }

  claim every part in result { adds_to(old shown, part, moment, cameras) }

  // The later stretches go first, since the frames that lead up to one may show an earlier one.
  var parts = List<Part>()
  due = due_stretches(moment, cameras, shown)
  for next, stretch in reverse due {
    invariant every part in parts { adds_to(old shown, part, moment, cameras) }
    invariant every i in next..due.size {
      every at: Int {
        if due[i].has(at) { shown.has(at) }
      }
    }

    rest = shown.gaps(stretch)
    spec before = shown
    for done, gap in rest {
      invariant every at: Int { shown.has(at) == ((old shown).has(at) or show(parts, at)) }
      invariant every at: Int {
        if before.has(at) or any i in 0..done { rest[i].has(at) } { shown.has(at) }
      }

      planned = planner.plan(gap, cameras) else panic("the cameras can play all of it")

      // Each part shows an instant of the gap, which nothing showed before.
      prove every part in planned {
        gap.has(max(gap.start, part.shot.time.start))
          and part.shot.time.has(max(gap.start, part.shot.time.start))
      }

      add_time(edit shown, planned)
      parts.append(planned)
    }
  }

  parts
}

// The stretches of the moment that some camera can play, and that aren't in `shown`.
fn due_stretches(moment: Span, cameras: [Camera], shown: SpanSet) -> List<Span> {
  claim every at: Int {
    (any stretch in result { stretch.has(at) })
      == (moment.has(at)
        and not shown.has(at)
        and any camera in cameras { camera.footage.shows(at) })
  }

  var playable = SpanSet(), skipped = copy shown
  for done, camera in cameras {
    invariant every at: Int {
      playable.has(at) == any i in 0..done { cameras[i].footage.shows(at) }
    }

    playable.add_all(camera.footage.playable_time())
  }

  for gap in playable.gaps(moment) { skipped.add(gap) }
  prove every at: Int {
    skipped.has(at) == (shown.has(at) or (moment.has(at) and not playable.has(at)))
  }

  skipped.gaps(moment)
}

fn add_time(edit time: SpanSet, parts: [Part]) {
  claim every at: Int { time.has(at) == ((old time).has(at) or show(parts, at)) }

  for part in parts { time.add(part.shot.time) }
}
