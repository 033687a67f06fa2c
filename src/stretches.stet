// Chooses what the connected phones should upload of a moment that also needs an absent one, so
// that its phones never have to be connected together.
import ./planner { Camera, Part }
import ./spans { Span, SpanSet }

// `camera` has all that a phone filmed of the moment, and `held` is the bytes that it has uploaded.
// It's asked only for what phones with an earlier `turn` can't show, and has no turn if it's
// absent.
pub data Source { camera: Camera, held: SpanSet, turn: Int? }

// Returns shots of all that the connected phones can show of the moment, and the server can't.
pub fn plan(moment: Span, sources: [Source]) -> List<Part> {
  var shown = held_time(sources)
  if not can_begin(moment, sources, shown) { return [] }

  var parts = List<Part>(), turns = sources.filter_map(source => source.turn).sorted()
  turns.dedup()
  for turn in turns {
    cameras = sources.filter_map(source => if source.turn == turn { source.camera } else { none })
    parts.append(cover(moment, cameras, edit shown))
  }

  parts
}

fn held_time(sources: [Source]) -> SpanSet {
  var time = SpanSet()
  for source in sources {
    time.add_all(source.camera.footage.within(source.held).playable_time())
  }

  time
}

// The phones that filmed only part of the moment can finish it, and one of them is absent. A phone
// that filmed all of it doesn't count, since it wouldn't need the others' footage.
fn can_begin(moment: Span, sources: [Source], held: SpanSet) -> Bool {
  var in_parts = copy held, is_one_absent = false
  for source in sources {
    time = source.camera.footage.playable_time()
    if time.covers(moment) or time.first_gap(moment) == moment { continue }
    in_parts.add_all(time)
    if source.turn is none { is_one_absent = true }
  }

  is_one_absent and in_parts.covers(moment)
}

// Returns shots of all that these cameras can add to `shown`, and adds it.
fn cover(moment: Span, cameras: [Camera], edit shown: SpanSet) -> List<Part> {
  var playable = SpanSet(), skipped = copy shown
  for camera in cameras { playable.add_all(camera.footage.playable_time()) }
  for gap in playable.gaps(moment) { skipped.add(gap) }

  // The later stretches go first, since the frames that lead up to one may show an earlier one.
  var parts = List<Part>()
  for stretch in reverse skipped.gaps(moment) {
    for rest in shown.gaps(stretch) {
      planned = planner.plan(rest, cameras) else panic("the cameras can play all of it")
      for part in planned { shown.add(part.shot.time) }
      parts.append(planned)
    }
  }

  parts
}
