// The phones that could supply a moment, and the order in which they're asked.
import ./footage { Footage, Shot }
import ./planner { Camera, Part }
import ./spans { Span, SpanSet }

// `camera` has all that a phone filmed of the moment, and `held` is the bytes that it has uploaded.
// A phone is asked only for what those ahead of it in line can't show. They all share place 0,
// apart from those that are passed over, which follow one by one.
pub data Source { camera: Camera, held: SpanSet, is_here: Bool, place: Size }

pub fn Source.is_at(self, place: Int) -> Bool { @is_here and @place == place }

pub fn Source.has_joined_by(self, place: Int) -> Bool { @is_here and @place <= place }

pub type Supply = all_it_filmed | its_uploads | nothing

// Of a phone that's absent, or hasn't joined in yet, only what it already uploaded can be used.
pub fn supply(has_joined: Bool, held: SpanSet) -> Supply {
  if has_joined { :all_it_filmed } else if held.spans.is_empty() { :nothing } else { :its_uploads }
}

fn Source.camera_at(self, place: Int) -> Camera {
  claim result.phone == @camera.phone and result.is_named == @camera.is_named
  claim if @has_joined_by(place) {
    identical(result.footage, @camera.footage)
  } else {
    every shot: Shot {
      result.footage.can_play(shot) == (@camera.footage.can_play(shot) and @held.covers(shot.bytes))
    }
  }

  usable = match supply(@has_joined_by(place), @held) {
    :all_it_filmed => return @camera
    :its_uploads => @camera.footage.within(@held)
    :nothing => Footage()
  }

  Camera { ..@camera, footage: Frozen.of(usable) }
}

// The places of the connected phones, in order.
pub fn places_of(sources: [Source]) -> List<Size> {
  var places =
    sources.filter_map(source => if source.is_here { source.place } else { none }).sorted()
  places.dedup()
  places
}

pub spec fn are_distinct(sources: [Source]) -> Bool {
  every i, source in sources {
    every j in 0..i { sources[j].camera.phone != source.camera.phone }
  }
}

pub spec fn is_from_named(parts: [Part], sources: [Source]) -> Bool {
  parts.size == 1 and any source in sources {
    source.camera.is_named and source.camera.phone == parts[0].phone
  }
}

// The shot has been uploaded, or is the phone's smallest of the whole moment.
pub spec fn Source.wastes_nothing_on(self, shot: Shot, moment: Span) -> Bool {
  @held.covers(shot.bytes) or @camera.footage.is_smallest(shot, moment.start, moment.end)
}

// The part's phone filmed it, and is either here or has uploaded it.
pub spec fn is_within_reach(part: Part, sources: [Source]) -> Bool {
  any source in sources {
    source.camera.phone == part.phone
      and source.camera.footage.can_play(part.shot)
      and (source.is_here or source.held.covers(part.shot.bytes))
  }
}

// A clip in one part wastes nothing. One in several uses only the uploads of any phone that has the
// whole moment, since that phone can't have joined in.
spec fn is_frugal(parts: [Part], moment: Span, sources: [Source]) -> Bool {
  if parts.size == 1 {
    any source in sources {
      source.camera.phone == parts[0].phone and source.wastes_nothing_on(parts[0].shot, moment)
    }
  } else {
    every source in sources {
      if source.camera.footage.has_whole(moment) {
        every part in parts {
          part.phone != source.camera.phone or source.held.covers(part.shot.bytes)
        }
      }
    }
  }
}

spec fn is_clip(parts: [Part], moment: Span, sources: [Source]) -> Bool {
  planner.show_all(parts, moment)
    and (every part in parts { is_within_reach(part, sources) })
    and if are_distinct(sources) { is_frugal(parts, moment, sources) }
}

// Returns a clip's parts, or none if the connected phones and the uploads can't show the moment.
pub fn plan(moment: Span, sources: [Source]) -> List<Part>? {
  claim if result is some(parts) { is_clip(parts, moment, sources) }
  claim every source in sources {
    if source.is_here and source.camera.footage.has_whole(moment) {
      result is some(parts)
        and if source.camera.is_named and source.place == 0 { is_from_named(parts, sources) }
    }
  }

  plan_at(0, moment, sources) else plan_with_last_resorts(moment, sources)
}

// The phones that are passed over join in one at a time, so that one that never answers can't shut
// out one that now would.
pub fn plan_with_last_resorts(moment: Span, sources: [Source]) -> List<Part>? {
  claim if result is some(parts) { is_clip(parts, moment, sources) }
  claim every source in sources {
    if source.is_here and source.place > 0 and source.camera.footage.has_whole(moment) {
      result is not none
    }
  }

  for place in places_of(sources) {
    if place > 0 and plan_at(place, moment, sources) is some(parts) { return parts }
  }

  none
}

fn plan_at(place: Int, moment: Span, sources: [Source]) -> List<Part>? {
  claim if result is some(parts) { is_clip(parts, moment, sources) }
  claim every source in sources {
    if source.has_joined_by(place) and source.camera.footage.has_whole(moment) {
      result is some(parts) and if source.camera.is_named { is_from_named(parts, sources) }
    }
  }

  planner.plan(moment, sources.map(source => source.camera_at(place)))
}
