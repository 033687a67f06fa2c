// The phones that could supply a moment, and the order in which they're asked.
import ./planner { Camera, Part }
import ./spans { Span, SpanSet }

// `camera` has all that a phone filmed of the moment, and `held` is the bytes that it has uploaded.
// A phone is asked only for what those ahead of it in line can't show. They all share place 0,
// apart from those that are passed over, which follow one by one.
pub data Source { camera: Camera, held: SpanSet, is_here: Bool, place: Size }

pub fn Source.is_at(self, place: Int) -> Bool { @is_here and @place == place }

pub fn Source.has_joined_by(self, place: Int) -> Bool { @is_here and @place <= place }

// Of a phone that's absent, or hasn't joined in yet, only what it already uploaded can be used.
pub fn camera_at(place: Int, take source: Source) -> Camera {
  if not (source.has_joined_by(place) or source.camera.footage.frames.is_empty()) {
    source.camera.footage = Frozen.of(source.camera.footage.within(source.held))
  }

  source.camera
}

// The places of the connected phones, in order.
pub fn places_of(sources: [Source]) -> List<Size> {
  var places =
    sources.filter_map(source => if source.is_here { source.place } else { none }).sorted()
  places.dedup()
  places
}

// Returns a clip's parts, or none if the connected phones and the uploads can't show the moment.
pub fn plan(moment: Span, sources: [Source]) -> List<Part>? {
  plan_at(0, moment, sources) else plan_with_last_resorts(moment, sources)
}

// The phones that are passed over join in one at a time, so that one that never answers can't shut
// out one that now would.
pub fn plan_with_last_resorts(moment: Span, sources: [Source]) -> List<Part>? {
  for place in places_of(sources) {
    if place > 0 and plan_at(place, moment, sources) is some(parts) { return parts }
  }

  none
}

fn plan_at(place: Int, moment: Span, sources: [Source]) -> List<Part>? {
  planner.plan(moment, sources.map(source => camera_at(place, source)))
}
