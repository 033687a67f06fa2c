// The phones that could supply a moment, and the order in which they're asked.
import ./planner { Camera }
import ./spans { SpanSet }

// `camera` has all that a phone filmed of the moment, and `held` is the bytes that it has uploaded.
// A phone is asked only for what those ahead of it in line can't show. They all share place 0,
// apart from those that are passed over, which follow one by one.
pub data Source { camera: Camera, held: SpanSet, is_here: Bool, place: Size }

pub fn Source.is_at(self, place: Int) -> Bool { @is_here and @place == place }

pub fn Source.has_joined_by(self, place: Int) -> Bool { @is_here and @place <= place }

// The places of the connected phones, in order.
pub fn places_of(sources: [Source]) -> List<Size> {
  var places =
    sources.filter_map(source => if source.is_here { source.place } else { none }).sorted()
  places.dedup()
  places
}
