// Chooses cameras for a match's moments all together, so that they share what footage they can.
import ./names { Name }
import ./planner { Part }
import ./spans { Span, SpanSet }

// A moment, and the smallest shot of it from each camera that could supply it whole.
pub data Offers { moment: Span, parts: Frozen<List<Part>> }

// The cheapest way to show the moments up to one of them, if that one is to have `part`. `previous`
// is its place among the ways for the moment before.
data Way { part: Part, new_bytes: Int, previous: Int? }

// Returns parts that hold every moment that has an offer, and add the fewest bytes to `paid_for`.
pub fn cheapest_parts(offers: [Offers], paid_for: Map<Name, SpanSet>) -> List<Part> {
  // If two of these moments' shots overlap, they hold all the moments between them too. So a moment
  // only has to consider sharing with the one before it.
  var ways_by_moment = List<List<Way>>()
  for offered in outermost(offers) {
    earlier = ways_by_moment.last() else []
    ways = offered.parts.map(part => cheapest_way(earlier, part, paid_for[part.phone]))
    ways_by_moment.push(ways)
  }

  var parts = List<Part>(), chosen = ways_by_moment.last()?.find_min_by(way => way.new_bytes)
  for ways in reverse ways_by_moment {
    way = ways[chosen else panic("each of these moments has an offer")]
    parts.push(way.part)
    chosen = way.previous
  }

  parts
}

// Leaves out each moment that's inside another, since that one's shot will hold it. The rest are in
// order of both their starts and their ends.
fn outermost(offers: [Offers]) -> List<Offers> {
  var kept = List<Offers>()
  for offered in offers.sorted_by(it => (it.moment.start, -it.moment.end)) {
    is_inside = kept.last() is some(last) and offered.moment.end <= last.moment.end
    if not (is_inside or offered.parts.is_empty()) { kept.push(offered) }
  }

  kept
}

fn cheapest_way(earlier: [Way], part: Part, paid_for: SpanSet) -> Way {
  bytes = part.shot.bytes
  alone = paid_for.gap_size(bytes)
  totals = earlier.map(way => {
    shared_end = way.part.shot.bytes.end
    if way.part.phone != part.phone or shared_end <= bytes.start { return way.new_bytes + alone }
    way.new_bytes + alone - paid_for.gap_size(Span { start: bytes.start, end: shared_end })
  })

  Way { part, new_bytes: totals.min() else alone, previous: totals.find_min_by(total => total) }
}
