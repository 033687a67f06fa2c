// A phone that owes a piece lapses if it stalls, or its connection ends or is replaced. If it keeps
// doing that, it's passed over for the marks that it held up, and only asked as a last resort.
import ./names { MarkId, Name }

// One break in the signal shouldn't move a clip to a costlier camera.
const forgiven_lapses = 1

// A phone's lapses since it last answered for a piece: how many came after each mark, and the marks
// that they held up.
data Tally { counts: Map<MarkId, Int> = Map(), held_up: Set<MarkId> = Set() }

// The phones are in the order that they last lapsed.
pub type Lapses { tallies: Map<Name, Frozen<Tally>> = Map() }

pub fn Lapses.new() -> Lapses { Lapses {} }

// `marks` has each of the match's marks, and whether it was waiting for this phone.
pub fn Lapses.add(edit self, phone: Name, marks: [(MarkId, Bool)]) {
  earlier = @tallies.get(phone)?.value else Tally {}
  var tally = Tally {}
  for (mark, is_held_up) in marks {
    tally.counts[mark] = (earlier.counts.get(mark) else 0) + 1
    if is_held_up or earlier.held_up.has(mark) { _ = tally.held_up.add(mark) }
  }

  @clear(phone)
  @tallies[phone] = Frozen.of(tally)
}

pub fn Lapses.has_any(self, phone: Name) -> Bool { @tallies.has(phone) }

pub fn Lapses.clear(edit self, phone: Name) { @tallies.retain((name, _) => name != phone) }

pub fn Lapses.is_passed_over(self, phone: Name, mark: MarkId) -> Bool {
  @tallies.get(phone) is some(tally)
    and tally.held_up.has(mark)
    and tally.counts.get(mark) is some(count)
    and count > forgiven_lapses
}

// The one that lapsed last is at the end, so a phone that never answers can't keep its place ahead
// of one that now would.
pub fn Lapses.passed_over(self, mark: MarkId) -> List<Name> {
  @tallies.keys().filter(phone => @is_passed_over(phone, mark))
}

pub fn Lapses.place_in_line(self, phone: Name, mark: MarkId) -> Size {
  claim (result > 0) == @is_passed_over(phone, mark)

  if not @is_passed_over(phone, mark) { return 0 }
  1 + (@passed_over(mark).find(phone) else panic("it's passed over"))
}
