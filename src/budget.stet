// What's left of the phones' allowances, as moments take turns to use them.
import ./names { Name }
import ./planner { Part }
import ./spans { Span, SpanSet }

// `free` has each phone's bytes that are held, on their way or due for an earlier turn. `left` has
// only the phones with an allowance.
pub data Budget {
  held: Map<Name, SpanSet> = Map(),
  free: Map<Name, SpanSet> = Map(),
  left: Map<Name, Size> = Map(),
}

// What a phone's share of these parts would add to its upload.
fn Budget.cost(self, phone: Name, parts: [Part]) -> Int {
  var bytes = SpanSet()
  for part in parts {
    if part.phone == phone { bytes.add(part.shot.bytes) }
  }

  bytes.size_outside(@free[phone])
}

pub fn Budget.can_afford(self, phone: Name, parts: [Part]) -> Bool {
  @left.get(phone) is not some(left) or @cost(phone, parts) <= left
}

// The phones that can't afford their whole shares.
pub fn Budget.short_phones(self, parts: [Part]) -> List<Name> {
  @left.keys().filter(phone => not @can_afford(phone, parts))
}

// Sets aside some parts that the phones can afford. Their bytes are then free to later turns.
pub fn Budget.charge(edit self, parts: [Part]) {
  for phone in @left.keys() { @left[phone] -= @cost(phone, parts) }
  for part in parts { @free[part.phone].add(part.shot.bytes) }
}

// All that matters about a budget to a moment that can use only `bytes` of this phone's footage.
pub data Stake { phone: Name, bytes: Span, unheld_size: Int, unpaid: List<Span>, spendable: Int }

pub fn Budget.stake(self, phone: Name, bytes: Span) -> Stake {
  unpaid = @free[phone].gaps(bytes)
  full_cost = unpaid.sum(gap => gap.size())
  spendable = if @left.get(phone) is some(left) { min(left, full_cost) } else { full_cost }
  Stake { phone, bytes, unheld_size: @held[phone].gap_size(bytes), unpaid, spendable }
}

pub fn Stake.overlaps(self, by_phone: Map<Name, SpanSet>) -> Bool {
  by_phone.get(@phone) is some(bytes) and bytes.overlaps(@bytes)
}
