// What's left of the phones' allowances, as moments take turns to use them.
import ./names { Name }
import ./planner { Part }
import ./spans { SpanSet }

// `free` has each phone's bytes that are held, on their way or due for an earlier turn. `left` has
// only the phones with an allowance.
pub data Budget { free: Map<Name, SpanSet> = Map(), left: Map<Name, Size> = Map() }

// What a phone's share of these parts would add to its upload.
fn Budget.cost(self, phone: Name, parts: [Part]) -> Int {
  var bytes = SpanSet()
  for part in parts {
    if part.phone == phone { bytes.add(part.shot.bytes) }
  }

  bytes.size_outside(@free[phone])
}

pub fn Budget.can_afford(self, phone: Name, parts: [Part]) -> Bool {
  @left.get(phone) is not some(left) or @cost(phone, parts) <= left
}

// The phones that can't afford their whole shares.
pub fn Budget.short_phones(self, parts: [Part]) -> List<Name> {
  @left.keys().filter(phone => not @can_afford(phone, parts))
}

// Sets aside some parts that the phones can afford. Their bytes are then free to later turns.
pub fn Budget.charge(edit self, parts: [Part]) {
  for phone in @left.keys() { @left[phone] -= @cost(phone, parts) }
  for part in parts { @free[part.phone].add(part.shot.bytes) }
}
