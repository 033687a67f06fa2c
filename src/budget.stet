// What's left of the phones' allowances, as moments take turns to use them. The usual plans are
// made from a budget that has no allowances.
import ./names { Name }
import ./planner { Part }
import ./spans { Span, SpanSet }

// `free` has each phone's bytes that are held, on their way or due for an earlier turn. `left` has
// only the phones with an allowance.
pub data Budget {
  held: Map<Name, SpanSet> = Map(),
  free: Map<Name, SpanSet> = Map(),
  left: Map<Name, Size> = Map(),
}

pub spec fn Budget.is_free(self, phone: Name, bytes: Span) -> Bool {
  @free.get(phone) is some(free) and every at in bytes.start..bytes.end { free.has(at) }
}

pub spec fn Budget.is_share_free(self, phone: Name, parts: [Part]) -> Bool {
  every part in parts { part.phone != phone or @is_free(phone, part.shot.bytes) }
}

// What a phone's share of these parts would add to its upload.
fn Budget.cost(self, phone: Name, parts: [Part]) -> Int {
  claim if @is_share_free(phone, parts) { result == 0 }
  claim if parts is [part] {
    shot = part.shot.bytes
    result == if part.phone == phone { @free[phone].count_lacking(shot.start, shot.end) } else { 0 }
  }

  var bytes = SpanSet()
  for done, part in parts {
    invariant if @is_share_free(phone, parts) {
      every at: Int {
        if bytes.has(at) { @free.get(phone) is some(free) and free.has(at) }
      }
    }

    invariant if done == 0 { bytes.spans.is_empty() }
    invariant if done == 1 {
      if parts[0].phone == phone {
        bytes.spans == [parts[0].shot.bytes]
      } else {
        bytes.spans.is_empty()
      }
    }

    if part.phone == phone { bytes.add(part.shot.bytes) }
  }

  prove if @is_share_free(phone, parts) {
    every span in bytes.spans {
      @is_free(phone, span) and @free[phone].count_lacking(span.start, span.end) == 0
    }
  }

  bytes.size_outside(@free[phone])
}

pub spec fn Budget.covers(self, phone: Name, bytes: Span) -> Bool {
  if @left.get(phone) is some(left) {
    @free.get(phone) is some(free) and free.count_lacking(bytes.start, bytes.end) <= left
  } else {
    true
  }
}

pub fn Budget.can_afford(self, phone: Name, parts: [Part]) -> Bool {
  claim if @is_share_free(phone, parts) { result }
  claim if parts is [part] {
    result == (part.phone != phone or @covers(phone, part.shot.bytes))
  }

  @left.get(phone) is not some(left) or @cost(phone, parts) <= left
}

// The phones that can't afford their whole shares.
pub fn Budget.short_phones(self, parts: [Part]) -> List<Name> {
  claim every phone in result { not @is_share_free(phone, parts) }
  claim if parts is [part] {
    every phone in result { phone == part.phone and not @covers(phone, part.shot.bytes) }
  }

  @left.keys().filter(phone => not @can_afford(phone, parts))
}

// Sets aside some parts that the phones can afford. Their bytes are then free to later turns.
pub fn Budget.charge(edit self, parts: [Part]) {
  for phone in @left.keys() { @left[phone] -= @cost(phone, parts) }
  for part in parts { @free[part.phone].add(part.shot.bytes) }
}

// All that matters about a budget to a moment that can use only `bytes` of this phone's footage.
pub data Stake { phone: Name, bytes: Span, unheld_size: Int, unpaid: List<Span>, spendable: Int }

pub fn Budget.stake(self, phone: Name, bytes: Span) -> Stake {
  unpaid = @free[phone].gaps(bytes)
  full_cost = unpaid.sum(gap => gap.size())
  spendable = if @left.get(phone) is some(left) { min(left, full_cost) } else { full_cost }
  Stake { phone, bytes, unheld_size: @held[phone].gap_size(bytes), unpaid, spendable }
}
