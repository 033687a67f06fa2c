// Stretches of bytes or of time, and sets of them.
import bytes { Bytes }

// From `start` up to, but not including, `end`.
pub data Span { start: Int, end: Int } where start < end

pub fn Span.size(self) -> Int { @end - @start }

pub spec fn Span.has(self, at: Int) -> Bool { @start <= at < @end }

pub fn Span.overlaps(self, other: Span) -> Bool { @start < other.end and other.start < @end }

pub fn Span.overlap_with(self, other: Span) -> Span? {
  if not @overlaps(other) { return none }
  Span { start: max(@start, other.start), end: min(@end, other.end) }
}

pub fn Span.contains(self, other: Span) -> Bool { @start <= other.start and other.end <= @end }

pub type SpanSet { pub readonly spans: List<Span> = [] }
  // The spans are in order, and any that would overlap or touch have been merged.
  claim every i in 1..@spans.size { @spans[i - 1].end < @spans[i].start }

pub SpanSet is Bytes

pub fn SpanSet.new() -> SpanSet { SpanSet {} }

pub spec fn SpanSet.has(self, at: Int) -> Bool {
  any span in @spans { span.has(at) }
}

pub fn SpanSet.size(self) -> Int { @spans.sum(span => span.size()) }

// Each of the first `count` spans is apart from all those before it, and not just from the last.
proof fn all_apart(spans: [Span], count: Int) {
  require count <= spans.size, every i in 1..spans.size { spans[i - 1].end < spans[i].start }
  claim every i in 0..count {
    every j in 0..i { spans[j].end < spans[i].start }
  }

  if count > 0 { all_apart(spans, count - 1) }
}

pub fn SpanSet.add(edit self, span: Span) {
  claim every at: Int { @has(at) == ((old self).has(at) or span.has(at)) }
  claim if (old @spans).is_empty() { @spans == [span] }

  first = @spans.partition_point(other => other.end < span.start)
  after = @spans.partition_point(other => other.start <= span.end)
  if first == after { return @spans.insert(first, span) }

  @spans[first] = Span {
    start: min(span.start, @spans[first].start),
    end: max(span.end, @spans[after - 1].end),
  }

  @spans.remove_range(first + 1, after)
}

pub fn SpanSet.add_all(edit self, other: SpanSet) {
  claim every at: Int { @has(at) == ((old self).has(at) or other.has(at)) }

  for span in other.spans { @add(span) }
}

// Returns the first stretch of `within` that the set lacks, or none if it has all of it.
pub fn SpanSet.first_gap(self, within: Span) -> Span? {
  claim if result is none {
    every at: Int {
      if within.has(at) { @has(at) }
    }
  }

  claim if result is some(gap) {
    within.start <= gap.start
      and gap.end <= within.end
      and not @has(gap.start)
      and (gap.end == within.end or @has(gap.end))
      and every at: Int {
        if gap.has(at) { not @has(at) }
      }
      and every at: Int {
        if within.start <= at < gap.start { @has(at) }
      }
  }

  proof all_apart(@spans, @spans.size)
  var start = within.start, next = @spans.partition_point(span => span.end <= within.start)
  if next < @spans.size and @spans[next].start <= start {
    start = @spans[next].end
    next += 1
  }

  if start >= within.end { return none }
  Span {
    start,
    end: if next < @spans.size { min(within.end, @spans[next].start) } else { within.end },
  }
}

pub fn SpanSet.covers(self, span: Span) -> Bool {
  claim result == every at: Int {
    if span.has(at) { @has(at) }
  }

  @first_gap(span) is none
}

pub fn SpanSet.overlaps(self, span: Span) -> Bool {
  claim result == any at: Int { span.has(at) and @has(at) }

  gap = @first_gap(span)
  prove if gap != span {
    @has(span.start) or (gap is some(it) and span.has(it.end) and @has(it.end))
  }

  gap != span
}

// How many positions from `start` up to `end` the set lacks.
pub spec fn SpanSet.count_lacking(self, start: Int, end: Int) -> Int {
  range_list(start, end).count(at => not @has(at))
}

// Returns every stretch of `within` that the set lacks, in order.
pub fn SpanSet.gaps(self, within: Span) -> List<Span> {
  claim every at: Int {
    (any gap in result { gap.has(at) }) == (within.has(at) and not @has(at))
  }

  claim every i in 0..result.size {
    every j in 0..i { result[j].end < result[i].start }
  }

  claim result.sum(gap => gap.end - gap.start) == @count_lacking(within.start, within.end)

  var gaps = List<Span>(), rest = within
  while @first_gap(rest) is some(gap) {
    invariant within.start <= rest.start and rest.end == within.end
    invariant every at: Int {
      (any earlier in gaps { earlier.has(at) })
        == (within.start <= at < rest.start and not @has(at))
    }

    invariant gaps.sum(earlier => earlier.end - earlier.start)
      == @count_lacking(within.start, rest.start)

    prove @count_lacking(rest.start, gap.start) == 0
    prove @count_lacking(gap.start, gap.end) == gap.end - gap.start
    gaps.push(gap)
    if gap.end == rest.end { break }
    rest.start = gap.end
  }

  gaps
}

// Returns how much of `within` the set lacks.
pub fn SpanSet.gap_size(self, within: Span) -> Int {
  claim result == @count_lacking(within.start, within.end)

  // This is asked of single frames, so the usual cases make no list.
  first = @first_gap(within) else return 0
  if first == within { return within.size() }
  @gaps(within).sum(gap => gap.size())
}

pub spec fn SpanSet.count_outside(self, other: SpanSet) -> Int {
  @spans.sum(span => other.count_lacking(span.start, span.end))
}

// Returns how much of this set the other lacks.
pub fn SpanSet.size_outside(self, other: SpanSet) -> Int {
  claim result == @count_outside(other)

  @spans.sum(span => other.gap_size(span))
}
