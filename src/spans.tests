fn span(start: Int, end: Int) -> Span { Span { start, end } }

fn set_of(spans: [Span]) -> SpanSet {
  var set = SpanSet()
  for each_span in spans { set.add(each_span) }
  set
}

test "spans that overlap or touch are merged" {
  set = set_of([span(20, 30), span(0, 5), span(40, 50), span(5, 8), span(25, 41)])
  expect set.spans == [span(0, 8), span(20, 50)]
  expect set.gaps(span(-2, 60)) == [span(-2, 0), span(8, 20), span(50, 60)]
  expect set.covers(span(20, 50)) and not set.covers(span(7, 9))
}

type Small = Int where 0 <= it < 12

fn between(a: Small, b: Small) -> Span { span(min(a, b), max(a, b) + 1) }

test "gaps are what a plain list of positions lacks" (
  added: List<(Small, Small)>,
  a: Small,
  b: Small,
) {
  spans = added.map(((low, high)) => between(low, high))
  within = between(a, b)
  var lacking = List<Int>(), found = List<Int>()
  for at in within.start..within.end {
    if not spans.any(other => other.start <= at < other.end) { lacking.push(at) }
  }

  for gap in set_of(spans).gaps(within) {
    for at in gap.start..gap.end { found.push(at) }
  }

  expect found == lacking
}
