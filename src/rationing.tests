import ./filming { describe, film, span }
import ./spans { SpanSet }

fn source(
  phone: Name,
  picture: Str,
  frame_size: Int,
  is_here: Bool = true,
  place: Size = 0,
) -> Source {
  camera = Camera { phone, footage: Frozen.of(film(picture, frame_size)), paid_for: SpanSet() }
  Source { camera, held: SpanSet(), is_here, place }
}

fn budget_of(take left: List<(Name, Size)>) -> Budget {
  phones: List<Name> = ["a", "b", "c", "d"]
  Budget { free: Map.of(phones, phone => (phone, SpanSet())), left: Map.of_pairs(left) }
}

fn planned(sources: [Source], budget: Budget) -> Text {
  describe(plan(span(0, 40), sources, budget).parts else return "no clip")
}

test "a clip comes from the cheapest camera that can afford all of it" {
  sources = [source("a", "KKKK", 1), source("b", "KKKK", 2)]
  expect planned(sources, budget_of([("a", 4), ("b", 8)])) == "a 0-40"
  expect planned(sources, budget_of([("a", 3), ("b", 8)])) == "b 0-40"
  expect planned(sources, budget_of([("a", 3), ("b", 7)])) == "no clip"
}

test "a handover isn't moved to make a clip fit" {
  sources = [source("a", "KKK", 1), source("b", " KKK", 2)]
  expect planned(sources, budget_of([("a", 3)])) == "a 0-30, b 30-40"
  expect planned(sources, budget_of([("a", 2)])) == "no clip"
}

test "a phone that's left out still supplies the bytes that an earlier turn paid for" {
  sources = [source("a", "KKKK", 1), source("b", "  KK", 2)]
  var budget = budget_of([("a", 3)])
  budget.charge(plan(span(0, 20), sources, budget).parts else panic("a can afford that"))
  expect budget.left["a"] == 1
  expect planned(sources, budget) == "a 0-20, b 20-40"
}

test "a phone that's passed over is used only if the others can't afford it" {
  sources = [source("a", "KKKK", 1, place: 1), source("b", "KKKK", 2)]
  expect planned(sources, budget_of([("b", 8)])) == "b 0-40"
  expect planned(sources, budget_of([("b", 7)])) == "a 0-40"
}

test "a phone that can't afford all its stretches is asked for none, and the others keep theirs" {
  sources = [source("a", "K K", 1), source("b", " K", 2), source("c", "   K", 3, is_here: false)]
  expect describe(begin(span(0, 40), sources, budget_of([("a", 2)]), Set()))
    == "a 0-10, b 10-20, a 20-30"
  expect describe(begin(span(0, 40), sources, budget_of([("a", 1)]), Set())) == "b 10-20"
}

test "a moment is begun without the phones that were left out" {
  sources = [source("a", "KK", 1), source("b", "KK", 2), source("c", "  KK", 3, is_here: false)]
  expect describe(begin(span(0, 40), sources, budget_of([]), Set.of(["a"]))) == "b 0-20"
  expect begin(span(0, 40), sources, budget_of([]), Set.of(["c"])).is_empty()
}

fn named(take unnamed: Source) -> Source {
  Source { ..unnamed, camera: Camera { ..unnamed.camera, is_named: true } }
}

test "a named phone supplies a clip just if it can afford all of it" {
  sources = [source("a", "KKKK", 1), named(source("b", "KKKK", 2))]
  expect planned(sources, budget_of([("b", 8)])) == "b 0-40"
  expect planned(sources, budget_of([("b", 7)])) == "a 0-40"
}

test "naming a phone doesn't lose a clip in parts that the allowances would have covered" {
  sources = [source("a", "KKK", 1), named(source("b", " KKK", 2))]
  expect planned(sources, budget_of([("b", 6)])) == "a 0-10, b 10-40"
  expect planned(sources, budget_of([("b", 5)])) == "a 0-30, b 30-40"
  expect planned(sources, budget_of([("b", 1)])) == "no clip"
}
