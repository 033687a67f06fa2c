// What's saved, and the rules for changing it.
import server/rules
import server/saved_state
import server/store
import ./names { MatchId, Name }
import ./rejection { Rejection }

const max_matches_per_scorer = 1_000

data Match { name: Name, scorer: Text }
data MatchIndexes { name: store.Index<Text>, scorer: store.Index<Text> }

MatchIndexes is store.Indexes<MatchId, Match> {
  fn add_keys(edit self, _id: MatchId, row: Match) {
    @name.add_unique(row.name)
    @scorer.add(row.scorer)
  }
}

pub type State {
  matches_opened: Int = 0,
  matches: store.Table<MatchId, Match, store.InMemory, MatchIndexes> = store.Table(),
}

pub State is store.Tables

pub State is saved_state.Stored {
  fn rules(_before: State, _after: State, edit _tx: saved_state.Tx) {}
}

pub const database = saved_state.Database<State>.new()

// Runs `apply` on a draft of the State, and waits until its edits are on disk. If it fails, they're
// discarded.
pub fn save<T: Copy + Owned>(apply: pure fn(edit State) -> T fails Rejection uses nothing) -> T {
  database.change(rules.no_caller(), (state, _) => apply(edit state))
}

// ## Matches

// Returns the scorer's match of that name, and creates it if there's none.
pub fn State.open_match(edit self, scorer: Str, name: Name) -> MatchId {
  if @matches.find(it => it.name, name) is some((id, found)) {
    if found.scorer != scorer { fail Rejection.denied }
    return id
  }

  if @matches.count_by(it => it.scorer, scorer) >= max_matches_per_scorer { fail Rejection.full }
  @matches_opened += 1
  id = MatchId(@matches_opened)
  @matches.insert(id, Match { name, scorer })
  id
}
