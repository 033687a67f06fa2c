// Fits a match's usual plans to its phones' allowances.
part of court

// What turns depend on, and usual plans don't. `balances` has each allowance, less what's spent.
data Terms { balances: Map<Name, Int>, starred: Set<Name> }

// Returns none if the match has no allowances.
fn terms_of(saved: State, id: MatchId) -> Terms? {
  balances = saved.balances(id)
  if balances.is_empty() { none } else { Terms { balances, starred: saved.starred(id) } }
}

// Undoes `ration`. Returns whether that had changed any clip which still isn't ready.
fn Court.unration(edit self, saved: State) -> Bool {
  var was_rationed = false
  for _, edit clip in @clips {
    if not clip.is_rationed or is_ready(saved, @id, clip) { continue }
    clip = Clip { ..clip, plan: :unplanned, begun: Frozen.of([]), is_rationed: false }
    was_rationed = true
  }

  was_rationed
}

fn Court.ration(edit self, saved: State) {
  turns = @turns(saved)
  if @try_usual_plans(saved, turns) { return }

  var budget = @budget(saved)
  for name in turns {
    @clips[name] = @take_turn(saved, @clips[name], budget)
    budget.charge(@clips[name].all_parts())
  }
}

// Returns whether the allowances cover the usual plans, once the capped moments are dropped.
fn Court.try_usual_plans(edit self, saved: State, turns: [Name]) -> Bool {
  var budget = @budget(saved)
  for name in turns {
    if @clips[name].plan is :waiting {
      rationed = @take_turn(saved, @clips[name], budget)
      if rationed.plan is :capped { @clips[name] = rationed }
    }

    parts = @clips[name].all_parts()
    if not budget.short_phones(parts).is_empty() { return false }
    budget.charge(parts)
  }

  true
}

fn Clip.all_parts(self) -> List<Part> {
  if @plan is :parts(parts) { parts.value + @begun.value } else { @begun.value }
}

// The moments that were filmed and aren't ready: starred first, and then by start, end and name.
fn Court.turns(self, saved: State) -> List<Name> {
  starred = saved.starred(@id)
  names: List<Name> = saved.moments_of(@id).filter_map(((name, _)) => {
    clip = @clips[name]
    if clip.plan is :missing or is_ready(saved, @id, clip) { none } else { name }
  })

  names.sorted_by(name => not starred.has(name))
}

// What the first turn starts with. The pieces that are on their way have been set aside.
fn Court.budget(self, saved: State) -> Budget {
  var budget = Budget {}
  for (name, phone) in saved.phones_of(@id) {
    transit = @transit_of(name)
    var free = phone.held
    free.add_all(transit.bytes())
    budget.free[name] = free

    // A phone that's past its allowance can still afford what's free.
    allowance = phone.allowance else continue
    budget.left[name] = max(allowance - transit.spent_after(phone.spent()), 0)
  }

  budget
}

fn Court.take_turn(self, saved: State, clip: Clip, budget: Budget) -> Clip {
  moment = clip.moment
  sources = @sources(saved, moment, budget.free)
  (plan, left_out) = @plan_within(moment, sources, budget)

  var begun = List<Part>()
  if @is_stalled(saved, moment, plan) {
    var rest = copy budget
    if plan is :parts(parts) { rest.charge(parts) }
    begun = rationing.begin(moment, sources, rest, left_out)
  }

  Clip { ..clip, plan, begun: Frozen.of(begun), is_rationed: true }
}

// Returns a filmed moment's plan, and the phones that were left out of it.
fn Court.plan_within(self, moment: Span, sources: [Source], budget: Budget) -> (Plan, Set<Name>) {
  now = rationing.plan(moment, sources, budget)
  if now.parts is some(parts) { return (:parts(Frozen.of(parts)), now.left_out) }
  if sources.all(source => source.turn is not none) { return (:capped, now.left_out) }

  everyone =
    sources.map(source => Source { ..source, turn: @place_in_line(source.camera.phone, moment) })
  later = rationing.plan(moment, everyone, budget)
  (if later.parts is none { :capped } else { :waiting }, now.left_out.union(later.left_out))
}
