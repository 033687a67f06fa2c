// Fits a match's usual plans to its phones' allowances.
part of court

// What turns depend on, and usual plans don't. `balances` has each allowance, less what's spent.
data Terms { balances: Map<Name, Int>, starred: Set<Name> }

// Returns none if the match has no allowances.
fn terms_of(saved: State, id: MatchId) -> Terms? {
  balances = saved.balances(id)
  if balances.is_empty() { none } else { Terms { balances, starred: saved.starred(id) } }
}

// What a moment got at its turn, and all that this depended on of the budget. Any change makes
// every moment take its turn again, and this saves reading the index for most of them.
data Turn { plan: Plan, stakes: List<Stake> }

// Undoes `ration`. Returns whether that had changed any clip which still isn't ready.
fn Court.unration(edit self, saved: State) -> Bool {
  claim @keeps_clips_of(old self, saved)
  claim if (old self).has_no_stale_clips(saved) { @has_no_stale_clips(saved) }

  recent = @recent_pieces()
  var was_rationed = false
  for _, edit clip in @clips {
    if clip.usual is none or is_ready(saved, @id, clip) { continue }
    clip = clip.as_usual(recent)
    was_rationed = true
  }

  was_rationed
}

// The pieces that are on their way, or have been since plans were last made.
fn Court.recent_pieces(self) -> Map<Name, SpanSet> {
  var recent = Map.of_pairs(@transits.map((phone, transit) => (phone, transit.bytes())))
  for (phone, piece) in @settled { recent.get_or_insert(phone, SpanSet()).add(piece) }

  recent
}

// The usual plan didn't foresee the pieces that turns have asked for, and may do better with them.
// A clip that has offers needn't be marked, since its camera is always chosen again.
fn Clip.as_usual(self, recent: Map<Name, SpanSet>) -> Clip {
  var usual = @usual else return self
  if @offers.is_empty()
      and @turn is some(turn)
      and turn.stakes.any(stake => has_any(recent, stake.phone, stake.bytes)) {
    usual = Plan { outcome: :unplanned }
  }

  Clip { ..self, plan: usual, usual: none }
}

fn Clip.following(self, turn: Frozen<Turn>) -> Clip {
  proved require is_sound(@moment, turn.plan)

  Clip { ..self, plan: turn.plan, usual: @usual else @plan, turn }
}

// Usual plans that weren't just made may count on a piece that didn't come. So their cameras are
// chosen again before they're given up.
fn Court.ration(edit self, saved: State, were_just_made: Bool) {
  proved require @has_no_stale_clips(saved) and @has_every_moment(saved)
  claim @keeps_clips_of(old self, saved)

  var are_fresh = were_just_made
  loop {
    invariant @keeps_clips_of(old self, saved)

    var dropped = Map<Name, SpanSet>()
    is_covered = @try_usual_plans(saved, edit dropped)
    was_shared = @stop_sharing(saved, dropped)
    if is_covered and not was_shared { return }

    if are_fresh and not was_shared {
      turn_count = @turn_order(saved).size
      @take_turns(saved)
      if @turn_order(saved).size == turn_count { return }

      // A clip was cut from what the server holds, and the others' usual plans may fit without it.
      _ = @unration(saved)
    }

    @plan_as_usual(saved, [])
    are_fresh = true
  }
}

// Returns whether the allowances cover the usual plans. It caps the waiting moments that can't be
// afforded, and adds what was to be begun of them to `dropped`.
fn Court.try_usual_plans(edit self, saved: State, edit dropped: Map<Name, SpanSet>) -> Bool {
  claim @keeps_clips_of(old self, saved)

  var budget = @budget(saved)
  for name in @turn_order(saved) {
    clip = @clips[name]
    if clip.plan.outcome is :waiting | :capped {
      turn = @take_turn(saved, clip, budget)
      if turn.plan.outcome is :capped {
        add_bytes(edit dropped, clip.plan.begun)
        @clips[name] = clip.following(turn)
      } else if clip.plan.outcome is :capped {
        return false  // It can be afforded only if the others don't share its footage.
      } else {
        @clips[name] = Clip { ..clip, turn }
      }
    }

    parts = @clips[name].plan.all_parts()
    if not budget.short_phones(parts).is_empty() { return false }
    budget.charge(parts)
  }

  true
}

// A clip may have been given a costlier camera to share footage that's no longer wanted. Returns
// whether any has to be chosen again.
fn Court.stop_sharing(edit self, saved: State, dropped: Map<Name, SpanSet>) -> Bool {
  claim @keeps_clips_of(old self, saved)

  var was_shared = false
  for _, edit clip in @clips {
    shares = clip.plan.all_parts().any(part => has_any(dropped, part.phone, part.shot.bytes))
    if not shares or is_ready(saved, @id, clip) { continue }
    if clip.offers.is_empty() { clip = Clip { ..clip, plan: Plan { outcome: :unplanned } } }

    was_shared = true
  }

  was_shared
}

fn has_any(by_phone: Map<Name, SpanSet>, phone: Name, bytes: Span) -> Bool {
  by_phone.get(phone) is some(set) and set.overlaps(bytes)
}

fn Court.take_turns(edit self, saved: State) {
  claim @keeps_clips_of(old self, saved)

  var budget = @budget(saved)
  for name in @turn_order(saved) {
    clip = @clips[name]
    @clips[name] = clip.following(@take_turn(saved, clip, budget))
    budget.charge(@clips[name].plan.all_parts())
  }
}

// The moments that were filmed and aren't ready: starred first, and then by start, end and name.
fn Court.turn_order(self, saved: State) -> List<Name> {
  claim every name in result {
    @clips.get(name) is some(clip) and not is_ready(saved, @id, clip)
  }

  starred = saved.starred(@id)
  names: List<Name> = saved.moments_of(@id).filter_map(((name, _)) => {
    clip = @clips[name]
    if clip.plan.outcome is :missing or is_ready(saved, @id, clip) { none } else { name }
  })

  names.sorted_by(name => not starred.has(name))
}

// What the first turn starts with. The pieces that are on their way have been set aside.
fn Court.budget(self, saved: State) -> Budget {
  var budget = Budget {}
  for (name, phone) in saved.phones_of(@id) {
    transit = @transit_of(name)
    var free = phone.held
    free.add_all(transit.bytes())
    budget.held[name] = phone.held
    budget.free[name] = free

    // A phone that's past its allowance can still afford what's free.
    allowance = phone.allowance else continue
    budget.left[name] = max(allowance - transit.spent_after(phone.spent()), 0)
  }

  budget
}

fn Court.take_turn(self, saved: State, clip: Clip, budget: Budget) -> Frozen<Turn> {
  claim is_sound(clip.moment, result.plan)

  if clip.turn is some(last) and last.stakes.all(it => it == budget.stake(it.phone, it.bytes)) {
    return last
  }

  moment = clip.moment
  sources = @sources(saved, clip, budget)
  (outcome, left_out) = plan_within(moment, sources, budget)

  var begun = List<Part>()
  if @is_stalled(saved, clip.mark, outcome) {
    var rest = copy budget
    if outcome is :parts(parts) { rest.charge(parts) }
    begun = rationing.begin(moment, sources, rest, left_out)
  }

  stakes = sources.filter_map(source => {
    budget.stake(source.camera.phone, try source.camera.footage.bytes())
  })

  Frozen.of(Turn { plan: Plan { outcome, begun: Frozen.of(begun) }, stakes })
}

// Returns a filmed moment's outcome, and the phones that were left out of it.
fn plan_within(moment: Span, sources: [Source], budget: Budget) -> (Outcome, Set<Name>) {
  claim if result.0 is :parts(parts) { planner.show_all(parts, moment) }

  // A moment isn't capped if one phone filmed it all and can afford it, even one that's away.
  claim if result.0 is :capped and rationing.are_consistent(sources, budget) {
    every source in sources { not rationing.can_supply(source, moment, budget) }
  }

  now = rationing.plan(moment, sources, budget)
  if now.parts is some(parts) { return (:parts(Frozen.of(parts)), now.left_out) }
  if sources.all(source => source.is_here) { return (:capped, now.left_out) }

  everyone = sources.map(source => Source { ..source, is_here: true })
  later = rationing.plan(moment, everyone, budget)
  (if later.parts is none { :capped } else { :waiting }, now.left_out.union(later.left_out))
}
