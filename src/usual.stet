// Makes a match's usual plans, which are the ones that it would have without allowances.
part of court

// Plans as if no phone had an allowance.
fn Court.plan_as_usual(edit self, saved: State, unplanned: [(Name, Span)]) {
  proved require @has_no_stale_clips(saved)
  proved require every (name, moment) in unplanned {
    saved.moment(@id, name) == moment and not @clips.has(name)
  }

  proved require every name: Name {
    if saved.moment(@id, name) is some(moment) { @clips.has(name) or unplanned.has((name, moment)) }
  }

  claim @has_no_stale_clips(saved)
  claim @has_every_moment(saved)
  claim every name, clip in old @clips {
    if is_ready(saved, @id, clip) { @clips.get(name) == clip }
  }

  var budget = @unlimited_budget(saved)
  spec kept = @clips
  for done, (name, moment) in unplanned {
    invariant every other, clip in kept { @clips.get(other) == clip }

    // Each moment that's done has a clip.
    invariant every i in 0..done { @clips.has(unplanned[i].0) }
    invariant @has_no_stale_clips(saved)

    clip = Clip { mark: saved.mark_id(@id, name), moment, named: saved.named_phone(@id, name) }
    @clips[name] = Clip { ..clip, offers: @offers_for(saved, clip, budget) }
  }

  // Every moment now has its clip, and the rest only changes their plans.
  prove @has_every_moment(saved)

  // A moment that no camera has whole goes first, and makes use of what the others would need
  // without it.
  @add_shared_bytes(saved, edit budget.free)
  @plan_where(
    saved,
    edit budget,
    clip => clip.offers.is_empty() and clip.plan.outcome is :unplanned,
  )

  // The others can then share its footage. Any of them may have to change camera.
  budget = @unlimited_budget(saved)
  @add_shared_bytes(saved, edit budget.free)
  chosen = budget.free
  @plan_where(saved, edit budget, clip => not (clip.offers.is_empty() or is_within(clip, chosen)))
}

// Plans the clips that are due and aren't ready. Each can share the footage of those before it.
fn Court.plan_where(edit self, saved: State, edit budget: Budget, is_due: fn(Clip) -> Bool) {
  proved require @can_plan_from(saved, budget)
  claim @keeps_clips_of(old self, saved)

  for name, clip in copy @clips {
    if not is_due(clip) or is_ready(saved, @id, clip) { continue }
    plan = @plan_for(saved, clip, budget)
    if plan.outcome is :parts(parts) { add_bytes(edit budget.free, parts) }
    add_bytes(edit budget.free, plan.begun)
    @clips[name] = Clip { ..clip, plan }
  }
}

fn is_within(clip: Clip, by_phone: Map<Name, SpanSet>) -> Bool {
  clip.plan.outcome is :parts(parts)
    and parts.all(part => by_phone[part.phone].covers(part.shot.bytes))
}

// The budget has each of the match's phones, and the server does have the bytes that it calls held.
spec fn Court.can_plan_from(self, saved: State, budget: Budget) -> Bool {
  (every phone: Name { budget.free.has(phone) or not saved.has_phone(@id, phone) })
    and every phone, held in budget.held {
      every at: Int { saved.is_held(@id, phone, at) or not held.has(at) }
    }
}

// A phone's bytes are free if the server has them, or will get them whichever offers it takes.
fn Court.unlimited_budget(self, saved: State) -> Budget {
  claim @can_plan_from(saved, result)

  held = Map.of(saved.phones_of(@id), ((name, phone)) => (name, phone.held))
  var paid_for = copy held
  for _, clip in @clips {
    if clip.offers.is_empty() and clip.plan.outcome is :parts(parts) {
      add_bytes(edit paid_for, parts)
    }

    if is_begun(saved, @id, clip) { add_bytes(edit paid_for, clip.plan.begun) }
  }

  for phone, _ in @links {
    if @asked_of(phone) is some(span) { paid_for.get_or_insert(phone, SpanSet()).add(span) }
  }

  Budget { held, free: paid_for }
}

// Adds the offers of named phones, and the fewest bytes that would then finish the other clips that
// have offers. The planner then finds those bytes free, and so cuts the clips from them.
fn Court.add_shared_bytes(self, saved: State, edit paid_for: Map<Name, SpanSet>) {
  claim every phone, _ in old paid_for { paid_for.has(phone) }

  var offers = List<Offers>()
  for _, clip in @clips {
    if is_ready(saved, @id, clip) { continue }
    if clip.named_offer() is some(part) {
      add_bytes(edit paid_for, [part])
    } else {
      offers.push(Offers { moment: clip.moment, parts: clip.offers })
    }
  }

  parts = sharing.cheapest_parts(offers, paid_for)
  add_bytes(edit paid_for, parts)
}

fn Clip.named_offer(self) -> Part? {
  named = try @named
  @offers.first_where(part => part.phone == named)
}

fn add_bytes(edit by_phone: Map<Name, SpanSet>, parts: [Part]) {
  claim every phone, _ in old by_phone { by_phone.has(phone) }

  for part in parts {
    by_phone.get_or_insert(part.phone, SpanSet()).add(part.shot.bytes)
  }
}

// ## One moment

// The phone has the shot, and either it's connected or the server has the bytes.
spec fn Court.can_supply(self, saved: State, moment: Span, phone: Name, shot: Shot) -> Bool {
  saved.footage(@id, phone, moment).can_play(shot)
    and (@links.has(phone) or saved.holds(@id, phone, shot.bytes))
}

spec fn Court.can_ask_for_whole(self, saved: State, clip: Clip, phone: Name) -> Bool {
  saved.has_phone(@id, phone)
    and saved.footage(@id, phone, clip.moment).has_whole(clip.moment)
    and @links.has(phone)
    and not @lapses.is_passed_over(phone, clip.mark)
}

spec fn Court.can_supply_all(self, saved: State, moment: Span, cameras: [Camera]) -> Bool {
  every camera in cameras {
    every shot: Shot {
      if camera.footage.can_play(shot) { @can_supply(saved, moment, camera.phone, shot) }
    }
  }
}

fn Court.plan_for(self, saved: State, clip: Clip, budget: Budget) -> Plan {
  proved require @can_plan_from(saved, budget)
  claim if result.outcome is :parts(parts) { planner.show_all(parts, clip.moment) }
  claim if result.outcome is :parts(parts) {
    every part in parts { @can_supply(saved, clip.moment, part.phone, part.shot) }
  }

  // No other camera is used if the named phone has it all and is within reach, whatever's paid for.
  claim if clip.named is some(phone) and @can_ask_for_whole(saved, clip, phone) {
    result.outcome is :parts(parts) and parts.size == 1 and parts[0].phone == phone
  }

  // A moment is missing only if there's an instant of it that none of the match's phones can play.
  claim if result.outcome is :missing {
    any at: Int {
      clip.moment.has(at) and every phone: Name {
        every shot: Shot {
          if saved.has_phone(@id, phone) and saved.footage(@id, phone, clip.moment).can_play(shot) {
            not shot.time.has(at)
          }
        }
      }
    }
  }

  // A moment that nobody filmed isn't left waiting for ever.
  claim if result.outcome is :waiting {
    every at in clip.moment.start..clip.moment.end {
      any phone: Name {
        any shot: Shot {
          saved.footage(@id, phone, clip.moment).can_play(shot) and shot.time.has(at)
        }
      }
    }
  }

  if planner.plan(clip.moment, @reachable_cameras(saved, clip, budget)) is some(parts) {
    return Plan { outcome: :parts(Frozen.of(parts)) }
  }

  sources = @sources(saved, clip, budget)
  outcome = fallback(clip.moment, sources)
  if not @is_stalled(saved, clip.mark, outcome) { return Plan { outcome } }
  Plan { outcome, begun: Frozen.of(begin(clip.moment, sources, outcome)) }
}

// The outcome of a moment that can't be finished by the phones at the front of the line.
fn fallback(moment: Span, sources: [Source]) -> Outcome {
  claim match result {
    :parts(parts) => planner.show_all(parts, moment)
      and every part in parts { lineup.is_within_reach(part, sources) }
    :waiting => every at in moment.start..moment.end {
      any source in sources { source.camera.footage.shows(at) }
    }
    :missing => any at: Int {
      moment.has(at) and every source in sources { not source.camera.footage.shows(at) }
    }
    :capped | :unplanned => false
  }

  if lineup.plan_with_last_resorts(moment, sources) is some(parts) {
    return :parts(Frozen.of(parts))
  }

  // Any clip will do to show that it was filmed, and naming no camera finds one sooner.
  cameras = sources.map(source => source.camera.unnamed())
  if planner.plan(moment, cameras) is none { :missing } else { :waiting }
}

// The plan needs a phone that's absent, or one that's passed over and so may never answer.
fn Court.is_stalled(self, saved: State, mark: MarkId, outcome: Outcome) -> Bool {
  :parts(parts) = outcome else return outcome is :waiting
  @lapses.passed_over(mark).any(phone => is_owed(saved, @id, parts, phone))
}

// What the connected phones are to upload of a stalled moment. Its own parts' bytes are free.
fn begin(moment: Span, take sources: List<Source>, outcome: Outcome) -> List<Part> {
  // This only saves going through the absent phones' frames.
  is_one_here = sources.any(source => {
    source.is_here and source.camera.footage.frames.any(frame => frame.time.overlaps(moment))
  })

  if not is_one_here { return [] }

  if outcome is :parts(parts) {
    for edit source in sources {
      add_bytes_of(edit source.camera.paid_for, parts, source.camera.phone)
    }
  }

  stretches.plan(moment, sources)
}

// ## Reading the indexes

fn Clip.camera(self, phone: Name, take filmed: Footage, paid_for: SpanSet) -> Camera {
  Camera { phone, footage: Frozen.of(filmed), paid_for, is_named: @named == phone }
}

fn Court.sources(self, saved: State, clip: Clip, budget: Budget) -> List<Source> {
  claim every phone, _ in budget.free {
    any source in result { source.camera.phone == phone }
  }

  claim every source in result {
    phone = source.camera.phone
    identical(source.camera.footage.value, saved.footage(@id, phone, clip.moment))
      and budget.held.get(phone) == source.held
      and source.is_here == @links.has(phone)
  }

  budget.free.map((phone, free) => Source {
    camera: clip.camera(phone, saved.footage(@id, phone, clip.moment), free),
    held: budget.held[phone],
    is_here: @is_here(phone),
    place: @lapses.place_in_line(phone, clip.mark),
  })
}

// What a phone can supply before any last resort joins in, which is all that most plans need. Going
// through `sources` would be slower, since that reads every index, and freezing footage copies it.
fn Court.reachable_footage(self, saved: State, clip: Clip, phone: Name, budget: Budget) -> Footage {
  held = budget.held[phone]
  has_joined = @is_here(phone) and not @lapses.is_passed_over(phone, clip.mark)
  match lineup.supply(has_joined, held) {
    :all_it_filmed => saved.footage(@id, phone, clip.moment)
    :its_uploads => saved.footage(@id, phone, clip.moment).within(held)
    :nothing => Footage()
  }
}

fn Court.reachable_cameras(self, saved: State, clip: Clip, budget: Budget) -> List<Camera> {
  proved require @can_plan_from(saved, budget)
  claim @can_supply_all(saved, clip.moment, result)
  claim every camera in result { camera.is_named == (clip.named == camera.phone) }
  claim if clip.named is some(phone)
      and budget.free.has(phone)
      and @can_ask_for_whole(saved, clip, phone) {
    planner.named_can_play(result, clip.moment)
  }

  budget.free.map((phone, free) => {
    clip.camera(phone, @reachable_footage(saved, clip, phone, budget), free)
  })
}

fn Court.offers_for(self, saved: State, clip: Clip, budget: Budget) -> Frozen<List<Part>> {
  offers = budget.free.filter_map((phone, _) => {
    Part { phone, shot: try @reachable_footage(saved, clip, phone, budget).cut_whole(clip.moment) }
  })

  Frozen.of(offers)
}
