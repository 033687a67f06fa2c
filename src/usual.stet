// Makes a match's usual plans, which are the ones that it would have without allowances.
part of court

// Plans as if no phone had an allowance.
fn Court.plan_as_usual(edit self, saved: State, unplanned: [(Name, Span)]) {
  proved require @has_no_stale_clips(saved)
  proved require every (name, moment) in unplanned {
    saved.moment(@id, name) == moment and not @clips.has(name)
  }

  proved require every name: Name {
    if saved.moment(@id, name) is some(moment) { @clips.has(name) or unplanned.has((name, moment)) }
  }

  claim @has_no_stale_clips(saved)
  claim @has_every_moment(saved)
  claim every name, clip in old @clips {
    if is_ready(saved, @id, clip) { @clips.get(name) == clip }
  }

  var paid_for = @paid_for(saved)
  spec kept = @clips
  for done, (name, moment) in unplanned {
    invariant every other, clip in kept { @clips.get(other) == clip }

    // Each moment that's done has a clip.
    invariant every i in 0..done { @clips.has(unplanned[i].0) }
    invariant @has_no_stale_clips(saved)

    clip = Clip { mark: saved.mark_id(@id, name), moment, named: saved.named_phone(@id, name) }
    @clips[name] = Clip { ..clip, offers: @offers_for(saved, clip, paid_for) }
  }

  // Every moment now has its clip, and the rest only changes their plans.
  prove @has_every_moment(saved)

  // A moment that no camera has whole goes first, and makes use of what the others would need
  // without it.
  @add_shared_bytes(saved, edit paid_for)
  @plan_where(
    saved,
    edit paid_for,
    clip => clip.offers.is_empty() and clip.plan.outcome is :unplanned,
  )

  // The others can then share its footage. Any of them may have to change camera.
  paid_for = @paid_for(saved)
  @add_shared_bytes(saved, edit paid_for)
  chosen = paid_for
  @plan_where(saved, edit paid_for, clip => not (clip.offers.is_empty() or is_within(clip, chosen)))
}

// Plans the clips that are due and aren't ready. Each can share the footage of those before it.
fn Court.plan_where(
  edit self,
  saved: State,
  edit paid_for: Map<Name, SpanSet>,
  is_due: fn(Clip) -> Bool,
) {
  proved require @has_every_phone(saved, paid_for)
  claim @keeps_clips_of(old self, saved)

  for name, clip in copy @clips {
    if not is_due(clip) or is_ready(saved, @id, clip) { continue }
    outcome = @plan_for(saved, clip, paid_for)
    if outcome is :parts(parts) { add_bytes(edit paid_for, parts) }

    var begun = List<Part>()
    if @is_stalled(saved, clip.mark, outcome) and @has_phone_for(saved, clip.moment) {
      begun = stretches.plan(clip.moment, @sources(saved, clip, paid_for))
      add_bytes(edit paid_for, begun)
    }

    @clips[name] = Clip { ..clip, plan: Plan { outcome, begun: Frozen.of(begun) } }
  }
}

fn is_within(clip: Clip, by_phone: Map<Name, SpanSet>) -> Bool {
  clip.plan.outcome is :parts(parts)
    and parts.all(part => by_phone[part.phone].covers(part.shot.bytes))
}

spec fn Court.has_every_phone(self, saved: State, by_phone: Map<Name, SpanSet>) -> Bool {
  every phone: Name { by_phone.has(phone) or not saved.has_phone(@id, phone) }
}

// For each of the match's phones, the bytes that the server has, or will get whichever offers it
// takes.
fn Court.paid_for(self, saved: State) -> Map<Name, SpanSet> {
  claim @has_every_phone(saved, result)

  var paid_for = Map.of(saved.phones_of(@id), ((name, phone)) => (name, phone.held))
  for _, clip in @clips {
    if clip.offers.is_empty() and clip.plan.outcome is :parts(parts) {
      add_bytes(edit paid_for, parts)
    }

    if is_begun(saved, @id, clip) { add_bytes(edit paid_for, clip.plan.begun) }
  }

  for phone, _ in @links {
    if @asked_of(phone) is some(span) { paid_for.get_or_insert(phone, SpanSet()).add(span) }
  }

  paid_for
}

// Adds the offers of named phones, and the fewest bytes that would then finish the other clips that
// have offers. The planner then finds those bytes free, and so cuts the clips from them.
fn Court.add_shared_bytes(self, saved: State, edit paid_for: Map<Name, SpanSet>) {
  claim every phone, _ in old paid_for { paid_for.has(phone) }

  var offers = List<Offers>()
  for _, clip in @clips {
    if is_ready(saved, @id, clip) { continue }
    if clip.named_offer() is some(part) {
      add_bytes(edit paid_for, [part])
    } else {
      offers.push(Offers { moment: clip.moment, parts: clip.offers })
    }
  }

  parts = sharing.cheapest_parts(offers, paid_for)
  add_bytes(edit paid_for, parts)
}

fn Clip.named_offer(self) -> Part? {
  named = try @named
  @offers.first_where(part => part.phone == named)
}

fn add_bytes(edit by_phone: Map<Name, SpanSet>, parts: [Part]) {
  claim every phone, _ in old by_phone { by_phone.has(phone) }

  for part in parts {
    by_phone.get_or_insert(part.phone, SpanSet()).add(part.shot.bytes)
  }
}

// ## One moment

// The phone has the shot, and either it's connected or the server has the bytes.
spec fn Court.can_supply(self, saved: State, moment: Span, phone: Name, shot: Shot) -> Bool {
  saved.footage(@id, phone, moment).can_play(shot)
    and (@links.has(phone) or saved.holds(@id, phone, shot.bytes))
}

spec fn Court.can_ask_for_whole(self, saved: State, clip: Clip, phone: Name) -> Bool {
  saved.has_phone(@id, phone)
    and saved.footage(@id, phone, clip.moment).has_whole(clip.moment)
    and @links.has(phone)
    and not @lapses.is_passed_over(phone, clip.mark)
}

spec fn Court.can_supply_all(self, saved: State, moment: Span, cameras: [Camera]) -> Bool {
  every camera in cameras {
    every shot: Shot {
      if camera.footage.can_play(shot) { @can_supply(saved, moment, camera.phone, shot) }
    }
  }
}

fn Court.plan_for(self, saved: State, clip: Clip, paid_for: Map<Name, SpanSet>) -> Outcome {
  proved require @has_every_phone(saved, paid_for)
  claim if result is :parts(parts) { planner.show_all(parts, clip.moment) }
  claim if result is :parts(parts) {
    every part in parts { @can_supply(saved, clip.moment, part.phone, part.shot) }
  }

  // No other camera is used if the named phone has it all and is within reach, whatever's paid for.
  claim if clip.named is some(phone) and @can_ask_for_whole(saved, clip, phone) {
    result is :parts(parts) and parts.size == 1 and parts[0].phone == phone
  }

  // A moment is missing only if there's an instant of it that none of the match's phones can play.
  claim if result is :missing {
    any at: Int {
      clip.moment.has(at) and every phone: Name {
        every shot: Shot {
          if saved.has_phone(@id, phone) and saved.footage(@id, phone, clip.moment).can_play(shot) {
            not shot.time.has(at)
          }
        }
      }
    }
  }

  // A moment that nobody filmed isn't left waiting for ever.
  claim if result is :waiting {
    every at in clip.moment.start..clip.moment.end {
      any phone: Name {
        any shot: Shot {
          saved.footage(@id, phone, clip.moment).can_play(shot) and shot.time.has(at)
        }
      }
    }
  }

  var cameras = @reachable_cameras(saved, clip, paid_for)
  if planner.plan(clip.moment, cameras) is some(parts) { return :parts(Frozen.of(parts)) }

  // The phones that are passed over join in one at a time, so that one that never answers can't
  // shut out one that now would.
  for phone in @lapses.passed_over(clip.mark) {
    invariant @can_supply_all(saved, clip.moment, cameras)

    if not @links.has(phone) { continue }
    at = cameras.find_where(camera => camera.phone == phone) else panic("it's in the match")
    cameras[at].footage = Frozen.of(saved.footage(@id, phone, clip.moment))

    if planner.plan(clip.moment, cameras) is some(parts) { return :parts(Frozen.of(parts)) }
  }

  all_cameras = paid_for.map((phone, bytes) => {
    filmed = saved.footage(@id, phone, clip.moment)
    Camera { phone, footage: Frozen.of(filmed), paid_for: bytes }
  })

  parts = planner.plan(clip.moment, all_cameras) else return :missing
  prove every part in parts {
    saved.footage(@id, part.phone, clip.moment).can_play(part.shot)
  }

  :waiting
}

// The plan needs a phone that's absent, or one that's passed over and so may never answer.
fn Court.is_stalled(self, saved: State, mark: MarkId, outcome: Outcome) -> Bool {
  :parts(parts) = outcome else return outcome is :waiting
  @lapses.passed_over(mark).any(phone => is_owed(saved, @id, parts, phone))
}

// Some connected phone filmed some of the moment. If not, there's no need to read the others'
// indexes.
fn Court.has_phone_for(self, saved: State, moment: Span) -> Bool {
  @links.any((phone, _) => {
    saved.footage(@id, phone, moment).frames.any(frame => frame.time.overlaps(moment))
  })
}

fn Court.sources(self, saved: State, clip: Clip, paid_for: Map<Name, SpanSet>) -> List<Source> {
  paid_for.map((phone, bytes) => {
    filmed = saved.footage(@id, phone, clip.moment)
    Source {
      camera: Camera {
        phone,
        footage: Frozen.of(filmed),
        paid_for: bytes,
        is_named: clip.named == phone,
      },
      held: saved.phone(@id, phone).held,
      is_here: @is_here(phone),
      place: @lapses.place_in_line(phone, clip.mark),
    }
  })
}

fn Court.offers_for(
  self,
  saved: State,
  clip: Clip,
  paid_for: Map<Name, SpanSet>,
) -> Frozen<List<Part>> {
  offers = paid_for.filter_map((phone, _) => {
    Part { phone, shot: try @reachable_footage(saved, clip, phone).cut_whole(clip.moment) }
  })

  Frozen.of(offers)
}

fn Court.reachable_cameras(
  self,
  saved: State,
  clip: Clip,
  paid_for: Map<Name, SpanSet>,
) -> List<Camera> {
  claim @can_supply_all(saved, clip.moment, result)
  claim every camera in result { camera.is_named == (clip.named == camera.phone) }
  claim if clip.named is some(phone)
      and paid_for.has(phone)
      and @can_ask_for_whole(saved, clip, phone) {
    planner.named_can_play(result, clip.moment)
  }

  paid_for.map((phone, bytes) => {
    filmed = @reachable_footage(saved, clip, phone)
    Camera { phone, footage: Frozen.of(filmed), paid_for: bytes, is_named: clip.named == phone }
  })
}

// Of a phone that has gone, or is passed over, only what it already uploaded can be used.
fn Court.reachable_footage(self, saved: State, clip: Clip, phone: Name) -> Footage {
  if @links.has(phone) and not @lapses.is_passed_over(phone, clip.mark) {
    return saved.footage(@id, phone, clip.moment)
  }

  held = saved.phone(@id, phone).held
  if held.spans.is_empty() {
    Footage()
  } else {
    saved.footage(@id, phone, clip.moment).within(held)
  }
}
