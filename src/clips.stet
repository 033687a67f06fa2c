// Each marked moment's clip: its plan, how far that has got, and when it can be delivered.
part of court

pub type Status =
  | ready      // The server has the whole clip.
  | uploading  // Phones that are connected have the rest.
  | waiting    // It was filmed, but it needs a phone that isn't connected.
  | capped     // It was filmed, but the phones' allowances don't cover it.
  | missing    // No phone filmed it, or the footage has been lost.

// The parts are frozen so that they aren't copied with the Court at each change. A clip is only
// `unplanned` partway through `replan`.
type Outcome = parts(Frozen<List<Part>>) | waiting | capped | missing | unplanned

// `begun` is what the connected phones upload in the meantime, if the moment needs a phone that's
// absent or passed over.
data Plan { outcome: Outcome, begun: Frozen<List<Part>> = Frozen.of([]) }

fn Plan.all_parts(self) -> List<Part> {
  if @outcome is :parts(parts) { parts.value + @begun.value } else { @begun.value }
}

// A clip shows its whole moment, and nothing is wanted on a capped moment's account.
spec fn is_sound(moment: Span, plan: Plan) -> Bool {
  match plan.outcome {
    :parts(parts) => planner.show_all(parts, moment)
    :capped => plan.begun.is_empty()
    :waiting | :missing | :unplanned => true
  }
}

// `offers` has a part from each camera that could supply the whole moment. They're kept so that
// cameras can be chosen again without reading every moment's index.
type Clip {
  mark: MarkId,
  moment: Span,
  named: Name?,  // the phone that the scorer wants it from
  offers: Frozen<List<Part>> = Frozen.of([]),
  plan: Plan = Plan { outcome: :unplanned },
  usual: Plan? = none,         // what it would have without allowances, if they've replaced that
  turn: Frozen<Turn>? = none,  // its latest
}
  claim is_sound(@moment, @plan)
  claim if @usual is some(usual) { is_sound(@moment, usual) }
  claim if @turn is some(turn) { is_sound(@moment, turn.plan) }

// ## Progress

fn is_ready(saved: State, id: MatchId, clip: Clip) -> Bool {
  clip.plan.outcome is :parts(parts)
    and parts.all(part => saved.holds(id, part.phone, part.shot.bytes))
}

// A phone that was passed over may finish its clip after all, and then what was begun is dropped.
fn is_begun(saved: State, id: MatchId, clip: Clip) -> Bool {
  not (clip.plan.begun.is_empty() or is_ready(saved, id, clip))
}

fn waits_for(saved: State, id: MatchId, clip: Clip, phone: Name) -> Bool {
  (clip.plan.outcome is :parts(parts) and is_owed(saved, id, parts, phone))
    or (is_begun(saved, id, clip) and is_owed(saved, id, clip.plan.begun, phone))
}

fn is_owed(saved: State, id: MatchId, parts: [Part], phone: Name) -> Bool {
  parts.any(part => part.phone == phone and not saved.holds(id, phone, part.shot.bytes))
}

// Another phone still owes the clip a stretch. But a clip is left alone partway through one of its
// own stretches, or the rest of that could move to a costlier camera just to save a part.
fn may_gain_from(saved: State, id: MatchId, clip: Clip, phone: Name, bytes: Span) -> Bool {
  owed = clip.plan.begun.filter(part => not saved.holds(id, part.phone, part.shot.bytes))
  owed.any(part => part.phone != phone)
    and not owed.any(part => part.phone == phone and part.shot.bytes.contains(bytes))
}

// ## Delivery

pub fn Court.status(self, saved: State, name: Name) -> Status {
  clip = @clips.get(name) else panic("every moment has been planned")
  match clip.plan.outcome {
    :parts(_) => if is_ready(saved, @id, clip) { :ready } else { :uploading }
    :waiting => :waiting
    :capped => :capped
    :missing => :missing
    :unplanned => panic("every moment has been planned")
  }
}

pub type Delivery = ready(Frozen<List<Part>>) | not_ready(Status)

pub fn Court.delivery(self, saved: State, name: Name) -> Delivery {
  // A clip is delivered only if the server has every byte of it, and it shows the whole moment.
  claim if succeeds and result is :ready(parts) {
    @clips.get(name) is some(clip)
      and planner.show_all(parts, clip.moment)
      and every part in parts {
        every at in part.shot.bytes.start..part.shot.bytes.end {
          saved.is_held(@id, part.phone, at)
        }
      }
  }

  // And it's never held back once the server has every byte of its parts.
  claim if @clips.get(name) is some(clip) and clip.plan.outcome is :parts(parts) {
    if every part in parts { saved.holds(@id, part.phone, part.shot.bytes) } {
      succeeds and result is :ready(delivered) and delivered == parts
    }
  }

  clip = @clips.get(name) else fail Rejection.unknown
  match (@status(saved, name), clip.plan.outcome) {
    (:ready, :parts(parts)) => :ready(parts)
    (status, _) => :not_ready(status)
  }
}

// ## Stand-ins

// The clip is ready with footage from a phone that it doesn't name, and that isn't yet to be kept.
fn has_new_stand_in(saved: State, id: MatchId, name: Name, clip: Clip) -> Bool {
  clip.named is some(named)
    and clip.plan.outcome is :parts(parts)
    and parts.any(part => part.phone != named)
    and is_ready(saved, id, clip)
    and not saved.keeps_stand_in(id, name)
}

pub fn Court.new_stand_ins(self, saved: State) -> List<MarkId> {
  @clips.filter_map((name, clip) => if has_new_stand_in(saved, @id, name, clip) {
    clip.mark
  } else {
    none
  })
}

pub fn Court.uses_any(self, name: Name, phone: Name, bytes: Span) -> Bool {
  @clips[name].plan.all_parts().any(part => part.phone == phone and part.shot.bytes.overlaps(bytes))
}
