// Decides which of a match's plans are out of date, and has them made again.
//
// Whoever saves a change then calls one of these. All but `replan_later` leave the plans up to
// date. That one leaves the court behind until any other is called, and no phone is asked for a
// piece meanwhile. pacing.stet decides when to use it.
part of court

// Plans the moments that have no plan, forgets those that are no longer marked, takes in any index
// whose plans were put off, and follows any change to allowances, stars or spending.
pub fn Court.update_plans(edit self, saved: State) { @replan(saved, _ => false) }

// For when the footage or the moments have changed at that time.
pub fn Court.replan_near(edit self, saved: State, time: Span) {
  @replan(saved, clip => clip.moment.overlaps(time))
}

fn Court.replan_all(edit self, saved: State) { @replan(saved, _ => true) }

// Like `replan_near`, but it's left until plans are next made.
pub fn Court.replan_later(edit self, time: Span) { @put_off.add(time) }

pub fn Court.is_behind(self) -> Bool { not @put_off.spans.is_empty() }

spec fn Court.has_no_stale_clips(self, saved: State) -> Bool {
  every name, clip in @clips { is_marked(saved, @id, name, clip) }
}

spec fn Court.has_every_moment(self, saved: State) -> Bool {
  every name: Name { saved.moment(@id, name) is none or @clips.has(name) }
}

// A moment may have been unmarked, and then marked again.
spec fn is_marked(saved: State, id: MatchId, name: Name, clip: Clip) -> Bool {
  saved.mark_id(id, name) == clip.mark
    and saved.moment(id, name) == clip.moment
    and saved.named_phone(id, name) == clip.named
}

// It has the same moments, and the clips that were ready are untouched.
spec fn Court.keeps_clips_of(self, before: Court, saved: State) -> Bool {
  (every name, clip in @clips {
    before.clips.get(name) is some(was)
      and was.mark == clip.mark
      and was.moment == clip.moment
      and was.named == clip.named
  })
    and every name, clip in before.clips {
      @clips.has(name) and if is_ready(saved, @id, clip) { @clips.get(name) == clip }
    }
}

fn Court.replan(edit self, saved: State, is_affected: fn(Clip) -> Bool) {
  claim @has_no_stale_clips(saved)
  claim @has_every_moment(saved)
  claim not @is_behind()

  // A clip that's ready is never planned again.
  claim every name, clip in old @clips {
    if is_marked(saved, @id, name, clip) and is_ready(saved, @id, clip) { @clips.get(name) == clip }
  }

  // The phones have been asked for nothing since it fell behind, so they have to look again.
  if @is_behind() { @revision += 1 }
  put_off = replace(edit @put_off, SpanSet())

  id = @id
  clip_count = @clips.size
  named_phones = saved.named_phones(id)
  @clips.retain((name, clip) => {
    saved.mark_id(id, name) == clip.mark
      and saved.moment(id, name) == clip.moment
      and named_phones.get(name) == clip.named
      and (not (is_affected(clip) or put_off.overlaps(clip.moment)) or is_ready(saved, id, clip))
  })

  // These keep the proof's search short.
  prove @has_no_stale_clips(saved)
  prove every name, clip in old @clips {
    if is_marked(saved, id, name, clip) and is_ready(saved, id, clip) { @clips.get(name) == clip }
  }

  unplanned = saved.moments_of(id).filter(((name, _)) => not @clips.has(name))
  has_changed = not unplanned.is_empty() or @clips.size != clip_count
  terms = terms_of(saved, id)
  if not has_changed and terms == @terms and @settled.is_empty() { return }
  @revision += 1

  is_due = @unration(saved) or has_changed
  if is_due { @plan_as_usual(saved, unplanned) }
  if terms is not none { @ration(saved, were_just_made: is_due) }
  @terms = terms
  @settled.clear()
}
