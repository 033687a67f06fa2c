// One camera's frames, and how to cut a playable shot from them.
import ./spans { Span, SpanSet }

// `time` is in milliseconds on the scorer's clock, and `bytes` is the place in the phone's file.
pub data Frame { time: Span, bytes: Span, is_keyframe: Bool }

// A stretch of one camera's frames, from the start of its first to the end of its last.
pub data Shot { time: Span, bytes: Span }

pub fn Frame.leads_into(self, next: Frame) -> Bool {
  @time.end == next.time.start and @bytes.end == next.bytes.start
}

// A new group of frames begins at each keyframe, and after each hole. `groups` has their positions,
// so that planning needn't look at every frame.
pub type Footage { pub readonly frames: List<Frame> = [], pub readonly groups: List<Span> = [] }
  // The frames are in order, though there may be holes between them.
  claim every i in 0..@frames.size {
    every j in 0..i {
      @frames[j].time.end <= @frames[i].time.start
        and @frames[j].bytes.end <= @frames[i].bytes.start
    }
  }

  claim (@groups.last()?.end else 0) == @frames.size
  claim every at, group in @groups {
    group.start == (if at == 0 { 0 } else { @groups[at - 1].end })
      and 0 <= group.start
      and group.end <= @frames.size
      and every i in group.start + 1..group.end {
        not @frames[i].is_keyframe and @frames[i - 1].leads_into(@frames[i])
      }
  }

pub fn Footage.new() -> Footage { Footage {} }

pub fn Footage.reserve(edit self, frame_count: Int) { @frames.reserve(frame_count) }

pub fn Footage.push(edit self, frame: Frame) {
  require @frames.last() is not some(last)
    or (last.time.end <= frame.time.start and last.bytes.end <= frame.bytes.start)

  if not frame.is_keyframe and @frames.last() is some(last) and last.leads_into(frame) {
    @groups[@groups.size - 1].end += 1
  } else {
    @groups.push(Span { start: @frames.size, end: @frames.size + 1 })
  }

  @frames.push(frame)
}

// From the first frame's first byte to the last frame's last.
pub fn Footage.bytes(self) -> Span? {
  claim every shot: Shot {
    if @can_play(shot) {
      result is some(all) and all.start <= shot.bytes.start and shot.bytes.end <= all.end
    }
  }

  Span { start: (try @frames.first()).bytes.start, end: (try @frames.last()).bytes.end }
}

// Returns just the frames whose bytes are all in `held`.
pub fn Footage.within(self, held: SpanSet) -> Footage {
  claim result.frames == @frames.filter(frame => held.covers(frame.bytes))

  // So it can play just the shots that this can, and whose bytes are all held.
  claim every shot: Shot {
    result.can_play(shot) == (@can_play(shot) and held.covers(shot.bytes))
  }

  var kept = Footage()
  if @bytes() is some(all) and not held.overlaps(all) { return kept }

  for frame in @frames {
    if held.covers(frame.bytes) { kept.push(frame) }
  }

  prove every frame: Frame {
    kept.frames.has(frame) == (@frames.has(frame) and held.covers(frame.bytes))
  }

  prove every shot: Shot {
    if kept.can_play(shot) { @can_play(shot) and held.covers(shot.bytes) }
  } by {
    plays_too(kept, self, shot)
    prove every first in 0..kept.frames.size {
      every last in 0..kept.frames.size {
        if kept.is_shot_of(shot, first, last) { held.covers(shot.bytes) }
      }
    } by {
      has_bytes(kept, first, last)
    }
  }

  // The same lemma works the other way round, since every frame of a held shot is kept.
  prove every shot: Shot {
    if @can_play(shot) and held.covers(shot.bytes) { kept.can_play(shot) }
  } by {
    plays_too(self, kept, shot)
  }

  kept
}

// Playback can begin at frame `first`, and go on through frame `last` without a break.
spec fn Footage.plays_through(self, first: Int, last: Int) -> Bool {
  0 <= first <= last < @frames.size and @frames[first].is_keyframe and every i in first..last {
    @frames[i].time.end == @frames[i + 1].time.start
      and @frames[i].bytes.end == @frames[i + 1].bytes.start
  }
}

spec fn Footage.is_shot_of(self, shot: Shot, first: Int, last: Int) -> Bool {
  @plays_through(first, last)
    and shot.time.start == @frames[first].time.start
    and shot.time.end == @frames[last].time.end
    and shot.bytes.start == @frames[first].bytes.start
    and shot.bytes.end == @frames[last].bytes.end
}

// The shot is exactly some unbroken frames of this footage, and the first is a keyframe.
pub spec fn Footage.can_play(self, shot: Shot) -> Bool {
  any first in 0..@frames.size {
    any last in 0..@frames.size { @is_shot_of(shot, first, last) }
  }
}

pub spec fn Footage.shows(self, at: Int) -> Bool {
  any shot: Shot { @can_play(shot) and shot.time.has(at) }
}

// One shot shows all of `time`.
pub spec fn Footage.has_whole(self, time: Span) -> Bool {
  any shot: Shot {
    @can_play(shot) and shot.time.start <= time.start and time.end <= shot.time.end
  }
}

spec fn Footage.can_reach(self, last: Int) -> Bool {
  any first in 0..=last { @plays_through(first, last) }
}

pub fn Footage.playable_time(self) -> SpanSet {
  claim every at: Int { result.has(at) == @shows(at) }

  var time = SpanSet(), is_playing = false
  for at, frame in @frames {
    invariant is_playing == (at > 0 and @can_reach(at - 1))
    invariant every instant: Int {
      time.has(instant) == any i in 0..at { @can_reach(i) and @frames[i].time.has(instant) }
    }

    is_playing = frame.is_keyframe or (is_playing and @frames[at - 1].leads_into(frame))
    if is_playing { time.add(frame.time) }
  }

  prove every instant: Int { time.has(instant) == @shows(instant) } by {
    shows_frames(self, instant)
  }

  time
}

// The shot shows all from `start` up to `end`, and has no byte that another such shot does without.
pub spec fn Footage.is_smallest(self, shot: Shot, start: Int, end: Int) -> Bool {
  @can_play(shot) and shot.time.start <= start < end <= shot.time.end and every other: Shot {
    if @can_play(other) and other.time.start <= start and end <= other.time.end {
      other.bytes.start <= shot.bytes.start and shot.bytes.end <= other.bytes.end
    }
  }
}

// The shot shows the last instant of `time`.
pub spec fn Shot.shows_end_of(self, time: Span) -> Bool { @time.start < time.end <= @time.end }

// Returns the smallest shot that shows all of `time`. If there's none, it returns one that shows as
// much of its end as any does, or else none.
pub fn Footage.cut(self, time: Span) -> Shot? {
  claim if result is some(shot) { @can_play(shot) and shot.shows_end_of(time) }
  claim every other: Shot {
    if @can_play(other) and other.shows_end_of(time) {
      result is some(shot)
        and shot.time.start <= max(time.start, other.time.start)
        and shot.time.end <= other.time.end
        and shot.bytes.end <= other.bytes.end
        and if other.time.start <= time.start {
          other.time.start <= shot.time.start and other.bytes.start <= shot.bytes.start
        }
    }
  }

  last = @frames.partition_point(frame => frame.time.end < time.end)
  if last == @frames.size or @frames[last].time.start >= time.end { return none }
  first = try @keyframe_for(time.start, last)
  Shot {
    time: Span { start: @frames[first].time.start, end: @frames[last].time.end },
    bytes: Span { start: @frames[first].bytes.start, end: @frames[last].bytes.end },
  }
}

pub fn Footage.cut_whole(self, time: Span) -> Shot? {
  shot = try @cut(time)
  if shot.time.start <= time.start { shot } else { none }
}

// Of the keyframes that play through frame `last`, returns the latest that's at or before `start`,
// or failing that, the earliest.
fn Footage.keyframe_for(self, start: Int, last: Int) -> Int? {
  require 0 <= last < @frames.size
  claim if result is some(first) { @plays_through(first, last) }
  claim every other in 0..=last {
    if @plays_through(other, last) {
      result is some(first)
        and if @frames[other].time.start <= start {
          other <= first and @frames[first].time.start <= start
        } else {
          first <= other or @frames[first].time.start <= start
        }
    }
  }

  var earliest: Int? = none, group = @groups.partition_point(it => it.end <= last)
  loop {
    invariant 0 <= group < @groups.size and @groups[group].start <= last

    // Every keyframe that has been passed was too late, and `earliest` is the first of them.
    invariant every i in @groups[group].start + 1..=last {
      if @frames[i].is_keyframe {
        @frames[i].time.start > start and earliest is some(first) and first <= i
      }
    }

    at = @groups[group].start
    if @frames[at].is_keyframe {
      if @frames[at].time.start <= start { return at }
      earliest = at
    }

    if at == 0 or not @frames[at - 1].leads_into(@frames[at]) { return earliest }
    group -= 1
  }
}

// ## Lemmas

// Footage that has all of a shot's frames can play it, since no frame fits between two of them.
proof fn plays_too(one: Footage, other: Footage, shot: Shot) {
  require one.can_play(shot),
    every frame in one.frames {
      if shot.bytes.start <= frame.bytes.start and frame.bytes.end <= shot.bytes.end {
        other.frames.has(frame)
      }
    }

  claim other.can_play(shot)

  prove every first in 0..one.frames.size {
    every last in 0..one.frames.size {
      every at in 0..other.frames.size {
        if one.is_shot_of(shot, first, last) and other.frames[at] == one.frames[first] {
          other.is_shot_of(shot, at, at + last - first)
        }
      }
    }
  } by {
    follow_each_other(one, other, first, last, at)
  }
}

proof fn follow_each_other(one: Footage, other: Footage, first: Int, last: Int, at: Int) {
  require one.plays_through(first, last),
    every i in first..=last { other.frames.has(one.frames[i]) }
  require other.frames.get(at) == one.frames[first]
  claim other.plays_through(at, at + last - first)
    and other.frames[at + last - first] == one.frames[last]

  if last > first { follow_each_other(one, other, first, last - 1, at) }
}

// The shots show just the time of the frames that playback can reach.
proof fn shows_frames(footage: Footage, at: Int) {
  claim footage.shows(at)
    == any i in 0..footage.frames.size { footage.can_reach(i) and footage.frames[i].time.has(at) }

  prove every first in 0..footage.frames.size {
    every last in 0..footage.frames.size {
      if footage.plays_through(first, last)
          and footage.frames[first].time.start <= at < footage.frames[last].time.end {
        footage.shows(at) and any i in 0..footage.frames.size {
          footage.can_reach(i) and footage.frames[i].time.has(at)
        }
      }
    }
  } by {
    has_instant(footage, first, last, at)
  }
}

proof fn has_instant(footage: Footage, first: Int, last: Int, at: Int) {
  require footage.plays_through(first, last),
    footage.frames[first].time.start <= at < footage.frames[last].time.end
  claim footage.shows(at)
  claim any i in first..=last {
    footage.plays_through(first, i) and footage.frames[i].time.has(at)
  }

  from = footage.frames[first]
  to = footage.frames[last]
  shot = Shot {
    time: Span { start: from.time.start, end: to.time.end },
    bytes: Span { start: from.bytes.start, end: to.bytes.end },
  }

  prove footage.is_shot_of(shot, first, last)
  if at < to.time.start { has_instant(footage, first, last - 1, at) }
}

// Each byte of a shot is in one of its frames.
proof fn has_bytes(footage: Footage, first: Int, last: Int) {
  require footage.plays_through(first, last)
  claim every at in footage.frames[first].bytes.start..footage.frames[last].bytes.end {
    any frame in footage.frames { frame.bytes.has(at) }
  }

  if last > first { has_bytes(footage, first, last - 1) }
}
