// A phone's index of its footage, in the compact form that's sent and saved.
import ./footage { Footage, Frame }
import ./spans { Span }

// Wide enough for milliseconds since 1970, and far from overflow.
const max_millis = 1_000_000_000_000_000
pub type Millis = Int where -max_millis <= it <= max_millis

// Phones film at up to 240 frames a second. The lower limit bounds the work of planning a clip.
pub type FrameMillis = u16 where 4 <= it <= 60_000
pub type FrameSize = u32 where it >= 1

pub data Entry { millis: FrameMillis, size: FrameSize, is_keyframe: Bool }

// Frames that follow each other without a break, both in time and in the phone's file.
pub data Run { start: Millis, offset: Size, entries: List<Entry> }
  where entries.first()?.is_keyframe == true

// When the frame at that position starts, which is when the one before it ends.
pub spec fn Run.time_at(self, at: Int) -> Int {
  @start + @entries.first_items(at).sum(entry => Int(entry.millis))
}

pub spec fn Run.offset_at(self, at: Int) -> Int {
  @offset + @entries.first_items(at).sum(entry => Int(entry.size))
}

pub spec fn Run.end(self) -> Int {
  claim result > @start

  @time_at(@entries.size)
}

pub spec fn Run.is_frame(self, at: Int, frame: Frame) -> Bool {
  0 <= at < @entries.size
    and frame.is_keyframe == @entries[at].is_keyframe
    and frame.time.start == @time_at(at)
    and frame.time.end == @time_at(at) + @entries[at].millis
    and frame.bytes.start == @offset_at(at)
    and frame.bytes.end == @offset_at(at) + @entries[at].size
}

pub spec fn Run.has_frame(self, frame: Frame) -> Bool {
  any at in 0..@entries.size { @is_frame(at, frame) }
}

// The frame starts before `wanted` ends, and no later keyframe could start a shot of it.
pub spec fn Run.could_use(self, at: Int, wanted: Span) -> Bool {
  @time_at(at) < wanted.end and every later in at + 1..@entries.size {
    if 0 <= later and @entries[later].is_keyframe { @time_at(later) > wanted.start }
  }
}

// `filmed` has each of the run's frames that a shot of `wanted` could use.
pub spec fn Run.is_in(self, filmed: Footage, wanted: Span) -> Bool {
  every at in 0..@entries.size {
    if @could_use(at, wanted) {
      any frame in filmed.frames { @is_frame(at, frame) }
    }
  }
}

pub fn Run.time(self) -> Span {
  claim result.start == @start and result.end == @end()

  Span { start: @start, end: @start + @entries.sum(entry => Int(entry.millis)) }
}

pub fn Run.bytes(self) -> Span {
  Span { start: @offset, end: @offset + @entries.sum(entry => Int(entry.size)) }
}

// Returns the frames that a shot of `wanted` could use. The runs have to be in order.
pub fn footage_of(runs: [Run], wanted: Span) -> Footage {
  claim every frame in result.frames {
    any run in runs { run.has_frame(frame) }
  }

  claim every run in runs { run.is_in(result, wanted) }

  var filmed = Footage()
  filmed.reserve(runs.sum(run => run.entries.size))
  for run in runs { run.add_to(edit filmed, wanted) }

  filmed
}

// Adds the frames that a shot of `wanted` could use, which start at the last keyframe before it.
fn Run.add_to(self, edit filmed: Footage, wanted: Span) {
  claim every frame in old filmed.frames { filmed.frames.has(frame) }
  claim every frame in filmed.frames { (old filmed.frames).has(frame) or @has_frame(frame) }
  claim @is_in(filmed, wanted)

  var (first, time, offset) = @seek(wanted.start)
  for done, entry in @entries[first..] {
    invariant time == @time_at(first + done) and offset == @offset_at(first + done)
    invariant every at in first..first + done {
      any frame in filmed.frames { @is_frame(at, frame) }
    }

    if time >= wanted.end { return }
    filmed.push(Frame {
      time: Span { start: time, end: time + entry.millis },
      bytes: Span { start: offset, end: offset + entry.size },
      is_keyframe: entry.is_keyframe,
    })

    time += entry.millis
    offset += entry.size
  }
}

// Returns the position, time and offset of the last keyframe at or before `target`, or else of the
// first.
fn Run.seek(self, target: Int) -> (Int, Int, Int) {
  claim 0 <= result.0 < @entries.size and @entries[result.0].is_keyframe
  claim result.1 == @time_at(result.0) and result.2 == @offset_at(result.0)
  claim result.0 == 0 or result.1 <= target

  var time: Int = @start, offset: Int = @offset
  var found = (0, time, offset)
  for at, entry in @entries {
    invariant time == @time_at(at) and offset == @offset_at(at)

    if time > target { break }
    if entry.is_keyframe { found = (at, time, offset) }
    time += entry.millis
    offset += entry.size
  }

  found
}
