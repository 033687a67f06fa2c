// A phone's index of its footage, in the compact form that's sent and saved.
import ./footage { Footage, Frame }
import ./spans { Span }

// Wide enough for milliseconds since 1970, and far from overflow.
const max_millis = 1_000_000_000_000_000
pub type Millis = Int where -max_millis <= it <= max_millis

// Phones film at up to 240 frames a second. The lower limit bounds the work of planning a clip.
pub type FrameMillis = u16 where 4 <= it <= 60_000
pub type FrameSize = u32 where it >= 1

pub data Entry { millis: FrameMillis, size: FrameSize, is_keyframe: Bool }

// Frames that follow each other without a break, both in time and in the phone's file.
pub data Run { start: Millis, offset: Size, entries: List<Entry> }
  where entries.first()?.is_keyframe == true

pub fn Run.time(self) -> Span {
  Span { start: @start, end: @start + @entries.sum(entry => Int(entry.millis)) }
}

pub fn Run.bytes(self) -> Span {
  Span { start: @offset, end: @offset + @entries.sum(entry => Int(entry.size)) }
}

// Adds the frames that a shot of `wanted` could use, which start at the last keyframe before it.
pub fn Run.add_to(self, edit filmed: Footage, wanted: Span) {
  var (first, time, offset) = @seek(wanted.start)
  for entry in @entries[first..] {
    if time >= wanted.end { return }
    filmed.push(Frame {
      time: Span { start: time, end: time + entry.millis },
      bytes: Span { start: offset, end: offset + entry.size },
      is_keyframe: entry.is_keyframe,
    })

    time += entry.millis
    offset += entry.size
  }
}

// Returns the position, time and offset of the last keyframe at or before `target`, or else of the
// first.
fn Run.seek(self, target: Int) -> (Int, Int, Int) {
  var time: Int = @start, offset: Int = @offset
  var found = (0, time, offset)
  for at, entry in @entries {
    if time > target { break }
    if entry.is_keyframe { found = (at, time, offset) }
    time += entry.millis
    offset += entry.size
  }

  found
}
