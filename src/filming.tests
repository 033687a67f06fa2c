// Makes footage for tests, and describes the clips that are cut from it.
import ./footage { Footage, Frame }
import ./planner { Part }
import ./spans { Span }

pub fn span(start: Int, end: Int) -> Span { Span { start, end } }

// Each character is 10 ms, from time 0: `K` is a keyframe, `-` is another frame, and a space is a
// time when nothing was filmed.
pub fn film(picture: Str, frame_size: Int = 100) -> Footage {
  var filmed = Footage()
  for i, letter in picture.bytes {
    if letter == ' ' { continue }
    offset = filmed.frames.size * frame_size
    filmed.push(Frame {
      time: span(i * 10, i * 10 + 10),
      bytes: span(offset, offset + frame_size),
      is_keyframe: letter == 'K',
    })
  }

  filmed
}

// Each part's phone and time, as in "a 0-30, b 30-40".
pub fn describe(parts: [Part]) -> Text {
  parts.map(part => "{part.phone} {part.shot.time.start}-{part.shot.time.end}").join(", ")
}
