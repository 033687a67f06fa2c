// Makes footage for tests.
import ./footage { Footage, Frame }
import ./spans { Span }

pub fn span(start: Int, end: Int) -> Span { Span { start, end } }

// Each character is 10 ms, from time 0: `K` is a keyframe, `-` is another frame, and a space is a
// time when nothing was filmed.
pub fn film(picture: Str, frame_size: Int = 100) -> Footage {
  var filmed = Footage()
  for i, letter in picture.bytes {
    if letter == ' ' { continue }
    offset = filmed.frames.size * frame_size
    filmed.push(Frame {
      time: span(i * 10, i * 10 + 10),
      bytes: span(offset, offset + frame_size),
      is_keyframe: letter == 'K',
    })
  }

  filmed
}
