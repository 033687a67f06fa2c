// Footage is uploaded a piece at a time, and each piece is checked.
import sha256
import ./spans { Span, SpanSet }

// This is the most that a phone can have to send again when its connection breaks.
pub const max_piece_size = 256 << 10

// Returns the bytes to ask a phone for next, or none if it has answered for all that's wanted.
pub fn next_piece(wanted: SpanSet, answered: SpanSet) -> Span? {
  // A phone never pays for a byte that isn't wanted, or that it has already answered for.
  claim if result is some(piece) {
    piece.size() <= max_piece_size and every at: Int {
      if piece.has(at) { wanted.has(at) and not answered.has(at) }
    }
  }

  claim if result is some(piece) { piece.size() <= wanted.count_outside(answered) }
  claim if result is none {
    every at: Int {
      if wanted.has(at) { answered.has(at) }
    }
  }

  for span in wanted.spans {
    gap = answered.first_gap(span) else continue
    prove answered.count_lacking(gap.start, gap.end) == gap.end - gap.start
    prove answered.count_lacking(gap.start, gap.end) <= answered.count_lacking(span.start, span.end)
    return Span { start: gap.start, end: gap.start + min(gap.size(), max_piece_size) }
  }

  none
}

// Only `verify` makes one, so bytes that were damaged on the way can't be saved.
pub type Piece { pub readonly span: Span, pub readonly bytes: List<u8> }
  claim @bytes.size == @span.end - @span.start

pub fn verify(span: Span, take bytes: List<u8>, digest: [u8]) -> Piece? {
  claim (result is not none)
    == (bytes.size == span.end - span.start and sha256.sha256(bytes)[..] == digest)
  claim if result is some(piece) { piece.span == span and piece.bytes == bytes }

  if bytes.size == span.size() and sha256.sha256(bytes)[..] == digest {
    Piece { span, bytes }
  } else {
    none
  }
}
