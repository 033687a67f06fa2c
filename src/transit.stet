// The pieces that one phone has been asked for, and that may still arrive. There can be several,
// since a connection that has been replaced may finish the piece that it was sending.
import ./court { SessionId }
import ./spans { Span, SpanSet }

// `spent_before` is what the phone had spent when `pieces` last changed.
pub type Transit { pub readonly pieces: Map<SessionId, Span> = Map(), spent_before: Int = 0 }

pub fn Transit.new() -> Transit { Transit {} }

pub fn Transit.add(edit self, session: SessionId, piece: Span, spent: Int) {
  @pieces[session] = piece
  @spent_before = spent
}

// For when a connection's piece has arrived, or never will. Returns that piece, if it had one.
pub fn Transit.settle(edit self, session: SessionId, spent: Int) -> Span? {
  piece = try @pieces.swap_remove(session)
  @spent_before = spent
  piece
}

// Bytes that are in two pieces count twice, as they will if both arrive.
pub fn Transit.size(self) -> Int { @pieces.values().sum(piece => piece.size()) }

// What the phone will have spent if they all arrive. Another connection may plan after a piece is
// saved and before it's settled, so adding these to `spent` could count that one twice.
pub fn Transit.spent_after(self, spent: Int) -> Int {
  if @pieces.is_empty() { spent } else { @spent_before + @size() }
}

pub fn Transit.bytes(self) -> SpanSet {
  var bytes = SpanSet()
  for _, piece in @pieces { bytes.add(piece) }

  bytes
}
