// The pieces that one phone has been asked for, and that may still arrive. There can be several,
// since a connection that has been replaced may finish the piece that it was sending.
import ./court { SessionId }
import ./spans { Span, SpanSet }

pub type Transit { pub readonly pieces: Map<SessionId, Span> = Map() }

pub fn Transit.new() -> Transit { Transit {} }

pub fn Transit.add(edit self, session: SessionId, piece: Span) { @pieces[session] = piece }

// For when a connection's piece has arrived, or never will.
pub fn Transit.settle(edit self, session: SessionId) { @pieces.swap_remove(session) }

// Bytes that are in two pieces count twice, as they will if both arrive.
pub fn Transit.size(self) -> Int { @pieces.values().sum(piece => piece.size()) }

pub fn Transit.bytes(self) -> SpanSet {
  var bytes = SpanSet()
  for _, piece in @pieces { bytes.add(piece) }

  bytes
}
