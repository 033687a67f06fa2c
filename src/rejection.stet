// Why a request was refused. The client is sent `ERR` and the case's name, which README.md lists.
pub type Rejection =
  | syntax    // The line isn't a request that this client can make, or a value is out of range.
  | token     // The token isn't known.
  | later     // The server is busy, or this address has tried too many wrong tokens.
  | denied    // The match belongs to another scorer.
  | unknown   // There's no such match or moment, or that phone has never signed in to it.
  | exists    // Another moment has that name.
  | long      // The moment is too long to be a highlight.
  | clock     // The phone has indexed footage, or signed in again, with another clock offset.
  | order     // These frames don't come next in the phone's index.
  | unasked   // This isn't the piece that the phone was asked for.
  | checksum  // The piece doesn't match its SHA-256.
  | slow      // The phone didn't answer in time.
  | replaced  // The phone has signed in again, on another connection.
  | full      // A quota has been reached.
