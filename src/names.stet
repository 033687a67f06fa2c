// What a match, a moment or a phone is called. A name is always one word of a protocol line.
pub type Name = Text where 1 <= it.size <= 64 and it.bytes.all(is_name_byte)

fn is_name_byte(byte: u8) -> Bool { byte is 'a'..='z' | 'A'..='Z' | '0'..='9' | '-' | '_' | '.' }

// A match's name can be used again once it's deleted, but its id can't.
pub type MatchId = distinct Int

// A moment that's unmarked and marked again has the same name, and a new number.
pub data MarkId { name: Name, number: Int }
