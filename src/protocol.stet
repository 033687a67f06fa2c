// Parses the lines that clients send. Every value's range is checked here.
import codec
import ./index { Entry, FrameMillis, FrameSize, Millis, Run }
import ./names { Name }
import ./spans { Span }
import ./state { Allowance }

// The first line of a connection.
pub type Greeting =
  | scorer(token: Text, match_name: Name)
  | phone(token: Text, match_name: Name, clock_offset: Millis)

pub type ScorerRequest =
  | mark(Name, Span, phone: Name?)
  | unmark(Name)
  | set_star(Name, is_starred: Bool)
  | list
  | clip(Name)
  | usage
  | delete

pub type PhoneRequest = index(Run) | allow(Allowance?) | answer(AnswerLine)

// A phone's answer to SEND. A piece's bytes follow its line.
pub type AnswerLine = piece(Span, digest: List<u8>) | lost(Span)

pub fn parse_greeting(line: [u8]) -> Greeting? {
  match (try line.utf8()).words().list() {
    ["SCORER", token, match_name] => :scorer(token, try Name.of(match_name))
    ["PHONE", token, match_name, clock_offset] =>
      :phone(token, try Name.of(match_name), try parse_millis(clock_offset))
    else => none
  }
}

pub fn parse_scorer_request(line: [u8]) -> ScorerRequest? {
  match (try line.utf8()).words().list() {
    ["MARK", name, start, end] =>
      :mark(try Name.of(name), try parse_time_span(start, end), phone: none)
    ["MARK", name, start, end, phone] =>
      :mark(try Name.of(name), try parse_time_span(start, end), phone: try Name.of(phone))
    ["UNMARK", name] => :unmark(try Name.of(name))
    ["STAR", name] => :set_star(try Name.of(name), is_starred: true)
    ["UNSTAR", name] => :set_star(try Name.of(name), is_starred: false)
    ["LIST"] => :list
    ["USAGE"] => :usage
    ["DELETE"] => :delete
    ["CLIP", name] => :clip(try Name.of(name))
    else => none
  }
}

pub fn parse_phone_request(line: [u8]) -> PhoneRequest? {
  words = (try line.utf8()).words().list()
  match words {
    ["INDEX", start, offset, ..] => {
      var entries = List<Entry>()
      for word in words[3..] { entries.push(try parse_entry(word)) }
      if entries.first()?.is_keyframe != true { return none }
      :index(Run { start: try parse_millis(start), offset: try parse_size(offset), entries })
    }
    ["ALLOW", "none"] => :allow(none)
    ["ALLOW", bytes] => :allow(try Allowance.of(try parse_size(bytes)))
    ["PIECE", offset, size, digest] if digest.size == 64 =>
      :answer(:piece(try parse_byte_span(offset, size), try codec.from_hex(digest)))
    ["LOST", offset, size] => :answer(:lost(try parse_byte_span(offset, size)))
    else => none
  }
}

// Reads `40:900`, a frame of 40 ms and 900 bytes, or `K40:900` for a keyframe.
fn parse_entry(word: Str) -> Entry? {
  (millis, size) = word.trim_prefix("K").cut(':')
  Entry {
    millis: try FrameMillis.of(try millis.parse_digits(10)),
    size: try FrameSize.of(try (try size).parse_digits(10)),
    is_keyframe: word.starts_with("K"),
  }
}

fn parse_time_span(start_word: Str, end_word: Str) -> Span? {
  start = try parse_millis(start_word)
  end = try parse_millis(end_word)
  if start < end { Span { start, end } } else { none }
}

fn parse_byte_span(offset_word: Str, size_word: Str) -> Span? {
  start = try parse_size(offset_word)
  size = try parse_size(size_word)
  if size > 0 { Span { start, end: start + size } } else { none }
}

fn parse_millis(word: Str) -> Millis? { Millis.of(try word.to_int()) }

fn parse_size(word: Str) -> Size? { Size.of(try word.parse_digits(10)) }
