// Parses the lines that clients send. Every value's range is checked here.
import ./names { Name }

// The first line of a connection.
pub type Greeting = scorer(token: Text, match_name: Name)

pub fn parse_greeting(line: [u8]) -> Greeting? {
  match (try line.utf8()).words().list() {
    ["SCORER", token, match_name] => :scorer(token, try Name.of(match_name))
    else => none
  }
}
