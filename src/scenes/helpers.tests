// What the scenes share. A scene runs the real main on a simulated network, disk and clock.
import codec
import sha256
import server/scenarios { close, power_loss, start, wait, write_bytes }
import ../main
import ../spans { Span }

// ## The server and its connections

pub fn token(name: Str) -> Text { "{name}-0123456789abcdef" }

pub fn with_server(scenario: fn()) {
  scorers = "SCORERS=shanice:{token("shanice")},devon:{token("devon")}"
  names = ["north", "south", "east", "west", "stand"]
  phones = "PHONES=" + names.map(name => "{name}:{token(name)}").join(",")
  scenarios.run(main.main, settings: ["--listen", "127.0.0.1:8090", scorers, phones], scenario)
}

// The power fails, and the scorer signs in again.
pub fn restart() {
  power_loss()
  start([])
  close("scorer")
  open_match()
}

// Sends text on the named connection, which stays open, and returns what arrives within a second.
pub fn send(connection: Str, text: Str) -> Text {
  write_bytes(connection, text, 1s).bytes().utf8_lossy()
}

pub fn receive(connection: Str) -> Text { send(connection, "") }

pub fn leave(phone: Str) {
  close(phone)
  wait(100ms)
}

pub fn expect_cut_off(connection: Str, request: Text, reason: Str) {
  reply = write_bytes(connection, request, 1s)
  expect reply.bytes() == "ERR {reason}\n" and reply.is_closed()
  close(connection)
}

// ## The scorer

pub fn open_match() {
  expect send("scorer", "SCORER {token("shanice")} final\n") == "OK\n"
}

pub fn mark(name: Str, start: Int, end: Int, from: Text? = none) {
  phone = if from is some(named) { " {named}" } else { "" }
  expect send("scorer", "MARK {name} {start} {end}{phone}\n") == "OK\n"
}

pub fn listing() -> Text { send("scorer", "LIST\n") }

// The status of each moment, in order of time.
pub fn statuses() -> Text {
  send("scorer", "LIST\n").lines()[1..].filter_map(line => line.words().get(3)).join(" ")
}

pub fn usage() -> Text { send("scorer", "USAGE\n") }

pub fn clip(name: Str) -> Text { send("scorer", "CLIP {name}\n") }

pub fn part(phone: Str, start: Int, end: Int, offset: Int, size: Int) -> Text {
  "PART {phone} {start} {end} {size}\n{file_of(phone, offset, size)}"
}

// ## Phones and their indexes

// Signs a phone in. Its connection has the same name, unless it's given another.
pub fn join(phone: Str, clock_offset: Int = 0, connection: Text? = none) -> Text {
  send(connection else phone, "PHONE {token(phone)} final {clock_offset}\n")
}

// An index line with a keyframe every second, and no other frames.
pub fn keyframes(start: Int, end: Int, frame_size: Int = 100) -> Text {
  "INDEX {start} 0{" K1000:{frame_size}".repeat((end - start) / 1_000)}\n"
}

// An index line for the first 800 ms, in which every other frame is a keyframe.
pub fn eight_frames(frame_size: Int) -> Text {
  "INDEX 0 0{" K100:{frame_size} 100:{frame_size}".repeat(4)}\n"
}

// A new phone signs in, sets any allowance and sends its index. Returns what it's then asked for.
pub fn film(phone: Str, index_line: Str, allowance: Int? = none) -> Text {
  expect join(phone) == "OK 0\n"
  if allowance is some(bytes) { expect send(phone, "ALLOW {bytes}\n") == "OK 0\n" }
  reply = send(phone, index_line)
  expect reply.starts_with("OK\n")
  reply.trim_prefix("OK\n")
}

pub fn film_and_leave(phone: Str, index_line: Str, allowance: Int? = none) {
  expect film(phone, index_line, allowance) == ""
  leave(phone)
}

// ## Uploads

// Each byte of a phone's file is a letter that depends on the phone and the offset.
pub fn file_of(phone: Str, offset: Int, size: Int) -> Text {
  alphabet = if phone == "north" { "abcdefghijklmnopqrstuvwxyz" } else { "ABCDEFGHIJKLMNOPQRSTUVW" }
  alphabet.repeat(size / alphabet.size + 2)[offset % alphabet.size..][..size]
}

pub fn piece(phone: Str, offset: Int, size: Int) -> Text {
  bytes = file_of(phone, offset, size)
  "PIECE {offset} {size} {codec.hex(sha256.sha256(bytes))}\n{bytes}"
}

pub fn upload(phone: Str, offset: Int, size: Int) -> Text {
  send(phone, piece(phone, offset, size))
}

pub fn upload_damaged(phone: Str, offset: Int, size: Int) -> Text {
  intact = piece(phone, offset, size)
  send(phone, "{intact[..intact.size - 1]}?")
}

// The phone is asked for just that piece, and uploads it.
pub fn expect_upload(phone: Str, offset: Int, size: Int) {
  expect receive(phone) == "SEND {offset} {size}\n" and upload(phone, offset, size) == "OK\n"
}

// Calls `answer` for the last SEND in `heard`, and then for that in each reply which it returns.
pub fn answer_all(heard: Text, answer: fn(Span) -> Text) {
  var text = heard
  while text.lines().last_where(line => line.starts_with("SEND")) is some(ask) {
    [offset, size] = ask.words().filter_map(word => word.to_int()) else panic("a bad SEND")
    text = answer(Span { start: offset, end: offset + size })
  }
}

// Uploads whatever a phone is asked for, starting with the lines in `heard`, until a second passes
// without a SEND. Returns the bytes that were accepted.
pub fn upload_all(phone: Str, heard: Text, connection: Text? = none) -> List<Span> {
  var accepted = List<Span>()
  answer_all(wait_for_ask(connection else phone, heard), asked => {
    reply = send(connection else phone, piece(phone, asked.start, asked.size()))
    if reply.starts_with("OK\n") { accepted.push(asked) }
    wait_for_ask(connection else phone, reply)
  })

  accepted
}

fn wait_for_ask(connection: Str, heard: Text) -> Text {
  if heard.contains("SEND") { heard } else { receive(connection) }
}

// ## Matches to start from

// North has been asked for the goal, and south, whose frames are larger, could supply it too.
pub fn with_north_owing_goal(scenario: fn()) {
  with_server(() => {
    open_match()
    mark("goal", 0, 200)
    expect film("north", eight_frames(2)) == "SEND 0 4\n"
    expect film("south", eight_frames(3)) == ""
    scenario()
  })
}

pub fn expect_south_takes_over() {
  expect receive("south") == "SEND 0 6\n"
  expect upload("south", 0, 6) == "OK\n"
  expect clip("goal") == "OK 1\nPART south 0 200 6\nABCDEF"
}

// North and south have filmed the first 30 seconds, and south's frames are three times the size.
pub fn with_30_seconds_filmed(scenario: fn()) {
  with_server(() => {
    open_match()
    expect film("north", keyframes(0, 30_000, 100)) == ""
    expect film("south", keyframes(0, 30_000, 300)) == ""
    scenario()
  })
}
