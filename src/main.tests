// These tests run the real main on a simulated network, disk and clock.
import tasks
import server/scenarios { close, power_loss, start, wait, write_bytes }

with scenarios

fn token(name: Str) -> Text { "{name}-0123456789abcdef" }

fn with_server(scenario: fn()) {
  scorers = "SCORERS=shanice:{token("shanice")},devon:{token("devon")}"
  phones = "PHONES=" + ["north", "south", "stand"].map(name => "{name}:{token(name)}").join(",")
  scenarios.run(main, settings: ["--listen", "127.0.0.1:8090", scorers, phones], scenario)
}

// Sends text on the named connection, which stays open, and returns what arrives within a second.
fn send(connection: Str, text: Str) -> Text {
  write_bytes(connection, text, 1s).bytes().utf8_lossy()
}

fn open_match() {
  expect send("scorer", "SCORER {token("shanice")} final\n") == "OK\n"
}

// Signs a phone in, on a connection of the same name.
fn join(phone: Str, clock_offset: Int = 0) -> Text {
  send(phone, "PHONE {token(phone)} final {clock_offset}\n")
}

// The status of each moment, in order of time.
fn statuses() -> Text {
  send("scorer", "LIST\n").lines()[1..].filter_map(line => line.words().last()).join(" ")
}

// ## Signing in

test "a match belongs to the scorer who opened it, even after a power failure" {
  with_server(() => {
    expect send("a", "SCORER {token("shanice")} final\n") == "OK\n"
    power_loss()
    start([])
    expect send("b", "SCORER {token("devon")} final\n") == "ERR denied\n"
    expect send("c", "SCORER {token("shanice")} final\n") == "OK\n"
  })
}

test "when two scorers open the same match at once, only one gets it" {
  with_server(() => {
    replies = simulate(only: [], () => {
      tasks.map(["shanice", "devon"], name => send(name, "SCORER {token(name)} final\n"))
    })

    expect replies.sorted() == ["ERR denied\n", "OK\n"]
  })
}

test "a bad greeting closes the connection" {
  with_server(() => {
    for (line, answer) in [
      ("SCORER {token("stranger")} final", "ERR token\n"),
      ("SCORER {token("shanice")} semi/final", "ERR syntax\n"),
      ("SCORER {token("north")} final", "ERR token\n"),
      ("PHONE {token("shanice")} final 0", "ERR token\n"),
      ("PHONE {token("north")} final 0", "ERR unknown\n"),
      ("LIST", "ERR syntax\n"),
      ("x".repeat(2_000), "ERR syntax\n"),
    ] {
      reply = write_bytes(line.first_bytes(50), "{line}\nSCORER {token("shanice")} final\n", 1s)
      expect reply.bytes() == answer
      expect reply.is_closed()
    }
  })
}

// ## Indexes

test "a phone is told where its index ends, and has to keep its clock offset" {
  with_server(() => {
    open_match()
    expect join("north", 500) == "OK 0\n"
    expect send("north", "INDEX 0 0 K100:5 100:2\nINDEX 200 7 K100:4\n") == "OK\nOK\n"
    power_loss()
    start([])
    close("north")
    expect join("north", 400) == "ERR clock\n"
    close("north")
    expect join("north", 500) == "OK 11\n"
    expect send("north", "INDEX 300 12 K100:4\nINDEX 300 11 K100:4\n") == "ERR order\nOK\n"
  })
}

// ## Moments

test "moments are listed in order of time, and marking one twice is harmless" {
  with_server(() => {
    open_match()
    expect send("scorer", "MARK goal 900 950\nMARK steal 20 80\nMARK oops 1 2\n") == "OK\nOK\nOK\n"
    expect send("scorer", "MARK goal 900 950\nMARK goal 900 951\n") == "OK\nERR exists\n"
    expect send("scorer", "UNMARK oops\nUNMARK oops\n") == "OK\nERR unknown\n"
    expect send("scorer", "LIST\n") == "OK 2\nsteal 20 80 missing\ngoal 900 950 missing\n"
    expect send("other", "SCORER {token("devon")} semi\nLIST\n") == "OK\nOK 0\n"
  })
}

test "a moment is missing until a phone has indexed all of it, and waits if that phone goes" {
  with_server(() => {
    open_match()
    expect send("scorer", "MARK goal 1050 1250\n") == "OK\n"
    expect join("north", 1_000) == "OK 0\n"
    expect send("north", "INDEX 0 0 K100:5 100:2\n") == "OK\n"
    expect statuses() == "missing"
    expect send("north", "INDEX 200 7 K100:4\n") == "OK\n"
    expect statuses() == "uploading"
    close("north")
    wait(100ms)
    expect statuses() == "waiting"
  })
}
