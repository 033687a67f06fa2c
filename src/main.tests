// These tests run the real main on a simulated network, disk and clock.
import tasks
import server/scenarios { power_loss, start, write_bytes }

with scenarios

fn token(name: Str) -> Text { "{name}-0123456789abcdef" }

fn with_server(scenario: fn()) {
  scorers = "SCORERS=shanice:{token("shanice")},devon:{token("devon")}"
  scenarios.run(main, settings: ["--listen", "127.0.0.1:8090", scorers], scenario)
}

// Sends text on the named connection, which stays open, and returns what arrives within a second.
fn send(connection: Str, text: Str) -> Text {
  write_bytes(connection, text, 1s).bytes().utf8_lossy()
}

// ## Signing in

test "a match belongs to the scorer who opened it, even after a power failure" {
  with_server(() => {
    expect send("a", "SCORER {token("shanice")} final\n") == "OK\n"
    power_loss()
    start([])
    expect send("b", "SCORER {token("devon")} final\n") == "ERR denied\n"
    expect send("c", "SCORER {token("shanice")} final\n") == "OK\n"
  })
}

test "when two scorers open the same match at once, only one gets it" {
  with_server(() => {
    replies = simulate(only: [], () => {
      tasks.map(["shanice", "devon"], name => send(name, "SCORER {token(name)} final\n"))
    })

    expect replies.sorted() == ["ERR denied\n", "OK\n"]
  })
}

test "a bad greeting closes the connection" {
  with_server(() => {
    for (line, answer) in [
      ("SCORER {token("stranger")} final", "ERR token\n"),
      ("SCORER {token("shanice")} semi/final", "ERR syntax\n"),
      ("LIST", "ERR syntax\n"),
      ("x".repeat(2_000), "ERR syntax\n"),
    ] {
      reply = write_bytes(line.first_bytes(50), "{line}\nSCORER {token("shanice")} final\n", 1s)
      expect reply.bytes() == answer
      expect reply.is_closed()
    }
  })
}
