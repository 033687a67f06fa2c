// Scenes of the server's main job, from signing in to deleting a match. scenes/ has the other
// topics, and the helpers that they all share.
import tasks
import server/scenarios { checkpoint, close, power_loss, send_sigterm, start, wait, write_bytes }
import ./scenes/helpers {
  clip, eight_frames, expect_cut_off, expect_upload, file_of, film, join, keyframes, listing, mark,
  open_match, part, piece, receive, restart, send, statuses, token, upload, upload_all,
  upload_damaged, with_north_owing_goal, with_server,
}

with scenarios

// ## Signing in

test "a match belongs to the scorer who opened it, even after a power failure" {
  with_server(() => {
    expect send("a", "SCORER {token("shanice")} final\n") == "OK\n"
    power_loss()
    start([])
    expect send("b", "SCORER {token("devon")} final\n") == "ERR denied\n"
    expect send("c", "SCORER {token("shanice")} final\n") == "OK\n"
  })
}

test "when two scorers open the same match at once, only one gets it" {
  with_server(() => {
    replies = simulate(only: [], () => {
      tasks.map(["shanice", "devon"], name => send(name, "SCORER {token(name)} final\n"))
    })

    expect replies.sorted() == ["ERR denied\n", "OK\n"]
  })
}

test "a bad greeting closes the connection" {
  with_server(() => {
    for (line, answer) in [
      ("SCORER {token("stranger")} final", "ERR token\n"),
      ("SCORER {token("shanice")} semi/final", "ERR syntax\n"),
      ("SCORER {token("north")} final", "ERR token\n"),
      ("PHONE {token("shanice")} final 0", "ERR token\n"),
      ("PHONE {token("north")} final 0", "ERR unknown\n"),
      ("LIST", "ERR syntax\n"),
      ("x".repeat(2_000), "ERR syntax\n"),
    ] {
      reply = write_bytes(line.first_bytes(50), "{line}\nSCORER {token("shanice")} final\n", 1s)
      expect reply.bytes() == answer
      expect reply.is_closed()
    }
  })
}

test "the server won't start if a phone's token would also make it a scorer" {
  with_server(() => {
    send_sigterm()
    since = checkpoint()
    start(["PHONES=north:{token("shanice")}"])
    expect since.exit_codes() == [2]
  })
}

// ## Indexes

test "a phone is told where its index ends, and has to keep its clock offset" {
  with_server(() => {
    open_match()
    expect join("north", 500) == "OK 0\n"
    expect send("north", "INDEX 0 0 K100:5 100:2\nINDEX 200 7 K100:4\n") == "OK\nOK\n"
    power_loss()
    start([])
    close("north")
    expect join("north", 400) == "ERR clock\n"
    close("north")
    expect join("north", 500) == "OK 11\n"
    expect send("north", "INDEX 300 12 K100:4\nINDEX 300 11 K100:4\n") == "ERR order\nOK\n"
  })
}

test "index that arrives late on a phone's old connection isn't timed by its new clock offset" {
  with_server(() => {
    open_match()
    mark("goal", 5_000, 5_100)
    expect join("north", 0) == "OK 0\n" and send("north", "INDEX 0 0 K100:2") == ""
    expect join("north", 5_000, connection: "again") == "OK 0\n"
    reply = send("north", "\n")
    expect statuses() == "missing"

    // The new connection was told that the index is empty, so it has to be.
    expect reply == "ERR replaced\n"
    expect send("again", "INDEX -5000 0 K100:2 100:2\n") == "OK\n"
  })
}

test "index that races with a new sign-in is timed by its own connection's clock, or refused" {
  with_server(() => {
    open_match()
    mark("filmed", 0, 100)
    mark("not-filmed", 5_000, 5_100)
    expect join("north", 0) == "OK 0\n" and send("again", "PHONE") == ""
    (_, indexed) = simulate(
      only: [],
      () => tasks.all(
        () => send("again", " {token("north")} final 5000\n"),
        () => send("north", "INDEX 0 0 K100:2\n"),
      ),
    )

    is_saved = indexed.starts_with("OK\n")
    expect statuses() == if is_saved { "uploading missing" } else { "missing missing" }
  })
}

// ## Moments

test "moments are listed in order of time, and marking one twice is harmless" {
  with_server(() => {
    open_match()
    expect send("scorer", "MARK goal 900 950\nMARK steal 20 80\nMARK oops 1 2\n") == "OK\nOK\nOK\n"
    expect send("scorer", "MARK goal 900 950\nMARK goal 900 951\n") == "OK\nERR exists\n"
    expect send("scorer", "UNMARK oops\nUNMARK oops\n") == "OK\nERR unknown\n"
    expect listing() == "OK 2\nsteal 20 80 missing\ngoal 900 950 missing\n"
    expect send("other", "SCORER {token("devon")} semi\nLIST\n") == "OK\nOK 0\n"
  })
}

test "a star lasts until it's taken off or its moment is unmarked, even across a restart" {
  with_server(() => {
    open_match()
    for name in ["a", "b", "c"] {
      mark(name, 1, 2)
      expect send("scorer", "STAR {name}\nSTAR {name}\n") == "OK\nOK\n"
    }

    expect send("scorer", "STAR other\nUNSTAR other\n") == "ERR unknown\nERR unknown\n"
    expect send("scorer", "UNSTAR a\nUNSTAR a\nUNMARK b\n") == "OK\nOK\nOK\n"
    for name in ["a", "b", "c"] { mark(name, 1, 2) }
    restart()
    expect listing() == "OK 3\na 1 2 missing\nb 1 2 missing\nc 1 2 missing starred\n"
  })
}

test "a moment is missing until a phone has indexed all of it, and waits if that phone goes" {
  with_server(() => {
    open_match()
    expect send("scorer", "MARK goal 1050 1250\n") == "OK\n"
    expect join("north", 1_000) == "OK 0\n"
    expect send("north", "INDEX 0 0 K100:5 100:2\n") == "OK\n"
    expect statuses() == "missing"
    expect send("north", "INDEX 200 7 K100:4\n") == "OK\nSEND 0 11\n"
    expect statuses() == "uploading"
    close("north")
    wait(100ms)
    expect statuses() == "waiting"
  })
}

// ## Uploads

test "overlapping highlights are asked for as one range, and a later one adds only what's new" {
  with_server(() => {
    open_match()
    mark("steal", 250, 450)
    mark("goal", 400, 550)
    expect film("north", eight_frames(10)) == "SEND 20 40\n"
    expect upload("north", 20, 40) == "OK\n"
    expect statuses() == "ready ready"

    mark("rally", 50, 700)
    expect receive("north") == "SEND 0 20\n"
    expect upload("north", 0, 20) == "OK\nSEND 60 10\n"
    expect statuses() == "uploading ready ready"
    expect upload("north", 60, 10) == "OK\n"
    expect statuses() == "ready ready ready"
  })
}

test "a damaged piece is asked for again" {
  with_server(() => {
    open_match()
    mark("goal", 0, 100)
    expect film("north", eight_frames(10)) == "SEND 0 10\n"
    expect upload_damaged("north", 0, 10) == "ERR checksum\nSEND 0 10\n"
    expect statuses() == "uploading"
    expect upload("north", 0, 10) == "OK\n"
  })
}

test "only damaged pieces in a row count against a phone" {
  with_server(() => {
    open_match()
    expect film("north", eight_frames(2)) == ""
    for i in 0..2 {
      mark("m{i}", 200 * i, 200 * i + 200)
      expect receive("north") == "SEND {4 * i} 4\n"
      for _ in 0..2 {
        expect upload_damaged("north", 4 * i, 4) == "ERR checksum\nSEND {4 * i} 4\n"
      }

      expect upload("north", 4 * i, 4) == "OK\n"
    }
  })
}

test "when a moment is unmarked, one that shared its footage goes back to a cheaper camera" {
  with_server(() => {
    open_match()
    mark("goal", 0, 200)
    mark("rally", 0, 800)
    expect film("south", eight_frames(300_000)) == "SEND 0 262144\n"
    expect film("north", "INDEX 0 0 K200:3\n") == ""
    expect send("scorer", "UNMARK rally\n") == "OK\n"
    expect receive("north") == "SEND 0 3\n"
  })
}

test "a piece that wasn't asked for closes the connection" {
  with_server(() => {
    open_match()
    mark("goal", 0, 100)
    expect film("north", eight_frames(10)) == "SEND 0 10\n"
    expect_cut_off("north", piece("north", 0, 11), "unasked")
    expect statuses() == "waiting"
  })
}

test "after a power failure, an upload goes on from the last piece that was accepted" {
  with_server(() => {
    open_match()
    mark("goal", 0, 300)
    expect film("north", eight_frames(100_000)) == "SEND 0 262144\n"
    expect upload("north", 0, 262_144) == "OK\nSEND 262144 37856\n"
    power_loss()
    start([])
    close("north")
    expect join("north") == "OK 800000\nSEND 262144 37856\n"
  })
}

// ## Clips

test "a clip is delivered once it's complete, cut from the pieces that it shares" {
  with_server(() => {
    open_match()
    mark("steal", 250, 450)
    expect clip("goal") == "ERR unknown\n"
    expect clip("steal") == "ERR missing\n"
    expect film("north", eight_frames(2)) == "SEND 4 6\n"
    mark("goal", 400, 650)
    expect upload("north", 4, 6) == "OK\nSEND 10 4\n"
    expect clip("goal") == "ERR uploading\n"
    expect upload("north", 10, 4) == "OK\n"
    expect clip("steal") == "OK 1\nPART north 200 500 6\nefghij"
    expect clip("goal") == "OK 1\nPART north 400 700 6\nijklmn"
  })
}

test "a moment that runs a millisecond past the footage is missing, and nothing is asked for" {
  with_server(() => {
    open_match()
    mark("early", -1, 100)
    mark("late", 700, 801)
    expect film("north", eight_frames(2)) == ""
    expect clip("early") == "ERR missing\n" and clip("late") == "ERR missing\n"
  })
}

test "two phones with different clocks share a moment that neither has whole" {
  with_server(() => {
    open_match()
    mark("goal", 50, 350)
    expect join("north", -7_000) == "OK 0\n" and join("south", 200) == "OK 0\n"
    expect send("north", "INDEX 7000 0 K100:2 100:2 100:2\n") == "OK\n"
    expect send("south", "INDEX 0 0 K100:3 100:3 100:3\n") == "OK\nSEND 0 6\n"
    expect receive("north") == "SEND 0 4\n"
    expect upload("north", 0, 4) == "OK\n" and upload("south", 0, 6) == "OK\n"
    expect clip("goal") == "OK 2\nPART north 0 200 4\nabcdPART south 200 400 6\nABCDEF"
  })
}

test "a later part starts at its last keyframe before the part ahead of it ends" {
  with_server(() => {
    open_match()
    expect film("north", "INDEX 0 0 K50:5\n") == ""
    expect film("south", "INDEX 40 0 K5:100 K55:5\n") == ""
    mark("goal", 0, 100)
    expect receive("north") == "SEND 0 5\n" and receive("south") == "SEND 100 5\n"
    expect upload("north", 0, 5) == "OK\n" and upload("south", 100, 5) == "OK\n"
    expect clip("goal") == "OK 2\nPART north 0 50 5\nabcdePART south 45 100 5\nIJKLM"
  })
}

test "a cheap camera isn't asked for time that the part before it shows anyway" {
  with_server(() => {
    open_match()
    for (phone, run) in [
      ("north", "0 0 K40:100"),
      ("south", "40 0 K60:100"),
      ("east", "80 0 K20:10"),
    ] {
      expect film(phone, "INDEX {run}\n") == ""
    }

    mark("goal", 0, 100)
    for phone in ["north", "south"] { expect_upload(phone, 0, 100) }

    expect receive("east") == ""
    expect clip("goal") == "OK 2\n" + part("north", 0, 40, 0, 100) + part("south", 40, 100, 0, 100)
  })
}

test "a phone that takes over is asked for just the rest, even if it filmed more" {
  with_server(() => {
    open_match()
    mark("steal", 0, 800)
    expect film("north", eight_frames(2)) == "SEND 0 16\n" and upload("north", 0, 16) == "OK\n"
    close("north")
    expect film("south", "INDEX 100 0{" K100:3".repeat(8)}\n") == ""
    mark("goal", 0, 900)
    expect receive("south") == "SEND 21 3\n"
    expect upload("south", 21, 3) == "OK\n"
    expect clip("goal") == "OK 2\nPART north 0 800 16\nabcdefghijklmnopPART south 800 900 3\nVWA"
  })
}

test "a clip is still there after its phone has gone and the power has failed" {
  with_server(() => {
    open_match()
    mark("goal", 250, 300)
    expect film("north", eight_frames(2)) == "SEND 4 2\n"
    expect upload("north", 4, 2) == "OK\n"
    power_loss()
    start([])
    close("scorer")
    expect film("south", eight_frames(1)) == ""
    open_match()
    expect clip("goal") == "OK 1\nPART north 200 300 2\nef"
  })
}

test "a restart settles for parts that the server holds, though one camera was asked for it all" {
  with_server(() => {
    open_match()
    expect film("north", keyframes(0, 6_000, 100)) == ""
    expect film("south", keyframes(6_000, 10_000, 300)) == ""
    mark("a", 0, 6_000)
    expect_upload("north", 0, 600)
    mark("b", 6_000, 10_000)
    expect_upload("south", 0, 1_200)
    expect film("west", keyframes(0, 10_000, 100)) == ""
    mark("goal", 4_000, 8_000)
    expect receive("west") == "SEND 400 400\n"

    restart()
    close("west")
    expect join("west") == "OK 1000\n"
    expect clip("goal")
      == "OK 2\n" + part("north", 4_000, 6_000, 400, 200) + part("south", 6_000, 8_000, 0, 600)
  })
}

test "another match's moments and footage make no difference, even with the same phone and names" {
  is_first = each(false, true)
  with_server(() => {
    if is_first {
      expect send("devon", "SCORER {token("devon")} semi\n") == "OK\n"
    }

    open_match()
    mark("goal", 0, 200)
    mark("steal", 200, 300)
    expect film("north", eight_frames(2)) == "SEND 0 6\n" and upload("north", 0, 6) == "OK\n"
    if not is_first {
      expect send("devon", "SCORER {token("devon")} semi\n") == "OK\n"
    }

    expect send("devon", "LIST\nCLIP goal\nUNMARK steal\n") == "OK 0\nERR unknown\nERR unknown\n"
    expect send("devon", "MARK goal 0 100\nCLIP goal\n") == "OK\nERR missing\n"
    expect send("semi", "PHONE {token("north")} semi 0\nINDEX 0 0 K100:3\n")
      == "OK 0\nOK\nSEND 0 3\n"
    expect send("semi", piece("south", 0, 3)) == "OK\n"
    expect send("devon", "CLIP goal\n") == "OK 1\nPART north 0 100 3\nABC"
    expect clip("goal") == "OK 1\nPART north 0 200 4\nabcd"
  })
}

// ## Deleting

test "deleting a match sends its phones away, frees its name, and leaves other matches alone" {
  with_north_owing_goal(() => {
    expect send("other", "SCORER {token("devon")} semi\nMARK goal 1 2\n") == "OK\nOK\n"
    expect upload("north", 0, 4) == "OK\n"
    expect send("scorer", "DELETE\n") == "OK\n"
    expect receive("north") == "ERR unknown\n" and receive("south") == "ERR unknown\n"

    expect send("new", "SCORER {token("devon")} final\nLIST\n") == "OK\nOK 0\n"
    for request in [
      "LIST", "CLIP goal", "MARK late 1 2", "UNMARK goal", "STAR goal", "USAGE", "DELETE",
    ] {
      expect send("scorer", "{request}\n") == "ERR unknown\n"
    }

    wait(11s)
    expect send("other", "LIST\n") == "OK 1\ngoal 1 2 missing\n"
  })
}

test "a clip that's deleted as it's delivered is cut off, with nothing put in its place" {
  with_server(() => {
    open_match()
    mark("goal", 0, 600)
    expect film("north", eight_frames(100_000)) == "SEND 0 262144\n"
    for offset in 0..600_000 by 262_144 {
      _ = upload("north", offset, min(262_144, 600_000 - offset))
    }

    begun = write_bytes("scorer", "CLIP goal\n", 0s).bytes()
    expect send("again", "SCORER {token("shanice")} final\nDELETE\n") == "OK\nOK\n"
    rest = write_bytes("scorer", "", 1s)
    whole = "OK 1\nPART north 0 600 600000\n{file_of("north", 0, 600_000)}"
    received = begun + rest.bytes()
    expect rest.is_closed()
      and 100 < received.size < whole.size
      and whole.bytes.starts_with(received)
  })
}

// ## Races and failures

test "when scorers mark and phones join all at once, shared footage is still uploaded once" {
  with_server(() => {
    open_match()
    expect send("other", "SCORER {token("shanice")} final\n") == "OK\n"
    (_, _, from_north, from_south) = simulate(
      only: [],
      () => tasks.all(
        () => mark("steal", 0, 400),
        () => { expect send("other", "MARK goal 200 600\n") == "OK\n" },
        () => upload_all("north", film("north", eight_frames(2))),
        () => upload_all("south", film("south", eight_frames(2))),
      ),
    )
    expect statuses() == "ready ready"
    expect (from_north + from_south).sum(span => span.size()) == 12
  })
}

test "a phone that signs in again just as its piece arrives keeps its clip, which comes out whole" {
  with_north_owing_goal(() => {
    (_, greeting) = simulate(
      only: [],
      () => tasks.all(() => upload("north", 0, 4), () => join("north", connection: "again")),
    )

    _ = upload_all("north", greeting, connection: "again")
    expect receive("south") == ""
    expect clip("goal") == "OK 1\nPART north 0 200 4\nabcd"
  })
}

test "whatever fails, an accepted piece isn't asked for again, and the clip comes out whole" {
  with_server(() => {
    open_match()
    mark("goal", 0, 200)
    expect film("north", eight_frames(2)) == "SEND 0 4\n"
    reply = simulate(() => upload("north", 0, 4))

    for connection in ["north", "scorer"] { close(connection) }
    open_match()
    greeting = join("north")
    if reply.starts_with("OK\n") { expect greeting == "OK 16\n" }
    _ = upload_all("north", greeting)
    expect clip("goal") == "OK 1\nPART north 0 200 4\nabcd"
  })
}

test "whatever fails, a confirmed mark and a confirmed index are kept" {
  with_server(() => {
    open_match()
    expect join("north") == "OK 0\n"
    (indexed, marked) = simulate(() => {
      (send("north", "INDEX 0 0 K100:2\n"), send("scorer", "MARK goal 0 100\n"))
    })

    for connection in ["north", "scorer"] { close(connection) }
    open_match()
    if marked == "OK\n" { expect listing().starts_with("OK 1\ngoal 0 100 ") }

    if indexed == "OK\n" { expect join("north").starts_with("OK 2\n") }
  })
}
