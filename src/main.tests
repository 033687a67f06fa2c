// These tests run the real main on a simulated network, disk and clock.
import random
import tasks
import server/scenarios {
  checkpoint, close, power_loss, send_sigterm, set_disk_fault, start, wait, write_bytes,
  write_bytes_until,
}
import ./scenes/helpers {
  answer_all, clip, expect_cut_off, expect_south_takes_over, expect_upload, file_of, film,
  film_and_leave, eight_frames, keyframes, join, leave, listing, mark, open_match, part, piece,
  receive, restart, send, statuses, token, upload, upload_all, upload_damaged, usage, with_server,
  with_30_seconds_filmed, with_north_owing_goal,
}
import ./spans { Span }

with scenarios

// ## Signing in

test "a match belongs to the scorer who opened it, even after a power failure" {
  with_server(() => {
    expect send("a", "SCORER {token("shanice")} final\n") == "OK\n"
    power_loss()
    start([])
    expect send("b", "SCORER {token("devon")} final\n") == "ERR denied\n"
    expect send("c", "SCORER {token("shanice")} final\n") == "OK\n"
  })
}

test "when two scorers open the same match at once, only one gets it" {
  with_server(() => {
    replies = simulate(only: [], () => {
      tasks.map(["shanice", "devon"], name => send(name, "SCORER {token(name)} final\n"))
    })

    expect replies.sorted() == ["ERR denied\n", "OK\n"]
  })
}

test "a bad greeting closes the connection" {
  with_server(() => {
    for (line, answer) in [
      ("SCORER {token("stranger")} final", "ERR token\n"),
      ("SCORER {token("shanice")} semi/final", "ERR syntax\n"),
      ("SCORER {token("north")} final", "ERR token\n"),
      ("PHONE {token("shanice")} final 0", "ERR token\n"),
      ("PHONE {token("north")} final 0", "ERR unknown\n"),
      ("LIST", "ERR syntax\n"),
      ("x".repeat(2_000), "ERR syntax\n"),
    ] {
      reply = write_bytes(line.first_bytes(50), "{line}\nSCORER {token("shanice")} final\n", 1s)
      expect reply.bytes() == answer
      expect reply.is_closed()
    }
  })
}

test "the server won't start if a phone's token would also make it a scorer" {
  with_server(() => {
    send_sigterm()
    since = checkpoint()
    start(["PHONES=north:{token("shanice")}"])
    expect since.exit_codes() == [2]
  })
}

// ## Indexes

test "a phone is told where its index ends, and has to keep its clock offset" {
  with_server(() => {
    open_match()
    expect join("north", 500) == "OK 0\n"
    expect send("north", "INDEX 0 0 K100:5 100:2\nINDEX 200 7 K100:4\n") == "OK\nOK\n"
    power_loss()
    start([])
    close("north")
    expect join("north", 400) == "ERR clock\n"
    close("north")
    expect join("north", 500) == "OK 11\n"
    expect send("north", "INDEX 300 12 K100:4\nINDEX 300 11 K100:4\n") == "ERR order\nOK\n"
  })
}

test "index that arrives late on a phone's old connection isn't timed by its new clock offset" {
  with_server(() => {
    open_match()
    mark("goal", 5_000, 5_100)
    expect join("north", 0) == "OK 0\n" and send("north", "INDEX 0 0 K100:2") == ""
    expect join("north", 5_000, connection: "again") == "OK 0\n"
    reply = send("north", "\n")
    expect statuses() == "missing"

    // The new connection was told that the index is empty, so it has to be.
    expect reply == "ERR replaced\n"
    expect send("again", "INDEX -5000 0 K100:2 100:2\n") == "OK\n"
  })
}

test "index that races with a new sign-in is timed by its own connection's clock, or refused" {
  with_server(() => {
    open_match()
    mark("filmed", 0, 100)
    mark("not-filmed", 5_000, 5_100)
    expect join("north", 0) == "OK 0\n" and send("again", "PHONE") == ""
    (_, indexed) = simulate(
      only: [],
      () => tasks.all(
        () => send("again", " {token("north")} final 5000\n"),
        () => send("north", "INDEX 0 0 K100:2\n"),
      ),
    )

    is_saved = indexed.starts_with("OK\n")
    expect statuses() == if is_saved { "uploading missing" } else { "missing missing" }
  })
}

// ## Moments

test "moments are listed in order of time, and marking one twice is harmless" {
  with_server(() => {
    open_match()
    expect send("scorer", "MARK goal 900 950\nMARK steal 20 80\nMARK oops 1 2\n") == "OK\nOK\nOK\n"
    expect send("scorer", "MARK goal 900 950\nMARK goal 900 951\n") == "OK\nERR exists\n"
    expect send("scorer", "UNMARK oops\nUNMARK oops\n") == "OK\nERR unknown\n"
    expect listing() == "OK 2\nsteal 20 80 missing\ngoal 900 950 missing\n"
    expect send("other", "SCORER {token("devon")} semi\nLIST\n") == "OK\nOK 0\n"
  })
}

test "a star lasts until it's taken off or its moment is unmarked, even across a restart" {
  with_server(() => {
    open_match()
    for name in ["a", "b", "c"] {
      mark(name, 1, 2)
      expect send("scorer", "STAR {name}\nSTAR {name}\n") == "OK\nOK\n"
    }

    expect send("scorer", "STAR other\nUNSTAR other\n") == "ERR unknown\nERR unknown\n"
    expect send("scorer", "UNSTAR a\nUNSTAR a\nUNMARK b\n") == "OK\nOK\nOK\n"
    for name in ["a", "b", "c"] { mark(name, 1, 2) }
    restart()
    expect listing() == "OK 3\na 1 2 missing\nb 1 2 missing\nc 1 2 missing starred\n"
  })
}

test "a moment is missing until a phone has indexed all of it, and waits if that phone goes" {
  with_server(() => {
    open_match()
    expect send("scorer", "MARK goal 1050 1250\n") == "OK\n"
    expect join("north", 1_000) == "OK 0\n"
    expect send("north", "INDEX 0 0 K100:5 100:2\n") == "OK\n"
    expect statuses() == "missing"
    expect send("north", "INDEX 200 7 K100:4\n") == "OK\nSEND 0 11\n"
    expect statuses() == "uploading"
    close("north")
    wait(100ms)
    expect statuses() == "waiting"
  })
}

// ## Uploads

test "overlapping highlights are asked for as one range, and a later one adds only what's new" {
  with_server(() => {
    open_match()
    mark("steal", 250, 450)
    mark("goal", 400, 550)
    expect film("north", eight_frames(10)) == "SEND 20 40\n"
    expect upload("north", 20, 40) == "OK\n"
    expect statuses() == "ready ready"

    mark("rally", 50, 700)
    expect receive("north") == "SEND 0 20\n"
    expect upload("north", 0, 20) == "OK\nSEND 60 10\n"
    expect statuses() == "uploading ready ready"
    expect upload("north", 60, 10) == "OK\n"
    expect statuses() == "ready ready ready"
  })
}

test "a damaged piece is asked for again" {
  with_server(() => {
    open_match()
    mark("goal", 0, 100)
    expect film("north", eight_frames(10)) == "SEND 0 10\n"
    expect upload_damaged("north", 0, 10) == "ERR checksum\nSEND 0 10\n"
    expect statuses() == "uploading"
    expect upload("north", 0, 10) == "OK\n"
  })
}

test "only damaged pieces in a row count against a phone" {
  with_server(() => {
    open_match()
    expect film("north", eight_frames(2)) == ""
    for i in 0..2 {
      mark("m{i}", 200 * i, 200 * i + 200)
      expect receive("north") == "SEND {4 * i} 4\n"
      for _ in 0..2 {
        expect upload_damaged("north", 4 * i, 4) == "ERR checksum\nSEND {4 * i} 4\n"
      }

      expect upload("north", 4 * i, 4) == "OK\n"
    }
  })
}

test "when a moment is unmarked, one that shared its footage goes back to a cheaper camera" {
  with_server(() => {
    open_match()
    mark("goal", 0, 200)
    mark("rally", 0, 800)
    expect film("south", eight_frames(300_000)) == "SEND 0 262144\n"
    expect film("north", "INDEX 0 0 K200:3\n") == ""
    expect send("scorer", "UNMARK rally\n") == "OK\n"
    expect receive("north") == "SEND 0 3\n"
  })
}

test "a piece that wasn't asked for closes the connection" {
  with_server(() => {
    open_match()
    mark("goal", 0, 100)
    expect film("north", eight_frames(10)) == "SEND 0 10\n"
    expect_cut_off("north", piece("north", 0, 11), "unasked")
    expect statuses() == "waiting"
  })
}

test "after a power failure, an upload goes on from the last piece that was accepted" {
  with_server(() => {
    open_match()
    mark("goal", 0, 300)
    expect film("north", eight_frames(100_000)) == "SEND 0 262144\n"
    expect upload("north", 0, 262_144) == "OK\nSEND 262144 37856\n"
    power_loss()
    start([])
    close("north")
    expect join("north") == "OK 800000\nSEND 262144 37856\n"
  })
}

// ## Clips

test "a clip is delivered once it's complete, cut from the pieces that it shares" {
  with_server(() => {
    open_match()
    mark("steal", 250, 450)
    expect clip("goal") == "ERR unknown\n"
    expect clip("steal") == "ERR missing\n"
    expect film("north", eight_frames(2)) == "SEND 4 6\n"
    mark("goal", 400, 650)
    expect upload("north", 4, 6) == "OK\nSEND 10 4\n"
    expect clip("goal") == "ERR uploading\n"
    expect upload("north", 10, 4) == "OK\n"
    expect clip("steal") == "OK 1\nPART north 200 500 6\nefghij"
    expect clip("goal") == "OK 1\nPART north 400 700 6\nijklmn"
  })
}

test "a moment that runs a millisecond past the footage is missing, and nothing is asked for" {
  with_server(() => {
    open_match()
    mark("early", -1, 100)
    mark("late", 700, 801)
    expect film("north", eight_frames(2)) == ""
    expect clip("early") == "ERR missing\n" and clip("late") == "ERR missing\n"
  })
}

test "two phones with different clocks share a moment that neither has whole" {
  with_server(() => {
    open_match()
    mark("goal", 50, 350)
    expect join("north", -7_000) == "OK 0\n" and join("south", 200) == "OK 0\n"
    expect send("north", "INDEX 7000 0 K100:2 100:2 100:2\n") == "OK\n"
    expect send("south", "INDEX 0 0 K100:3 100:3 100:3\n") == "OK\nSEND 0 6\n"
    expect receive("north") == "SEND 0 4\n"
    expect upload("north", 0, 4) == "OK\n" and upload("south", 0, 6) == "OK\n"
    expect clip("goal") == "OK 2\nPART north 0 200 4\nabcdPART south 200 400 6\nABCDEF"
  })
}

test "a later part starts at its last keyframe before the part ahead of it ends" {
  with_server(() => {
    open_match()
    expect film("north", "INDEX 0 0 K50:5\n") == ""
    expect film("south", "INDEX 40 0 K5:100 K55:5\n") == ""
    mark("goal", 0, 100)
    expect receive("north") == "SEND 0 5\n" and receive("south") == "SEND 100 5\n"
    expect upload("north", 0, 5) == "OK\n" and upload("south", 100, 5) == "OK\n"
    expect clip("goal") == "OK 2\nPART north 0 50 5\nabcdePART south 45 100 5\nIJKLM"
  })
}

test "a cheap camera isn't asked for time that the part before it shows anyway" {
  with_server(() => {
    open_match()
    for (phone, run) in [
      ("north", "0 0 K40:100"),
      ("south", "40 0 K60:100"),
      ("east", "80 0 K20:10"),
    ] {
      expect film(phone, "INDEX {run}\n") == ""
    }

    mark("goal", 0, 100)
    for phone in ["north", "south"] { expect_upload(phone, 0, 100) }

    expect receive("east") == ""
    expect clip("goal") == "OK 2\n" + part("north", 0, 40, 0, 100) + part("south", 40, 100, 0, 100)
  })
}

test "a phone that takes over is asked for just the rest, even if it filmed more" {
  with_server(() => {
    open_match()
    mark("steal", 0, 800)
    expect film("north", eight_frames(2)) == "SEND 0 16\n" and upload("north", 0, 16) == "OK\n"
    close("north")
    expect film("south", "INDEX 100 0{" K100:3".repeat(8)}\n") == ""
    mark("goal", 0, 900)
    expect receive("south") == "SEND 21 3\n"
    expect upload("south", 21, 3) == "OK\n"
    expect clip("goal") == "OK 2\nPART north 0 800 16\nabcdefghijklmnopPART south 800 900 3\nVWA"
  })
}

test "a clip is still there after its phone has gone and the power has failed" {
  with_server(() => {
    open_match()
    mark("goal", 250, 300)
    expect film("north", eight_frames(2)) == "SEND 4 2\n"
    expect upload("north", 4, 2) == "OK\n"
    power_loss()
    start([])
    close("scorer")
    expect film("south", eight_frames(1)) == ""
    open_match()
    expect clip("goal") == "OK 1\nPART north 200 300 2\nef"
  })
}

test "another match's moments and footage make no difference, even with the same phone and names" {
  is_first = each(false, true)
  with_server(() => {
    if is_first {
      expect send("devon", "SCORER {token("devon")} semi\n") == "OK\n"
    }

    open_match()
    mark("goal", 0, 200)
    mark("steal", 200, 300)
    expect film("north", eight_frames(2)) == "SEND 0 6\n" and upload("north", 0, 6) == "OK\n"
    if not is_first {
      expect send("devon", "SCORER {token("devon")} semi\n") == "OK\n"
    }

    expect send("devon", "LIST\nCLIP goal\nUNMARK steal\n") == "OK 0\nERR unknown\nERR unknown\n"
    expect send("devon", "MARK goal 0 100\nCLIP goal\n") == "OK\nERR missing\n"
    expect send("semi", "PHONE {token("north")} semi 0\nINDEX 0 0 K100:3\n")
      == "OK 0\nOK\nSEND 0 3\n"
    expect send("semi", piece("south", 0, 3)) == "OK\n"
    expect send("devon", "CLIP goal\n") == "OK 1\nPART north 0 100 3\nABC"
    expect clip("goal") == "OK 1\nPART north 0 200 4\nabcd"
  })
}

// ## Phones that disappear

test "another phone takes over from one that hangs up partway through a piece" {
  with_north_owing_goal(() => {
    _ = send("north", piece("north", 0, 4).trim_suffix("cd"))
    close("north")
    expect_south_takes_over()
  })
}

test "another phone takes over from one that goes silent, before a piece or partway through it" {
  sent = each("", "PIE", piece("north", 0, 4).trim_suffix("cd"))
  with_north_owing_goal(() => {
    _ = send("north", sent)
    wait(25s)
    expect receive("south") == ""
    wait(5s)
    expect_south_takes_over()
  })
}

test "a phone can't hold a clip up by sending more index instead of the piece" {
  with_north_owing_goal(() => {
    for i in 0..2 {
      wait(10s)
      expect send("north", "INDEX {800 + 100 * i} {16 + i} K100:1\n") == "OK\n"
    }

    wait(10s)
    expect receive("north") == "ERR slow\n"
    expect_south_takes_over()
  })
}

test "a phone can't hold a clip up by always being partway through a line of its index" {
  with_north_owing_goal(() => {
    expect send("north", "INDEX") == ""
    for i in 0..5 {
      wait(20s)
      expect send("north", " {800 + 100 * i} {16 + i} K100:1\nINDEX") == "OK\n"
    }

    expect receive("south") == ""
    wait(20s)
    expect send("north", " 1300 21 K100:1\nINDEX") == "OK\nERR slow\n"
    expect_south_takes_over()
  })
}

test "another phone takes over from one that spends two minutes on a piece" {
  with_server(() => {
    open_match()
    mark("goal", 0, 200)
    expect film("north", eight_frames(10)) == "SEND 0 20\n"
    expect film("south", eight_frames(11)) == ""
    _ = send("north", piece("north", 0, 20).trim_suffix(file_of("north", 0, 20)))
    for offset in 0..5 {
      wait(20s)
      _ = send("north", file_of("north", offset, 1))
    }

    expect receive("south") == ""
    wait(15s)
    expect receive("south") == "SEND 0 22\n"
  })
}

test "another phone takes over from one that sends three damaged pieces in a row" {
  with_north_owing_goal(() => {
    for _ in 0..2 {
      expect upload_damaged("north", 0, 4) == "ERR checksum\nSEND 0 4\n"
    }

    expect upload_damaged("north", 0, 4) == "ERR checksum\n"
    expect_south_takes_over()
  })
}

test "a phone's leaving is noticed even while the disk is failing" {
  with_north_owing_goal(() => {
    set_disk_fault(:error)
    expect upload("north", 0, 4) == "ERR down\n"
    set_disk_fault(:ok)
    wait(5s)
    expect_south_takes_over()
  })
}

test "a phone that signs in again takes over from its old connection" {
  with_north_owing_goal(() => {
    expect join("north", connection: "again") == "OK 16\nSEND 0 4\n"
    expect receive("north") == "ERR replaced\n"
    close("north")
    expect send("again", piece("north", 0, 4)) == "OK\n"
    expect receive("south") == "" and statuses() == "ready"
  })
}

type Lapse = goes_silent | hangs_up | signs_in_again

// North leaves the piece that it was asked for unanswered, and signs in again on a new connection.
// Returns what it's then asked for.
fn north_lapses(lapse: Lapse, connection: Str, new_connection: Str) -> Text {
  match lapse {
    :goes_silent => wait(31s)
    :hangs_up => close(connection)
    :signs_in_again => wait(20s)
  }

  join("north", connection: new_connection).cut('\n').1 else "no reply"
}

test "a cheap phone that keeps signing in and never answers loses its clip for good" {
  lapse = each(Lapse.all)
  with_server(() => {
    open_match()
    mark("goal", 0, 600)
    expect film("north", eight_frames(2)) == "SEND 0 12\n"
    expect film("south", eight_frames(100_000)) == ""
    expect north_lapses(lapse, "north", "north-1") == "SEND 0 12\n"

    // If north was gone for a while, south has already been asked.
    if receive("south") != "" { expect upload("south", 0, 262_144) == "OK\n" }

    expect north_lapses(lapse, "north-1", "north-2") == ""
    expect north_lapses(:hangs_up, "north-2", "north-3") == ""
    _ = upload_all("south", "")
    expect clip("goal") == "OK 1\nPART south 0 600 600000\n{file_of("south", 0, 600_000)}"
  })
}

test "a phone that has lost a clip is still asked for one that only it has, and can win it back" {
  with_server(() => {
    open_match()
    mark("goal", 0, 600)
    expect film("north", eight_frames(2)) == "SEND 0 12\n"
    expect north_lapses(:hangs_up, "north", "north-1") == "SEND 0 12\n"
    expect north_lapses(:hangs_up, "north-1", "north") == "SEND 0 12\n"
    expect film("south", eight_frames(100_000)) == "SEND 0 262144\n"

    expect upload("north", 0, 12) == "OK\n"
    expect clip("goal") == "OK 1\nPART north 0 600 12\nabcdefghijkl"
  })
}

test "a phone on a bad signal keeps its clip as long as it gets a piece through now and then" {
  with_server(() => {
    open_match()
    mark("goal", 0, 600)
    expect film("north", eight_frames(100_000)) == "SEND 0 262144\n"
    expect film("south", eight_frames(200_000)) == ""
    expect north_lapses(:signs_in_again, "north", "north-1") == "SEND 0 262144\n"
    expect send("north-1", piece("north", 0, 262_144)) == "OK\nSEND 262144 262144\n"
    expect north_lapses(:signs_in_again, "north-1", "north-2") == "SEND 262144 262144\n"
    expect receive("south") == ""
  })
}

test "what a phone uploaded before it went is used if no other has the whole moment" {
  with_server(() => {
    open_match()
    mark("goal", 0, 400)
    expect film("north", eight_frames(100_000)) == "SEND 0 262144\n"
    expect join("south", 200) == "OK 0\n" and send("south", "INDEX 0 0 K200:3\n") == "OK\n"
    _ = upload("north", 0, 262_144)
    close("north")
    expect_upload("south", 0, 3)
    expect clip("goal")
      == "OK 2\nPART north 0 200 200000\n{file_of("north", 0, 200_000)}PART south 200 400 3\nABC"
  })
}

test "clients with nothing to say keep their connections, and don't hold up a shutdown" {
  with_server(() => {
    open_match()
    expect film("north", eight_frames(2)) == ""
    wait(30m, jumps: 10)
    mark("goal", 0, 200)
    expect receive("north") == "SEND 0 4\n"

    since = checkpoint()
    send_sigterm()
    expect since.exit_codes() == [0] and checkpoint().at - since.at < 1_000
  })
}

// ## Phones that are never connected together

// North filmed the start of the goal and south its end, and both have left.
fn with_split_goal(scenario: fn()) {
  with_server(() => {
    open_match()
    film_and_leave("north", keyframes(0, 10_000))
    film_and_leave("south", keyframes(8_000, 20_000))
    mark("goal", 5_000, 15_000)
    scenario()
  })
}

test "each phone uploads its part of a moment when it's there, even across a restart" {
  with_split_goal(() => {
    expect statuses() == "waiting"
    expect join("north") == "OK 1000\nSEND 500 500\n" and statuses() == "waiting"
    expect upload("north", 500, 500) == "OK\n" and clip("goal") == "ERR waiting\n"
    leave("north")
    expect statuses() == "waiting"

    restart()
    expect join("south") == "OK 1200\nSEND 200 500\n" and upload("south", 200, 500) == "OK\n"
    expect clip("goal")
      == "OK 2\n" + part("north", 5_000, 10_000, 500, 500) + part("south", 10_000, 15_000, 200, 500)
  })
}

test "the phone that comes first uploads all that it can show, and the next just the rest" {
  with_split_goal(() => {
    expect join("south") == "OK 1200\nSEND 0 700\n" and upload("south", 0, 700) == "OK\n"
    leave("south")
    expect statuses() == "waiting"

    restart()
    expect join("north") == "OK 1000\nSEND 500 300\n" and upload("north", 500, 300) == "OK\n"
    expect clip("goal")
      == "OK 2\n" + part("north", 5_000, 8_000, 500, 300) + part("south", 8_000, 15_000, 0, 700)
  })
}

test "a stretch isn't held back for an absent phone that would be cheaper" {
  with_server(() => {
    open_match()
    film_and_leave("north", keyframes(0, 10_000))
    film_and_leave("south", keyframes(8_000, 20_000, frame_size: 50))
    film_and_leave("east", keyframes(9_000, 20_000))
    mark("goal", 5_000, 15_000)
    expect join("east") == "OK 1100\nSEND 0 600\n" and upload("east", 0, 600) == "OK\n"
    leave("east")
    expect join("north") == "OK 1000\nSEND 500 400\n" and upload("north", 500, 400) == "OK\n"
    expect clip("goal")
      == "OK 2\n" + part("north", 5_000, 9_000, 500, 400) + part("east", 9_000, 15_000, 0, 600)
  })
}

test "a moment isn't begun if it's missing, or needs an absent phone that filmed all of it" {
  with_server(() => {
    open_match()
    film_and_leave("west", keyframes(0, 20_000))
    expect film("north", keyframes(0, 10_000)) == ""
    mark("goal", 5_000, 15_000)
    mark("late", 9_000, 25_000)
    expect statuses() == "waiting missing" and receive("north") == ""
    expect join("west") == "OK 2000\nSEND 500 1000\n" and upload("west", 500, 1_000) == "OK\n"
    expect clip("goal") == "OK 1\n" + part("west", 5_000, 15_000, 500, 1_000)
    expect receive("north") == ""
  })
}

// ## Pieces that can't be read

test "a lost piece holds up no other clip, and isn't asked for again after a restart" {
  with_server(() => {
    open_match()
    expect film("north", keyframes(0, 30_000)) == ""
    mark("first", 2_000, 4_000)
    mark("second", 10_000, 12_000)
    mark("third", 20_000, 22_000)
    expect receive("north") == "SEND 200 200\n"
    expect send("north", "LOST 200 200\n") == "OK\nSEND 1000 200\n"
    expect upload("north", 1_000, 200) == "OK\nSEND 2000 200\n"
    expect upload("north", 2_000, 200) == "OK\n"
    expect statuses() == "missing ready ready"

    restart()
    close("north")
    expect join("north") == "OK 3000\n" and send("north", keyframes(0, 30_000)) == "OK\n"
    expect film("south", keyframes(0, 5_000)) == "SEND 200 200\n"
      and upload("south", 200, 200) == "OK\n"
    expect clip("first") == "OK 1\n" + part("south", 2_000, 4_000, 200, 200)
    expect receive("north") == ""
  })
}

test "a lost frame takes those after it with it, up to the next keyframe" {
  with_server(() => {
    open_match()
    expect film("north", "INDEX 0 0 K1000:100 1000:10 1000:10 1000:10 K1000:100 1000:10\n") == ""
    mark("a", 0, 2_000)
    expect_upload("north", 0, 110)
    mark("b", 0, 3_000)
    expect receive("north") == "SEND 110 10\n" and send("north", "LOST 110 10\n") == "OK\n"
    expect statuses() == "ready missing"
    mark("c", 3_000, 4_000)
    expect statuses() == "ready missing missing" and receive("north") == ""
    mark("d", 4_000, 6_000)
    expect receive("north") == "SEND 130 110\n"
  })
}

test "only the piece that's owed can be reported lost, and then another phone takes over" {
  with_server(() => {
    open_match()
    expect film("north", keyframes(0, 10_000)) == ""
    expect_cut_off("north", "LOST 0 100\n", "unasked")
    expect join("north") == "OK 1000\n"
    mark("goal", 2_000, 4_000)
    expect receive("north") == "SEND 200 200\n"
    expect_cut_off("north", "LOST 200 100\n", "unasked")
    expect join("north") == "OK 1000\nSEND 200 200\n"

    expect film("south", keyframes(0, 10_000, frame_size: 300)) == ""
    expect send("north", "LOST 200 200\n") == "OK\n"
    expect_upload("south", 600, 600)
    expect clip("goal") == "OK 1\n" + part("south", 2_000, 4_000, 600, 600)
    mark("tip-off", 0, 1_000)
    expect receive("north") == "SEND 0 100\n"
  })
}

test "reporting a piece lost ends a run of damaged ones" {
  with_server(() => {
    open_match()
    expect film("north", eight_frames(2)) == ""
    for i in 0..2 {
      mark("m{i}", 200 * i, 200 * i + 200)
      expect receive("north") == "SEND {4 * i} 4\n"
      for _ in 0..2 {
        expect upload_damaged("north", 4 * i, 4) == "ERR checksum\nSEND {4 * i} 4\n"
      }

      expect send("north", "LOST {4 * i} 4\n") == "OK\n"
    }
  })
}

test "a loss that arrives late on a phone's old connection withdraws nothing" {
  with_north_owing_goal(() => {
    expect send("north", "LOST 0 4") == ""
    expect join("north", connection: "again") == "OK 16\nSEND 0 4\n"
    expect send("north", "\n") == "ERR replaced\n" and receive("south") == ""
  })
}

test "a piece that one connection uploads as another reports it lost is kept, and used" {
  with_server(() => {
    open_match()
    mark("goal", 0, 200)
    expect film("north", eight_frames(2)) == "SEND 0 4\n"
    expect send("north", piece("north", 0, 4).trim_suffix("d")) == ""
    expect join("north", connection: "again") == "OK 16\nSEND 0 4\n"
    replies = simulate(
      only: [],
      () => tasks.all(() => send("north", "d"), () => send("again", "LOST 0 4\n")),
    )

    expect replies == ("OK\nERR replaced\n", "OK\n")
    expect clip("goal") == "OK 1\nPART north 0 200 4\nabcd"
  })
}

test "whatever fails, a confirmed loss is kept, and one that wasn't saved is asked for again" {
  with_server(() => {
    open_match()
    mark("goal", 0, 200)
    expect film("north", eight_frames(2)) == "SEND 0 4\n"
    reply = simulate(() => send("north", "LOST 0 4\n"))

    for connection in ["north", "scorer"] { close(connection) }
    open_match()
    greeting = join("north")
    if reply.starts_with("OK\n") { expect greeting == "OK 16\n" }
    expect (greeting, statuses()) is ("OK 16\n", "missing") | ("OK 16\nSEND 0 4\n", "uploading")
  })
}

// A phone's file has 16 frames of 100 ms and 4 bytes, and a few bytes that can't be read.
data DamagedFile { keyframes: List<Bool>, unreadable: Set<Int>, reported: Set<Int> = Set() }

fn DamagedFile.new(edit rng: random.Rng) -> DamagedFile {
  DamagedFile {
    keyframes: List.filled_by(16, i => i == 0 or rng.below(2) == 0),
    unreadable: Set.of(List.filled_by(1 + rng.below(3), _ => rng.below(64))),
  }
}

// North uploads the piece, or reports it lost. Returns the reply.
fn DamagedFile.answer(edit self, asked: Span) -> Text {
  offsets = Set.of(List.filled_by(asked.size(), i => asked.start + i))
  expect not @reported.has_any(offsets)
  reply = if @unreadable.has_any(offsets) {
    @reported.add_all(offsets)
    send("north", "LOST {asked.start} {asked.size()}\n")
  } else {
    upload("north", asked.start, asked.size())
  }

  expect reply.starts_with("OK\n")
  reply
}

// From the keyframe that the first of these frames needs, no byte has been reported lost.
fn DamagedFile.can_play(self, frames: Span) -> Bool {
  keyframe = @keyframes[..frames.start + 1].find_last_where(it => it) else panic("the first is one")
  not @reported.any(at => keyframe <= at / 4 < frames.end)
}

test "whichever bytes a phone can't read, it reports them once, and every other clip arrives" (
  seed: u32,
) {
  with_server(() => {
    var rng = random.new(seed), moments = List<Span>()
    var file = DamagedFile(edit rng)
    index = "INDEX 0 0{file.keyframes.map(it => if it { " K100:4" } else { " 100:4" }).join("")}\n"
    open_match()
    expect film("north", index) == ""
    for i in 0..6 {
      first = rng.below(14)
      frames = Span { start: first, end: first + 1 + rng.below(3) }
      moments.push(frames)
      mark("m{i}", frames.start * 100, frames.end * 100)
      if rng.below(3) == 0 {
        restart()
        close("north")
        answer_all(join("north"), asked => file.answer(asked))
        expect send("north", index) == "OK\n"
      } else if rng.below(2) == 0 {
        answer_all(receive("north"), asked => file.answer(asked))
      }
    }

    answer_all(receive("north"), asked => file.answer(asked))
    for i, frames in moments {
      expect clip("m{i}")
        .starts_with(if file.can_play(frames) { "OK 1\n" } else { "ERR missing\n" })
    }
  })
}

// ## Spending

test "the scorer sees what each phone has spent and owes, in order of name" {
  with_server(() => {
    open_match()
    expect usage() == "OK 0\n"
    expect film("west", keyframes(0, 10_000)) == ""
    film_and_leave("north", keyframes(0, 10_000))
    mark("a", 0, 2_000)
    mark("b", 5_000, 8_000)
    expect usage() == "OK 2\nnorth away 0 0 none\nwest here 0 500 none\n"

    // The piece that's on its way is owed, though nothing needs it now.
    expect receive("west") == "SEND 0 200\n" and send("scorer", "UNMARK a\n") == "OK\n"
    expect usage().ends_with("west here 0 500 none\n")
    expect upload("west", 0, 200) == "OK\nSEND 500 300\n"
    expect usage().ends_with("west here 200 300 none\n")
    expect send("west", "LOST 500 300\n") == "OK\n"
    expect usage().ends_with("west here 200 0 none\n")
  })
}

test "each damaged piece is spent, even the last, but one that breaks off isn't" {
  with_server(() => {
    open_match()
    mark("goal", 0, 1_000)
    expect film("north", keyframes(0, 10_000)) == "SEND 0 100\n"
    for _ in 0..3 {
      expect upload_damaged("north", 0, 100).starts_with("ERR checksum\n")
    }

    leave("north")
    expect join("north") == "OK 1000\nSEND 0 100\n"
    expect send("north", piece("north", 0, 100)[..150]) == ""
    leave("north")
    restart()
    expect usage() == "OK 1\nnorth away 300 0 none\n"
  })
}

// ## Allowances

test "a moment that the allowance doesn't cover is capped, even after a restart, until it does" {
  with_server(() => {
    open_match()
    expect film("north", keyframes(0, 30_000), allowance: 500) == ""
    mark("a", 2_000, 5_000)
    expect_upload("north", 200, 300)
    mark("b", 10_000, 13_000)
    expect receive("north") == "" and clip("b") == "ERR capped\n"
    mark("c", 20_000, 22_000)
    expect_upload("north", 2_000, 200)
    mark("d", 40_000, 41_000)
    expect statuses() == "ready capped ready missing" and usage() == "OK 1\nnorth here 500 0 500\n"

    restart()
    expect statuses() == "ready capped ready missing" and usage() == "OK 1\nnorth away 500 0 500\n"
    close("north")
    expect join("north") == "OK 3000\n" and send("north", "ALLOW 799\n") == "OK 500\n"
    expect send("north", "ALLOW 800\n") == "OK 500\nSEND 1000 300\n"
    expect upload("north", 1_000, 300) == "OK\n" and statuses() == "ready ready ready missing"
  })
}

test "shared footage is paid for once, and a costlier camera takes what's left over" {
  with_server(() => {
    open_match()
    expect film("north", keyframes(0, 30_000), allowance: 400) == ""
    expect film("south", keyframes(0, 30_000, frame_size: 300)) == ""
    mark("a", 2_000, 5_000)
    expect receive("north") == "SEND 200 300\n"
    mark("b", 3_000, 6_000)
    mark("c", 10_000, 12_000)
    expect receive("south") == "SEND 3000 600\n"
    expect usage() == "OK 2\nnorth here 0 400 400\nsouth here 0 600 none\n"
    expect upload("south", 3_000, 600) == "OK\n"
    expect upload("north", 200, 300) == "OK\nSEND 500 100\n" and upload("north", 500, 100) == "OK\n"
    expect clip("a") == "OK 1\n" + part("north", 2_000, 5_000, 200, 300)
    expect clip("b") == "OK 1\n" + part("north", 3_000, 6_000, 300, 300)
    expect clip("c") == "OK 1\n" + part("south", 10_000, 12_000, 3_000, 600)
  })
}

test "a starred moment has the first turn, but its pieces keep their order" {
  with_server(() => {
    open_match()
    expect film("north", keyframes(0, 30_000), allowance: 0) == ""
    mark("a", 2_000, 5_000)
    mark("b", 10_000, 12_000)
    mark("win", 20_000, 23_000)
    expect statuses() == "capped capped capped"
    expect send("scorer", "STAR win\nSTAR other\n") == "OK\nERR unknown\n"

    restart()
    close("north")
    expect join("north") == "OK 3000\n" and send("north", "ALLOW 500\n") == "OK 0\nSEND 1000 200\n"
    expect upload("north", 1_000, 200) == "OK\nSEND 2000 300\n"
    expect upload("north", 2_000, 300) == "OK\n"
    expect listing()
      == "OK 3\na 2000 5000 capped\nb 10000 12000 ready\nwin 20000 23000 ready starred\n"
  })
}

test "starring or unmarking a moment changes the plans of those far away" {
  with_server(() => {
    open_match()
    expect film("north", keyframes(0, 30_000), allowance: 500) == ""
    mark("a", 2_000, 4_000)
    expect receive("north") == "SEND 200 200\n"
    mark("b", 10_000, 13_000)
    mark("c", 20_000, 23_000)
    expect statuses() == "uploading uploading capped"
    expect send("scorer", "STAR c\n") == "OK\n" and statuses() == "uploading capped uploading"
    expect send("scorer", "UNSTAR c\n") == "OK\n" and statuses() == "uploading uploading capped"
    expect send("scorer", "UNMARK b\n") == "OK\n" and statuses() == "uploading uploading"
    expect upload("north", 200, 200) == "OK\nSEND 2000 300\n"
  })
}

test "a phone that spends its allowance on a damaged piece stays connected, and can lift it" {
  with_server(() => {
    open_match()
    expect film("north", keyframes(0, 10_000), allowance: 500) == ""
    mark("goal", 2_000, 5_000)
    expect receive("north") == "SEND 200 300\n"
    expect upload_damaged("north", 200, 300) == "ERR checksum\n"
    expect statuses() == "capped" and usage() == "OK 1\nnorth here 300 0 500\n"
    expect send("north", "ALLOW none\n") == "OK 300\nSEND 200 300\n"
    expect upload("north", 200, 300) == "OK\n"
    expect statuses() == "ready" and usage() == "OK 1\nnorth here 600 0 none\n"
    expect_cut_off("north", "ALLOW -1\n", "syntax")
  })
}

test "a piece that's on its way is still owed and accepted when the allowance is lowered" {
  with_server(() => {
    open_match()
    expect film("north", keyframes(0, 10_000, frame_size: 200_000)) == ""
    mark("goal", 0, 2_000)
    expect receive("north") == "SEND 0 262144\n" and send("north", "ALLOW 1000\n") == "OK 0\n"
    expect usage() == "OK 1\nnorth here 0 262144 1000\n" and upload("north", 0, 262_144) == "OK\n"
    expect statuses() == "capped" and usage() == "OK 1\nnorth here 262144 0 1000\n"
    expect send("north", "ALLOW 400000\n") == "OK 262144\nSEND 262144 137856\n"
    expect upload("north", 262_144, 137_856) == "OK\n" and statuses() == "ready"
  })
}

test "a clip comes in parts if the camera that has it all can't afford it" {
  with_server(() => {
    open_match()
    expect film("west", keyframes(0, 20_000), allowance: 900) == ""
    expect film("north", keyframes(0, 10_000, frame_size: 50)) == ""
    expect film("south", keyframes(8_000, 20_000), allowance: 500) == ""
    mark("goal", 5_000, 15_000)
    expect_upload("north", 250, 250)
    expect_upload("south", 200, 500)
    expect receive("west") == ""
    expect clip("goal")
      == "OK 2\n" + part("north", 5_000, 10_000, 250, 250) + part("south", 10_000, 15_000, 200, 500)
  })
}

test "a moment isn't begun while the absent phone that it needs can't afford its share" {
  with_server(() => {
    open_match()
    film_and_leave("south", keyframes(8_000, 20_000), allowance: 100)
    expect film("north", keyframes(0, 10_000, frame_size: 50)) == ""
    mark("goal", 5_000, 15_000)
    expect statuses() == "capped" and receive("north") == ""
    leave("north")
    expect join("south") == "OK 1200\n" and send("south", "ALLOW 700\n") == "OK 0\nSEND 0 700\n"
    expect upload("south", 0, 700) == "OK\n"
    leave("south")
    expect statuses() == "waiting"
    expect join("north") == "OK 500\nSEND 250 150\n" and upload("north", 250, 150) == "OK\n"
    expect clip("goal")
      == "OK 2\n" + part("north", 5_000, 8_000, 250, 150) + part("south", 8_000, 15_000, 0, 700)
  })
}

test "nothing is set aside from an absent phone" {
  with_server(() => {
    open_match()
    film_and_leave("north", keyframes(0, 30_000), allowance: 300)
    mark("a", 2_000, 5_000)
    mark("b", 10_000, 13_000)
    mark("c", 20_000, 24_000)
    expect statuses() == "waiting waiting capped"
    expect join("north") == "OK 3000\nSEND 200 300\n" and statuses() == "uploading capped capped"
  })
}

test "a piece isn't counted twice by those who plan just as it's saved" {
  with_server(() => {
    open_match()
    expect film("north", keyframes(0, 30_000), allowance: 500) == ""
    expect film("south", keyframes(0, 30_000, frame_size: 300)) == ""
    mark("a", 2_000, 5_000)
    mark("b", 10_000, 12_000)
    expect receive("north") == "SEND 200 300\n"
    replies = simulate(
      only: [],
      () => tasks.all(
        () => send("south", "ALLOW 9000\n"),
        () => send("scorer", "STAR b\n"),
        () => upload("north", 200, 300),
      ),
    )

    expect replies == ("OK 0\n", "OK\n", "OK\nSEND 1000 200\n") and receive("south") == ""
  })
}

// North has sent all but the last byte of the goal's 300, and signs in again. The scenario is given
// what the new connection hears.
fn with_late_piece(allowance: Int, scenario: fn(Text)) {
  with_server(() => {
    open_match()
    expect film("north", keyframes(0, 10_000), allowance) == ""
    expect film("south", keyframes(0, 10_000, frame_size: 300)) == ""
    mark("goal", 2_000, 5_000)
    expect receive("north") == "SEND 200 300\n"
    expect send("north", piece("north", 200, 300).trim_suffix("f")) == ""
    scenario(join("north", connection: "again"))
  })
}

test "a piece that an old connection is still sending is set aside from the allowance" {
  arrives = each(false, true)
  with_late_piece(599, greeting => {
    expect greeting == "OK 1000\n" and statuses() == "uploading"
    if arrives {
      expect send("north", "f") == "OK\nERR replaced\n" and receive("again") == ""
    } else {
      leave("north")
      expect receive("again") == "SEND 200 300\n"
      expect send("again", piece("north", 200, 300)) == "OK\n"
    }

    expect statuses() == "ready"
    expect usage() == "OK 2\nnorth here 300 0 599\nsouth here 0 0 none\n"
  })
}

test "a phone that can afford a piece twice isn't kept waiting for its old connection" {
  with_late_piece(600, greeting => {
    expect greeting == "OK 1000\nSEND 200 300\n" and send("north", "f") == "OK\nERR replaced\n"
    expect send("again", piece("north", 200, 300)) == "OK\n"
    expect usage() == "OK 2\nnorth here 600 0 600\nsouth here 0 0 none\n"
  })
}

test "an allowance that arrives late on a phone's old connection changes nothing" {
  with_server(() => {
    open_match()
    expect join("north") == "OK 0\n" and send("north", "ALLOW none") == ""
    expect send("again", "PHONE {token("north")} final 0\nALLOW 5\n") == "OK 0\nOK 0\n"
    expect send("north", "\n") == "ERR replaced\n" and usage() == "OK 1\nnorth here 0 0 5\n"
  })
}

test "whatever fails, a confirmed allowance and star are kept, and an answered piece is spent" {
  is_damaged = each(false, true)
  with_server(() => {
    open_match()
    mark("goal", 0, 200)
    expect film("north", eight_frames(2)) == "SEND 0 4\n"
    (allowed, starred, answer) = simulate(() => {
      (
        send("north", "ALLOW 7\n"),
        send("scorer", "STAR goal\n"),
        if is_damaged { upload_damaged("north", 0, 4) } else { upload("north", 0, 4) },
      )
    })

    for connection in ["north", "scorer"] { close(connection) }
    open_match()
    if starred == "OK\n" { expect listing().ends_with(" starred\n") }
    if allowed.starts_with("OK 0\n") { expect usage().ends_with(" 7\n") }
    if answer.starts_with("OK\n") or answer.starts_with("ERR checksum\n") {
      expect join("north") == "OK 16\n" and usage() == "OK 1\nnorth here 4 0 7\n"
    }
  })
}

// ## Named cameras

test "a mark can name one phone that has signed in, and can't be repeated with another choice" {
  with_30_seconds_filmed(() => {
    expect send("scorer", "MARK goal 2000 5000 west\n") == "ERR unknown\n"
    expect send("scorer", "MARK goal 0 300001 west\n") == "ERR long\n"
    expect listing() == "OK 0\n"
    for _ in 0..2 { mark("goal", 2_000, 5_000, from: "south") }
    expect send("scorer", "MARK goal 2000 5000\n") == "ERR exists\n"
    expect send("scorer", "MARK goal 2000 5000 north\n") == "ERR exists\n"

    expect_cut_off("scorer", "MARK other 0 1000 south north\n", "syntax")
  })
}

test "the named phone is listed until its moment is unmarked, even across a restart" {
  with_server(() => {
    open_match()
    film_and_leave("south", keyframes(5_000, 6_000))
    for name in ["a", "b", "c"] { mark(name, 1, 2, from: "south") }
    expect send("scorer", "STAR a\nUNMARK c\nMARK c 1 2\n") == "OK\nOK\nOK\n"
    restart()
    expect listing()
      == "OK 3\na 1 2 missing starred from:south\nb 1 2 missing from:south\nc 1 2 missing\n"
  })
}

test "a clip comes from the named phone, though another is cheaper" {
  with_30_seconds_filmed(() => {
    mark("goal", 2_000, 5_000, from: "south")
    expect_upload("south", 600, 900)
    expect receive("north") == ""
    expect clip("goal") == "OK 1\n" + part("south", 2_000, 5_000, 600, 900)
    expect listing() == "OK 1\ngoal 2000 5000 ready from:south\n"
    expect send("scorer", "STAR goal\n") == "OK\n"
    expect listing() == "OK 1\ngoal 2000 5000 ready starred from:south\n"
  })
}

// The goal is ready from north. Then it's marked again from south, which has been asked for it.
fn with_goal_marked_again(scenario: fn()) {
  with_30_seconds_filmed(() => {
    mark("goal", 2_000, 5_000)
    expect_upload("north", 200, 300)
    expect statuses() == "ready"
    expect send("scorer", "MARK goal 2000 5000 south\nUNMARK goal\n") == "ERR exists\nOK\n"
    mark("goal", 2_000, 5_000, from: "south")
    expect receive("south") == "SEND 600 900\n" and statuses() == "uploading"
    scenario()
  })
}

test "a clip comes from the named phone though the server has another's, even after a restart" {
  with_goal_marked_again(() => {
    expect upload("south", 600, 900) == "OK\n"
    expect clip("goal") == "OK 1\n" + part("south", 2_000, 5_000, 600, 900)
    restart()
    expect clip("goal") == "OK 1\n" + part("south", 2_000, 5_000, 600, 900)
    expect listing() == "OK 1\ngoal 2000 5000 ready from:south\n"
  })
}

test "moments that name no phone share a named one's footage, if that's cheaper" {
  with_30_seconds_filmed(() => {
    mark("goal", 2_000, 8_000, from: "south")
    expect receive("south") == "SEND 600 1800\n"
    mark("pass", 3_000, 6_000)
    expect receive("north") == "" and upload("south", 600, 1_800) == "OK\n"
    expect clip("pass") == "OK 1\n" + part("south", 3_000, 6_000, 900, 900)
    mark("late", 7_000, 12_000)
    expect_upload("north", 700, 500)
    expect listing().ends_with("\nlate 7000 12000 ready\n")
  })
}

test "the same time can be marked from two phones, and each one's footage is uploaded once" {
  with_30_seconds_filmed(() => {
    mark("near", 2_000, 5_000, from: "north")
    expect_upload("north", 200, 300)
    mark("far", 2_000, 5_000, from: "south")
    expect_upload("south", 600, 900)
    mark("more", 4_000, 6_000, from: "south")
    expect_upload("south", 1_500, 300)
    expect clip("near") == "OK 1\n" + part("north", 2_000, 5_000, 200, 300)
    expect clip("far") == "OK 1\n" + part("south", 2_000, 5_000, 600, 900)
    expect clip("more") == "OK 1\n" + part("south", 4_000, 6_000, 1_200, 600)
  })
}

test "another camera stands in for a named phone that hangs up, stalls or has lost the footage" {
  with_30_seconds_filmed(() => {
    mark("goal", 2_000, 5_000, from: "south")
    expect receive("south") == "SEND 600 900\n"
    match each(0, 1, 2) {
      0 => leave("south")
      1 => wait(31s)
      else => expect send("south", "LOST 600 900\n") == "OK\n"
    }

    expect_upload("north", 200, 300)
    expect listing() == "OK 1\ngoal 2000 5000 ready from:south\n"
    expect clip("goal") == "OK 1\n" + part("north", 2_000, 5_000, 200, 300)
  })
}

test "a moment isn't missing if the named phone hasn't indexed it, and that can still win it" {
  with_server(() => {
    open_match()
    expect film("north", keyframes(0, 30_000)) == "" and join("south") == "OK 0\n"
    mark("goal", 2_000, 5_000, from: "south")
    expect receive("north") == "SEND 200 300\n" and statuses() == "uploading"
    expect send("south", keyframes(0, 30_000, 300)) == "OK\nSEND 600 900\n"
    expect upload("north", 200, 300) == "OK\n" and statuses() == "uploading"
    expect upload("south", 600, 900) == "OK\n"
    expect clip("goal") == "OK 1\n" + part("south", 2_000, 5_000, 600, 900)
  })
}

test "a named moment is planned at its turn, and a capped one ahead of it stays capped" {
  with_server(() => {
    open_match()
    expect film("north", keyframes(0, 30_000, 100), allowance: 300) == ""
    expect film("south", keyframes(0, 30_000, 300), allowance: 900) == ""
    mark("big", 10_000, 20_000)
    expect statuses() == "capped"
    mark("goal", 22_000, 25_000, from: "south")
    expect_upload("south", 6_600, 900)
    expect receive("north") == "" and statuses() == "capped ready"
    expect usage() == "OK 2\nnorth here 0 0 300\nsouth here 900 0 900\n"
  })
}

test "a moment isn't capped if its named phone is spent on earlier turns, and a star wins it back" {
  with_server(() => {
    open_match()
    expect film("north", keyframes(0, 30_000, 100), allowance: 600) == ""
    expect film("south", keyframes(0, 30_000, 300), allowance: 1_200) == ""
    mark("first", 0, 1_000, from: "south")
    mark("second", 10_000, 13_000, from: "south")
    mark("goal", 20_000, 23_000, from: "south")
    expect receive("south") == "SEND 0 300\n" and receive("north") == "SEND 2000 300\n"
    expect send("scorer", "STAR goal\n") == "OK\n"
    expect upload("south", 0, 300) == "OK\nSEND 6000 900\n"
    expect upload("north", 2_000, 300) == "OK\nSEND 1000 300\n"
    expect statuses() == "ready uploading uploading"
  })
}

test "a named phone that comes back is still asked, though the server has another's footage" {
  with_goal_marked_again(() => {
    if each(false, true) { restart() }
    for phone in ["south", "north"] { leave(phone) }
    expect join("north") == "OK 3000\n"
    mark("pass", 20_000, 21_000)
    expect_upload("north", 2_000, 100)
    expect clip("pass").starts_with("OK 1\n")

    expect join("south") == "OK 9000\nSEND 600 900\n" and statuses() == "uploading ready"
    expect upload("south", 600, 900) == "OK\n"
    expect clip("goal") == "OK 1\n" + part("south", 2_000, 5_000, 600, 900)
  })
}

// South comes back, and is too late for the goal.
fn expect_north_stays() {
  expect join("south") == "OK 9000\n"
  expect clip("goal") == "OK 1\n" + part("north", 2_000, 5_000, 200, 300)
}

test "a stand-in that the scorer has been shown stays ready, until the moment is marked again" {
  with_goal_marked_again(() => {
    leave("south")
    expect send("scorer", each("LIST\n", "CLIP goal\n")).starts_with("OK 1\n")
    if each(false, true) { restart() }
    expect_north_stays()

    expect send("scorer", "UNMARK goal\n") == "OK\n"
    mark("goal", 2_000, 5_000, from: "south")
    expect receive("south") == "SEND 600 900\n"
  })
}

test "a stand-in that a phone has uploaded stays ready, though the scorer hasn't looked" {
  with_30_seconds_filmed(() => {
    leave("south")
    mark("goal", 2_000, 5_000, from: "south")
    expect_upload("north", 200, 300)
    if each(false, true) { restart() }
    expect_north_stays()
  })
}

test "a scorer who looks just as the named phone comes back is never shown a clip that's taken back" {
  with_goal_marked_again(() => {
    leave("south")
    (shown, greeting) = simulate(only: [], () => tasks.all(() => statuses(), () => join("south")))
    expect statuses() == shown
    expect greeting == if shown == "ready" { "OK 9000\n" } else { "OK 9000\nSEND 600 900\n" }
  })
}

test "whatever fails, a confirmed mark keeps its phone, and a stand-in that was shown stays ready" {
  with_goal_marked_again(() => {
    leave("south")
    (listed, marked) = simulate(() => (listing(), send("scorer", "MARK late 40000 41000 north\n")))

    close("scorer")
    open_match()
    if listed.starts_with("OK 1\n") { expect_north_stays() }

    if marked == "OK\n" {
      expect listing().ends_with("\nlate 40000 41000 missing from:north\n")
    }
  })
}

test "a cheaper camera's long frame takes no time from the named phone" {
  with_server(() => {
    open_match()
    for (phone, run) in [
      ("east", "0 0 K1000:500"),
      ("north", "0 0 K3000:200"),
      ("south", "1000 0 K2000:300 K2000:300"),
    ] {
      expect film(phone, "INDEX {run}\n") == ""
    }

    mark("goal", 0, 5_000, from: "south")
    expect_upload("east", 0, 500)
    expect_upload("south", 0, 600)
    expect clip("goal")
      == "OK 2\n" + part("east", 0, 1_000, 0, 500) + part("south", 1_000, 5_000, 0, 600)
  })
}

fn south_drops_twice() {
  expect receive("south") == "SEND 600 900\n"
  leave("south")
  expect join("south") == "OK 9000\nSEND 600 900\n"
  leave("south")
  expect join("south") == "OK 9000\n"
}

// The goal names south, which is connected but has lost it to north.
fn with_goal_lost(scenario: fn()) {
  with_30_seconds_filmed(() => {
    mark("goal", 2_000, 5_000, from: "south")
    south_drops_twice()
    expect_upload("north", 200, 300)
    expect clip("goal") == "OK 1\n" + part("north", 2_000, 5_000, 200, 300)
    scenario()
  })
}

test "a moment that's marked afresh tries its named phone, though that lost the old mark" {
  with_goal_lost(() => {
    expect send("scorer", "UNMARK goal\n") == "OK\n"
    mark("goal", 2_000, 5_000, from: "south")
    expect statuses() == "uploading"
    expect_upload("south", 600, 900)
    expect clip("goal") == "OK 1\n" + part("south", 2_000, 5_000, 600, 900)
  })
}

test "another name for the same time is a new mark, and a repeated one isn't" {
  with_goal_lost(() => {
    mark("goal", 2_000, 5_000, from: "south")
    expect receive("south") == ""
    mark("other", 2_000, 5_000, from: "south")
    if each(true, false) {
      expect_upload("south", 600, 900)
      expect clip("other") == "OK 1\n" + part("south", 2_000, 5_000, 600, 900)
    } else {
      south_drops_twice()
      expect clip("other") == "OK 1\n" + part("north", 2_000, 5_000, 200, 300)
    }

    expect clip("goal") == "OK 1\n" + part("north", 2_000, 5_000, 200, 300)
  })
}

// ## A failing disk

test "once a piece can't be saved, no phone is asked for another until the disk recovers" {
  with_server(() => {
    open_match()
    expect film("north", keyframes(0, 9_000, 200_000), allowance: 1_000_000) == ""
    expect film("south", keyframes(0, 9_000, 300_000), allowance: 1_000_000) == ""
    for phone in ["north", "south"] { leave(phone) }
    mark("goal", 0, 2_000)
    set_disk_fault(:full)
    expect join("north") == "OK 1800000\nSEND 0 262144\n"
    expect upload("north", 0, 262_144) == "ERR down\n"
    leave("north")
    for _ in 0..10 {
      for (phone, indexed) in [("north", 1_800_000), ("south", 2_700_000)] {
        expect join(phone) == "OK {indexed}\n" and receive(phone) == ""
        leave(phone)
      }
    }

    expect join("north") == "OK 1800000\n"
    wait(3m)
    expect receive("north") == "" and statuses() == "uploading"
    set_disk_fault(:ok)
    expect write_bytes("north", "", 30s).bytes() == "SEND 0 262144\n"
    expect upload("north", 0, 262_144) == "OK\nSEND 262144 137856\n"
    expect upload("north", 262_144, 137_856) == "OK\n"
    expect clip("goal") == "OK 1\n" + part("north", 0, 2_000, 0, 400_000)
    expect usage() == "OK 2\nnorth here 400000 0 1000000\nsouth away 0 0 1000000\n"
  })
}

type Unsaved = whole_piece | damaged_piece | loss | index | allowance | star

// South owes the goal's piece, and the disk fails as the server tries to save this.
fn fail_to_save(unsaved: Unsaved) {
  set_disk_fault(:full)
  expect "ERR down\n" == match unsaved {
    :whole_piece => upload("south", 600, 900)
    :damaged_piece => upload_damaged("south", 600, 900)
    :loss => send("south", "LOST 600 900\n")
    :index => send("south", "INDEX 30000 9000 K1000:300\n" + piece("south", 600, 900))
    :allowance => send("south", "ALLOW 900\n" + piece("south", 600, 900))
    :star => send("scorer", "STAR goal\n")
  }
}

test "whatever the disk fails to save, no phone in any match pays for that or loses a clip by it" {
  failures = [each(Unsaved.all), each(Unsaved.all)]
  with_30_seconds_filmed(() => {
    expect send("devon", "SCORER {token("devon")} semi\nMARK a 0 100\nMARK b 200 300\n")
      == "OK\nOK\nOK\n"
    for i, phone in ["east", "west"] {
      expect send(phone, "PHONE {token(phone)} semi 0\nINDEX {200 * i} 0 K100:3\n")
        == "OK 0\nOK\nSEND 0 3\n"
      leave(phone)
    }

    mark("goal", 2_000, 5_000, from: "south")
    expect receive("south") == "SEND 600 900\n"
    for i, other in ["east", "west"] {
      fail_to_save(failures[i])
      expect send(other, "PHONE {token(other)} semi 0\n") == "OK 3\n"
      if failures[i] is :star { fail_to_save(:whole_piece) }
      for connection in ["south", "scorer"] { leave(connection) }
      open_match()
      expect join("south") == "OK 9000\n"
      wait(40s)
      for phone in ["north", "south", other] { expect receive(phone) == "" }
      expect statuses() == "uploading"

      set_disk_fault(:ok)
      expect write_bytes("south", "", 30s).bytes() == "SEND 600 900\n" and receive("north") == ""
      expect_upload(other, 0, 3)
    }
  })
}

// ## A slow server

test "a piece is accepted however long the server takes over the index ahead of it" {
  with_north_owing_goal(() => {
    set_disk_fault(:slow(10s))
    index = List.filled_by(15, i => "INDEX {800 + 100 * i} {16 + i} K100:1\n").join("")
    reply =
      write_bytes_until("north", index + piece("north", 0, 4), 9m, it => it.bytes().size >= 48)
    expect reply.bytes() == "OK\n".repeat(16)
  })
}

// Work takes no time in a scene, so this stands in for a long plan.
fn hold_server(time: Duration) {
  scenarios.main_host().pause(time)
  wait(time)
}

test "wherever a phone is in its answer, the server's other work leaves it its 30 seconds" {
  answer = "INDEX 800 16 K100:1\n" + piece("north", 0, 4)
  sent = each(0, 5, 20, 30, answer.size - 2)
  held_for = each(15s, 40s, 150s)
  answers = each(true, false)
  with_north_owing_goal(() => {
    heard = send("north", answer[..sent])
    hold_server(held_for)
    wait(25s)
    expect receive("south") == ""
    if answers {
      expect heard + send("north", answer[sent..]) == "OK\nOK\n"
      expect clip("goal") == "OK 1\nPART north 0 200 4\nabcd"
    } else {
      wait(5s)
      expect_south_takes_over()
    }
  })
}

test "nor does that work use up the time to sign in" {
  with_north_owing_goal(() => {
    expect send("east", each("", " ")) == ""
    hold_server(each(40s, 150s))
    wait(25s)
    expect join("east") == "OK 0\n"
  })
}

// ## Deleting

test "deleting a match sends its phones away, frees its name, and leaves other matches alone" {
  with_north_owing_goal(() => {
    expect send("other", "SCORER {token("devon")} semi\nMARK goal 1 2\n") == "OK\nOK\n"
    expect upload("north", 0, 4) == "OK\n"
    expect send("scorer", "DELETE\n") == "OK\n"
    expect receive("north") == "ERR unknown\n" and receive("south") == "ERR unknown\n"

    expect send("new", "SCORER {token("devon")} final\nLIST\n") == "OK\nOK 0\n"
    for request in [
      "LIST", "CLIP goal", "MARK late 1 2", "UNMARK goal", "STAR goal", "USAGE", "DELETE",
    ] {
      expect send("scorer", "{request}\n") == "ERR unknown\n"
    }

    wait(11s)
    expect send("other", "LIST\n") == "OK 1\ngoal 1 2 missing\n"
  })
}

test "a clip that's deleted as it's delivered is cut off, with nothing put in its place" {
  with_server(() => {
    open_match()
    mark("goal", 0, 600)
    expect film("north", eight_frames(100_000)) == "SEND 0 262144\n"
    for offset in 0..600_000 by 262_144 {
      _ = upload("north", offset, min(262_144, 600_000 - offset))
    }

    begun = write_bytes("scorer", "CLIP goal\n", 0s).bytes()
    expect send("again", "SCORER {token("shanice")} final\nDELETE\n") == "OK\nOK\n"
    rest = write_bytes("scorer", "", 1s)
    whole = "OK 1\nPART north 0 600 600000\n{file_of("north", 0, 600_000)}"
    received = begun + rest.bytes()
    expect rest.is_closed()
      and 100 < received.size < whole.size
      and whole.bytes.starts_with(received)
  })
}

// ## Races and failures

test "when scorers mark and phones join all at once, shared footage is still uploaded once" {
  with_server(() => {
    open_match()
    expect send("other", "SCORER {token("shanice")} final\n") == "OK\n"
    (_, _, from_north, from_south) = simulate(
      only: [],
      () => tasks.all(
        () => mark("steal", 0, 400),
        () => { expect send("other", "MARK goal 200 600\n") == "OK\n" },
        () => upload_all("north", film("north", eight_frames(2))),
        () => upload_all("south", film("south", eight_frames(2))),
      ),
    )
    expect statuses() == "ready ready"
    expect (from_north + from_south).sum(span => span.size()) == 12
  })
}

test "a phone that signs in again just as its piece arrives keeps its clip, which comes out whole" {
  with_north_owing_goal(() => {
    (_, greeting) = simulate(
      only: [],
      () => tasks.all(() => upload("north", 0, 4), () => join("north", connection: "again")),
    )

    _ = upload_all("north", greeting, connection: "again")
    expect receive("south") == ""
    expect clip("goal") == "OK 1\nPART north 0 200 4\nabcd"
  })
}

test "whatever fails, an accepted piece isn't asked for again, and the clip comes out whole" {
  with_server(() => {
    open_match()
    mark("goal", 0, 200)
    expect film("north", eight_frames(2)) == "SEND 0 4\n"
    reply = simulate(() => upload("north", 0, 4))

    for connection in ["north", "scorer"] { close(connection) }
    open_match()
    greeting = join("north")
    if reply.starts_with("OK\n") { expect greeting == "OK 16\n" }
    _ = upload_all("north", greeting)
    expect clip("goal") == "OK 1\nPART north 0 200 4\nabcd"
  })
}

test "whatever fails, a confirmed mark and a confirmed index are kept" {
  with_server(() => {
    open_match()
    expect join("north") == "OK 0\n"
    (indexed, marked) = simulate(() => {
      (send("north", "INDEX 0 0 K100:2\n"), send("scorer", "MARK goal 0 100\n"))
    })

    for connection in ["north", "scorer"] { close(connection) }
    open_match()
    if marked == "OK\n" { expect listing().starts_with("OK 1\ngoal 0 100 ") }

    if indexed == "OK\n" { expect join("north").starts_with("OK 2\n") }
  })
}
