// Scenes in which phones go, stall, or come back one at a time.
import server/scenarios { checkpoint, close, send_sigterm, set_disk_fault, wait }
import ./helpers {
  clip, eight_frames, expect_south_takes_over, expect_upload, file_of, film, film_and_leave, join,
  keyframes, leave, mark, open_match, part, piece, receive, restart, send, statuses, upload,
  upload_all, upload_damaged, with_north_owing_goal, with_server,
}

with scenarios

type Lapse = goes_silent | hangs_up | signs_in_again

// North leaves the piece that it was asked for unanswered, and signs in again on a new connection.
// Returns what it's then asked for.
fn north_lapses(lapse: Lapse, connection: Str, new_connection: Str) -> Text {
  match lapse {
    :goes_silent => wait(31s)
    :hangs_up => close(connection)
    :signs_in_again => wait(20s)
  }

  join("north", connection: new_connection).cut('\n').1 else "no reply"
}

// North filmed the start of the goal and south its end, and both have left.
fn with_split_goal(scenario: fn()) {
  with_server(() => {
    open_match()
    film_and_leave("north", keyframes(0, 10_000))
    film_and_leave("south", keyframes(8_000, 20_000))
    mark("goal", 5_000, 15_000)
    scenario()
  })
}

// ## Phones that disappear

test "another phone takes over from one that hangs up partway through a piece" {
  with_north_owing_goal(() => {
    _ = send("north", piece("north", 0, 4).trim_suffix("cd"))
    close("north")
    expect_south_takes_over()
  })
}

test "another phone takes over from one that goes silent, before a piece or partway through it" {
  sent = each("", "PIE", piece("north", 0, 4).trim_suffix("cd"))
  with_north_owing_goal(() => {
    _ = send("north", sent)
    wait(25s)
    expect receive("south") == ""
    wait(5s)
    expect_south_takes_over()
  })
}

test "a phone can't hold a clip up by sending more index instead of the piece" {
  with_north_owing_goal(() => {
    for i in 0..2 {
      wait(10s)
      expect send("north", "INDEX {800 + 100 * i} {16 + i} K100:1\n") == "OK\n"
    }

    wait(10s)
    expect receive("north") == "ERR slow\n"
    expect_south_takes_over()
  })
}

test "a phone's short silences add up to its 30 seconds while it owes a piece" {
  with_north_owing_goal(() => {
    for i in 0..29 {
      wait(900ms)  // Reading the reply takes the rest of a second.
      expect send("north", "INDEX {800 + 100 * i} {16 + i} K100:1\n") == "OK\n"
    }

    expect receive("north") == "ERR slow\n"
    expect_south_takes_over()
  })
}

test "a phone can't hold a clip up by always being partway through a line of its index" {
  with_north_owing_goal(() => {
    expect send("north", "INDEX") == ""
    for i in 0..5 {
      wait(20s)
      expect send("north", " {800 + 100 * i} {16 + i} K100:1\nINDEX") == "OK\n"
    }

    expect receive("south") == ""
    wait(20s)
    expect send("north", " 1300 21 K100:1\nINDEX") == "OK\nERR slow\n"
    expect_south_takes_over()
  })
}

test "another phone takes over from one that spends two minutes on a piece" {
  with_server(() => {
    open_match()
    mark("goal", 0, 200)
    expect film("north", eight_frames(10)) == "SEND 0 20\n"
    expect film("south", eight_frames(11)) == ""
    _ = send("north", piece("north", 0, 20).trim_suffix(file_of("north", 0, 20)))
    for offset in 0..5 {
      wait(20s)
      _ = send("north", file_of("north", offset, 1))
    }

    expect receive("south") == ""
    wait(15s)
    expect receive("south") == "SEND 0 22\n"
  })
}

test "another phone takes over from one that sends three damaged pieces in a row" {
  with_north_owing_goal(() => {
    for _ in 0..2 {
      expect upload_damaged("north", 0, 4) == "ERR checksum\nSEND 0 4\n"
    }

    expect upload_damaged("north", 0, 4) == "ERR checksum\n"
    expect_south_takes_over()
  })
}

test "a phone's leaving is noticed even while the disk is failing" {
  with_north_owing_goal(() => {
    set_disk_fault(:error)
    expect upload("north", 0, 4) == "ERR down\n"
    set_disk_fault(:ok)
    wait(5s)
    expect_south_takes_over()
  })
}

test "a phone that signs in again takes over from its old connection" {
  with_north_owing_goal(() => {
    expect join("north", connection: "again") == "OK 16\nSEND 0 4\n"
    expect receive("north") == "ERR replaced\n"
    close("north")
    expect send("again", piece("north", 0, 4)) == "OK\n"
    expect receive("south") == "" and statuses() == "ready"
  })
}

test "a cheap phone that keeps signing in and never answers loses its clip for good" {
  lapse = each(Lapse.all)
  with_server(() => {
    open_match()
    mark("goal", 0, 600)
    expect film("north", eight_frames(2)) == "SEND 0 12\n"
    expect film("south", eight_frames(100_000)) == ""
    expect north_lapses(lapse, "north", "north-1") == "SEND 0 12\n"

    // If north was gone for a while, south has already been asked.
    if receive("south") != "" { expect upload("south", 0, 262_144) == "OK\n" }

    expect north_lapses(lapse, "north-1", "north-2") == ""
    expect north_lapses(:hangs_up, "north-2", "north-3") == ""
    _ = upload_all("south", "")
    expect clip("goal") == "OK 1\nPART south 0 600 600000\n{file_of("south", 0, 600_000)}"
  })
}

test "a phone that's passed over is still asked for a clip that only it has, and can win it back" {
  with_server(() => {
    open_match()
    mark("goal", 0, 600)
    expect film("north", eight_frames(2)) == "SEND 0 12\n"
    expect north_lapses(:hangs_up, "north", "north-1") == "SEND 0 12\n"
    expect north_lapses(:hangs_up, "north-1", "north") == "SEND 0 12\n"
    expect film("south", eight_frames(100_000)) == "SEND 0 262144\n"

    expect upload("north", 0, 12) == "OK\n"
    expect clip("goal") == "OK 1\nPART north 0 600 12\nabcdefghijkl"
  })
}

test "a phone on a bad signal keeps its clip as long as it gets a piece through now and then" {
  with_server(() => {
    open_match()
    mark("goal", 0, 600)
    expect film("north", eight_frames(100_000)) == "SEND 0 262144\n"
    expect film("south", eight_frames(200_000)) == ""
    expect north_lapses(:signs_in_again, "north", "north-1") == "SEND 0 262144\n"
    expect send("north-1", piece("north", 0, 262_144)) == "OK\nSEND 262144 262144\n"
    expect north_lapses(:signs_in_again, "north-1", "north-2") == "SEND 262144 262144\n"
    expect receive("south") == ""
  })
}

test "what a phone uploaded before it went is used if no other has the whole moment" {
  with_server(() => {
    open_match()
    mark("goal", 0, 400)
    expect film("north", eight_frames(100_000)) == "SEND 0 262144\n"
    expect join("south", 200) == "OK 0\n" and send("south", "INDEX 0 0 K200:3\n") == "OK\n"
    _ = upload("north", 0, 262_144)
    close("north")
    expect_upload("south", 0, 3)
    expect clip("goal")
      == "OK 2\nPART north 0 200 200000\n{file_of("north", 0, 200_000)}PART south 200 400 3\nABC"
  })
}

test "clients with nothing to say keep their connections, and don't hold up a shutdown" {
  with_server(() => {
    open_match()
    expect film("north", eight_frames(2)) == ""
    wait(30m, jumps: 10)
    mark("goal", 0, 200)
    expect receive("north") == "SEND 0 4\n"

    since = checkpoint()
    send_sigterm()
    expect since.exit_codes() == [0] and checkpoint().at - since.at < 1_000
  })
}

// ## Phones that are never connected together

test "each phone uploads its part of a moment when it's there, even across a restart" {
  with_split_goal(() => {
    expect statuses() == "waiting"
    expect join("north") == "OK 1000\nSEND 500 500\n" and statuses() == "waiting"
    expect upload("north", 500, 500) == "OK\n" and clip("goal") == "ERR waiting\n"
    leave("north")
    expect statuses() == "waiting"

    restart()
    expect join("south") == "OK 1200\nSEND 200 500\n" and upload("south", 200, 500) == "OK\n"
    expect clip("goal")
      == "OK 2\n" + part("north", 5_000, 10_000, 500, 500) + part("south", 10_000, 15_000, 200, 500)
  })
}

test "the phone that comes first uploads all that it can show, and the next just the rest" {
  with_split_goal(() => {
    expect join("south") == "OK 1200\nSEND 0 700\n" and upload("south", 0, 700) == "OK\n"
    leave("south")
    expect statuses() == "waiting"

    restart()
    expect join("north") == "OK 1000\nSEND 500 300\n" and upload("north", 500, 300) == "OK\n"
    expect clip("goal")
      == "OK 2\n" + part("north", 5_000, 8_000, 500, 300) + part("south", 8_000, 15_000, 0, 700)
  })
}

test "a stretch isn't held back for an absent phone that would be cheaper" {
  with_server(() => {
    open_match()
    film_and_leave("north", keyframes(0, 10_000))
    film_and_leave("south", keyframes(8_000, 20_000, frame_size: 50))
    film_and_leave("east", keyframes(9_000, 20_000))
    mark("goal", 5_000, 15_000)
    expect join("east") == "OK 1100\nSEND 0 600\n" and upload("east", 0, 600) == "OK\n"
    leave("east")
    expect join("north") == "OK 1000\nSEND 500 400\n" and upload("north", 500, 400) == "OK\n"
    expect clip("goal")
      == "OK 2\n" + part("north", 5_000, 9_000, 500, 400) + part("east", 9_000, 15_000, 0, 600)
  })
}

test "a moment isn't begun if it's missing, or needs an absent phone that filmed all of it" {
  with_server(() => {
    open_match()
    film_and_leave("west", keyframes(0, 20_000))
    expect film("north", keyframes(0, 10_000)) == ""
    mark("goal", 5_000, 15_000)
    mark("late", 9_000, 25_000)
    expect statuses() == "waiting missing" and receive("north") == ""
    expect join("west") == "OK 2000\nSEND 500 1000\n" and upload("west", 500, 1_000) == "OK\n"
    expect clip("goal") == "OK 1\n" + part("west", 5_000, 15_000, 500, 1_000)
    expect receive("north") == ""
  })
}
