// Scenes about what phones spend, and the allowances that limit it.
import tasks
import server/scenarios { close }
import ./helpers {
  clip, eight_frames, expect_cut_off, expect_upload, film, film_and_leave, join, keyframes, leave,
  listing, mark, open_match, part, piece, receive, restart, send, statuses, token, upload,
  upload_damaged, usage, with_server,
}

with scenarios

// North has sent all but the last byte of the goal's 300, and signs in again. The scenario is given
// what the new connection hears.
fn with_late_piece(allowance: Int, scenario: fn(Text)) {
  with_server(() => {
    open_match()
    expect film("north", keyframes(0, 10_000), allowance) == ""
    expect film("south", keyframes(0, 10_000, frame_size: 300)) == ""
    mark("goal", 2_000, 5_000)
    expect receive("north") == "SEND 200 300\n"
    expect send("north", piece("north", 200, 300).trim_suffix("f")) == ""
    scenario(join("north", connection: "again"))
  })
}

// ## Spending

test "the scorer sees what each phone has spent and owes, in order of name" {
  with_server(() => {
    open_match()
    expect usage() == "OK 0\n"
    expect film("west", keyframes(0, 10_000)) == ""
    film_and_leave("north", keyframes(0, 10_000))
    mark("a", 0, 2_000)
    mark("b", 5_000, 8_000)
    expect usage() == "OK 2\nnorth away 0 0 none\nwest here 0 500 none\n"

    // The piece that's on its way is owed, though nothing needs it now.
    expect receive("west") == "SEND 0 200\n" and send("scorer", "UNMARK a\n") == "OK\n"
    expect usage().ends_with("west here 0 500 none\n")
    expect upload("west", 0, 200) == "OK\nSEND 500 300\n"
    expect usage().ends_with("west here 200 300 none\n")
    expect send("west", "LOST 500 300\n") == "OK\n"
    expect usage().ends_with("west here 200 0 none\n")
  })
}

test "each damaged piece is spent, even the last, but one that breaks off isn't" {
  with_server(() => {
    open_match()
    mark("goal", 0, 1_000)
    expect film("north", keyframes(0, 10_000)) == "SEND 0 100\n"
    for _ in 0..3 {
      expect upload_damaged("north", 0, 100).starts_with("ERR checksum\n")
    }

    leave("north")
    expect join("north") == "OK 1000\nSEND 0 100\n"
    expect send("north", piece("north", 0, 100)[..150]) == ""
    leave("north")
    restart()
    expect usage() == "OK 1\nnorth away 300 0 none\n"
  })
}

// ## Allowances

test "a moment that the allowance doesn't cover is capped, even after a restart, until it does" {
  with_server(() => {
    open_match()
    expect film("north", keyframes(0, 30_000), allowance: 500) == ""
    mark("a", 2_000, 5_000)
    expect_upload("north", 200, 300)
    mark("b", 10_000, 13_000)
    expect receive("north") == "" and clip("b") == "ERR capped\n"
    mark("c", 20_000, 22_000)
    expect_upload("north", 2_000, 200)
    mark("d", 40_000, 41_000)
    expect statuses() == "ready capped ready missing" and usage() == "OK 1\nnorth here 500 0 500\n"

    restart()
    expect statuses() == "ready capped ready missing" and usage() == "OK 1\nnorth away 500 0 500\n"
    close("north")
    expect join("north") == "OK 3000\n" and send("north", "ALLOW 799\n") == "OK 500\n"
    expect send("north", "ALLOW 800\n") == "OK 500\nSEND 1000 300\n"
    expect upload("north", 1_000, 300) == "OK\n" and statuses() == "ready ready ready missing"
  })
}

test "shared footage is paid for once, and a costlier camera takes what's left over" {
  with_server(() => {
    open_match()
    expect film("north", keyframes(0, 30_000), allowance: 400) == ""
    expect film("south", keyframes(0, 30_000, frame_size: 300)) == ""
    mark("a", 2_000, 5_000)
    expect receive("north") == "SEND 200 300\n"
    mark("b", 3_000, 6_000)
    mark("c", 10_000, 12_000)
    expect receive("south") == "SEND 3000 600\n"
    expect usage() == "OK 2\nnorth here 0 400 400\nsouth here 0 600 none\n"
    expect upload("south", 3_000, 600) == "OK\n"
    expect upload("north", 200, 300) == "OK\nSEND 500 100\n" and upload("north", 500, 100) == "OK\n"
    expect clip("a") == "OK 1\n" + part("north", 2_000, 5_000, 200, 300)
    expect clip("b") == "OK 1\n" + part("north", 3_000, 6_000, 300, 300)
    expect clip("c") == "OK 1\n" + part("south", 10_000, 12_000, 3_000, 600)
  })
}

test "a starred moment has the first turn, but its pieces keep their order" {
  with_server(() => {
    open_match()
    expect film("north", keyframes(0, 30_000), allowance: 0) == ""
    mark("a", 2_000, 5_000)
    mark("b", 10_000, 12_000)
    mark("win", 20_000, 23_000)
    expect statuses() == "capped capped capped"
    expect send("scorer", "STAR win\nSTAR other\n") == "OK\nERR unknown\n"

    restart()
    close("north")
    expect join("north") == "OK 3000\n" and send("north", "ALLOW 500\n") == "OK 0\nSEND 1000 200\n"
    expect upload("north", 1_000, 200) == "OK\nSEND 2000 300\n"
    expect upload("north", 2_000, 300) == "OK\n"
    expect listing()
      == "OK 3\na 2000 5000 capped\nb 10000 12000 ready\nwin 20000 23000 ready starred\n"
  })
}

test "starring or unmarking a moment changes the plans of those far away" {
  with_server(() => {
    open_match()
    expect film("north", keyframes(0, 30_000), allowance: 500) == ""
    mark("a", 2_000, 4_000)
    expect receive("north") == "SEND 200 200\n"
    mark("b", 10_000, 13_000)
    mark("c", 20_000, 23_000)
    expect statuses() == "uploading uploading capped"
    expect send("scorer", "STAR c\n") == "OK\n" and statuses() == "uploading capped uploading"
    expect send("scorer", "UNSTAR c\n") == "OK\n" and statuses() == "uploading uploading capped"
    expect send("scorer", "UNMARK b\n") == "OK\n" and statuses() == "uploading uploading"
    expect upload("north", 200, 200) == "OK\nSEND 2000 300\n"
  })
}

test "a phone that spends its allowance on a damaged piece stays connected, and can lift it" {
  with_server(() => {
    open_match()
    expect film("north", keyframes(0, 10_000), allowance: 500) == ""
    mark("goal", 2_000, 5_000)
    expect receive("north") == "SEND 200 300\n"
    expect upload_damaged("north", 200, 300) == "ERR checksum\n"
    expect statuses() == "capped" and usage() == "OK 1\nnorth here 300 0 500\n"
    expect send("north", "ALLOW none\n") == "OK 300\nSEND 200 300\n"
    expect upload("north", 200, 300) == "OK\n"
    expect statuses() == "ready" and usage() == "OK 1\nnorth here 600 0 none\n"
    expect_cut_off("north", "ALLOW -1\n", "syntax")
  })
}

test "a piece that's on its way is still owed and accepted when the allowance is lowered" {
  with_server(() => {
    open_match()
    expect film("north", keyframes(0, 10_000, frame_size: 200_000)) == ""
    mark("goal", 0, 2_000)
    expect receive("north") == "SEND 0 262144\n" and send("north", "ALLOW 1000\n") == "OK 0\n"
    expect usage() == "OK 1\nnorth here 0 262144 1000\n" and upload("north", 0, 262_144) == "OK\n"
    expect statuses() == "capped" and usage() == "OK 1\nnorth here 262144 0 1000\n"
    expect send("north", "ALLOW 400000\n") == "OK 262144\nSEND 262144 137856\n"
    expect upload("north", 262_144, 137_856) == "OK\n" and statuses() == "ready"
  })
}

test "a clip comes in parts if the camera that has it all can't afford it" {
  with_server(() => {
    open_match()
    expect film("west", keyframes(0, 20_000), allowance: 900) == ""
    expect film("north", keyframes(0, 10_000, frame_size: 50)) == ""
    expect film("south", keyframes(8_000, 20_000), allowance: 500) == ""
    mark("goal", 5_000, 15_000)
    expect_upload("north", 250, 250)
    expect_upload("south", 200, 500)
    expect receive("west") == ""
    expect clip("goal")
      == "OK 2\n" + part("north", 5_000, 10_000, 250, 250) + part("south", 10_000, 15_000, 200, 500)
  })
}

test "a moment isn't begun while the absent phone that it needs can't afford its share" {
  with_server(() => {
    open_match()
    film_and_leave("south", keyframes(8_000, 20_000), allowance: 100)
    expect film("north", keyframes(0, 10_000, frame_size: 50)) == ""
    mark("goal", 5_000, 15_000)
    expect statuses() == "capped" and receive("north") == ""
    leave("north")
    expect join("south") == "OK 1200\n" and send("south", "ALLOW 700\n") == "OK 0\nSEND 0 700\n"
    expect upload("south", 0, 700) == "OK\n"
    leave("south")
    expect statuses() == "waiting"
    expect join("north") == "OK 500\nSEND 250 150\n" and upload("north", 250, 150) == "OK\n"
    expect clip("goal")
      == "OK 2\n" + part("north", 5_000, 8_000, 250, 150) + part("south", 8_000, 15_000, 0, 700)
  })
}

test "nothing is set aside from an absent phone" {
  with_server(() => {
    open_match()
    film_and_leave("north", keyframes(0, 30_000), allowance: 300)
    mark("a", 2_000, 5_000)
    mark("b", 10_000, 13_000)
    mark("c", 20_000, 24_000)
    expect statuses() == "waiting waiting capped"
    expect join("north") == "OK 3000\nSEND 200 300\n" and statuses() == "uploading capped capped"
  })
}

test "a piece isn't counted twice by those who plan just as it's saved" {
  with_server(() => {
    open_match()
    expect film("north", keyframes(0, 30_000), allowance: 500) == ""
    expect film("south", keyframes(0, 30_000, frame_size: 300)) == ""
    mark("a", 2_000, 5_000)
    mark("b", 10_000, 12_000)
    expect receive("north") == "SEND 200 300\n"
    replies = simulate(
      only: [],
      () => tasks.all(
        () => send("south", "ALLOW 9000\n"),
        () => send("scorer", "STAR b\n"),
        () => upload("north", 200, 300),
      ),
    )

    expect replies == ("OK 0\n", "OK\n", "OK\nSEND 1000 200\n") and receive("south") == ""
  })
}

test "a piece that an old connection is still sending is set aside from the allowance" {
  arrives = each(false, true)
  with_late_piece(599, greeting => {
    expect greeting == "OK 1000\n" and statuses() == "uploading"
    if arrives {
      expect send("north", "f") == "OK\nERR replaced\n" and receive("again") == ""
    } else {
      leave("north")
      expect receive("again") == "SEND 200 300\n"
      expect send("again", piece("north", 200, 300)) == "OK\n"
    }

    expect statuses() == "ready"
    expect usage() == "OK 2\nnorth here 300 0 599\nsouth here 0 0 none\n"
  })
}

test "a phone that can afford a piece twice isn't kept waiting for its old connection" {
  with_late_piece(600, greeting => {
    expect greeting == "OK 1000\nSEND 200 300\n" and send("north", "f") == "OK\nERR replaced\n"
    expect send("again", piece("north", 200, 300)) == "OK\n"
    expect usage() == "OK 2\nnorth here 600 0 600\nsouth here 0 0 none\n"
  })
}

test "an allowance that arrives late on a phone's old connection changes nothing" {
  with_server(() => {
    open_match()
    expect join("north") == "OK 0\n" and send("north", "ALLOW none") == ""
    expect send("again", "PHONE {token("north")} final 0\nALLOW 5\n") == "OK 0\nOK 0\n"
    expect send("north", "\n") == "ERR replaced\n" and usage() == "OK 1\nnorth here 0 0 5\n"
  })
}

test "whatever fails, a confirmed allowance and star are kept, and an answered piece is spent" {
  is_damaged = each(false, true)
  with_server(() => {
    open_match()
    mark("goal", 0, 200)
    expect film("north", eight_frames(2)) == "SEND 0 4\n"
    (allowed, starred, answer) = simulate(() => {
      (
        send("north", "ALLOW 7\n"),
        send("scorer", "STAR goal\n"),
        if is_damaged { upload_damaged("north", 0, 4) } else { upload("north", 0, 4) },
      )
    })

    for connection in ["north", "scorer"] { close(connection) }
    open_match()
    if starred == "OK\n" { expect listing().ends_with(" starred\n") }
    if allowed.starts_with("OK 0\n") { expect usage().ends_with(" 7\n") }
    if answer.starts_with("OK\n") or answer.starts_with("ERR checksum\n") {
      expect join("north") == "OK 16\n" and usage() == "OK 1\nnorth here 4 0 7\n"
    }
  })
}
