// Scenes in which the scorer names the phone that a clip is to come from.
import tasks
import server/scenarios { close, wait }
import ./helpers {
  clip, expect_cut_off, expect_upload, film, film_and_leave, join, keyframes, leave, listing, mark,
  open_match, part, receive, restart, send, statuses, upload, usage, with_30_seconds_filmed,
  with_server,
}

with scenarios

// The goal is ready from north. Then it's marked again from south, which has been asked for it.
fn with_goal_marked_again(scenario: fn()) {
  with_30_seconds_filmed(() => {
    mark("goal", 2_000, 5_000)
    expect_upload("north", 200, 300)
    expect statuses() == "ready"
    expect send("scorer", "MARK goal 2000 5000 south\nUNMARK goal\n") == "ERR exists\nOK\n"
    mark("goal", 2_000, 5_000, from: "south")
    expect receive("south") == "SEND 600 900\n" and statuses() == "uploading"
    scenario()
  })
}

// South comes back, and is too late for the goal.
fn expect_north_stays() {
  expect join("south") == "OK 9000\n"
  expect clip("goal") == "OK 1\n" + part("north", 2_000, 5_000, 200, 300)
}

fn south_drops_twice() {
  expect receive("south") == "SEND 600 900\n"
  leave("south")
  expect join("south") == "OK 9000\nSEND 600 900\n"
  leave("south")
  expect join("south") == "OK 9000\n"
}

// The goal names south, which is connected but passed over, so north has stood in.
fn with_south_passed_over(scenario: fn()) {
  with_30_seconds_filmed(() => {
    mark("goal", 2_000, 5_000, from: "south")
    south_drops_twice()
    expect_upload("north", 200, 300)
    expect clip("goal") == "OK 1\n" + part("north", 2_000, 5_000, 200, 300)
    scenario()
  })
}

test "a mark can name one phone that has signed in, and can't be repeated with another choice" {
  with_30_seconds_filmed(() => {
    expect send("scorer", "MARK goal 2000 5000 west\n") == "ERR unknown\n"
    expect send("scorer", "MARK goal 0 300001 west\n") == "ERR long\n"
    expect listing() == "OK 0\n"
    for _ in 0..2 { mark("goal", 2_000, 5_000, from: "south") }
    expect send("scorer", "MARK goal 2000 5000\n") == "ERR exists\n"
    expect send("scorer", "MARK goal 2000 5000 north\n") == "ERR exists\n"

    expect_cut_off("scorer", "MARK other 0 1000 south north\n", "syntax")
  })
}

test "the named phone is listed until its moment is unmarked, even across a restart" {
  with_server(() => {
    open_match()
    film_and_leave("south", keyframes(5_000, 6_000))
    for name in ["a", "b", "c"] { mark(name, 1, 2, from: "south") }
    expect send("scorer", "STAR a\nUNMARK c\nMARK c 1 2\n") == "OK\nOK\nOK\n"
    restart()
    expect listing()
      == "OK 3\na 1 2 missing starred from:south\nb 1 2 missing from:south\nc 1 2 missing\n"
  })
}

test "a clip comes from the named phone, though another is cheaper" {
  with_30_seconds_filmed(() => {
    mark("goal", 2_000, 5_000, from: "south")
    expect_upload("south", 600, 900)
    expect receive("north") == ""
    expect clip("goal") == "OK 1\n" + part("south", 2_000, 5_000, 600, 900)
    expect listing() == "OK 1\ngoal 2000 5000 ready from:south\n"
    expect send("scorer", "STAR goal\n") == "OK\n"
    expect listing() == "OK 1\ngoal 2000 5000 ready starred from:south\n"
  })
}

test "a clip comes from the named phone though the server has another's, even after a restart" {
  with_goal_marked_again(() => {
    expect upload("south", 600, 900) == "OK\n"
    expect clip("goal") == "OK 1\n" + part("south", 2_000, 5_000, 600, 900)
    restart()
    expect clip("goal") == "OK 1\n" + part("south", 2_000, 5_000, 600, 900)
    expect listing() == "OK 1\ngoal 2000 5000 ready from:south\n"
  })
}

test "moments that name no phone share a named one's footage, if that's cheaper" {
  with_30_seconds_filmed(() => {
    mark("goal", 2_000, 8_000, from: "south")
    expect receive("south") == "SEND 600 1800\n"
    mark("pass", 3_000, 6_000)
    expect receive("north") == "" and upload("south", 600, 1_800) == "OK\n"
    expect clip("pass") == "OK 1\n" + part("south", 3_000, 6_000, 900, 900)
    mark("late", 7_000, 12_000)
    expect_upload("north", 700, 500)
    expect listing().ends_with("\nlate 7000 12000 ready\n")
  })
}

test "the same time can be marked from two phones, and each one's footage is uploaded once" {
  with_30_seconds_filmed(() => {
    mark("near", 2_000, 5_000, from: "north")
    expect_upload("north", 200, 300)
    mark("far", 2_000, 5_000, from: "south")
    expect_upload("south", 600, 900)
    mark("more", 4_000, 6_000, from: "south")
    expect_upload("south", 1_500, 300)
    expect clip("near") == "OK 1\n" + part("north", 2_000, 5_000, 200, 300)
    expect clip("far") == "OK 1\n" + part("south", 2_000, 5_000, 600, 900)
    expect clip("more") == "OK 1\n" + part("south", 4_000, 6_000, 1_200, 600)
  })
}

test "another camera stands in for a named phone that hangs up, stalls or has lost the footage" {
  with_30_seconds_filmed(() => {
    mark("goal", 2_000, 5_000, from: "south")
    expect receive("south") == "SEND 600 900\n"
    match each(0, 1, 2) {
      0 => leave("south")
      1 => wait(31s)
      else => expect send("south", "LOST 600 900\n") == "OK\n"
    }

    expect_upload("north", 200, 300)
    expect listing() == "OK 1\ngoal 2000 5000 ready from:south\n"
    expect clip("goal") == "OK 1\n" + part("north", 2_000, 5_000, 200, 300)
  })
}

test "a moment isn't missing if the named phone hasn't indexed it, and that can still win it" {
  with_server(() => {
    open_match()
    expect film("north", keyframes(0, 30_000)) == "" and join("south") == "OK 0\n"
    mark("goal", 2_000, 5_000, from: "south")
    expect receive("north") == "SEND 200 300\n" and statuses() == "uploading"
    expect send("south", keyframes(0, 30_000, 300)) == "OK\nSEND 600 900\n"
    expect upload("north", 200, 300) == "OK\n" and statuses() == "uploading"
    expect upload("south", 600, 900) == "OK\n"
    expect clip("goal") == "OK 1\n" + part("south", 2_000, 5_000, 600, 900)
  })
}

test "a named moment is planned at its turn, and a capped one ahead of it stays capped" {
  with_server(() => {
    open_match()
    expect film("north", keyframes(0, 30_000, 100), allowance: 300) == ""
    expect film("south", keyframes(0, 30_000, 300), allowance: 900) == ""
    mark("big", 10_000, 20_000)
    expect statuses() == "capped"
    mark("goal", 22_000, 25_000, from: "south")
    expect_upload("south", 6_600, 900)
    expect receive("north") == "" and statuses() == "capped ready"
    expect usage() == "OK 2\nnorth here 0 0 300\nsouth here 900 0 900\n"
  })
}

test "a moment isn't capped if its named phone is spent on earlier turns, and a star wins it back" {
  with_server(() => {
    open_match()
    expect film("north", keyframes(0, 30_000, 100), allowance: 600) == ""
    expect film("south", keyframes(0, 30_000, 300), allowance: 1_200) == ""
    mark("first", 0, 1_000, from: "south")
    mark("second", 10_000, 13_000, from: "south")
    mark("goal", 20_000, 23_000, from: "south")
    expect receive("south") == "SEND 0 300\n" and receive("north") == "SEND 2000 300\n"
    expect send("scorer", "STAR goal\n") == "OK\n"
    expect upload("south", 0, 300) == "OK\nSEND 6000 900\n"
    expect upload("north", 2_000, 300) == "OK\nSEND 1000 300\n"
    expect statuses() == "ready uploading uploading"
  })
}

test "a named phone that comes back is still asked, though the server has another's footage" {
  with_goal_marked_again(() => {
    if each(false, true) { restart() }
    for phone in ["south", "north"] { leave(phone) }
    expect join("north") == "OK 3000\n"
    mark("pass", 20_000, 21_000)
    expect_upload("north", 2_000, 100)
    expect clip("pass").starts_with("OK 1\n")

    expect join("south") == "OK 9000\nSEND 600 900\n" and statuses() == "uploading ready"
    expect upload("south", 600, 900) == "OK\n"
    expect clip("goal") == "OK 1\n" + part("south", 2_000, 5_000, 600, 900)
  })
}

test "a stand-in that the scorer has been shown stays ready, until the moment is marked again" {
  with_goal_marked_again(() => {
    leave("south")
    expect send("scorer", each("LIST\n", "CLIP goal\n")).starts_with("OK 1\n")
    if each(false, true) { restart() }
    expect_north_stays()

    expect send("scorer", "UNMARK goal\n") == "OK\n"
    mark("goal", 2_000, 5_000, from: "south")
    expect receive("south") == "SEND 600 900\n"
  })
}

test "a stand-in that a phone has uploaded stays ready, though the scorer hasn't looked" {
  with_30_seconds_filmed(() => {
    leave("south")
    mark("goal", 2_000, 5_000, from: "south")
    expect_upload("north", 200, 300)
    if each(false, true) { restart() }
    expect_north_stays()
  })
}

test "an index that comes after the stand-in is ready wins nothing, until it's marked again" {
  with_server(() => {
    open_match()
    expect film("north", keyframes(0, 30_000, 100)) == ""
    expect film("south", keyframes(0, 5_000, 300)) == ""
    mark("goal", 2_000, 6_000, from: "south")
    expect_upload("north", 200, 400)
    expect send("south", "INDEX 5000 1500 K1000:300\n") == "OK\n"
    expect clip("goal") == "OK 1\n" + part("north", 2_000, 6_000, 200, 400)

    expect send("scorer", "UNMARK goal\n") == "OK\n"
    mark("goal", 2_000, 6_000, from: "south")
    expect_upload("south", 600, 1_200)
    expect clip("goal") == "OK 1\n" + part("south", 2_000, 6_000, 600, 1_200)
  })
}

test "a stand-in that's kept can still change camera after a restart" {
  with_30_seconds_filmed(() => {
    leave("south")
    mark("goal", 2_000, 5_000, from: "south")
    expect_upload("north", 200, 300)
    expect join("south") == "OK 9000\n"
    mark("wide", 1_000, 6_000, from: "south")
    expect_upload("south", 300, 1_500)
    expect clip("goal") == "OK 1\n" + part("north", 2_000, 5_000, 200, 300)
    restart()
    expect clip("goal") == "OK 1\n" + part("south", 2_000, 5_000, 600, 900)
  })
}

test "a scorer who looks just as the named phone comes back is never shown a clip that's taken back" {
  with_goal_marked_again(() => {
    leave("south")
    (shown, greeting) = simulate(only: [], () => tasks.all(() => statuses(), () => join("south")))
    expect statuses() == shown
    expect greeting == if shown == "ready" { "OK 9000\n" } else { "OK 9000\nSEND 600 900\n" }
  })
}

test "whatever fails, a confirmed mark keeps its phone, and a stand-in that was shown stays ready" {
  with_goal_marked_again(() => {
    leave("south")
    (listed, marked) = simulate(() => (listing(), send("scorer", "MARK late 40000 41000 north\n")))

    close("scorer")
    open_match()
    if listed.starts_with("OK 1\n") { expect_north_stays() }

    if marked == "OK\n" {
      expect listing().ends_with("\nlate 40000 41000 missing from:north\n")
    }
  })
}

test "a cheaper camera's long frame takes no time from the named phone" {
  with_server(() => {
    open_match()
    for (phone, run) in [
      ("east", "0 0 K1000:500"),
      ("north", "0 0 K3000:200"),
      ("south", "1000 0 K2000:300 K2000:300"),
    ] {
      expect film(phone, "INDEX {run}\n") == ""
    }

    mark("goal", 0, 5_000, from: "south")
    expect_upload("east", 0, 500)
    expect_upload("south", 0, 600)
    expect clip("goal")
      == "OK 2\n" + part("east", 0, 1_000, 0, 500) + part("south", 1_000, 5_000, 0, 600)
  })
}

test "a moment that's marked afresh tries its named phone, though that was passed over before" {
  with_south_passed_over(() => {
    expect send("scorer", "UNMARK goal\n") == "OK\n"
    mark("goal", 2_000, 5_000, from: "south")
    expect statuses() == "uploading"
    expect_upload("south", 600, 900)
    expect clip("goal") == "OK 1\n" + part("south", 2_000, 5_000, 600, 900)
  })
}

test "another name for the same time is a new mark, and a repeated one isn't" {
  with_south_passed_over(() => {
    mark("goal", 2_000, 5_000, from: "south")
    expect receive("south") == ""
    mark("other", 2_000, 5_000, from: "south")
    if each(true, false) {
      expect_upload("south", 600, 900)
      expect clip("other") == "OK 1\n" + part("south", 2_000, 5_000, 600, 900)
    } else {
      south_drops_twice()
      expect clip("other") == "OK 1\n" + part("north", 2_000, 5_000, 200, 300)
    }

    expect clip("goal") == "OK 1\n" + part("north", 2_000, 5_000, 200, 300)
  })
}
