// Scenes in which the server's disk fails, or its own work keeps clients waiting.
import server/scenarios { set_disk_fault, wait, write_bytes, write_bytes_until }
import ./helpers {
  clip, expect_cut_off, expect_south_takes_over, expect_upload, film, join, keyframes, leave, mark,
  open_match, part, piece, receive, send, statuses, token, upload, upload_damaged, usage,
  with_30_seconds_filmed, with_north_owing_goal, with_server,
}

with scenarios

type Unsaved = whole_piece | damaged_piece | loss | index | allowance | star

// South owes the goal's piece, and the disk fails as the server tries to save this.
fn fail_to_save(unsaved: Unsaved) {
  set_disk_fault(:full)
  expect "ERR down\n" == match unsaved {
    :whole_piece => upload("south", 600, 900)
    :damaged_piece => upload_damaged("south", 600, 900)
    :loss => send("south", "LOST 600 900\n")
    :index => send("south", "INDEX 30000 9000 K1000:300\n" + piece("south", 600, 900))
    :allowance => send("south", "ALLOW 900\n" + piece("south", 600, 900))
    :star => send("scorer", "STAR goal\n")
  }
}

// Work takes no time in a scene, so this stands in for a long plan.
fn hold_server(time: Duration) {
  scenarios.main_host().pause(time)
  wait(time)
}

// ## A failing disk

test "once a piece can't be saved, no phone is asked for another until the disk recovers" {
  with_server(() => {
    open_match()
    expect film("north", keyframes(0, 9_000, 200_000), allowance: 1_000_000) == ""
    expect film("south", keyframes(0, 9_000, 300_000), allowance: 1_000_000) == ""
    for phone in ["north", "south"] { leave(phone) }
    mark("goal", 0, 2_000)
    set_disk_fault(:full)
    expect join("north") == "OK 1800000\nSEND 0 262144\n"
    expect upload("north", 0, 262_144) == "ERR down\n"
    leave("north")
    for _ in 0..10 {
      for (phone, indexed) in [("north", 1_800_000), ("south", 2_700_000)] {
        expect join(phone) == "OK {indexed}\n" and receive(phone) == ""
        leave(phone)
      }
    }

    expect join("north") == "OK 1800000\n"
    wait(3m)
    expect receive("north") == "" and statuses() == "uploading"
    set_disk_fault(:ok)
    expect write_bytes("north", "", 30s).bytes() == "SEND 0 262144\n"
    expect upload("north", 0, 262_144) == "OK\nSEND 262144 137856\n"
    expect upload("north", 262_144, 137_856) == "OK\n"
    expect clip("goal") == "OK 1\n" + part("north", 0, 2_000, 0, 400_000)
    expect usage() == "OK 2\nnorth here 400000 0 1000000\nsouth away 0 0 1000000\n"
  })
}

test "whatever the disk fails to save, no phone in any match pays for that or loses a clip by it" {
  failures = [each(Unsaved.all), each(Unsaved.all)]
  with_30_seconds_filmed(() => {
    expect send("devon", "SCORER {token("devon")} semi\nMARK a 0 100\nMARK b 200 300\n")
      == "OK\nOK\nOK\n"
    for i, phone in ["east", "west"] {
      expect send(phone, "PHONE {token(phone)} semi 0\nINDEX {200 * i} 0 K100:3\n")
        == "OK 0\nOK\nSEND 0 3\n"
      leave(phone)
    }

    mark("goal", 2_000, 5_000, from: "south")
    expect receive("south") == "SEND 600 900\n"
    for i, other in ["east", "west"] {
      fail_to_save(failures[i])
      expect send(other, "PHONE {token(other)} semi 0\n") == "OK 3\n"
      if failures[i] is :star { fail_to_save(:whole_piece) }
      for connection in ["south", "scorer"] { leave(connection) }
      open_match()
      expect join("south") == "OK 9000\n"
      wait(40s)
      for phone in ["north", "south", other] { expect receive(phone) == "" }
      expect statuses() == "uploading"

      set_disk_fault(:ok)
      expect write_bytes("south", "", 30s).bytes() == "SEND 600 900\n" and receive("north") == ""
      expect_upload(other, 0, 3)
    }
  })
}

test "ERR down closes the named phone's connection, so another camera can stand in and be kept" {
  with_30_seconds_filmed(() => {
    mark("goal", 2_000, 5_000, from: "south")
    expect receive("south") == "SEND 600 900\n"
    set_disk_fault(:full)
    expect_cut_off("south", piece("south", 600, 900), "down")
    expect usage() == "OK 2\nnorth here 0 300 none\nsouth away 0 0 none\n"
    wait(10s)
    expect receive("north") == ""

    set_disk_fault(:ok)
    wait(5s)
    expect_upload("north", 200, 300)
    expect join("south") == "OK 9000\n"
    expect clip("goal") == "OK 1\n" + part("north", 2_000, 5_000, 200, 300)
  })
}

test "while the disk is failing, ready clips are delivered, and a takeover waits" {
  with_30_seconds_filmed(() => {
    mark("a", 2_000, 5_000)
    expect_upload("north", 200, 300)
    mark("b", 10_000, 12_000)
    expect receive("north") == "SEND 1000 200\n"
    set_disk_fault(:full)
    expect_cut_off("north", piece("north", 1_000, 200), "down")
    expect clip("a") == "OK 1\n" + part("north", 2_000, 5_000, 200, 300)
    expect clip("b") == "ERR uploading\n"
    wait(10s)
    expect receive("south") == ""

    set_disk_fault(:ok)
    wait(5s)
    expect receive("south") == "SEND 3000 600\n"
  })
}

// ## A slow server

test "a piece is accepted however long the server takes over the index ahead of it" {
  with_north_owing_goal(() => {
    set_disk_fault(:slow(10s))
    index = List.filled_by(15, i => "INDEX {800 + 100 * i} {16 + i} K100:1\n").join("")
    reply =
      write_bytes_until("north", index + piece("north", 0, 4), 9m, it => it.bytes().size >= 48)
    expect reply.bytes() == "OK\n".repeat(16)
  })
}

test "wherever a phone is in its answer, the server's other work leaves it its 30 seconds" {
  answer = "INDEX 800 16 K100:1\n" + piece("north", 0, 4)
  sent = each(0, 5, 20, 30, answer.size - 2)
  held_for = each(15s, 40s, 150s)
  answers = each(true, false)
  with_north_owing_goal(() => {
    heard = send("north", answer[..sent])
    hold_server(held_for)
    wait(25s)
    expect receive("south") == ""
    if answers {
      expect heard + send("north", answer[sent..]) == "OK\nOK\n"
      expect clip("goal") == "OK 1\nPART north 0 200 4\nabcd"
    } else {
      wait(5s)
      expect_south_takes_over()
    }
  })
}

test "nor does that work use up the time to sign in" {
  with_north_owing_goal(() => {
    expect send("east", each("", " ")) == ""
    hold_server(each(40s, 150s))
    wait(25s)
    expect join("east") == "OK 0\n"
  })
}
