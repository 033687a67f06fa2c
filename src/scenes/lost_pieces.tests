// Scenes in which a phone can't read a piece, and answers LOST.
import random
import tasks
import server/scenarios { close }
import ../spans { Span }
import ./helpers {
  answer_all, clip, eight_frames, expect_cut_off, expect_upload, film, join, keyframes, mark,
  open_match, part, piece, receive, restart, send, statuses, upload, upload_damaged, usage,
  with_north_owing_goal, with_server,
}

with scenarios

// A phone's file has 16 frames of 100 ms and 4 bytes, and a few bytes that can't be read.
data DamagedFile { keyframes: List<Bool>, unreadable: Set<Int>, reported: Set<Int> = Set() }

fn DamagedFile.new(edit rng: random.Rng) -> DamagedFile {
  DamagedFile {
    keyframes: List.filled_by(16, i => i == 0 or rng.below(2) == 0),
    unreadable: Set.of(List.filled_by(1 + rng.below(3), _ => rng.below(64))),
  }
}

// North uploads the piece, or reports it lost. Returns the reply.
fn DamagedFile.answer(edit self, asked: Span) -> Text {
  offsets = Set.of(List.filled_by(asked.size(), i => asked.start + i))
  expect not @reported.has_any(offsets)
  reply = if @unreadable.has_any(offsets) {
    @reported.add_all(offsets)
    send("north", "LOST {asked.start} {asked.size()}\n")
  } else {
    upload("north", asked.start, asked.size())
  }

  expect reply.starts_with("OK\n")
  reply
}

// From the keyframe that the first of these frames needs, no byte has been reported lost.
fn DamagedFile.can_play(self, frames: Span) -> Bool {
  keyframe = @keyframes[..frames.start + 1].find_last_where(it => it) else panic("the first is one")
  not @reported.any(at => keyframe <= at / 4 < frames.end)
}

test "a lost piece holds up no other clip, and isn't asked for again after a restart" {
  with_server(() => {
    open_match()
    expect film("north", keyframes(0, 30_000)) == ""
    mark("first", 2_000, 4_000)
    mark("second", 10_000, 12_000)
    mark("third", 20_000, 22_000)
    expect receive("north") == "SEND 200 200\n"
    expect send("north", "LOST 200 200\n") == "OK\nSEND 1000 200\n"
    expect upload("north", 1_000, 200) == "OK\nSEND 2000 200\n"
    expect upload("north", 2_000, 200) == "OK\n"
    expect statuses() == "missing ready ready"

    restart()
    close("north")
    expect join("north") == "OK 3000\n" and send("north", keyframes(0, 30_000)) == "OK\n"
    expect film("south", keyframes(0, 5_000)) == "SEND 200 200\n"
      and upload("south", 200, 200) == "OK\n"
    expect clip("first") == "OK 1\n" + part("south", 2_000, 4_000, 200, 200)
    expect receive("north") == ""
  })
}

test "a lost frame takes those after it with it, up to the next keyframe" {
  with_server(() => {
    open_match()
    expect film("north", "INDEX 0 0 K1000:100 1000:10 1000:10 1000:10 K1000:100 1000:10\n") == ""
    mark("a", 0, 2_000)
    expect_upload("north", 0, 110)
    mark("b", 0, 3_000)
    expect receive("north") == "SEND 110 10\n" and send("north", "LOST 110 10\n") == "OK\n"
    expect statuses() == "ready missing"
    mark("c", 3_000, 4_000)
    expect statuses() == "ready missing missing" and receive("north") == ""
    mark("d", 4_000, 6_000)
    expect receive("north") == "SEND 130 110\n"
  })
}

test "two moments that shared a lost piece are both missing, and nothing is spent" {
  with_server(() => {
    open_match()
    expect film("north", keyframes(0, 30_000), allowance: 0) == ""
    mark("a", 2_000, 5_000)
    mark("b", 5_000, 8_000)
    expect send("north", "ALLOW none\n") == "OK 0\nSEND 200 600\n"
    expect send("north", "LOST 200 600\n") == "OK\n"
    expect statuses() == "missing missing" and usage() == "OK 1\nnorth here 0 0 none\n"
  })
}

test "only the piece that's owed can be reported lost, and then another phone takes over" {
  with_server(() => {
    open_match()
    expect film("north", keyframes(0, 10_000)) == ""
    expect_cut_off("north", "LOST 0 100\n", "unasked")
    expect join("north") == "OK 1000\n"
    mark("goal", 2_000, 4_000)
    expect receive("north") == "SEND 200 200\n"
    expect_cut_off("north", "LOST 200 100\n", "unasked")
    expect join("north") == "OK 1000\nSEND 200 200\n"

    expect film("south", keyframes(0, 10_000, frame_size: 300)) == ""
    expect send("north", "LOST 200 200\n") == "OK\n"
    expect_upload("south", 600, 600)
    expect clip("goal") == "OK 1\n" + part("south", 2_000, 4_000, 600, 600)
    mark("tip-off", 0, 1_000)
    expect receive("north") == "SEND 0 100\n"
  })
}

test "reporting a piece lost ends a run of damaged ones" {
  with_server(() => {
    open_match()
    expect film("north", eight_frames(2)) == ""
    for i in 0..2 {
      mark("m{i}", 200 * i, 200 * i + 200)
      expect receive("north") == "SEND {4 * i} 4\n"
      for _ in 0..2 {
        expect upload_damaged("north", 4 * i, 4) == "ERR checksum\nSEND {4 * i} 4\n"
      }

      expect send("north", "LOST {4 * i} 4\n") == "OK\n"
    }
  })
}

test "a loss that arrives late on a phone's old connection withdraws nothing" {
  with_north_owing_goal(() => {
    expect send("north", "LOST 0 4") == ""
    expect join("north", connection: "again") == "OK 16\nSEND 0 4\n"
    expect send("north", "\n") == "ERR replaced\n" and receive("south") == ""
  })
}

test "a piece that one connection uploads as another reports it lost is kept, and used" {
  with_server(() => {
    open_match()
    mark("goal", 0, 200)
    expect film("north", eight_frames(2)) == "SEND 0 4\n"
    expect send("north", piece("north", 0, 4).trim_suffix("d")) == ""
    expect join("north", connection: "again") == "OK 16\nSEND 0 4\n"
    replies = simulate(
      only: [],
      () => tasks.all(() => send("north", "d"), () => send("again", "LOST 0 4\n")),
    )

    expect replies == ("OK\nERR replaced\n", "OK\n")
    expect clip("goal") == "OK 1\nPART north 0 200 4\nabcd"
  })
}

test "whatever fails, a confirmed loss is kept, and one that wasn't saved is asked for again" {
  with_server(() => {
    open_match()
    mark("goal", 0, 200)
    expect film("north", eight_frames(2)) == "SEND 0 4\n"
    reply = simulate(() => send("north", "LOST 0 4\n"))

    for connection in ["north", "scorer"] { close(connection) }
    open_match()
    greeting = join("north")
    if reply.starts_with("OK\n") { expect greeting == "OK 16\n" }
    expect (greeting, statuses()) is ("OK 16\n", "missing") | ("OK 16\nSEND 0 4\n", "uploading")
  })
}

test "whichever bytes a phone can't read, it reports them once, and every other clip arrives" (
  seed: u32,
) {
  with_server(() => {
    var rng = random.new(seed), moments = List<Span>()
    var file = DamagedFile(edit rng)
    index = "INDEX 0 0{file.keyframes.map(it => if it { " K100:4" } else { " 100:4" }).join("")}\n"
    open_match()
    expect film("north", index) == ""
    for i in 0..6 {
      first = rng.below(14)
      frames = Span { start: first, end: first + 1 + rng.below(3) }
      moments.push(frames)
      mark("m{i}", frames.start * 100, frames.end * 100)
      if rng.below(3) == 0 {
        restart()
        close("north")
        answer_all(join("north"), asked => file.answer(asked))
        expect send("north", index) == "OK\n"
      } else if rng.below(2) == 0 {
        answer_all(receive("north"), asked => file.answer(asked))
      }
    }

    answer_all(receive("north"), asked => file.answer(asked))
    for i, frames in moments {
      expect clip("m{i}")
        .starts_with(if file.can_play(frames) { "OK 1\n" } else { "ERR missing\n" })
    }
  })
}
