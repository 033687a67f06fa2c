# Upload Only the Highlights

Volunteers film netball on phones, and can't afford to upload whole games. This TCP server takes each phone's index of its footage and the moments that the scorer marks. It asks the phones for just the bytes that those moments need, and delivers the clips. It never looks inside the footage.

A few words are used throughout:
- A **moment** is a stretch of the match that the scorer has marked, and its **clip** is the footage that shows it.
- A phone's **index** lists the length and size of each frame that it filmed. A **keyframe** is a frame at which playback can begin.
- A clip has one or more **parts**. Each is one camera's unbroken footage, and starts at a keyframe.
- A **piece** is a range of bytes that the server asks a phone for. The server **holds** those bytes once it has saved them, and any clip can then use them at no cost.
- A phone's **allowance** is the most that it will upload for one match.

## Running it
Run these lines in bash, from the project's top folder. They build the server and start it in the background, on a new data folder.

    stet build
    export SCORERS=shanice:change-this-scorer-token PHONES=north:change-this-phone-token
    tmp/main --listen 127.0.0.1:7000 --data "$(mktemp -d)" &
    sleep 1

Then play both sides in the same shell. Connection 3 is the scorer, and connection 4 is the phone. The phone's clock is 1,000 ms behind the scorer's, and its whole file is `abcdefghijkl`. The comments show what the server sends.

    exec 3<> /dev/tcp/127.0.0.1/7000 4<> /dev/tcp/127.0.0.1/7000
    say() { printf "$2" >&$1; timeout 0.5 cat <&$1; }

    say 3 'SCORER change-this-scorer-token final\n'           # OK
    say 4 'PHONE change-this-phone-token final 1000\n'        # OK 0
    say 4 'INDEX 0 0 K40:4 40:1 K40:4 40:1 40:1 40:1\n'       # OK
    say 3 'MARK goal 1130 1190\nMARK steal 5000 6000\n'       # OK, OK
    say 4 ''                                                  # SEND 5 6
    say 4 "PIECE 5 6 $(printf fghijk | sha256sum | cut -c-64)\nfghijk"   # OK
    say 3 'LIST\n'        # OK 2, goal 1130 1190 ready, steal 5000 6000 missing
    say 3 'CLIP goal\n'   # OK 1, PART north 1080 1200 6, fghijk
    kill $!

The phone uploaded six of its twelve bytes, starting at the last keyframe before the goal. Nobody filmed the steal, so it's `missing`.

For a real match, give each scorer and each phone a token of at least 16 random bytes, and list them as `name:token,name:token`. A phone's name there is its name in clips. Choose a data folder that will last, since matches, indexes and footage are saved there before they're confirmed. Nothing is encrypted, so on the Internet put the server behind a TLS tunnel or a VPN.

## The protocol
A request is a line of words. Each gets one reply, in order: `OK …` or `ERR reason`. Times are in milliseconds, and a stretch doesn't include its end. A name is 1 to 64 letters, digits, `-`, `_` or `.`.

### Scorers
| A scorer sends | Reply |
|-|-|
| `SCORER token match` | `OK`. This comes first, and creates the match if it's new. |
| `MARK name start end` | `OK`. Repeating it is harmless. |
| `MARK name start end phone` | The same, and the clip is to come from that phone. It must have signed in to this match at some time, or the reply is `ERR unknown`. Changing, adding or leaving off the phone gets `ERR exists`, so unmark the moment first. |
| `UNMARK name` | `OK`. No more footage is asked for on its account. |
| `STAR name`, `UNSTAR name` | `OK`. A starred moment comes first when allowances run short. Repeating either is harmless. Repeating `MARK` keeps the star, and `UNMARK` drops it. |
| `LIST` | `OK n`, and n lines of `name start end status`. A starred moment's has a fifth word, `starred`. One that names a phone ends with `from:phone`. |
| `USAGE` | `OK n`, and a line for each phone, in order of name: `phone here\|away spent owed allowance`. Owed is the bytes that it's now due to upload, including any piece on its way, and is 0 while it's away. |
| `CLIP name` | `OK n`, and n parts. Each is a line `PART phone start end size`, and then that many bytes. If it isn't ready, `ERR status`. |
| `DELETE` | `OK`. The match and its footage are removed. |

A status is `ready`, `uploading`, `waiting` (it was filmed, but needs a phone that isn't connected), `capped` (it was filmed, but the allowances don't cover it) or `missing` (no phone has indexed it, or the footage was lost). A part's times are on the scorer's clock.

### Phones
| A phone sends | Reply |
|-|-|
| `PHONE token match clock-offset` | `OK offset`, which is where its index ends so far. This comes first. The phone's clock plus `clock-offset` is the scorer's clock. |
| `INDEX start offset frame…` | `OK`. Repeating it is harmless. |
| `ALLOW bytes`, `ALLOW none` | `OK spent`. This sets the phone's total for the match, from 0 to 10^15. It starts as `none`, or no limit. |
| `PIECE offset size sha256`, and then the bytes | `OK`, or `ERR checksum`. The digest is in hex. |
| `LOST offset size` | `OK`, once it's saved. The phone can't read the piece that it was asked for. |

**A phone has to remember its clock offset.** Once it has sent some index, it can sign in to that match only with the same offset, and `ERR clock` doesn't say what that was. To correct an offset, the scorer has to delete the match and mark it again.

**The index** describes one file from byte 0 on, and can be sent while filming. An `INDEX` line lists frames that follow each other without a break, from time `start` on the phone's own clock. A frame is `milliseconds:bytes`, with a `K` in front for a keyframe, and each line begins with a keyframe. A line starts at the byte where the last one ended, but may skip time, as after a pause. List frames that can only be decoded together as one, and count any header that playback needs as part of its keyframe.

**Uploads.** Between replies, the server may send a phone `SEND offset size`, for at most 256 KiB. The phone then owes that piece. It answers with that `PIECE` or with `LOST`, and only then is asked for another.

**Time limits.** A phone that owes a piece is cut off, and other phones take over, if it leaves the server waiting for 30 seconds, or spends two minutes on the piece or on the index ahead of it. It can sign in again and carry on.
- While a phone owes a piece, its silences add up to the 30 seconds across index lines. So it should send its lines one after another, and not wait for each `OK`.
- A full piece needs about 2,200 bytes a second to arrive in time. Below that, a phone pays for the data and never delivers, since it's asked for the whole piece again.
- These times count only what the server spends waiting for that phone, and not its own work, though a wait can include spells of under 20 ms that it spends on others.

**`LOST` is final,** so send it only when trying again wouldn't help. The whole piece is withdrawn for the life of the match, apart from any bytes that the server holds, and repeating its index line brings nothing back. A frame with a withdrawn byte counts as never filmed by that phone, and so do the frames after it, up to the next keyframe that's whole. Moments that needed them are planned again, and may become `missing`. Ready clips stay as they are. The phone keeps its connection and its other clips, and its index ends where it did. `LOST` with other numbers, or when no piece is owed, gets `ERR unasked` and withdraws nothing.

### Errors
A sign-in that's refused always closes the connection. The last column says whether the error closes it after that.

| `ERR` | What it means | Closes it |
|-|-|-|
| `syntax` | The line isn't a request that this client can make, is too long, or has a value that's out of range. | Yes, unless it's an `INDEX` whose start is out of range only once the clock offset is added |
| `token` | The token isn't known for that kind of client. | |
| `later` | The server is busy, or this address has tried too many wrong tokens. | |
| `denied` | The match belongs to another scorer. | |
| `unknown` | There's no such match or moment, or the phone that a `MARK` names has never signed in to the match. | Only a phone's, when its match is deleted |
| `exists` | That name is already marked, with other times or another choice of phone. | No |
| `long` | The moment is longer than five minutes. | No |
| `full` | One of the quotas below has been reached. | No |
| `clock` | The phone has indexed footage, or has just signed in again, with another clock offset. | No |
| `order` | The index line doesn't start at the byte where the last one ended, or starts before the time that it ended. | No |
| `unasked` | This `PIECE` or `LOST` isn't for a piece that the phone owes. | Yes |
| `checksum` | The piece was damaged, since it doesn't match its SHA-256. | At the third in a row, and other phones take over |
| `slow` | The phone didn't answer for its piece in time. One that runs out of time partway through a line or a piece is cut off with no reply. | Yes |
| `replaced` | The phone has signed in again, on another connection. | Yes |
| `down` | The disk failed or the server is out of room. The request may or may not have been saved. | Yes |

**A failing disk pauses uploads.** Once a piece or any other change can't be saved, no phone in any match is asked for a piece until the server can save a full one again. It tries one of its own every five seconds. Pieces that were already asked for may still arrive, and a restart ends the pause. The pause itself cuts no phone off and changes no status. `ERR down` closes the connection, and doesn't count against the phone. Until that phone signs in again it's away, so another camera can stand in and be kept, as at any break.

**Quotas.** A scorer may have 1,000 matches. A match may have 16 phones and 500 moments, of up to five minutes each and two hours in all. A phone's index may have 50,000 lines of up to 32 KiB, 2,000,000 frames and 128 GiB of footage, and a frame lasts from 4 ms to a minute.

## How cameras are chosen
The server first plans each moment as if there were no allowances. The result is called its **usual plan**. A clip comes from one camera if any within reach has the whole moment, and those cameras are chosen together to leave the least to upload. Footage is within reach if its phone is connected, or the server holds it. If no such camera has the whole moment, the clip is in as few parts as it can be.

The phones that a clip needs don't have to be connected together. While a moment is `waiting` for one of them, the others can upload their stretches of it. The moment is then said to be **begun**.

A phone that leaves two requests in a row unanswered is **passed over** for the moments that it held up. Their clips stay with other phones that can supply them, even when it signs in again, and it's asked for them only as a last resort. That doesn't count against it for a later mark.

### Allowances
A phone is never asked for a piece that would take its spending past its allowance. It can send `ALLOW` whenever it could send `INDEX`, and should do so before its index, since it may be asked for a piece as soon as that arrives. A piece that's on its way is set aside first, and is still owed and accepted if the allowance is lowered. A phone that runs out stays connected.

Spent is the size of every piece that was asked for and arrived in full, even if it was damaged. **Index lines and broken-off pieces aren't counted,** and nor are the protocol's other lines or a piece that the server couldn't save, so leave some room in your data plan. In data from before allowances, spent starts as what the server holds from that phone. An earlier release can't open data that this one has written.

If the allowances cover the usual plans, those stand, but a `capped` moment is never begun. Otherwise the moments that aren't ready take turns: starred first, and then by start, end and name.
- Each is planned by the usual rules, from what earlier turns left. Bytes that are held, on their way or due for an earlier turn are free.
- A phone that can't afford its whole share is left out, apart from its free bytes, and the moment is planned again. So a clip may come from a costlier camera, or in parts. **Hand-overs aren't moved to make it fit, and the total may not be the least.**
- A filmed moment that gets no clip is `waiting` if those steps would find one with every phone connected. Otherwise it's `capped`, and holds nothing up. Absent phones' allowances count for this, but nothing is set aside from them.
- A `waiting` moment is begun without the phones that were left out. A phone that can't afford all its stretches is asked for none.

Plans follow at once when allowances, stars, spending, moments, footage or phones change, so a partly uploaded clip may lose its place. Ready clips stay as they are. A star doesn't change the order in which a phone is asked for its pieces.

### Named cameras
A moment that names a phone gets its clip from that phone, even if another camera is cheaper or the server already holds the moment from another. That footage is free to other moments, though only to the later ones when they take turns. Naming a phone doesn't star the moment or change its place in the turns.

**Another camera stands in if that phone can't supply the whole moment:** it's away or passed over, hasn't indexed all of it, has reported it lost, or can't afford it at the moment's turn. The moment is then planned as any other. If its clip is in parts, they're as few as can be, and the named phone shows as much as that allows.

**`LIST` doesn't show that another camera stood in.** It still gives the phone that was named, and only `CLIP` shows whose footage it is.

The named phone wins the clip back if it can supply it before the stand-in is ready. It also does so by signing in, as after a restart, if the stand-in is footage that the server already held and the scorer hasn't been shown it as ready. Otherwise the stand-in is **kept**, even if the named phone's index was just a little late. To try for that phone again, unmark the moment and mark it again.

**Even a kept stand-in can change camera after a restart,** and so can any other ready clip. It's still ready, but it's cut afresh from all that the server then holds, which may include another camera's footage of the moment.

## What's proved
A rule that's proved has been checked by `stet prove` for every possible input. Most of these rules are proved of one step, for whatever that step is given. How the steps are joined is mostly just tested, as the next section says.

**Planning,** for any moment and any cameras that the planner is given:
- Each part of a clip is one camera's unbroken frames, and starts at a keyframe. The parts leave out no instant of the moment.
- The parts are in order, with none to spare. No part could be cut any smaller from its camera, unless the parts beside it changed.
- If one camera has the whole moment, the clip has just one part. That's from the named camera if it has it all, and otherwise no camera that has it all would add fewer bytes to an upload.
- Planning gives up only if there's an instant of the moment that none of the cameras can play.
- The planner can't panic unless a count of bytes or parts overflows 64 bits.

**Beginning a `waiting` moment,** before allowances are applied. A shot is one camera's unbroken frames, from a keyframe.
- Nothing is chosen unless the phones that filmed only part of it can show all of it, with what the server holds, and one of them is absent.
- Then every instant that a connected phone can show, and the server can't, is in a chosen shot. Each shot is a connected phone's, and shows some of the moment that the server can't.

**From the index to the planner:**
- An index line is saved as it was parsed, with the clock offset added. It's saved only if the offset that its connection gives is the phone's current one.
- Reading the index for a moment gives every frame that the moment could use, and only frames that the phone indexed for that match, with their times, offsets and keyframes unchanged.
- Lost bytes rule out just the shots that need them.
- A new usual plan uses no withdrawn byte. From a phone that has gone, it uses only what has been uploaded.
- When a moment's usual plan is `missing`, it has an instant that none of the match's phones can play. When it's `waiting`, every instant of it was filmed, and hasn't been withdrawn.
- A new usual plan is one part from the named phone, if that has all of the moment, is connected and isn't passed over.
- The moments to be planned are just those that are marked, each with the time and the named phone that were saved.

**Uploads and clips:**
- A phone is asked only for bytes that are in a marked moment's planned clip, or were chosen to begin one that isn't ready. It's never asked for bytes that the server holds, or has saved as lost.
- When a phone is due another piece, there's one as long as any such bytes are left, unless the check of its allowance refuses. None is due while uploads are paused, or while planning has been put off briefly to take in a flood of index lines.
- A piece passes its check just when its size and SHA-256 are right. Its new bytes are saved as they arrived, and what's read back from an offset is what was saved there.
- A clip is released for delivery only if its parts show the whole moment and all their bytes are held, and it's always released then. Planning again leaves a ready clip alone. That doesn't cover the stand-ins that a named phone takes back when it signs in.

**Allowances:**
- A phone is asked for a piece only if its saved spending, that piece and any others on their way fit its saved allowance. That's checked on every call, whatever the plans say.
- Saving a piece, whole or damaged, adds just its size to what the phone has spent.
- A `capped` moment has no clip and nothing begun, so nothing is asked for on its account.
- A moment isn't capped at its turn if one phone, here or away, has all of it and can afford it from what that turn is given.
- If that's the named phone, and it's connected and isn't passed over, the turn's planner chooses one part from it. This rule and the last assume that the turn is given each phone once, with its uploads counted as free.

**Every change that's saved,** starting from an empty data folder:
- Each byte that counts as held is in exactly one saved piece, and no other byte is in any. A phone's index lines never overlap in time.
- Until a match is deleted, it keeps its scorer, its index lines, its pieces and its record of lost bytes, and a phone with some index keeps its clock offset. So sweeping one match never takes these from another.

The proofs take the store's word for what its tables do, and say nothing of a call that panics, apart from the planner's. Nothing checks data that an earlier version saved.

## What's only tested
These rules are checked by tests, and aren't proved.
- Requests are parsed, sign-ins and quotas are enforced, and requests, replies and a clip's bytes are written to the connection correctly.
- Every marked moment gets a plan, and what the planner chose is what's kept and delivered. So a delivered clip is proved to show its whole moment, but it's only tested that it still starts at a keyframe.
- Plans are kept up to date as footage, moments and phones change. The planner is given every camera within reach, so that no moment waits needlessly, and a ready clip is still ready after a restart.
- Phones that are never connected together deliver all that they filmed between them. Each moment that needs it is begun with the right phones, even where several have a stretch.
- A `LOST` is saved before it's confirmed, and the moments that needed those bytes are planned again.
- Another phone takes over from one that hangs up, stalls, sends damaged pieces, or keeps signing in and never answers. The right phones are passed over, for the right moments, and a new mark starts afresh. The proofs would hold even if a phone were passed over wrongly.
- A named phone is saved with its mark and given to each plan and turn, and its moment is planned again when it becomes able to supply it. So "never another camera just because it's cheaper" is only tested for a whole match. So are its share of a clip in parts, and which stand-ins are kept and which are taken back.
- The right bytes count as free. The one-camera clips together leave the least to upload, and a clip in parts changes camera where that's cheapest. Those two are compared with a search of every choice. With both kinds of clip, or several in parts, a match's total may not be the least.
- Moments take turns in the right order and with the right phones, footage and budget. The usual plans stand when they're covered, and a turn that's remembered is still right. So "never `capped` if one phone can afford it after the moments ahead" is only tested for a whole match. So are which cameras a turn uses, and that no plan is left unfinished because it overran an allowance.
- The check of an allowance doesn't refuse a phone that can pay, or has no limit.
- Every piece that arrives is counted, and those on their way are kept track of and added up. Allowances, stars and spending survive a restart.
- No phone is asked for a piece while the disk is known to be failing, uploads carry on once it recovers, and a failed save doesn't count against a phone.
- The time limits leave out the server's own work, a slow plan runs to its end, and one that was put off for more index is made.
- The piece that holds an offset is found, and a deleted match's space is freed.

Random matches, with frames that line up and frames that don't, and with named phones and without, are compared with a plain model after every step. Simulations cover races, timeouts, crashes and failing disks. The scripts in test/ run a full-size match, one at the quotas with allowances, with named phones and with neither, a moment in 75,000 parts from phones that are never all there, an index that comes after the marks, a disk that's short of room, and hang-ups, restarts and a shutdown on matches that are slow to plan. Those in slow/ take minutes, and are run by hand.

That a search of the index or the pieces stopped in the right place is checked on every call. The server can't tell whether a phone's index or clock offset is true.

## The code
Check a change with `stet prove --thorough`, and then `stet test --thorough --scripts`. The scripts need `--thorough`, since their time limits assume an optimized build.

The modules in src/ fall into these groups:
- **spans**, **footage**, **planner** and **handovers** cut one moment's clip from some cameras, and **sharing** chooses cameras for several moments together. **lineup** decides which phones can be used and in what order, **stretches** begins a moment, and **budget** and **rationing** fit one to the allowances. **pieces** cuts and checks uploads. None of them uses a port.
- **index** and **state** are what's saved and the rules that it keeps. **sweeper** frees deleted matches, and **outages** pauses uploads while the disk is failing.
- **court** is one match as it stands now, and follows its phones' connections. It has five parts: **clips** has each clip's plan and delivery, **asking** picks the next piece, **replanning** finds the plans that are out of date, **usual** makes the usual plans, and **turns** fits them to the allowances.
- **lapses** decides which phones are passed over, and **transit** has the pieces that are on their way. **courts** shares each court among its connections, and **pacing** decides when to plan for new index.
- **talk**, **scorers**, **phones** and **protocol** speak the protocol, and **patience** has the limits on how long a client may take.

A module's tests are beside it. src/main.tests and the files in src/scenes/ run the whole server in a simulation, and share src/scenes/helpers.tests. The scripts share test/client.py and test/quota_match.py.
