# Reviews

## 2027-01-08, after named cameras
Two bugs were found, both in the choice of a named camera. Everything below was seen in the built server, over TCP.

Unless a case says otherwise, north and south are connected with clock offset 0, and have each indexed 30 frames from time 0. North's are `K1000:100`, and south's are `K1000:300`.

### Bugs
**1. Marking a moment again doesn't try the named phone, if its signal dropped twice.**
- Input: `MARK goal 2000 5000 south`. South gets `SEND 600 900`, hangs up and signs in again, twice. North stands in, and uploads its piece. South is now connected and able to answer. The scorer sends `UNMARK goal`, and `MARK goal 2000 5000 south`.
- Right answer: south gets `SEND 600 900`, and the clip is `PART south 2000 5000 900`. README.md says "to try for the named phone again, unmark the moment and mark it again". By NOTES.md a phone loses only "the clips that it held up", and south has held up nothing of this new mark.
- What it did: south is asked for nothing. `LIST` at once gives `goal 2000 5000 ready from:south`, and the clip is `PART north 2000 5000 300`. It's the same after 35 seconds, after another sign-in, and under a new name, as `MARK other 2000 5000 south`. It also happens to a second moment that was queued behind the goal, whose bytes south was never asked for. But `MARK o2 2000 4999 south` does get south's footage.

**2. In a clip in parts, a cheaper camera can take time from the named one.** This is minor.
- Input, in place of the usual indexes: east sends `INDEX 0 0 K1000:500`, north `INDEX 0 0 K3000:200`, and south `INDEX 1000 0 K2000:300 K2000:300`. Then `MARK goal 0 5000 south`.
- Right answer: `PART east 0 1000 500` and `PART south 1000 5000 600`. README.md says that the parts are as few as can be, "and the named phone shows as much as that allows", and rule 13 says that price never decides against it. The server does give this answer if north's frame is `K3000:600`.
- What it did: `PART north 0 3000 200` and `PART south 3000 5000 300`.
- Such a shortfall came up in 29 of 20,294 random clips in parts. It came up in none of 20,444 whose keyframes were further apart than any frame was long.

### For the owner to decide
README.md or NOTES.md allows each of these, but each could hurt a user. In the first six the scorer gets another camera's footage, while `LIST` says `ready from:south`.
1. **Should one `LIST` during a break in the signal settle the camera?** The server holds north's 2000–5000. After `MARK goal 2000 5000 south`, south hangs up once, and the scorer sends `LIST`. South is back at once, but the clip stays north's. An app that polls `LIST` would do this at most breaks.
2. **Should a late index cost the named phone its clip?** South has indexed up to 5000, and `MARK goal 2000 5001 south` goes wholly to north. Also, if south was away and north's footage is held, south can sign in and send its index and still not be asked, though the scorer has never looked.
3. **Should a star or a larger allowance win a clip back?** If south can't afford the moment and north's footage is held, the stand-in is ready as soon as it's marked. A `STAR` or `ALLOW none` straight after that changes nothing, and a moment can't be starred any sooner.
4. **Should a `waiting` moment be begun from its named phone?** North and south have 0–6000, and north's is held. West has 5000–10000, and is away. `MARK goal 0 10000 south` asks south for nothing, though it's connected. South leaves, west comes, and the clip has none of south's footage. That saves an upload, which is hard to square with rule 13.
5. **Should the named part run on past the next part's keyframe?** The named phone has 0–7000, and the only camera with the end of the moment 1000–11000 has one keyframe, at 3000. The named part stops at 3000.
6. **Should `LIST` say when another camera stands in?** Today the scorer has to download the clip to find out. A kept stand-in can also change: north's clip became south's after a restart, once another moment had uploaded south's footage.
7. **Should broken-off pieces count as spent?** With `ALLOW 300`, a phone sent 299 bytes of a piece ten times. It had spent 0, and was asked again.
8. **Should a hand-over move to fit an allowance?** North has 0–8000 and `ALLOW 500`, and south has 2000–10000 and no limit. `MARK goal 0 10000` is `capped`, though changing camera at 5000 would fit.
9. **Should a phone be able to lose just part of a piece?** Moments at 2000–5000 and 5000–8000 shared one `SEND`. One `LOST` made both `missing`, and the phone can't say that only one frame is bad.
10. **Should any phone be able to join any match?** An uninvited phone with a token indexed one-byte frames, and won the next clip. Such phones can also use up the match's 16 places.

### What was tried, and showed nothing
- About 5,800 random matches of two to four phones, with gaps, clock offsets, named phones, stars, allowances, lost and damaged pieces, repeated sign-ins and kills. A checker written for this review looked at every `SEND` and at spending, statuses and the clips' bytes.
- Four scorer connections changing the same moments while four phones uploaded, a named phone that stalled, and a shutdown during its upload.
- Wrong tokens, another scorer's match, numbers at their limits, odd names, tabs and CRLF.
- A 60 MB clip, and `DELETE` during its delivery.
- Eight phones with 80 minutes of index each, allowances and 500 overlapping named moments. A phone's whole index took under 10 seconds, and a sign-in under half a second. A match that's built to be slow wasn't tried.
- Data files cut in half. The server refuses a damaged table. With a cut log, it warns and starts from what's left.

## 2027-01-08, a second look
This looked where the review above didn't: slow matches, slow links, a failing disk, upgrades and footage of a real size. Two more bugs were found. Both need a large match with long moments, though one that's within the quotas. Everything below was seen in the built server, over TCP, on four cores. A slower machine would meet both bugs with less.

### Bugs
**1. In a match that's slow to plan, a ready clip can't be fetched, and a phone that has gone is never replaced.** NOTES.md allows such a match to take seconds, but not these results.

In both inputs, 16 phones, p00 to p15, connect and send `ALLOW 1000000`. They film from a two-hour match at 250 frames a second, with an `INDEX` line for each second: `K4:500`, and 249 of `4:500`. The scorer marks 23 five-minute moments end to end, from `MARK m0 0 300000 p00` on, all naming p00. All 23 are `capped`.
- Input A: p00 filmed just the first second of every five minutes, and the others filmed all the rest. Before those moments, `MARK first 0 1000` was uploaded, and `CLIP first` delivers it. The server restarts, and the scorer sends `CLIP first`.
- Right answer: `PART p00 0 1000 125000`. By NOTES.md, a ready clip is still ready after a restart.
- What it did: it closed the connection after 20 seconds, with no reply. So did `LIST`, and each phone's sign-in. Another scorer's `LIST`, of an empty match, waited 10 seconds. The clip came back only after eight `UNMARK`s, of which seven got no reply.
- Input B: the even phones skip second 100 of every five minutes, and the odd ones skip second 200. p15 hangs up and signs in again. Then p00 hangs up, and the scorer sends `MARK goal 5000 6000`.
- Right answer: p00 is `away`, and one of the 15 connected phones is asked for the goal, by rule 7. The server does this if the same match is filmed at 50 frames a second, or if no phone is named.
- What it did: `USAGE` went on showing p00 as `here`, and owing 125000. The goal was still `uploading` 140 seconds later, far past the 30-second limit.

**2. An index that comes after the marks can take minutes, and the phone is then cut off as `slow`.**
- Input: eight phones each send `ALLOW 100000000`, and film two hours at 50 frames a second. Each second is one `INDEX` line. Phone k, from 0, has frames of 5000 + 500k bytes, and skips second 7k of each minute. Seven send their indexes and leave. The scorer marks 24 five-minute moments, end to end. The eighth then signs in, writes its 7,080 lines (3 MB), and writes the piece that it's asked for behind them. It has written everything within 7 seconds.
- Right answer: `OK` to every line and to the piece, in seconds. Such an index takes under 3 seconds before the marks. README.md's two minutes are a limit on the time that the phone spends, and this phone kept nobody waiting.
- What it did: it answered 5,531 lines in 120 seconds, sent `ERR slow`, and closed the connection. The piece that the phone had paid for was neither saved nor counted.
- With one hour marked in five-minute moments, the index took 62 seconds, against 0.4 before the marks. With four phones at 25 frames a second it took 17. With moments of 20 or 30 seconds it took 1 to 4.

### For the owner to decide
README.md or NOTES.md allows each of these, but each could hurt a user.
1. **Should phones be asked for pieces while the disk can't save them?** With writes failing, each piece got `ERR down`, and each sign-in succeeded. A phone with `ALLOW 1000000` that kept signing in sent the same 262,144 bytes 11 times, or 2.9 MB, and none of it counted as spent. A second phone was drawn in and sent 9 pieces. Nothing but the disk's recovery ends that.
2. **Should pieces get smaller on a poor signal?** At 2,000 bytes a second, a phone was cut off with no reply after 238,000 bytes of a full piece. It was asked for the whole piece again, and cut off again, so it pays and never delivers. At 2,500 bytes a second it succeeded.
3. **Should the 30 seconds add up across index lines?** A phone that owed a piece sent its index a line at a time, 100 ms after each `OK`, as on a mobile link. It got `ERR slow` after 300 lines and 30 seconds, though it was never silent for long. README.md reads as if it had two minutes. A phone that doesn't wait for each `OK` isn't cut off at 30.
4. **Should a restart settle for a clip in parts?** The server holds north's 0–6000 and south's 6000–10000. West has all of `MARK goal 4000 8000`, and is asked for it. The server restarts, and west is the first to sign in. It's asked for nothing, and the clip is in two parts, though the scorer had never seen it as ready.
5. **Should `ERR clock` say which offset is wanted?** A phone indexed with offset 1000, and came back having measured 1001. It was refused, and its moment stayed `waiting`. No request gives the saved offset, so a phone that has forgotten it is shut out of the match.

### What was tried, and showed nothing
- About 16,300 random matches of two to six phones, checked for rules 5, 8, 12 and 13, and for plans left out of date. Each ended with phones visiting one at a time, while others kept signing in and never answered. The checks of rules 5 and 13 left out phones that had dropped twice, which the review above covers.
- A match with 3.3 GB of clips in 500 moments, from four phones. It uploaded in a minute, in about 100 MB of memory. After a kill, every clip's bytes were right. `DELETE` brought the data folder down to 98 MB within 20 seconds.
- Data from before `LOST` and allowances, and from before named cameras. Both open and carry on, and those releases then refuse the newer data.
- A second server on the same folder, which is refused. A folder reached through a link, and one replaced while in use, which gives `ERR down`. Recovery once a failing disk works again. Nothing that had been confirmed was lost.
- A 30 MB clip read over 150 seconds, connections idle for as long, 501 marks in one write, and lines cut short by a hang-up.
