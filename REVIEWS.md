# Reviews

## 2027-01-08, after named cameras
Two bugs were found, both in the choice of a named camera. Everything below was seen in the built server, over TCP.

Unless a case says otherwise, north and south are connected with clock offset 0, and have each indexed 30 frames from time 0. North's are `K1000:100`, and south's are `K1000:300`.

### Bugs
**1. Marking a moment again doesn't try the named phone, if its signal dropped twice.**
- Input: `MARK goal 2000 5000 south`. South gets `SEND 600 900`, hangs up and signs in again, twice. North stands in, and uploads its piece. South is now connected and able to answer. The scorer sends `UNMARK goal`, and `MARK goal 2000 5000 south`.
- Right answer: south gets `SEND 600 900`, and the clip is `PART south 2000 5000 900`. README.md says "to try for the named phone again, unmark the moment and mark it again". By NOTES.md a phone loses only "the clips that it held up", and south has held up nothing of this new mark.
- What it did: south is asked for nothing. `LIST` at once gives `goal 2000 5000 ready from:south`, and the clip is `PART north 2000 5000 300`. It's the same after 35 seconds, after another sign-in, and under a new name, as `MARK other 2000 5000 south`. It also happens to a second moment that was queued behind the goal, whose bytes south was never asked for. But `MARK o2 2000 4999 south` does get south's footage.

**2. In a clip in parts, a cheaper camera can take time from the named one.** This is minor.
- Input, in place of the usual indexes: east sends `INDEX 0 0 K1000:500`, north `INDEX 0 0 K3000:200`, and south `INDEX 1000 0 K2000:300 K2000:300`. Then `MARK goal 0 5000 south`.
- Right answer: `PART east 0 1000 500` and `PART south 1000 5000 600`. README.md says that the parts are as few as can be, "and the named phone shows as much as that allows", and rule 13 says that price never decides against it. The server does give this answer if north's frame is `K3000:600`.
- What it did: `PART north 0 3000 200` and `PART south 3000 5000 300`.
- Such a shortfall came up in 29 of 20,294 random clips in parts. It came up in none of 20,444 whose keyframes were further apart than any frame was long.

### For the owner to decide
README.md or NOTES.md allows each of these, but each could hurt a user. In the first six the scorer gets another camera's footage, while `LIST` says `ready from:south`.
1. **Should one `LIST` during a break in the signal settle the camera?** The server holds north's 2000–5000. After `MARK goal 2000 5000 south`, south hangs up once, and the scorer sends `LIST`. South is back at once, but the clip stays north's. An app that polls `LIST` would do this at most breaks.
2. **Should a late index cost the named phone its clip?** South has indexed up to 5000, and `MARK goal 2000 5001 south` goes wholly to north. Also, if south was away and north's footage is held, south can sign in and send its index and still not be asked, though the scorer has never looked.
3. **Should a star or a larger allowance win a clip back?** If south can't afford the moment and north's footage is held, the stand-in is ready as soon as it's marked. A `STAR` or `ALLOW none` straight after that changes nothing, and a moment can't be starred any sooner.
4. **Should a `waiting` moment be begun from its named phone?** North and south have 0–6000, and north's is held. West has 5000–10000, and is away. `MARK goal 0 10000 south` asks south for nothing, though it's connected. South leaves, west comes, and the clip has none of south's footage. That saves an upload, which is hard to square with rule 13.
5. **Should the named part run on past the next part's keyframe?** The named phone has 0–7000, and the only camera with the end of the moment 1000–11000 has one keyframe, at 3000. The named part stops at 3000.
6. **Should `LIST` say when another camera stands in?** Today the scorer has to download the clip to find out. A kept stand-in can also change: north's clip became south's after a restart, once another moment had uploaded south's footage.
7. **Should broken-off pieces count as spent?** With `ALLOW 300`, a phone sent 299 bytes of a piece ten times. It had spent 0, and was asked again.
8. **Should a hand-over move to fit an allowance?** North has 0–8000 and `ALLOW 500`, and south has 2000–10000 and no limit. `MARK goal 0 10000` is `capped`, though changing camera at 5000 would fit.
9. **Should a phone be able to lose just part of a piece?** Moments at 2000–5000 and 5000–8000 shared one `SEND`. One `LOST` made both `missing`, and the phone can't say that only one frame is bad.
10. **Should any phone be able to join any match?** An uninvited phone with a token indexed one-byte frames, and won the next clip. Such phones can also use up the match's 16 places.

### What was tried, and showed nothing
- About 5,800 random matches of two to four phones, with gaps, clock offsets, named phones, stars, allowances, lost and damaged pieces, repeated sign-ins and kills. A checker written for this review looked at every `SEND` and at spending, statuses and the clips' bytes.
- Four scorer connections changing the same moments while four phones uploaded, a named phone that stalled, and a shutdown during its upload.
- Wrong tokens, another scorer's match, numbers at their limits, odd names, tabs and CRLF.
- A 60 MB clip, and `DELETE` during its delivery.
- Eight phones with 80 minutes of index each, allowances and 500 overlapping named moments. A phone's whole index took under 10 seconds, and a sign-in under half a second. A match that's built to be slow wasn't tried.
- Data files cut in half. The server refuses a damaged table. With a cut log, it warns and starts from what's left.
