# Notes

## Rules that must always hold
1. Every clip starts at a keyframe, and shows my whole moment with no hole in it.
2. If nobody filmed my moment I'm told that it's missing, and never given other footage. If it was filmed, I'm not told that, unless the footage was reported lost.
3. My phone is asked only for footage that a marked moment needs.
4. My phone is never asked again for bytes that the server has accepted, however highlights overlap, and even after a restart.
5. A clip comes from one camera whenever one that can be reached has all of it, and can afford it.
6. A clip is delivered only when it's complete, and holds exactly the bytes that were filmed.
7. When a phone disappears, another that filmed the moment takes over if the allowances let it, and clips that were ready stay ready.
8. If the phones that keep coming back and answering filmed all of my moment between them, I get my clip, even if they're never connected together, unless their allowances prevent it.
9. My phone is never asked again for bytes that it reported lost, even after a restart, and they hold up no clip that doesn't need them.
10. My phone is never asked for a piece that would take its spending past its allowance, even after a restart.
11. No phone is asked for anything on a `capped` moment's account.
12. A moment is never `capped` if one phone filmed all of it, and can afford it after the moments ahead of it.
13. I'm never given another camera just because it's cheaper than the one that I named.
14. When I mark a moment afresh, earlier breaks in my named phone's signal don't count against it.
15. My phone isn't asked to upload while the server knows that it can't save the piece.
16. The server's own slowness never cuts me off, or changes what I get.

## Other rules
These add to README.md, which explains their terms.

### Usual plans
- A moment is `missing` only if some instant of it can't be played from any camera. That changes if a phone later indexes that time.
- When the one-camera clips' cameras are chosen, bytes that are held or on their way count as free, and so do those of a clip that comes whole from the phone that it names. For a moment by itself, a tie goes to the first camera by name. While a phone is passed over, the total may not be the least.
- Overlapping highlights come from different cameras when that's less to upload, so the same seconds can be uploaded from two angles. A moment that the server already has from one camera can also be `uploading`, at no cost, if it was planned on bytes that another clip is waiting for.
- Once a clip has the fewest parts, and the most from any named phone whatever the prices and the lengths of the frames, it changes camera where that adds least to what the other clips need. Each part starts at its last keyframe before the part ahead of it ends, so two parts can overlap.
- A clip that isn't ready is planned again when a phone comes or goes, and when footage or moments that overlap it change. So a phone that comes back can win its clip back, unless it's passed over. A clip may also change camera so that others can share more.

### Beginning a moment
- A `waiting` moment is begun if the phones that filmed only part of it can show all of it between them, counting footage that the server holds. It isn't begun if it can only be finished by an absent phone that filmed all of it.
- The connected phones are asked for just what they can show and the server can't, even if an absent phone would be cheaper. Where several have a stretch, they're chosen as for a clip in parts. A named phone is asked for a stretch that the server can already show only if it's there when the clip can be finished.
- What was uploaded to begin a moment may go unused, as when a phone that filmed all of it connects.

### Lapses
- A phone lapses, or leaves a request unanswered, if it hangs up, times out or signs in again while it owes a piece. One that keeps sending other lines without a pause isn't cut off, but lapses at each 50,000 of them.
- It's passed over for a mark that it held up once it has lapsed twice since that mark was made. Any new mark starts afresh, whatever its name, times or phone, but repeating `MARK` of a moment that's still marked isn't a new mark. A phone's lapses are forgiven when it uploads a piece, reports one lost or gets `ERR down` while it owes one, or the server restarts.
- A clip comes from a costlier camera, or in parts, before it comes from a phone that's passed over. If it needs such phones, they join in one at a time, and the one that lapsed last is last. The moment is then `uploading`. But if a phone that filmed part of it is absent, it's also begun as a `waiting` one is, and a phone that's passed over gets only the stretches that the other connected phones lack.

### Allowances
- The allowances cover the usual plans if they cover their clips and what they begin of `waiting` moments. What they would begin of a `capped` moment doesn't count, and clips that were to share that footage have their cameras chosen again.
- If several phones can't afford their shares of a plan, they're all left out at once. A share that costs nothing can always be afforded, even by a phone that's past its allowance. If that leaves no clip in which the named phone shows as much as it can, the clip is planned as if none were named.
- A moment is begun without the phones that were left out of either of its plans: the one for the connected phones, and the one for every phone. Their free bytes can still be used. The stretches that one phone can't afford aren't offered to another.
- Asking for a piece changes no plan by itself. The piece is set aside whenever plans are next made.

### Ready clips and stand-ins
- A ready clip doesn't change while the server runs, unless it's a stand-in that isn't yet kept. A stand-in is kept once `LIST` or `CLIP` has shown it as ready, or a phone has uploaded its last piece. That's saved before the reply, which is `ERR down` if the disk fails, so the named phone isn't asked for it even after a restart.
- A restart makes ready any moment that the server can show from what it holds, even in parts, and even if one camera had been asked for all of it.
- If a clip can't be read partway through its delivery, the connection is reset.

### Connections
- `INDEX`, `ALLOW` or `LOST` on a connection that has been replaced gets `ERR replaced`, and changes nothing. But the piece that it was asked for is on its way until it arrives or that connection ends, and it counts if it arrives, even after the new connection has reported it lost. Meanwhile the new connection is asked for nothing, unless the allowance covers that piece on top of all that the phone is due to upload. A piece that arrives twice is spent twice, though `USAGE` shows it as owed once.
- `LOST` ends a run of damaged pieces, as a good piece does.

### Matches
- The operator hands out tokens. A match belongs to the scorer who opened it, and any phone with a token may film any match. A phone keeps its place among a match's 16 after it disconnects.
- Unmarking a moment keeps the footage that was uploaded for it. Only deleting the match frees that.
- Token holders are trusted not to slow the server. Every match waits while one is planned, as when a phone comes or goes, and a match that's built to be slow can take a minute or more each time. Replies and takeovers are then late, but they still come.
- While index lines arrive faster than they can be planned for, a `SEND` in that match may come about a second late, after the replies to later lines.
