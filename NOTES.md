# Notes

## Rules that must always hold
1. Every clip starts at a keyframe, and shows my whole moment with no hole in it.
2. If nobody filmed my moment I'm told that it's missing, and never given other footage. If it was filmed, I'm not told that, unless the footage was reported lost.
3. My phone is asked only for footage that a marked moment needs.
4. My phone is never asked again for bytes that the server has accepted, however highlights overlap, and even after a restart.
5. A clip comes from one camera whenever one that can be reached has all of it, and can afford it.
6. A clip is delivered only when it's complete, and holds exactly the bytes that were filmed.
7. When a phone disappears, another that filmed the moment takes over if the allowances let it, and clips that were ready stay ready.
8. If the phones that keep coming back and answering filmed all of my moment between them, I get my clip, even if they're never connected together, unless their allowances prevent it.
9. My phone is never asked again for bytes that it reported lost, even after a restart, and they hold up no clip that doesn't need them.
10. My phone is never asked for a piece that would take its spending past its allowance, even after a restart.
11. No phone is asked for anything on a `capped` moment's account.
12. A moment is never `capped` if one phone filmed all of it, and can afford it after the moments ahead of it.
13. I'm never given another camera just because it's cheaper than the one that I named.
14. When I mark a moment afresh, earlier breaks in my named phone's signal don't count against it.
15. My phone isn't asked to upload while the server knows that it can't save the piece.
16. The server's own slowness never cuts me off, or changes what I get.
## Other rules
The rules for choosing cameras and beginning moments give the usual plan. README.md says how allowances and named cameras change it.

- A clip may come in parts, each from its own keyframe, if no one camera within reach has the whole moment but several have all of it between them. A moment is missing only if some instant of it can't be played from any camera.
- Overlapping highlights may come from different cameras when that's less to upload, so the same seconds can be uploaded from two angles.
- The cameras for all the one-camera clips are chosen together, to leave the fewest bytes to upload. Bytes that are held or on their way at the time count as free, and so do those of a clip that comes whole from the phone that it names. For a moment by itself, a tie goes to the first camera by name. While a phone has lost a clip, the total may not be the least.
- A clip of several parts has as few as it can. Any named phone then shows as much as it can, whatever the prices and the lengths of the frames, and after that the clip changes camera where that adds least to what the other clips need. Each part starts at its last keyframe before the part ahead of it ends, so two parts can overlap.
- A `waiting` moment is begun if the phones that filmed only part of it can show all of it between them, counting footage that the server holds. The connected phones are asked for all of it that they can show and the server can't, even if an absent phone would be cheaper. Where several have a stretch, they're chosen as for a clip in parts. Nothing is asked for if the moment can only be finished by an absent phone that filmed all of it.
- What was uploaded to begin a moment may go unused, as when a phone that filmed all of it connects.
- A clip that isn't ready is planned again when a phone comes or goes, and when footage or moments that overlap it change. It may also change camera so that other clips can share more. A phone that comes back can win its clip back, unless it has lost it.
- A phone has disappeared once it has left two requests in a row unanswered, by hanging up, timing out or signing in again. It loses the clips that it held up, so those may come from a costlier camera, or in parts. It's then asked for one only if the others can't supply it, and such phones take turns. It's forgiven when it uploads a piece, reports one lost or gets `ERR down` while it owes one, or the server restarts.
- A phone that owes a piece and keeps sending other lines without a pause isn't cut off. For rule 8, each 50,000 of them, which is a whole index, counts as a request left unanswered.
- A phone loses a mark only if it has left two requests unanswered since that mark was made. So a new mark starts afresh, whatever its name and times, and whether or not it names a phone. Repeating `MARK` of a moment that's still marked isn't a new mark.
- A moment that depends on a phone which has lost it is still `uploading` while that phone is connected. But if a phone that filmed part of it is absent, it's also begun as a `waiting` one is, and the phone that lost it gets only the stretches that the other connected phones lack.
- A moment that the server already has from one camera can still be `uploading`, if it was planned on bytes that another clip is waiting for. That costs no upload.
- What a phone uploaded before it went can still be used, as a whole clip or a part of one.
- `missing` isn't final: it changes if a phone later indexes that time.
- `LOST` on a connection that has been replaced gets `ERR replaced`, and withdraws nothing.
- A piece that arrives after it was reported lost still counts, as when a phone's old connection finishes sending it after its new one has answered `LOST`.
- `LOST` ends a run of damaged pieces, as a good piece does.
- The allowances cover the usual plan if they cover its clips and what it begins of `waiting` moments. What it would begin of a `capped` moment doesn't count, and clips that were to share that footage have their cameras chosen again.
- If several phones can't afford their shares of a plan, they're all left out at once. A share that costs nothing can always be afforded, even by a phone that's past its allowance.
- A moment is begun without the phones that were left out of either of its plans: the one for the connected phones, and the one for every phone. Their free bytes can still be used.
- The stretches that one phone can't afford aren't offered to another.
- Asking for a piece changes no plan by itself. The piece is set aside whenever plans are next made.
- A piece that a replaced connection was asked for is on its way until it arrives or that connection ends. Meanwhile the new connection is asked for nothing, unless the allowance covers that piece on top of all that the phone is due to upload. A piece that arrives twice is spent twice, though `USAGE` shows it as owed once.
- `ALLOW` on a connection that has been replaced gets `ERR replaced`, and changes nothing. Like `INDEX`, it gives a phone no more time for a piece that it owes.
- A ready clip doesn't change while the server runs, unless it's a stand-in that isn't yet kept. After a restart it's still ready, but if the server has it complete from several cameras, it may come from another.
- A ready stand-in is kept, even after a restart, once `LIST` or `CLIP` has shown it as ready or a phone has uploaded its last piece. That's saved before the reply, which is `ERR down` if the disk fails. Until then, it's planned again when the named phone signs in.
- A named camera doesn't replace a stand-in that's ready and kept, even if its index was just a little late. The scorer unmarks the moment and marks it again.
- If the allowances leave no clip in which the named phone shows as much as it can, the clip is planned as if none were named.
- To begin a `waiting` moment, a named phone isn't asked for a stretch that the server can already show. It's asked if it's there when the clip can be finished.
- Unmarking a moment keeps the footage that was uploaded for it. Only deleting the match frees that.
- A phone's clock offset is fixed once it has sent some index. To correct it, the scorer has to delete the match and mark it again.
- The operator hands out tokens. A match belongs to the scorer who opened it, and any phone with a token may film any match.
- Token holders are trusted not to slow the server. Every match waits while one is planned, as when a phone comes or goes, and a match that's built to be slow can take a minute or more each time. Replies and takeovers are then late, but they still come.
- While index lines arrive faster than they can be planned for, a `SEND` in that match may come about a second late, after the replies to later lines.
- A phone keeps its place among a match's 16 after it disconnects.
- If a clip can't be read partway through its delivery, the connection is reset.
