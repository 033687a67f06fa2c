# Notes

## Open questions
- **May a clip use more than one camera?** SPEC.md "prefers a single camera", and calls a moment missing if "no camera covers" it. For now, if no one camera has the whole moment but several have all of it between them, the clip is delivered in parts, each from its own keyframe. The moment is missing only if some instant of it can't be played from any camera.
- **May overlapping highlights come from different cameras?** For now they do if that's less to upload, so the same seconds can be uploaded from two angles. The alternative is one camera for both, at a higher cost.
- **When has a phone that keeps signing in "disappeared"?** For now, once it has twice in a row hung up, timed out or signed in again while it owed a piece. It then counts as out of reach for the moments that it held up, so those may come from a costlier camera, or in parts.
- **Can a phone correct its clock offset?** For now it can't once it has sent some index, since clips that are already cut would then show the wrong play. The scorer has to delete the match and mark it again.
- **Who may do what?** SPEC.md doesn't say. For now the operator hands out tokens. A match belongs to the scorer who opened it, and any phone with a token may film any match.
- **Can those who hold tokens be trusted not to slow the server?** For now they are. Every match waits while one is planned, as when a phone comes or goes. That takes 0.1 s for 16 ordinary phones and 500 moments, but took 5 s for a match that was built to be slow, with 50,000 one-frame lines from each phone. The alternatives are lower quotas, or planning in the background.

## Rules that must always hold
1. Every clip starts at a keyframe, and shows my whole moment with no hole in it.
2. If nobody filmed my moment I'm told that it's missing, and never given other footage. If it was filmed, I'm not told that.
3. My phone is asked only for footage that a marked moment needs.
4. My phone is never asked again for bytes that the server has accepted, however highlights overlap, and even after a restart.
5. A clip comes from one camera whenever one that can be reached has all of it.
6. A clip is delivered only when it's complete, and holds exactly the bytes that were filmed.
7. When a phone disappears, another that filmed the moment takes over, and clips that were ready stay ready.
8. If the phones that keep coming back and answering filmed all of my moment between them, I get my clip, even if they're never connected together.
9. My phone is never asked again for bytes that it reported lost, even after a restart, and they hold up no clip that doesn't need them.

## Other rules
- The cameras for all the one-camera clips are chosen together, to leave the fewest bytes to upload. Bytes that are held or on their way at the time count as free. For a moment by itself, a tie goes to the first camera by name. While a phone has lost a clip, the total may not be the least.
- A clip of several parts has as few as it can, and changes camera where that adds least to what the other clips need. Each part starts at its last keyframe before the part ahead of it ends, so two parts can overlap.
- A `waiting` moment is begun if the phones that filmed only part of it can show all of it between them, counting footage that the server holds. The connected phones are asked for all of it that they can show and the server can't, even if an absent phone would be cheaper. Where several have a stretch, they're chosen as for a clip in parts. Nothing is asked for if the moment can only be finished by an absent phone that filmed all of it.
- A moment that's `uploading` only from a phone that has lost it is begun in the same way, if a phone that filmed part of it is absent. A phone that has lost a moment is given only the stretches that the other connected phones lack.
- What was uploaded to begin a moment may go unused, as when a phone that filmed all of it connects.
- A clip that isn't ready is planned again when a phone comes or goes, and when footage or moments that overlap it change. It may also change camera so that other clips can share more. A phone that comes back can win its clip back, unless it has lost it.
- A phone loses the clips that it held up when it has left two requests in a row unanswered. It's then asked for one only if the others can't supply it, and such phones take turns. It's forgiven when it uploads a piece or reports one lost, or the server restarts.
- A moment that the server already has from one camera can still be `uploading`, if it was planned on bytes that another clip is waiting for. That costs no upload.
- What a phone uploaded before it went can still be used, as a whole clip or a part of one.
- `missing` isn't final: it changes if a phone later indexes that time.
- A byte that the server holds is never withdrawn. That includes a piece which a phone's old connection finishes sending after its new one has reported it lost.
- `LOST` on a connection that has been replaced gets `ERR replaced`, and withdraws nothing.
- `LOST` ends a run of damaged pieces, as a good piece does.
- A ready clip doesn't change while the server runs. After a restart it's still ready, but if the server has it complete from several cameras, it may come from another.
- Unmarking a moment keeps the footage that was uploaded for it. Only deleting the match frees that.
- A phone keeps its place among a match's 16 after it disconnects.
- If a clip can't be read partway through its delivery, the connection is reset.
