# Notes

## Open questions
- **Does a piece count if it arrives after it was reported lost?** A phone's old connection can finish sending a piece after its new one has answered `LOST` for it. For now it counts, since bytes that the server holds aren't withdrawn, and the scorer gets the clip. The alternative is to ignore it, since `LOST` is final.

## Rules that must always hold
1. Every clip starts at a keyframe, and shows my whole moment with no hole in it.
2. If nobody filmed my moment I'm told that it's missing, and never given other footage. If it was filmed, I'm not told that, unless the footage was reported lost.
3. My phone is asked only for footage that a marked moment needs.
4. My phone is never asked again for bytes that the server has accepted, however highlights overlap, and even after a restart.
5. A clip comes from one camera whenever one that can be reached has all of it.
6. A clip is delivered only when it's complete, and holds exactly the bytes that were filmed.
7. When a phone disappears, another that filmed the moment takes over, and clips that were ready stay ready.
8. If the phones that keep coming back and answering filmed all of my moment between them, I get my clip, even if they're never connected together.
9. My phone is never asked again for bytes that it reported lost, even after a restart, and they hold up no clip that doesn't need them.

## Other rules
- A clip may come in parts, each from its own keyframe, if no one camera within reach has the whole moment but several have all of it between them. A moment is missing only if some instant of it can't be played from any camera.
- Overlapping highlights may come from different cameras when that's less to upload, so the same seconds can be uploaded from two angles.
- The cameras for all the one-camera clips are chosen together, to leave the fewest bytes to upload. Bytes that are held or on their way at the time count as free. For a moment by itself, a tie goes to the first camera by name. While a phone has lost a clip, the total may not be the least.
- A clip of several parts has as few as it can, and changes camera where that adds least to what the other clips need. Each part starts at its last keyframe before the part ahead of it ends, so two parts can overlap.
- A `waiting` moment is begun if the phones that filmed only part of it can show all of it between them, counting footage that the server holds. The connected phones are asked for all of it that they can show and the server can't, even if an absent phone would be cheaper. Where several have a stretch, they're chosen as for a clip in parts. Nothing is asked for if the moment can only be finished by an absent phone that filmed all of it.
- What was uploaded to begin a moment may go unused, as when a phone that filmed all of it connects.
- A clip that isn't ready is planned again when a phone comes or goes, and when footage or moments that overlap it change. It may also change camera so that other clips can share more. A phone that comes back can win its clip back, unless it has lost it.
- A phone has disappeared once it has left two requests in a row unanswered, by hanging up, timing out or signing in again. It loses the clips that it held up, so those may come from a costlier camera, or in parts. It's then asked for one only if the others can't supply it, and such phones take turns. It's forgiven when it uploads a piece or reports one lost, or the server restarts.
- A moment that depends on a phone which has lost it is still `uploading` while that phone is connected. But if a phone that filmed part of it is absent, it's also begun as a `waiting` one is, and the phone that lost it gets only the stretches that the other connected phones lack.
- A moment that the server already has from one camera can still be `uploading`, if it was planned on bytes that another clip is waiting for. That costs no upload.
- What a phone uploaded before it went can still be used, as a whole clip or a part of one.
- `missing` isn't final: it changes if a phone later indexes that time.
- `LOST` on a connection that has been replaced gets `ERR replaced`, and withdraws nothing.
- `LOST` ends a run of damaged pieces, as a good piece does.
- A ready clip doesn't change while the server runs. After a restart it's still ready, but if the server has it complete from several cameras, it may come from another.
- Unmarking a moment keeps the footage that was uploaded for it. Only deleting the match frees that.
- A phone's clock offset is fixed once it has sent some index. To correct it, the scorer has to delete the match and mark it again.
- The operator hands out tokens. A match belongs to the scorer who opened it, and any phone with a token may film any match.
- Token holders are trusted not to slow the server. Every match waits while one is planned, as when a phone comes or goes, and a match that's built to be slow can take seconds each time.
- A phone keeps its place among a match's 16 after it disconnects.
- If a clip can't be read partway through its delivery, the connection is reset.
