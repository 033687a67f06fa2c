# Notes

## Open questions
- **May a clip use more than one camera?** SPEC.md "prefers a single camera", and calls a moment missing if "no camera covers" it. For now, if no one camera has the whole moment but several have all of it between them, the clip is delivered in parts, each from its own keyframe. The moment is missing only if some instant of it can't be played from any camera.
- **Can a phone correct its clock offset?** For now it can't once it has sent some index, since clips that are already cut would then show the wrong play. The scorer has to delete the match and mark it again.
- **Who may do what?** SPEC.md doesn't say. For now the operator hands out tokens. A match belongs to the scorer who opened it, and any phone with a token may film any match.

## Rules that must always hold
1. Every clip starts at a keyframe, and shows my whole moment with no hole in it.
2. If nobody filmed my moment I'm told that it's missing, and never given other footage. If it was filmed, I'm not told that.
3. My phone is asked only for footage that a marked moment needs.
4. My phone is never asked again for bytes that the server has accepted, however highlights overlap, and even after a restart.
5. A clip comes from one camera whenever one that can be reached has all of it.
6. A clip is delivered only when it's complete, and holds exactly the bytes that were filmed.
7. When a phone disappears, another that filmed the moment takes over, and clips that were ready stay ready.
