# Notes

## Open questions
SPEC.md is a brief, so these were decided without the owner.
- **What does "close to the sketch" mean?** Here it's the time that each actor would need to walk
  from the sketched mark to the staged one, plus a price for each eighth of a turn, added up over
  the scene. Every actor and moment weighs the same.
- **Does a bystander's facing change what they hide?** Here it doesn't: the model is told only their
  mark, and should answer for their widest outline. That spares the search eight tries at each mark,
  but it won't find a staging that works only because someone stands sideways.
- **Must a line stay visible while people walk?** Here lines are signed standing on marks. Nothing
  checks sightlines, or paths that cross, between two moments.
- **Does a pin hold the facing too?** Here the mark and the facing are pinned separately.

## Rules that must always hold
1. No line is lost. In a staging that I'm given, each signer's hands and face can be seen from every
   chosen seat, and by every actor who awaits that cue.
2. What I pinned never changes, and everyone whom I put in a moment is in it.
3. No two actors share a mark.
4. Nobody has to walk further than the time between two moments allows.
5. Running out of search time is never reported as impossibility.
6. I'm only told that a scene is impossible if no staging exists, and the obstacles that I'm shown
   are real, and enough to rule it out.
7. If I'm told that a staging is the closest to my sketch, none is closer. A sketch that works comes
   back as it is.
