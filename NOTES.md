# Notes

## Rules that must always hold
1. No line is lost. In a staging that I'm given, each signer's hands and face can be seen from every
   chosen seat, and by every actor who awaits that cue.
2. What I pinned never changes, an actor whom I hold never leaves their mark, and everyone whom I put in
   a moment is in it.
3. No two actors share a mark.
4. Nobody has to walk further than the time between two moments allows.
5. I'm only told that a scene is impossible if no staging exists, and never because the search ran out of
   time or because of a price. The obstacles that I'm shown are real, and enough to rule it out.
6. A staging lists just its added crosses, and its cost counts each once. If I'm told that it's the
   closest, no staging costs less.
7. What works is never made worse. A sketch that works comes back as it is, if I allow time to check it.
   If I hand back what a search of the same scene gave me, the answer never costs more.
8. If everyone whom `explain` names for a lost line left the stage, that viewer would see it, unless
   it's lost on an empty stage.
9. A scene or a start with a number that means nothing is refused, and never staged.

## Other rules
- An added cross has one price, however long its walk is, and even if that takes no time.
- Where two stagings cost the same, the one with fewer added crosses isn't preferred.
- The model isn't told a bystander's facing, and should answer for their widest outline. So no
  staging is found that works only because someone stands sideways.
- A mark and a facing are pinned separately.
- Nothing checks whether two actors' paths cross during a walk.
- Staying on a mark takes no time, and nor does turning. A walk may take all of its `walk_ms`.
- To make an entrance, pin the actor where they come on.
- For a cue that's taken in the wings, give the wings a mark and pin the actor there.
- An actor who neither signs nor awaits a cue keeps the sketched facing. A start may turn them, but
  that only lasts if the start comes back whole.
- Where a held actor changes marks, `explain` names the hold first, and then the walk if that's too
  long. `stage` names only the hold, even if there's no time to walk either.
- `Impossible` gives one reason. Mending it may uncover another, and its obstacles aren't always the
  fewest that would do. If it rests on an actor standing still, it names each hold, and each walk that
  they have no time for, between the moments that matter. Two pins on one mark may stand in for either.
- A moment with more actors than the scene has marks gets `Impossible`, even with no time at all.
- `OutOfTime` has the latest dead end of the search of the whole scene. Until that meets one, it has
  the latest from the short passages that are tried alongside. The search may have got past it since.
- A bad scene's message names the moment and the actor. It also gives a bad facing, or a mark that's
  negative or above 2^56. Any other mark past the end of the list is refused without its number.
- A hold on an actor who isn't in the moment before is reported after any other mistake in that moment.
- A mistake in the scene is reported before one in the start. A start's message names one thing. For a
  lost line it names the signer, and for a shared mark whoever is later in the cast. A start with no
  moments isn't the same as no start.
- A model's answer that isn't one of the six sights stops the call with `std::runtime_error`, and so does
  a name that isn't UTF-8. The next call isn't affected.
- Sentences count moments from 1. Every number in the data, and in the message for a bad scene,
  counts from 0.
- A search that finishes always gives the same answer, from the same start or none. One that's cut short
  depends on how far it got.
- The time limit is looked at between steps of the search. Reading the scene, checking a start, and
  measuring and checking a staging at the end, may come on top of it. A limit below 0 is the same as 0.
