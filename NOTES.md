# Notes

## Open questions
There are none.

## Rules that must always hold
1. No line is lost. In a staging that I'm given, each signer's hands and face can be seen from every
   chosen seat, and by every actor who awaits that cue.
2. What I pinned never changes, and everyone whom I put in a moment is in it.
3. No two actors share a mark.
4. Nobody has to walk further than the time between two moments allows.
5. Running out of search time is never reported as impossibility.
6. I'm only told that a scene is impossible if no staging exists, and the obstacles that I'm shown
   are real, and enough to rule it out. A price never makes a scene impossible.
7. A staging lists just its added crosses, and its cost counts each once. If I'm told that it's the
   closest, no staging costs less. A sketch that works comes back as it is, if I allow time to check it.
8. If everyone whom `explain` names for a lost line left the stage, that viewer would see it, unless
   it's lost on an empty stage.
9. A scene or a start with a number that means nothing is refused, and never staged.
10. An actor whom I hold never leaves their mark.
11. If I hand back what a search of the same scene gave me, the answer never costs more.
12. A scene that's staged well stays as close, and about as quick, when the search changes. Which of two
    tied stagings I get may change.

## Other rules
- Distance from the sketch is the time that each actor would need to walk from the sketched mark to
  the staged one, plus a price for each eighth of a turn, added up over the scene. Every actor and
  moment weighs the same. A staging's cost is that distance, plus the scene's price for each added cross.
- An added cross has one price, however long its walk is, and even if that takes no time.
- Where a held actor changes marks, `explain` names the hold first, and then the walk if that's too
  long. `stage` names only the hold, even if there's no time to walk either.
- Holding an actor who isn't in the moment before is a mistake in the scene. It's reported after any
  other mistake in that moment.
- The model isn't told a bystander's facing, and should answer for their widest outline. So no
  staging is found that works only because someone stands sideways.
- Lines are signed standing on marks. Nothing checks sightlines, or paths that cross, during walks.
- A mark and a facing are pinned separately.
- The model's duties aren't checked.
- Walks are only timed between two moments in a row that both have the actor. Someone who has been
  off stage may come back on any mark, so pin them to make an entrance.
- Staying on a mark takes no time, and nor does turning. A walk may take all of its `walk_ms`.
- A signer and those who await the cue have to be in the moment's cast. For a cue that's taken in the
  wings, give the wings a mark and pin the actor there.
- An actor who neither signs nor awaits a cue keeps the sketched facing. A start may turn them, but
  that only lasts if the start comes back whole.
- A mark with no route from the sketched one may still be used. It adds 2^32 ms to the cost, which is
  more than any walk. To keep someone who can't move on their mark, I pin them.
- `Impossible` gives one reason. Mending it may uncover another, and its obstacles aren't always the
  fewest that would do. If it rests on an actor standing still, it names each hold, and each walk that
  they have no time for, between the moments that matter. Two pins on one mark may stand in for either.
- `OutOfTime` has the latest dead end of the search of the whole scene. Until that meets one, it has
  the latest from the short passages that are tried alongside. The search may have got past it since.
- A bad scene's message names the moment and the actor. It also gives a bad facing, or a mark that's
  negative or above 2^56. Any other mark past the end of the list is refused without its number.
- A mistake in the scene is reported before one in the start. A start's message names one thing, in the
  first moment that doesn't fit. For a lost line it names the signer, and for a shared mark whoever is
  later in the cast. A start with no moments isn't the same as no start.
- A start that breaks a rule is refused, and isn't set aside for a fresh search. A sketch that works
  outranks another start that costs 0.
- A model's answer that isn't one of the six sights stops the call with `std::runtime_error`.
- Sentences count moments from 1. Every number in the data, and in the message for a bad scene,
  counts from 0.
- Where two stagings cost the same, the one with fewer added crosses isn't preferred.
- A search that finishes always gives the same answer, from the same start or none. One that's cut short
  depends on how far it got.
- The time limit is looked at between steps of the search. Reading the scene, checking a start, and
  measuring and checking a staging at the end, may come on top of it. With too little time to check it,
  even a sketch that works gets `OutOfTime`, or the start if there is one.
