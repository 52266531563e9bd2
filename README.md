# Staging where signing stays visible

A library for a C++ rehearsal tool in a Deaf theater ensemble. You give it the director's sketch of a
scene, and a model of the stage that says who can see whose hands and face, and how long a walk takes.
It gives each actor a mark and a facing in each moment, close to the sketch, so that no signed line is
lost. If that can't be done, it says what's in the way:

    Moment 1: the back row can't see the hands of Ana (on C2), because of Ben (on C1).
    Moment 1: Ben is pinned to C1.
    Moment 1: Ana is pinned to C2.

## Build it, and run the demo
You need Stet, make and a C++20 compiler. It has been tried with GCC 12, on Linux.

    stet release staging.stet --lib c -o dist/c
    make
    dist/rehearse

The demo, cpp/rehearse.cpp, explains a flawed sketch and draws it beside its staging. Then it
calms a talk with a hold and a price.

## Call it
cpp/staging.hpp is the whole interface. Your tool implements the two methods of `staging::StageModel`.
This program borrows the sample model, cpp/theater.hpp.

```cpp
#include <iostream>

#include "theater.hpp"

int main() {
  using namespace staging;

  Theater theater;
  theater.seats = {{0, -5, 1.0}};
  theater.actors = {{1.65, 1.2}, {1.88, 1.2}};

  // Ana signs a cue for Ben from B2, where she's pinned. He's sketched on B1, in front of her.
  Role ana = {.sketch = {.actor = 0, .mark = 4}, .is_mark_pinned = true};
  Role ben = {.sketch = {.actor = 1, .mark = 1}};
  Scene scene = {.actors = {"Ana", "Ben"},
                 .marks = theater.tape_grid(3, 2, 1.2),
                 .seats = {"the front row"},
                 .moments = {{.cast = {ana, ben}, .lines = {{.signer = 0, .cued = {1}}}}}};

  Outcome outcome = stage(scene, theater, std::chrono::seconds(2));
  if (auto *staged = std::get_if<Staging>(&outcome)) {
    for (auto placed : staged->moments[0]) std::cout << scene.actors[placed.actor] << ": " << scene.marks[placed.mark] << "\n";
  } else if (auto *impossible = std::get_if<Impossible>(&outcome)) {
    for (auto &obstacle : impossible->obstacles) std::cout << obstacle.text << "\n";
  } else {
    std::cout << "The time ran out. There may still be a staging.\n";
  }
}
```

Save it as example.cpp. It prints `Ana: B2` and `Ben: A1`.

    c++ -std=c++20 -Icpp example.cpp dist/staging*.o dist/c/libstaging.a -pthread -o dist/example
    dist/example

| `stage` returns | It means |
|-|-|
| `Staging` | Every line is visible, pins and holds are kept, no mark is shared, and each walk fits its time. `is_closest` says whether the search finished, and so knows that no staging costs less. |
| `Impossible` | No staging exists. Its obstacles name demands that can't all be met, each with an arrangement that ran into it. |
| `OutOfTime` | Nothing was found in time, and a staging may still exist. Its obstacles are those of a recent dead end, if the search met any. |

`explain(scene, model)` lists all that's wrong with a sketch as it stands, without searching. A lost
line gets an obstacle for each actor or group that hides it, until it would be seen with all of them off
the stage.

**Your model has two duties.** During a call, the same question has to get the same answer. And adding
a bystander must never clear a view, since the search asks about stages that are partly filled. If a
model breaks the second, the call may throw, or `Impossible` and `is_closest` may be wrong. A staging
is still checked with everyone in place.

**Pin someone who can't move.** A mark may be used even if your model has no route to it from the sketched
one, since the actor could be there from the start. That adds 2^32 ms to the cost, and nothing else warns you.
So pin their mark, in each moment that they're in.

    scene.moments[0].cast[1].is_mark_pinned = true;

## Keep actors from shuffling
The nearest staging often has an actor step aside for one line, and straight back for the next. Each such
move is an *added cross*: they're sketched on one mark in two moments in a row, and staged on two. A turn
isn't one, nor is an entrance, nor any move where the sketch moves them too. A staging's `added_crosses`
lists them, each with a sentence for the prompt book:

    Moment 3: Ana crosses from B2 to B3.

**Give them a price.** A staging's `cost` is its distance from the sketch, plus `cross_cost_ms` for each
added cross. That's 0 unless you set it. **Start with 3,000,** which is three steps in the sample theater.
Raise it if the stage is still too busy, and lower it if actors stand too far from your sketch. No price
forbids a cross, so none makes a scene impossible.

    scene.cross_cost_ms = 3000;

**Hold an actor who mustn't move at all.** They're then on the same mark as in the moment before,
whichever that is, and may still turn. A pin anywhere in a run of holds fixes the whole run. A hold that
can't be kept is a `BrokenHold` obstacle, and holding someone who isn't in the moment before is refused.

    scene.moments[4].cast[0].is_held = true;

## Start from a staging that you have
`stage_from` takes a staging to start from, such as yesterday's answer or one from the prompt book, and
spends its time on bettering it. Here a second search carries on from a first:

```cpp
Staging first = std::get<Staging>(stage(scene, theater, std::chrono::seconds(1)));
Staging second = stage_from(scene, theater, std::chrono::seconds(1), first.moments);
if (second.moments == first.moments) std::cout << "There's nothing new to learn.\n";
```

A *start* has a placement for each actor in each moment, in the order of the cast. **Unless the search finds a
staging that costs less, you get yours back,** placement for placement, even on a tie or with no time at
all. So it always returns a `Staging`. The cost and the added crosses are worked out from the scene as it
is now, distance is still from the sketch, and `is_closest` means what it did. The one exception is a
sketch that works, which comes back if there's time, even if your start costs 0 too.

**A start that doesn't fit the scene is refused,** with `std::invalid_argument`. The message names the first
moment that's wrong, counting from 0, and the actor if there is one. A start has to have the scene's moments,
cast, marks and facings, and **has to keep every rule.** So after you add a pin or a line, or move the set,
yesterday's answer may be refused. Mend it, or call `stage`.

    moments[2]: actor 1 is left out of the start
    moments[5]: actor 0 signs a line that a seat or a cued actor can't see in the start

## How long it takes
**A sketch that works isn't searched from.** It comes back as it is, at a cost of 0 and known to be the closest,
in about twice the time that `explain` takes. With less time than it takes to check, you get `OutOfTime`.

These are careless random sketches, with the sample model, on one core.

| Scene | A first staging | Known to be the closest |
|-|-|-|
| 5 actors, 28 marks, 12 moments | under 0.1 s | usually under 1 s |
| 8 actors, 35 marks, 40 moments | under 0.3 s | seldom within 2 s |
| 12 actors, 60 marks, 100 moments | 0.2 s | not within 20 s |
| 20 actors, 112 marks, 300 moments | 2 s | not within 20 s |

A search that can't be sure of the closest staging uses all of its time to improve the one that it has.
Where walks are short, 30 s gave stagings up to about a tenth closer than 2 s did.

**Where an actor has no time for any walk,** the search chooses their mark once for the whole run of
moments, and their facing for each. That's usual with a `walk_ms` that's left out, which is 0. These
talks have 35 marks and 5 seats, and the actors sign one after another, each cueing the next.

| Talk | Known to be the closest |
|-|-|
| 4 actors, 40 moments | 0.03 s |
| 4 actors, 2,000 moments | under 2 s |
| 4 actors, 200 moments, in which one enters 40 times | 0.2 s |
| 7 actors, 42 moments | 0.5 s |

Your model says who has time, so once a scene proves hard it's asked about every pair of marks, for each
actor and moment, until a walk fits. With 400 marks, that adds about 0.4 s to a talk of 3 actors and 40
moments. A scene of many runs, with staggered entrances between them, is staged but may not be known to be the closest.

**Where only a short walk fits,** as between two places on a sofa, or there's time for a step now and then, the
scene is also staged as if nobody took those walks. So a little freedom seldom costs more than none. But such a
scene is often not known to be the closest, and then **uses all of the time that you give it.** The same goes for
a crowd, and for a line that cues many. These have 35 marks and 5 seats too.

| Scene | Its cost | Reached in |
|-|-|-|
| A talk of 4 in 40 moments, with a pin and one spare mark | 71,560, as without that mark | 0.3 s |
| A talk of 6 in 40 moments, with a step in every fifth | 140,490, or 151,810 with no steps | 1 s |
| One signer behind 27 others | 7,634, which is the closest | 0.1 s |
| One of 10 cues the other 9 | 14,654, where the closest is 14,342 | 1 s |
| A talk of those 10 in 20 moments, with one such line | 46,712 | 1 s |

**A run of holds takes as long as one with no time to walk.** The talk of 4 actors and 2,000 moments takes
under 2 s with everyone held. With one of 5 actors held for 300 moments, and the rest free, it takes 0.2 s.

**With a price,** a first staging takes the same steps as without one. If the nearest staging adds no cross,
it's still known to be the closest. Otherwise that's only known for a small scene, and **a larger one
uses all of the time that you give it,** and up to about 200 MB. With no time limit, it may never return.
These talks have 35 marks, 5 seats and 2.5 s for each walk.

| Talk | Price | Added crosses, without it and with it | Least cost reached | Known to be the closest |
|-|-|-|-|-|
| 3 actors, 6 moments | 5,000 | 3, then 0 | under 0.1 s | 0.3 s |
| 3 actors, 12 moments | 5,000 | 7, then 0 | under 0.1 s | 2 s |
| 5 actors, 30 moments | 3,000 | 18, then 5 | under 0.1 s | not within 5 s |
| 8 actors, 40 moments | 3,000 | 66, then 36 after 2 s | not known | not within 10 s |

Harder talks were tried too: 72 with 5 actors and 24 to 48 moments, sketched in each other's way, at prices
from 500 to the highest. Each was compared with the least cost on the three rows that its sketch uses. After
5 s, 65 cost no more than that, and four more were within 4%. The other three were 10%, 11% and 59% over,
the last two at the highest price, and had come down to it by 12 s. `slow/near.sh` makes that comparison.
A larger cast takes longer: 12 actors in 100 moments went from 196 added crosses to 128 in 10 s, and were
still improving.

**With a start and a price,** the search tries other changes than the one before it did. A talk of 8 actors
and 64 moments, at a price of 3,000, cost 322,476 after 1 s, and then 311,152 after another
search of 1 s. Over 16 talks, five such searches gained about as much as one of 5 s, though some talks did
better one way and some the other. Only the staging is carried over. So **if a search gives your start back,
give the next one longer,** since it would take the same steps, and short searches don't add up to knowing
that a staging is the closest.

**A start that's far from the sketch can be worse than none** in a large scene. With 20 actors in 300 moments,
one was still at five times the cost that `stage` reached in as many steps.

### What may still run out of time, or end far from the sketch
`OutOfTime` never means that a scene can't be played. These kinds may get it, whether they have a staging or not:
- **A crowd with too few good marks.** 10 signers with 9 visible marks were undecided after 5 s.
- **Eight or more signers who can't leave their marks, or who all sign at once.** A talk of 8 with no time to
  walk was undecided after 20 s, and so were four pairs who each signed for the other.
- **A line to a very large company.** On 35 marks, one that cued 13 was staged within 5 s, and one that cued 15 wasn't.
- **A long scene with a hard moment,** since the time that it needs grows with its length. A talk of 10 needed 2 s
  with five lines to everyone in 200 moments, and wasn't staged in 45 s with one in 3,000.

These are staged, but may end well above the least cost, with `is_closest` false:
- **A line to the whole company,** which can be a quarter over after 5 s. It may be further where there are many
  such lines, or little time to walk before and after one, and most of all with a price too.
- **A talk with short walks that would be worth taking.** It comes down to about the cost of standing still, and
  may stop there.
- **Standing still that's brief, or that only some of the cast have to do.** Short walks are only set aside where
  at least half of the moves, over some ten moments, can reach two marks at most.
- **A large scene with a price, or from a start that's far from the sketch,** as above.

## What's proved, and what's tested
The proofs trust your model's answers, and suppose that the same question gets the same answer. **They
say that an answer is right, and not that you'll get a staging,** or how soon. The C++ layer that carries
your scene in and the answer out is only tested.

**Checked on every call.** Before a staging is returned, the model is asked again with everyone in
place. It's proved that no staging comes back unchecked, and that the check passes just if:
- each signer is visible from every chosen seat, and to every actor who awaits that cue, with everyone
  standing on their marks. Nothing is checked during a walk.
- each moment has its whole cast, and every pinned mark and facing is as it was sketched
- each actor who's held is on the mark that they had in the moment before
- no two actors share a mark
- each walk between two moments in a row fits its time. Someone who has been off stage may come back
  on any mark.

A sketch that works is checked as `explain` would check it, which is proved to pass in just the same cases.
If a check failed, the call would throw. The search also checks its own reasoning as it goes, and throws if it
finds a contradiction.

**Proved.**
- A scene is refused just if it has one of these mistakes, and the one that's reported is real: an actor
  or mark that it doesn't list, an actor cast twice in a moment, a signer or cued actor who's off stage,
  an actor who cues themselves, or a hold on someone who isn't in the moment before.
- A start is refused just if it doesn't have the scene's moments, cast and marks, or breaks one of the
  rules above. The moment that's named is the first that doesn't fit.
- The answer of `stage_from` never costs more than the start. If it doesn't cost less, it's the start,
  placement for placement, or else the sketch.
- A sketch that works is never searched from. Unless the time runs out while it's checked, it comes back as
  it is, and is called the closest.
- Once a search has seen that its time is up, it never returns `Impossible`, and never says that a
  staging is the closest. `OutOfTime` is only returned if the time was up.
- A staging lists just its added crosses, in order of moment and then of cast. Its `cost` is its distance
  from the sketch, plus the price of each of those, once. NOTES.md says how distance is measured.
- Each obstacle is real: the scene has the line, pin, hold or other demand that it names, and the model
  gives the answer that it reports. In `Impossible` and `OutOfTime`, its marks are just an example, and
  may not be the ones that you sketched.
- `explain` names every shared mark, lost line, broken hold and long walk in the sketch, and nothing else.
  It's empty just if the sketch keeps every rule.

**Proved, if your model never clears a view when a bystander is added** or when they're listed in
another order. The library doesn't check that.
- `Impossible` is only returned if no staging exists, whatever the price. The demands that its obstacles
  name are enough by themselves to rule the scene out.
- If `is_closest` is true, no staging that keeps the rules costs less.
- If everyone whom `explain` names for a lost line left the stage, that viewer would see it. The
  exception is a line that's lost even on an empty stage, for which nobody is named.

**Only tested.**
- That the search ends, and doesn't throw. So it isn't proved to find a staging whenever there is one.
  Its verdict and cost are compared with a solver that tries everything, on over 20,000 small scenes, and
  5,000 in which most actors have no time to walk, 3,000 with holds, and 3,000 with a price too.
  A larger scene may run out of time though it has a staging.
- That a spare mark or an occasional step doesn't raise a talk's cost, on some 30 talks. That a signer behind a
  crowd costs no more than trading places, and a line to the whole company no more than a formation that's known
  to work, on 20 scenes.
- That giving back a sketch which works asks about at most three times the views that `explain` does.
- That a start comes back with no time at all, and that a search from one reaches the least cost on small
  scenes, and betters the answer of the search before it on a large one.
- Which actor and which mistake a start's refusal names.
- That a price doesn't delay a first staging, and that a search which is cut short comes near the least cost.
- That a held actor's move is named as a hold and not as a walk, when a scene is impossible. And that a run
  of holds takes at most twice the steps of one with no time to walk.
- That the steps which a talk takes are in proportion to its length, also where its lines, pins, sketch
  or cast change.
- That a search which is cut short improves its staging.
- That `OutOfTime` has obstacles once the search has met a dead end.
- That the model is only asked about the scene's seats and marks, and about actors who are on stage.
  And that an obstacle's example uses marks that exist, and that the pins allow.
- That it takes all of an obstacle's blockers to lose its line, and that `explain` lists each obstacle
  once, moment by moment. A line's obstacles come one after another, and share no blocker.
- The wording of obstacles, crosses and mistakes.
- That a facing which isn't one of the eight, or an actor or mark that's negative or above 2^56, is
  refused. The C++ layer does that, before the proved check of the scene. In a start, it's only named if no
  earlier moment is wrong.
- The rest of the C++ layer: the values that cross it, and its clock. Long scenes are timed by steps of
  the search and not by the clock, so no test holds the library to the times above. One does check that
  an easy scene takes time in proportion to its moments, seats and marks.
- The sample model's walking times. Its sightlines are a rough guide, and aren't tested by themselves.

## Where things are
| File | What it has |
|-|-|
| staging.stet | `stage`, `stage_from` and `explain`, with their claims |
| scene.stet, model.stet, obstacle.stet | What goes in, what the model is asked, and what goes wrong |
| rules.stet | The rules, and the proved check |
| start.stet, sketch.stet | The checks that a start fits its scene, and that a sketch works as it is |
| crosses.stet | What an added cross is, and what a staging costs with them |
| distance.stet, demands.stet | What the claims mean by distance from the sketch, and by a real obstacle |
| plot.stet, layout.stet, choices.stet, reason.stet, search.stet | The search, which prunes choices and backs up to the cause of a clash |
| holds.stet, stands.stet, facings.stet, zones.stet, search_stands.stet | Its way with actors who are held or have no time to walk: finding them, and choosing their marks and facings |
| schedule.stet, passages.stet, draft.stet, nearest.stet | Its three uses: to find a staging, to polish it, and to find the nearest to the sketch |
| cramped.stet | The same search with more holds, for actors who can hardly move |
| jostle.stet, pose.stet | A search by random moves, for crowds and for lines that cue many |
| calm.stet, sweep.stet, turning_cache.stet, hold_trial.stet | The search for the least cost when added crosses have a price |
| proofs/ | The lemmas behind each module's claims |
| cpp/ | The C++ interface, the sample model, the demo and their tests |
| slow/ | A check that takes too long to run with the tests |
| NOTES.md | The rules that must hold, and smaller ones |
