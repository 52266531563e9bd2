# Staging where signing stays visible

In a Deaf theater ensemble, a signed line is lost if someone blocks the signer, and actors have to see
their cues. This library helps a C++ rehearsal tool to place the actors so that no line is lost.

You give it the director's sketch of a scene, and a model of the stage that says who can see whose hands
and face, and how long a walk takes. It returns a *staging*, which gives each actor a mark and a facing in
each moment, close to the sketch. If that can't be done, it says what's in the way:

    Moment 1: the back row can't see the hands of Ana (on C2), because of Ben (on C1).
    Moment 1: Ben is pinned to C1.
    Moment 1: Ana is pinned to C2.

## Build it, and run the demo
You need Stet, make and a C++20 compiler. It has been tried with GCC 12, on Linux.

    stet release staging.stet --lib c -o dist/c
    make
    dist/rehearse

The demo, cpp/rehearse.cpp, explains a flawed sketch and draws it beside its staging. Then it
calms a talk with a hold and a price.

## Stage a scene
cpp/staging.hpp is the whole interface. A `Scene` names its actors, the *marks* that they can stand on, and
the seats that have to see every line. It's played as a list of *moments*. Each moment says who is on stage
and where they're sketched, who signs and who awaits that cue, and how long there is to walk there. That
time is `walk_ms`, and it's 0 unless you set it. You can *pin* a mark or a facing that mustn't change.

Your tool implements the two methods of `staging::StageModel`, and calls `stage` with a time limit. This
program borrows the sample model, cpp/theater.hpp.

```cpp
#include <iostream>

#include "theater.hpp"

int main() {
  using namespace staging;

  Theater theater;
  theater.seats = {{0, -5, 1.0}};
  theater.actors = {{1.65, 1.2}, {1.88, 1.2}};

  // Ana signs a cue for Ben from B2, where she's pinned. He's sketched on B1, in front of her.
  Role ana = {.sketch = {.actor = 0, .mark = 4}, .is_mark_pinned = true};
  Role ben = {.sketch = {.actor = 1, .mark = 1}};
  Scene scene = {.actors = {"Ana", "Ben"},
                 .marks = theater.tape_grid(3, 2, 1.2),
                 .seats = {"the front row"},
                 .moments = {{.cast = {ana, ben}, .lines = {{.signer = 0, .cued = {1}}}}}};

  Outcome outcome = stage(scene, theater, std::chrono::seconds(2));
  if (auto *staged = std::get_if<Staging>(&outcome)) {
    for (auto placed : staged->moments[0]) std::cout << scene.actors[placed.actor] << ": " << scene.marks[placed.mark] << "\n";
  } else if (auto *impossible = std::get_if<Impossible>(&outcome)) {
    for (auto &obstacle : impossible->obstacles) std::cout << obstacle.text << "\n";
  } else {
    std::cout << "The time ran out. There may still be a staging.\n";
  }
}
```

Build the library as above, save this beside the Makefile as example.cpp, and run these commands. It prints
`Ana: B2` and `Ben: A1`.

    c++ -std=c++20 -Icpp example.cpp dist/staging*.o dist/c/libstaging.a -pthread -o dist/example
    dist/example

| `stage` returns | It means |
|-|-|
| `Staging` | Every line is visible, pins and holds are kept, no mark is shared, and each walk fits its time. `is_closest` says whether the search finished, and so knows that no staging costs less. |
| `Impossible` | No staging exists. Its obstacles name demands that can't all be met, each with an arrangement that ran into it. **There can be dozens of them, or hundreds,** so be ready to show a long list. |
| `OutOfTime` | Nothing was found in time, and a staging may still exist. Its obstacles are those of a recent dead end, if the search met any. |

A staging's `cost` says how far it is from the sketch. That distance is the time in milliseconds that each
actor would need to walk from the sketched mark to the staged one, plus `turn_cost_ms` for each eighth of a
turn, added up over the scene. Every actor and moment weighs the same.

`explain(scene, model)` lists all that's wrong with a sketch as it stands, without searching. A lost
line gets an obstacle for each actor or group that hides it, until it would be seen with all of them off
the stage.

**Your model has two duties.** During a call, the same question has to get the same answer. And adding
a bystander must never clear a view, since the search asks about stages that are partly filled. The library
doesn't check either duty. If a model breaks one, the call may throw, or `Impossible` and `is_closest` may be
wrong. A staging is still checked with everyone in place.

**Pin someone who can't move.** A mark may be used even if your model has no route to it from the sketched
one, since the actor could be there from the start. That adds 2^32 ms to the cost, and nothing else warns you.
So pin their mark, in each moment that they're in.

    scene.moments[0].cast[1].is_mark_pinned = true;

## Keep actors from shuffling
The nearest staging often has an actor step aside for one line, and straight back for the next. Each such
move is an *added cross*: they're sketched on one mark in two moments in a row, and staged on two. A turn
isn't one, nor is an entrance, nor any move where the sketch moves them too. A staging's `added_crosses`
lists them, each with a sentence for the prompt book:

    Moment 3: Ana crosses from B2 to B3.

**Give them a price.** A staging's `cost` is then its distance from the sketch, plus `cross_cost_ms` for each
added cross. That's 0 unless you set it. **Start with 3,000,** which is three steps in the sample theater.
Raise it if the stage is still too busy, and lower it if actors stand too far from your sketch. No price
forbids a cross, so none makes a scene impossible.

    scene.cross_cost_ms = 3000;

**Hold an actor who mustn't move at all.** They're then on the same mark as in the moment before,
whichever that is, and may still turn. A pin anywhere in a run of holds fixes the whole run. A hold that
can't be kept is a `BrokenHold` obstacle, and holding someone who isn't in the moment before is refused.

    scene.moments[4].cast[0].is_held = true;

## Start from a staging that you have
`stage_from` takes a staging to start from, such as yesterday's answer or one from the prompt book, and
spends its time on bettering it. Here a second search carries on from a first:

```cpp
Staging first = std::get<Staging>(stage(scene, theater, std::chrono::seconds(1)));
Staging second = stage_from(scene, theater, std::chrono::seconds(1), first.moments);
if (second.moments == first.moments) std::cout << "There's nothing new to learn.\n";
```

A *start* has a placement for each actor in each moment, in the order of the cast. **Unless the search finds a
staging that costs less, you get yours back,** placement for placement, even on a tie or with no time at
all. So it always returns a `Staging`. The cost and the added crosses are worked out from the scene as it
is now, distance is still from the sketch, and `is_closest` means what it did. The one exception is a
sketch that works, which comes back if there's time, even if your start costs 0 too.

**A start that doesn't fit the scene is refused,** with `std::invalid_argument`. The message names the first
moment that's wrong, counting from 0, and the actor if there is one. A start has to have the scene's moments,
cast, marks and facings, and **has to keep every rule.** So after you add a pin or a line, or move the set,
yesterday's answer may be refused. Mend it, or call `stage`.

    moments[2]: actor 1 is left out of the start
    moments[5]: actor 0 signs a line that a seat or a cued actor can't see in the start

## What's proved, and what's tested
The proofs trust your model's answers, and suppose that the same question gets the same answer. **They
say that an answer is right, and not that you'll get a staging,** or how soon. The C++ layer that carries
your scene in and the answer out is only tested.

### Checked on every call
Before a staging is returned, the model is asked again with everyone in
place. It's proved that no staging comes back unchecked, and that the check passes just if:
- each signer is visible from every chosen seat, and to every actor who awaits that cue, with everyone
  standing on their marks. Nothing is checked during a walk.
- each moment has its whole cast, and every pinned mark and facing is as it was sketched
- each actor who's held is on the mark that they had in the moment before
- no two actors share a mark
- each walk between two moments in a row fits its time. Someone who has been off stage may come back
  on any mark.

A sketch that works is checked as `explain` would check it, which is proved to pass in just the same cases.
If a check failed, the call would throw. The search also checks its own reasoning as it goes, and throws if it
finds a contradiction.

### Proved
- A scene is refused just if it has one of these mistakes, and the one that's reported is real: an actor
  or mark that it doesn't list, an actor cast twice in a moment, a signer or cued actor who's off stage,
  an actor who cues themselves, or a hold on someone who isn't in the moment before.
- A start is refused just if it doesn't have the scene's moments, cast and marks, or breaks one of the
  rules above. The moment that's named is the first that doesn't fit.
- The answer of `stage_from` never costs more than the start. If it doesn't cost less, it's the start,
  placement for placement, or else the sketch.
- A sketch that works is never searched from. Unless the time runs out while it's checked, it comes back as
  it is, and is called the closest.
- Once a search has seen that its time is up, it never returns `Impossible`, and never says that a
  staging is the closest. `OutOfTime` is only returned if the time was up.
- A staging lists just its added crosses, in order of moment and then of cast. Its `cost` is its distance
  from the sketch, plus the price of each of those, once.
- Each obstacle is real: the scene has the line, pin, hold or other demand that it names, and the model
  gives the answer that it reports. In `Impossible` and `OutOfTime`, its marks are just an example, and
  may not be the ones that you sketched.
- `explain` names every shared mark, lost line, broken hold and long walk in the sketch, and nothing else.
  It's empty just if the sketch keeps every rule.

### Proved, if your model does its duty
These hold if your model never clears a view when a bystander is added, or when they're listed in another order.
- `Impossible` is only returned if no staging exists, whatever the price. The demands that its obstacles
  name are enough by themselves to rule the scene out.
- If `is_closest` is true, no staging that keeps the rules costs less.
- If everyone whom `explain` names for a lost line left the stage, that viewer would see it. The
  exception is a line that's lost even on an empty stage, for which nobody is named.

### Only tested
**It isn't proved that the search ends, that it doesn't throw, or that it finds a staging whenever there is one.**
The tests compare its verdict and cost with those of a solver that tries everything. They do that on over 20,000
small scenes, on 5,000 in which most actors have no time to walk, on 3,000 with holds, and on 3,000 with a price
too. A larger scene may run out of time though it has a staging.

The tests check how good a staging is:
- A search that's cut short has still improved its staging, and with a price it comes near the least cost.
- A spare mark or an occasional step doesn't raise the cost, in some 30 talks.
- A signer behind a crowd costs no more than trading places would, and a line to the whole company costs no more
  than a formation that's known to work, in 20 scenes.
- A start comes back when there's no time at all. A search from one reaches the least cost in small scenes, and
  betters the answer of the search before it in a large one.

They check how much work a call does. Most of them count steps of the search, so no test holds the library to
the times in the next section.
- A sketch that works comes back after at most three times the views that `explain` asks about.
- A price doesn't delay a first staging.
- A run of holds takes at most twice the steps of a run with no time to walk.
- A talk takes steps in proportion to its length, even where its lines, pins, sketch or cast change.
- An easy scene takes processor time in proportion to its moments, seats and marks.

They check the details of what's reported:
- `OutOfTime` has obstacles once the search has met a dead end.
- When a scene is impossible, a held actor's move is named as a hold and not as a walk.
- An obstacle's example uses marks that exist and that the pins allow, and it takes all of its blockers to lose
  its line.
- `explain` lists each obstacle once, moment by moment. A line's obstacles come one after another, and share no
  blocker.
- A start's refusal names the right actor and the right mistake.
- Obstacles, crosses and mistakes are worded correctly.

And they check where the library meets your program:
- The model is only asked about the scene's seats and marks, and about actors who are on stage.
- The C++ layer refuses a facing that isn't one of the eight, and an actor or mark that's negative or above 2^56.
  It does that before the proved check of the scene. In a start, such a number is only named if no earlier moment
  is wrong.
- The C++ layer carries each kind of value in and out, and its clock ends a search.
- The sample model gives the right walking times. Its sightlines are a rough guide, and only a few are tested.
- The example program above prints what it's said to.

## Choose a time limit
**Start with 2 to 5 seconds.** A first staging usually comes in under a second, and the rest of the time goes on
improving it. A search returns early only if it knows that its staging is the closest, or that there's none.
Otherwise it **uses all of the time that you give it, and with no limit it may never return.** Expect that of a
large scene, a crowd, a line that cues many, a scene in which only short walks fit, and all but the smallest scenes
that have added crosses to pay for. A scene with many staggered entrances may do it too.

These times are for the sample model, on one core. In a *talk*, the actors sign one after another, and each cues
the next. The talks have 35 marks and 5 seats.

| Scene | What to expect |
|-|-|
| A sketch that already works | It comes back in about twice the time that `explain` takes. With less time than it takes to check, you get `OutOfTime`, or your start. |
| A careless sketch of 5 actors in 12 moments | The closest staging is usually known within 1 s. |
| One of 12 actors in 100 moments | It's staged in 0.2 s, but the closest isn't known after 20 s. |
| One of 20 actors in 300 moments | It's staged in 2 s, but the closest isn't known after 20 s. |
| A talk of 4 who are held, or have no time to walk | The closest is known in 0.03 s for 40 moments, and within 2 s for 2,000. |
| A talk of 6 in 40 moments, with a step in every fifth | It has a good staging in 1 s. |
| One of 10 actors cues the other 9 | It's within 3% of the least cost in 1 s. |
| A priced talk of 3 in 12 moments | It reaches the least cost within 0.1 s, and knows that in 2 s. |
| A priced talk of 12 in 100 moments | It's still improving after 10 s. |

More time helps where walks are short. There, 30 s gave stagings up to about a tenth closer than 2 s did. It helps
with a price too. Of 72 hard talks of 5 actors, 69 came within 4% of the least cost on their sketch's rows in 5 s.
The other three were 10%, 11% and 59% over, and needed up to 12 s. `slow/near.sh` makes that comparison.

**If a search gives your start back, give the next one longer,** since it would take the same steps. Only the
staging is carried over. Five searches of 1 s gain about as much as one of 5 s, but short searches don't add up to
knowing that a staging is the closest.

**Many marks take longer.** Once a scene proves hard, your model is asked about every pair of marks, for each actor
and moment, until a walk fits. With 400 marks and no time to walk, that adds about 0.4 s to a talk of 3 in 40 moments.

**A call's memory has no limit.** It grows with the scene, and with a price it also grows as the search goes on.
A priced talk of 4 in 20,000 moments took 863 MB.

### What may run out of time
`OutOfTime` never means that a scene can't be played. These kinds may get it, whether they have a staging or not:
- **A crowd has too few good marks.** Ten signers with nine visible marks were undecided after 5 s.
- **Eight or more signers can't leave their marks, or all sign at once.** A talk of 8 with no time to
  walk was undecided after 20 s, and so were four pairs who each signed for the other.
- **A line cues a very large company.** On 35 marks, one that cued 13 was staged within 5 s, and one that cued 15 wasn't.
- **A long scene has a hard moment.** The time that it needs grows with the scene's length. A talk of 10 needed 2 s
  with five lines to everyone in 200 moments, and wasn't staged in 45 s with one in 3,000.
- **A talk has no time for a step, and has spare marks.** One that's `Impossible` without those marks may get
  `OutOfTime` with them. Six of the eight that were tried did, in 5 s.

### What may end far from the sketch
These kinds are staged, but may end well above the least cost, with `is_closest` false:
- **A line cues the whole company.** It can be a quarter over after 5 s. It may be further where there are many
  such lines, or little time to walk before and after one, and most of all with a price too.
- **A talk has short walks that would be worth taking.** It comes down to about the cost of standing still, and
  may stop there.
- **The standing still is brief, or only some of the cast have to do it.** A scene in which only short walks fit is
  also staged as if nobody took them. But that's only done where at least half of the moves, over some ten moments,
  can reach two marks at most.
- **A large scene has a price.** It may still be improving when the time runs out.
- **A large scene has a start that's far from the sketch.** That can be worse than no start. With 20 actors in 300
  moments, one was still at five times the cost that `stage` reached in as many steps.

## Where things are
To change the library, read staging.stet and then schedule.stet. Check a change with `stet prove --thorough` and
`stet test --thorough --scripts`, which runs the C++ tests too.

| File | What it has |
|-|-|
| staging.stet | `stage`, `stage_from` and `explain`, with their claims |
| schedule.stet | Which search runs when, and each one's share of the time |
| time_limit.stet | The clock, and the failure that ends every search when the time is up |
| scene.stet, model.stet, obstacle.stet | What goes in, what the model is asked, and what goes wrong |
| rules.stet | The rules, and the proved check |
| start.stet, sketch.stet | The checks that a start fits its scene, and that a sketch works as it is |
| crosses.stet | What an added cross is, and what a staging costs with them |
| distance.stet, demands.stet | What the claims mean by distance from the sketch, and by a real obstacle |
| plot.stet, layout.stet, parts.stet | A scene as a list of *parts*, each one actor in one moment, and the questions about them |
| search.stet, choices.stet, reason.stet | The exact search, which prunes choices and backs up to the cause of a clash |
| holds.stet, stands.stet, search_stands.stet, facings.stet, zones.stet | Its way with actors who are held or have no time to walk: finding them, and choosing their marks and facings |
| passages.stet, draft.stet, nearest.stet | Its uses: to rule a scene out by a few moments, to polish a staging, and to find the *nearest*, which has the least distance. The *closest* has the least cost. |
| hold_trial.stet, cramped.stet | The same search with more holds, for high prices and for actors who can hardly move |
| jostle.stet, pose.stet | A search by random moves, for crowds and for lines that cue many |
| calm.stet, sweep.stet, turning_cache.stet | The search for the least cost when added crosses have a price |
| proofs/ | The lemmas behind each module's claims |
| cpp/ | The C++ interface, the sample model, the demo and their tests |
| slow/ | A check that takes too long to run with the tests |
| NOTES.md | The rules that must hold, and smaller ones |
