# Reviews
Each describes the code as it was at the commit that it names. README.md says what holds today.

## 2027-01-07, at 3f5c564
One bug was found, in the time that a search takes. No call gave a wrong answer.

The examples use the sample theater as `talk_on` in cpp/talk.hpp sets it up: 7 by 5 marks 1.2 m apart, five
seats, and actors 1.75 m tall who are sketched facing downstage. They ran through C++, on a release build.

### Bug: a line that cues the whole company gets no staging in five minutes
**Input.** One moment, with no pins, holds or price. Actors 0 to 9 are sketched on B2, C2, D2, E2, F2, B3, D3,
F3, C3 and E3. Actor 2 signs one line, which cues the other nine.

```cpp
std::vector<Mark> marks;
for (auto name : {"B2", "C2", "D2", "E2", "F2", "B3", "D3", "F3", "C3", "E3"}) marks.push_back(mark(name));
Talk talk = talk_on(marks, 1, 2500);
talk.scene.moments[0].lines = {{2, {0, 1, 3, 4, 5, 6, 7, 8, 9}}};
stage(talk.scene, talk.theater, std::chrono::seconds(300));
```

**The right answer** is a `Staging`, within seconds. Addressing everyone is an ordinary thing to do in a play,
and README.md gives 0.2 s for a first staging of 12 actors in 100 moments. Its warning about a crowd with too
few good marks doesn't cover this, since these marks are enough:
- With the signer sketched on D4 and pinned there, `stage` finds a staging within 10 ms. So it does on D5.
- This one keeps every rule of the scene above, and costs 15,404: B2 left, B1 left, D4 downstage, F1 right,
  G3 down_right, B3 left, A2 left, F3 right, A3 down_left, E3 right. Given it and 5 s, `stage_from` reaches
  14,342, and knows that to be the closest.

**The program** returned `OutOfTime` after 300 s, with no staging. Given 3 s, it did that whichever of the ten
signed. With just the first nine actors, it did for 6 signers of the 9, and actor 2's line took 28 s to
settle. With the first eight, each took under 1.5 s.

### For the owner to decide
These are gaps that README.md or NOTES.md names. Each was tried, and could hurt a director.
1. **Someone who can't move is put on another mark.** Ana signs for three moments, pinned to D2, and Ben, whose
   speed is 0, is sketched on D1. He's staged on A1, three marks away, and that's called the closest. The only
   warning is a cost of 12,884,901,888. Should a mark with no route from the sketched one be ruled out?
2. **A start that's far from the sketch spoils a large search.** In a talk of 20 actors, 112 marks and 300
   moments, 5 s gave a cost of 1,818,830 with no start, and 12,474,413 from one across the stage. Talks of 5
   and 8 actors in 64 moments weren't harmed.
3. **One new pin can have yesterday's answer refused,** even a pin on one facing in one moment. The director
   then has to mend it by hand, or lose what the cast has learned. This is NOTES.md's first open question.
4. **`Impossible` can be too long to act on.** Four actors on B2 to E2, with 12 moments, no time to walk and
   each line cueing the other three, got 48 obstacles. A random scene of 5 actors and 59 moments got 316.
5. **A crowd with too few good marks is never told so.** Ten signers with nine visible marks were still
   `OutOfTime` after 20 s, which looks just like the bug above, where a staging exists.
6. **"Up to about 200 MB" isn't a limit on the whole call.** With a price, 8 actors on 400 marks for 40 moments
   reached 282 MB in 200 s. A talk of 4 actors and 20,000 moments took 773 MB, and 728 MB with no price.

### What else was tried
- 128,000 random small scenes were compared with a separate exact solver. They had holds, pins, entrances,
  prices from 0 to the highest, and models with ties, one-way walks and missing routes. Each that had a staging
  was also searched from a random start and from the cheapest. No verdict, cost, count of crosses or
  `is_closest` was wrong, and no start was lost on a tie. 12 scenes that were cut short ended above the least
  cost, some by several times, and none of those answers was called the closest.
- 857 scenes of 3 to 10 actors were built from a known staging, with one actor then sketched elsewhere. All
  were staged in 2 s, at no more than 1.3 times the known cost.
- 1,400 random scenes of up to 8 actors and 60 moments had a search of 1 s, and a second from any answer. Nothing
  threw, and no second answer cost more. 24 got `OutOfTime`. The 11 of those that were given 30 s were all
  staged or ruled out.
- Talks of up to 20,000 moments ended within 0.3 s of their limits. Long walks between pins, and the same talk
  on finer marks, showed nothing wrong.
- Empty scenes, negative and largest time limits, odd names, and starts with one or two mistakes. A model that
  throws, gives a bad sight or calls the library itself. Eight threads at once, and a stack of 128 KB.

## 2027-01-07, second review, at 2564f6d
Three more bugs were found. In each, minutes of search fail to find what a fraction of a second can. No call
gave a wrong answer. The code hasn't changed since the review above, and the examples are set up as they are there.

### Bug 1: one unused mark leaves a talk of four with no staging in five minutes
**Input.** Four actors talk for 40 moments, with 500 ms between them, which is too short for a step. The fourth
is pinned to E2 in the last moment. There's one more mark, half a meter from the far corner, G5.

```cpp
Talk talk = talk_on({mark("B2"), mark("C2"), mark("D2"), mark("E2")}, 40, 500);
talk.scene.moments.back().cast[3].is_mark_pinned = true;
talk.theater.marks.push_back({4.1, 5.4});
talk.scene.marks.push_back("the door");
```

**The right answer** is a `Staging` that costs at most 71,560, within seconds. Without the door, that takes
0.02 s, and `stage_from` accepts the same placements with it. README.md says that if even one walk fits, marks
are chosen afresh, but only warns that a scene with short walks "is staged but may not be known to be the
closest". A real stage has marks that are close together, such as two places on a sofa.

**The program** returned `OutOfTime` after 300 s. So it did with `walk_ms` left out, and the door as a second
name for G5's spot. Without the pin, 10 s gave a cost of 252,560 with the door, where 60,000 would do.

### Bug 2: one signer behind a silent crowd gets no staging in five minutes
**Input.** One moment, on 5 by 4 marks, with no pins, holds or price. Actor 0 is sketched on C4, and signs a line
that cues nobody. Thirteen others fill the marks from A1 to C3, which leaves six free.

```cpp
Talk talk = talk_on({17, 0, 1, 2, 3, 4, 5, 6, 7, 8, 9, 10, 11, 12}, 1);
talk.theater.marks.clear();
talk.scene.marks = talk.theater.tape_grid(5, 4, 1.2);
talk.scene.moments[0].lines = {{0}};
```

**The right answer** is a `Staging`, within seconds, since the signer only has to come to the front. Trading
places with the actor on C1 keeps every rule, and costs 6,000. From that, `stage_from` takes 0.02 s to reach
5,162 and know that it's the closest. So this isn't a crowd with too few good marks.

**The program** returned `OutOfTime` after 300 s. So it did with 12 actors on 5 by 3 marks, and with 28 on the
usual 7 by 5, each laid out in the same way. With 12 actors on the 5 by 4 marks, it took 0.09 s.

### Bug 3: time for an occasional step doubles the cost of a talk
**Input.** Six actors talk for 40 moments, with time for one step in every fifth, and no pins, holds or price.

```cpp
Talk talk = talk_on({mark("B2"), mark("C2"), mark("D2"), mark("E2"), mark("F2"), mark("D3")}, 40);
for (int at = 5; at < 40; at += 5) talk.scene.moments[at].walk_ms = 1000;
```

**The right answer** costs at most 151,810. With no time to walk at all, `stage` finds that in 0.12 s, with the
actors on B2, C2, D2, F3, G2 and E3 throughout, and more time rules nothing out. From that, `stage_from` reaches
140,490 in 5 s. README.md allows that such a scene isn't known to be the closest, but SPEC.md asks for a staging
that's close to the sketch.

**The program** returned a staging that costs 295,250, with 27 added crosses, after 5 s and again after 300 s.
It wasn't called the closest. This also happens with smaller casts, as the reversed scenes below show.

### For the owner to decide
1. **A slow model can take a call well past its limit.** NOTES.md says that checks come on top. With a model
   that takes 1 ms to look, `stage_from` with no time at all took 2.4 s, for a talk of 4 actors and 200 moments.
2. **A sketch that works can take far longer to come back than to check.** With that model and talk, `explain`
   passed a sketch in 1.2 s, and `stage` needed 23 s to return it. With the sample model, a chorus of 20 who all
   sign to 100 seats for 200 moments took 0.14 s and 15 s. README.md only promises it "if the search finishes".
3. **Eight actors can be too many for one moment.** Four pairs on B2 and C2, E2 and F2, C3 and E3, and B3 and F3,
   in which each signs for the other, were still `OutOfTime` after 100 s. Three pairs took 0.16 s. It isn't known
   whether four have a staging, so this may be README.md's crowd with too few good marks.

### What else was tried
- 1,130 random dialogues of 3 to 5 actors had 1 s each, forwards and then backwards with the casts reordered.
  They had pillars, mixed heights and speeds, entrances, holds and short walks. No verdict or `is_closest` was
  contradicted, but in 24 the costs differed by over 30%. One, of 5 actors, was still at 409,805 after 300 s,
  though its reverse reached 234,246 in 1 s. In 40 more with a price and longer walks, none differed by 9%.
- 64,859 small scenes had models that change with each moment, and lines that only a group hides. They had
  repeated lines and cues, empty moments, shuffled casts, and both prices from 0 to the highest. Nothing threw.
  Each lost line and long walk matched the model, each lost line needed all of its blockers, and each example
  kept the pins. Each answer came back when it was made the sketch, and each finished search repeated itself.
- A talk at eight prices for a turn, a stage with two levels and no stairs, and choruses with a leader.
- Memory didn't grow over 30,000 calls, 9,000 short-lived threads, or 60,000 calls whose model threw or gave a
  bad sight. A call works after `fork`, and on a coroutine's own stack.
