# Reviews

## 2027-01-07, at 3f5c564
One bug was found, in the time that a search takes. No call gave a wrong answer.

The examples use the sample theater as `talk_on` in cpp/talk.hpp sets it up: 7 by 5 marks 1.2 m apart, five
seats, and actors 1.75 m tall who are sketched facing downstage. They ran through C++, on a release build.

### Bug: a line that cues the whole company gets no staging in five minutes
**Input.** One moment, with no pins, holds or price. Actors 0 to 9 are sketched on B2, C2, D2, E2, F2, B3, D3,
F3, C3 and E3. Actor 2 signs one line, which cues the other nine.

```cpp
std::vector<Mark> marks;
for (auto name : {"B2", "C2", "D2", "E2", "F2", "B3", "D3", "F3", "C3", "E3"}) marks.push_back(mark(name));
Talk talk = talk_on(marks, 1, 2500);
talk.scene.moments[0].lines = {{2, {0, 1, 3, 4, 5, 6, 7, 8, 9}}};
stage(talk.scene, talk.theater, std::chrono::seconds(300));
```

**The right answer** is a `Staging`, within seconds. Addressing everyone is an ordinary thing to do in a play,
and README.md gives 0.2 s for a first staging of 12 actors in 100 moments. Its warning about a crowd with too
few good marks doesn't cover this, since these marks are enough:
- With the signer sketched on D4 and pinned there, `stage` finds a staging within 10 ms. So it does on D5.
- This one keeps every rule of the scene above, and costs 15,404: B2 left, B1 left, D4 downstage, F1 right,
  G3 down_right, B3 left, A2 left, F3 right, A3 down_left, E3 right. Given it and 5 s, `stage_from` reaches
  14,342, and knows that to be the closest.

**The program** returned `OutOfTime` after 300 s, with no staging. Given 3 s, it did that whichever of the ten
signed. With just the first nine actors, it did for 6 signers of the 9, and actor 2's line took 28 s to
settle. With the first eight, each took under 1.5 s.

### For the owner to decide
These are gaps that README.md or NOTES.md names. Each was tried, and could hurt a director.
1. **Someone who can't move is put on another mark.** Ana signs for three moments, pinned to D2, and Ben, whose
   speed is 0, is sketched on D1. He's staged on A1, three marks away, and that's called the closest. The only
   warning is a cost of 12,884,901,888. Should a mark with no route from the sketched one be ruled out?
2. **A start that's far from the sketch spoils a large search.** In a talk of 20 actors, 112 marks and 300
   moments, 5 s gave a cost of 1,818,830 with no start, and 12,474,413 from one across the stage. Talks of 5
   and 8 actors in 64 moments weren't harmed.
3. **One new pin can have yesterday's answer refused,** even a pin on one facing in one moment. The director
   then has to mend it by hand, or lose what the cast has learned. This is NOTES.md's first open question.
4. **`Impossible` can be too long to act on.** Four actors on B2 to E2, with 12 moments, no time to walk and
   each line cueing the other three, got 48 obstacles. A random scene of 5 actors and 59 moments got 316.
5. **A crowd with too few good marks is never told so.** Ten signers with nine visible marks were still
   `OutOfTime` after 20 s, which looks just like the bug above, where a staging exists.
6. **"Up to about 200 MB" isn't a limit on the whole call.** With a price, 8 actors on 400 marks for 40 moments
   reached 282 MB in 200 s. A talk of 4 actors and 20,000 moments took 773 MB, and 728 MB with no price.

### What else was tried
- 128,000 random small scenes were compared with a separate exact solver. They had holds, pins, entrances,
  prices from 0 to the highest, and models with ties, one-way walks and missing routes. Each that had a staging
  was also searched from a random start and from the cheapest. No verdict, cost, count of crosses or
  `is_closest` was wrong, and no start was lost on a tie. 12 scenes that were cut short ended above the least
  cost, some by several times, and none of those answers was called the closest.
- 857 scenes of 3 to 10 actors were built from a known staging, with one actor then sketched elsewhere. All
  were staged in 2 s, at no more than 1.3 times the known cost.
- 1,400 random scenes of up to 8 actors and 60 moments had a search of 1 s, and a second from any answer. Nothing
  threw, and no second answer cost more. 24 got `OutOfTime`. The 11 of those that were given 30 s were all
  staged or ruled out.
- Talks of up to 20,000 moments ended within 0.3 s of their limits. Long walks between pins, and the same talk
  on finer marks, showed nothing wrong.
- Empty scenes, negative and largest time limits, odd names, and starts with one or two mistakes. A model that
  throws, gives a bad sight or calls the library itself. Eight threads at once, and a stack of 128 KB.
