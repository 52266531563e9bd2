// The caller's time limit, which every search looks at between its steps.

import ./plot { Plot }

pub port SearchTime {
  // This is asked before each step of a search, which ends as soon as the answer is false. A step
  // checks at most one placement, and times the walks from at most one mark.
  has_time_left(context: u64) -> Bool
}

// Every search fails with this when the time runs out. It's only caught to make an answer of what
// has been found so far.
pub data TimeIsUp {}

// Call this before each step. It fails if there's no time for one.
pub fn spend_step(plot: Plot) fails TimeIsUp {
  claim fails == (SearchTime.has_time_left returned false)

  if not SearchTime.has_time_left(plot.scene.context) { fail TimeIsUp {} }
}
