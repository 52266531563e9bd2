// The check that a sketch can be played as it stands. A search would find that out too, but only by
// asking about each line again for each actor whom it placed.

import ./demands {
  a_fault_spoils_the_sketch, covers_moment, only_a_sound_sketch_has_no_faults, sketch_of,
}
import ./plot { Plot }
import ./rules { keeps_every_rule }
import ./time_limit { SearchTime, spend_step }

// Asks the model no more than `explain` does. Fails if the time runs out, or if there's none at
// all.
pub fn does_sketch_work(plot: Plot) -> Bool {
  claim fails == (SearchTime.has_time_left returned false)
  claim if succeeds {
    result == keeps_every_rule(plot.scene, sketch_of(plot.scene))
  }

  spend_step(plot)
  board = plot.sketched_board()
  for moment in 0..plot.scene.moments.size {
    invariant every done in 0..moment { covers_moment(plot.scene, [], done) }

    spend_step(plot)
    if plot.obstacles_in(board, moment, stops_early: true).first() is some(_fault) {
      proof a_fault_spoils_the_sketch(plot.scene, _fault)
      return false
    }
  }

  proof only_a_sound_sketch_has_no_faults(plot.scene, [])
  true
}
