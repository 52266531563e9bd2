// Searches short runs of moments, each as if the scene had no others.
//
// What makes a scene impossible is usually within a moment or two, but a search of the whole scene
// can spend long on the rest before it sees that. A passage that's impossible by itself rules out
// the scene, and gives a shorter explanation too.

import ./choices { Choices }
import ./demands { are_real, never_clears_a_view, rule_out }
import ./obstacle { Obstacle }
import ./plot { Plot }
import ./search { Search }
import ./time_limit { SearchTime }

// An explanation is short if it goes no more than this many moments past its first.
const short_reach = 2

pub type Passages {
  // The moments that passages begin in, in the order that they're tried.
  firsts: List<Size>,
  // For each moment, the length of the longest passage from there that has been staged by itself.
  staged_lengths: List<Int>,
  // The search of the latest passage, and the last dead end of those before it.
  latest: Search,
  met_before: List<Obstacle> = [],
}

pub spec fn Passages.are_right(self, plot: Plot) -> Bool {
  @latest.is_right(plot) and are_real(plot.scene, @met_before)
}

pub fn Passages.new(plot: Plot) -> Passages {
  claim result.are_right(plot)

  count = plot.scene.moments.size
  Passages {
    firsts: List.filled_by(count, first => first),
    staged_lengths: List.filled(count, 0),
    latest: Search(plot, []),
  }
}

// Tries the passages of up to `longest` moments that haven't been staged, for about `steps` steps
// each. Returns the obstacles of one that's impossible. Fails if the time runs out.
pub fn Passages.run(
  edit self,
  plot: Plot,
  edit choices: Choices,
  longest: Int,
  steps: Int,
) -> List<Obstacle>? {
  spec was_right = (old self).are_right(plot) and (old choices).are_for(plot)
  claim fails == (SearchTime.has_time_left returned false)
  claim if was_right { @are_right(plot) and choices.are_for(plot) }
  claim if was_right and succeeds and result is some(obstacles) {
    are_real(plot.scene, obstacles)
      and if never_clears_a_view(plot.scene.context) { rule_out(plot.scene, obstacles) }
  }

  for first in @firsts {
    while @staged_lengths[first] < min(longest, plot.scene.moments.size - first) {
      if @latest.obstacles_met() is some(obstacles) { @met_before = obstacles }
      @latest = Search(plot, plot.parts_between(first, first + @staged_lengths[first]))
      var allowed = steps
      match @latest.run(plot, edit choices, edit allowed) {
        :found => @staged_lengths[first] += 1
        :exhausted(obstacles) => return obstacles
        :paused => break
      }
    }
  }

  none
}

// Returns what the passages ran into at their latest dead end, which is nothing if they met none.
pub fn Passages.obstacles_met(self) -> List<Obstacle> {
  claim every plot: Plot {
    if @are_right(plot) { are_real(plot.scene, result) }
  }

  @latest.obstacles_met() else @met_before
}

// Says whether some moment hasn't been staged yet, even by itself.
pub fn Passages.have_a_hard_moment(self) -> Bool { @staged_lengths.has(0) }

// Puts first the passages that are likeliest to give a shorter explanation than this one. They
// begin just before one of its obstacles, apart from the holds and walks that only link the others.
pub fn Passages.look_near(edit self, obstacles: [Obstacle]) {
  var near = Set<Int>()
  for obstacle in obstacles {
    if obstacle.is_a_move() { continue }
    for back in 0..=short_reach { near.add(obstacle.moment() - back) }
  }

  @firsts.sort_by(first => not near.has(first))
}

// The obstacles have to be in the scene's order.
pub fn is_a_long_explanation(obstacles: [Obstacle]) -> Bool {
  obstacles.any(obstacle => obstacle.moment() > obstacles[0].moment() + short_reach)
}
