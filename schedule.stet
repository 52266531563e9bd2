// Decides which search runs when, and for how long.
//
// No one search suits every scene, so they run in *rounds*, each twice as long as the last. A
// search carries on from where it paused in the round before. The shares below were tuned by trial.
// They change how soon an answer comes, and not what counts as impossible or as closest.

import ./choices { Choices }
import ./cramped { Cramped }
import ./demands { are_real, never_clears_a_view, rule_out }
import ./draft { Draft }
import ./jostle { Jostle }
import ./obstacle { Obstacle }
import ./passages { Passages, is_a_long_explanation }
import ./plot { Plot }
import ./search { Search }
import ./time_limit { SearchTime }

// Passages are this many moments longer in each round.
const passage_growth = 2

pub type Finding =
  | found(Draft)
  | impossible(List<Obstacle>)
  // The time ran out. These are the obstacles of a recent dead end.
  | undecided(List<Obstacle>)

// The searches for a first draft.
type Scouts { passages: Passages, whole: Search, jostle: Jostle }

spec fn Scouts.are_right(self, plot: Plot) -> Bool {
  @passages.are_right(plot)
    and @whole.is_right(plot)
    and @whole.goal().is_free
    and @whole.goal().limit is none
}

pub spec fn Finding.is_right(self, plot: Plot) -> Bool {
  match self {
    :found(draft) => draft.is_for(plot)
    :impossible(obstacles) => are_real(plot.scene, obstacles)
      and if never_clears_a_view(plot.scene.context) { rule_out(plot.scene, obstacles) }
    :undecided(obstacles) => are_real(plot.scene, obstacles)
  }
}

// Finds some staging, however far from the sketch, or shows that there's none. `first_steps` is the
// first round's steps for each moment.
pub fn find_first_draft(
  plot: Plot,
  edit choices: Choices,
  edit cramped: Cramped,
  first_steps: Int = 2_000,
) -> Finding {
  claim (result is :undecided(_)) == (SearchTime.has_time_left returned false)
  claim if (old choices).are_for(plot) { choices.are_for(plot) and result.is_right(plot) }

  var scouts = Scouts {
    passages: Passages(plot),
    whole: Search(plot, plot.all_parts()),
    jostle: Jostle(plot),
  }

  scouts.run(plot, edit choices, edit cramped, first_steps) catch _ {
    :undecided(scouts.whole.obstacles_met() else scouts.passages.obstacles_met())
  }
}

// Each round searches short passages, and then the whole scene. Only those two can show that it's
// impossible. Then it tries holding cramped actors still, and last it jostles the sketch.
fn Scouts.run(
  edit self,
  plot: Plot,
  edit choices: Choices,
  edit cramped: Cramped,
  first_steps: Int,
) -> Finding {
  spec was_right = (old self).are_right(plot) and (old choices).are_for(plot)
  claim fails == (SearchTime.has_time_left returned false)
  claim if was_right { @are_right(plot) and choices.are_for(plot) }
  claim if succeeds {
    result is not :undecided(_) and if was_right { result.is_right(plot) }
  }

  if @jostle.find(plot, opening_jostles(plot)) is some(draft) { return :found(draft) }

  var steps = first_steps, longest = 1
  loop {
    invariant if was_right { @are_right(plot) and choices.are_for(plot) }

    if @passages.run(plot, edit choices, longest, steps) is some(obstacles) {
      return :impossible(obstacles)
    }

    share = steps * max(plot.scene.moments.size, 1)
    var allowed = share
    match @whole.run(plot, edit choices, edit allowed) {
      :found => return :found(Draft(plot, @whole.solution(plot, edit choices)))
      // A stand can be ruled out by things that are far apart. If only single moments have been
      // tried, the passages get another round to find something that's easier to explain.
      :exhausted(obstacles) => {
        may_be_shorter = longest == 1 and @whole.has_stands() and is_a_long_explanation(obstacles)
        if not may_be_shorter { return :impossible(obstacles) }
        @passages.look_near(obstacles)
      }
      :paused => {}
    }

    suggested = cramped.suggest(plot, choices.holds, :any_staging(share))
      else @jostle.find(plot, jostling_share(@passages, share))
    if suggested is some(draft) { return :found(draft) }

    (steps, longest) = (steps * 2, longest + passage_growth)
  }
}

// A sketch that nearly works is mended sooner than a search could place everyone, which asks about
// the lines again for each of them. So jostling goes first, with a step for each pair on stage.
fn opening_jostles(plot: Plot) -> Int {
  plot.scene.moments.sum(moment => moment.cast.size * (moment.cast.size - 1) / 2)
}

// Jostling is at its best in a moment that the search can't stage even by itself, and then gets
// most of the round. Otherwise it gets less than the search of the whole scene, whose share is
// given.
fn jostling_share(passages: Passages, share: Int) -> Int {
  if passages.have_a_hard_moment() { 4 * share } else { share / 2 }
}
