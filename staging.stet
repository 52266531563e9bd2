// Stages a scene so that every signed line stays visible.

import ./choices { Choices }
import ./draft { Draft }
import ./first_draft
import ./obstacle { Obstacle }
import ./plot { Plot }
import ./rules { is_sound, keeps_every_rule }
import ./scene { BadScene, Placement, Scene }
import ./search { SearchTime }

pub data Staging {
  // A list for each moment, in the order of its cast.
  moments: List<List<Placement>>,
  // How far it is from the sketch: the time to walk from each sketched mark to the staged one, plus
  // the scene's turn_cost_ms for each eighth of a turn.
  cost: Int,
}

pub type Outcome =
  | staged(Staging)
  // No staging exists. The obstacles name demands that can't all be met, with an example of each.
  | impossible(List<Obstacle>)
  // The time ran out before a staging was found, and one may well exist. The obstacles are those of
  // the latest dead end, if there was one.
  | out_of_time(List<Obstacle>)

// Looks for a staging that's close to the scene's sketch.
export fn stage(scene: Scene) -> Outcome fails BadScene {
  claim if succeeds and result is :staged(staging) { keeps_every_rule(scene, staging.moments) }

  // Running out of time is never reported as impossibility, and only reported if it happened.
  claim if succeeds and result is :impossible(_) { SearchTime.has_time_left never returned false }
  claim if succeeds and result is :out_of_time(_) { SearchTime.has_time_left returned false }

  outcome = propose(Plot(scene))
  if outcome is :staged(staging) and not is_sound(scene, staging.moments) {
    panic(
      "the staging failed its last check, so the stage model changed an answer or the search is at fault"
    )
  }

  outcome
}

fn propose(plot: Plot) -> Outcome {
  var choices = Choices(plot)
  match first_draft.find(plot, edit choices) {
    :found(solution) => {
      var draft = Draft(plot, solution)
      _ = draft.polish(plot, edit choices, 2_000)
      :staged(Staging { moments: draft.staging(plot), cost: draft.cost_of(plot.all_parts()) })
    }
    :impossible(obstacles) => :impossible(obstacles)
    :out_of_time(obstacles) => :out_of_time(obstacles)
  }
}

// Returns all that's wrong with the sketch as it stands, which is nothing if it can be played.
export fn explain(scene: Scene) -> List<Obstacle> fails BadScene {
  plot = Plot(scene)
  plot.obstacles(plot.sketched_board())
}
