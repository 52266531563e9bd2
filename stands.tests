import ./model { StageModel }
import ./obstacle { sentences }
import ./scene { Role, SceneMoment }
import ./studio { StepLimit, Studio, ana, free, pinned, studio_scene }
import ./time_limit { SearchTime }

with StageModel = Studio {}, SearchTime = StepLimit {}

// Ana is alone, and has no time to walk.
fn solo(roles: [Role]) -> Plot {
  Plot(studio_scene(roles.map(role => SceneMoment { cast: [role] })))
}

fn blaming(parts: [PartId], mark: Mark) -> Reason {
  Reason { culprits: parts.map(part => Culprit { part, spot: Spot { mark, facing: none } }) }
}

test "the candidate is the mark that's nearest to the sketch over the whole stand" {
  plot = solo([free(ana, 0), free(ana, 2), free(ana, 2)])
  var stand = Stand(plot, Holds.survey(plot), [0, 1, 2])
  expect stand.candidate() == 2 and stand.least_cost == 2000

  var reason = blaming([1, 7], 2)
  expect stand.strike(edit reason) == 2 and reason == blaming([7], 2)
  expect stand.candidate() == 1 and stand.least_cost == 3000

  stand.lift_strike(2)
  expect stand.candidate() == 2
}

test "a stand that's stuck names its nearest pin, and just the holds from there to the trouble" {
  plot = solo([pinned(ana, 0), pinned(ana, 0), free(ana, 0), pinned(ana, 2), free(ana, 2)])
  var stand = Stand(plot, Holds.survey(plot), plot.all_parts())
  expect stand.candidate() == 0

  var reason = stand.broken_pin(plot, 0) else panic("no pin is broken")
  expect stand.strike(edit reason) == 0 and stand.candidate() is none
  expect sentences(plot.scene, stand.why_stuck(plot).obstacles.map(each => each.value)) == [
    "Moment 4: Ana is pinned to C1.",
    "Moment 2: Ana is pinned to A1.",
    "Moment 3: Ana needs 1 s to get from A1 to B1, and has 0 s.",
    "Moment 4: Ana needs 2 s to get from A1 to C1, and has 0 s.",
  ]
}
