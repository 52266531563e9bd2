// Some slips in the search show in only one scene of many thousands.

import ./dice { Dice, random_scene }
import ./model { StageModel }
import ./plain
import ./search { SearchTime }
import ./staging { stage }
import ./studio { StepLimit }

with StageModel = Dice {}, SearchTime = StepLimit {}

test "twenty thousand scenes get the plain solver's verdict" {
  set_time_limit(120s)
  first = each(0..40) * 500
  for seed in first..first + 500 {
    scene = random_scene(u64(seed))
    cost: Int? = match stage(scene) {
      :staged(staging) => {
        expect staging.is_closest
        staging.cost
      }
      :impossible(_) => none
      :out_of_time(_) => panic("there was no time limit")
    }

    expect (seed, cost) == (seed, plain.least_cost(scene, :all))
  }
}
