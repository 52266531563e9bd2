// Some slips in the search show in only one scene of many thousands.

import ./dice { Dice, random_held_scene, random_priced_scene, random_scene, random_talk }
import ./model { StageModel }
import ./plain
import ./scene { Scene }
import ./staging { stage }
import ./studio { StepLimit }
import ./time_limit { SearchTime }

with StageModel = Dice {}, SearchTime = StepLimit {}

test "twenty thousand scenes get the plain solver's verdict" {
  set_time_limit(120s)
  first = each(0..40) * 500
  for seed in first..first + 500 { expect_plain_verdict(random_scene(u64(seed))) }
}

test "five thousand talks get the plain solver's verdict" {
  set_time_limit(120s)
  first = each(0..20) * 250
  for seed in first..first + 250 { expect_plain_verdict(random_talk(u64(seed))) }
}

test "three thousand scenes with holds get the plain solver's verdict" {
  set_time_limit(120s)
  first = each(0..12) * 250
  for seed in first..first + 250 { expect_plain_verdict(random_held_scene(u64(seed))) }
}

test "three thousand scenes with a price get the plain solver's verdict" {
  set_time_limit(120s)
  first = each(0..24) * 125
  for seed in first..first + 125 { expect_plain_verdict(random_priced_scene(u64(seed))) }
}

fn expect_plain_verdict(scene: Scene) {
  cost: Int? = match stage(scene) {
    :staged(staging) => {
      expect staging.is_closest
      staging.cost
    }
    :impossible(_) => none
    :out_of_time(_) => panic("there was no time limit")
  }

  expect (scene.context, cost) == (scene.context, plain.least_cost(scene, :all))
}
