import ./dice { Dice, random_crowd, random_scenes }
import ./model { StageModel }
import ./rules { is_sound }
import ./studio { StepLimit }

with StageModel = Dice {}, SearchTime = StepLimit {}

test "what jostling finds keeps every rule, however often it's paused" (seed: u64) {
  set_time_limit(120s)
  for scene in random_scenes(seed) + [random_crowd(seed)] {
    plot = Plot(scene)
    var jostle = Jostle(plot)
    for steps in 0..30 {
      draft = jostle.find(plot, steps) else continue
      expect is_sound(scene, draft.staging(plot))
      break
    }
  }
}
