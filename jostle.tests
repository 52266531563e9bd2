import ./dice { Dice, random_crowd, random_scenes }
import ./model { StageModel }
import ./rules { is_sound }
import ./studio { StepLimit }

with StageModel = Dice {}, SearchTime = StepLimit {}

test "what jostling finds keeps every rule, however often it's paused" (seed: u64) {
  set_time_limit(120s)
  for scene in random_scenes(seed) + [random_crowd(seed)] {
    plot = Plot(scene)
    var jostle = Jostle(plot)
    for steps in 0..30 {
      draft = jostle.find(plot, steps) else continue
      expect is_sound(scene, draft.staging(plot))
      break
    }
  }
}

test "what jostling gains keeps every rule, and costs less" (seed: u64) {
  set_time_limit(120s)
  for scene in random_scenes(seed) + [random_crowd(seed)] {
    plot = Plot(scene)
    var first = Jostle(plot)
    draft = first.find(plot, 300) else continue
    var jostle = Jostle.of(plot, draft, seed: 1)
    cheaper = jostle.improve(plot, 100) else continue
    expect is_sound(scene, cheaper.staging(plot))
    expect cheaper.cost(plot) < draft.cost(plot)
  }
}
