import ./dice { Dice, random_priced_scene }
import ./draft { Draft }
import ./model { StageModel }
import ./plain
import ./rules { is_sound }
import ./scene { Scene, SceneMoment }
import ./studio { StepLimit, Studio, ana, at, free, studio_scene }

with StageModel = Dice {}, SearchTime = StepLimit {}

const no_limit = 1 << 50

test "however narrow a sweep is, the least cost lies between its floor and its best" (seed: u64) {
  set_time_limit(120s)
  plot = Plot(random_priced_scene(seed))
  least = plain.least_cost(plot.scene, :all) else no_limit
  var cache = TurningCache()
  for width in [1, 3, 20, 1000] {
    found = sweep(plot, edit cache, 0, plot.scene.moments.size - 1, Map(), no_limit, width)
    cost = found.best.map(solution => Draft(plot, solution).cost(plot)) else no_limit
    expect found.floor <= least <= cost
    if width == 1000 { expect found.floor == cost }
    if found.best is some(solution) {
      expect is_sound(plot.scene, Draft(plot, solution).staging(plot))
    }
  }
}

test "a sweep keeps to the marks that it's offered, and to its limit" {
  with StageModel = Studio {} {
    moments = List.filled(4, SceneMoment { cast: [free(ana, 0)], walk_ms: 1000 })
    plot = Plot(Scene { ..studio_scene(moments), cross_cost_ms: 300 })
    var offered = Map<PartId, List<Mark>>(), cache = TurningCache()
    offered[1] = [2]

    best = sweep(plot, edit cache, 1, 3, offered, 3601, 9).best else panic("nothing was found")
    expect [1, 2, 3].map(part => best[part].placement) == [at(ana, 2), at(ana, 1), at(ana, 0)]
    expect best.size == 3
    expect sweep(plot, edit cache, 1, 3, offered, 3600, 9) == Sweep { best: none, floor: 3600 }
  }
}
