import ./crosses { added_crosses }
import ./model { StageModel }
import ./scene { Placement, SceneMoment }
import ./studio { StepLimit, Studio, ana, free, held, pinned, studio_scene }

with StageModel = Studio {}, SearchTime = StepLimit {}

fn stillest(moments: List<SceneMoment>) -> (Scene, List<List<Placement>>) {
  plot = Plot(Scene { ..studio_scene(moments), cross_cost_ms: 1 })
  var trial = HoldTrial(plot)
  while trial.phase is :searching(_) | :improving(_, _) { trial.run(plot, 1) }
  (plot.scene, (trial.draft() else panic("it has no draft")).staging(plot))
}

test "an actor only moves where the sketch does" {
  moments = [free(ana, 0), free(ana, 0), free(ana, 2), free(ana, 2)].map(role => SceneMoment {
    cast: [role],
    walk_ms: 1000,
  })

  (_, staging) = stillest(moments)
  expect staging[0] == staging[1] and staging[1] != staging[2] and staging[2] == staging[3]
}

test "a cross that can't be done without is let in, and never where the director has a hold" {
  roles = [pinned(ana, 0), held(ana, 0), held(ana, 0), free(ana, 0), pinned(ana, 2)]
  (scene, staging) = stillest(roles.map(role => SceneMoment { cast: [role], walk_ms: 1000 }))
  expect staging.map(placed => placed[0].mark) == [0, 0, 0, 1, 2]
  expect added_crosses(scene, staging).size == 1
}

test "it gives up on a scene that has no staging without its holds either" {
  roles = [pinned(ana, 0), free(ana, 0), pinned(ana, 2)]
  plot = Plot(studio_scene(roles.map(role => SceneMoment { cast: [role] })))
  var trial = HoldTrial.holding(plot, [1, 2])
  trial.find(plot, 10_000)
  expect trial.draft() is none and trial.phase is :gave_up
}
