import ./model { StageModel }
import ./rules { is_sound }
import ./scene { Line, Placement, Role, SceneMoment }
import ./studio { StepLimit, Studio, ana, at, ben, cy, free, pinned, studio_scene }

with StageModel = Studio {}, SearchTime = StepLimit {}

fn draft_of(plot: Plot, edit choices: Choices, staging: [List<Placement>]) -> Draft {
  var solution = Map<PartId, Choice>()
  for part, placement in staging.flat_map(placed => placed) {
    var rank = 0
    while choices.get(plot, part, rank) is some(choice) {
      if choice.placement == placement { solution[part] = choice }
      rank += 1
    }
  }

  Draft(plot, solution)
}

// The first moment passes as it's sketched. Ana's walk then draws her part in it into the trouble
// of the second, where the draft can't be beaten. So she takes the draft's facing, which is free,
// and turns her back on Ben, who's still where the sketch has him.
test "a part whose facing alone has changed is checked against the others again" {
  var scene = studio_scene([
    SceneMoment {
      cast: [Role { sketch: at(ana, 4), is_mark_pinned: true }, free(ben, 5, :right)],
      lines: [Line { signer: ana, cued: [ben] }],
    },
    SceneMoment { cast: [free(ana, 5), pinned(ben, 4), pinned(cy, 5)], walk_ms: 1000 },
  ])

  scene.seats = []
  scene.turn_cost_ms = 0
  plot = Plot(scene)
  var choices = Choices(plot), nearest = Nearest(plot)
  var draft = draft_of(plot, edit choices, [
    [at(ana, 4, :right), at(ben, 1, :upstage)],
    [at(ana, 1), at(ben, 4), at(cy, 5)],
  ])

  expect is_sound(scene, draft.staging(plot))
  expect nearest.run(plot, edit choices, edit draft, 10_000) is :finished
  expect is_sound(scene, draft.staging(plot))
  expect draft.cost_of(plot.all_parts()) == 2000
}
