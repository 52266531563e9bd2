import ./model { StageModel }
import ./scene { Line, Role, Scene, SceneMoment }
import ./studio { StepLimit, Studio, ana, at, ben, free, studio_scene }
import ./time_limit { SearchTime }

with StageModel = Studio {}, SearchTime = StepLimit {}

test "a patch frees an actor who has no time to move between two moments" {
  plot =
    Plot(studio_scene([SceneMoment { cast: [free(ana, 0)] }, SceneMoment { cast: [free(ana, 0)] }]))
  far = Choice { placement: at(ana, 8), cost: 4000 }
  var choices = Choices(plot), draft = Draft(plot, Map.of(plot.all_parts(), part => (part, far)))

  draft.polish_moments(plot, edit choices)
  expect draft.staging(plot) == [[at(ana, 8)], [at(ana, 8)]]

  draft.polish_patches(plot, edit choices, 20)
  expect draft.staging(plot) == [[at(ana, 0)], [at(ana, 0)]]
}

test "a patch moves a whole stand, while someone else turns to follow it" {
  cast = [free(ana, 3), Role { sketch: at(ben, 1), is_mark_pinned: true }]
  moment = SceneMoment { cast, lines: [Line { signer: ana, cued: [ben] }] }
  plot = Plot(Scene { ..studio_scene(List.filled(20, moment)), seats: [] })
  far = [
    Choice { placement: at(ana, 5), cost: 2000 },
    Choice { placement: at(ben, 1, :down_left), cost: 250 },
  ]
  var choices = Choices(plot)
  var draft = Draft(plot, Map.of(plot.all_parts(), part => (part, far[part % 2])))
  while choices.holds is none { choices.count_dead_end(plot) }

  expect draft.restage(plot, edit choices, [0]) is :finished
  expect draft.staging(plot).all(placed => placed == [at(ana, 3), at(ben, 1, :down_right)])
}
