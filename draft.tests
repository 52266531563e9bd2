import ./model { StageModel }
import ./scene { SceneMoment }
import ./search { SearchTime }
import ./studio { StepLimit, Studio, ana, at, free, studio_scene }

with StageModel = Studio {}, SearchTime = StepLimit {}

test "a patch frees an actor who has no time to move between two moments" {
  plot =
    Plot(studio_scene([SceneMoment { cast: [free(ana, 0)] }, SceneMoment { cast: [free(ana, 0)] }]))
  far = Choice { placement: at(ana, 8), cost: 4000 }
  var choices = Choices(plot), draft = Draft(plot, Map.of(plot.all_parts(), part => (part, far)))

  _ = draft.polish_moments(plot, edit choices)
  expect draft.staging(plot) == [[at(ana, 8)], [at(ana, 8)]]

  _ = draft.polish_patches(plot, edit choices, 20)
  expect draft.staging(plot) == [[at(ana, 0)], [at(ana, 0)]]
}
