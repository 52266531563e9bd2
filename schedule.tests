import ./dice { Dice }
import ./model { StageModel }
import ./scene { Role, Scene, SceneMoment }
import ./studio { StepLimit }

with StageModel = Dice {}, SearchTime = StepLimit {}

test "jostling ends at once if the best staging costs nothing" {
  moment = SceneMoment { cast: [Role { sketch: Placement { actor: 0, mark: 0, facing: :left } }] }
  plot = Plot(Scene { actors: ["Ana"], marks: ["A1", "B1"], seats: [], moments: [moment] })
  var calm = Calm(Draft.of(plot, [[moment.cast[0].sketch]])), jostles = 0
  SearchTime.steps_left = 10
  jostle_best(plot, edit calm, edit jostles, 1)
}
