import ./dice { Dice, random_scene }
import ./model { StageModel }
import ./obstacle { sentences }
import ./plain
import ./rules { is_sound }
import ./scene { Line, Role, Scene, SceneMoment }
import ./studio { StepLimit, Studio, ana, at, ben, cy, free, pinned, studio_scene }
import ./time_limit { SearchTime }

with StageModel = Studio {}, SearchTime = StepLimit {}

// Turns everyone in a scene's first moment, on their sketched marks.
fn turn_all(scene: Scene) -> (Turning, List<Placement>) {
  plot = Plot(scene)
  var board = plot.sketched_board()
  turning = turn(plot, edit board, 0, plot.parts_in(0), :least_turning)
  (turning, board.places.filter_map(place => place))
}

test "an actor turns as little as it takes to see a cue, and a bystander isn't blamed" {
  cast = [free(ana, 4), free(ben, 2), free(cy, 8)]
  (turning, placed) =
    turn_all(studio_scene([SceneMoment { cast, lines: [Line { signer: ana, cued: [ben] }] }]))
  expect turning.cost == 250 and placed == [at(ana, 4), at(ben, 2, :down_right), at(cy, 8)]
  expect Set.of(turning.reason.culprits.map(culprit => culprit.part)) == Set.of([0, 1])
  expect turning.reason.culprits.all(culprit => culprit.spot.facing is none)
}

test "a pin that keeps an actor from turning is named" {
  cast = [free(ana, 4), pinned(ben, 2)]
  scene = studio_scene([SceneMoment { cast, lines: [Line { signer: ana, cued: [ben] }] }])
  (turning, _) = turn_all(scene)
  expect turning.cost is none
  expect sentences(scene, turning.reason.obstacles.map(obstacle => obstacle.value))[..2] == [
    "Moment 1: Ben (on C1) is turned away from Ana (on B2).",
    "Moment 1: Ben is pinned facing downstage.",
  ]
}

test "those who watch one signer don't multiply the work" {
  SearchTime.steps_left = 200
  watchers: List<Size> = List.filled_by(20, at => at + 1)
  cast = [free(0, 4)] + watchers.map(actor => free(actor, 2))
  var scene = studio_scene([SceneMoment { cast, lines: [Line { signer: 0, cued: watchers }] }])
  scene.actors = List.filled(21, "an actor")
  expect turn_all(scene).0.cost == 20 * 250
}

test "the turns are as small as the plain solver's, or neither finds any" (seed: u64) {
  var scene = random_scene(seed)
  scene.moments.truncate(1)
  if scene.moments[0].cast.size > scene.marks.size { return }
  for i, edit role in scene.moments[0].cast { (role.sketch.mark, role.is_mark_pinned) = (i, true) }

  with StageModel = Dice {} {
    (turning, placed) = turn_all(scene)
    expect turning.cost == plain.least_cost(scene, :all)
    if turning.cost is some(cost) {
      expect is_sound(scene, [placed]) and plain.distance(scene, 0, placed) == cost
    }
  }
}
