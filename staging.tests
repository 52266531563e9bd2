import ./obstacle { describe }
import ./scene { Line, SceneMoment }
import ./studio { Studio, ana, ben, cy, free, studio_scene }
import ./model { StageModel }

with StageModel = Studio {}

fn sentences(scene: Scene, obstacles: [Obstacle]) -> List<Text> {
  obstacles.map(obstacle => describe(scene, obstacle))
}

fn explained(moments: List<SceneMoment>) -> List<Text> {
  scene = studio_scene(moments)
  sentences(scene, explain(scene))
}

test "a sketch that works has no obstacles" {
  lines: List<Line> = [Line { signer: ana, cued: [ben] }]
  expect explained([SceneMoment { cast: [free(ana, 7), free(ben, 8)], lines }]) == []
}

test "a blocked seat is explained by the blocker alone, and once" {
  cast = [free(ben, 8), free(ana, 7), free(cy, 4)]
  expect explained([SceneMoment { cast, lines: [Line { signer: ana }, Line { signer: ana }] }])
    == ["Moment 1: seat B can't see the hands of Ana (on B3), because of Cy (on B2)."]
}

test "a cue that's missed on an empty stage blames no bystander" {
  cast = [free(ana, 7), free(ben, 2), free(cy, 8)]
  expect explained([SceneMoment { cast, lines: [Line { signer: ana, cued: [ben] }] }])
    == ["Moment 1: Ben (on C1) is turned away from Ana (on B3)."]
}

test "every obstacle is listed, moment by moment" {
  expect explained([
    SceneMoment { cast: [free(ana, 0), free(ben, 0)] },
    SceneMoment { cast: [free(ben, 1), free(ana, 8)], walk_ms: 1500 },
  ])
    == [
      "Moment 1: Ana and Ben are both on A1.",
      "Moment 2: Ana needs 4 s to get from A1 to C3, and has 1.5 s.",
    ]
}

test "an actor who has been off stage may come back anywhere" {
  expect explained([
    SceneMoment { cast: [free(ana, 0)] },
    SceneMoment { cast: [] },
    SceneMoment { cast: [free(ana, 8)] },
  ]) == []
}

test "a scene that makes no sense isn't explained" {
  expect explained([SceneMoment { cast: [free(ana, 9)] }]) fails BadScene {
    mistake: :unknown_mark,
    ..,
  }
}
