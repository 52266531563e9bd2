import ./model { StageModel }
import ./scene { Line }
import ./studio { Studio, ana, at, ben, cy, free, held, pinned, studio_scene }

with StageModel = Studio {}

// Ana is pinned, and signs to Ben in the second of three moments. Cy is held there.
fn cue_scene() -> Scene {
  quiet = SceneMoment { cast: [pinned(ana, 7), free(ben, 8), free(cy, 2)], walk_ms: 1000 }
  cue = SceneMoment {
    cast: [pinned(ana, 7), free(ben, 8), held(cy, 2)],
    lines: [Line { signer: ana, cued: [ben] }],
    walk_ms: 2000,
  }

  studio_scene([quiet, cue, quiet])
}

fn good_moment() -> List<Placement> { [at(ana, 7), at(ben, 8), at(cy, 2)] }

fn refusal(start: [List<Placement>]) -> Text {
  check_start(cue_scene(), start) catch bad { return describe_misfit(bad) }
  "it fits"
}

fn with_cue(placed: List<Placement>) -> Text { refusal([good_moment(), placed, good_moment()]) }

test "a start needn't be near the sketch, and may turn a bystander" {
  expect with_cue([at(ana, 7), at(ben, 5, :upstage), at(cy, 2, :left)]) == "it fits"
}

test "a start has just the scene's moments" {
  expect refusal([]) == "moments[0]: this moment is missing from the start"
  expect refusal(List.filled(2, good_moment()))
    == "moments[2]: this moment is missing from the start"
  expect refusal(List.filled(5, good_moment()))
    == "moments[3]: this moment is in the start but not in the scene"
}

test "each moment has just its cast, in order" {
  (a, b, c) = (at(ana, 7), at(ben, 8), at(cy, 2))
  expect with_cue([a, c]) == "moments[1]: actor 1 is left out of the start"
  expect with_cue([a, b]) == "moments[1]: actor 2 is left out of the start"
  expect with_cue([b, a, c]) == "moments[1]: actor 0 is out of the cast's order in the start"
  expect with_cue([a, at(3, 0), b, c]) == "moments[1]: actor 3 is in the start but not in the cast"
  expect with_cue([a, b, c, b]) == "moments[1]: actor 1 is in the start twice"
}

test "each actor has a mark of their own, and keeps their pins" {
  expect with_cue([at(ana, 7), at(ben, 9), at(cy, 2)])
    == "moments[1]: actor 1 is on a mark in the start that the scene doesn't have"
  expect with_cue([at(ana, 7), at(ben, 7), at(cy, 2)])
    == "moments[1]: actor 1 shares a mark in the start"
  expect with_cue([at(ana, 6), at(ben, 8), at(cy, 2)])
    == "moments[1]: actor 0 is off their pinned mark in the start"
  expect with_cue([at(ana, 7, :left), at(ben, 8), at(cy, 2)])
    == "moments[1]: actor 0 is turned from their pinned facing in the start"
}

test "a move is blamed on the moment that it leads to, and on a hold before a walk" {
  expect with_cue([at(ana, 7), at(ben, 8), at(cy, each(5, 6))])
    == "moments[1]: actor 2 is held but changes marks in the start"
  expect with_cue([at(ana, 7), at(ben, 6), at(cy, 2)])
    == "moments[2]: actor 1 can't get to their mark in time in the start"
}

test "a lost line is blamed on its signer" {
  expect with_cue([at(ana, 7), each(at(ben, 4, :upstage), at(ben, 8, :left)), at(cy, 2)])
    == "moments[1]: actor 0 signs a line that a seat or a cued actor can't see in the start"
}

test "a broken rule is named before a later moment that's missing" {
  expect refusal([[at(ana, 7), at(ben, 2), at(cy, 2)]])
    == "moments[0]: actor 2 shares a mark in the start"
}
