import ./scene { SceneMoment }
import ./studio { Studio, ana, at, ben, cy, free, held, pinned, studio_scene }

with StageModel = Studio {}

// Ana signs to Ben from the back row, while Cy stands by.
fn cue_scene() -> Scene {
  cast: List<Role> = [free(ana, 7), free(ben, 8), free(cy, 2)]
  studio_scene([SceneMoment { cast, lines: [Line { signer: ana, cued: [ben] }] }])
}

test "a staging has the scene's moments and cast, on its marks" {
  expect is_sound(cue_scene(), [[at(ana, 7), at(ben, 8), at(cy, 2)]])
  expect not is_sound(cue_scene(), [])
  expect not is_sound(cue_scene(), [[at(ana, 7), at(ben, 8)]])
  expect not is_sound(cue_scene(), [[at(ana, 7), at(cy, 8), at(ben, 2)]])
  expect not is_sound(cue_scene(), [[at(ana, 7), at(ben, 8), at(cy, 9)]])
}

test "two actors can't share a mark" {
  expect not is_sound(cue_scene(), [[at(ana, 7), at(ben, 8), at(cy, 8)]])
}

test "every seat has to see the signer" {
  expect not is_sound(cue_scene(), [[at(ana, 7), at(ben, 8), at(cy, 1)]])
  expect not is_sound(cue_scene(), [[at(ana, 7), at(ben, 4, :upstage), at(cy, 2)]])
  expect not is_sound(cue_scene(), [[at(ana, 7, :upstage), at(ben, 8), at(cy, 2)]])
}

test "a cued actor has to see the signer" {
  expect not is_sound(cue_scene(), [[at(ana, 7), at(ben, 8, :left), at(cy, 2)]])
  expect not is_sound(cue_scene(), [[at(ana, 6), at(ben, 8), at(cy, 7)]])
}

test "a line isn't seen if its signer or a cued actor is missing" {
  line = each(Line { signer: cy }, Line { signer: ana, cued: [cy] })
  scene = studio_scene([SceneMoment { cast: [free(ana, 7)], lines: [line] }])
  expect not is_sound(scene, [[at(ana, 7)]])
}

test "a pin holds just what it names" {
  role = Role {
    sketch: at(ana, 4),
    is_mark_pinned: each(false, true),
    is_facing_pinned: each(false, true),
  }

  scene = studio_scene([SceneMoment { cast: [role] }])
  expect is_sound(scene, [[at(ana, 5)]]) == not role.is_mark_pinned
  expect is_sound(scene, [[at(ana, 4, :left)]]) == not role.is_facing_pinned
}

test "a walk may take all the time that's allowed, and no more" {
  scene = studio_scene([
    SceneMoment { cast: [pinned(ana, 0)] },
    SceneMoment { cast: [free(ben, 8), free(ana, 0)], walk_ms: 2000 },
  ])

  expect is_sound(scene, [[at(ana, 0)], [at(ben, 8), at(ana, 4)]])
  expect not is_sound(scene, [[at(ana, 0)], [at(ben, 8), at(ana, 5)]])
}

test "an actor who's held may turn, and only the others may move" {
  scene = studio_scene([
    SceneMoment { cast: [free(ana, 0), free(ben, 8)] },
    SceneMoment { cast: [free(ben, 8), held(ana, 0)], walk_ms: 9000 },
  ])

  expect is_sound(scene, [[at(ana, 1), at(ben, 8)], [at(ben, 7), at(ana, 1, :left)]])
  expect not is_sound(scene, [[at(ana, 1), at(ben, 8)], [at(ben, 8), at(ana, 0)]])
}
