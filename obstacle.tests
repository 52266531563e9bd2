import ./studio { ana, at, ben, cy, studio_scene }

// Ben, on C3, has lost a line of Ana's, on A1.
fn lost_cue(sight: Sight) -> Text {
  lost = LostLine { moment: 0, viewer: :actor(at(ben, 8)), signer: at(ana, 0), sight, blockers: [] }
  describe(studio_scene([]), :lost_line(lost))
}

test "each way of losing a line has its sentence" {
  expect lost_cue(:hands_hidden) == "Moment 1: Ben (on C3) can't see the hands of Ana (on A1)."
  expect lost_cue(:face_hidden) == "Moment 1: Ben (on C3) can't see the face of Ana (on A1)."
  expect lost_cue(:signer_turned_away) == "Moment 1: Ana (on A1) is turned away from Ben (on C3)."
  expect lost_cue(:viewer_turned_away) == "Moment 1: Ben (on C3) is turned away from Ana (on A1)."
  expect lost_cue(:too_far) == "Moment 1: Ben (on C3) is too far from Ana (on A1)."
}

test "every blocker is named" {
  var scene = studio_scene([])
  scene.actors.push("Di")
  blockers: List<Bystander> = [Bystander { actor: cy, mark: 1 }, Bystander { actor: 3, mark: 4 }]
  lost = LostLine { moment: 0, viewer: :seat(1), signer: at(ana, 7), sight: :face_hidden, blockers }
  expect describe(scene, :lost_line(lost))
    == "Moment 1: seat B can't see the face of Ana (on B3), because of Cy (on B1) and Di (on B2)."
}
