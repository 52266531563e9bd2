fn role(actor: Actor, mark: Mark) -> Role {
  Role { sketch: Placement { actor, mark, facing: :downstage } }
}

// The moment under test comes second, after an empty stage.
fn scene_with(cast: List<Role>, lines: List<Line> = []) -> Scene {
  Scene {
    actors: ["Ana", "Ben", "Cy"],
    marks: ["door", "table"],
    seats: [],
    moments: [SceneMoment { cast: [] }, SceneMoment { cast, lines }],
  }
}

test "a sketch may put two actors on one mark" {
  scene_with([role(0, 1), role(2, 1)], [Line { signer: 2, cued: [0] }]).validate()
}

test "a cast has only the scene's actors, once each, on the scene's marks" {
  expect scene_with([role(3, 0)]).validate() fails BadScene {
    moment: 1,
    actor: 3,
    mistake: :unknown_actor,
  }

  expect scene_with([role(0, 2)]).validate() fails BadScene {
    moment: 1,
    actor: 0,
    mistake: :unknown_mark,
  }

  expect scene_with([role(1, 0), role(0, 0), role(1, 1)]).validate() fails BadScene {
    moment: 1,
    actor: 1,
    mistake: :cast_twice,
  }
}

test "a line is between different actors who are on stage" {
  cast: List<Role> = [role(0, 0), role(1, 1)]
  expect scene_with(cast, [Line { signer: 2 }]).validate() fails BadScene {
    moment: 1,
    actor: 2,
    mistake: :signer_off_stage,
  }

  expect scene_with(cast, [Line { signer: 0, cued: [1, 2] }]).validate() fails BadScene {
    moment: 1,
    actor: 2,
    mistake: :cued_off_stage,
  }

  expect scene_with(cast, [Line { signer: 0, cued: [0] }]).validate() fails BadScene {
    moment: 1,
    actor: 0,
    mistake: :cued_by_self,
  }
}

fn message(mistake: Mistake) -> Text { describe_mistake(BadScene { moment: 1, actor: 2, mistake }) }

test message {
  :unknown_actor    => "moments[1]: actor 2 isn't one of the scene's actors"
  :unknown_mark     => "moments[1]: actor 2 is sketched on a mark that the scene doesn't have"
  :cast_twice       => "moments[1]: actor 2 is in the cast twice"
  :signer_off_stage => "moments[1]: actor 2 signs a line but isn't on stage"
  :cued_off_stage   => "moments[1]: actor 2 awaits a cue but isn't on stage"
  :cued_by_self     => "moments[1]: actor 2 awaits their own line"
  :held_on_entrance => "moments[1]: actor 2 is held but isn't in the moment before"
}
