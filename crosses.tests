import ./scene { Role, SceneMoment }
import ./studio { ana, at, ben, free, studio_scene }

// Ana is alone, and is off stage where she has no mark.
fn solo_crosses(sketched: [Mark?], staged: [Mark?]) -> List<Text> {
  scene = studio_scene(sketched.map(mark => SceneMoment {
    cast: if mark is some(on) { [free(ana, on)] } else { [] },
  }))

  staging: List<List<Placement>> =
    staged.map(mark => if mark is some(on) { [at(ana, on)] } else { [] })
  cross_sentences(scene, added_crosses(scene, staging))
}

test "out and back is two crosses, and staying away is none" {
  expect solo_crosses([0, 0, 0], [0, 1, 0])
    == ["Moment 2: Ana crosses from A1 to B1.", "Moment 3: Ana crosses from B1 to A1."]
  expect solo_crosses([0, 0, 0], [1, 1, 1]) == []
}

test "a move isn't added where the sketch has one too, wherever it ends" {
  expect solo_crosses([0, 1], [each(0, 4), each(0, 1, 8)]) == []
}

test "an entrance isn't a cross" { expect solo_crosses([0, none, 0], [0, none, 8]) == [] }

test "a turn isn't a cross, and a sketched turn doesn't excuse one" {
  scene = studio_scene([
    SceneMoment { cast: [free(ana, 0)] },
    SceneMoment { cast: [free(ana, 0, :left)] },
  ])
  expect added_crosses(scene, [[at(ana, 0)], [at(ana, 0, :right)]]) == []
  expect added_crosses(scene, [[at(ana, 0)], [at(ana, 1, :left)]]).size == 1
}

test "a moment's crosses are in the order of its own cast" {
  cast: List<Role> = [free(ana, 0), free(ben, 8)]
  scene = studio_scene([SceneMoment { cast }, SceneMoment { cast: cast.reversed() }])
  expect added_crosses(scene, [[at(ana, 0), at(ben, 8)], [at(ben, 7), at(ana, 1)]]) == [
    AddedCross { moment: 1, actor: ben, from: 8, to: 7 },
    AddedCross { moment: 1, actor: ana, from: 0, to: 1 },
  ]
}
