import ./obstacle { sentences }
import ./plain
import ./scene { Actor, Line, Mark, Milliseconds, Role, SceneMoment }
import ./studio { StepLimit, Studio, ana, at, ben, cy, free, held, pinned, studio_scene }
import ./model { Bystander, Sight, StageModel, Viewer }

with StageModel = Studio {}, SearchTime = StepLimit {}

fn explained(moments: List<SceneMoment>) -> List<Text> {
  scene = studio_scene(moments)
  sentences(scene, explain(scene))
}

test "a sketch that works has no obstacles" {
  lines: List<Line> = [Line { signer: ana, cued: [ben] }]
  expect explained([SceneMoment { cast: [free(ana, 7), free(ben, 8)], lines }]) == []
}

test "a blocked seat is explained by the blocker alone, and once" {
  cast = [free(ben, 8), free(ana, 7), free(cy, 4)]
  expect explained([SceneMoment { cast, lines: [Line { signer: ana }, Line { signer: ana }] }])
    == ["Moment 1: seat B can't see the hands of Ana (on B3), because of Cy (on B2)."]
}

test "each actor who hides a signer is named" {
  cast = [free(ana, 7), free(ben, 4), free(cy, 1)]
  expect explained([SceneMoment { cast, lines: [Line { signer: ana }] }]) == [
    "Moment 1: seat B can't see the hands of Ana (on B3), because of Ben (on B2).",
    "Moment 1: seat B can't see the hands of Ana (on B3), because of Cy (on B1).",
  ]
}

test "a cue that's missed on an empty stage blames no bystander" {
  cast = [free(ana, 7), free(ben, 2), free(cy, 8)]
  expect explained([SceneMoment { cast, lines: [Line { signer: ana, cued: [ben] }] }])
    == ["Moment 1: Ben (on C1) is turned away from Ana (on B3)."]
}

test "each of a signer's lines has to reach its own cued actors" {
  cast = [free(ana, 7), free(ben, 8), free(cy, 2)]
  lines: List<Line> = [Line { signer: ana, cued: [ben] }, Line { signer: ana, cued: [cy] }]
  moment = SceneMoment { cast, lines: each(lines, lines.reversed()) }
  expect explained([moment]) == ["Moment 1: Cy (on C1) is turned away from Ana (on B3)."]
  expect staged([moment]).moments == [[at(ana, 7), at(ben, 8), at(cy, 2, :right)]]
}

test "every obstacle is listed, moment by moment" {
  expect explained([
    SceneMoment { cast: [free(ana, 0), free(ben, 0)] },
    SceneMoment { cast: [free(ben, 1), free(ana, 8)], walk_ms: 1500 },
  ])
    == [
      "Moment 1: Ana and Ben are both on A1.",
      "Moment 2: Ana needs 4 s to get from A1 to C3, and has 1.5 s.",
    ]
}

test "an actor who has been off stage may come back anywhere" {
  expect explained([
    SceneMoment { cast: [free(ana, 0)] },
    SceneMoment { cast: [] },
    SceneMoment { cast: [free(ana, 8)] },
  ]) == []
}

test "a scene that makes no sense isn't explained" {
  expect explained([SceneMoment { cast: [free(ana, 9)] }]) fails BadScene {
    mistake: :unknown_mark,
    ..,
  }
}

fn staged(moments: List<SceneMoment>) -> Staging {
  :staged(staging) = stage(studio_scene(moments)) else panic("it wasn't staged")
  staging
}

fn refused(moments: List<SceneMoment>) -> List<Text> {
  scene = studio_scene(moments)
  :impossible(obstacles) = stage(scene) else panic("it wasn't found impossible")
  sentences(scene, obstacles)
}

test "a scene with nobody in it is staged" {
  expect staged([]).moments == []
  expect staged([SceneMoment { cast: [] }]).moments == [[]]
}

test "a bystander steps out of the way" {
  staging =
    staged([SceneMoment { cast: [free(cy, 1), pinned(ana, 7)], lines: [Line { signer: ana }] }])
  expect staging.moments == [[at(cy, 0), at(ana, 7)]] and staging.cost == 1000
}

test "an actor turns to see a cue" {
  lines: List<Line> = [Line { signer: ana, cued: [ben] }]
  expect staged([SceneMoment { cast: [pinned(ana, 4), free(ben, 2)], lines }]).moments
    == [[at(ana, 4, :downstage), at(ben, 2, :down_right)]]
}

test "one actor moves, and not two, though the signer was placed first" {
  cast = [free(ana, 7), free(ben, 4), free(cy, 1)]
  staging = staged([SceneMoment { cast, lines: [Line { signer: ana }] }])
  expect staging.cost == 1000 and staging.moments[0][1..] == [at(ben, 4), at(cy, 1)]
}

test "an actor sets off early for a pin in a later moment" {
  staging = staged([
    SceneMoment { cast: [free(ana, 0)] },
    SceneMoment { cast: [free(ana, 0)], walk_ms: 1000 },
    SceneMoment { cast: [pinned(ana, 2)], walk_ms: 0 },
  ])

  expect staging.moments == [[at(ana, 1)], [at(ana, 2)], [at(ana, 2)]]
}

test "troubles in different moments don't multiply the work" {
  SearchTime.steps_left = 20_000
  cast = [free(ana, 7), free(ben, 4), free(cy, 1)]
  staging =
    staged(List.filled(40, SceneMoment { cast, lines: [Line { signer: ana }], walk_ms: 4000 }))
  expect staging.is_closest and staging.cost == 40 * 1000
}

test "an actor who has no time to walk still turns for each moment" {
  cast = [pinned(ana, 3), free(ben, 1), pinned(cy, 5)]
  moments = [ana, cy].map(signer => SceneMoment { cast, lines: [Line { signer, cued: [ben] }] })
  scene = Scene { ..studio_scene(moments + moments), seats: [] }
  :staged(staging) = stage(scene) else panic("it wasn't staged")
  turns: List<Placement> = [at(ben, 1, :down_right), at(ben, 1, :down_left)]
  expect staging.is_closest and staging.moments.map(placed => placed[1]) == turns + turns
}

test "a long talk without a step is staged in steps that are in proportion to it" {
  SearchTime.steps_left = 200 * 400
  cast = [free(ana, 7), free(ben, 4), free(cy, 2)]
  moments = [ana, ben].map(signer => SceneMoment { cast, lines: [Line { signer, cued: [cy] }] })
  staging = staged(List.filled_by(200, at => moments[at % 2]))
  expect staging.is_closest and staging.cost == 100 * staged(moments).cost
}

test "someone who can walk while the others stand isn't sent too far" {
  // Only Cy has time for a step. He's sketched two apart, and Ben has to get out of Ana's way.
  moments = List.filled_by(4, at => SceneMoment {
    cast: [pinned(ana, 7), free(ben, 4), free(cy, at % 2 * 2 + 6)],
    lines: [Line { signer: ana, cued: [ben] }],
    walk_ms: 999,
  })

  with StageModel = QuickCy {} {
    scene = studio_scene(moments)
    expect stage(scene) is :staged(staging)
      and staging.is_closest
      and staging.cost == plain.least_cost(scene, :all)
  }
}

// The studio, with Cy twice as fast as the others.
data QuickCy {}

QuickCy is StageModel {
  fn look(
    self,
    context: u64,
    moment: Size,
    viewer: Viewer,
    signer: Placement,
    bystanders: [Bystander],
  ) -> Sight {
    with StageModel = Studio {} { StageModel.look(context, moment, viewer, signer, bystanders) }
  }

  fn walk_time(
    self,
    context: u64,
    moment: Size,
    actor: Actor,
    from: Mark,
    to: Mark,
  ) -> Milliseconds? {
    ms = try with StageModel = Studio {} { StageModel.walk_time(context, moment, actor, from, to) }
    if actor == cy { ms / 2 } else { ms }
  }
}

test "a clash late in a long stand is explained without the moments before it" {
  still = SceneMoment { cast: [free(ana, 0)] }
  pins = [SceneMoment { cast: [pinned(ana, 0)] }, still, SceneMoment { cast: [pinned(ana, 1)] }]
  expect refused(List.filled(30, still) + pins) == [
    "Moment 31: Ana is pinned to A1.",
    "Moment 32: Ana needs 1 s to get from A1 to B1, and has 0 s.",
    "Moment 33: Ana needs 1 s to get from A1 to B1, and has 0 s.",
    "Moment 33: Ana is pinned to B1.",
  ]
}

test "an impossible scene is explained by just the demands that clash" {
  cast = [free(ben, 0), pinned(ana, 7), pinned(cy, 4)]
  expect refused([
    SceneMoment { cast: [free(ana, 0), free(ben, 0)] },
    SceneMoment { cast, lines: [Line { signer: ana }], walk_ms: 9000 },
  ])
    == [
      "Moment 2: seat B can't see the hands of Ana (on B3), because of Cy (on B2).",
      "Moment 2: Cy is pinned to B2.",
      "Moment 2: Ana is pinned to B3.",
      "Moment 2: Ana is pinned facing downstage.",
    ]
}

test "pins that are too far apart are explained by the walks between them" {
  expect refused([
    SceneMoment { cast: [pinned(ana, 0)] },
    SceneMoment { cast: [free(ana, 1)], walk_ms: 1000 },
    SceneMoment { cast: [pinned(ana, 8)], walk_ms: 2000 },
  ])
    == [
      "Moment 1: Ana is pinned to A1.",
      "Moment 2: Ana needs 2 s to get from A1 to C1, and has 1 s.",
      "Moment 3: Ana needs 3 s to get from B1 to C3, and has 2 s.",
      "Moment 3: Ana is pinned to C3.",
    ]
}

test "with no time, even an impossible scene isn't called impossible" {
  SearchTime.steps_left = 0
  scene = studio_scene([SceneMoment { cast: [pinned(ana, 0), pinned(ben, 0)] }])
  expect stage(scene) == :out_of_time([])
}

test "a dead end is still reported if the time runs out in a later moment" {
  SearchTime.steps_left = 30
  blocked = SceneMoment { cast: [free(ana, 7), pinned(cy, 4)], lines: [Line { signer: ana }] }
  scene = studio_scene([blocked] + List.filled(20, SceneMoment { cast: [free(ben, 0)] }))
  :out_of_time(obstacles) = stage(scene) else panic("the time didn't run out")
  expect sentences(scene, obstacles) == [
    "Moment 1: seat B can't see the hands of Ana (on B3), because of Cy (on B2).",
    "Moment 1: Cy is pinned to B2.",
  ]
}

test "a moment that's impossible by itself is explained without the walks that lead to it" {
  crowd = [pinned(ana, 7, :upstage), free(ben, 0), free(cy, 2)]
  expect refused([
    SceneMoment { cast: [pinned(ana, 0)] },
    SceneMoment { cast: crowd, lines: [Line { signer: ana }] },
  ])
    == [
      "Moment 2: Ana (on B3) is turned away from seat A.",
      "Moment 2: Ana is pinned to B3.",
      "Moment 2: Ana is pinned facing upstage.",
    ]
}

test "too many actors for the marks is seen at once" {
  SearchTime.steps_left = 10
  scene = Scene {
    actors: List.filled_by(20, actor => "actor {actor}"),
    marks: List.filled_by(19, mark => "mark {mark}"),
    seats: [],
    moments: [SceneMoment { cast: List.filled_by(20, actor => free(actor, 0)) }],
  }

  :impossible(obstacles) = stage(scene) else panic("it wasn't found impossible")
  expect sentences(scene, obstacles) == ["Moment 1: 20 actors are on stage, which has 19 marks."]
}

test "a sketch that moves a held actor is explained by the hold, and by a walk that's too long" {
  walk_ms: u32 = each(999, 1000)
  moments = [SceneMoment { cast: [free(ana, 0)] }, SceneMoment { cast: [held(ana, 1)], walk_ms }]
  var expected: List<Text> = ["Moment 2: Ana is held, and can't move from A1 to B1."]
  if walk_ms < 1000 {
    expected.push("Moment 2: Ana needs 1 s to get from A1 to B1, and has 0.999 s.")
  }

  expect explained(moments) == expected
  expect staged(moments).moments == [[at(ana, 0)], [at(ana, 0)]]
}

test "a pin anywhere in a run of holds fixes the whole run" {
  var moments = List.filled(5, SceneMoment { cast: [held(ana, 0)], walk_ms: 9000 })
  moments[0].cast[0].is_held = false
  edit role = moments[each(0..5)].cast[0]
  (role.sketch.mark, role.is_mark_pinned) = (8, true)
  expect staged(moments).moments.all(placed => placed == [at(ana, 8)])
}

test "a hold that rules a scene out is named as a hold, whatever time there is to walk" {
  walk_ms: u32 = each(0, 9000)
  expect refused([
    SceneMoment { cast: [pinned(ana, 0)] },
    SceneMoment { cast: [held(ana, 0)], walk_ms },
    SceneMoment { cast: [Role { ..pinned(ana, 1), is_held: true }], walk_ms },
  ]).sorted()
    == [
      "Moment 1: Ana is pinned to A1.",
      "Moment 2: Ana is held, and can't move from A1 to B1.",
      "Moment 3: Ana is held, and can't move from A1 to B1.",
      "Moment 3: Ana is pinned to B1.",
    ]
}

test "an actor who isn't in the moment before can't be held" {
  both = SceneMoment { cast: [free(ana, 0), free(ben, 1)] }
  var scene = studio_scene([both, SceneMoment { cast: [free(ben, 1)] }, both])
  (moment, actor) = each((0, ben), (2, ana))
  scene.moments[moment].cast[actor].is_held = true
  expect stage(scene) fails bad and bad == BadScene { moment, actor, mistake: :held_on_entrance }
  expect explain(scene) fails bad and bad == BadScene { moment, actor, mistake: :held_on_entrance }
}

test "an actor steps aside for one line just if that's worth two crosses" {
  alone = SceneMoment { cast: [free(cy, 1)], walk_ms: 1000 }
  blocked = SceneMoment {
    ..alone,
    cast: [free(cy, 1), pinned(ana, 7)],
    lines: [Line { signer: ana }],
  }

  (price, cost, crosses) =
    each((0, 1000, 2), (999, 2998, 2), (1001, 3000, 0), (4_294_967_295, 3000, 0))
  scene = Scene { ..studio_scene([alone, blocked, alone]), cross_cost_ms: u32(price) }
  :staged(staging) = stage(scene) else panic("it wasn't staged")
  expect staging.is_closest and staging.cost == cost and staging.added_crosses.size == crosses
}

// Cy is sketched in Ana's way, and a step to either side mends that.
fn blocked_pair() -> Scene {
  studio_scene([SceneMoment { cast: [pinned(ana, 7), free(cy, 1)], lines: [Line { signer: ana }] }])
}

test "a start comes back on a tie" {
  start: List<List<Placement>> = [[at(ana, 7), at(cy, each(0, 2))]]
  staging = stage_from(blocked_pair(), start)
  expect staging.moments == start and staging.cost == 1000 and staging.is_closest
}

test "a bystander whom a start turns is turned back just if there's time and that costs less" {
  start: List<List<Placement>> = [[at(ana, 7), at(cy, 2, :left)]]
  expect stage_from(Scene { ..blocked_pair(), turn_cost_ms: 0 }, start).moments == start

  staging = stage_from(blocked_pair(), start)
  expect staging.cost == 1000 and staging.moments[0][1].facing == :downstage

  SearchTime.steps_left = 0
  expect stage_from(blocked_pair(), start)
    == Staging { moments: start, cost: 1500, is_closest: false, added_crosses: [] }
}

test "a sketch that works outranks a start, even on a tie, unless there's no time at all" {
  scene = Scene { ..studio_scene([SceneMoment { cast: [free(ana, 0)] }]), turn_cost_ms: 0 }
  start: List<List<Placement>> = [[at(ana, each(0, 8), :left)]]
  expect stage_from(scene, start).moments == [[at(ana, 0)]]

  SearchTime.steps_left = 0
  expect stage_from(scene, start).moments == start
}

test "a start that loses a line doesn't come back, even with no time at all" {
  SearchTime.steps_left = each(0, 1000)
  expect stage_from(blocked_pair(), [[at(ana, 7), at(cy, 1)]]) fails BadStart {
    moment: 0,
    actor: some(0),
    misfit: :lost_line,
  }
}

test "a mistake in the scene is reported before one in the start" {
  scene = studio_scene([SceneMoment { cast: [free(ana, 0)] }, SceneMoment { cast: [free(ana, 9)] }])
  expect stage_from(scene, []) fails BadScene { moment: 1, mistake: :unknown_mark, .. }
}

test "a scene with nobody in it may have a start" {
  expect stage_from(studio_scene([]), []).is_closest
  expect stage_from(studio_scene([SceneMoment { cast: [] }]), [[]]).moments == [[]]
}
