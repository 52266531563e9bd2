import ./dice { Dice, random_talk }
import ./obstacle { sentences }
import ./scene { Role, SceneMoment }
import ./studio { StepLimit, Studio, ana, ben, free, held, pinned, studio_scene }
import ./time_limit { SearchTime, TimeIsUp }

with StageModel = Studio {}, SearchTime = StepLimit {}

test "an actor is held if they were on stage before, and have no time for a step" {
  plot = Plot(studio_scene([
    SceneMoment { cast: [free(ana, 0)] },
    SceneMoment { cast: [free(ben, 1), free(ana, 0)] },
    SceneMoment { cast: [free(ana, 8)], walk_ms: 999 },
    SceneMoment { cast: [free(ana, 8)], walk_ms: 1000 },
  ]))

  holds = Holds.survey(plot)
  expect plot.all_parts().filter(part => holds.has(part)) == [2, 3]
  expect plot.all_parts().filter_map(part => holds.after(plot, part)) == [2, 3]
  expect holds.move_cost(0, 1) == 1000 and holds.move_cost(3, 1) == 3000
}

test "parts are extended along their holds, as far as the moments that are given" {
  still = SceneMoment { cast: [free(ana, 0)] }
  plot =
    Plot(studio_scene([still, still, SceneMoment { ..still, walk_ms: 1000 }, still, still, still]))
  holds = Holds.survey(plot)
  expect holds.extend(plot, [3], 0, 4).sorted() == [2, 3, 4]
  expect holds.extend(plot, [1, 5, 4], 1, 9).sorted() == [1, 2, 3, 4, 5]
}

test "a run ends where the search's parts do" {
  plot = Plot(studio_scene(List.filled(7, SceneMoment { cast: [free(ana, 0)] })))
  expect Holds.survey(plot).runs_among(plot, [6, 5, 0, 1, 3]) == [[5, 6], [0, 1], [3]]
}

fn why_held(earlier: Role, later: Role) -> List<Text> {
  plot = Plot(studio_scene([SceneMoment { cast: [earlier] }, SceneMoment { cast: [later] }]))
  sentences(plot.scene, Holds.survey(plot).why(1).obstacles.map(obstacle => obstacle.value))
}

test "a hold is explained by a walk that the pins allow, or else by the pins" {
  expect why_held(pinned(ana, 0), free(ana, 0))
    == ["Moment 2: Ana needs 1 s to get from A1 to B1, and has 0 s."]
  expect why_held(free(ana, 2), pinned(ana, 2))
    == ["Moment 2: Ana needs 1 s to get from B1 to C1, and has 0 s."]
  expect why_held(pinned(ana, 2), pinned(ana, 2))
    == ["Moment 1: Ana is pinned to C1.", "Moment 2: Ana is pinned to C1."]
}

test "the director's hold binds whatever time there is, and is explained as a hold" {
  moment = SceneMoment { cast: [held(ana, 0), free(ben, 1)], walk_ms: 9000 }
  plot = Plot(studio_scene([SceneMoment { cast: [free(ana, 0), free(ben, 1)] }, moment]))
  holds = Holds.survey(plot)
  expect plot.all_parts().filter(part => holds.has(part)) == [2]
  expect why_held(free(ana, 0), held(ana, 0))
    == ["Moment 2: Ana is held, and can't move from A1 to B1."]
}

test "one walk that the model has time for is enough, even with a walk_ms of 0" (seed: u64) {
  with StageModel = Dice {} {
    plot = Plot(random_talk(seed))
    (scene, holds) = (plot.scene, Holds.survey(plot))
    marks = List.filled_by(scene.marks.size, mark => mark)
    for id, part in plot.parts {
      has_a_walk = marks.any(from => marks.any(to => {
        ms = StageModel.walk_time(scene.context, part.moment, part.role.sketch.actor, from, to)
        from != to and ms is some(needed) and needed <= scene.moments[part.moment].walk_ms
      }))

      expect holds.has(id) == (part.earlier is not none and not has_a_walk)
    }
  }
}

test "a survey stops when the time is up" {
  SearchTime.steps_left = 5
  plot = Plot(studio_scene(List.filled(2, SceneMoment { cast: [free(ana, 0)] })))
  expect Holds.survey(plot) fails TimeIsUp {}
  expect SearchTime.steps_left == -1
}
