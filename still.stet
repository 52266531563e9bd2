// Stages a scene as if the director held everyone whom the sketch keeps on one mark.
//
// At a high price, the cheapest staging is this one or close to it. A sweep seldom finds it, since
// it chooses each mark before it has seen the lines that the mark will have to suit. A search with
// stands tries a mark against them all. What it finds is only a suggestion, so no proof rests on
// it.

import ./choices { Choices }
import ./closest { Closest }
import ./draft { Draft, steps_per_patch }
import ./obstacle { Obstacle }
import ./plot { Plot }
import ./scene { Scene }
import ./search { Search, SearchTime, TimeIsUp }

pub type Still {
  // It has the parts of the director's own plot, with more of them held.
  plot: Plot,
  choices: Choices,
  search: Search,
  pub readonly draft: Draft? = none,
  // It's none once the draft is the closest that the holds allow.
  closest: Closest?,
}

pub fn Still.new(original: Plot) -> Still {
  var scene = original.scene
  for at, edit moment in scene.moments {
    for i, part in original.parts_in(at) {
      if original.cross_cost(part) > 0 { moment.cast[i].is_held = true }
    }
  }

  Still.of(scene)
}

fn Still.of(scene: Scene) -> Still {
  plot = Plot(scene) catch _ { panic("only those who were on stage before are held") }
  Still {
    plot,
    choices: Choices(plot),
    search: Search(plot, plot.all_parts()),
    closest: Closest(plot),
  }
}

// Carries on for a time that's in proportion to `effort`. Fails if the time runs out.
pub fn Still.run(edit self, original: Plot, effort: Int) {
  claim fails == (SearchTime.has_time_left returned false)

  var steps = effort * steps_per_patch * @plot.scene.moments.size
  while @draft is none {
    match @search.run(@plot, edit @choices, edit steps) {
      :found => @draft = Draft(@plot, @search.solution(@plot, edit @choices))
      :exhausted(obstacles) => self = Still.of(with_a_hold_less(original, @plot.scene, obstacles))
      :paused => return
      :out_of_time => fail TimeIsUp {}
    }
  }

  edit draft = @draft else return
  edit closest = @closest else return
  match closest.take_turn(@plot, edit @choices, edit draft, effort) {
    :finished => @closest = none
    :paused => {}
    :out_of_time => fail TimeIsUp {}
  }
}

// The original has a staging, so what rules this scene out has to name a hold that was added.
fn with_a_hold_less(original: Plot, take scene: Scene, obstacles: [Obstacle]) -> Scene {
  added = obstacles.filter_map(obstacle => {
    :broken_hold(hold) = obstacle else return none
    if original.parts[original.part_of(hold.moment, hold.actor)].role.is_held { none } else { hold }
  })

  hold = added.get(added.size / 2)
    else panic("the stage model cleared a view when a bystander was added")
  for edit role in scene.moments[hold.moment].cast {
    if role.sketch.actor == hold.actor { role.is_held = false }
  }

  scene
}
