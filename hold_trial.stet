// Stages a scene as if the director held more of its actors.
//
// A search with stands tries a mark against all the lines that it will have to suit, so it finds
// stagings that are missed by choosing marks moment by moment. What it finds is only a suggestion,
// so no proof rests on it.

import ./choices { Choices }
import ./draft { Draft, steps_per_patch }
import ./nearest { Nearest }
import ./obstacle { Obstacle }
import ./plot { PartId, Plot }
import ./scene { Scene }
import ./search { Search }
import ./time_limit { SearchTime }

type Phase =
  // There's no staging yet.
  | searching(Search)
  // The draft is being brought nearer to the sketch.
  | improving(Draft, Nearest)
  // The draft is the nearest that the holds allow.
  | finished(Draft)
  // The scene has no staging, even without the holds that were added.
  | gave_up

pub type HoldTrial {
  // It has the parts of the director's own plot, with more of them held.
  plot: Plot,
  choices: Choices,
  phase: Phase,
}

// Holds everyone whom the sketch keeps on one mark. At a high price, the cheapest staging is this
// one or close to it.
pub fn HoldTrial.new(original: Plot) -> HoldTrial {
  HoldTrial.holding(original, original.all_parts().filter(part => original.cross_cost(part) > 0))
}

// None of these parts may be an entrance.
pub fn HoldTrial.holding(original: Plot, parts: [PartId]) -> HoldTrial {
  var scene = original.scene
  held = Set.of(parts)
  for at, edit moment in scene.moments {
    for i, part in original.parts_in(at) {
      if held.has(part) { moment.cast[i].is_held = true }
    }
  }

  HoldTrial.of(scene)
}

fn HoldTrial.of(scene: Scene) -> HoldTrial {
  plot = Plot(scene) catch _ { panic("only those who were on stage before are held") }
  HoldTrial { plot, choices: Choices(plot), phase: :searching(Search(plot, plot.all_parts())) }
}

pub fn HoldTrial.draft(self) -> read Draft? {
  match @phase {
    :improving(draft, _) | :finished(draft) => draft
    :searching(_) | :gave_up => none
  }
}

// Looks for a first draft, for about this many steps. Fails if the time runs out.
pub fn HoldTrial.find(edit self, original: Plot, allowed: Int) {
  claim fails == (SearchTime.has_time_left returned false)

  var steps = allowed
  while edit @phase is :searching(search) {
    match search.run(@plot, edit @choices, edit steps) {
      :found => {
        draft = Draft(@plot, search.solution(@plot, edit @choices))
        @phase = :improving(draft, Nearest(@plot))
      }
      :exhausted(obstacles) => match with_a_hold_less(original, copy @plot.scene, obstacles) {
        some(scene) => self = HoldTrial.of(scene)
        none => @phase = :gave_up
      }
      :paused => return
    }
  }
}

// Carries on for a time that's in proportion to `effort`. Fails if the time runs out.
pub fn HoldTrial.run(edit self, original: Plot, effort: Int) {
  claim fails == (SearchTime.has_time_left returned false)

  @find(original, effort * steps_per_patch * @plot.scene.moments.size)
  if edit @phase is :improving(draft, nearest)
      and nearest.run_and_polish(@plot, edit @choices, edit draft, effort) is :finished {
    @phase = :finished(draft)
  }
}

// Returns none if the obstacles name no hold that was added, and so rule the original out too.
fn with_a_hold_less(original: Plot, take scene: Scene, obstacles: [Obstacle]) -> Scene? {
  added = obstacles.filter_map(obstacle => {
    :broken_hold(hold) = obstacle else return none
    if original.parts[original.part_of(hold.moment, hold.actor)].role.is_held { none } else { hold }
  })

  hold = try added.get(added.size / 2)
  for edit role in scene.moments[hold.moment].cast {
    if role.sketch.actor == hold.actor { role.is_held = false }
  }

  scene
}
