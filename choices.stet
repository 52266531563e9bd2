// The placements that each part could take, in order of their distance from the sketch.

import ./model { StageModel }
import ./plot { PartId, Plot }
import ./scene { Facing, Mark, Placement }

// `cost` is the distance from the sketch, in milliseconds of walking.
pub data Choice { placement: Placement, cost: Int }

// A mark that can't be reached from the sketched one is still a choice, since the actor needn't
// ever stand on both. It counts as further than any walk.
export const no_route_cost = 1 << 32

// Most parts keep their sketch, so a part's list is only worked out once that has been ruled out.
pub type Choices { lists: List<List<Choice>?> }

pub fn Choices.new(plot: Plot) -> Choices { Choices { lists: plot.parts.map(_ => none) } }

// Returns a part's choice of this rank, where 0 is the sketch, or none if it hasn't that many.
pub fn Choices.get(edit self, plot: Plot, part: PartId, rank: Size) -> Choice? {
  if rank == 0 {
    return Choice { placement: plot.parts[part].role.sketch, cost: 0 }
  }

  if @lists[part] is none { @lists[part] = list_choices(plot, part) }
  (try @lists[part]).get(rank)
}

fn list_choices(plot: Plot, part: PartId) -> List<Choice> {
  role = plot.parts[part].role
  sketch = role.sketch

  // Turning can only help someone who signs or awaits a cue.
  can_turn = not role.is_facing_pinned and (plot.parts[part].is_signing or plot.parts[part].is_cued)

  var choices = List<Choice>()
  for mark in 0..plot.scene.marks.size {
    if role.is_mark_pinned and mark != sketch.mark { continue }

    move_cost = move_cost_to(plot, part, mark)
    for facing in Facing.all {
      if not can_turn and facing != sketch.facing { continue }
      cost = move_cost + eighths_between(facing, sketch.facing) * plot.scene.turn_cost_ms
      choices.push(Choice { placement: Placement { ..sketch, mark, facing }, cost })
    }
  }

  // The sketch comes first even if other choices cost nothing too.
  choices.sort_by(choice => {
    placed = choice.placement
    (choice.cost, placed.mark != sketch.mark, eighths_between(placed.facing, sketch.facing))
  })

  choices
}

fn move_cost_to(plot: Plot, part: PartId, mark: Mark) -> Int {
  (moment, sketch) = (plot.parts[part].moment, plot.parts[part].role.sketch)
  if mark == sketch.mark { return 0 }

  ms = StageModel.walk_time(plot.scene.context, moment, sketch.actor, sketch.mark, mark)
    else return no_route_cost
  ms
}

fn eighths_between(a: Facing, b: Facing) -> Int {
  apart = (Int(a) - Int(b)).abs()
  min(apart, 8 - apart)
}
