// The placements that each part could take, in order of their distance from the sketch.

import ./distance { eighths_between, move_cost, turn_cost }
import ./plot { PartId, Plot }
import ./scene { Facing, Placement }

// `cost` is the distance from the sketch, in milliseconds of walking.
pub data Choice { placement: Placement, cost: Int }

// Most parts keep their sketch, so a part's list is only worked out once that has been ruled out.
pub type Choices { lists: List<List<Choice>?> }

pub fn Choices.new(plot: Plot) -> Choices { Choices { lists: plot.parts.map(_ => none) } }

// Returns a part's choice of this rank, where 0 is the sketch, or none if it hasn't that many.
pub fn Choices.get(edit self, plot: Plot, part: PartId, rank: Size) -> Choice? {
  if rank == 0 {
    return Choice { placement: plot.parts[part].role.sketch, cost: 0 }
  }

  if @lists[part] is none { @lists[part] = list_choices(plot, part) }
  (try @lists[part]).get(rank)
}

fn list_choices(plot: Plot, part: PartId) -> List<Choice> {
  role = plot.parts[part].role
  sketch = role.sketch

  // Turning can only help someone who signs or awaits a cue.
  can_turn = not role.is_facing_pinned and (plot.parts[part].is_signing or plot.parts[part].is_cued)

  var choices = List<Choice>()
  for mark in 0..plot.scene.marks.size {
    if role.is_mark_pinned and mark != sketch.mark { continue }

    walk_cost = move_cost(plot.scene, plot.parts[part].moment, sketch, mark)
    for facing in Facing.all {
      if not can_turn and facing != sketch.facing { continue }
      cost = walk_cost + turn_cost(plot.scene, sketch, facing)
      choices.push(Choice { placement: Placement { ..sketch, mark, facing }, cost })
    }
  }

  // The sketch comes first even if other choices cost nothing too.
  choices.sort_by(choice => {
    placed = choice.placement
    (choice.cost, placed.mark != sketch.mark, eighths_between(placed.facing, sketch.facing))
  })

  choices
}
