// Works toward the closest staging of all, from the other side: by starting at the sketch.
//
// The parts are kept in groups, each placed as close to the sketch as it could be if the scene had
// no other parts. Where two groups clash, they're merged and placed again. No staging can be closer
// than these placements, so once nothing clashes, they're the closest. Troubles that have nothing
// to do with each other are never searched together, which would multiply their work.

import ./choices { Choice, Choices }
import ./draft { Draft, Progress }
import ./plot { Board, PartId, Plot }
import ./reason { Reason }
import ./search { Search, SearchTime }

// A merged group that's still being placed, with the closest placing that has been found so far.
data Merger { parts: List<PartId>, search: Search, best: Map<PartId, Choice>, least_cost: Int }

pub type Closest {
  chosen: List<Choice>,
  board: Board,
  // For each part, all the parts of its group.
  groups: List<Frozen<List<PartId>>>,
  // The parts that may clash with another group.
  unchecked: List<PartId>,
  merger: Merger? = none,
}

pub fn Closest.new(plot: Plot) -> Closest {
  Closest {
    chosen: plot.parts.map(part => Choice { placement: part.role.sketch, cost: 0 }),
    board: plot.sketched_board(),
    groups: plot.all_parts().map(part => Frozen.of(List.filled(1, part))),
    unchecked: plot.all_parts().reversed(),
  }
}

// Carries on for about `steps` steps. If it finishes, `draft` is the closest staging.
pub fn Closest.run(
  edit self,
  plot: Plot,
  edit choices: Choices,
  edit draft: Draft,
  steps: Int,
) -> Progress {
  claim (result is :out_of_time) == (SearchTime.has_time_left returned false)

  var allowed = steps
  loop {
    if @merger is not none {
      progress = @place_merger(plot, edit choices, edit allowed)
      if progress is not :finished { return progress }
    }

    part = @unchecked.last() else break
    if not SearchTime.has_time_left(plot.scene.context) { return :out_of_time }

    if plot.obstacle_at(@board, part) is some(obstacle) {
      @merge(plot, draft, Reason.of(plot, obstacle).culprits.map(culprit => culprit.part))
    } else {
      _ = @unchecked.pop()
    }
  }

  draft.adopt(Map.of(plot.all_parts(), part => (part, @chosen[part])))
  :finished
}

fn Closest.merge(edit self, plot: Plot, draft: Draft, culprits: [PartId]) {
  parts = Set.of(culprits.flat_map(culprit => @groups[culprit].value)).keys()
  group = Frozen.of(parts)
  for part in parts { @groups[part] = group }

  // The draft's placing of the group is the one to beat, and it can't be placed closer than its
  // pieces were.
  @merger = Merger {
    parts,
    search: Search(plot, parts),
    best: draft.choices_of(parts),
    least_cost: parts.sum(part => @chosen[part].cost),
  }
}

fn Closest.place_merger(edit self, plot: Plot, edit choices: Choices, edit steps: Int) -> Progress {
  claim (result is :out_of_time) == (SearchTime.has_time_left returned false)

  // A part that has moved or turned will be checked against the other groups again.
  claim @chosen.size == old @chosen.size and every part, choice in @chosen {
    choice.placement == (old @chosen)[part].placement or @unchecked.has(part)
  }

  edit merger = @merger else return :finished
  loop {
    cost = merger.best.values().sum(choice => choice.cost)
    if cost == merger.least_cost { break }

    merger.search.require_cheaper(cost)
    match merger.search.run(plot, edit choices, edit steps) {
      :found => merger.best = merger.search.solution(plot, edit choices)
      :exhausted(_) => break
      :paused => return :paused
      :out_of_time => return :out_of_time
    }
  }

  best = copy merger.best
  @merger = none
  for part, choice in best {
    if choice.placement != @chosen[part].placement { @unchecked.push(part) }
    @chosen[part] = choice
    @board[part] = choice.placement
  }

  :finished
}
