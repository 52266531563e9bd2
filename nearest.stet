// Works toward the nearest staging of all, from the other side: by starting at the sketch.
//
// The parts are kept in groups, each placed as near to the sketch as it could be if the scene had
// no other parts. Where two groups clash, they're merged and placed again. No staging can be nearer
// than these placements, so once nothing clashes, they're the nearest. Troubles that have nothing
// to do with each other are never searched together, which would multiply their work.
//
// This goes by distance alone. The price of added crosses is left to calm.stet.

part proofs/nearest

import ./choices { Choice, Choices, are_choices, is_choice, sketch_is_open }
import ./demands { meets, never_clears_a_view, sound_staging_meets }
import ./distance { distance_from_sketch, has_shape_of }
import ./draft { Draft, Progress, steps_per_patch }
import ./holds { Holds }
import ./obstacle { Obstacle }
import ./plot { Board, PartId, Plot, distance_over, parts_add_up }
import ./reason { Reason }
import ./rules { keeps_every_rule }
import ./scene { Placement, Scene }
import ./search { Goal, Search, has_no_repeats, is_wanted, leave_nothing }
import ./time_limit { SearchTime, spend_step }

// A merged group that's still being placed, with the nearest placing that has been found so far.
data Merger { parts: List<PartId>, search: Search, best: Map<PartId, Choice>, least_cost: Int }

// For each part, all the parts of its group.
type Groups = List<Frozen<List<PartId>>>

pub type Nearest {
  chosen: List<Choice>,
  board: Board,
  groups: Groups,
  // The parts that may clash with another group.
  unchecked: List<PartId>,
  merger: Merger? = none,
}

// No staging that keeps every rule is nearer to the sketch than this.
pub spec fn none_is_nearer(scene: Scene, cost: Int) -> Bool {
  every staging: List<List<Placement>> {
    if keeps_every_rule(scene, staging) {
      has_shape_of(scene, staging) and distance_from_sketch(scene, staging) >= cost
    }
  }
}

// The groups divide the parts among them, and none could be placed nearer than it is.
pub spec fn Nearest.is_right(self, plot: Plot) -> Bool {
  are_groups(plot, @groups)
    and are_least(plot, @groups, @chosen)
    and (@merger is not some(merger) or (is_group(@groups, merger.parts) and merger.is_right(plot)))
}

pub fn Nearest.new(plot: Plot) -> Nearest {
  claim result.is_right(plot) by { sketch_is_least(plot, result.groups, result.chosen) }

  Nearest {
    chosen: plot.parts.map(part => Choice { placement: part.role.sketch, cost: 0 }),
    board: plot.sketched_board(),
    groups: plot.all_parts().map(part => Frozen.of(List.filled(1, part))),
    unchecked: plot.all_parts().reversed(),
  }
}

// Carries on for about `steps` steps. If it finishes, `draft` is the nearest staging.
pub fn Nearest.run(
  edit self,
  plot: Plot,
  edit choices: Choices,
  edit draft: Draft,
  steps: Int,
) -> Progress {
  claim fails == (SearchTime.has_time_left returned false)

  spec was_right =
    (old self).is_right(plot) and (old choices).are_for(plot) and (old draft).is_for(plot)
  claim if was_right {
    @is_right(plot) and choices.are_for(plot) and draft.is_for(plot)
  }

  claim if was_right
      and never_clears_a_view(plot.scene.context)
      and succeeds
      and result is :finished {
    none_is_nearer(plot.scene, draft.exact_distance())
  }

  var allowed = steps
  loop {
    invariant if was_right { @is_right(plot) and choices.are_for(plot) }

    if @place_merger(plot, edit choices, edit allowed) is :paused { return :paused }

    part = @unchecked.last() else break
    spend_step(plot)

    if plot.obstacle_at(@board, part) is some(obstacle) {
      var culprits = Reason.of(plot, obstacle).culprits.map(culprit => culprit.part)
      if choices.holds is some(holds) {
        is_too_short = obstacle.is_a_move() and holds.has(culprits[1])
        culprits = along_stands(plot, holds, @members_with(culprits), is_too_short)
      }

      @merge(plot, draft, culprits)
    } else {
      _ = @unchecked.pop()
    }
  }

  draft.adopt(Map.of(plot.all_parts(), part => (part, @chosen[part])))
  prove if was_right { draft.chosen == @chosen }
  proof if was_right and never_clears_a_view(plot.scene.context) {
    groups_are_nearest(plot, @groups, @chosen, plot.all_parts())
  }

  :finished
}

// Polishing gives a good staging soon, and `run` gives the nearest if it has time to finish. This
// runs each for a time that's in proportion to `effort`.
pub fn Nearest.run_and_polish(
  edit self,
  plot: Plot,
  edit choices: Choices,
  edit draft: Draft,
  effort: Int,
) -> Progress {
  claim fails == (SearchTime.has_time_left returned false)

  spec was_right =
    (old self).is_right(plot) and (old choices).are_for(plot) and (old draft).is_for(plot)
  claim if was_right {
    @is_right(plot) and choices.are_for(plot) and draft.is_for(plot)
  }

  claim if was_right
      and never_clears_a_view(plot.scene.context)
      and succeeds
      and result is :finished {
    none_is_nearer(plot.scene, draft.exact_distance())
  }

  progress =
    @run(plot, edit choices, edit draft, effort * steps_per_patch * plot.scene.moments.size)
  if progress is :paused { draft.polish_patches(plot, edit choices, effort) }
  progress
}

// Adds the parts that these are held to in the moments that they span, and whoever enters during
// those. If the moments were too few to keep a stand together, it takes as many again on each side.
// So a long run takes few merges, and a trouble that's soon outweighed doesn't draw in all of it.
fn along_stands(
  plot: Plot,
  holds: Holds,
  take parts: List<PartId>,
  is_too_short: Bool,
) -> List<PartId> {
  moments = parts.map(part => plot.parts[part].moment)
  (some(first), some(last)) = (moments.min(), moments.max()) else return parts
  if first < last and parts.any(part => holds.has(part)) {
    parts.extend(
      plot.parts_between(first + 1, last).filter(part => plot.parts[part].earlier is none)
    )
  }

  margin = if is_too_short { last - first - 1 } else { 0 }
  holds.extend(plot, parts, first - margin, last + margin)
}

fn Nearest.merge(edit self, plot: Plot, draft: Draft, culprits: [PartId]) {
  claim if (old self).is_right(plot) and draft.is_for(plot) { @is_right(plot) }

  parts = @members_with(culprits)
  group = Frozen.of(parts)
  for done, part in parts {
    invariant are_regrouped(old @groups, @groups, parts, parts[..done])

    @groups[part] = group
  }

  // The draft's placing of the group is the one to beat, and it can't be placed nearer than its
  // pieces were.
  proof if (old self).is_right(plot) {
    merging_keeps_groups(plot, old @groups, @groups, @chosen, parts)
  }

  @merger = Merger {
    parts,
    search: Search(plot, parts),
    best: draft.choices_of(parts),
    least_cost: parts.sum(part => @chosen[part].cost),
  }
}

// Returns the parts of each culprit's group.
fn Nearest.members_with(self, culprits: [PartId]) -> List<PartId> {
  claim has_no_repeats(result)
  claim every plot: Plot {
    if are_groups(plot, @groups) { are_whole_groups(@groups, result) }
  }

  var members = Set<PartId>()
  for culprit in culprits {
    invariant every plot: Plot {
      if are_groups(plot, @groups) {
        every part in members {
          part < @groups.size and every other in @groups[part].value { members.has(other) }
        }
      }
    }

    if not members.has(culprit) { members.extend(@groups[culprit].value) }
  }

  members.keys()
}

fn Nearest.place_merger(edit self, plot: Plot, edit choices: Choices, edit steps: Int) -> Progress {
  spec was_right = (old self).is_right(plot) and (old choices).are_for(plot)
  claim fails == (SearchTime.has_time_left returned false)
  claim if was_right { @is_right(plot) and choices.are_for(plot) }

  // A part that has moved or turned will be checked against the other groups again.
  claim @chosen.size == old @chosen.size and every part, choice in @chosen {
    choice.placement == (old @chosen)[part].placement or @unchecked.has(part)
  }

  edit merger = @merger else return :finished
  if merger.place(plot, edit choices, edit steps) is :paused { return :paused }

  spec parts = merger.parts
  best = copy merger.best
  @merger = none
  for part, choice in best {
    invariant @chosen.size == old @chosen.size and every id, now in @chosen {
      now == if best.has(id) and not _rest.has(id) { best[id] } else { (old @chosen)[id] }
    }

    if choice.placement != @chosen[part].placement { @unchecked.push(part) }
    @chosen[part] = choice
    @board.put(part, choice.placement)
  }

  proof if was_right {
    placing_keeps_the_least(plot, @groups, old @chosen, @chosen, parts, best)
  }

  :finished
}

// Searches for nearer placings of the group, until there's none.
fn Merger.place(edit self, plot: Plot, edit choices: Choices, edit steps: Int) -> Progress {
  spec was_right = (old self).is_right(plot) and (old choices).are_for(plot)
  claim fails == (SearchTime.has_time_left returned false)
  claim if was_right { @is_right(plot) and choices.are_for(plot) }
  claim if was_right and succeeds and result is :finished {
    is_least(plot, @parts, @best.values().sum(choice => choice.cost))
  }

  loop {
    invariant if was_right { @is_right(plot) and choices.are_for(plot) }

    cost = @best.values().sum(choice => choice.cost)
    if cost == @least_cost { return :finished }

    @search.require_cheaper(cost)
    match @search.run(plot, edit choices, edit steps) {
      :found => @best = @search.solution(plot, edit choices)
      :exhausted(_obstacles) => {
        proof if was_right {
          nothing_cheaper_is_least(plot, @search.goal(), _obstacles, cost)
        }

        return :finished
      }
      :paused => return :paused
    }
  }
}
