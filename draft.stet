// A staging that keeps every rule, and the ways to bring it closer to the sketch.

part proofs/draft

import random
import ./choices { Choice, Choices, are_choices, is_choice }
import ./demands { places_are_in_cast_order }
import ./distance { distance_from_sketch, has_shape_of }
import ./plot { PartId, Plot, distance_of, distance_over, parts_add_up }
import ./rules { places_everyone }
import ./scene { Placement }
import ./search { Search, SearchTime, has_no_repeats }

// These were tuned on random scenes of 6 to 12 actors. They change how soon a draft improves, and
// not what counts as closest.
pub const steps_per_patch = 2_000
const parts_per_patch = 14
const longest_patch = 7

pub type Draft {
  // Each part's choice, by its id.
  pub readonly chosen: List<Choice>,
  // The seed is fixed, so that a scene which is given enough time always gets the same staging.
  rng: random.Rng = random.new(1),
}

// Each part has one of its own choices, at its true cost.
pub spec fn Draft.is_for(self, plot: Plot) -> Bool {
  @chosen.size == plot.parts.size
    and every part, choice in @chosen { is_choice(plot, part, choice) }
}

pub fn Draft.new(plot: Plot, solution: Map<PartId, Choice>) -> Draft {
  claim if are_choices(plot, solution) { result.is_for(plot) }

  Draft { chosen: plot.all_parts().map(part => solution[part]) }
}

pub fn Draft.cost_of(self, parts: [PartId]) -> Int { parts.sum(part => @chosen[part].cost) }

pub fn Draft.choices_of(self, parts: [PartId]) -> Map<PartId, Choice> {
  claim if has_no_repeats(parts) { result.keys() == parts }
  claim every plot: Plot {
    if @is_for(plot) { are_choices(plot, result) }
  }

  Map.of(parts, part => (part, @chosen[part]))
}

pub fn Draft.staging(self, plot: Plot) -> List<List<Placement>> {
  claim if @is_for(plot) {
    has_shape_of(plot.scene, result)
      and distance_from_sketch(plot.scene, result) == @chosen.sum(choice => choice.cost)
  }

  var staging = List<List<Placement>>()
  for moment in 0..plot.scene.moments.size { staging.push(@placements_in(plot, moment)) }

  proof if @is_for(plot) { costs_add_up(plot, self, staging, plot.all_parts()) }
  staging
}

fn Draft.placements_in(self, plot: Plot, moment: Size) -> List<Placement> {
  claim if @is_for(plot) { @has_moment(plot, moment, result) }

  plot.parts_in(moment).map(part => @chosen[part].placement)
}

pub fn Draft.adopt(edit self, solution: Map<PartId, Choice>) {
  claim @chosen.size == old @chosen.size
    and every part, choice in @chosen { choice == (solution.get(part) else (old @chosen)[part]) }

  for part, choice in solution {
    invariant @chosen.size == old @chosen.size and every id, now in @chosen {
      now == if solution.has(id) and not _rest.has(id) { solution[id] } else { (old @chosen)[id] }
    }

    @chosen[part] = choice
  }
}

pub type Progress = finished | paused | out_of_time

// Restages each moment in turn.
pub fn Draft.polish_moments(edit self, plot: Plot, edit choices: Choices) -> Progress {
  spec was_right = (old self).is_for(plot) and (old choices).are_for(plot)
  claim (result is :out_of_time) == (SearchTime.has_time_left returned false)
  claim if was_right { @is_for(plot) and choices.are_for(plot) }

  for moment in 0..plot.scene.moments.size {
    if @restage(plot, edit choices, plot.parts_in(moment)) is :out_of_time { return :out_of_time }
  }

  :finished
}

// Restages `count` random patches from each moment. A patch is a few actors over a few moments.
// When walks are short, that frees an actor whom the moments on either side would hold in place.
pub fn Draft.polish_patches(edit self, plot: Plot, edit choices: Choices, count: Int) -> Progress {
  spec was_right = (old self).is_for(plot) and (old choices).are_for(plot)
  claim (result is :out_of_time) == (SearchTime.has_time_left returned false)
  claim if was_right { @is_for(plot) and choices.are_for(plot) }

  for _ in 0..count {
    for first in 0..plot.scene.moments.size {
      patch = @random_patch(plot, first)
      if @restage(plot, edit choices, patch) is :out_of_time { return :out_of_time }
    }
  }

  :finished
}

fn Draft.random_patch(edit self, plot: Plot, first: Size) -> List<PartId> {
  length = 1 + @rng.below(min(longest_patch, plot.scene.moments.size - first))
  var actors = plot.scene.moments[first].cast.map(role => role.sketch.actor)
  @rng.shuffle(edit actors)
  actors.truncate(parts_per_patch / length)

  plot.parts_between(first, first + length - 1)
    .filter(part => actors.has(plot.parts[part].role.sketch.actor))
}

// Searches for closer places for some parts, while the others stay as they are. It gives up after
// `steps_per_patch` steps without a gain.
fn Draft.restage(edit self, plot: Plot, edit choices: Choices, parts: [PartId]) -> Progress {
  spec was_right = (old self).is_for(plot) and (old choices).are_for(plot)
  claim (result is :out_of_time) == (SearchTime.has_time_left returned false)
  claim if was_right { @is_for(plot) and choices.are_for(plot) }

  board = plot.board_for(parts, part => @chosen[part].placement)
  var search = Search.around(plot, board, parts)
  loop {
    invariant if was_right {
      @is_for(plot) and choices.are_for(plot) and search.is_right(plot)
    }

    search.require_cheaper(@cost_of(parts))
    var steps = steps_per_patch
    match search.run(plot, edit choices, edit steps) {
      :found => @adopt(search.solution(plot, edit choices))
      :exhausted(_) => return :finished
      :paused => return :paused
      :out_of_time => return :out_of_time
    }
  }
}
