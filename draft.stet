// A staging that keeps every rule, and the ways to bring it nearer to the sketch.

part proofs/draft

import random
import ./choices { Choice, Choices, are_choices, choices_for, is_choice }
import ./crosses {
  a_toll_is_for_a_change_of_marks, cost_between, cost_in_moment, full_cost, moments_make_the_whole,
  none_costs_less, parts_make_a_moment, toll_of, tolls_over,
}
import ./demands { places_are_in_cast_order }
import ./distance { distance_from_sketch, has_shape_of }
import ./holds { Holds }
import ./plot { PartId, Plot, distance_of, distance_over, parts_add_up }
import ./rules { places_everyone }
import ./scene { Placement }
import ./search { Search, has_no_repeats }
import ./time_limit { SearchTime }

// These were tuned on random scenes of 6 to 12 actors. They change how soon a draft improves, and
// not what counts as closest.
pub const steps_per_patch = 2_000
const parts_per_patch = 14
const longest_patch = 7

pub type Draft {
  // Each part's choice, by its id.
  pub readonly chosen: List<Choice>,
  // The seed is fixed, so that a scene which is given enough time always gets the same staging.
  rng: random.Rng = random.new(1),
}

// Each part has one of its own choices, at its true cost.
pub spec fn Draft.is_for(self, plot: Plot) -> Bool {
  @chosen.size == plot.parts.size
    and every part, choice in @chosen { is_choice(plot, part, choice) }
}

// The staging has each part where the draft does.
pub spec fn Draft.is_staged_as(self, plot: Plot, staging: [List<Placement>]) -> Bool {
  places_everyone(plot.scene, staging)
    and @chosen.size == plot.parts.size
    and every part, choice in @chosen { plot.place_in(staging, part) == choice.placement }
}

// No staging that keeps every rule costs less than the draft's.
pub spec fn Draft.is_cheapest(self, plot: Plot) -> Bool {
  opaque

  every staging: List<List<Placement>> {
    if @is_staged_as(plot, staging) { none_costs_less(plot.scene, full_cost(plot.scene, staging)) }
  }
}

pub fn Draft.new(plot: Plot, solution: Map<PartId, Choice>) -> Draft {
  claim if are_choices(plot, solution) { result.is_for(plot) }

  Draft { chosen: plot.all_parts().map(part => solution[part]) }
}

// Makes a draft of a staging that keeps every rule. Anyone who neither signs nor awaits a cue is
// turned back to the sketch, which can't lose a line or add to the cost. Fails if the time runs
// out.
pub fn Draft.of(plot: Plot, staging: [List<Placement>]) -> Draft {
  claim fails == (SearchTime.has_time_left returned false)
  claim if succeeds { result.is_for(plot) }

  var placements = Map<PartId, Placement>()
  for moment, placed in staging {
    for i, id in plot.parts_in(moment) {
      part = plot.parts[id]
      facing = if part.is_in_a_line() { placed[i].facing } else { part.role.sketch.facing }
      placements[id] = Placement { ..placed[i], facing }
    }
  }

  Draft(plot, choices_for(plot, placements))
}

pub fn Draft.cost_of(self, parts: [PartId]) -> Int { parts.sum(part => @chosen[part].cost) }

// The distance from the sketch, and the price of each added cross.
pub fn Draft.cost(self, plot: Plot) -> Int {
  claim every staging: List<List<Placement>> {
    if @is_for(plot) and @is_staged_as(plot, staging) { result == full_cost(plot.scene, staging) }
  } by {
    if @is_for(plot) and @is_staged_as(plot, staging) {
      moments_make_the_whole(plot.scene, staging)
    }
  }

  var total = 0
  for moment in 0..plot.scene.moments.size {
    invariant every staging: List<List<Placement>> {
      if @is_for(plot) and @is_staged_as(plot, staging) {
        total == cost_between(plot.scene, staging, 0, moment)
      }
    }

    total += @cost_in(plot, moment)
  }

  total
}

// Says whether the draft has come down to a cost that no staging can beat.
pub fn Draft.reaches(self, plot: Plot, floor: Int) -> Bool {
  claim if result and @is_for(plot) and none_costs_less(plot.scene, floor) {
    @is_cheapest(plot)
  } by {
    unfold @is_cheapest(plot)
  }

  @cost(plot) <= floor
}

fn Draft.cost_in(self, plot: Plot, moment: Size) -> Int {
  claim every staging: List<List<Placement>> {
    if @is_for(plot) and @is_staged_as(plot, staging) {
      result == cost_in_moment(plot.scene, staging, moment)
    }
  }

  parts = plot.parts_in(moment)
  cost = @cost_of(parts) + @tolls_of(plot, parts)
  prove every staging: List<List<Placement>> {
    if @is_for(plot) and @is_staged_as(plot, staging) {
      cost == cost_in_moment(plot.scene, staging, moment)
    }
  } by {
    if @is_for(plot) and @is_staged_as(plot, staging) {
      parts_make_a_moment(plot, staging, moment, parts)
      prove every part in parts {
        @chosen[part].cost == distance_of(plot, part, plot.place_in(staging, part))
      }
    }
  }

  cost
}

// Claims use this in place of `distance`, so that they needn't suppose that its sum fits in an Int.
pub spec fn Draft.exact_distance(self) -> Int { @chosen.sum(choice => choice.cost) }

pub fn Draft.distance(self) -> Int {
  claim result == @exact_distance()

  @chosen.sum(choice => choice.cost)
}

pub fn Draft.pays_for_crosses(self, plot: Plot) -> Bool { @cost(plot) > @distance() }

// The price of the added crosses that lead to these parts.
pub fn Draft.tolls_of(self, plot: Plot, parts: [PartId]) -> Int {
  claim every staging: List<List<Placement>> {
    if @is_staged_as(plot, staging) { result == tolls_over(plot, staging, parts) }
  }

  var total = 0
  for at, part in parts {
    invariant every staging: List<List<Placement>> {
      if @is_staged_as(plot, staging) { total == tolls_over(plot, staging, parts[..at]) }
    }

    total += @toll(plot, part)
  }

  total
}

fn Draft.toll(self, plot: Plot, part: PartId) -> Int {
  claim every staging: List<List<Placement>> {
    if @is_staged_as(plot, staging) { result == toll_of(plot, staging, part) }
  } by {
    a_toll_is_for_a_change_of_marks(plot, staging, part)
  }

  earlier = plot.parts[part].earlier else return 0
  plot.toll(part, @chosen[earlier].placement.mark, @chosen[part].placement.mark)
}

pub fn Draft.choices_of(self, parts: [PartId]) -> Map<PartId, Choice> {
  claim if has_no_repeats(parts) { result.keys() == parts }
  claim every plot: Plot {
    if @is_for(plot) { are_choices(plot, result) }
  }

  Map.of(parts, part => (part, @chosen[part]))
}

pub fn Draft.staging(self, plot: Plot) -> List<List<Placement>> {
  claim if @is_for(plot) {
    @is_staged_as(plot, result)
      and has_shape_of(plot.scene, result)
      and distance_from_sketch(plot.scene, result) == @exact_distance()
  }

  var staging = List<List<Placement>>()
  for moment in 0..plot.scene.moments.size { staging.push(@placements_in(plot, moment)) }

  proof if @is_for(plot) { costs_add_up(plot, self, staging, plot.all_parts()) }
  staging
}

fn Draft.placements_in(self, plot: Plot, moment: Size) -> List<Placement> {
  claim if @is_for(plot) { @has_moment(plot, moment, result) }

  plot.parts_in(moment).map(part => @chosen[part].placement)
}

pub fn Draft.adopt(edit self, solution: Map<PartId, Choice>) {
  claim @chosen.size == old @chosen.size
    and every part, choice in @chosen { choice == (solution.get(part) else (old @chosen)[part]) }

  for part, choice in solution {
    invariant @chosen.size == old @chosen.size and every id, now in @chosen {
      now == if solution.has(id) and not _rest.has(id) { solution[id] } else { (old @chosen)[id] }
    }

    @chosen[part] = choice
  }
}

pub type Progress = finished | paused

// Restages the moments one by one.
pub fn Draft.polish_moments(edit self, plot: Plot, edit choices: Choices) {
  spec was_right = (old self).is_for(plot) and (old choices).are_for(plot)
  claim fails == (SearchTime.has_time_left returned false)
  claim if was_right { @is_for(plot) and choices.are_for(plot) }

  for moment in 0..plot.scene.moments.size {
    _ = @restage(plot, edit choices, plot.parts_in(moment))
  }
}

// Restages `count` random patches from each moment. A patch is a few actors over a few moments.
// When walks are short, that frees an actor whom the moments on either side would hold in place.
pub fn Draft.polish_patches(edit self, plot: Plot, edit choices: Choices, count: Int) {
  spec was_right = (old self).is_for(plot) and (old choices).are_for(plot)
  claim fails == (SearchTime.has_time_left returned false)
  claim if was_right { @is_for(plot) and choices.are_for(plot) }

  for _ in 0..count {
    for first in 0..plot.scene.moments.size {
      patch = @random_patch(plot, first)
      _ = @restage(plot, edit choices, patch)
    }
  }
}

fn Draft.random_patch(edit self, plot: Plot, first: Size) -> List<PartId> {
  length = 1 + @rng.below(min(longest_patch, plot.scene.moments.size - first))
  var actors = plot.scene.moments[first].cast.map(role => role.sketch.actor)
  @rng.shuffle(edit actors)
  actors.truncate(parts_per_patch / length)

  plot.parts_between(first, first + length - 1)
    .filter(part => actors.has(plot.parts[part].role.sketch.actor))
}

// Returns the parts that may move with a patch, and those that may only turn. A stand can only move
// as a whole, and is restaged with the patch that it begins in, so a long one isn't searched over
// and over. It would hardly ever move if nobody could make way for it in its later moments.
fn with_stands(plot: Plot, holds: Holds, patch: [PartId]) -> (List<PartId>, List<PartId>) {
  end = plot.scene.moments.size
  free = patch.filter(part => not holds.has(part))
  var parts = holds.extend(plot, free, 0, end)
  if parts.size == free.size { return (parts, []) }

  // Those who enter later may move, and so may the patch's own actors once they have time to.
  actors = Set.of(patch.map(part => plot.parts[part].role.sketch.actor))
  later_moments = moments_of(plot, parts).difference(moments_of(plot, patch))
  making_way = parts_in(plot, later_moments).filter(id => {
    part = plot.parts[id]
    part.earlier is none or (actors.has(part.role.sketch.actor) and not holds.has(id))
  })

  parts.append(holds.extend(plot, making_way, 0, end))
  moving = Set.of(parts)
  (parts, parts_in(plot, moments_of(plot, parts)).filter(part => not moving.has(part)))
}

fn moments_of(plot: Plot, parts: [PartId]) -> Set<Size> {
  Set.of(parts.map(part => plot.parts[part].moment))
}

fn parts_in(plot: Plot, moments: Set<Size>) -> List<PartId> {
  moments.keys().flat_map(moment => plot.parts_in(moment))
}

// Searches for nearer places for some parts, while the others keep their marks. It gives up after
// `steps_per_patch` steps without a gain, or more in proportion if the patch has stands.
fn Draft.restage(edit self, plot: Plot, edit choices: Choices, patch: [PartId]) -> Progress {
  spec was_right = (old self).is_for(plot) and (old choices).are_for(plot)
  claim fails == (SearchTime.has_time_left returned false)
  claim if was_right { @is_for(plot) and choices.are_for(plot) }

  (parts, turners): (List<PartId>, List<PartId>) = match choices.holds {
    some(holds) => with_stands(plot, holds, patch)
    none => (copy patch, [])
  }

  if parts.is_empty() { return :finished }
  board = plot.board_for(parts, part => @chosen[part].placement)
  var search = Search.around(plot, board, parts, turners)
  loop {
    invariant if was_right {
      @is_for(plot) and choices.are_for(plot) and search.is_right(plot)
    }

    search.require_cheaper(@cost_of(parts) + @turning_of(plot, turners))
    var steps = steps_per_patch * parts.size.ceil_div(patch.size)
    match search.run(plot, edit choices, edit steps) {
      :found => @adopt(search.solution(plot, edit choices))
      :exhausted(_) => return :finished
      :paused => return :paused
    }
  }
}

fn Draft.turning_of(self, plot: Plot, parts: [PartId]) -> Int {
  parts.sum(part => plot.turn_cost(part, @chosen[part].placement.facing))
}
