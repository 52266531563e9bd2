// The placements that each part could take, in order of their distance from the sketch.

part proofs/choices

import ./distance { eighths_between, turn_cost }
import ./holds { Holds }
import ./plot { PartId, Plot, distance_has_two_shares, distance_of }
import ./scene { Facing, Mark, Placement }
import ./time_limit { SearchTime, spend_step }

// `cost` is the distance from the sketch, in milliseconds of walking.
pub data Choice { placement: Placement, cost: Int }

// Most parts keep their sketch, so a part's list is only worked out once that has been ruled out.
pub type Choices {
  lists: List<List<Choice>?>,
  // Finding the holds can take longer than staging an easy scene. So it waits until the searches
  // have met `patience` more dead ends, which takes them about as long.
  pub readonly holds: Holds? = none,
  patience: Int,
}

// All that has been worked out is this plot's.
pub spec fn Choices.are_for(self, plot: Plot) -> Bool {
  opaque

  @lists.size == plot.parts.size
    and (every part, list in @lists { list is none or list == known_choices(plot, part) })
    and (@holds is not some(holds) or holds.are_for(plot))
}

pub spec fn is_choice(plot: Plot, part: PartId, choice: Choice) -> Bool {
  is_open(plot, part, choice.placement) and choice.cost == distance_of(plot, part, choice.placement)
}

pub spec fn are_choices(plot: Plot, solution: Map<PartId, Choice>) -> Bool {
  every part, choice in solution { is_choice(plot, part, choice) }
}

// The placement keeps the part's pins, and only turns someone who signs or awaits a cue.
pub spec fn is_open(plot: Plot, id: PartId, placed: Placement) -> Bool {
  plot.parts.get(id) is some(part)
    and placed.actor == part.role.sketch.actor
    and placed.mark < plot.scene.marks.size
    and (placed.mark == part.role.sketch.mark or not part.role.is_mark_pinned)
    and (placed.facing == part.role.sketch.facing
      or (not part.role.is_facing_pinned and (part.is_signing or part.is_cued)))
}

// The placement that a part's choice of this rank has.
pub spec fn placement_at(plot: Plot, part: PartId, rank: Int) -> Placement? {
  opaque

  if rank == 0 { return (try plot.parts.get(part)).role.sketch }
  (try (try known_choices(plot, part)).get(rank)).placement
}

// Every open placement that's nearer than `choice` has a lower rank. With no choice, they all have.
pub spec fn are_ranked_before(plot: Plot, part: PartId, rank: Size, choice: Choice?) -> Bool {
  every placed: Placement {
    if is_open(plot, part, placed)
        and (choice is not some(next) or distance_of(plot, part, placed) < next.cost) {
      any earlier in 0..rank { placement_at(plot, part, earlier) == placed }
    }
  }
}

// To a proof, this is none if the list can't be made, as when it wouldn't fit in memory.
fn known_choices(plot: Plot, part: PartId) -> List<Choice>? { list_choices(plot, part) }

pub fn Choices.new(plot: Plot) -> Choices {
  claim result.are_for(plot)

  Choices {
    lists: plot.parts.map(_ => none),
    patience: plot.parts.size * plot.scene.marks.size / 100,
  }
}

// Fails if the time runs out.
pub fn Choices.count_dead_end(edit self, plot: Plot) {
  claim fails == (SearchTime.has_time_left returned false)
  claim if (old self).are_for(plot) { @are_for(plot) }

  if @holds is not none { return }
  if @patience > 0 { @patience -= 1 } else { @holds = Holds.survey(plot) }
}

// Prices a placement without asking the model. This only works once a hold has been found.
pub fn Choices.priced(self, plot: Plot, part: PartId, placement: Placement) -> Choice {
  claim if @are_for(plot) { is_choice(plot, part, result) } by {
    distance_has_two_shares(plot, part, placement)
  }

  holds = @holds else panic("the holds are known")
  if not allows(plot, part, placement) { panic("the search broke a pin") }
  Choice {
    placement,
    cost: holds.move_cost(part, placement.mark) + plot.turn_cost(part, placement.facing),
  }
}

// Prices some placements by asking the model. Fails if the time runs out.
pub fn choices_for(plot: Plot, placements: Map<PartId, Placement>) -> Map<PartId, Choice> {
  claim fails == (SearchTime.has_time_left returned false)
  claim if succeeds { are_choices(plot, result) }

  var solution = Map<PartId, Choice>()
  for part, placement in placements {
    spend_step(plot)
    solution[part] = choice_of(plot, part, placement)
  }

  solution
}

fn choice_of(plot: Plot, id: PartId, placement: Placement) -> Choice {
  claim is_choice(plot, id, result)

  if not allows(plot, id, placement) { panic("the search broke a pin") }
  cost = plot.move_cost(id, placement.mark) + plot.turn_cost(id, placement.facing)
  Choice { placement, cost }
}

fn allows(plot: Plot, id: PartId, placed: Placement) -> Bool {
  claim result == is_open(plot, id, placed)

  (part, sketch) = (plot.parts[id], plot.parts[id].role.sketch)
  placed.actor == sketch.actor
    and placed.mark < plot.scene.marks.size
    and (placed.mark == sketch.mark or not part.role.is_mark_pinned)
    and (placed.facing == sketch.facing or part.may_turn())
}

// Returns a part's choice of this rank, where 0 is the sketch, or none if it hasn't that many.
pub fn Choices.get(edit self, plot: Plot, part: PartId, rank: Size) -> Choice? {
  spec is_ready = (old self).are_for(plot)
  claim if is_ready { @are_for(plot) }
  claim if is_ready and result is some(choice) {
    is_choice(plot, part, choice) and choice.placement == placement_at(plot, part, rank)
  }

  // No placement that's open is left out, or comes after one that's further from the sketch.
  claim if is_ready { are_ranked_before(plot, part, rank, result) }

  if rank == 0 {
    return Choice { placement: plot.parts[part].role.sketch, cost: 0 }
  }

  if @lists[part] is none { @lists[part] = known_choices(plot, part) }
  proof if is_ready and @lists[part] is some(list) { ranks_follow_list(plot, part, list, rank) }
  (try @lists[part]).get(rank)
}

// Returns the marks that are nearest to a part's sketch, in order. Fails if the time runs out.
pub fn nearest_marks(plot: Plot, id: PartId, count: Size) -> List<Mark> {
  spend_step(plot)
  walks = List.filled_by(plot.scene.marks.size, mark => (plot.move_cost(id, mark), mark))
  walks.sorted().first_items(count).map(((_, mark)) => mark)
}

fn list_choices(plot: Plot, part: PartId) -> List<Choice> {
  claim lists_all(plot, part, result)
  claim result.first() is some(first) and first.placement == plot.parts[part].role.sketch
  claim every i in 0..result.size {
    every j in 0..i { result[j].cost <= result[i].cost }
  }

  sketch = plot.parts[part].role.sketch
  var choices = open_choices(plot, part)

  // The sketch comes first even if other choices cost nothing too.
  choices.sort_by(choice => {
    placed = choice.placement
    (choice.cost, placed.mark != sketch.mark, eighths_between(placed.facing, sketch.facing))
  })

  proof sketch_is_open(plot, part)
  prove any choice in choices { choice.placement == sketch and choice.cost == 0 }
  choices
}

fn open_choices(plot: Plot, part: PartId) -> List<Choice> {
  claim lists_all(plot, part, result)

  role = plot.parts[part].role
  sketch = role.sketch
  may_turn = plot.parts[part].may_turn()

  var choices = List<Choice>()
  for mark in 0..plot.scene.marks.size {
    if role.is_mark_pinned and mark != sketch.mark { continue }

    walk_cost = plot.move_cost(part, mark)
    for turn, facing in Facing.all {
      invariant lists_up_to(plot, part, choices, mark, turn)

      if not may_turn and facing != sketch.facing { continue }
      cost = walk_cost + turn_cost(plot.scene, sketch, facing)
      choices.push(Choice { placement: Placement { ..sketch, mark, facing }, cost })
    }
  }

  choices
}
