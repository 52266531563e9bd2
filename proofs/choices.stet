// What a part's list of choices has in it.

part of choices

// The choices are just the placements that are open, each at its distance from the sketch.
spec fn lists_all(plot: Plot, part: PartId, choices: [Choice]) -> Bool {
  lists_up_to(plot, part, choices, plot.scene.marks.size, 0)
}

// The same, of those that come before this mark and this eighth of a turn on it.
spec fn lists_up_to(plot: Plot, id: PartId, choices: [Choice], mark: Int, turn: Int) -> Bool {
  (every choice in choices { is_choice(plot, id, choice) }) and every placed: Placement {
    if is_open(plot, id, placed)
        and (placed.mark < mark or (placed.mark == mark and Int(placed.facing) < turn)) {
      any choice in choices { choice.placement == placed }
    }
  }
}

pub proof fn sketch_is_open(plot: Plot, part: PartId) {
  require part < plot.parts.size
  claim is_choice(plot, part, Choice { placement: plot.parts[part].role.sketch, cost: 0 })
}

proof fn ranks_follow_list(plot: Plot, part: PartId, list: List<Choice>, rank: Size) {
  require known_choices(plot, part) == list
  claim every i, choice in list {
    placement_at(plot, part, i) == choice.placement and is_choice(plot, part, choice)
  }

  claim are_ranked_before(plot, part, rank, list.get(rank))
}
