// Why no staging is nearer than the groups' placings, taken together.

part of nearest

// No staging that keeps every rule has these parts nearer to the sketch than `cost`.
spec fn is_least(plot: Plot, parts: [PartId], cost: Int) -> Bool {
  opaque

  every staging: List<List<Placement>> {
    if never_clears_a_view(plot.scene.context) and keeps_every_rule(plot.scene, staging) {
      distance_over(plot, staging, parts) >= cost
    }
  }
}

spec fn cost_over(chosen: [Choice], parts: [PartId]) -> Int {
  parts.sum(part => if part < chosen.size { chosen[part].cost } else { 0 })
}

// Each of these parts has them all as its group.
spec fn is_group(groups: Groups, parts: [PartId]) -> Bool {
  has_no_repeats(parts)
    and every part in parts { part < groups.size and groups[part].value == parts }
}

spec fn are_groups(plot: Plot, groups: Groups) -> Bool {
  groups.size == plot.parts.size
    and every part, group in groups { group.value.has(part) and is_group(groups, group.value) }
}

spec fn are_whole_groups(groups: Groups, parts: [PartId]) -> Bool {
  every part in parts {
    part < groups.size and every other in groups[part].value { parts.has(other) }
  }
}

spec fn are_least(plot: Plot, groups: Groups, chosen: [Choice]) -> Bool {
  chosen.size == plot.parts.size
    and (every part, choice in chosen { is_choice(plot, part, choice) })
    and every group in groups { is_least(plot, group.value, cost_over(chosen, group.value)) }
}

// Those of `parts` that are `done` now have all of them as their group.
spec fn are_regrouped(before: Groups, after: Groups, parts: [PartId], done: [PartId]) -> Bool {
  after.size == before.size and every part, group in after {
    group.value == if done.has(part) { parts } else { before[part].value }
  }
}

spec fn Merger.is_right(self, plot: Plot) -> Bool {
  @search.is_right(plot)
    and @search.goal().is_free
    and @search.goal().parts == @parts
    and @search.goal().turners.is_empty()
    and @best.keys() == @parts
    and are_choices(plot, @best)
    and is_least(plot, @parts, @least_cost)
}

proof fn sketch_is_least(plot: Plot, groups: Groups, chosen: [Choice]) {
  require chosen.size == plot.parts.size
  require every id, choice in chosen {
    choice == Choice { placement: plot.parts[id].role.sketch, cost: 0 }
  }

  claim are_least(plot, groups, chosen)

  prove every part, choice in chosen { is_choice(plot, part, choice) } by {
    sketch_is_open(plot, part)
  }

  prove every group in groups { is_least(plot, group.value, cost_over(chosen, group.value)) } by {
    prove cost_over(chosen, group.value) == 0
    unfold is_least(plot, group.value, 0)
  }
}

proof fn nothing_cheaper_is_least(plot: Plot, goal: Goal, obstacles: [Obstacle], cost: Int) {
  require goal.is_free,
    goal.turners.is_empty(),
    goal.limit == cost,
    leave_nothing(plot, goal, obstacles)
  claim is_least(plot, goal.parts, cost)

  prove every staging: List<List<Placement>> {
    if never_clears_a_view(plot.scene.context) and keeps_every_rule(plot.scene, staging) {
      distance_over(plot, staging, goal.parts) >= cost
    }
  } by {
    prove every obstacle in obstacles { meets(plot.scene, staging, obstacle.demand()) } by {
      sound_staging_meets(plot.scene, staging, obstacle.demand())
    }

    prove not is_wanted(plot, goal, staging)
  }

  unfold is_least(plot, goal.parts, cost)
}

proof fn same_members_are_a_permutation(a: [PartId], b: [PartId]) {
  require has_no_repeats(a), has_no_repeats(b)
  require every part in a { b.has(part) }, every part in b { a.has(part) }
  claim is_permutation(a, b)

  prove every part in a + b { a.count_of(part) == b.count_of(part) } by {
    counts_once(a, part)
    counts_once(b, part)
  }
}

proof fn counts_once(parts: [PartId], part: PartId) {
  require has_no_repeats(parts)
  claim parts.count_of(part) == if parts.has(part) { 1 } else { 0 }
}

// Takes one group out at a time.
proof fn whole_groups_are_least(plot: Plot, groups: Groups, chosen: [Choice], parts: [PartId]) {
  require are_groups(plot, groups), are_least(plot, groups, chosen)
  require has_no_repeats(parts), are_whole_groups(groups, parts)
  decreases parts.size
  claim is_least(plot, parts, cost_over(chosen, parts))

  if parts.first() is some(first) {
    group = groups[first].value
    inside = parts.filter(part => group.has(part))
    rest = parts.filter(part => not group.has(part))
    prove rest.size < parts.size
    prove has_no_repeats(inside) and has_no_repeats(rest)
    prove are_whole_groups(groups, rest)
    whole_groups_are_least(plot, groups, chosen, rest)
    same_members_are_a_permutation(inside, group)
    two_pieces_are_least(plot, chosen, parts, group)
  } else {
    unfold is_least(plot, parts, 0)
  }
}

proof fn two_pieces_are_least(plot: Plot, chosen: [Choice], parts: [PartId], group: [PartId]) {
  spec inside = parts.filter(part => group.has(part))
  spec rest = parts.filter(part => not group.has(part))

  require is_permutation(inside, group)
  require is_least(plot, group, cost_over(chosen, group)),
    is_least(plot, rest, cost_over(chosen, rest))

  claim is_least(plot, parts, cost_over(chosen, parts))

  prove cost_over(chosen, inside) == cost_over(chosen, group)
  prove cost_over(chosen, parts) == cost_over(chosen, inside) + cost_over(chosen, rest)
  prove every staging: List<List<Placement>> {
    distance_over(plot, staging, parts)
      == distance_over(plot, staging, group) + distance_over(plot, staging, rest)
  } by {
    prove distance_over(plot, staging, inside) == distance_over(plot, staging, group)
    prove distance_over(plot, staging, parts)
      == distance_over(plot, staging, inside) + distance_over(plot, staging, rest)
  }

  unfold is_least(plot, group, cost_over(chosen, group))
  unfold is_least(plot, rest, cost_over(chosen, rest))
  unfold is_least(plot, parts, cost_over(chosen, parts))
}

proof fn merging_keeps_groups(
  plot: Plot,
  before: Groups,
  after: Groups,
  chosen: [Choice],
  parts: [PartId],
) {
  require are_groups(plot, before), are_least(plot, before, chosen)
  require has_no_repeats(parts),
    are_whole_groups(before, parts),
    are_regrouped(before, after, parts, parts)
  claim are_groups(plot, after) and is_group(after, parts)
  claim are_least(plot, after, chosen) and is_least(plot, parts, cost_over(chosen, parts))

  whole_groups_are_least(plot, before, chosen, parts)
  prove is_group(after, parts)
  prove every part, group in after { group.value.has(part) and is_group(after, group.value) } by {
    if not parts.has(part) {
      prove every other in before[part].value { not parts.has(other) }
    }
  }
}

proof fn placing_keeps_the_least(
  plot: Plot,
  groups: Groups,
  before: [Choice],
  after: [Choice],
  parts: [PartId],
  best: Map<PartId, Choice>,
) {
  require are_groups(plot, groups), are_least(plot, groups, before), is_group(groups, parts)
  require best.keys() == parts,
    are_choices(plot, best),
    is_least(plot, parts, best.values().sum(choice => choice.cost))
  require after.size == before.size
    and every part, choice in after { choice == (best.get(part) else before[part]) }
  claim are_least(plot, groups, after)

  prove every i, part in parts { after[part] == best.values()[i] }
  prove cost_over(after, parts) == best.values().sum(choice => choice.cost)
  prove every part, group in groups {
    is_least(plot, group.value, cost_over(after, group.value))
  } by {
    if not parts.has(part) {
      prove every other in group.value { not parts.has(other) and after[other] == before[other] }
      prove cost_over(after, group.value) == cost_over(before, group.value)
    }
  }
}

proof fn groups_are_nearest(plot: Plot, groups: Groups, chosen: [Choice], all: [PartId]) {
  require never_clears_a_view(plot.scene.context),
    are_groups(plot, groups),
    are_least(plot, groups, chosen)
  require all.size == plot.parts.size and every i, part in all { part == i }
  claim none_is_nearer(plot.scene, chosen.sum(choice => choice.cost))

  prove every part in 0..all.size { all[part] == part and all.has(part) }

  whole_groups_are_least(plot, groups, chosen, all)
  prove cost_over(chosen, all) == chosen.sum(choice => choice.cost)
  unfold is_least(plot, all, cost_over(chosen, all))
  prove every staging: List<List<Placement>> {
    if keeps_every_rule(plot.scene, staging) {
      has_shape_of(plot.scene, staging)
        and distance_over(plot, staging, all) == distance_from_sketch(plot.scene, staging)
    }
  } by {
    parts_add_up(plot, staging, all)
  }
}
