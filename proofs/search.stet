// Why the search never rules out a staging that it should have found.
//
// Each strike is true by itself: no wanted staging has the part on that spot, the culprits on
// theirs, and the named demands met. So the proof needn't follow the stack of placements. Taking
// one back only forgets strikes.

part of search

pub spec fn has_no_repeats(parts: [PartId]) -> Bool {
  every i in 0..parts.size {
    every j in 0..i { parts[i] != parts[j] }
  }
}

// The reason's obstacles are real, and no wanted staging defies it.
pub spec fn refutes(plot: Plot, goal: Goal, reason: Reason) -> Bool {
  opaque

  reason.is_real(plot.scene) and every staging: List<List<Placement>> {
    if is_wanted(plot, goal, staging) { not reason.is_defied_by(plot, staging) }
  }
}

pub spec fn is_narrower(plot: Plot, goal: Goal, other: Goal) -> Bool {
  every staging: List<List<Placement>> {
    if is_wanted(plot, goal, staging) { is_wanted(plot, other, staging) }
  }
}

// Like `refutes`, but of the stagings that have `own` on its spot.
spec fn rules_out(plot: Plot, goal: Goal, own: Culprit, reason: Reason) -> Bool {
  opaque

  reason.is_real(plot.scene) and every staging: List<List<Placement>> {
    if is_wanted(plot, goal, staging) and own.is_in(plot, staging) {
      not reason.is_defied_by(plot, staging)
    }
  }
}

spec fn Slot.is_right(self, plot: Plot, goal: Goal, part: PartId) -> Bool {
  @has_ranks_right(plot, part) and are_true(plot, goal, part, @strikes)
}

spec fn are_true(plot: Plot, goal: Goal, part: PartId, strikes: Map<Spot, Reason>) -> Bool {
  every spot, reason in strikes { rules_out(plot, goal, Culprit { part, spot }, reason) }
}

spec fn Slot.has_ranks_right(self, plot: Plot, part: PartId) -> Bool {
  are_struck_below(plot, part, @strikes, @rank, @least_cost)
}

// Each choice of a lower rank, or a lower cost, is struck.
spec fn are_struck_below(
  plot: Plot,
  part: PartId,
  strikes: Map<Spot, Reason>,
  rank: Size,
  cost: Int,
) -> Bool {
  (cost == 0 or (cost > 0 and part < plot.parts.size))
    and (every lower in 0..rank {
      placement_at(plot, part, lower) is some(placed) and has_strike(strikes, placed)
    })
    and every placed: Placement {
      if is_open(plot, part, placed) and distance_of(plot, part, placed) < cost {
        has_strike(strikes, placed)
      }
    }
}

spec fn has_strike(strikes: Map<Spot, Reason>, placed: Placement) -> Bool {
  strikes.has(Spot { mark: placed.mark, facing: none })
    or strikes.has(Spot { mark: placed.mark, facing: placed.facing })
}

spec fn Slot.is_fresh(self) -> Bool { @strikes.is_empty() and @rank == 0 and @least_cost == 0 }

spec fn Slot.is_stuck(self, plot: Plot, part: PartId) -> Bool {
  every placed: Placement {
    if is_open(plot, part, placed) { has_strike(@strikes, placed) }
  }
}

spec fn Slot.is_real(self, scene: Scene) -> Bool {
  every _, reason in @strikes { reason.is_real(scene) }
}

// The reason includes each strike that's needed.
spec fn Slot.is_within(self, all: Reason) -> Bool {
  every spot, reason in @strikes { not @needs_strike(spot) or all.includes(reason) }
}

// Only the bookkeeping differs.
spec fn Search.believes_as(self, other: Search) -> Bool {
  @goal() == other.goal() and every part, slot in @slots {
    other.slots.get(part) is some(was)
      and identical(slot.strikes, was.strikes)
      and slot.rank == was.rank
      and slot.least_cost == was.least_cost
  }
}

spec fn Search.follows_from(self, other: Search) -> Bool {
  @goal() == other.goal() and every plot: Plot {
    if other.is_right(plot) { @is_right(plot) }
  }
}

proof fn strikes_are_real(plot: Plot, goal: Goal, part: PartId, slot: Slot) {
  require slot.is_right(plot, goal, part)
  claim slot.is_real(plot.scene)
}

pub proof fn pins_are_real(plot: Plot, id: PartId) {
  require id < plot.parts.size

  spec part = plot.parts[id]
  claim if part.role.is_mark_pinned {
    is_real(plot.scene, :pinned_mark(Pin { moment: part.moment, sketch: part.role.sketch }))
  }

  claim if part.role.is_facing_pinned {
    is_real(plot.scene, :pinned_facing(Pin { moment: part.moment, sketch: part.role.sketch }))
  }

  claim plot.place_in(sketch_of(plot.scene), id) == part.role.sketch

  places_are_in_cast_order(plot.scene, sketch_of(plot.scene), part.moment)
}

pub proof fn sound_staging_meets_all(plot: Plot, reason: Reason, staging: List<List<Placement>>) {
  require keeps_every_rule(plot.scene, staging), reason.is_real(plot.scene)
  claim every obstacle in reason.obstacles { meets(plot.scene, staging, obstacle.demand()) } by {
    sound_staging_meets(plot.scene, staging, obstacle.demand())
  }
}

proof fn trimming_keeps_a_reason(plot: Plot, goal: Goal, whole: Reason, trimmed: Reason) {
  require refutes(plot, goal, whole)
  require not goal.is_free or trimmed.culprits == whole.culprits
  require trimmed.obstacles == if goal.limit is none { whole.obstacles } else { [] }
  claim refutes(plot, goal, trimmed)

  prove every staging: List<List<Placement>> {
    if is_wanted(plot, goal, staging) { not trimmed.is_defied_by(plot, staging) }
  } by {
    if goal.limit is not none { sound_staging_meets_all(plot, whole, staging) }
  }
}

proof fn the_rest_rules_out(plot: Plot, goal: Goal, whole: Reason, own: Culprit, rest: Reason) {
  require refutes(plot, goal, whole), rest.obstacles == whole.obstacles
  require every culprit in whole.culprits { culprit == own or rest.culprits.has(culprit) }
  claim rules_out(plot, goal, own, rest)
}

proof fn lower_limit_keeps_strikes(plot: Plot, before: Search, after: Search) {
  require before.is_right(plot), identical(after, Search { ..before, cost_limit: after.cost_limit })
  require after.cost_limit is some(limit)
    and (before.cost_limit is not some(earlier) or limit <= earlier)
  claim after.is_right(plot)

  prove every part, slot in before.slots {
    every spot, reason in slot.strikes {
      rules_out(plot, after.goal(), Culprit { part, spot }, reason)
    }
  }

  prove is_narrower(plot, after.goal(), before.goal())
  prove every _, stand in before.stands { stand.is_right(plot, after.goal()) }
}

// The choice that stands for a staging's placement. Those who can't turn have the sketched facing.
spec fn as_choice(plot: Plot, staging: List<List<Placement>>, id: PartId) -> Placement {
  require id < plot.parts.size

  (part, placed) = (plot.parts[id], plot.place_in(staging, id))
  can_turn = not part.role.is_facing_pinned and (part.is_signing or part.is_cued)
  Placement {
    ..part.role.sketch,
    mark: placed.mark,
    facing: if can_turn { placed.facing } else { part.role.sketch.facing },
  }
}

// The staging keeps the part's pins, or the one on its facing makes no difference to its strikes.
spec fn Slot.holds_to(self, plot: Plot, staging: List<List<Placement>>, id: PartId) -> Bool {
  require id < plot.parts.size

  (role, placed) = (plot.parts[id].role, plot.place_in(staging, id))
  (not role.is_mark_pinned or placed.mark == role.sketch.mark)
    and (not role.is_facing_pinned
      or placed.facing == role.sketch.facing
      or not @could_turning_help())
}

// A staging that defies all of a part's strikes has it on a choice that's still open.
proof fn defiance_takes_an_open_choice(
  plot: Plot,
  goal: Goal,
  id: PartId,
  slot: Slot,
  all: Reason,
  staging: List<List<Placement>>,
) {
  require id < plot.parts.size, are_true(plot, goal, id, slot.strikes), slot.is_within(all)
  require is_wanted(plot, goal, staging),
    all.is_defied_by(plot, staging),
    slot.holds_to(plot, staging, id)
  claim is_open(plot, id, as_choice(plot, staging, id))
  claim not has_strike(slot.strikes, as_choice(plot, staging, id))

  placed = as_choice(plot, staging, id)
  whole_mark = Spot { mark: placed.mark, facing: none }
  spot = if slot.strikes.has(whole_mark) {
    whole_mark
  } else {
    Spot { mark: placed.mark, facing: placed.facing }
  }

  if slot.strikes.get(spot) is some(reason) {
    prove Culprit { part: id, spot }.is_in(plot, staging)
    defying_all_defies_a_piece(plot, all, reason, staging)
  }
}

proof fn being_stuck_refutes(plot: Plot, goal: Goal, id: PartId, slot: Slot, all: Reason) {
  require id < plot.parts.size, are_true(plot, goal, id, slot.strikes), slot.is_stuck(plot, id)
  require slot.is_within(all), all.is_real(plot.scene)

  spec part = plot.parts[id]

  require not part.role.is_mark_pinned or all.names(:on_mark(part.moment, part.role.sketch.actor))
  require not (part.role.is_facing_pinned and slot.could_turning_help())
    or all.names(:facing(part.moment, part.role.sketch.actor))

  claim refutes(plot, goal, all)

  pins_are_real(plot, id)
  prove every staging: List<List<Placement>> {
    if is_wanted(plot, goal, staging) { not all.is_defied_by(plot, staging) }
  } by {
    if all.is_defied_by(plot, staging) {
      defiance_takes_an_open_choice(plot, goal, id, slot, all, staging)
    }
  }
}

proof fn defiance_costs_the_least(
  plot: Plot,
  goal: Goal,
  id: PartId,
  slot: Slot,
  all: Reason,
  staging: List<List<Placement>>,
) {
  require slot.is_right(plot, goal, id), slot.least_cost == 0 or slot.is_within(all)
  require is_wanted(plot, goal, staging),
    keeps_every_rule(plot.scene, staging),
    all.is_defied_by(plot, staging)
  claim slot.least_cost <= distance_of(plot, id, plot.place_in(staging, id))

  if slot.least_cost > 0 {
    part = plot.parts[id]
    places_are_in_cast_order(plot.scene, staging, part.moment)
    defiance_takes_an_open_choice(plot, goal, id, slot, all, staging)
  }
}

proof fn costing_too_much_refutes(plot: Plot, search: Search, all: Reason) {
  require search.is_right(plot), search.cost_limit is some(limit) and search.least_cost >= limit
  require every _, slot in search.slots { slot.least_cost == 0 or slot.is_within(all) }
  require search.has_stands_within(all)
  require if (every _, slot in search.slots { slot.is_real(plot.scene) })
      and search.has_real_stands(plot.scene) {
    all.is_real(plot.scene)
  }

  claim refutes(plot, search.goal(), all)

  goal = search.goal()
  prove every _, slot in search.slots { slot.is_real(plot.scene) }

  prove every staging: List<List<Placement>> {
    if is_wanted(plot, goal, staging) { not all.is_defied_by(plot, staging) }
  } by {
    if all.is_defied_by(plot, staging) {
      prove every part, slot in search.slots {
        slot.least_cost <= distance_of(plot, part, plot.place_in(staging, part))
      } by {
        defiance_costs_the_least(plot, goal, part, slot, all, staging)
      }

      least_costs_add_up(plot, search, all, staging)
    }
  }
}
