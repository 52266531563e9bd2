// Why no facings are nearer to the sketch than those that are chosen.

part of facings

spec data Attempt { cost: Int?, reason: Reason }

spec fn defies(plot: Plot, staging: List<List<Placement>>, reason: Reason) -> Bool {
  places_everyone(plot.scene, staging)
    and never_clears_a_view(plot.scene.context)
    and reason.is_defied_by(plot, staging)
}

// The inverse of `nearest_facing`.
spec fn rank_of(plot: Plot, id: PartId, facing: Facing) -> Int {
  opaque

  claim 0 <= result < 8

  part = plot.parts.get(id) else return 0
  [0, 1, 3, 5, 7, 6, 4, 2][(Int(facing) - Int(part.role.sketch.facing) + 8) % 8]
}

// `is_least_turning`, of the stagings whose first part has one of its `count` nearest facings.
spec fn covers(plot: Plot, parts: [PartId], cost: Int?, reason: Reason, count: Int) -> Bool {
  opaque

  parts.size > 0 and reason.is_real(plot.scene) and every staging: List<List<Placement>> {
    if defies(plot, staging, reason)
        and rank_of(plot, parts[0], plot.place_in(staging, parts[0]).facing) < count {
      cost is some(least) and least <= turning_over(plot, staging, parts)
    }
  }
}

proof fn ranks_are_in_order(plot: Plot, id: PartId, rank: Size, facing: Facing) {
  require id < plot.parts.size, rank < 8

  spec sketch = plot.parts[id].role.sketch
  spec nearest = nearest_facing(sketch.facing, rank)
  claim (rank_of(plot, id, facing) == rank) == (facing == nearest)
  claim rank_of(plot, id, facing) < rank or turn_of(plot, id, nearest) <= turn_of(plot, id, facing)
}

pub proof fn no_turning_is_a_true_reason(plot: Plot, parts: [PartId], reason: Reason) {
  claim is_least_turning(plot, parts, none, reason) == reason.is_true(plot)
}

spec fn cost_of_rank(plot: Plot, id: PartId, rank: Size) -> Int {
  require id < plot.parts.size, rank < 8

  turn_of(plot, id, nearest_facing(plot.parts[id].role.sketch.facing, rank))
}

proof fn the_rest_cost_more(plot: Plot, parts: [PartId], cost: Int, reason: Reason, rank: Size) {
  require parts.size > 0, parts[0] < plot.parts.size, rank < 8
  require covers(plot, parts, cost, reason, rank), cost <= cost_of_rank(plot, parts[0], rank)
  claim covers(plot, parts, cost, reason, 8)

  prove every staging: List<List<Placement>> {
    if defies(plot, staging, reason) { cost <= turning_over(plot, staging, parts) }
  } by {
    ranks_are_in_order(plot, parts[0], rank, plot.place_in(staging, parts[0]).facing)
  }
}

// If the facing isn't to blame for what the rest cost, no further one can do better.
proof fn one_more_facing(
  plot: Plot,
  parts: [PartId],
  rank: Size,
  before: Attempt,
  tried: Attempt,
  excused: Reason,
  is_to_blame: Bool,
  after: Attempt,
) {
  require parts.size > 0, parts[0] < plot.parts.size, rank < 8
  require covers(plot, parts, before.cost, before.reason, rank)
  require is_least_turning(plot, parts[1..], tried.cost, tried.reason)
  require excused.obstacles == tried.reason.obstacles

  spec facing = nearest_facing(plot.parts[parts[0]].role.sketch.facing, rank)

  require every staging: List<List<Placement>> {
    if excused.is_defied_by(plot, staging)
        and (not is_to_blame or plot.place_in(staging, parts[0]).facing == facing) {
      tried.reason.is_defied_by(plot, staging)
    }
  }

  require after.reason.includes(before.reason), after.reason.includes(excused)
  require if before.reason.is_real(plot.scene) and excused.is_real(plot.scene) {
    after.reason.is_real(plot.scene)
  }

  require before.cost is not some(cost) or (after.cost is some(least) and least <= cost)
  require tried.cost is not some(cost)
    or (after.cost is some(least) and least <= cost + turn_of(plot, parts[0], facing))

  spec count = if is_to_blame { rank + 1 } else { 8 }
  claim covers(plot, parts, after.cost, after.reason, count) and after.reason.is_real(plot.scene)

  prove every staging: List<List<Placement>> {
    if defies(plot, staging, after.reason)
        and rank_of(plot, parts[0], plot.place_in(staging, parts[0]).facing) < count {
      after.cost is some(least) and least <= turning_over(plot, staging, parts)
    }
  } by {
    ranks_are_in_order(plot, parts[0], rank, plot.place_in(staging, parts[0]).facing)
  }
}

proof fn a_pin_leaves_no_other(
  plot: Plot,
  parts: [PartId],
  cost: Int?,
  reason: Reason,
  count: Int,
  pin: Reason,
  all: Reason,
) {
  require parts.size > 0,
    parts[0] < plot.parts.size,
    count > 0,
    covers(plot, parts, cost, reason, count)
  require pin.obstacles.size == 1
    and pin.obstacles[0].value == :pinned_facing(plot.parts[parts[0]].pin())
  require all.includes(reason), all.includes(pin), all.is_real(plot.scene)
  claim covers(plot, parts, cost, all, 8)

  pins_are_real(plot, parts[0])
  prove every staging: List<List<Placement>> {
    if defies(plot, staging, all) {
      cost is some(least) and least <= turning_over(plot, staging, parts)
    }
  } by {
    defying_all_defies_a_piece(plot, all, reason, staging)
  }
}
