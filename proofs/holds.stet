// Why a part that's held, or has no walk, is on the same mark as the one before.

part of holds

spec fn is_hold(plot: Plot, id: PartId, reason: Frozen<Reason>?) -> Bool {
  reason is not some(why)
    or (id < plot.parts.size
      and plot.parts[id].earlier is some(earlier)
      and ties(plot, why.value, earlier, id))
}

spec fn are_move_costs(plot: Plot, id: PartId, costs: [Int]) -> Bool {
  every mark, cost in costs { cost == walk_of(plot, id, mark) }
}

spec fn has_a_walk(plot: Plot, id: PartId) -> Bool {
  plot.parts.get(id) is some(part) and any from in 0..plot.scene.marks.size {
    any to in 0..plot.scene.marks.size {
      from != to and can_walk(plot.scene, part.moment, part.role.sketch.actor, from, to)
    }
  }
}

pub spec fn Holds.is_held_to(self, plot: Plot, part: PartId, earlier: PartId) -> Bool {
  part < @reasons.size
    and @reasons[part] is not none
    and part < plot.parts.size
    and plot.parts[part].earlier == earlier
}

pub spec fn Holds.is_run(self, plot: Plot, run: [PartId]) -> Bool {
  run.size > 0
    and run[0] < plot.parts.size
    and every i in 1..run.size { @is_held_to(plot, run[i], run[i - 1]) }
}

// Any staging that keeps the rules has these two parts on one mark.
pub spec fn stay_together(plot: Plot, a: PartId, b: PartId) -> Bool {
  opaque

  every staging: List<List<Placement>> {
    if keeps_every_rule(plot.scene, staging) {
      plot.place_in(staging, a).mark == plot.place_in(staging, b).mark
    }
  }
}

proof fn pins_tie(plot: Plot, reason: Reason, a: PartId, b: PartId) {
  require a < plot.parts.size,
    b < plot.parts.size,
    reason.culprits.is_empty(),
    reason.obstacles.size == 2
  require plot.parts[a].role.is_mark_pinned, plot.parts[b].role.is_mark_pinned
  require plot.parts[a].role.sketch.mark == plot.parts[b].role.sketch.mark
  require reason.obstacles[0].value == :pinned_mark(plot.parts[a].pin())
  require reason.obstacles[1].value == :pinned_mark(plot.parts[b].pin())
  claim ties(plot, reason, a, b)

  pins_are_real(plot, a)
  pins_are_real(plot, b)
}

proof fn a_hold_ties(plot: Plot, reason: Reason, earlier: PartId, id: PartId) {
  require id < plot.parts.size, plot.parts[id].earlier == earlier, plot.parts[id].role.is_held
  require reason.culprits.is_empty(), reason.obstacles.size == 1
  require reason.obstacles[0].value is :broken_hold(hold)
    and hold.moment == plot.parts[id].moment
    and hold.actor == plot.parts[id].role.sketch.actor
    and hold.from != hold.to

  claim ties(plot, reason, earlier, id)
}

proof fn long_walks_tie(plot: Plot, reason: Reason, earlier: PartId, id: PartId) {
  require id < plot.parts.size, plot.parts[id].earlier == earlier, not has_a_walk(plot, id)
  require reason.culprits.is_empty(), reason.obstacles.size == 1

  spec part = plot.parts[id]

  require reason.obstacles[0].value is :long_walk(walk)
    and walk.moment == part.moment
    and walk.actor == part.role.sketch.actor
    and walk.from != walk.to
    and walk.from < plot.scene.marks.size
    and walk.to < plot.scene.marks.size
    and walk.needed_ms
      == StageModel.walk_time(plot.scene.context, walk.moment, walk.actor, walk.from, walk.to)

  claim ties(plot, reason, earlier, id)
}

pub proof fn a_run_stays_together(plot: Plot, holds: Holds, run: [PartId], at: Size) {
  require holds.are_for(plot), holds.is_run(plot, run), at < run.size
  decreases at
  claim stay_together(plot, run[at], run[0])

  if at > 0 {
    a_run_stays_together(plot, holds, run, at - 1)
    if holds.reasons[run[at]] is some(why) {
      prove every staging: List<List<Placement>> {
        if keeps_every_rule(plot.scene, staging) {
          plot.place_in(staging, run[at - 1]).mark == plot.place_in(staging, run[at]).mark
        }
      } by {
        sound_staging_meets_all(plot, why.value, staging)
      }
    }
  }
}
