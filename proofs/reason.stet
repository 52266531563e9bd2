// Why a reason that comes from an obstacle is right, and what joining reasons keeps.

part of reason

spec fn has_culprit(culprits: [Culprit], culprit: Culprit) -> Bool {
  any known in culprits {
    known.part == culprit.part
      and known.spot.mark == culprit.spot.mark
      and (culprit.spot.facing is none or known.spot.facing == culprit.spot.facing)
  }
}

pub spec fn Reason.names(self, demand: Demand) -> Bool {
  any obstacle in @obstacles { obstacle.demand() == demand }
}

// One of the culprits is this actor in this moment, on this mark and with this facing, if any.
spec fn pins_down(
  plot: Plot,
  culprits: [Culprit],
  moment: Int,
  actor: Actor,
  mark: Mark,
  facing: Facing?,
) -> Bool {
  any culprit in culprits {
    plot.parts.get(culprit.part) is some(part)
      and part.moment == moment
      and part.role.sketch.actor == actor
      and culprit.spot.mark == mark
      and culprit.spot.facing == facing
  }
}

// The culprits are everyone who takes part in the obstacle, where it has them.
spec fn places_all_of(plot: Plot, culprits: [Culprit], obstacle: Obstacle) -> Bool {
  match obstacle {
    :shared_mark(shared) => pins_down(
      plot, culprits, shared.moment, shared.first, shared.mark, none,
    ) and pins_down(plot, culprits, shared.moment, shared.second, shared.mark, none)
    :long_walk(walk) => pins_down(plot, culprits, walk.moment - 1, walk.actor, walk.from, none)
      and pins_down(plot, culprits, walk.moment, walk.actor, walk.to, none)
    :broken_hold(hold) => pins_down(plot, culprits, hold.moment - 1, hold.actor, hold.from, none)
      and pins_down(plot, culprits, hold.moment, hold.actor, hold.to, none)
    :lost_line(lost) => pins_down(
      plot, culprits, lost.moment, lost.signer.actor, lost.signer.mark, lost.signer.facing,
    )
      and (lost.viewer is not :actor(watcher)
        or pins_down(plot, culprits, lost.moment, watcher.actor, watcher.mark, watcher.facing))
      and every blocker in lost.blockers {
        pins_down(plot, culprits, lost.moment, blocker.actor, blocker.mark, none)
      }
    :pinned_mark(_) | :pinned_facing(_) | :too_few_marks(_) => false
  }
}

proof fn clash_is_never_defied(
  plot: Plot,
  reason: Reason,
  obstacle: Obstacle,
  staging: List<List<Placement>>,
) {
  require is_real(plot.scene, obstacle), places_all_of(plot, reason.culprits, obstacle)
  require reason.obstacles.size == 1 and reason.obstacles[0].value == obstacle
  require places_everyone(plot.scene, staging), never_clears_a_view(plot.scene.context)
  claim not reason.is_defied_by(plot, staging)

  if reason.is_defied_by(plot, staging) { obstacle_spoils(plot.scene, staging, obstacle) }
}

pub proof fn defying_all_defies_a_piece(
  plot: Plot,
  all: Reason,
  piece: Reason,
  staging: List<List<Placement>>,
) {
  require all.includes(piece), all.is_defied_by(plot, staging)
  claim piece.is_defied_by(plot, staging)

  // Without these, the proof takes most of a minute.
  unfold all.includes(piece)
}

pub proof fn including_carries_on(a: Reason, b: Reason, c: Reason) {
  about a.includes(b), b.includes(c)

  require a.includes(b), b.includes(c)

  claim a.includes(c)
}
