// Why the search ruled something out: which placements caused the clash, and what it ran into.

import ./obstacle { Demand, Obstacle }
import ./plot { PartId, Plot }
import ./scene { Actor }

// A part whose placement shares the blame. If only its mark does, turning it won't help.
pub data Culprit { part: PartId, is_facing_to_blame: Bool }

// While every culprit stays as it's placed, there's no staging to be found. `obstacles` has the
// first that was met for each demand that it took to show that.
pub data Reason { culprits: List<Culprit> = [], obstacles: List<Frozen<Obstacle>> = [] }

pub fn Reason.of(plot: Plot, take obstacle: Obstacle) -> Reason {
  Reason { culprits: culprits_of(plot, obstacle), obstacles: [Frozen.of(obstacle)] }
}

fn culprits_of(plot: Plot, obstacle: Obstacle) -> List<Culprit> {
  moment = obstacle.moment()
  match obstacle {
    :shared_mark(shared) => [
      mark_of(plot, moment, shared.first),
      mark_of(plot, moment, shared.second),
    ]
    :long_walk(walk) => [mark_of(plot, moment - 1, walk.actor), mark_of(plot, moment, walk.actor)]
    :lost_line(lost) => {
      var culprits = lost.blockers.map(blocker => mark_of(plot, moment, blocker.actor))
      culprits.push(placement_of(plot, moment, lost.signer.actor))
      if lost.viewer is :actor(watcher) { culprits.push(placement_of(plot, moment, watcher.actor)) }
      culprits
    }
    :pinned_mark(_) | :pinned_facing(_) | :too_few_marks(_) => []
  }
}

fn mark_of(plot: Plot, moment: Size, actor: Actor) -> Culprit {
  Culprit { part: plot.part_of(moment, actor), is_facing_to_blame: false }
}

fn placement_of(plot: Plot, moment: Size, actor: Actor) -> Culprit {
  Culprit { part: plot.part_of(moment, actor), is_facing_to_blame: true }
}

// Joins reasons into one. A long search's reasons can name hundreds of demands, hence the set.
pub type ReasonBuilder { reason: Reason = Reason {}, demands: Set<Demand> = Set() }

pub fn ReasonBuilder.new() -> ReasonBuilder { ReasonBuilder {} }

pub fn ReasonBuilder.add(edit self, other: Reason) {
  edit culprits = @reason.culprits
  for culprit in other.culprits {
    match culprits.find_where(known => known.part == culprit.part) {
      some(at) => if culprit.is_facing_to_blame { culprits[at].is_facing_to_blame = true }
      none => culprits.push(culprit)
    }
  }

  for obstacle in other.obstacles {
    if @demands.add(obstacle.demand()) { @reason.obstacles.push(obstacle) }
  }
}

pub fn ReasonBuilder.finish(take self) -> Reason { @reason }

// Removes a part from the culprits, and returns how it was to blame.
pub fn Reason.take_culprit(edit self, part: PartId) -> Culprit? {
  @culprits.swap_remove(try @culprits.find_where(culprit => culprit.part == part))
}
