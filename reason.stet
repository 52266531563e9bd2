// Why the search ruled something out: which placements caused the clash, and what it ran into.

import ./obstacle { Demand, Obstacle }
import ./plot { PartId, Plot }
import ./scene { Actor, Facing, Mark, Placement }

// A place to stand. With no facing, it's every facing on the mark.
pub data Spot { mark: Mark, facing: Facing? }

// A part that shares the blame, by standing on `spot`. If that has no facing, turning won't help.
pub data Culprit { part: PartId, spot: Spot }

// While every culprit is on its spot, there's no staging to be found. `obstacles` has the
// first that was met for each demand that it took to show that.
pub data Reason { culprits: List<Culprit> = [], obstacles: List<Frozen<Obstacle>> = [] }

pub fn Reason.of(plot: Plot, take obstacle: Obstacle) -> Reason {
  Reason { culprits: culprits_of(plot, obstacle), obstacles: [Frozen.of(obstacle)] }
}

fn culprits_of(plot: Plot, obstacle: Obstacle) -> List<Culprit> {
  moment = obstacle.moment()
  match obstacle {
    :shared_mark(shared) => [
      on_mark(plot, moment, shared.first, shared.mark),
      on_mark(plot, moment, shared.second, shared.mark),
    ]
    :long_walk(walk) => [
      on_mark(plot, moment - 1, walk.actor, walk.from),
      on_mark(plot, moment, walk.actor, walk.to),
    ]
    :lost_line(lost) => {
      var culprits =
        lost.blockers.map(blocker => on_mark(plot, moment, blocker.actor, blocker.mark))
      culprits.push(as_placed(plot, moment, lost.signer))
      if lost.viewer is :actor(watcher) { culprits.push(as_placed(plot, moment, watcher)) }
      culprits
    }
    :pinned_mark(_) | :pinned_facing(_) | :too_few_marks(_) => []
  }
}

fn on_mark(plot: Plot, moment: Size, actor: Actor, mark: Mark) -> Culprit {
  Culprit { part: plot.part_of(moment, actor), spot: Spot { mark, facing: none } }
}

fn as_placed(plot: Plot, moment: Size, placed: Placement) -> Culprit {
  Culprit {
    part: plot.part_of(moment, placed.actor),
    spot: Spot { mark: placed.mark, facing: placed.facing },
  }
}

// Joins reasons into one. A long search's reasons can name hundreds of demands, hence the set.
pub type ReasonBuilder { reason: Reason = Reason {}, demands: Set<Demand> = Set() }

pub fn ReasonBuilder.new() -> ReasonBuilder { ReasonBuilder {} }

pub fn ReasonBuilder.add(edit self, other: Reason) {
  edit culprits = @reason.culprits
  for culprit in other.culprits {
    match culprits.find_where(known => known.part == culprit.part) {
      some(at) => culprits[at].spot = narrower(culprits[at].spot, culprit.spot)
      none => culprits.push(culprit)
    }
  }

  for obstacle in other.obstacles {
    if @demands.add(obstacle.demand()) { @reason.obstacles.push(obstacle) }
  }
}

fn narrower(a: Spot, b: Spot) -> Spot {
  if a.mark != b.mark or (a.facing is not none and b.facing is not none and a.facing != b.facing) {
    panic("a culprit has moved since it was blamed")
  }

  if a.facing is none { b } else { a }
}

pub fn ReasonBuilder.finish(take self) -> Reason { @reason }

// Removes a part from the culprits, and returns how it was to blame.
pub fn Reason.take_culprit(edit self, part: PartId) -> Culprit? {
  @culprits.swap_remove(try @culprits.find_where(culprit => culprit.part == part))
}
