// Why the search ruled something out: which placements caused the clash, and what it ran into.

part proofs/reason

import ./demands {
  arises_in, is_clash, is_real, meets, never_clears_a_view, obstacle_spoils, place_is_on_stage,
  place_of,
}
import ./obstacle { Demand, Obstacle }
import ./plot { PartId, Plot }
import ./rules { places_everyone }
import ./scene { Actor, Facing, Mark, Placement, Scene, moment_makes_sense }

// A place to stand. With no facing, it's every facing on the mark.
pub data Spot { mark: Mark, facing: Facing? }

// A part that shares the blame, by standing on `spot`. If that has no facing, turning won't help.
pub data Culprit { part: PartId, spot: Spot }

// While every culprit is on its spot, there's no staging to be found. `obstacles` has the
// first that was met for each demand that it took to show that.
pub data Reason { culprits: List<Culprit> = [], obstacles: List<Frozen<Obstacle>> = [] }

// The staging has the culprit on its spot. The model is never told a bystander's facing, so that
// doesn't count.
pub spec fn Culprit.is_in(self, plot: Plot, staging: [List<Placement>]) -> Bool {
  part = plot.parts.get(@part) else return false
  placed = place_of(staging, part.moment, part.role.sketch.actor)
  placed.mark == @spot.mark
    and (@spot.facing is not some(facing)
      or placed.facing == facing
      or not (part.is_signing or part.is_cued))
}

// The staging has each culprit on its spot, and still meets each demand that's named. A reason is
// right if that can't be.
pub spec fn Reason.is_defied_by(self, plot: Plot, staging: [List<Placement>]) -> Bool {
  (every culprit in @culprits { culprit.is_in(plot, staging) })
    and every obstacle in @obstacles { meets(plot.scene, staging, obstacle.demand()) }
}

pub spec fn Reason.is_real(self, scene: Scene) -> Bool {
  opaque

  every obstacle in @obstacles { is_real(scene, obstacle.value) }
}

// The reason's obstacles are real, and no staging at all defies it.
pub spec fn Reason.is_true(self, plot: Plot) -> Bool {
  opaque

  @is_real(plot.scene) and every staging: List<List<Placement>> {
    if places_everyone(plot.scene, staging) and never_clears_a_view(plot.scene.context) {
      not @is_defied_by(plot, staging)
    }
  }
}

// This reason has each of the other's culprits, on no wider a spot, and names each of its demands.
pub spec fn Reason.includes(self, other: Reason) -> Bool {
  opaque

  (every culprit in other.culprits { has_culprit(@culprits, culprit) })
    and every obstacle in other.obstacles { @names(obstacle.demand()) }
}

pub fn Reason.of(plot: Plot, take obstacle: Obstacle) -> Reason {
  claim result.obstacles.size == 1 and result.obstacles[0].value == old obstacle
  claim if is_real(plot.scene, old obstacle) { result.is_real(plot.scene) }
  claim if is_clash(old obstacle) {
    places_all_of(plot, result.culprits, old obstacle)
  } else {
    result.culprits.is_empty()
  }

  claim if is_real(plot.scene, old obstacle) and is_clash(old obstacle) {
    result.is_true(plot)
  } by {
    prove every staging: List<List<Placement>> {
      if places_everyone(plot.scene, staging) and never_clears_a_view(plot.scene.context) {
        not result.is_defied_by(plot, staging)
      }
    } by {
      clash_is_never_defied(plot, result, old obstacle, staging)
    }
  }

  Reason { culprits: culprits_of(plot, obstacle), obstacles: [Frozen.of(obstacle)] }
}

fn culprits_of(plot: Plot, obstacle: Obstacle) -> List<Culprit> {
  claim if is_clash(obstacle) { places_all_of(plot, result, obstacle) } else { result.is_empty() }

  moment = obstacle.moment()
  match obstacle {
    :shared_mark(shared) => [
      on_mark(plot, moment, shared.first, shared.mark),
      on_mark(plot, moment, shared.second, shared.mark),
    ]
    :long_walk(walk) => [
      on_mark(plot, moment - 1, walk.actor, walk.from),
      on_mark(plot, moment, walk.actor, walk.to),
    ]
    :broken_hold(hold) => [
      on_mark(plot, moment - 1, hold.actor, hold.from),
      on_mark(plot, moment, hold.actor, hold.to),
    ]
    :lost_line(lost) => {
      var culprits =
        lost.blockers.map(blocker => on_mark(plot, moment, blocker.actor, blocker.mark))
      culprits.push(as_placed(plot, moment, lost.signer))
      if lost.viewer is :actor(watcher) { culprits.push(as_placed(plot, moment, watcher)) }
      culprits
    }
    :pinned_mark(_) | :pinned_facing(_) | :too_few_marks(_) => []
  }
}

fn on_mark(plot: Plot, moment: Size, actor: Actor, mark: Mark) -> Culprit {
  Culprit { part: plot.part_of(moment, actor), spot: Spot { mark, facing: none } }
}

fn as_placed(plot: Plot, moment: Size, placed: Placement) -> Culprit {
  Culprit {
    part: plot.part_of(moment, placed.actor),
    spot: Spot { mark: placed.mark, facing: placed.facing },
  }
}

// Joins reasons into one. A long search's reasons can name hundreds of demands, hence the set.
pub type ReasonBuilder { reason: Reason = Reason {}, demands: Set<Demand> = Set() }
  claim every demand in @demands { @reason.names(demand) }

pub spec fn ReasonBuilder.so_far(self) -> Reason { @reason }

pub fn ReasonBuilder.new() -> ReasonBuilder {
  claim every scene: Scene { result.reason.is_real(scene) }

  ReasonBuilder {}
}

pub fn ReasonBuilder.add(edit self, other: Reason) {
  claim @reason.includes(other) and @reason.includes(old @reason)
  claim every scene: Scene {
    if (old @reason).is_real(scene) and other.is_real(scene) { @reason.is_real(scene) }
  }

  claim every obstacle in @reason.obstacles {
    (old @reason).obstacles.has(obstacle) or other.obstacles.has(obstacle)
  }

  for culprit in other.culprits { add_culprit(edit @reason.culprits, culprit) }

  for obstacle in other.obstacles {
    if @demands.add(obstacle.demand()) { @reason.obstacles.push(obstacle) }
  }
}

fn add_culprit(edit culprits: List<Culprit>, culprit: Culprit) {
  claim has_culprit(culprits, culprit)
  claim every known: Culprit {
    if has_culprit(old culprits, known) { has_culprit(culprits, known) }
  }

  match culprits.find_where(known => known.part == culprit.part) {
    some(at) => culprits[at].spot = narrower(culprits[at].spot, culprit.spot)
    none => culprits.push(culprit)
  }
}

fn narrower(a: Spot, b: Spot) -> Spot {
  if a.mark != b.mark or (a.facing is not none and b.facing is not none and a.facing != b.facing) {
    panic("a culprit has moved since it was blamed")
  }

  if a.facing is none { b } else { a }
}

pub fn ReasonBuilder.finish(take self) -> Reason { @reason }

// Removes a part from the culprits, and returns how it was to blame.
pub fn Reason.take_culprit(edit self, part: PartId) -> Culprit? {
  claim @obstacles == old @obstacles
  claim if result is some(own) {
    own.part == part and every culprit in old @culprits { culprit == own or @culprits.has(culprit) }
  }

  @culprits.swap_remove(try @culprits.find_where(culprit => culprit.part == part))
}

// Blames a part for its mark alone. Returns whether it was blamed for this facing too.
pub fn Reason.excuse_facing(edit self, part: PartId, facing: Facing) -> Bool {
  claim @obstacles == old @obstacles
  claim every plot: Plot {
    every staging: List<List<Placement>> {
      if @is_defied_by(plot, staging)
          and (not result or plot.place_in(staging, part).facing == facing) {
        (old self).is_defied_by(plot, staging)
      }
    }
  }

  at = @culprits.find_where(culprit => culprit.part == part) else return false
  blamed = @culprits[at].spot.facing.take() else return false
  if blamed != facing { panic("a culprit has turned since it was blamed") }
  true
}
