// A slow and obvious solver to compare the search with. It tries every arrangement of each moment,
// and calls nothing of the library's.

import ./crosses { AddedCross }
import ./model { Bystander, StageModel, Viewer }
import ./obstacle { Demand, Obstacle }
import ./scene { Actor, Facing, Placement, Role, Scene }

// The demands that a staging has to meet: all of the scene's, or just those that some obstacles
// name.
pub type Demands = all | only(List<Obstacle>)

fn Demands.has(self, moment: Size, is_it: fn(Obstacle) -> Bool) -> Bool {
  :only(obstacles) = self else return true
  obstacles.any(obstacle => obstacle.moment() == moment and is_it(obstacle))
}

data Arranged { placed: List<Placement>, cost: Int }

// Returns the cost of the closest staging, or none if there's no staging.
pub fn least_cost(scene: Scene, demands: Demands) -> Int? {
  var endings: List<Arranged> = [Arranged { placed: [], cost: 0 }]
  for moment in 0..scene.moments.size {
    var best = Map<List<Int>, Arranged>(), placed = List<Placement>()
    arrange(scene, demands, moment, edit placed, edit best)

    endings = best.values().filter_map(next => {
      reachable = endings.filter(last => {
        can_walk(scene, demands, moment, last.placed, next.placed)
          and keeps_holds(scene, demands, moment, last.placed, next.placed)
      })

      costs = reachable.map(last => {
        last.cost + crosses(scene, moment, last.placed, next.placed).size * scene.cross_cost_ms
      })

      Arranged { ..next, cost: next.cost + try costs.min() }
    })
  }

  endings.map(last => last.cost).min()
}

// Keeps the closest arrangement for each list of marks, since the next moment depends only on
// those.
fn arrange(
  scene: Scene,
  demands: Demands,
  moment: Size,
  edit placed: List<Placement>,
  edit best: Map<List<Int>, Arranged>,
) {
  cast = scene.moments[moment].cast
  role = cast.get(placed.size) else {
    if not all_seen(scene, demands, moment, placed) { return }
    arranged = Arranged { placed, cost: distance(scene, moment, placed) }
    edit known = best.get_or_insert(placed.map(each => Int(each.mark)), arranged)
    if arranged.cost < known.cost { known = arranged }
    return
  }

  actor = role.sketch.actor
  has_line = scene.moments[moment].lines.any(line => line.signer == actor or line.cued.has(actor))
    and demands.has(
      moment,
      it => it is :lost_line(lost) and (lost.signer.actor == actor or who(lost.viewer) == actor),
    )
  for mark in 0..scene.marks.size {
    for facing in Facing.all {
      // The model is never told a bystander's facing, so the others would all fare the same.
      if not has_line and facing != role.sketch.facing { continue }

      placement = Placement { actor, mark, facing }
      if breaks_pin(demands, moment, role, placement)
          or takes_used_mark(demands, moment, placed, placement) {
        continue
      }

      placed.push(placement)
      arrange(scene, demands, moment, edit placed, edit best)
      _ = placed.pop()
    }
  }
}

fn breaks_pin(demands: Demands, moment: Size, role: Role, placement: Placement) -> Bool {
  is_moved = role.is_mark_pinned and placement.mark != role.sketch.mark
  is_turned = role.is_facing_pinned and placement.facing != role.sketch.facing
  (is_moved and demands.has(moment, it => it is :pinned_mark(pin) and pin.sketch == role.sketch))
    or (is_turned
      and demands.has(moment, it => it is :pinned_facing(pin) and pin.sketch == role.sketch))
}

fn takes_used_mark(demands: Demands, moment: Size, placed: [Placement], next: Placement) -> Bool {
  placed.any(
    other => other.mark == next.mark and demands.has(moment, it => {
      it is :too_few_marks(_)
        or (it is :shared_mark(shared)
          and shared.first == other.actor
          and shared.second == next.actor)
    })
  )
}

fn all_seen(scene: Scene, demands: Demands, moment: Size, placed: [Placement]) -> Bool {
  for line in scene.moments[moment].lines {
    signer = placed.first_where(each => each.actor == line.signer) else panic("on stage")
    var viewers = List.filled_by(scene.seats.size, seat => Viewer.seat(seat))
    for each in placed {
      if line.cued.has(each.actor) { viewers.push(:actor(each)) }
    }

    for viewer in viewers {
      is_demanded = demands.has(
        moment,
        it => it is :lost_line(lost)
          and lost.signer.actor == signer.actor
          and who(lost.viewer) == who(viewer),
      )
      if is_demanded and not sees(scene, moment, placed, viewer, signer) { return false }
    }
  }

  true
}

fn sees(
  scene: Scene,
  moment: Size,
  placed: [Placement],
  viewer: Viewer,
  signer: Placement,
) -> Bool {
  others = placed.filter(each => each != signer and viewer != :actor(each))
  bystanders = others.map(each => Bystander { actor: each.actor, mark: each.mark })
  StageModel.look(scene.context, moment, viewer, signer, bystanders) == :clear
}

// Returns each demand that the sketch doesn't meet.
pub fn unmet_demands(scene: Scene) -> Set<Demand> {
  var unmet = Set<Demand>(), earlier = List<Placement>()
  for at, moment in scene.moments {
    placed = moment.cast.map(role => role.sketch)
    for i, one in placed {
      for other in placed[..i] {
        if other.mark == one.mark { unmet.add(:apart(at, other.actor, one.actor)) }
      }

      if not can_walk(scene, :all, at, earlier, [one]) { unmet.add(:in_time(at, one.actor)) }
      if not keeps_holds(scene, :all, at, earlier, [one]) { unmet.add(:held(at, one.actor)) }
    }

    for line in moment.lines {
      signer = placed.first_where(each => each.actor == line.signer) else panic("on stage")
      for seat in 0..scene.seats.size {
        if not sees(scene, at, placed, :seat(seat), signer) {
          unmet.add(:seen_from_seat(at, signer.actor, seat))
        }
      }

      for watcher in placed {
        if line.cued.has(watcher.actor) and not sees(scene, at, placed, :actor(watcher), signer) {
          unmet.add(:seen_by_actor(at, signer.actor, watcher.actor))
        }
      }
    }

    earlier = placed
  }

  unmet
}

// Seats get the negative numbers.
fn who(viewer: Viewer) -> Int {
  match viewer {
    :seat(seat) => -1 - seat
    :actor(watcher) => watcher.actor
  }
}

fn can_walk(
  scene: Scene,
  demands: Demands,
  moment: Size,
  earlier: [Placement],
  placed: [Placement],
) -> Bool {
  for to in placed {
    from =
      earlier.first_where(each => each.actor == to.actor and each.mark != to.mark) else continue
    if not demands.has(moment, it => it is :long_walk(walk) and walk.actor == to.actor) { continue }
    ms = StageModel.walk_time(scene.context, moment, to.actor, from.mark, to.mark) else return false
    if ms > scene.moments[moment].walk_ms { return false }
  }

  true
}

fn keeps_holds(
  scene: Scene,
  demands: Demands,
  moment: Size,
  earlier: [Placement],
  placed: [Placement],
) -> Bool {
  for role in scene.moments[moment].cast {
    if not role.is_held { continue }
    to = placed.first_where(each => each.actor == role.sketch.actor) else continue
    if earlier.any(from => from.actor == to.actor and from.mark != to.mark)
        and demands.has(moment, it => it is :broken_hold(hold) and hold.actor == to.actor) {
      return false
    }
  }

  true
}

pub fn distance(scene: Scene, moment: Size, placed: [Placement]) -> Int {
  var total = 0
  for i, role in scene.moments[moment].cast {
    (from, to) = (role.sketch, placed[i])
    if from.mark != to.mark {
      total += match StageModel.walk_time(scene.context, moment, to.actor, from.mark, to.mark) {
        some(ms) => Int(ms)
        none => 4_294_967_296
      }
    }

    total += [0, 1, 2, 3, 4, 3, 2, 1][(Int(to.facing) - Int(from.facing) + 8) % 8]
      * scene.turn_cost_ms
  }

  total
}

pub fn crosses(
  scene: Scene,
  moment: Size,
  earlier: [Placement],
  placed: [Placement],
) -> List<AddedCross> {
  var found = List<AddedCross>()
  for i, to in placed {
    for j, from in earlier {
      if from.actor == to.actor
          and from.mark != to.mark
          and scene.moments[moment - 1].cast[j].sketch.mark
            == scene.moments[moment].cast[i].sketch.mark {
        found.push(AddedCross { moment, actor: to.actor, from: from.mark, to: to.mark })
      }
    }
  }

  found
}

pub fn all_crosses(scene: Scene, staging: [List<Placement>]) -> List<AddedCross> {
  var found = List<AddedCross>()
  for at in 1..staging.size {
    found.append(crosses(scene, at, staging[at - 1], staging[at]))
  }

  found
}
