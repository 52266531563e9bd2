// What makes a staging sound. The spec functions state each rule, and `is_sound` is proved to test
// exactly those. It shares no code with the search, whose answers it judges.

import ./model { Bystander, StageModel, Viewer }
import ./scene { Actor, Line, Placement, Role, Scene }

// Each moment has its own cast, in order, on marks that exist.
pub spec fn places_everyone(scene: Scene, staging: [List<Placement>]) -> Bool {
  staging.size == scene.moments.size and every at, moment in scene.moments {
    staging[at].size == moment.cast.size and every i, role in moment.cast {
      staging[at][i].actor == role.sketch.actor and staging[at][i].mark < scene.marks.size
    }
  }
}

pub spec fn keeps_pins(cast: [Role], placed: [Placement]) -> Bool {
  placed.size == cast.size and every i, role in cast {
    (not role.is_mark_pinned or placed[i].mark == role.sketch.mark)
      and (not role.is_facing_pinned or placed[i].facing == role.sketch.facing)
  }
}

pub spec fn shares_no_mark(placed: [Placement]) -> Bool {
  every i in 0..placed.size {
    every j in 0..i { placed[i].mark != placed[j].mark }
  }
}

// Those who might be in the way of a line.
pub spec fn others(placed: [Placement], signer: Actor, watcher: Actor) -> [Bystander] {
  placed
    .filter(other => other.actor != signer and other.actor != watcher)
    .map(other => Bystander { actor: other.actor, mark: other.mark })
}

pub spec fn is_placed(placed: [Placement], actor: Actor) -> Bool {
  any placement in placed { placement.actor == actor }
}

// The signer and each cued actor are there. With everyone else in place, the model says that each
// seat and each cued actor sees the signer.
pub spec fn is_seen(scene: Scene, moment: Size, placed: [Placement], line: Line) -> Bool {
  is_placed(placed, line.signer)
    and (every actor in line.cued { is_placed(placed, actor) })
    and every signer in placed {
      if signer.actor == line.signer {
        (every seat in 0..scene.seats.size {
          StageModel.look(
            scene.context,
            moment,
            :seat(seat),
            signer,
            others(placed, signer.actor, signer.actor),
          ) == :clear
        })
          and every watcher in placed {
            if line.cued.has(watcher.actor) {
              StageModel.look(
                scene.context,
                moment,
                :actor(watcher),
                signer,
                others(placed, signer.actor, watcher.actor),
              ) == :clear
            }
          }
      }
    }
}

// Each actor who was on another mark in the moment before can get here in time.
pub spec fn walks_fit(
  scene: Scene,
  moment: Size,
  earlier: [Placement],
  placed: [Placement],
) -> Bool {
  moment < scene.moments.size and every from in earlier {
    every to in placed {
      if from.actor == to.actor and from.mark != to.mark {
        StageModel.walk_time(scene.context, moment, to.actor, from.mark, to.mark) is some(needed)
          and needed <= scene.moments[moment].walk_ms
      }
    }
  }
}

// Each actor who's held is on the mark that they had in the moment before.
pub spec fn keeps_holds(cast: [Role], earlier: [Placement], placed: [Placement]) -> Bool {
  placed.size == cast.size and every i, role in cast {
    if role.is_held {
      every from in earlier { from.actor != placed[i].actor or from.mark == placed[i].mark }
    }
  }
}

pub spec fn keeps_every_rule(scene: Scene, staging: [List<Placement>]) -> Bool {
  places_everyone(scene, staging) and every at, moment in scene.moments {
    keeps_pins(moment.cast, staging[at])
      and shares_no_mark(staging[at])
      and (every line in moment.lines { is_seen(scene, at, staging[at], line) })
      and (at == 0 or walks_fit(scene, at, staging[at - 1], staging[at]))
      and (at == 0 or keeps_holds(moment.cast, staging[at - 1], staging[at]))
  }
}

pub fn everyone_but(placed: [Placement], signer: Actor, watcher: Actor) -> List<Bystander> {
  claim result == others(placed, signer, watcher)

  // Nobody who could be in the way is kept from the model, and nobody is made up.
  claim every other in placed {
    other.actor == signer
      or other.actor == watcher
      or result.has(Bystander { actor: other.actor, mark: other.mark })
  }

  claim result.size == placed.count(other => other.actor != signer and other.actor != watcher)

  placed
    .filter(other => other.actor != signer and other.actor != watcher)
    .map(other => Bystander { actor: other.actor, mark: other.mark })
}

pub fn is_sound(scene: Scene, staging: [List<Placement>]) -> Bool {
  claim result == keeps_every_rule(scene, staging)

  if staging.size != scene.moments.size { return false }

  for at, moment in scene.moments {
    placed = staging[at]
    if not follows_cast(scene, moment.cast, placed) or has_shared_mark(placed) { return false }
    if not moment.lines.all(line => check_line(scene, at, placed, line)) { return false }
    if at > 0 and not check_walks(scene, at, staging[at - 1], placed) { return false }
    if at > 0 and not check_holds(moment.cast, staging[at - 1], placed) { return false }
  }

  true
}

fn follows_cast(scene: Scene, cast: [Role], placed: [Placement]) -> Bool {
  if placed.size != cast.size { return false }

  for i, role in cast {
    if placed[i].actor != role.sketch.actor or placed[i].mark >= scene.marks.size { return false }
    if role.is_mark_pinned and placed[i].mark != role.sketch.mark { return false }
    if role.is_facing_pinned and placed[i].facing != role.sketch.facing { return false }
  }

  true
}

fn has_shared_mark(placed: [Placement]) -> Bool {
  claim result == not shares_no_mark(placed)

  for i in 0..placed.size {
    for j in 0..i {
      if placed[i].mark == placed[j].mark { return true }
    }
  }

  false
}

pub fn check_line(scene: Scene, moment: Size, placed: [Placement], line: Line) -> Bool {
  claim result == is_seen(scene, moment, placed, line)

  if not placed.any(each => each.actor == line.signer) { return false }
  if not line.cued.all(actor => placed.any(each => each.actor == actor)) { return false }

  for signer in placed {
    if signer.actor != line.signer { continue }

    bystanders = everyone_but(placed, signer.actor, signer.actor)
    for seat in 0..scene.seats.size {
      if StageModel.look(scene.context, moment, :seat(seat), signer, bystanders) != :clear {
        return false
      }
    }

    for watcher in placed {
      if not line.cued.has(watcher.actor) { continue }
      between = everyone_but(placed, signer.actor, watcher.actor)
      if StageModel.look(scene.context, moment, :actor(watcher), signer, between) != :clear {
        return false
      }
    }
  }

  true
}

pub fn check_walks(scene: Scene, moment: Size, earlier: [Placement], placed: [Placement]) -> Bool {
  require moment < scene.moments.size
  claim result == walks_fit(scene, moment, earlier, placed)

  for from in earlier {
    for to in placed {
      if from.actor != to.actor or from.mark == to.mark { continue }
      needed =
        StageModel.walk_time(scene.context, moment, to.actor, from.mark, to.mark) else return false
      if needed > scene.moments[moment].walk_ms { return false }
    }
  }

  true
}

pub fn check_holds(cast: [Role], earlier: [Placement], placed: [Placement]) -> Bool {
  require placed.size == cast.size
  claim result == keeps_holds(cast, earlier, placed)

  for i, to in placed {
    if cast[i].is_held and earlier.any(from => from.actor == to.actor and from.mark != to.mark) {
      return false
    }
  }

  true
}
