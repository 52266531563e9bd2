// What it means for an obstacle to be true, and for a staging to meet the demand that it names.
// These are only for claims, and share no code with the search but `Obstacle.demand`.

part proofs/demands

import ./model { Bystander, StageModel, Viewer }
import ./obstacle { Demand, LostLine, Obstacle }
import ./rules {
  is_placed, is_seen, keeps_every_rule, keeps_holds, keeps_pins, others, places_everyone,
  shares_no_mark, walks_fit,
}
import ./scene {
  Actor, Line, Mark, Placement, Scene, Seat, is_cast, is_held, makes_sense, moment_makes_sense,
}

pub spec fn sketch_of(scene: Scene) -> [List<Placement>] {
  scene.moments.map(moment => moment.cast.map(role => role.sketch))
}

// The arrangement of one moment. It's empty if there's no such moment.
pub spec fn arrangement(staging: [List<Placement>], at: Int) -> [Placement] {
  if 0 <= at < staging.size { staging[at] } else { [] }
}

// Where an actor stands. This is only asked about those who are on stage.
pub spec fn place_of(staging: [List<Placement>], at: Int, actor: Actor) -> Placement {
  opaque

  arrangement(staging, at).first_where(placed => placed.actor == actor)
    else Placement { actor, mark: 0, facing: :downstage }
}

// The scene makes this demand.
pub spec fn is_asked(scene: Scene, demand: Demand) -> Bool {
  moments = scene.moments
  match demand {
    :apart(at, first, second) => at < moments.size and any i, role in moments[at].cast {
      role.sketch.actor == second and any j in 0..i { moments[at].cast[j].sketch.actor == first }
    }
    :seen_from_seat(at, signer, seat) => at < moments.size
      and seat < scene.seats.size
      and any line in moments[at].lines { line.signer == signer }
    :seen_by_actor(at, signer, watcher) => at < moments.size
      and any line in moments[at].lines { line.signer == signer and line.cued.has(watcher) }
    :in_time(at, actor) =>
      0 < at < moments.size and is_cast(moments[at - 1], actor) and is_cast(moments[at], actor)
    :held(at, actor) =>
      0 < at < moments.size and is_cast(moments[at - 1], actor) and is_held(moments[at], actor)
    :on_mark(at, actor) => at < moments.size
      and any role in moments[at].cast { role.sketch.actor == actor and role.is_mark_pinned }
    :facing(at, actor) => at < moments.size
      and any role in moments[at].cast { role.sketch.actor == actor and role.is_facing_pinned }
    :all_apart(at) => at < moments.size
  }
}

pub spec fn meets(scene: Scene, staging: [List<Placement>], demand: Demand) -> Bool {
  match demand {
    :apart(at, first, second) =>
      place_of(staging, at, first).mark != place_of(staging, at, second).mark
    :seen_from_seat(at, signer, seat) => StageModel.look(
      scene.context,
      at,
      :seat(seat),
      place_of(staging, at, signer),
      others(arrangement(staging, at), signer, signer),
    ) == :clear
    :seen_by_actor(at, signer, watcher) => StageModel.look(
      scene.context,
      at,
      :actor(place_of(staging, at, watcher)),
      place_of(staging, at, signer),
      others(arrangement(staging, at), signer, watcher),
    ) == :clear
    :in_time(at, actor) => {
      (from, to) = (place_of(staging, at - 1, actor).mark, place_of(staging, at, actor).mark)
      from == to or can_walk(scene, at, actor, from, to)
    }
    :held(at, actor) => place_of(staging, at - 1, actor).mark == place_of(staging, at, actor).mark
    :on_mark(at, actor) =>
      place_of(staging, at, actor).mark == place_of(sketch_of(scene), at, actor).mark
    :facing(at, actor) =>
      place_of(staging, at, actor).facing == place_of(sketch_of(scene), at, actor).facing
    :all_apart(at) => shares_no_mark(arrangement(staging, at))
  }
}

pub spec fn can_walk(scene: Scene, at: Size, actor: Actor, from: Mark, to: Mark) -> Bool {
  at < scene.moments.size
    and StageModel.walk_time(scene.context, at, actor, from, to) is some(needed)
    and needed <= scene.moments[at].walk_ms
}

// The scene makes the demand that this obstacle names, and the model says just what it reports.
pub spec fn is_real(scene: Scene, obstacle: Obstacle) -> Bool {
  is_asked(scene, obstacle.demand()) and match obstacle {
    :shared_mark(_) => true
    :lost_line(lost) => is_lost(scene, lost) and are_bystanders(scene, lost)
    :long_walk(walk) => walk.from != walk.to
      and walk.needed_ms
        == StageModel.walk_time(scene.context, walk.moment, walk.actor, walk.from, walk.to)
      and not can_walk(scene, walk.moment, walk.actor, walk.from, walk.to)
    :broken_hold(hold) => hold.from != hold.to
    :pinned_mark(pin) | :pinned_facing(pin) =>
      pin.sketch == place_of(sketch_of(scene), pin.moment, pin.sketch.actor)
    :too_few_marks(at) => at < scene.moments.size and scene.moments[at].cast.size > scene.marks.size
  }
}

pub spec fn is_lost(scene: Scene, lost: LostLine) -> Bool {
  lost.sight != :clear
    and lost.sight
      == StageModel.look(scene.context, lost.moment, lost.viewer, lost.signer, lost.blockers)
}

// The blockers are different actors of the cast, who neither sign the line nor look at it.
pub spec fn are_bystanders(scene: Scene, lost: LostLine) -> Bool {
  lost.moment < scene.moments.size
    and has_nobody_twice(lost.blockers)
    and every blocker in lost.blockers {
      is_cast(scene.moments[lost.moment], blocker.actor)
        and blocker.actor != lost.signer.actor
        and (lost.viewer is not :actor(watcher) or blocker.actor != watcher.actor)
    }
}

pub spec fn has_nobody_twice(bystanders: [Bystander]) -> Bool {
  every i in 0..bystanders.size {
    every j in 0..i { bystanders[i].actor != bystanders[j].actor }
  }
}

// The staging has everyone where the obstacle says that they are.
pub spec fn arises_in(staging: [List<Placement>], obstacle: Obstacle) -> Bool {
  match obstacle {
    :shared_mark(shared) => place_of(staging, shared.moment, shared.first).mark == shared.mark
      and place_of(staging, shared.moment, shared.second).mark == shared.mark
    :lost_line(lost) => place_of(staging, lost.moment, lost.signer.actor) == lost.signer
      and (lost.viewer is not :actor(watcher)
        or place_of(staging, lost.moment, watcher.actor) == watcher)
      and every blocker in lost.blockers {
        place_of(staging, lost.moment, blocker.actor).mark == blocker.mark
      }
    :long_walk(walk) => place_of(staging, walk.moment - 1, walk.actor).mark == walk.from
      and place_of(staging, walk.moment, walk.actor).mark == walk.to
    :broken_hold(hold) => place_of(staging, hold.moment - 1, hold.actor).mark == hold.from
      and place_of(staging, hold.moment, hold.actor).mark == hold.to
    :pinned_mark(_) | :pinned_facing(_) | :too_few_marks(_) => false
  }
}

// Placements cause this obstacle, and not the scene alone.
pub spec fn is_clash(obstacle: Obstacle) -> Bool {
  obstacle is :shared_mark(_) | :lost_line(_) | :long_walk(_) | :broken_hold(_)
}

pub spec fn names(obstacles: [Obstacle], demand: Demand) -> Bool {
  any obstacle in obstacles { obstacle.demand() == demand }
}

// The obstacle is real, it's in the sketch, and the sketch doesn't meet the demand that it names.
pub spec fn is_fault(scene: Scene, obstacle: Obstacle) -> Bool {
  opaque

  is_real(scene, obstacle)
    and arises_in(sketch_of(scene), obstacle)
    and not meets(scene, sketch_of(scene), obstacle.demand())
}

pub spec fn are_faults(scene: Scene, obstacles: [Obstacle]) -> Bool {
  every obstacle in obstacles { is_fault(scene, obstacle) }
}

pub spec fn covers(scene: Scene, obstacles: [Obstacle], demand: Demand) -> Bool {
  meets(scene, sketch_of(scene), demand) or names(obstacles, demand)
}

// Each demand of this moment that the sketch doesn't meet is named. `all_apart` is left to the
// demands on each pair.
pub spec fn covers_moment(scene: Scene, obstacles: [Obstacle], at: Size) -> Bool {
  every demand: Demand {
    if moment_of(demand) == at and is_asked(scene, demand) and demand is not :all_apart(_) {
      covers(scene, obstacles, demand)
    }
  }
}

pub spec fn moment_of(demand: Demand) -> Size {
  match demand {
    :apart(at, _, _) | :seen_from_seat(at, _, _) | :seen_by_actor(at, _, _) => at
    :in_time(at, _) | :held(at, _) | :on_mark(at, _) | :facing(at, _) | :all_apart(at) => at
  }
}

// These are all that's wrong with the sketch, and nothing else.
pub spec fn explains_sketch(scene: Scene, obstacles: [Obstacle]) -> Bool {
  are_faults(scene, obstacles)
    and every at in 0..scene.moments.size { covers_moment(scene, obstacles, at) }
}

// Each lost line would be seen if all who are blamed for it left the stage, unless it's lost on an
// empty one.
pub spec fn name_all_in_the_way(scene: Scene, obstacles: [Obstacle]) -> Bool {
  every obstacle in obstacles {
    obstacle is not :lost_line(lost)
      or lost.blockers.is_empty()
      or is_seen_without_blamed(scene, obstacles, lost)
  }
}

// Whoever else of the sketch stays on stage.
pub spec fn is_seen_without_blamed(scene: Scene, obstacles: [Obstacle], lost: LostLine) -> Bool {
  opaque

  every staying: List<Bystander> {
    if has_nobody_twice(staying) and every one in staying {
      sketched_others(scene, lost).has(one) and not blame(obstacles, lost, one)
    } {
      StageModel.look(scene.context, lost.moment, lost.viewer, lost.signer, staying) == :clear
    }
  }
}

// Those who might be in the way of this line, where the sketch has them.
pub spec fn sketched_others(scene: Scene, lost: LostLine) -> [Bystander] {
  watcher = if lost.viewer is :actor(placed) { placed.actor } else { lost.signer.actor }
  others(arrangement(sketch_of(scene), lost.moment), lost.signer.actor, watcher)
}

// An obstacle has this bystander between the same viewer and signer.
pub spec fn blame(obstacles: [Obstacle], lost: LostLine, one: Bystander) -> Bool {
  any obstacle in obstacles {
    obstacle is :lost_line(other) and is_same_view(other, lost) and other.blockers.has(one)
  }
}

pub spec fn is_same_view(a: LostLine, b: LostLine) -> Bool {
  a.moment == b.moment and a.viewer == b.viewer and a.signer == b.signer
}

pub spec fn are_real(scene: Scene, obstacles: [Obstacle]) -> Bool {
  every obstacle in obstacles { is_real(scene, obstacle) }
}

// However the cast is placed, one of the demands that these obstacles name isn't met. That's so
// even if every other demand of the scene is dropped.
pub spec fn rule_out(scene: Scene, obstacles: [Obstacle]) -> Bool {
  every staging: List<List<Placement>> {
    if places_everyone(scene, staging) {
      any obstacle in obstacles { not meets(scene, staging, obstacle.demand()) }
    }
  }
}

// The model's duty: a view that's clear is still clear with only some of the same bystanders, in
// any order. Claims that the search has missed nothing suppose this.
pub spec fn never_clears_a_view(context: u64) -> Bool {
  opaque

  every moment: Size {
    every viewer: Viewer {
      every signer: Placement { fewer_hide_no_more(context, moment, viewer, signer) }
    }
  }
}

pub spec fn fewer_hide_no_more(
  context: u64,
  moment: Size,
  viewer: Viewer,
  signer: Placement,
) -> Bool {
  every all: List<Bystander> {
    every fewer: List<Bystander> {
      if StageModel.look(context, moment, viewer, signer, all) == :clear
          and has_nobody_twice(fewer)
          and (every one in fewer { all.has(one) }) {
        StageModel.look(context, moment, viewer, signer, fewer) == :clear
      }
    }
  }
}
