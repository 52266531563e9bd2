// The demands are the rules, taken one at a time.

part of demands

pub proof fn place_is_in_cast_order(scene: Scene, staging: [List<Placement>], at: Size, i: Size) {
  require makes_sense(scene), places_everyone(scene, staging)
  require at < scene.moments.size and i < scene.moments[at].cast.size
  claim place_of(staging, at, scene.moments[at].cast[i].sketch.actor) == staging[at][i]
}

pub proof fn sketch_places_everyone(scene: Scene) {
  require makes_sense(scene)
  claim places_everyone(scene, sketch_of(scene))
  claim every at, moment in scene.moments {
    every i, role in moment.cast { sketch_of(scene)[at][i] == role.sketch }
  }
}

pub proof fn places_are_in_cast_order(scene: Scene, staging: [List<Placement>], at: Size) {
  require makes_sense(scene), places_everyone(scene, staging), at < scene.moments.size
  claim every i, role in scene.moments[at].cast {
    place_of(staging, at, role.sketch.actor) == staging[at][i]
  }

  claim every placed in staging[at] { place_of(staging, at, placed.actor) == placed }
}

pub proof fn place_is_on_stage(scene: Scene, staging: [List<Placement>], at: Size, actor: Actor) {
  require makes_sense(scene), places_everyone(scene, staging)
  require at < scene.moments.size and is_cast(scene.moments[at], actor)
  claim staging[at].has(place_of(staging, at, actor))
  claim place_of(staging, at, actor).actor == actor
    and place_of(staging, at, actor).mark < scene.marks.size
}

pub proof fn sound_staging_meets(scene: Scene, staging: [List<Placement>], demand: Demand) {
  require makes_sense(scene), keeps_every_rule(scene, staging), is_asked(scene, demand)
  claim meets(scene, staging, demand)

  sketch_places_everyone(scene)

  if demand is :seen_from_seat(at, signer, seat) {
    sound_staging_is_seen_from(scene, staging, at, signer, seat)
  }

  if demand is :seen_by_actor(at, signer, watcher) {
    sound_staging_is_seen_by(scene, staging, at, signer, watcher)
  }
}

proof fn sound_staging_is_seen_from(
  scene: Scene,
  staging: [List<Placement>],
  at: Size,
  signer: Actor,
  seat: Seat,
) {
  require makes_sense(scene),
    keeps_every_rule(scene, staging),
    is_asked(scene, :seen_from_seat(at, signer, seat))
  claim meets(scene, staging, :seen_from_seat(at, signer, seat))

  if scene.moments[at].lines.first_where(line => line.signer == signer) is some(line) {
    seen_line_meets(scene, staging, at, line)
  }
}

proof fn sound_staging_is_seen_by(
  scene: Scene,
  staging: [List<Placement>],
  at: Size,
  signer: Actor,
  watcher: Actor,
) {
  require makes_sense(scene),
    keeps_every_rule(scene, staging),
    is_asked(scene, :seen_by_actor(at, signer, watcher))
  claim meets(scene, staging, :seen_by_actor(at, signer, watcher))
}

proof fn seen_line_meets(scene: Scene, staging: [List<Placement>], at: Size, line: Line) {
  require makes_sense(scene), places_everyone(scene, staging)
  require at < scene.moments.size and scene.moments[at].lines.has(line)
  require is_seen(scene, at, staging[at], line)
  claim every seat in 0..scene.seats.size {
    meets(scene, staging, :seen_from_seat(at, line.signer, seat))
  }

  claim every watcher in line.cued {
    meets(scene, staging, :seen_by_actor(at, line.signer, watcher))
  }
}

// The staging meets every demand but `all_apart`, which the others imply.
pub spec fn meets_each_demand(scene: Scene, staging: [List<Placement>]) -> Bool {
  every demand: Demand {
    if is_asked(scene, demand) and demand is not :all_apart(_) { meets(scene, staging, demand) }
  }
}

pub proof fn met_demands_keep_the_rules(scene: Scene, staging: [List<Placement>]) {
  require makes_sense(scene), places_everyone(scene, staging), meets_each_demand(scene, staging)
  claim keeps_every_rule(scene, staging)

  prove every at, moment in scene.moments { keeps_pins(moment.cast, staging[at]) } by {
    met_demands_keep_pins(scene, staging, at)
  }

  prove every at in 0..scene.moments.size { shares_no_mark(staging[at]) } by {
    met_demands_share_no_mark(scene, staging, at)
  }

  prove every at, moment in scene.moments {
    every line in moment.lines { is_seen(scene, at, staging[at], line) }
  } by {
    met_demands_lose_no_line(scene, staging, at, line)
  }

  prove every at in 1..scene.moments.size {
    walks_fit(scene, at, staging[at - 1], staging[at])
  } by {
    met_demands_leave_time(scene, staging, at)
  }

  prove every at in 1..scene.moments.size {
    keeps_holds(scene.moments[at].cast, staging[at - 1], staging[at])
  } by {
    met_demands_keep_holds(scene, staging, at)
  }
}

proof fn met_demands_keep_pins(scene: Scene, staging: [List<Placement>], at: Size) {
  require makes_sense(scene), places_everyone(scene, staging), meets_each_demand(scene, staging)
  require at < scene.moments.size
  claim keeps_pins(scene.moments[at].cast, staging[at])

  prove every role in scene.moments[at].cast {
    if role.is_mark_pinned {
      is_asked(scene, :on_mark(at, role.sketch.actor))
        and meets(scene, staging, :on_mark(at, role.sketch.actor))
    }
  }

  prove every role in scene.moments[at].cast {
    if role.is_facing_pinned {
      is_asked(scene, :facing(at, role.sketch.actor))
        and meets(scene, staging, :facing(at, role.sketch.actor))
    }
  }
}

proof fn met_demands_share_no_mark(scene: Scene, staging: [List<Placement>], at: Size) {
  require makes_sense(scene), places_everyone(scene, staging), meets_each_demand(scene, staging)
  require at < scene.moments.size
  claim shares_no_mark(staging[at])

  placed = staging[at]
  prove every i in 0..placed.size {
    every j in 0..i { placed[i].mark != placed[j].mark }
  } by {
    prove is_asked(scene, :apart(at, placed[j].actor, placed[i].actor))
  }
}

proof fn met_demands_lose_no_line(scene: Scene, staging: [List<Placement>], at: Size, line: Line) {
  require makes_sense(scene), places_everyone(scene, staging), meets_each_demand(scene, staging)
  require at < scene.moments.size and scene.moments[at].lines.has(line)
  claim is_seen(scene, at, staging[at], line)

  places_are_in_cast_order(scene, staging, at)
  prove every seat in 0..scene.seats.size {
    StageModel.look(
      scene.context,
      at,
      :seat(seat),
      place_of(staging, at, line.signer),
      others(staging[at], line.signer, line.signer),
    ) == :clear
  } by {
    prove is_asked(scene, :seen_from_seat(at, line.signer, seat))
  }

  prove every watcher in staging[at] {
    if line.cued.has(watcher.actor) {
      StageModel.look(
        scene.context,
        at,
        :actor(watcher),
        place_of(staging, at, line.signer),
        others(staging[at], line.signer, watcher.actor),
      ) == :clear
    }
  } by {
    prove is_asked(scene, :seen_by_actor(at, line.signer, watcher.actor))
  }
}

proof fn met_demands_leave_time(scene: Scene, staging: [List<Placement>], at: Size) {
  require makes_sense(scene), places_everyone(scene, staging), meets_each_demand(scene, staging)
  require 0 < at < scene.moments.size
  claim walks_fit(scene, at, staging[at - 1], staging[at])

  places_are_in_cast_order(scene, staging, at)
  prove every to in staging[at] {
    if is_placed(staging[at - 1], to.actor) { meets(scene, staging, :in_time(at, to.actor)) }
  }
}

proof fn met_demands_keep_holds(scene: Scene, staging: [List<Placement>], at: Size) {
  require makes_sense(scene), places_everyone(scene, staging), meets_each_demand(scene, staging)
  require 0 < at < scene.moments.size
  claim keeps_holds(scene.moments[at].cast, staging[at - 1], staging[at])

  prove every role in scene.moments[at].cast {
    if role.is_held { meets(scene, staging, :held(at, role.sketch.actor)) }
  }
}

pub proof fn only_a_sound_sketch_has_no_faults(scene: Scene, obstacles: [Obstacle]) {
  require makes_sense(scene), explains_sketch(scene, obstacles)
  claim obstacles.is_empty() == keeps_every_rule(scene, sketch_of(scene))

  if obstacles.first() is some(obstacle) {
    a_fault_spoils_the_sketch(scene, obstacle)
  } else {
    prove every demand: Demand {
      if is_asked(scene, demand) and demand is not :all_apart(_) {
        meets(scene, sketch_of(scene), demand)
      }
    } by {
      prove covers_moment(scene, obstacles, moment_of(demand))
    }

    met_demands_keep_the_rules(scene, sketch_of(scene))
  }
}

pub proof fn a_fault_spoils_the_sketch(scene: Scene, obstacle: Obstacle) {
  require makes_sense(scene), is_fault(scene, obstacle)
  claim not keeps_every_rule(scene, sketch_of(scene))

  if keeps_every_rule(scene, sketch_of(scene)) {
    sound_staging_meets(scene, sketch_of(scene), obstacle.demand())
  }
}

// Whoever else is on stage, a staging in which an obstacle arises doesn't meet its demand.
pub proof fn obstacle_spoils(scene: Scene, staging: List<List<Placement>>, obstacle: Obstacle) {
  require makes_sense(scene), places_everyone(scene, staging), never_clears_a_view(scene.context)
  require is_real(scene, obstacle), arises_in(staging, obstacle)
  claim not meets(scene, staging, obstacle.demand())

  if obstacle is :lost_line(lost) {
    watcher = if lost.viewer is :actor(placed) { placed.actor } else { lost.signer.actor }
    all = others(staging[lost.moment], lost.signer.actor, watcher)
    prove every blocker in lost.blockers { all.has(blocker) } by {
      place_is_on_stage(scene, staging, lost.moment, blocker.actor)
    }

    view_stays_lost(scene.context, lost, all)
  }
}

proof fn view_stays_lost(context: u64, lost: LostLine, all: List<Bystander>) {
  require never_clears_a_view(context), has_nobody_twice(lost.blockers)
  require every blocker in lost.blockers { all.has(blocker) }
  require StageModel.look(context, lost.moment, lost.viewer, lost.signer, lost.blockers) != :clear
  claim StageModel.look(context, lost.moment, lost.viewer, lost.signer, all) != :clear
}

pub proof fn a_crowd_rules_out(scene: Scene, at: Size) {
  require at < scene.moments.size and scene.moments[at].cast.size > scene.marks.size
  claim rule_out(scene, [:too_few_marks(at)])

  prove every staging: List<List<Placement>> {
    if places_everyone(scene, staging) { not meets(scene, staging, :all_apart(at)) }
  } by {
    if shares_no_mark(staging[at]) {
      pigeonhole_in_range(staging[at], placed => placed.mark, 0, scene.marks.size)
    }
  }
}

pub proof fn nothing_ruled_out_is_sound(
  scene: Scene,
  obstacles: [Obstacle],
  staging: List<List<Placement>>,
) {
  require makes_sense(scene), are_real(scene, obstacles), rule_out(scene, obstacles)
  claim not keeps_every_rule(scene, staging)

  if keeps_every_rule(scene, staging) {
    prove every obstacle in obstacles { meets(scene, staging, obstacle.demand()) } by {
      sound_staging_meets(scene, staging, obstacle.demand())
    }
  }
}

pub proof fn another_group_is_a_fault(scene: Scene, first: LostLine, next: LostLine) {
  require makes_sense(scene), is_fault(scene, :lost_line(first)), is_same_view(next, first)
  require is_lost(scene, next), has_nobody_twice(next.blockers)
  require every one in next.blockers { sketched_others(scene, first).has(one) }
  claim is_fault(scene, :lost_line(next))

  unfold is_fault(scene, :lost_line(first))
  sketch_places_everyone(scene)
  places_are_in_cast_order(scene, sketch_of(scene), first.moment)
  prove are_bystanders(scene, next)
  prove arises_in(sketch_of(scene), :lost_line(next))
  unfold is_fault(scene, :lost_line(next))
}

pub proof fn a_clear_view_names_all(
  scene: Scene,
  groups: [Obstacle],
  first: LostLine,
  rest: List<Bystander>,
) {
  require never_clears_a_view(scene.context)
  require every group in groups { group is :lost_line(lost) and is_same_view(lost, first) }
  require every one in sketched_others(scene, first) { rest.has(one) or blame(groups, first, one) }
  require StageModel.look(scene.context, first.moment, first.viewer, first.signer, rest) == :clear
  claim name_all_in_the_way(scene, groups)

  prove fewer_hide_no_more(scene.context, first.moment, first.viewer, first.signer)
  prove every group in groups {
    group is :lost_line(lost) and is_seen_without_blamed(scene, groups, lost)
  }
}

pub proof fn joining_keeps_names(scene: Scene, a: [Obstacle], b: [Obstacle]) {
  claim if name_all_in_the_way(scene, a) and name_all_in_the_way(scene, b) {
    name_all_in_the_way(scene, a + b)
  }
}
