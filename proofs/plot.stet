// How a plot's parts and sightlines answer to its scene's demands.

part of plot

spec fn Plot.actor_of(self, part: PartId) -> Actor {
  if part < @parts.size { @parts[part].role.sketch.actor } else { 0 }
}

spec fn Plot.is_in(self, moment: Size, part: PartId) -> Bool {
  moment < @moments.size and @moments[moment].start <= part < @moments[moment].end
}

// These are two parts of one moment, in the order of its cast.
spec fn Plot.are_together(self, first: PartId, second: PartId) -> Bool {
  first < second < @parts.size and @parts[first].moment == @parts[second].moment
}

spec fn Plot.has_sightline(self, moment: Size, sightline: Sightline) -> Bool {
  moment < @moments.size and @moments[moment].sightlines.has(sightline)
}

spec fn Plot.demand_of(self, moment: Size, sightline: Sightline) -> Demand {
  match sightline.watcher {
    :seat(seat) => :seen_from_seat(moment, @actor_of(sightline.signer), seat)
    :part(watcher) => :seen_by_actor(moment, @actor_of(sightline.signer), @actor_of(watcher))
  }
}

// The actor has a part before `end` in this moment, at neither end of the sightline.
spec fn Plot.stands_by(
  self,
  moment: Size,
  sightline: Sightline,
  actor: Actor,
  end: PartId,
) -> Bool {
  moment < @moments.size and any part in @moments[moment].start..end {
    @actor_of(part) == actor and part != sightline.signer and sightline.watcher != :part(part)
  }
}

proof fn actors_differ(plot: Plot, moment: Size) {
  require moment < plot.moments.size
  claim every part in plot.moments[moment].start..plot.moments[moment].end {
    is_cast(plot.scene.moments[moment], plot.actor_of(part))
      and every other in plot.moments[moment].start..part {
        plot.actor_of(other) != plot.actor_of(part)
      }
  }
}

proof fn sightline_is_asked(plot: Plot, moment: Size, sightline: Sightline) {
  require plot.has_sightline(moment, sightline)
  claim is_asked(plot.scene, plot.demand_of(moment, sightline))
  claim plot.is_in(moment, sightline.signer)
  claim sightline.watcher is not :part(watcher) or plot.is_in(moment, watcher)

  unfold has_sightlines(
    plot.scene,
    plot.scene.moments[moment],
    plot.moments[moment].start,
    plot.moments[moment].sightlines,
  )
}

// What looking at one demand of the sketch has to find.
spec fn is_verdict(scene: Scene, demand: Demand, found: Obstacle?) -> Bool {
  match found {
    some(obstacle) => obstacle.demand() == demand and is_fault(scene, obstacle)
    none => meets(scene, sketch_of(scene), demand)
  }
}

// The obstacles cover a part's walk and hold, and its keeping apart from those before `end`.
spec fn Plot.covers_part(self, found: [Obstacle], part: PartId, end: PartId) -> Bool {
  part < @parts.size
    and (@parts[part].earlier is none
      or covers(@scene, found, :in_time(@parts[part].moment, @actor_of(part))))
    and (@parts[part].earlier is none
      or not @parts[part].role.is_held
      or covers(@scene, found, :held(@parts[part].moment, @actor_of(part))))
    and every other in @moments[@parts[part].moment].start..end {
      covers(@scene, found, :apart(@parts[part].moment, @actor_of(other), @actor_of(part)))
    }
}

spec fn Plot.watcher_of(self, sightline: Sightline) -> Actor {
  @actor_of(if sightline.watcher is :part(part) { part } else { sightline.signer })
}

// Those before `end` whom the rules count as bystanders of a sightline, where the sketch has them.
spec fn Plot.sketched_bystanders(
  self,
  moment: Size,
  sightline: Sightline,
  end: Int,
) -> [Bystander] {
  if moment >= @moments.size { return [] }

  placed = arrangement(sketch_of(@scene), moment)
  count = min(max(end - @moments[moment].start, 0), placed.size)
  others(placed[..count], @actor_of(sightline.signer), @watcher_of(sightline))
}

proof fn part_is_sketched(plot: Plot, part: PartId) {
  require part < plot.parts.size
  claim place_of(sketch_of(plot.scene), plot.parts[part].moment, plot.actor_of(part))
    == plot.parts[part].role.sketch

  sketch_places_everyone(plot.scene)
}

proof fn moment_is_sketched(plot: Plot, moment: Size) {
  require moment < plot.moments.size
  claim arrangement(sketch_of(plot.scene), moment).size
    == plot.moments[moment].end - plot.moments[moment].start
  claim every part in plot.moments[moment].start..plot.moments[moment].end {
    place_of(sketch_of(plot.scene), moment, plot.actor_of(part)) == plot.parts[part].role.sketch
  }

  claim every placed in arrangement(sketch_of(plot.scene), moment) {
    place_of(sketch_of(plot.scene), moment, placed.actor) == placed
  }
}

proof fn one_more_bystander(plot: Plot, moment: Size, sightline: Sightline, part: PartId) {
  require plot.has_sightline(moment, sightline), plot.is_in(moment, part)
  claim plot.sketched_bystanders(moment, sightline, part + 1)
    == plot.sketched_bystanders(moment, sightline, part)
      + if part == sightline.signer or sightline.watcher == :part(part) {
        []
      } else {
        [Bystander { actor: plot.actor_of(part), mark: plot.parts[part].role.sketch.mark }]
      }

  sightline_is_asked(plot, moment, sightline)
  actors_differ(plot, moment)
  placed = arrangement(sketch_of(plot.scene), moment)
  count = part - plot.moments[moment].start
  prove placed[..count + 1] == placed[..count] + [plot.parts[part].role.sketch]
}

proof fn moment_is_covered(plot: Plot, found: [Obstacle], at: Size) {
  require at < plot.moments.size
  require every part in plot.moments[at].start..plot.moments[at].end {
    plot.covers_part(found, part, part)
  }

  require every sightline in plot.moments[at].sightlines {
    covers(plot.scene, found, plot.demand_of(at, sightline))
  }

  claim covers_moment(plot.scene, found, at)

  prove every demand: Demand {
    if moment_of(demand) == at and is_asked(plot.scene, demand) and demand is not :all_apart(_) {
      covers(plot.scene, found, demand)
    }
  } by {
    if demand is :apart(_, first, second) {
      has_part(plot, at, first)
      has_part(plot, at, second)
    }

    if demand is :in_time(_, actor) { has_part(plot, at, actor) }

    if demand is :held(_, actor) { has_part(plot, at, actor) }

    if demand is :seen_from_seat(_, signer, seat) { seat_has_sightline(plot, at, signer, seat) }

    if demand is :seen_by_actor(_, signer, watcher) { cue_has_sightline(plot, at, signer, watcher) }
  }
}

spec fn Plot.part_for(self, at: Size, actor: Actor) -> PartId {
  if at >= @moments.size { return 0 }
  @moments[at].start
    + (@scene.moments[at].cast.find_where(role => role.sketch.actor == actor) else 0)
}

proof fn has_part(plot: Plot, at: Size, actor: Actor) {
  require at < plot.moments.size and is_cast(plot.scene.moments[at], actor)
  claim plot.is_in(at, plot.part_for(at, actor))
    and plot.actor_of(plot.part_for(at, actor)) == actor
  claim actor_at(plot.scene.moments[at], plot.moments[at].start, plot.part_for(at, actor)) == actor
}

proof fn seat_has_sightline(plot: Plot, at: Size, signer: Actor, seat: Size) {
  require is_asked(plot.scene, :seen_from_seat(at, signer, seat))
  claim any sightline in plot.moments[at].sightlines {
    plot.demand_of(at, sightline) == :seen_from_seat(at, signer, seat)
  }

  prove moment_makes_sense(plot.scene, plot.scene.moments[at])

  prove plot.moments[at].sightlines.has(Sightline {
    signer: plot.part_for(at, signer),
    watcher: :seat(seat),
  })
}

proof fn cue_has_sightline(plot: Plot, at: Size, signer: Actor, watcher: Actor) {
  require is_asked(plot.scene, :seen_by_actor(at, signer, watcher))
  claim any sightline in plot.moments[at].sightlines {
    plot.demand_of(at, sightline) == :seen_by_actor(at, signer, watcher)
  }

  has_part(plot, at, signer)
  has_part(plot, at, watcher)
  prove plot.moments[at].sightlines.has(Sightline {
    signer: plot.part_for(at, signer),
    watcher: :part(plot.part_for(at, watcher)),
  })
}

// Adding up by parts gives the same distance as adding up by moments.
pub proof fn parts_add_up(plot: Plot, staging: [List<Placement>], all: [PartId]) {
  require places_everyone(plot.scene, staging)
  require all.size == plot.parts.size and every i, part in all { part == i }
  claim has_shape_of(plot.scene, staging)
    and distance_over(plot, staging, all) == distance_from_sketch(plot.scene, staging)

  first_parts_add_up(plot, staging, all, plot.moments.size)
}

proof fn first_parts_add_up(plot: Plot, staging: [List<Placement>], all: [PartId], count: Size) {
  require places_everyone(plot.scene, staging), count <= plot.moments.size
  require all.size == plot.parts.size and every i, part in all { part == i }
  decreases count
  claim distance_over(
    plot,
    staging,
    all[..if count == 0 { 0 } else { plot.moments[count - 1].end }],
  ) == range_list(0, count).sum(at => distance_in_moment(plot.scene, at, staging[at]))

  if count > 0 {
    first_parts_add_up(plot, staging, all, count - 1)
    moment = plot.moments[count - 1]
    moment_adds_up(plot, staging, all[moment.start..moment.end], count - 1)
    prove all[..moment.end] == all[..moment.start] + all[moment.start..moment.end]
  }
}

proof fn moment_adds_up(plot: Plot, staging: [List<Placement>], parts: [PartId], at: Size) {
  require places_everyone(plot.scene, staging), at < plot.moments.size
  require parts.size == staging[at].size
    and every i, part in parts { part == plot.moments[at].start + i }
  claim distance_over(plot, staging, parts) == distance_in_moment(plot.scene, at, staging[at])

  prove every i, part in parts {
    distance_of(plot, part, plot.place_in(staging, part))
      == distance_between(plot.scene, at, plot.scene.moments[at].cast[i].sketch, staging[at][i])
  }
}

pub proof fn distance_has_two_shares(plot: Plot, id: PartId, placed: Placement) {
  claim distance_of(plot, id, placed)
    == walk_of(plot, id, placed.mark) + turn_of(plot, id, placed.facing)
}

pub proof fn earlier_is_the_same_actor(plot: Plot, id: PartId, earlier: PartId) {
  require id < plot.parts.size and plot.parts[id].earlier == earlier
  claim earlier < plot.parts.size and plot.parts[earlier].moment == plot.parts[id].moment - 1
  claim plot.parts[earlier].role.sketch.actor == plot.parts[id].role.sketch.actor
  claim is_asked(plot.scene, :in_time(plot.parts[id].moment, plot.parts[id].role.sketch.actor))
}
