// How a plot's parts and sightlines answer to its scene's demands.

part of plot

spec fn Plot.actor_of(self, part: PartId) -> Actor {
  if part < @parts.size { @parts[part].role.sketch.actor } else { 0 }
}

spec fn Plot.is_in(self, moment: Size, part: PartId) -> Bool {
  moment < @moments.size and @moments[moment].start <= part < @moments[moment].end
}

// These are two parts of one moment, in the order of its cast.
spec fn Plot.are_together(self, first: PartId, second: PartId) -> Bool {
  first < second < @parts.size and @parts[first].moment == @parts[second].moment
}

spec fn Plot.has_sightline(self, moment: Size, sightline: Sightline) -> Bool {
  moment < @moments.size and @moments[moment].sightlines.has(sightline)
}

spec fn Plot.demand_of(self, moment: Size, sightline: Sightline) -> Demand {
  match sightline.watcher {
    :seat(seat) => :seen_from_seat(moment, @actor_of(sightline.signer), seat)
    :part(watcher) => :seen_by_actor(moment, @actor_of(sightline.signer), @actor_of(watcher))
  }
}

// The actor has a part before `end` in this moment, at neither end of the sightline.
spec fn Plot.stands_by(
  self,
  moment: Size,
  sightline: Sightline,
  actor: Actor,
  end: PartId,
) -> Bool {
  moment < @moments.size and any part in @moments[moment].start..end {
    @actor_of(part) == actor and part != sightline.signer and sightline.watcher != :part(part)
  }
}

proof fn actors_differ(plot: Plot, moment: Size) {
  require moment < plot.moments.size
  claim every part in plot.moments[moment].start..plot.moments[moment].end {
    is_cast(plot.scene.moments[moment], plot.actor_of(part))
      and every other in plot.moments[moment].start..part {
        plot.actor_of(other) != plot.actor_of(part)
      }
  }

  prove moment_makes_sense(plot.scene, plot.scene.moments[moment])
}

proof fn sightline_is_asked(plot: Plot, moment: Size, sightline: Sightline) {
  require plot.has_sightline(moment, sightline)
  claim is_asked(plot.scene, plot.demand_of(moment, sightline))
  claim plot.is_in(moment, sightline.signer)
  claim sightline.watcher is not :part(watcher) or plot.is_in(moment, watcher)

  unfold has_sightlines(
    plot.scene,
    plot.scene.moments[moment],
    plot.moments[moment].start,
    plot.moments[moment].sightlines,
  )
}
