// Why a draft's costs add up to its staging's distance from the sketch.

part of draft

spec fn Draft.has_moment(self, plot: Plot, at: Size, placed: [Placement]) -> Bool {
  at < plot.scene.moments.size
    and placed.size == plot.scene.moments[at].cast.size
    and (every i, role in plot.scene.moments[at].cast {
      placed[i].actor == role.sketch.actor and placed[i].mark < plot.scene.marks.size
    })
    and every id, part in plot.parts {
      part.moment != at or (id < @chosen.size and placed.has(@chosen[id].placement))
    }
}

proof fn costs_add_up(plot: Plot, draft: Draft, staging: [List<Placement>], all: [PartId]) {
  require draft.is_for(plot), staging.size == plot.scene.moments.size
  require every at, placed in staging { draft.has_moment(plot, at, placed) }
  require all.size == plot.parts.size and every i, part in all { part == i }
  claim draft.is_staged_as(plot, staging)
  claim has_shape_of(plot.scene, staging)
    and distance_from_sketch(plot.scene, staging) == draft.exact_distance()

  prove places_everyone(plot.scene, staging)

  parts_add_up(plot, staging, all)
  prove every id, part in plot.parts {
    plot.place_in(staging, id) == draft.chosen[id].placement
  } by {
    places_are_in_cast_order(plot.scene, staging, part.moment)
  }

  prove every i, part in all {
    distance_of(plot, part, plot.place_in(staging, part)) == draft.chosen[i].cost
  }

  prove distance_over(plot, staging, all) == draft.exact_distance()
}
