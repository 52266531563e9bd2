// Why a staging's cost can be added up moment by moment, and part by part.

part of crosses

// What a part pays for the cross that leads to it.
pub spec fn toll_of(plot: Plot, staging: [List<Placement>], id: PartId) -> Int {
  opaque

  claim result >= 0

  part = plot.parts.get(id) else return 0
  cross = cross_of(plot.scene, staging, part.moment, part.role.sketch.actor)
  if cross is none { 0 } else { plot.scene.cross_cost_ms }
}

pub spec fn tolls_over(plot: Plot, staging: [List<Placement>], parts: [PartId]) -> Int {
  parts.sum(part => toll_of(plot, staging, part))
}

pub spec fn cost_in_moment(scene: Scene, staging: [List<Placement>], at: Int) -> Int {
  opaque

  if not (has_shape_of(scene, staging) and 0 <= at < staging.size) { return 0 }
  distance_in_moment(scene, at, staging[at])
    + crosses_into(scene, staging, at).size * scene.cross_cost_ms
}

pub spec fn cost_between(scene: Scene, staging: [List<Placement>], first: Int, end: Int) -> Int {
  range_list(first, end).sum(at => cost_in_moment(scene, staging, at))
}

// These are the parts of a moment, in the order of its cast.
pub spec fn are_parts_in(plot: Plot, at: Size, parts: [PartId]) -> Bool {
  at < plot.scene.moments.size
    and parts.size == plot.scene.moments[at].cast.size
    and every i, id in parts {
      id < plot.parts.size
        and plot.parts[id].moment == at
        and plot.parts[id].role == plot.scene.moments[at].cast[i]
    }
}

pub proof fn a_toll_is_for_a_change_of_marks(plot: Plot, staging: [List<Placement>], id: PartId) {
  require id < plot.parts.size
  claim toll_of(plot, staging, id)
    == if plot.parts[id].earlier is some(earlier)
        and earlier < plot.parts.size
        and plot.parts[earlier].role.sketch.mark == plot.parts[id].role.sketch.mark
        and plot.place_in(staging, earlier).mark != plot.place_in(staging, id).mark {
          plot.scene.cross_cost_ms
        } else {
          0
        }

  part = plot.parts[id]
  pins_are_real(plot, id)
  if part.earlier is some(earlier) { pins_are_real(plot, earlier) }
}

pub proof fn parts_make_a_moment(
  plot: Plot,
  staging: [List<Placement>],
  at: Size,
  parts: [PartId],
) {
  require places_everyone(plot.scene, staging), are_parts_in(plot, at, parts)
  claim distance_over(plot, staging, parts) + tolls_over(plot, staging, parts)
    == cost_in_moment(plot.scene, staging, at)

  prove every i, part in parts {
    distance_of(plot, part, plot.place_in(staging, part))
      == distance_between(plot.scene, at, plot.scene.moments[at].cast[i].sketch, staging[at][i])
  }

  first_tolls_add_up(plot, staging, at, parts, parts.size)
}

proof fn first_tolls_add_up(
  plot: Plot,
  staging: [List<Placement>],
  at: Size,
  parts: [PartId],
  count: Size,
) {
  require are_parts_in(plot, at, parts), count <= parts.size
  decreases count

  spec cast = plot.scene.moments[at].cast
  claim tolls_over(plot, staging, parts[..count])
    == cast[..count].filter_map(role => cross_of(plot.scene, staging, at, role.sketch.actor)).size
      * plot.scene.cross_cost_ms

  if count > 0 { first_tolls_add_up(plot, staging, at, parts, count - 1) }
}

pub proof fn moments_make_the_whole(scene: Scene, staging: [List<Placement>]) {
  require has_shape_of(scene, staging)
  claim cost_between(scene, staging, 0, staging.size) == full_cost(scene, staging)

  first_moments_add_up(scene, staging, staging.size)
}

proof fn first_moments_add_up(scene: Scene, staging: [List<Placement>], count: Size) {
  require has_shape_of(scene, staging), count <= staging.size
  decreases count
  claim cost_between(scene, staging, 0, count)
    == range_list(0, count).sum(at => distance_in_moment(scene, at, staging[at]))
      + range_list(0, count).flat_map(at => crosses_into(scene, staging, at)).size
        * scene.cross_cost_ms

  if count > 0 {
    first_moments_add_up(scene, staging, count - 1)
    unfold cost_in_moment(scene, staging, count - 1)
  }
}

pub proof fn nothing_costs_less_than_the_sketch(scene: Scene, staging: [List<Placement>]) {
  require makes_sense(scene), has_shape_of(scene, staging)
  claim has_shape_of(scene, sketch_of(scene))
  claim full_cost(scene, sketch_of(scene)) == 0 and full_cost(scene, staging) >= 0

  sketch = sketch_of(scene)
  sketch_places_everyone(scene)
  prove every at in 0..scene.moments.size { distance_in_moment(scene, at, sketch[at]) == 0 }
  prove every at in 0..scene.moments.size { crosses_into(scene, sketch, at).size == 0 } by {
    prove every role in scene.moments[at].cast {
      cross_of(scene, sketch, at, role.sketch.actor) is none
    } by {
      unfold cross_of(scene, sketch, at, role.sketch.actor)
    }
  }

  prove every at in 0..scene.moments.size { distance_in_moment(scene, at, staging[at]) >= 0 }
}
