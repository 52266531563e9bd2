// The crosses that a staging adds to the sketch, and what they add to its cost.

part proofs/crosses

import ./demands { place_of, places_are_in_cast_order, sketch_of, sketch_places_everyone }
import ./distance { distance_between, distance_from_sketch, distance_in_moment, has_shape_of }
import ./plot { PartId, Plot, distance_of, distance_over, earlier_is_the_same_actor }
import ./rules { keeps_every_rule, places_everyone }
import ./scene { Actor, Mark, Placement, Scene, makes_sense, was_cast_before }
import ./search { pins_are_real }

// An actor changes marks on the way into `moment`, though the sketch keeps them on one.
pub data AddedCross { moment: Size, actor: Actor, from: Mark, to: Mark }

// The cross that one of a moment's cast is made to add on the way into it, if any.
pub spec fn cross_of(
  scene: Scene,
  staging: [List<Placement>],
  at: Size,
  actor: Actor,
) -> AddedCross? {
  opaque

  sketch = sketch_of(scene)
  (from, to) = (place_of(staging, at - 1, actor).mark, place_of(staging, at, actor).mark)
  if was_cast_before(scene, at, actor)
      and place_of(sketch, at - 1, actor).mark == place_of(sketch, at, actor).mark
      and from != to {
    AddedCross { moment: at, actor, from, to }
  } else {
    none
  }
}

pub spec fn crosses_into(scene: Scene, staging: [List<Placement>], at: Size) -> [AddedCross] {
  require at < scene.moments.size

  scene.moments[at].cast.filter_map(role => cross_of(scene, staging, at, role.sketch.actor))
}

// They're in order of moment, and then of that moment's cast.
pub spec fn crosses_in(scene: Scene, staging: [List<Placement>]) -> [AddedCross] {
  range_list(0, scene.moments.size).flat_map(at => crosses_into(scene, staging, at))
}

// The distance from the sketch, and the scene's price for each added cross.
pub spec fn full_cost(scene: Scene, staging: [List<Placement>]) -> Int {
  require has_shape_of(scene, staging)

  distance_from_sketch(scene, staging) + crosses_in(scene, staging).size * scene.cross_cost_ms
}

// No staging that keeps every rule costs less than this.
pub spec fn none_costs_less(scene: Scene, cost: Int) -> Bool {
  every staging: List<List<Placement>> {
    if keeps_every_rule(scene, staging) {
      has_shape_of(scene, staging) and full_cost(scene, staging) >= cost
    }
  }
}

pub fn added_crosses(scene: Scene, staging: [List<Placement>]) -> List<AddedCross> {
  claim if makes_sense(scene) and places_everyone(scene, staging) {
    result == crosses_in(scene, staging)
  }

  var crosses = List<AddedCross>()
  for at in 0..scene.moments.size { crosses.append(added_into(scene, staging, at)) }
  crosses
}

fn added_into(scene: Scene, staging: [List<Placement>], at: Size) -> List<AddedCross> {
  require at < scene.moments.size
  claim if makes_sense(scene) and places_everyone(scene, staging) {
    result == crosses_into(scene, staging, at)
  }

  var crosses = List<AddedCross>()
  for i in 0..scene.moments[at].cast.size {
    if added_by(scene, staging, at, i) is some(cross) { crosses.push(cross) }
  }

  crosses
}

// `i` is a position in the moment's cast.
fn added_by(scene: Scene, staging: [List<Placement>], at: Size, i: Size) -> AddedCross? {
  require at < scene.moments.size and i < scene.moments[at].cast.size
  claim if makes_sense(scene) and places_everyone(scene, staging) {
    result == cross_of(scene, staging, at, scene.moments[at].cast[i].sketch.actor)
  } by {
    if at > 0 {
      places_are_in_cast_order(scene, staging, at - 1)
      places_are_in_cast_order(scene, sketch_of(scene), at - 1)
    }
  }

  (sketch, before) = (scene.moments[at].cast[i].sketch, try scene.moments.get(at - 1))
  j = try before.cast.find_where(role => role.sketch.actor == sketch.actor)
  (from, to) = (staging[at - 1][j].mark, staging[at][i].mark)
  if before.cast[j].sketch.mark != sketch.mark or from == to { return none }
  AddedCross { moment: at, actor: sketch.actor, from, to }
}

// Returns a sentence for the prompt book for each of a scene's crosses, counting moments from 1.
export fn cross_sentences(scene: Scene, crosses: [AddedCross]) -> List<Text> {
  crosses.map(cross => {
    (from, to) = (scene.marks[cross.from], scene.marks[cross.to])
    "Moment {cross.moment + 1}: {scene.actors[cross.actor]} crosses from {from} to {to}."
  })
}
