// How far a placement, or a whole staging, is from the sketch, in milliseconds of walking.

import ./model { StageModel }
import ./scene { Facing, Mark, Placement, Scene }

// A mark that can't be reached from the sketched one is still a choice, since the actor needn't
// ever stand on both. It counts as further than any walk.
export const no_route_cost = 1 << 32

// The walk from the sketched mark, and the price of the shorter turn from the sketched facing.
pub spec fn distance_between(
  scene: Scene,
  moment: Size,
  sketch: Placement,
  placed: Placement,
) -> Int {
  walk: Int = if placed.mark == sketch.mark {
    0
  } else {
    match StageModel.walk_time(scene.context, moment, sketch.actor, sketch.mark, placed.mark) {
      some(ms) => ms
      none => 4_294_967_296
    }
  }

  eighths = [0, 1, 2, 3, 4, 3, 2, 1][(Int(placed.facing) - Int(sketch.facing) + 8) % 8]
  walk + eighths * scene.turn_cost_ms
}

pub spec fn distance_in_moment(scene: Scene, moment: Size, placed: [Placement]) -> Int {
  require moment < scene.moments.size and placed.size == scene.moments[moment].cast.size

  range_list(0, placed.size)
    .sum(i => distance_between(scene, moment, scene.moments[moment].cast[i].sketch, placed[i]))
}

pub spec fn distance_from_sketch(scene: Scene, staging: [List<Placement>]) -> Int {
  require has_shape_of(scene, staging)

  range_list(0, staging.size).sum(at => distance_in_moment(scene, at, staging[at]))
}

pub spec fn has_shape_of(scene: Scene, staging: [List<Placement>]) -> Bool {
  staging.size == scene.moments.size
    and every at, moment in scene.moments { staging[at].size == moment.cast.size }
}

pub fn staging_cost(scene: Scene, staging: [List<Placement>]) -> Int {
  claim if has_shape_of(scene, staging) { result == distance_from_sketch(scene, staging) }

  var total = 0
  for at, placed in staging { total += moment_cost(scene, at, placed) }
  total
}

fn moment_cost(scene: Scene, moment: Size, placed: [Placement]) -> Int {
  require moment < scene.moments.size and placed.size == scene.moments[moment].cast.size
  claim result == distance_in_moment(scene, moment, placed)

  var total = 0
  for i, role in scene.moments[moment].cast {
    total += move_cost(scene, moment, role.sketch, placed[i].mark)
      + turn_cost(scene, role.sketch, placed[i].facing)
  }

  total
}

pub fn move_cost(scene: Scene, moment: Size, sketch: Placement, mark: Mark) -> Int {
  if mark == sketch.mark { return 0 }

  ms = StageModel.walk_time(scene.context, moment, sketch.actor, sketch.mark, mark)
    else return no_route_cost
  ms
}

pub fn turn_cost(scene: Scene, sketch: Placement, facing: Facing) -> Int {
  eighths_between(facing, sketch.facing) * scene.turn_cost_ms
}

pub fn eighths_between(a: Facing, b: Facing) -> Int {
  apart = (Int(a) - Int(b)).abs()
  min(apart, 8 - apart)
}
