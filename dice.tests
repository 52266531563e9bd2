// Small random scenes, and a stage model that has no geometry, so that no shortcut can rely on one.
// Both come from a seed, which is the scene's context.

import random
import ./model { Bystander, Sight, StageModel, Viewer }
import ./scene { Actor, Facing, Line, Mark, Milliseconds, Placement, Role, Scene, SceneMoment }

pub data Dice {}

// If a context has this bit, most actors in most moments have no walk that takes no time.
const slow_walks: u64 = 1 << 40

pub Dice is StageModel {
  fn look(
    self,
    context: u64,
    moment: Size,
    viewer: Viewer,
    signer: Placement,
    bystanders: [Bystander],
  ) -> Sight {
    // Every fact of the question counts, so that asking about the wrong actor, moment or facing can
    // get another answer.
    eye = match viewer {
      :seat(seat) => 1000 + seat
      :actor(watcher) => watcher.actor * 10 + watcher.mark
    }

    target = signer.actor * 10 + signer.mark
    if viewer is :actor(watcher) and roll(context, [1, eye, Int(watcher.facing), target], 2) == 0 {
      return :viewer_turned_away
    }

    if roll(context, [2, eye, target, Int(signer.facing)], 5) < 2 { return :signer_turned_away }
    if roll(context, [3, moment, eye, target], 10) == 0 { return :face_hidden }

    // Some bystanders hide half of a signer, so that it takes two of them to lose the line. A
    // signer who turns far enough may be hidden by others.
    halves = bystanders.sum(other => {
      facts = [4, eye, target, Int(signer.facing) / 4, other.actor, other.mark]
      [0, 0, 0, 0, 1, 1, 2][roll(context, facts, 7)]
    })

    if halves >= 2 { :hands_hidden } else { :clear }
  }

  // The way back may take another time, a detour may be quicker, and some walks take none.
  fn walk_time(
    self,
    context: u64,
    moment: Size,
    actor: Actor,
    from: Mark,
    to: Mark,
  ) -> Milliseconds? {
    steps = roll(context, [5, moment, actor, from, to], 9)
    is_slow = (context & slow_walks) != 0 and roll(context, [6, moment, actor], 6) != 0
    if steps == 8 {
      none
    } else {
      u32((if is_slow { steps + 1 } else { steps }) * 300)
    }
  }
}

fn roll(seed: u64, facts: [Int], sides: Int) -> Int {
  var hash = seed
  for fact in facts {
    hash = (hash +% u64(fact) +% 1) *% 0x9e3779b97f4a7c15
    hash ^= hash >> 29
  }

  Int(hash >> 32) % sides
}

pub fn random_scene(seed: u64) -> Scene {
  var rng = random.new(seed)
  actors = ["Ana", "Ben", "Cy", "Di"][..2 + rng.below(3)].map(name => "{name}")
  marks = List.filled_by(3 + rng.below(3), mark => "mark {mark}")
  seats = List.filled_by(rng.below(3), seat => "seat {seat}")
  moments = List.filled_by(1 + rng.below(4), _ => random_moment(edit rng, actors.size, marks.size))
  Scene { context: seed, actors, marks, seats, moments, turn_cost_ms: u32(rng.below(4) * 150) }
}

// A longer scene, in which most actors have no time for any walk between most moments.
pub fn random_talk(seed: u64) -> Scene {
  var scene = random_scene(seed), rng = random.new(seed +% 1)
  scene.context |= slow_walks
  for _ in 0..rng.below(4) {
    scene.moments.push(random_moment(edit rng, scene.actors.size, scene.marks.size))
  }

  for edit moment in scene.moments {
    if rng.below(5) != 0 { moment.walk_ms = u32(rng.below(2) * 299) }
    for edit role in moment.cast {
      if rng.below(2) == 0 { role.is_mark_pinned = false }
    }
  }

  scene
}

// A scene or a talk, in which the director holds some of the actors.
pub fn random_held_scene(seed: u64) -> Scene {
  var rng = random.new(seed +% 2)
  var scene = if rng.below(3) == 0 { random_scene(seed) } else { random_talk(seed) }
  for at in 1..scene.moments.size {
    before = copy scene.moments[at - 1]
    edit moment = scene.moments[at]
    if rng.below(4) != 0 { moment.walk_ms = u32(rng.below(11) * 300) }
    for edit role in moment.cast {
      role.is_held = before.has_on_stage(role.sketch.actor) and rng.below(5) < 2
    }
  }

  scene
}

// A scene with holds and a price, whose sketch often keeps an actor on one mark.
pub fn random_priced_scene(seed: u64) -> Scene {
  var scene = random_held_scene(seed), rng = random.new(seed +% 3), marks = Map<Actor, Mark>()
  scene.cross_cost_ms = [1, 150, 500, 1300, 4000, u32.max_value()][rng.below(6)]
  for edit moment in scene.moments {
    if rng.below(2) == 0 { moment.walk_ms = 2400 }
    for edit role in moment.cast {
      if rng.below(3) != 0 { role.is_held = false }
      if rng.below(4) != 0 {
        role.sketch.mark = marks.get(role.sketch.actor) else role.sketch.mark
      }

      marks[role.sketch.actor] = role.sketch.mark
    }
  }

  scene
}

// A scene of each kind that the plain solver can manage.
pub fn random_scenes(seed: u64) -> List<Scene> {
  [random_scene(seed), random_talk(seed), random_held_scene(seed), random_priced_scene(seed)]
}

// This is too large for the plain solver, and several groups may hide one signer.
pub fn random_crowd(seed: u64) -> Scene {
  var rng = random.new(seed)
  Scene {
    context: seed,
    actors: List.filled_by(9, actor => "actor {actor}"),
    marks: List.filled_by(9, mark => "mark {mark}"),
    seats: ["a seat", "another"],
    moments: List.filled_by(2, _ => random_moment(edit rng, 9, 9)),
  }
}

fn random_moment(edit rng: random.Rng, actor_count: Size, mark_count: Size) -> SceneMoment {
  var cast = List<Role>()
  for actor in 0..actor_count {
    if rng.below(6) == 0 { continue }
    sketch = Placement { actor, mark: rng.below(mark_count), facing: Facing.all[rng.below(8)] }
    cast.push(Role {
      sketch,
      is_mark_pinned: rng.below(6) == 0,
      is_facing_pinned: rng.below(4) == 0,
    })
  }

  rng.shuffle(edit cast)

  var lines = List<Line>()
  on_stage = cast.map(role => role.sketch.actor)
  for signer in on_stage {
    if rng.below(3) != 0 { continue }
    for _ in 0..1 + rng.below(2) {
      cued = on_stage.filter(actor => actor != signer and rng.below(4) == 0)
      lines.push(Line { signer, cued })
    }
  }

  rng.shuffle(edit lines)
  SceneMoment { cast, lines, walk_ms: u32(rng.below(9) * 300) }
}

// The scene with another sketch, but for its pins. So the two have the same sound stagings.
pub fn resketched(take scene: Scene, seed: u64) -> Scene {
  var rng = random.new(seed +% 4)
  marks = scene.marks.size
  for edit moment in scene.moments {
    for edit role in moment.cast {
      if not role.is_mark_pinned { role.sketch.mark = rng.below(marks) }
      if not role.is_facing_pinned { role.sketch.facing = Facing.all[rng.below(8)] }
    }
  }

  scene
}
