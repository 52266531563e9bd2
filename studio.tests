// A small stage that tests can reason about by hand. Its marks are three across, and seat n is in
// front of column n:
//
//     6 7 8
//     3 4 5
//     0 1 2
//     house
//
// An actor hides a signer by standing straight between them and the viewer. A step takes a second.

import ./model { Bystander, Sight, StageModel, Viewer }
import ./scene { Actor, Facing, Mark, Milliseconds, Placement, Role, Scene, SceneMoment }
import ./time_limit { SearchTime }

pub const ana = 0
pub const ben = 1
pub const cy = 2

pub data Studio {}

pub Studio is StageModel {
  fn look(
    self,
    _context: u64,
    _moment: Size,
    viewer: Viewer,
    signer: Placement,
    bystanders: [Bystander],
  ) -> Sight {
    target = point(signer.mark)
    eye = match viewer {
      :seat(seat) => Point { x: seat, y: -1 }
      :actor(watcher) => point(watcher.mark)
    }

    if viewer is :actor(watcher) and is_behind(watcher, target) { return :viewer_turned_away }
    if is_behind(signer, eye) { return :signer_turned_away }
    if bystanders.any(other => is_between(eye, point(other.mark), target)) { return :hands_hidden }
    :clear
  }

  fn walk_time(
    self,
    _context: u64,
    _moment: Size,
    _actor: Actor,
    from: Mark,
    to: Mark,
  ) -> Milliseconds? {
    (a, b) = (point(from), point(to))
    u32(((a.x - b.x).abs() + (a.y - b.y).abs()) * 1000)
  }
}

// A time limit that's counted in steps of the search, so that a test ends at the same one each
// time.
pub data StepLimit { steps_left: Int = Int.max_value() }

pub StepLimit is SearchTime {
  fn has_time_left(edit self, _context: u64) -> Bool {
    @steps_left -= 1
    @steps_left >= 0
  }
}

data Point { x: Int, y: Int }

fn point(mark: Mark) -> Point { Point { x: mark % 3, y: mark / 3 } }

// What's exactly to one side isn't behind.
fn is_behind(actor: Placement, target: Point) -> Bool {
  (x, y) = [(0, -1), (1, -1), (1, 0), (1, 1), (0, 1), (-1, 1), (-1, 0), (-1, -1)][Int(actor.facing)]
  from = point(actor.mark)
  x * (target.x - from.x) + y * (target.y - from.y) < 0
}

fn is_between(a: Point, middle: Point, b: Point) -> Bool {
  (ax, ay, bx, by) = (a.x - middle.x, a.y - middle.y, b.x - middle.x, b.y - middle.y)
  ax * by == ay * bx and ax * bx + ay * by < 0
}

pub fn at(actor: Actor, mark: Mark, facing: Facing = :downstage) -> Placement {
  Placement { actor, mark, facing }
}

pub fn free(actor: Actor, mark: Mark, facing: Facing = :downstage) -> Role {
  Role { sketch: at(actor, mark, facing) }
}

pub fn pinned(actor: Actor, mark: Mark, facing: Facing = :downstage) -> Role {
  Role { sketch: at(actor, mark, facing), is_mark_pinned: true, is_facing_pinned: true }
}

pub fn held(actor: Actor, mark: Mark) -> Role { Role { sketch: at(actor, mark), is_held: true } }

pub fn studio_scene(moments: List<SceneMoment>) -> Scene {
  Scene {
    actors: ["Ana", "Ben", "Cy"],
    marks: ["A1", "B1", "C1", "A2", "B2", "C2", "A3", "B3", "C3"],
    seats: ["seat A", "seat B"],
    moments,
  }
}
