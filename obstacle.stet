// The reasons why an arrangement fails, and how to say them to a director.

import ./model { Bystander, Sight, Viewer }
import ./scene { Actor, Mark, Milliseconds, Placement, Scene, Seat }

pub data SharedMark { moment: Size, mark: Mark, first: Actor, second: Actor }

// A viewer can't see a signer. `blockers` are enough to lose the line, and it takes all of them.
// There are none if it's lost even on an empty stage.
pub data LostLine {
  moment: Size,
  viewer: Viewer,
  signer: Placement,
  sight: Sight,
  blockers: List<Bystander>,
}

// An actor can't get to their mark in time for `moment`. `needed_ms` is none if there's no way
// there.
pub data LongWalk { moment: Size, actor: Actor, from: Mark, to: Mark, needed_ms: Milliseconds? }

// An actor who's held in `moment` isn't on the mark that they had in the moment before.
pub data BrokenHold { moment: Size, actor: Actor, from: Mark, to: Mark }

// A pin that kept the search from trying something else.
pub data Pin { moment: Size, sketch: Placement }

pub type Obstacle =
  | shared_mark(SharedMark)
  | lost_line(LostLine)
  | long_walk(LongWalk)
  | pinned_mark(Pin)
  | pinned_facing(Pin)
  // This moment has more actors than the scene has marks.
  | too_few_marks(Size)
  | broken_hold(BrokenHold)

pub fn Obstacle.moment(self) -> Size {
  match self {
    :shared_mark(shared) => shared.moment
    :lost_line(lost) => lost.moment
    :long_walk(walk) => walk.moment
    :broken_hold(hold) => hold.moment
    :pinned_mark(pin) | :pinned_facing(pin) => pin.moment
    :too_few_marks(moment) => moment
  }
}

// It's a change of marks that isn't allowed, on the way into its moment.
pub fn Obstacle.is_a_move(self) -> Bool { self is :long_walk(_) | :broken_hold(_) }

// What the scene asks for that an obstacle stands in the way of, wherever the actors stood. Each
// case begins with its moment.
pub type Demand =
  | apart(Size, Actor, Actor)
  | seen_from_seat(Size, Actor, Seat)
  | seen_by_actor(Size, Actor, Actor)
  | in_time(Size, Actor)
  | held(Size, Actor)
  | on_mark(Size, Actor)
  | facing(Size, Actor)
  | all_apart(Size)

pub fn Obstacle.demand(self) -> Demand {
  match self {
    :shared_mark(shared) => :apart(shared.moment, shared.first, shared.second)
    :lost_line(lost) => match lost.viewer {
      :seat(seat) => :seen_from_seat(lost.moment, lost.signer.actor, seat)
      :actor(watcher) => :seen_by_actor(lost.moment, lost.signer.actor, watcher.actor)
    }
    :long_walk(walk) => :in_time(walk.moment, walk.actor)
    :broken_hold(hold) => :held(hold.moment, hold.actor)
    :pinned_mark(pin) => :on_mark(pin.moment, pin.sketch.actor)
    :pinned_facing(pin) => :facing(pin.moment, pin.sketch.actor)
    :too_few_marks(moment) => :all_apart(moment)
  }
}

// Returns a sentence for each obstacle. It takes them all at once, since every call from C begins
// by testing the whole scene.
export fn sentences(scene: Scene, obstacles: [Obstacle]) -> List<Text> {
  obstacles.map(obstacle => describe(scene, obstacle))
}

// Returns one sentence, which counts moments from 1. The obstacle has to be one of this scene's.
fn describe(scene: Scene, obstacle: Obstacle) -> Text {
  what = match obstacle {
    :shared_mark(shared) => describe_shared_mark(scene, shared)
    :lost_line(lost) => describe_lost_line(scene, lost)
    :long_walk(walk) => describe_long_walk(scene, walk)
    :broken_hold(hold) => describe_broken_hold(scene, hold)
    :pinned_mark(pin) =>
      "{scene.actors[pin.sketch.actor]} is pinned to {scene.marks[pin.sketch.mark]}"
    :pinned_facing(pin) =>
      "{scene.actors[pin.sketch.actor]} is pinned facing {pin.sketch.facing.name.replace("_", " ")}"
    :too_few_marks(moment) => "{scene.moments[moment].cast.size} actors are on stage, which has {scene.marks.size.with_noun("mark", "marks")}"
  }

  "Moment {obstacle.moment() + 1}: {what}."
}

fn describe_shared_mark(scene: Scene, shared: SharedMark) -> Text {
  (first, second) = (scene.actors[shared.first], scene.actors[shared.second])
  "{first} and {second} are both on {scene.marks[shared.mark]}"
}

fn describe_lost_line(scene: Scene, lost: LostLine) -> Text {
  signer = actor_on(scene, lost.signer.actor, lost.signer.mark)
  viewer: Text = match lost.viewer {
    :seat(seat) => scene.seats[seat]
    :actor(watcher) => actor_on(scene, watcher.actor, watcher.mark)
  }

  what = match lost.sight {
    :hands_hidden => "{viewer} can't see the hands of {signer}"
    :face_hidden => "{viewer} can't see the face of {signer}"
    :signer_turned_away => "{signer} is turned away from {viewer}"
    :viewer_turned_away => "{viewer} is turned away from {signer}"
    :too_far => "{viewer} is too far from {signer}"
    :clear => panic("a line that's seen isn't lost")
  }

  blockers = lost.blockers.map(blocker => actor_on(scene, blocker.actor, blocker.mark))
  if blockers.is_empty() { what } else { "{what}, because of {blockers.join(" and ")}" }
}

fn describe_long_walk(scene: Scene, walk: LongWalk) -> Text {
  actor = scene.actors[walk.actor]
  route = "from {scene.marks[walk.from]} to {scene.marks[walk.to]}"
  needed = walk.needed_ms else return "{actor} has no way to get {route}"
  allowed = scene.moments[walk.moment].walk_ms
  "{actor} needs {seconds(needed)} to get {route}, and has {seconds(allowed)}"
}

fn describe_broken_hold(scene: Scene, hold: BrokenHold) -> Text {
  (from, to) = (scene.marks[hold.from], scene.marks[hold.to])
  "{scene.actors[hold.actor]} is held, and can't move from {from} to {to}"
}

fn actor_on(scene: Scene, actor: Actor, mark: Mark) -> Text {
  "{scene.actors[actor]} (on {scene.marks[mark]})"
}

fn seconds(ms: Milliseconds) -> Text { "{F64(ms) / 1000.0} s" }
