// The questions that the library asks of the rehearsal tool's stage model.

import ./scene { Actor, Mark, Milliseconds, Placement, Seat }

pub type Viewer = seat(Seat) | actor(Placement)

// An actor who's neither signing a line nor the one looking at it, and so might be in the way.
pub data Bystander { actor: Actor, mark: Mark }

// Whether a viewer can see a signer's hands and face, and if not, why.
pub type Sight =
  | clear
  | hands_hidden
  | face_hidden
  | signer_turned_away
  | viewer_turned_away
  | too_far

// Each answer may depend only on the question, and mustn't change during a call of the library.
// `context` is the scene's, and `moment` is a position in its moments.
pub port StageModel {
  // Says what `viewer` sees of `signer`, if the only others on stage are `bystanders`. The search
  // asks about stages that are partly filled, so adding a bystander must never clear a view. Two
  // actors may be on one mark, even the signer and the viewer, as they can be in a sketch.
  look(context: u64, moment: Size, viewer: Viewer, signer: Placement, bystanders: [Bystander]) pure
    -> Sight

  // Says how long an actor takes between two different marks, on the way into `moment`. It's none
  // if they can't get there at all. This also measures distance from the sketch, so it's asked
  // about moment 0, and about actors who weren't in the moment before.
  walk_time(context: u64, moment: Size, actor: Actor, from: Mark, to: Mark) pure -> Milliseconds?
}
