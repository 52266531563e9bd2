// The check that a staging which the director hands in, to start a search from, fits the scene.
//
// A start may be given back as the answer, so it only fits if it keeps every rule.

import ./rules {
  check_holds, check_line, check_walks, is_seen, keeps_every_rule, keeps_holds, keeps_pins,
  shares_no_mark, walks_fit,
}
import ./scene { Actor, Placement, Scene, SceneMoment }

pub type Misfit =
  | missing_moment
  | extra_moment
  | not_in_cast
  | left_out
  | out_of_order
  | listed_twice
  | unknown_mark
  | off_pinned_mark
  | off_pinned_facing
  | shared_mark
  | broken_hold
  | long_walk
  | lost_line

// The first moment in which a start doesn't fit. There's no actor if it's missing or extra.
pub data BadStart { moment: Size, actor: Actor?, misfit: Misfit }

BadStart is Shown {
  fn text(self) -> Text {
    what = match @misfit {
      :missing_moment => "is missing from the start"
      :extra_moment => "is in the start but not in the scene"
      :not_in_cast => "is in the start but not in the cast"
      :left_out => "is left out of the start"
      :out_of_order => "is out of the cast's order in the start"
      :listed_twice => "is in the start twice"
      :unknown_mark => "is on a mark in the start that the scene doesn't have"
      :off_pinned_mark => "is off their pinned mark in the start"
      :off_pinned_facing => "is turned from their pinned facing in the start"
      :shared_mark => "shares a mark in the start"
      :broken_hold => "is held but changes marks in the start"
      :long_walk => "can't get to their mark in time in the start"
      :lost_line => "signs a line that a seat or a cued actor can't see in the start"
    }

    who: Text = if @actor is some(actor) { "actor {actor}" } else { "this moment" }
    "moments[{@moment}]: {who} {what}"
  }
}

// C gets a failure as a plain struct, with no message.
export fn describe_misfit(bad: BadStart) -> Text { bad.text() }

// The start fits in every moment before this one, and not in this one.
pub spec fn is_first_misfit(scene: Scene, start: [List<Placement>], moment: Size) -> Bool {
  moment < max(scene.moments.size, start.size)
    and not fits_in(scene, start, moment)
    and every at in 0..moment { fits_in(scene, start, at) }
}

// The scene and the start both have this moment, and no rule is broken in it or on the way into it.
pub spec fn fits_in(scene: Scene, start: [List<Placement>], at: Size) -> Bool {
  at < start.size
    and scene.moments.get(at) is some(moment)
    and lists_cast(moment, start[at])
    and stands_apart(scene, moment, start[at])
    and (at == 0 or arrives(scene, at, start[at - 1], start[at]))
    and every line in moment.lines { is_seen(scene, at, start[at], line) }
}

pub spec fn lists_cast(moment: SceneMoment, placed: [Placement]) -> Bool {
  placed.size == moment.cast.size
    and every i, role in moment.cast { placed[i].actor == role.sketch.actor }
}

pub spec fn stands_apart(scene: Scene, moment: SceneMoment, placed: [Placement]) -> Bool {
  (every one in placed { one.mark < scene.marks.size })
    and keeps_pins(moment.cast, placed)
    and shares_no_mark(placed)
}

pub spec fn arrives(scene: Scene, at: Size, earlier: [Placement], placed: [Placement]) -> Bool {
  walks_fit(scene, at, earlier, placed) and keeps_holds(scene.moments[at].cast, earlier, placed)
}

// Fails at the first moment that doesn't fit. The model is only asked about a moment once its
// actors and marks are known to be the scene's.
pub fn check_start(scene: Scene, start: [List<Placement>]) fails BadStart {
  claim fails == not keeps_every_rule(scene, start)
  claim if fails bad { is_first_misfit(scene, start, bad.moment) }

  for at in 0..scene.moments.size {
    if at == start.size {
      fail BadStart { moment: at, actor: none, misfit: :missing_moment }
    }

    if misfit_in(scene, start, at) is some((actor, misfit)) {
      fail BadStart { moment: at, actor, misfit }
    }
  }

  if start.size > scene.moments.size {
    fail BadStart { moment: scene.moments.size, actor: none, misfit: :extra_moment }
  }
}

fn misfit_in(scene: Scene, start: [List<Placement>], at: Size) -> (Actor, Misfit)? {
  require at < scene.moments.size and at < start.size
  claim (result is none) == fits_in(scene, start, at)

  (moment, placed) = (scene.moments[at], start[at])
  if misfit_of_cast(moment, placed) is some(found) { return found }
  if misfit_of_places(scene, moment, placed) is some(found) { return found }
  if at > 0 and misfit_of_moves(scene, at, start[at - 1], placed) is some(found) { return found }

  lost = try moment.lines.first_where(line => not check_line(scene, at, placed, line))
  (lost.signer, :lost_line)
}

fn misfit_of_cast(moment: SceneMoment, placed: [Placement]) -> (Actor, Misfit)? {
  claim (result is none) == lists_cast(moment, placed)

  if placed.first_where(one => not moment.has_on_stage(one.actor)) is some(stranger) {
    return (stranger.actor, :not_in_cast)
  }

  for i, role in moment.cast {
    actor = role.sketch.actor
    if i < placed.size and placed[i].actor == actor { continue }
    return (actor, if placed.any(one => one.actor == actor) { :out_of_order } else { :left_out })
  }

  ((try placed.get(moment.cast.size)).actor, :listed_twice)
}

fn misfit_of_places(scene: Scene, moment: SceneMoment, placed: [Placement]) -> (Actor, Misfit)? {
  require placed.size == moment.cast.size
  claim (result is none) == stands_apart(scene, moment, placed)

  if placed.first_where(one => one.mark >= scene.marks.size) is some(nowhere) {
    return (nowhere.actor, :unknown_mark)
  }

  for i, one in placed {
    role = moment.cast[i]
    if role.is_mark_pinned and one.mark != role.sketch.mark { return (one.actor, :off_pinned_mark) }
    if role.is_facing_pinned and one.facing != role.sketch.facing {
      return (one.actor, :off_pinned_facing)
    }

    if placed[..i].any(other => other.mark == one.mark) { return (one.actor, :shared_mark) }
  }

  none
}

// A hold is named in place of a walk, since more time wouldn't mend it.
fn misfit_of_moves(
  scene: Scene,
  at: Size,
  earlier: [Placement],
  placed: [Placement],
) -> (Actor, Misfit)? {
  require at < scene.moments.size and placed.size == scene.moments[at].cast.size
  claim (result is none) == arrives(scene, at, earlier, placed)

  for i, one in placed {
    role = scene.moments[at].cast[i]
    if not check_holds([role], earlier, [one]) { return (one.actor, :broken_hold) }
    if not check_walks(scene, at, earlier, [one]) { return (one.actor, :long_walk) }
  }

  none
}
