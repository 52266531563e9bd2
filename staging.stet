// Stages a scene so that every signed line stays visible.

import ./choices { Choices }
import ./cramped { Cramped }
import ./crosses {
  AddedCross, added_crosses, crosses_in, full_cost, none_costs_less,
  nothing_costs_less_than_the_sketch,
}
import ./demands {
  a_crowd_rules_out, are_real, explains_sketch, name_all_in_the_way, never_clears_a_view,
  nothing_ruled_out_is_sound, only_a_sound_sketch_has_no_faults, place_of, rule_out, sketch_of,
  sketch_places_everyone, sound_staging_meets,
}
import ./distance { has_shape_of, staging_cost }
import ./draft { Draft }
import ./obstacle { Obstacle }
import ./plot { Plot }
import ./rules { is_sound, keeps_every_rule, places_everyone }
import ./scene { BadScene, Placement, Scene, is_true_of, makes_sense }
import ./schedule { find_first_draft, refine }
import ./sketch { does_sketch_work }
import ./start { BadStart, check_start, is_first_misfit }
import ./time_limit { SearchTime }

pub data Staging {
  // A list for each moment, in the order of its cast.
  moments: List<List<Placement>>,
  // How far it is from the sketch: the time to walk from each sketched mark to the staged one, plus
  // the scene's turn_cost_ms for each eighth of a turn. To that is added its cross_cost_ms for each
  // added cross.
  cost: Int,
  // No staging costs less. If this is false, the time ran out before the search could be sure.
  is_closest: Bool,
  // In order of moment, and then of that moment's cast.
  added_crosses: List<AddedCross>,
}

// Its cost and its crosses are those of its placements.
pub spec fn is_measured(scene: Scene, staging: Staging) -> Bool {
  has_shape_of(scene, staging.moments)
    and staging.cost == full_cost(scene, staging.moments)
    and staging.added_crosses == crosses_in(scene, staging.moments)
}

// What `stage` and `stage_from` both promise of a staging that they return. Each also claims that
// it's called the closest just if the time never ran out.
pub spec fn is_a_true_answer(scene: Scene, staging: Staging) -> Bool {
  keeps_every_rule(scene, staging.moments)
    and is_measured(scene, staging)
    and (not staging.is_closest or cannot_be_bettered(scene, staging))
}

// No staging costs less, by a model that does its duty. If the sketch works, it's the sketch.
pub spec fn cannot_be_bettered(scene: Scene, staging: Staging) -> Bool {
  sketch = sketch_of(scene)
  (not never_clears_a_view(scene.context) or none_costs_less(scene, staging.cost))
    and (not keeps_every_rule(scene, sketch) or (staging.moments == sketch and staging.cost == 0))
}

pub type Outcome =
  | staged(Staging)
  // No staging exists. The obstacles name demands that can't all be met, with an example of each.
  | impossible(List<Obstacle>)
  // The time ran out before a staging was found, and one may well exist. The obstacles are those of
  // a recent dead end, and there are none only if the search met none.
  | out_of_time(List<Obstacle>)

// Looks for a staging that's close to the scene's sketch.
export fn stage(scene: Scene) -> Outcome fails BadScene {
  claim fails == not makes_sense(scene)
  claim if fails bad { is_true_of(scene, bad) }
  claim if succeeds and result is :staged(staging) { is_a_true_answer(scene, staging) }

  // A search that was cut short never says that its staging is the closest.
  claim if succeeds and result is :staged(staging) {
    staging.is_closest == (SearchTime.has_time_left never returned false)
  }

  // A sketch that works is never searched from. If there's time to check it, it's the closest.
  spec is_sketch_sound = keeps_every_rule(scene, sketch_of(scene))
  claim if is_sketch_sound { find_first_draft never called }
  claim if succeeds and is_sketch_sound and result is not :out_of_time(_) {
    result is :staged(staging) and staging.is_closest
  }

  // An actor who's held never leaves their mark.
  claim every at, moment in scene.moments {
    every role in moment.cast {
      if succeeds and result is :staged(staging) and role.is_held {
        place_of(staging.moments, at, role.sketch.actor).mark
          == place_of(staging.moments, at - 1, role.sketch.actor).mark
      }
    }
  } by {
    if succeeds and result is :staged(staging) and role.is_held {
      sound_staging_meets(scene, staging.moments, :held(at, role.sketch.actor))
    }
  }

  // A scene is only called impossible if it is, and its obstacles are real and enough to show that.
  spec is_model_fair = never_clears_a_view(scene.context)
  claim if succeeds and result is :impossible(obstacles) | :out_of_time(obstacles) {
    are_real(scene, obstacles)
  }

  claim if succeeds and is_model_fair and result is :impossible(obstacles) {
    rule_out(scene, obstacles)
  }

  claim every other: List<List<Placement>> {
    if succeeds and is_model_fair and result is :impossible(_) {
      not keeps_every_rule(scene, other)
    }
  } by {
    if result is :impossible(obstacles) { nothing_ruled_out_is_sound(scene, obstacles, other) }
  }

  // Running out of time is never reported as impossibility, and only reported if it happened.
  claim if succeeds and result is :impossible(_) { SearchTime.has_time_left never returned false }
  claim if succeeds and result is :out_of_time(_) { SearchTime.has_time_left returned false }

  plot = Plot(scene)

  // A search would have to try every order of the actors to find this out.
  if scene.moments.find_where(moment => moment.cast.size > scene.marks.size) is some(crowded) {
    proof a_crowd_rules_out(scene, crowded)
    return :impossible([:too_few_marks(crowded)])
  }

  is_playable = does_sketch_work(plot) catch _ { return :out_of_time([]) }
  if is_playable { return :staged(as_sketched(plot)) }

  outcome = propose(plot)
  if outcome is :staged(staging) { check_last(scene, staging) }
  outcome
}

// Looks for a staging that costs less than `start`, and gives that back if it finds none. `start`
// has a list for each moment, in the order of its cast, and has to keep every rule.
export fn stage_from(scene: Scene, start: [List<Placement>]) -> Staging fails BadScene | BadStart {
  claim fails == not (makes_sense(scene) and keeps_every_rule(scene, start))
  claim if fails BadScene(bad) { is_true_of(scene, bad) }
  claim if fails BadStart(bad) {
    makes_sense(scene) and is_first_misfit(scene, start, bad.moment)
  }

  claim if succeeds { is_a_true_answer(scene, result) }
  claim if succeeds {
    result.is_closest == (SearchTime.has_time_left never returned false)
  }

  // The answer never costs more than the start, and only differs from it for a reason.
  claim if succeeds { result.cost <= full_cost(scene, start) }
  claim if succeeds and result.moments != start {
    result.cost < full_cost(scene, start) or result.moments == sketch_of(scene)
  }

  // A sketch that works is never searched from.
  claim if keeps_every_rule(scene, sketch_of(scene)) { improve never called }

  plot = Plot(scene)
  check_start(scene, start)
  is_playable = does_sketch_work(plot) catch _ { return measured(scene, start, is_closest: false) }
  if is_playable { return as_sketched(plot) }

  staging = improve(plot, start)
  check_last(scene, staging)
  staging
}

const failed_last_check = "the staging failed its last check, so the stage model changed an answer or the search is at fault"

fn check_last(scene: Scene, staging: Staging) {
  claim keeps_every_rule(scene, staging.moments)

  if not is_sound(scene, staging.moments) { panic(failed_last_check) }
}

fn propose(plot: Plot) -> Outcome {
  var choices = Choices(plot), cramped = Cramped()
  match find_first_draft(plot, edit choices, edit cramped) {
    :found(draft) => {
      (moments, is_closest) = refine(plot, edit choices, cramped, draft)
      :staged(measured(plot.scene, moments, is_closest))
    }
    :impossible(obstacles) => :impossible(obstacles)
    :undecided(obstacles) => :out_of_time(obstacles)
  }
}

// The search may trade one staging for another that costs the same, so `start` is kept out of it.
fn improve(plot: Plot, start: [List<Placement>]) -> Staging {
  spec scene = plot.scene
  spec fits = keeps_every_rule(scene, start)
  claim result.is_closest == (SearchTime.has_time_left never returned false)
  claim if fits and places_everyone(scene, result.moments) { is_measured(scene, result) }
  claim if fits { result.cost <= full_cost(scene, start) }
  claim if fits and result.moments != start { result.cost < full_cost(scene, start) }
  claim if fits and never_clears_a_view(scene.context) and result.is_closest {
    none_costs_less(scene, result.cost)
  }

  draft = Draft.of(plot, start) catch _ { return measured(plot.scene, start, is_closest: false) }

  var choices = Choices(plot)
  (moments, is_closest) = refine(plot, edit choices, Cramped(), draft, start: draft)
  found = measured(plot.scene, moments, is_closest)
  own = measured(plot.scene, start, is_closest)
  if own.cost <= found.cost { own } else { found }
}

// The sketch's last check is `explain`'s, since `check_last` asks the seats about a signer again
// for each of their lines.
fn as_sketched(plot: Plot) -> Staging {
  spec scene = plot.scene
  claim result.moments == sketch_of(scene) and result.is_closest
  claim is_measured(scene, result) and result.cost == 0 by {
    sketch_places_everyone(scene)
    nothing_costs_less_than_the_sketch(scene, result.moments)
  }

  claim every other: List<List<Placement>> {
    if has_shape_of(scene, other) { full_cost(scene, other) >= 0 }
  } by {
    nothing_costs_less_than_the_sketch(scene, other)
  }

  if not plot.obstacles(plot.sketched_board()).is_empty() { panic(failed_last_check) }
  sketch = plot.scene.moments.map(moment => moment.cast.map(role => role.sketch))
  measured(plot.scene, sketch, is_closest: true)
}

// The cost is measured afresh, so that it's right whatever the search believed.
fn measured(scene: Scene, moments: [List<Placement>], is_closest: Bool) -> Staging {
  claim result.moments == moments and result.is_closest == is_closest
  claim if makes_sense(scene) and places_everyone(scene, moments) { is_measured(scene, result) }

  crosses = added_crosses(scene, moments)
  cost = staging_cost(scene, moments) + crosses.size * scene.cross_cost_ms
  Staging { moments, cost, is_closest, added_crosses: crosses }
}

// Returns all that's wrong with the sketch as it stands, which is nothing if it can be played.
export fn explain(scene: Scene) -> List<Obstacle> fails BadScene {
  claim fails == not makes_sense(scene)
  claim if fails bad { is_true_of(scene, bad) }
  claim if succeeds { explains_sketch(scene, result) }

  // A director who moves everyone who's named isn't then told of someone else.
  claim if succeeds and never_clears_a_view(scene.context) { name_all_in_the_way(scene, result) }

  // Nobody is told that a sketch can be played if it breaks a rule, or to mend one that doesn't.
  claim if succeeds {
    result.is_empty() == keeps_every_rule(scene, sketch_of(scene))
  } by {
    only_a_sound_sketch_has_no_faults(scene, result)
  }

  plot = Plot(scene)
  plot.obstacles(plot.sketched_board())
}
