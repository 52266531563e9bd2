// Compares the library with the plain solver, on random scenes.

import ./cramped { Cramped }
import ./dice {
  Dice, random_crowd, random_held_scene, random_priced_scene, random_scene, random_scenes,
  random_talk, resketched,
}
import ./model { Bystander, StageModel }
import ./nearest { Nearest }
import ./plain
import ./rules { is_sound }
import ./scene { Actor, BadScene, Mark, Placement, Scene }
import ./schedule { find_first_draft }
import ./staging { Staging, explain, stage, stage_from }
import ./studio { StepLimit }

with StageModel = Dice {}, SearchTime = StepLimit {}

test "the staging is as close as the plain solver's, or neither finds one" (seed: u64) {
  set_time_limit(120s)
  scene = each(random_scenes(seed))
  least = plain.least_cost(scene, :all)
  match stage(scene) {
    :staged(staging) => {
      expect staging.is_closest and staging.cost == least
      expect_sound_and_measured(scene, staging)
    }
    :impossible(_) => expect least is none
    :out_of_time(_) => panic("there was no time limit")
  }
}

test "a price changes neither a verdict nor the steps to a first staging" (seed: u64) {
  priced = random_priced_scene(seed)
  steps = each(30, 300, 3_000)
  SearchTime.steps_left = steps
  free = stage(Scene { ..priced, cross_cost_ms: 0 })
  SearchTime.steps_left = steps
  outcome = stage(priced)
  if free is :staged(_) { expect outcome is :staged(_) } else { expect outcome == free }
}

test "the obstacles of an impossible scene are real, and enough to rule it out" (seed: u64) {
  set_time_limit(120s)
  scene = each(random_scenes(seed))
  :impossible(obstacles) = stage(scene) else return
  for obstacle in obstacles { expect_real(scene, obstacle) }
  expect plain.least_cost(scene, :only(obstacles)) is none
}

test "a sketch is explained by real obstacles, and by none just if it's sound" (seed: u64) {
  scene = each(random_scene(seed), random_talk(seed), random_held_scene(seed))
  obstacles = explain(scene)
  for obstacle in obstacles { expect_real(scene, obstacle) }
  sketch = scene.moments.map(moment => moment.cast.map(role => role.sketch))
  expect obstacles.is_empty() == is_sound(scene, sketch)
}

test "each demand that a sketch doesn't meet is explained once, in the scene's order" (seed: u64) {
  scene = each(random_scene(seed), random_crowd(seed), random_held_scene(seed))
  obstacles = explain(scene)
  unmet = plain.unmet_demands(scene)
  expect Set.of(obstacles.map(obstacle => obstacle.demand())) == unmet
  expect obstacles.map(obstacle => obstacle.moment()).is_sorted()

  // Only a lost line may have more than one obstacle, and they come one after another.
  runs = obstacles.chunks_by(obstacle => obstacle.demand())
  expect runs.size == unmet.size and runs.all(run => run.size == 1 or run[0] is :lost_line(_))
}

test "a lost line is seen once all who are named have left, and nobody is named twice" (seed: u64) {
  scene = random_crowd(seed)
  for _, obstacles in explain(scene).group_by(obstacle => obstacle.demand()) {
    :lost_line(lost) = obstacles[0] else continue
    var named = Set<Actor>()
    for obstacle in obstacles {
      expect_real(scene, obstacle)
      :lost_line(group) = obstacle else panic("it has the same demand")
      for blocker in group.blockers { expect named.add(blocker.actor) }
    }

    staying = scene.moments[lost.moment].cast
      .map(role => role.sketch)
      .filter(one => one != lost.signer and lost.viewer != :actor(one) and not named.has(one.actor))
      .map(one => Bystander { actor: one.actor, mark: one.mark })
    if StageModel.look(scene.context, lost.moment, lost.viewer, lost.signer, []) is :clear {
      expect StageModel.look(scene.context, lost.moment, lost.viewer, lost.signer, staying)
        is :clear
    } else {
      expect obstacles.size == 1 and named.is_empty()
    }
  }
}

test "a staging that's given back as the sketch isn't changed" (seed: u64) {
  var scene = each(random_scenes(seed))
  :staged(first) = stage(scene) else return
  sketch_as(edit scene, first.moments)

  expect explain(scene) == []
  expect stage(scene) is :staged(second) and second.moments == first.moments and second.cost == 0
}

test "a sketch that works takes a step a moment, and at most thrice the views to explain it" (
  seed: u64,
) {
  var scene = each(random_scenes(seed))
  :staged(first) = stage(scene) else return
  sketch_as(edit scene, first.moments)

  to_explain = views_asked(() => { expect explain(scene) == [] })
  SearchTime.steps_left = scene.moments.size + 1
  to_stage = views_asked(() => {
    expect stage(scene) is :staged(second) and second.moments == first.moments and second.is_closest
  })

  expect to_stage <= 3 * to_explain

  // A start has to be checked too.
  to_check = views_asked(() => { expect is_sound(scene, first.moments) })
  SearchTime.steps_left = scene.moments.size + 1
  to_start = views_asked(() => { expect stage_from(scene, first.moments).is_closest })
  expect to_start <= to_stage + to_check
}

fn views_asked(call: fn()) -> Int {
  before = StageModel.look.calls.size
  call()
  StageModel.look.calls.size - before
}

test "wherever the time runs out, what's reported is true" (seed: u64) {
  set_time_limit(120s)
  scene = each(random_scenes(seed))
  least = if stage(scene) is :staged(closest) { closest.cost } else { none }

  var steps = 0
  loop {
    SearchTime.steps_left = steps
    outcome = stage(scene)
    has_run_out = SearchTime.steps_left < 0
    match outcome {
      :staged(staging) => {
        expect_sound_and_measured(scene, staging)
        expect staging.is_closest == not has_run_out
        if staging.is_closest { expect staging.cost == least }
      }
      :impossible(_) => expect least is none and not has_run_out
      :out_of_time(obstacles) => {
        expect has_run_out
        for obstacle in obstacles { expect_real(scene, obstacle) }
      }
    }

    // It stops at the first refusal, without asking again.
    expect SearchTime.steps_left >= -1
    if not has_run_out { return }
    steps += 1 + steps / 4
  }
}

test "wherever the time runs out, a start comes back unless the answer costs less" (seed: u64) {
  set_time_limit(120s)
  scene = each(random_scenes(seed))
  :staged(closest) = stage(scene) else return
  :staged(other) = stage(resketched(scene, seed)) else panic("it has the same stagings")
  start = each(closest.moments, other.moments)
  sketch = scene.moments.map(moment => moment.cast.map(role => role.sketch))

  var steps = 0
  loop {
    SearchTime.steps_left = steps
    staging = stage_from(scene, start)
    expect_sound_and_measured(scene, staging)
    expect staging.moments == start
      or (steps > 0 and (staging.cost < total_cost(scene, start) or staging.moments == sketch))

    expect SearchTime.steps_left >= -1 and staging.is_closest == (SearchTime.steps_left >= 0)
    if staging.is_closest {
      expect staging.cost == closest.cost
      expect staging.moments == sketch or not is_sound(scene, sketch)
      return
    }

    steps += 1 + steps
  }
}

test "once a search has obstacles to report, more time never leaves it with none" (seed: u64) {
  set_time_limit(120s)
  plot = Plot(each(random_scene(seed), random_talk(seed), random_held_scene(seed)))
  first_steps = each(5, 2_000)

  var has_met_any = false
  for steps in 0..150 {
    SearchTime.steps_left = steps
    var choices = Choices(plot), cramped = Cramped()
    :undecided(obstacles) =
      find_first_draft(plot, edit choices, edit cramped, first_steps) else return
    if has_met_any { expect not obstacles.is_empty() }
    has_met_any = not obstacles.is_empty()
  }
}

test "a search that keeps being paused comes to the same verdict" (seed: u64) {
  set_time_limit(120s)
  scene = each(random_scene(seed), random_talk(seed), random_held_scene(seed))
  plot = Plot(scene)
  var choices = Choices(plot), cramped = Cramped()
  match find_first_draft(plot, edit choices, edit cramped, first_steps: 1) {
    :found(draft) => expect is_sound(scene, draft.staging(plot))
    :impossible(obstacles) => expect plain.least_cost(scene, :only(obstacles)) is none
    :undecided(_) => panic("there was no time limit")
  }
}

test "the nearest staging is reached from an unpolished draft, a few steps at a time" (seed: u64) {
  set_time_limit(120s)
  scene = each(random_scene(seed), random_talk(seed), random_held_scene(seed))
  plot = Plot(scene)
  var choices = Choices(plot), cramped = Cramped()
  :found(first) = find_first_draft(plot, edit choices, edit cramped) else return

  var draft = copy first, nearest = Nearest(plot)
  while nearest.run(plot, edit choices, edit draft, 3) is :paused {}
  expect is_sound(scene, draft.staging(plot))
  expect draft.cost_of(plot.all_parts()) == plain.least_cost(scene, :all)
}

test "polishing keeps a draft sound, and never takes it further from the sketch" (seed: u64) {
  set_time_limit(120s)
  scene = each(random_scene(seed), random_talk(seed), random_held_scene(seed))
  plot = Plot(scene)
  var choices = Choices(plot), cramped = Cramped()
  :found(first) = find_first_draft(plot, edit choices, edit cramped) else return

  var draft = copy first
  for _ in 0..3 {
    before = draft.cost_of(plot.all_parts())
    draft.polish_patches(plot, edit choices, 1)
    expect is_sound(scene, draft.staging(plot)) and draft.cost_of(plot.all_parts()) <= before
  }
}

test "any scene at all is either refused or answered" (scene: Scene) {
  SearchTime.steps_left = 5_000
  outcome = stage(scene) catch bad {
    expect bad.moment < scene.moments.size
    expect explain(scene) fails BadScene { .. }
    return
  }

  if outcome is :staged(staging) { expect is_sound(scene, staging.moments) }
}

test "the random scenes are a fair mix of possible and impossible" {
  staged = List
    .filled_by(200, seed => stage(random_scene(u64(seed))))
    .count(outcome => outcome is :staged(_))
  expect 60 <= staged <= 140
}

fn sketch_as(edit scene: Scene, staging: [List<Placement>]) {
  for at, placed in staging {
    for i, placement in placed { scene.moments[at].cast[i].sketch = placement }
  }
}

fn expect_sound_and_measured(scene: Scene, staging: Staging) {
  expect is_sound(scene, staging.moments)
  expect staging.cost == total_cost(scene, staging.moments)
  expect staging.added_crosses == plain.all_crosses(scene, staging.moments)
}

fn total_cost(scene: Scene, staging: [List<Placement>]) -> Int {
  List.filled_by(scene.moments.size, at => plain.distance(scene, at, staging[at])).sum()
    + plain.all_crosses(scene, staging).size * scene.cross_cost_ms
}

fn expect_real(scene: Scene, obstacle: Obstacle) {
  at = obstacle.moment()
  moment = scene.moments[at]
  match obstacle {
    :shared_mark(shared) => {
      expect shared.first != shared.second
      expect_may_stand(scene, at, shared.first, shared.mark)
      expect_may_stand(scene, at, shared.second, shared.mark)
    }
    :long_walk(walk) => {
      expect_may_stand(scene, at - 1, walk.actor, walk.from)
      expect_may_stand(scene, at, walk.actor, walk.to)
      expect walk.needed_ms
        == StageModel.walk_time(scene.context, at, walk.actor, walk.from, walk.to)
      expect walk.needed_ms is not some(ms) or ms > moment.walk_ms
    }
    :broken_hold(hold) => {
      expect hold.from != hold.to
      expect moment.cast.any(role => role.sketch.actor == hold.actor and role.is_held)
      expect_may_stand(scene, at - 1, hold.actor, hold.from)
      expect_may_stand(scene, at, hold.actor, hold.to)
    }
    :lost_line(lost) => {
      expect_may_stand(scene, at, lost.signer.actor, lost.signer.mark)
      if lost.viewer is :actor(watcher) { expect_may_stand(scene, at, watcher.actor, watcher.mark) }
      expect lost.sight != :clear
      expect StageModel.look(scene.context, at, lost.viewer, lost.signer, lost.blockers)
        == lost.sight
      for blocker in lost.blockers {
        expect_may_stand(scene, at, blocker.actor, blocker.mark)
        rest = lost.blockers.filter(other => other != blocker)
        expect StageModel.look(scene.context, at, lost.viewer, lost.signer, rest) == :clear
      }
    }
    :too_few_marks(_) => expect moment.cast.size > scene.marks.size
    :pinned_mark(pin) =>
      expect moment.cast.any(role => role.sketch == pin.sketch and role.is_mark_pinned)
    :pinned_facing(pin) =>
      expect moment.cast.any(role => role.sketch == pin.sketch and role.is_facing_pinned)
  }
}

// The actor is on stage then, and the mark is one of the scene's that their pin allows.
fn expect_may_stand(scene: Scene, at: Size, actor: Actor, mark: Mark) {
  expect mark < scene.marks.size
  expect scene.moments[at].cast.any(role => {
    role.sketch.actor == actor and (role.sketch.mark == mark or not role.is_mark_pinned)
  })
}
