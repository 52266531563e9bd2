// Decides which search runs when, and for how long.
//
// No one search suits every scene, so they run in *rounds*, each twice as long as the last. Most
// carry on from where they paused in the round before. The shares below were tuned by trial.
// They change how soon an answer comes, and not what counts as impossible or as closest.
//
// `find_first_draft` comes first, unless the director gives a start, and then `refine`.

import ./calm { Calm }
import ./choices { Choices }
import ./cramped { Cramped, Wanted }
import ./crosses { full_cost, none_costs_less }
import ./demands { are_real, never_clears_a_view, rule_out }
import ./draft { Draft }
import ./hold_trial { HoldTrial }
import ./jostle { Jostle }
import ./nearest { Nearest, none_is_nearer }
import ./obstacle { Obstacle }
import ./passages { Passages, is_a_long_explanation }
import ./plot { Plot }
import ./rules { places_everyone }
import ./scene { Placement }
import ./search { Search }
import ./time_limit { SearchTime }

// Passages are this many moments longer in each round.
const passage_growth = 2

// For a first draft, jostling is at its best in a moment that the search can't stage even by
// itself. It then gets a multiple of the whole search's steps, and otherwise only a fraction of
// them.
const hard_moment_boost = 4
const jostling_penalty = 2

// In a cramped scene, the hold trials are likelier to gain than the search for the nearest. So they
// get this many times its effort. Other scenes have no such trials, and spend nothing on them.
const cramped_boost = 2

// If no cross has been worth its price yet, holding everyone still is the likeliest way to gain,
// and gets this many times its effort.
const stillness_boost = 3

// A search lags if its draft costs more than the best by over one part in `lag_margin`. It's
// unlikely to catch up, so its effort is divided by `lag_penalty`.
const lag_margin = 4
const lag_penalty = 8

// The best staging is jostled in *bouts* of this many steps for each moment, and takes any gain
// after each. A unit of effort buys one bout.
const jostles_per_moment = 1_000

// A bout that gains is free, so that jostling gets more time where it helps. A unit of effort has
// only this many free bouts, or a long run of small gains would starve the other searches.
const free_bouts_per_effort = 4

pub type Finding =
  | found(Draft)
  | impossible(List<Obstacle>)
  // The time ran out. These are the obstacles of a recent dead end.
  | undecided(List<Obstacle>)

// The searches for a first draft.
type Scouts { passages: Passages, whole: Search, jostle: Jostle }

spec fn Scouts.are_right(self, plot: Plot) -> Bool {
  @passages.are_right(plot)
    and @whole.is_right(plot)
    and @whole.goal().is_free
    and @whole.goal().limit is none
}

pub spec fn Finding.is_right(self, plot: Plot) -> Bool {
  match self {
    :found(draft) => draft.is_for(plot)
    :impossible(obstacles) => are_real(plot.scene, obstacles)
      and if never_clears_a_view(plot.scene.context) { rule_out(plot.scene, obstacles) }
    :undecided(obstacles) => are_real(plot.scene, obstacles)
  }
}

// Finds some staging, however far from the sketch, or shows that there's none. `first_steps` is the
// first round's steps for each moment.
pub fn find_first_draft(
  plot: Plot,
  edit choices: Choices,
  edit cramped: Cramped,
  first_steps: Int = 2_000,
) -> Finding {
  claim (result is :undecided(_)) == (SearchTime.has_time_left returned false)
  claim if (old choices).are_for(plot) { choices.are_for(plot) and result.is_right(plot) }

  var scouts = Scouts {
    passages: Passages(plot),
    whole: Search(plot, plot.all_parts()),
    jostle: Jostle(plot),
  }

  scouts.run(plot, edit choices, edit cramped, first_steps) catch _ {
    :undecided(scouts.whole.obstacles_met() else scouts.passages.obstacles_met())
  }
}

// Each round searches short passages, and then the whole scene. Only those two can show that it's
// impossible. Then it tries holding cramped actors still, and last it jostles the sketch.
fn Scouts.run(
  edit self,
  plot: Plot,
  edit choices: Choices,
  edit cramped: Cramped,
  first_steps: Int,
) -> Finding {
  spec was_right = (old self).are_right(plot) and (old choices).are_for(plot)
  claim fails == (SearchTime.has_time_left returned false)
  claim if was_right { @are_right(plot) and choices.are_for(plot) }
  claim if succeeds {
    result is not :undecided(_) and if was_right { result.is_right(plot) }
  }

  if @jostle.find(plot, opening_jostles(plot)) is some(draft) { return :found(draft) }

  var steps = first_steps, longest = 1
  loop {
    invariant if was_right { @are_right(plot) and choices.are_for(plot) }

    if @passages.run(plot, edit choices, longest, steps) is some(obstacles) {
      return :impossible(obstacles)
    }

    share = steps * max(plot.scene.moments.size, 1)
    var allowed = share
    match @whole.run(plot, edit choices, edit allowed) {
      :found => return :found(Draft(plot, @whole.solution(plot, edit choices)))
      // A stand can be ruled out by things that are far apart. If only single moments have been
      // tried, the passages get another round to find something that's easier to explain.
      :exhausted(obstacles) => {
        may_be_shorter = longest == 1 and @whole.has_stands() and is_a_long_explanation(obstacles)
        if not may_be_shorter { return :impossible(obstacles) }
        @passages.look_near(obstacles)
      }
      :paused => {}
    }

    suggested = cramped.suggest(plot, choices.holds, :any_staging(share))
      else @jostle.find(plot, jostling_share(@passages, share))
    if suggested is some(draft) { return :found(draft) }

    (steps, longest) = (steps * 2, longest + passage_growth)
  }
}

// A sketch that nearly works is mended sooner than a search could place everyone, which asks about
// the lines again for each of them. So jostling goes first, with a step for each pair on stage.
fn opening_jostles(plot: Plot) -> Int {
  plot.scene.moments.sum(moment => moment.cast.size * (moment.cast.size - 1) / 2)
}

fn jostling_share(passages: Passages, share: Int) -> Int {
  if passages.have_a_hard_moment() { hard_moment_boost * share } else { share / jostling_penalty }
}

// Returns the cheapest staging that there's time to find, and whether none costs less. Polishing
// goes by distance alone, and may add to the cost. So the director's `start`, if the draft began as
// one, is given separately.
pub fn refine(
  plot: Plot,
  edit choices: Choices,
  take cramped: Cramped,
  take draft: Draft,
  start: Draft? = none,
) -> (List<List<Placement>>, Bool) {
  spec was_right = (old choices).are_for(plot)
    and (old draft).is_for(plot)
    and (start is not some(given) or given.is_for(plot))
  claim result.1 == (SearchTime.has_time_left never returned false)
  claim if was_right and never_clears_a_view(plot.scene.context) and result is (moments, true) {
    places_everyone(plot.scene, moments)
      and none_costs_less(plot.scene, full_cost(plot.scene, moments))
  }

  var has_time = true
  draft.polish_moments(plot, edit choices) catch _ { has_time = false }
  var calm = Calm(draft)
  if start is some(given) { calm.carry_on_from(plot, given) }
  if has_time {
    refine_in_rounds(plot, edit choices, cramped, edit draft, edit calm) catch _ {
      // The draft may have gained in the round that was cut short.
      calm.offer(plot, draft)
      has_time = false
    }
  }

  (calm.best.staging(plot), has_time)
}

// Returns once no staging costs less than calm's best, and fails if the time runs out first.
//
// `draft` is brought nearer to the sketch as if crosses were free. No staging costs less than the
// nearest's distance, so that's all it takes unless the draft has crosses to pay for.
fn refine_in_rounds(
  plot: Plot,
  edit choices: Choices,
  take cramped: Cramped,
  edit draft: Draft,
  edit calm: Calm,
) {
  spec was_right =
    (old choices).are_for(plot) and (old draft).is_for(plot) and (old calm).is_for(plot)
  spec is_model_fair = never_clears_a_view(plot.scene.context)
  claim fails == (SearchTime.has_time_left returned false)
  claim if was_right and is_model_fair and succeeds {
    calm.is_for(plot) and calm.best.is_cheapest(plot)
  }

  var nearest = Nearest(plot), is_nearest = false, effort = 1
  var all_held: HoldTrial? = none, jostles = 0
  loop {
    invariant if was_right {
      nearest.is_right(plot) and choices.are_for(plot) and draft.is_for(plot) and calm.is_for(plot)
    }

    invariant if was_right and is_model_fair and is_nearest {
      none_is_nearer(plot.scene, draft.exact_distance())
    }

    // 1. Search for the nearest staging, and polish the draft.
    if not is_nearest {
      share = share_for(plot, draft, calm.best, effort)
      is_nearest = nearest.run_and_polish(plot, edit choices, edit draft, share) is :finished
      calm.offer(plot, draft)
    }

    // 2. Look for a nearer one with the cramped actors held still.
    if not is_nearest {
      wanted = Wanted.nearer_than(draft.distance(), cramped_boost * effort)
      if cramped.suggest(plot, choices.holds, wanted) is some(nearer) {
        draft = nearer
        calm.offer(plot, draft)
      }
    }

    if is_nearest and calm.best.reaches(plot, draft.distance()) { return }

    // 3. If there are crosses to pay for, sweep them out, and try holding everyone still.
    if draft.pays_for_crosses(plot) {
      if calm.sweep(plot, effort) { return }
      hold_everyone(plot, edit calm, edit all_held, effort)
    }

    // 4. Jostle the best staging.
    if not is_nearest {
      jostle_best(plot, edit calm, edit jostles, effort)
      if calm.best.distance() < draft.distance() { draft = copy calm.best }
    }

    effort *= 2
  }
}

// Returns how much effort a search deserves, if `draft` is what it has found so far.
fn share_for(plot: Plot, draft: Draft, best: Draft, effort: Int) -> Int {
  is_lagging = draft.cost(plot) - best.cost(plot) > best.cost(plot) / lag_margin
  if is_lagging { effort / lag_penalty } else { effort }
}

// Carries on with the trial that holds everyone, or begins it. Fails if the time runs out.
fn hold_everyone(plot: Plot, edit calm: Calm, edit all_held: HoldTrial?, effort: Int) {
  claim fails == (SearchTime.has_time_left returned false)
  claim if (old calm).is_for(plot) and succeeds { calm.is_for(plot) }

  var trial = all_held.take() else HoldTrial(plot)
  share = if trial.draft() is some(draft) {
    share_for(plot, draft, calm.best, effort)
  } else {
    effort
  }

  trial.run(plot, if calm.best.pays_for_crosses(plot) { share } else { stillness_boost * share })
  if trial.draft() is some(draft) { calm.offer_placements(plot, draft) }
  all_held = trial
}

// `jostles` is the steps that jostling may take. A bout can overrun, which leaves that below 0 and
// comes out of the next round's share. Fails if the time runs out.
fn jostle_best(plot: Plot, edit calm: Calm, edit jostles: Int, effort: Int) {
  claim fails == (SearchTime.has_time_left returned false)
  claim if (old calm).is_for(plot) and succeeds { calm.is_for(plot) }

  bout = jostles_per_moment * plot.scene.moments.size
  jostles += effort * bout
  var free_bouts = free_bouts_per_effort * effort
  while jostles > 0 and calm.best.cost(plot) > 0 {
    invariant if (old calm).is_for(plot) { calm.is_for(plot) }

    var jostle = Jostle.of(plot, calm.best, seed: calm.best.cost(plot) + jostles)
    cheaper = jostle.improve(plot, bout)
    if cheaper is not none and free_bouts > 0 {
      free_bouts -= 1
    } else {
      jostles -= bout - jostle.steps
    }

    if cheaper is some(draft) { calm.offer(plot, draft) }
  }
}
