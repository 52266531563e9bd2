// Finds some staging, however far from the sketch, or shows that there's none.
//
// What makes a scene impossible is usually within a moment or two, but a search of the whole scene
// can spend long on the rest before it sees that. So it alternates with searches of short
// passages. A passage that's impossible by itself rules out the scene, and gives a shorter
// explanation too.

import ./choices { Choice, Choices, are_choices }
import ./cramped { Cramped }
import ./demands { are_real, never_clears_a_view, rule_out }
import ./jostle { Jostle }
import ./obstacle { Obstacle }
import ./plot { PartId, Plot }
import ./search { Search }
import ./time_limit { SearchTime }

pub type Finding =
  | found(Map<PartId, Choice>)
  | impossible(List<Obstacle>)
  | out_of_time(List<Obstacle>)

// `first_steps` is the effort for each moment in the first round, and doubles after each.
pub fn find(
  plot: Plot,
  edit choices: Choices,
  edit cramped: Cramped,
  first_steps: Int = 2_000,
) -> Finding {
  claim (result is :out_of_time(_)) == (SearchTime.has_time_left returned false)

  spec is_ready = (old choices).are_for(plot)
  claim if is_ready and result is :found(solution) {
    choices.are_for(plot) and are_choices(plot, solution)
  }

  claim if is_ready and result is :impossible(obstacles) | :out_of_time(obstacles) {
    are_real(plot.scene, obstacles)
  }

  claim if is_ready
      and never_clears_a_view(plot.scene.context)
      and result is :impossible(obstacles) {
    rule_out(plot.scene, obstacles)
  }

  scene = plot.scene
  moment_count = scene.moments.size
  var whole = Search(plot, plot.all_parts()), steps = first_steps, longest = 1

  // The moments that passages begin in, in the order that they're tried.
  var firsts: List<Size> = List.filled_by(moment_count, first => first)

  // For each moment, the length of the longest passage from there that has been staged by itself.
  var staged_lengths = List.filled(moment_count, 0)

  // The passages' latest dead end. It's reported unless the whole search has met one of its own.
  var met = List<Obstacle>()

  // A sketch that nearly works is mended sooner than a search could place everyone, which asks
  // about the lines again for each of them.
  var jostle = Jostle(plot)
  opening = scene.moments.sum(moment => moment.cast.size * (moment.cast.size - 1) / 2)
  mended = jostle.find(plot, opening) catch _ { return :out_of_time([]) }
  if mended is some(draft) { return :found(draft.choices_of(plot.all_parts())) }

  loop {
    invariant if is_ready {
      choices.are_for(plot) and whole.is_right(plot) and are_real(scene, met)
    }

    invariant whole.goal().is_free and whole.goal().limit is none

    for first in firsts {
      while staged_lengths[first] < min(longest, moment_count - first) {
        var passage = Search(plot, plot.parts_between(first, first + staged_lengths[first]))
        var allowed = steps
        ending = passage.run(plot, edit choices, edit allowed) catch _ {
          return :out_of_time(whole.obstacles_met() else passage.obstacles_met() else met)
        }

        if passage.obstacles_met() is some(obstacles) { met = obstacles }
        match ending {
          :found => staged_lengths[first] += 1
          :exhausted(obstacles) => return :impossible(obstacles)
          :paused => break
        }
      }
    }

    var allowed = steps * max(moment_count, 1)
    ending = whole.run(plot, edit choices, edit allowed) catch _ {
      return :out_of_time(whole.obstacles_met() else met)
    }

    match ending {
      :found => return :found(whole.solution(plot, edit choices))
      :exhausted(obstacles) => {
        // A stand can be ruled out by things that are far apart. A short passage may be impossible
        // too, and easier to explain. It's likeliest to be near one of those things.
        is_long = obstacles.any(obstacle => obstacle.moment() > obstacles[0].moment() + 2)
        if not (is_long and longest == 1 and whole.has_stands()) { return :impossible(obstacles) }
        troubled = Set.of(obstacles.filter(it => not it.is_a_move()).map(it => it.moment()))
        firsts.sort_by(first => not [0, 1, 2].any(ahead => troubled.has(first + ahead)))
      }
      :paused => {}
    }

    // Jostling is at its best in a moment that the search can't stage even by itself.
    share = steps * moment_count
    jostling = if staged_lengths.has(0) { 4 * share } else { share / 2 }
    suggested = (cramped.suggest(plot, choices.holds, :any_staging(share))
        else jostle.find(plot, jostling)) catch _ {
      return :out_of_time(whole.obstacles_met() else met)
    }

    if suggested is some(draft) { return :found(draft.choices_of(plot.all_parts())) }

    (steps, longest) = (steps * 2, longest + 2)
  }
}
