// Keeps the cheapest staging so far, and takes out the added crosses that aren't worth their price.

import random
import ./choices { choices_for, nearest_marks }
import ./crosses { full_cost, moments_make_the_whole }
import ./demands { never_clears_a_view }
import ./distance { has_shape_of }
import ./draft { Draft }
import ./plot { PartId, Plot }
import ./scene { Actor, Mark, Placement }
import ./sweep { sweep }
import ./time_limit { SearchTime }
import ./turning_cache { TurningCache, is_playable }

// These were tuned on talks of five actors. They change how soon a staging improves, and not what
// counts as closest.
const paths_per_part = 150
const paths_per_scene = 12_000
const most_movers = 5

// How patches are chosen and swept. The extras are added to what a round's own effort would buy,
// and a reach is the most moments that a patch has on each side of its middle.
data Patching {
  extra_effort: Int,
  extra_movers: Int,
  // Whether the first movers are those who sign or await a cue in the middle moment.
  prefers_lines: Bool,
  reaches: List<Size>,
  marks_per_mover: Size,
  least_width: Size,
}

const first_patching = Patching {
  extra_effort: 0,
  extra_movers: 0,
  prefers_lines: false,
  reaches: [2, 4, 8, 16, 32],
  marks_per_mover: 32,
  least_width: 8,
}

// A start has usually been through a search, which took what small patches could gain. So these are
// larger, look harder at fewer marks, and get more time. They were tuned on talks of 5 to 12
// actors.
const later_patching = Patching {
  extra_effort: 15,
  extra_movers: 2,
  prefers_lines: true,
  reaches: [8, 16, 32],
  marks_per_mover: 16,
  least_width: 16,
}

// A sweep's memory is its width times the larger of its parts and its marks. This keeps that to
// some 200 MB, however long the search goes on.
const most_entries = 2_000_000

pub type Calm {
  pub readonly best: Draft,
  cache: TurningCache = TurningCache(),
  patching: Patching = first_patching,
  // The seed only depends on the start, so that a scene which is given enough time always gets the
  // same staging.
  rng: random.Rng = random.new(1),
}

pub spec fn Calm.is_for(self, plot: Plot) -> Bool { @best.is_for(plot) and @cache.are_for(plot) }

pub fn Calm.new(draft: Draft) -> Calm {
  claim every plot: Plot {
    if draft.is_for(plot) { result.is_for(plot) }
  }

  Calm { best: draft }
}

// Takes a draft that was found another way, unless it costs more.
pub fn Calm.offer(edit self, plot: Plot, draft: Draft) {
  claim if (old self).is_for(plot) and draft.is_for(plot) { @is_for(plot) }

  if draft.cost(plot) <= @best.cost(plot) { @best = draft }
}

// Takes the director's start, and sets out to try other patches than the search that found it.
pub fn Calm.carry_on_from(edit self, plot: Plot, start: Draft) {
  claim if (old self).is_for(plot) and start.is_for(plot) { @is_for(plot) }

  @offer(plot, start)
  @patching = later_patching
  @rng = random.new(u64(start.cost(plot)))
}

// Takes the placements of a hold trial's draft, if they cost less. Fails if the time runs out.
pub fn Calm.offer_placements(edit self, plot: Plot, draft: Draft) {
  claim fails == (SearchTime.has_time_left returned false)
  claim if (old self).is_for(plot) and succeeds { @is_for(plot) }

  if draft.cost(plot) >= @best.cost(plot) { return }
  placements = Map.of(plot.all_parts(), part => (part, draft.chosen[part].placement))
  @best.adopt(choices_for(plot, placements))
}

// Sweeps patches and then the whole scene, for a time that's in proportion to `effort`, and returns
// whether no staging costs less than the best. Fails if the time runs out.
pub fn Calm.sweep(edit self, plot: Plot, effort: Int) -> Bool {
  claim fails == (SearchTime.has_time_left returned false)
  claim if (old self).is_for(plot) and succeeds { @is_for(plot) }
  claim if (old self).is_for(plot)
      and never_clears_a_view(plot.scene.context)
      and succeeds
      and result {
    @best.is_cheapest(plot)
  }

  var paths = (effort + @patching.extra_effort) * paths_per_part * plot.parts.size
  while paths > 0 {
    invariant if (old self).is_for(plot) { @is_for(plot) }

    paths -= @sweep_patch(plot, min(effort + @patching.extra_movers, most_movers))
  }

  @sweep_scene(plot, effort)
}

// Only a sweep that drops no path can be sure, so a small scene gets one as wide as it can afford.
fn Calm.sweep_scene(edit self, plot: Plot, effort: Int) -> Bool {
  claim fails == (SearchTime.has_time_left returned false)
  claim if (old self).is_for(plot) and succeeds { @is_for(plot) }
  claim if (old self).is_for(plot)
      and never_clears_a_view(plot.scene.context)
      and succeeds
      and result {
    @best.is_cheapest(plot)
  }

  widest = most_entries.ceil_div(max(plot.parts.size, plot.scene.marks.size))
  width = min(effort * max(paths_per_scene / plot.parts.size, 4), widest)
  last = plot.scene.moments.size - 1
  found = sweep(plot, edit @cache, 0, last, Map(), @best.cost(plot), width)
  if found.best is some(solution) { @best.adopt(solution) }
  prove every staging: List<List<Placement>> {
    if (old self).is_for(plot) and is_playable(plot, staging) {
      has_shape_of(plot.scene, staging) and found.floor <= full_cost(plot.scene, staging)
    }
  } by {
    moments_make_the_whole(plot.scene, staging)
  }

  @best.reaches(plot, found.floor)
}

// Sweeps a random passage, between two moments in which everyone keeps their mark. Up to
// `movers` actors try new marks. The others choose among those that they already use, which lets
// their crosses come sooner, later or not at all. Returns a measure of the work.
fn Calm.sweep_patch(edit self, plot: Plot, movers: Int) -> Int {
  claim fails == (SearchTime.has_time_left returned false)
  claim if (old self).is_for(plot) and succeeds { @is_for(plot) }

  middle = plot.parts[@rng.below(plot.parts.size)].moment
  reach = @patching.reaches[@rng.below(@patching.reaches.size)]
  (before, after) = (middle - 1 - @rng.below(reach), middle + 1 + @rng.below(reach))
  (first, last) = (max(before, 0), min(after, plot.scene.moments.size - 1))
  parts = plot.parts_between(first, last)

  var actors = plot.scene.moments[middle].cast.map(role => role.sketch.actor)
  @rng.shuffle(edit actors)
  if @patching.prefers_lines {
    lines = plot.scene.moments[middle].lines
    actors.sort_by(actor => not lines.any(line => line.signer == actor or line.cued.has(actor)))
  }

  actors.truncate(@rng.below(movers + 1))

  var offered = @marks_for(plot, parts, actors)
  for part in parts {
    if [before, after].has(plot.parts[part].moment) {
      offered[part] = [@best.chosen[part].placement.mark]
    }
  }

  inside = parts.filter(part => plot.parts[part].moment > first)
  limit = @best.cost_of(parts) + @best.tolls_of(plot, inside)
  width = @patching.least_width << actors.size
  if sweep(plot, edit @cache, first, last, offered, limit, width).best is some(solution) {
    @best.adopt(solution)
  }

  width * parts.size
}

// Offers each part the marks that its actor takes wherever they're sketched on the same one.
fn Calm.marks_for(self, plot: Plot, parts: [PartId], movers: [Actor]) -> Map<PartId, List<Mark>> {
  claim fails == (SearchTime.has_time_left returned false)

  var offered = Map<PartId, List<Mark>>()
  for (actor, sketched), alike in parts.group_by(
    id => (plot.parts[id].role.sketch.actor, plot.parts[id].role.sketch.mark)
  ) {
    var marks = Set.of(alike.map(part => @best.chosen[part].placement.mark))
    marks.add(sketched)
    if movers.has(actor) {
      marks.extend(nearest_marks(plot, alike[0], @patching.marks_per_mover))
    }

    for part in alike { offered[part] = marks.keys() }
  }

  offered
}
