// Finds the cheapest way through some moments in a row, counting the price of each added cross.
//
// A price ties each moment to the next, so a search that backs up would try one moment's choices in
// every combination with another's. A sweep places one part at a time, on many *paths* at once.
// Two paths that have left everyone on the same marks have the same ways to go on, so it only keeps
// the cheaper. If there are still too many, it keeps the most promising. It can then only say that
// no staging costs less than the others had cost when they were dropped.

part proofs/sweep

import ./choices { Choice, are_choices, choices_for }
import ./crosses {
  a_toll_is_for_a_change_of_marks, are_parts_in, cost_between, cost_in_moment, parts_make_a_moment,
  toll_of, tolls_over,
}
import ./demands { can_walk, places_are_in_cast_order, sound_staging_meets }
import ./plot {
  PartId, Plot, distance_has_two_shares, distance_of, distance_over, earlier_is_the_same_actor,
  turn_of, turning_over, walk_of, walking_over,
}
import ./rules { keeps_every_rule, places_everyone }
import ./scene { Facing, Mark, Placement }
import ./time_limit { SearchTime, spend_step }
import ./turning_cache { TurningCache, is_least_on, is_playable, marks_in, turn_on }

pub data Sweep {
  // The cheapest placing that was found, if any was under the limit.
  best: Map<PartId, Choice>?,
  // No placing on the marks that were offered costs less.
  floor: Int,
}

// A mark that a part may take, and the walk to it from the sketch.
data Offer { mark: Mark, walk: Int }

// The placing of one part, after the others of its moment that are `placed`.
data Layer { part: PartId, placed: List<PartId>, ends_moment: Bool, offers: List<Offer> }

// A way to take an offer. Its `outlook` adds a guess at what the actor's later parts will then
// cost.
data Move { mark: Mark, cost: Int, outlook: Int }

// Paths are ranked by `regret`, which is how much worse their outlook is than if each actor could
// please themselves. A moment's turns are only paid for at its end, and until then `turning` is the
// least that they'll add. `before` is the position of the path that this one goes on from.
data Path { cost: Int, regret: Int, turning: Int = 0, before: Size = 0 }

// A path that has been taken one move further, and hasn't been checked.
data Step { before: Size, mark: Mark, cost: Int, regret: Int }

// The paths so far, each under the marks that it gives to `parts`. Those are the parts that still
// matter: the ones that a later walk sets off from, and then the ones of this moment.
data Front { parts: List<PartId>, paths: Map<List<Mark>, Path>, floor: Int }

// Sweeps the moments from `first` to `last`, keeping at most `width` paths that cost less than
// `limit`. A part that isn't in `offered` may take any mark. Fails if the time runs out.
pub fn sweep(
  plot: Plot,
  edit cache: TurningCache,
  first: Size,
  last: Size,
  offered: Map<PartId, List<Mark>>,
  limit: Int,
  width: Size,
) -> Sweep {
  spec is_ready = (old cache).are_for(plot)
  claim fails == (SearchTime.has_time_left returned false)
  claim if succeeds and is_ready { cache.are_for(plot) }
  claim if succeeds and result.best is some(solution) { are_choices(plot, solution) }
  claim every staging: List<List<Placement>> {
    if succeeds and is_ready and offered.is_empty() and is_playable(plot, staging) {
      result.floor <= cost_between(plot.scene, staging, first, last + 1)
    }
  }

  var layers = List<Layer>()
  for moment in first..last + 1 {
    invariant if offered.is_empty() {
      every layer in layers { layer.is_full(plot) }
    }

    invariant every staging: List<List<Placement>> {
      if is_playable(plot, staging) {
        shares_of(plot, staging, layers) == cost_between(plot.scene, staging, first, moment)
      }
    }

    layers.append(layers_in(plot, moment, offered))
  }

  aheads = look_ahead(plot, layers, limit)

  var front = Front { parts: [], paths: Map(), floor: limit }, trail = List<List<(Size, Mark)>>()
  front.paths[List<Mark>()] = Path { cost: 0, regret: 0 }
  for at, layer in layers {
    invariant front.floor <= limit and if is_ready { cache.are_for(plot) }
    invariant every staging: List<List<Placement>> {
      if is_ready and offered.is_empty() and is_playable(plot, staging) {
        front.least(plot, staging) <= shares_of(plot, staging, layers[..at])
      }
    }

    front = front.advance(plot, edit cache, layer, aheads[at], limit, width)
    trail.push(front.paths.map((marks, path) => (path.before, marks[marks.size - 1])))
  }

  (cheapest, floor) = front.finish()
  Sweep { best: cheapest.map(end => retrace(plot, layers, trail, end)), floor }
}

// Returns the position of the cheapest path, and a cost that no path or dropped one is under.
fn Front.finish(self) -> (Size?, Int) {
  claim every plot: Plot {
    every staging: List<List<Placement>> { result.1 <= @least(plot, staging) }
  } by {
    unfold @least(plot, staging)
  }

  ends = @paths.values()
  cheapest = ends.find_min_by(path => path.cost) else return (none, @floor)
  (cheapest, min(@floor, ends[cheapest].cost))
}

// Signers go first, so that a path which loses a line is dropped early.
fn layers_in(plot: Plot, moment: Size, offered: Map<PartId, List<Mark>>) -> List<Layer> {
  claim fails == (SearchTime.has_time_left returned false)
  claim if succeeds and offered.is_empty() {
    every layer in result { layer.is_full(plot) }
  }

  claim every staging: List<List<Placement>> {
    if succeeds and is_playable(plot, staging) {
      shares_of(plot, staging, result) == cost_in_moment(plot.scene, staging, moment)
    }
  }

  var order = plot.parts_in(moment), layers = List<Layer>()
  spec parts = order
  order.sort_by(part => (not plot.parts[part].is_signing, not plot.parts[part].is_cued))
  for at, part in order {
    invariant layers.size == at and every i, layer in layers {
      layer.is_at(order, i) and if offered.is_empty() { layer.is_full(plot) }
    }

    spend_step(plot)
    offers = offers_for(plot, part, offered)
    layers.push(Layer { part, placed: order[..at], ends_moment: at + 1 == order.size, offers })
  }

  prove every staging: List<List<Placement>> {
    if is_playable(plot, staging) {
      shares_of(plot, staging, layers) == cost_in_moment(plot.scene, staging, moment)
    }
  } by {
    layers_make_a_moment(plot, staging, moment, parts, order, layers)
  }

  layers
}

fn offers_for(plot: Plot, id: PartId, offered: Map<PartId, List<Mark>>) -> List<Offer> {
  claim if offered.is_empty() { offers_all(plot, id, result) }

  role = plot.parts[id].role
  marks: List<Mark> = if role.is_mark_pinned {
    [role.sketch.mark]
  } else {
    offered.get(id) else List.filled_by(plot.scene.marks.size, mark => mark)
  }

  offers = marks.map(mark => Offer { mark, walk: plot.move_cost(id, mark) })
  proof if offered.is_empty() { every_mark_is_offered(plot, id, offers) }
  offers
}

// For each offer of each layer, returns the least that its actor's later parts would cost with no
// lines and nobody else on stage. That only ranks paths, so nothing that's proved rests on it.
fn look_ahead(plot: Plot, layers: [Layer], limit: Int) -> List<List<Int>> {
  claim fails == (SearchTime.has_time_left returned false)

  var aheads = layers.map(layer => List.filled(layer.offers.size, 0))
  var layer_of = Map<PartId, Size>()
  for at, layer in reverse layers {
    layer_of[layer.part] = at
    later = layer_of.get(plot.parts[layer.part].later else continue) else continue
    for i, offer in layer.offers {
      spend_step(plot)
      aheads[at][i] = best_outlook(layers[later].moves(plot, aheads[later], offer.mark)) else limit
    }
  }

  aheads
}

fn best_outlook(moves: [Move]) -> Int? { moves.min_by(move => move.outlook)?.outlook }

// Returns the offers that the actor can take after standing on `from`, or after entering.
fn Layer.moves(self, plot: Plot, ahead: [Int], from: Mark?) -> List<Move> {
  claim if @is_full(plot) { are_all_moves(plot, @part, from, result) } by {
    unfold offers_all(plot, @part, @offers)
    unfold are_all_moves(plot, @part, from, result)
  }

  var moves = List<Move>()
  for i, offer in @offers {
    invariant every staging: List<List<Placement>> {
      if is_playable(plot, staging) and comes_from(plot, staging, @part, from) {
        every done in @offers[..i] {
          done.mark != mark_in(plot, staging, @part) or any move in moves {
            move.mark == done.mark and move.cost <= done.walk + toll_of(plot, staging, @part)
          }
        }
      }
    }

    cost =
      offer.walk + (toll_if_allowed(plot, @part, from else offer.mark, offer.mark) else continue)
    moves.push(Move { mark: offer.mark, cost, outlook: cost + ahead[i] })
  }

  moves
}

fn toll_if_allowed(plot: Plot, id: PartId, from: Mark, to: Mark) -> Int? {
  claim every staging: List<List<Placement>> {
    if is_playable(plot, staging)
        and mark_in(plot, staging, id) == to
        and (from == to or comes_from(plot, staging, id, from)) {
      result is some(paid) and paid <= toll_of(plot, staging, id)
    }
  } by {
    if from != to and is_playable(plot, staging) and plot.parts[id].earlier is some(earlier) {
      a_sound_move_is_allowed(plot, staging, id, earlier)
      a_toll_is_for_a_change_of_marks(plot, staging, id)
    }
  }

  if plot.allows_move(id, from, to) { plot.toll(id, from, to) } else { none }
}

// Places one more part on every path.
fn Front.advance(
  self,
  plot: Plot,
  edit cache: TurningCache,
  layer: Layer,
  ahead: [Int],
  limit: Int,
  width: Size,
) -> Front {
  spec is_ready = (old cache).are_for(plot)
  claim fails == (SearchTime.has_time_left returned false)
  claim if succeeds {
    result.floor <= @floor and if is_ready { cache.are_for(plot) }
  }

  claim every staging: List<List<Placement>> {
    if succeeds
        and is_ready
        and layer.is_full(plot)
        and @floor <= limit
        and is_playable(plot, staging) {
      result.least(plot, staging) <= @least(plot, staging) + layer.share(plot, staging)
    }
  }

  (keys, paths) = (@paths.keys(), @paths.values())
  var steps = steps_from(plot, layer, ahead, @parts, keys, paths, limit)
  steps.sort_by_int(step => step.regret + paths[step.before].turning)

  here = layer.placed + [layer.part]
  var next = Front { parts: @setting_off(plot, layer) + here, paths: Map(), floor: @floor }
  sources = positions_in(@parts, next.parts[..next.parts.size - 1])
  spec parts = next.parts
  for done, step in steps {
    invariant next.parts == parts and next.floor <= @floor and if is_ready { cache.are_for(plot) }
    invariant every staging: List<List<Placement>> {
      if is_ready and @floor <= limit and is_playable(plot, staging) {
        every taken in steps[..done] {
          if taken.is_taken_by(plot, staging, @parts, keys, layer.part) {
            next.least(plot, staging) <= taken.cost + layer.turns_paid(plot, staging)
          }
        }
      }
    }

    if next.paths.size >= width {
      next.drop(step)
      continue
    }

    marks = step.marks(keys, sources)
    prove every staging: List<List<Placement>> {
      if step.is_taken_by(plot, staging, @parts, keys, layer.part) {
        marks == marks_in(plot, staging, parts)
      }
    } by {
      a_step_has_its_marks(plot, staging, step, @parts, keys, sources, parts, marks)
    }

    next.take_step(plot, edit cache, layer, here, step, marks, limit)
  }

  prove every staging: List<List<Placement>> {
    if is_ready and layer.is_full(plot) and @floor <= limit and is_playable(plot, staging) {
      next.least(plot, staging) <= @least(plot, staging) + layer.share(plot, staging)
    }
  } by {
    unfold @least(plot, staging)
    if @paths.get(marks_in(plot, staging, @parts)) is some(path) {
      prove any before, key in keys {
        key == marks_in(plot, staging, @parts)
          and paths[before] == path
          and has_step(plot, staging, layer.part, steps, before, path.cost, limit)
      }
    }
  }

  next
}

// Returns the parts of the moment before whose actors are still to be placed after this layer.
fn Front.setting_off(self, plot: Plot, layer: Layer) -> List<PartId> {
  @parts.filter(id => {
    plot.parts[id].later is some(later)
      and plot.parts[later].moment == plot.parts[layer.part].moment
      and later != layer.part
      and not layer.placed.has(later)
  })
}

fn positions_in(all: [PartId], parts: [PartId]) -> List<Size> {
  claim result.size == parts.size and every i, at in result { all.get(at) == parts[i] }

  parts.map(part => all.find(part) else panic("a part that matters is in the front"))
}

// Returns the marks of the path that the step goes on from, at `sources`, and then its own.
fn Step.marks(self, keys: [List<Mark>], sources: [Size]) -> List<Mark> {
  require @before < keys.size
  claim result.size == sources.size + 1 and result[sources.size] == @mark
  claim every i, at in sources { keys[@before].get(at) == result[i] }

  var marks = sources.map(at => keys[@before][at])
  marks.push(@mark)
  marks
}

fn Front.drop(edit self, step: Step) {
  claim @parts == old @parts and @floor <= old @floor
  claim every plot: Plot {
    every staging: List<List<Placement>> {
      @least(plot, staging) <= min((old self).least(plot, staging), step.cost)
    }
  } by {
    unfold @least(plot, staging)
    unfold (old self).least(plot, staging)
  }

  @floor = min(@floor, step.cost)
}

// Keeps a step as a path on `marks`, unless it loses a line or there's one that's as cheap. `here`
// has the parts of the layer's moment so far.
fn Front.take_step(
  edit self,
  plot: Plot,
  edit cache: TurningCache,
  layer: Layer,
  here: [PartId],
  step: Step,
  marks: [Mark],
  limit: Int,
) {
  proved require here == layer.placed + [layer.part]
    and here.size <= @parts.size
    and @parts[@parts.size - here.size..] == here

  spec is_ready = (old cache).are_for(plot)
  claim fails == (SearchTime.has_time_left returned false)
  claim @parts == old @parts and @floor == old @floor
  claim if succeeds and is_ready { cache.are_for(plot) }
  claim every staging: List<List<Placement>> {
    @least(plot, staging) <= (old self).least(plot, staging)
  } by {
    unfold @least(plot, staging)
    unfold (old self).least(plot, staging)
  }

  claim every staging: List<List<Placement>> {
    if succeeds
        and is_ready
        and @floor <= limit
        and is_playable(plot, staging)
        and marks == marks_in(plot, staging, @parts) {
      @least(plot, staging) <= step.cost + layer.turns_paid(plot, staging)
    }
  } by {
    unfold @least(plot, staging)
  }

  spend_step(plot)
  marks_here = marks[marks.size - here.size..]
  least = cache.least(plot, here, marks_here)
  prove every staging: List<List<Placement>> {
    if is_ready and is_playable(plot, staging) and marks == marks_in(plot, staging, @parts) {
      least is some(cost) and (not layer.ends_moment or cost <= layer.turns_paid(plot, staging))
    }
  } by {
    prove marks_here == marks_in(plot, staging, here)
    unfold is_least_on(plot, here, marks_here, least)
    unfold layer.turns_paid(plot, staging)
  }

  turning = least else return
  paid = if layer.ends_moment { turning } else { 0 }
  path = Path {
    cost: step.cost + paid,
    regret: step.regret + paid,
    turning: turning - paid,
    before: step.before,
  }

  if path.cost < (@paths.get(marks)?.cost else limit) { @paths[marks] = path }
}

// Returns each way for a path to go on that's under the limit. `keys` has the marks that each path
// gives to `parts`.
fn steps_from(
  plot: Plot,
  layer: Layer,
  ahead: [Int],
  parts: [PartId],
  keys: [List<Mark>],
  paths: [Path],
  limit: Int,
) -> List<Step> {
  require keys.size == paths.size
  claim fails == (SearchTime.has_time_left returned false)
  claim every staging: List<List<Placement>> {
    if succeeds and layer.is_full(plot) and is_playable(plot, staging) {
      every before, key in keys {
        key != marks_in(plot, staging, parts)
          or has_step(plot, staging, layer.part, result, before, paths[before].cost, limit)
      }
    }
  }

  earlier = parts.find_where(part => part == plot.parts[layer.part].earlier)
  var steps = List<Step>(), moves_from = Map<Mark?, List<Move>>()
  for before, path in paths {
    invariant if layer.is_full(plot) {
      every from, moves in moves_from { are_all_moves(plot, layer.part, from, moves) }
    }

    invariant every staging: List<List<Placement>> {
      if layer.is_full(plot) and is_playable(plot, staging) {
        every done in 0..before {
          keys[done] != marks_in(plot, staging, parts)
            or has_step(plot, staging, layer.part, steps, done, paths[done].cost, limit)
        }
      }
    }

    spend_step(plot)
    from = earlier.map(at => keys[before][at])
    if not moves_from.has(from) { moves_from[from] = layer.moves(plot, ahead, from) }
    moves = moves_from[from]
    path.add_steps(before, moves, limit, edit steps)
    prove every staging: List<List<Placement>> {
      if layer.is_full(plot)
          and is_playable(plot, staging)
          and keys[before] == marks_in(plot, staging, parts) {
        has_step(plot, staging, layer.part, steps, before, path.cost, limit)
      }
    } by {
      prove comes_from(plot, staging, layer.part, from)
      unfold are_all_moves(plot, layer.part, from, moves)
    }
  }

  steps
}

fn Path.add_steps(self, before: Size, moves: [Move], limit: Int, edit steps: List<Step>) {
  claim (old steps).is_prefix_of(steps)
  claim every move in moves {
    limit <= @cost + move.cost or any step in steps {
      step.before == before and step.mark == move.mark and step.cost == @cost + move.cost
    }
  }

  best = best_outlook(moves) else return
  for move in moves {
    (cost, regret) = (@cost + move.cost, @regret + move.outlook - best)
    if cost < limit { steps.push(Step { before, mark: move.mark, cost, regret }) }
  }
}

// Follows a path of the last front back to the start.
fn retrace(
  plot: Plot,
  layers: [Layer],
  trail: [List<(Size, Mark)>],
  last: Size,
) -> Map<PartId, Choice> {
  claim fails == (SearchTime.has_time_left returned false)
  claim if succeeds { are_choices(plot, result) }

  var marks = Map<PartId, Mark>(), position = last
  for at, links in reverse trail { (position, marks[layers[at].part]) = links[position] }

  var facings = Map<PartId, Facing>()
  for layer in layers {
    if not layer.ends_moment { continue }
    parts = layer.placed + [layer.part]
    for (part, facing) in turn_on(plot, parts, parts.map(part => marks[part])).facings {
      facings[part] = facing
    }
  }

  choices_for(plot, Map.of(marks.keys(), part => {
    sketch = plot.parts[part].role.sketch
    (part, Placement { ..sketch, mark: marks[part], facing: facings.get(part) else sketch.facing })
  }))
}
