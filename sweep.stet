// Finds the cheapest way through some moments in a row, counting the price of each added cross.
//
// A price ties each moment to the next, so a search that backs up would try one moment's choices in
// every combination with another's. A sweep places one part at a time, on many *paths* at once.
// Two paths that have left everyone on the same marks have the same ways to go on, so it only keeps
// the cheaper. If there are still too many, it keeps the most promising. It can then only say that
// no staging costs less than the others had cost when they were dropped.

import ./choices { Choice, choices_for }
import ./distance { move_cost }
import ./model { StageModel }
import ./plot { PartId, Plot }
import ./scene { Facing, Mark, Placement }
import ./search { SearchTime, spend_step }
import ./turnings { Turnings, turn_on }

pub data Sweep {
  // The cheapest placing that was found, if any was under the limit.
  best: Map<PartId, Choice>?,
  // No placing on the marks that were offered costs less.
  floor: Int,
}

// A mark that a part may take, and the walk to it from the sketch.
data Offer { mark: Mark, walk: Int }

// The placing of one part, after the others of its moment that are `placed`.
data Layer { part: PartId, placed: List<PartId>, ends_moment: Bool, offers: List<Offer> }

// A way to take an offer. Its `outlook` adds a guess at what the actor's later parts will then
// cost.
data Move { mark: Mark, cost: Int, outlook: Int }

// Paths are ranked by `regret`, which is how much worse their outlook is than if each actor could
// please themselves. A moment's turns are only paid for at its end, and until then `turning` is the
// least that they'll add. `before` is the position of the path that this one goes on from.
data Path { cost: Int, regret: Int, turning: Int = 0, before: Size = 0 }

// A path that has been taken one move further, and hasn't been checked.
data Step { before: Size, mark: Mark, cost: Int, regret: Int }

// The paths so far, each under the marks that it gives to `parts`. Those are the parts that still
// matter: the ones that a later walk sets off from, and then the ones of this moment.
data Front { parts: List<PartId>, paths: Map<List<Mark>, Path>, floor: Int }

// Sweeps the moments from `first` to `last`, keeping at most `width` paths that cost less than
// `limit`. A part that isn't in `offered` may take any mark. Fails if the time runs out.
pub fn sweep(
  plot: Plot,
  edit turnings: Turnings,
  first: Size,
  last: Size,
  offered: Map<PartId, List<Mark>>,
  limit: Int,
  width: Size,
) -> Sweep {
  var layers = List<Layer>()
  for moment in first..last + 1 { layers.append(layers_in(plot, moment, offered)) }
  aheads = look_ahead(plot, layers, limit)

  var front = Front { parts: [], paths: Map(), floor: limit }, trail = List<List<(Size, Mark)>>()
  front.paths[List<Mark>()] = Path { cost: 0, regret: 0 }
  for at, layer in layers {
    front = front.advance(plot, edit turnings, layer, aheads[at], limit, width)
    trail.push(front.paths.map((marks, path) => (path.before, marks[marks.size - 1])))
  }

  ends = front.paths.values()
  best = ends.find_min_by(path => path.cost) else return Sweep { best: none, floor: front.floor }
  Sweep { best: retrace(plot, layers, trail, best), floor: min(front.floor, ends[best].cost) }
}

// Signers go first, so that a path which loses a line is dropped early.
fn layers_in(plot: Plot, moment: Size, offered: Map<PartId, List<Mark>>) -> List<Layer> {
  var order = plot.parts_in(moment), layers = List<Layer>()
  order.sort_by(part => (not plot.parts[part].is_signing, not plot.parts[part].is_cued))
  for at, part in order {
    spend_step(plot)
    offers = offers_for(plot, part, offered)
    layers.push(Layer { part, placed: order[..at], ends_moment: at + 1 == order.size, offers })
  }

  layers
}

fn offers_for(plot: Plot, id: PartId, offered: Map<PartId, List<Mark>>) -> List<Offer> {
  (moment, role) = (plot.parts[id].moment, plot.parts[id].role)
  marks: List<Mark> = if role.is_mark_pinned {
    [role.sketch.mark]
  } else {
    offered.get(id) else List.filled_by(plot.scene.marks.size, mark => mark)
  }

  marks.map(mark => Offer { mark, walk: move_cost(plot.scene, moment, role.sketch, mark) })
}

// For each offer of each layer, returns the least that its actor's later parts would cost with no
// lines and nobody else on stage. That only ranks paths, so nothing that's proved rests on it.
fn look_ahead(plot: Plot, layers: [Layer], limit: Int) -> List<List<Int>> {
  var aheads = layers.map(layer => List.filled(layer.offers.size, 0))
  var layer_of = Map<PartId, Size>()
  for at, layer in reverse layers {
    layer_of[layer.part] = at
    later = layer_of.get(plot.parts[layer.part].later else continue) else continue
    for i, offer in layer.offers {
      spend_step(plot)
      aheads[at][i] = best_outlook(layers[later].moves(plot, aheads[later], offer.mark)) else limit
    }
  }

  aheads
}

fn best_outlook(moves: [Move]) -> Int? { moves.min_by(move => move.outlook)?.outlook }

// Returns the offers that the actor can take after standing on `from`, or after entering.
fn Layer.moves(self, plot: Plot, ahead: [Int], from: Mark?) -> List<Move> {
  var moves = List<Move>()
  for i, offer in @offers {
    cost = offer.walk + (toll(plot, @part, from else offer.mark, offer.mark) else continue)
    moves.push(Move { mark: offer.mark, cost, outlook: cost + ahead[i] })
  }

  moves
}

// Returns the price of the move that leads to a part, or none if it isn't allowed.
fn toll(plot: Plot, id: PartId, from: Mark, to: Mark) -> Int? {
  if from == to { return 0 }

  part = plot.parts[id]
  if part.role.is_held { return none }
  ms = try StageModel.walk_time(plot.scene.context, part.moment, part.role.sketch.actor, from, to)
  if ms > plot.scene.moments[part.moment].walk_ms { return none }
  plot.cross_cost(id)
}

// Places one more part on every path.
fn Front.advance(
  self,
  plot: Plot,
  edit turnings: Turnings,
  layer: Layer,
  ahead: [Int],
  limit: Int,
  width: Size,
) -> Front {
  moment = plot.parts[layer.part].moment
  setting_off = @parts.filter(id => {
    plot.parts[id].later is some(later)
      and plot.parts[later].moment == moment
      and later != layer.part
      and not layer.placed.has(later)
  })

  kept = setting_off + layer.placed
  sources = kept.map(part => @parts.find(part) else panic("a part that matters is in the front"))
  (keys, paths) = (@paths.keys(), @paths.values())
  var steps = steps_from(plot, layer, ahead, @parts, keys, paths, limit)
  steps.sort_by_int(step => step.regret + paths[step.before].turning)

  here = layer.placed + [layer.part]
  var next = Front { parts: setting_off + here, paths: Map(), floor: @floor }
  for step in steps {
    if next.paths.size >= width {
      next.floor = min(next.floor, step.cost)
      continue
    }

    spend_step(plot)
    var marks = sources.map(at => keys[step.before][at])
    marks.push(step.mark)
    turning = turnings.least(plot, here, marks[setting_off.size..]) else continue
    paid = if layer.ends_moment { turning } else { 0 }
    path = Path {
      cost: step.cost + paid,
      regret: step.regret + paid,
      turning: turning - paid,
      before: step.before,
    }

    if path.cost < (next.paths.get(marks)?.cost else limit) { next.paths[marks] = path }
  }

  next
}

fn steps_from(
  plot: Plot,
  layer: Layer,
  ahead: [Int],
  parts: [PartId],
  keys: [List<Mark>],
  paths: [Path],
  limit: Int,
) -> List<Step> {
  earlier = parts.find_where(part => part == plot.parts[layer.part].earlier)
  var steps = List<Step>(), moves_from = Map<Mark?, List<Move>>()
  for before, path in paths {
    spend_step(plot)
    from = earlier.map(at => keys[before][at])
    moves = moves_from.get_or_insert_by(from, () => layer.moves(plot, ahead, from))
    best = best_outlook(moves) else continue
    for move in moves {
      (cost, regret) = (path.cost + move.cost, path.regret + move.outlook - best)
      if cost < limit { steps.push(Step { before, mark: move.mark, cost, regret }) }
    }
  }

  steps
}

// Follows a path of the last front back to the start.
fn retrace(
  plot: Plot,
  layers: [Layer],
  trail: [List<(Size, Mark)>],
  last: Size,
) -> Map<PartId, Choice> {
  var marks = Map<PartId, Mark>(), position = last
  for at, links in reverse trail { (position, marks[layers[at].part]) = links[position] }

  var facings = Map<PartId, Facing>()
  for layer in layers {
    if not layer.ends_moment { continue }
    parts = layer.placed + [layer.part]
    for (part, facing) in turn_on(plot, parts, parts.map(part => marks[part])).facings {
      facings[part] = facing
    }
  }

  choices_for(plot, Map.of(marks.keys(), part => {
    sketch = plot.parts[part].role.sketch
    (part, Placement { ..sketch, mark: marks[part], facing: facings.get(part) else sketch.facing })
  }))
}
