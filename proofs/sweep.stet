// Why no staging costs less than a sweep's floor.
//
// A staging pays a share of its cost in each layer. After each, it has paid at least as much as the
// path that's on its marks, or else at least the floor.

part of sweep

// Every mark that the part's pin allows is offered, at its true walk from the sketch.
spec fn Layer.is_full(self, plot: Plot) -> Bool { offers_all(plot, @part, @offers) }

spec fn offers_all(plot: Plot, id: PartId, offers: [Offer]) -> Bool {
  opaque

  id < plot.parts.size and every staging: List<List<Placement>> {
    if is_playable(plot, staging) {
      any offer in offers {
        offer.mark == mark_in(plot, staging, id) and offer.walk == walk_of(plot, id, offer.mark)
      }
    }
  }
}

spec fn mark_in(plot: Plot, staging: List<List<Placement>>, id: PartId) -> Mark {
  plot.place_in(staging, id).mark
}

spec fn cost_of_move(plot: Plot, staging: List<List<Placement>>, id: PartId) -> Int {
  walk_of(plot, id, mark_in(plot, staging, id)) + toll_of(plot, staging, id)
}

spec fn Layer.turns_paid(self, plot: Plot, staging: List<List<Placement>>) -> Int {
  opaque

  claim result >= 0

  if @ends_moment { turning_over(plot, staging, @placed + [@part]) } else { 0 }
}

spec fn Layer.share(self, plot: Plot, staging: List<List<Placement>>) -> Int {
  cost_of_move(plot, staging, @part) + @turns_paid(plot, staging)
}

spec fn shares_of(plot: Plot, staging: List<List<Placement>>, layers: [Layer]) -> Int {
  layers.sum(layer => layer.share(plot, staging))
}

// The least that the front says a staging has paid so far.
spec fn Front.least(self, plot: Plot, staging: List<List<Placement>>) -> Int {
  opaque

  claim result <= @floor

  match @paths.get(marks_in(plot, staging, @parts)) {
    some(path) => min(path.cost, @floor)
    none => @floor
  }
}

// The actor stood on `from` in the moment before, if that's given.
spec fn comes_from(plot: Plot, staging: List<List<Placement>>, id: PartId, from: Mark?) -> Bool {
  from is not some(mark)
    or (id < plot.parts.size
      and plot.parts[id].earlier is some(earlier)
      and mark_in(plot, staging, earlier) == mark)
}

// Whatever move a staging makes from there is among these, and costs it no less.
spec fn are_all_moves(plot: Plot, id: PartId, from: Mark?, moves: [Move]) -> Bool {
  opaque

  every staging: List<List<Placement>> {
    if is_playable(plot, staging) and comes_from(plot, staging, id, from) {
      any move in moves {
        move.mark == mark_in(plot, staging, id) and move.cost <= cost_of_move(plot, staging, id)
      }
    }
  }
}

// A staging that has paid `paid` takes one of these steps from the path at `before`, unless its
// move brings it to the limit.
spec fn has_step(
  plot: Plot,
  staging: List<List<Placement>>,
  id: PartId,
  steps: [Step],
  before: Size,
  paid: Int,
  limit: Int,
) -> Bool {
  limit <= paid + cost_of_move(plot, staging, id) or any step in steps {
    step.before == before
      and step.mark == mark_in(plot, staging, id)
      and step.cost <= paid + cost_of_move(plot, staging, id)
  }
}

proof fn a_sound_move_is_allowed(
  plot: Plot,
  staging: List<List<Placement>>,
  id: PartId,
  earlier: PartId,
) {
  require keeps_every_rule(plot.scene, staging),
    id < plot.parts.size,
    plot.parts[id].earlier == earlier

  spec part = plot.parts[id]
  spec (from, to) = (mark_in(plot, staging, earlier), mark_in(plot, staging, id))
  claim from == to
    or (not part.role.is_held
      and can_walk(plot.scene, part.moment, part.role.sketch.actor, from, to))

  earlier_is_the_same_actor(plot, id, earlier)
  sound_staging_meets(plot.scene, staging, :in_time(part.moment, part.role.sketch.actor))
  if part.role.is_held {
    sound_staging_meets(plot.scene, staging, :held(part.moment, part.role.sketch.actor))
  }
}

// The layers of a moment, in any order, share out its cost.
proof fn layers_make_a_moment(
  plot: Plot,
  staging: List<List<Placement>>,
  moment: Size,
  parts: [PartId],
  order: [PartId],
  layers: [Layer],
) {
  require places_everyone(plot.scene, staging), are_parts_in(plot, moment, parts)
  require is_permutation(order, parts), layers.size == order.size
  require every at, layer in layers { layer.is_at(order, at) }
  claim shares_of(plot, staging, layers) == cost_in_moment(plot.scene, staging, moment)

  first_layers_add_up(plot, staging, order, layers, layers.size)
  prove every part in order {
    distance_of(plot, part, plot.place_in(staging, part))
      == walk_of(plot, part, mark_in(plot, staging, part))
        + turn_of(plot, part, plot.place_in(staging, part).facing)
  } by {
    distance_has_two_shares(plot, part, plot.place_in(staging, part))
  }

  prove shares_of(plot, staging, layers)
    == distance_over(plot, staging, order) + tolls_over(plot, staging, order)
  prove distance_over(plot, staging, order) == distance_over(plot, staging, parts)
  prove tolls_over(plot, staging, order) == tolls_over(plot, staging, parts)
  parts_make_a_moment(plot, staging, moment, parts)
}

spec fn Layer.is_at(self, order: [PartId], at: Size) -> Bool {
  at < order.size
    and @part == order[at]
    and @placed == order[..at]
    and @ends_moment == (at + 1 == order.size)
}

proof fn first_layers_add_up(
  plot: Plot,
  staging: List<List<Placement>>,
  order: [PartId],
  layers: [Layer],
  count: Size,
) {
  require count <= layers.size,
    layers.size == order.size,
    every at, layer in layers { layer.is_at(order, at) }
  decreases count
  claim shares_of(plot, staging, layers[..count])
    == walking_over(plot, staging, order[..count])
      + tolls_over(plot, staging, order[..count])
      + if count == order.size { turning_over(plot, staging, order) } else { 0 }

  if count > 0 {
    first_layers_add_up(plot, staging, order, layers, count - 1)
    last = layers[count - 1]
    unfold last.turns_paid(plot, staging)
    prove last.placed + [last.part] == order[..count]
  }
}

proof fn every_mark_is_offered(plot: Plot, id: PartId, offers: [Offer]) {
  require id < plot.parts.size

  spec part = plot.parts[id]

  require every offer in offers { offer.walk == walk_of(plot, id, offer.mark) }
  require if part.role.is_mark_pinned {
    offers.size == 1 and offers[0].mark == part.role.sketch.mark
  } else {
    offers.size == plot.scene.marks.size and every mark, offer in offers { offer.mark == mark }
  }

  claim offers_all(plot, id, offers)

  prove every staging: List<List<Placement>> {
    if is_playable(plot, staging) {
      any offer in offers { offer.mark == mark_in(plot, staging, id) }
    }
  } by {
    places_are_in_cast_order(plot.scene, staging, part.moment)
    mark = mark_in(plot, staging, id)
    prove offers[if part.role.is_mark_pinned { 0 } else { mark }].mark == mark
  }

  unfold offers_all(plot, id, offers)
}

// The staging is on the path that the step goes on from, and makes its move.
spec fn Step.is_taken_by(
  self,
  plot: Plot,
  staging: List<List<Placement>>,
  parts: [PartId],
  keys: [List<Mark>],
  id: PartId,
) -> Bool {
  @before < keys.size
    and keys[@before] == marks_in(plot, staging, parts)
    and @mark == mark_in(plot, staging, id)
}

proof fn a_step_has_its_marks(
  plot: Plot,
  staging: List<List<Placement>>,
  step: Step,
  before: [PartId],
  keys: [List<Mark>],
  sources: [Size],
  after: [PartId],
  marks: [Mark],
) {
  require after.size == sources.size + 1, marks.size == after.size, marks[sources.size] == step.mark
  require step.is_taken_by(plot, staging, before, keys, after[sources.size])
  require every i, at in sources {
    before.get(at) == after[i] and keys[step.before].get(at) == marks[i]
  }

  claim marks == marks_in(plot, staging, after)

  prove every i in 0..marks.size { marks[i] == mark_in(plot, staging, after[i]) }
}
