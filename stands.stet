// A *stand* is an actor's parts in some moments in a row, each held to the one before. A search
// chooses one mark for them all, and knows the stand by its first part, which is its *lead*.

part proofs/stands

import ./demands { place_is_on_stage, places_are_in_cast_order }
import ./holds { Holds, ties }
import ./plot { PartId, Plot, walk_of, walking_over }
import ./reason {
  Culprit, Reason, ReasonBuilder, Spot, defying_all_defies_a_piece, including_carries_on,
}
import ./rules { keeps_every_rule, places_everyone }
import ./scene { Mark, Placement, Scene }
import ./search { Goal, is_narrower, is_wanted, pins_are_real, refutes, sound_staging_meets_all }

// `cost` is the walk from the sketch, added up over the stand.
data PricedMark { mark: Mark, cost: Int }

// Some of a stand's parts, by the positions of the first and last. An explanation only names the
// holds between those that it has to.
data Span { first: Size, last: Size }

// The parts in `span` can't all be on the mark that's struck.
data Strike { span: Span, reason: Reason }

pub type Stand {
  pub readonly parts: List<PartId>,
  // What holds each part to the next.
  holds: List<Frozen<Reason>>,
  // The mark of its first pin, which is then the only one in `marks`.
  pinned_mark: Mark?,
  // The nearest is first.
  marks: List<PricedMark>,
  strikes: Map<Mark, Strike> = Map(),
  // No mark that's left costs less.
  pub readonly least_cost: Int = 0,
}

// All that the stand believes is true.
pub spec fn Stand.is_right(self, plot: Plot, goal: Goal) -> Bool {
  opaque

  are_tied(plot, @parts, @holds)
    and are_priced(plot, @parts, @pinned_mark, @marks)
    and (every mark, strike in @strikes { is_true(plot, goal, @parts, mark, strike) })
    and (@least_cost == 0
      or every priced in @marks { priced.cost >= @least_cost or @strikes.has(priced.mark) })
}

pub fn Stand.new(plot: Plot, holds: Holds, run: [PartId]) -> Stand {
  claim result.parts == run and result.least_cost == 0
  claim every goal: Goal {
    if holds.are_for(plot) and holds.is_run(plot, run) { result.is_right(plot, goal) }
  }

  pinned_mark = first_pin(plot, run)
  Stand {
    parts: run,
    holds: holds_between(holds, run),
    pinned_mark,
    marks: price_marks(plot, holds, run, pinned_mark),
  }
}

fn holds_between(holds: Holds, run: [PartId]) -> List<Frozen<Reason>> {
  claim every plot: Plot {
    if holds.are_for(plot) and holds.is_run(plot, run) { are_tied(plot, run, result) }
  }

  var reasons = List<Frozen<Reason>>()
  for at in 1..run.size { reasons.push(holds.why(run[at])) }

  reasons
}

fn first_pin(plot: Plot, parts: [PartId]) -> Mark? {
  claim result is not some(mark) or any part in parts { is_pinned_to(plot, part, mark) }

  pin_of(plot, try parts.first_where(part => plot.parts[part].role.is_mark_pinned))
}

fn pin_of(plot: Plot, part: PartId) -> Mark? {
  role = plot.parts[part].role
  if role.is_mark_pinned { role.sketch.mark } else { none }
}

fn price_marks(plot: Plot, holds: Holds, parts: [PartId], pinned_mark: Mark?) -> List<PricedMark> {
  claim if holds.are_for(plot) {
    lists_up_to(plot, parts, pinned_mark, result, plot.scene.marks.size)
  }

  claim is_nearest_first(result)

  var marks = List<PricedMark>()
  for mark in 0..plot.scene.marks.size {
    invariant if holds.are_for(plot) { lists_up_to(plot, parts, pinned_mark, marks, mark) }

    if pinned_mark is some(pinned) and mark != pinned { continue }
    marks.push(PricedMark { mark, cost: price(holds, parts, mark) })
  }

  // The sketch comes first even if other marks cost nothing too.
  sketched = plot.parts[parts[0]].role.sketch.mark
  marks.sort_by(priced => (priced.cost, priced.mark != sketched))
  marks
}

fn price(holds: Holds, parts: [PartId], mark: Mark) -> Int {
  claim every plot: Plot {
    if holds.are_for(plot) { result == walks_to(plot, parts, mark) }
  }

  var total = 0
  for part in parts { total += holds.move_cost(part, mark) }

  total
}

// Returns the nearest mark that isn't struck.
pub fn Stand.candidate(edit self) -> Mark? {
  claim @parts == old @parts and (result is none) == @is_stuck()
  claim every plot: Plot {
    every goal: Goal {
      if (old self).is_right(plot, goal) { @is_right(plot, goal) }
    }
  }

  nearest = @marks[try @marks.find_where(priced => not @strikes.has(priced.mark))]
  @least_cost = nearest.cost
  nearest.mark
}

// Explains why the stand can't be on this mark, if one of its parts is pinned to another.
pub fn Stand.broken_pin(self, plot: Plot, mark: Mark) -> Reason? {
  claim result is not some(reason) or reason.is_true(plot)

  part = try @parts.first_where(part => pin_of(plot, part) is some(pinned) and pinned != mark)
  reason = Reason {
    culprits: [Culprit { part, spot: Spot { mark, facing: none } }],
    obstacles: [Frozen.of(:pinned_mark(plot.parts[part].pin()))],
  }

  proof a_broken_pin_is_true(plot, part, mark, reason)
  reason
}

// Rules out the mark on which a reason blames the stand, and returns it. The reason is left with
// its other culprits.
pub fn Stand.strike(edit self, edit reason: Reason) -> Mark {
  claim @parts == old @parts and @least_cost == old @least_cost
  claim every plot: Plot {
    every goal: Goal {
      if (old self).is_right(plot, goal) and refutes(plot, goal, old reason) {
        @is_right(plot, goal)
      }
    }
  }

  (mark, span) = take_blame(@parts, edit reason)
  @strikes[mark] = Strike { span, reason }
  mark
}

// Removes these parts from a reason's culprits, and returns how they were to blame.
fn take_blame(parts: [PartId], edit reason: Reason) -> (Mark, Span) {
  claim reason.obstacles == old reason.obstacles and result.1.is_in(parts)
  claim every culprit in old reason.culprits {
    reason.culprits.has(culprit) or is_on(parts, result.1, result.0, culprit)
  }

  var blamed: (Mark, Span)? = none, others = List<Culprit>()
  for done, culprit in reason.culprits {
    invariant every seen in reason.culprits[..done] {
      others.has(seen) or (blamed is some((mark, span)) and is_on(parts, span, mark, seen))
    }

    at = parts.find(culprit.part) else {
      others.push(culprit)
      continue
    }

    here = Span { first: at, last: at }
    (mark, span) = blamed else (culprit.spot.mark, here)
    if culprit.spot != Spot { mark, facing: none } {
      panic("a culprit has moved since it was blamed")
    }

    blamed = (mark, span.joined(here))
  }

  reason.culprits = others
  blamed else panic("the stage model cleared a view when a bystander was added")
}

fn Span.joined(self, other: Span) -> Span {
  Span { first: min(@first, other.first), last: max(@last, other.last) }
}

pub fn Stand.lift_strike(edit self, mark: Mark) {
  claim @parts == old @parts and @least_cost == 0
  claim every plot: Plot {
    every goal: Goal {
      if (old self).is_right(plot, goal) { @is_right(plot, goal) }
    }
  }

  _ = @strikes.swap_remove(mark)
  @least_cost = 0
}

pub fn Stand.add_strikes_to(self, edit reason: ReasonBuilder) {
  claim reason.so_far().includes((old reason).so_far()) and @is_within(reason.so_far())
  claim every scene: Scene {
    if (old reason).so_far().is_real(scene) and @is_real(scene) { reason.so_far().is_real(scene) }
  }

  for _, strike in @strikes { reason.add(strike.reason) }
}

// Explains why all of its marks are struck, and why it can't take a different one in each moment.
pub fn Stand.why_stuck(self, plot: Plot) -> Reason {
  claim every goal: Goal {
    if @is_right(plot, goal) and @is_stuck() { refutes(plot, goal, result) }
  }

  spec is_real = @is_real(plot.scene) and every hold in @holds { hold.is_real(plot.scene) }
  var reason = ReasonBuilder()
  @add_strikes_to(edit reason)

  struck = @struck_span()
  anchor = if @pinned_mark is some(mark) { @nearest_pin(plot, mark, struck) } else { struck.first }
  if @pinned_mark is not none {
    proof pins_are_real(plot, @parts[anchor])
    reason.add(Reason.of(plot, :pinned_mark(plot.parts[@parts[anchor]].pin())))
  }

  whole = struck.joined(Span { first: anchor, last: anchor })
  spec before = reason.so_far()
  for at in whole.first..whole.last {
    invariant reason.so_far().includes(before)
      and if is_real { reason.so_far().is_real(plot.scene) }

    reason.add(@holds[at].value)
  }

  prove every goal: Goal {
    if @is_right(plot, goal) and @is_stuck() { refutes(plot, goal, reason.so_far()) }
  } by {
    a_stand_is_real(plot, goal, self)
    being_stuck_refutes(plot, goal, self, whole, anchor, reason.so_far())
  }

  reason.finish()
}

fn Stand.struck_span(self) -> Span {
  claim every _, strike in @strikes {
    result.first <= strike.span.first and strike.span.last <= result.last
  }

  claim result.first < @parts.size
    and (result.last == 0 or any _, strike in @strikes { strike.span.last == result.last })

  var span = Span { first: @parts.size - 1, last: 0 }
  for _, strike in @strikes { span = span.joined(strike.span) }
  span
}

fn Stand.nearest_pin(self, plot: Plot, mark: Mark, span: Span) -> Size {
  claim result < @parts.size and is_pinned_to(plot, @parts[result], mark)

  pins = List.filled_by(@parts.size, at => at).filter(at => pin_of(plot, @parts[at]) == mark)
  pins.min_by(at => max(max(span.first - at, at - span.last), 0)) else panic("it has that pin")
}
