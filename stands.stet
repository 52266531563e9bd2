// A *stand* is an actor's parts in some moments in a row, each held to the one before. A search
// chooses one mark for them all, and knows the stand by its first part, which is its *lead*.

import ./holds { Holds }
import ./obstacle { Pin }
import ./plot { PartId, Plot }
import ./reason { Culprit, Reason, ReasonBuilder, Spot }
import ./scene { Mark }

// `cost` is the walk from the sketch, added up over the stand.
data PricedMark { mark: Mark, cost: Int }

// Some of a stand's parts, by the positions of the first and last. An explanation only names the
// holds between those that it has to.
data Span { first: Size, last: Size }

// The parts in `span` can't all be on the mark that's struck.
data Strike { span: Span, reason: Reason }

pub type Stand {
  pub readonly parts: List<PartId>,
  // The mark of its first pin, which is then the only one in `marks`.
  pinned_mark: Mark?,
  // The nearest is first.
  marks: List<PricedMark>,
  strikes: Map<Mark, Strike> = Map(),
  // No mark that's left costs less.
  pub readonly least_cost: Int = 0,
}

pub fn Stand.new(plot: Plot, holds: Holds, take parts: List<PartId>) -> Stand {
  pinned_mark = parts.filter_map(part => pin_of(plot, part)).first()
  var marks = List<PricedMark>()
  for mark in 0..plot.scene.marks.size {
    if pinned_mark is some(pinned) and mark != pinned { continue }
    marks.push(PricedMark { mark, cost: parts.sum(part => holds.move_cost(part, mark)) })
  }

  // The sketch comes first even if other marks cost nothing too.
  sketched = plot.parts[parts[0]].role.sketch.mark
  marks.sort_by(priced => (priced.cost, priced.mark != sketched))
  Stand { parts, pinned_mark, marks }
}

fn pin_of(plot: Plot, part: PartId) -> Mark? {
  role = plot.parts[part].role
  if role.is_mark_pinned { role.sketch.mark } else { none }
}

fn pin_reason(plot: Plot, id: PartId) -> Reason {
  part = plot.parts[id]
  Reason.of(plot, :pinned_mark(Pin { moment: part.moment, sketch: part.role.sketch }))
}

// Returns the nearest mark that isn't struck.
pub fn Stand.candidate(edit self) -> Mark? {
  nearest = try @marks.first_where(priced => not @strikes.has(priced.mark))
  @least_cost = nearest.cost
  nearest.mark
}

// Explains why the stand can't be on this mark, if one of its parts is pinned to another.
pub fn Stand.broken_pin(self, plot: Plot, mark: Mark) -> Reason? {
  part = try @parts.first_where(part => pin_of(plot, part) is some(pinned) and pinned != mark)
  Reason {
    ..pin_reason(plot, part),
    culprits: [Culprit { part, spot: Spot { mark, facing: none } }],
  }
}

// Rules out the mark on which a reason blames the stand, and returns it. The reason is left with
// its other culprits.
pub fn Stand.strike(edit self, edit reason: Reason) -> Mark {
  var blamed: (Mark, Span)? = none, others = List<Culprit>()
  for culprit in reason.culprits {
    at = @parts.find(culprit.part) else {
      others.push(culprit)
      continue
    }

    here = Span { first: at, last: at }
    (mark, span) = blamed else (culprit.spot.mark, here)
    if culprit.spot != Spot { mark, facing: none } {
      panic("a culprit has moved since it was blamed")
    }

    blamed = (mark, span.joined(here))
  }

  (mark, span) = blamed else panic("the stage model cleared a view when a bystander was added")
  reason.culprits = others
  @strikes[mark] = Strike { span, reason }
  mark
}

fn Span.joined(self, other: Span) -> Span {
  Span { first: min(@first, other.first), last: max(@last, other.last) }
}

pub fn Stand.lift_strike(edit self, mark: Mark) {
  _ = @strikes.swap_remove(mark)
  @least_cost = 0
}

pub fn Stand.add_strikes_to(self, edit reason: ReasonBuilder) {
  for _, strike in @strikes { reason.add(strike.reason) }
}

// Explains why all of its marks are struck, and why it can't take a different one in each moment.
pub fn Stand.why_stuck(self, plot: Plot, holds: Holds) -> Reason {
  var reason = ReasonBuilder(), span = Span { first: @parts.size - 1, last: 0 }
  @add_strikes_to(edit reason)
  for _, strike in @strikes { span = span.joined(strike.span) }

  if @pinned_mark is not none {
    at = @nearest_pin(plot, span)
    reason.add(pin_reason(plot, @parts[at]))
    span = span.joined(Span { first: at, last: at })
  }

  for at in span.first..span.last { reason.add(Reason { obstacles: holds.why(@parts[at + 1]) }) }
  reason.finish()
}

fn Stand.nearest_pin(self, plot: Plot, span: Span) -> Size {
  List
      .filled_by(@parts.size, at => at)
      .filter(at => pin_of(plot, @parts[at]) == @pinned_mark)
      .min_by(at => max(max(span.first - at, at - span.last), 0))
    else panic("it has a pin")
}
