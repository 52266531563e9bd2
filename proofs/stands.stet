// Why a stand's strikes rule out no staging that's wanted, and why its least cost is a true bound.

part of stands

spec fn are_tied(plot: Plot, parts: [PartId], holds: [Frozen<Reason>]) -> Bool {
  holds.size == parts.size - 1
    and every i, hold in holds { ties(plot, hold.value, parts[i], parts[i + 1]) }
}

spec fn is_pinned_to(plot: Plot, id: PartId, mark: Mark) -> Bool {
  plot.parts.get(id) is some(part) and part.role.is_mark_pinned and part.role.sketch.mark == mark
}

spec fn walks_to(plot: Plot, parts: [PartId], mark: Mark) -> Int {
  parts.sum(part => walk_of(plot, part, mark))
}

// Each mark before `end` that the pin allows is listed, and each that's listed has its true cost.
spec fn lists_up_to(
  plot: Plot,
  parts: [PartId],
  pinned_mark: Mark?,
  marks: [PricedMark],
  end: Int,
) -> Bool {
  (every priced in marks { priced.cost == walks_to(plot, parts, priced.mark) })
    and every mark in 0..end {
      (pinned_mark is some(pinned) and mark != pinned)
        or any priced in marks { priced.mark == mark }
    }
}

spec fn are_priced(plot: Plot, parts: [PartId], pinned_mark: Mark?, marks: [PricedMark]) -> Bool {
  (every part in parts { part < plot.parts.size })
    and lists_up_to(plot, parts, pinned_mark, marks, plot.scene.marks.size)
    and (pinned_mark is not some(mark) or any part in parts { is_pinned_to(plot, part, mark) })
    and is_nearest_first(marks)
}

spec fn is_nearest_first(marks: [PricedMark]) -> Bool {
  every i in 0..marks.size {
    every j in 0..i { marks[j].cost <= marks[i].cost }
  }
}

spec fn Span.is_in(self, parts: [PartId]) -> Bool { @first <= @last < parts.size }

// The culprit is one of the span's parts, and is blamed for being on this mark.
spec fn is_on(parts: [PartId], span: Span, mark: Mark, culprit: Culprit) -> Bool {
  culprit.spot == Spot { mark, facing: none }
    and any at, part in parts { span.first <= at <= span.last and part == culprit.part }
}

spec fn stands_on(
  plot: Plot,
  staging: List<List<Placement>>,
  parts: [PartId],
  span: Span,
  mark: Mark,
) -> Bool {
  every at, part in parts {
    if span.first <= at <= span.last { plot.place_in(staging, part).mark == mark }
  }
}

spec fn is_true(plot: Plot, goal: Goal, parts: [PartId], mark: Mark, strike: Strike) -> Bool {
  opaque

  strike.span.is_in(parts)
    and strike.reason.is_real(plot.scene)
    and every staging: List<List<Placement>> {
      if is_wanted(plot, goal, staging) and stands_on(plot, staging, parts, strike.span, mark) {
        not strike.reason.is_defied_by(plot, staging)
      }
    }
}

pub spec fn Stand.is_stuck(self) -> Bool {
  every priced in @marks { @strikes.has(priced.mark) }
}

pub spec fn Stand.is_real(self, scene: Scene) -> Bool {
  every _, strike in @strikes { strike.reason.is_real(scene) }
}

pub spec fn Stand.is_within(self, all: Reason) -> Bool {
  every _, strike in @strikes { all.includes(strike.reason) }
}

pub proof fn a_stand_is_real(plot: Plot, goal: Goal, stand: Stand) {
  require stand.is_right(plot, goal)
  claim stand.is_real(plot.scene) and every hold in stand.holds { hold.is_real(plot.scene) }
  claim every _, strike in stand.strikes { strike.span.is_in(stand.parts) }
}

pub proof fn a_narrower_goal_keeps_a_stand(plot: Plot, before: Goal, after: Goal, stand: Stand) {
  require stand.is_right(plot, before), is_narrower(plot, after, before)
  claim stand.is_right(plot, after)
}

proof fn a_broken_pin_is_true(plot: Plot, part: PartId, mark: Mark, reason: Reason) {
  require part < plot.parts.size,
    plot.parts[part].role.is_mark_pinned,
    plot.parts[part].role.sketch.mark != mark
  require reason.culprits == [Culprit { part, spot: Spot { mark, facing: none } }]
  require reason.obstacles.size == 1
    and reason.obstacles[0].value == :pinned_mark(plot.parts[part].pin())
  claim reason.is_true(plot)

  pins_are_real(plot, part)
}

// A staging that meets the holds of a span has all of it on one mark.
proof fn held_parts_share_a_mark(
  plot: Plot,
  stand: Stand,
  span: Span,
  staging: List<List<Placement>>,
) {
  require are_tied(plot, stand.parts, stand.holds),
    span.is_in(stand.parts),
    places_everyone(plot.scene, staging)
  require every at in span.first..span.last { stand.holds[at].is_defied_by(plot, staging) }
  decreases span.last
  claim stands_on(
    plot,
    staging,
    stand.parts,
    span,
    plot.place_in(staging, stand.parts[span.first]).mark,
  )

  if span.first < span.last {
    held_parts_share_a_mark(plot, stand, Span { ..span, last: span.last - 1 }, staging)
    unfold ties(
      plot,
      stand.holds[span.last - 1].value,
      stand.parts[span.last - 1],
      stand.parts[span.last],
    )
  }
}

// If it defies the strikes too, that mark is open.
proof fn defiance_takes_an_open_mark(
  plot: Plot,
  goal: Goal,
  stand: Stand,
  span: Span,
  mark: Mark,
  all: Reason,
  staging: List<List<Placement>>,
) {
  require stand.is_right(plot, goal), stand.is_within(all), span.is_in(stand.parts)
  require every _, strike in stand.strikes {
    span.first <= strike.span.first and strike.span.last <= span.last
  }

  require is_wanted(plot, goal, staging), all.is_defied_by(plot, staging)
  require stands_on(plot, staging, stand.parts, span, mark),
    stand.pinned_mark is none or stand.pinned_mark == mark
  claim not stand.strikes.has(mark) and any priced in stand.marks { priced.mark == mark }

  unfold stand.is_right(plot, goal)
  part = plot.parts[stand.parts[span.first]]
  place_is_on_stage(plot.scene, staging, part.moment, part.role.sketch.actor)
  prove mark < plot.scene.marks.size
  if stand.strikes.get(mark) is some(strike) {
    defying_all_defies_a_piece(plot, all, strike.reason, staging)
    prove stands_on(plot, staging, stand.parts, strike.span, mark)
    unfold is_true(plot, goal, stand.parts, mark, strike)
  }
}

proof fn being_stuck_refutes(
  plot: Plot,
  goal: Goal,
  stand: Stand,
  span: Span,
  anchor: Size,
  all: Reason,
) {
  require stand.is_right(plot, goal),
    stand.is_stuck(),
    stand.is_within(all),
    all.is_real(plot.scene)
  require span.is_in(stand.parts), span.first <= anchor <= span.last
  require every _, strike in stand.strikes {
    span.first <= strike.span.first and strike.span.last <= span.last
  }

  require every at in span.first..span.last {
    at < stand.holds.size and all.includes(stand.holds[at].value)
  }

  require stand.pinned_mark is not some(mark)
    or (is_pinned_to(plot, stand.parts[anchor], mark)
      and all.names(
        :on_mark(
          plot.parts[stand.parts[anchor]].moment,
          plot.parts[stand.parts[anchor]].role.sketch.actor,
        )
      ))
  claim refutes(plot, goal, all)

  pins_are_real(plot, stand.parts[anchor])
  prove every staging: List<List<Placement>> {
    if is_wanted(plot, goal, staging) { not all.is_defied_by(plot, staging) }
  } by {
    if all.is_defied_by(plot, staging) {
      held_parts_share_a_mark(plot, stand, span, staging)
      mark = plot.place_in(staging, stand.parts[anchor]).mark
      defiance_takes_an_open_mark(plot, goal, stand, span, mark, all, staging)
    }
  }
}

pub proof fn defiance_walks_the_least(
  plot: Plot,
  goal: Goal,
  stand: Stand,
  all: Reason,
  staging: List<List<Placement>>,
) {
  require stand.is_right(plot, goal), stand.least_cost == 0 or stand.is_within(all)
  require is_wanted(plot, goal, staging),
    keeps_every_rule(plot.scene, staging),
    all.is_defied_by(plot, staging)
  claim stand.least_cost <= walking_over(plot, staging, stand.parts)

  if stand.least_cost != 0 {
    unfold stand.is_right(plot, goal)
    prove every i, hold in stand.holds { hold.is_defied_by(plot, staging) } by {
      sound_staging_meets_all(plot, hold.value, staging)
    }

    span = Span { first: 0, last: stand.parts.size - 1 }
    held_parts_share_a_mark(plot, stand, span, staging)
    mark = plot.place_in(staging, stand.parts[0]).mark
    prove every part in stand.parts {
      not plot.parts[part].role.is_mark_pinned or plot.parts[part].role.sketch.mark == mark
    } by {
      places_are_in_cast_order(plot.scene, staging, plot.parts[part].moment)
    }

    defiance_takes_an_open_mark(plot, goal, stand, span, mark, all, staging)
  }
}
