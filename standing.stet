// The steps of a search that only stands need.

part of search

// If there are stands among the parts, the search starts again with those.
fn Search.use_holds(edit self, plot: Plot, holds: Holds) {
  @knows_holds = true
  parts = @slots.keys()
  stands = stands_among(plot, holds, parts)
  if stands.is_empty() { return }

  var leads = Map<PartId, PartId>()
  for lead, stand in stands {
    for part in stand.parts { leads[part] = lead }
  }

  for part in parts { @board.put(part, none) }
  waiting = parts.filter(part => not leads.has(part) or stands.has(part))
  self = Search {
    ..self,
    slots: Map.of(parts, part => (part, Slot {})),
    stands,
    floors: floors_for(plot, leads.keys() + @turners),
    leads,
    frames: [],
    waiting: SortedSet.of(waiting.map(part => priority_of(plot, part, 0))),
    unchecked: waiting.reversed(),
    least_cost: 0,
  }
}

fn Search.stand_candidate(edit self, lead: PartId) -> Mark? {
  edit stand = @stands[lead]
  @least_cost -= stand.least_cost
  mark = stand.candidate()
  @least_cost += stand.least_cost
  mark
}

// Accepts or strikes the candidate of a stand. If it has none left, returns why.
fn Search.check_stand(
  edit self,
  plot: Plot,
  choices: Choices,
  lead: PartId,
  edit steps: Int,
) -> Reason? {
  mark = @stand_candidate(lead) else {
    @count_dead_end(plot, lead)
    return @stands[lead].why_stuck(plot, choices.holds else panic("a stand has holds"))
  }

  parts = copy @stands[lead].parts
  steps -= parts.size
  for part in parts {
    @board.put(part, Placement { ..plot.parts[part].role.sketch, mark })
  }

  clash = @stands[lead].broken_pin(plot, mark) else @clash_in(plot, parts)
  for part in parts { @board.put(part, none) }
  @settle(lead, clash)
  none
}

fn Search.place_stand(edit self, plot: Plot, lead: PartId, edit steps: Int) {
  mark = @stand_candidate(lead) else panic("a stand that was checked has a candidate")
  parts = copy @stands[lead].parts
  @open_frame(plot, lead)
  for part in parts {
    @put(plot, part, Placement { ..plot.parts[part].role.sketch, mark })
  }

  for part in parts {
    if @cost_limit is some(limit) and @least_cost >= limit { return }
    steps -= 1
    @raise_floor(plot, part)
  }
}

// Turns the stands in the moment of a part that has just been placed.
fn Search.raise_floor(edit self, plot: Plot, part: PartId) {
  moment = plot.parts[part].moment
  edit floors = @floors.get(moment) else return
  before = floors.least_cost()
  if not floors.raise(plot, edit @board, @leads) { return }
  @least_cost += floors.least_cost() - before
  @frames[@frames.size - 1].floors.push(moment)
}

fn Search.lower_floor(edit self, moment: Size) {
  edit floors = @floors[moment]
  @least_cost -= floors.least_cost()
  floors.lower()
  @least_cost += floors.least_cost()
}

fn Search.as_turned(self, plot: Plot, choices: Choices, part: PartId) -> Choice {
  choices.priced(plot, part, @board.at(part) else panic("every part is placed"))
}
