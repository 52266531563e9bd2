// Why the least costs of a search's slots, stands and zones add up to a true bound.
//
// A stand pays for its parts' walks. A zone pays for its turners' turns, and for all of its
// visitors' distance. Any other part's slot pays for that part. So nothing is paid for twice.

part of search

spec fn Search.has_stands_right(self, plot: Plot) -> Bool {
  are_leads(plot, @leads)
    and are_choices(plot, @visits)
    and (every part, slot in @slots { slot.least_cost == 0 or @is_single(part) })
    and (every lead, stand in @stands {
      stand.is_right(plot, @goal()) and is_own_stand(@goal().parts, @leads, lead, stand.parts)
    })
    and every key, zone in @zones {
      (every floor in zone.floors { floor.is_true(plot, zone.visitors, zone.turners) })
        and are_own_turners(plot, @goal().parts, @turners, @leads, @zone_at, key, zone.turners)
        and are_own_visitors(plot, @goal().parts, @visitors, @leads, @zone_at, key, zone.visitors)
    }
}

spec fn are_leads(plot: Plot, leads: Map<PartId, PartId>) -> Bool {
  every part, lead in leads { part < plot.parts.size and stay_together(plot, part, lead) }
}

spec fn is_led(leads: Map<PartId, PartId>, run: [PartId]) -> Bool {
  has_no_repeats(run) and every part in run { leads.get(part) == run[0] }
}

spec fn is_own_stand(
  parts: [PartId],
  leads: Map<PartId, PartId>,
  lead: PartId,
  own: [PartId],
) -> Bool {
  opaque

  has_no_repeats(own) and every part in own { parts.has(part) and leads.get(part) == lead }
}

spec fn are_own_turners(
  plot: Plot,
  parts: [PartId],
  turners: [PartId],
  leads: Map<PartId, PartId>,
  zone_at: Map<Size, Size>,
  key: Size,
  own: [PartId],
) -> Bool {
  opaque

  has_no_repeats(own) and every part in own {
    is_in_zone(plot, zone_at, key, part)
      and leads.has(part)
      and (parts.has(part) or turners.has(part))
  }
}

spec fn are_own_visitors(
  plot: Plot,
  parts: [PartId],
  visitors: Set<PartId>,
  leads: Map<PartId, PartId>,
  zone_at: Map<Size, Size>,
  key: Size,
  own: [PartId],
) -> Bool {
  opaque

  has_no_repeats(own) and every part in own {
    is_in_zone(plot, zone_at, key, part)
      and parts.has(part)
      and visitors.has(part)
      and not leads.has(part)
  }
}

spec fn Search.has_real_stands(self, scene: Scene) -> Bool {
  (every _, stand in @stands { stand.is_real(scene) }) and every _, zone in @zones {
    every floor in zone.floors { floor.reason.is_real(scene) }
  }
}

spec fn Search.has_stands_within(self, all: Reason) -> Bool {
  (every _, stand in @stands { stand.least_cost == 0 or stand.is_within(all) })
    and every _, zone in @zones {
      zone.floors.last() is not some(floor) or all.includes(floor.reason)
    }
}

pub spec fn turns_no_more(some_parts: [PartId], parts: [PartId]) -> Bool {
  every plot: Plot {
    every staging: List<List<Placement>> {
      turning_over(plot, staging, some_parts) <= turning_over(plot, staging, parts)
    }
  }
}

proof fn nothing_cheaper_is_a_floor(plot: Plot, zone: Zone, goal: Goal, floor: Floor) {
  require goal.is_free, goal.parts == zone.visitors, turns_no_more(goal.turners, zone.turners)
  require goal.limit == floor.cost, refutes(plot, goal, floor.reason)
  claim floor.is_true(plot, zone.visitors, zone.turners)
}

proof fn leads_keep_a_floor(
  plot: Plot,
  leads: Map<PartId, PartId>,
  visitors: [PartId],
  turners: [PartId],
  before: Floor,
  after: Floor,
) {
  require are_leads(plot, leads), before.is_true(plot, visitors, turners)
  require after.cost == before.cost,
    after.reason.obstacles.is_empty(),
    after.reason.culprits.size == before.reason.culprits.size
  require every i, culprit in before.reason.culprits {
    after.reason.culprits[i] == by_lead(leads, culprit)
  }

  claim after.is_true(plot, visitors, turners)

  prove every staging: List<List<Placement>> {
    if keeps_every_rule(plot.scene, staging) and after.reason.is_defied_by(plot, staging) {
      before.reason.is_defied_by(plot, staging)
    }
  } by {
    sound_staging_meets_all(plot, before.reason, staging)
    prove every i, culprit in before.reason.culprits { culprit.is_in(plot, staging) } by {
      if leads.get(culprit.part) is some(lead) { unfold stay_together(plot, culprit.part, lead) }
    }
  }
}

proof fn a_share_is_no_more(share: [PartId], all: [PartId], price: fn(PartId) -> Int) {
  require has_no_repeats(share), every part in share { all.has(part) }
  require every part in all { price(part) >= 0 }
  decreases share.size
  claim share.sum(price) <= all.sum(price)

  if share.last() is some(last) {
    others = all.filter(part => part != last)
    a_share_is_no_more(share[..share.size - 1], others, price)
    filter_sum(all, part => part == last, price)
    prove all.filter(part => part == last).sum(price) >= price(last)
  }
}

spec fn are_shares(shares: [List<PartId>], all: [PartId]) -> Bool {
  every i, share in shares {
    has_no_repeats(share) and every part in share {
      all.has(part) and every j in 0..i { not shares[j].has(part) }
    }
  }
}

proof fn shares_are_no_more(shares: [List<PartId>], all: [PartId], price: fn(PartId) -> Int) {
  require are_shares(shares, all), every part in all { price(part) >= 0 }
  decreases shares.size
  claim shares.sum(share => share.sum(price)) <= all.sum(price)

  if shares.last() is some(last) {
    shares_are_no_more(shares[..shares.size - 1], all.filter(part => not last.has(part)), price)
    a_share_is_no_more(last, all.filter(part => last.has(part)), price)
  }
}

spec fn Search.standing_parts(self) -> [PartId] { @slots.keys().filter(part => @leads.has(part)) }

spec fn Search.visiting_parts(self) -> [PartId] {
  @slots.keys().filter(part => @visitors.has(part) and not @leads.has(part))
}

proof fn stands_pay_once(plot: Plot, search: Search, staging: List<List<Placement>>) {
  require every lead, stand in search.stands {
    is_own_stand(search.slots.keys(), search.leads, lead, stand.parts)
  }

  claim search.stands.values().sum(stand => walking_over(plot, staging, stand.parts))
    <= walking_over(plot, staging, search.standing_parts())

  shares = search.stands.values().map(stand => stand.parts)
  leads = search.stands.keys()
  prove every i, share in shares {
    has_no_repeats(share) and every part in share {
      search.slots.keys().has(part) and search.leads.get(part) == leads[i]
    }
  }

  shares_are_no_more(
    shares,
    search.standing_parts(),
    part => walk_of(plot, part, plot.place_in(staging, part).mark),
  )
}

proof fn turners_pay_once(plot: Plot, search: Search, staging: List<List<Placement>>) {
  require every key, zone in search.zones {
    are_own_turners(
      plot,
      search.slots.keys(),
      search.turners,
      search.leads,
      search.zone_at,
      key,
      zone.turners,
    )
  }

  claim search.zones.values().sum(zone => turning_over(plot, staging, zone.turners))
    <= turning_over(plot, staging, search.standing_parts())
      + turning_over(plot, staging, search.turners)

  shares = search.zones.values().map(zone => zone.turners)
  keys = search.zones.keys()
  all = search.standing_parts() + search.turners
  prove every i, share in shares {
    has_no_repeats(share) and every part in share {
      all.has(part) and is_in_zone(plot, search.zone_at, keys[i], part)
    }
  }

  shares_are_no_more(shares, all, part => turn_of(plot, part, plot.place_in(staging, part).facing))
}

proof fn visitors_pay_once(plot: Plot, search: Search, staging: List<List<Placement>>) {
  require every key, zone in search.zones {
    are_own_visitors(
      plot,
      search.slots.keys(),
      search.visitors,
      search.leads,
      search.zone_at,
      key,
      zone.visitors,
    )
  }

  claim search.zones.values().sum(zone => distance_over(plot, staging, zone.visitors))
    <= distance_over(plot, staging, search.visiting_parts())

  shares = search.zones.values().map(zone => zone.visitors)
  keys = search.zones.keys()
  all = search.visiting_parts()
  prove every i, share in shares {
    has_no_repeats(share) and every part in share {
      all.has(part) and is_in_zone(plot, search.zone_at, keys[i], part)
    }
  }

  shares_are_no_more(shares, all, part => distance_of(plot, part, plot.place_in(staging, part)))
}

// What's left for a part's own slot to pay.
spec fn Search.own_share(self, plot: Plot, staging: List<List<Placement>>, part: PartId) -> Int {
  if @is_single(part) { distance_of(plot, part, plot.place_in(staging, part)) } else { 0 }
}

proof fn shares_make_the_whole(plot: Plot, search: Search, staging: List<List<Placement>>) {
  claim distance_over(plot, staging, search.slots.keys())
    == search.slots.keys().sum(part => search.own_share(plot, staging, part))
      + distance_over(plot, staging, search.visiting_parts())
      + walking_over(plot, staging, search.standing_parts())
      + turning_over(plot, staging, search.standing_parts())

  standing = search.standing_parts()
  prove every part in standing {
    distance_of(plot, part, plot.place_in(staging, part))
      == walk_of(plot, part, plot.place_in(staging, part).mark)
        + turn_of(plot, part, plot.place_in(staging, part).facing)
  }

  prove distance_over(plot, staging, standing)
    == walking_over(plot, staging, standing) + turning_over(plot, staging, standing)
}

proof fn least_costs_add_up(
  plot: Plot,
  search: Search,
  all: Reason,
  staging: List<List<Placement>>,
) {
  require search.has_stands_right(plot), search.has_stands_within(all)
  require is_wanted(plot, search.goal(), staging),
    keeps_every_rule(plot.scene, staging),
    all.is_defied_by(plot, staging)
  require every part, slot in search.slots {
    slot.least_cost <= distance_of(plot, part, plot.place_in(staging, part))
  }

  claim search.least_cost
    <= distance_over(plot, staging, search.slots.keys())
      + turning_over(plot, staging, search.turners)

  prove every part, slot in search.slots {
    slot.least_cost <= search.own_share(plot, staging, part)
  }

  prove search.slots.values().sum(slot => slot.least_cost)
    <= search.slots.keys().sum(part => search.own_share(plot, staging, part))

  prove every _, stand in search.stands {
    stand.least_cost <= walking_over(plot, staging, stand.parts)
  } by {
    defiance_walks_the_least(plot, search.goal(), stand, all, staging)
  }

  prove search.stands.values().sum(stand => stand.least_cost)
    <= search.stands.values().sum(stand => walking_over(plot, staging, stand.parts))

  prove every _, zone in search.zones {
    zone.least_cost()
      <= distance_over(plot, staging, zone.visitors) + turning_over(plot, staging, zone.turners)
  } by {
    if zone.floors.last() is some(floor) {
      defying_all_defies_a_piece(plot, all, floor.reason, staging)
      unfold floor.is_true(plot, zone.visitors, zone.turners)
    }
  }

  prove search.zones.values().sum(zone => zone.least_cost())
    <= search.zones.values().sum(zone => distance_over(plot, staging, zone.visitors))
      + search.zones.values().sum(zone => turning_over(plot, staging, zone.turners))

  stands_pay_once(plot, search, staging)
  turners_pay_once(plot, search, staging)
  visitors_pay_once(plot, search, staging)
  shares_make_the_whole(plot, search, staging)
}
