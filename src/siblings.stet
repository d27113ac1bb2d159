// Divides a pool of hours among the members of one branch.
part proofs/siblings, proofs/lifting

import ./units { Hours, TotalHours, Weight }

pub data Bid { weight: Weight, wanted: TotalHours }

pub data Grant {
  portion: Hours,  // What its weight would give it if nobody lent anything, rounded down.
  hours: Hours,  // What it gets.
  has_odd_hour: Bool = false,  // Whether one of those hours came from rounding up.
  // Whether its guaranteed hours were set aside, as its portion and hours.
  is_lifted: Bool = false,
}

pub fn Grant.rounding(self) -> Int {
  if @has_odd_hour { 1 } else { 0 }
}

// The hours that it got from portions that its siblings couldn't use.
pub fn Grant.borrowed(self) -> Int { max(@hours - @portion - @rounding(), 0) }

// The hours of its portion that it couldn't use.
pub fn Grant.released(self) -> Int { max(@portion - @hours, 0) }

pub spec fn Grant.adds_up(self) -> Bool {
  @portion - @released() + @borrowed() + @rounding() == @hours
}

pub spec fn Grant.set_aside(self) -> Int {
  if @is_lifted { @hours } else { 0 }
}

pub spec fn Grant.is_lifted_to(self, guaranteed: Int) -> Bool {
  0 < guaranteed and @portion == guaranteed and @hours == guaranteed and not @has_odd_hour
}

// A rate of so many hours for so much weight, kept as an exact fraction.
data Rate { hours: Hours, weight: i128 } where weight > 0

fn Rate.hours_for(self, bid: Bid) -> i128 { i128(@hours) * bid.weight / @weight }

// The fraction of an hour that `hours_for` rounds off, times the rate's weight.
fn Rate.remainder_for(self, bid: Bid) -> i128 { i128(@hours) * bid.weight % @weight }

fn Rate.meets(self, bid: Bid) -> Bool { bid.wanted <= @hours_for(bid) }

// Whether a higher rate would give the bid more of what it wants.
fn Rate.falls_short_of(self, bid: Bid) -> Bool { bid.weight > 0 and not @meets(bid) }

// Divides the pool, and lifts each member that gets less than its guaranteed hours to just those.
// The rest of the pool is divided again among the others, until nobody more is lifted.
pub fn divide_with_guarantees(pool: Hours, bids: [Bid], guaranteed: [TotalHours]) -> List<Grant> {
  proved require guaranteed.size == bids.size and guaranteed.sum() <= pool
  proved require every at, bid in bids { guaranteed[at] <= bid.wanted }

  claim never panics
  claim terminates
  claim is_division(result, pool, bids)
  claim every at, grant in result {
    grant.hours >= guaranteed[at] and (not grant.is_lifted or grant.is_lifted_to(guaranteed[at]))
  }

  // Guarantees that would be met anyway change nothing.
  claim if every at, grant in divide(pool, bids) { grant.hours >= guaranteed[at] } {
    result == divide(pool, bids)
  }

  // Whoever still wants more has as much for its weight as any sibling that wasn't lifted, apart
  // from an odd hour. So being lifted is no loss.
  claim every short in 0..bids.size {
    every other in 0..bids.size {
      if result[short].hours < bids[short].wanted and not result[other].is_lifted {
        is_fair(bids[short].weight, result[short].hours, bids[other].weight, result[other].hours)
      }
    }
  }

  var set_aside = List<Hours>.filled(bids.size, 0)
  var grants = divide(pool, bids)
  spec plain = grants

  proof first_round_has_a_rate(pool, bids, set_aside, grants)
  proof nobody_starts_lifted(pool, bids, grants)

  while is_anyone_short(grants, guaranteed) {
    invariant is_division(grants, pool, bids) and lifts(grants, set_aside)
    invariant every at, hours in set_aside { hours == 0 or hours == guaranteed[at] }

    // The first division stands unless it leaves someone short.
    invariant if every at, grant in plain { grant.hours >= guaranteed[at] } { grants == plain }

    // Each round is fair to those already lifted, whether they have weight or not.
    invariant pays_weight_first(pool, bids, set_aside, grants) and keeps_equals_even(bids, grants)
    decreases pool - set_aside.sum()

    prove every hours in guaranteed { hours <= pool }

    raised = List<Hours>.filled_by(bids.size, at => {
      if grants[at].hours < guaranteed[at] { Hours(guaranteed[at]) } else { set_aside[at] }
    })

    proof lifting_leaves_enough(pool, bids, guaranteed, grants, set_aside, raised)
    proof lifting_keeps_a_ceiling(pool, bids, grants, set_aside, raised)
    spec earlier = grants

    set_aside = raised
    grants = divide_the_rest(pool, bids, set_aside)

    proof lifting_keeps_equals_even(pool, bids, set_aside, earlier, grants)
  }

  proof one_rate_is_fair(pool, bids, set_aside, grants)

  grants
}

fn is_anyone_short(grants: [Grant], guaranteed: [TotalHours]) -> Bool {
  proved require guaranteed.size == grants.size

  claim result == any at, grant in grants { grant.hours < guaranteed[at] }

  for at, grant in grants {
    if grant.hours < guaranteed[at] { return true }
  }

  false
}

// Lifts the members that have hours set aside, and divides the rest of the pool among the others.
fn divide_the_rest(pool: Hours, bids: [Bid], set_aside: [Hours]) -> List<Grant> {
  proved require set_aside.size == bids.size
  proved require every at, bid in bids { set_aside[at] <= bid.wanted }
  proved require set_aside.sum() <= pool < usable_hours(bids, set_aside)
  proved require has_a_ceiling(pool, bids, set_aside)

  claim never panics
  claim terminates
  claim is_division(result, pool, bids) and lifts(result, set_aside)
  claim pays_weight_first(pool, bids, set_aside, result)
  claim keeps_the_others_even(bids, result)

  // A lifted member takes no more part in the division, so its bid has no weight and wants nothing.
  rest = Hours(pool - set_aside.sum())
  others = List.filled_by(bids.size, at => {
    if set_aside[at] > 0 { Bid { weight: 0, wanted: 0 } } else { bids[at] }
  })

  divided = divide(rest, others)
  grants = List.filled_by(bids.size, at => {
    hours = set_aside[at]
    if hours > 0 { Grant { portion: hours, hours, is_lifted: true } } else { divided[at] }
  })

  proof totals_of_the_rest(bids, set_aside, others, divided, grants)
  proof the_rest_has_a_rate(pool, bids, set_aside, others, divided, grants)

  grants
}

// What `divide` claims, where some members may have been lifted out of the division.
pub spec fn is_division(grants: [Grant], pool: Int, bids: [Bid]) -> Bool {
  grants.size == bids.size
    and grants.sum(grant => grant.hours) == min(pool, bids.sum(bid => bid.wanted))
    and (every at, grant in grants {
      min(bids[at].wanted, grant.portion) <= grant.hours <= bids[at].wanted and grant.adds_up()
    })
    and (every at, grant in grants {
      grant.is_lifted
        or grant.portion
          == (pool - grants.sum(each => each.set_aside())) * bids[at].weight
            / max(weight_of_the_others(bids, grants), 1)
    })
    and if weight_of_the_others(bids, grants) > 0 and every at, grant in grants {
      grant.is_lifted or bids[at].weight == 0 or bids[at].wanted > grant.portion
    } {
      every grant in grants { grant.borrowed() == 0 }
    } else {
      true
    }
}

pub spec fn weight_of_the_others(bids: [Bid], grants: [Grant]) -> Int {
  range_list(0, min(bids.size, grants.size))
    .sum(at => if grants[at].is_lifted { 0 } else { bids[at].weight })
}

// A member that could use more has as much for its weight as another, apart from an odd hour. So
// if only it has weight, the other has no hours. Two that have no weight count as equals.
pub spec fn is_fair(weight: Int, hours: Int, other_weight: Int, other_hours: Int) -> Bool {
  if weight == 0 and other_weight == 0 { return other_hours <= hours + 1 }
  (other_hours - 1) * weight < (hours + 1) * other_weight
}

// Divides the pool by weight. What's left once every bid with weight is met would sit idle, so the
// bids with no weight borrow it, in equal parts. Hours are left over only if every bid is met.
pub fn divide(pool: Hours, bids: [Bid]) -> List<Grant> {
  claim never panics
  claim terminates
  claim result.size == bids.size
  claim result.sum(grant => grant.hours) == min(pool, bids.sum(bid => bid.wanted))
  claim are_within_their_bids(result, pool, bids)

  // Nobody borrows unless a sibling with weight wants no more than its portion, or none has weight.
  claim if bids.sum(bid => bid.weight) > 0
      and every at, bid in bids { bid.weight == 0 or bid.wanted > result[at].portion } {
    every grant in result { grant.borrowed() == 0 }
  }

  claim every short in 0..bids.size {
    every other in 0..bids.size {
      if result[short].hours < bids[short].wanted {
        is_fair(bids[short].weight, result[short].hours, bids[other].weight, result[other].hours)
      }
    }
  }

  claim serves_weight_first(pool, bids, result)

  by_weight = divide_by_weight(pool, bids)

  proof spare_hours_are_unwanted(pool, bids, by_weight)

  if bids.all(bid => bid.weight > 0 or bid.wanted == 0) { return by_weight }

  spare = Hours(pool - by_weight.sum(grant => grant.hours))
  equals = bids.map(bid => Bid { weight: if bid.weight == 0 { 1 } else { 0 }, wanted: bid.wanted })
  loans = divide_by_weight(spare, equals)
  grants = List.filled_by(bids.size, at => {
    if bids[at].weight == 0 { Grant { ..loans[at], portion: 0 } } else { by_weight[at] }
  })

  proof totals_with_loans(bids, equals, by_weight, loans, grants)

  grants
}

// Lending never costs a member hours that it wants from its own portion. An odd hour is on top of
// the portion, so it never hides an hour that was released.
pub spec fn are_within_their_bids(grants: [Grant], pool: Int, bids: [Bid]) -> Bool {
  grants.size == bids.size and every at, grant in grants {
    grant.portion == pool * bids[at].weight / max(bids.sum(each => each.weight), 1)
      and min(bids[at].wanted, grant.portion) <= grant.hours <= bids[at].wanted
      and grant.adds_up()
      and not grant.is_lifted
  }
}

// Either one rate pays out the whole pool to the bids with weight, or they're all met.
spec fn serves_weight_first(pool: Int, bids: [Bid], grants: [Grant]) -> Bool {
  grants.size == bids.size
    and if pool < wanted_with_weight(bids) {
      (any rate: Rate {
        is_closing(rate, pool, bids) and is_paid_at(rate, bids, grants)
      }) and every at, bid in bids { bid.weight > 0 or grants[at].hours == 0 }
    } else {
      every at, bid in bids { bid.weight == 0 or grants[at].hours == bid.wanted }
    }
}

spec fn wanted_with_weight(bids: [Bid]) -> Int {
  bids.sum(bid => if bid.weight > 0 { bid.wanted } else { 0 })
}

// Gives each bid hours in proportion to its weight, but no more than it wants. What one doesn't
// want goes to the others, again by weight. A bid with no weight gets nothing.
fn divide_by_weight(pool: Hours, bids: [Bid]) -> List<Grant> {
  claim never panics
  claim terminates
  claim result.size == bids.size
  claim result.sum(grant => grant.hours) == min(pool, wanted_with_weight(bids))
  claim are_within_their_bids(result, pool, bids)
  claim every at, bid in bids { bid.weight > 0 or result[at].hours == 0 }

  // Nobody borrows unless a sibling wants no more than its portion.
  claim if every at, bid in bids { bid.weight == 0 or bid.wanted > result[at].portion } {
    every grant in result { grant.borrowed() == 0 }
  }

  // Whoever still wants more has as much for its weight as any sibling, apart from an odd hour.
  claim every short in 0..bids.size {
    every other in 0..bids.size {
      if bids[short].weight > 0 and result[short].hours < bids[short].wanted {
        (result[other].hours - 1) * bids[short].weight
          < (result[short].hours + 1) * bids[other].weight
      }
    }
  }

  claim if pool < wanted_with_weight(bids) {
    any rate: Rate {
      is_closing(rate, pool, bids) and is_paid_at(rate, bids, result)
    }
  }

  if bids.all(bid => bid.weight == 0) { return bids.map(_ => Grant { portion: 0, hours: 0 }) }

  opening = Rate { hours: pool, weight: bids.sum(bid => i128(bid.weight)) }
  closing = rate_after_lending(opening, bids)

  prove every bid in bids { opening.hours_for(bid) <= pool } by { floor_bounds(opening, bid) }
  proof odd_hours_fit(pool, closing, bids)
  prove every bid in bids { min(bid.wanted, closing.hours_for(bid)) <= pool }

  var grants = bids.map(bid => Grant {
    portion: Hours(opening.hours_for(bid)),
    hours: Hours(min(bid.wanted, closing.hours_for(bid))),
  })

  prove grants.sum(grant => grant.hours) == rounded_down(closing, bids)

  odd_hours = pool - grants.sum(grant => grant.hours)
  rounded_up = rounding_order(closing, bids).first_items(odd_hours)

  prove every bid in bids {
    min(bid.wanted, opening.hours_for(bid)) <= closing.hours_for(bid)
  } by {
    lending_only_adds(opening, closing, bids, bid)
  }

  spec before = grants

  for done, at in rounded_up {
    invariant grants.sum(grant => grant.hours) == pool - odd_hours + done
    invariant every i in done..rounded_up.size { not grants[rounded_up[i]].has_odd_hour }
    invariant every i, grant in grants {
      grant.portion == before[i].portion
        and not grant.is_lifted
        and if grant.has_odd_hour {
          grant.hours == before[i].hours + 1 and closing.falls_short_of(bids[i])
        } else {
          grant.hours == before[i].hours
        }
    }

    grants[at].hours += 1
    grants[at].has_odd_hour = true
  }

  prove every short in 0..bids.size {
    every other in 0..bids.size {
      if bids[short].weight > 0 and grants[short].hours < bids[short].wanted {
        (grants[other].hours - 1) * bids[short].weight
          < (grants[short].hours + 1) * bids[other].weight
      }
    }
  } by {
    same_rate_is_fair(closing, bids[short], bids[other], grants[short].hours, grants[other].hours)
  }

  prove if pool < wanted_with_weight(bids) {
    is_closing(closing, pool, bids) and is_paid_at(closing, bids, grants)
  }

  grants
}

// Sets aside what the met bids want, and spreads the rest of the pool over the other bids, until
// that meets no more of them. Each round roughly halves either the weight that's still bidding or
// the hours that are still to be lent, so there are few rounds however many bids there are.
fn rate_after_lending(opening: Rate, bids: [Bid]) -> Rate {
  proved require opening.weight == bids.sum(bid => bid.weight)

  claim never panics
  claim terminates
  claim is_settled(result, opening.hours, bids)
  claim if every bid in bids { bid.weight == 0 or not opening.meets(bid) } { result == opening }

  proof sums_at_rate(opening, bids)

  var rate = opening
  loop {
    invariant is_affordable(rate, opening.hours, bids)
    invariant if every bid in bids { bid.weight == 0 or not opening.meets(bid) } { rate == opening }
    decreases rate.weight

    prove met_hours(rate, bids) <= opening.hours

    hours =
      Hours(opening.hours - bids.sum(bid => if rate.meets(bid) { i128(bid.wanted) } else { 0 }))
    weight = bids.sum(bid => if rate.meets(bid) { 0 } else { i128(bid.weight) })
    if weight == 0 { return rate }

    next = Rate { hours, weight }
    if next == rate { return rate }

    proof raising_the_rate(rate, next, bids)
    rate = next
  }
}

// The positions of the bids that want more, starting with the one that lost most by rounding down.
// The sort is stable, so a tie goes to the one that's listed first.
fn rounding_order(rate: Rate, bids: [Bid]) -> List<Int> {
  claim result.size == bids.count(bid => rate.falls_short_of(bid))
  claim every at in result { 0 <= at < bids.size and rate.falls_short_of(bids[at]) }
  claim every i in 0..result.size {
    every j in 0..i { result[i] != result[j] }
  }

  var order = List<Int>()
  for at, bid in bids {
    if rate.falls_short_of(bid) { order.push(at) }
  }

  order.sort_by(at => -rate.remainder_for(bids[at]))
  order
}
