// The steps behind the claims of `divide_with_guarantees`. Each round pays the members that aren't
// lifted at one rate, which never rises. So a lifted member stays ahead of that rate. Members
// with no weight have hours only while there's no such rate, because all the others are met.
part of siblings

// Just the members with hours set aside are lifted, and to those hours.
spec fn lifts(grants: [Grant], set_aside: [Hours]) -> Bool {
  grants.size == set_aside.size and every at, grant in grants {
    grant.is_lifted == (set_aside[at] > 0)
      and (not grant.is_lifted or grant.is_lifted_to(set_aside[at]))
  }
}

// What's set aside, and all that the others want.
spec fn usable_hours(bids: [Bid], set_aside: [Hours]) -> Int {
  range_list(0, min(bids.size, set_aside.size))
    .sum(at => if set_aside[at] > 0 { set_aside[at] } else { bids[at].wanted })
}

// The same, leaving out those others that have no weight.
spec fn usable_with_weight(bids: [Bid], set_aside: [Hours]) -> Int {
  range_list(0, min(bids.size, set_aside.size)).sum(at => if set_aside[at] > 0 {
    set_aside[at]
  } else if bids[at].weight > 0 {
    bids[at].wanted
  } else {
    0
  })
}

spec fn is_closing(rate: Rate, pool: Int, bids: [Bid]) -> Bool {
  unmet_weight(rate, bids) > 0 and is_settled(rate, pool, bids)
}

spec fn is_paid_at(rate: Rate, bids: [Bid], grants: [Grant]) -> Bool {
  grants.size == bids.size and every at, grant in grants {
    grant.is_lifted
      or min(bids[at].wanted, rate.hours_for(bids[at]))
        <= grant.hours
        <= rate.hours_for(bids[at]) + 1
  }
}

// The exact hours that a bid takes at this rate, times the rate's weight.
spec fn cost(rate: Rate, bid: Bid, set_aside: Int) -> Int {
  if set_aside > 0 {
    set_aside * rate.weight
  } else {
    min(bid.wanted * rate.weight, rate.hours * bid.weight)
  }
}

spec fn total_cost(rate: Rate, bids: [Bid], set_aside: [Hours], count: Int) -> Int {
  if not 0 < count <= min(bids.size, set_aside.size) { return 0 }
  total_cost(rate, bids, set_aside, count - 1) + cost(rate, bids[count - 1], set_aside[count - 1])
}

// This rate would use up the pool, and each lifted member has more than it would pay.
spec fn is_ceiling(rate: Rate, pool: Int, bids: [Bid], set_aside: [Hours]) -> Bool {
  set_aside.size == bids.size
    and pool * rate.weight <= total_cost(rate, bids, set_aside, bids.size)
    and every at, hours in set_aside { hours == 0 or rate.hours_for(bids[at]) < hours }
}

spec fn has_a_rate(pool: Int, bids: [Bid], set_aside: [Hours], grants: [Grant]) -> Bool {
  any rate: Rate {
    is_ceiling(rate, pool, bids, set_aside) and is_paid_at(rate, bids, grants)
  }
}

spec fn lifts_nobody_with_weight(bids: [Bid], set_aside: [Hours]) -> Bool {
  set_aside.size == bids.size and every at, bid in bids { bid.weight == 0 or set_aside[at] == 0 }
}

// A ceiling is needed only once a member with weight has been lifted.
spec fn has_a_ceiling(pool: Int, bids: [Bid], set_aside: [Hours]) -> Bool {
  lifts_nobody_with_weight(bids, set_aside)
    or (pool < usable_with_weight(bids, set_aside)
      and any rate: Rate { is_ceiling(rate, pool, bids, set_aside) })
}

// What `serves_weight_first` says, where some members may have been lifted.
spec fn pays_weight_first(pool: Int, bids: [Bid], set_aside: [Hours], grants: [Grant]) -> Bool {
  grants.size == bids.size
    and if pool < usable_with_weight(bids, set_aside) {
      has_a_rate(pool, bids, set_aside, grants) and every at, bid in bids {
        bid.weight > 0 or grants[at].is_lifted or grants[at].hours == 0
      }
    } else {
      lifts_nobody_with_weight(bids, set_aside)
        and every at, bid in bids { bid.weight == 0 or grants[at].hours == bid.wanted }
    }
}

// If neither has weight, and the first wants more, the second is at most an hour ahead or lifted.
spec fn is_even(short: Bid, short_grant: Grant, other: Bid, other_grant: Grant) -> Bool {
  short.weight > 0
    or other.weight > 0
    or short_grant.hours >= short.wanted
    or other_grant.is_lifted
    or other_grant.hours <= short_grant.hours + 1
}

spec fn keeps_equals_even(bids: [Bid], grants: [Grant]) -> Bool {
  grants.size == bids.size and every short in 0..bids.size {
    every other in 0..bids.size {
      is_even(bids[short], grants[short], bids[other], grants[other])
    }
  }
}

spec fn keeps_the_others_even(bids: [Bid], grants: [Grant]) -> Bool {
  grants.size == bids.size and every short in 0..bids.size {
    every other in 0..bids.size {
      grants[short].is_lifted or is_even(bids[short], grants[short], bids[other], grants[other])
    }
  }
}

spec fn are_the_others(others: [Bid], bids: [Bid], set_aside: [Hours]) -> Bool {
  others.size == bids.size and set_aside.size == bids.size and every at, other in others {
    if set_aside[at] > 0 { other.weight == 0 and other.wanted == 0 } else { other == bids[at] }
  }
}

// A bid costs no more at any rate than it would if it were met just where another rate meets it.
proof fn cost_is_the_least(
  rate: Rate,
  split: Rate,
  bids: [Bid],
  set_aside: [Hours],
  others: [Bid],
  count: Int,
) {
  require are_the_others(others, bids, set_aside), 0 <= count <= bids.size
  decreases count

  spec bound = (set_aside[..count].sum() + met_hours(split, others[..count])) * rate.weight
    + rate.hours * unmet_weight(split, others[..count])
  claim total_cost(rate, bids, set_aside, count) <= bound
  claim if rate == split { total_cost(rate, bids, set_aside, count) == bound }

  if count > 0 {
    cost_is_the_least(rate, split, bids, set_aside, others, count - 1)
    floor_bounds(rate, others[count - 1])
  }
}

proof fn nobody_starts_lifted(pool: Int, bids: [Bid], grants: [Grant]) {
  require are_within_their_bids(grants, pool, bids)

  claim grants.sum(grant => grant.set_aside()) == 0
  claim weight_of_the_others(bids, grants) == bids.sum(bid => bid.weight)
}

proof fn first_round_has_a_rate(pool: Int, bids: [Bid], set_aside: [Hours], grants: [Grant]) {
  require set_aside.size == bids.size, every hours in set_aside { hours == 0 }
  require serves_weight_first(pool, bids, grants)

  claim pays_weight_first(pool, bids, set_aside, grants)

  prove every rate: Rate {
    if is_closing(rate, pool, bids) { is_ceiling(rate, pool, bids, set_aside) }
  } by {
    cost_is_the_least(rate, rate, bids, set_aside, bids, bids.size)
  }
}

// Lifting sets aside more hours, though no more than the pool, and the others can use the rest.
proof fn lifting_leaves_enough(
  pool: Int,
  bids: [Bid],
  guaranteed: [TotalHours],
  grants: [Grant],
  before: [Hours],
  after: [Hours],
) {
  require grants.size == bids.size,
    guaranteed.size == bids.size,
    after.size == bids.size,
    lifts(grants, before)
  require guaranteed.sum() <= pool
  require grants.sum(grant => grant.hours) == min(pool, bids.sum(bid => bid.wanted))
  require every at, grant in grants {
    max(grant.hours, guaranteed[at]) <= bids[at].wanted
      and before[at] <= guaranteed[at]
      and after[at] == if grant.hours < guaranteed[at] { guaranteed[at] } else { before[at] }
  }

  require any at, grant in grants { grant.hours < guaranteed[at] }

  claim before.sum() < after.sum() <= pool
  claim pool < usable_hours(bids, after) and pool < bids.sum(bid => bid.wanted)
}

proof fn lifting_costs_more(rate: Rate, bids: [Bid], before: [Hours], after: [Hours], count: Int) {
  require before.size == bids.size, after.size == bids.size, 0 <= count <= bids.size
  require every at, hours in after {
    hours == before[at] or (before[at] == 0 and rate.hours_for(bids[at]) < hours)
  }

  decreases count

  claim total_cost(rate, bids, before, count) <= total_cost(rate, bids, after, count)

  if count > 0 { lifting_costs_more(rate, bids, before, after, count - 1) }
}

proof fn lifting_keeps_a_ceiling(
  pool: Int,
  bids: [Bid],
  grants: [Grant],
  before: [Hours],
  after: [Hours],
) {
  require pays_weight_first(pool, bids, before, grants),
    lifts(grants, before),
    after.size == bids.size
  require grants.sum(grant => grant.hours) == pool
  require every at, grant in grants { grant.hours <= bids[at].wanted }
  require any at, hours in after { hours != before[at] }
  require every at, hours in after {
    hours == before[at] or (before[at] == 0 and grants[at].hours < hours <= bids[at].wanted)
  }

  claim has_a_ceiling(pool, bids, after)

  prove if pool < usable_with_weight(bids, before) {
    grants.sum(grant => grant.hours) < usable_with_weight(bids, after)
  }

  prove every rate: Rate {
    if is_ceiling(rate, pool, bids, before) and is_paid_at(rate, bids, grants) {
      is_ceiling(rate, pool, bids, after)
    }
  } by {
    lifting_costs_more(rate, bids, before, after, bids.size)
  }
}

proof fn totals_of_the_rest(
  bids: [Bid],
  set_aside: [Hours],
  others: [Bid],
  divided: [Grant],
  grants: [Grant],
) {
  require are_the_others(others, bids, set_aside),
    lifts(grants, set_aside),
    divided.size == bids.size
  require every at, grant in grants {
    set_aside[at] <= bids[at].wanted
      and if grant.is_lifted { divided[at].hours == 0 } else { grant == divided[at] }
  }

  claim grants.sum(grant => grant.hours) == set_aside.sum() + divided.sum(grant => grant.hours)
  claim grants.sum(grant => grant.set_aside()) == set_aside.sum()
  claim weight_of_the_others(bids, grants) == others.sum(bid => bid.weight)
  claim usable_hours(bids, set_aside) == set_aside.sum() + others.sum(bid => bid.wanted)
  claim usable_with_weight(bids, set_aside) == set_aside.sum() + wanted_with_weight(others)
  claim usable_hours(bids, set_aside) <= bids.sum(bid => bid.wanted)
}

proof fn closing_rate_is_a_ceiling(
  high: Rate,
  low: Rate,
  pool: Int,
  bids: [Bid],
  set_aside: [Hours],
  others: [Bid],
) {
  require are_the_others(others, bids, set_aside), is_ceiling(high, pool, bids, set_aside)
  require is_closing(low, pool - set_aside.sum(), others)

  claim is_ceiling(low, pool, bids, set_aside)

  cost_is_the_least(high, low, bids, set_aside, others, bids.size)
  cost_is_the_least(low, low, bids, set_aside, others, bids.size)

  // The new rate is no higher, so whoever was ahead of the old one is still ahead.
  prove low.hours * high.weight <= high.hours * low.weight
  prove every bid in bids { low.hours_for(bid) <= high.hours_for(bid) } by {
    higher_rate_gives_more(low, high, bid)
  }
}

proof fn the_rest_has_a_rate(
  pool: Int,
  bids: [Bid],
  set_aside: [Hours],
  others: [Bid],
  divided: [Grant],
  grants: [Grant],
) {
  require are_the_others(others, bids, set_aside),
    lifts(grants, set_aside),
    divided.size == bids.size
  require every at, grant in grants { grant.is_lifted or grant == divided[at] }
  require has_a_ceiling(pool, bids, set_aside)
  require usable_with_weight(bids, set_aside) == set_aside.sum() + wanted_with_weight(others)
  require serves_weight_first(pool - set_aside.sum(), others, divided)

  claim pays_weight_first(pool, bids, set_aside, grants)

  prove every low: Rate {
    if is_closing(low, pool - set_aside.sum(), others) and is_paid_at(low, others, divided) {
      is_ceiling(low, pool, bids, set_aside) and is_paid_at(low, bids, grants)
    }
  } by {
    cost_is_the_least(low, low, bids, set_aside, others, bids.size)
    prove every high: Rate {
      if is_ceiling(high, pool, bids, set_aside) { is_ceiling(low, pool, bids, set_aside) }
    } by {
      closing_rate_is_a_ceiling(high, low, pool, bids, set_aside, others)
    }
  }
}

// Both rounds give out the same total. If a member with no weight now had more than any such member
// had before, nobody would have less than before, so the total would have grown.
proof fn lifting_keeps_equals_even(
  pool: Int,
  bids: [Bid],
  set_aside: [Hours],
  before: [Grant],
  after: [Grant],
) {
  require keeps_equals_even(bids, before), keeps_the_others_even(bids, after)
  require pays_weight_first(pool, bids, set_aside, after)
  require before.sum(grant => grant.hours) == after.sum(grant => grant.hours)
  require every at, grant in before {
    grant.hours <= bids[at].wanted
      and if after[at].is_lifted { grant.hours <= after[at].hours } else { not grant.is_lifted }
  }

  claim keeps_equals_even(bids, after)
}

proof fn one_rate_is_fair(pool: Int, bids: [Bid], set_aside: [Hours], grants: [Grant]) {
  require lifts(grants, set_aside), grants.size == bids.size
  require pays_weight_first(pool, bids, set_aside, grants), keeps_equals_even(bids, grants)

  claim every short in 0..bids.size {
    every other in 0..bids.size {
      if grants[short].hours < bids[short].wanted and not grants[other].is_lifted {
        is_fair(bids[short].weight, grants[short].hours, bids[other].weight, grants[other].hours)
      }
    }
  } by {
    prove every rate: Rate {
      if bids[short].weight > 0
          and bids[other].weight > 0
          and is_ceiling(rate, pool, bids, set_aside)
          and is_paid_at(rate, bids, grants) {
        (grants[other].hours - 1) * bids[short].weight
          < (grants[short].hours + 1) * bids[other].weight
      }
    } by {
      same_rate_is_fair(rate, bids[short], bids[other], grants[short].hours, grants[other].hours)
    }
  }
}
