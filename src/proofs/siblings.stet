// The arithmetic behind the claims of `divide` and `divide_by_weight`.
part of siblings

spec fn met_hours(rate: Rate, bids: [Bid]) -> Int {
  bids.sum(bid => if rate.meets(bid) { bid.wanted } else { 0 })
}

spec fn unmet_weight(rate: Rate, bids: [Bid]) -> Int {
  bids.sum(bid => if rate.meets(bid) { 0 } else { bid.weight })
}

spec fn unmet_count(rate: Rate, bids: [Bid]) -> Int { bids.count(bid => rate.falls_short_of(bid)) }

// The hours that are given out before any are rounded up.
spec fn rounded_down(rate: Rate, bids: [Bid]) -> Int {
  bids.sum(bid => min(bid.wanted, rate.hours_for(bid)))
}

// Either the pool meets every bid, or the rate spreads just what the met bids leave over the rest.
spec fn is_settled(rate: Rate, pool: Int, bids: [Bid]) -> Bool {
  if unmet_weight(rate, bids) == 0 {
    met_hours(rate, bids) <= pool
  } else {
    rate.weight == unmet_weight(rate, bids) and rate.hours == pool - met_hours(rate, bids)
  }
}

// The pool can pay every bid at this rate, which spreads what some of the met bids leave.
spec fn is_affordable(rate: Rate, pool: Int, bids: [Bid]) -> Bool {
  newly_met_hours = met_hours(rate, bids) - (pool - rate.hours)
  newly_met_weight = rate.weight - unmet_weight(rate, bids)
  newly_met_hours >= 0
    and newly_met_weight >= 0
    and newly_met_hours * rate.weight <= rate.hours * newly_met_weight
}

// A higher rate meets the same bids and perhaps more, and none of those takes more than that rate.
proof fn raising_the_rate(low: Rate, high: Rate, bids: [Bid]) {
  require low.hours * high.weight <= high.hours * low.weight

  spec newly_met_hours = met_hours(high, bids) - met_hours(low, bids)
  spec newly_met_weight = unmet_weight(low, bids) - unmet_weight(high, bids)
  claim newly_met_hours >= 0 and newly_met_weight >= 0
  claim newly_met_hours * high.weight <= high.hours * newly_met_weight

  if bids.last() is some(last) {
    raising_the_rate(low, high, bids[..bids.size - 1])
    higher_rate_gives_more(low, high, last)
    floor_bounds(high, last)
  }
}

proof fn floor_bounds(rate: Rate, bid: Bid) {
  claim rate.hours_for(bid) * rate.weight <= rate.hours * bid.weight
  claim rate.hours * bid.weight < (rate.hours_for(bid) + 1) * rate.weight
}

// Each unmet bid loses less than an hour by rounding down, and no met bid takes more than its rate.
proof fn sums_at_rate(rate: Rate, bids: [Bid]) {
  spec spread = rounded_down(rate, bids) - met_hours(rate, bids)
  spec weight = unmet_weight(rate, bids)

  claim spread * rate.weight <= rate.hours * weight
  claim rate.hours * weight <= (spread + unmet_count(rate, bids)) * rate.weight
  claim met_hours(rate, bids) * rate.weight <= rate.hours * (bids.sum(bid => bid.weight) - weight)

  if bids.last() is some(last) {
    sums_at_rate(rate, bids[..bids.size - 1])
    floor_bounds(rate, last)
  }
}

// There are enough unmet bids to take one odd hour each, unless every bid is met.
proof fn odd_hours_fit(pool: Int, rate: Rate, bids: [Bid]) {
  require is_settled(rate, pool, bids)

  claim rounded_down(rate, bids) <= pool
  claim min(pool, rounded_down(rate, bids) + unmet_count(rate, bids))
    == min(pool, wanted_with_weight(bids))

  if unmet_weight(rate, bids) != 0 { sums_at_rate(rate, bids) }
}

proof fn lending_only_adds(opening: Rate, closing: Rate, bids: [Bid], bid: Bid) {
  require opening.weight == bids.sum(each => each.weight)
  require is_settled(closing, opening.hours, bids), bids.has(bid)

  claim min(bid.wanted, opening.hours_for(bid)) <= closing.hours_for(bid)

  if unmet_weight(closing, bids) != 0 {
    sums_at_rate(closing, bids)
    higher_rate_gives_more(opening, closing, bid)
  }
}

proof fn higher_rate_gives_more(low: Rate, high: Rate, bid: Bid) {
  require low.hours * high.weight <= high.hours * low.weight

  claim low.hours_for(bid) <= high.hours_for(bid)

  floor_bounds(low, bid)
}

proof fn same_rate_is_fair(rate: Rate, short: Bid, other: Bid, short_hours: Int, other_hours: Int) {
  require short.weight > 0, other.weight > 0 or other_hours == 0

  claim if short_hours >= rate.hours_for(short) and other_hours <= rate.hours_for(other) + 1 {
    (other_hours - 1) * short.weight < (short_hours + 1) * other.weight
  }

  floor_bounds(rate, short)
  floor_bounds(rate, other)
}

// Hours are left over only if every bid with weight is met, and then one of them is a lender.
proof fn spare_hours_are_unwanted(pool: Int, bids: [Bid], grants: [Grant]) {
  require pool >= 0, are_within_their_bids(grants, pool, bids)
  require grants.sum(grant => grant.hours) == min(pool, wanted_with_weight(bids))
  require every at, bid in bids { bid.weight > 0 or grants[at].hours == 0 }

  claim if wanted_with_weight(bids) <= pool {
    every at, bid in bids { bid.weight == 0 or grants[at].hours == bid.wanted }
  }

  spec weight = bids.sum(bid => bid.weight)
  claim if weight > 0
      and every at, bid in bids { bid.weight == 0 or bid.wanted > grants[at].portion } {
    pool <= wanted_with_weight(bids)
  }

  if weight > 0 and every at, bid in bids { bid.weight == 0 or bid.wanted > grants[at].portion } {
    unmet_bids_want_the_pool(pool, weight, bids)
  }
}

proof fn unmet_bids_want_the_pool(pool: Int, weight: Int, bids: [Bid]) {
  require pool >= 0, weight > 0
  require every bid in bids { bid.weight == 0 or bid.wanted > pool * bid.weight / weight }

  claim pool * bids.sum(bid => bid.weight) <= wanted_with_weight(bids) * weight

  if bids.size > 0 {
    unmet_bids_want_the_pool(pool, weight, bids[..bids.size - 1])
  }
}

proof fn totals_with_loans(
  bids: [Bid],
  equals: [Bid],
  by_weight: [Grant],
  loans: [Grant],
  grants: [Grant],
) {
  require equals.size == bids.size, by_weight.size == bids.size
  require loans.size == bids.size, grants.size == bids.size
  require every at, bid in bids {
    equals[at].wanted == bid.wanted
      and (equals[at].weight > 0) == (bid.weight == 0)
      and grants[at].hours == by_weight[at].hours + loans[at].hours
  }

  claim wanted_with_weight(bids) + wanted_with_weight(equals) == bids.sum(bid => bid.wanted)
  claim grants.sum(grant => grant.hours)
    == by_weight.sum(grant => grant.hours) + loans.sum(grant => grant.hours)
}
