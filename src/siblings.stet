// Divides a pool of hours among the members of one branch.
import ./units { Hours, TotalHours, Weight }

pub data Bid { weight: Weight, wanted: TotalHours }

pub data Grant {
  portion: Hours,  // What its weight would give it if nobody lent anything, rounded down.
  hours: Hours,  // What it gets.
  has_odd_hour: Bool = false,  // Whether one of those hours came from rounding up.
}

// The hours that it got from portions that its siblings couldn't use.
pub fn Grant.borrowed(self) -> Int {
  max(@hours - @portion - (if @has_odd_hour { 1 } else { 0 }), 0)
}

// The hours of its portion that it couldn't use.
pub fn Grant.lent(self) -> Int { max(@portion - @hours, 0) }

// A rate of so many hours for so much weight, kept as an exact fraction.
data Rate { hours: Hours, weight: i128 } where weight > 0

fn Rate.hours_for(self, bid: Bid) -> i128 { i128(@hours) * bid.weight / @weight }

// The fraction of an hour that `hours_for` rounds off, times the rate's weight.
fn Rate.remainder_for(self, bid: Bid) -> i128 { i128(@hours) * bid.weight % @weight }

fn Rate.meets(self, bid: Bid) -> Bool { bid.wanted <= @hours_for(bid) }

// Gives each bid hours in proportion to its weight, but no more than it wants. What one doesn't
// want goes to the others, again by weight. Hours are left over only if every bid is met.
pub fn divide(pool: Hours, bids: [Bid]) -> List<Grant> {
  if bids.is_empty() { return [] }

  opening = Rate { hours: pool, weight: bids.sum(bid => i128(bid.weight)) }
  closing = rate_after_lending(opening, bids)
  var grants = bids.map(bid => Grant {
    portion: Hours(opening.hours_for(bid)),
    hours: Hours(min(bid.wanted, closing.hours_for(bid))),
  })

  odd_hours = pool - grants.sum(grant => grant.hours)
  for at in rounding_order(closing, bids).first_items(odd_hours) {
    grants[at].hours += 1
    grants[at].has_odd_hour = true
  }

  grants
}

// Sets aside what the met bids want, and spreads the rest of the pool over the other bids, until
// that meets no more of them. Each round roughly halves either the weight that's still bidding or
// the hours that are still to be lent, so there are few rounds however many bids there are.
fn rate_after_lending(opening: Rate, bids: [Bid]) -> Rate {
  var rate = opening
  loop {
    unmet_weight = bids.sum(bid => if rate.meets(bid) { 0 } else { i128(bid.weight) })
    if unmet_weight == 0 { return rate }

    set_aside = bids.sum(bid => if rate.meets(bid) { i128(bid.wanted) } else { 0 })
    next = Rate { hours: Hours(opening.hours - set_aside), weight: unmet_weight }
    if next == rate { return rate }
    rate = next
  }
}

// The positions of the bids that want more, starting with the one that lost most by rounding down.
// The sort is stable, so a tie goes to the one that's listed first.
fn rounding_order(rate: Rate, bids: [Bid]) -> List<Int> {
  var order = List<Int>()
  for at, bid in bids {
    if not rate.meets(bid) { order.push(at) }
  }

  order.sort_by(at => -rate.remainder_for(bids[at]))
  order
}
