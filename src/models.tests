// Slow, plain versions of the rules, which share no code with the library.

// Divides a pool among pairs of a weight and the hours wanted. Those with no weight are dealt what
// the others leave, round after round, with no more in a round than each can take.
pub fn divided(pool: i128, bids: [(i128, i128)]) -> List<Int> {
  var hours = by_weight(pool, bids.map(bid => (bid.0, if bid.0 == 0 { 0 } else { bid.1 })))
  loop {
    waiting = List.filled_by(bids.size, at => at).filter(at => hours[at] < bids[at].1)
    left = pool - hours.sum()
    least_room = waiting.map(at => bids[at].1 - hours[at]).min() else return hours
    if left == 0 { return hours }

    helping = max(min(left / waiting.size, least_room), 1)
    for at in waiting.first_items(Int(left)) { hours[at] += Int(helping) }
  }
}

// Looks for the lenders by trying every set of them. In the right set, each lender wants no more
// than its exact share of what's left, and each of the others wants more.
fn by_weight(pool: i128, bids: [(i128, i128)]) -> List<Int> {
  if bids.sum(bid => bid.1) <= pool { return bids.map(bid => Int(bid.1)) }

  for set in 0..(1 << bids.size) {
    is_met = List.filled_by(bids.size, at => ((set >> at) & 1) == 1)
    var left = pool, weight: i128 = 0
    for at, bid in bids {
      if is_met[at] { left -= bid.1 } else { weight += bid.0 }
    }

    fits = List.filled_by(bids.size, at => bids[at].1 * weight <= left * bids[at].0)
    if weight == 0 or fits != is_met { continue }

    var hours = List.filled_by(bids.size, at => Int(min(bids[at].1, left * bids[at].0 / weight)))
    while hours.sum() < pool {
      owed = List.filled_by(bids.size, at => if is_met[at] {
        0
      } else {
        left * bids[at].0 - hours[at] * weight
      })

      hours[owed.find(owed.max() else 0) else panic("someone is owed most")] += 1
    }

    return hours
  }

  panic("some set of lenders fits")
}

// The same, where each bid also has its guaranteed hours. It gives each member's portion and hours,
// and whether it was lifted.
pub fn lifted(pool: i128, bids: [(i128, i128, i128)]) -> List<(Int, Int, Bool)> {
  var answers = bids.map(bid => (Int(bid.2), Int(bid.2), true))
  var others = List.filled_by(bids.size, at => at), rest = pool
  loop {
    hours = divided(rest, others.map(at => (bids[at].0, bids[at].1)))
    var short = List<Int>()
    for place, at in others {
      if hours[place] < bids[at].2 { short.push(at) }
    }

    if short.is_empty() {
      weight = others.sum(at => bids[at].0)
      for place, at in others {
        portion = if bids[at].0 == 0 { 0 } else { Int(rest * bids[at].0 / weight) }
        answers[at] = (portion, hours[place], false)
      }

      return answers
    }

    rest -= short.sum(at => bids[at].2)
    others.retain(at => not short.has(at))
  }
}
