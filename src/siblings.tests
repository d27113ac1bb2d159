import ./models

fn hours_of(pool: Hours, bids: [(Weight, TotalHours)]) -> List<Int> {
  divide(pool, bids.map(((weight, wanted)) => Bid { weight, wanted }))
    .map(grant => Int(grant.hours))
}

test "hours follow weights when everyone wants more" {
  expect hours_of(100, [(3, 500), (1, 500)]) == [75, 25]
}

test "unwanted hours are lent by weight, and lent again if a borrower doesn't want them" {
  expect hours_of(120, [(1, 0), (2, 500), (1, 500)]) == [0, 80, 40]
  expect hours_of(120, [(1, 0), (2, 70), (1, 500)]) == [0, 70, 50]
}

test "hours are left over only when every bid is met" {
  expect hours_of(100, [(1, 10), (9, 20)]) == [10, 20]
  expect hours_of(100, [(1, 99), (9, 0)]) == [99, 0]
  expect hours_of(100, []) == []
  expect hours_of(0, [(1, 5), (1, 0)]) == [0, 0]
}

test "an odd hour goes to the largest fraction, and a tie to the first listed" {
  expect hours_of(10, [(1, 99), (2, 99)]) == [3, 7]
  expect hours_of(11, [(1, 99), (1, 99), (1, 99)]) == [4, 4, 3]
  expect hours_of(11, [(1, 0), (1, 99), (1, 99)]) == [0, 6, 5]
}

test "a grant says what was released, borrowed and rounded" {
  grants = divide(31, [4, 99, 99].map(wanted => Bid { weight: 1, wanted: TotalHours(wanted) }))
  expect grants.map(
    grant => (grant.portion, grant.released(), grant.borrowed(), grant.has_odd_hour)
  ) == [(10, 6, 0, false), (10, 0, 3, true), (10, 0, 3, false)]
}

test "the fractions that a portion rounds off can be lent, though nothing is released" {
  grants = divide(3, [1, 99].map(wanted => Bid { weight: 1, wanted: TotalHours(wanted) }))
  expect grants.map(grant => (grant.portion, grant.released(), grant.borrowed()))
    == [(1, 0, 0), (1, 0, 1)]
}

test "the largest numbers fit" {
  pool = 1_000_000_000_000
  heavy = 1_000_000_000_000_000
  expect hours_of(pool, [(heavy, i128.max_value()), (1, pool)]) == [pool, 0]
  expect hours_of(pool, [(heavy, 1), (1, pool)]) == [1, pool - 1]
}

type SmallWeight = Int where 1 <= it <= 12
type SmallHours = Int where 0 <= it <= 60
type FewBids = List<(SmallWeight, SmallHours)> where it.size <= 7

test "the division matches a slow model" (pool: u8, bids: FewBids) {
  expect hours_of(pool, bids.map(bid => (Weight(bid.0), TotalHours(bid.1))))
    == models.divided(pool, bids.map(bid => (i128(bid.0), i128(bid.1))))
}

test "any bids at all use up the pool or are all met" (pool: Hours, bids: List<Bid>) {
  grants = divide(pool, bids)
  wanted = bids.sum(bid => min(bid.wanted, pool))
  expect grants.sum(grant => grant.hours) == min(wanted, pool)
}
