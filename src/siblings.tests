import ./models

fn hours_of(pool: Hours, bids: [(Weight, TotalHours)]) -> List<Int> {
  divide(pool, bids.map(((weight, wanted)) => Bid { weight, wanted }))
    .map(grant => Int(grant.hours))
}

test "hours follow weights when everyone wants more" {
  expect hours_of(100, [(3, 500), (1, 500)]) == [75, 25]
}

test "unwanted hours are lent by weight, and lent again if a borrower doesn't want them" {
  expect hours_of(120, [(1, 0), (2, 500), (1, 500)]) == [0, 80, 40]
  expect hours_of(120, [(1, 0), (2, 70), (1, 500)]) == [0, 70, 50]
}

test "hours are left over only when every bid is met" {
  expect hours_of(100, [(1, 10), (9, 20)]) == [10, 20]
  expect hours_of(100, [(1, 99), (9, 0)]) == [99, 0]
  expect hours_of(100, []) == []
  expect hours_of(0, [(1, 5), (1, 0)]) == [0, 0]
}

test "an odd hour goes to the largest fraction, and a tie to the first listed" {
  expect hours_of(10, [(1, 99), (2, 99)]) == [3, 7]
  expect hours_of(11, [(1, 99), (1, 99), (1, 99)]) == [4, 4, 3]
  expect hours_of(11, [(1, 0), (1, 99), (1, 99)]) == [0, 6, 5]
}

test "a grant says what was released, borrowed and rounded" {
  grants = divide(31, [4, 99, 99].map(wanted => Bid { weight: 1, wanted: TotalHours(wanted) }))
  expect grants.map(
    grant => (grant.portion, grant.released(), grant.borrowed(), grant.has_odd_hour)
  ) == [(10, 6, 0, false), (10, 0, 3, true), (10, 0, 3, false)]
}

test "the fractions that a portion rounds off can be lent, though nothing is released" {
  grants = divide(3, [1, 99].map(wanted => Bid { weight: 1, wanted: TotalHours(wanted) }))
  expect grants.map(grant => (grant.portion, grant.released(), grant.borrowed()))
    == [(1, 0, 0), (1, 0, 1)]
}

test "a bid with no weight gets only what the others can't use, and never their odd hour" {
  expect hours_of(11, [(0, 99), (1, 99), (1, 99)]) == [0, 6, 5]
  expect hours_of(11, [(0, 99), (1, 1), (1, 10)]) == [0, 1, 10]
  expect hours_of(11, [(0, 99), (1, 1), (1, 7)]) == [3, 1, 7]
  expect hours_of(11, [(0, 2), (1, 1), (1, 7)]) == [2, 1, 7]
}

test "bids with no weight borrow equal parts, and have no portions" {
  grants = divide(31, [4, 99, 50].map(wanted => Bid { weight: 0, wanted: TotalHours(wanted) }))
  expect grants.map(
    grant => (grant.portion, grant.released(), grant.borrowed(), grant.has_odd_hour)
  ) == [(0, 0, 4, false), (0, 0, 13, true), (0, 0, 13, false)]
}

test "the largest numbers fit" {
  pool = 1_000_000_000_000
  heavy = 1_000_000_000_000_000
  expect hours_of(pool, [(heavy, i128.max_value()), (1, pool)]) == [pool, 0]
  expect hours_of(pool, [(heavy, 1), (1, pool)]) == [1, pool - 1]
}

type SmallWeight = Int where 0 <= it <= 12
type SmallHours = Int where 0 <= it <= 60
type FewBids = List<(SmallWeight, SmallHours)> where it.size <= 7

test "the division matches a slow model" (pool: u8, bids: FewBids) {
  expect hours_of(pool, bids.map(bid => (Weight(bid.0), TotalHours(bid.1))))
    == models.divided(pool, bids.map(bid => (i128(bid.0), i128(bid.1))))
}

test "any bids at all use up the pool or are all met" (pool: Hours, bids: List<Bid>) {
  grants = divide(pool, bids)
  wanted = bids.sum(bid => min(bid.wanted, pool))
  expect grants.sum(grant => grant.hours) == min(wanted, pool)
}

// Each bid is a weight, the hours wanted and the hours guaranteed.
fn grants_of(pool: Hours, bids: [(Int, Int, Int)]) -> List<Grant> {
  divide_with_guarantees(
    pool,
    bids.map(bid => Bid { weight: Weight(bid.0), wanted: TotalHours(bid.1) }),
    bids.map(bid => TotalHours(bid.2)),
  )
}

fn lifted(hours: Hours) -> Grant { Grant { portion: hours, hours, is_lifted: true } }

test "a guarantee is a floor, and the others get new portions of the rest" {
  expect grants_of(100, [(1, 99, 40), (1, 99, 0), (2, 10, 0)])
    == grants_of(100, [(1, 99, 0), (1, 99, 0), (2, 10, 0)])
  expect grants_of(100, [(1, 99, 70), (1, 99, 0), (2, 10, 0)])
    == [lifted(70), Grant { portion: 10, hours: 20 }, Grant { portion: 20, hours: 10 }]
  expect grants_of(100, [(1, 999, 100), (9, 999, 0)])
    == [lifted(100), Grant { portion: 0, hours: 0 }]
}

test "lifting one member can leave another short, which is then lifted too" {
  expect grants_of(90, [(1, 99, 50), (1, 99, 25), (1, 99, 0)])
    == [lifted(50), lifted(25), Grant { portion: 15, hours: 15 }]
}

test "an odd hour counts toward a guarantee" {
  odd = Grant { portion: 3, hours: 4, has_odd_hour: true }
  even = Grant { portion: 3, hours: 3 }
  expect grants_of(7, [(1, 9, 4), (1, 9, 0)]) == [odd, even]
  expect grants_of(7, [(1, 9, 0), (1, 9, 4)]) == [even, lifted(4)]
}

test "a bid with no weight is lifted, unless it borrows its guaranteed hours anyway" {
  expect grants_of(100, [(0, 99, 30), (1, 999, 0), (0, 99, 0)])
    == [lifted(30), Grant { portion: 70, hours: 70 }, Grant { portion: 0, hours: 0 }]
  expect grants_of(100, [(0, 99, 30), (1, 60, 0), (0, 99, 0)])
    == [lifted(30), Grant { portion: 70, hours: 60 }, Grant { portion: 0, hours: 10 }]
  expect grants_of(100, [(0, 99, 30), (1, 20, 0), (0, 99, 0)])
    == grants_of(100, [(0, 99, 0), (1, 20, 0), (0, 99, 0)])
}

type FewGuarantees = List<(SmallWeight, SmallHours, SmallHours)> where it.size <= 7

test "lifting matches a slow model" (spare: SmallHours, drawn: FewGuarantees) {
  bids = drawn.map(bid => (Int(bid.0), Int(max(bid.1, bid.2)), Int(min(bid.1, bid.2))))
  pool = Hours(bids.sum(bid => bid.2) + spare)
  expect grants_of(pool, bids).map(grant => (Int(grant.portion), Int(grant.hours), grant.is_lifted))
    == models.lifted(pool, bids.map(bid => (i128(bid.0), i128(bid.1), i128(bid.2))))
}
