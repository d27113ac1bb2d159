import ./models
import ./plans { Project }
import ./samples {
  Sketch, everyone_in, family, institution, plan, project, user, wide_plan, with_guarantees,
}
import ./units { most_hours }

// The users' allowances, in the plan's order.
fn allowances(of: Plan) -> List<Int> {
  projects = allocate(of, "cpu").members.flat_map(each => each.members)
  projects.flat_map(each => each.members).map(each => Int(each.allowance()))
}

fn asking(ann: Hours, bob: Hours, cy: Hours, di: Hours, ice_cap: Hours? = none) -> List<Int> {
  allowances(family(user("ann", ann), user("bob", bob), user("cy", cy), user("di", di), ice_cap))
}

test "unwanted hours go to the nearest relative who wants them" {
  expect asking(999, 999, 999, 999) == [100, 100, 200, 400]
  expect asking(0, 999, 999, 999) == [0, 200, 200, 400]
  expect asking(0, 150, 999, 999) == [0, 150, 250, 400]
  expect asking(0, 150, 210, 999) == [0, 150, 210, 440]
  expect asking(999, 0, 0, 0) == [800, 0, 0, 0]
  expect asking(1, 2, 3, 4) == [1, 2, 3, 4]
}

test "a project's cap binds its users, even when hours are idle" {
  expect asking(999, 999, 999, 999, ice_cap: 50) == [25, 25, 350, 400]
  expect asking(999, 999, 0, 0, ice_cap: 50) == [25, 25, 0, 0]
  expect asking(999, 999, 0, 999, ice_cap: 0) == [0, 0, 0, 800]
}

test "a user with 0 shares gets what no sibling can use, before any other relative does" {
  ann = user("ann", 999, shares: 0)
  expect allowances(family(ann, user("bob", 999, used: [most_hours])))[0] == 0
  expect allowances(family(ann, user("bob", 999))) == [0, 200, 200, 400]
  expect allowances(family(ann, user("bob", 150))) == [50, 150, 200, 400]
  expect allowances(family(ann, user("bob", 999, shares: 0))) == [100, 100, 200, 400]
  expect allowances(family(ann, user("bob", 1), user("cy", 2), user("di", 3))) == [794, 1, 2, 3]

  kept_off = user("ann", 999, shares: 0, cap: 0)
  expect allowances(family(kept_off, user("bob", 150))) == [0, 150, 250, 400]
}

test "a project with 0 shares keeps its guarantee, and its users divide it by shares alone" {
  for (cy_demand, expected) in [(999, [49, 6, 5, 40]), (20, [49, 6, 5, 40]), (0, [54, 6, 0, 40])] {
    users = [
      user("ann", 999, shares: 9, used: [1]),
      user("bob", 999, used: [500]),
      user("cy", Hours(cy_demand)),
    ]
    projects = [project("ice", users, shares: 0, guarantee: 60), project("air", [user("di", 999)])]
    expect allowances(plan(100, [institution("north", projects)])) == expected
  }
}

test "usage still counts where an entitlement is 0 only because it's rounded down" {
  ice = project("ice", [user("ann", 999, shares: 9, used: [1]), user("bob", 999)])
  north = institution("north", [ice, project("air", [], shares: 1_000_000)])
  tiny = plan(100, [north, institution("south", [], shares: 1_000_000)])
  expect allocate(tiny, "cpu").members[0].members[0].entitlement == 0
  expect allowances(tiny) == [0, 100]
}

test "usage lowers the weight of the user and of each branch above" {
  // Ann's faded usage is 400: all of north's entitlement, twice ice's and four times her own.
  busy = family(user("ann", 999, used: [800]))
  expect allowances(busy) == [11, 56, 200, 533]
}

test "usage that's long past no longer matters" {
  ann = user("ann", 999, used: List.filled(30, Hours(0)) + [Hours(800)])
  expect allowances(family(ann)) == [100, 100, 200, 400]
}

test "week after week, heavy users come back to their entitlements" {
  var history: List<List<Hours>> = [[5000], [], [], []]
  var latest = List<Int>()
  for _ in 0..40 {
    users = List.filled_by(4, at => user("u{at}", 999, used: history[at]))
    latest = allowances(family(users[0], users[1], users[2], users[3]))
    for at, hours in latest { history[at].insert(0, Hours(hours)) }
  }

  expect latest == [100, 100, 200, 400]
}

test "an empty tree, an empty project and a machine with no hours" {
  expect allocate(plan(9, []), "cpu").unused() == 9
  projects = [project("empty", []), project("ice", [user("ann", 99, used: [5])])]
  expect allowances(plan(9, [institution("north", projects)])) == [9]
  expect allowances(plan(0, [institution("north", projects)])) == [0]
}

test "a plan that's built in code is checked too" {
  expect allocate(plan(9, []), "gpu") fails UnknownMachine { name: "gpu" }
  expect allocate(
    plan(9, [institution("a", []), institution("a", [])]),
    "cpu",
  ) fails plans.Problem.repeated_name("a")
}

// Lists each project's entitlement and allowance.
fn project_figures(of: Plan) -> List<(i128, Int)> {
  projects = allocate(of, "cpu").members.flat_map(each => each.members)
  projects.map(each => (i128(each.entitlement), Int(each.allowance())))
}

test "a project gains nothing by spreading its demand and usage over more users" (sketch: Sketch) {
  expect project_figures(spread_out(sketch.plan())) == project_figures(sketch.plan())
}

test "spreading gains a project nothing in a wide plan either" (seed: Int) {
  expect project_figures(spread_out(wide_plan(seed))) == project_figures(wide_plan(seed))
}

// Gives half of each project's first user's demand and usage to a new user, unless they're capped.
fn spread_out(take whole: Plan) -> Plan {
  var split = whole
  for edit branch in split.institutions {
    for edit team in branch.projects {
      edit first = team.users.get(0) else continue
      if not first.cap.is_empty() { continue }

      demand = first.demand.get("cpu") else 0
      used = first.usage.get("cpu") else []
      twin = user("twin", demand / 2, shares: 1000, used: used.map(hours => Hours(hours / 2)))
      first.usage["cpu"] = used.map(hours => Hours(hours - hours / 2))
      first.demand["cpu"] = demand - demand / 2
      team.users.push(twin)
    }
  }

  split
}

// The weights and what's wanted are proved. This also checks who's lifted, and who gets each odd
// hour.
fn expect_division_of_model(branch: Account) {
  bids = branch.members.map(
    member => (i128(member.weight), i128(member.terms.wanted), i128(member.terms.guaranteed))
  )
  grants = branch.members.map(member => member.grant)
  expect grants.map(grant => (Int(grant.portion), Int(grant.hours), grant.is_lifted))
    == models.lifted(branch.pool, bids)
  for member in branch.members { expect_division_of_model(member) }
}

test "every branch of a wide plan is divided as the slow model divides it" (seed: Int) {
  for wide in [wide_plan(seed), with_guarantees(wide_plan(seed), seed)] {
    for machine, _ in wide.machines { expect_division_of_model(allocate(wide, machine)) }
  }
}

test "the nearest relatives pay first for a guarantee" {
  for (guarantee, expected) in [
    (100, [100, 100, 200, 400]),
    (150, [150, 50, 200, 400]),
    (300, [300, 0, 100, 400]),
    (700, [700, 0, 0, 100]),
  ] {
    ann = user("ann", 999, guarantee: Hours(guarantee))
    expect allowances(family(ann)) == expected
  }
}

test "guarantees change no entitlement, weight or total, and nothing if they're met anyway" (
  sketch: Sketch,
  seed: Int,
) {
  for plain in [sketch.plan(), wide_plan(seed)] {
    before = allocate(plain, "cpu")
    after = allocate(with_guarantees(plain, seed), "cpu")
    expect after.allowance() == before.allowance()

    var were_met = true, are_same = true
    members = everyone_in(after)
    for at, earlier in everyone_in(before) {
      member = members[at]
      expect (member.entitlement, member.weight) == (earlier.entitlement, earlier.weight)
      expect member.terms.guaranteed <= member.allowance() <= earlier.terms.wanted
      were_met = were_met and earlier.allowance() >= member.terms.guaranteed
      are_same = are_same and earlier.grant == member.grant
    }

    expect were_met == are_same
  }
}

test "adding members with 0 shares changes nobody else's entitlement" (sketch: Sketch, seed: Int) {
  plain = each(sketch.plan(), wide_plan(seed))
  former = user("former", 200, shares: 0, used: [200])
  ended = project("former", [user("former", 200, used: [200])], shares: 0)
  var grown = copy plain
  for edit branch in grown.institutions {
    for edit team in branch.projects { team.users.insert(0, former) }
    branch.projects.insert(branch.projects.size / 2, ended)
  }

  grown.institutions.push(institution("former", [Project { ..ended, shares: 1 }], shares: 0))
  members = everyone_in(allocate(grown, "cpu"))
  expect members.all(member => member.terms.name != "former" or member.entitlement == 0)
  expect members.filter(member => member.terms.name != "former").map(member => member.entitlement)
    == everyone_in(allocate(plain, "cpu")).map(member => member.entitlement)
}

test "a plan with every number at its limit" {
  most = most_hours
  history = List.filled(2000, Hours(most))
  users = [
    user("ann", most, shares: 1_000_000, used: history),
    user("bob", most, shares: 1_000_000),
  ]
  projects = [project("ice", users, shares: 1_000_000), project("air", users, cap: most)]
  var largest = plan(most, [institution("north", projects, shares: 1_000_000)])
  largest.weekly_fade_percent = units.FadePercent(each(1, 100))

  root = allocate(largest, "cpu")
  expect root.allowance() == most
  expect_division_of_model(root)
}
