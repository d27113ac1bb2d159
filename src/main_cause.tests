import ./plans { Plan, Project, User }
import ./samples {
  FewShares, ProjectSketch, Sketch, family, in_north, institution, members_at, plan, project, user,
  with_guarantees,
}
import ./units { Shares }

// Compares Ann with Cy, in a plan where she's meant to get fewer hours.
fn ann_behind_cy(of: Plan) -> Explanation {
  explanation = ann_and_cy(of)
  expect explanation.difference() < 0
  explanation
}

// The row in which the first member is furthest behind.
fn Explanation.worst_row(self) -> Cause? { Cause.all.min_by(cause => @difference_from(cause)) }

test "an odd hour is called rounding" {
  explanation = ann_and_bob(in_north(7, [project("ice", [user("ann", 9), user("bob", 9)])]))
  expect explanation.difference() == 1 and explanation.main_cause() == :rounding
}

test "on an idle machine, larger shares aren't given the credit" {
  ice = project("ice", [user("ann", 50, shares: 9), user("bob", 10)])
  expect ann_and_bob(in_north(1000, [ice])).main_cause() == :demand
}

// Why Ann gets fewer of 1,000 hours than Cy, whose project is beside hers and has 3 shares.
fn why_ann_trails(ice: Project, cy_demand: Hours) -> Cause? {
  air = project("air", [user("cy", cy_demand)], shares: 3)
  ann_behind_cy(in_north(1000, [ice, air])).main_cause()
}

test "a cap is the main cause for a user who has all that their project's cap allows" {
  heavy = user("ann", 5000, used: [9000])
  expect why_ann_trails(project("ice", [heavy], shares: 3, cap: each(0, 10)), 5000) == :caps
}

test "a project's cap is the main cause if it's what parts two users who asked for the same" {
  users = [user("ann", 50), user("bob", each(50, 5000))]
  expect why_ann_trails(project("ice", users, shares: each(1, 27), cap: 10), 50) == :caps
}

test "on an idle machine, shares aren't blamed when a project's cap stops it from borrowing" {
  ice = project("ice", [user("ann", 200), user("bob", 200)], cap: 300)
  expect why_ann_trails(ice, 200) == :caps
}

test "under a full cap, demand is the main cause only if it makes most of the difference" {
  ice = project("ice", [user("ann", 50), user("bob", 50)], cap: 80)
  expect why_ann_trails(ice, 60) == :caps
  expect why_ann_trails(ice, each(61, 5000)) == :demand
}

test "a member's own cap is the main cause only if it costs half of the difference" {
  for (demand, cause) in [(120, Cause.caps), (119, :demand)] {
    expect why_ann_trails(project("ice", [user("ann", demand, cap: 40)]), 200) == cause
    expect why_ann_trails(project("ice", [user("ann", demand)], cap: 40), 200) == cause
  }
}

test "a cap whose row is the largest is the main cause only if it costs half of the difference" {
  air = project("air", [user("cy", 400, shares: 2), user("di", 5000)])
  for (demand, cause) in [(275, Cause.caps), (274, :demand)] {
    ice = project("ice", [user("ann", demand), user("bob", 5000)], cap: 300)
    expect ann_and_cy(in_north(1000, [ice, air])).causes()
      == Causes { main: cause, shares: -83, caps: -100, borrowing: -67 }
  }
}

test "a full cap isn't blamed for what shares would have done anyway" {
  ice = project("ice", [user("ann", 5000), user("bob", 5000)], cap: 240)
  expect why_ann_trails(ice, 5000) == :shares
}

// Why Ann trails Cy, when the borrowed row is the largest. A third project lends all its hours.
fn why_ann_borrows_less(
  hours: Hours,
  ice: Project,
  air: Project,
  north_cap: Hours? = none,
) -> Cause? {
  explanation = ann_behind_cy(in_north(hours, [ice, air, project("sea", [], shares: 8)], north_cap))
  expect explanation.worst_row() == :borrowing
  expect explanation.is_through_borrowing()
    == (explanation.main_cause() is some(:shares | :usage | :guarantees | :caps))
  explanation.main_cause()
}

test "an odd hour that a project got with its loan is rounding for its user" {
  air = project("air", [user("cy", 5000), user("di", 5000)])
  ice = project("ice", [user("ann", 5000), user("bob", 5000)])
  air_first = in_north(1001, [air, ice, project("sea", [], shares: 8)])
  explanation = compare(air_first, "north/air/cy", "north/ice/ann")
  expect explanation.difference_from(:borrowing) == 1 and explanation.main_cause() == :rounding

  // Here Cy's one hour is a real loan, from Di.
  lending = project("air", [user("cy", 5000), user("di", 249)])
  expect why_ann_borrows_less(1000, ice, lending) == :borrowing
}

test "a cap is behind the borrowing only if it's full, below the fork, and costs half" {
  air = project("air", [user("cy", 5000), user("di", 0)])
  bob = user("bob", 5000)
  for (demand, cap, cause) in [
    (450, 200, Cause.caps),
    (449, 200, :borrowing),
    (5000, 501, :borrowing),
  ] {
    ice = project("ice", [user("ann", demand), bob], cap: Hours(cap))
    expect why_ann_borrows_less(1000, ice, air) == cause
  }

  uncapped = project("ice", [user("ann", 5000), bob])
  expect why_ann_borrows_less(1000, uncapped, air, north_cap: 1000) == :borrowing
}

test "loans in proportion are put down to shares or usage, up to the largest hours" {
  hours = each(Hours(1000), most_hours)
  air = project("air", [user("cy", hours)])
  crowded = project("ice", [user("ann", hours), user("bob", hours)])
  expect why_ann_borrows_less(hours, crowded, air) == :shares
  heavy = project("ice", [user("ann", hours, used: [hours])])
  expect why_ann_borrows_less(hours, heavy, air) == :usage
}

test "a tie between the rows goes to shares, unless a sibling's shares are no larger" {
  // Shares would give Ann 100 and Cy 200, and at the tie, weights give them 16 and 216.
  air = project("air", [user("cy", 5000)], shares: 2)
  for (used, cause) in [(1100, Cause.shares), (1200, :usage)] {
    ice = project("ice", [user("ann", 5000, used: [used])])
    expect why_ann_borrows_less(1100, ice, air) == cause
  }

  // The lender's shares leave both siblings with nothing in either row.
  lender = project("ice", [user("cy", 0, shares: 1_000_000)])
  expect cause_among(lender, 900, user("ann", 999), user("bob", 999, shares: 2)) == :shares
  expect cause_among(lender, 900, user("ann", 999, shares: 2, used: [1]), user("bob", 999))
    == :usage
}

test "guarantees are behind the borrowing if their row favors the greater most" {
  // Ice and air each have a portion of 100, and borrow 400. Bob's guarantee comes out of Ann's.
  air = project("air", [user("cy", 5000), user("di", 5000)])
  ice = project("ice", [user("ann", 5000), user("bob", 5000, guarantee: 400)])
  expect why_ann_borrows_less(1000, ice, air) == :guarantees

  // Shares now favor Cy by 25 hours. Guarantees do by 25 and then by 26.
  ahead = project("air", [user("cy", 5000, shares: 3), user("di", 5000)])
  for (guarantee, cause) in [(375, Cause.shares), (376, :guarantees)] {
    paying = project("ice", [user("ann", 5000), user("bob", 5000, guarantee: Hours(guarantee))])
    expect why_ann_borrows_less(1000, paying, ahead) == cause
  }
}

test "guarantees are named in place of borrowing, even if an odd hour follows the lifting" {
  // North borrows most of its hours. Air is lifted to 301 of them, and Cy gets the odd one.
  air = project("air", [user("cy", 5000), user("di", 5000)], shares: 0, guarantee: 301)
  north = institution("north", [air, project("sea", [user("eve", 5000)])])
  ice = project("ice", [user("ann", 5000), user("bob", 5000, shares: 3)])
  south = institution("south", [ice], shares: 0, guarantee: 500)
  west = institution("west", [], shares: 8)
  explanation = compare(plan(1000, [north, south, west]), "south/ice/ann", "north/air/cy")
  expect explanation.difference() < 0 and explanation.second.member().grant.has_odd_hour
  expect explanation.worst_row() == :borrowing
  expect explanation.main_cause() == :guarantees and not explanation.is_through_borrowing()
}

test "it's still borrowing if only the lesser is lifted" {
  ice = project("ice", [user("ann", 5000, guarantee: 300), user("bob", 5000)])
  air = project("air", [user("cy", 5000), user("di", 0)])
  expect why_ann_borrows_less(1000, ice, air) == :borrowing
}

// Why Ann trails Cy, who is lifted to 450 of 1,000 hours, and the row that favors Cy most.
fn why_ann_trails_lifted_cy(ice: Project, sea: Project) -> (Cause?, Cause?) {
  air = project("air", [user("cy", 5000, guarantee: 450), user("di", 5000)], shares: 8)
  explanation = ann_behind_cy(in_north(1000, [ice, air, sea]))
  expect explanation.second.member().grant.is_lifted and not explanation.is_through_borrowing()
  (explanation.main_cause(), explanation.worst_row())
}

test "guarantees are the main cause between two lifted members, whichever row is largest" {
  bob = user("bob", 5000, shares: 99)
  lifted = [user("ann", 5000, guarantee: 20), bob]
  expect why_ann_trails_lifted_cy(project("ice", lifted), project("sea", []))
    == (:guarantees, :shares)
  expect why_ann_trails_lifted_cy(project("ice", lifted), project("sea", [], shares: 99))
    == (:guarantees, :borrowing)

  // It isn't enough that Ann's project is lifted.
  inside = project("ice", [user("ann", 5000), bob], guarantee: 200)
  expect why_ann_trails_lifted_cy(inside, project("sea", [])) == (:shares, :shares)

  // No weight could take her past her cap.
  at_her_cap = project("ice", [user("ann", 5000, cap: 20, guarantee: 20), bob])
  expect why_ann_trails_lifted_cy(at_her_cap, project("sea", [])) == (:caps, :shares)
}

test "a third member's usage isn't blamed, as the largest row or behind the borrowing" {
  (cy_demand, is_through_borrowing) = each((Hours(0), true), (Hours(5000), false))
  for (ann_used, cause) in [(0, Cause.shares), (1, :usage)] {
    ann = user("ann", 5000, used: [ann_used])
    cy = user("cy", cy_demand, shares: 10, used: [5000])
    ice = project("ice", [ann, user("bob", 5000, shares: 2), cy])
    explanation = ann_and_bob(in_north(1300, [ice]))
    expect explanation.difference_from(:usage) < explanation.difference_from(:shares)
    expect explanation.main_cause() == cause
    expect explanation.is_through_borrowing() == is_through_borrowing
  }
}

test "usage anywhere in a branch that parts at the fork can still be the main cause" {
  bob = user("bob", 999, used: [9000])
  expect ann_and_cy(family(user("ann", 999, shares: 1000), bob)).main_cause() == :usage
}

// Compares Ann with Cy, who gains from the usage of a third project. Ann has used a little too.
fn beside_a_heavy_project(
  north_shares: Shares,
  ice_shares: Shares,
  ann_shares: Shares,
  sea_demand: Hours,
) -> Explanation {
  ann = user("ann", 5000, shares: ann_shares, used: [900])
  projects = [
    project("ice", [ann, user("bob", 5000)], shares: ice_shares),
    project("air", [user("cy", 5000)]),
    project("sea", [user("di", sea_demand, used: [9000])], shares: 20),
  ]
  north = institution("north", projects, shares: north_shares, guarantee: 1000)
  south = institution("south", [project("sun", [user("eve", 5000)])])
  ann_and_cy(plan(2000, [north, south]))
}

test "0 shares anywhere on the lesser's way are named in place of past usage" {
  (sea_demand, is_through_borrowing) = each((Hours(5000), false), (Hours(0), true))
  for (ice_shares, ann_shares, cause) in [(1, 1, Cause.usage), (0, 1, :shares), (1, 0, :shares)] {
    explanation = beside_a_heavy_project(1, Shares(ice_shares), Shares(ann_shares), sea_demand)
    expect explanation.difference_from(:usage) < explanation.difference_from(:shares)
    expect explanation.main_cause() == cause
    expect explanation.is_through_borrowing() == is_through_borrowing
  }
}

test "0 shares at the fork leave past usage no part in the difference" {
  explanation = beside_a_heavy_project(0, 1, 1, 5000)
  expect explanation.difference_from(:usage) == 0 and explanation.main_cause() == :shares
}

test "0 shares only on the greater's way leave past usage as the main cause" {
  // Bob is lifted to 300 hours. Shares would give Ann 500, but her usage leaves her next to none.
  bob = user("bob", 999, shares: 0, guarantee: 300)
  ice = project("ice", [user("ann", 999, used: [90_000]), bob, user("cy", 999)])
  expect ann_and_bob(in_north(1000, [ice])).main_cause() == :usage
}

test "a member that's behind, with 0 shares on its way, is never told past usage" (
  sketch: Sketch,
  seed: Int,
) {
  root = accounts.allocate(each(sketch.plan(), with_guarantees(sketch.plan(), seed)), "cpu")
  members = members_at(root, each(1, 2, 3))
  for (lesser_path, lesser) in members {
    for (greater_path, greater) in members {
      if lesser.allowance() >= greater.allowance() { continue }
      explanation = explain(root, lesser_path, greater_path)
      if explanation.first.steps.any(step => step.terms.shares == 0) {
        expect explanation.main_cause() != :usage
      }
    }
  }
}

// Without caps, everyone here would get just what they asked for, whatever their shares and usage.
test "with hours for all that's asked, institutions' members differ only by demand and caps" (
  sketch: Sketch,
) {
  var quiet = sketch.plan()
  quiet.machines["cpu"] = Hours(accounts.allocate(quiet, "cpu").terms.demand)
  root = accounts.allocate(quiet, "cpu")
  members = members_at(root, each(1, 2, 3))
  for (lesser_path, lesser) in members {
    for (greater_path, greater) in members {
      if lesser.allowance() >= greater.allowance() { continue }
      explanation = explain(root, lesser_path, greater_path)
      if not explanation.fork.is_empty() { continue }

      cause = explanation.main_cause()
      expect cause == :caps or (cause == :demand and lesser.terms.demand < greater.terms.demand)
    }
  }
}

// Compares Ann and Bob, who join a generated project that also has an idle user with hours to lend.
fn cause_among(others: Project, hours: Hours, ann: User, bob: User) -> Cause? {
  var ice = others
  ice.users.extend([ann, bob, user("idle", 0, shares: 20)])
  explanation = ann_and_bob(in_north(hours, [ice]))
  if explanation.difference().abs() == 1 and explanation.main_cause() == :rounding { return none }
  explanation.main_cause()
}

test "siblings who differ in one thing are told that thing, or that it's an odd hour" (
  others: ProjectSketch,
  hours: u8,
  shares: FewShares,
  used: u8,
) {
  ice = others.project("ice")
  bob = user("bob", 999)
  expect cause_among(ice, hours, user("ann", 999), bob) is none
  expect cause_among(ice, hours, user("ann", 999, used: [used]), bob) is none | some(:usage)
  expect cause_among(ice, hours, user("ann", 999, shares), bob) is none | some(:shares)
}
