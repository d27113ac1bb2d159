// The tests of the main cause are in main_cause.tests, which shares these helpers.
import ./plans { Name, Plan, Project }
import ./samples {
  ProjectSketch, Sketch, family, in_north, institution, members_at, pick_two, plan, project, user,
  with_guarantees,
}
import ./units { Shares }

// Allocates a plan's cpu, and compares two of its members.
pub fn compare(of: Plan, first: Str, second: Str) -> Explanation {
  explain(accounts.allocate(of, "cpu"), first, second)
}

pub fn ann_and_bob(of: Plan) -> Explanation { compare(of, "north/ice/ann", "north/ice/bob") }

fn ann_and_cy(of: Plan) -> Explanation { compare(of, "north/ice/ann", "north/air/cy") }

// The main cause, and each cause's part of the difference.
data Causes {
  main: Cause?,
  shares: Int = 0,
  usage: Int = 0,
  guarantees: Int = 0,
  demand: Int = 0,
  caps: Int = 0,
  borrowing: Int = 0,
  rounding: Int = 0,
}

fn Explanation.causes(self) -> Causes {
  Causes {
    main: @main_cause(),
    shares: @difference_from(:shares),
    usage: @difference_from(:usage),
    guarantees: @difference_from(:guarantees),
    demand: @difference_from(:demand),
    caps: @difference_from(:caps),
    borrowing: @difference_from(:borrowing),
    rounding: @difference_from(:rounding),
  }
}

test "an explanation starts where the branches part" {
  root = accounts.allocate(family(user("ann", 999), user("bob", 999)), "cpu")
  for (other, fork, pool, names) in [
    ("north/ice/bob", "north/ice", 200, "ann"),
    ("north/air/cy", "north", 400, "ice ann"),
    ("south/sea/di", "", 800, "north ice ann"),
  ] {
    explanation = explain(root, "north/ice/ann", other)
    expect explanation.fork == fork and explanation.first.steps[0].pool == pool
    expect explanation.first.steps.map(step => step.terms.name).join(" ") == names
  }

  expect explain(root, "north/ice", "south/sea").difference() == -200
  expect explain(root, "north", "south").main_cause() is none
}

test "the paths have to name two different members at one level" {
  root = accounts.allocate(family(user("ann", 1), user("bob", 1)), "cpu")
  unknown = each("", "ann", "north/ice/", "north/air/ann", "north/ice/ann/x")
  expect explain(root, "north/ice/bob", unknown) fails :unknown_member(_)
  expect explain(root, "north/ice", "north/ice") fails :same_member
  expect explain(root, "north/ice", "north/ice/ann") fails :different_levels
}

test "each cause is found" {
  bob = user("bob", 999)
  expect ann_and_cy(family(user("ann", 999), bob)).causes()
    == Causes { main: :shares, shares: -100 }
  expect ann_and_cy(family(user("ann", 30), bob)).causes()
    == Causes { main: :demand, shares: -100, demand: -70 }
  expect ann_and_cy(family(user("ann", 999, cap: 30), bob)).causes()
    == Causes { main: :caps, shares: -100, caps: -70 }
  expect ann_and_cy(family(user("ann", 999, shares: 3), bob, ice_cap: 40)).causes()
    == Causes { main: :caps, shares: -50, caps: -120, borrowing: -160 }

  // North now has 267 hours. Shares would give Ann 99 and Cy 133, and weights give them 29 and 200.
  expect ann_and_cy(family(user("ann", 999, shares: 3, used: [800]), bob)).causes()
    == Causes { main: :usage, shares: -34, usage: -137, rounding: 1 }
}

test "guarantees are a cause for a lifted member, and for those who pay" {
  bob = user("bob", 999)
  expect ann_and_cy(family(user("ann", 999, guarantee: 300), bob)).causes()
    == Causes { main: :guarantees, shares: -100, guarantees: 300 }
  expect ann_and_cy(family(user("ann", 999), user("bob", 999, guarantee: 200))).causes()
    == Causes { main: :shares, shares: -100, guarantees: -100 }
  expect ann_and_cy(family(user("ann", 999, shares: 3), user("bob", 999, guarantee: 200))).causes()
    == Causes { main: :guarantees, shares: -50, guarantees: -150 }
}

test "later rows go on from the hours that guarantees leave" {
  // Ann's hours by weight would cover her demand, but Bob's guarantee leaves her only 20 of 200.
  ann = user("ann", 90)
  explanation = ann_and_bob(family(ann, user("bob", 999, guarantee: 180)))
  expect explanation.first.breakdown == Breakdown {
    shares: 100,
    usage: 0,
    guarantees: -80,
    demand: 0,
    caps: 0,
    borrowing: 0,
    rounding: 0,
  }

  expect explanation.main_cause() == :guarantees

  // Under a cap of 100 he has four fifths of the pool, and so of its 200 hours by weight.
  under_a_cap = family(ann, user("bob", 999, guarantee: 80), ice_cap: 100)
  expect compare(under_a_cap, "north/ice/bob", "north/air/cy").first.breakdown == Breakdown {
    shares: 100,
    usage: 0,
    guarantees: 60,
    demand: 0,
    caps: -80,
    borrowing: 0,
    rounding: 0,
  }
}

test "an explanation adds up, and blames nothing that isn't there" (
  sketch: Sketch,
  pick: (u8, u8),
  seed: Int,
) {
  root = accounts.allocate(each(sketch.plan(), with_guarantees(sketch.plan(), seed)), "cpu")
  ((first_path, first), (second_path, second)) =
    pick_two(members_at(root, each(1, 2, 3)), pick) else return
  explanation = explain(root, first_path, second_path)
  expect Cause.all.sum(cause => explanation.difference_from(cause))
    == first.allowance() - second.allowance()

  side = explanation.first
  terms = side.member().terms
  if side.breakdown.caps < 0 {
    expect terms.wanted < terms.demand or side.steps.any(step => step.terms.cap == step.grant.hours)
  }

  if side.breakdown.demand < 0 {
    expect side.breakdown.borrowing + side.breakdown.rounding == 0
  }

  if root.terms.usage == 0 { expect side.breakdown.usage == 0 }
  expect side.breakdown.rounding <= side.steps.size

  for Step { grant, .. } in side.steps {
    expect grant.portion - grant.released() + grant.borrowed() + grant.rounding() == grant.hours
  }
}

test "inside a member with 0 shares, usage changes no allowance and no cause" (
  sketch: ProjectSketch,
  hours: u8,
  seed: Int,
) {
  (north_shares, ice_shares) = each((0, 1), (1, 0), (0, 0))
  ice = Project { ..sketch.project("ice"), shares: Shares(ice_shares) }
  plain = plan(hours, [institution("north", [ice], shares: Shares(north_shares))])
  used = each(plain, with_guarantees(plain, seed))
  var unused = copy used
  for edit person in unused.institutions[0].projects[0].users { person.usage = Map() }

  root = accounts.allocate(used, "cpu")
  unused_root = accounts.allocate(unused, "cpu")
  users = members_at(root, 3)
  for at, (first, _) in users {
    for (second, _) in users[..at] {
      explanation = explain(root, first, second)
      without_usage = explain(unused_root, first, second)
      expect explanation.first.breakdown == without_usage.first.breakdown
      expect explanation.second.breakdown == without_usage.second.breakdown
      expect explanation.main_cause() == without_usage.main_cause()
      expect explanation.main_cause() != :usage
    }
  }
}

// The cap that's named for Ann, who shares a project and 100 hours with Bob. Each asks for 80.
fn full_cap_of_ann(ann_cap: Hours?, ice_cap: Hours?, north_cap: Hours?) -> Text? {
  ice = project("ice", [user("ann", 80, cap: ann_cap), user("bob", 80)], cap: ice_cap)
  ann_and_bob(in_north(100, [ice], north_cap)).first.full_cap
}

test "the cap that's named is the lowest one that's full" {
  expect full_cap_of_ann(none, none, none) is none
  expect full_cap_of_ann(51, 101, 101) is none
  expect full_cap_of_ann(51, 101, 60) == "north"
  expect full_cap_of_ann(51, 60, 70) == "north/ice"
  expect full_cap_of_ann(51, 60, 60) == "north/ice"
  expect full_cap_of_ann(30, 60, 60) == "north/ice/ann"
}

// A project whose users are lifted to 1 and 2 hours, beside one with nearly all the shares.
fn lifted_project(name: Name) -> Project {
  users = [user("zoe", 9, guarantee: 1), user("big", 9, shares: 1000), user("ann", 9, guarantee: 2)]

  project(name, users)
}

test "set-asides are those on or beside either way below the fork, in the plan's order" {
  heavy = project("big", [user("cy", 999)], shares: 1000)
  projects = [lifted_project("sea"), lifted_project("ice"), heavy, lifted_project("air")]
  south = institution("south", [heavy], shares: 1000)
  root = accounts.allocate(plan(100, [south, institution("north", projects)]), "cpu")
  for (first, second, expected) in [
    ("north/ice/big", "north/ice/ann", "north/ice/zoe 1, north/ice/ann 2"),
    ("north/big", "north/ice", "north/sea 3, north/ice 3, north/air 3"),
    ("north", "south", "north 9"),
    (
      "north/air/big",
      "north/sea/big",
      "north/sea 3, north/sea/zoe 1, north/sea/ann 2, north/ice 3, "
        + "north/air 3, north/air/zoe 1, north/air/ann 2",
    ),
  ] {
    for explanation in [explain(root, first, second), explain(root, second, first)] {
      expect explanation.set_asides().map(each => "{each.path} {each.hours}").join(", ") == expected
    }
  }
}
