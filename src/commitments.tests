import ./plans { User }
import ./samples { in_north, institution, plan, project, user }

// Ann and Bob share a project at north, and the machine has 100 hours.
fn north_with(ann: User, bob: User, ice_cap: Hours? = none, north_cap: Hours? = none) -> Plan {
  in_north(100, [project("ice", [ann, bob], cap: ice_cap)], north_cap)
}

test "a commitment may reach a cap or the machine's hours, but not pass it, whatever the demand" {
  demand = each(Hours(0), 999)
  ann = user("ann", demand, guarantee: 60)
  bob = user("bob", demand, cap: 40, guarantee: 40)
  expect check(north_with(ann, bob, ice_cap: 100, north_cap: 100)) succeeds

  expect check(
    north_with(ann, user("bob", demand, cap: 39, guarantee: 40))
  ) fails Problem.cap_overcommitted("north/ice/bob", "cpu", 40, 39)
  expect check(north_with(ann, bob, ice_cap: 99)) fails Problem.cap_overcommitted(
    "north/ice",
    "cpu",
    100,
    99,
  )
  expect check(north_with(ann, bob, north_cap: 99)) fails Problem.cap_overcommitted(
    "north",
    "cpu",
    100,
    99,
  )
  expect check(
    north_with(ann, user("bob", demand, guarantee: 41))
  ) fails Problem.machine_overcommitted("cpu", 101, 100)
}

test "a branch's guarantee includes its members', and isn't added to them" {
  (own, south_guarantee) = each((10, 30), (70, 30), (80, 20))
  ice = project("ice", [user("ann", 0, guarantee: 70)], guarantee: Hours(own))
  north = institution("north", [ice], guarantee: Hours(own))
  south = institution("south", [], guarantee: Hours(south_guarantee))
  expect check(plan(100, [north, south])) succeeds
  expect check(plan(99, [north, south])) fails Problem.machine_overcommitted("cpu", 100, 99)
}

test "the lowest fault is the one that's given" {
  over = north_with(user("ann", 0), user("bob", 0, cap: 1, guarantee: 500), ice_cap: 2)
  expect check(over) fails Problem.cap_overcommitted("north/ice/bob", "cpu", 500, 1)
}
