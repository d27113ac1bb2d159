import ./samples { institution, plan, project, user }
import ./units { billion }

const two_machines = """
  \{"machines": \{"cpu": 100, "gpu": 10}, "institutions": [
    \{"name": "north", "shares": 3, "machine_shares": \{"gpu": 7}, "projects": [
      \{"name": "ice", "shares": 2, "cap": \{"cpu": 45}, "users": [
        \{"name": "ann", "demand": \{"cpu": 50}, "cap": \{"cpu": 20}, "usage": \{"cpu": [8, 8]}},
        \{"name": "bob", "demand": \{"cpu": 30, "gpu": 4}, "usage": \{"cpu": [2]}}]},
      \{"name": "empty", "shares": 1}]}]}
  """

test "demand and usage add up, and each cap limits what's wanted above it" {
  north = for_machine(plans.read(two_machines), "cpu").members[0]
  ice = north.members[0]
  expect ice.members.map(user => user.terms.wanted) == [20, 30]
  expect (ice.terms.demand, ice.terms.wanted, ice.terms.usage) == (80, 45, 7 * billion)
  expect (north.terms.demand, north.terms.wanted, north.terms.usage) == (80, 45, 7 * billion)
  expect north.terms.shares == 3 and north.members[1].terms.wanted == 0
}

test "another machine has its own shares, caps, demand and usage" {
  north = for_machine(plans.read(two_machines), "gpu").members[0]
  expect (north.terms.shares, north.terms.wanted, north.terms.usage) == (7, 4, 0)
  expect north.members[0].terms.cap is none
}

test "guaranteed hours are a member's guarantee or its members', as far as it can use them" {
  users = [user("ann", 50, guarantee: 20), user("bob", 5, guarantee: 30), user("cy", 900, cap: 10)]

  for (own, guaranteed) in [(0, 25), (40, 40), (90, 65)] {
    ice = project("ice", users, guarantee: Hours(own))
    idle = project("idle", [], guarantee: 10)
    north = for_machine(plan(100, [institution("north", [ice, idle])]), "cpu").members[0]
    expect north.members[0].members.map(each => each.terms.guaranteed) == [20, 5, 0]
    expect north.members.map(each => Int(each.terms.guaranteed)) == [guaranteed, 0]
    expect north.terms.guaranteed == guaranteed
  }
}
