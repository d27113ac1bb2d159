import ./accounts
import ./plans { User }
import ./samples { institution, plan, project, user }
import ./units { Hours }

// The lines of the report on Ann and Bob, who are in the machine's only project.
fn report_on(machine_hours: Hours, users: List<User>, ice_cap: Hours? = none) -> List<Text> {
  north = institution("north", [project("ice", users, cap: ice_cap)])
  root = accounts.allocate(plan(machine_hours, [north]), "cpu")
  report = as_text(explanations.explain(root, "north/ice/ann", "north/ice/bob"))
  report.lines().map(line => line.replace("north/ice/", "").words().list().join(" "))
}

test "a cap is mentioned only if it's full" {
  users = [user("ann", 50), user("bob", 50)]
  expect report_on(10, users, ice_cap: 500)[1] == "ann gets 5 hours of the 50 asked for."
  expect report_on(10, users, ice_cap: 11)[1] == "ann gets 5 hours of the 50 asked for."
  expect report_on(10, users, ice_cap: 10)[1]
    == "ann gets 5 hours of the 50 asked for, and north/ice is at its cap."
}

test "each cause has its own words, in the verdict and in the sum" {
  bob = user("bob", 99)
  cases: List<(List<User>, Text, Text)> = [
    (
      [user("ann", 99, shares: 3), bob],
      "6 hours more than bob, mainly because of shares",
      "by shares alone 9 3 +6",
    ),
    (
      [user("ann", 99, used: [24]), bob],
      "6 hours less than bob, mainly because of past usage",
      "past usage -4 +3 -7",
    ),
    (
      [user("ann", 2), bob],
      "8 hours less than bob, mainly because of how much each asked for",
      "not asked for -4 0 -4",
    ),
    (
      [user("ann", 99, cap: 2), bob],
      "8 hours less than bob, mainly because of a cap",
      "held back by caps -4 0 -4",
    ),
    (
      [user("ann", 99, shares: 2), bob, user("cy", 0, shares: 9)],
      "4 hours more than bob, mainly because of hours borrowed from relatives",
      "borrowed +6 +3 +3",
    ),
    (
      [user("ann", 99), user("cy", 99), user("di", 99), user("ed", 99), bob],
      "1 hour more than bob, mainly because of rounding to whole hours",
      "rounding +1 0 +1",
    ),
  ]

  for (users, verdict_on_ann, row_of_cause) in cases {
    lines = report_on(12, users)
    expect lines[0] == "cpu: ann gets {verdict_on_ann}."
    expect lines.has(row_of_cause)
  }
}
