import ./plans { Name, Plan }
import ./samples { everyone_in, members_at, wide_plan, with_guarantees }
import ./units { Hours, billion }

// The figure that ends where a heading does, or none if that cell is blank.
fn figure_under(heading: Str, headings_line: Str, line: Str) -> Int? {
  end = (headings_line.find_bytes(heading) else panic("every column has a heading")) + heading.size
  if line[end - 1] == ' ' { return none }
  line[..end].words().list().last()?.replace(",", "").to_int()
}

test "a table has each member's figures under the right headings, and they add up" (seed: Int) {
  plan = each(wide_plan(seed), with_guarantees(wide_plan(seed), seed))
  for machine, hours in plan.machines {
    root = accounts.allocate(plan, machine)
    report = as_table(root)
    lines = report.lines()
    expect lines[0].replace(",", "")
      == "{machine}: {root.allowance()} of {hours} hours given out {hours - root.allowance()} idle"

    members = everyone_in(root)
    expect lines.size == 2 + members.size
    is_any_guaranteed = members.any(member => member.terms.guaranteed > 0)
    expect lines[1].words().list().join(" ")
      == "entitled usage demand cap {if is_any_guaranteed { "guaranteed " } else { "" }}"
        + "portion released borrowed rounding allowance"
    for at, member in members { expect_row_of(member, lines[1], lines[2 + at]) }
  }
}

fn expect_row_of(member: Account, headings_line: Str, line: Str) {
  row = Map.of(
    headings_line.words().list(),
    heading => (Text(heading), figure_under(heading, headings_line, line)),
  )
  if row.get("guaranteed") is some(cell) {
    expect cell != 0 and (cell else 0) == member.terms.guaranteed
  }

  expect line.starts_with("  ".repeat(Int(member.terms.level) - 1) + "{member.terms.name} ")
  expect row["demand"] == Int(member.terms.demand) and row["cap"] == member.terms.cap
  expect row["portion"] == member.grant.portion and row["allowance"] == member.allowance()

  for (heading, exact) in [
    ("entitled", i128(member.entitlement)),
    ("usage", i128(member.terms.usage)),
  ] {
    expect -billion / 2 < i128(row[heading] else -1) * billion - exact <= billion / 2
  }

  expect (row["rounding"] is not none) == member.grant.has_odd_hour
  expect row["released"] is none or row["borrowed"] is none
  expect member.grant.portion
      - (row["released"] else 0)
      + (row["borrowed"] else 0)
      + (row["rounding"] else 0)
    == member.allowance()
}

test "the JSON has every member's allowance on every machine" (seed: Int) {
  plan = each(wide_plan(seed), with_guarantees(wide_plan(seed), seed))
  roots = plan.machines.keys().map(machine => accounts.allocate(plan, machine))
  printed = json.decode_strict<Map<Text, Summary>>(as_json(roots))
  expect printed.keys() == ["cpu", "gpu", "big memory"]

  for root in roots {
    hours = plan.machines[root.terms.name]
    members = [1, 2, 3].flat_map(depth => members_at(root, depth))
    expect printed[root.terms.name] == Summary {
      hours,
      idle: hours - root.allowance(),
      allowances: Map.of(members, ((path, member)) => (path, Int(member.allowance()))),
    }
  }
}

test "the JSON of one machine under two plans, or twice under one, is refused" {
  small = accounts.allocate(samples.plan(100, []), "cpu")
  large = accounts.allocate(samples.plan(200, []), "cpu")
  expect as_json([small, large]) fails RepeatedMachine { name: "cpu" }
  expect as_json([small, small]) fails RepeatedMachine { name: "cpu" }
}

test "the JSON has every result that it's given, or is refused with a name that's repeated" (
  picks: List<(u8, u8)>,
) {
  choices: List<Name> = ["cpu", "CPU", "cpu ", "gpu", "big memory"]
  names = picks.map(pick => choices[Int(pick.0) % choices.size])
  roots = List.filled_by(picks.size, at => {
    plan = Plan { machines: Map.of_pairs([(names[at], Hours(picks[at].1))]), institutions: [] }
    accounts.allocate(plan, names[at])
  })

  report = as_json(roots) catch RepeatedMachine(repeated) {
    expect names.count(name => name == repeated.name) > 1
    return
  }

  printed = json.decode_strict<Map<Name, Summary>>(report)
  expect printed.keys() == names
  expect printed.values().map(summary => summary.hours) == picks.map(pick => Int(pick.1))
}

test "a member's result is refused, even if it has the machine's name and all of its hours" {
  team = samples.project("cpu", [samples.user("cpu", 100)])
  root = accounts.allocate(samples.plan(100, [samples.institution("cpu", [team])]), "cpu")
  for member in everyone_in(root) {
    expect as_table(member) fails NotAMachine { name: "cpu" }
    expect as_json([root, member]) fails NotAMachine { name: "cpu" }
  }
}
