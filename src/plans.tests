import ./accounts
import ./allowance_report
import ./samples

const week: Str = embed "../examples/week.json"

// A plan with one project. Each argument is spliced into the JSON.
fn plan_text(users: Str, project: Str = "", institution: Str = "") -> Text {
  `{"machines": {"cpu": 100}, "institutions": [{"name": "north", "shares": 1, `
    + institution
    + `"projects": [{"name": "ice", "shares": 2, `
    + project
    + `"users": [`
    + users
    + `]}]}]}`
}

test "what a plan leaves out takes its default" {
  plan = read(plan_text(`{"name": "ann"}, {"name": "Zoë", "usage": {"cpu": [5, 6]}}`))
  expect plan.weekly_fade_percent == 50
  users = plan.institutions[0].projects[0].users
  expect users[0] == User { name: "ann", shares: 1 }
  expect users[1].usage.get("cpu") == [5, 6]
}

test "siblings need different names, but a person can be in two projects" {
  expect read(plan_text(`{"name": "ann"}, {"name": "ann"}`)) fails Problem.repeated_name(
    "north/ice/ann"
  )

  var plan = read(plan_text(`{"name": "ann"}`))
  plan.institutions[0].projects.push(plan.institutions[0].projects[0])
  expect plan.check() fails :repeated_name("north/ice")
  plan.institutions[0].projects[1].name = "fire"
  plan.check()
  plan.institutions.push(Institution { name: "north", shares: 1 })
  expect plan.check() fails :repeated_name("north")
}

test "a misspelled machine is refused wherever it is" {
  field = each(`"cap": {"cup": 1}`, `"guarantee": {"cup": 0}`, `"machine_shares": {"cup": 1}`)
  expect read(plan_text("", institution: "{field},")) fails Problem.unlisted_machine("north", "cup")
  expect read(plan_text("", project: "{field},")) fails Problem.unlisted_machine("north/ice", "cup")

  user_field = each(field, `"demand": {"cup": 1}`, `"usage": {"cup": []}`)
  expect read(plan_text(`{"name": "ann", ` + user_field + `}`)) fails Problem.unlisted_machine(
    "north/ice/ann",
    "cup",
  )
}

test "a bad name, number or field is refused" {
  user = each(
    `{"name": ""}`,
    `{"name": "a/b"}`,
    `{"name": "a\nb"}`,
    `{"name": "ann", "shares": -1}`,
    `{"name": "ann", "machine_shares": {"cpu": -1}}`,
    `{"name": "ann", "demand": {"cpu": -1}}`,
    `{"name": "ann", "demand": {"cpu": 1.5}}`,
    `{"name": "ann", "demand": {"cpu": 1000000000001}}`,
    `{"name": "ann", "cap": {"cpu": 1, "cpu": 2}}`,
    `{"name": "ann", "caps": {"cpu": 1}}`,
    `{"name": "ann", "guarantee": {"cpu": -1}}`,
  )
  expect read(plan_text(user)) fails :malformed(some(1), _, _)
}

test "bytes that aren't UTF-8 are refused, though the error has no line" {
  expect read([0x80]) fails :malformed(none, "", _)
}

test "a plan reads back as it was written" (seed: Int) {
  for plan in [samples.wide_plan(seed), samples.with_guarantees(samples.wide_plan(seed), seed)] {
    expect read(json.encode(plan)) == plan
  }
}

test "each number is accepted up to its limit, and no further" {
  for (before, lowest, highest, after) in [
    (`"weekly_fade_percent": `, 1, 100, `, "machines": {"cpu": 1}, "institutions": []`),
    (`"machines": {"cpu": `, 0, 1_000_000_000_000, `}, "institutions": []`),
    (`"machines": {"cpu": 1}, "institutions": [{"name": "a", "shares": `, 0, 1_000_000, `}]`),
  ] {
    for number in [lowest, highest] { expect read("\{{before}{number}{after}}") succeeds }
    for number in [lowest - 1, highest + 1] {
      expect read("\{{before}{number}{after}}") fails :malformed(_, _, _)
    }
  }
}

test "wherever a plan is damaged, the refusal names no line but the one at its end" {
  damage = each("x", "\n", "\r", `"`, "/", ",", "NaN", "[", "-", `"x":` + "\n1,")
  for at in 0..=week.size {
    _ = read("{week[..at]}{damage}{week[at..]}") catch e {
      ending = if e is :malformed(some(line), _, _) { " (line {line})" } else { "" }
      expect "{e}".strip_suffix(ending) is some(words) and not words.contains("line ")
      continue
    }
  }
}

test "a damaged plan is refused or allocated, and never panics" (position: u16, new_byte: u8?) {
  var input = copy week.bytes
  at = Int(position) % input.size
  if new_byte is some(byte) { input[at] = byte } else { input.truncate(at) }

  plan = read(input) catch _ { return }
  for machine, _ in plan.machines {
    _ = allowance_report.as_table(accounts.allocate(plan, machine))
  }
}
