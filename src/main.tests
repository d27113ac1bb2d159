// These tests run the real main on a simulated machine.
import json
import server/scenarios { CommandResult, run_command, start_command }
import ./plans { Plan, Project }
import ./samples { in_north, institution, project, user }
import ./units { Hours, Shares, most_hours }

const readme: Str = embed "../README.md"
const small: Str = embed "../examples/small.json"
const week: Str = embed "../examples/week.json"
const examples: [(Str, [u8])] = embed "../examples/"
const plan_files: [(Str, [u8])] = embed "../test/plans/"
const expected_files: [(Str, Str)] = embed "../test/expected/"

// The simulated machine has the plans of examples/ and test/plans/.
fn with_tool(scene: fn()) {
  scenarios.run(main, autostart: false, files: examples + plan_files, scene)
}

// A run that succeeds, and prints just what's in a file of test/expected/.
fn output_in(file: Str) -> CommandResult {
  (_, text) = expected_files.first_where(((name, _)) => name == file) else panic("the file exists")
  CommandResult { stdout: text }
}

fn refusal(exit_code: u8, message: Str) -> CommandResult {
  CommandResult { exit_code, stderr: "fairshare: {message}\n" }
}

// Compares two members of a plan whose only institution is north.
fn explain_in_north(hours: Hours, projects: List<Project>, paths: Str) -> CommandResult {
  run_command("explain - {paths}", input: json.encode(in_north(hours, projects)))
}

test "the README's first plan runs as it's shown" with scenarios {
  expect readme.contains("```json\n{small}```")
  with_tool(() => {
    for command in [
      "allocate examples/small.json",
      "explain examples/small.json north/climate/bob north/climate/ann",
    ] {
      printed = run_command(command.replace("examples/", "")).stdout
      expect readme.contains("$ tmp/main {command}\n{printed}```")
    }
  })
}

// Allowances.

test "allocate prints a table for each machine, or for one" with scenarios {
  with_tool(() => {
    expect run_command("allocate week.json") == output_in("allocate.txt")
    expect run_command("allocate -", input: week) == output_in("allocate.txt")
    expect run_command("allocate week.json --machine gpu").stdout
      == output_in("allocate.txt").stdout.cut_text("\n\n").1
  })
}

test "allocate prints JSON" with scenarios {
  with_tool(() => {
    printed = run_command("allocate week.json --machine gpu --json").stdout
    expect printed.words().list().join("")
      == `{"gpu":{"hours":6000,"idle":1300,"allowances":{`
        + `"north":1500,"north/climate":500,"north/climate/ann":500,"north/climate/bob":0,`
        + `"north/quarks":1000,"north/quarks/cy":1000,`
        + `"south":3200,"south/genomes":3000,"south/genomes/di":3000,"south/genomes/eve":0,`
        + `"south/stars":200,"south/stars/fay":200}}}`
  })
}

test "hours that a cap holds back sit idle once nobody else wants them" with scenarios {
  with_tool(() => {
    expect run_command("allocate capped_on_gpu.json --machine gpu")
      == output_in("allocate_idle.txt")
  })
}

test "at a fade of 100% only last week counts, and the JSON keeps the machines' order"
    with scenarios {
  with_tool(() => {
    expect run_command("allocate full_fade.json --json") == output_in("allocate_full_fade.txt")
  })
}

test "a table has room for the largest hours" with scenarios {
  with_tool(() => {
    shares: Shares = 1_000_000
    users = [user("ann", most_hours, shares, used: [most_hours]), user("bob", most_hours, shares)]
    north = institution("north", [project("ice", users, shares)], shares)
    expect run_command("allocate -", input: json.encode(samples.plan(most_hours, [north])))
      == output_in("allocate_largest.txt")
  })
}

// Allowances with guarantees.

test "a project's guarantee is paid for by its siblings, despite its usage" with scenarios {
  with_tool(() => {
    expect run_command("allocate guarantee.json") == output_in("guarantees/project.txt")
  })
}

test "users' guarantees lift their projects and their institution" with scenarios {
  with_tool(() => {
    north = institution("north", [
      project("storms", [user("ann", 900, guarantee: 600), user("bob", 100)]),
      project("quarks", [user("cy", 900, cap: 300, guarantee: 200)]),
      project("stars", [user("di", 900)]),
    ])
    south = institution("south", [project("genes", [user("eve", 5000)])])
    expect run_command("allocate -", input: json.encode(samples.plan(1000, [north, south])))
      == output_in("guarantees/users.txt")
  })
}

test "the JSON keeps its form when members are lifted in turn" with scenarios {
  with_tool(() => {
    lifted = [user("ann", 900, guarantee: 500), user("bob", 900, guarantee: 200)]
    wind = project("wind", lifted + [user("cy", 900), user("di", 900)])
    source = json.encode(samples.plan(1001, [institution("lab", [wind])]))
    expect run_command("allocate - --json", input: source).stdout.words().list().join("")
      == `{"cpu":{"hours":1001,"idle":0,"allowances":{"lab":1001,"lab/wind":1001,`
        + `"lab/wind/ann":500,"lab/wind/bob":200,"lab/wind/cy":151,"lab/wind/di":150}}}`
  })
}

test "a guarantee that's met by a loan, or isn't wanted, changes nothing" with scenarios {
  with_tool(() => {
    expect run_command("allocate guarantees/unneeded.json") == output_in("guarantees/unneeded.txt")
  })
}

// Allowances with shares of 0.

// North has these projects. South has as many shares, and wants more than the machine has.
fn north_and_south(hours: Hours, projects: List<Project>) -> Text {
  south = institution("south", [project("genes", [user("di", 5000)])])
  json.encode(samples.plan(hours, [institution("north", projects), south]))
}

test "a project with 0 shares takes nothing from its siblings, but its usage counts"
    with scenarios {
  with_tool(() => {
    source = north_and_south(3000, [
      project("fossils", [user("ann", 500, used: [3000])], shares: 0),
      project("quarks", [user("bob", 3000)]),
      project("stars", [user("cy", 300)], shares: 3),
    ])
    expect run_command("allocate -", input: source) == output_in("no_shares/project.txt")
  })
}

test "siblings may all have 0 shares" with scenarios {
  with_tool(() => {
    source = north_and_south(1200, [
      project("fossils", [user("ann", 0, used: [1200])], shares: 0),
      project("ferns", [user("bob", 0)], shares: 0),
    ])
    expect run_command("allocate -", input: source) == output_in("no_shares/all_siblings.txt")
    expect run_command("explain - north/fossils north/ferns", input: source)
      == output_in("no_shares/explain_siblings.txt")
  })
}

test "shares can be 0 on one machine and not on another" with scenarios {
  with_tool(() => {
    expect run_command("allocate no_shares/by_machine.json")
      == output_in("no_shares/by_machine.txt")
  })
}

test "in a project with 0 shares, one old hour costs a user nothing" with scenarios {
  with_tool(() => {
    ann = user("ann", 1000, shares: 9, used: List.filled(51, Hours(0)) + [Hours(1)])
    ended = project("old", [ann, user("bob", 1000)], shares: 0, guarantee: 600)
    north = institution("north", [ended, project("quarks", [user("cy", 1000)])])
    var plan = samples.plan(1000, [north])
    plan.weekly_fade_percent = 10
    expect run_command("allocate -", input: json.encode(plan))
      == output_in("no_shares/old_hour.txt")
  })
}

test "usage changes weights in an institution only on a machine where it has shares"
    with scenarios {
  with_tool(() => {
    expect run_command("allocate no_shares/inside_institution.json")
      == output_in("no_shares/inside_institution.txt")
  })
}

// Ann and Bob share 1,000 hours, which he used last week, beside eight users who have left.
fn with_those_who_left(shares: Shares) -> Plan {
  staying = [user("ann", 1000), user("bob", 1000, used: [1000])]
  left = List.filled_by(8, at => user("left{at + 1}", 0, shares))
  in_north(1000, [project("climate", staying + left)])
}

test "those who have left make their siblings' usage count for more, unless they have 0 shares"
    with scenarios {
  climate = accounts.allocate(with_those_who_left(1), "cpu").members[0].members[0]
  expect climate.members[..2].map(member => member.allowance()) == [857, 143]

  with_tool(() => {
    expect run_command("allocate -", input: json.encode(with_those_who_left(0)))
      == output_in("no_shares/left.txt")
  })
}

// Explanations.

test "explain prints the verdict, the sum and the working" with scenarios {
  with_tool(() => {
    expect run_command("explain week.json north/climate/ann south/genomes/di --machine cpu")
      == output_in("explain.txt")
    expect run_command("explain week.json north/quarks/cy south/stars/fay --machine gpu")
      == output_in("explain_capped.txt")

    on_each = run_command("explain week.json north/climate north/quarks").stdout
    expect on_each.starts_with("cpu: north/climate gets 16,667 hours more than north/quarks,")
    expect on_each.contains("\n\ngpu: north/climate gets 500 hours less than north/quarks,")
    expect on_each.contains("Their branches part at north, which has 2,160 hours to divide.")
  })
}

test "each machine has its own explanation and main cause" with scenarios {
  with_tool(() => {
    expect run_command("explain capped_on_gpu.json north south")
      == output_in("explain_two_machines.txt")
  })
}

test "explain says what stops each one from getting more" with scenarios {
  with_tool(() => {
    for (paths, sentence) in [
      (
        "north/quarks/cy south/stars/fay",
        "of the 4,000 asked for, and north/quarks is at its cap.",
      ),
      ("north/quarks/cy south/stars/fay", "fay gets 200 hours, which is all that was asked for."),
      ("north south", "of the 4,500 asked for, and caps inside it hold back the rest."),
      ("north/climate/bob south/genomes/eve", "bob gets the same as south/genomes/eve."),
    ] {
      expect run_command("explain week.json {paths} --machine gpu").stdout.contains(sentence)
    }
  })
}

test "a cap that costs 1 hour of 942 isn't the main cause" with scenarios {
  with_tool(() => {
    ice = project("ice", [user("ann", 59, cap: 58), user("bob", 1000)])
    expect explain_in_north(2000, [ice], "north/ice/ann north/ice/bob")
      == output_in("explain_small_shortfall.txt")
  })
}

test "a full cap above the fork is named, but isn't the main cause" with scenarios {
  with_tool(() => {
    ice = project("ice", [user("ann", 500), user("bob", 500, shares: 3)])
    source = json.encode(in_north(1000, [ice], cap: 200))
    expect run_command("explain - north/ice/ann north/ice/bob", input: source)
      == output_in("explain_cap_above_fork.txt")
  })
}

test "two users with no usage are told shares, though a third's makes that row the largest"
    with scenarios {
  with_tool(() => {
    cy = user("cy", 1000, shares: 7, used: [8400])
    ice = project("ice", [user("ann", 1000, shares: 2), user("bob", 1000), cy])
    expect explain_in_north(1000, [ice], "north/ice/ann north/ice/bob")
      == output_in("explain_third_member.txt")
  })
}

// Explanations in which the borrowed row is the largest.

test "users who differ only in past usage are told so, though both borrowed" with scenarios {
  with_tool(() => {
    bob = user("bob", 5000)
    ice = project("ice", [user("ann", 5000, used: [200]), bob, user("cy", 0, shares: 10)])
    expect explain_in_north(1200, [ice], "north/ice/ann north/ice/bob")
      == output_in("borrowing/usage.txt")

    // Their portions round down to nothing, so neither shares nor usage has any hours in its row.
    tiny = project("ice", [user("ann", 5000, used: [1]), bob, user("cy", 0, shares: 1998)])
    expect explain_in_north(1000, [tiny], "north/ice/bob north/ice/ann")
      == output_in("borrowing/no_portions.txt")
  })
}

test "an odd hour is called rounding, though it came with a loan" with scenarios {
  with_tool(() => {
    ice = project("ice", [user("ann", 5000), user("bob", 5000), user("cy", 0)])
    expect explain_in_north(1001, [ice], "north/ice/ann north/ice/bob")
      == output_in("borrowing/odd_hour.txt")
  })
}

test "borrowing is named only if most of the difference is out of proportion" with scenarios {
  with_tool(() => {
    ice = project("ice", [user("ann", 5000), user("bob", 5000)])
    sea = project("sea", [], shares: 3)
    for (di_demand, file) in [(200, "borrowing/shares.txt"), (199, "borrowing/relatives.txt")] {
      air = project("air", [user("cy", 5000), user("di", di_demand)], shares: 2)
      expect explain_in_north(1200, [ice, air, sea], "north/ice/ann north/air/cy")
        == output_in(file)
    }
  })
}

test "a cap that stops a project from borrowing is the main cause" with scenarios {
  with_tool(() => {
    ice = project("ice", [user("ann", 5000), user("bob", 5000)], cap: 200)
    air = project("air", [user("cy", 5000), user("di", 5000)])
    sea = project("sea", [], shares: 4)
    expect explain_in_north(1200, [ice, air, sea], "north/air/cy north/ice/ann")
      == output_in("borrowing/cap.txt")
  })
}

test "a sibling's guarantee that takes a project's loan is the main cause" with scenarios {
  with_tool(() => {
    ice = project("ice", [user("ann", 5000), user("bob", 5000, guarantee: 400)])
    air = project("air", [user("cy", 5000), user("di", 5000)])
    sea = project("sea", [], shares: 8)
    expect explain_in_north(1000, [ice, air, sea], "north/ice/ann north/air/cy")
      == output_in("borrowing/guarantees.txt")
  })
}

// Explanations with guarantees.

test "explain names guarantees, whether they lift one of the two or a sibling" with scenarios {
  with_tool(() => {
    expect run_command("explain guarantee.json north/quarks north/storms")
      == output_in("guarantees/explain_projects.txt")

    lab = institution("lab", [
      project("wind", [user("ann", 900, guarantee: 480), user("bob", 900)]),
      project("rain", [user("cy", 900), user("di", 900)]),
      project("snow", []),
    ])
    source = json.encode(samples.plan(1200, [lab]))
    expect run_command("explain - lab/wind/bob lab/rain/cy", input: source)
      == output_in("guarantees/explain_users.txt")
  })
}

test "two lifted members are told guarantees, unless the lesser has all it asked for"
    with scenarios {
  with_tool(() => {
    for (ann_demand, file) in [
      (1000, "guarantees/both_lifted.txt"),
      (250, "guarantees/both_lifted_demand.txt"),
    ] {
      storms_users = [
        user("ann", Hours(ann_demand), guarantee: 300),
        user("bob", 1000, shares: 5, guarantee: 400),
        user("cy", 1000, shares: 14),
      ]
      paths = "north/storms/ann north/storms/bob"
      expect explain_in_north(1000, [project("storms", storms_users)], paths) == output_in(file)
    }
  })
}

test "a lifted user is told guarantees, though her project borrowed the hours" with scenarios {
  with_tool(() => {
    users = [user("ann", 1000, guarantee: 400), user("bob", 1000, shares: 9)]
    north = institution("north", [project("old", users, shares: 0)])
    genes = project("genes", [user("cy", 100), user("di", 1000), user("eve", 1000, shares: 3)])
    source = json.encode(samples.plan(1000, [north, institution("south", [genes])]))
    expect run_command("explain - north/old/ann south/genes/di", input: source)
      == output_in("guarantees/lifted_user.txt")
  })
}

test "the user of a lifted project is told guarantees, though its institution borrowed the hours"
    with scenarios {
  with_tool(() => {
    north = institution("north", [
      project("storms", [user("ann", 1000)], guarantee: 150),
      project("quarks", [user("bob", 1000)], shares: 9),
    ])
    genes = project("genes", [user("di", 1000), user("eve", 1000, shares: 3)])
    south = institution("south", [genes], shares: 0, guarantee: 500)
    source = json.encode(samples.plan(1000, [north, south, institution("west", [], shares: 8)]))
    expect run_command("explain - south/genes/di north/storms/ann", input: source)
      == output_in("guarantees/lifted_project.txt")
  })
}

test "a user who borrows inside a lifted project is still told borrowing" with scenarios {
  with_tool(() => {
    lifted = project("storms", [user("ann", 1000), user("bob", 0, shares: 9)], guarantee: 600)
    quarks = project("quarks", [user("cy", 1000), user("di", 1000)])
    expect explain_in_north(1000, [lifted, quarks], "north/storms/ann north/quarks/cy")
      == output_in("guarantees/loan_after_lifting.txt")
  })
}

// Explanations with shares of 0.

test "a project with 0 shares is told shares, though the usage row is larger" with scenarios {
  with_tool(() => {
    projects = [
      project("fossils", [user("ann", 500, used: [200])], shares: 0),
      project("quarks", [user("bob", 2000)]),
      project("stars", [user("cy", 2000, used: [14400])], shares: 9),
    ]
    expect explain_in_north(1000, projects, "north/fossils north/quarks")
      == output_in("no_shares/explain_usage.txt")
  })
}

test "in a project with 0 shares, users who both have usage are told shares" with scenarios {
  with_tool(() => {
    users = [user("bob", 1000, used: [900]), user("ann", 1000, shares: 9, used: [1])]
    ended = project("old", users, shares: 0, guarantee: 601)
    quarks = project("quarks", [user("cy", 1000)])
    expect explain_in_north(1000, [ended, quarks], "north/old/bob north/old/ann")
      == output_in("no_shares/explain_inside.txt")
  })
}

// Refusals and exit codes.

test "a mistake is reported, and nothing is printed" with scenarios {
  with_tool(() => {
    expect run_command("allocate x") == refusal(2, `"x": no such file or folder`)
    expect run_command("allocate week.json --machine tpu")
      == refusal(1, "the plan has no machine called tpu")
    expect run_command("allocate -", input: week.replace("bob", "ann"))
      == refusal(1, "north/climate/ann is listed twice")
    expect run_command("allocate -", input: week.replace(`"cap": {"gpu"`, `"cap": {"gup"`))
      == refusal(1, "north/quarks names the machine gup, which isn't listed")
    expect run_command("allocate -", input: week.replace("90000", "-1")) == refusal(
      1,
      "institutions[0].projects[0].users[0].demand.cpu: must be 0 to 1000000000000 (line 7)",
    )
    expect run_command("explain week.json north west")
      == refusal(1, "the plan has nobody with the path west")
    expect run_command("explain week.json north south/stars")
      == refusal(1, "compare two users, two projects or two institutions")
    expect run_command("explain capped_on_gpu.json north south/sea")
      == refusal(1, "compare two users, two projects or two institutions")
    expect run_command("explain week.json north north") == refusal(1, "the two paths are the same")
    expect run_command("explain - a b", input: `{"machines": {}, "institutions": []}`)
      == refusal(1, "machines: can't be empty (line 1)")
    expect run_command("allocate -", input: "[]")
      == refusal(1, "the plan must be an object (line 1)")
    expect run_command("allocate").exit_code == 2
  })
}

test "negative shares are refused" with scenarios {
  with_tool(() => {
    source = `{"machines": {"cpu": 1000}, "institutions": [{"name": "north", "shares": 1, `
      + `"projects": [{"name": "fossils", "shares": -1, "users": [`
      + `{"name": "ann", "demand": {"cpu": 500}}]}]}]}`
    expect run_command("allocate -", input: source)
      == refusal(1, "institutions[0].projects[0].shares: must be 0 to 1000000 (line 1)")
  })
}

test "guarantees that can't be kept are refused, whichever machine is asked for" with scenarios {
  with_tool(() => {
    users = [user("ann", 900, guarantee: 300), user("bob", 0, guarantee: 201)]
    over_cap = samples.plan(1000, [institution("lab", [project("wind", users, cap: 500)])])
    expect run_command("allocate -", input: json.encode(over_cap))
      == refusal(1, "the hours committed to lab/wind on cpu come to 501, but its cap is 500")

    over_gpu = "guarantees/too_many_on_gpu.json"
    for command in ["allocate {over_gpu}", "explain {over_gpu} north south"] {
      expect run_command("{command} --machine cpu")
        == refusal(1, "the hours committed on gpu come to 101, but it has 100")
    }
  })
}

test "a refusal gives its line once, at the end" with scenarios {
  start =
    `{"machines": {"cpu": 1},` + "\n" + `"institutions": [{"name": "north", "shares": 1,` + "\n"
  with_tool(() => {
    for (rest, message) in [
      (
        `"caps": {}, "projects": []}]}`,
        "institutions[0].caps: caps isn't allowed here. Did you mean cap? (line 3)",
      ),
      (
        `"motto":` + "\n\n" + `1}]}`,
        "institutions[0].motto: the name at column 1 isn't allowed here (line 3)",
      ),
      (`"cap" {}}]}`, "the plan must be JSON, but has a syntax error at column 7 (line 3)"),
      (
        "// caps",
        "the plan must be JSON, which doesn't allow comments, but has a '/' at column 1 (line 3)",
      ),
    ] {
      expect run_command("allocate -", input: "{start}{rest}\n") == refusal(1, message)
    }
  })
}

test "a reader that goes away ends the tool with 141" with scenarios {
  with_tool(() => {
    process = start_command("allocate week.json")
    process.close_output()
    expect process.wait_for_exit(1m) == 141
  })
}
