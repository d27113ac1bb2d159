import ./accounts { Account }
import ./plans { User }
import ./samples {
  Sketch, in_north, members_at, pick_two, project, user, wide_plan, with_guarantees,
}
import ./units { Hours, most_hours }

// The lines of the report on Ann and Bob, who are in the machine's only project.
fn report_on(machine_hours: Hours, users: List<User>, ice_cap: Hours? = none) -> List<Text> {
  ice = project("ice", users, cap: ice_cap)
  report = as_text(explanations.ann_and_bob(in_north(machine_hours, [ice])))
  report.lines().map(line => line.replace("north/ice/", "").words().list().join(" "))
}

test "a cap is mentioned only if it's full" {
  users = [user("ann", 50), user("bob", 50)]
  expect report_on(10, users, ice_cap: 500)[1] == "ann gets 5 hours of the 50 asked for."
  expect report_on(10, users, ice_cap: 11)[1] == "ann gets 5 hours of the 50 asked for."
  expect report_on(10, users, ice_cap: 10)[1]
    == "ann gets 5 hours of the 50 asked for, and north/ice is at its cap."
}

test "a project that its users' caps hold back isn't sent to its institution's cap" {
  projects = [project("ice", [user("ann", 500, cap: 10)]), project("air", [user("cy", 500)])]
  report =
    as_text(explanations.compare(in_north(1000, projects, cap: 100), "north/ice", "north/air"))
  expect report.lines()[1]
    == "north/ice gets 10 hours of the 500 asked for, and caps inside it hold back the rest."
  expect report.lines()[2]
    == "north/air gets 90 hours of the 500 asked for, and north is at its cap."
}

test "a set-aside has a line after the fork's, and a row among the figures" {
  lines = report_on(10, [user("ann", 50, guarantee: 1), user("bob", 50, shares: 99)])
  expect lines[4..6] == ["Set aside for ann: 1 hour.", ""] and lines.has("guaranteed 1")
}

test "each cause has its own words, in the verdict and in the sum" {
  bob = user("bob", 99)
  cases: List<(List<User>, Text, Text)> = [
    (
      [user("ann", 99, shares: 3), bob],
      "6 hours more than bob, mainly because of shares",
      "by shares alone 9 3 +6",
    ),
    (
      [user("ann", 99, used: [24]), bob],
      "6 hours less than bob, mainly because of past usage",
      "past usage -4 +3 -7",
    ),
    (
      [user("ann", 2), bob],
      "8 hours less than bob, mainly because of how much each asked for",
      "not asked for -4 0 -4",
    ),
    (
      [user("ann", 99, cap: 2), bob],
      "8 hours less than bob, mainly because of a cap",
      "held back by caps -4 0 -4",
    ),
    (
      [user("ann", 99, shares: 2), bob, user("cy", 0, shares: 9)],
      "4 hours more than bob, mainly because of shares, through the hours that each could borrow",
      "borrowed +6 +3 +3",
    ),
    (
      [user("ann", 99), user("cy", 99), user("di", 99), user("ed", 99), bob],
      "1 hour more than bob, mainly because of rounding to whole hours",
      "rounding +1 0 +1",
    ),
  ]

  for (users, verdict_on_ann, row_of_cause) in cases {
    lines = report_on(12, users)
    expect lines[0] == "cpu: ann gets {verdict_on_ann}."
    expect lines.has(row_of_cause)
  }
}

test "what a report says of two members is true of their accounts" (seed: Int, pick: (u8, u8)) {
  root = accounts.allocate(each(wide_plan(seed), with_guarantees(wide_plan(seed), seed)), "gpu")
  ((first_path, first), (second_path, second)) =
    pick_two(members_at(root, each(1, 2, 3)), pick) else return
  explanation = explanations.explain(root, first_path, second_path)
  report = as_text(explanation).replace(",", "")
  [words, causes, _] = report.split_text("\n\n").list() else panic("a report has three parts")

  lines = words.replace(" 1 hour ", " 1 hours ").lines().map(line => Text(line))
  difference = first.allowance() - second.allowance()
  comparison = match difference.sign() {
    1 => "{difference} hours more than {second_path} mainly"
    -1 => "{-difference} hours less than {second_path} mainly"
    else => "the same as {second_path}."
  }

  expect lines[0].starts_with("gpu: {first_path} gets {comparison}")
  expect lines[1] == true_standing(root, first_path, first)
  expect lines[2] == true_standing(root, second_path, second)
  expect lines[4..].map(line => line.replace(" 1 hour.", " 1 hours."))
    == true_set_asides(root, "", first_path, second_path)

  // Each row has a figure for either member and their difference, and each column adds up.
  rows = causes.lines()[1..].map(line => {
    line.words().list().last_items(3).map(cell => cell.to_int() else panic("a cell is a number"))
  })

  totals = List.filled_by(3, column => rows[..rows.size - 1].sum(row => row[column]))
  expect rows.all(row => row[2] == row[0] - row[1])
  expect totals == [first.allowance(), second.allowance(), difference] and rows.last() == totals

  // The verdict is the library's, and speaks of borrowing only if that row is the largest.
  cause = explanation.main_cause() else return
  how = if explanation.is_through_borrowing() {
    " through the hours that each could borrow"
  } else {
    ""
  }

  expect lines[0].ends_with(" mainly because of {cause_phrase(cause)}{how}.")
  if lines[0].contains("borrow") {
    leads = rows[..rows.size - 1].map(row => row[2] * difference.sign())
    expect causes.lines()[1..].find_where(line => line.starts_with("borrowed"))
      == leads.find_max_by(lead => lead)
  }
}

// What a report should say of one member, without commas, and with "1 hours" for "1 hour".
fn true_standing(root: Account, path: Str, member: Account) -> Text {
  gets = "{path} gets {member.allowance()} hours"
  if member.allowance() == member.terms.demand { return "{gets} which is all that was asked for." }

  short = "{gets} of the {member.terms.demand} asked for"
  if member.terms.cap == member.allowance() { return "{short} and {path} is at its cap." }
  if not could_use_more(member) { return "{short} and caps inside it hold back the rest." }

  for (above, account) in [2, 1].flat_map(depth => members_at(root, depth)) {
    if "{path}/".starts_with("{above}/") and account.terms.cap == account.allowance() {
      return "{short} and {above} is at its cap."
    }
  }

  "{short}."
}

// Walks the tree in the plan's order, into each branch that holds either of the two paths.
fn true_set_asides(branch: Account, prefix: Str, first: Str, second: Str) -> List<Text> {
  is_above_the_fork = branch.members.any(member => {
    [first, second].all(path => path.starts_with("{prefix}{member.terms.name}/"))
  })

  var lines = List<Text>()
  for member in branch.members {
    path = "{prefix}{member.terms.name}"
    if member.grant.is_lifted and not is_above_the_fork {
      lines.push("Set aside for {path}: {member.terms.guaranteed} hours.")
    }

    if first.starts_with("{path}/") or second.starts_with("{path}/") {
      lines.append(true_set_asides(member, "{path}/", first, second))
    }
  }

  lines
}

fn could_use_more(account: Account) -> Bool {
  if account.terms.cap == account.allowance() { return false }
  if account.terms.level == :user { return account.allowance() < account.terms.demand }
  account.members.any(member => could_use_more(member))
}

test "a report sends staff to the caps whose lifting would give a project more" (sketch: Sketch) {
  root = accounts.allocate(sketch.plan(), "cpu")
  var unbounded = sketch.plan()
  unbounded.machines["cpu"] = most_hours
  for edit branch in unbounded.institutions { branch.cap = Map() }

  projects = members_at(root, 2)
  with_room_above = members_at(accounts.allocate(unbounded, "cpu"), 2)
  if projects.size < 2 { return }

  for at, (path, account) in projects {
    other_path = projects[(at + 1) % projects.size].0
    sentence = Text(as_text(explanations.explain(root, path, other_path)).lines()[1])
    is_held_from_within = with_room_above[at].1.allowance() == account.allowance()
    names_its_own_or_inner_caps =
      sentence.ends_with("and {path} is at its cap.") or sentence.contains("caps inside it")
    if account.allowance() < account.terms.demand {
      expect names_its_own_or_inner_caps == is_held_from_within
    }
  }
}
