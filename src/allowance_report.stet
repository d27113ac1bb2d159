// Writes allowances as a table for people, or as JSON for a scheduler.
import json { Json }
import ./accounts { Account, NotAMachine }
import ./figures { rounded, unless_zero, whole }

// The last five make a sum: portion - released + borrowed + rounding = allowance.
const headings: List<Text> = [
  "", "entitled", "usage", "demand", "cap", "guaranteed", "portion", "released", "borrowed",
  "rounding", "allowance",
]

// Writes one machine's tree, with a row for each institution, project and user.
pub fn as_table(root: Account) -> Text fails NotAMachine {
  claim succeeds == (root.terms.level == :machine)

  root.check_is_machine()
  var rows: List<List<Text>> = [headings]
  add_rows(edit rows, root.members, "")
  if root.terms.guaranteed == 0 {
    column = headings.find("guaranteed") else panic("that's one of the headings")
    for edit row in rows { _ = row.remove(column) }
  }

  given = "{whole(root.allowance())} of {whole(root.pool)} hours given out"
  "{root.terms.name}: {given}, {whole(root.unused())} idle\n" + figures.as_columns(rows)
}

fn add_rows(edit rows: List<List<Text>>, members: [Account], indent: Str) {
  for member in members {
    rows.push([
      "{indent}{member.terms.name}",
      rounded(member.entitlement),
      rounded(member.terms.usage),
      whole(member.terms.demand),
      figures.cap(member.terms.cap),
      unless_zero(member.terms.guaranteed),
      whole(member.grant.portion),
      unless_zero(member.grant.released()),
      unless_zero(member.grant.borrowed()),
      unless_zero(member.grant.rounding()),
      whole(member.allowance()),
    ])
    add_rows(edit rows, member.members, "{indent}  ")
  }
}

// Allowances are keyed by path, such as north/climate/ann.
data Summary is Json { hours: Int, idle: Int, allowances: Map<Text, Int> }

// The JSON is keyed by machine, so it has room for only one result of each name.
pub data RepeatedMachine { name: Text }

RepeatedMachine is Shown {
  fn text(self) -> Text { "two of the results are for a machine called {@name}" }
}

// Writes an object with a member for each machine.
pub fn as_json(roots: [Account]) -> Text fails NotAMachine | RepeatedMachine {
  claim succeeds == every at, root in roots {
    root.terms.level == :machine and not roots[..at].any(each => each.terms.name == root.terms.name)
  }

  var summaries = Map<Text, Summary>()
  for at, root in roots {
    invariant every name: Text {
      summaries.has(name) == roots[..at].any(each => each.terms.name == name)
    }

    root.check_is_machine()
    if summaries.has(root.terms.name) { fail RepeatedMachine { name: root.terms.name } }

    var allowances = Map<Text, Int>()
    add_allowances(edit allowances, root.members, "")
    summaries[root.terms.name] = Summary { hours: root.pool, idle: root.unused(), allowances }
  }

  json.pretty(json.encode(summaries)) + "\n"
}

fn add_allowances(edit allowances: Map<Text, Int>, members: [Account], prefix: Str) {
  for member in members {
    path = "{prefix}{member.terms.name}"
    allowances[path] = member.allowance()
    add_allowances(edit allowances, member.members, "{path}/")
  }
}
