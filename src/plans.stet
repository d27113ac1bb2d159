// What the operations staff supply: the machines, and the tree of those who share them.
import json { Json }
import ./commitments
import ./units { FadePercent, Hours, Shares, TotalHours, most_users }

// A slash joins names into a path, as in north/climate/ann.
pub type Name = Text where is_name(it), "can't be empty, or have a slash or a control character"

fn is_name(text: Str) -> Bool {
  not text.is_empty() and text.chars.all(c => c != '/' and not c.is_unsafe_to_print())
}

// Every Map in a plan is keyed by a kind of machine.
pub data Plan {
  machines: Machines,
  weekly_fade_percent: FadePercent = 50,
  institutions: List<Institution>,
}

// Next week's hours on each kind of machine.
pub type Machines = Map<Name, Hours> where not it.is_empty(), "can't be empty"

pub data Institution {
  name: Name,
  shares: Shares,
  machine_shares: Map<Name, Shares> = Map(),  // These replace `shares` on the machines named.
  cap: Map<Name, Hours> = Map(),
  guarantee: Map<Name, Hours> = Map(),
  projects: List<Project> = [],
}

pub data Project {
  name: Name,
  shares: Shares,
  machine_shares: Map<Name, Shares> = Map(),
  cap: Map<Name, Hours> = Map(),
  guarantee: Map<Name, Hours> = Map(),
  users: List<User> = [],
}

pub data User {
  name: Name,
  shares: Shares = 1,
  machine_shares: Map<Name, Shares> = Map(),
  cap: Map<Name, Hours> = Map(),
  guarantee: Map<Name, Hours> = Map(),
  demand: Map<Name, Hours> = Map(),       // No entry means that the user wants no hours there.
  usage: Map<Name, List<Hours>> = Map(),  // The hours used each week, starting with last week.
}

pub Plan is Json

pub type Problem =
  | malformed(line: Int?, field: Text, reason: Text)  // An empty field means the whole plan.
  | repeated_name(path: Text)
  | unlisted_machine(path: Text, machine: Text)
  | cap_overcommitted(path: Text, machine: Text, committed: TotalHours, cap: Hours)
  | machine_overcommitted(machine: Text, committed: TotalHours, hours: Hours)

Problem is Shown {
  fn text(self) -> Text {
    match self {
      :malformed(line, field, reason) => {
        subject = if field.is_empty() { "the plan" } else { "{field}:" }
        if line is some(number) {
          "{subject} {reason} (line {number})"
        } else {
          "{subject} {reason}"
        }
      }
      :repeated_name(path) => "{path} is listed twice"
      :unlisted_machine(path, machine) => "{path} names the machine {machine}, which isn't listed"
      :cap_overcommitted(path, machine, committed, cap) =>
        "the hours committed to {path} on {machine} come to {committed}, but its cap is {cap}"
      :machine_overcommitted(machine, committed, hours) =>
        "the hours committed on {machine} come to {committed}, but it has {hours}"
    }
  }
}

// Reads a plan from JSON, and checks it. An unknown field is refused, since it may be a misspelled
// cap.
pub fn read(source: [u8]) -> Plan fails Problem {
  claim if succeeds { result.is_valid() }

  plan = json.decode_strict<Plan>(source) catch e { fail problem_of(e, source) }
  plan.check()
  plan
}

// Some of the JSON library's reasons name a line. That's taken out, so that it's only given once.
fn problem_of(error: json.Error, source: [u8]) -> Problem {
  reason: Text = "{error.reason}"

  // An unknown field's reason starts with the line of its name. The offset is that of its value.
  if reason.strip_prefix("line ")?.cut_text(": ") is some((number, some(rest))) {
    return :malformed(number.to_int(), error.path, rest)
  }

  offset = error.offset else return :malformed(none, error.path, reason)
  line = 1 + source.first_items(offset).count(byte => byte == '\n')
  :malformed(line, error.path, reason.replace("at line {line}, column", "at column"))
}

pub fn Plan.check(self) fails Problem {
  require @user_count() <= most_users, @project_count() <= most_users

  claim succeeds == @is_valid()

  @check_contents()
}

// All of `check` but its limits on size. `allocate` tests those itself, and its claim that it never
// panics can't be proved if the users are counted again inside it.
internal fn Plan.check_contents(self) fails Problem {
  proved require @institutions.sum(each => each.user_count()) <= most_users
  proved require @institutions.sum(each => each.projects.size) <= most_users

  claim succeeds == @is_valid()

  @check_names()
  commitments.check(self)
}

// Fails if a path could mean two members, or if a cap, a guarantee, a demand or a usage would be
// ignored because its machine is misspelled.
pub fn Plan.check_names(self) fails Problem {
  claim succeeds == @has_valid_names()

  var names = Set<Text>()
  for at, institution in @institutions {
    invariant every name: Text {
      names.has(name) == @institutions[..at].any(each => each.name == name)
    }

    add_name(edit names, institution.name, institution.name)
    @check_institution(institution)
  }
}

fn Plan.check_institution(self, institution: Institution) fails Problem {
  claim succeeds == @is_valid_institution(institution)

  @check_machines(institution.name, institution.machine_shares)
  @check_machines(institution.name, institution.cap)
  @check_machines(institution.name, institution.guarantee)

  var names = Set<Text>()
  for at, project in institution.projects {
    invariant every name: Text {
      names.has(name) == institution.projects[..at].any(each => each.name == name)
    }

    path = "{institution.name}/{project.name}"
    add_name(edit names, project.name, path)
    @check_project(project, path)
  }
}

fn Plan.check_project(self, project: Project, project_path: Str) fails Problem {
  claim succeeds == @is_valid_project(project)

  @check_machines(project_path, project.machine_shares)
  @check_machines(project_path, project.cap)
  @check_machines(project_path, project.guarantee)

  var names = Set<Text>()
  for at, user in project.users {
    invariant every name: Text {
      names.has(name) == project.users[..at].any(each => each.name == name)
    }

    path = "{project_path}/{user.name}"
    add_name(edit names, user.name, path)
    @check_machines(path, user.machine_shares)
    @check_machines(path, user.cap)
    @check_machines(path, user.guarantee)
    @check_machines(path, user.demand)
    @check_machines(path, user.usage)
  }
}

fn add_name(edit siblings: Set<Text>, name: Str, path: Str) fails Problem {
  if siblings.has(name) { fail :repeated_name(path) }
  siblings.add(name)
}

fn Plan.check_machines<T>(self, path: Str, by_machine: Map<Name, T>) fails Problem {
  claim succeeds == @lists(by_machine.keys())

  for machine, _ in by_machine {
    if not @machines.has(machine) { fail :unlisted_machine(path, machine) }
  }
}

pub fn Plan.user_count(self) -> i128 { @institutions.sum(each => each.user_count()) }

pub fn Plan.project_count(self) -> i128 { @institutions.sum(each => i128(each.projects.size)) }

pub fn Institution.user_count(self) -> i128 { @projects.sum(each => i128(each.users.size)) }

pub spec fn Plan.is_valid(self) -> Bool {
  @has_valid_names() and every machine: Name { commitments.can_be_kept(self, machine) }
}

// Siblings have different names, and each machine that a member names is listed.
pub spec fn Plan.has_valid_names(self) -> Bool {
  every at, institution in @institutions {
    @is_valid_institution(institution)
      and every earlier in 0..at { @institutions[earlier].name != institution.name }
  }
}

pub spec fn Plan.is_valid_institution(self, institution: Institution) -> Bool {
  @lists(institution.machine_shares.keys())
    and @lists(institution.cap.keys())
    and @lists(institution.guarantee.keys())
    and every at, project in institution.projects {
      @is_valid_project(project)
        and every earlier in 0..at { institution.projects[earlier].name != project.name }
    }
}

pub spec fn Plan.is_valid_project(self, project: Project) -> Bool {
  @lists(project.machine_shares.keys())
    and @lists(project.cap.keys())
    and @lists(project.guarantee.keys())
    and every at, user in project.users {
      @is_valid_user(user) and every earlier in 0..at { project.users[earlier].name != user.name }
    }
}

pub spec fn Plan.is_valid_user(self, user: User) -> Bool {
  @lists(user.machine_shares.keys())
    and @lists(user.cap.keys())
    and @lists(user.guarantee.keys())
    and @lists(user.demand.keys())
    and @lists(user.usage.keys())
}

pub spec fn Plan.lists(self, machines: [Name]) -> Bool {
  every machine in machines { @machines.has(machine) }
}
