// Short ways for the other tests to build plans and to look through accounts. Most of the plans
// have one machine, called cpu.
import random { Rng }
import ./accounts { Account }
import ./plans { Institution, Name, Plan, Project, User }
import ./units { FadePercent, Hours, Shares, most_hours }

fn on_cpu(hours: Hours?) -> Map<Name, Hours> {
  var by_machine = Map<Name, Hours>()
  if hours is some(amount) { by_machine["cpu"] = amount }
  by_machine
}

pub fn user(
  name: Name,
  demand: Hours,
  shares: Shares = 1,
  cap: Hours? = none,
  used: List<Hours> = [],
  guarantee: Hours? = none,
) -> User {
  var made = User {
    name,
    shares,
    cap: on_cpu(cap),
    guarantee: on_cpu(guarantee),
    demand: on_cpu(demand),
  }

  made.usage["cpu"] = used
  made
}

pub fn project(
  name: Name,
  users: List<User>,
  shares: Shares = 1,
  cap: Hours? = none,
  guarantee: Hours? = none,
) -> Project {
  Project { name, shares, cap: on_cpu(cap), guarantee: on_cpu(guarantee), users }
}

pub fn institution(
  name: Name,
  projects: List<Project>,
  shares: Shares = 1,
  cap: Hours? = none,
  guarantee: Hours? = none,
) -> Institution {
  Institution { name, shares, cap: on_cpu(cap), guarantee: on_cpu(guarantee), projects }
}

pub fn plan(hours: Hours, institutions: List<Institution>) -> Plan {
  Plan { machines: on_cpu(hours), institutions }
}

// A plan whose only institution is north, which has these projects and this cap.
pub fn in_north(hours: Hours, projects: List<Project>, cap: Hours? = none) -> Plan {
  plan(hours, [institution("north", projects, cap: cap)])
}

// Ann and Bob share a project, Cy's is beside it, and Di is at another institution.
pub fn family(
  ann: User,
  bob: User = user("bob", 999),
  cy: User = user("cy", 999),
  di: User = user("di", 999),
  ice_cap: Hours? = none,
) -> Plan {
  north = institution("north", [project("ice", [ann, bob], cap: ice_cap), project("air", [cy])])
  plan(800, [north, institution("south", [project("sea", [di])])])
}

// Lists the members at every depth, in the order of the table.
pub fn everyone_in(branch: Account) -> List<Account> {
  branch.members.flat_map(member => [member] + everyone_in(member))
}

// Lists the paths and accounts of the members that are `depth` levels below.
pub fn members_at(account: Account, depth: Int) -> List<(Text, Account)> {
  account.members.flat_map(member => {
    name = member.terms.name
    if depth == 1 { return [(Text(name), member)] }
    members_at(member, depth - 1).map(((path, below)) => ("{name}/{path}", below))
  })
}

// Picks two different members by a generated pair of numbers, if there are two.
pub fn pick_two(members: [(Text, Account)], pick: (u8, u8)) -> ((Text, Account), (Text, Account))? {
  if members.size < 2 { return none }

  at = Int(pick.0) % members.size
  (members[at], members[(at + 1 + Int(pick.1) % (members.size - 1)) % members.size])
}

// A generated plan. Its numbers are small and close together, so that caps, demands and the
// machine's hours often get in each other's way.
pub data Sketch { hours: u8, institutions: Few<InstitutionSketch> }
pub data InstitutionSketch { shares: FewShares, cap: u8?, projects: Few<ProjectSketch> }
pub data ProjectSketch { shares: FewShares, cap: u8?, users: Few<UserSketch> }
pub data UserSketch { shares: FewShares, cap: u8?, demand: u8, used: Few<u8> }
pub type FewShares = Int where 0 <= it <= 5
pub type Few<T> = List<T> where it.size <= 3

fn widened(cap: u8?) -> Hours? { cap.map(hours => Hours(hours)) }

pub fn ProjectSketch.project(self, name: Name) -> Project {
  users = List.filled_by(@users.size, at => {
    sketch = @users[at]
    used = sketch.used.map(hours => Hours(hours))
    user("u{at}", sketch.demand, sketch.shares, widened(sketch.cap), used)
  })

  project(name, users, @shares, widened(@cap))
}

pub fn Sketch.plan(self) -> Plan {
  institutions = List.filled_by(@institutions.size, at => {
    sketch = @institutions[at]
    projects =
      List.filled_by(sketch.projects.size, inner => sketch.projects[inner].project("p{inner}"))
    institution("i{at}", projects, sketch.shares, widened(sketch.cap))
  })

  plan(@hours, institutions)
}

// A plan with three machines and any fade, whose numbers run up to their limits. The seed picks how
// large its hours and shares are, so that in one plan they still get in each other's way, and
// whether shares can be 0.
pub fn wide_plan(seed: Int) -> Plan {
  var rng = random.new(seed)
  largest = rng.choice([9, 1000, 1_000_000, most_hours]) else panic("there are choices")
  largest_shares = rng.choice([1, 5, 1_000_000]) else panic("there are choices")
  least_shares = rng.below(2)
  var dice = Dice { rng, largest, least_shares, largest_shares }

  Plan {
    machines: Map.of(machines, name => (name, dice.hours())),
    weekly_fade_percent: FadePercent(1 + dice.up_to(99)),
    institutions: List.filled_by(dice.rng.below(4), at => dice.institution("i{at}")),
  }
}

// Adds guarantees that the plan can keep, and that often take up all of a cap or a machine.
pub fn with_guarantees(take plain: Plan, seed: Int) -> Plan {
  var promised = plain, dice = Dice { rng: random.new(seed), largest: 0, largest_shares: 1 }
  for machine, hours in copy promised.machines {
    var on_machine: Hours = hours
    for edit branch in promised.institutions {
      var in_branch: Hours =
        dice.promise(edit on_machine, machine, branch.cap, edit branch.guarantee)
      for edit team in branch.projects {
        var in_team: Hours = dice.promise(edit in_branch, machine, team.cap, edit team.guarantee)
        for edit person in team.users {
          _ = dice.promise(edit in_team, machine, person.cap, edit person.guarantee)
        }
      }
    }
  }

  promised
}

// Takes some of the hours that are left for a member, and may make them its guarantee.
fn Dice.promise(
  edit self,
  edit left: Hours,
  machine: Name,
  cap: Map<Name, Hours>,
  edit guarantee: Map<Name, Hours>,
) -> Hours {
  hours = Hours(min(@up_to(left), cap.get(machine) else left))
  left -= hours
  if @rng.below(3) > 0 { guarantee[machine] = hours }
  hours
}

const machines: List<Name> = ["cpu", "gpu", "big memory"]

type Dice { rng: Rng, largest: Int, least_shares: Int = 1, largest_shares: Int }

// Leans toward the ends of the range, and toward numbers that are small beside it.
fn Dice.up_to(edit self, most: Int) -> Int {
  match @rng.below(8) {
    0 => 0
    1 => most
    2 => @rng.below(most.isqrt() + 1)
    else => @rng.below(most + 1)
  }
}

fn Dice.hours(edit self) -> Hours { Hours(@up_to(@largest)) }

fn Dice.shares(edit self) -> Shares {
  Shares(@least_shares + @up_to(@largest_shares - @least_shares))
}

fn Dice.some_machines(edit self, percent: Int) -> List<Name> {
  machines.filter(_ => @rng.below(100) < percent)
}

fn Dice.caps(edit self) -> Map<Name, Hours> { Map.of(@some_machines(30), name => (name, @hours())) }

fn Dice.machine_shares(edit self) -> Map<Name, Shares> {
  Map.of(@some_machines(30), name => (name, @shares()))
}

fn Dice.weeks(edit self) -> List<Hours> { List.filled_by(@up_to(12), _ => @hours()) }

fn Dice.institution(edit self, name: Name) -> Institution {
  projects = List.filled_by(@rng.below(4), at => @project("p{at}"))
  Institution { name, shares: @shares(), machine_shares: @machine_shares(), cap: @caps(), projects }
}

fn Dice.project(edit self, name: Name) -> Project {
  users = List.filled_by(@rng.below(5), at => @user("u{at}"))
  Project { name, shares: @shares(), machine_shares: @machine_shares(), cap: @caps(), users }
}

fn Dice.user(edit self, name: Name) -> User {
  User {
    name,
    shares: @shares(),
    machine_shares: @machine_shares(),
    cap: @caps(),
    demand: Map.of(@some_machines(80), machine => (machine, Hours(@hours() / (1 + @rng.below(9))))),
    usage: Map.of(@some_machines(50), machine => (machine, @weeks())),
  }
}
