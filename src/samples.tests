// Short ways to build plans with one machine, called cpu, for the other tests.
import ./plans { Institution, Name, Plan, Project, User }
import ./units { Hours, Shares }

fn on_cpu(hours: Hours?) -> Map<Name, Hours> {
  var by_machine = Map<Name, Hours>()
  if hours is some(amount) { by_machine["cpu"] = amount }
  by_machine
}

pub fn user(
  name: Name,
  demand: Hours,
  shares: Shares = 1,
  cap: Hours? = none,
  used: List<Hours> = [],
) -> User {
  var made = User { name, shares, cap: on_cpu(cap), demand: on_cpu(demand) }
  made.usage["cpu"] = used
  made
}

pub fn project(name: Name, users: List<User>, shares: Shares = 1, cap: Hours? = none) -> Project {
  Project { name, shares, cap: on_cpu(cap), users }
}

pub fn institution(
  name: Name,
  projects: List<Project>,
  shares: Shares = 1,
  cap: Hours? = none,
) -> Institution {
  Institution { name, shares, cap: on_cpu(cap), projects }
}

pub fn plan(hours: Hours, institutions: List<Institution>) -> Plan {
  Plan { machines: on_cpu(hours), institutions }
}

// A generated plan. Its numbers are small and close together, so that caps, demands and the
// machine's hours often get in each other's way.
pub data Sketch { hours: u8, institutions: Few<InstitutionSketch> }
pub data InstitutionSketch { shares: FewShares, cap: u8?, projects: Few<ProjectSketch> }
pub data ProjectSketch { shares: FewShares, cap: u8?, users: Few<UserSketch> }
pub data UserSketch { shares: FewShares, cap: u8?, demand: u8, used: Few<u8> }
pub type FewShares = Int where 1 <= it <= 5
pub type Few<T> = List<T> where it.size <= 3

fn widened(cap: u8?) -> Hours? { cap.map(hours => Hours(hours)) }

pub fn ProjectSketch.project(self, name: Name) -> Project {
  users = List.filled_by(@users.size, at => {
    sketch = @users[at]
    used = sketch.used.map(hours => Hours(hours))
    user("u{at}", sketch.demand, sketch.shares, widened(sketch.cap), used)
  })

  project(name, users, @shares, widened(@cap))
}

pub fn Sketch.plan(self) -> Plan {
  institutions = List.filled_by(@institutions.size, at => {
    sketch = @institutions[at]
    projects =
      List.filled_by(sketch.projects.size, inner => sketch.projects[inner].project("p{inner}"))
    institution("i{at}", projects, sketch.shares, widened(sketch.cap))
  })

  plan(@hours, institutions)
}
