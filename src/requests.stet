// Picks out what a plan says about one machine, and adds up demand and usage from the users to the
// root.
import ./plans { Institution, Name, Plan, Project, User }
import ./units { FadePercent, FineHours, Hours, Shares, TotalHours }
import ./usage

pub type Level = machine | institution | project | user

// One member of the tree, as it stands on one machine.
pub data Terms {
  level: Level,
  name: Name,
  shares: Shares,
  cap: Hours?,
  demand: TotalHours,  // What its users ask for.
  wanted: TotalHours,  // As much of that as its own cap and the caps below it let through.
  usage: FineHours,    // The faded usage of its users.
}

pub type Request { pub readonly terms: Terms, pub readonly members: List<Request> }
  claim if @terms.level == :user {
    @members.is_empty() and @terms.wanted == capped(@terms.demand, @terms.cap)
  } else {
    @terms.wanted == capped(@members.sum(member => member.terms.wanted), @terms.cap)
  }

pub spec fn capped(hours: Int, cap: Hours?) -> Int {
  if cap is some(most) { min(hours, most) } else { hours }
}

pub fn within_cap(hours: TotalHours, cap: Hours?) -> TotalHours {
  claim result == capped(hours, cap)

  if cap is some(most) { min(hours, most) } else { hours }
}

pub fn for_machine(plan: Plan, machine: Name) -> Request {
  fade = plan.weekly_fade_percent
  members = plan.institutions.map(institution => for_institution(institution, machine, fade))
  for_branch(:machine, machine, 1, none, members)
}

fn for_institution(institution: Institution, machine: Name, fade: FadePercent) -> Request {
  shares = institution.machine_shares.get(machine) else institution.shares
  members = institution.projects.map(project => for_project(project, machine, fade))
  for_branch(:institution, institution.name, shares, institution.cap.get(machine), members)
}

fn for_project(project: Project, machine: Name, fade: FadePercent) -> Request {
  shares = project.machine_shares.get(machine) else project.shares
  members = project.users.map(user => for_user(user, machine, fade))
  for_branch(:project, project.name, shares, project.cap.get(machine), members)
}

fn for_user(user: User, machine: Name, fade: FadePercent) -> Request {
  cap: Hours? = user.cap.get(machine)
  demand: TotalHours = user.demand.get(machine) else 0
  terms = Terms {
    level: :user,
    name: user.name,
    shares: user.machine_shares.get(machine) else user.shares,
    cap,
    demand,
    wanted: within_cap(demand, cap),
    usage: if user.usage.get(machine) is some(weeks) { usage.faded(weeks, fade) } else { 0 },
  }

  Request { terms, members: [] }
}

fn for_branch(
  level: Level,
  name: Name,
  shares: Shares,
  cap: Hours?,
  take members: List<Request>,
) -> Request {
  require level != :user

  terms = Terms {
    level,
    name,
    shares,
    cap,
    demand: members.sum(member => i128(member.terms.demand)),
    wanted: within_cap(members.sum(member => i128(member.terms.wanted)), cap),
    usage: members.sum(member => i128(member.terms.usage)),
  }

  Request { terms, members }
}
