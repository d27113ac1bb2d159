// Picks out what a plan says about one machine, and adds up demand and usage from the users to the
// root.
import ./commitments { fits }
import ./plans { Institution, Name, Plan, Project, User }
import ./units {
  FadePercent, FineHours, Hours, Shares, TotalHours, billion, most_hours, most_users,
}
import ./usage

pub type Level = machine | institution | project | user

// One member of the tree, as it stands on one machine.
pub data Terms {
  level: Level,
  name: Name,
  shares: Shares,
  cap: Hours?,
  demand: TotalHours,          // What its users ask for.
  wanted: TotalHours,          // As much of that as its own cap and the caps below it let through.
  usage: FineHours,            // The faded usage of its users.
  guaranteed: TotalHours = 0,  // As much of its guarantee, or of its members', as it can use.
}

pub type Request { pub readonly terms: Terms, pub readonly members: List<Request> }
  claim if @terms.level == :user {
    @members.is_empty() and @terms.wanted == capped(@terms.demand, @terms.cap)
  } else {
    @terms.wanted == capped(@members.sum(member => member.terms.wanted), @terms.cap)
      and @terms.demand == @members.sum(member => member.terms.demand)
      and @terms.usage == @members.sum(member => member.terms.usage)
  }

  // Its guaranteed hours cover its members', and it can use them all.
  claim all_guaranteed(@members) <= @terms.guaranteed <= @terms.wanted

pub spec fn capped(hours: Int, cap: Hours?) -> Int {
  if cap is some(most) { min(hours, most) } else { hours }
}

pub fn within_cap(hours: TotalHours, cap: Hours?) -> TotalHours {
  claim result == capped(hours, cap)

  if cap is some(most) { min(hours, most) } else { hours }
}

// The machine has no siblings, so its shares divide nothing. But they mustn't be 0, which would put
// everyone inside a member with 0 shares, where nobody's usage counts.
const root_shares: Shares = 1

pub fn for_machine(plan: Plan, machine: Name) -> Request {
  proved require plan.institutions.sum(each => each.user_count()) <= most_users
  proved require commitments.can_be_kept(plan, machine)

  claim never panics
  claim describes_plan(result, plan, machine)
  claim fits(result.terms.guaranteed, plan.machines.get(machine))

  fade = plan.weekly_fade_percent
  var members = List<Request>()
  for at, institution in plan.institutions {
    invariant are_at_most_those_of(members, plan.institutions[..at].sum(each => each.user_count()))
    invariant all_guaranteed(members)
      <= plan.institutions[..at].sum(each => commitments.institution_commitment(each, machine))

    members.push(for_institution(institution, machine, fade))
  }

  for_branch(:machine, machine, root_shares, cap: none, guarantee: 0, members)
}

fn for_institution(institution: Institution, machine: Name, fade: FadePercent) -> Request {
  proved require institution.user_count() <= most_users
  proved require commitments.institution_fits(institution, machine)

  claim never panics
  claim describes_institution(result, institution, machine, fade)
  claim is_at_most_that_of(result.terms, institution.user_count())
  claim result.terms.guaranteed <= commitments.institution_commitment(institution, machine)

  shares = institution.machine_shares.get(machine) else institution.shares
  var members = List<Request>()
  for at, project in institution.projects {
    invariant members.size == at
    invariant are_at_most_those_of(members, institution.projects[..at].sum(each => each.users.size))
    invariant all_guaranteed(members)
      <= institution.projects[..at].sum(each => commitments.project_commitment(each, machine))

    members.push(for_project(project, machine, fade))
  }

  guarantee = institution.guarantee.get(machine) else 0
  for_branch(
    :institution,
    institution.name,
    shares,
    institution.cap.get(machine),
    guarantee,
    members,
  )
}

fn for_project(project: Project, machine: Name, fade: FadePercent) -> Request {
  proved require project.users.size <= most_users
  proved require commitments.project_fits(project, machine)

  claim never panics
  claim describes_project(result, project, machine, fade)
  claim is_at_most_that_of(result.terms, project.users.size)
  claim result.terms.guaranteed <= commitments.project_commitment(project, machine)

  shares = project.machine_shares.get(machine) else project.shares
  var members = List<Request>()
  for at, user in project.users {
    invariant members.size == at
    invariant are_at_most_those_of(members, at)
    invariant all_guaranteed(members)
      <= project.users[..at].sum(each => each.guarantee.get(machine) else 0)

    members.push(for_user(user, machine, fade))
  }

  guarantee = project.guarantee.get(machine) else 0
  for_branch(:project, project.name, shares, project.cap.get(machine), guarantee, members)
}

fn for_user(user: User, machine: Name, fade: FadePercent) -> Request {
  claim never panics
  claim describes_user(result, user, machine, fade)
  claim is_at_most_that_of(result.terms, 1)

  cap: Hours? = user.cap.get(machine)
  demand: TotalHours = user.demand.get(machine) else 0
  wanted = within_cap(demand, cap)
  terms = Terms {
    level: :user,
    name: user.name,
    shares: user.machine_shares.get(machine) else user.shares,
    cap,
    demand,
    wanted,
    usage: if user.usage.get(machine) is some(weeks) { usage.faded(weeks, fade) } else { 0 },
    guaranteed: min(user.guarantee.get(machine) else 0, wanted),
  }

  Request { terms, members: [] }
}

fn for_branch(
  level: Level,
  name: Name,
  shares: Shares,
  cap: Hours?,
  guarantee: Hours,
  take members: List<Request>,
) -> Request {
  proved require level != :user
  proved require are_at_most_those_of(members, most_users)
  proved require fits(all_guaranteed(members), cap)

  claim never panics

  prove members.sum(member => member.terms.guaranteed) <= members.sum(member => member.terms.wanted)

  wanted = within_cap(members.sum(member => member.terms.wanted), cap)
  terms = Terms {
    level,
    name,
    shares,
    cap,
    demand: members.sum(member => member.terms.demand),
    wanted,
    usage: members.sum(member => member.terms.usage),
    guaranteed: min(max(guarantee, members.sum(member => member.terms.guaranteed)), wanted),
  }

  Request { terms, members }
}

// The totals are no more than so many users could have.
spec fn is_at_most_that_of(terms: Terms, user_count: Int) -> Bool {
  max(terms.wanted, terms.demand) <= user_count * most_hours
    and terms.usage <= user_count * most_hours * billion
}

spec fn are_at_most_those_of(members: [Request], user_count: Int) -> Bool {
  members.sum(member => member.terms.wanted) <= user_count * most_hours
    and members.sum(member => member.terms.demand) <= user_count * most_hours
    and members.sum(member => member.terms.usage) <= user_count * most_hours * billion
}

pub spec fn all_guaranteed(members: [Request]) -> Int {
  members.sum(member => member.terms.guaranteed)
}

pub spec fn is_guaranteed(request: Request, guarantee: Int) -> Bool {
  request.terms.guaranteed
    == min(max(guarantee, all_guaranteed(request.members)), request.terms.wanted)
}

// These say that a request has the plan's shape, and its names, shares, caps, guarantees, demands
// and usage.
pub spec fn describes_plan(request: Request, plan: Plan, machine: Name) -> Bool {
  request.terms.level == :machine
    and request.terms.name == machine
    and request.terms.shares > 0
    and request.terms.cap is none
    and is_guaranteed(request, 0)
    and request.members.size == plan.institutions.size
    and every at, institution in plan.institutions {
      describes_institution(request.members[at], institution, machine, plan.weekly_fade_percent)
    }
}

pub spec fn describes_institution(
  request: Request,
  institution: Institution,
  machine: Name,
  fade: FadePercent,
) -> Bool {
  request.terms.level == :institution
    and request.terms.name == institution.name
    and request.terms.shares == (institution.machine_shares.get(machine) else institution.shares)
    and request.terms.cap == institution.cap.get(machine)
    and is_guaranteed(request, institution.guarantee.get(machine) else 0)
    and request.members.size == institution.projects.size
    and every at, project in institution.projects {
      describes_project(request.members[at], project, machine, fade)
    }
}

pub spec fn describes_project(
  request: Request,
  project: Project,
  machine: Name,
  fade: FadePercent,
) -> Bool {
  request.terms.level == :project
    and request.terms.name == project.name
    and request.terms.shares == (project.machine_shares.get(machine) else project.shares)
    and request.terms.cap == project.cap.get(machine)
    and is_guaranteed(request, project.guarantee.get(machine) else 0)
    and request.members.size == project.users.size
    and every at, user in project.users { describes_user(request.members[at], user, machine, fade) }
}

pub spec fn describes_user(request: Request, user: User, machine: Name, fade: FadePercent) -> Bool {
  request.terms.level == :user
    and request.terms.name == user.name
    and request.terms.shares == (user.machine_shares.get(machine) else user.shares)
    and request.terms.cap == user.cap.get(machine)
    and is_guaranteed(request, user.guarantee.get(machine) else 0)
    and request.terms.demand == (user.demand.get(machine) else 0)
    and request.terms.usage == usage.weekly_average(user.usage.get(machine) else [], fade)
}
