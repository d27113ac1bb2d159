// Checks that a plan's guarantees could all be kept at once, whatever anyone asks for.
import ./plans { Institution, Name, Plan, Problem, Project }
import ./units { Hours, TotalHours, most_hours, most_users }

// The hours that are committed on each machine. Most members have none, and so an empty Map.
type Commitments = Map<Name, TotalHours>

// Fails if a member's commitment exceeds its cap, or the institutions' exceed a machine's hours.
pub fn check(plan: Plan) fails Problem {
  proved require plan.institutions.sum(each => each.user_count()) <= most_users
  proved require plan.institutions.sum(each => each.projects.size) <= most_users

  claim never panics
  claim succeeds == every machine: Name { can_be_kept(plan, machine) }

  var total = Commitments()
  for at, institution in plan.institutions {
    spec done = plan.institutions[..at]

    invariant every machine: Name {
      (total.get(machine) else 0) == done.sum(each => institution_commitment(each, machine))
        and every each in done { institution_fits(each, machine) }
    }

    invariant is_at_most_that_of(
      total,
      at + done.sum(each => each.projects.size) + done.sum(each => each.user_count()),
    )

    add(edit total, of_institution(institution))
  }

  if first_excess(total, plan.machines) is some((machine, committed, hours)) {
    fail :machine_overcommitted(machine, committed, hours)
  }
}

fn of_institution(institution: Institution) -> Commitments fails Problem {
  proved require institution.user_count() <= most_users

  claim never panics
  claim succeeds == every machine: Name { institution_fits(institution, machine) }
  claim if succeeds {
    every machine: Name {
      (result.get(machine) else 0) == institution_commitment(institution, machine)
    }
  }

  claim if succeeds {
    is_at_most_that_of(result, 1 + institution.projects.size + institution.user_count())
  }

  var total = Commitments()
  for at, project in institution.projects {
    spec done = institution.projects[..at]

    invariant every machine: Name {
      (total.get(machine) else 0) == done.sum(each => project_commitment(each, machine))
        and every each in done { project_fits(each, machine) }
    }

    invariant is_at_most_that_of(total, at + done.sum(each => each.users.size))

    add(edit total, of_project(project, institution.name))
  }

  raise(edit total, institution.guarantee)
  check_cap([institution.name], total, institution.cap)
  total
}

fn of_project(project: Project, institution: Str) -> Commitments fails Problem {
  claim never panics
  claim succeeds == every machine: Name { project_fits(project, machine) }
  claim if succeeds {
    every machine: Name {
      (result.get(machine) else 0) == project_commitment(project, machine)
    }
  }

  claim if succeeds { is_at_most_that_of(result, 1 + project.users.size) }

  var total = Commitments()
  for at, user in project.users {
    spec done = project.users[..at]

    invariant every machine: Name {
      (total.get(machine) else 0) == done.sum(each => each.guarantee.get(machine) else 0)
        and every each in done {
          fits(each.guarantee.get(machine) else 0, each.cap.get(machine))
        }
    }

    var own = Commitments()
    raise(edit own, user.guarantee)
    check_cap([institution, project.name, user.name], own, user.cap)
    add(edit total, own)
  }

  raise(edit total, project.guarantee)
  check_cap([institution, project.name], total, project.cap)
  total
}

fn add(edit total: Commitments, more: Commitments) {
  proved require every machine: Name {
    (total.get(machine) else 0) + (more.get(machine) else 0) <= i128.max_value()
  }

  claim never panics
  claim every machine: Name {
    (total.get(machine) else 0) == ((old total).get(machine) else 0) + (more.get(machine) else 0)
  }

  for machine, hours in more { total[machine] = (total.get(machine) else 0) + hours }
}

fn raise(edit total: Commitments, guarantee: Map<Name, Hours>) {
  claim every machine: Name {
    (total.get(machine) else 0)
      == max((old total).get(machine) else 0, guarantee.get(machine) else 0)
  }

  for machine, hours in guarantee { total[machine] = max(total.get(machine) else 0, hours) }
}

fn check_cap(names: [Str], commitments: Commitments, cap: Map<Name, Hours>) fails Problem {
  if first_excess(commitments, cap) is some((machine, committed, most)) {
    fail :cap_overcommitted(names.join("/"), machine, committed, most)
  }
}

// Returns a machine where the commitment is over the limit, with both figures.
fn first_excess(commitments: Commitments, limits: Map<Name, Hours>) -> (Name, TotalHours, Hours)? {
  claim if result is some((machine, _, _)) {
    not fits(commitments.get(machine) else 0, limits.get(machine))
  } else {
    every machine: Name { fits(commitments.get(machine) else 0, limits.get(machine)) }
  }

  for machine, committed in commitments {
    if limits.get(machine) is some(most) and committed > most { return (machine, committed, most) }
  }

  none
}

// No commitment is more than so many members' guarantees could come to.
spec fn is_at_most_that_of(commitments: Commitments, member_count: Int) -> Bool {
  every machine: Name {
    (commitments.get(machine) else 0) <= member_count * most_hours
  }
}

// No commitment on this machine exceeds its member's cap, and together they fit the machine.
pub spec fn can_be_kept(plan: Plan, machine: Name) -> Bool {
  total = plan.institutions.sum(each => institution_commitment(each, machine))
  fits(total, plan.machines.get(machine))
    and every institution in plan.institutions { institution_fits(institution, machine) }
}

pub spec fn institution_fits(institution: Institution, machine: Name) -> Bool {
  fits(institution_commitment(institution, machine), institution.cap.get(machine))
    and every project in institution.projects { project_fits(project, machine) }
}

pub spec fn project_fits(project: Project, machine: Name) -> Bool {
  fits(project_commitment(project, machine), project.cap.get(machine))
    and every user in project.users {
      fits(user.guarantee.get(machine) else 0, user.cap.get(machine))
    }
}

pub spec fn fits(hours: Int, limit: Hours?) -> Bool {
  if limit is some(most) { hours <= most } else { true }
}

pub spec fn institution_commitment(institution: Institution, machine: Name) -> Int {
  inside = institution.projects.sum(each => project_commitment(each, machine))
  max(institution.guarantee.get(machine) else 0, inside)
}

pub spec fn project_commitment(project: Project, machine: Name) -> Int {
  inside = project.users.sum(each => each.guarantee.get(machine) else 0)
  max(project.guarantee.get(machine) else 0, inside)
}
