// Allowances add up, stay within demands and caps, leave no wanted hour idle, and go by weight.
part of promises

spec fn adds_up(account: Account) -> Bool {
  account.allowance() == account.members.sum(member => member.allowance())
}

spec fn is_within(account: Account, cap: Hours?) -> Bool {
  if cap is some(most) { account.allowance() <= most } else { true }
}

pub proof fn machines_add_up(run: Run) {
  require is_real(run)

  claim run.root.members.size == run.plan.institutions.size
  claim adds_up(run.root) and run.root.allowance() <= machine_hours(run)
}

pub proof fn institutions_add_up_within_their_caps(run: Run, i: Int) {
  require is_real(run), 0 <= i < run.plan.institutions.size

  spec institution = run.plan.institutions[i]
  spec account = run.root.members[i]
  claim account.terms.name == institution.name and account.members.size == institution.projects.size
  claim adds_up(account) and is_within(account, institution.cap.get(run.machine))
}

pub proof fn projects_add_up_within_their_caps(run: Run, i: Int, p: Int) {
  require is_real(run), has_project(run.plan, i, p)

  spec project = run.plan.institutions[i].projects[p]
  spec account = run.root.members[i].members[p]
  claim account.terms.name == project.name and account.members.size == project.users.size
  claim adds_up(account) and is_within(account, project.cap.get(run.machine))

  follows_to_project(run, i, p)
}

pub proof fn users_stay_within_demand_and_cap(run: Run, i: Int, p: Int, u: Int) {
  require is_real(run), has_user(run.plan, i, p, u)

  spec user = run.plan.institutions[i].projects[p].users[u]
  spec account = run.root.members[i].members[p].members[u]
  claim account.terms.name == user.name
  claim account.allowance() <= demand_of(user, run)
  claim is_within(account, user.cap.get(run.machine))

  follows_to_user(run, i, p, u)
}

// If any hours are idle, each user has all that they asked for, or a cap in their way is full.
pub proof fn no_wanted_hours_sit_idle(run: Run, i: Int, p: Int, u: Int) {
  require is_real(run), has_user(run.plan, i, p, u)
  require run.root.allowance() < machine_hours(run)

  spec institution = run.plan.institutions[i]
  spec project = institution.projects[p]
  spec user = project.users[u]
  spec hours = run.root.members[i].members[p].members[u].allowance()
  claim hours == demand_of(user, run)
    or user.cap.get(run.machine) == hours
    or project.cap.get(run.machine) == run.root.members[i].members[p].allowance()
    or institution.cap.get(run.machine) == run.root.members[i].allowance()

  follows_to_user(run, i, p, u)

  // The machine has hours left, so the institution has all that it can use.
  prove run.root.members[i].allowance() == run.root.members[i].terms.wanted
}

spec fn has_a_full_cap(account: Account) -> Bool {
  account.terms.cap == account.allowance()
    or any member in account.members { has_a_full_cap(member) }
}

// An explanation blames caps when a member has all that it can use, but less than it asked for.
// Then its own cap, or one inside it, really is full.
pub proof fn only_a_full_cap_holds_back_demand(account: Account) {
  claim if account.allowance() == account.terms.wanted < account.terms.demand {
    has_a_full_cap(account)
  }

  prove every member in account.members {
    if member.allowance() == member.terms.wanted < member.terms.demand { has_a_full_cap(member) }
  } by {
    only_a_full_cap_holds_back_demand(member)
  }
}

// No sibling has more hours for its weight than this member, apart from an odd hour on each side,
// unless that sibling was lifted.
spec fn has_its_part(branch: Account, at: Int) -> Bool {
  0 <= at < branch.members.size and every other in branch.members {
    other.grant.is_lifted
      or siblings.is_fair(
        branch.members[at].weight,
        branch.members[at].allowance(),
        other.weight,
        other.allowance(),
      )
  }
}

// If a user has less than they asked for, then up to the first full cap in their way, they, their
// project and its institution each have as much for their weight as any sibling that wasn't lifted,
// loans included.
pub proof fn hours_are_lent_by_weight(run: Run, i: Int, p: Int, u: Int) {
  require is_real(run), has_user(run.plan, i, p, u)

  spec institution = run.plan.institutions[i]
  spec project = institution.projects[p]
  spec user = project.users[u]
  spec account = run.root.members[i]
  spec hours = account.members[p].members[u].allowance()
  spec user_is_short = hours < demand_of(user, run) and user.cap.get(run.machine) != hours
  spec project_is_short =
    user_is_short and project.cap.get(run.machine) != account.members[p].allowance()
  spec institution_is_short =
    project_is_short and institution.cap.get(run.machine) != account.allowance()
  claim if user_is_short { has_its_part(account.members[p], u) }
  claim if project_is_short { has_its_part(account, p) }
  claim if institution_is_short { has_its_part(run.root, i) }

  follows_to_user(run, i, p, u)
  prove if user_is_short { hours < account.members[p].members[u].terms.wanted }
  prove if project_is_short {
    account.members[p].allowance() < account.members[p].terms.wanted
  }

  prove if institution_is_short { account.allowance() < account.terms.wanted }
}
