// Usage and demand add up from the users. Usage never raises a weight, and inside a member with 0
// shares it changes none.
part of promises

spec fn usage_of(user: User, run: Run) -> Int {
  usage.weekly_average(user.usage.get(run.machine) else [], run.plan.weekly_fade_percent)
}

// A user's usage is their own history on this machine, faded at the plan's rate.
pub proof fn users_have_their_own_demand_and_usage(run: Run, i: Int, p: Int, u: Int) {
  require is_real(run), has_user(run.plan, i, p, u)

  spec user = run.plan.institutions[i].projects[p].users[u]
  spec terms = run.root.members[i].members[p].members[u].terms
  claim terms.demand == demand_of(user, run) and terms.usage == usage_of(user, run)

  follows_to_user(run, i, p, u)
}

pub proof fn projects_have_their_users_demand_and_usage(run: Run, i: Int, p: Int) {
  require is_real(run), has_project(run.plan, i, p)

  spec users = run.plan.institutions[i].projects[p].users
  spec account = run.root.members[i].members[p]
  claim account.terms.demand == users.sum(user => demand_of(user, run))
  claim account.terms.usage == users.sum(user => usage_of(user, run))

  // The project's account has one member for each user.
  follows_to_project(run, i, p)
  prove every u in 0..users.size {
    account.members[u].terms.demand == demand_of(users[u], run)
      and account.members[u].terms.usage == usage_of(users[u], run)
  } by {
    users_have_their_own_demand_and_usage(run, i, p, u)
  }

  // Its totals are theirs.
  totals_are_sums(
    account,
    users.map(user => demand_of(user, run)),
    users.map(user => usage_of(user, run)),
  )
}

pub proof fn institutions_have_their_users_demand_and_usage(run: Run, i: Int) {
  require is_real(run), 0 <= i < run.plan.institutions.size

  spec projects = run.plan.institutions[i].projects
  spec account = run.root.members[i]
  claim account.terms.demand == projects.sum(each => each.users.sum(user => demand_of(user, run)))
  claim account.terms.usage == projects.sum(each => each.users.sum(user => usage_of(user, run)))

  institutions_add_up_within_their_caps(run, i)
  prove every p in 0..projects.size {
    account.members[p].terms.demand == projects[p].users.sum(user => demand_of(user, run))
      and account.members[p].terms.usage == projects[p].users.sum(user => usage_of(user, run))
  } by {
    projects_have_their_users_demand_and_usage(run, i, p)
  }

  // The institution's totals are those of its projects.
  totals_are_sums(
    account,
    projects.map(each => each.users.sum(user => demand_of(user, run))),
    projects.map(each => each.users.sum(user => usage_of(user, run))),
  )
}

spec fn is_discounted(member: Account) -> Bool {
  member.weight == usage.discounted(member.terms.shares, member.entitlement, member.terms.usage)
}

// Everyone else's shares are discounted for their usage, however small their entitlement is.
pub proof fn usage_counts_outside_zero_shares(run: Run, i: Int) {
  require is_real(run), 0 <= i < run.root.members.size

  spec institution = run.root.members[i]
  claim is_discounted(institution)
  claim institution.terms.shares == 0 or every project in institution.members {
    is_discounted(project)
      and (project.terms.shares == 0 or every user in project.members { is_discounted(user) })
  }
}

spec fn is_weighted_by_shares_alone(branch: Account) -> Bool {
  every member in branch.members {
    member.weight == member.terms.shares * billion and is_weighted_by_shares_alone(member)
  }
}

// Everyone inside a member with 0 shares, at any depth, has their shares as their weight.
pub proof fn usage_changes_no_weight_inside_zero_shares(branch: Account) {
  require branch.terms.shares == 0

  claim is_weighted_by_shares_alone(branch)

  usage_is_ignored_all_the_way_down(branch)
}

// The two runs have the same hours, fade, tree and shares, and no user in the first has used more
// in any week than in the second. Their demands and caps may differ.
spec fn has_used_no_more(light: Run, heavy: Run) -> Bool {
  machine_hours(light) == machine_hours(heavy)
    and light.plan.weekly_fade_percent == heavy.plan.weekly_fade_percent
    and institution_shares(light) == institution_shares(heavy)
    and every i, institution in light.plan.institutions {
      project_shares(light, institution) == project_shares(heavy, heavy.plan.institutions[i])
        and every p, project in institution.projects {
          project_has_used_no_more(light, project, heavy, heavy.plan.institutions[i].projects[p])
        }
    }
}

spec fn project_has_used_no_more(light: Run, own: Project, heavy: Run, other: Project) -> Bool {
  user_shares(light, own) == user_shares(heavy, other) and every u, user in own.users {
    usage.is_no_heavier(
      user.usage.get(light.machine) else [],
      other.users[u].usage.get(heavy.machine) else [],
    )
  }
}

// Using more hours in any week never raises the weight of a user, their project or its institution.
pub proof fn using_more_never_raises_a_weight(light: Run, heavy: Run, i: Int, p: Int, u: Int) {
  require is_real(light), is_real(heavy), has_used_no_more(light, heavy)
  require has_user(light.plan, i, p, u)

  spec before = light.root.members[i]
  spec after = heavy.root.members[i]
  claim after.weight <= before.weight
  claim after.members[p].weight <= before.members[p].weight
  claim after.members[p].members[u].weight <= before.members[p].members[u].weight

  machines_are_shared_as_planned(light)
  machines_are_shared_as_planned(heavy)
  institutions_are_shared_as_planned(light, i)
  institutions_are_shared_as_planned(heavy, i)
  projects_are_shared_as_planned(light, i, p)
  projects_are_shared_as_planned(heavy, i, p)

  institution_usage_grows(light, heavy, i)
  project_usage_grows(light, heavy, i, p)
  user_usage_grows(light, heavy, i, p, u)

  weight_falls(light.root, heavy.root, institution_shares(light), i)
  weight_falls(before, after, project_shares(light, light.plan.institutions[i]), p)
  weight_falls(
    before.members[p],
    after.members[p],
    user_shares(light, light.plan.institutions[i].projects[p]),
    u,
  )
}
