// The steps behind the promises in promises.stet.
part of promises

// A project's account answers the request that describes it, and so does its institution's.
proof fn follows_to_project(run: Run, i: Int, p: Int) {
  require is_real(run), has_project(run.plan, i, p)

  claim i < run.root.members.size and p < run.root.members[i].members.size
  claim accounts.answers(run.root.members[i], run.request.members[i])
  claim accounts.answers(run.root.members[i].members[p], run.request.members[i].members[p])
  claim run.root.members[i].members[p].terms.level == :project
  claim run.root.members[i].members[p].members.size
    == run.plan.institutions[i].projects[p].users.size
}

proof fn follows_to_user(run: Run, i: Int, p: Int, u: Int) {
  require is_real(run), has_user(run.plan, i, p, u)

  spec institution = run.request.members[i]
  claim run.root.members[i].terms == institution.terms
  claim run.root.members[i].members[p].terms == institution.members[p].terms
  claim run.root.members[i].members[p].members[u].terms == institution.members[p].members[u].terms

  follows_to_project(run, i, p)
}

// For promises/guarantees.stet.

proof fn project_wants_what_it_can_use(run: Run, project: Project, request: Request) {
  require requests.describes_project(request, project, run.machine, run.plan.weekly_fade_percent)

  claim request.terms.wanted == usable_by_project(project, run)
}

proof fn institution_wants_what_it_can_use(run: Run, institution: Institution, request: Request) {
  require requests.describes_institution(
    request, institution, run.machine, run.plan.weekly_fade_percent,
  )

  claim request.terms.wanted == usable_by_institution(institution, run)

  prove every p, project in institution.projects {
    request.members[p].terms.wanted == usable_by_project(project, run)
  } by {
    project_wants_what_it_can_use(run, project, request.members[p])
  }
}

proof fn same_grant_is_divided_alike(plain: Account, promised: Account) {
  require meets_guarantees_anyway(plain, promised)
  require plain.grant == promised.grant, plain.entitlement == promised.entitlement
  require plain.is_inside_zero_shares == promised.is_inside_zero_shares

  claim have_the_same_grants(plain, promised)

  members_get_the_same(plain, promised)
  prove every at in 0..plain.members.size {
    have_the_same_grants(plain.members[at], promised.members[at])
  } by {
    same_grant_is_divided_alike(plain.members[at], promised.members[at])
  }
}

proof fn members_get_the_same(plain: Account, promised: Account) {
  require meets_guarantees_anyway(plain, promised)
  require plain.grant == promised.grant, plain.entitlement == promised.entitlement
  require plain.is_inside_zero_shares == promised.is_inside_zero_shares

  claim every at, member in plain.members {
    member.grant == promised.members[at].grant
      and member.entitlement == promised.members[at].entitlement
  }

  prove every at, member in plain.members {
    meets_guarantees_anyway(member, promised.members[at])
      and member.terms == requests.Terms { ..promised.members[at].terms, guaranteed: 0 }
      and member.allowance() >= promised.members[at].terms.guaranteed
  }

  prove plain.members.sum(each => each.terms.shares)
    == promised.members.sum(each => each.terms.shares)

  // Guarantees have no part in an entitlement or a weight, so the bids are the same.
  prove every at, member in plain.members {
    member.entitlement == promised.members[at].entitlement
      and member.weight == promised.members[at].weight
  }

  prove plain.pool == promised.pool
    and accounts.bids_of(plain.members) == accounts.bids_of(promised.members)
  prove plain.members.map(member => member.grant) == promised.members.map(member => member.grant)
}

// For promises/entitlements.stet.

proof fn shares_give_entitlements(branch: Account, shares: [Shares]) {
  require branch.members.map(member => member.terms.shares) == shares

  claim is_shared_as(branch, shares)
}

proof fn zeros_take_no_part(
  one: Account,
  before: [Shares],
  at: Int,
  other: Account,
  after: [Shares],
  moved: Int,
) {
  require is_shared_as(one, before),
    is_shared_as(other, after),
    one.entitlement == other.entitlement
  require differ_only_by_zeros(before, at, after, moved)

  claim one.members[at].entitlement == other.members[moved].entitlement

  zeros_add_nothing(before)
  zeros_add_nothing(after)  // So the two totals are the same.
}

proof fn zeros_add_nothing(all: [Shares]) {
  claim all.filter(shares => shares > 0).sum() == all.sum()
}

proof fn nothing_is_handed_down(account: Account) {
  require account.entitlement == 0

  claim is_entitled_to_nothing(account)

  prove every member in account.members { is_entitled_to_nothing(member) } by {
    nothing_is_handed_down(member)
  }
}

// For promises/weights.stet.

proof fn totals_are_sums(branch: Account, demands: [Int], usages: [Int]) {
  require branch.terms.level != :user
  require demands.size == branch.members.size, usages.size == branch.members.size
  require every at, member in branch.members {
    member.terms.demand == demands[at] and member.terms.usage == usages[at]
  }

  claim branch.terms.demand == demands.sum() and branch.terms.usage == usages.sum()
}

proof fn usage_is_ignored_all_the_way_down(branch: Account) {
  require branch.terms.shares == 0 or branch.is_inside_zero_shares

  claim is_weighted_by_shares_alone(branch)

  prove every member in branch.members { is_weighted_by_shares_alone(member) } by {
    usage_is_ignored_all_the_way_down(member)
  }
}

proof fn weight_falls(light: Account, heavy: Account, shares: [Shares], at: Int) {
  require is_shared_as(light, shares), is_shared_as(heavy, shares), 0 <= at < shares.size
  require light.entitlement == heavy.entitlement
  require light.is_inside_zero_shares == heavy.is_inside_zero_shares
  require (light.terms.shares == 0) == (heavy.terms.shares == 0)
  require light.members[at].terms.usage <= heavy.members[at].terms.usage

  spec before = light.members[at]
  spec after = heavy.members[at]
  claim after.entitlement == before.entitlement and after.weight <= before.weight
  claim after.is_inside_zero_shares == before.is_inside_zero_shares

  usage.more_usage_never_raises_a_weight(
    shares[at],
    before.entitlement,
    before.terms.usage,
    after.terms.usage,
  )
}

proof fn user_usage_grows(light: Run, heavy: Run, i: Int, p: Int, u: Int) {
  require is_real(light), is_real(heavy), has_used_no_more(light, heavy)
  require has_user(light.plan, i, p, u)

  claim has_user(heavy.plan, i, p, u)
  claim light.root.members[i].members[p].members[u].terms.usage
    <= heavy.root.members[i].members[p].members[u].terms.usage

  users_have_their_own_demand_and_usage(light, i, p, u)
  users_have_their_own_demand_and_usage(heavy, i, p, u)
  usage.more_hours_never_lower_usage(
    light.plan.institutions[i].projects[p].users[u].usage.get(light.machine) else [],
    heavy.plan.institutions[i].projects[p].users[u].usage.get(heavy.machine) else [],
    light.plan.weekly_fade_percent,
  )
}

proof fn project_usage_grows(light: Run, heavy: Run, i: Int, p: Int) {
  require is_real(light), is_real(heavy), has_used_no_more(light, heavy)
  require has_project(light.plan, i, p)

  spec before = light.root.members[i].members[p]
  spec after = heavy.root.members[i].members[p]
  claim before.terms.usage <= after.terms.usage

  projects_are_shared_as_planned(light, i, p)
  projects_are_shared_as_planned(heavy, i, p)
  prove accounts.answers(light.root.members[i], light.request.members[i])
  prove accounts.answers(heavy.root.members[i], heavy.request.members[i])
  prove every u in 0..before.members.size {
    before.members[u].terms.usage <= after.members[u].terms.usage
  } by {
    user_usage_grows(light, heavy, i, p, u)
  }

  branch_usage_grows(before, after)
}

proof fn institution_usage_grows(light: Run, heavy: Run, i: Int) {
  require is_real(light), is_real(heavy), has_used_no_more(light, heavy)
  require 0 <= i < light.plan.institutions.size

  spec before = light.root.members[i]
  spec after = heavy.root.members[i]
  claim before.terms.usage <= after.terms.usage

  institutions_are_shared_as_planned(light, i)
  institutions_are_shared_as_planned(heavy, i)
  prove every p in 0..before.members.size {
    before.members[p].terms.usage <= after.members[p].terms.usage
  } by {
    project_usage_grows(light, heavy, i, p)
  }

  branch_usage_grows(before, after)
}

proof fn branch_usage_grows(light: Account, heavy: Account) {
  require light.terms.level != :user, heavy.terms.level != :user
  require light.members.size == heavy.members.size
  require every at, member in light.members { member.terms.usage <= heavy.members[at].terms.usage }

  claim light.terms.usage <= heavy.terms.usage
}
