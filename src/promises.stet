// The spec's promises, stated from the plan that staff supply to the allowances that they get back.
// `i`, `p` and `u` are the positions of an institution, one of its projects and one of its users.
part proofs/promises

import ./accounts { Account }
import ./plans { Institution, Name, Plan, Project, User }
import ./requests { Request }
import ./siblings
import ./units { Hours, Shares, billion }
import ./usage

// One call of `allocate`, which claims that this is what every call that succeeds is like.
pub spec data Run { plan: Plan, machine: Name, request: Request, root: Account }

spec fn is_real(run: Run) -> Bool {
  accounts.is_allocation(run.root, run.request, run.plan, run.machine)
}

spec fn machine_hours(run: Run) -> Int { run.plan.machines.get(run.machine) else 0 }

spec fn has_project(plan: Plan, i: Int, p: Int) -> Bool {
  0 <= i < plan.institutions.size and 0 <= p < plan.institutions[i].projects.size
}

spec fn has_user(plan: Plan, i: Int, p: Int, u: Int) -> Bool {
  has_project(plan, i, p) and 0 <= u < plan.institutions[i].projects[p].users.size
}

spec fn adds_up(account: Account) -> Bool {
  account.allowance() == account.members.sum(member => member.allowance())
}

spec fn is_within(account: Account, cap: Hours?) -> Bool {
  if cap is some(most) { account.allowance() <= most } else { true }
}

pub proof fn machines_add_up(run: Run) {
  require is_real(run)

  claim run.root.members.size == run.plan.institutions.size
  claim adds_up(run.root) and run.root.allowance() <= machine_hours(run)
}

pub proof fn institutions_add_up_within_their_caps(run: Run, i: Int) {
  require is_real(run), 0 <= i < run.plan.institutions.size

  spec institution = run.plan.institutions[i]
  spec account = run.root.members[i]
  claim account.terms.name == institution.name and account.members.size == institution.projects.size
  claim adds_up(account) and is_within(account, institution.cap.get(run.machine))
}

pub proof fn projects_add_up_within_their_caps(run: Run, i: Int, p: Int) {
  require is_real(run), has_project(run.plan, i, p)

  spec project = run.plan.institutions[i].projects[p]
  spec account = run.root.members[i].members[p]
  claim account.terms.name == project.name and account.members.size == project.users.size
  claim adds_up(account) and is_within(account, project.cap.get(run.machine))

  follows_to_project(run, i, p)
}

pub proof fn users_stay_within_demand_and_cap(run: Run, i: Int, p: Int, u: Int) {
  require is_real(run), has_user(run.plan, i, p, u)

  spec user = run.plan.institutions[i].projects[p].users[u]
  spec account = run.root.members[i].members[p].members[u]
  claim account.terms.name == user.name
  claim account.allowance() <= (user.demand.get(run.machine) else 0)
  claim is_within(account, user.cap.get(run.machine))

  follows_to_user(run, i, p, u)
}

// The reports tell a whole machine's result by its level, so they take the root and nobody in it.
pub proof fn only_the_root_is_a_machine(run: Run, i: Int, p: Int, u: Int) {
  require is_real(run)

  claim run.root.terms.level == :machine
  claim if 0 <= i < run.plan.institutions.size { run.root.members[i].terms.level == :institution }
  claim if has_project(run.plan, i, p) { run.root.members[i].members[p].terms.level == :project }
  claim if has_user(run.plan, i, p, u) {
    run.root.members[i].members[p].members[u].terms.level == :user
  }

  if has_project(run.plan, i, p) { follows_to_project(run, i, p) }
  if has_user(run.plan, i, p, u) { follows_to_user(run, i, p, u) }
}

// If any hours are idle, each user has all that they asked for, or a cap in their way is full.
pub proof fn no_wanted_hours_sit_idle(run: Run, i: Int, p: Int, u: Int) {
  require is_real(run), has_user(run.plan, i, p, u)
  require run.root.allowance() < machine_hours(run)

  spec institution = run.plan.institutions[i]
  spec project = institution.projects[p]
  spec user = project.users[u]
  spec hours = run.root.members[i].members[p].members[u].allowance()
  claim hours == (user.demand.get(run.machine) else 0)
    or user.cap.get(run.machine) == hours
    or project.cap.get(run.machine) == run.root.members[i].members[p].allowance()
    or institution.cap.get(run.machine) == run.root.members[i].allowance()

  follows_to_user(run, i, p, u)

  // The machine has hours left, so the institution has all that it can use.
  prove run.root.members[i].allowance() == run.root.members[i].terms.wanted
}

// All that a member's demand, and the caps on and inside it, let it use.
spec fn usable_by_user(user: User, run: Run) -> Int {
  requests.capped(demand_of(user, run), user.cap.get(run.machine))
}

spec fn usable_by_project(project: Project, run: Run) -> Int {
  requests.capped(
    project.users.sum(each => usable_by_user(each, run)),
    project.cap.get(run.machine),
  )
}

spec fn usable_by_institution(institution: Institution, run: Run) -> Int {
  inside = institution.projects.sum(each => usable_by_project(each, run))
  requests.capped(inside, institution.cap.get(run.machine))
}

// Every member gets at least its guarantee, or all that it can use if that's less.
pub proof fn users_get_their_guarantees(run: Run, i: Int, p: Int, u: Int) {
  require is_real(run), has_user(run.plan, i, p, u)

  spec user = run.plan.institutions[i].projects[p].users[u]
  claim run.root.members[i].members[p].members[u].allowance()
    >= min(user.guarantee.get(run.machine) else 0, usable_by_user(user, run))

  follows_to_user(run, i, p, u)
}

pub proof fn projects_get_their_guarantees(run: Run, i: Int, p: Int) {
  require is_real(run), has_project(run.plan, i, p)

  spec project = run.plan.institutions[i].projects[p]
  claim run.root.members[i].members[p].allowance()
    >= min(project.guarantee.get(run.machine) else 0, usable_by_project(project, run))

  project_wants_what_it_can_use(run, project, run.request.members[i].members[p])
  follows_to_project(run, i, p)
}

pub proof fn institutions_get_their_guarantees(run: Run, i: Int) {
  require is_real(run), 0 <= i < run.plan.institutions.size

  spec institution = run.plan.institutions[i]
  claim run.root.members[i].allowance()
    >= min(institution.guarantee.get(run.machine) else 0, usable_by_institution(institution, run))

  institution_wants_what_it_can_use(run, institution, run.request.members[i])
  prove accounts.answers(run.root.members[i], run.request.members[i])
}

// The two trees have the same shares, caps, demands and usage, and only the second has guarantees.
// Everyone in the first gets the hours that the second guarantees.
spec fn meets_guarantees_anyway(plain: Account, promised: Account) -> Bool {
  plain.terms == requests.Terms { ..promised.terms, guaranteed: 0 }
    and plain.allowance() >= promised.terms.guaranteed
    and plain.members.size == promised.members.size
    and every at in 0..plain.members.size {
      meets_guarantees_anyway(plain.members[at], promised.members[at])
    }
}

spec fn have_the_same_grants(one: Account, other: Account) -> Bool {
  one.grant == other.grant
    and one.members.size == other.members.size
    and every at in 0..one.members.size { have_the_same_grants(one.members[at], other.members[at]) }
}

// If everyone would get their guaranteed hours without any guarantees, no allowance changes.
pub proof fn needless_guarantees_change_nothing(plain: Run, promised: Run) {
  require is_real(plain), is_real(promised), machine_hours(plain) == machine_hours(promised)
  require meets_guarantees_anyway(plain.root, promised.root)

  claim have_the_same_grants(plain.root, promised.root)

  same_grant_is_divided_alike(plain.root, promised.root)
}

// No sibling has more hours for its weight than this member, apart from an odd hour on each side,
// unless that sibling was lifted.
spec fn has_its_part(branch: Account, at: Int) -> Bool {
  0 <= at < branch.members.size and every other in branch.members {
    other.grant.is_lifted
      or siblings.is_fair(
        branch.members[at].weight,
        branch.members[at].allowance(),
        other.weight,
        other.allowance(),
      )
  }
}

// If a user has less than they asked for, then up to the first full cap in their way, they, their
// project and its institution each have as much for their weight as any sibling that wasn't lifted,
// loans included.
pub proof fn hours_are_lent_by_weight(run: Run, i: Int, p: Int, u: Int) {
  require is_real(run), has_user(run.plan, i, p, u)

  spec institution = run.plan.institutions[i]
  spec project = institution.projects[p]
  spec user = project.users[u]
  spec account = run.root.members[i]
  spec hours = account.members[p].members[u].allowance()
  spec user_is_short = hours < demand_of(user, run) and user.cap.get(run.machine) != hours
  spec project_is_short =
    user_is_short and project.cap.get(run.machine) != account.members[p].allowance()
  spec institution_is_short =
    project_is_short and institution.cap.get(run.machine) != account.allowance()
  claim if user_is_short { has_its_part(account.members[p], u) }
  claim if project_is_short { has_its_part(account, p) }
  claim if institution_is_short { has_its_part(run.root, i) }

  follows_to_user(run, i, p, u)
  prove if user_is_short { hours < account.members[p].members[u].terms.wanted }
  prove if project_is_short {
    account.members[p].allowance() < account.members[p].terms.wanted
  }

  prove if institution_is_short { account.allowance() < account.terms.wanted }
}

spec fn institution_shares(run: Run) -> [Shares] {
  run.plan.institutions.map(each => each.machine_shares.get(run.machine) else each.shares)
}

spec fn project_shares(run: Run, institution: Institution) -> [Shares] {
  institution.projects.map(each => each.machine_shares.get(run.machine) else each.shares)
}

spec fn user_shares(run: Run, project: Project) -> [Shares] {
  project.users.map(each => each.machine_shares.get(run.machine) else each.shares)
}

// The branch's members have these shares, and are entitled to those parts of its entitlement.
spec fn is_shared_as(branch: Account, shares: [Shares]) -> Bool {
  branch.members.size == shares.size and every at, member in branch.members {
    member.terms.shares == shares[at]
      and member.entitlement == branch.entitlement * shares[at] / max(shares.sum(), 1)
  }
}

pub proof fn machines_are_shared_as_planned(run: Run) {
  require is_real(run)

  claim run.root.entitlement == machine_hours(run) * billion
  claim is_shared_as(run.root, institution_shares(run))

  shares_give_entitlements(run.root, institution_shares(run))
}

pub proof fn institutions_are_shared_as_planned(run: Run, i: Int) {
  require is_real(run), 0 <= i < run.plan.institutions.size

  claim is_shared_as(run.root.members[i], project_shares(run, run.plan.institutions[i]))

  prove accounts.answers(run.root.members[i], run.request.members[i])

  shares_give_entitlements(run.root.members[i], project_shares(run, run.plan.institutions[i]))
}

pub proof fn projects_are_shared_as_planned(run: Run, i: Int, p: Int) {
  require is_real(run), has_project(run.plan, i, p)

  spec shares = user_shares(run, run.plan.institutions[i].projects[p])
  claim is_shared_as(run.root.members[i].members[p], shares)

  follows_to_project(run, i, p)
  shares_give_entitlements(run.root.members[i].members[p], shares)
}

// A project's entitlement comes from the machine's hours and from the shares of institutions and
// projects. No user has a part in it, so adding users anywhere leaves it as it was.
pub proof fn users_never_change_an_entitlement(run: Run, i: Int, p: Int) {
  require is_real(run), has_project(run.plan, i, p)

  spec institutions = institution_shares(run)
  spec projects = project_shares(run, run.plan.institutions[i])
  claim run.root.members[i].members[p].entitlement
    == machine_hours(run) * billion * institutions[i] / max(institutions.sum(), 1) * projects[p]
      / max(projects.sum(), 1)

  machines_are_shared_as_planned(run)
  institutions_are_shared_as_planned(run, i)
}

// A member at position `at` of one plan and `moved` of another has the same shares in both, and so
// do its siblings, apart from any that have 0.
spec fn differ_only_by_zeros(before: [Shares], at: Int, after: [Shares], moved: Int) -> Bool {
  0 <= at < before.size
    and 0 <= moved < after.size
    and before[at] == after[moved]
    and before.filter(shares => shares > 0) == after.filter(shares => shares > 0)
}

// Adding members with 0 shares, at any level and in any position, never changes the entitlement of
// an institution, a project or a user. In the second plan their positions are `j`, `q` and `v`.
pub proof fn zero_shares_never_change_an_entitlement(
  before: Run,
  after: Run,
  i: Int,
  p: Int,
  u: Int,
  j: Int,
  q: Int,
  v: Int,
) {
  require is_real(before), is_real(after), machine_hours(before) == machine_hours(after)
  require differ_only_by_zeros(institution_shares(before), i, institution_shares(after), j)

  spec was = before.plan.institutions[i]
  spec now = after.plan.institutions[j]
  spec is_same_project =
    differ_only_by_zeros(project_shares(before, was), p, project_shares(after, now), q)
  spec is_same_user = is_same_project
    and differ_only_by_zeros(
      user_shares(before, was.projects[p]),
      u,
      user_shares(after, now.projects[q]),
      v,
    )
  claim before.root.members[i].entitlement == after.root.members[j].entitlement
  claim if is_same_project {
    before.root.members[i].members[p].entitlement == after.root.members[j].members[q].entitlement
  }

  claim if is_same_user {
    before.root.members[i].members[p].members[u].entitlement
      == after.root.members[j].members[q].members[v].entitlement
  }

  machines_are_shared_as_planned(before)
  machines_are_shared_as_planned(after)

  // At each level, the same entitlement is divided by the same total of shares.
  zeros_take_no_part(
    before.root,
    institution_shares(before),
    i,
    after.root,
    institution_shares(after),
    j,
  )
  if is_same_project {
    institutions_are_shared_as_planned(before, i)
    institutions_are_shared_as_planned(after, j)  // Both plans divide by their own shares.
    zeros_take_no_part(
      before.root.members[i],
      project_shares(before, was),
      p,
      after.root.members[j],
      project_shares(after, now),
      q,
    )
  }

  if is_same_user {
    projects_are_shared_as_planned(before, i, p)
    projects_are_shared_as_planned(after, j, q)

    // And likewise for the users.
    zeros_take_no_part(
      before.root.members[i].members[p],
      user_shares(before, was.projects[p]),
      u,
      after.root.members[j].members[q],
      user_shares(after, now.projects[q]),
      v,
    )
  }
}

spec fn is_entitled_to_nothing(account: Account) -> Bool {
  account.entitlement == 0 and every member in account.members { is_entitled_to_nothing(member) }
}

// A member with 0 shares has no weight, and neither it nor anyone inside it is entitled to
// anything. Unless it's lifted, it takes no hour that a sibling with shares could use.
pub proof fn zero_shares_take_nothing_from_siblings(branch: Account, member: Account) {
  require branch.members.has(member), member.terms.shares == 0

  claim member.weight == 0 and is_entitled_to_nothing(member)
  claim member.grant.is_lifted or member.allowance() == 0 or every sibling in branch.members {
    sibling.terms.shares == 0 or sibling.allowance() == sibling.terms.wanted
  }

  nothing_is_handed_down(member)
}

spec fn is_weighted_by_shares_alone(branch: Account) -> Bool {
  every member in branch.members {
    member.weight == member.terms.shares * billion and is_weighted_by_shares_alone(member)
  }
}

// Everyone inside a member with 0 shares, at any depth, has their shares as their weight.
pub proof fn usage_changes_no_weight_inside_zero_shares(branch: Account) {
  require branch.terms.shares == 0

  claim is_weighted_by_shares_alone(branch)

  usage_is_ignored_all_the_way_down(branch)
}

spec fn is_discounted(member: Account) -> Bool {
  member.weight == usage.discounted(member.terms.shares, member.entitlement, member.terms.usage)
}

// Everyone else's shares are discounted for their usage, however small their entitlement is.
pub proof fn usage_counts_outside_zero_shares(run: Run, i: Int) {
  require is_real(run), 0 <= i < run.root.members.size

  spec institution = run.root.members[i]
  claim is_discounted(institution)
  claim institution.terms.shares == 0 or every project in institution.members {
    is_discounted(project)
      and (project.terms.shares == 0 or every user in project.members { is_discounted(user) })
  }
}

spec fn demand_of(user: User, run: Run) -> Int { user.demand.get(run.machine) else 0 }

spec fn usage_of(user: User, run: Run) -> Int {
  usage.weekly_average(user.usage.get(run.machine) else [], run.plan.weekly_fade_percent)
}

// A user's usage is their own history on this machine, faded at the plan's rate.
pub proof fn users_have_their_own_demand_and_usage(run: Run, i: Int, p: Int, u: Int) {
  require is_real(run), has_user(run.plan, i, p, u)

  spec user = run.plan.institutions[i].projects[p].users[u]
  spec terms = run.root.members[i].members[p].members[u].terms
  claim terms.demand == demand_of(user, run) and terms.usage == usage_of(user, run)

  follows_to_user(run, i, p, u)
}

pub proof fn projects_have_their_users_demand_and_usage(run: Run, i: Int, p: Int) {
  require is_real(run), has_project(run.plan, i, p)

  spec users = run.plan.institutions[i].projects[p].users
  spec account = run.root.members[i].members[p]
  claim account.terms.demand == users.sum(user => demand_of(user, run))
  claim account.terms.usage == users.sum(user => usage_of(user, run))

  // The project's account has one member for each user.
  follows_to_project(run, i, p)
  prove every u in 0..users.size {
    account.members[u].terms.demand == demand_of(users[u], run)
      and account.members[u].terms.usage == usage_of(users[u], run)
  } by {
    users_have_their_own_demand_and_usage(run, i, p, u)
  }

  // Its totals are theirs.
  totals_are_sums(
    account,
    users.map(user => demand_of(user, run)),
    users.map(user => usage_of(user, run)),
  )
}

pub proof fn institutions_have_their_users_demand_and_usage(run: Run, i: Int) {
  require is_real(run), 0 <= i < run.plan.institutions.size

  spec projects = run.plan.institutions[i].projects
  spec account = run.root.members[i]
  claim account.terms.demand == projects.sum(each => each.users.sum(user => demand_of(user, run)))
  claim account.terms.usage == projects.sum(each => each.users.sum(user => usage_of(user, run)))

  institutions_add_up_within_their_caps(run, i)
  prove every p in 0..projects.size {
    account.members[p].terms.demand == projects[p].users.sum(user => demand_of(user, run))
      and account.members[p].terms.usage == projects[p].users.sum(user => usage_of(user, run))
  } by {
    projects_have_their_users_demand_and_usage(run, i, p)
  }

  // The institution's totals are those of its projects.
  totals_are_sums(
    account,
    projects.map(each => each.users.sum(user => demand_of(user, run))),
    projects.map(each => each.users.sum(user => usage_of(user, run))),
  )
}

// The two runs have the same hours, fade, tree and shares, and no user in the first has used more
// in any week than in the second. Their demands and caps may differ.
spec fn has_used_no_more(light: Run, heavy: Run) -> Bool {
  machine_hours(light) == machine_hours(heavy)
    and light.plan.weekly_fade_percent == heavy.plan.weekly_fade_percent
    and institution_shares(light) == institution_shares(heavy)
    and every i, institution in light.plan.institutions {
      project_shares(light, institution) == project_shares(heavy, heavy.plan.institutions[i])
        and every p, project in institution.projects {
          project_has_used_no_more(light, project, heavy, heavy.plan.institutions[i].projects[p])
        }
    }
}

spec fn project_has_used_no_more(light: Run, own: Project, heavy: Run, other: Project) -> Bool {
  user_shares(light, own) == user_shares(heavy, other) and every u, user in own.users {
    usage.is_no_heavier(
      user.usage.get(light.machine) else [],
      other.users[u].usage.get(heavy.machine) else [],
    )
  }
}

// Using more hours in any week never raises the weight of a user, their project or its institution.
pub proof fn using_more_never_raises_a_weight(light: Run, heavy: Run, i: Int, p: Int, u: Int) {
  require is_real(light), is_real(heavy), has_used_no_more(light, heavy)
  require has_user(light.plan, i, p, u)

  spec before = light.root.members[i]
  spec after = heavy.root.members[i]
  claim after.weight <= before.weight
  claim after.members[p].weight <= before.members[p].weight
  claim after.members[p].members[u].weight <= before.members[p].members[u].weight

  machines_are_shared_as_planned(light)
  machines_are_shared_as_planned(heavy)
  institutions_are_shared_as_planned(light, i)
  institutions_are_shared_as_planned(heavy, i)
  projects_are_shared_as_planned(light, i, p)
  projects_are_shared_as_planned(heavy, i, p)

  institution_usage_grows(light, heavy, i)
  project_usage_grows(light, heavy, i, p)
  user_usage_grows(light, heavy, i, p, u)

  weight_falls(light.root, heavy.root, institution_shares(light), i)
  weight_falls(before, after, project_shares(light, light.plan.institutions[i]), p)
  weight_falls(
    before.members[p],
    after.members[p],
    user_shares(light, light.plan.institutions[i].projects[p]),
    u,
  )
}

spec fn has_a_full_cap(account: Account) -> Bool {
  account.terms.cap == account.allowance()
    or any member in account.members { has_a_full_cap(member) }
}

// An explanation blames caps when a member has all that it can use, but less than it asked for.
// Then its own cap, or one inside it, really is full.
pub proof fn only_a_full_cap_holds_back_demand(account: Account) {
  claim if account.allowance() == account.terms.wanted < account.terms.demand {
    has_a_full_cap(account)
  }

  prove every member in account.members {
    if member.allowance() == member.terms.wanted < member.terms.demand { has_a_full_cap(member) }
  } by {
    only_a_full_cap_holds_back_demand(member)
  }
}
