// Entitlements come from shares alone, and a member with 0 shares takes nothing from its siblings.
part of promises

// The branch's members have these shares, and are entitled to those parts of its entitlement.
spec fn is_shared_as(branch: Account, shares: [Shares]) -> Bool {
  branch.members.size == shares.size and every at, member in branch.members {
    member.terms.shares == shares[at]
      and member.entitlement == branch.entitlement * shares[at] / max(shares.sum(), 1)
  }
}

pub proof fn machines_are_shared_as_planned(run: Run) {
  require is_real(run)

  claim run.root.entitlement == machine_hours(run) * billion
  claim is_shared_as(run.root, institution_shares(run))

  shares_give_entitlements(run.root, institution_shares(run))
}

pub proof fn institutions_are_shared_as_planned(run: Run, i: Int) {
  require is_real(run), 0 <= i < run.plan.institutions.size

  claim is_shared_as(run.root.members[i], project_shares(run, run.plan.institutions[i]))

  prove accounts.answers(run.root.members[i], run.request.members[i])

  shares_give_entitlements(run.root.members[i], project_shares(run, run.plan.institutions[i]))
}

pub proof fn projects_are_shared_as_planned(run: Run, i: Int, p: Int) {
  require is_real(run), has_project(run.plan, i, p)

  spec shares = user_shares(run, run.plan.institutions[i].projects[p])
  claim is_shared_as(run.root.members[i].members[p], shares)

  follows_to_project(run, i, p)
  shares_give_entitlements(run.root.members[i].members[p], shares)
}

// A project's entitlement comes from the machine's hours and from the shares of institutions and
// projects. No user has a part in it, so adding users anywhere leaves it as it was.
pub proof fn users_never_change_an_entitlement(run: Run, i: Int, p: Int) {
  require is_real(run), has_project(run.plan, i, p)

  spec institutions = institution_shares(run)
  spec projects = project_shares(run, run.plan.institutions[i])
  claim run.root.members[i].members[p].entitlement
    == machine_hours(run) * billion * institutions[i] / max(institutions.sum(), 1) * projects[p]
      / max(projects.sum(), 1)

  machines_are_shared_as_planned(run)
  institutions_are_shared_as_planned(run, i)
}

// A member at position `at` of one plan and `moved` of another has the same shares in both, and so
// do its siblings, apart from any that have 0.
spec fn differ_only_by_zeros(before: [Shares], at: Int, after: [Shares], moved: Int) -> Bool {
  0 <= at < before.size
    and 0 <= moved < after.size
    and before[at] == after[moved]
    and before.filter(shares => shares > 0) == after.filter(shares => shares > 0)
}

// Adding members with 0 shares, at any level and in any position, never changes the entitlement of
// an institution, a project or a user. In the second plan their positions are `j`, `q` and `v`.
pub proof fn zero_shares_never_change_an_entitlement(
  before: Run,
  after: Run,
  i: Int,
  p: Int,
  u: Int,
  j: Int,
  q: Int,
  v: Int,
) {
  require is_real(before), is_real(after), machine_hours(before) == machine_hours(after)
  require differ_only_by_zeros(institution_shares(before), i, institution_shares(after), j)

  spec was = before.plan.institutions[i]
  spec now = after.plan.institutions[j]
  spec is_same_project =
    differ_only_by_zeros(project_shares(before, was), p, project_shares(after, now), q)
  spec is_same_user = is_same_project
    and differ_only_by_zeros(
      user_shares(before, was.projects[p]),
      u,
      user_shares(after, now.projects[q]),
      v,
    )
  claim before.root.members[i].entitlement == after.root.members[j].entitlement
  claim if is_same_project {
    before.root.members[i].members[p].entitlement == after.root.members[j].members[q].entitlement
  }

  claim if is_same_user {
    before.root.members[i].members[p].members[u].entitlement
      == after.root.members[j].members[q].members[v].entitlement
  }

  machines_are_shared_as_planned(before)
  machines_are_shared_as_planned(after)

  // At each level, the same entitlement is divided by the same total of shares.
  zeros_take_no_part(
    before.root,
    institution_shares(before),
    i,
    after.root,
    institution_shares(after),
    j,
  )
  if is_same_project {
    institutions_are_shared_as_planned(before, i)
    institutions_are_shared_as_planned(after, j)  // Both plans divide by their own shares.
    zeros_take_no_part(
      before.root.members[i],
      project_shares(before, was),
      p,
      after.root.members[j],
      project_shares(after, now),
      q,
    )
  }

  if is_same_user {
    projects_are_shared_as_planned(before, i, p)
    projects_are_shared_as_planned(after, j, q)

    // And likewise for the users.
    zeros_take_no_part(
      before.root.members[i].members[p],
      user_shares(before, was.projects[p]),
      u,
      after.root.members[j].members[q],
      user_shares(after, now.projects[q]),
      v,
    )
  }
}

spec fn is_entitled_to_nothing(account: Account) -> Bool {
  account.entitlement == 0 and every member in account.members { is_entitled_to_nothing(member) }
}

// A member with 0 shares has no weight, and neither it nor anyone inside it is entitled to
// anything. Unless it's lifted, it takes no hour that a sibling with shares could use.
pub proof fn zero_shares_take_nothing_from_siblings(branch: Account, member: Account) {
  require branch.members.has(member), member.terms.shares == 0

  claim member.weight == 0 and is_entitled_to_nothing(member)
  claim member.grant.is_lifted or member.allowance() == 0 or every sibling in branch.members {
    sibling.terms.shares == 0 or sibling.allowance() == sibling.terms.wanted
  }

  nothing_is_handed_down(member)
}
