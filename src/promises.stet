// The spec's promises, stated from the plan that staff supply to the allowances that they get back.
// This file has the terms that they share, and each part in promises/ has those on one subject.
// `i`, `p` and `u` are the positions of an institution, one of its projects and one of its users.
part promises/allowances, promises/guarantees, promises/entitlements, promises/weights
part proofs/promises

import ./accounts { Account }
import ./plans { Institution, Name, Plan, Project, User }
import ./requests { Request }
import ./siblings
import ./units { Hours, Shares, billion }
import ./usage

// One call of `allocate`, which claims that this is what every call that succeeds is like.
pub spec data Run { plan: Plan, machine: Name, request: Request, root: Account }

spec fn is_real(run: Run) -> Bool {
  accounts.is_allocation(run.root, run.request, run.plan, run.machine)
}

spec fn has_project(plan: Plan, i: Int, p: Int) -> Bool {
  0 <= i < plan.institutions.size and 0 <= p < plan.institutions[i].projects.size
}

spec fn has_user(plan: Plan, i: Int, p: Int, u: Int) -> Bool {
  has_project(plan, i, p) and 0 <= u < plan.institutions[i].projects[p].users.size
}

spec fn machine_hours(run: Run) -> Int { run.plan.machines.get(run.machine) else 0 }

spec fn demand_of(user: User, run: Run) -> Int { user.demand.get(run.machine) else 0 }

spec fn institution_shares(run: Run) -> [Shares] {
  run.plan.institutions.map(each => each.machine_shares.get(run.machine) else each.shares)
}

spec fn project_shares(run: Run, institution: Institution) -> [Shares] {
  institution.projects.map(each => each.machine_shares.get(run.machine) else each.shares)
}

spec fn user_shares(run: Run, project: Project) -> [Shares] {
  project.users.map(each => each.machine_shares.get(run.machine) else each.shares)
}

// The reports tell a whole machine's result by its level, so they take the root and nobody in it.
pub proof fn only_the_root_is_a_machine(run: Run, i: Int, p: Int, u: Int) {
  require is_real(run)

  claim run.root.terms.level == :machine
  claim if 0 <= i < run.plan.institutions.size { run.root.members[i].terms.level == :institution }
  claim if has_project(run.plan, i, p) { run.root.members[i].members[p].terms.level == :project }
  claim if has_user(run.plan, i, p, u) {
    run.root.members[i].members[p].members[u].terms.level == :user
  }

  if has_project(run.plan, i, p) { follows_to_project(run, i, p) }
  if has_user(run.plan, i, p, u) { follows_to_user(run, i, p, u) }
}
