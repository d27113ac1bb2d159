// Guarantees are kept, and needless ones change nothing. The code is in three places:
// commitments.stet refuses those that can't be kept, requests.stet works out guaranteed hours, and
// siblings.stet lifts members to them.
part of promises

// All that a member's demand, and the caps on and inside it, let it use.
spec fn usable_by_user(user: User, run: Run) -> Int {
  requests.capped(demand_of(user, run), user.cap.get(run.machine))
}

spec fn usable_by_project(project: Project, run: Run) -> Int {
  requests.capped(
    project.users.sum(each => usable_by_user(each, run)),
    project.cap.get(run.machine),
  )
}

spec fn usable_by_institution(institution: Institution, run: Run) -> Int {
  inside = institution.projects.sum(each => usable_by_project(each, run))
  requests.capped(inside, institution.cap.get(run.machine))
}

// Every member gets at least its guarantee, or all that it can use if that's less.
pub proof fn users_get_their_guarantees(run: Run, i: Int, p: Int, u: Int) {
  require is_real(run), has_user(run.plan, i, p, u)

  spec user = run.plan.institutions[i].projects[p].users[u]
  claim run.root.members[i].members[p].members[u].allowance()
    >= min(user.guarantee.get(run.machine) else 0, usable_by_user(user, run))

  follows_to_user(run, i, p, u)
}

pub proof fn projects_get_their_guarantees(run: Run, i: Int, p: Int) {
  require is_real(run), has_project(run.plan, i, p)

  spec project = run.plan.institutions[i].projects[p]
  claim run.root.members[i].members[p].allowance()
    >= min(project.guarantee.get(run.machine) else 0, usable_by_project(project, run))

  project_wants_what_it_can_use(run, project, run.request.members[i].members[p])
  follows_to_project(run, i, p)
}

pub proof fn institutions_get_their_guarantees(run: Run, i: Int) {
  require is_real(run), 0 <= i < run.plan.institutions.size

  spec institution = run.plan.institutions[i]
  claim run.root.members[i].allowance()
    >= min(institution.guarantee.get(run.machine) else 0, usable_by_institution(institution, run))

  institution_wants_what_it_can_use(run, institution, run.request.members[i])
  prove accounts.answers(run.root.members[i], run.request.members[i])
}

// The two trees have the same shares, caps, demands and usage, and only the second has guarantees.
// Everyone in the first gets the hours that the second guarantees.
spec fn meets_guarantees_anyway(plain: Account, promised: Account) -> Bool {
  plain.terms == requests.Terms { ..promised.terms, guaranteed: 0 }
    and plain.allowance() >= promised.terms.guaranteed
    and plain.members.size == promised.members.size
    and every at in 0..plain.members.size {
      meets_guarantees_anyway(plain.members[at], promised.members[at])
    }
}

spec fn have_the_same_grants(one: Account, other: Account) -> Bool {
  one.grant == other.grant
    and one.members.size == other.members.size
    and every at in 0..one.members.size { have_the_same_grants(one.members[at], other.members[at]) }
}

// If everyone would get their guaranteed hours without any guarantees, no allowance changes.
pub proof fn needless_guarantees_change_nothing(plain: Run, promised: Run) {
  require is_real(plain), is_real(promised), machine_hours(plain) == machine_hours(promised)
  require meets_guarantees_anyway(plain.root, promised.root)

  claim have_the_same_grants(plain.root, promised.root)

  same_grant_is_divided_alike(plain.root, promised.root)
}
