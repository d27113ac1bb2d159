// The steps behind the claims of `steps_to`, and what holds on every way down.
part of ways

proof fn nobody_is_below_nobody(root: Account, names: [[u8]], depth: Int) {
  require 0 <= depth <= names.size
  decreases names.size

  claim if member_at(root, names[..depth]) is none { member_at(root, names) is none }

  if depth < names.size { nobody_is_below_nobody(root, names[..names.size - 1], depth) }
}

internal proof fn path_reads_back(root: Account, path: Str, steps: [Step]) {
  require leads_down(root, path.parts('/'), 0, steps)

  spec names = path.parts('/')
  claim every at, step in steps { step.terms.name == names[at] }
  claim steps.map(step => step.terms.name).join("/") == path
  claim names.join("/") == path

  parts_rejoin(path, names, "/")
}

internal proof fn lineage_is_a_descent(root: Account, names: [[u8]], steps: [Step], depth: Int) {
  require leads_down(root, names, 0, steps), 0 <= depth <= steps.size

  claim is_descent(steps[depth..])

  prove every at, step in steps { is_settled(step) } by { step_is_settled(root, names, at, step) }
  prove every at in 1..steps.size { is_above(steps[at - 1], steps[at]) } by {
    step_is_above(root, names, at, steps[at - 1], steps[at])
  }
}

proof fn step_is_above(root: Account, names: [[u8]], at: Int, branch: Step, step: Step) {
  require is_step_to(root, names, at - 1, branch), is_step_to(root, names, at, step)

  claim is_above(branch, step)
}

proof fn step_is_settled(root: Account, names: [[u8]], at: Int, step: Step) {
  require is_step_to(root, names, at, step)

  claim is_settled(step)

  if member_at(root, names[..at]) is some(parent)
      and member_at(root, names[..at + 1]) is some(member) {
    prove parent.members.has(member)
    wants_no_more_than_its_demand(member)
    weights_are_within_shares(parent)
    portions_are_parts_of_the_pool(parent, member)
    if step.all_demand <= step.pool { plenty_meets_every_member(parent) }
  }
}

proof fn wants_no_more_than_its_demand(account: Account) {
  claim account.terms.wanted <= capped(account.terms.demand, account.terms.cap)

  prove every member in account.members { member.terms.wanted <= member.terms.demand } by {
    wants_no_more_than_its_demand(member)
  }
}

proof fn plenty_meets_every_member(branch: Account) {
  require branch.members.sum(member => member.terms.demand) <= branch.pool

  claim every member in branch.members { member.grant.hours == member.terms.wanted }

  prove every member in branch.members { member.terms.wanted <= member.terms.demand } by {
    wants_no_more_than_its_demand(member)
  }

  prove branch.members.sum(member => member.terms.wanted) <= branch.pool
}

// Nobody in the branch has any usage that counts against their weight.
internal spec fn discounts_nobody(branch: Account) -> Bool {
  branch.terms.usage == 0 or branch.terms.shares == 0 or branch.is_inside_zero_shares
}

internal proof fn weights_are_within_shares(branch: Account) {
  spec all_shares = branch.members.sum(member => member.terms.shares)
  spec all_weight = branch.members.sum(member => member.weight)
  claim all_weight <= all_shares * billion
  claim if discounts_nobody(branch) { all_weight == all_shares * billion }

  prove every member in branch.members { member.weight <= member.terms.shares * billion }
}

proof fn portions_are_parts_of_the_pool(branch: Account, member: Account) {
  require branch.members.has(member)

  claim if branch.members.any(each => each.grant.is_lifted) {
    0 < branch.pool and member.grant.portion <= branch.pool
  } else {
    member.grant.portion
      == branch.pool * member.weight / max(branch.members.sum(each => each.weight), 1)
  }

  spec set_aside = branch.members.sum(each => each.grant.set_aside())
  spec weight = branch.members.sum(each => if each.grant.is_lifted { 0 } else { each.weight })
  prove set_aside <= branch.allowance() <= branch.pool
  if not member.grant.is_lifted {
    part_grows(0, branch.pool - set_aside, member.weight, max(weight, 1))
  }

  if not branch.members.any(each => each.grant.is_lifted) {
    prove set_aside == 0 and weight == branch.members.sum(each => each.weight)
  }
}

// A part of more hours is no less, and is more by no more than they are.
proof fn part_grows(less: Int, more: Int, part: Int, whole: Int) {
  require 0 <= less <= more, 0 <= part <= whole, 0 < whole

  claim 0 <= less * part / whole <= more * part / whole <= less * part / whole + (more - less)
}

internal proof fn branches_hold_their_members(steps: Steps, at: Int) {
  require is_descent(steps), 0 <= at < steps.size
  decreases at

  claim every above in 0..at { steps[at].grant.hours <= steps[above].grant.hours }

  if at > 0 { branches_hold_their_members(steps, at - 1) }
}

// If the fork has hours for all, a member gets all that it can use, unless a cap above it is full.
internal proof fn only_a_cap_limits_plenty(steps: Steps, at: Int) {
  require is_descent(steps), 0 <= at < steps.size
  decreases at

  claim steps[0].pool < steps[0].all_demand
    or steps[at].grant.hours == steps[at].terms.wanted
    or any above in 0..at { steps[above].terms.cap == steps[above].grant.hours }

  if at > 0 { only_a_cap_limits_plenty(steps, at - 1) }
}
