// The steps behind the claims of `explain`.
part of explanations

proof fn nobody_is_below_nobody(root: Account, names: [[u8]], depth: Int) {
  require 0 <= depth <= names.size
  decreases names.size

  claim if member_at(root, names[..depth]) is none { member_at(root, names) is none }

  if depth < names.size { nobody_is_below_nobody(root, names[..names.size - 1], depth) }
}

proof fn path_reads_back(root: Account, path: Str, steps: [Step]) {
  require leads_down(root, path.parts('/'), 0, steps)

  spec names = path.parts('/')
  claim every at, step in steps { step.terms.name == names[at] }
  claim steps.map(step => step.terms.name).join("/") == path
  claim names.join("/") == path

  parts_rejoin(path, names, "/")
}

proof fn full_cap_is_found(root: Account, names: [[u8]], steps: [Step], path: Text?) {
  spec full = steps.find_last_where(step => step.terms.cap == step.grant.hours)

  require leads_down(root, names, 0, steps)
  require if full is some(at) {
    path is some(named) and named == steps[..at + 1].map(step => step.terms.name).join("/")
  } else {
    path is none
  }

  claim is_lowest_full_cap(root, names, path)

  prove every at, step in steps {
    step.terms.name == names[at]
      and is_at_cap(root, names[..at + 1]) == (step.terms.cap == step.grant.hours)
  }

  if full is some(at) {
    prove steps[..at + 1].map(step => step.terms.name) == names[..at + 1]
  }
}

// What the claims of an Account say of one of its members.
spec fn is_settled(step: Step) -> Bool {
  step.terms.shares <= step.all_shares
    and step.weight <= step.all_weight <= step.all_shares * billion
    and (step.weight == 0) == (step.terms.shares == 0)
    and (not step.grant.is_lifted or not step.set_asides.is_empty())
    and (step.terms.usage > 0 or step.weight == step.terms.shares * billion)
    and if step.set_asides.is_empty() {
      step.grant.portion == step.pool * step.weight / max(step.all_weight, 1)
    } else {
      0 < step.pool and step.grant.portion <= step.pool
    }
    and step.grant.adds_up()
    and min(step.terms.wanted, step.grant.portion) <= step.grant.hours <= step.terms.wanted
    and step.terms.wanted <= capped(step.terms.demand, step.terms.cap)
    and (step.pool < step.all_demand or step.grant.hours == step.terms.wanted)
}

// What they say of the branch and that member together.
spec fn is_above(branch: Step, member: Step) -> Bool {
  member.pool == capped(max(branch.grant.portion, branch.grant.hours), branch.terms.cap)
    and member.terms.usage <= branch.terms.usage
    and member.grant.hours <= branch.grant.hours
    and (branch.grant.hours < branch.terms.wanted
      or branch.terms.cap == branch.grant.hours
      or member.grant.hours == member.terms.wanted)
}

spec fn is_descent(steps: [Step]) -> Bool {
  (every step in steps { is_settled(step) })
    and every at in 1..steps.size { is_above(steps[at - 1], steps[at]) }
}

proof fn wants_no_more_than_its_demand(account: Account) {
  claim account.terms.wanted <= capped(account.terms.demand, account.terms.cap)

  prove every member in account.members { member.terms.wanted <= member.terms.demand } by {
    wants_no_more_than_its_demand(member)
  }
}

proof fn plenty_meets_every_member(branch: Account) {
  require branch.members.sum(member => member.terms.demand) <= branch.pool

  claim every member in branch.members { member.grant.hours == member.terms.wanted }

  prove every member in branch.members { member.terms.wanted <= member.terms.demand } by {
    wants_no_more_than_its_demand(member)
  }

  prove branch.members.sum(member => member.terms.wanted) <= branch.pool
}

// Nobody in the branch has any usage that counts against their weight.
spec fn discounts_nobody(branch: Account) -> Bool {
  branch.terms.usage == 0 or branch.terms.shares == 0 or branch.is_inside_zero_shares
}

proof fn members_discount_nobody(branch: Account, member: Account) {
  require branch.members.has(member), discounts_nobody(branch)

  claim discounts_nobody(member)
}

proof fn zero_shares_reach_down(root: Account, names: [[u8]], depth: Int) {
  require 0 <= depth < names.size
  decreases depth

  claim if meets_zero_shares(root, names, depth)
      and member_at(root, names[..depth + 1]) is some(member) {
    member.is_inside_zero_shares
  }

  if depth > 0 { zero_shares_reach_down(root, names, depth - 1) }
}

proof fn usage_is_not_named_inside_zero_shares(
  root: Account,
  names: [[u8]],
  depth: Int,
  explanation: Explanation,
) {
  require 0 <= depth, leads_down(root, names, depth, explanation.first.steps)

  claim if meets_zero_shares(root, names, depth) {
    explanation.main_cause() != :usage
      and member_at(root, names[..depth]) is some(fork)
      and discounts_nobody(fork)
  }

  zero_shares_reach_down(root, names, depth)
  prove is_step_to(root, names, depth, explanation.first.steps[0])
}

proof fn weights_are_within_shares(branch: Account) {
  spec all_shares = branch.members.sum(member => member.terms.shares)
  spec all_weight = branch.members.sum(member => member.weight)
  claim all_weight <= all_shares * billion
  claim if discounts_nobody(branch) { all_weight == all_shares * billion }

  prove every member in branch.members { member.weight <= member.terms.shares * billion }
}

proof fn portions_are_parts_of_the_pool(branch: Account, member: Account) {
  require branch.members.has(member)

  claim if branch.members.any(each => each.grant.is_lifted) {
    0 < branch.pool and member.grant.portion <= branch.pool
  } else {
    member.grant.portion
      == branch.pool * member.weight / max(branch.members.sum(each => each.weight), 1)
  }

  spec set_aside = branch.members.sum(each => each.grant.set_aside())
  spec weight = branch.members.sum(each => if each.grant.is_lifted { 0 } else { each.weight })
  prove set_aside <= branch.allowance() <= branch.pool
  if not member.grant.is_lifted {
    part_grows(0, branch.pool - set_aside, member.weight, max(weight, 1))
  }

  if not branch.members.any(each => each.grant.is_lifted) {
    prove set_aside == 0 and weight == branch.members.sum(each => each.weight)
  }
}

proof fn step_is_settled(root: Account, names: [[u8]], at: Int, step: Step) {
  require is_step_to(root, names, at, step)

  claim is_settled(step)

  if member_at(root, names[..at]) is some(parent)
      and member_at(root, names[..at + 1]) is some(member) {
    prove parent.members.has(member)
    wants_no_more_than_its_demand(member)
    weights_are_within_shares(parent)
    portions_are_parts_of_the_pool(parent, member)
    if step.all_demand <= step.pool { plenty_meets_every_member(parent) }
  }
}

proof fn step_is_above(root: Account, names: [[u8]], at: Int, branch: Step, step: Step) {
  require is_step_to(root, names, at - 1, branch), is_step_to(root, names, at, step)

  claim is_above(branch, step)
}

proof fn lineage_is_a_descent(root: Account, names: [[u8]], steps: [Step], depth: Int) {
  require leads_down(root, names, 0, steps), 0 <= depth <= steps.size

  claim is_descent(steps[depth..])

  prove every at, step in steps { is_settled(step) } by { step_is_settled(root, names, at, step) }
  prove every at in 1..steps.size { is_above(steps[at - 1], steps[at]) } by {
    step_is_above(root, names, at, steps[at - 1], steps[at])
  }
}

proof fn branches_hold_their_members(steps: Steps, at: Int) {
  require is_descent(steps), 0 <= at < steps.size
  decreases at

  claim every above in 0..at { steps[at].grant.hours <= steps[above].grant.hours }

  if at > 0 { branches_hold_their_members(steps, at - 1) }
}

// A part of more hours is no less, and is more by no more than they are.
proof fn part_grows(less: Int, more: Int, part: Int, whole: Int) {
  require 0 <= less <= more, 0 <= part <= whole, 0 < whole

  claim 0 <= less * part / whole <= more * part / whole <= less * part / whole + (more - less)
}

// What a step leaves of so many hours, after any lifting.
spec fn part_after_lifting(hours: Int, step: Step) -> Int {
  if step.set_asides.is_empty() {
    hours * step.weight / max(step.all_weight, 1)
  } else {
    hours * step.grant.portion / max(step.pool, 1)
  }
}

proof fn part_after_lifting_grows(less: Int, more: Int, step: Step) {
  require 0 <= less <= more, is_settled(step)

  claim 0
    <= part_after_lifting(less, step)
    <= part_after_lifting(more, step)
    <= part_after_lifting(less, step) + (more - less)
  claim part_after_lifting(0, step) == 0
    and part_after_lifting(step.pool, step) == step.grant.portion
}

proof fn only_lifting_changes_the_part(steps: Steps, count: Int) {
  require 0 <= count <= steps.size
  decreases count

  claim if every step in steps { step.set_asides.is_empty() } {
    hours_after_lifting(steps, count) == hours_by_weight(steps, count)
  }

  if count > 0 { only_lifting_changes_the_part(steps, count - 1) }
}

proof fn hours_stay_in_the_pool(steps: Steps, count: Int) {
  require is_descent(steps), 0 <= count <= steps.size
  decreases count

  claim 0 <= hours_by_shares(steps, count) <= steps[0].pool
  claim 0 <= hours_by_weight(steps, count) <= steps[0].pool
  claim 0 <= hours_after_lifting(steps, count) <= steps[0].pool

  if count > 0 {
    spec step = steps[count - 1]
    hours_stay_in_the_pool(steps, count - 1)
    part_after_lifting_grows(0, hours_after_lifting(steps, count - 1), step)
  }
}

// A member gets what it can use of its hours after lifting, unless a cap above it is full.
proof fn only_a_cap_leaves_less(steps: Steps, at: Int) {
  require is_descent(steps), 0 <= at < steps.size
  decreases at

  spec step = steps[at]
  claim step.grant.hours >= min(step.terms.wanted, hours_after_lifting(steps, at + 1))
    or any above in 0..at { steps[above].terms.cap == steps[above].grant.hours }

  if at > 0 { only_a_cap_leaves_less(steps, at - 1) }
  hours_stay_in_the_pool(steps, at)  // The part that reaches this step isn't negative.

  // If those hours fit its parent's pool, its part of them fits its portion.
  part_after_lifting_grows(min(hours_after_lifting(steps, at), step.pool), step.pool, step)
}

// If the fork has hours for all, a member gets all that it can use, unless a cap above it is full.
proof fn only_a_cap_limits_plenty(steps: Steps, at: Int) {
  require is_descent(steps), 0 <= at < steps.size
  decreases at

  claim steps[0].pool < steps[0].all_demand
    or steps[at].grant.hours == steps[at].terms.wanted
    or any above in 0..at { steps[above].terms.cap == steps[above].grant.hours }

  if at > 0 { only_a_cap_limits_plenty(steps, at - 1) }
}

proof fn only_odd_hours_add_without_a_loan(steps: Steps, at: Int) {
  require is_descent(steps), 0 <= at < steps.size
  decreases at

  spec step = steps[at]
  claim if every each in steps { each.grant.borrowed() == 0 } {
    max(step.grant.portion, step.grant.hours)
      <= hours_after_lifting(steps, at + 1) + steps[..at + 1].count(each => each.grant.has_odd_hour)
  }

  if at > 0 { only_odd_hours_add_without_a_loan(steps, at - 1) }
  hours_stay_in_the_pool(steps, at)
  spec hours = hours_after_lifting(steps, at)
  part_after_lifting_grows(min(hours, step.pool), max(hours, step.pool), step)
}

proof fn larger_part_of_more(
  less: Int,
  more: Int,
  small: Int,
  small_whole: Int,
  large: Int,
  large_whole: Int,
) {
  require 0 <= less <= more, 0 < small <= small_whole, 0 < large <= large_whole
  require small * large_whole <= large * small_whole

  claim less * small / small_whole <= more * large / large_whole

  prove less * small / small_whole * large_whole <= less * large
}

// A side with no usage of its own can only gain from its relatives'.
proof fn usage_is_the_only_discount(steps: Steps, count: Int) {
  require is_descent(steps), 0 <= count <= steps.size
  decreases count

  claim if steps[0].terms.usage == 0 {
    hours_by_shares(steps, count) <= hours_by_weight(steps, count)
      and every at in 0..count { steps[at].terms.usage == 0 }
  }

  if count > 0 and steps[0].terms.usage == 0 {
    spec step = steps[count - 1]
    usage_is_the_only_discount(steps, count - 1)
    hours_stay_in_the_pool(steps, count - 1)
    prove step.terms.usage == 0 and is_settled(step)
  }
}

proof fn no_usage_is_no_cause(root: Account, names: [[u8]], depth: Int, steps: Steps) {
  require 0 <= depth, leads_down(root, names, depth, steps), is_descent(steps)

  claim if member_at(root, names[..depth]) is some(fork) and discounts_nobody(fork) {
    hours_by_weight(steps, steps.size) == hours_by_shares(steps, steps.size)
  }

  if member_at(root, names[..depth]) is some(fork) and discounts_nobody(fork) {
    weights_follow_shares(root, names, depth, steps, steps.size)
  }
}

proof fn weights_follow_shares(root: Account, names: [[u8]], depth: Int, steps: Steps, count: Int) {
  require 0 <= depth, leads_down(root, names, depth, steps), is_descent(steps)
  require member_at(root, names[..depth]) is some(fork) and discounts_nobody(fork)
  require 0 <= count <= steps.size
  decreases count

  claim member_at(root, names[..depth + count]) is some(member) and discounts_nobody(member)
  claim hours_by_weight(steps, count) == hours_by_shares(steps, count)

  if count > 0 {
    spec step = steps[count - 1]
    spec hours = hours_by_shares(steps, count - 1)
    weights_follow_shares(root, names, depth, steps, count - 1)
    hours_stay_in_the_pool(steps, count - 1)
    if member_at(root, names[..depth + count - 1]) is some(parent) {
      weights_are_within_shares(parent)
      if member_at(root, names[..depth + count]) is some(member) {
        members_discount_nobody(parent, member)
      }
    }

    if step.terms.shares > 0 {
      larger_part_of_more(
        hours, hours, step.terms.shares, step.all_shares, step.weight, step.all_weight,
      )
      larger_part_of_more(
        hours, hours, step.weight, step.all_weight, step.terms.shares, step.all_shares,
      )
    }
  }
}
