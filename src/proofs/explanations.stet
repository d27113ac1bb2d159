// The steps behind the claims of `explain`.
part of explanations

proof fn full_cap_is_found(root: Account, names: [[u8]], steps: [Step], path: Text?) {
  spec full = steps.find_last_where(step => step.terms.cap == step.grant.hours)

  require leads_down(root, names, 0, steps)
  require if full is some(at) {
    path is some(named) and named == steps[..at + 1].map(step => step.terms.name).join("/")
  } else {
    path is none
  }

  claim is_lowest_full_cap(root, names, path)

  prove every at, step in steps {
    step.terms.name == names[at]
      and is_at_cap(root, names[..at + 1]) == (step.terms.cap == step.grant.hours)
  }

  if full is some(at) {
    prove steps[..at + 1].map(step => step.terms.name) == names[..at + 1]
  }
}

proof fn members_discount_nobody(branch: Account, member: Account) {
  require branch.members.has(member), ways.discounts_nobody(branch)

  claim ways.discounts_nobody(member)
}

proof fn zero_shares_reach_down(root: Account, names: [[u8]], depth: Int) {
  require 0 <= depth < names.size
  decreases depth

  claim if meets_zero_shares(root, names, depth)
      and member_at(root, names[..depth + 1]) is some(member) {
    member.is_inside_zero_shares
  }

  if depth > 0 { zero_shares_reach_down(root, names, depth - 1) }
}

proof fn usage_is_not_named_inside_zero_shares(
  root: Account,
  names: [[u8]],
  depth: Int,
  explanation: Explanation,
) {
  require 0 <= depth, leads_down(root, names, depth, explanation.first.steps)

  claim if meets_zero_shares(root, names, depth) {
    explanation.main_cause() != :usage
      and member_at(root, names[..depth]) is some(fork)
      and ways.discounts_nobody(fork)
  }

  zero_shares_reach_down(root, names, depth)
  prove ways.is_step_to(root, names, depth, explanation.first.steps[0])
}

// What a step leaves of so many hours, after any lifting.
spec fn part_after_lifting(hours: Int, step: Step) -> Int {
  if step.set_asides.is_empty() {
    hours * step.weight / max(step.all_weight, 1)
  } else {
    hours * step.grant.portion / max(step.pool, 1)
  }
}

proof fn part_after_lifting_grows(less: Int, more: Int, step: Step) {
  require 0 <= less <= more, ways.is_settled(step)

  claim 0
    <= part_after_lifting(less, step)
    <= part_after_lifting(more, step)
    <= part_after_lifting(less, step) + (more - less)
  claim part_after_lifting(0, step) == 0
    and part_after_lifting(step.pool, step) == step.grant.portion
}

proof fn only_lifting_changes_the_part(steps: Steps, count: Int) {
  require 0 <= count <= steps.size
  decreases count

  claim if every step in steps { step.set_asides.is_empty() } {
    hours_after_lifting(steps, count) == hours_by_weight(steps, count)
  }

  if count > 0 { only_lifting_changes_the_part(steps, count - 1) }
}

proof fn hours_stay_in_the_pool(steps: Steps, count: Int) {
  require is_descent(steps), 0 <= count <= steps.size
  decreases count

  claim 0 <= hours_by_shares(steps, count) <= steps[0].pool
  claim 0 <= hours_by_weight(steps, count) <= steps[0].pool
  claim 0 <= hours_after_lifting(steps, count) <= steps[0].pool

  if count > 0 {
    spec step = steps[count - 1]
    hours_stay_in_the_pool(steps, count - 1)
    part_after_lifting_grows(0, hours_after_lifting(steps, count - 1), step)
  }
}

// A member gets what it can use of its hours after lifting, unless a cap above it is full.
proof fn only_a_cap_leaves_less(steps: Steps, at: Int) {
  require is_descent(steps), 0 <= at < steps.size
  decreases at

  spec step = steps[at]
  claim step.grant.hours >= min(step.terms.wanted, hours_after_lifting(steps, at + 1))
    or any above in 0..at { steps[above].terms.cap == steps[above].grant.hours }

  if at > 0 { only_a_cap_leaves_less(steps, at - 1) }
  hours_stay_in_the_pool(steps, at)  // The part that reaches this step isn't negative.

  // If those hours fit its parent's pool, its part of them fits its portion.
  part_after_lifting_grows(min(hours_after_lifting(steps, at), step.pool), step.pool, step)
}

// If the fork has hours for all, a member gets all that it can use, unless a cap above it is full.
proof fn only_a_cap_limits_plenty(steps: Steps, at: Int) {
  require is_descent(steps), 0 <= at < steps.size
  decreases at

  claim steps[0].pool < steps[0].all_demand
    or steps[at].grant.hours == steps[at].terms.wanted
    or any above in 0..at { steps[above].terms.cap == steps[above].grant.hours }

  if at > 0 { only_a_cap_limits_plenty(steps, at - 1) }
}

proof fn only_odd_hours_add_without_a_loan(steps: Steps, at: Int) {
  require is_descent(steps), 0 <= at < steps.size
  decreases at

  spec step = steps[at]
  claim if every each in steps { each.grant.borrowed() == 0 } {
    max(step.grant.portion, step.grant.hours)
      <= hours_after_lifting(steps, at + 1) + steps[..at + 1].count(each => each.grant.has_odd_hour)
  }

  if at > 0 { only_odd_hours_add_without_a_loan(steps, at - 1) }
  hours_stay_in_the_pool(steps, at)
  spec hours = hours_after_lifting(steps, at)
  part_after_lifting_grows(min(hours, step.pool), max(hours, step.pool), step)
}

proof fn larger_part_of_more(
  less: Int,
  more: Int,
  small: Int,
  small_whole: Int,
  large: Int,
  large_whole: Int,
) {
  require 0 <= less <= more, 0 < small <= small_whole, 0 < large <= large_whole
  require small * large_whole <= large * small_whole

  claim less * small / small_whole <= more * large / large_whole

  prove less * small / small_whole * large_whole <= less * large
}

// A side with no usage of its own can only gain from its relatives'.
proof fn usage_is_the_only_discount(steps: Steps, count: Int) {
  require is_descent(steps), 0 <= count <= steps.size
  decreases count

  claim if steps[0].terms.usage == 0 {
    hours_by_shares(steps, count) <= hours_by_weight(steps, count)
      and every at in 0..count { steps[at].terms.usage == 0 }
  }

  if count > 0 and steps[0].terms.usage == 0 {
    spec step = steps[count - 1]
    usage_is_the_only_discount(steps, count - 1)
    hours_stay_in_the_pool(steps, count - 1)
    prove step.terms.usage == 0 and ways.is_settled(step)
  }
}

proof fn no_usage_is_no_cause(root: Account, names: [[u8]], depth: Int, steps: Steps) {
  require 0 <= depth, leads_down(root, names, depth, steps), is_descent(steps)

  claim if member_at(root, names[..depth]) is some(fork) and ways.discounts_nobody(fork) {
    hours_by_weight(steps, steps.size) == hours_by_shares(steps, steps.size)
  }

  if member_at(root, names[..depth]) is some(fork) and ways.discounts_nobody(fork) {
    weights_follow_shares(root, names, depth, steps, steps.size)
  }
}

proof fn weights_follow_shares(root: Account, names: [[u8]], depth: Int, steps: Steps, count: Int) {
  require 0 <= depth, leads_down(root, names, depth, steps), is_descent(steps)
  require member_at(root, names[..depth]) is some(fork) and ways.discounts_nobody(fork)
  require 0 <= count <= steps.size
  decreases count

  claim member_at(root, names[..depth + count]) is some(member) and ways.discounts_nobody(member)
  claim hours_by_weight(steps, count) == hours_by_shares(steps, count)

  if count > 0 {
    spec step = steps[count - 1]
    spec hours = hours_by_shares(steps, count - 1)
    weights_follow_shares(root, names, depth, steps, count - 1)
    hours_stay_in_the_pool(steps, count - 1)
    if member_at(root, names[..depth + count - 1]) is some(parent) {
      ways.weights_are_within_shares(parent)
      if member_at(root, names[..depth + count]) is some(member) {
        members_discount_nobody(parent, member)
      }
    }

    if step.terms.shares > 0 {
      larger_part_of_more(
        hours, hours, step.terms.shares, step.all_shares, step.weight, step.all_weight,
      )
      larger_part_of_more(
        hours, hours, step.weight, step.all_weight, step.terms.shares, step.all_shares,
      )
    }
  }
}
