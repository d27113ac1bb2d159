// The steps behind the claims of `break_down`, and those of `explain` on the row for past usage.
part of breakdowns

// What a step leaves of so many hours, after any lifting.
spec fn part_after_lifting(hours: Int, step: Step) -> Int {
  if step.set_asides.is_empty() {
    hours * step.weight / max(step.all_weight, 1)
  } else {
    hours * step.grant.portion / max(step.pool, 1)
  }
}

proof fn part_after_lifting_grows(less: Int, more: Int, step: Step) {
  require 0 <= less <= more, ways.is_settled(step)

  claim 0
    <= part_after_lifting(less, step)
    <= part_after_lifting(more, step)
    <= part_after_lifting(less, step) + (more - less)
  claim part_after_lifting(0, step) == 0
    and part_after_lifting(step.pool, step) == step.grant.portion
}

proof fn only_lifting_changes_the_part(steps: Steps, count: Int) {
  require 0 <= count <= steps.size
  decreases count

  claim if every step in steps { step.set_asides.is_empty() } {
    hours_after_lifting(steps, count) == hours_by_weight(steps, count)
  }

  if count > 0 { only_lifting_changes_the_part(steps, count - 1) }
}

proof fn hours_stay_in_the_pool(steps: Steps, count: Int) {
  require is_descent(steps), 0 <= count <= steps.size
  decreases count

  claim 0 <= hours_by_shares(steps, count) <= steps[0].pool
  claim 0 <= hours_by_weight(steps, count) <= steps[0].pool
  claim 0 <= hours_after_lifting(steps, count) <= steps[0].pool

  if count > 0 {
    spec step = steps[count - 1]
    hours_stay_in_the_pool(steps, count - 1)
    part_after_lifting_grows(0, hours_after_lifting(steps, count - 1), step)
  }
}

// A member gets what it can use of its hours after lifting, unless a cap above it is full.
proof fn only_a_cap_leaves_less(steps: Steps, at: Int) {
  require is_descent(steps), 0 <= at < steps.size
  decreases at

  spec step = steps[at]
  claim step.grant.hours >= min(step.terms.wanted, hours_after_lifting(steps, at + 1))
    or any above in 0..at { steps[above].terms.cap == steps[above].grant.hours }

  if at > 0 { only_a_cap_leaves_less(steps, at - 1) }
  hours_stay_in_the_pool(steps, at)  // The part that reaches this step isn't negative.

  // If those hours fit its parent's pool, its part of them fits its portion.
  part_after_lifting_grows(min(hours_after_lifting(steps, at), step.pool), step.pool, step)
}

proof fn only_odd_hours_add_without_a_loan(steps: Steps, at: Int) {
  require is_descent(steps), 0 <= at < steps.size
  decreases at

  spec step = steps[at]
  claim if every each in steps { each.grant.borrowed() == 0 } {
    max(step.grant.portion, step.grant.hours)
      <= hours_after_lifting(steps, at + 1) + steps[..at + 1].count(each => each.grant.has_odd_hour)
  }

  if at > 0 { only_odd_hours_add_without_a_loan(steps, at - 1) }
  hours_stay_in_the_pool(steps, at)
  spec hours = hours_after_lifting(steps, at)
  part_after_lifting_grows(min(hours, step.pool), max(hours, step.pool), step)
}

// A side with no usage of its own can only gain from its relatives'.
proof fn usage_is_the_only_discount(steps: Steps, count: Int) {
  require is_descent(steps), 0 <= count <= steps.size
  decreases count

  claim if steps[0].terms.usage == 0 {
    hours_by_shares(steps, count) <= hours_by_weight(steps, count)
      and every at in 0..count { steps[at].terms.usage == 0 }
  }

  if count > 0 and steps[0].terms.usage == 0 {
    spec step = steps[count - 1]
    usage_is_the_only_discount(steps, count - 1)
    hours_stay_in_the_pool(steps, count - 1)
    prove step.terms.usage == 0 and ways.is_settled(step)
  }
}

internal proof fn no_usage_is_no_cause(root: Account, names: [[u8]], depth: Int, steps: Steps) {
  require 0 <= depth, leads_down(root, names, depth, steps), is_descent(steps)

  claim if member_at(root, names[..depth]) is some(fork) and ways.discounts_nobody(fork) {
    hours_by_weight(steps, steps.size) == hours_by_shares(steps, steps.size)
  }

  if member_at(root, names[..depth]) is some(fork) and ways.discounts_nobody(fork) {
    weights_follow_shares(root, names, depth, steps, steps.size)
  }
}

proof fn weights_follow_shares(root: Account, names: [[u8]], depth: Int, steps: Steps, count: Int) {
  require 0 <= depth, leads_down(root, names, depth, steps), is_descent(steps)
  require member_at(root, names[..depth]) is some(fork) and ways.discounts_nobody(fork)
  require 0 <= count <= steps.size
  decreases count

  claim member_at(root, names[..depth + count]) is some(member) and ways.discounts_nobody(member)
  claim hours_by_weight(steps, count) == hours_by_shares(steps, count)

  if count > 0 {
    spec step = steps[count - 1]
    spec hours = hours_by_shares(steps, count - 1)
    weights_follow_shares(root, names, depth, steps, count - 1)
    hours_stay_in_the_pool(steps, count - 1)
    if member_at(root, names[..depth + count - 1]) is some(parent) {
      ways.weights_are_within_shares(parent)
      if member_at(root, names[..depth + count]) is some(member) {
        members_discount_nobody(parent, member)
      }
    }

    if step.terms.shares > 0 {
      larger_part_of_more(
        hours, hours, step.terms.shares, step.all_shares, step.weight, step.all_weight,
      )
      larger_part_of_more(
        hours, hours, step.weight, step.all_weight, step.terms.shares, step.all_shares,
      )
    }
  }
}

proof fn members_discount_nobody(branch: Account, member: Account) {
  require branch.members.has(member), ways.discounts_nobody(branch)

  claim ways.discounts_nobody(member)
}

proof fn larger_part_of_more(
  less: Int,
  more: Int,
  small: Int,
  small_whole: Int,
  large: Int,
  large_whole: Int,
) {
  require 0 <= less <= more, 0 < small <= small_whole, 0 < large <= large_whole
  require small * large_whole <= large * small_whole

  claim less * small / small_whole <= more * large / large_whole

  prove less * small / small_whole * large_whole <= less * large
}
