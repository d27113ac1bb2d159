// Breaks a member's allowance into causes, which are the rows of an explanation's sum.
part proofs/breakdowns

import ./accounts { Account }
import ./units { most_hours }
import ./ways { Step, Steps, is_descent, leads_down, member_at }

pub type Cause = shares | usage | guarantees | demand | caps | borrowing | rounding

// An allowance as a sum. It starts with what shares alone would give the member from the fork's
// pool, and each later field is the change that one more rule makes.
pub data Breakdown {
  shares: Int,
  // This is a gain if its relatives have used more, for their entitlements, than it has.
  usage: Int,
  guarantees: Int = 0,  // The change from lifting it or its relatives to their guaranteed hours.
  demand: Int,          // The hours that it didn't ask for, as a loss.
  caps: Int,            // The hours that it asked for and a cap kept from it, as a loss.
  borrowing: Int,       // The net gain from loans, with any odd hours that came with them.
  rounding: Int,        // The gain from odd hours, if nothing was borrowed.
}

pub fn Breakdown.hours(self, cause: Cause) -> Int {
  match cause {
    :shares => @shares
    :usage => @usage
    :guarantees => @guarantees
    :demand => @demand
    :caps => @caps
    :borrowing => @borrowing
    :rounding => @rounding
  }
}

internal fn break_down(steps: Steps) -> Breakdown {
  proved require is_descent(steps)

  claim never panics
  claim result.total() == steps[steps.size - 1].grant.hours
  claim result.follows_the_rules(steps) and result.blames_only_what_happened(steps)
  claim every cause: Cause { -most_hours <= result.hours(cause) <= most_hours }

  var by_shares: Int = steps[0].pool, by_weight: Int = steps[0].pool
  var after_lifting: Int = steps[0].pool
  for at, step in steps {
    invariant by_shares == hours_by_shares(steps, at) and by_weight == hours_by_weight(steps, at)
    invariant after_lifting == hours_after_lifting(steps, at)

    proof hours_stay_in_the_pool(steps, at)
    proof hours_stay_in_the_pool(steps, at + 1)

    by_shares = part_of(by_shares, step.terms.shares, step.all_shares)
    by_weight = part_of(by_weight, step.weight, step.all_weight)
    after_lifting = if step.set_asides.is_empty() {
      part_of(after_lifting, step.weight, step.all_weight)
    } else {
      part_of(after_lifting, step.grant.portion, step.pool)
    }
  }

  proof hours_stay_in_the_pool(steps, steps.size)
  proof only_a_cap_leaves_less(steps, steps.size - 1)
  proof only_odd_hours_add_without_a_loan(steps, steps.size - 1)
  proof usage_is_the_only_discount(steps, steps.size)
  proof only_lifting_changes_the_part(steps, steps.size)

  // Lending never costs a member hours that it wants, so only a cap can leave it with less.
  member = steps[steps.size - 1]
  asked_for = Int(min(member.terms.demand, after_lifting))
  gain = member.grant.hours - asked_for
  has_borrowed = steps.any(step => step.grant.borrowed() > 0)
  Breakdown {
    shares: by_shares,
    usage: by_weight - by_shares,
    guarantees: after_lifting - by_weight,
    demand: asked_for - after_lifting,
    caps: min(gain, 0),
    borrowing: if has_borrowed { max(gain, 0) } else { 0 },
    rounding: if has_borrowed { 0 } else { max(gain, 0) },
  }
}

// The whole may be 0 too, where no sibling has shares.
fn part_of(hours: Int, part: Int, whole: i128) -> Int {
  if part == 0 { 0 } else { Int(i128(hours) * part / whole) }
}

pub spec fn Breakdown.total(self) -> Int {
  @shares + @usage + @guarantees + @demand + @caps + @borrowing + @rounding
}

// The causes are applied in order: shares, past usage, guarantees, demand, and then caps, loans or
// odd hours.
pub spec fn Breakdown.follows_the_rules(self, steps: Steps) -> Bool {
  member = steps[steps.size - 1]
  asked_for = min(hours_after_lifting(steps, steps.size), member.terms.demand)
  gain = max(member.grant.hours - asked_for, 0)
  @shares == hours_by_shares(steps, steps.size)
    and @shares + @usage == hours_by_weight(steps, steps.size)
    and @shares + @usage + @guarantees == hours_after_lifting(steps, steps.size)
    and @shares + @usage + @guarantees + @demand == asked_for
    and @caps == min(member.grant.hours - asked_for, 0)
    and @borrowing == (if steps.any(step => step.grant.borrowed() > 0) { gain } else { 0 })
    and @rounding == gain - @borrowing
}

// What's left of the fork's pool after the first `count` steps, if each takes its part by shares.
pub spec fn hours_by_shares(steps: Steps, count: Int) -> Int {
  if not 0 < count <= steps.size { return steps[0].pool }
  step = steps[count - 1]
  hours_by_shares(steps, count - 1) * step.terms.shares / max(step.all_shares, 1)
}

// The same, if each takes its part by weight.
pub spec fn hours_by_weight(steps: Steps, count: Int) -> Int {
  if not 0 < count <= steps.size { return steps[0].pool }
  step = steps[count - 1]
  hours_by_weight(steps, count - 1) * step.weight / max(step.all_weight, 1)
}

// The same, but taking its portion's part of the pool at each level where anyone was lifted.
pub spec fn hours_after_lifting(steps: Steps, count: Int) -> Int {
  if not 0 < count <= steps.size { return steps[0].pool }
  step = steps[count - 1]
  if step.set_asides.is_empty() {
    hours_after_lifting(steps, count - 1) * step.weight / max(step.all_weight, 1)
  } else {
    hours_after_lifting(steps, count - 1) * step.grant.portion / max(step.pool, 1)
  }
}

// The last causes take whatever is left, so this says that nothing else is hidden in them.
pub spec fn Breakdown.blames_only_what_happened(self, steps: Steps) -> Bool {
  member = steps[steps.size - 1]
  (@caps == 0 or has_met_a_cap(steps))
    and (@demand == 0 or has_met_a_cap(steps) or member.grant.hours == member.terms.demand)
    and (@demand == 0 or @borrowing + @rounding == 0)
    and (@usage >= 0 or steps[0].terms.usage > 0)
    and (@guarantees == 0 or steps.any(step => not step.set_asides.is_empty()))
    and @rounding <= steps.count(step => step.grant.has_odd_hour)
}

// A cap on the way is full, or those inside the member allow no more.
pub spec fn has_met_a_cap(steps: Steps) -> Bool {
  member = steps[steps.size - 1]
  steps.any(step => step.terms.cap == step.grant.hours)
    or member.grant.hours == member.terms.wanted < member.terms.demand
}
