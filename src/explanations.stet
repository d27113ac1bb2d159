// Explains why two members of the tree get different allowances, from where their branches part.
part proofs/explanations

import ./accounts { Account, NotAMachine }
import ./breakdowns { Breakdown, Cause, has_met_a_cap, hours_after_lifting }
import ./units { Hours, most_hours }
import ./ways { SetAside, Step, Steps, is_descent, leads_down, member_at, path_of }

pub data Explanation {
  machine: Text,
  fork: Text,  // The path of the lowest branch that holds both, or "" if only the machine does.
  first: Side,
  second: Side,
}

// The way down from the fork to one of the two members.
pub type Side {
  pub readonly path: Text,
  pub readonly steps: Steps,
  pub readonly breakdown: Breakdown,
  // The path of the lowest member at its cap on the way here, even above the fork.
  pub readonly full_cap: Text?,
}
  claim is_descent(@steps)
  claim @breakdown.total() == @steps[@steps.size - 1].grant.hours
  claim @breakdown.follows_the_rules(@steps)
  claim @breakdown.blames_only_what_happened(@steps)
  claim every cause: Cause { -most_hours <= @breakdown.hours(cause) <= most_hours }

pub fn Side.member(self) -> read Step { @steps[@steps.size - 1] }

pub fn Side.allowance(self) -> Hours { @member().grant.hours }

// Whether its own cap, those inside it or one above it would let it have no more, at any weight.
fn Side.has_all_that_caps_allow(self) -> Bool {
  @allowance() == @member().terms.wanted or @steps.any(step => step.terms.cap == @allowance())
}

// Whether the member, or a branch on its way below the fork, has 0 shares.
fn Side.passes_zero_shares(self) -> Bool { @steps.any(step => step.terms.shares == 0) }

// Whether the lowest member on its way that was lifted or borrowed hours is one that was lifted.
fn Side.rests_on_a_guarantee(self) -> Bool {
  claim result == is_lifted_with_no_loan_below(self)

  lowest = @steps.find_last_where(step => step.grant.is_lifted or step.grant.borrowed() > 0)
  lowest is some(at) and @steps[at].grant.is_lifted
}

fn Side.hours_after_lifting(self) -> Int {
  @breakdown.shares + @breakdown.usage + @breakdown.guarantees
}

// Whether its hours after lifting cover its demand, or the fork has hours for everyone's.
fn Side.would_be_met_without_caps(self) -> Bool {
  @hours_after_lifting() >= @member().terms.demand or @steps[0].pool >= @steps[0].all_demand
}

// How many more hours the first gets than the second, which may be negative.
pub fn Explanation.difference(self) -> Int { @first.allowance() - @second.allowance() }

// What was set aside below the fork for the members on either way down, and for their siblings.
// It's in the plan's order.
pub fn Explanation.set_asides(self) -> List<SetAside> {
  // The two first steps have the same siblings.
  steps = @first.steps + @second.steps[1..]
  steps.flat_map(step => step.set_asides).sorted_by(set_aside => set_aside.place[..])
}

// The part of the difference that one cause accounts for.
pub fn Explanation.difference_from(self, cause: Cause) -> Int {
  @first.breakdown.hours(cause) - @second.breakdown.hours(cause)
}

pub proof fn causes_add_up_to_the_difference(explanation: Explanation) {
  claim Cause.all.sum(cause => explanation.difference_from(cause)) == explanation.difference()
}

// The side with fewer hours.
fn Explanation.lesser(self) -> read Side {
  claim identical(result, if @first.allowance() < @second.allowance() { @first } else { @second })

  if @difference() < 0 { @first } else { @second }
}

fn Explanation.greater(self) -> read Side {
  claim identical(result, if @first.allowance() < @second.allowance() { @second } else { @first })

  if @difference() < 0 { @second } else { @first }
}

// How far one cause's row favors the greater.
fn Explanation.lead_from(self, cause: Cause) -> Int {
  @greater().breakdown.hours(cause) - @lesser().breakdown.hours(cause)
}

// Whether the hours that the lesser asked for and didn't get are half of the difference or more.
fn Explanation.is_mostly_shortfall(self) -> Bool {
  shortfall = @lesser().member().terms.demand - @lesser().allowance()
  shortfall >= @difference().abs() - shortfall
}

// Why the one with fewer hours has fewer, or none if they have the same.
pub fn Explanation.main_cause(self) -> Cause? {
  spec lesser = @lesser()
  spec greater = @greater()
  spec terms = lesser.member().terms
  spec only_lesser_has_no_shares = (any step in lesser.steps { step.terms.shares == 0 })
    and every step in greater.steps { step.terms.shares > 0 }
  spec neither_has_usage = lesser.steps[0].terms.usage + greater.steps[0].terms.usage == 0
  spec are_inside_zero_shares = @first.steps[0].is_inside_zero_shares
  claim never panics
  claim (result is none) == (@first.allowance() == @second.allowance())
  claim if result is some(main) {
    if (neither_has_usage or are_inside_zero_shares or only_lesser_has_no_shares)
        and main == :shares {
      is_pointed_to(lesser, greater, :shares) or is_pointed_to(lesser, greater, :usage)
    } else {
      is_pointed_to(lesser, greater, main)
    }
  }

  // Usage is blamed only if one of the two branches that part at the fork has some. Most of its row
  // may still come from a third member's.
  claim if result == :usage {
    @first.steps[0].terms.usage > 0 or @second.steps[0].terms.usage > 0
  }

  // It isn't blamed where 0 shares would leave just the lesser behind, whatever had been used.
  claim if only_lesser_has_no_shares { result != :usage }

  // Or where it changes no weight, since the fork or a branch above it has 0 shares.
  claim if are_inside_zero_shares { result != :usage }

  // Demand is blamed only on one that asked for less than the other was given.
  claim if result == :demand { terms.demand < greater.allowance() }

  // A cap is blamed only if one stands in its way.
  claim if result == :caps {
    lesser.allowance() < terms.demand and has_met_a_cap(lesser.steps)
  }

  // And only if all that it asked for would close at least half of the difference.
  claim if result == :caps {
    greater.allowance() - terms.demand <= terms.demand - lesser.allowance()
  }

  // How the hours were divided is blamed only if it left the lesser short, with room under every
  // cap.
  claim if result is some(main) and main != :demand and main != :caps { is_outweighed(lesser) }

  // Siblings borrow from the same lenders by weight, so a loan is never what parts them.
  claim if lesser.steps.size == 1 { result != :borrowing }

  // Guaranteed hours don't depend on a loan, so they're never put down to one.
  claim if greater.member().grant.is_lifted or is_lifted_with_no_loan_below(greater) {
    result != :borrowing
  }

  // Guarantees are blamed only if somebody on or beside either way down was lifted.
  claim if result == :guarantees {
    @first.steps.any(step => not step.set_asides.is_empty())
      or @second.steps.any(step => not step.set_asides.is_empty())
  }

  // Two lifted members get just their guaranteed hours, so no way of dividing the rest is blamed.
  claim if @first.member().grant.is_lifted and @second.member().grant.is_lifted {
    result is none | some(:guarantees | :demand | :caps)
  }

  // Rounding is blamed only if the greater, or a branch on its way, got an odd hour.
  claim if result == :rounding { greater.steps.any(step => step.grant.has_odd_hour) }

  proof ways.branches_hold_their_members(lesser.steps, lesser.steps.size - 1)
  proof ways.only_a_cap_limits_plenty(lesser.steps, lesser.steps.size - 1)

  @verdict()?.cause
}

// Whether the main cause is shares, usage, guarantees or a cap that acts through the hours that
// each could borrow. Then the largest row is the borrowed one, and not the main cause's own.
pub fn Explanation.is_through_borrowing(self) -> Bool {
  claim never panics
  claim result
    == (@main_cause() is some(:shares | :usage | :guarantees | :caps)
      and is_outweighed(@lesser())
      and not are_both_lifted(@lesser(), @greater())
      and is_largest_row(@lesser(), @greater(), :borrowing)
      and not is_behind_the_borrowing(@lesser(), @greater(), :borrowing))

  @verdict() is some(verdict) and verdict.is_through_borrowing
}

data Verdict { cause: Cause, is_through_borrowing: Bool }

fn directly(cause: Cause) -> Verdict { Verdict { cause, is_through_borrowing: false } }

fn through_borrowing(cause: Cause) -> Verdict { Verdict { cause, is_through_borrowing: true } }

// Follows the rule in NOTES.md, in its order. The first step that applies gives the final answer.
fn Explanation.verdict(self) -> Verdict? {
  if @difference() == 0 { return none }

  // No weight could have given the lesser more.
  lesser = @lesser()
  if lesser.has_all_that_caps_allow() or lesser.would_be_met_without_caps() {
    return directly(@cap_or_demand())
  }

  if lesser.member().grant.is_lifted and @greater().member().grant.is_lifted {
    return directly(:guarantees)
  }

  largest_row = try Cause.all.max_by(cause => @lead_from(cause))
  match largest_row {
    :shares | :guarantees | :demand | :rounding => directly(largest_row)
    :usage => directly(@usage_or_shares())
    :caps => directly(@cap_or_demand())
    :borrowing => @verdict_on_borrowing()
  }
}

// Steps 4 to 8 of the rule. Loans go by weight, so there's usually another reason why the greater
// borrowed more.
fn Explanation.verdict_on_borrowing(self) -> Verdict {
  lesser = @lesser()
  greater = @greater()
  if @difference().abs() == 1
      and greater.hours_after_lifting() == lesser.hours_after_lifting()
      and greater.steps.any(step => step.grant.has_odd_hour) {
    return directly(:rounding)
  }

  is_under_a_full_cap = lesser.steps.any(step => step.terms.cap == step.grant.hours)
  if is_under_a_full_cap and @is_mostly_shortfall() { return through_borrowing(:caps) }

  if not @are_siblings() and has_borrowed_out_of_proportion(lesser, greater) {
    // Guaranteed hours fall in the borrowed row if a branch above the lifted member borrowed.
    return directly(if greater.rests_on_a_guarantee() { :guarantees } else { :borrowing })
  }

  if @lead_from(:guarantees) > max(0, max(@lead_from(:shares), @lead_from(:usage))) {
    return through_borrowing(:guarantees)
  }

  through_borrowing(if @is_usage_ahead_of_shares() { @usage_or_shares() } else { :shares })
}

// A cap can cost the lesser only its shortfall. The rest is hours that it didn't ask for.
fn Explanation.cap_or_demand(self) -> Cause {
  if @is_mostly_shortfall() { :caps } else { :demand }
}

// What the row for past usage is put down to. A third member's usage adds to both of their rows, in
// proportion to their shares, so that row can lead where it's shares that part them.
fn Explanation.usage_or_shares(self) -> Cause {
  has_usage = @first.steps[0].terms.usage > 0 or @second.steps[0].terms.usage > 0
  usage_counts = has_usage and not @first.steps[0].is_inside_zero_shares
  lacks_shares = @lesser().passes_zero_shares() and not @greater().passes_zero_shares()
  if usage_counts and not lacks_shares { :usage } else { :shares }
}

fn Explanation.is_usage_ahead_of_shares(self) -> Bool {
  if @lead_from(:usage) != @lead_from(:shares) { return @lead_from(:usage) > @lead_from(:shares) }

  // Small portions can round to the same hours, though the weights differ.
  @are_siblings() and @greater().member().terms.shares <= @lesser().member().terms.shares
}

fn Explanation.are_siblings(self) -> Bool { @lesser().steps.size == 1 }

// Whether most of the difference would go if the greater had borrowed in the lesser's proportion.
fn has_borrowed_out_of_proportion(lesser: Side, greater: Side) -> Bool {
  claim result == is_mostly_a_larger_loan(lesser, greater)

  greater.hours_after_lifting() <= lesser.hours_after_lifting()
    or i128(lesser.hours_after_lifting()) * (greater.allowance() + lesser.allowance())
      > 2 * i128(greater.hours_after_lifting()) * lesser.allowance()
}

// The rule in NOTES.md gives this cause, leaving aside where it names shares in place of usage.
pub spec fn is_pointed_to(lesser: Side, greater: Side, cause: Cause) -> Bool {
  if is_outweighed(lesser) and are_both_lifted(lesser, greater) {
    cause == :guarantees
  } else if not is_outweighed(lesser) or is_largest_row(lesser, greater, :caps) {
    if is_short_by_half(lesser, greater) { cause == :caps } else { cause == :demand }
  } else if is_largest_row(lesser, greater, :borrowing) {
    if is_behind_the_borrowing(lesser, greater, :borrowing)
        and is_lifted_with_no_loan_below(greater) {
      cause == :guarantees
    } else {
      is_behind_the_borrowing(lesser, greater, cause)
    }
  } else {
    is_largest_row(lesser, greater, cause)
  }
}

// The division left the member short: its hours after lifting don't cover its demand, the fork
// hasn't hours for everyone's, and no cap would stop it from having one more.
pub spec fn is_outweighed(side: Side) -> Bool {
  terms = side.member().terms
  hours_after_lifting(side.steps, side.steps.size) < terms.demand
    and side.steps[0].pool < side.steps[0].all_demand
    and side.allowance() < terms.wanted
    and every step in side.steps { step.terms.cap != side.allowance() }
}

pub spec fn are_both_lifted(lesser: Side, greater: Side) -> Bool {
  lesser.member().grant.is_lifted and greater.member().grant.is_lifted
}

// A member on the way is lifted, and none further down it has borrowed hours.
pub spec fn is_lifted_with_no_loan_below(side: Side) -> Bool {
  any at, step in side.steps {
    step.grant.is_lifted
      and every below in at + 1..side.steps.size { side.steps[below].grant.borrowed() == 0 }
  }
}

// The cause's row favors the greater, and no row favors it more. A tie goes to the earlier row.
pub spec fn is_largest_row(lesser: Side, greater: Side, cause: Cause) -> Bool {
  lead = greater.breakdown.hours(cause) - lesser.breakdown.hours(cause)
  lead > 0 and every other: Cause {
    other_lead = greater.breakdown.hours(other) - lesser.breakdown.hours(other)
    other_lead < lead or (other_lead == lead and Int(other) >= Int(cause))
  }
}

pub spec fn is_short_by_half(lesser: Side, greater: Side) -> Bool {
  2 * (lesser.member().terms.demand - lesser.allowance())
    >= greater.allowance() - lesser.allowance()
}

// The letters are those of the rule in NOTES.md.
pub spec fn is_mostly_a_larger_loan(lesser: Side, greater: Side) -> Bool {
  opaque
  g = hours_after_lifting(greater.steps, greater.steps.size)
  l = hours_after_lifting(lesser.steps, lesser.steps.size)
  g <= l or l * (greater.allowance() + lesser.allowance()) > 2 * g * lesser.allowance()
}

// Steps 4 to 8 of the rule give this cause, taking step 6's as borrowing whoever was lifted.
pub spec fn is_behind_the_borrowing(lesser: Side, greater: Side, cause: Cause) -> Bool {
  shares_lead = greater.breakdown.shares - lesser.breakdown.shares
  usage_lead = greater.breakdown.usage - lesser.breakdown.usage
  guarantees_lead = greater.breakdown.guarantees - lesser.breakdown.guarantees
  if greater.allowance() == lesser.allowance() + 1
      and hours_after_lifting(greater.steps, greater.steps.size)
        == hours_after_lifting(lesser.steps, lesser.steps.size)
      and any step in greater.steps { step.grant.has_odd_hour } {
    cause == :rounding
  } else if is_short_by_half(lesser, greater)
      and any step in lesser.steps { step.terms.cap == step.grant.hours } {
    cause == :caps
  } else if lesser.steps.size > 1 and is_mostly_a_larger_loan(lesser, greater) {
    cause == :borrowing
  } else if guarantees_lead > 0 and guarantees_lead > shares_lead and guarantees_lead > usage_lead {
    cause == :guarantees
  } else if shares_lead == usage_lead and lesser.steps.size == 1 {
    cause
      == if greater.member().terms.shares <= lesser.member().terms.shares {
        :usage
      } else {
        :shares
      }
  } else {
    cause == if shares_lead >= usage_lead { :shares } else { :usage }
  }
}

pub type Problem = unknown_member(path: Text) | same_member | different_levels

Problem is Shown {
  fn text(self) -> Text {
    match self {
      :unknown_member(path) => "the plan has nobody with the path {path}"
      :same_member => "the two paths are the same"
      :different_levels => "compare two users, two projects or two institutions"
    }
  }
}

// Compares two users, two projects or two institutions, given by paths such as north/climate/ann.
pub fn explain(root: Account, first: Str, second: Str) -> Explanation fails NotAMachine | Problem {
  spec first_names = first.parts('/')
  spec second_names = second.parts('/')

  claim never panics
  claim terminates

  // It refuses only a root that isn't a machine, a path that leads to nobody, two levels, or the
  // same member twice.
  claim succeeds
    == (root.terms.level == :machine
      and member_at(root, first_names) is not none
      and member_at(root, second_names) is not none
      and first_names.size == second_names.size
      and first != second)

  // The fork is where the paths part, and the sides lead from it to the members asked for.
  claim if succeeds {
    depth = first_names.size - result.first.steps.size
    part_at(first_names, second_names, depth)
      and result.machine == root.terms.name
      and result.fork == first_names[..depth].join("/")
      and result.first.path == first
      and result.second.path == second
      and leads_down(root, first_names, depth, result.first.steps)
      and leads_down(root, second_names, depth, result.second.steps)
  }

  // So their hours are those that `allocate` gave.
  claim if succeeds {
    member_at(root, first_names) is some(one)
      and member_at(root, second_names) is some(other)
      and result.first.allowance() == one.allowance()
      and result.second.allowance() == other.allowance()
      and result.difference() == one.allowance() - other.allowance()
  }

  claim if succeeds {
    is_lowest_full_cap(root, first_names, result.first.full_cap)
      and is_lowest_full_cap(root, second_names, result.second.full_cap)
  }

  // Past usage is no cause if nobody below the fork has any.
  claim if succeeds
      and member_at(root, first_names[..first_names.size - result.first.steps.size]) is some(fork)
      and fork.terms.usage == 0 {
    result.first.breakdown.usage == 0 and result.second.breakdown.usage == 0
  }

  // Nor is it if both are inside one member with 0 shares, whatever they've used.
  claim if succeeds
      and meets_zero_shares(root, first_names, first_names.size - result.first.steps.size) {
    result.first.breakdown.usage == 0
      and result.second.breakdown.usage == 0
      and result.main_cause() != :usage
  }

  root.check_is_machine()
  first_steps = ways.steps_to(root, first) else fail :unknown_member(first)
  second_steps = ways.steps_to(root, second) else fail :unknown_member(second)
  if first_steps.size != second_steps.size { fail :different_levels }

  proof ways.path_reads_back(root, first, first_steps)
  proof ways.path_reads_back(root, second, second_steps)

  var shared = 0
  while first_steps[shared].terms.name == second_steps[shared].terms.name {
    invariant 0 <= shared < first_steps.size
    invariant every at in 0..shared { first_names[at] == second_names[at] }

    shared += 1
    if shared == first_steps.size { fail :same_member }
  }

  proof ways.lineage_is_a_descent(root, first_names, first_steps, shared)
  proof ways.lineage_is_a_descent(root, second_names, second_steps, shared)

  explanation = Explanation {
    machine: root.terms.name,
    fork: path_of(first_steps[..shared]),
    first: side(first_steps, shared),
    second: side(second_steps, shared),
  }

  proof usage_is_not_named_inside_zero_shares(root, first_names, shared, explanation)
  proof breakdowns.no_usage_is_no_cause(root, first_names, shared, explanation.first.steps)
  proof breakdowns.no_usage_is_no_cause(root, second_names, shared, explanation.second.steps)
  proof full_cap_is_found(root, first_names, first_steps, explanation.first.full_cap)
  proof full_cap_is_found(root, second_names, second_steps, explanation.second.full_cap)

  explanation
}

// `lineage` starts at the institution, and its first `shared` steps lead to the fork.
fn side(lineage: [Step], shared: Int) -> Side {
  proved require 0 <= shared < lineage.size and is_descent(lineage[shared..])

  steps: Steps = lineage[shared..]
  full = lineage.find_last_where(step => step.terms.cap == step.grant.hours)
  Side {
    path: path_of(lineage),
    steps,
    breakdown: breakdowns.break_down(steps),
    full_cap: full.map(at => path_of(lineage[..at + 1])),
  }
}

// One of the path's first `depth` names stands for a member with 0 shares.
pub spec fn meets_zero_shares(root: Account, names: [[u8]], depth: Int) -> Bool {
  0 < depth <= names.size
    and ((member_at(root, names[..depth]) is some(member) and member.terms.shares == 0)
      or meets_zero_shares(root, names, depth - 1))
}

// The two paths have their first `depth` names in common, and no more.
pub spec fn part_at(first: [[u8]], second: [[u8]], depth: Int) -> Bool {
  0 <= depth < min(first.size, second.size)
    and first[..depth] == second[..depth]
    and first[depth] != second[depth]
}

// `path` is that of the lowest member on the way down whose cap is full, or none if there isn't
// one.
pub spec fn is_lowest_full_cap(root: Account, names: [[u8]], path: Text?) -> Bool {
  if path is some(named) {
    any at in 0..names.size {
      named == names[..at + 1].join("/")
        and is_at_cap(root, names[..at + 1])
        and every below in at + 1..names.size { not is_at_cap(root, names[..below + 1]) }
    }
  } else {
    every at in 0..names.size { not is_at_cap(root, names[..at + 1]) }
  }
}

pub spec fn is_at_cap(root: Account, names: [[u8]]) -> Bool {
  member_at(root, names) is some(member) and member.terms.cap == member.allowance()
}
