// Chooses the main cause of a difference, by the rule in NOTES.md. The claims come first, then the
// code, and then the spec functions, which state the rule again without using that code.
part of explanations

// Why the one with fewer hours has fewer, or none if they have the same.
pub fn Explanation.main_cause(self) -> Cause? {
  spec lesser = @lesser()
  spec greater = @greater()
  spec terms = lesser.member().terms
  spec only_lesser_has_no_shares = (any step in lesser.steps { step.terms.shares == 0 })
    and every step in greater.steps { step.terms.shares > 0 }
  spec neither_has_usage = lesser.steps[0].terms.usage + greater.steps[0].terms.usage == 0
  spec are_inside_zero_shares = @first.steps[0].is_inside_zero_shares
  claim never panics
  claim (result is none) == (@first.allowance() == @second.allowance())
  claim if result is some(main) {
    if (neither_has_usage or are_inside_zero_shares or only_lesser_has_no_shares)
        and main == :shares {
      is_pointed_to(lesser, greater, :shares) or is_pointed_to(lesser, greater, :usage)
    } else {
      is_pointed_to(lesser, greater, main)
    }
  }

  // Usage is blamed only if one of the two branches that part at the fork has some. Most of its row
  // may still come from a third member's.
  claim if result == :usage {
    @first.steps[0].terms.usage > 0 or @second.steps[0].terms.usage > 0
  }

  // It isn't blamed where 0 shares would leave just the lesser behind, whatever had been used.
  claim if only_lesser_has_no_shares { result != :usage }

  // Or where it changes no weight, since the fork or a branch above it has 0 shares.
  claim if are_inside_zero_shares { result != :usage }

  // Demand is blamed only on one that asked for less than the other was given.
  claim if result == :demand { terms.demand < greater.allowance() }

  // A cap is blamed only if one stands in its way.
  claim if result == :caps {
    lesser.allowance() < terms.demand and has_met_a_cap(lesser.steps)
  }

  // And only if all that it asked for would close at least half of the difference.
  claim if result == :caps {
    greater.allowance() - terms.demand <= terms.demand - lesser.allowance()
  }

  // How the hours were divided is blamed only if it left the lesser short, with room under every
  // cap.
  claim if result is some(main) and main != :demand and main != :caps { is_outweighed(lesser) }

  // Siblings borrow from the same lenders by weight, so a loan is never what parts them.
  claim if lesser.steps.size == 1 { result != :borrowing }

  // Guaranteed hours don't depend on a loan, so they're never put down to one.
  claim if greater.member().grant.is_lifted or is_lifted_with_no_loan_below(greater) {
    result != :borrowing
  }

  // Guarantees are blamed only if somebody on or beside either way down was lifted.
  claim if result == :guarantees {
    @first.steps.any(step => not step.set_asides.is_empty())
      or @second.steps.any(step => not step.set_asides.is_empty())
  }

  // Two lifted members get just their guaranteed hours, so no way of dividing the rest is blamed.
  claim if @first.member().grant.is_lifted and @second.member().grant.is_lifted {
    result is none | some(:guarantees | :demand | :caps)
  }

  // Rounding is blamed only if the greater, or a branch on its way, got an odd hour.
  claim if result == :rounding { greater.steps.any(step => step.grant.has_odd_hour) }

  proof ways.branches_hold_their_members(lesser.steps, lesser.steps.size - 1)
  proof ways.only_a_cap_limits_plenty(lesser.steps, lesser.steps.size - 1)

  @verdict()?.cause
}

// Whether the main cause is shares, usage, guarantees or a cap that acts through the hours that
// each could borrow. Then the largest row is the borrowed one, and not the main cause's own.
pub fn Explanation.is_through_borrowing(self) -> Bool {
  claim never panics
  claim result
    == (@main_cause() is some(:shares | :usage | :guarantees | :caps)
      and is_outweighed(@lesser())
      and not are_both_lifted(@lesser(), @greater())
      and is_largest_row(@lesser(), @greater(), :borrowing)
      and not is_behind_the_borrowing(@lesser(), @greater(), :borrowing))

  @verdict() is some(verdict) and verdict.is_through_borrowing
}

// The side with fewer hours.
fn Explanation.lesser(self) -> read Side {
  claim identical(result, if @first.allowance() < @second.allowance() { @first } else { @second })

  if @difference() < 0 { @first } else { @second }
}

fn Explanation.greater(self) -> read Side {
  claim identical(result, if @first.allowance() < @second.allowance() { @second } else { @first })

  if @difference() < 0 { @second } else { @first }
}

data Verdict { cause: Cause, is_through_borrowing: Bool }

fn directly(cause: Cause) -> Verdict { Verdict { cause, is_through_borrowing: false } }

fn through_borrowing(cause: Cause) -> Verdict { Verdict { cause, is_through_borrowing: true } }

// Follows the rule in NOTES.md, in its order. The first step that applies gives the final answer.
fn Explanation.verdict(self) -> Verdict? {
  if @difference() == 0 { return none }

  // No weight could have given the lesser more.
  lesser = @lesser()
  if lesser.has_all_that_caps_allow() or lesser.would_be_met_without_caps() {
    return directly(@cap_or_demand())
  }

  if lesser.member().grant.is_lifted and @greater().member().grant.is_lifted {
    return directly(:guarantees)
  }

  largest_row = try Cause.all.max_by(cause => @lead_from(cause))
  match largest_row {
    :shares | :guarantees | :demand | :rounding => directly(largest_row)
    :usage => directly(@usage_or_shares())
    :caps => directly(@cap_or_demand())
    :borrowing => @verdict_on_borrowing()
  }
}

// Steps 4 to 8 of the rule. Loans go by weight, so there's usually another reason why the greater
// borrowed more.
fn Explanation.verdict_on_borrowing(self) -> Verdict {
  lesser = @lesser()
  greater = @greater()
  if @difference().abs() == 1
      and greater.hours_after_lifting() == lesser.hours_after_lifting()
      and greater.steps.any(step => step.grant.has_odd_hour) {
    return directly(:rounding)
  }

  is_under_a_full_cap = lesser.steps.any(step => step.terms.cap == step.grant.hours)
  if is_under_a_full_cap and @is_mostly_shortfall() { return through_borrowing(:caps) }

  if not @are_siblings() and has_borrowed_out_of_proportion(lesser, greater) {
    // Guaranteed hours fall in the borrowed row if a branch above the lifted member borrowed.
    return directly(if greater.rests_on_a_guarantee() { :guarantees } else { :borrowing })
  }

  if @lead_from(:guarantees) > max(0, max(@lead_from(:shares), @lead_from(:usage))) {
    return through_borrowing(:guarantees)
  }

  through_borrowing(if @is_usage_ahead_of_shares() { @usage_or_shares() } else { :shares })
}

// A cap can cost the lesser only its shortfall. The rest is hours that it didn't ask for.
fn Explanation.cap_or_demand(self) -> Cause {
  if @is_mostly_shortfall() { :caps } else { :demand }
}

// What the row for past usage is put down to. A third member's usage adds to both of their rows, in
// proportion to their shares, so that row can lead where it's shares that part them.
fn Explanation.usage_or_shares(self) -> Cause {
  has_usage = @first.steps[0].terms.usage > 0 or @second.steps[0].terms.usage > 0
  usage_counts = has_usage and not @first.steps[0].is_inside_zero_shares
  lacks_shares = @lesser().passes_zero_shares() and not @greater().passes_zero_shares()
  if usage_counts and not lacks_shares { :usage } else { :shares }
}

fn Explanation.is_usage_ahead_of_shares(self) -> Bool {
  if @lead_from(:usage) != @lead_from(:shares) { return @lead_from(:usage) > @lead_from(:shares) }

  // Small portions can round to the same hours, though the weights differ.
  @are_siblings() and @greater().member().terms.shares <= @lesser().member().terms.shares
}

// How far one cause's row favors the greater.
fn Explanation.lead_from(self, cause: Cause) -> Int {
  @greater().breakdown.hours(cause) - @lesser().breakdown.hours(cause)
}

// Whether the hours that the lesser asked for and didn't get are half of the difference or more.
fn Explanation.is_mostly_shortfall(self) -> Bool {
  shortfall = @lesser().member().terms.demand - @lesser().allowance()
  shortfall >= @difference().abs() - shortfall
}

fn Explanation.are_siblings(self) -> Bool { @lesser().steps.size == 1 }

// Whether most of the difference would go if the greater had borrowed in the lesser's proportion.
fn has_borrowed_out_of_proportion(lesser: Side, greater: Side) -> Bool {
  claim result == is_mostly_a_larger_loan(lesser, greater)

  greater.hours_after_lifting() <= lesser.hours_after_lifting()
    or i128(lesser.hours_after_lifting()) * (greater.allowance() + lesser.allowance())
      > 2 * i128(greater.hours_after_lifting()) * lesser.allowance()
}

fn Side.hours_after_lifting(self) -> Int {
  @breakdown.shares + @breakdown.usage + @breakdown.guarantees
}

// Whether its own cap, those inside it or one on its way would let it have no more, at any weight.
fn Side.has_all_that_caps_allow(self) -> Bool {
  @allowance() == @member().terms.wanted or @steps.any(step => step.terms.cap == @allowance())
}

// Whether its hours after lifting cover its demand, or the fork has hours for everyone's.
fn Side.would_be_met_without_caps(self) -> Bool {
  @hours_after_lifting() >= @member().terms.demand or @steps[0].pool >= @steps[0].all_demand
}

// Whether the member, or a branch on its way below the fork, has 0 shares.
fn Side.passes_zero_shares(self) -> Bool { @steps.any(step => step.terms.shares == 0) }

// Whether the lowest member on its way that was lifted or borrowed hours is one that was lifted.
fn Side.rests_on_a_guarantee(self) -> Bool {
  claim result == is_lifted_with_no_loan_below(self)

  lowest = @steps.find_last_where(step => step.grant.is_lifted or step.grant.borrowed() > 0)
  lowest is some(at) and @steps[at].grant.is_lifted
}

// The rule in NOTES.md gives this cause, leaving aside where it names shares in place of usage.
pub spec fn is_pointed_to(lesser: Side, greater: Side, cause: Cause) -> Bool {
  if is_outweighed(lesser) and are_both_lifted(lesser, greater) {
    cause == :guarantees
  } else if not is_outweighed(lesser) or is_largest_row(lesser, greater, :caps) {
    if is_short_by_half(lesser, greater) { cause == :caps } else { cause == :demand }
  } else if is_largest_row(lesser, greater, :borrowing) {
    if is_behind_the_borrowing(lesser, greater, :borrowing)
        and is_lifted_with_no_loan_below(greater) {
      cause == :guarantees
    } else {
      is_behind_the_borrowing(lesser, greater, cause)
    }
  } else {
    is_largest_row(lesser, greater, cause)
  }
}

// Steps 4 to 8 of the rule give this cause, taking step 6's as borrowing whoever was lifted.
pub spec fn is_behind_the_borrowing(lesser: Side, greater: Side, cause: Cause) -> Bool {
  shares_lead = greater.breakdown.shares - lesser.breakdown.shares
  usage_lead = greater.breakdown.usage - lesser.breakdown.usage
  guarantees_lead = greater.breakdown.guarantees - lesser.breakdown.guarantees
  if greater.allowance() == lesser.allowance() + 1
      and hours_after_lifting(greater.steps, greater.steps.size)
        == hours_after_lifting(lesser.steps, lesser.steps.size)
      and any step in greater.steps { step.grant.has_odd_hour } {
    cause == :rounding
  } else if is_short_by_half(lesser, greater)
      and any step in lesser.steps { step.terms.cap == step.grant.hours } {
    cause == :caps
  } else if lesser.steps.size > 1 and is_mostly_a_larger_loan(lesser, greater) {
    cause == :borrowing
  } else if guarantees_lead > 0 and guarantees_lead > shares_lead and guarantees_lead > usage_lead {
    cause == :guarantees
  } else if shares_lead == usage_lead and lesser.steps.size == 1 {
    has_more_shares = greater.member().terms.shares > lesser.member().terms.shares
    cause == if has_more_shares { :shares } else { :usage }
  } else {
    cause == if shares_lead >= usage_lead { :shares } else { :usage }
  }
}

// The division left the member short: its hours after lifting don't cover its demand, the fork
// hasn't hours for everyone's, and no cap would stop it from having one more.
pub spec fn is_outweighed(side: Side) -> Bool {
  terms = side.member().terms
  hours_after_lifting(side.steps, side.steps.size) < terms.demand
    and side.steps[0].pool < side.steps[0].all_demand
    and side.allowance() < terms.wanted
    and every step in side.steps { step.terms.cap != side.allowance() }
}

pub spec fn are_both_lifted(lesser: Side, greater: Side) -> Bool {
  lesser.member().grant.is_lifted and greater.member().grant.is_lifted
}

// The cause's row favors the greater, and no row favors it more. A tie goes to the earlier row.
pub spec fn is_largest_row(lesser: Side, greater: Side, cause: Cause) -> Bool {
  lead = greater.breakdown.hours(cause) - lesser.breakdown.hours(cause)
  lead > 0 and every other: Cause {
    other_lead = greater.breakdown.hours(other) - lesser.breakdown.hours(other)
    other_lead < lead or (other_lead == lead and Int(other) >= Int(cause))
  }
}

pub spec fn is_short_by_half(lesser: Side, greater: Side) -> Bool {
  2 * (lesser.member().terms.demand - lesser.allowance())
    >= greater.allowance() - lesser.allowance()
}

// The letters are those of the rule in NOTES.md.
pub spec fn is_mostly_a_larger_loan(lesser: Side, greater: Side) -> Bool {
  opaque
  g = hours_after_lifting(greater.steps, greater.steps.size)
  l = hours_after_lifting(lesser.steps, lesser.steps.size)
  g <= l or l * (greater.allowance() + lesser.allowance()) > 2 * g * lesser.allowance()
}

// A member on the way is lifted, and none further down it has borrowed hours.
pub spec fn is_lifted_with_no_loan_below(side: Side) -> Bool {
  any at, step in side.steps {
    step.grant.is_lifted
      and every below in at + 1..side.steps.size { side.steps[below].grant.borrowed() == 0 }
  }
}
