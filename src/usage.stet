// Fades past usage, and discounts shares for it.
import ./units { Entitlement, FadePercent, FineHours, Hours, Shares, Weight, billion, most_hours }

// Returns a weekly average in which each week counts `fade` percent less than the one after it.
// `weeks` starts with last week. At 50, last week counts for a half, the week before for a quarter,
// and so on.
//
// Only the factors are rounded, and never the hours, so usage fades to the same total however it's
// spread over users.
pub fn faded(weeks: [Hours], fade: FadePercent) -> FineHours {
  claim never panics
  claim result == weekly_average(weeks, fade)
  claim result <= most_hours * billion

  var total: FineHours = 0, factor = fade * (billion / 100)
  for age, hours in weeks {
    invariant factor == factor_at(age, fade)
    invariant total <= most_hours * range_list(0, age).sum(each => factor_at(each, fade))

    proof factors_add_up(age + 1, fade)

    total += i128(hours) * factor
    factor = factor * (100 - fade) / 100
  }

  total
}

// The factors add up to at most one, so an average is never more than the most hours in a week.
proof fn factors_add_up(count: Int, fade: FadePercent) {
  require count >= 0
  decreases count

  spec total = range_list(0, count).sum(age => factor_at(age, fade))
  claim total * fade + factor_at(count, fade) * 100 <= billion * fade
  claim total <= billion

  if count > 0 { factors_add_up(count - 1, fade) }
}

pub spec fn weekly_average(weeks: [Hours], fade: FadePercent) -> Int {
  range_list(0, weeks.size).sum(age => weeks[age] * factor_at(age, fade))
}

// What an hour counts for after `age` more weeks, in billionths.
pub spec fn factor_at(age: Int, fade: FadePercent) -> Int {
  claim 0 <= result <= billion

  if age <= 0 { fade * billion / 100 } else { factor_at(age - 1, fade) * (100 - fade) / 100 }
}

pub proof fn older_usage_never_counts_for_more(newer: Int, older: Int, fade: FadePercent) {
  require 0 <= newer <= older

  claim factor_at(older, fade) <= factor_at(newer, fade)
}

// No week of the first history has more hours than the same week of the second.
pub spec fn is_no_heavier(light: [Hours], heavy: [Hours]) -> Bool {
  every age, hours in light { hours <= (heavy.get(age) else 0) }
}

pub proof fn more_hours_never_lower_usage(light: [Hours], heavy: [Hours], fade: FadePercent) {
  require is_no_heavier(light, heavy)

  claim weekly_average(light, fade) <= weekly_average(heavy, fade)

  spec both = max(light.size, heavy.size)
  prove weekly_average(light, fade)
    == range_list(0, both).sum(age => (light.get(age) else 0) * factor_at(age, fade))
  prove weekly_average(heavy, fade)
    == range_list(0, both).sum(age => (heavy.get(age) else 0) * factor_at(age, fade))
}

// The weight of shares that no usage discounts.
pub fn full_weight(shares: Shares) -> Weight { shares * billion }

// Returns shares × entitlement ÷ (entitlement + usage). So using just the entitlement each week
// halves a weight, and siblings who all do that keep the proportions of their shares.
pub fn weight(shares: Shares, entitlement: Entitlement, usage: FineHours) -> Weight {
  claim never panics
  claim result == discounted(shares, entitlement, usage)
  claim result <= shares * billion
  claim (result == 0) == (shares == 0)
  claim if usage == 0 { result == shares * billion }

  full = full_weight(shares)
  if usage == 0 or shares == 0 { return full }
  Weight(max(full * entitlement / (entitlement + usage), 1))
}

// In billionths of a share, rounded down, but to zero only if there are no shares.
pub spec fn discounted(shares: Shares, entitlement: Entitlement, usage: Int) -> Int {
  if shares == 0 { return 0 }
  if usage <= 0 { return shares * billion }
  max(shares * billion * entitlement / (entitlement + usage), 1)
}

pub proof fn more_usage_never_raises_a_weight(
  shares: Shares,
  entitlement: Entitlement,
  less: Int,
  more: Int,
) {
  require less <= more

  claim discounted(shares, entitlement, more) <= discounted(shares, entitlement, less)
}
