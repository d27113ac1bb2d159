// The quantities that the library counts in. They're all whole numbers, so the same plan gives the
// same allowances on every computer.

// The limits keep every product within an i128. The largest supercomputers have a few billion core
// hours in a week.
pub const most_hours = 1_000_000_000_000
pub type Hours = Int where 0 <= it <= most_hours
pub type Shares = Int where 0 <= it <= 1_000_000

pub const billion = 1_000_000_000

// As many users as the totals have room for. No computer could hold a plan with more.
pub const most_users = 100_000_000_000_000

// Hours added up over any number of users.
pub type TotalHours = i128 where it >= 0

// Shares after the discount for past usage, in billionths of a share. It's zero only for a member
// with no shares.
pub type Weight = Int where 0 <= it <= 1_000_000 * billion

// Billionths of an hour, for entitlements and faded usage, which are seldom whole hours.
pub type FineHours = i128 where 0 <= it <= i128(most_users) * most_hours * billion
pub type Entitlement = i128 where 0 <= it <= 1_000_000_000_000_000_000_000

// How much of its past usage is forgotten each week.
pub type FadePercent = Int where 1 <= it <= 100
