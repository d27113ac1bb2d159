# Notes

## Open questions about the spec
- **Should a third member's usage be named as the main cause?** Here it can be. Ann has 1 share and Bob 2, and neither has used any hours. Their idle colleague has 10 shares and used 5,000 hours last week. Of 1,300 hours, Ann gets 433 and Bob 867 because of "past usage, through the hours that each could borrow", though they'd get the same if nobody had used any. The colleague's usage adds to both their rows in proportion to their shares, and the main cause compares the rows, both to find the largest and under rule 4. The alternative is to name shares when neither side has any usage.

## Rules that must always hold
1. A branch's allowance is the sum of its members' allowances, in whole hours, and no more hours are given out than the machine has.
2. Nobody gets more than they asked for, or more than their cap.
3. No hours sit idle while a user wants them and no cap is in that user's way.
4. Adding users never increases a project's entitlement.
5. Hours that I don't want go to my siblings before they go to anyone else, and I never lose hours of my own portion that I do want.
6. Having used more never raises my weight, and older usage never counts for more than newer.
7. An explanation starts where the two branches part, and accounts for every hour of the difference.
8. A cap is never the main cause if the shortfall of the one with fewer hours is less than half of the difference.
9. Borrowing is never the main cause between siblings.

## Other rules that a user would notice
- Usage is measured against a member's own entitlement, and not against its siblings' usage. So using just your entitlement every week halves your weight, and one hour used a year ago counts for next to nothing.
- An entitlement comes before usage: it's the hours that shares alone would give. A project whose new users bring new demand can be allowed more hours, but is never entitled to more.
- A cap on a project or an institution binds everyone in it, even if hours then sit idle.
- Borrowed hours count as usage later, like any others that were used.
- Use of one kind of machine never counts against another.
- A project with no users or no demand keeps its entitlement, and lends all of its portion.
- Shares can't be 0. To keep a member off a machine, give it a cap of 0 there.
- A weight never falls to 0, so the heaviest user still gets hours that nobody else wants.
- A branch's usage is that of the users listed in it.
- A person in two projects is two users, each with their own demand, cap and usage.
- A plan is refused if it has no machines, an unknown field, a machine that isn't listed, or a name that's empty or has a control character. Names are compared exactly, so Ann and ann differ.
- A refusal gives its line once at most, at the end. For an unknown field, that's the line of its name.
- Entitlements, usage and weights are kept in billionths, and shown rounded. Because of odd hours, a member can get an hour less when its parent gets an hour more.
- Portions are rounded down, and the fractions can be lent too. So the tables can show more hours as borrowed than as released.
- An explanation compares two users, two projects or two institutions, and never a mix.
- An explanation applies its causes in order: shares, past usage, demand, then caps or borrowing. It shows their net effect, so a cap that only limits borrowing shows as less borrowed, and in the table odd hours count as borrowed if anything was.
- If a member gets less than it asked for, an explanation names the lowest full cap on the way to it, even one above the fork. It never names a cap that isn't full. If the caps inside the member allow it no more, the report says that in place of naming a cap above it.

## The main cause
The lesser is the member with fewer hours, and the greater is the other. A shortfall is the hours asked for and not given.
- If no weight could have given the lesser more, the main cause is a cap or demand. That's so when it has all that it asked for, or all that its own cap, those inside it or one above it allow, or when its part by weight covers its demand, or the fork has hours for everyone's.
- Otherwise it's the row that favors the greater most, and a tie goes to the earlier row.
- Where either of those points to a cap, it's a cap if the lesser's shortfall is at least half of the difference, and demand if it's less.
- Where the largest row is the borrowed one, it's the first of these that applies. G and L are the greater's and the lesser's allowances, and g and l are their hours by weight: "by shares alone" plus "past usage".
  1. Rounding, if the difference is one hour, g equals l, and the greater, or a branch on its way below the fork, got an odd hour.
  2. A cap, if one on the lesser's way below the fork is full, and its shortfall is at least half of the difference.
  3. Borrowing, if they aren't siblings, and either g ≤ l or l × (G + L) > 2 × g × L. That is, most of the difference would go if the greater had borrowed only in the lesser's proportion.
  4. Shares or past usage, whichever row favors the greater more. A tie goes to shares, unless they're siblings and the greater has no more shares than the lesser.
- Under 2 and 4, and only there, the sentence ends with "through the hours that each could borrow".
