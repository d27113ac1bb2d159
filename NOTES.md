# Notes

## Open questions about the spec
- **How far should past usage lower a weight?** The spec gives no formula. Here a member's weight is its shares × entitlement ÷ (entitlement + faded usage), so using just your entitlement every week halves it. Usage is measured against the member's own entitlement and not against its siblings' usage, or one hour used a year ago would count in full whenever the siblings had used none.
- **Is an entitlement before or after usage?** Here it's before: the hours that shares alone would give. A project whose new users bring new demand can be *allowed* more hours, since it lends less or borrows more, but it's never *entitled* to more.
- **Is a user "uncapped" if their project is at its cap?** Here they aren't. A cap on a project or an institution binds everyone in it, even if hours then sit idle.
- **Should borrowed hours count as usage later?** Here they do, like any other hours that were used.
- **Does use of one kind of machine count against another?** Here it doesn't. Each kind is divided by itself.
- **Should a project's usage outlast its users?** Here it's only that of the users listed, so dropping a heavy user from the plan wipes out their usage at once, and can raise the project's allowance. The alternative is a field for the usage of those who have left.

## Rules that must always hold
1. A branch's allowance is the sum of its members' allowances, in whole hours, and no more hours are given out than the machine has.
2. Nobody gets more than they asked for, or more than their cap.
3. No hours sit idle while a user wants them and no cap is in that user's way.
4. Adding users never increases a project's entitlement.
5. Hours that I don't want go to my siblings before they go to anyone else, and I never lose hours of my own portion that I do want.
6. Having used more never raises my weight, and older usage never counts for more than newer.
7. An explanation starts where the two branches part, and accounts for every hour of the difference.
8. A cap is never the main cause if the shortfall of the one with fewer hours is less than half of the difference.
9. Borrowing is never the main cause between siblings.

## Other rules that a user would notice
- A project with no users or no demand keeps its entitlement, and lends all of its portion.
- Shares can't be 0. To keep a member off a machine, give it a cap of 0 there.
- A weight never falls to 0, so the heaviest user still gets hours that nobody else wants.
- A branch's usage is that of the users listed in it. Keep someone who has left in the plan, with no demand, until their usage has faded.
- A person in two projects is two users, each with their own demand, cap and usage.
- A plan is refused if it has no machines, an unknown field, a machine that isn't listed, or a name that's empty or has a control character. Names are compared exactly, so Ann and ann differ.
- A refusal gives its line once at most, at the end. For an unknown field, that's the line of its name.
- Entitlements, usage and weights are kept in billionths, and shown rounded. Because of odd hours, a member can get an hour less when its parent gets an hour more.
- Portions are rounded down, and the fractions can be lent too. So more hours can be shown as borrowed than as released.
- An explanation compares two users, two projects or two institutions, and never a mix.
- An explanation applies its causes in order: shares, past usage, demand, then caps or borrowing. It shows their net effect, so a cap that only limits borrowing shows as less borrowed, and in the table odd hours count as borrowed if anything was.
- If a member gets less than it asked for, an explanation names the lowest full cap on the way to it, even one above the fork. It never names a cap that isn't full. If the caps inside the member allow it no more, the report says that in place of naming a cap above it.

## The main cause
The lesser is the member with fewer hours, and the greater is the other. A shortfall is the hours asked for and not given.
- If no weight could have given the lesser more, the main cause is a cap or demand. That's so when it has all that it asked for, or all that its own cap, those inside it or one above it allow, or when its part by weight covers its demand, or the fork has hours for everyone's.
- Otherwise it's the row that favors the greater most, and a tie goes to the earlier row.
- Where either of those points to a cap, it's a cap if the lesser's shortfall is at least half of the difference, and demand if it's less.
- Where the largest row is the borrowed one, it's the first of these that applies. G and L are the greater's and the lesser's allowances, and g and l are their hours by weight: "by shares alone" plus "past usage".
  1. Rounding, if the difference is one hour, g equals l, and the greater, or a branch on its way below the fork, got an odd hour.
  2. A cap, if one on the lesser's way below the fork is full, and its shortfall is at least half of the difference.
  3. Borrowing, if they aren't siblings, and either g ≤ l or l × (G + L) > 2 × g × L. That is, most of the difference would go if the greater had borrowed only in the lesser's proportion.
  4. Shares or past usage, whichever row favors the greater more. A tie goes to shares, unless they're siblings and the greater has no more shares than the lesser.
- Under 2 and 4, and only there, the sentence ends with "through the hours that each could borrow".
