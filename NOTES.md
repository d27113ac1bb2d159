# Notes

## Open questions about the spec
None.

## Rules that must always hold
1. A branch's allowance is the sum of its members' allowances, in whole hours, and no more hours are given out than the machine has.
2. Nobody gets more than they asked for, or more than their cap.
3. No hours sit idle while a user wants them and no cap is in that user's way.
4. Adding users never increases a project's entitlement.
5. Hours that I don't want go to my siblings before they go to anyone else, and I never lose hours of my own portion that I do want.
6. Having used more never raises my weight, and older usage never counts for more than newer.
7. An explanation starts where the two branches part, and accounts for every hour of the difference.
8. A cap is never the main cause if the shortfall of the one with fewer hours is less than half of the difference.
9. Borrowing is never the main cause between siblings.
10. In any plan that's accepted, every member gets at least its guarantee, or all that it can use if that's less.
11. If everyone would get their guaranteed hours without any guarantees, no allowance changes.
12. Guarantees never leave an hour idle, take anyone past their demand or cap, or change an entitlement.
13. Past usage is never the main cause if neither of the two branches that part at the fork has any.
14. Adding a member with 0 shares never changes anyone else's entitlement.
15. Inside a member with 0 shares, usage never changes anyone's weight, and past usage is never the main cause between two members who are both inside it.
16. Borrowing is never the main cause where the one with more hours is lifted.

## Other rules that a user would notice
- Usage is measured against a member's own entitlement, and not against its siblings' usage. So using just your entitlement every week halves your weight, and one hour used a year ago counts for next to nothing.
- An entitlement comes before usage: it's the hours that shares alone would give. A project whose new users bring new demand can be allowed more hours, but is never entitled to more.
- A cap on a project or an institution binds everyone in it, even if hours then sit idle.
- Borrowed hours count as usage later, like any others that were used.
- Use of one kind of machine never counts against another.
- A project with no users or no demand keeps its entitlement, and lends all of its portion.
- Usage never brings a weight down to 0, so the heaviest user with shares still comes before a sibling with none.
- A branch's usage is that of the users listed in it.
- A person in two projects is two users, each with their own demand, cap and usage.
- A plan is refused if it has no machines, an unknown field, a machine that isn't listed, or a name that's empty or has a control character. Names are compared exactly, so Ann and ann differ.
- A refusal gives its line once at most, at the end. For an unknown field, that's the line of its name.
- Entitlements, usage and weights are kept in billionths, and shown rounded. Because of odd hours, a member can get an hour less when its parent gets an hour more.
- Portions are rounded down, and the fractions can be lent too. So the tables can show more hours as borrowed than as released.
- An explanation compares two users, two projects or two institutions, and never a mix.
- An explanation applies its causes in order: shares, past usage, guarantees, demand, then caps or borrowing. It shows their net effect, so a cap that only limits borrowing shows as less borrowed, and in the table odd hours count as borrowed if anything was.
- If a member gets less than it asked for, an explanation names the lowest full cap on the way to it, even one above the fork. It never names a cap that isn't full. If the caps inside the member allow it no more, the report says that in place of naming a cap above it.

## Shares of 0
- On a machine where a member has 0 shares, its entitlement and its weight are 0, and everyone inside it is entitled to 0. Its usage and demand still count in the branches above it.
- Siblings may all have 0 shares, and their parent keeps its entitlement.
- Unless it's lifted, its portion is 0, and it gets hours only once every sibling with shares has all that it can use. It gets them ahead of other branches, and they show as borrowed, even if no sibling had a portion to release.
- Siblings with 0 shares divide those hours equally. What one can't use goes to the others, and odd hours go to those listed first.
- Its guarantee, and those inside it, are kept like any others.
- Everyone inside it, at any depth, has their shares as their weight on that machine, whatever they've used. Their usage is still shown. That doesn't go for a member whose entitlement is only rounded down to 0.
- If siblings have no shares or weight between them, each one's part is 0, and is shown as "0 of 0" and "0.00%".

## Guarantees
- A member's commitment is its guarantee or the sum of its members' commitments, whichever is more. A plan is refused if a commitment exceeds that member's cap, or the institutions' together exceed a machine's hours, whatever the demand and whichever machine is asked for.
- That refusal gives the machine, both figures and the member's path. If there are several faults, it gives the first in the plan's order, with a member's before its branch's, and the machine's last.
- A member's guaranteed hours are its guarantee or the sum of its members' guaranteed hours, whichever is more, but no more than it can use.
- Whoever gets less than its guaranteed hours from a pool is lifted to just those hours, and the rest is divided again among the others, until nobody more is lifted. An odd hour counts toward a guarantee, and a lifted member stays lifted.
- A machine's table has the column "guaranteed" only if somebody has guaranteed hours there.
- An explanation says what's set aside for each lifted member below the fork that's on either way down, or is a sibling of one that is. They're in the plan's order, so a branch comes before its members, and they come before its next sibling.
- The row "guarantees" is the change in the hours by weight if, at each level where the member or a sibling is lifted, it takes its portion ÷ its parent's pool in place of its weight's part, rounded down.

## The main cause
The lesser is the member with fewer hours, and the greater is the other. The shortfall is the hours that the lesser asked for and didn't get. A member's hours by weight are the sum of the rows "by shares alone" and "past usage", and its hours after lifting add the row "guarantees".

Two members with the same hours have no main cause. Otherwise it's the first of these that applies.

1. If no weight could have given the lesser more, it's a cap where the shortfall is at least half of the difference, and demand where it's less. No weight could if the lesser has all that it asked for, or all that its own cap, those inside it or one on its way allow, or if its hours after lifting cover its demand, or if the fork has hours for everyone's.
2. If both members are lifted, it's guarantees. It isn't enough that branches above them are.
3. Take the row that favors the greater most, and the earlier one in a tie. Unless that's the borrowed row, it's that row's cause. The row for caps gives a cap or demand by the shortfall, as in 1.
4. It's rounding if the difference is one hour, both have the same hours after lifting, and a member on the greater's way got an odd hour.
5. It's a cap if one on the lesser's way is full, and the shortfall is at least half of the difference.
6. If they aren't siblings, and most of the difference would go had the greater borrowed only in the lesser's proportion, it's guarantees or borrowing. It's guarantees if a member on the greater's way is lifted and none further down has borrowed hours. An odd hour isn't a borrowed one. The test of proportion is g ≤ l or l × (G + L) > 2 × g × L, where G and L are the greater's and the lesser's allowances, and g and l are their hours after lifting.
7. It's guarantees if that row favors the greater, and by more than each of the rows for shares and past usage does.
8. It's shares or past usage, whichever row favors the greater more. A tie goes to shares, unless they're siblings and the greater has no more shares than the lesser.

Steps 3 and 8 name shares in place of past usage in three cases: where neither of the two branches that part at the fork has any usage, where the fork or a branch above it has 0 shares, and where only the lesser's way has a member with 0 shares. Usage that's shown as 0 counts until it has faded to nothing.

Under 5, 7 and 8, and only there, the sentence ends with "through the hours that each could borrow".
