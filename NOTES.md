# Notes

## Open questions about the spec
None.

## Rules that must always hold
README.md explains the words used here, such as lifted, fork and way.

1. A branch's allowance is the sum of its members' allowances, in whole hours, and no more hours are given out than the machine has.
2. Whatever is guaranteed, nobody gets more than their demand or their cap, and no hours sit idle while a user wants them and no cap holds that user back.
3. Adding users never increases a project's entitlement, adding a member with 0 shares never changes anyone else's, and guarantees change nobody's.
4. Hours that a member doesn't want go to its siblings before anyone else, and it never loses hours of its own portion that it can use.
5. Having used more never raises a weight, and older usage never counts for more than newer. Inside a member with 0 shares, usage changes no weight.
6. In any plan that's accepted, every member gets at least its guarantee, or all that it can use if that's less. If everyone would get their guaranteed hours without any guarantees, no allowance changes.
7. An explanation starts at the fork, and accounts for every hour of the difference.
8. A cap is never the main cause if the one with fewer hours is short of its demand by less than half of the difference.
9. Borrowing is never the main cause between siblings, or where the one with more hours is lifted.
10. Past usage is never the main cause if neither of the two branches that part at the fork has any, or if both members are inside one member with 0 shares.

## Other rules that a user would notice

### Plans
- A person in two projects is two users, each with their own demand, cap and usage.
- A plan is refused if it has no machines, an unknown field, or a name that's empty or has a control character. Names are compared exactly, so Ann and ann differ.
- A refusal gives its line once at most, at the end. For an unknown field, that's the line of its name.
- A commitment that's too large is refused whatever the demand, and whichever machine is asked for. The refusal gives the machine, both figures and the member's path. If several members are at fault, it gives the first in the plan's order, with a member before its branch, and the machine last.

### Allowances
- Borrowed hours count as usage later, like any others that were used.
- A branch keeps its entitlement even if it has no members, no demand, or only members with 0 shares. With no demand, it lends all of its portion.
- Entitlements, usage and weights are kept in billionths, and shown rounded. Usage still counts where an entitlement is only rounded down to 0. Inside a member with 0 shares it's shown, though it doesn't count there.
- Because of odd hours, a member can get an hour less when its parent gets an hour more.
- The tables can show more hours as borrowed than as released. The fractions that portions round off can be lent too. And unless it's lifted, a member with 0 shares has a portion of 0, so its hours show as borrowed even if no sibling had a portion to release.
- An odd hour counts toward a guarantee, and a lifted member stays lifted in later rounds.
- A machine's table has the column "guaranteed" only if somebody has guaranteed hours there.

### Explanations
- The causes are applied in order: shares, past usage, guarantees, demand, then caps or borrowing. The sum shows their net effect, so a cap that only limits borrowing shows as less borrowed, and odd hours count as borrowed if anything was.
- The row "guarantees" is the change in a member's hours by weight if, at each level where the member on its way or a sibling is lifted, it takes its portion ÷ its parent's pool in place of its weight's part, rounded down.
- If a member gets less than it asked for, an explanation names the lowest full cap on it or above it, even above the fork. It never names a cap that isn't full. If the caps inside the member allow it no more, it says that in place of naming a cap above it.
- An explanation says what's set aside for each lifted member that's on either way, or is a sibling of one that is. They're in the plan's order, so a branch comes before its members, and they come before its next sibling.
- If siblings have no shares or weight between them, each one's part is shown as "0 of 0" and "0.00%".

### The main cause
The lesser is the member with fewer hours, and the greater is the other. The shortfall is the hours that the lesser asked for and didn't get. A member's hours by weight are the sum of the rows "by shares alone" and "past usage", and its hours after lifting add the row "guarantees".

Two members with the same hours have no main cause. Otherwise it's the first of these that applies.

1. If no weight could have given the lesser more, it's a cap where the shortfall is at least half of the difference, and demand where it's less. No weight could if the lesser has all that it asked for, or all that its own cap, those inside it or one on its way allow, or if its hours after lifting cover its demand, or if the fork has hours for everyone's.
2. If both members are lifted, it's guarantees. It isn't enough that branches above them are.
3. Take the row that favors the greater most, and the earlier one in a tie. Unless that's the borrowed row, it's that row's cause. The row for caps gives a cap or demand by the shortfall, as in 1.
4. It's rounding if the difference is one hour, both have the same hours after lifting, and a member on the greater's way got an odd hour.
5. It's a cap if one on the lesser's way is full, and the shortfall is at least half of the difference.
6. If they aren't siblings, and most of the difference would go had the greater borrowed only in the lesser's proportion, it's guarantees or borrowing. It's guarantees if a member on the greater's way is lifted and none further down has borrowed hours. An odd hour isn't a borrowed one. The test of proportion is g ≤ l or l × (G + L) > 2 × g × L, where G and L are the greater's and the lesser's allowances, and g and l are their hours after lifting.
7. It's guarantees if that row favors the greater, and by more than each of the rows for shares and past usage does.
8. It's shares or past usage, whichever row favors the greater more. A tie goes to shares, unless they're siblings and the greater has no more shares than the lesser.

Steps 3 and 8 name shares in place of past usage in three cases: where neither of the two branches that part at the fork has any usage, where the fork or a branch above it has 0 shares, and where only the lesser's way has a member with 0 shares. Usage that's shown as 0 counts until it has faded to nothing.

Under 5, 7 and 8, and only there, the sentence ends with "through the hours that each could borrow".
