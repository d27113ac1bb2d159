# Notes

## Open questions about the spec
- **How far should past usage lower a weight?** The spec gives no formula. Here a member's weight is its shares × entitlement ÷ (entitlement + faded usage), so using just your entitlement every week halves it. Usage is measured against the member's own entitlement and not against its siblings' usage, or one hour used a year ago would count in full whenever the siblings had used none.
- **Is an entitlement before or after usage?** Here it's before: the hours that shares alone would give. A project whose new users bring new demand can be *allowed* more hours, since it lends less or borrows more, but it's never *entitled* to more.
- **Is a user "uncapped" if their project is at its cap?** Here they aren't. A cap on a project or an institution binds everyone in it, even if hours then sit idle.
- **Should borrowed hours count as usage later?** Here they do, like any other hours that were used.
- **Does use of one kind of machine count against another?** Here it doesn't. Each kind is divided by itself.

## Rules that must always hold
1. A branch's allowance is the sum of its members' allowances, in whole hours, and no more hours are given out than the machine has.
2. Nobody gets more than they asked for, or more than their cap.
3. No hours sit idle while a user wants them and no cap is in that user's way.
4. Adding users never increases a project's entitlement.
5. Hours that I don't want go to my siblings before they go to anyone else, and I never lose hours of my own portion that I do want.
6. Having used more never raises my weight, and older usage never counts for more than newer.
7. An explanation starts where the two branches part, and accounts for every hour of the difference.
