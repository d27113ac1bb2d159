# Reviews

## 2027-01-07, after shares of 0 (f7cfba9)

**No bug found.** Each case for the owner, below, follows the rules in NOTES.md.

### What I tried
- 12,000 random plans with 0 shares, caps, guarantees, empty branches and 3 to 10¹² hours, against a
  model of my own. Which plans were refused, every allowance in the JSON and every figure in the
  tables matched. I read the main cause of 43,000 explanations. Where it was usage, a cap or
  guarantees, and the difference was over 20 hours, I divided again without that (cases 2 and 6).
- Odd JSON: repeated keys, nulls, fractions, huge numbers, deep nesting, other encodings, names in
  other scripts, a file cut short, and the command's own output. Also examples/week.json damaged at
  each byte, with and without a byte order mark or CRLF. Each bad plan got a plain refusal.
- Wrong options and paths, a full disk, and a plan built in code by another project.
- Size: a million users take 4 to 6 s, and 200,000 siblings or a million weeks of usage about 1 s
  or less.

### For the owner to decide
These are worst first. Unless it says otherwise, a plan has 1,000 hours and one institution, each
member has 1 share and no usage, and each user asks for 1,000.

1. **Inside a member with 0 shares, one old hour of usage costs a user everything.** The fade is 10%.
   Project old has 0 shares and a guarantee of 600, beside another project. In it, ann has 9 shares
   and used 1 hour, 52 weeks ago, and bob has 1 share. Ann gets 0 and bob 600, "mainly because of past
   usage", though both usages show as 0. If old has 1 share, they get 540 and 60. NOTES.md gives this
   rule, but also says that such an hour "counts for next to nothing".
   Once both have usage, neither shares nor usage count. At a fade of 50% and a guarantee of 601, list
   bob first with 900 hours last week, and give ann 1. He gets 301 and she 300, "mainly because of
   past usage". Should users of an ended award divide its hours as they did before it ended?
2. **A guarantee can be reported as borrowing.** North has one project, with 0 shares, in which ann
   is guaranteed 400 and bob has 9 shares. South has one, in which cy asks for 100, di has 1 share and
   eve 3. Ann is lifted to just 400, and gets 300 more than di "mainly because of hours borrowed from
   relatives". The sum has no row for guarantees. Yet without hers she gets 50, which is less than di.
   It happens without 0 shares too, wherever a lifted user's project borrows most of its hours.
   Should it be guarantees whenever the one with more hours is lifted?
3. **One hour of usage lets a third member's be blamed.** Ann has 2 shares, bob 1, and cy 7 with
   20,000 hours last week. Ann gets 578 and bob 289, "mainly because of shares". If ann used 1 hour
   last week, they get the same, but "mainly because of past usage". Bob has used nothing.
4. **The two open questions in NOTES.md are as it says.** Take two institutions and 2,000 hours. In
   one, quarks wants 200 and fossils, with 0 shares, gets all the 500 that it wants, while the other
   institution is 700 short. And two users with 0 shares get 500 each, though one used 9,000 last week.
5. **A project can gain by how it lists its users,** as README.md says. Beside one other project, it
   goes from 250 hours to 500 by dropping a user who used 2,000 last week and wants none. It goes from
   100 to 500 by passing half the demand of a user with a cap of 100 to a new user.
6. **The main cause may not be what would help,** as README.md says. In 38 of the 1,152 verdicts of
   past usage, the difference was over 20 hours, and no smaller with all usage erased. The same
   went for 116 of 3,189 verdicts of a cap, without any caps, and for 6 of 1,199 of guarantees.
7. **Two unlikely kinds of plan are slow.** One user with no guarantee, then 50,000 siblings
   guaranteed 10 each, on 500,009 hours, take 55 s. README.md names that growth. It doesn't say that
   time also grows with the square of the number of machines. If every user has figures for each, 50
   machines and 10,000 users take 3 s, but 1,000 machines and 300 users take 28 s.

## 2027-01-07, a second review of the same code (d4164f8)

**No bug found.** I looked where the review above didn't. Its seven cases still stand.

### What I tried
- Every line of 54,000 explanations, with the caps named, the set-asides and the figures for each
  level, against a model of my own. The plans had three machines and `machine_shares`. All matched.
- The last two tickets' promises that old plans print the same: 30,000 commands, against builds from
  before each ticket. Only the main causes that those tickets asked for had changed.
- One change at a time, in the model, on 30,000 plans. No member lost over 3 hours by more shares,
  demand or guarantee of its own, by dropping its cap or usage, or by the plan's order (but see case 8).
- Two years of weeks, with each week's allowances fed back as usage, at four fades (case 10).
- 2,145 plans with a mistake on a known line, and 3,949 with too much guaranteed. Every line, member
  and figure that a refusal gave was right. If several machines are overcommitted at once, it may not
  name the one listed first.
- Names that look like JSON, options or paths, or that differ only invisibly. A plan through a link,
  through a slow pipe and twice over, and a closed input or output.
- From another project: the README's sample, a plan written to JSON and read back, and an account
  other than the root (case 11).
- 100,000 siblings with rising demands, or with rising or random guarantees, take 0.3 s or less.

### For the owner to decide
These are worst first, with the same defaults as above. None breaks a rule in NOTES.md.

8. **Members who want nothing and have used nothing move hours between the others.** Ann and bob
   share a project, and bob used 1,000 hours last week. They get 667 and 333. List eight more users
   with no demand or usage, and they get 857 and 143. An empty project with 8 shares does the same to
   two projects. Usage is measured against an entitlement, which the idle members shrink. README.md
   tells staff to keep those who have left listed, and doesn't mention this. With 0 shares, the empty
   project changes nothing. Should README.md say to give 0 shares to those who have left?
9. **Borrowing is blamed where 0 shares made the whole difference.** Project fossils has 0 shares, a
   guarantee of 100 and the user ann. Quarks has the user bob, and a third project has 9 shares and no
   users. Ann gets 100 and bob 900, "mainly because of hours borrowed from relatives". Give fossils 1
   share, and each gets 500. Comparing the two projects, for the same 800 hours, does name shares.
   Should the rule that names shares in place of past usage cover borrowing too?
10. **At a fade of 100%, users in a project that borrows most of its hours swing from week to week.**
    Ann and bob's project is beside an empty one with 99 shares, and ann used 1,000 hours last week.
    If each uses what they're given, ann gets 5, 990, 15, 980 and so on, and still 799 and then 204 a
    year later. At a fade of 50%, she has 500 by the fifth week.
11. **The library's reports take any account, and mislead if it isn't one machine's root.** With
    examples/week.json on cpu, `allowances_as_table` of south/stars's account says "21,666 idle", though
    genomes borrowed those hours and none is idle. And `allowances_as_json` of two accounts with one
    name, such as cpu under two plans, keeps only the last, with no warning. The command does neither.
