# Fair Shares of a Supercomputer

This program is for the staff who run a shared supercomputer. It divides next week's computing hours
among institutions, their projects and their users, and it explains why one got more than another.
Those who have used a lot lately get less, and hours that someone doesn't want are lent to their
nearest relatives in the tree. It's a library written in Stet, with a small command that drives it.

## A first plan

You describe the week in a plan. This one, examples/small.json, has 1,200 hours for two projects with
equal shares. Ann has twice Bob's shares, and Bob used the whole machine last week.

```json
{
  "machines": {"cpu": 1200},
  "institutions": [
    {"name": "north", "shares": 1, "projects": [
      {"name": "climate", "shares": 1, "users": [
        {"name": "ann", "shares": 2, "demand": {"cpu": 1000}},
        {"name": "bob", "demand": {"cpu": 1000}, "usage": {"cpu": [1200]}}
      ]},
      {"name": "quarks", "shares": 1, "users": [
        {"name": "cy", "demand": {"cpu": 300}}
      ]}
    ]}
  ]
}
```

Run `stet build`, which writes the command to tmp/main. Then ask for everyone's hours, which are in
the last column:

```
$ tmp/main allocate examples/small.json
cpu: 1,200 of 1,200 hours given out, 0 idle
           entitled  usage  demand  cap  portion  released  borrowed  rounding  allowance
north         1,200    600   2,300         1,200                                    1,200
  climate       600    600   2,000           400                 500                  900
    ann         400      0   1,000           800                                      800
    bob         200    600   1,000           100                                      100
  quarks        600      0     300           800       500                            300
    cy          600      0     300           800       500                            300
```

Each project is entitled to 600 hours, but Bob's usage cuts climate's portion to 400. Quarks wants
only 300 of its 800, so climate borrows the other 500. If Bob asks why he got so much less than Ann,
give `explain` their two paths:

```
$ tmp/main explain examples/small.json north/climate/bob north/climate/ann
cpu: north/climate/bob gets 700 hours less than north/climate/ann, mainly because of past usage.
north/climate/bob gets 100 hours of the 1,000 asked for.
north/climate/ann gets 800 hours of the 1,000 asked for.
Their branches part at north/climate, which has 900 hours to divide.

                 north/climate/bob  north/climate/ann  difference
by shares alone                300                600        -300
past usage                    -200               +200        -400
allowance                      100                800        -700

                  bob     ann
parent's pool     900     900
shares         1 of 3  2 of 3
entitled          200     400
usage             600       0
weight         11.11%  88.89%
demand          1,000   1,000
portion           100     800
allowance         100     800
```

The first line names the main cause. The first table is a sum that accounts for every hour of the
difference, and the second has the figures behind it. You can compare two users, two projects or two
institutions.

## The command

Both commands cover every kind of machine in the plan, unless `--machine` names one. With `--json`,
`allocate` prints the allowances for a scheduler to read. These use the two larger examples:

    tmp/main allocate examples/week.json
    tmp/main allocate examples/week.json --machine gpu --json
    tmp/main explain examples/week.json north/climate/ann south/genomes/di --machine cpu
    tmp/main explain examples/guarantee.json north/quarks north/storms

A plan of `-` is read from standard input. The exit code is 1 for a mistake in the plan, in the paths
or in the machine's name, and 2 for a wrong option or a file that can't be read. It's 3 if the output
couldn't be written, or 141 if the program that was reading it went away.

## The plan

A plan is written in JSON. Each institution, project and user in it is a *member* of the tree.
Institutions and projects are *branches*, and members with the same parent are *siblings*. Hours are
whole numbers up to 10¹², and shares run from 0 to 1,000,000.

| Field | Of | Meaning |
|-|-|-|
| `machines` | the plan | Next week's hours on each kind of machine, as in `{"cpu": 120000}` |
| `weekly_fade_percent` | the plan | How fast usage is forgotten, from 1 to 100. The default is 50 |
| `institutions`, `projects`, `users` | the level above | The members |
| `name` | any member | Different from its siblings', and with no slash |
| `shares` | any member | Its part, beside its siblings'. A user's default is 1 |
| `machine_shares` | any member | Other shares for some machines, as in `{"gpu": 4}` |
| `cap` | any member | The most that it may get, by machine, even if hours then sit idle |
| `guarantee` | any member | The hours that it gets at least, if it can use them, by machine. The default is 0 |
| `demand` | a user | The hours wanted next week, by machine. The default is 0 |
| `usage` | a user | The hours used each week, by machine, starting with last week |

A member's commitment is its guarantee or the sum of its members' commitments, whichever is more. A
plan is refused if a commitment exceeds that member's cap, or the institutions' together exceed a
machine's hours.

## How the hours are divided

Each machine is divided by itself, from the top down. The tables use the words in bold.

1. A member is **entitled** to its shares' part of its parent's entitlement.
2. Its **usage** is a fading weekly average of its users' hours. At 50%, last week counts for a half,
   the week before for a quarter, and so on.
3. Its **weight** is shares × entitled ÷ (entitled + usage), or just its shares if a branch above it
   has 0 shares. So using just its entitlement every week halves its weight.
4. Its **portion** is its weight's part of its parent's **pool**, rounded down. The top pool is the
   whole machine. A branch's pool is its portion or its allowance, whichever is more, up to its cap.
5. Hours that it doesn't want, or that a cap keeps from it, are **released**. They're **borrowed** by
   the siblings that can use them, by weight. Only what no sibling can use is released by the parent.
6. **Rounding** gives the odd hours to the largest fractions, and a tie to the member listed first.
7. A member's **guaranteed** hours are its guarantee or the sum of its members' guaranteed hours,
   whichever is more, but no more than it can use. If it now has less, it's *lifted*: those hours are
   set aside as its portion and its allowance. Steps 4 to 7 are repeated for the other siblings with
   the rest of the pool, until nobody more is lifted.

So portion − released + borrowed + rounding = **allowance**. A guarantee is a floor and not an extra,
and the nearest relatives pay for it first, even down to 0 hours.

## Those who have left

Give a member 0 shares to keep it listed after its award ends. It has no weight, and neither it nor
anyone inside it is entitled to anything, but its usage and demand still count in the branches above.
It gets its guarantee, if it has one, and otherwise only hours that no sibling with shares can use.
Siblings with 0 shares borrow those in equal parts. Inside it, weights go by shares alone, whatever
anyone has used. To keep a member off a machine altogether, give it a cap of 0 there.

Dropping a user from the plan drops their usage, from their project and institution too. So keep
those who have left listed until their usage has faded, with no demand and **0 shares**, in any
`machine_shares` too. Members who have shares and want nothing still lower their siblings'
entitlements, so those siblings' usage counts for more. If Ann and Bob share 1,000 hours, and Bob used
1,000 last week, they get 667 and 333. Beside eight users with no demand or usage, they get 857 and
143 if those have 1 share each, and still 667 and 333 if they have 0.

## Reading an explanation

An explanation starts at the *fork*, which is the lowest branch that holds both members, or the
machine if no branch does. A member's *way* leads down from just below the fork to the member itself.
For two users in different projects of north, the fork is north, and each way is a project and a user.

The sum starts with what shares alone would give each member from the fork's pool. Each later row is
the change that one more cause makes: past usage, guarantees, hours not asked for, caps, borrowing
and rounding.

The main cause is usually the row that most favors the member with more hours. But if no weight could
have given the other member more, it's a cap or how much each asked for. And loans go by weight, so
when the borrowed row is the largest, the first line looks for what's behind that, as in "mainly
because of past usage, through the hours that each could borrow". [NOTES.md](NOTES.md) has the whole
rule.

## Limits

**The main cause may not be what would help most.** It comes from a simple rule, and not from dividing
the hours again without each cause. The rows can mislead in the same way. A lifted member might have
borrowed some of its hours anyway, so the row "guarantees" can overstate what dropping a guarantee
would change. And if a lifted user's project borrowed, their guaranteed hours can be in the borrowed row.

**Past usage can be named when nearly all of it is a third member's.** Say that Ann has 2 shares, Bob 1
and Cy 7, that each wants all of 1,000 hours, and that Cy used 20,000 last week. Ann gets 578 and Bob
289, "mainly because of shares". If Ann used one hour last week, they get the same hours, but "mainly
because of past usage".

**A project can gain by how it lists its users.** It sheds a user's usage by dropping them from the
plan. And a user's cap binds only that user, so it can gain by passing their demand to another.

**At a fade of 100%, allowances can swing from week to week,** since only last week counts. In a
project that borrows nearly all of its 1,000 hours, one of two equal users can get 5, 990, 15, 980 and
so on. At 50%, the same user has 500 by the fifth week.

**Time can grow with the square of the number of lifted siblings, or of machines.** An ordinary plan
of a million users on three machines takes about 5 seconds and 2 GB, or about 9 seconds if they all
have guarantees. But lifting can take a round for each sibling, if nearly all of them are guaranteed
just their part rounded up. Then 2,000 siblings take 0.1 seconds, and 20,000 take 8. And just 300 users
take 4 seconds if each has demand and usage on 1,000 machines.

## The library

Add it to your project with `stet add DIR ops/fairshare`, where DIR is this folder.
[fairshare.stet](fairshare.stet) lists the functions and types that you can use.

```stet
import ops/fairshare

plan = fairshare.read(source)  // Or build a fairshare.Plan in code.
cpu = fairshare.allocate(plan, "cpu")
expect cpu.members[0].allowance() == 66_667

why = fairshare.explain(cpu, "north/climate/ann", "south/genomes/di")
expect why.difference() == -666 and why.main_cause() == :usage
```

`why.is_through_borrowing()` says whether the main cause acts through the hours that each could borrow.
An account's `grant.is_lifted` says whether it was lifted, and `why.set_asides()` lists the lifted
members that an explanation names.
`allowances_as_table`, `allowances_as_json` and `explanation_as_text` turn those results into text.

`explain`, `allowances_as_table` and `allowances_as_json` take only what `allocate` returned. Given an
institution's, a project's or a user's account, they fail with `NotAMachine { name }`, so read a
member's figures from its account. `allowances_as_json` fails with `RepeatedMachine { name }` if two
results have the same machine name, even if they're identical.

The library reads and writes nothing itself. Only the command, in src/main.stet, does.

## What's proved

`stet prove` shows that each statement here holds for every plan. The proofs start from a plan that
has been read, and end at the figures that `allocate` and `explain` return. Reading the JSON and
printing those figures are only tested.

### What staff rely on

- Each branch's allowance is the sum of its members', in whole hours, and the total fits the machine.
- No user gets more than their demand, and no user, project or institution more than its cap.
- If hours are idle, each user has all they asked for, or they, their project or their institution
  is at its cap.
- Every member gets at least its guarantee, or all that it can use if that's less.
- A project's entitlement depends only on the machine's hours and the shares of institutions and
  projects, so adding users or guarantees never changes it. They can still change its allowance.
- Any two different members at one level have an explanation. Its causes add up to each one's
  allowance, and to the difference.
- A valid plan gets an answer, with no overflow or other crash. `allocate` refuses a plan only for a
  name that siblings share, a machine that isn't listed, or a commitment over a cap or over any
  machine's hours, and it always refuses those.

### Lending and guarantees

- Entitlements, pools and guaranteed hours are those of the seven steps above, and so are portions,
  given who was lifted.
- Everyone gets as much of their portion as they can use, and a branch releases hours only if it's at
  its cap or none of its members can use more.
- Hours go by weight, loans included. Whoever could use more has as much for their weight as any
  sibling that wasn't lifted, to within an hour on each side. If both have 0 shares, that sibling is
  at most an hour ahead.
- Nobody borrows without a lender: a sibling with shares that wasn't lifted, and can use no more than
  its portion. The exception is where all the siblings that weren't lifted have 0 shares.
- A lifted member gets just its guaranteed hours. If everyone would get their guaranteed hours without
  any guarantees, the guarantees change no allowance.

### Usage and shares of 0

- A user's usage is their history on that machine, faded at the plan's rate, and a branch's usage and
  demand are the sums of its users'.
- An older week never counts for more than a newer one. With the same hours, fade, tree and shares,
  using more in any week never raises the weight of a user, their project or their institution.
- Everyone inside a member with 0 shares, at any depth, has their shares as their weight. Everyone
  else has the weight that step 3's formula gives, with two exceptions. Even if it's entitled to 0, a
  member with no usage has its shares as its weight. And usage never takes a weight below a billionth
  of a share.
- A member with 0 shares has no weight, and it and everyone inside it are entitled to 0. Unless it's
  lifted, it has hours only if each sibling with shares has all that it can use. It can have hours
  while members of other branches go short.
- Adding members with 0 shares never changes anyone else's entitlement, though it can change their
  allowances.

### Explanations

- An explanation compares the members asked for, with the hours and figures that `allocate` gave them,
  and it starts at their fork. An unknown path, two levels or the same member twice is refused.
- The rows' hours and the main cause follow the rules in NOTES.md.
- Past usage has no hours in the sum if nobody below the fork has any usage, or if the fork or a
  branch above it has 0 shares. It's a loss for a member only if the first member on its way has some,
  which in a branch may all be other users'.
- Guarantees have hours in the sum only if someone on the way, or a sibling of theirs, was lifted.
  Caps have hours only if one on the way or inside the member is full, and borrowing only if someone
  on the way borrowed. Rounding has no more than the odd hours given on the way.
- An explanation finds the lowest full cap on the member or any branch above it, if there is one.
  Whether its text names that cap or those inside the member is only tested.

### The main cause

Here the *lesser* is the member with fewer hours, and the *greater* is the other. It isn't proved that
the cause which is named is the one that made the difference, as Limits explains.

- The main cause is demand only if the lesser asked for less than the greater got.
- It's a cap only if one on the lesser's way or inside it is full, and the hours that the lesser asked
  for and didn't get are at least half of the difference.
- It's always demand or a cap if the lesser has all that a cap allows, if the rows for shares, past
  usage and guarantees together cover its demand, or if the fork has hours for all that's asked.
- It's never past usage if neither of the two branches that part at the fork has any, if only the
  lesser's way has a member with 0 shares, or if the fork or a branch above it has 0 shares.
- It's guarantees only if someone on either way, or a sibling of theirs, was lifted. Between two
  lifted members, it's always guarantees, demand or a cap.
- It's never borrowing between siblings, or if the greater is lifted. Nor is it if a branch on the
  greater's way is lifted, and nobody further down that way borrowed.
- It's rounding only if someone on the greater's way got an odd hour.

### For callers of the library

The table, the JSON and an explanation always refuse an institution's, a project's or a user's
result, and the JSON also refuses two results with the same machine name. The table and the JSON
refuse nothing else. Which failure they give, and the name in it, are only tested.

### What the proofs assume

They take for granted that memory doesn't run out, that the stack holds the tree's four levels, and
that Stet's standard library does what it claims. They also need a plan to have at most 10¹⁴ users and
as many projects, which is checked on every call.

## What's only tested

- Tests check just who is lifted, who gets an odd hour, and which hours are marked as odd ones. The
  division at each branch of generated plans is compared with a slow model. Those plans have three
  machines, any fade, and hours and shares from 0 to their limits. Every allowance in two plans of
  20,000 users, with and without guarantees and shares of 0, is also compared with a separate model in
  test/national.py.
- Tests check which lifted members an explanation lists, with their hours and their order.
- In generated plans without guarantees, a project gains no hours by spreading an uncapped user's
  demand and usage over more users.
- In generated plans without guarantees, two users in a project who have shares, and differ only in
  past usage, are told so, or that it's an odd hour. The same goes for two who differ only in shares,
  and have no usage.
- In generated plans, the main cause isn't past usage where both ways have a member with 0 shares.
- Tests check that reading a plan refuses bad names and numbers, and which message a refusal gives.
- Tests check what's printed, and the exit codes. For generated plans, the tables of allowances, the
  JSON and an explanation's sentences and sum are read back and compared with the library's figures.
  An explanation's second table is checked only on the example above and those in test/expected/.
- test/caller.sh checks that another project gets the same answers from the library as the command gives.
