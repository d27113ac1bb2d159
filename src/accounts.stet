// Divides a machine's hours down the tree, and keeps the working for each member.
import ./plans { Name, Plan }
import ./requests { Request, Terms }
import ./siblings { Bid, Grant }
import ./units { Entitlement, Hours, Shares, Weight, billion, most_users }
import ./usage

// What one member of the tree gets on one machine, and why. The root stands for the machine.
pub type Account {
  pub readonly terms: Terms,
  pub readonly entitlement: Entitlement,     // What shares alone would give it.
  pub readonly is_inside_zero_shares: Bool,  // Whether a branch above it has 0 shares.
  pub readonly weight: Weight,
  pub readonly grant: Grant,  // What it got from its parent's pool.
  pub readonly pool: Hours,  // What it offered its members. What they left went to its siblings.
  pub readonly members: List<Account>,  // These are in the plan's order.
}
  // These hold at every level of the tree. A branch's allowance is the sum of its members'.
  claim @terms.level == :user or @grant.hours == @members.sum(member => member.grant.hours)

  // So are its demand and its usage, and it can use what they can, up to its cap.
  claim if @terms.level == :user {
    @members.is_empty() and @terms.wanted == requests.capped(@terms.demand, @terms.cap)
  } else {
    @terms.wanted == requests.capped(@members.sum(member => member.terms.wanted), @terms.cap)
      and @terms.demand == @members.sum(member => member.terms.demand)
      and @terms.usage == @members.sum(member => member.terms.usage)
  }

  // Nobody gets more than they can use, or less than the part of their own portion that they can.
  claim min(@terms.wanted, @grant.portion) <= @grant.hours <= @terms.wanted
  claim every member in @members { member.grant.adds_up() }

  // Everyone gets their guaranteed hours, which cover their members'.
  claim @members.sum(member => member.terms.guaranteed) <= @terms.guaranteed <= @grant.hours
  claim have_their_portions(@members, @pool)
  claim ignore_needless_guarantees(@members, @pool)

  // Hours are lent by weight. Whoever could use more has as much for its weight as any sibling that
  // wasn't lifted, apart from an odd hour.
  claim every short in @members {
    every other in @members {
      if short.grant.hours < short.terms.wanted and not other.grant.is_lifted {
        siblings.is_fair(short.weight, short.grant.hours, other.weight, other.grant.hours)
      }
    }
  }

  // Nobody borrows unless a sibling with weight has all that it can use from its own portion, or
  // none of those that weren't lifted has any weight.
  claim if @members.any(member => not member.grant.is_lifted and member.weight > 0)
      and every member in @members {
        member.grant.is_lifted or member.weight == 0 or member.terms.wanted > member.grant.portion
      } {
        every member in @members { member.grant.borrowed() == 0 }
      }

  // A branch offers its members its whole portion and all that it borrowed, up to its cap.
  claim @pool == requests.capped(max(@grant.portion, @grant.hours), @terms.cap)

  // A branch lets hours of its portion go only if it's at its cap or no member can use them.
  claim if @grant.hours < @grant.portion or @grant.hours == @terms.wanted {
    @terms.cap == @grant.hours
      or (@terms.level == :user and @grant.hours == @terms.demand)
      or (@terms.level != :user
        and every member in @members { member.grant.hours == member.terms.wanted })
  }

  // An entitlement is divided by shares, and nothing else has a part in it.
  claim every member in @members {
    member.entitlement
      == @entitlement * member.terms.shares / max(@members.sum(each => each.terms.shares), 1)
  }

  // Being inside a member with 0 shares is passed all the way down.
  claim every member in @members {
    member.is_inside_zero_shares == (@is_inside_zero_shares or @terms.shares == 0)
  }

  // There, a weight is just the member's shares. Elsewhere they're discounted for its own usage
  // beside its own entitlement.
  claim every member in @members {
    member.weight
      == if member.is_inside_zero_shares {
        member.terms.shares * billion
      } else {
        usage.discounted(member.terms.shares, member.entitlement, member.terms.usage)
      }
  }

// A lifted member gets just its guaranteed hours, and the others' portions are their weights' parts
// of the rest.
pub spec fn have_their_portions(members: [Account], pool: Hours) -> Bool {
  opaque
  rest = pool - members.sum(each => each.grant.set_aside())
  weight = members.sum(each => if each.grant.is_lifted { 0 } else { each.weight })
  every member in members {
    if member.grant.is_lifted {
      member.grant.is_lifted_to(member.terms.guaranteed)
    } else {
      member.grant.portion == rest * member.weight / max(weight, 1)
    }
  }
}

// Guarantees that would be met anyway change nothing.
pub spec fn ignore_needless_guarantees(members: [Account], pool: Hours) -> Bool {
  opaque
  plain = siblings.divide(pool, bids_of(members))
  members.map(member => member.grant) == plain
    or any at, grant in plain { grant.hours < members[at].terms.guaranteed }
}

pub spec fn bids_of(members: [Account]) -> [Bid] {
  members.map(member => Bid { weight: member.weight, wanted: member.terms.wanted })
}

pub fn Account.allowance(self) -> Hours { @grant.hours }

// The hours of its pool that none of its members could use. At the root, these are idle.
pub fn Account.unused(self) -> Int { @pool - @allowance() }

// The account of an institution, a project or a user was given in place of a whole machine's.
pub data NotAMachine { name: Text }

NotAMachine is Shown {
  fn text(self) -> Text { "the result for {@name} isn't a whole machine's" }
}

// A report needs the whole tree. A branch alone can't tell whether the hours that it released were
// borrowed, or whether a cap above it is full.
internal fn Account.check_is_machine(self) fails NotAMachine {
  if @terms.level != :machine { fail NotAMachine { name: @terms.name } }
}

pub data UnknownMachine { name: Text }

UnknownMachine is Shown {
  fn text(self) -> Text { "the plan has no machine called {@name}" }
}

// Works out next week's allowances on one kind of machine.
pub fn allocate(plan: Plan, machine: Name) -> Account {
  require plan.user_count() <= most_users, plan.project_count() <= most_users

  // The only recursion is `settle`, which goes as deep as the tree's four levels.
  claim never panics except ["deep recursion"]
  claim terminates
  claim succeeds == (plan.is_valid() and plan.machines.has(machine))

  // promises.stet derives the spec's promises from this.
  claim if succeeds {
    any request: Request { is_allocation(result, request, plan, machine) }
  }

  plan.check_contents()
  hours = plan.machines.get(machine) else fail UnknownMachine { name: machine }
  request = requests.for_machine(plan, machine)
  grant = Grant { portion: hours, hours: Hours(min(request.terms.wanted, hours)) }
  weight = usage.full_weight(request.terms.shares)
  settle(request, i128(hours) * billion, weight, grant, is_inside_zero_shares: false)
}

// Each branch has already said how much it can use, so its siblings have been lent the rest. Its
// own members are still offered its whole portion, which gives them the first call on those hours.
fn settle(
  request: Request,
  entitlement: Entitlement,
  weight: Weight,
  grant: Grant,
  is_inside_zero_shares: Bool,
) -> Account {
  proved require min(request.terms.wanted, grant.portion) <= grant.hours <= request.terms.wanted
  proved require request.terms.guaranteed <= grant.hours

  claim never panics except ["deep recursion"]
  claim terminates
  claim result.entitlement == entitlement and result.weight == weight and result.grant == grant
  claim result.is_inside_zero_shares == is_inside_zero_shares
  claim answers(result, request)

  pool = Hours(requests.within_cap(max(grant.portion, grant.hours), request.terms.cap))
  all_shares = request.members.sum(member => i128(member.terms.shares))
  members_are_inside_zero_shares = is_inside_zero_shares or request.terms.shares == 0
  bids = request.members.map(member => Bid {
    weight: weight_of(
      member.terms,
      part_of(entitlement, member.terms.shares, all_shares),
      members_are_inside_zero_shares,
    ),
    wanted: member.terms.wanted,
  })

  guaranteed = request.members.map(member => member.terms.guaranteed)
  grants = siblings.divide_with_guarantees(pool, bids, guaranteed)

  var members = List<Account>()
  for at, member in request.members {
    invariant members.size == at
    invariant every i in 0..at {
      answers(members[i], request.members[i])
        and members[i].terms == request.members[i].terms
        and members[i].grant == grants[i]
        and members[i].weight == bids[i].weight
        and members[i].is_inside_zero_shares == members_are_inside_zero_shares
        and members[i].entitlement
          == entitlement * request.members[i].terms.shares / max(all_shares, 1)
    }

    own_entitlement = part_of(entitlement, member.terms.shares, all_shares)
    members.push(
      settle(member, own_entitlement, bids[at].weight, grants[at], members_are_inside_zero_shares)
    )
  }

  // The members have the hours that the division gave them.
  prove members.sum(each => each.grant.hours) == grants.sum(each => each.hours)
  prove bids.sum(bid => bid.wanted) == request.members.sum(each => each.terms.wanted)
  prove members.sum(each => each.terms.wanted) == request.members.sum(each => each.terms.wanted)
  prove bids_of(members) == bids
  prove members.sum(each => each.grant.set_aside()) == grants.sum(each => each.set_aside())
  prove members.sum(each => if each.grant.is_lifted { 0 } else { each.weight })
    == siblings.weight_of_the_others(bids, grants)
  prove have_their_portions(members, pool)
  prove ignore_needless_guarantees(members, pool)

  // If a member with weight wasn't lifted, the rest of the pool was divided by weight.
  prove if members.any(member => not member.grant.is_lifted and member.weight > 0) {
    members.sum(each => if each.grant.is_lifted { 0 } else { each.weight }) > 0
  }

  // A pool that's large enough meets every member in full.
  proof full_total_meets_every_member(members)

  Account { terms: request.terms, entitlement, is_inside_zero_shares, weight, grant, pool, members }
}

// Inside a member with 0 shares, nobody has an entitlement to measure usage against.
fn weight_of(terms: Terms, entitlement: Entitlement, is_inside_zero_shares: Bool) -> Weight {
  if is_inside_zero_shares { return usage.full_weight(terms.shares) }
  usage.weight(terms.shares, entitlement, terms.usage)
}

fn part_of(entitlement: Entitlement, shares: Shares, all_shares: i128) -> Entitlement {
  if shares == 0 { 0 } else { Entitlement(entitlement * shares / all_shares) }
}

proof fn full_total_meets_every_member(members: [Account]) {
  claim if members.sum(each => each.grant.hours) == members.sum(each => each.terms.wanted) {
    every member in members { member.grant.hours == member.terms.wanted }
  }
}

// The account has the request's shape, and the same terms for each member.
pub spec fn answers(account: Account, request: Request) -> Bool {
  account.terms == request.terms
    and account.members.size == request.members.size
    and every at in 0..request.members.size { answers(account.members[at], request.members[at]) }
}

// The root was offered all of the machine's hours, and answers a request that describes the plan.
pub spec fn is_allocation(root: Account, request: Request, plan: Plan, machine: Name) -> Bool {
  requests.describes_plan(request, plan, machine)
    and answers(root, request)
    and plan.machines.get(machine) == root.grant.portion
    and root.grant.hours == min(root.grant.portion, root.terms.wanted)
    and not root.grant.has_odd_hour
    and not root.grant.is_lifted
    and not root.is_inside_zero_shares
    and root.entitlement == root.grant.portion * billion
}
