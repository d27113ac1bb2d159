// Divides a machine's hours down the tree, and keeps the working for each member.
import ./plans { Name, Plan }
import ./requests { Request, Terms }
import ./siblings { Bid, Grant }
import ./units { Entitlement, Hours, Weight, billion }
import ./usage

// What one member of the tree gets on one machine, and why. The root stands for the machine.
pub type Account {
  pub readonly terms: Terms,
  pub readonly entitlement: Entitlement,  // What shares alone would give it.
  pub readonly weight: Weight,
  pub readonly grant: Grant,  // What it got from its parent's pool.
  pub readonly pool: Hours,  // What it offered its members. What they left went to its siblings.
  pub readonly members: List<Account>,  // These are in the plan's order.
}

pub fn Account.allowance(self) -> Hours { @grant.hours }

// The hours of its pool that none of its members could use. At the root, these are idle.
pub fn Account.unused(self) -> Int { @pool - @allowance() }

pub fn Account.is_at_cap(self) -> Bool { @terms.cap == @allowance() }

pub data UnknownMachine { name: Text }

UnknownMachine is Shown {
  fn text(self) -> Text { "the plan has no machine called {@name}" }
}

// Works out next week's allowances on one kind of machine.
pub fn allocate(plan: Plan, machine: Name) -> Account {
  plan.check()
  hours = plan.machines.get(machine) else fail UnknownMachine { name: machine }
  request = requests.for_machine(plan, machine)
  grant = Grant { portion: hours, hours: Hours(min(request.terms.wanted, hours)) }
  settle(request, i128(hours) * billion, billion, grant)
}

// Each branch has already said how much it can use, so its siblings have been lent the rest. Its
// own members are still offered its whole portion, which gives them the first call on those hours.
fn settle(request: Request, entitlement: Entitlement, weight: Weight, grant: Grant) -> Account {
  pool = Hours(requests.within_cap(max(grant.portion, grant.hours), request.terms.cap))
  all_shares = request.members.sum(member => Int(member.terms.shares))
  bids = request.members.map(member => Bid {
    weight: usage.weight(
      member.terms.shares,
      part_of(entitlement, member.terms.shares, all_shares),
      member.terms.usage,
    ),
    wanted: member.terms.wanted,
  })

  grants = siblings.divide(pool, bids)

  var members = List<Account>()
  for at, member in request.members {
    own_entitlement = part_of(entitlement, member.terms.shares, all_shares)
    members.push(settle(member, own_entitlement, bids[at].weight, grants[at]))
  }

  Account { terms: request.terms, entitlement, weight, grant, pool, members }
}

fn part_of(entitlement: Entitlement, shares: Int, all_shares: Int) -> Entitlement {
  Entitlement(entitlement * shares / all_shares)
}
