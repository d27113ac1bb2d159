// Finds the way down the tree to a member, with how each member on it fared beside its siblings.
part proofs/ways

import ./accounts { Account }
import ./requests { Terms, capped }
import ./siblings { Grant }
import ./units { Entitlement, Hours, Weight, billion }

pub type Steps = List<Step> where it.size > 0

// How one member fared beside its siblings.
pub data Step {
  terms: Terms,
  entitlement: Entitlement,
  is_inside_zero_shares: Bool = false,
  weight: Weight,
  grant: Grant,
  pool: Hours,       // The hours that the siblings were dividing.
  all_shares: i128,  // The siblings' shares, with this member's.
  all_weight: i128,
  all_demand: i128,
  set_asides: List<SetAside> = [],  // For each of the siblings that was lifted, with this member.
}

// The guaranteed hours of a member that was lifted.
pub data SetAside {
  path: Text,
  // Where the plan lists it, as in [0, 2] for the first institution's third project.
  place: List<Int>,
  hours: Hours,
}

// Has a step for each name in the path, or is none if the path leads to nobody.
internal fn steps_to(root: Account, path: Str) -> List<Step>? {
  spec names = path.parts('/')
  claim never panics
  claim (result is not none) == (member_at(root, names) is not none)
  claim if result is some(way) { leads_down(root, names, 0, way) }

  var steps = List<Step>(), place = List<Int>()
  var parent: read Account = root
  for name in path.split('/') {
    invariant steps.size <= names.size and _rest.remaining() == names[steps.size..]
    invariant member_at(root, names[..steps.size]) is some(found) and identical(found, parent)
    invariant every at, step in steps { is_step_to(root, names, at, step) }

    proof nobody_is_below_nobody(root, names, steps.size + 1)
    position = try parent.members.find_where(each => each.terms.name == name)
    member = parent.members[position]
    steps.push(Step {
      terms: member.terms,
      entitlement: member.entitlement,
      is_inside_zero_shares: member.is_inside_zero_shares,
      weight: member.weight,
      grant: member.grant,
      pool: parent.pool,
      all_shares: parent.members.sum(each => i128(each.terms.shares)),
      all_weight: parent.members.sum(each => i128(each.weight)),
      all_demand: parent.terms.demand,
      set_asides: set_asides_in(parent, path_of(steps), place),
    })

    place.push(position)
    parent = member
  }

  steps
}

fn set_asides_in(branch: Account, path: Str, place: List<Int>) -> List<SetAside> {
  claim result.is_empty() == not branch.members.any(member => member.grant.is_lifted)

  var set_asides = List<SetAside>()
  for at, member in branch.members {
    if not member.grant.is_lifted { continue }

    set_asides.push(SetAside {
      path: if path.is_empty() { member.terms.name } else { "{path}/{member.terms.name}" },
      place: place + [at],
      hours: member.allowance(),
    })
  }

  set_asides
}

internal fn path_of(steps: [Step]) -> Text { steps.map(step => step.terms.name).join("/") }

// The account that a path's names lead to. With no names, that's the root.
pub spec fn member_at(root: Account, names: [[u8]]) -> Account? {
  name = names.last() else return root
  parent = try member_at(root, names[..names.size - 1])
  parent.members.first_where(member => member.terms.name == name)
}

// There's a step for each of the path's names after the first `depth`.
pub spec fn leads_down(root: Account, names: [[u8]], depth: Int, steps: [Step]) -> Bool {
  depth + steps.size == names.size
    and every at, step in steps { is_step_to(root, names, depth + at, step) }
}

// The step has the figures of the member that `names[at]` stands for.
pub spec fn is_step_to(root: Account, names: [[u8]], at: Int, step: Step) -> Bool {
  0 <= at < names.size
    and member_at(root, names[..at]) is some(parent)
    and member_at(root, names[..at + 1]) is some(member)
    and step.terms == member.terms
    and step.entitlement == member.entitlement
    and step.is_inside_zero_shares == member.is_inside_zero_shares
    and step.weight == member.weight
    and step.grant == member.grant
    and step.pool == parent.pool
    and step.all_shares == parent.members.sum(each => each.terms.shares)
    and step.all_weight == parent.members.sum(each => each.weight)
    and step.all_demand == parent.members.sum(each => each.terms.demand)
    and step.set_asides.is_empty() == not parent.members.any(each => each.grant.is_lifted)
}

// The steps are as they would be on a way down through real accounts.
pub spec fn is_descent(steps: [Step]) -> Bool {
  (every step in steps { is_settled(step) })
    and every at in 1..steps.size { is_above(steps[at - 1], steps[at]) }
}

// What the claims of an Account say of one of its members.
pub spec fn is_settled(step: Step) -> Bool {
  step.terms.shares <= step.all_shares
    and step.weight <= step.all_weight <= step.all_shares * billion
    and (step.weight == 0) == (step.terms.shares == 0)
    and (not step.grant.is_lifted or not step.set_asides.is_empty())
    and (step.terms.usage > 0 or step.weight == step.terms.shares * billion)
    and if step.set_asides.is_empty() {
      step.grant.portion == step.pool * step.weight / max(step.all_weight, 1)
    } else {
      0 < step.pool and step.grant.portion <= step.pool
    }
    and step.grant.adds_up()
    and min(step.terms.wanted, step.grant.portion) <= step.grant.hours <= step.terms.wanted
    and step.terms.wanted <= capped(step.terms.demand, step.terms.cap)
    and (step.pool < step.all_demand or step.grant.hours == step.terms.wanted)
}

// What they say of the branch and that member together.
pub spec fn is_above(branch: Step, member: Step) -> Bool {
  member.pool == capped(max(branch.grant.portion, branch.grant.hours), branch.terms.cap)
    and member.terms.usage <= branch.terms.usage
    and member.grant.hours <= branch.grant.hours
    and (branch.grant.hours < branch.terms.wanted
      or branch.terms.cap == branch.grant.hours
      or member.grant.hours == member.terms.wanted)
}
