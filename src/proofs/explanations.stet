// The steps behind the claims of `explain`.
part of explanations

proof fn full_cap_is_found(root: Account, names: [[u8]], steps: [Step], path: Text?) {
  spec full = steps.find_last_where(step => step.terms.cap == step.grant.hours)

  require leads_down(root, names, 0, steps)
  require if full is some(at) {
    path is some(named) and named == steps[..at + 1].map(step => step.terms.name).join("/")
  } else {
    path is none
  }

  claim is_lowest_full_cap(root, names, path)

  prove every at, step in steps {
    step.terms.name == names[at]
      and is_at_cap(root, names[..at + 1]) == (step.terms.cap == step.grant.hours)
  }

  if full is some(at) {
    prove steps[..at + 1].map(step => step.terms.name) == names[..at + 1]
  }
}

proof fn zero_shares_reach_down(root: Account, names: [[u8]], depth: Int) {
  require 0 <= depth < names.size
  decreases depth

  claim if meets_zero_shares(root, names, depth)
      and member_at(root, names[..depth + 1]) is some(member) {
    member.is_inside_zero_shares
  }

  if depth > 0 { zero_shares_reach_down(root, names, depth - 1) }
}

proof fn usage_is_not_named_inside_zero_shares(
  root: Account,
  names: [[u8]],
  depth: Int,
  explanation: Explanation,
) {
  require 0 <= depth, leads_down(root, names, depth, explanation.first.steps)

  claim if meets_zero_shares(root, names, depth) {
    explanation.main_cause() != :usage
      and member_at(root, names[..depth]) is some(fork)
      and ways.discounts_nobody(fork)
  }

  zero_shares_reach_down(root, names, depth)
  prove ways.is_step_to(root, names, depth, explanation.first.steps[0])
}
