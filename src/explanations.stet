// Explains why two members of the tree get different allowances, from where their branches part.
// ways.stet finds the way down to each, breakdowns.stet breaks their allowances into causes, and
// main_cause.stet chooses the main one.
part main_cause, proofs/explanations

import ./accounts { Account, NotAMachine }
import ./breakdowns { Breakdown, Cause, has_met_a_cap, hours_after_lifting }
import ./units { Hours, most_hours }
import ./ways { SetAside, Step, Steps, is_descent, leads_down, member_at, path_of }

pub data Explanation {
  machine: Text,
  fork: Text,  // The path of the lowest branch that holds both, or "" if only the machine does.
  first: Side,
  second: Side,
}

// The way down from the fork to one of the two members.
pub type Side {
  pub readonly path: Text,
  pub readonly steps: Steps,
  pub readonly breakdown: Breakdown,
  // The path of the lowest member at its cap on the way here, even above the fork.
  pub readonly full_cap: Text?,
}
  claim is_descent(@steps)
  claim @breakdown.total() == @steps[@steps.size - 1].grant.hours
  claim @breakdown.follows_the_rules(@steps)
  claim @breakdown.blames_only_what_happened(@steps)
  claim every cause: Cause { -most_hours <= @breakdown.hours(cause) <= most_hours }

pub fn Side.member(self) -> read Step { @steps[@steps.size - 1] }

pub fn Side.allowance(self) -> Hours { @member().grant.hours }

// How many more hours the first gets than the second, which may be negative.
pub fn Explanation.difference(self) -> Int { @first.allowance() - @second.allowance() }

// What was set aside below the fork for the members on either way down, and for their siblings.
// It's in the plan's order.
pub fn Explanation.set_asides(self) -> List<SetAside> {
  // The two first steps have the same siblings.
  steps = @first.steps + @second.steps[1..]
  steps.flat_map(step => step.set_asides).sorted_by(set_aside => set_aside.place[..])
}

// The part of the difference that one cause accounts for.
pub fn Explanation.difference_from(self, cause: Cause) -> Int {
  @first.breakdown.hours(cause) - @second.breakdown.hours(cause)
}

pub proof fn causes_add_up_to_the_difference(explanation: Explanation) {
  claim Cause.all.sum(cause => explanation.difference_from(cause)) == explanation.difference()
}

pub type Problem = unknown_member(path: Text) | same_member | different_levels

Problem is Shown {
  fn text(self) -> Text {
    match self {
      :unknown_member(path) => "the plan has nobody with the path {path}"
      :same_member => "the two paths are the same"
      :different_levels => "compare two users, two projects or two institutions"
    }
  }
}

// Compares two users, two projects or two institutions, given by paths such as north/climate/ann.
pub fn explain(root: Account, first: Str, second: Str) -> Explanation fails NotAMachine | Problem {
  spec first_names = first.parts('/')
  spec second_names = second.parts('/')

  claim never panics
  claim terminates

  // It refuses only a root that isn't a machine, a path that leads to nobody, two levels, or the
  // same member twice.
  claim succeeds
    == (root.terms.level == :machine
      and member_at(root, first_names) is not none
      and member_at(root, second_names) is not none
      and first_names.size == second_names.size
      and first != second)

  // The fork is where the paths part, and the sides lead from it to the members asked for.
  claim if succeeds {
    depth = first_names.size - result.first.steps.size
    part_at(first_names, second_names, depth)
      and result.machine == root.terms.name
      and result.fork == first_names[..depth].join("/")
      and result.first.path == first
      and result.second.path == second
      and leads_down(root, first_names, depth, result.first.steps)
      and leads_down(root, second_names, depth, result.second.steps)
  }

  // So their hours are those that `allocate` gave.
  claim if succeeds {
    member_at(root, first_names) is some(one)
      and member_at(root, second_names) is some(other)
      and result.first.allowance() == one.allowance()
      and result.second.allowance() == other.allowance()
      and result.difference() == one.allowance() - other.allowance()
  }

  claim if succeeds {
    is_lowest_full_cap(root, first_names, result.first.full_cap)
      and is_lowest_full_cap(root, second_names, result.second.full_cap)
  }

  // Past usage is no cause if nobody below the fork has any.
  claim if succeeds
      and member_at(root, first_names[..first_names.size - result.first.steps.size]) is some(fork)
      and fork.terms.usage == 0 {
    result.first.breakdown.usage == 0 and result.second.breakdown.usage == 0
  }

  // Nor is it if both are inside one member with 0 shares, whatever they've used.
  claim if succeeds
      and meets_zero_shares(root, first_names, first_names.size - result.first.steps.size) {
    result.first.breakdown.usage == 0
      and result.second.breakdown.usage == 0
      and result.main_cause() != :usage
  }

  root.check_is_machine()
  first_steps = ways.steps_to(root, first) else fail :unknown_member(first)
  second_steps = ways.steps_to(root, second) else fail :unknown_member(second)
  if first_steps.size != second_steps.size { fail :different_levels }

  proof ways.path_reads_back(root, first, first_steps)
  proof ways.path_reads_back(root, second, second_steps)

  var shared = 0
  while first_steps[shared].terms.name == second_steps[shared].terms.name {
    invariant 0 <= shared < first_steps.size
    invariant every at in 0..shared { first_names[at] == second_names[at] }

    shared += 1
    if shared == first_steps.size { fail :same_member }
  }

  proof ways.lineage_is_a_descent(root, first_names, first_steps, shared)
  proof ways.lineage_is_a_descent(root, second_names, second_steps, shared)

  explanation = Explanation {
    machine: root.terms.name,
    fork: path_of(first_steps[..shared]),
    first: side(first_steps, shared),
    second: side(second_steps, shared),
  }

  proof usage_is_not_named_inside_zero_shares(root, first_names, shared, explanation)
  proof breakdowns.no_usage_is_no_cause(root, first_names, shared, explanation.first.steps)
  proof breakdowns.no_usage_is_no_cause(root, second_names, shared, explanation.second.steps)
  proof full_cap_is_found(root, first_names, first_steps, explanation.first.full_cap)
  proof full_cap_is_found(root, second_names, second_steps, explanation.second.full_cap)

  explanation
}

// `lineage` starts at the institution, and its first `shared` steps lead to the fork.
fn side(lineage: [Step], shared: Int) -> Side {
  proved require 0 <= shared < lineage.size and is_descent(lineage[shared..])

  steps: Steps = lineage[shared..]
  full = lineage.find_last_where(step => step.terms.cap == step.grant.hours)
  Side {
    path: path_of(lineage),
    steps,
    breakdown: breakdowns.break_down(steps),
    full_cap: full.map(at => path_of(lineage[..at + 1])),
  }
}

// One of the path's first `depth` names stands for a member with 0 shares.
pub spec fn meets_zero_shares(root: Account, names: [[u8]], depth: Int) -> Bool {
  0 < depth <= names.size
    and ((member_at(root, names[..depth]) is some(member) and member.terms.shares == 0)
      or meets_zero_shares(root, names, depth - 1))
}

// The two paths have their first `depth` names in common, and no more.
pub spec fn part_at(first: [[u8]], second: [[u8]], depth: Int) -> Bool {
  0 <= depth < min(first.size, second.size)
    and first[..depth] == second[..depth]
    and first[depth] != second[depth]
}

// `path` is that of the lowest member on the way down whose cap is full, or none if there isn't
// one.
pub spec fn is_lowest_full_cap(root: Account, names: [[u8]], path: Text?) -> Bool {
  if path is some(named) {
    any at in 0..names.size {
      named == names[..at + 1].join("/")
        and is_at_cap(root, names[..at + 1])
        and every below in at + 1..names.size { not is_at_cap(root, names[..below + 1]) }
    }
  } else {
    every at in 0..names.size { not is_at_cap(root, names[..at + 1]) }
  }
}

pub spec fn is_at_cap(root: Account, names: [[u8]]) -> Bool {
  member_at(root, names) is some(member) and member.terms.cap == member.allowance()
}
