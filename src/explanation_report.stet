// Writes an explanation for people: the answer, then the sum behind it, then the working.
import ./breakdowns { Cause }
import ./explanations { Explanation, Side }
import ./figures { as_columns, rounded, whole }
import ./ways { Step }

table cause_label(cause: Cause) -> Str {
  :shares     => "by shares alone"
  :usage      => "past usage"
  :guarantees => "guarantees"
  :demand     => "not asked for"
  :caps       => "held back by caps"
  :borrowing  => "borrowed"
  :rounding   => "rounding"
}

table cause_phrase(cause: Cause) -> Str {
  :shares     => "shares"
  :usage      => "past usage"
  :guarantees => "guarantees"
  :demand     => "how much each asked for"
  :caps       => "a cap"
  :borrowing  => "hours borrowed from relatives"
  :rounding   => "rounding to whole hours"
}

pub fn as_text(explanation: Explanation) -> Text {
  [summary(explanation), cause_table(explanation), step_table(explanation)].join("\n")
}

fn hours(count: i128) -> Text {
  if count == 1 { "1 hour" } else { "{whole(count)} hours" }
}

fn summary(explanation: Explanation) -> Text {
  fork = if explanation.fork.is_empty() { "the top of the tree" } else { explanation.fork[..] }
  lines: List<Text> = [
    "{explanation.machine}: {verdict(explanation)}",
    standing(explanation.first),
    standing(explanation.second),
    "Their branches part at {fork}, which has {hours(explanation.first.steps[0].pool)} to divide.",
  ]
  set_asides =
    explanation.set_asides().map(each => "Set aside for {each.path}: {hours(each.hours)}.")
  (lines + set_asides).join("\n") + "\n"
}

fn verdict(explanation: Explanation) -> Text {
  first = explanation.first.path
  second = explanation.second.path
  cause = explanation.main_cause() else return "{first} gets the same as {second}."
  amount = hours(explanation.difference().abs())
  direction = if explanation.difference() > 0 { "more" } else { "less" }
  how = if explanation.is_through_borrowing() {
    ", through the hours that each could borrow"
  } else {
    ""
  }

  "{first} gets {amount} {direction} than {second}, mainly because of {cause_phrase(cause)}{how}."
}

// Says what the member gets, and what stops it from getting more.
fn standing(side: Side) -> Text {
  terms = side.member().terms
  gets = "{side.path} gets {hours(side.allowance())}"
  if side.allowance() == terms.demand { return "{gets}, which is all that was asked for." }

  short = "{gets} of the {whole(terms.demand)} asked for"

  // A cap above it may be full too, but raising that one would give it nothing.
  if side.allowance() == terms.wanted and terms.cap != side.allowance() {
    return "{short}, and caps inside it hold back the rest."
  }

  if side.full_cap is some(path) { return "{short}, and {path} is at its cap." }
  "{short}."
}

fn cause_table(explanation: Explanation) -> Text {
  first = explanation.first
  second = explanation.second
  var rows: List<List<Text>> = [["", first.path, second.path, "difference"]]
  for cause in Cause.all {
    amounts = (first.breakdown.hours(cause), second.breakdown.hours(cause))
    if cause != :shares and amounts == (0, 0) { continue }

    rows.push([
      cause_label(cause),
      cause_cell(cause, amounts.0),
      cause_cell(cause, amounts.1),
      figures.signed(explanation.difference_from(cause)),
    ])
  }

  rows.push([
    "allowance",
    whole(first.allowance()),
    whole(second.allowance()),
    figures.signed(explanation.difference()),
  ])
  as_columns(rows)
}

// Shares give the starting amount, and every other cause is a change to it.
fn cause_cell(cause: Cause, amount: Int) -> Text {
  if cause == :shares { whole(amount) } else { figures.signed(amount) }
}

// Has a column for each member on the way down from the fork, first on one side and then the other.
// A row with no figures is left out.
fn step_table(explanation: Explanation) -> Text {
  steps = explanation.first.steps + explanation.second.steps
  rows = [
    row("", steps, step => step.terms.name),
    row("parent's pool", steps, step => whole(step.pool)),
    row("shares", steps, step => "{whole(step.terms.shares)} of {whole(step.all_shares)}"),
    row("entitled", steps, step => rounded(step.entitlement)),
    row("usage", steps, step => rounded(step.terms.usage)),
    row("weight", steps, step => figures.percent(step.weight, step.all_weight)),
    row("demand", steps, step => whole(step.terms.demand)),
    row("cap", steps, step => figures.cap(step.terms.cap)),
    row("guaranteed", steps, step => figures.unless_zero(step.terms.guaranteed)),
    row("portion", steps, step => whole(step.grant.portion)),
    row("released", steps, step => figures.unless_zero(step.grant.released())),
    row("borrowed", steps, step => figures.unless_zero(step.grant.borrowed())),
    row("rounding", steps, step => figures.unless_zero(step.grant.rounding())),
    row("allowance", steps, step => whole(step.grant.hours)),
  ]
  as_columns(rows.filter(cells => cells[1..].any(cell => not cell.is_empty())))
}

fn row(label: Str, steps: [Step], cell: fn(Step) -> Text) -> List<Text> {
  var cells: List<Text> = [label]
  for step in steps { cells.push(cell(step)) }
  cells
}
