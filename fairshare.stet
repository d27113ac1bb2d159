// Divides next week's computing hours down a tree of institutions, projects and users, and explains
// why one got more than another. This is what other projects import. The code is in src/.

pub module

import ./src/accounts
import ./src/allowance_report
import ./src/breakdowns
import ./src/explanation_report
import ./src/explanations
import ./src/plans
import ./src/requests
import ./src/siblings
import ./src/units
import ./src/ways

pub type Plan = plans.Plan
pub type Machines = plans.Machines
pub type Institution = plans.Institution
pub type Project = plans.Project
pub type User = plans.User
pub type Name = plans.Name
pub type PlanProblem = plans.Problem

pub type Account = accounts.Account
pub type Terms = requests.Terms
pub type Level = requests.Level
pub type Grant = siblings.Grant
pub type UnknownMachine = accounts.UnknownMachine
pub type NotAMachine = accounts.NotAMachine
pub type RepeatedMachine = allowance_report.RepeatedMachine

pub type Explanation = explanations.Explanation
pub type Side = explanations.Side
pub type Steps = ways.Steps
pub type Step = ways.Step
pub type SetAside = ways.SetAside
pub type Breakdown = breakdowns.Breakdown
pub type Cause = breakdowns.Cause
pub type PathProblem = explanations.Problem

pub type Hours = units.Hours
pub type TotalHours = units.TotalHours
pub type FineHours = units.FineHours
pub type Entitlement = units.Entitlement
pub type Shares = units.Shares
pub type Weight = units.Weight
pub type FadePercent = units.FadePercent

// Reads a plan from JSON, and checks it.
pub fn read(source: [u8]) -> Plan fails PlanProblem { plans.read(source) }

// Works out next week's allowances on one kind of machine.
pub fn allocate(plan: Plan, machine: Name) -> Account fails PlanProblem | UnknownMachine {
  accounts.allocate(plan, machine)
}

// Compares two users, two projects or two institutions, given by paths such as north/climate/ann.
// Here and in the two reports below, a root has to be what `allocate` returned.
pub fn explain(root: Account, first: Str, second: Str) -> Explanation
    fails NotAMachine | PathProblem {
  explanations.explain(root, first, second)
}

pub fn allowances_as_table(root: Account) -> Text fails NotAMachine {
  allowance_report.as_table(root)
}

pub fn allowances_as_json(roots: [Account]) -> Text fails NotAMachine | RepeatedMachine {
  allowance_report.as_json(roots)
}

pub fn explanation_as_text(explanation: Explanation) -> Text {
  explanation_report.as_text(explanation)
}
