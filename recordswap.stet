// Protects a table before release, by exchanging values between similar rows at random. It gives no
// formal guarantee of privacy.

pub module

import ./src/plan as plans
import ./src/problem
import ./src/survey { Survey }
import ./src/table as tables

pub type RankLimit = plans.RankLimit

pub type CrowdSize = plans.CrowdSize

pub type Table = tables.Table
pub type Plan = plans.Plan
pub type Field = plans.Field
pub type Problem = problem.Problem

// Scores how unusual each row is, by its crowd: the number of rows in the whole table that have its
// identifying values. A row that's unique scores 1, and one below `plan.min_crowd` is risky.
pub fn crowds(table: Table, plan: Plan) -> List<Int> fails Problem {
  Survey.read(table, plan).classes_by(plan.identifying).crowds()
}
