// Protects a table before release, by exchanging values between similar rows at random. It gives no
// formal guarantee of privacy.

pub module

import ./src/plan as plans
import ./src/problem
import ./src/table as tables

pub type RankLimit = plans.RankLimit

pub type CrowdSize = plans.CrowdSize

pub type Table = tables.Table
pub type Plan = plans.Plan
pub type Field = plans.Field
pub type Problem = problem.Problem
