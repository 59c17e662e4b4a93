// Finds the cheapest changes to an input that would make a rule table give a wanted outcome.

pub module

import ./src/fields
import ./src/problems
import ./src/rules

pub type Field = fields.Field
pub type Kind = fields.Kind
pub type Value = fields.Value
pub type Table = rules.Table
pub type Row = rules.Row
pub type Test = rules.Test
pub type Input = rules.Input
pub type Problem = problems.Problem
