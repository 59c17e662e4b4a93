// Finds the cheapest changes to an input that would make a rule table give a wanted outcome.
//
// Build a Table with `Table.new`, and ask it a Question with `suggest`.

pub module

import ./src/advice
import ./src/axis
import ./src/fields
import ./src/problems
import ./src/question
import ./src/rules

pub type Field = fields.Field
pub type Kind = fields.Kind
pub type Value = fields.Value
pub type Table = rules.Table
pub type Row = rules.Row
pub type Test = rules.Test
pub type Input = rules.Input

pub type Question = question.Question
pub type Freedom = axis.Freedom
pub type Cost = axis.Cost

pub type Answer = advice.Answer
pub type Suggestion = question.Suggestion
pub type Change = question.Change
pub type Problem = problems.Problem

pub type Count = Int where it >= 1
pub type Budget = Int where it >= 0

// Finds up to `count` suggestions, cheapest first. The budget is the number of candidate inputs
// that may be tried against the table. Fails if the question doesn't fit the table.
pub fn suggest(
  rule_table: Table,
  asked: Question,
  count: Count = 3,
  budget: Budget = 100_000,
) -> Answer fails Problem {
  advice.answer(rule_table, asked, count, budget)
}
