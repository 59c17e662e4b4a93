// Finds the cheapest changes to an input that would make a rule table give a wanted outcome.
//
// Build a Table with `Table.new`, and ask it a Question with `suggest`. To learn which other values
// would do for a suggestion, ask for its `rooms`. To put it in round figures, call `rounded`.

pub module

import ./src/advice
import ./src/axis
import ./src/fields
import ./src/meaning
import ./src/problems
import ./src/promises
import ./src/question
import ./src/room_search
import ./src/room_translation
import ./src/room_types
import ./src/rounding
import ./src/search
import ./src/tables

pub type Field = fields.Field
pub type Kind = fields.Kind
pub type Value = fields.Value
pub type Table = tables.Table
pub type Row = tables.Row
pub type Test = tables.Test
pub type Input = tables.Input

pub type Question = question.Question
pub type Freedom = axis.Freedom
pub type Cost = axis.Cost

pub type Answer = advice.Answer
pub type Suggestion = question.Suggestion
pub type Change = question.Change
pub type Problem = problems.Problem

pub type Rooms = room_types.Rooms
pub type Room = room_types.Room
pub type Extent = room_types.Extent

pub type Units = rounding.Units

pub type Count = Int where it >= 1
pub type Budget = Int where it >= 0

// Finds up to `count` suggestions, cheapest first. The budget is the number of candidate inputs
// that may be tried against the table. Fails if the question doesn't fit the table.
//
// With `different_ways`, no suggestion makes all the moves of an earlier one. A move is raising a
// field, lowering it or switching it to another choice, however far and to whichever choice.
pub fn suggest(
  rule_table: Table,
  asked: Question,
  count: Count = 3,
  budget: Budget = 100_000,
  different_ways: Bool = false,
) -> Answer fails Problem {
  // --- It answers ---
  // It only refuses a question that doesn't fit, and says if nothing has to change.
  claim succeeds == meaning.fits(rule_table, asked)
  claim if succeeds {
    (result is :already_wanted) == tables.gives(rule_table.rows, asked.input, asked.wanted)
  }

  // --- Suggestions work ---
  // Following one leads to an input that the table takes, and that gets the wanted outcome.
  claim if succeeds {
    every suggestion in advice.suggestions_in(result) {
      reached = suggestion.applied_to(asked.input)
      rule_table.takes(reached) and tables.gives(rule_table.rows, reached, asked.wanted)
    }
  }

  // --- They're allowed ---
  // Each change is a real one, they're in the order of the fields, and the question allows the
  // input that they lead to.
  claim if succeeds {
    every suggestion in advice.suggestions_in(result) {
      meaning.are_fair(rule_table, asked, suggestion.changes)
        and meaning.is_possible(rule_table, asked, suggestion.applied_to(asked.input))
    }
  }

  // Nobody who follows a suggestion ends up with a different value in a fixed field.
  claim if succeeds {
    every suggestion in advice.suggestions_in(result) {
      every field: Text {
        if asked.freedoms.get(field) is some(:fixed) {
          suggestion.applied_to(asked.input).get(field) == asked.input.get(field)
        }
      }
    }
  }

  // Nor with a lower number in a field that only goes up, or a higher one if it only goes down.
  claim if succeeds {
    every suggestion in advice.suggestions_in(result) {
      every field, freedom in asked.freedoms {
        if asked.input.get(field) is some(:number(before)) {
          suggestion.applied_to(asked.input).get(field) is some(:number(after))
            and (after >= before or freedom is not :only_up(_))
            and (after <= before or freedom is not :only_down(_))
        }
      }
    }
  }

  // --- Every change is needed ---
  // No suggestion works with one of its changes left out.
  claim if succeeds {
    every suggestion in advice.suggestions_in(result) {
      promises.needs_every_change(rule_table, asked, suggestion.changes)
    }
  }

  // Nor with several left out, or with any of them made smaller.
  claim if succeeds {
    every suggestion in advice.suggestions_in(result) {
      meaning.is_least(rule_table, asked, suggestion.applied_to(asked.input))
    }
  }

  // --- They're distinct, and come cheapest first ---
  // A suggestion's stated cost is what the question charges for following it.
  claim if succeeds {
    every suggestion in advice.suggestions_in(result) {
      suggestion.cost == meaning.cost_to(rule_table, asked, suggestion.applied_to(asked.input))
    }
  }

  // They come by cost and then by steps, and none asks for all that another does.
  claim if succeeds {
    every at, later in advice.suggestions_in(result) {
      every earlier in advice.suggestions_in(result)[..at] {
        earlier.cost <= later.cost
          and meaning.comes_before(
            rule_table,
            asked,
            earlier.applied_to(asked.input),
            later.applied_to(asked.input),
          )
      }
    }
  }

  // With different ways, none makes all the moves of an earlier one.
  claim if succeeds and different_ways {
    every at, later in advice.suggestions_in(result) {
      every earlier in advice.suggestions_in(result)[..at] {
        not meaning.makes_all_moves(
          rule_table,
          asked,
          later.applied_to(asked.input),
          earlier.applied_to(asked.input),
        )
      }
    }
  }

  // --- Nothing cheaper is kept back ---
  // Any other input that would work either asks for all that some suggestion does, or is no easier
  // than any of them. That's only left out if there was no room for it, or no budget.
  claim if succeeds and not different_ways and result is not :already_wanted {
    found = advice.suggestions_in(result)
    every other: Input {
      if meaning.would_work(rule_table, asked, other) and every suggestion in found {
        not meaning.asks_for_all(rule_table, asked, other, suggestion.applied_to(asked.input))
      } {
        (found.size == count or result is :out_of_budget(_)) and every suggestion in found {
          meaning.is_no_harder(rule_table, asked, suggestion.applied_to(asked.input), other)
        }
      }
    }
  }

  // With different ways, it either makes all the moves of a suggestion that's no harder, or is no
  // easier than any of them. Again, that's only left out for lack of room or budget.
  claim if succeeds and different_ways and result is not :already_wanted {
    found = advice.suggestions_in(result)
    every other: Input {
      if meaning.would_work(rule_table, asked, other) and every suggestion in found {
        not (meaning.makes_all_moves(rule_table, asked, other, suggestion.applied_to(asked.input))
          and meaning.is_no_harder(rule_table, asked, suggestion.applied_to(asked.input), other))
      } {
        (found.size == count or result is :out_of_budget(_)) and every suggestion in found {
          meaning.is_no_harder(rule_table, asked, suggestion.applied_to(asked.input), other)
        }
      }
    }
  }

  // So nobody pays more for the first suggestion than they'd have had to for anything else.
  claim if succeeds and advice.suggestions_in(result).first() is some(first) {
    every other: Input {
      if meaning.would_work(rule_table, asked, other) {
        first.cost <= meaning.cost_to(rule_table, asked, other)
      }
    }
  }

  // And nobody is told that nothing would work when something would.
  claim if succeeds and result is :complete([]) {
    every other: Input { not meaning.would_work(rule_table, asked, other) }
  }

  // --- It keeps to its limits ---
  // It finds no more than `count`, and makes no more tries than the budget.
  claim if succeeds { advice.suggestions_in(result).size <= count }
  claim search.Search.explore.calls.size <= budget

  // It only gives up when it has made them all, and is still short of suggestions.
  claim if succeeds and result is :out_of_budget(found) {
    search.Search.explore.calls.size == budget and found.size < count
  }

  // --- It returns ---
  // The exception is a total cost that overflows, which takes about a billion fields.
  claim terminates
  claim never panics except [axis.Effort.plus]

  answer = advice.answer(rule_table, asked, count, budget, different_ways)
  prove every suggestion in advice.suggestions_in(answer) {
    every reached: Input {
      if question.lead_to(asked.input, suggestion.changes, reached) { rule_table.takes(reached) }
    }
  } by {
    meaning.changed_input_is_taken(rule_table, asked, suggestion.changes, reached)
  }

  if not promises.are_kept(rule_table, asked, advice.suggestions_in(answer)) {
    panic("whatif found a suggestion that breaks its promises")
  }

  answer
}

// Finds the room of each change: the values that would do in place of the suggested one. Any pick
// from each room, all at once, gets the wanted outcome. Rooms are settled in the order of the
// table's fields, so an earlier one may leave less for a later one.
//
// Fails if the question doesn't fit the table or doesn't allow the suggestion's changes, or if
// those don't get the wanted outcome.
pub fn rooms(
  rule_table: Table,
  asked: Question,
  suggestion: Suggestion,
  budget: Budget = 100_000,
) -> Rooms fails Problem {
  claim succeeds
    == (meaning.fits(rule_table, asked)
      and meaning.are_allowed(rule_table, asked, suggestion.changes)
      and tables.gives(rule_table.rows, suggestion.applied_to(asked.input), asked.wanted))

  // Whatever someone picks from each room, all at once, is allowed and gets the outcome.
  claim if succeeds {
    every other: Input {
      if meaning.is_pick(rule_table, asked, room_types.rooms_in(result), other) {
        meaning.would_work(rule_table, asked, other)
      }
    }
  }

  // Each change has a room, which holds the suggested value.
  claim if succeeds {
    meaning.are_rooms_for(rule_table, asked, suggestion.changes, room_types.rooms_in(result))
  }

  // Unless the budget ran out, each room is as large as the earlier ones let it be.
  claim if succeeds and result is :complete(found) {
    meaning.are_largest(rule_table, asked, suggestion.changes, found)
  }

  // It makes no more tries than the budget allows, and only gives up when it has made them all.
  claim room_search.Widening.examine.calls.size <= budget
  claim if succeeds and result is :out_of_budget(_) {
    room_search.Widening.examine.calls.size == budget
  }

  claim terminates
  claim never panics except [axis.Effort.plus]

  room_translation.find_rooms(rule_table, asked, suggestion.changes, budget)
}

// Puts a suggestion in round figures. Each changed number that has a unit goes on to the next
// multiple of it, in the direction of its move. A figure stays exact if that would pass its field's
// limit or lose the wanted outcome, and a change that's no longer needed is left out. If eight or
// fewer remain, so is the dearest group of them that isn't needed.
//
// Fails as `rooms` does, or if a unit is below 1 or isn't for one of the table's fields of numbers.
pub fn rounded(
  rule_table: Table,
  asked: Question,
  suggestion: Suggestion,
  units: Units,
) -> Suggestion fails Problem {
  spec exact = suggestion.applied_to(asked.input)

  claim succeeds
    == (meaning.fits(rule_table, asked)
      and meaning.are_allowed(rule_table, asked, suggestion.changes)
      and tables.gives(rule_table.rows, exact, asked.wanted)
      and meaning.are_units(rule_table, units))

  // Nobody who follows the round figures is turned down, or is asked for what isn't allowed.
  claim if succeeds {
    meaning.would_work(rule_table, asked, result.applied_to(asked.input))
      and rule_table.takes(result.applied_to(asked.input))
      and meaning.are_fair(rule_table, asked, result.changes)
  }

  // Nor for a change that they could have left out.
  claim if succeeds {
    meaning.has_no_needless_change(rule_table, asked, result.applied_to(asked.input))
  }

  // Nor, with up to eight changes, for several that they could have left out together.
  claim if succeeds and result.changes.size <= 8 {
    meaning.has_no_needless_group(rule_table, asked, result.applied_to(asked.input))
  }

  // The stated cost is what the question charges for the figures that are shown.
  claim if succeeds {
    result.cost == meaning.cost_to(rule_table, asked, result.applied_to(asked.input))
  }

  // A field that the exact suggestion leaves alone is still left alone.
  claim if succeeds {
    every change in result.changes {
      any given in suggestion.changes { given.field == change.field }
    }
  }

  // A figure only stays exact if it has to, and what can be rounded as a whole is.
  claim if succeeds {
    shown = result.applied_to(asked.input)
    meaning.is_round_where_it_can_be(rule_table, asked, units, exact, shown)
      and meaning.is_all_round_if_that_works(rule_table, asked, units, exact, shown)
  }

  claim terminates
  claim never panics except [axis.Effort.plus]

  rounding.round_suggestion(rule_table, asked, suggestion.changes, units)
}
