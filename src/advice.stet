// Answers a question: runs the search for it, and turns the ways that are found into suggestions.

part proofs/advice

import ./meaning {
  are_fair, asks_for_all, comes_before, cost_to, fits, is_least, is_no_harder, makes_all_moves,
  would_work,
}
import ./points { includes, is_in_reach, repeats, weight_of }
import ./question { Question, Suggestion, lead_to }
import ./rule { wins }
import ./search { are_best, find_ways, is_left }
import ./tables { Input, Table, first_outcome, gives, stands_for }
import ./terms {
  Terms, axes_for, changes_reach_point, describes, point_of, rules_for, suggestion_for, terms_agree,
  way_is_fair,
}
import ./way { Way }

pub type Answer =
  // The input gets the wanted outcome as it is.
  | already_wanted
  // These are the cheapest suggestions. If there are fewer than were asked for, there are no
  // others, so an empty list means that nothing allowed would work.
  | complete(List<Suggestion>)
  // These are still the cheapest, but there may be more, even if the list is empty.
  | out_of_budget(List<Suggestion>)

// This isn't a method, so that the package's users have to look at which kind of answer they got.
pub fn suggestions_in(answer: Answer) -> [Suggestion] {
  claim if answer is :complete(found) | :out_of_budget(found) {
    result == found
  } else {
    result.is_empty()
  }

  match answer {
    :already_wanted => []
    :complete(suggestions) | :out_of_budget(suggestions) => suggestions
  }
}

pub fn answer(table: Table, question: Question, count: Int, budget: Int, by_moves: Bool) -> Answer {
  claim succeeds == fits(table, question)
  claim if succeeds {
    (result is :already_wanted) == gives(table.rows, question.input, question.wanted)
  }

  claim if succeeds { are_sound(table, question, suggestions_in(result)) }
  claim if succeeds {
    every suggestion in suggestions_in(result) { are_fair(table, question, suggestion.changes) }
  }

  claim if succeeds and suggestions_in(result).first() is some(first) {
    every other: Input {
      if would_work(table, question, other) { first.cost <= cost_to(table, question, other) }
    }
  }

  claim if succeeds and result is not :already_wanted {
    is_all = result is :complete(found) and found.size != count
    miss_nothing(table, question, by_moves, suggestions_in(result), is_all)
  }

  claim if succeeds and by_moves { are_different(table, question, suggestions_in(result)) }

  claim if succeeds and count >= 0 { suggestions_in(result).size <= count }
  claim if succeeds and count >= 0 and result is :out_of_budget(found) { found.size < count }
  claim search.Search.explore.calls.size <= max(budget, 0)
  claim if succeeds and result is :out_of_budget(_) {
    search.Search.explore.calls.size == max(budget, 0)
  }

  axes = axes_for(table, question)
  if first_outcome(table.rows, question.input) == question.wanted { return :already_wanted }

  rules = rules_for(table, question.wanted)
  found = find_ways(axes, rules, count, budget, by_moves)
  suggestions = found.ways.map(way => suggestion_for(table, axes, way))
  proof {
    terms = Terms { table, question, axes, rules }
    suggestions_are_sound(terms, by_moves, found.ways, suggestions)
    suggestions_are_different(terms, by_moves, found.ways, suggestions)
    changes_are_fair(terms, by_moves, found.ways, suggestions)
    first_is_cheapest(terms, by_moves, found.ways, suggestions)
    nothing_is_missed(
      terms,
      by_moves,
      found.ways,
      suggestions,
      found.is_complete and found.ways.size != count,
    )
  }

  if found.is_complete { :complete(suggestions) } else { :out_of_budget(suggestions) }
}

// These three sum up suggest's claims. A proof can't suppose that `applied_to` returns, since a Map
// may fill up, so they're about any input that a suggestion's changes lead to.
pub spec fn are_sound(table: Table, question: Question, suggestions: [Suggestion]) -> Bool {
  every at, suggestion in suggestions {
    every reached: Input {
      if lead_to(question.input, suggestion.changes, reached) {
        would_work(table, question, reached)
          and suggestion.cost == cost_to(table, question, reached)
          and is_least(table, question, reached)
          and every earlier in 0..at {
            every first: Input {
              if lead_to(question.input, suggestions[earlier].changes, first) {
                comes_before(table, question, first, reached)
              }
            }
          }
      }
    }
  }
}

pub spec fn are_different(table: Table, question: Question, suggestions: [Suggestion]) -> Bool {
  every j in 0..suggestions.size {
    every i in 0..j {
      every first: Input {
        every second: Input {
          if lead_to(question.input, suggestions[i].changes, first)
              and lead_to(question.input, suggestions[j].changes, second) {
            not makes_all_moves(table, question, second, first)
          }
        }
      }
    }
  }
}

pub spec fn miss_nothing(
  table: Table,
  question: Question,
  by_moves: Bool,
  suggestions: [Suggestion],
  is_all: Bool,
) -> Bool {
  every other: Input {
    if would_work(table, question, other) {
      repeats_one(table, question, by_moves, suggestions, other)
        or (not is_all and is_no_easier(table, question, suggestions, other))
    }
  }
}

spec fn repeats_one(
  table: Table,
  question: Question,
  by_moves: Bool,
  suggestions: [Suggestion],
  other: Input,
) -> Bool {
  any suggestion in suggestions {
    every reached: Input {
      if lead_to(question.input, suggestion.changes, reached) {
        is_repeat(table, question, by_moves, other, reached)
          and is_no_harder(table, question, reached, other)
      }
    }
  }
}

spec fn is_repeat(
  table: Table,
  question: Question,
  by_moves: Bool,
  far: Input,
  near: Input,
) -> Bool {
  if by_moves {
    makes_all_moves(table, question, far, near)
  } else {
    asks_for_all(table, question, far, near)
  }
}

spec fn is_no_easier(
  table: Table,
  question: Question,
  suggestions: [Suggestion],
  other: Input,
) -> Bool {
  every suggestion in suggestions {
    every reached: Input {
      if lead_to(question.input, suggestion.changes, reached) {
        is_no_harder(table, question, reached, other)
      }
    }
  }
}
