// Puts a question in the search's terms, and what it finds back in the caller's.

part proofs/advice

import ./axis { Axis }
import ./fields { Domain }
import ./meaning {
  are_fair, asks_for_all, comes_before, cost_to, field_cost, field_steps, fits, is_fair, is_least,
  is_no_harder, is_possible, makes_all_moves, place_in, steps_to, would_work,
}
import ./points { includes, is_in_reach, price_of, repeats, steps_of, weight_of }
import ./problems { Problem }
import ./question { Change, Question, Suggestion, lead_to }
import ./rule { Rule, wins }
import ./search { are_best, find_ways, is_left }
import ./tables { Input, Table, first_outcome, gives, stands_for }
import ./way { Way }

pub type Answer =
  // The input gets the wanted outcome as it is.
  | already_wanted
  // These are the cheapest suggestions. If there are fewer than were asked for, there are no
  // others, so an empty list means that nothing allowed would work.
  | complete(List<Suggestion>)
  // These are still the cheapest, but there may be more, even if the list is empty.
  | out_of_budget(List<Suggestion>)

// This isn't a method, so that the package's users have to look at which kind of answer they got.
pub fn suggestions_in(answer: Answer) -> [Suggestion] {
  claim if answer is :complete(found) | :out_of_budget(found) {
    result == found
  } else {
    result.is_empty()
  }

  match answer {
    :already_wanted => []
    :complete(suggestions) | :out_of_budget(suggestions) => suggestions
  }
}

pub fn answer(table: Table, question: Question, count: Int, budget: Int, by_moves: Bool) -> Answer {
  claim succeeds == fits(table, question)
  claim if succeeds {
    (result is :already_wanted) == gives(table.rows, question.input, question.wanted)
  }

  claim if succeeds { are_sound(table, question, suggestions_in(result)) }
  claim if succeeds {
    every suggestion in suggestions_in(result) { are_fair(table, question, suggestion.changes) }
  }

  claim if succeeds and suggestions_in(result).first() is some(first) {
    every other: Input {
      if would_work(table, question, other) { first.cost <= cost_to(table, question, other) }
    }
  }

  claim if succeeds and result is not :already_wanted {
    is_all = result is :complete(found) and found.size != count
    miss_nothing(table, question, by_moves, suggestions_in(result), is_all)
  }

  claim if succeeds and by_moves { are_different(table, question, suggestions_in(result)) }

  claim if succeeds and count >= 0 { suggestions_in(result).size <= count }
  claim if succeeds and count >= 0 and result is :out_of_budget(found) { found.size < count }
  claim search.Search.explore.calls.size <= max(budget, 0)
  claim if succeeds and result is :out_of_budget(_) {
    search.Search.explore.calls.size == max(budget, 0)
  }

  axes = axes_for(table, question)
  if first_outcome(table.rows, question.input) == question.wanted { return :already_wanted }

  rules = rules_for(table, question.wanted)
  found = find_ways(axes, rules, count, budget, by_moves)
  suggestions = found.ways.map(way => suggestion_for(table, axes, way))
  proof {
    terms = Terms { table, question, by_moves, axes, rules }
    suggestions_are_sound(terms, found.ways, suggestions)
    suggestions_are_different(terms, found.ways, suggestions)
    changes_are_fair(terms, found.ways, suggestions)
    first_is_cheapest(terms, found.ways, suggestions)
    nothing_is_missed(
      terms,
      found.ways,
      suggestions,
      found.is_complete and found.ways.size != count,
    )
  }

  if found.is_complete { :complete(suggestions) } else { :out_of_budget(suggestions) }
}

// Fails if the question doesn't fit the table.
pub fn axes_for(table: Table, question: Question) -> List<Axis> {
  claim succeeds == fits(table, question)
  claim if succeeds { are_axes_for(table, question, result) }

  starts = table.positions(question.input)
  for name, _ in question.freedoms { _ = table.index_of(name) }
  axes = List.filled_by(starts.size, index => {
    domain = table.domains[index]
    freedom = question.freedoms.get(domain.name) else fail Problem.missing_freedom(domain.name)
    Axis.new(domain, starts[index], freedom)
  })

  // A misspelled outcome would otherwise look like proof that nothing works.
  wanted = question.wanted
  if not table.rows.any(row => row.outcome == wanted) { fail Problem.unknown_outcome(wanted) }
  axes
}

pub fn rules_for(table: Table, wanted: Text) -> List<Rule> {
  claim never panics
  claim result.size == table.rows.size and every at, rule in result {
    identical(rule.region, table.regions[at])
      and rule.is_wanted == (table.rows[at].outcome == wanted)
  }

  List.filled_by(table.rows.size, at => {
    Rule { region: table.regions[at], is_wanted: table.rows[at].outcome == wanted }
  })
}

internal fn suggestion_for(table: Table, axes: [Axis], way: Way) -> Suggestion {
  proved require way.is_true(axes) and axes.size == table.domains.size
  proved require every field, domain in table.domains {
    domain.low <= axes[field].low and axes[field].high <= domain.high
  }

  claim describes(table, axes, result, way)

  changes = way.moves.map(move => {
    domain = table.domains[move.field]
    from = domain.value_at(axes[move.field].start)
    Change { field: domain.name, from, to: domain.value_at(move.to) }
  })

  Suggestion { changes, cost: way.effort.cost }
}

// These three sum up suggest's claims. A proof can't suppose that `applied_to` returns, since a Map
// may fill up, so they're about any input that a suggestion's changes lead to.
pub spec fn are_sound(table: Table, question: Question, suggestions: [Suggestion]) -> Bool {
  every at, suggestion in suggestions {
    every reached: Input {
      if lead_to(question.input, suggestion.changes, reached) {
        would_work(table, question, reached)
          and suggestion.cost == cost_to(table, question, reached)
          and is_least(table, question, reached)
          and every earlier in 0..at {
            every first: Input {
              if lead_to(question.input, suggestions[earlier].changes, first) {
                comes_before(table, question, first, reached)
              }
            }
          }
      }
    }
  }
}

pub spec fn are_different(table: Table, question: Question, suggestions: [Suggestion]) -> Bool {
  every j in 0..suggestions.size {
    every i in 0..j {
      every first: Input {
        every second: Input {
          if lead_to(question.input, suggestions[i].changes, first)
              and lead_to(question.input, suggestions[j].changes, second) {
            not makes_all_moves(table, question, second, first)
          }
        }
      }
    }
  }
}

pub spec fn miss_nothing(
  table: Table,
  question: Question,
  by_moves: Bool,
  suggestions: [Suggestion],
  is_all: Bool,
) -> Bool {
  every other: Input {
    if would_work(table, question, other) {
      repeats_one(table, question, by_moves, suggestions, other)
        or (not is_all and is_no_easier(table, question, suggestions, other))
    }
  }
}

spec fn repeats_one(
  table: Table,
  question: Question,
  by_moves: Bool,
  suggestions: [Suggestion],
  other: Input,
) -> Bool {
  any suggestion in suggestions {
    every reached: Input {
      if lead_to(question.input, suggestion.changes, reached) {
        is_repeat(table, question, by_moves, other, reached)
          and is_no_harder(table, question, reached, other)
      }
    }
  }
}

spec fn is_repeat(
  table: Table,
  question: Question,
  by_moves: Bool,
  far: Input,
  near: Input,
) -> Bool {
  if by_moves {
    makes_all_moves(table, question, far, near)
  } else {
    asks_for_all(table, question, far, near)
  }
}

spec fn is_no_easier(
  table: Table,
  question: Question,
  suggestions: [Suggestion],
  other: Input,
) -> Bool {
  every suggestion in suggestions {
    every reached: Input {
      if lead_to(question.input, suggestion.changes, reached) {
        is_no_harder(table, question, reached, other)
      }
    }
  }
}
