// Puts a question in the search's terms, and what it finds back in the caller's.

part proofs/advice

import ./axis { Axis }
import ./fields { Domain }
import ./meaning {
  asks_for_all, cost_to, covers_fields, field_cost, field_steps, fits, is_fair, is_no_harder,
  is_possible, place_in, steps_to, would_work,
}
import ./points { includes, is_in_reach, price_of, steps_of, weight_of }
import ./problems { Problem }
import ./question { Change, Question, Suggestion }
import ./rules { Input, Table, first_outcome, gives, stands_for }
import ./search { Rule, Way, are_best, find_ways, is_left, wins }

pub type Answer =
  // The input gets the wanted outcome as it is.
  | already_wanted
  // These are the cheapest suggestions. If there are fewer than were asked for, there are no
  // others, so an empty list means that nothing allowed would work.
  | complete(List<Suggestion>)
  // These are still the cheapest, but there may be more, even if the list is empty.
  | out_of_budget(List<Suggestion>)

// This isn't a method, so that the package's users have to look at which kind of answer they got.
pub fn suggestions_in(answer: Answer) -> [Suggestion] {
  match answer {
    :already_wanted => []
    :complete(suggestions) | :out_of_budget(suggestions) => suggestions
  }
}

pub fn answer(rules: Table, question: Question, count: Int, budget: Int) -> Answer {
  claim succeeds == fits(rules, question)
  claim if succeeds {
    (result is :already_wanted) == gives(rules.rows, question.input, question.wanted)
  }

  claim if succeeds {
    every suggestion in suggestions_in(result) {
      would_work(rules, question, suggestion.applied_to(question.input))
        and suggestion.cost == cost_to(rules, question, suggestion.applied_to(question.input))
    }
  }

  claim if succeeds and count >= 0 { suggestions_in(result).size <= count }
  claim if succeeds and count >= 0 and result is :out_of_budget(found) { found.size < count }
  claim search.Search.explore.calls.size <= max(budget, 0)
  claim if succeeds and result is :out_of_budget(_) {
    search.Search.explore.calls.size == max(budget, 0)
  }

  axes = axes_for(rules, question)

  // A misspelled outcome would otherwise look like proof that nothing works.
  wanted = question.wanted
  if not rules.rows.any(row => row.outcome == wanted) { fail Problem.unknown_outcome(wanted) }
  if first_outcome(rules.rows, question.input) == wanted { return :already_wanted }

  marked = List.filled_by(rules.rows.size, at => {
    Rule { region: rules.regions[at], is_wanted: rules.rows[at].outcome == wanted }
  })

  found = find_ways(axes, marked, count, budget)
  suggestions = found.ways.map(way => suggestion_for(rules, axes, way))
  spec terms = Terms { rules, question, axes, marked }
  prove terms.are_faithful()
  prove every at, suggestion in suggestions {
    stands_for(rules.domains, found.ways[at].point, suggestion.applied_to(question.input))
  } by {
    changes_reach_point(terms, found.ways[at], suggestion, suggestion.applied_to(question.input))
  }

  prove every at, suggestion in suggestions {
    would_work(rules, question, suggestion.applied_to(question.input))
      and suggestion.cost == cost_to(rules, question, suggestion.applied_to(question.input))
  } by {
    terms_agree(terms, found.ways[at].point, suggestion.applied_to(question.input))
  }

  if found.is_complete { :complete(suggestions) } else { :out_of_budget(suggestions) }
}

fn axes_for(rules: Table, question: Question) -> List<Axis> {
  claim succeeds == covers_fields(rules, question)
  claim if succeeds { are_axes_for(rules, question, result) }

  starts = rules.positions(question.input)
  for name, _ in question.freedoms { _ = rules.index_of(name) }
  List.filled_by(starts.size, index => {
    domain = rules.domains[index]
    freedom = question.freedoms.get(domain.name) else fail Problem.missing_freedom(domain.name)
    Axis.new(domain, starts[index], freedom)
  })
}

fn suggestion_for(rules: Table, axes: [Axis], way: Way) -> Suggestion {
  claim describes(rules, axes, result, way)

  changes = way.moves.map(move => {
    domain = rules.domains[move.field]
    from = domain.value_at(axes[move.field].start)
    Change { field: domain.name, from, to: domain.value_at(move.to) }
  })

  Suggestion { changes, cost: way.effort.cost }
}
