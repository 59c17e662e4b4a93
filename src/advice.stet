// Puts a question in the search's terms, and what it finds back in the caller's.

import ./axis { Axis }
import ./meaning { covers_fields, fits }
import ./problems { Problem }
import ./question { Change, Question, Suggestion }
import ./rules { Table, first_outcome, gives }
import ./search { Rule, Way, find_ways }

pub type Answer =
  // The input gets the wanted outcome as it is.
  | already_wanted
  // These are the cheapest suggestions. If there are fewer than were asked for, there are no
  // others, so an empty list means that nothing allowed would work.
  | complete(List<Suggestion>)
  // These are still the cheapest, but there may be more, even if the list is empty.
  | out_of_budget(List<Suggestion>)

// This isn't a method, so that the package's users have to look at which kind of answer they got.
pub fn suggestions_in(answer: Answer) -> [Suggestion] {
  match answer {
    :already_wanted => []
    :complete(suggestions) | :out_of_budget(suggestions) => suggestions
  }
}

pub fn answer(rules: Table, question: Question, count: Int, budget: Int) -> Answer {
  claim succeeds == fits(rules, question)
  claim if succeeds {
    (result is :already_wanted) == gives(rules.rows, question.input, question.wanted)
  }

  claim search.Search.explore.calls.size <= max(budget, 0)
  claim if succeeds and result is :out_of_budget(_) {
    search.Search.explore.calls.size == max(budget, 0)
  }

  axes = axes_for(rules, question)

  // A misspelled outcome would otherwise look like proof that nothing works.
  wanted = question.wanted
  if not rules.rows.any(row => row.outcome == wanted) { fail Problem.unknown_outcome(wanted) }
  if first_outcome(rules.rows, question.input) == wanted { return :already_wanted }

  marked = List.filled_by(rules.rows.size, at => {
    Rule { region: rules.regions[at], is_wanted: rules.rows[at].outcome == wanted }
  })

  found = find_ways(axes, marked, count, budget)
  suggestions = found.ways.map(way => suggestion_for(rules, axes, way))
  if found.is_complete { :complete(suggestions) } else { :out_of_budget(suggestions) }
}

fn axes_for(rules: Table, question: Question) -> List<Axis> {
  claim succeeds == covers_fields(rules, question)

  starts = rules.positions(question.input)
  for name, _ in question.freedoms { _ = rules.index_of(name) }
  List.filled_by(starts.size, index => {
    domain = rules.domains[index]
    freedom = question.freedoms.get(domain.name) else fail Problem.missing_freedom(domain.name)
    Axis.new(domain, starts[index], freedom)
  })
}

fn suggestion_for(rules: Table, axes: [Axis], way: Way) -> Suggestion {
  changes = way.moves.map(move => {
    domain = rules.domains[move.field]
    from = domain.value_at(axes[move.field].start)
    Change { field: domain.name, from, to: domain.value_at(move.to) }
  })

  Suggestion { changes, cost: way.effort.cost }
}
