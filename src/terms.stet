// A caller speaks of tables, inputs and suggestions. The searches and rounding work with axes,
// rules, points and ways. This puts the one in terms of the other.

part proofs/terms

import ./axis { Axis }
import ./fields { Domain }
import ./meaning {
  are_allowed, are_fair, cost_to, field_cost, field_steps, fits, is_possible, place_in, steps_to,
  would_work,
}
import ./points { is_in_reach, price_of, steps_of }
import ./problems { Problem }
import ./promises { is_allowed }
import ./question { Change, Question, Suggestion, lead_to, with_changes }
import ./rule { Rule, wins }
import ./tables { Input, Table, first_outcome, gives, stands_for }
import ./way { Way }

// The winning point that a suggestion leads to, and the axes and rules around it.
pub data Located { axes: List<Axis>, rules: List<Rule>, point: List<Int>, input: ProofOnly<Input> }

// Fails if the question doesn't fit the table.
pub fn axes_for(table: Table, question: Question) -> List<Axis> {
  claim succeeds == fits(table, question)
  claim if succeeds { are_axes_for(table, question, result) }

  starts = table.positions(question.input)
  for name, _ in question.freedoms { _ = table.index_of(name) }
  axes = List.filled_by(starts.size, index => {
    domain = table.domains[index]
    freedom = question.freedoms.get(domain.name) else fail Problem.missing_freedom(domain.name)
    Axis.new(domain, starts[index], freedom)
  })

  // A misspelled outcome would otherwise look like proof that nothing works.
  wanted = question.wanted
  if not table.rows.any(row => row.outcome == wanted) { fail Problem.unknown_outcome(wanted) }
  axes
}

pub fn rules_for(table: Table, wanted: Text) -> List<Rule> {
  claim never panics
  claim result.size == table.rows.size and every at, rule in result {
    identical(rule.region, table.regions[at])
      and rule.is_wanted == (table.rows[at].outcome == wanted)
  }

  List.filled_by(table.rows.size, at => {
    Rule { region: table.regions[at], is_wanted: table.rows[at].outcome == wanted }
  })
}

// Fails if the question doesn't fit the table, or the changes aren't allowed or don't work.
pub fn locate(table: Table, question: Question, changes: [Change]) -> Located {
  claim succeeds
    == (fits(table, question)
      and are_allowed(table, question, changes)
      and gives(table.rows, with_changes(question.input, changes), question.wanted))
  claim if succeeds {
    Terms { table, question, axes: result.axes, rules: result.rules }.are_faithful()
      and lead_to(question.input, changes, result.input)
      and stands_for(table.domains, result.point, result.input)
      and is_in_reach(result.axes, result.point)
      and wins(result.rules, result.point)
  }

  axes = axes_for(table, question)
  reached = followed(table, question, changes)
  point = table.positions(reached)
  rules = rules_for(table, question.wanted)
  proof terms_agree(Terms { table, question, axes, rules }, point, reached)
  Located { axes, rules, point, input: proof_only(reached) }
}

// Returns the input that the changes lead to. They may be stale or made by hand, so this fails
// unless they're allowed and get the wanted outcome.
fn followed(table: Table, question: Question, changes: [Change]) -> Input {
  proved require fits(table, question)
  claim succeeds
    == (are_allowed(table, question, changes)
      and gives(table.rows, with_changes(question.input, changes), question.wanted))
  claim if succeeds {
    lead_to(question.input, changes, result)
      and table.takes(result)
      and would_work(table, question, result)
  }

  var changed = Set<Size>()
  for done, change in changes {
    invariant are_allowed(table, question, changes[..done])
    invariant every field, domain in table.domains {
      changed.has(field) == any made in changes[..done] { made.field == domain.name }
    }

    is_first = is_allowed(table, question, change) and changed.add(table.index_of(change.field))
    if not is_first { fail Problem.change_not_allowed(change.field) }
  }

  reached = with_changes(question.input, changes)
  if first_outcome(table.rows, reached) != question.wanted {
    fail Problem.outcome_not_reached(question.wanted)
  }

  prove is_possible(table, question, reached)
  reached
}

internal fn suggestion_for(table: Table, axes: [Axis], way: Way) -> Suggestion {
  proved require way.is_true(axes) and axes.size == table.domains.size
  proved require every field, domain in table.domains {
    domain.low <= axes[field].low and axes[field].high <= domain.high
  }

  claim describes(table, axes, result, way)

  changes = way.moves.map(move => {
    domain = table.domains[move.field]
    from = domain.value_at(axes[move.field].start)
    Change { field: domain.name, from, to: domain.value_at(move.to) }
  })

  Suggestion { changes, cost: way.effort.cost }
}
