// What every suggestion has to satisfy. The search is proved, but as a second defense its answers
// are also checked here, against the rows as they were written, before a caller sees them.

import ./advice { are_sound }
import ./meaning { are_fair, is_fair, is_least, is_possible, least_needs_every_change }
import ./question { Change, Question, Suggestion, lead_to, with_changes }
import ./tables { Input, Table, first_outcome, gives }

pub fn are_kept(table: Table, question: Question, suggestions: [Suggestion]) -> Bool {
  // It never turns down what the search is proved to give.
  claim if are_sound(table, question, suggestions)
      and every suggestion in suggestions { are_fair(table, question, suggestion.changes) } {
    result
  }

  for done, suggestion in suggestions {
    invariant every checked in suggestions[..done] {
      any reached: Input { lead_to(question.input, checked.changes, reached) }
    }

    is_kept = works(table, question, suggestion.changes)
      and suggestion.changes.all(change => is_allowed(table, question, change))
      and needs_every_change(table, question, suggestion.changes)
    if not is_kept { return false }
  }

  is_cheapest_first(suggestions)
}

pub fn works(table: Table, question: Question, changes: [Change]) -> Bool {
  claim result == gives(table.rows, with_changes(question.input, changes), question.wanted)
  claim any reached: Input {
    lead_to(question.input, changes, reached)
      and result == gives(table.rows, reached, question.wanted)
  }

  first_outcome(table.rows, with_changes(question.input, changes)) == question.wanted
}

// A change starts from the input's value, and goes in an allowed direction to a possible one.
pub fn is_allowed(table: Table, question: Question, change: Change) -> Bool {
  claim result == is_fair(table, question, change)
  claim if result {
    question.freedoms.get(change.field) is some(freedom) and freedom is not :fixed
  }

  if question.input.get(change.field) != change.from { return false }
  freedom = question.freedoms.get(change.field) else return false
  (from, to) = {
    domain = table.domains[table.index_of(change.field)]
    (domain.position(change.from), domain.position(change.to))
  } catch _ {
    return false
  }

  match freedom {
    :fixed => false
    :any_way(_) => to != from
    :only_up(_) => to > from
    :only_down(_) => to < from
  }
}

pub fn needs_every_change(table: Table, question: Question, changes: [Change]) -> Bool {
  claim result == every left_out in 0..changes.size {
    not gives(table.rows, with_changes(question.input, changes.without(left_out)), question.wanted)
  }

  claim every reached: Input {
    if are_fair(table, question, changes)
        and lead_to(question.input, changes, reached)
        and is_possible(table, question, reached)
        and is_least(table, question, reached) {
      result
    }
  }

  for left_out in 0..changes.size {
    prove every reached: Input {
      every short: Input {
        if are_fair(table, question, changes)
            and lead_to(question.input, changes, reached)
            and is_possible(table, question, reached)
            and is_least(table, question, reached)
            and lead_to(question.input, changes.without(left_out), short) {
          not gives(table.rows, short, question.wanted)
        }
      }
    } by {
      least_needs_every_change(table, question, changes, reached, left_out, short)
    }

    if works(table, question, changes[..left_out] + changes[left_out + 1..]) { return false }
  }

  true
}

pub fn is_cheapest_first(suggestions: [Suggestion]) -> Bool {
  claim result == every j in 0..suggestions.size {
    every i in 0..j { suggestions[i].cost <= suggestions[j].cost }
  }

  suggestions.map(suggestion => suggestion.cost).is_sorted()
}
