// Puts a suggestion in the terms of the search for rooms, and its rooms back in the caller's.

import ./advice { axes_for, marked_rules }
import ./axis { Axis }
import ./fields { Domain, Value }
import ./int_set { IntSet }
import ./problems { Problem }
import ./promises { is_allowed }
import ./question { Change, Question, with_changes }
import ./room { Extent, Room, Rooms }
import ./rules { Input, Table, first_outcome }
import ./widening { widen }

pub fn find_rooms(rules: Table, question: Question, changes: [Change], budget: Int) -> Rooms {
  require budget >= 0

  axes = axes_for(rules, question)
  target = rules.positions(followed(rules, question, changes))
  widened = widen(axes, marked_rules(rules, question.wanted), target, budget)

  var rooms = List<Room>()
  for field, domain in rules.domains {
    if target[field] == axes[field].start { continue }
    values = extent_of(domain, axes[field], target[field], widened.rooms[field])
    rooms.push(Room { field: domain.name, values })
  }

  if widened.is_complete { :complete(rooms) } else { :out_of_budget(rooms) }
}

// Returns the input that the changes lead to. They may be stale or made by hand, so this fails
// unless they're allowed and get the wanted outcome.
fn followed(rules: Table, question: Question, changes: [Change]) -> Input {
  var changed = Set<Text>()
  for change in changes {
    if changed.has(change.field) or not is_allowed(rules, question, change) {
      fail Problem.change_not_allowed(change.field)
    }

    changed.add(change.field)
  }

  reached = with_changes(question.input, changes)
  if first_outcome(rules.rows, reached) != question.wanted {
    fail Problem.outcome_not_reached(question.wanted)
  }

  reached
}

fn extent_of(domain: Domain, axis: Axis, suggested: Int, room: IntSet) -> Extent {
  if not axis.is_ordered {
    var choices = List<Value>()
    for position in domain.low..=domain.high {
      if room.has(position) { choices.push(domain.value_at(position)) }
    }

    return :choices(choices)
  }

  (low, high) = room.ends() else panic("a room holds the suggested value")
  if suggested > axis.start {
    :up(domain.value_at(low), domain.value_at(high))
  } else {
    :down(domain.value_at(high), domain.value_at(low))
  }
}
