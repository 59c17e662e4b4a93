// Puts a suggestion in the terms of the search for rooms, and its rooms back in the caller's.

part proofs/room_translation

import ./axis { Axis }
import ./fields { Domain, Value }
import ./int_set { IntSet }
import ./meaning {
  are_allowed, are_largest, are_rooms_for, extent_has, field_number, fits, is_extent_for,
  is_kept_out, is_pick, is_trial, lies_onward, may_pick, suggested, would_work,
}
import ./points { is_in_reach }
import ./question { Change, Question, with_changes }
import ./room_search { all_win, are_rooms, is_full, is_in_box, is_room, widen }
import ./room_types { Extent, Room, Rooms, rooms_in }
import ./rule { wins }
import ./tables { Input, Table, gives, stands_for }
import ./terms { Located, Terms, input_at, locate, point_of, terms_agree }

pub fn find_rooms(table: Table, question: Question, changes: [Change], budget: Int) -> Rooms {
  require budget >= 0
  claim succeeds
    == (fits(table, question)
      and are_allowed(table, question, changes)
      and gives(table.rows, with_changes(question.input, changes), question.wanted))
  claim if succeeds { are_rooms_for(table, question, changes, rooms_in(result)) }
  claim if succeeds {
    every other: Input {
      if is_pick(table, question, rooms_in(result), other) { would_work(table, question, other) }
    }
  }

  claim if succeeds and result is :complete(found) { are_largest(table, question, changes, found) }
  claim room_search.Widening.examine.calls.size <= budget
  claim if succeeds and result is :out_of_budget(_) {
    room_search.Widening.examine.calls.size == budget
  }

  Located { axes, rules, point: target, .. } = locate(table, question, changes)
  widened = widen(axes, rules, target, budget)
  rooms = rooms_of(table, axes, target, widened.rooms)
  proof {
    terms = Terms { table, question, axes, rules }
    found = Translation { terms, changes, target, sets: widened.rooms, rooms }
    rooms_fit_changes(found)
    picks_work(found)
    if widened.is_complete { rooms_are_largest(found) }
  }

  if widened.is_complete { :complete(rooms) } else { :out_of_budget(rooms) }
}

// Returns a room for each field that the target moves.
fn rooms_of(table: Table, axes: [Axis], target: [Int], sets: [IntSet]) -> List<Room> {
  proved require are_rooms(axes, target, sets) and axes.size == table.domains.size
  proved require every field, domain in table.domains { is_axis_in(domain, axes[field]) }
  claim describe(table, axes, target, sets, result, axes.size)

  var rooms = List<Room>()
  for field, domain in table.domains {
    invariant describe(table, axes, target, sets, rooms, field)

    if target[field] == axes[field].start { continue }
    values = extent_of(domain, axes[field], target[field], sets[field])
    rooms.push(Room { field: domain.name, values })
  }

  rooms
}

fn extent_of(domain: Domain, axis: Axis, target: Int, room: IntSet) -> Extent {
  proved require is_axis_in(domain, axis) and is_room(axis, target, room) and target != axis.start
  claim is_extent_of(domain, axis, target, room, result)

  if not axis.is_ordered {
    choices = values_in(domain, room)
    prove choices.has(domain.value_at(target))
    return :choices(choices)
  }

  (low, high) = room.ends() else panic("a room holds the suggested value")
  if target > axis.start {
    :up(domain.value_at(low), domain.value_at(high))
  } else {
    :down(domain.value_at(high), domain.value_at(low))
  }
}

fn values_in(domain: Domain, positions: IntSet) -> List<Value> {
  proved require domain.kind is :choices(_)
  claim every value: Value {
    result.has(value) == (domain.kind.has(value) and positions.holds(domain.kind.place(value)))
  }

  claim meaning.are_in_order(domain.kind, result)

  var values = List<Value>()
  for position in domain.low..domain.high + 1 {
    invariant every value: Value {
      values.has(value)
        == (domain.kind.has(value)
          and domain.kind.place(value) < position
          and positions.holds(domain.kind.place(value)))
    }

    if positions.has(position) { values.push(domain.value_at(position)) }
  }

  values
}
