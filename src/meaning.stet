// The words in which the package's claims are stated. They're in a caller's terms, of inputs and
// their values. They never run, and mustn't use the code that they judge.

import ./axis { Freedom }
import ./fields { Domain, Kind, Value }
import ./question { Change, Question, lead_to }
import ./room_types { Extent, Room }
import ./tables { Input, Table, gives }

// Whether the question has a value and a suitable freedom for each field, and for nothing else, and
// wants an outcome that some row has.
pub spec fn fits(table: Table, question: Question) -> Bool {
  covers_fields(table, question) and any row in table.rows { row.outcome == question.wanted }
}

pub spec fn covers_fields(table: Table, question: Question) -> Bool {
  table.takes(question.input)
    and (every name, _ in question.freedoms { table.has_field(name) })
    and every domain in table.domains {
      question.freedoms.get(domain.name) is some(freedom)
        and (domain.kind is not :choices(_) or freedom is :fixed | :any_way(_))
    }
}

// Whether the question lets its input be changed to this one.
pub spec fn is_possible(table: Table, question: Question, other: Input) -> Bool {
  every domain in table.domains {
    question.freedoms.get(domain.name) is some(freedom)
      and question.input.get(domain.name) is some(from)
      and other.get(domain.name) is some(to)
      and may_end_at(domain.kind, freedom, from, to)
  }
}

// Whether a change starts from the input's value, and goes to another that the question allows.
pub spec fn is_fair(table: Table, question: Question, change: Change) -> Bool {
  change.to != change.from
    and question.input.get(change.field) == change.from
    and any domain in table.domains {
      domain.name == change.field
        and question.freedoms.get(change.field) is some(freedom)
        and may_end_at(domain.kind, freedom, change.from, change.to)
    }
}

// Whether each change is fair, and they come in the order of the table's fields, with none twice.
pub spec fn are_fair(table: Table, question: Question, changes: [Change]) -> Bool {
  (every change in changes { is_fair(table, question, change) }) and every j in 0..changes.size {
    every i in 0..j {
      field_number(table, changes[i].field) < field_number(table, changes[j].field)
    }
  }
}

pub spec fn field_number(table: Table, name: Text) -> Int {
  table.domains.find_where(domain => domain.name == name) else table.domains.size
}

pub spec fn may_end_at(kind: Kind, freedom: Freedom, from: Value, to: Value) -> Bool {
  kind.has(from) and kind.has(to) and match freedom {
    :fixed => to == from
    :any_way(_) => true
    :only_up(_) => kind.place(to) >= kind.place(from)
    :only_down(_) => kind.place(to) <= kind.place(from)
  }
}

// Whether the question allows this input, and the table gives it the wanted outcome.
pub spec fn would_work(table: Table, question: Question, other: Input) -> Bool {
  is_possible(table, question, other) and gives(table.rows, other, question.wanted)
}

// What it costs to change the question's input to this one.
pub spec fn cost_to(table: Table, question: Question, other: Input) -> Int {
  table.domains.sum(domain => field_cost(domain, question, other))
}

pub spec fn steps_to(table: Table, question: Question, other: Input) -> Int {
  table.domains.sum(domain => field_steps(domain, question, other))
}

pub spec fn field_cost(domain: Domain, question: Question, other: Input) -> Int {
  if other.get(domain.name) == question.input.get(domain.name) { return 0 }
  match question.freedoms.get(domain.name) {
    some(:any_way(cost) | :only_up(cost) | :only_down(cost)) => {
      cost.once + cost.per_step * field_steps(domain, question, other)
    }
    some(:fixed) | none => 0
  }
}

pub spec fn field_steps(domain: Domain, question: Question, other: Input) -> Int {
  (from, to) = (place_in(domain, question.input), place_in(domain, other))
  if domain.kind is :choices(_) and from != to { 1 } else { max(from, to) - min(from, to) }
}

// Whether `easy` costs less than `hard`, or costs the same and takes no more steps.
pub spec fn is_no_harder(table: Table, question: Question, easy: Input, hard: Input) -> Bool {
  saving = cost_to(table, question, hard) - cost_to(table, question, easy)
  saving > 0 or (saving == 0 and steps_to(table, question, easy) <= steps_to(table, question, hard))
}

// Whether someone who changed the question's input to `far` would have done all that `near` asks.
pub spec fn asks_for_all(table: Table, question: Question, far: Input, near: Input) -> Bool {
  every domain in table.domains {
    from = place_in(domain, question.input)
    stop = place_in(domain, near)
    end = place_in(domain, far)
    stop == from
      or stop == end
      or (domain.kind is not :choices(_) and min(from, end) < stop < max(from, end))
  }
}

// Whether `other` raises, lowers or switches each field that `shown` does, by any amount and to any
// choice.
pub spec fn makes_all_moves(table: Table, question: Question, other: Input, shown: Input) -> Bool {
  every domain in table.domains {
    from = place_in(domain, question.input)
    (advised, made) = (place_in(domain, shown), place_in(domain, other))
    if domain.kind is :choices(_) {
      advised == from or made != from
    } else {
      (advised <= from or made > from) and (advised >= from or made < from)
    }
  }
}

pub spec fn place_in(domain: Domain, input: Input) -> Int {
  if input.get(domain.name) is some(value) { domain.kind.place(value) } else { 0 }
}

// Whether two suggestions are in order, and neither asks for all that the other does.
pub spec fn comes_before(table: Table, question: Question, first: Input, second: Input) -> Bool {
  is_no_harder(table, question, first, second)
    and not asks_for_all(table, question, first, second)
    and not asks_for_all(table, question, second, first)
}

// Whether nothing works that goes only part of the way to this input, by leaving changes out or by
// making them smaller.
pub spec fn is_least(table: Table, question: Question, reached: Input) -> Bool {
  every other: Input {
    if would_work(table, question, other) and asks_for_all(table, question, reached, other) {
      every domain in table.domains { other.get(domain.name) == reached.get(domain.name) }
    }
  }
}

// Whether each change is fair, and no field is changed twice. They may come in any order.
pub spec fn are_allowed(table: Table, question: Question, changes: [Change]) -> Bool {
  (every change in changes { is_fair(table, question, change) }) and every j in 0..changes.size {
    every i in 0..j { changes[i].field != changes[j].field }
  }
}

// The value that a field has once the changes are made.
pub spec fn suggested(question: Question, changes: [Change], field: Text) -> Value? {
  match changes.last_where(change => change.field == field) {
    some(change) => change.to
    none => question.input.get(field)
  }
}

// Whether there's a room for each change and for nothing else, in the order of the table's fields.
pub spec fn are_rooms_for(
  table: Table,
  question: Question,
  changes: [Change],
  rooms: [Room],
) -> Bool {
  (every room in rooms { table.has_field(room.field) })
    and (every j in 0..rooms.size {
      every i in 0..j {
        field_number(table, rooms[i].field) < field_number(table, rooms[j].field)
      }
    })
    and every domain in table.domains {
      from = place_in(domain, question.input)
      suggested(question, changes, domain.name) is some(value)
        and match rooms.first_where(room => room.field == domain.name) {
          some(room) => is_extent_for(domain.kind, from, domain.kind.place(value), room.values)
          none => domain.kind.place(value) == from
        }
    }
}

// Whether it suits a move between these places. A run starts at the new one and goes the same way.
// Choices include the new one and not the old.
pub spec fn is_extent_for(kind: Kind, from: Int, to: Int, extent: Extent) -> Bool {
  match extent {
    :up(first, last) | :down(first, last) => {
      kind is not :choices(_)
        and kind.has(first)
        and kind.has(last)
        and kind.place(first) == to
        and if extent is :up(_, _) {
          from < to <= kind.place(last)
        } else {
          from > to >= kind.place(last)
        }
    }
    :choices(choices) => {
      kind is :choices(_)
        and are_in_order(kind, choices)
        and (every choice in choices { kind.has(choice) and kind.place(choice) != from })
        and any choice in choices { kind.place(choice) == to }
    }
  }
}

pub spec fn are_in_order(kind: Kind, values: [Value]) -> Bool {
  every j in 0..values.size {
    every i in 0..j { kind.place(values[i]) < kind.place(values[j]) }
  }
}

pub spec fn extent_has(kind: Kind, extent: Extent, value: Value) -> Bool {
  match extent {
    :up(low, high) | :down(high, low) =>
      kind.has(value) and kind.place(low) <= kind.place(value) <= kind.place(high)
    :choices(choices) => choices.has(value)
  }
}

// Whether the value is in its field's room, or is the input's own if the field has no room.
pub spec fn may_pick(question: Question, rooms: [Room], domain: Domain, value: Value) -> Bool {
  match rooms.first_where(room => room.field == domain.name) {
    some(room) => extent_has(domain.kind, room.values, value)
    none => question.input.get(domain.name) == value
  }
}

pub spec fn is_pick(table: Table, question: Question, rooms: [Room], other: Input) -> Bool {
  every domain in table.domains {
    other.get(domain.name) is some(value) and may_pick(question, rooms, domain, value)
  }
}

// Whether the field is changed, and the value is the suggested one or further the same way, or is
// any choice but the present one.
pub spec fn lies_onward(
  question: Question,
  changes: [Change],
  domain: Domain,
  value: Value,
) -> Bool {
  from = place_in(domain, question.input)
  advised = suggested(question, changes, domain.name) else return false
  (to, place) = (domain.kind.place(advised), domain.kind.place(value))
  domain.kind.has(value)
    and to != from
    and if domain.kind is :choices(_) {
      place != from
    } else {
      from < to <= place or from > to >= place
    }
}

// Whether a room only lacks a value that lies onward if taking it in would let in a pick that
// fails.
pub spec fn are_largest(
  table: Table,
  question: Question,
  changes: [Change],
  rooms: [Room],
) -> Bool {
  every field, domain in table.domains {
    every value: Value {
      if lies_onward(question, changes, domain, value)
          and not may_pick(question, rooms, domain, value) {
        is_kept_out(table, question, changes, rooms, field, value)
      }
    }
  }
}

pub spec fn is_kept_out(
  table: Table,
  question: Question,
  changes: [Change],
  rooms: [Room],
  field: Int,
  value: Value,
) -> Bool {
  any other: Input {
    is_trial(table, question, changes, rooms, field, value, other)
      and not gives(table.rows, other, question.wanted)
  }
}

// Whether the input has the earlier fields in their rooms and the later ones as suggested, and has
// this one at the value, or for a run, anywhere from the suggested value to that.
pub spec fn is_trial(
  table: Table,
  question: Question,
  changes: [Change],
  rooms: [Room],
  field: Int,
  value: Value,
  other: Input,
) -> Bool {
  every at, domain in table.domains {
    other.get(domain.name) is some(picked)
      and suggested(question, changes, domain.name) is some(to)
      and if at < field {
        may_pick(question, rooms, domain, picked)
      } else if at > field {
        picked == to
      } else if domain.kind is :choices(_) {
        picked == value
      } else {
        extent_has(domain.kind, :up(to, value), picked)
          or extent_has(domain.kind, :down(to, value), picked)
      }
  }
}

// Whether each unit is at least 1, and is for one of the table's fields of numbers.
pub spec fn are_units(table: Table, units: Map<Text, Int>) -> Bool {
  every name, unit in units {
    unit >= 1
      and any domain in table.domains { domain.name == name and domain.kind is :numbers(_, _) }
  }
}

// The first multiple of the unit that a move reaches, from `to` onward.
pub spec fn multiple_from(from: Int, to: Int, unit: Int) -> Int {
  claim if unit >= 1 {
    result % unit == 0
      and if to > from { to <= result < to + unit } else { to - unit < result <= to }
  }

  if unit < 1 { return to }
  unit * if to > from { to.ceil_div(unit) } else { to.floor_div(unit) }
}

// Where a field is in round figures. That's where it is in `exact`, unless it's changed, has a
// unit, and can have the next multiple of that.
pub spec fn round_place(
  question: Question,
  units: Map<Text, Int>,
  domain: Domain,
  exact: Input,
) -> Int {
  (from, to) = (place_in(domain, question.input), place_in(domain, exact))
  unit = units.get(domain.name) else return to
  multiple = multiple_from(from, to, unit)
  if to != from and domain.low <= multiple <= domain.high { multiple } else { to }
}

// Whether the input would work with this one field moved to this place.
pub spec fn would_work_with(
  table: Table,
  question: Question,
  input: Input,
  field: Int,
  place: Int,
) -> Bool {
  any other: Input {
    would_work(table, question, other) and every at, domain in table.domains {
      place_in(domain, other) == if at == field { place } else { place_in(domain, input) }
    }
  }
}

// Whether the input stops working if any one of its changed fields is put back.
pub spec fn has_no_needless_change(table: Table, question: Question, input: Input) -> Bool {
  every field, domain in table.domains {
    from = place_in(domain, question.input)
    place_in(domain, input) == from or not would_work_with(table, question, input, field, from)
  }
}

// Whether the input stops working if any one or more of its changed fields are put back.
pub spec fn has_no_needless_group(table: Table, question: Question, input: Input) -> Bool {
  every other: Input {
    if would_work(table, question, other) and every domain in table.domains {
      place_in(domain, other) == place_in(domain, input)
        or place_in(domain, other) == place_in(domain, question.input)
    } {
      every domain in table.domains { place_in(domain, other) == place_in(domain, input) }
    }
  }
}

// Whether each field that's changed in `shown` has its round figure, or else has its exact one and
// wouldn't work with the round one.
pub spec fn is_round_where_it_can_be(
  table: Table,
  question: Question,
  units: Map<Text, Int>,
  exact: Input,
  shown: Input,
) -> Bool {
  every field, domain in table.domains {
    (place, round) = (place_in(domain, shown), round_place(question, units, domain, exact))
    place == place_in(domain, question.input)
      or place == round
      or (place == place_in(domain, exact)
        and not would_work_with(table, question, shown, field, round))
  }
}

// Whether `shown` has all the round figures if they work together. It may only leave changes out,
// and then only if some of them were needless.
pub spec fn is_all_round_if_that_works(
  table: Table,
  question: Question,
  units: Map<Text, Int>,
  exact: Input,
  shown: Input,
) -> Bool {
  every round: Input {
    if would_work(table, question, round) and every domain in table.domains {
      place_in(domain, round) == round_place(question, units, domain, exact)
    } {
      every domain in table.domains {
        place_in(domain, shown) == place_in(domain, round)
          or (place_in(domain, shown) == place_in(domain, question.input)
            and not has_no_needless_group(table, question, round))
      }
    }
  }
}

// SPEC.md's rule follows from these words: with any one change left out, a least suggestion fails.
pub proof fn least_needs_every_change(
  table: Table,
  question: Question,
  changes: [Change],
  reached: Input,
  left_out: Int,
  short: Input,
) {
  require are_fair(table, question, changes), lead_to(question.input, changes, reached)
  require is_possible(table, question, reached), is_least(table, question, reached)
  require 0 <= left_out < changes.size, lead_to(question.input, changes.without(left_out), short)
  claim not gives(table.rows, short, question.wanted)

  field = changes[left_out].field
  prove every at, change in changes { at == left_out or change.field != field }
  prove short.get(field) == question.input.get(field) and reached.get(field) == changes[left_out].to
  prove every name: Text { name == field or short.get(name) == reached.get(name) }
}

// Fair changes name no field that the table lacks, so the table takes the input that they lead to.
pub proof fn changed_input_is_taken(
  table: Table,
  question: Question,
  changes: [Change],
  reached: Input,
) {
  require table.takes(question.input), lead_to(question.input, changes, reached)
  require every change in changes { is_fair(table, question, change) }
  require is_possible(table, question, reached)
  claim table.takes(reached)
}
