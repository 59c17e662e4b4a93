part of room_translation

// A suggestion and its rooms, beside the same in the search's terms.
spec data Translation {
  terms: Terms,
  changes: List<Change>,
  target: List<Int>,
  sets: List<IntSet>,
  rooms: List<Room>,
}

spec fn Translation.is_faithful(self) -> Bool {
  table = @terms.table
  @terms.are_faithful()
    and fits(table, @terms.question)
    and are_rooms(@terms.axes, @target, @sets)
    and all_win(@terms.rules, @sets)
    and describe(table, @terms.axes, @target, @sets, @rooms, table.domains.size)
    and every field, domain in table.domains {
      suggested(@terms.question, @changes, domain.name) is some(to)
        and domain.kind.has(to)
        and domain.kind.place(to) == @target[field]
    }
}

spec fn is_axis_in(domain: Domain, axis: Axis) -> Bool {
  domain.low <= axis.low
    and axis.high <= domain.high
    and axis.is_ordered == (domain.kind is not :choices(_))
}

// Whether there's a room for each of the first few fields that the target moves, and no other.
spec fn describe(
  table: Table,
  axes: [Axis],
  target: [Int],
  sets: [IntSet],
  rooms: [Room],
  count: Int,
) -> Bool {
  table.domains.size == axes.size == target.size == sets.size
    and (every room in rooms { field_number(table, room.field) < count })
    and (every j in 0..rooms.size {
      every i in 0..j {
        field_number(table, rooms[i].field) < field_number(table, rooms[j].field)
      }
    })
    and every field, domain in table.domains {
      is_described = field < count and target[field] != axes[field].start
      (is_described == any room in rooms { room.field == domain.name }) and every room in rooms {
        room.field != domain.name
          or is_extent_of(domain, axes[field], target[field], sets[field], room.values)
      }
    }
}

spec fn is_extent_of(domain: Domain, axis: Axis, target: Int, set: IntSet, extent: Extent) -> Bool {
  is_extent_for(domain.kind, axis.start, target, extent) and every value: Value {
    extent_has(domain.kind, extent, value)
      == (domain.kind.has(value) and set.holds(domain.kind.place(value)))
  }
}

proof fn rooms_fit_changes(found: Translation) {
  require found.is_faithful()
  claim are_rooms_for(found.terms.table, found.terms.question, found.changes, found.rooms)
}

proof fn picks_agree(found: Translation) {
  require found.is_faithful()
  claim every field, domain in found.terms.table.domains {
    every value: Value {
      may_pick(found.terms.question, found.rooms, domain, value)
        == (domain.kind.has(value) and found.sets[field].holds(domain.kind.place(value)))
    }
  }
}

proof fn picks_work(found: Translation) {
  spec table = found.terms.table
  spec question = found.terms.question

  require found.is_faithful()

  claim every other: Input {
    if is_pick(table, question, found.rooms, other) { would_work(table, question, other) }
  } by {
    point = point_of(table, other)
    picks_agree(found)
    prove stands_for(table.domains, point, other) and is_in_box(found.sets, point)
    prove is_in_reach(found.terms.axes, point) and wins(found.terms.rules, point)
    terms_agree(found.terms, point, other)
  }
}

proof fn rooms_are_largest(found: Translation) {
  spec terms = found.terms

  require found.is_faithful()
  require every field in 0..terms.axes.size {
    is_full(terms.axes, terms.rules, found.target, found.sets, field)
  }

  claim are_largest(terms.table, terms.question, found.changes, found.rooms)

  prove every field, domain in terms.table.domains {
    every value: Value {
      if lies_onward(terms.question, found.changes, domain, value)
          and not may_pick(terms.question, found.rooms, domain, value) {
        is_kept_out(terms.table, terms.question, found.changes, found.rooms, field, value)
      }
    }
  } by {
    position = domain.kind.place(value)

    // The value is one that the search for rooms considered, so some losing point kept it out.
    onward_agrees(found, field, value)
    prove every point: List<Int> {
      if room_search.is_trial(terms.axes, found.target, found.sets, field, position, point)
          and not wins(terms.rules, point) {
        is_kept_out(terms.table, terms.question, found.changes, found.rooms, field, value)
      }
    } by {
      point_keeps_out(found, field, value, point)
    }
  }
}

// A field that the question lets move at all can go on to its limit.
proof fn onward_agrees(found: Translation, field: Int, value: Value) {
  spec domains = found.terms.table.domains

  require found.is_faithful(), 0 <= field < domains.size
  require lies_onward(found.terms.question, found.changes, domains[field], value)

  claim found.terms.axes[field].is_onward(domains[field].kind.place(value), found.target[field])
}

// A losing point stands for an input that doesn't get the outcome.
proof fn point_keeps_out(found: Translation, field: Int, value: Value, point: [Int]) {
  spec terms = found.terms
  spec domains = found.terms.table.domains

  require found.is_faithful(), 0 <= field < domains.size, not wins(terms.rules, point)
  require lies_onward(terms.question, found.changes, domains[field], value)
  require room_search.is_trial(
    terms.axes,
    found.target,
    found.sets,
    field,
    domains[field].kind.place(value),
    point,
  )

  claim is_kept_out(terms.table, terms.question, found.changes, found.rooms, field, value)

  prove every at, domain in domains { domain.low <= point[at] <= domain.high }
  other = input_at(terms.table, terms.question.input, point)
  prove stands_for(domains, point, other)
  terms_agree(terms, point, other)
  picks_agree(found)
  prove is_trial(terms.table, terms.question, found.changes, found.rooms, field, value, other)
}
