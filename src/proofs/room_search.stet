part of room_search

spec fn Doubt.is_within(self, field_count: Int, approval_count: Int) -> Bool {
  @piece.exists() and @piece.is_within(field_count) and @approval_count <= approval_count
}

spec fn Doubt.admits(self, approvals: [Region], point: [Int]) -> Bool {
  @piece.holds(point) and not is_in_first(approvals, @approval_count, point)
}

spec fn Widening.is_doubted(self, point: [Int]) -> Bool {
  any doubt in @doubts.items() { doubt.admits(@approvals, point) }
}

// Whether the point is in the box, as that stands now.
spec fn Widening.is_inside(self, point: [Int]) -> Bool {
  is_in_reach(@axes, point)
    and @box.holds(point)
    and @field < point.size
    and @room.holds(point[@field])
}

spec fn Widening.is_part_inside(self, whole: Region, part: Region) -> Bool {
  part.is_within(@axes.size) and every point: List<Int> {
    if is_in_reach(@axes, point) {
      part.holds(point) == (whole.holds(point) and @is_inside(point))
    }
  }
}

// Whether it's the search for this field's room, within the widest box.
spec fn Widening.is_for(self, widest: [IntSet], field: Int, moved: Axis) -> Bool {
  @field == field and @moved == moved and @axes.size == widest.size and every point: List<Int> {
    is_in_box(widest, point) == (is_in_reach(@axes, point) and @box.holds(point))
  }
}

spec fn Widening.doubts_what_loses(self, rules: [Rule]) -> Bool {
  every point: List<Int> {
    if @is_inside(point) { @is_doubted(point) == not wins(rules, point) }
  }
}

spec fn Widening.has_same_box(self, before: Widening) -> Bool {
  @field == before.field
    and @moved == before.moved
    and @axes == before.axes
    and identical(@box, before.box)
}

// Whether nothing but the queue has changed.
spec fn Widening.only_queued(self, before: Widening) -> Bool {
  @has_same_box(before)
    and identical(@room, before.room)
    and identical(@approvals, before.approvals)
}

// Whether the queue has gained just what's left of this doubt.
spec fn Widening.has_requeued(self, before: Widening, doubt: Doubt) -> Bool {
  identical(@approvals, before.approvals) and every point: List<Int> {
    if @is_inside(point) {
      @is_doubted(point) == (before.is_doubted(point) or doubt.admits(@approvals, point))
    }
  }
}

// Whether one of the first few approvals holds each point that's in both regions.
spec fn Widening.clears(self, removed: Region, region: Region, approval_count: Int) -> Bool {
  every point: List<Int> {
    if is_in_reach(@axes, point) and region.holds(point) and removed.holds(point) {
      is_in_first(@approvals, approval_count, point)
    }
  }
}

// The same, of each point in the region that has the field at one of these positions.
spec fn Widening.clears_at(self, positions: IntSet, region: Region, approval_count: Int) -> Bool {
  every point: List<Int> {
    if is_in_reach(@axes, point)
        and region.holds(point)
        and @field < point.size
        and positions.holds(point[@field]) {
      is_in_first(@approvals, approval_count, point)
    }
  }
}

// Whether the doubt has a point in the box that's at this position, or on the way there.
spec fn Widening.is_lost_to(self, doubt: Doubt, position: Int) -> Bool {
  any point: List<Int> {
    @is_inside(point)
      and doubt.admits(@approvals, point)
      and @moved.includes(position, point[@field])
  }
}

spec fn Widening.may_shrink_to(self, room: IntSet, doubt: Doubt) -> Bool {
  is_start_of(@moved, @room, room) and every position: Int {
    if @room.holds(position) and not room.holds(position) { @is_lost_to(doubt, position) }
  }
}

// Whether `part` is some of the whole's positions, with all that are on the way to those.
spec fn is_start_of(axis: Axis, whole: IntSet, part: IntSet) -> Bool {
  every far: Int {
    if part.holds(far) {
      whole.holds(far) and every near: Int {
        if whole.holds(near) and axis.includes(far, near) { part.holds(near) }
      }
    }
  }
}

// Whether the room has only lost positions that are at or past a losing point of the widest box.
spec fn has_lost_fairly(
  rules: [Rule],
  widest: [IntSet],
  field: Int,
  moved: Axis,
  room: IntSet,
) -> Bool {
  0 <= field < widest.size and is_start_of(moved, widest[field], room) and every position: Int {
    if widest[field].holds(position) and not room.holds(position) {
      any point: List<Int> {
        is_in_box(widest, point)
          and moved.includes(position, point[field])
          and not wins(rules, point)
      }
    }
  }
}

spec fn is_room_in(rules: [Rule], widest: [IntSet], field: Int, moved: Axis, room: IntSet) -> Bool {
  has_lost_fairly(rules, widest, field, moved, room) and every point: List<Int> {
    if is_in_box(widest, point) and room.holds(point[field]) { wins(rules, point) }
  }
}

// Whether this field and the later ones have just the target's positions.
spec fn are_narrow_from(target: [Int], rooms: [IntSet], field: Int) -> Bool {
  rooms.size == target.size and every later in 0..rooms.size {
    later < field
      or every position: Int { rooms[later].holds(position) == (position == target[later]) }
  }
}

proof fn try_is_fair(
  rules: [Rule],
  widest: [IntSet],
  before: Widening,
  popped: Widening,
  doubt: Doubt,
  after: Widening,
) {
  require before.is_for(widest, before.field, before.moved), before.doubts_what_loses(rules)
  require has_lost_fairly(rules, widest, before.field, before.moved, before.room)
  require popped.only_queued(before),
    every point: List<Int> {
      before.is_doubted(point)
        == (popped.is_doubted(point) or doubt.admits(popped.approvals, point))
    }

  require after.has_same_box(popped), after.has_requeued(popped, doubt)
  require popped.may_shrink_to(after.room, doubt)
  claim after.doubts_what_loses(rules)
  claim has_lost_fairly(rules, widest, before.field, before.moved, after.room)
}

proof fn one_more_room(
  axes: [Axis],
  rules: [Rule],
  target: [Int],
  rooms: [IntSet],
  widest: [IntSet],
  field: Int,
  room: IntSet,
  wider: [IntSet],
) {
  require are_rooms(axes, target, rooms),
    all_win(rules, rooms),
    are_narrow_from(target, rooms, field)
  require 0 <= field < axes.size, widest.size == axes.size, target[field] != axes[field].start
  require every settled in 0..field { is_full(axes, rules, target, rooms, settled) }
  require every other in 0..axes.size { other == field or identical(widest[other], rooms[other]) }
  require every position: Int {
    widest[field].holds(position) == axes[field].is_onward(position, target[field])
  }

  require is_room_in(rules, widest, field, axes[field], room)
  require identical(wider, rooms.with_item_at(field, room))
  claim are_rooms(axes, target, wider) and all_win(rules, wider)
  claim every settled in 0..field + 1 { is_full(axes, rules, target, wider, settled) }

  // The target's own position isn't lost, since the box that it leaves is the one that won before.
  prove every point: List<Int> {
    if is_in_box(widest, point) and axes[field].includes(target[field], point[field]) {
      is_in_box(rooms, point)
    }
  }

  prove every position: Int {
    every point: List<Int> {
      if is_in_box(widest, point) and axes[field].includes(position, point[field]) {
        is_trial(axes, target, wider, field, position, point)
      }
    }
  }
}
