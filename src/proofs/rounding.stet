part of rounding

// Whether the goal moves just the fields that the exact point does.
spec fn is_goal_for(axes: [Axis], exact: [Int], goal: [Int]) -> Bool {
  axes.size == exact.size == goal.size
    and every field, axis in axes { (goal[field] == axis.start) == (exact[field] == axis.start) }
}

// Whether the point wins, and nothing is left to round or to drop. If the goal wins, no figure has
// stayed exact, and if it needs all of its moves too, the point is the goal.
spec fn is_settled(axes: [Axis], rules: [Rule], exact: [Int], goal: [Int], point: [Int]) -> Bool {
  wins(rules, point)
    and has_advanced(axes, goal, exact, point)
    and needs_every_move(axes, rules, point)
    and has_every_figure(axes, rules, goal, point)
    and (not wins(rules, goal) or has_only_dropped(axes, goal, point))
    and (not (wins(rules, goal) and needs_every_move(axes, rules, goal)) or point == goal)
}

// Whether each field is where it was, or had been moved and is now at its goal or its start.
spec fn has_advanced(axes: [Axis], goal: [Int], before: [Int], after: [Int]) -> Bool {
  axes.size == goal.size == before.size == after.size and every field, axis in axes {
    after[field] == before[field]
      or after[field] == axis.start
      or (after[field] == goal[field] and before[field] != axis.start)
  }
}

spec fn has_only_dropped(axes: [Axis], before: [Int], after: [Int]) -> Bool {
  axes.size == before.size == after.size
    and every field, axis in axes { after[field] == before[field] or after[field] == axis.start }
}

spec fn needs_every_move(axes: [Axis], rules: [Rule], point: [Int]) -> Bool {
  every field in 0..axes.size { is_needed(axes, rules, point, field) }
}

spec fn is_needed(axes: [Axis], rules: [Rule], point: [Int], field: Int) -> Bool {
  0 <= field < axes.size == point.size
    and (point[field] == axes[field].start
      or not wins(rules, point.with_item_at(field, axes[field].start)))
}

// Whether each moved field is at its goal, or would lose there.
spec fn has_every_figure(axes: [Axis], rules: [Rule], goal: [Int], point: [Int]) -> Bool {
  axes.size == goal.size == point.size and every field, axis in axes {
    point[field] == axis.start
      or point[field] == goal[field]
      or not wins(rules, point.with_item_at(field, goal[field]))
  }
}

// A field can be rounded once and dropped once.
spec fn work_left(axes: [Axis], goal: [Int], point: [Int]) -> Int {
  claim result >= 0

  range_list(0, axes.size).sum(field => {
    position = point.get(field) else 0
    if position == axes[field].start { 0 } else if position == goal.get(field) { 1 } else { 2 }
  })
}

proof fn advancing_leaves_less(axes: [Axis], goal: [Int], before: [Int], after: [Int]) {
  require has_advanced(axes, goal, before, after), before != after
  claim work_left(axes, goal, after) < work_left(axes, goal, before)
}
