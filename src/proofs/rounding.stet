part of rounding

// Whether the goal moves just the fields that the exact point does.
spec fn is_goal_for(axes: [Axis], exact: [Int], goal: [Int]) -> Bool {
  axes.size == exact.size == goal.size
    and every field, axis in axes { (goal[field] == axis.start) == (exact[field] == axis.start) }
}

// Whether the point wins, and nothing is left to round or to drop. If the goal wins, no figure has
// stayed exact, and if it needs every group of its moves too, the point is the goal.
spec fn is_settled(axes: [Axis], rules: [Rule], exact: [Int], goal: [Int], point: [Int]) -> Bool {
  wins(rules, point)
    and has_advanced(axes, goal, exact, point)
    and needs_every_move(axes, rules, point)
    and (move_count(axes, point) > most_grouped or needs_every_group(axes, rules, point))
    and has_every_figure(axes, rules, goal, point)
    and (not wins(rules, goal) or has_only_dropped(axes, goal, point))
    and (not (wins(rules, goal) and needs_every_group(axes, rules, goal)) or point == goal)
}

// Whether each field is where it was, or had been moved and is now at its goal or its start.
spec fn has_advanced(axes: [Axis], goal: [Int], before: [Int], after: [Int]) -> Bool {
  axes.size == goal.size == before.size == after.size and every field, axis in axes {
    after[field] == before[field]
      or after[field] == axis.start
      or (after[field] == goal[field] and before[field] != axis.start)
  }
}

spec fn has_only_dropped(axes: [Axis], before: [Int], after: [Int]) -> Bool {
  axes.size == before.size == after.size
    and every field, axis in axes { after[field] == before[field] or after[field] == axis.start }
}

spec fn needs_every_move(axes: [Axis], rules: [Rule], point: [Int]) -> Bool {
  every field in 0..axes.size { is_needed(axes, rules, point, field) }
}

spec fn needs_every_group(axes: [Axis], rules: [Rule], point: [Int]) -> Bool {
  every part: List<Int> {
    if has_only_dropped(axes, point, part) and wins(rules, part) { part == point }
  }
}

spec fn is_needed(axes: [Axis], rules: [Rule], point: [Int], field: Int) -> Bool {
  0 <= field < axes.size == point.size
    and (point[field] == axes[field].start
      or not wins(rules, point.with_item_at(field, axes[field].start)))
}

// Whether each moved field is at its goal, or would lose there.
spec fn has_every_figure(axes: [Axis], rules: [Rule], goal: [Int], point: [Int]) -> Bool {
  axes.size == goal.size == point.size and every field, axis in axes {
    point[field] == axis.start
      or point[field] == goal[field]
      or not wins(rules, point.with_item_at(field, goal[field]))
  }
}

// A field can be rounded once and dropped once.
spec fn work_left(axes: [Axis], goal: [Int], point: [Int]) -> Int {
  claim result >= 0

  range_list(0, axes.size).sum(field => {
    position = point.get(field) else 0
    if position == axes[field].start { 0 } else if position == goal.get(field) { 1 } else { 2 }
  })
}

proof fn advancing_leaves_less(axes: [Axis], goal: [Int], before: [Int], after: [Int]) {
  require has_advanced(axes, goal, before, after), before != after
  claim work_left(axes, goal, after) < work_left(axes, goal, before)
}

spec fn are_round_places(terms: Terms, units: Units, exact: Input, goal: [Int]) -> Bool {
  goal.size == terms.table.domains.size and every field, domain in terms.table.domains {
    goal[field] == round_place(terms.question, units, domain, exact)
  }
}

// A round figure is further the same way, so the question allows it if it allows the exact one.
proof fn goal_is_allowed(terms: Terms, units: Units, given: Input, exact: [Int], goal: [Int]) {
  require terms.are_faithful(), stands_for(terms.table.domains, exact, given)
  require is_in_reach(terms.axes, exact), are_round_places(terms, units, given, goal)
  claim is_in_reach(terms.axes, goal) and is_goal_for(terms.axes, exact, goal)
}

proof fn trials_agree(terms: Terms, point: [Int], input: Input, field: Int, place: Int) {
  spec table = terms.table

  require terms.are_faithful(), fits(table, terms.question), stands_for(table.domains, point, input)
  require is_in_reach(terms.axes, point), 0 <= field < point.size, terms.axes[field].reaches(place)

  claim would_work_with(table, terms.question, input, field, place)
    == wins(terms.rules, point.with_item_at(field, place))

  trial = point.with_item_at(field, place)
  example = input_at(table, terms.question.input, trial)
  terms_agree(terms, trial, example)
  prove if wins(terms.rules, trial) { would_work(table, terms.question, example) }
  prove every other: Input {
    if would_work(table, terms.question, other)
        and every at, domain in table.domains { meaning.place_in(domain, other) == trial[at] } {
      wins(terms.rules, trial)
    }
  } by {
    terms_agree(terms, trial, other)
  }
}

proof fn needs_agree(terms: Terms, point: [Int], input: Input) {
  require terms.are_faithful(), fits(terms.table, terms.question)
  require stands_for(terms.table.domains, point, input), is_in_reach(terms.axes, point)
  claim has_no_needless_change(terms.table, terms.question, input)
    == needs_every_move(terms.axes, terms.rules, point)

  prove every field, axis in terms.axes {
    would_work_with(terms.table, terms.question, input, field, axis.start)
      == wins(terms.rules, point.with_item_at(field, axis.start))
  } by {
    trials_agree(terms, point, input, field, axis.start)
  }
}

proof fn groups_agree(terms: Terms, point: [Int], input: Input) {
  spec table = terms.table
  spec question = terms.question

  require terms.are_faithful(), fits(table, question)
  require stands_for(table.domains, point, input), is_in_reach(terms.axes, point)

  claim has_no_needless_group(table, question, input)
    == needs_every_group(terms.axes, terms.rules, point)

  prove every part: List<Int> {
    if has_no_needless_group(table, question, input)
        and has_only_dropped(terms.axes, point, part)
        and wins(terms.rules, part) {
      part == point
    }
  } by {
    example = input_at(table, question.input, part)
    terms_agree(terms, part, example)
    prove would_work(table, question, example)
  }

  prove every other: Input {
    if needs_every_group(terms.axes, terms.rules, point)
        and would_work(table, question, other)
        and every domain in table.domains {
          meaning.place_in(domain, other) == meaning.place_in(domain, input)
            or meaning.place_in(domain, other) == meaning.place_in(domain, question.input)
        } {
      every domain in table.domains {
        meaning.place_in(domain, other) == meaning.place_in(domain, input)
      }
    }
  } by {
    part = point_of(table, other)
    terms_agree(terms, part, other)
    prove has_only_dropped(terms.axes, point, part) and wins(terms.rules, part)
    prove part == point
  }
}

proof fn settled_is_rounding(
  terms: Terms,
  units: Units,
  changes: [Change],
  reached: Input,
  exact: [Int],
  goal: [Int],
  way: Way,
  round: Suggestion,
) {
  spec table = terms.table
  spec question = terms.question

  require terms.are_faithful(), fits(table, question), are_round_places(terms, units, reached, goal)
  require lead_to(question.input, changes, reached), stands_for(table.domains, exact, reached)
  require is_in_reach(terms.axes, goal), is_settled(terms.axes, terms.rules, exact, goal, way.point)
  require way.is_true(terms.axes), way.moves.size == move_count(terms.axes, way.point)
  require describes(table, terms.axes, round, way)

  claim is_rounding(table, question, units, changes, round)

  way_is_fair(terms, way, round)
  prove every given: Input {
    every shown: Input {
      if lead_to(question.input, changes, given) and lead_to(question.input, round.changes, shown) {
        are_round_figures(table, question, units, given, round, shown)
      }
    }
  } by {
    changes_reach_point(terms, way, round, shown)
    terms_agree(terms, way.point, shown)
    meaning.changed_input_is_taken(table, question, round.changes, shown)
    settled_has_round_figures(terms, units, given, round, shown, exact, goal, way.point)
  }
}

proof fn settled_has_round_figures(
  terms: Terms,
  units: Units,
  given: Input,
  suggestion: Suggestion,
  shown: Input,
  exact: [Int],
  goal: [Int],
  point: [Int],
) {
  spec table = terms.table
  spec question = terms.question

  require terms.are_faithful(), fits(table, question), are_round_places(terms, units, given, goal)
  require stands_for(table.domains, exact, given), stands_for(table.domains, point, shown)
  require is_in_reach(terms.axes, goal), is_in_reach(terms.axes, point)
  require is_settled(terms.axes, terms.rules, exact, goal, point), table.takes(shown)
  require suggestion.cost == cost_to(table, question, shown),
    suggestion.changes.size == move_count(terms.axes, point)

  claim are_round_figures(table, question, units, given, suggestion, shown)

  terms_agree(terms, point, shown)
  needs_agree(terms, point, shown)
  groups_agree(terms, point, shown)
  prove every field, place in goal {
    would_work_with(table, question, shown, field, place)
      == wins(terms.rules, point.with_item_at(field, place))
  } by {
    trials_agree(terms, point, shown, field, place)
  }

  prove every round: Input {
    if would_work(table, question, round) and every field, domain in table.domains {
      meaning.place_in(domain, round) == goal[field]
    } {
      wins(terms.rules, goal)
        and has_no_needless_group(table, question, round)
          == needs_every_group(terms.axes, terms.rules, goal)
    }
  } by {
    // An input with all the round figures is one that the goal stands for.
    terms_agree(terms, goal, round)

    // So it has a needless group just when the goal does.
    groups_agree(terms, goal, round)
  }
}
