// Puts a suggestion in round figures, as far as that keeps what every suggestion promises.
//
// Going further than a suggestion says can pass a field's limit, run into another row, or make
// another change needless. So no figure is rounded until the table has been asked about it, and
// each change then has to show that it's still needed, alone and together with others.

part proofs/rounding

import ./axis { Axis, Effort }
import ./meaning {
  are_allowed, are_fair, are_units, cost_to, fits, has_no_needless_change, has_no_needless_group,
  is_all_round_if_that_works, is_round_where_it_can_be, multiple_from, round_place, would_work,
  would_work_with,
}
import ./points { is_in_reach, move_count }
import ./problems { Problem }
import ./question { Change, Question, Suggestion, lead_to, with_changes }
import ./rule { Rule, is_winning, wins }
import ./tables { Input, Table, gives, stands_for }
import ./terms {
  Located, Terms, changes_reach_point, describes, input_at, locate, point_of, suggestion_for,
  terms_agree, way_is_fair,
}
import ./way { Way, way_to }

// The unit that a field's numbers are rounded to, by the field's name.
pub type Units = Map<Text, Int>

// With up to this many moves, every group of them is tried, which reads the rules up to 255 times.
// Each one more would double that.
const most_grouped = 8

pub fn round_suggestion(
  table: Table,
  question: Question,
  changes: [Change],
  units: Units,
) -> Suggestion {
  claim succeeds
    == (fits(table, question)
      and are_allowed(table, question, changes)
      and gives(table.rows, with_changes(question.input, changes), question.wanted)
      and are_units(table, units))
  claim if succeeds { is_rounding(table, question, units, changes, result) }

  Located { axes, rules, point: exact, input: reached } = locate(table, question, changes)
  check_units(table, units)

  goal = List.filled_by(axes.size, field => {
    unit = units.get(table.domains[field].name) else return exact[field]
    next_multiple(axes[field], exact[field], unit) else exact[field]
  })

  spec terms = Terms { table, question, axes, rules }
  prove are_round_places(terms, units, reached, goal)
  proof goal_is_allowed(terms, units, reached, exact, goal)

  way = way_to(axes, settle(axes, rules, exact, goal))
  suggestion = suggestion_for(table, axes, way)
  proof settled_is_rounding(terms, units, changes, reached, exact, goal, way, suggestion)
  suggestion
}

fn check_units(table: Table, units: Units) {
  claim succeeds == are_units(table, units)

  for name, unit in units {
    kind = table.domains[table.index_of(name)].kind
    if kind is not :numbers(_, _) { fail Problem.unit_for_labels(name) }
    if unit < 1 { fail Problem.unit_too_small(name, unit) }
  }
}

// Returns the first multiple from this position onward, or none if the field wasn't moved or can't
// go that far.
fn next_multiple(axis: Axis, position: Int, unit: Int) -> Int? {
  spec figure = multiple_from(axis.start, position, unit)

  proved require unit >= 1 and axis.reaches(position)

  claim if position != axis.start and axis.reaches(figure) {
    result is some(found) and found == figure
  } else {
    result is none
  }

  if position == axis.start { return none }
  excess = position.floor_mod(unit)
  if excess == 0 { return position }
  multiple = try if position > axis.start {
    position.checked_add(unit - excess)
  } else {
    position.checked_sub(excess)
  }

  if axis.can_reach(multiple) { multiple } else { none }
}

// Returns a winning point that has each field at its goal, at its exact position or back at its
// start. Rounding one figure or dropping some changes can clear the way for another, so this goes
// on until neither is possible.
fn settle(axes: [Axis], rules: [Rule], exact: [Int], goal: [Int]) -> List<Int> {
  proved require every rule in rules { rule.region.is_within(axes.size) }
  proved require is_goal_for(axes, exact, goal) and wins(rules, exact)
  proved require is_in_reach(axes, exact) and is_in_reach(axes, goal)
  claim is_settled(axes, rules, exact, goal, result)

  var point = copy exact
  loop {
    decreases work_left(axes, goal, point)
    invariant wins(rules, point) and has_advanced(axes, goal, exact, point)
    invariant if wins(rules, goal) { point == exact or has_advanced(axes, goal, goal, point) }

    // Round figures that all work and are all needed are reached in one step, and never left.
    invariant if wins(rules, goal) and needs_every_group(axes, rules, goal) {
      point == exact or point == goal
    }

    before = copy point
    round_figures(axes, rules, goal, edit point)
    drop_needless(axes, rules, edit point)
    if point == before {
      point = without_dearest_group(axes, rules, point) else return point
    }

    proof advancing_leaves_less(axes, goal, before, point)
  }
}

// Takes each moved field to its goal, where the point still wins. They're tried together first,
// since two round figures may work where neither does alone.
fn round_figures(axes: [Axis], rules: [Rule], goal: [Int], edit point: List<Int>) {
  proved require every rule in rules { rule.region.is_within(axes.size) }
  proved require axes.size == goal.size == point.size and wins(rules, point)
  claim wins(rules, point) and has_advanced(axes, goal, old point, point)
  claim if point == old point { has_every_figure(axes, rules, goal, point) }
  claim if wins(rules, goal) and is_goal_for(axes, old point, goal) { point == goal }

  round = List.filled_by(axes.size, field => {
    if point[field] == axes[field].start { point[field] } else { goal[field] }
  })

  if is_winning(rules, round) {
    point = round
    return
  }

  for field, to in round {
    invariant every at in 0..round.size {
      point[at] == (old point)[at] or (at < field and point[at] == round[at])
    }

    // If nothing has moved, then every trial so far was of this very point, and lost.
    invariant point != old point or every at in 0..field {
      point[at] == round[at] or not wins(rules, point.with_item_at(at, round[at]))
    }

    move_if_winning(rules, field, to, edit point)
  }
}

// Takes each field back to its start, where the point still wins. The dearest move is tried first,
// so that of two that would each do alone, the cheaper is kept.
fn drop_needless(axes: [Axis], rules: [Rule], edit point: List<Int>) {
  proved require every rule in rules { rule.region.is_within(axes.size) }
  proved require point.size == axes.size and wins(rules, point)
  claim wins(rules, point) and has_only_dropped(axes, old point, point)
  claim (point == old point) == needs_every_move(axes, rules, old point)

  var fields = List.filled_by(axes.size, field => field)
  fields.sort_by(field => axes[field].effort(point[field]))
  for done, field in reverse fields {
    invariant wins(rules, point) and has_only_dropped(axes, old point, point)
    invariant (point == old point)
      == every tried in fields[done..] { is_needed(axes, rules, old point, tried) }

    move_if_winning(rules, field, axes[field].start, edit point)
  }
}

// Returns the cheapest point that wins with some of this one's moves dropped, or none if there
// isn't one or there are too many moves to tell.
fn without_dearest_group(axes: [Axis], rules: [Rule], point: [Int]) -> List<Int>? {
  proved require every rule in rules { rule.region.is_within(axes.size) }
  proved require is_in_reach(axes, point)
  claim if result is some(part) {
    wins(rules, part) and has_only_dropped(axes, point, part) and part != point
  } else {
    move_count(axes, point) > most_grouped or needs_every_group(axes, rules, point)
  }

  way = way_to(axes, point)
  if way.moves.size > most_grouped { return none }
  winning_parts(axes, rules, way, point).min_by(part => rank(axes, way, part))
}

// Returns each point that wins with one or more of the way's moves dropped.
fn winning_parts(axes: [Axis], rules: [Rule], way: Way, point: [Int]) -> List<List<Int>> {
  proved require every rule in rules { rule.region.is_within(axes.size) }
  proved require way.is_true(axes) and way.point == point
  claim every part in result {
    wins(rules, part) and has_only_dropped(axes, point, part) and part != point
  }

  claim if result.is_empty() { needs_every_group(axes, rules, point) }

  parts = parts_of(axes, way)
  var winning = List<List<Int>>()
  for done, part in parts {
    // Only parts that win are kept, and the list is only empty if none so far has won.
    invariant every found in winning {
      wins(rules, found) and has_only_dropped(axes, point, found) and found != point
    }

    invariant winning.size > 0
      or every tried in parts[..done] { tried == point or not wins(rules, tried) }

    if part != point and is_winning(rules, part) { winning.push(part) }
  }

  winning
}

// Returns each point that makes some of the way's moves, from none of them to all.
fn parts_of(axes: [Axis], way: Way) -> List<List<Int>> {
  proved require way.is_true(axes)
  claim every part in result { has_only_dropped(axes, way.point, part) }
  claim every part: List<Int> {
    if has_only_dropped(axes, way.point, part) { result.has(part) }
  }

  spec point = way.point
  var parts: List<List<Int>> = [way.positions(axes)]
  for done, move in way.moves {
    invariant every part in parts { has_only_dropped(axes, point, part) }
    invariant every part: List<Int> {
      if has_only_dropped(axes, point, part)
          and every later in way.moves[done..] { part.get(later.field) == later.to } {
        parts.has(part)
      }
    }

    spec before = parts
    parts = parts.map(part => without_move(axes, part, move.field)) + parts
    prove every part: List<Int> {
      if has_only_dropped(axes, point, part)
          and every later in way.moves[done + 1..] { part.get(later.field) == later.to } {
        parts.has(part)
      }
    } by {
      spec whole = part.with_item_at(move.field, move.to)
      prove before.has(whole)
    }
  }

  parts
}

// The part with the lowest rank is kept. That's the one that takes the least effort, and of two
// that tie, the one that drops the last move on which they differ.
fn rank(axes: [Axis], way: Way, part: [Int]) -> (Effort, List<Bool>) {
  proved require way.is_true(axes) and is_in_reach(axes, part)

  is_kept = way.moves.map(move => part[move.field] == move.to)
  (way_to(axes, part).effort, is_kept.reversed())
}

fn without_move(axes: [Axis], take point: List<Int>, field: Size) -> List<Int> {
  proved require field < point.size == axes.size
  claim result == (old point).with_item_at(field, axes[field].start)

  point[field] = axes[field].start
  point
}

fn move_if_winning(rules: [Rule], field: Size, to: Int, edit point: List<Int>) {
  proved require field < point.size and every rule in rules { rule.region.is_within(point.size) }
  spec moved = (old point).with_item_at(field, to)
  claim point == if wins(rules, moved) { moved } else { old point }

  from = replace(edit point[field], to)
  if from != to and not is_winning(rules, point) { point[field] = from }
}

// This sums up `rounded`'s claims about its answer. A proof can't suppose that `applied_to`
// returns, so it's about any inputs that the given changes and the round ones lead to.
pub spec fn is_rounding(
  table: Table,
  question: Question,
  units: Units,
  given: [Change],
  round: Suggestion,
) -> Bool {
  are_fair(table, question, round.changes)
    and (every change in round.changes {
      any made in given { made.field == change.field }
    })
    and every exact: Input {
      every shown: Input {
        if lead_to(question.input, given, exact) and lead_to(question.input, round.changes, shown) {
          are_round_figures(table, question, units, exact, round, shown)
        }
      }
    }
}

spec fn are_round_figures(
  table: Table,
  question: Question,
  units: Units,
  exact: Input,
  round: Suggestion,
  shown: Input,
) -> Bool {
  would_work(table, question, shown)
    and table.takes(shown)
    and round.cost == cost_to(table, question, shown)
    and has_no_needless_change(table, question, shown)
    and (round.changes.size > most_grouped or has_no_needless_group(table, question, shown))
    and is_round_where_it_can_be(table, question, units, exact, shown)
    and is_all_round_if_that_works(table, question, units, exact, shown)
}
