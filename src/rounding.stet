// Puts a suggestion in round figures, as far as that keeps what every suggestion promises.
//
// Going further than a suggestion says can pass a field's limit, or run into another row. So no
// figure is rounded until the table has been asked about it.

import ./advice { axes_for, marked_rules, suggestion_for }
import ./axis { Axis }
import ./leeway { followed }
import ./problems { Problem }
import ./question { Change, Question, Suggestion }
import ./rules { Table }
import ./search { Rule, way_to }

// The unit that a field's numbers are rounded to, by the field's name.
pub type Units = Map<Text, Int>

pub fn round_suggestion(
  rules: Table,
  question: Question,
  changes: [Change],
  units: Units,
) -> Suggestion {
  axes = axes_for(rules, question)
  exact = rules.positions(followed(rules, question, changes))
  check_units(rules, units)

  goal = List.filled_by(axes.size, field => {
    unit = units.get(rules.domains[field].name) else return exact[field]
    next_multiple(axes[field], exact[field], unit) else exact[field]
  })

  var point = exact
  round_figures(marked_rules(rules, question.wanted), goal, edit point)
  suggestion_for(rules, axes, way_to(axes, point))
}

fn check_units(rules: Table, units: Units) {
  for name, unit in units {
    kind = rules.domains[rules.index_of(name)].kind
    if kind is not :numbers(_, _) { fail Problem.unit_for_labels(name) }
    if unit < 1 { fail Problem.unit_too_small(name, unit) }
  }
}

// Returns the first multiple from this position onward, or none if the field wasn't moved or can't
// go that far.
fn next_multiple(axis: Axis, position: Int, unit: Int) -> Int? {
  if position == axis.start { return none }
  excess = position.floor_mod(unit)
  if excess == 0 { return position }
  multiple = try if position > axis.start {
    position.checked_add(unit - excess)
  } else {
    position.checked_sub(excess)
  }

  if axis.can_reach(multiple) { multiple } else { none }
}

// Takes each field to its goal, where the point still wins. They're tried together first, since two
// round figures may work where neither does alone.
fn round_figures(rules: [Rule], goal: [Int], edit point: List<Int>) {
  if is_winning(rules, goal) {
    point = goal
    return
  }

  for field, to in goal { move_if_winning(rules, field, to, edit point) }
}

fn move_if_winning(rules: [Rule], field: Size, to: Int, edit point: List<Int>) {
  from = replace(edit point[field], to)
  if from != to and not is_winning(rules, point) { point[field] = from }
}

fn is_winning(rules: [Rule], point: [Int]) -> Bool {
  rules.first_where(rule => rule.region.has(point)) is some(first) and first.is_wanted
}
