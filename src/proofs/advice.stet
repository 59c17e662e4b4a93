part of advice

// A question, beside the same question in the search's terms.
pub spec data Terms {
  table: Table,
  question: Question,
  by_moves: Bool,
  axes: List<Axis>,
  rules: List<Rule>,
}

pub spec fn Terms.are_faithful(self) -> Bool {
  are_axes_for(@table, @question, @axes)
    and @rules.size == @table.rows.size
    and every at, rule in @rules {
      identical(rule.region, @table.regions[at])
        and rule.is_wanted == (@table.rows[at].outcome == @question.wanted)
    }
}

spec fn are_axes_for(table: Table, question: Question, axes: [Axis]) -> Bool {
  axes.size == table.domains.size
    and every field, domain in table.domains { is_axis_for(domain, question, axes[field]) }
}

spec fn is_axis_for(domain: Domain, question: Question, axis: Axis) -> Bool {
  question.input.get(domain.name) is some(from)
    and domain.kind.has(from)
    and axis.start == domain.kind.place(from)
    and axis.is_ordered == (domain.kind is not :choices(_))
    and match question.freedoms.get(domain.name) {
      some(:fixed) => axis.low == axis.start and axis.high == axis.start
      some(:any_way(cost)) =>
        axis.low == domain.low and axis.high == domain.high and axis.cost == cost
      some(:only_up(cost)) =>
        axis.low == axis.start and axis.high == domain.high and axis.cost == cost
      some(:only_down(cost)) =>
        axis.low == domain.low and axis.high == axis.start and axis.cost == cost
      none => false
    }
}

// Whether the suggestion has the way's cost, and a change for each of its moves.
pub spec fn describes(table: Table, axes: [Axis], suggestion: Suggestion, way: Way) -> Bool {
  suggestion.cost == way.effort.cost
    and suggestion.changes.size == way.moves.size
    and every at, change in suggestion.changes {
      move = way.moves[at]
      move.field < axes.size
        and table.domains.get(move.field) is some(domain)
        and change.field == domain.name
        and domain.kind.has(change.from)
        and domain.kind.place(change.from) == axes[move.field].start
        and domain.kind.has(change.to)
        and domain.kind.place(change.to) == move.to
    }
}

// Whether the ways are the search's best, and the suggestions are the same ones in a caller's
// terms.
spec fn Terms.translate(self, ways: [Way], suggestions: [Suggestion]) -> Bool {
  @are_faithful()
    and are_best(@axes, @by_moves, @rules, ways)
    and suggestions.size == ways.size
    and every at, suggestion in suggestions { describes(@table, @axes, suggestion, ways[at]) }
}

proof fn suggestions_are_sound(terms: Terms, ways: [Way], suggestions: [Suggestion]) {
  spec table = terms.table
  spec question = terms.question

  require terms.translate(ways, suggestions)

  claim are_sound(table, question, suggestions)

  changes_reach_points(terms, ways, suggestions)
  prove every at, way in ways {
    every reached: Input {
      if stands_for(table.domains, way.point, reached) {
        would_work(table, question, reached)
          and way.effort.cost == cost_to(table, question, reached)
          and is_least(table, question, reached)
      }
    }
  } by {
    terms_agree(terms, way.point, reached)
    way_is_least(terms, ways, at, reached)
  }

  prove every j in 0..ways.size {
    every i in 0..j {
      every first: Input {
        every second: Input {
          if stands_for(table.domains, ways[i].point, first)
              and stands_for(table.domains, ways[j].point, second) {
            comes_before(table, question, first, second)
          }
        }
      }
    }
  } by {
    ways_are_in_order(terms, ways, i, j, first, second)
  }
}

proof fn suggestions_are_different(terms: Terms, ways: [Way], suggestions: [Suggestion]) {
  spec table = terms.table

  require terms.translate(ways, suggestions)

  claim if terms.by_moves { are_different(table, terms.question, suggestions) }

  changes_reach_points(terms, ways, suggestions)
  prove every j in 0..ways.size {
    every i in 0..j {
      every first: Input {
        every second: Input {
          if stands_for(table.domains, ways[i].point, first)
              and stands_for(table.domains, ways[j].point, second) {
            not is_repeat(table, terms.question, terms.by_moves, second, first)
          }
        }
      }
    }
  } by {
    repeats_agree(terms, ways[i].point, first, ways[j].point, second)
  }
}

proof fn changes_are_fair(terms: Terms, ways: [Way], suggestions: [Suggestion]) {
  require terms.translate(ways, suggestions)
  claim every suggestion in suggestions {
    are_fair(terms.table, terms.question, suggestion.changes)
  }

  prove every at, suggestion in suggestions {
    are_fair(terms.table, terms.question, suggestion.changes)
  } by {
    way_is_fair(terms, ways[at], suggestion)
  }
}

pub proof fn way_is_fair(terms: Terms, way: Way, suggestion: Suggestion) {
  require terms.are_faithful(), way.is_true(terms.axes)
  require describes(terms.table, terms.axes, suggestion, way)
  claim are_fair(terms.table, terms.question, suggestion.changes)

  prove every field, domain in terms.table.domains {
    meaning.field_number(terms.table, domain.name) == field
  }
}

proof fn first_is_cheapest(terms: Terms, ways: [Way], suggestions: [Suggestion]) {
  spec table = terms.table

  require terms.translate(ways, suggestions)

  claim every other: Input {
    if suggestions.size > 0 and would_work(table, terms.question, other) {
      suggestions[0].cost <= cost_to(table, terms.question, other)
    }
  } by {
    point = point_of(table, other)
    point_is_faithful(terms, other)
    terms_agree(terms, point, other)
    prove weight_of(terms.axes, ways[0].point) <= weight_of(terms.axes, point)
    points.weight_is_price_and_steps(terms.axes, ways[0].point)
    points.steps_are_few(terms.axes, point)
    points.steps_are_few(terms.axes, ways[0].point)
  }
}

proof fn nothing_is_missed(terms: Terms, ways: [Way], suggestions: [Suggestion], is_all: Bool) {
  spec table = terms.table
  spec question = terms.question

  require terms.translate(ways, suggestions)
  require not is_all or search.are_all(terms.axes, terms.by_moves, terms.rules, ways)

  claim miss_nothing(table, question, terms.by_moves, suggestions, is_all)

  prove every other: Input {
    if would_work(table, question, other) {
      repeats_one(table, question, terms.by_moves, suggestions, other)
        or (not is_all and is_no_easier(table, question, suggestions, other))
    }
  } by {
    other_is_not_missed(terms, ways, suggestions, other)
  }
}

// An input that works stands for a point that either repeats a way, or is left to find.
proof fn other_is_not_missed(terms: Terms, ways: [Way], suggestions: [Suggestion], other: Input) {
  spec table = terms.table
  spec question = terms.question
  spec axes = terms.axes

  require terms.translate(ways, suggestions), would_work(table, question, other)

  claim repeats_one(table, question, terms.by_moves, suggestions, other)
    or (not search.are_all(axes, terms.by_moves, terms.rules, ways)
      and is_no_easier(table, question, suggestions, other))

  point = point_of(table, other)
  point_is_faithful(terms, other)
  changes_reach_points(terms, ways, suggestions)
  prove every at, suggestion in suggestions {
    every reached: Input {
      if lead_to(question.input, suggestion.changes, reached) {
        is_repeat(table, question, terms.by_moves, other, reached)
            == repeats(axes, terms.by_moves, point, ways[at].point)
          and is_no_harder(table, question, reached, other)
            == (weight_of(axes, ways[at].point) <= weight_of(axes, point))
      }
    }
  } by {
    comparisons_agree(terms, ways[at].point, reached, point, other)
    repeats_agree(terms, ways[at].point, reached, point, other)
  }

  if is_left(axes, terms.by_moves, ways, point) {
    search.left_is_no_lighter(axes, terms.by_moves, terms.rules, ways, point)
  } else {
    search.repeat_is_no_lighter(axes, terms.by_moves, terms.rules, ways, point)
  }
}

proof fn changes_reach_points(terms: Terms, ways: [Way], suggestions: [Suggestion]) {
  require terms.translate(ways, suggestions)
  claim every at, suggestion in suggestions {
    every reached: Input {
      if lead_to(terms.question.input, suggestion.changes, reached) {
        stands_for(terms.table.domains, ways[at].point, reached)
      }
    }
  } by {
    changes_reach_point(terms, ways[at], suggestion, reached)
  }
}

pub proof fn changes_reach_point(terms: Terms, way: Way, suggestion: Suggestion, reached: Input) {
  require terms.are_faithful(),
    way.is_true(terms.axes),
    describes(terms.table, terms.axes, suggestion, way)
  require lead_to(terms.question.input, suggestion.changes, reached)
  claim stands_for(terms.table.domains, way.point, reached)
}

// What the search says of a point is true of the input that it stands for.
pub proof fn terms_agree(terms: Terms, point: [Int], input: Input) {
  spec table = terms.table
  spec question = terms.question

  require terms.are_faithful(), stands_for(table.domains, point, input)

  claim is_in_reach(terms.axes, point) == is_possible(table, question, input)
  claim wins(terms.rules, point) == gives(table.rows, input, question.wanted)
  claim steps_of(terms.axes, point) == steps_to(table, question, input)
  claim if is_in_reach(terms.axes, point) {
    price_of(terms.axes, point) == cost_to(table, question, input)
  }

  prove every field, domain in table.domains {
    terms.axes[field].steps(point[field]) == field_steps(domain, question, input)
  }

  prove if is_in_reach(terms.axes, point) {
    every field, domain in table.domains {
      terms.axes[field].price(point[field]) == field_cost(domain, question, input)
    }
  }

  prove every at, rule in terms.rules {
    rule.region.holds(point) == table.rows[at].applies_to(input)
  }
}

pub spec fn point_of(table: Table, input: Input) -> [Int] {
  table.domains.map(domain => place_in(domain, input))
}

proof fn point_is_faithful(terms: Terms, input: Input) {
  spec point = point_of(terms.table, input)

  require terms.are_faithful(), would_work(terms.table, terms.question, input)

  claim stands_for(terms.table.domains, point, input)
  claim is_in_reach(terms.axes, point) and wins(terms.rules, point)
}

proof fn comparisons_agree(
  terms: Terms,
  near_point: [Int],
  near: Input,
  far_point: [Int],
  far: Input,
) {
  spec table = terms.table
  spec axes = terms.axes

  require terms.are_faithful(), is_in_reach(axes, near_point), is_in_reach(axes, far_point)
  require stands_for(table.domains, near_point, near), stands_for(table.domains, far_point, far)

  claim asks_for_all(table, terms.question, far, near) == includes(axes, far_point, near_point)
  claim is_no_harder(table, terms.question, near, far)
    == (weight_of(axes, near_point) <= weight_of(axes, far_point))

  terms_agree(terms, near_point, near)
  terms_agree(terms, far_point, far)
  points.weight_is_price_and_steps(axes, far_point)
  points.steps_are_few(axes, near_point)
  points.steps_are_few(axes, far_point)
}

proof fn repeats_agree(terms: Terms, near_point: [Int], near: Input, far_point: [Int], far: Input) {
  require terms.are_faithful()
  require stands_for(terms.table.domains, near_point, near),
    stands_for(terms.table.domains, far_point, far)
  claim is_repeat(terms.table, terms.question, terms.by_moves, far, near)
    == repeats(terms.axes, terms.by_moves, far_point, near_point)
}

proof fn ways_are_in_order(terms: Terms, ways: [Way], i: Int, j: Int, first: Input, second: Input) {
  require terms.are_faithful(),
    are_best(terms.axes, terms.by_moves, terms.rules, ways),
    0 <= i < j < ways.size
  require stands_for(terms.table.domains, ways[i].point, first)
  require stands_for(terms.table.domains, ways[j].point, second)
  claim comes_before(terms.table, terms.question, first, second)

  search.best_are_in_order(terms.axes, terms.by_moves, terms.rules, ways, i, j)
  comparisons_agree(terms, ways[i].point, first, ways[j].point, second)
  comparisons_agree(terms, ways[j].point, second, ways[i].point, first)
}

proof fn way_is_least(terms: Terms, ways: [Way], at: Int, reached: Input) {
  spec table = terms.table

  require terms.are_faithful(),
    are_best(terms.axes, terms.by_moves, terms.rules, ways),
    0 <= at < ways.size
  require stands_for(table.domains, ways[at].point, reached)

  claim is_least(table, terms.question, reached)

  prove every other: Input {
    if would_work(table, terms.question, other)
        and asks_for_all(table, terms.question, reached, other) {
      every domain in table.domains { other.get(domain.name) == reached.get(domain.name) }
    }
  } by {
    point_is_faithful(terms, other)
    comparisons_agree(terms, point_of(table, other), other, ways[at].point, reached)
    search.best_is_least(terms.axes, terms.by_moves, terms.rules, ways, at, point_of(table, other))
  }
}
