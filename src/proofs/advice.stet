part of advice

// Whether the ways are the search's best, and the suggestions are the same ones in a caller's
// terms.
spec fn are_translated(
  terms: Terms,
  by_moves: Bool,
  ways: [Way],
  suggestions: [Suggestion],
) -> Bool {
  terms.are_faithful()
    and are_best(terms.axes, by_moves, terms.rules, ways)
    and suggestions.size == ways.size
    and every at, suggestion in suggestions {
      describes(terms.table, terms.axes, suggestion, ways[at])
    }
}

proof fn suggestions_are_sound(
  terms: Terms,
  by_moves: Bool,
  ways: [Way],
  suggestions: [Suggestion],
) {
  spec table = terms.table
  spec question = terms.question

  require are_translated(terms, by_moves, ways, suggestions)

  claim are_sound(table, question, suggestions)

  changes_reach_points(terms, by_moves, ways, suggestions)
  prove every at, way in ways {
    every reached: Input {
      if stands_for(table.domains, way.point, reached) {
        would_work(table, question, reached)
          and way.effort.cost == cost_to(table, question, reached)
          and is_least(table, question, reached)
      }
    }
  } by {
    terms_agree(terms, way.point, reached)
    way_is_least(terms, by_moves, ways, at, reached)
  }

  prove every j in 0..ways.size {
    every i in 0..j {
      every first: Input {
        every second: Input {
          if stands_for(table.domains, ways[i].point, first)
              and stands_for(table.domains, ways[j].point, second) {
            comes_before(table, question, first, second)
          }
        }
      }
    }
  } by {
    ways_are_in_order(terms, by_moves, ways, i, j, first, second)
  }
}

proof fn suggestions_are_different(
  terms: Terms,
  by_moves: Bool,
  ways: [Way],
  suggestions: [Suggestion],
) {
  spec table = terms.table

  require are_translated(terms, by_moves, ways, suggestions)

  claim if by_moves { are_different(table, terms.question, suggestions) }

  changes_reach_points(terms, by_moves, ways, suggestions)
  prove every j in 0..ways.size {
    every i in 0..j {
      every first: Input {
        every second: Input {
          if stands_for(table.domains, ways[i].point, first)
              and stands_for(table.domains, ways[j].point, second) {
            not is_repeat(table, terms.question, by_moves, second, first)
          }
        }
      }
    }
  } by {
    repeats_agree(terms, by_moves, ways[i].point, first, ways[j].point, second)
  }
}

proof fn changes_are_fair(terms: Terms, by_moves: Bool, ways: [Way], suggestions: [Suggestion]) {
  require are_translated(terms, by_moves, ways, suggestions)
  claim every suggestion in suggestions {
    are_fair(terms.table, terms.question, suggestion.changes)
  }

  prove every at, suggestion in suggestions {
    are_fair(terms.table, terms.question, suggestion.changes)
  } by {
    way_is_fair(terms, ways[at], suggestion)
  }
}

proof fn first_is_cheapest(terms: Terms, by_moves: Bool, ways: [Way], suggestions: [Suggestion]) {
  spec table = terms.table

  require are_translated(terms, by_moves, ways, suggestions)

  claim every other: Input {
    if suggestions.size > 0 and would_work(table, terms.question, other) {
      suggestions[0].cost <= cost_to(table, terms.question, other)
    }
  } by {
    point = point_of(table, other)
    point_is_faithful(terms, other)
    terms_agree(terms, point, other)
    prove weight_of(terms.axes, ways[0].point) <= weight_of(terms.axes, point)
    points.weight_is_price_and_steps(terms.axes, ways[0].point)
    points.steps_are_few(terms.axes, point)
    points.steps_are_few(terms.axes, ways[0].point)
  }
}

proof fn nothing_is_missed(
  terms: Terms,
  by_moves: Bool,
  ways: [Way],
  suggestions: [Suggestion],
  is_all: Bool,
) {
  spec table = terms.table
  spec question = terms.question

  require are_translated(terms, by_moves, ways, suggestions)
  require not is_all or search.are_all(terms.axes, by_moves, terms.rules, ways)

  claim miss_nothing(table, question, by_moves, suggestions, is_all)

  prove every other: Input {
    if would_work(table, question, other) {
      repeats_one(table, question, by_moves, suggestions, other)
        or (not is_all and is_no_easier(table, question, suggestions, other))
    }
  } by {
    other_is_not_missed(terms, by_moves, ways, suggestions, other)
  }
}

// An input that works stands for a point that either repeats a way, or is left to find.
proof fn other_is_not_missed(
  terms: Terms,
  by_moves: Bool,
  ways: [Way],
  suggestions: [Suggestion],
  other: Input,
) {
  spec table = terms.table
  spec question = terms.question
  spec axes = terms.axes

  require are_translated(terms, by_moves, ways, suggestions), would_work(table, question, other)

  claim repeats_one(table, question, by_moves, suggestions, other)
    or (not search.are_all(axes, by_moves, terms.rules, ways)
      and is_no_easier(table, question, suggestions, other))

  point = point_of(table, other)
  point_is_faithful(terms, other)
  changes_reach_points(terms, by_moves, ways, suggestions)
  prove every at, suggestion in suggestions {
    every reached: Input {
      if lead_to(question.input, suggestion.changes, reached) {
        is_repeat(table, question, by_moves, other, reached)
            == repeats(axes, by_moves, point, ways[at].point)
          and is_no_harder(table, question, reached, other)
            == (weight_of(axes, ways[at].point) <= weight_of(axes, point))
      }
    }
  } by {
    comparisons_agree(terms, ways[at].point, reached, point, other)
    repeats_agree(terms, by_moves, ways[at].point, reached, point, other)
  }

  if is_left(axes, by_moves, ways, point) {
    search.left_is_no_lighter(axes, by_moves, terms.rules, ways, point)
  } else {
    search.repeat_is_no_lighter(axes, by_moves, terms.rules, ways, point)
  }
}

proof fn changes_reach_points(
  terms: Terms,
  by_moves: Bool,
  ways: [Way],
  suggestions: [Suggestion],
) {
  require are_translated(terms, by_moves, ways, suggestions)
  claim every at, suggestion in suggestions {
    every reached: Input {
      if lead_to(terms.question.input, suggestion.changes, reached) {
        stands_for(terms.table.domains, ways[at].point, reached)
      }
    }
  } by {
    changes_reach_point(terms, ways[at], suggestion, reached)
  }
}

proof fn point_is_faithful(terms: Terms, input: Input) {
  spec point = point_of(terms.table, input)

  require terms.are_faithful(), would_work(terms.table, terms.question, input)

  claim stands_for(terms.table.domains, point, input)
  claim is_in_reach(terms.axes, point) and wins(terms.rules, point)
}

proof fn comparisons_agree(
  terms: Terms,
  near_point: [Int],
  near: Input,
  far_point: [Int],
  far: Input,
) {
  spec table = terms.table
  spec axes = terms.axes

  require terms.are_faithful(), is_in_reach(axes, near_point), is_in_reach(axes, far_point)
  require stands_for(table.domains, near_point, near), stands_for(table.domains, far_point, far)

  claim asks_for_all(table, terms.question, far, near) == includes(axes, far_point, near_point)
  claim is_no_harder(table, terms.question, near, far)
    == (weight_of(axes, near_point) <= weight_of(axes, far_point))

  terms_agree(terms, near_point, near)
  terms_agree(terms, far_point, far)
  points.weight_is_price_and_steps(axes, far_point)
  points.steps_are_few(axes, near_point)
  points.steps_are_few(axes, far_point)
}

proof fn repeats_agree(
  terms: Terms,
  by_moves: Bool,
  near_point: [Int],
  near: Input,
  far_point: [Int],
  far: Input,
) {
  require terms.are_faithful()
  require stands_for(terms.table.domains, near_point, near),
    stands_for(terms.table.domains, far_point, far)
  claim is_repeat(terms.table, terms.question, by_moves, far, near)
    == repeats(terms.axes, by_moves, far_point, near_point)
}

proof fn ways_are_in_order(
  terms: Terms,
  by_moves: Bool,
  ways: [Way],
  i: Int,
  j: Int,
  first: Input,
  second: Input,
) {
  require terms.are_faithful(),
    are_best(terms.axes, by_moves, terms.rules, ways),
    0 <= i < j < ways.size
  require stands_for(terms.table.domains, ways[i].point, first)
  require stands_for(terms.table.domains, ways[j].point, second)
  claim comes_before(terms.table, terms.question, first, second)

  search.best_are_in_order(terms.axes, by_moves, terms.rules, ways, i, j)
  comparisons_agree(terms, ways[i].point, first, ways[j].point, second)
  comparisons_agree(terms, ways[j].point, second, ways[i].point, first)
}

proof fn way_is_least(terms: Terms, by_moves: Bool, ways: [Way], at: Int, reached: Input) {
  spec table = terms.table

  require terms.are_faithful(),
    are_best(terms.axes, by_moves, terms.rules, ways),
    0 <= at < ways.size
  require stands_for(table.domains, ways[at].point, reached)

  claim is_least(table, terms.question, reached)

  prove every other: Input {
    if would_work(table, terms.question, other)
        and asks_for_all(table, terms.question, reached, other) {
      every domain in table.domains { other.get(domain.name) == reached.get(domain.name) }
    }
  } by {
    point_is_faithful(terms, other)
    comparisons_agree(terms, point_of(table, other), other, ways[at].point, reached)
    search.best_is_least(terms.axes, by_moves, terms.rules, ways, at, point_of(table, other))
  }
}
