part of advice

// A question, beside the same question in the search's terms.
spec data Terms { rules: Table, question: Question, axes: List<Axis>, marked: List<Rule> }

spec fn Terms.are_faithful(self) -> Bool {
  are_axes_for(@rules, @question, @axes)
    and @marked.size == @rules.rows.size
    and every at, rule in @marked {
      identical(rule.region, @rules.regions[at])
        and rule.is_wanted == (@rules.rows[at].outcome == @question.wanted)
    }
}

spec fn are_axes_for(rules: Table, question: Question, axes: [Axis]) -> Bool {
  axes.size == rules.domains.size
    and every field, domain in rules.domains { is_axis_for(domain, question, axes[field]) }
}

spec fn is_axis_for(domain: Domain, question: Question, axis: Axis) -> Bool {
  question.input.get(domain.name) is some(from)
    and domain.kind.has(from)
    and axis.start == domain.kind.place(from)
    and axis.is_ordered == (domain.kind is not :choices(_))
    and match question.freedoms.get(domain.name) {
      some(:fixed) => axis.low == axis.start and axis.high == axis.start
      some(:any_way(cost)) =>
        axis.low == domain.low and axis.high == domain.high and axis.cost == cost
      some(:only_up(cost)) =>
        axis.low == axis.start and axis.high == domain.high and axis.cost == cost
      some(:only_down(cost)) =>
        axis.low == domain.low and axis.high == axis.start and axis.cost == cost
      none => false
    }
}

// Whether the suggestion has the way's cost, and a change for each of its moves.
spec fn describes(rules: Table, axes: [Axis], suggestion: Suggestion, way: Way) -> Bool {
  suggestion.cost == way.effort.cost
    and suggestion.changes.size == way.moves.size
    and every at, change in suggestion.changes {
      move = way.moves[at]
      move.field < axes.size
        and rules.domains.get(move.field) is some(domain)
        and change.field == domain.name
        and domain.kind.has(change.from)
        and domain.kind.place(change.from) == axes[move.field].start
        and domain.kind.has(change.to)
        and domain.kind.place(change.to) == move.to
    }
}

proof fn changes_reach_point(terms: Terms, way: Way, suggestion: Suggestion, reached: Input) {
  require terms.are_faithful(),
    way.is_true(terms.axes),
    describes(terms.rules, terms.axes, suggestion, way)
  require every field: Text {
    match suggestion.changes.last_where(change => change.field == field) {
      some(change) => reached.get(field) == change.to
      none => reached.get(field) == terms.question.input.get(field)
    }
  }

  claim stands_for(terms.rules.domains, way.point, reached)
}

// What the search says of a point is true of the input that it stands for.
proof fn terms_agree(terms: Terms, point: [Int], input: Input) {
  spec rules = terms.rules
  spec question = terms.question

  require terms.are_faithful(), stands_for(rules.domains, point, input)

  claim is_in_reach(terms.axes, point) == is_possible(rules, question, input)
  claim wins(terms.marked, point) == gives(rules.rows, input, question.wanted)
  claim steps_of(terms.axes, point) == steps_to(rules, question, input)
  claim if is_in_reach(terms.axes, point) {
    price_of(terms.axes, point) == cost_to(rules, question, input)
  }

  prove every field, domain in rules.domains {
    terms.axes[field].steps(point[field]) == field_steps(domain, question, input)
  }

  prove if is_in_reach(terms.axes, point) {
    every field, domain in rules.domains {
      terms.axes[field].price(point[field]) == field_cost(domain, question, input)
    }
  }

  prove every at, rule in terms.marked {
    rule.region.holds(point) == rules.rows[at].applies_to(input)
  }
}
