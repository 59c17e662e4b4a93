part of terms

// A question, beside the same question as axes and rules.
pub spec data Terms { table: Table, question: Question, axes: List<Axis>, rules: List<Rule> }

pub spec fn Terms.are_faithful(self) -> Bool {
  are_axes_for(@table, @question, @axes)
    and @rules.size == @table.rows.size
    and every at, rule in @rules {
      identical(rule.region, @table.regions[at])
        and rule.is_wanted == (@table.rows[at].outcome == @question.wanted)
    }
}

pub spec fn are_axes_for(table: Table, question: Question, axes: [Axis]) -> Bool {
  axes.size == table.domains.size
    and every field, domain in table.domains { is_axis_for(domain, question, axes[field]) }
}

spec fn is_axis_for(domain: Domain, question: Question, axis: Axis) -> Bool {
  question.input.get(domain.name) is some(from)
    and domain.kind.has(from)
    and axis.start == domain.kind.place(from)
    and axis.is_ordered == (domain.kind is not :choices(_))
    and match question.freedoms.get(domain.name) {
      some(:fixed) => axis.low == axis.start and axis.high == axis.start
      some(:any_way(cost)) =>
        axis.low == domain.low and axis.high == domain.high and axis.cost == cost
      some(:only_up(cost)) =>
        axis.low == axis.start and axis.high == domain.high and axis.cost == cost
      some(:only_down(cost)) =>
        axis.low == domain.low and axis.high == axis.start and axis.cost == cost
      none => false
    }
}

// Whether the suggestion has the way's cost, and a change for each of its moves.
pub spec fn describes(table: Table, axes: [Axis], suggestion: Suggestion, way: Way) -> Bool {
  suggestion.cost == way.effort.cost
    and suggestion.changes.size == way.moves.size
    and every at, change in suggestion.changes {
      move = way.moves[at]
      move.field < axes.size
        and table.domains.get(move.field) is some(domain)
        and change.field == domain.name
        and domain.kind.has(change.from)
        and domain.kind.place(change.from) == axes[move.field].start
        and domain.kind.has(change.to)
        and domain.kind.place(change.to) == move.to
    }
}

pub proof fn way_is_fair(terms: Terms, way: Way, suggestion: Suggestion) {
  require terms.are_faithful(), way.is_true(terms.axes)
  require describes(terms.table, terms.axes, suggestion, way)
  claim are_fair(terms.table, terms.question, suggestion.changes)

  prove every field, domain in terms.table.domains {
    meaning.field_number(terms.table, domain.name) == field
  }
}

pub proof fn changes_reach_point(terms: Terms, way: Way, suggestion: Suggestion, reached: Input) {
  require terms.are_faithful(),
    way.is_true(terms.axes),
    describes(terms.table, terms.axes, suggestion, way)
  require lead_to(terms.question.input, suggestion.changes, reached)
  claim stands_for(terms.table.domains, way.point, reached)
}

// What the search says of a point is true of the input that it stands for.
pub proof fn terms_agree(terms: Terms, point: [Int], input: Input) {
  spec table = terms.table
  spec question = terms.question

  require terms.are_faithful(), stands_for(table.domains, point, input)

  claim is_in_reach(terms.axes, point) == is_possible(table, question, input)
  claim wins(terms.rules, point) == gives(table.rows, input, question.wanted)
  claim steps_of(terms.axes, point) == steps_to(table, question, input)
  claim if is_in_reach(terms.axes, point) {
    price_of(terms.axes, point) == cost_to(table, question, input)
  }

  prove every field, domain in table.domains {
    terms.axes[field].steps(point[field]) == field_steps(domain, question, input)
  }

  prove if is_in_reach(terms.axes, point) {
    every field, domain in table.domains {
      terms.axes[field].price(point[field]) == field_cost(domain, question, input)
    }
  }

  prove every at, rule in terms.rules {
    rule.region.holds(point) == table.rows[at].applies_to(input)
  }
}

pub spec fn point_of(table: Table, input: Input) -> [Int] {
  table.domains.map(domain => place_in(domain, input))
}

// Returns the input with each field set to the point's value. Only proofs use this, but a spec
// function can't edit a Map.
internal fn input_at(table: Table, input: Input, point: [Int]) -> Input {
  proved require table.takes(input) and point.size == table.domains.size
  proved require every at, domain in table.domains { domain.low <= point[at] <= domain.high }
  claim stands_for(table.domains, point, result)
  claim never panics
  claim terminates

  var changed = input
  for done, domain in table.domains {
    invariant changed.size == input.size
      and every other in table.domains { changed.has(other.name) }
    invariant stands_for(table.domains[..done], point[..done], changed)

    edit value = changed.get(domain.name) else panic("the input has each field")
    value = domain.value_at(point[done])
  }

  changed
}
