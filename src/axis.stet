// How far each field can move from where the input has it, and what that costs.

import ./fields { Domain }
import ./int_set { IntSet }
import ./problems { Problem }

// A change costs `once`, plus `per_step` for each unit or level that it moves. Going from one
// choice to any other is one step.
pub data Cost { once: u32 = 0, per_step: u32 = 0 }

pub type Freedom = fixed | any_way(Cost) | only_up(Cost) | only_down(Cost)

// What the search minimizes. Steps break ties, so that a move which costs nothing still counts
// against a suggestion, and isn't made unless it's needed. One field's cost is under 2^97.
pub data Effort { cost: i128 = 0, steps: i128 = 0 }

pub Effort is Ordered

// Proofs treat an effort as one number, in which a unit of cost outweighs any number of steps.
pub spec fn cost_weight() -> Int { 1 << 128 }
pub spec fn Effort.weight(self) -> Int { @cost * cost_weight() + @steps }

pub proof fn efforts_compare_by_weight(a: Effort, b: Effort) {
  claim (a < b) == (a.weight() < b.weight())
}

pub fn Effort.plus(self, other: Effort) -> Effort {
  Effort { cost: @cost + other.cost, steps: @steps + other.steps }
}

pub fn Effort.minus(self, other: Effort) -> Effort {
  Effort { cost: @cost - other.cost, steps: @steps - other.steps }
}

// A field is at start, and can be moved to any position from low to high.
pub data Axis { start: Int, low: Int, high: Int, is_ordered: Bool, cost: Cost }
  where low <= start <= high

pub fn Axis.new(domain: Domain, start: Int, freedom: Freedom) -> Axis {
  require domain.low <= start <= domain.high

  is_ordered = domain.kind is not :choices(_)
  if not is_ordered and freedom is :only_up(_) | :only_down(_) {
    fail Problem.no_direction(domain.name)
  }

  (low, high, cost) = match freedom {
    :fixed => (start, start, Cost {})
    :any_way(cost) => (domain.low, domain.high, cost)
    :only_up(cost) => (start, domain.high, cost)
    :only_down(cost) => (domain.low, start, cost)
  }

  Axis { start, low, high, is_ordered, cost }
}

pub fn Axis.can_reach(self, position: Int) -> Bool { @low <= position <= @high }

pub fn Axis.reach(self) -> IntSet {
  claim every position: Int { result.holds(position) == @reaches(position) }

  IntSet.between(@low, @high)
}

pub fn Axis.effort(self, position: Int) -> Effort {
  claim result.cost == @price(position) and result.steps == @steps(position)

  if position == @start { return Effort {} }
  steps: i128 = if @is_ordered { @distance(position) } else { 1 }
  Effort { cost: steps * @cost.per_step + @cost.once, steps }
}

// Returns the value that takes the least effort to reach, or none if they're all out of reach.
pub fn Axis.nearest(self, values: IntSet) -> Int? {
  claim if result is some(best) { @can_reach(best) and values.holds(best) }
  claim every other: Int {
    if @can_reach(other) and values.holds(other) {
      result is some(best) and @effort(best) <= @effort(other)
    }
  }

  claim every other: Int {
    if @reaches(other) and values.holds(other) {
      result is some(best) and @weight(best) <= @weight(other)
    }
  }

  above = @if_in_reach(values.first_from(@start))
  down = @if_in_reach(values.last_until(@start)) else return above
  up = above else return down
  if @distance(up) <= @distance(down) { up } else { down }
}

// Returns the positions that ask for all that a move to this one does: itself, and any that are
// further the same way.
pub fn Axis.at_or_past(self, position: Int) -> IntSet {
  require @can_reach(position) and position != @start
  claim every other: Int {
    if @reaches(other) { result.holds(other) == @includes(other, position) }
  }

  if not @is_ordered { return IntSet.between(position, position) }
  if position > @start { IntSet.between(position, @high) } else { IntSet.between(@low, position) }
}

// Returns the positions that are reached by the same kind of move as this one: raising the field,
// lowering it, or switching it to any other choice.
pub fn Axis.same_move(self, position: Int) -> IntSet {
  require @can_reach(position) and position != @start
  claim every other: Int {
    if @reaches(other) { result.holds(other) == @moves_like(other, position) }
  }

  if not @is_ordered { return IntSet.between(@start, @start).complement() }
  if position > @start {
    IntSet.between(@start + 1, @high)
  } else {
    IntSet.between(@low, @start - 1)
  }
}

// Returns the positions that could stand in for a move to this one: itself and any that are further
// the same way, or any choice but the present one.
pub fn Axis.onward(self, position: Int) -> IntSet {
  require @can_reach(position) and position != @start
  claim every other: Int { result.holds(other) == @is_onward(other, position) }

  if @is_ordered { @at_or_past(position) } else { @same_move(position).intersection(@reach()) }
}

fn Axis.if_in_reach(self, position: Int?) -> Int? {
  if @can_reach(try position) { position } else { none }
}

fn Axis.distance(self, position: Int) -> i128 {
  i128(max(position, @start)) - min(position, @start)
}

pub spec fn Axis.reaches(self, position: Int) -> Bool { @low <= position <= @high }

pub spec fn Axis.steps(self, position: Int) -> Int {
  if position == @start {
    0
  } else if @is_ordered {
    max(position - @start, @start - position)
  } else {
    1
  }
}

pub spec fn Axis.price(self, position: Int) -> Int {
  claim result >= 0

  if position == @start { 0 } else { @cost.once + @cost.per_step * @steps(position) }
}

pub spec fn Axis.weight(self, position: Int) -> Int {
  @price(position) * cost_weight() + @steps(position)
}

// Whether a move to `far` does all that a move to `near` does.
pub spec fn Axis.includes(self, far: Int, near: Int) -> Bool {
  near == @start or near == far or (@is_ordered and (@start < near < far or far < near < @start))
}

// Whether going to `far` makes the move that going to `near` does, however far each goes.
pub spec fn Axis.moves_like(self, far: Int, near: Int) -> Bool {
  near == @start or (far != @start and (not @is_ordered or (far > @start) == (near > @start)))
}

pub spec fn Axis.repeats(self, by_moves: Bool, far: Int, near: Int) -> Bool {
  if by_moves { @moves_like(far, near) } else { @includes(far, near) }
}

// Whether `other` could be in the room of a field that's at this position.
pub spec fn Axis.is_onward(self, other: Int, position: Int) -> Bool {
  @reaches(other)
    and if position == @start {
      other == @start
    } else if @is_ordered {
      @includes(other, position)
    } else {
      other != @start
    }
}
