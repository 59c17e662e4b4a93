// A table that's small enough to try every input of, and what the models in this folder share.
// They use none of the package's code or claims, so that one slip can't change both.
import whatif { Change, Field, Freedom, Question, Row, Suggestion, Table, Test, Value }

// These labels aren't in alphabetical order, in case that hid a mistake.
pub const letters: List<Text> = ["d", "b", "a", "c", "g", "e", "f", "i", "h"]

// A point has a digit below `size` for each field. A number is its digit plus the lowest value.
pub type Scale = numbers(Int) | levels | choices
pub data Dimension { name: Text, scale: Scale, size: Int }

pub data Case {
  dimensions: List<Dimension>,
  rows: List<Row>,
  start: List<Int>,
  freedoms: List<Freedom>,
}

// A suggestion, and the number of steps that it takes.
pub data Plan { suggestion: Suggestion, steps: Int }

pub fn Dimension.field(self) -> Field {
  Field {
    name: @name,
    kind: match @scale {
      :numbers(low) => :numbers(low, low + (@size - 1))
      :levels => :levels(letters[..@size])
      :choices => :choices(letters[..@size])
    },
  }
}

pub fn Dimension.value(self, digit: Int) -> Value {
  if @scale is :numbers(low) { :number(low + digit) } else { :label(letters[digit]) }
}

pub fn Dimension.digits(self) -> List<Int> { List.filled_by(@size, digit => digit) }

pub fn Dimension.passes(self, test: Test, digit: Int) -> Bool {
  number = if @scale is :numbers(low) { low + digit } else { 0 }
  match test {
    :at_least(least) => number >= least
    :at_most(most) => number <= most
    :between(least, most) => least <= number <= most
    :one_of(set) => set.has(letters[digit])
    :none_of(set) => not set.has(letters[digit])
  }
}

pub fn Case.table(self) -> Table {
  Table.new(@dimensions.map(dimension => dimension.field()), @rows)
}

// The question lists its fields in the opposite order to the table.
pub fn Case.question(self) -> Question {
  var question = Question { input: Map(), wanted: "yes", freedoms: Map() }
  for field, dimension in reverse @dimensions {
    question.input[dimension.name] = dimension.value(@start[field])
    question.freedoms[dimension.name] = @freedoms[field]
  }

  question
}

pub fn Case.works(self, point: [Int]) -> Bool {
  for row in @rows {
    is_match = row.when.all(((name, test)) => {
      field = @dimensions.find_where(dimension => dimension.name == name) else panic("a field")
      @dimensions[field].passes(test, point[field])
    })

    if is_match { return row.outcome == "yes" }
  }

  false
}

// Returns none if the point isn't allowed.
pub fn Case.plan(self, point: [Int]) -> Plan? {
  var changes = List<Change>(), total = 0, all_steps = 0
  for field, to in point {
    (dimension, from) = (@dimensions[field], @start[field])
    if to == from { continue }
    cost = match @freedoms[field] {
      :any_way(cost) => cost
      :only_up(cost) if to > from => cost
      :only_down(cost) if to < from => cost
      else => return none
    }

    steps = if dimension.scale == :choices { 1 } else { (to - from).abs() }
    total += Int(cost.once) + Int(cost.per_step) * steps
    all_steps += steps
    changes.push(Change {
      field: dimension.name,
      from: dimension.value(from),
      to: dimension.value(to),
    })
  }

  Plan { suggestion: Suggestion { changes, cost: total }, steps: all_steps }
}

pub fn Plan.rank(self) -> (i128, Int) { (@suggestion.cost, @steps) }

// Every way to pick one digit from each list.
pub fn combinations(lists: [List<Int>]) -> List<List<Int>> {
  var points: List<List<Int>> = [[]]
  for digits in lists {
    points = points.flat_map(point => digits.map(digit => point + [digit]))
  }

  points
}

pub fn Case.points(self) -> List<List<Int>> {
  combinations(@dimensions.map(dimension => dimension.digits()))
}

// Every allowed point that works.
pub fn Case.working(self) -> List<List<Int>> {
  @points().filter(point => @works(point) and @plan(point) is not none)
}

// Its changes are in the opposite order to the table, and it doesn't state its true cost.
pub fn Case.by_hand(self, point: [Int]) -> Suggestion {
  var changes = List<Change>()
  for field, dimension in reverse @dimensions {
    (from, to) = (dimension.value(@start[field]), dimension.value(point[field]))
    if from != to { changes.push(Change { field: dimension.name, from, to }) }
  }

  Suggestion { changes, cost: 0 }
}
