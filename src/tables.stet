// A first-match table, and the outcome that it gives an input.

import ./fields { Domain, Field, Kind, Value }
import ./int_set { IntSet }
import ./problems { Problem }
import ./region { Region }

// Ranges are for numbers, and include their ends. Sets are for levels and choices.
pub type Test =
  | at_least(Int)
  | at_most(Int)
  | between(Int, Int)
  | one_of(List<Text>)
  | none_of(List<Text>)

// A row matches if each named field passes its test, so one with no tests matches everything.
pub data Row { when: List<(Text, Test)> = [], outcome: Text }

// A value for each field, by the field's name.
pub type Input = Map<Text, Value>

pub type Table {
  internal readonly domains: List<Domain>,
  field_indexes: Map<Text, Size>,
  pub readonly rows: List<Row>,
  // The points that each row matches.
  internal readonly regions: List<Region>,
}
  claim are_indexed(@domains, @field_indexes)
  claim @regions.size == @rows.size
  claim every at, region in @regions { is_region_of(@domains, @rows[at].when, region) }

// Fails if a field is malformed, or a row's test doesn't suit its field.
pub fn Table.new(fields: [Field], take rows: List<Row>) -> Table fails Problem {
  claim succeeds == is_well_formed(fields, rows)
  claim if succeeds {
    result.rows == rows and result.domains.size == fields.size and every index, field in fields {
      result.domains[index].name == field.name and result.domains[index].kind == field.kind
    }
  }

  claim never panics

  var field_indexes = Map<Text, Size>()
  for index, field in fields {
    invariant every at in 0..index { field_indexes.get(fields[at].name) == at }
    invariant every name, at in field_indexes { at < index and fields[at].name == name }

    if field_indexes.has(field.name) { fail :repeated_field(field.name) }
    field_indexes[field.name] = index
  }

  domains = fields.map(field => Domain.new(field))
  regions = rows.map(row => row.region(domains, field_indexes))
  Table { domains, field_indexes, rows, regions }
}

fn Row.region(self, domains: [Domain], field_indexes: Map<Text, Size>) -> Region {
  proved require are_indexed(domains, field_indexes)
  claim succeeds == every (name, test) in @when {
    any domain in domains { domain.name == name and suits(test, domain.kind) }
  }

  claim if succeeds { is_region_of(domains, @when, result) }

  var region = Region.everything()
  for done, (name, test) in @when {
    invariant is_region_of(domains, @when[..done], region)

    index = field_indexes.get(name) else fail Problem.unknown_field(name)
    region.narrow(index, Frozen.of(test.passing(domains[index])))
  }

  region
}

// Returns the outcome of the first row that matches, or none if no row does. Fails unless the input
// has a possible value for each field, and nothing else.
pub fn Table.outcome(self, input: Input) -> Text? fails Problem {
  claim succeeds == @takes(input)
  claim if succeeds {
    every outcome: Text { (result == outcome) == gives(@rows, input, outcome) }
  }

  claim never panics

  _ = @positions(input)
  first_outcome(@rows, input)
}

internal fn Table.index_of(self, field: Str) -> Size {
  claim succeeds == @has_field(field)
  claim if succeeds { result < @domains.size and @domains[result].name == field }

  @field_indexes.get(field) else fail Problem.unknown_field(field)
}

// Validates an input, and returns the position of each field's value.
internal fn Table.positions(self, input: Input) -> List<Int> {
  claim succeeds == @takes(input)
  claim if succeeds { stands_for(@domains, result, input) }

  for name, _ in input { _ = @index_of(name) }
  @domains.map(domain => {
    value = input.get(domain.name) else fail Problem.missing_value(domain.name)
    domain.position(value)
  })
}

// Returns the positions that pass a test. A range may reach past its field's limits, since its
// meaning is still clear. A backward range or an unknown label is refused, since that slip would
// silently change who the row applies to.
fn Test.passing(self, domain: Domain) -> IntSet {
  claim succeeds == suits(self, domain.kind)
  claim if succeeds {
    every value: Value {
      if domain.kind.has(value) {
        result.holds(domain.kind.place(value)) == is_passed(self, value)
      }
    }
  }

  is_set = self is :one_of(_) | :none_of(_)
  if is_set == (domain.kind is :numbers(_, _)) { fail Problem.wrong_test(domain.name) }
  match self {
    :at_least(low) => IntSet.between(low, Int.max_value())
    :at_most(high) => IntSet.between(Int.min_value(), high)
    :between(low, high) if low > high => fail Problem.backward_range(domain.name)
    :between(low, high) => IntSet.between(low, high)
    :one_of(labels) => label_positions(domain, labels)
    :none_of(labels) => label_positions(domain, labels).complement()
  }
}

fn label_positions(domain: Domain, labels: [Text]) -> IntSet {
  IntSet.of(labels.map(label => domain.position(:label(label))))
}

// This reads the rows as they were written, and shares nothing with the search.
pub fn first_outcome(rows: [Row], input: Input) -> Text? {
  claim every outcome: Text { (result == outcome) == gives(rows, input, outcome) }

  rows.first_where(row => row.matches(input))?.outcome
}

fn Row.matches(self, input: Input) -> Bool {
  claim result == @applies_to(input)

  @when.all(((field, test)) => input.get(field) is some(value) and test.accepts(value))
}

fn Test.accepts(self, value: Value) -> Bool {
  match self {
    :at_least(low) => value is :number(number) and number >= low
    :at_most(high) => value is :number(number) and number <= high
    :between(low, high) => value is :number(number) and low <= number <= high
    :one_of(labels) => value is :label(label) and labels.has(label)
    :none_of(labels) => value is :label(label) and not labels.has(label)
  }
}

// What a table means: some row with this outcome applies to the input, and no earlier row does.
pub spec fn gives(rows: [Row], input: Input, outcome: Text) -> Bool {
  any at in 0..rows.size {
    rows[at].outcome == outcome
      and rows[at].applies_to(input)
      and every earlier in 0..at { not rows[earlier].applies_to(input) }
  }
}

pub spec fn Row.applies_to(self, input: Input) -> Bool { are_passed(@when, input) }

spec fn are_passed(tests: [(Text, Test)], input: Input) -> Bool {
  every (field, test) in tests { input.get(field) is some(value) and is_passed(test, value) }
}

spec fn is_passed(test: Test, value: Value) -> Bool {
  match value {
    :number(number) => match test {
      :at_least(low) => low <= number
      :at_most(high) => number <= high
      :between(low, high) => low <= number and number <= high
      :one_of(_) | :none_of(_) => false
    }
    :label(label) => match test {
      :one_of(labels) => any listed in labels { listed == label }
      :none_of(labels) => every listed in labels { listed != label }
      :at_least(_) | :at_most(_) | :between(_, _) => false
    }
  }
}

pub spec fn Table.has_field(self, name: Str) -> Bool {
  any domain in @domains { domain.name == name }
}

// Whether the input has a possible value for each field, and nothing else.
pub spec fn Table.takes(self, input: Input) -> Bool {
  (every name, _ in input { @has_field(name) }) and every domain in @domains {
    input.get(domain.name) is some(value) and domain.kind.has(value)
  }
}

// Whether the point has the position of each of the input's values.
pub spec fn stands_for(domains: [Domain], point: [Int], input: Input) -> Bool {
  point.size == domains.size and every field, domain in domains {
    input.get(domain.name) is some(value)
      and domain.kind.has(value)
      and domain.kind.place(value) == point[field]
  }
}

// Whether the fields have different names, and each test suits the field that it names.
pub spec fn is_well_formed(fields: [Field], rows: [Row]) -> Bool {
  (every index, field in fields {
    field.kind.is_well_formed() and every earlier in 0..index { fields[earlier].name != field.name }
  })
    and every row in rows {
      every (name, test) in row.when {
        any field in fields { field.name == name and suits(test, field.kind) }
      }
    }
}

spec fn suits(test: Test, kind: Kind) -> Bool {
  match test {
    :at_least(_) | :at_most(_) => kind is :numbers(_, _)
    :between(low, high) => kind is :numbers(_, _) and low <= high
    :one_of(labels) | :none_of(labels) => {
      kind is :levels(known) | :choices(known) and every label in labels { known.has(label) }
    }
  }
}

spec fn are_indexed(domains: [Domain], indexes: Map<Text, Size>) -> Bool {
  (every index, domain in domains { indexes.get(domain.name) == index })
    and every name, index in indexes { index < domains.size and domains[index].name == name }
}

// Whether the region holds the points of just those inputs that pass the tests.
pub spec fn is_region_of(domains: [Domain], tests: [(Text, Test)], region: Region) -> Bool {
  region.is_within(domains.size) and every input: Input {
    every point: List<Int> {
      if stands_for(domains, point, input) { region.holds(point) == are_passed(tests, input) }
    }
  }
}
