// The fields of a table, and the values that they can have.

import ./problems { Problem }

pub type Value = number(Int) | label(Text)

Value is Shown {
  fn text(self) -> Text {
    match self {
      :number(number) => "{number}"
      :label(label) => label
    }
  }
}

pub type Kind =
  // The whole numbers from the first to the second, including both.
  | numbers(Int, Int)
  // Labels that have an order, lowest first.
  | levels(List<Text>)
  // Labels that have no order.
  | choices(List<Text>)

pub data Field { name: Text, kind: Kind }

// A field that has been validated. Each of its values has a position from low to high, which is
// the number itself, or the label's place in its list.
pub type Domain {
  pub readonly name: Text,
  pub readonly kind: Kind,
  pub readonly low: Int,
  pub readonly high: Int,
  label_positions: Map<Text, Int>,
}
  claim @low <= @high
  claim match @kind {
    :numbers(least, most) => @low == least and @high == most and @label_positions.is_empty()
    :levels(labels) | :choices(labels) => {
      @low == 0 and @high == labels.size - 1 and indexes(@label_positions, labels)
    }
  }

pub fn Domain.new(field: Field) -> Domain {
  claim succeeds == field.kind.is_well_formed()
  claim if succeeds { result.name == field.name and result.kind == field.kind }

  var label_positions = Map<Text, Int>()
  (low, high) = match field.kind {
    :numbers(least, most) => (least, most)
    :levels(labels) | :choices(labels) => {
      for position, label in labels {
        invariant indexes(label_positions, labels[..position])

        if label_positions.has(label) { fail Problem.repeated_label(field.name, label) }
        label_positions[label] = position
      }

      (0, labels.size - 1)
    }
  }

  if low > high { fail Problem.no_values(field.name) }
  Domain { name: field.name, kind: field.kind, low, high, label_positions }
}

// Fails if the field can't have this value.
pub fn Domain.position(self, value: Value) -> Int {
  claim succeeds == @kind.has(value)
  claim if succeeds { result == @kind.place(value) and @low <= result <= @high }

  if (value is :number(_)) != (@kind is :numbers(_, _)) { fail Problem.wrong_kind(@name, value) }
  position: Int? = match value {
    :number(number) if @low <= number <= @high => number
    :number(_) => none
    :label(label) => @label_positions.get(label)
  }

  position else fail Problem.bad_value(@name, "{value}")
}

pub fn Domain.value_at(self, position: Int) -> Value {
  require @low <= position <= @high
  claim @kind.has(result) and @kind.place(result) == position

  match @kind {
    :numbers(_, _) => :number(position)
    :levels(labels) | :choices(labels) => :label(labels[position])
  }
}

// A field needs at least one value, and mustn't list a label twice.
pub spec fn Kind.is_well_formed(self) -> Bool {
  match self {
    :numbers(low, high) => low <= high
    :levels(labels) | :choices(labels) => {
      labels.size > 0 and every j in 0..labels.size {
        every i in 0..j { labels[i] != labels[j] }
      }
    }
  }
}

pub spec fn Kind.has(self, value: Value) -> Bool {
  match self {
    :numbers(low, high) => value is :number(number) and low <= number <= high
    :levels(labels) | :choices(labels) => value is :label(label) and labels.has(label)
  }
}

// Where a value comes in its field's order. It only means something if the field has that value.
pub spec fn Kind.place(self, value: Value) -> Int {
  match value {
    :number(number) => number
    :label(label) => if self is :levels(labels) | :choices(labels) {
      labels.find(label) else 0
    } else {
      0
    }
  }
}

// Whether the map takes each of the names to its index, and has nothing else.
pub spec fn indexes(map: Map<Text, Int>, names: [Text]) -> Bool {
  (every index, name in names { map.get(name) == index })
    and every name, index in map { 0 <= index < names.size and names[index] == name }
}
