// The fields of a table, and the values that they can have.

import ./problems { Problem }

pub type Value = number(Int) | label(Text)

Value is Shown {
  fn text(self) -> Text {
    match self {
      :number(number) => "{number}"
      :label(label) => label
    }
  }
}

pub type Kind =
  // The whole numbers from the first to the second, including both.
  | numbers(Int, Int)
  // Labels that have an order, lowest first.
  | levels(List<Text>)
  // Labels that have no order.
  | choices(List<Text>)

pub data Field { name: Text, kind: Kind }

// A field that has been validated. Each of its values has a position from low to high, which is
// the number itself, or the label's place in its list.
pub type Domain {
  pub readonly name: Text,
  pub readonly kind: Kind,
  pub readonly low: Int,
  pub readonly high: Int,
  label_positions: Map<Text, Int>,
}

pub fn Domain.new(field: Field) -> Domain {
  var label_positions = Map<Text, Int>()
  (low, high) = match field.kind {
    :numbers(least, most) => (least, most)
    :levels(labels) | :choices(labels) => {
      for position, label in labels {
        if label_positions.has(label) { fail Problem.repeated_label(field.name, label) }
        label_positions[label] = position
      }

      (0, labels.size - 1)
    }
  }

  if low > high { fail Problem.no_values(field.name) }
  Domain { name: field.name, kind: field.kind, low, high, label_positions }
}

// Fails if the field can't have this value.
pub fn Domain.position(self, value: Value) -> Int {
  position: Int? = match value {
    :number(number) if @kind is :numbers(_, _) and @low <= number <= @high => number
    :number(_) => none
    :label(label) => @label_positions.get(label)
  }

  position else fail Problem.bad_value(@name, "{value}")
}

pub fn Domain.value_at(self, position: Int) -> Value {
  require @low <= position <= @high

  match @kind {
    :numbers(_, _) => :number(position)
    :levels(labels) | :choices(labels) => :label(labels[position])
  }
}
