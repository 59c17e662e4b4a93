// The values that would do in place of one that's suggested.

import ./fields { Value }

pub data Room { field: Text, values: Extent }

pub type Extent =
  // Each number or level from the first to the second, including both. The first was suggested.
  | up(Value, Value)
  | down(Value, Value)
  // These choices, in their field's order.
  | choices(List<Value>)

// There's a room for each change, in the order of the table's fields.
pub type Rooms =
  | complete(List<Room>)
  // Any pick from these still works, but they may be smaller than in full.
  | out_of_budget(List<Room>)

// This isn't a method, so that the package's users have to look at which kind of answer they got.
pub fn rooms_in(answer: Rooms) -> [Room] {
  match answer {
    :complete(rooms) | :out_of_budget(rooms) => rooms
  }
}

pub Room is Shown {
  fn text(self) -> Text { "{@field}: {@values}" }
}

pub Extent is Shown {
  fn text(self) -> Text {
    match self {
      :up(first, last) | :down(first, last) if first == last => "{first}"
      :up(first, last) => "{first} up to {last}"
      :down(first, last) => "{first} down to {last}"
      :choices(choices) => {
        var text = ""
        for at, choice in choices {
          if at > 0 {
            text.add(if at == choices.size - 1 { " or " } else { ", " })
          }

          text.add("{choice}")
        }

        text
      }
    }
  }
}
