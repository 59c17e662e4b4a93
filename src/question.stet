// What the caller asks, and the suggestions that they get back.

import ./axis { Freedom }
import ./fields { Value }
import ./tables { Input }

// Each field has to be in freedoms, since one that was forgotten and taken as fixed would make a
// complete search wrongly report that nothing works.
pub data Question { input: Input, wanted: Text, freedoms: Map<Text, Freedom> }

pub data Change { field: Text, from: Value, to: Value }

// The changes are in the order of the table's fields.
pub data Suggestion { changes: List<Change>, cost: i128 }

// Returns the input with these changes made.
pub fn Suggestion.applied_to(self, input: Input) -> Input {
  claim lead_to(input, @changes, result)

  with_changes(input, @changes)
}

pub fn with_changes(input: Input, changes: [Change]) -> Input {
  claim lead_to(input, changes, result)

  var changed = input
  for change in changes { changed[change.field] = change.to }
  changed
}

// Whether `reached` has the values that the changes name, and the input's in every other field.
pub spec fn lead_to(input: Input, changes: [Change], reached: Input) -> Bool {
  every field: Text {
    match changes.last_where(change => change.field == field) {
      some(change) => reached.get(field) == change.to
      none => reached.get(field) == input.get(field)
    }
  }
}

pub Change is Shown {
  fn text(self) -> Text { "{@field} from {@from} to {@to}" }
}

pub Suggestion is Shown {
  fn text(self) -> Text {
    "{@changes.map(change => "{change}").join(", ")} (cost {@cost})"
  }
}
