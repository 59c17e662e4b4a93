import ./fields { Value }

// Why a table, a question, a suggestion or a unit was refused. Each case begins with the field or
// the outcome that's at fault.
pub type Problem =
  | repeated_field(Text)
  | repeated_label(Text, Text)
  | no_values(Text)
  | unknown_field(Text)
  | bad_value(Text, Text)
  // A label was given for a field of numbers, or a number for a field of labels.
  | wrong_kind(Text, Value)
  | wrong_test(Text)
  | backward_range(Text)
  | missing_value(Text)
  | no_direction(Text)
  | missing_freedom(Text)
  | unknown_outcome(Text)
  // These two are for a suggestion whose rooms or round figures were asked for.
  | change_not_allowed(Text)
  | outcome_not_reached(Text)
  | unit_too_small(Text, Int)
  | unit_for_labels(Text)

Problem is Shown {
  fn text(self) -> Text {
    match self {
      :repeated_field(field) => "there are two fields named {field}"
      :repeated_label(field, label) => "{field} lists {label} twice"
      :no_values(field) => "{field} has no possible values"
      :unknown_field(field) => "the table has no field named {field}"
      :bad_value(field, value) => "{field} can't be {value}"
      :wrong_kind(field, :label(label)) => "{field} takes a number, and not the label \"{label}\""
      :wrong_kind(field, :number(number)) => "{field} takes a label, and not the number {number}"
      :wrong_test(field) => "a test doesn't suit {field}: numbers take ranges, and labels take sets"
      :backward_range(field) => "a range for {field} ends before it starts"
      :missing_value(field) => "the input has no value for {field}"
      :no_direction(field) => "{field} can't be one-way, since its choices have no order"
      :missing_freedom(field) => "the question doesn't say whether {field} may change"
      :unknown_outcome(outcome) => "no row has the outcome {outcome}"
      :change_not_allowed(field) => "the question doesn't allow the suggestion's change to {field}"
      :outcome_not_reached(outcome) => "the suggestion doesn't get the outcome {outcome}"
      :unit_too_small(field, unit) => "the unit for {field} has to be at least 1, and not {unit}"
      :unit_for_labels(field) => "{field} can't have a unit, since its values aren't numbers"
    }
  }
}
