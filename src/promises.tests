// The search never gives a wrong answer for the check to refuse, so these are written by hand.
import /tests/loans { applicant, ask_approval, loans }

fn number(field: Str, from: Int, to: Int) -> Change {
  Change { field, from: :number(from), to: :number(to) }
}

fn label(field: Str, from: Str, to: Str) -> Change {
  Change { field, from: :label(from), to: :label(to) }
}

fn question() -> Question { ask_approval(applicant(30, 30, 5, "school", "rent")) }

fn passes(changes: [Change]) -> Bool {
  are_kept(loans(), question(), [Suggestion { changes, cost: 0 }])
}

test "a suggestion has to work, and to need each of its changes" {
  expect passes([number("income", 30, 50)])
  expect not passes([number("income", 30, 49)])
  expect not passes([number("income", 30, 50), number("debt", 5, 4)])
  expect not passes([number("debt", 5, 4), number("income", 30, 50)])
}

test "a change has to be one that the question allows" {
  expect is_allowed(
    loans(),
    question(),
    each(number("debt", 5, 4), label("degree", "school", "college")),
  )

  refused = each(
    number("age", 30, 31),
    number("debt", 5, 6),
    label("degree", "school", "none"),
    number("income", 30, 30),
    number("income", 29, 50),
    label("home", "rent", "boat"),
    number("wage", 0, 1),
  )

  expect not is_allowed(loans(), question(), refused)
  expect not passes([number("income", 30, 1001)])
}

test "suggestions have to come cheapest first" {
  cheap = Suggestion { changes: [number("income", 30, 50)], cost: 60 }
  dear = Suggestion { changes: [number("income", 30, 51)], cost: 63 }
  expect are_kept(loans(), question(), [cheap, dear])
  expect not are_kept(loans(), question(), [dear, cheap])
}
