// Tells someone who was refused a loan what would have worked.
import whatif { Cost, Field, Question, Row, Table }

fn main() {
  loans = Table.new(
    [
      Field { name: "age", kind: :numbers(0, 120) },
      Field { name: "income", kind: :numbers(0, 1_000_000) },
      Field { name: "debt", kind: :numbers(0, 1_000_000) },
      Field { name: "job", kind: :levels(["none", "temporary", "permanent"]) },
      Field { name: "home", kind: :choices(["rent", "own"]) },
    ],
    [
      Row { when: [("age", :at_most(17))], outcome: "decline" },
      Row { when: [("debt", :at_least(10_000)), ("home", :one_of(["rent"]))], outcome: "decline" },
      Row { when: [("income", :at_least(50_000))], outcome: "approve" },
      Row {
        when: [("income", :at_least(35_000)), ("job", :one_of(["permanent"]))],
        outcome: "approve",
      },
      Row { outcome: "decline" },
    ],
  )

  question = Question {
    input: Map.of_pairs([
      ("age", :number(29)),
      ("income", :number(38_000)),
      ("debt", :number(12_000)),
      ("job", :label("temporary")),
      ("home", :label("rent")),
    ]),
    wanted: "approve",
    freedoms: Map.of_pairs([
      ("age", :fixed),
      ("income", :only_up(Cost { per_step: 2 })),
      ("debt", :only_down(Cost { per_step: 1 })),
      ("job", :only_up(Cost { per_step: 8_000 })),
      ("home", :any_way(Cost { once: 60_000 })),
    ]),
  }

  match whatif.suggest(loans, question) {
    :already_wanted => Console.print("You already qualify.")
    :complete([]) => Console.print("Nothing that you can change would help.")
    :complete(found) => for suggestion in found { Console.print("Change {suggestion}") }
    :out_of_budget(found) => {
      for suggestion in found { Console.print("Change {suggestion}") }
      Console.print("The search stopped early, so there may be other ways.")
    }
  }
}
