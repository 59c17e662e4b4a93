// A small lending table that the other tests share.
import whatif { Cost, Field, Input, Question, Row, Table }

pub fn loan_fields() -> List<Field> {
  [
    Field { name: "age", kind: :numbers(0, 120) },
    Field { name: "income", kind: :numbers(0, 1000) },
    Field { name: "debt", kind: :numbers(0, 1000) },
    Field { name: "degree", kind: :levels(["none", "school", "college"]) },
    Field { name: "home", kind: :choices(["rent", "own", "family"]) },
  ]
}

pub fn loans() -> Table {
  Table.new(loan_fields(), [
    Row { when: [("age", :at_most(17))], outcome: "decline" },
    Row { when: [("debt", :at_least(20)), ("home", :none_of(["own"]))], outcome: "decline" },
    Row { when: [("income", :at_least(50))], outcome: "approve" },
    Row {
      when: [("income", :between(35, 49)), ("degree", :one_of(["college"]))],
      outcome: "approve",
    },
    Row { when: [("income", :at_least(25))], outcome: "refer" },
  ])
}

pub fn applicant(age: Int, income: Int, debt: Int, degree: Str, home: Str) -> Input {
  Map.of_pairs([
    ("age", :number(age)),
    ("income", :number(income)),
    ("debt", :number(debt)),
    ("degree", :label(degree)),
    ("home", :label(home)),
  ])
}

pub fn ask_approval(take input: Input) -> Question {
  Question {
    input,
    wanted: "approve",
    freedoms: Map.of_pairs([
      ("age", :fixed),
      ("income", :any_way(Cost { per_step: 3 })),
      ("debt", :only_down(Cost { per_step: 1 })),
      ("degree", :only_up(Cost { once: 5, per_step: 10 })),
      ("home", :any_way(Cost { once: 100 })),
    ]),
  }
}
