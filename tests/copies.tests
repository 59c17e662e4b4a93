// Compares tables that have a few wanted rows with the same ones after many near copies are added.
import random
import whatif { Cost, Question, Row, Table, Test, suggest }
import ./cases { Column, approve, case_of, choice, decline, labels, rising, tries_needed }

// Each product has a wanted row, which may test a limit of its own. Before them all come refusals,
// which may have several ways out. Each product may have its own refusal too.
fn products_behind_refusals(seed: u32, product_count: Size) -> (Table, Question) {
  var rng = random.new(seed)
  products = labels("p", product_count + 1)
  var columns: List<Column> = [
    choice("product", products, 10),
    choice("guarantor", ["no", "yes"], 5_000),
    rising("income", 10_000),
    rising("savings", 10_000),
  ]

  var rows: List<Row> = [approve([("guarantor", :one_of(["yes"]))])]
  for refusal in 0..1 + rng.below(5) {
    names = labels("deposit{refusal}_", 1 + rng.below(3))
    for name in names {
      freedom = whatif.Freedom.only_up(Cost { per_step: u32(1 + rng.below(20)) })
      columns.push(Column { ..rising(name, 9), freedom })
    }

    rows.push(decline(names.map(name => (name, Test.at_most(rng.below(5))))))
  }

  (style, has_own_refusal) = (rng.below(3), rng.below(3) == 0)
  for at, product in products[1..] {
    is_product = ("product", Test.one_of([product]))
    if has_own_refusal {
      rows.push(decline([is_product, ("savings", :at_most(at % 7))]))
    }

    rows.push(approve(match style {
      0 => [is_product]
      1 => [is_product, ("income", :at_most(at))]
      else => [is_product, ("income", :at_least(1 + at / 100))]
    }))
  }

  case_of(columns, rows)
}

test "a thousand wanted rows behind refusals take about as many tries as ten" {
  set_time_limit(120s)
  (seed, different_ways) = (u32(each(0..40)), each(false, true))
  (few, question) = products_behind_refusals(seed, 10)
  budget = 2 * tries_needed(few, question, different_ways) + 10
  expect suggest(products_behind_refusals(seed, 1_000).0, question, 3, budget, different_ways)
    is :complete(_)
}
