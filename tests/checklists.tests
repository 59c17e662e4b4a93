// Compares a table with the same one after refusing rows are added that have fields of their own.
import random
import whatif { Cost, Freedom, Row, Test, suggest }
import ./cases { Column, approve, case_of, decline, labels, rising, tries_needed }

const shared_fields: List<Text> = ["x", "y", "z", "w"]

fn priced(name: Str, high: Int, per_step: Int) -> Column {
  Column { ..rising(name, high), freedom: Freedom.only_up(Cost { per_step: u32(per_step) }) }
}

// Returns refusals and then wanted rows, which are random or make a staircase.
fn other_rows(edit rng: random.Rng) -> (List<Row>, List<Row>) {
  var refusals: List<Row> = [decline([("x", :at_most(0)), ("y", :at_most(0))])]
  var approvals = List<Row>()
  steps = 1 + rng.below(40)
  for at in 0..steps {
    match rng.below(4) {
      0 => refusals.push(decline([("x", :at_most(at)), ("y", :at_most(steps - at))]))
      1 => approvals.push(approve([("x", :at_least(at)), ("y", :at_least(steps - at))]))
      2 => approvals.push(approve([("z", :at_least(at)), ("w", :at_most(at))]))
      else => {
        var when = List<(Text, Test)>()
        for _ in 0..2 + rng.below(2) {
          low = if rng.below(3) == 0 { rng.below(20) } else { 0 }
          when.push((shared_fields[rng.below(4)], :between(low, low + rng.below(30))))
        }

        refusals.push(decline(when))
      }
    }
  }

  if approvals.is_empty() or rng.below(2) == 0 { approvals.push(approve([])) }
  (refusals, approvals)
}

test "a refusing row with fields of its own adds a few tries, whatever the other rows are" {
  set_time_limit(120s)
  different_ways = each(false, true)
  for seed in 0..300 {
    var rng = random.new(u64(seed))
    var columns = shared_fields.map(name => priced(name, 100, 1 + rng.below(5)))
    var (refusals, approvals) = other_rows(edit rng)
    (rules, question) = case_of(columns, refusals + approvals)
    before = tries_needed(rules, question, different_ways)

    // A row's second way out may cost the same as its first, or a little or a lot more.
    (added, dearer) = (1 + rng.below(12), [0, 3, 1_000][rng.below(3)])
    for row in 0..added {
      (names, price) = (labels("document{row}_", 1 + rng.below(4)), rng.below(50))
      for at, name in names { columns.push(priced(name, 5, price + at * dearer)) }
      needed = rng.below(3)
      refusals.insert(
        rng.below(refusals.size + 1),
        decline(names.map(name => (name, Test.at_most(needed)))),
      )
    }

    (longer, asked) = case_of(columns, refusals + approvals)
    expect suggest(longer, asked, 3, before + 4 * added + 10, different_ways) is :complete(_)
  }
}
