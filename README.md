# whatif

A Stet package that tells someone who's been turned down what would have worked. Give it a first-match rule table, an input, the wanted outcome and what each field costs to change, and it finds the cheapest changes that get that outcome.

Add it to your program with `stet add PATH/TO/THIS/FOLDER me/whatif`. This example is also in demo/main.stet.

```stet
import me/whatif { Cost, Field, Question, Row, Table }

fn main() {
  loans = Table.new(
    [
      Field { name: "age", kind: :numbers(0, 120) },
      Field { name: "income", kind: :numbers(0, 1_000_000) },
      Field { name: "debt", kind: :numbers(0, 1_000_000) },
      Field { name: "job", kind: :levels(["none", "temporary", "permanent"]) },
      Field { name: "home", kind: :choices(["rent", "own"]) },
    ],
    [
      Row { when: [("age", :at_most(17))], outcome: "decline" },
      Row { when: [("debt", :at_least(10_000)), ("home", :one_of(["rent"]))], outcome: "decline" },
      Row { when: [("income", :at_least(50_000))], outcome: "approve" },
      Row {
        when: [("income", :at_least(35_000)), ("job", :one_of(["permanent"]))],
        outcome: "approve",
      },
      Row { outcome: "decline" },
    ],
  )

  question = Question {
    input: Map.of_pairs([
      ("age", :number(29)),
      ("income", :number(38_000)),
      ("debt", :number(12_000)),
      ("job", :label("temporary")),
      ("home", :label("rent")),
    ]),
    wanted: "approve",
    freedoms: Map.of_pairs([
      ("age", :fixed),
      ("income", :only_up(Cost { per_step: 2 })),
      ("debt", :only_down(Cost { per_step: 1 })),
      ("job", :only_up(Cost { per_step: 8_000 })),
      ("home", :any_way(Cost { once: 60_000 })),
    ]),
  }

  match whatif.suggest(loans, question) {
    :already_wanted => Console.print("You already qualify.")
    :complete([]) => Console.print("Nothing that you can change would help.")
    :complete(found) => for suggestion in found { Console.print("Change {suggestion}") }
    :out_of_budget(found) => {
      for suggestion in found { Console.print("Change {suggestion}") }
      Console.print("The search stopped early, so there may be other ways.")
    }
  }
}
```
```
Change debt from 12000 to 9999, job from temporary to permanent (cost 10001)
Change income from 38000 to 50000, debt from 12000 to 9999 (cost 26001)
Change job from temporary to permanent, home from rent to own (cost 68000)
```

## Tables
| A field's kind | Its values | A row's tests for it |
|-|-|-|
| `:numbers(low, high)` | `:number(n)`, a whole number. Count money in its smallest unit | `:at_least(n)`, `:at_most(n)`, `:between(low, high)`, which include their ends |
| `:levels(labels)`, lowest first | `:label(text)` | `:one_of(labels)`, `:none_of(labels)` |
| `:choices(labels)`, in no order | `:label(text)` | The same |

A row matches if all its tests pass. `loans.outcome(input)` returns the outcome of the first row that matches, or none.

## Questions
Give every field a value and a freedom: `:fixed`, `:any_way(cost)`, `:only_up(cost)` or `:only_down(cost)`. Choices can't be one-way. A change costs `once`, plus `per_step` for each unit or level that it moves. Going from one choice to another is one step. Both are `u32`s that default to 0.

`suggest(loans, question, count: 3, budget: 100_000, different_ways: false)` is shown here with its defaults. The count has to be at least 1, and the budget at least 0. It returns one of these:

| Answer | Meaning |
|-|-|
| `:already_wanted` | The input gets the outcome as it is. |
| `:complete(suggestions)` | These are the `count` cheapest. If there are fewer, there are no others, and an empty list means that nothing allowed would work. |
| `:out_of_budget(suggestions)` | These are still the cheapest, but there may be more, even if the list is empty. |

A suggestion has its `changes`, each with a `field`, `from` and `to`, and its total `cost`. `suggestion.applied_to(input)` returns the changed input. None that `suggest` finds works with a change left out or made smaller, so none asks for all that another does. The values are exact: going further than suggested may run into another row. Its rooms say how far is safe, and `rounded` puts it in round figures.

A table, input or question that doesn't fit together fails with a `Problem` that names the fault, such as a misspelled field, label or outcome. A label for a field of numbers, or a number for a field of labels, is `:wrong_kind(field, value)`, even if it reads like one of the field's values.

## Different ways
The cheapest suggestions are often near copies of one another. With `different_ways: true`, each is the cheapest that doesn't make all the moves of any one earlier suggestion. A move is raising a field, lowering it, or switching it to another choice, however far and to whichever choice. So after "lower debt" nothing else lowers debt, but after "raise income and lower debt", "lower debt" alone may follow. A `:complete` answer with fewer than `count` suggestions then means that no different way is left.

## Rooms
A change's room is the values that would do in place of the suggested one. Any pick from each room, all at once, is allowed and gets the wanted outcome. This goes at the end of the example's `main`:

```stet
  if whatif.suggest(loans, question, different_ways: true) is :complete(ways) {
    for way in ways {
      match whatif.rooms(loans, question, way) {
        :complete(rooms) => Console.print("Aim for {rooms.map(room => "{room}").join("; ")}")
        :out_of_budget(_) => Console.print("Change {way}")
      }
    }
  }
```
```
Aim for debt: 9999 down to 0; job: permanent
Aim for income: 50000 up to 1000000; debt: 9999 down to 0
Aim for job: permanent; home: own
```

`rooms(loans, question, suggestion, budget: 100_000)` returns a `Room` for each change, in the order of the table's fields. That has a `field` and its `values`:

| `values` | Meaning | Printed as |
|-|-|-|
| `:up(first, last)`, `:down(first, last)` | An unbroken run of numbers or levels, from the suggested value onward. It ends at the field's limit, or just before the first value that wouldn't work. | `income: 55000 up to 500000`, `debt: 16000 down to 0` |
| `:choices(values)` | Every choice that would work, apart from the present one, in the field's order. | `area: a2, a4 or a5` |

A room of one value prints as `guarantor: yes`. Unchanged fields stay as they are, and cost plays no part. Each room is as large as it can be, with the earlier changes anywhere in their rooms and the later ones at their suggested values. So list first the fields that should get the most room.

The answer is `:complete(rooms)` or `:out_of_budget(rooms)`. If the budget ran out, any pick still works, but the room that was being worked on and those after it hold just their suggested values.

A suggestion may be stale or made by hand, with its changes in any order. It fails with `:change_not_allowed(field)` unless each change goes from the input's value to another that the question allows, with no field twice. It fails with `:outcome_not_reached(outcome)` if it doesn't get the wanted outcome.

## Round figures
`rounded(loans, question, suggestion, units)` returns the suggestion in round figures, given a unit for whichever fields of numbers you like. This too goes at the end of the example's `main`:

```stet
  units: whatif.Units = Map.of_pairs([("age", 10), ("income", 1_000), ("debt", 500)])
  if whatif.suggest(loans, question) is :complete(found) {
    for exact in found { Console.print("Change {whatif.rounded(loans, question, exact, units)}") }
  }
```
```
Change debt from 12000 to 9500, job from temporary to permanent (cost 10500)
Change income from 38000 to 50000, debt from 12000 to 9500 (cost 26500)
Change job from temporary to permanent, home from rent to own (cost 68000)
```

A changed number that has a unit goes on to the next multiple of it, in the direction of its move, unless it's one already. Multiples are counted from zero. Nothing else is rounded, and a field that the suggestion leaves alone stays as it is. You can print the result, apply it and ask for its rooms, and its cost is that of the figures that it shows.

Like any suggestion, it's allowed, gets the wanted outcome and needs each of its changes. That comes before being round:
- **A figure stays exact if its multiple is past the field's limit, or would lose the outcome.** If the figures don't work when they're all rounded together, they're rounded one at a time, in the order of the table's fields, wherever that works.
- **A change that isn't needed is left out,** the dearest first. If an income of 44000 is approved whatever the debt, then "income to 43210 and debt to 17284" becomes just "income to 44000". A suggestion that's made by hand loses its needless changes too, even with no units.
- **So is a group of changes that are only needless together,** if the result has eight changes or fewer. Of several such groups, the dearest goes, and what remains is again as round as it can be. A longer result may keep such a group.

Each suggestion is rounded alone. So a list of them may come out in another order of cost, and two may become the same. Sort it and drop the repeats if you show them together.

It refuses the questions and suggestions that `rooms` does, with the same problems. It also fails with `:unit_too_small(field, unit)` for a unit below 1, `:unit_for_labels(field)` for one on levels or choices, and `:unknown_field(field)`, whether or not the suggestion changes that field.

## The budget
The budget is how many candidate inputs may be tried. A try's time grows with the size of the table, and memory grows with the tries, so lower it if you need a quick answer whatever the table.

Rows that give outcomes that aren't wanted, and differ in just one field, are bands of one refusal, unless a wanted row stands between them. They take about as many tries as one row that covered them all, in whatever order they come, and so do bands that are each split by another field. Splitting a row almost always leaves the tries just as they were. If it's cut exactly where other rows' bands end, it can occasionally take a few times as many.

A refusing row whose fields no other row tests, such as a line of a checklist, adds a few tries, wherever it stands.

Skipping a near copy isn't a try, even if it has a row of its own and refusals stand before that. Each row and each try pays for 16 skips, so that the budget still limits the work. Wanted rows that are bands get past a refusal together. Other wanted rows take shortcuts past the refusals that recent tries have met, and past the last eight before their own row. Those aren't tries either. Each such row pays for 16, and each try for up to 16 if some fields are tested by just one refusal.

`rooms` has a budget of its own, which all of a suggestion's rooms share. Its tries depend on the rows that a room meets, and not on how many values the room has.

Some tables are still slow, or run out of budget: thousands of brackets that are each written as "up to" and not as a range, and grids of tens of thousands of refusals, above all if they're shuffled. So are the rooms of a table with a row for each of 200,000 postcodes, and those where hundreds of wanted and refusing bands alternate in a field that comes before another changed one.

`rounded` has no budget. It usually reads the table a few times for each change, and then once for each group of up to eight changes, which is at most 255 times. At worst its time grows with the square of the number of changes: 1,000 changes that can each only be rounded after the next, on 2,000 rows, take 6 s.

These times are from bench/main.stet, at the default budget:

| Table | Answer | Time |
|-|-|-|
| 1,000 random rows on 30 fields | Complete | 4 ms |
| 3,000 such rows | Complete | 0.2 s |
| 10,000 such rows, whose refusals cover nearly every input | Out of budget | 28 s |
| 10,000 bands of one field | Complete | 4 ms |
| A staircase of 200,000 wanted rows | Complete | 0.2 s |
| 30 rows that each list 2,500 of 5,000 postcodes | Complete | 4 s |
| A logic puzzle of 800 rows on 200 fields | Out of budget | 5 s |
| 300 rows of 20 tests each, on 100 fields | Out of budget | 15 s |

Different ways take up to about three times as long on those tables, and the rooms of the ways that are found take under 0.1 s, as do their round figures.

That run needed 200 MB at its peak, for the last table. A try keeps a few dozen bytes for each field, and about a hundred for each test of one row. Long, scattered lists of labels add at most about 1 KB a try on average, however long they are and whichever labels each row has, so the table of postcodes takes 40 MB. The same goes for rooms. They still take time to work through.

The budget counts tries, and not time or memory, so a hard table can take long. If your tables come from people that you don't trust, call `suggest`, `rooms` and `rounded` inside `tasks.isolated` with limits on memory and time.

## What's proved, checked and tested
The claims are on `suggest`, `rooms` and `rounded` in whatif.stet, and on `Table.new` and `Table.outcome` in src/tables.stet. The words that they use, such as what a change costs, are defined apart from the code, mostly in src/meaning.stet.

**Proved of tables and of `suggest`, for every table and question, with or without different ways:**
- A table's outcome is that of the first row whose tests all pass, and `:already_wanted` is the answer exactly when that's the wanted one.
- Applying a suggestion gives an input that the table accepts, and that gets the wanted outcome. It sets the fields that it names, and no others.
- Fixed fields keep their values, one-way fields move only their way, and each new value is one that its field can have.
- A suggestion stops working if any of its changes are left out or made smaller.
- Its stated cost is its true cost.
- There are at most `count` suggestions. They come by cost and then by fewest steps.
- No suggestion repeats an earlier one. To repeat a suggestion is to make all of its changes, at least as far or to the same choices. With different ways, it's to make all of its moves, however far.
- The first suggestion is as cheap as anything that's allowed and would work.
- If something cheaper than the last suggestion is allowed and would work, then it's shown, or it repeats a suggestion that costs no more. That holds even if the budget runs out, though there may then be no suggestions at all.
- If a `:complete` answer has fewer than `count` suggestions, then whatever is allowed and would work repeats one of them. So `:complete([])` means that nothing allowed would work.
- A table, input or question is refused exactly when it doesn't fit together.

**Proved of rooms, for every table, question and suggestion:**
- Whatever is picked from each room, all at once, is allowed and gets the wanted outcome, even if the budget ran out.
- There's a room for each change and no other, in the order of the fields. A run starts at the suggested value and goes the way of the move. Choices are in order, and include the suggested one but not the present one.
- In a `:complete` answer, no room could be larger, with the earlier changes anywhere in their rooms and the later ones as suggested.
- The call is refused exactly when the question doesn't fit or doesn't allow the changes, or they don't get the wanted outcome.

**Proved of round figures, for every table, question, suggestion and set of units:**
- The result is allowed and gets the wanted outcome. Its changes are in the order of the fields, and it stops working if any one of them is left out.
- If it has eight changes or fewer, it stops working if any group of them is left out.
- Its stated cost is what the question charges for the figures that it shows.
- It changes no field that the given suggestion doesn't.
- Each figure is either the round one or the exact one. It only stays exact if its multiple is past the field's limit, or if rounding just that figure would lose the outcome.
- If rounding them all at once, as far as the fields' limits allow, gets the outcome, then those are the figures that are shown. If none of those changes is needless, alone or together with others, none is left out.
- The call is refused exactly when `rooms` would be, or a unit is below 1 or isn't for one of the table's fields of numbers.

**Proved of budgets and panics:**
- `suggest` and `rooms` make no more tries than their budget, and only say `:out_of_budget` when they've made them all. `suggest` then has fewer than `count` suggestions.
- `suggest`, `rooms` and `rounded` always end.
- Those three, `Table.new` and `Table.outcome` don't panic, apart from the cases below.

**Where the proofs stop:**
- `count` has to be at least 1, and a budget at least 0. Anything less panics at your call, and isn't a `Problem`, so check a number that you work out or are given.
- A total cost that overflows an `i128` panics. That would take about a billion fields, though this figure isn't proved.
- Nothing is proved about time or memory, or that any particular budget is enough. Reading the table, joining its bands, skipping near copies, taking shortcuts and checking the answer aren't tries, so the proof of the budget doesn't count them.
- The proofs suppose that memory doesn't run out, and that Stet's own library does what it says.

**Also checked on every call.** The proofs above don't rely on this, and they show that it always passes. Before `suggest` returns, it checks against the rows as you wrote them that each suggestion works, is allowed, needs each of its changes, and is in order of cost. It would panic if one weren't.

**Only tested:**
- That the default budget is enough for small tables. 12,000 of them, with up to 15 rows and 1,024 possible inputs, are compared with a model that tries every input. The model shares nothing with the claims, so it also tests that they mean what this page says. So are the different ways of 5,500 more, rooms in 13,000, and round figures in 10,000.
- That skipping near copies, with or without refusals before them, and crossing long runs take few tries, and that running out of budget leaves each room either full or at its suggested value.
- Which figure is rounded when two only work apart, and which change or group is left out when either could be.
- That the search takes few tries on some awkward tables, that a row of a checklist adds just a few, and that its lower bound is high enough to help.
- That splitting a refusing row into bands keeps the advice and its rooms, and hardly changes the budget that it needs, in a rate card too.
- How much memory a try keeps, for suggestions and for rooms, on tables with wide rows and with long lists of labels.
- That a larger budget only adds to an answer, and that neither the order of a question's fields nor that of a row's tests changes it.
- That a new program can add the package and run this page's examples, without having to prove the search again.
- Which `Problem` is reported, and how suggestions, rooms and problems are printed.
