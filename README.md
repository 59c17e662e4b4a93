# whatif

This Stet package tells someone who's been turned down what would have worked. You give it a table of rules, the person's input, the outcome that they want and what each field costs to change. It finds the cheapest changes that get that outcome.

## A first example
Create a program with `stet new app tool empty`. In its folder, run `stet add PATH/TO/THIS/FOLDER me/whatif`, put this in src/main.stet, and run it with `stet run`. To try it without a program of your own, run `stet run demo/main.stet` in this folder.

```stet
import me/whatif { Cost, Field, Question, Row, Table }

fn main() {
  loans = Table.new(
    [
      Field { name: "age", kind: :numbers(0, 120) },
      Field { name: "income", kind: :numbers(0, 1_000_000) },
      Field { name: "debt", kind: :numbers(0, 1_000_000) },
      Field { name: "job", kind: :levels(["none", "temporary", "permanent"]) },
      Field { name: "home", kind: :choices(["rent", "own"]) },
    ],
    [
      Row { when: [("age", :at_most(17))], outcome: "decline" },
      Row { when: [("debt", :at_least(10_000)), ("home", :one_of(["rent"]))], outcome: "decline" },
      Row { when: [("income", :at_least(50_000))], outcome: "approve" },
      Row {
        when: [("income", :at_least(35_000)), ("job", :one_of(["permanent"]))],
        outcome: "approve",
      },
      Row { outcome: "decline" },
    ],
  )

  question = Question {
    input: Map.of_pairs([
      ("age", :number(29)),
      ("income", :number(38_000)),
      ("debt", :number(12_000)),
      ("job", :label("temporary")),
      ("home", :label("rent")),
    ]),
    wanted: "approve",
    freedoms: Map.of_pairs([
      ("age", :fixed),
      ("income", :only_up(Cost { per_step: 2 })),
      ("debt", :only_down(Cost { per_step: 1 })),
      ("job", :only_up(Cost { per_step: 8_000 })),
      ("home", :any_way(Cost { once: 60_000 })),
    ]),
  }

  match whatif.suggest(loans, question) {
    :already_wanted => Console.print("You already qualify.")
    :complete([]) => Console.print("Nothing that you can change would help.")
    :complete(found) => for suggestion in found { Console.print("Change {suggestion}") }
    :out_of_budget(found) => {
      for suggestion in found { Console.print("Change {suggestion}") }
      Console.print("The search stopped early, so there may be other ways.")
    }
  }
}
```
```
Change debt from 12000 to 9999, job from temporary to permanent (cost 10001)
Change income from 38000 to 50000, debt from 12000 to 9999 (cost 26001)
Change job from temporary to permanent, home from rent to own (cost 68000)
```

## Tables and questions
The first row whose tests all pass decides an input's outcome. `loans.outcome(input)` returns that outcome, or none if no row matches.

| A field's kind | Its values | A row's tests for it |
|-|-|-|
| `:numbers(low, high)` | `:number(n)` is a whole number, so count money in its smallest unit. | `:at_least(n)`, `:at_most(n)` and `:between(low, high)` include their ends. |
| `:levels(labels)`, lowest first, or `:choices(labels)`, in no order | `:label(text)` is one of the labels. | `:one_of(labels)` and `:none_of(labels)` each take a list. |

A question gives every field a value and a freedom, which is `:fixed`, `:any_way(cost)`, `:only_up(cost)` or `:only_down(cost)`. Choices can't be one-way. A change costs `once`, plus `per_step` for each unit or level that it moves. Both are `u32`s that default to 0, and going from one choice to another is one step.

A table, input or question that doesn't fit together fails with a `Problem` that names the fault, such as a misspelled field. A label for a field of numbers, or a number for a field of labels, is `:wrong_kind`, even if it reads like one of the field's values.

## Suggestions
`suggest(loans, question, count: 3, budget: 100_000, different_ways: false)` is shown here with its defaults. It panics if the count is below 1 or the budget is negative.

| Its answer | What that means |
|-|-|
| `:already_wanted` | The input gets the outcome as it is. |
| `:complete(suggestions)` | These are the `count` cheapest. If there are fewer, there are no others, so an empty list means that nothing allowed would work. |
| `:out_of_budget(suggestions)` | These are still the cheapest, but there may be more, even if the list is empty. |

A suggestion has a total `cost` and its `changes`, each with a `field`, `from` and `to`. `suggestion.applied_to(input)` returns the changed input. Its values are exact, and going further may run into another row.

Two suggestions are distinct if neither asks for all that the other does. So "earn 500 more and owe 100 less" and "earn 100 more and owe 500 less" are both offered, as are two choices for one field. To skip such near copies, pass `different_ways: true`. Each suggestion is then the cheapest that doesn't make all the moves of any one earlier suggestion. A move is raising a field, lowering it, or switching it to another choice, however far and to whichever choice.

## Rooms
A change's room is the values that would do in place of the suggested one. Any pick from each room, all at once, gets the wanted outcome. Add this at the end of the example's `main`:

```stet
  if whatif.suggest(loans, question, different_ways: true) is :complete(ways) {
    for way in ways {
      match whatif.rooms(loans, question, way) {
        :complete(rooms) => Console.print("Aim for {rooms.map(room => "{room}").join("; ")}")
        :out_of_budget(_) => Console.print("Change {way}")
      }
    }
  }
```
```
Aim for debt: 9999 down to 0; job: permanent
Aim for income: 50000 up to 1000000; debt: 9999 down to 0
Aim for job: permanent; home: own
```

`rooms(loans, question, suggestion, budget: 100_000)` returns a `Room` for each change, with its `field` and its `values`. For a number or a level, those are `:up(first, last)` or `:down(first, last)`, which is the unbroken run from the suggested value onward. For a choice, they're `:choices(values)`, which lists every choice that would work, apart from the present one.

Rooms are settled in the order of the table's fields, so list first the fields that should get the most room. All of a suggestion's rooms share the budget, which can't be negative. If it runs out, the unfinished rooms hold just their suggested values.

The suggestion may be stale or made by hand, with its changes in any order. The call fails with `:change_not_allowed` unless each change goes from the input's value to another that the question allows, with no field twice. It fails with `:outcome_not_reached` if the changes don't get the wanted outcome.

## Round figures
`rounded(loans, question, suggestion, units)` returns a suggestion in round figures. This too goes at the end of the example's `main`:

```stet
  units: whatif.Units = Map.of_pairs([("age", 10), ("income", 1_000), ("debt", 500)])
  if whatif.suggest(loans, question) is :complete(found) {
    for exact in found { Console.print("Change {whatif.rounded(loans, question, exact, units)}") }
  }
```
```
Change debt from 12000 to 9500, job from temporary to permanent (cost 10500)
Change income from 38000 to 50000, debt from 12000 to 9500 (cost 26500)
Change job from temporary to permanent, home from rent to own (cost 68000)
```

A changed number that has a unit goes on to the next multiple of it, in the direction of its move, unless it's one already. Multiples are counted from zero, and nothing else is rounded.
- A figure stays exact, with no flag, if its multiple is past the field's limit or would lose the outcome. Figures that don't work when they're all rounded together are rounded one at a time, in the order of the table's fields.
- A change that isn't needed is left out, the dearest first, even if there are no units. If eight changes or fewer remain, so is the dearest group of them that's only needless together. What's left is then rounded if it can be. A longer result may keep such a group.
- Each suggestion is rounded alone, so their order of cost may change, and two may become the same. Sort them and drop the repeats if you show them together.

`rounded` refuses whatever `rooms` does. It also refuses a unit that's below 1 or isn't for one of the table's fields of numbers, even if the suggestion doesn't change that field.

## Budgets and speed
A budget is how many candidate inputs may be tried. It doesn't count time or memory, so a hard table can take long. If your tables come from people that you don't trust, make your calls inside `tasks.isolated`, with limits on both.

These common ways of writing a table take few tries:
- Refusing rows that differ in just one field are bands, unless a wanted row stands between them. In any order, they take about as many tries as one row that covers them all. A row that's cut exactly where other rows' bands end may take a few times as many.
- A refusing row whose fields no other row tests, such as a line of a checklist, adds only a few tries.
- Near copies that are skipped don't take a try each, even if they have rows of their own and refusals stand before those.
- A long room doesn't take a try for each of its values.

Some tables are slow, or run out of budget. They include thousands of brackets that are each written as "up to" and not as a range, and grids of tens of thousands of refusals, above all if they're shuffled. Rooms are slow if there's a row for each of 200,000 postcodes, or if hundreds of wanted and refusing bands alternate in a field that comes before another changed one. `rounded` has no budget, and at worst its time grows with the square of the number of changes.

Memory grows with the tries. Each keeps a few dozen bytes for each field, and about a hundred for each test of one row. Long, scattered lists of labels add at most about 1 KB a try on average, for suggestions and for rooms, whichever labels each row lists.

To run the benchmark, use `stet build bench/main.stet -o tmp/bench && tmp/bench`. It takes a minute or two, and about 200 MB. These are some of its times on one machine, at the default budget. Different ways can take up to about three times as long.

| Table | Answer | Time |
|-|-|-|
| 1,000 random rows on 30 fields | Complete | 4 ms |
| 10,000 such rows, whose refusals cover nearly every input | Out of budget | 20 s |
| A staircase of 200,000 wanted rows | Complete | 0.2 s |
| 30 rows that each list 2,500 of 5,000 postcodes | Complete | 2 s |
| 300 rows of 20 tests each, on 100 fields | Out of budget | 9 s |
| 1,000 changes that can each only be rounded after the next | Rounded | 4 s |

## What's proved
`stet prove` proves these for every table and question. The claims are in whatif.stet and src/tables.stet, and the words that they use are defined apart from the code, mostly in src/meaning.stet.

**Suggestions**
- A table's outcome is that of its first matching row, and `:already_wanted` is the answer exactly when that's the wanted one.
- Applying a suggestion gets the wanted outcome. Fixed fields keep their values, one-way fields move only their way, and each new value is one that its field can have.
- A suggestion stops working if any of its changes are left out or made smaller.
- There are at most `count` suggestions, at their true costs. They come by cost and then by fewest steps.
- None repeats an earlier one by asking for all that it does, or with different ways, by making all of its moves.
- Nothing that's allowed and would work is cheaper than the first suggestion. Any such input that's cheaper than the last is shown, or repeats a suggestion that costs no more, even if the budget ran out.
- If a complete answer has fewer than `count` suggestions, whatever is allowed and would work repeats one of them.

**Rooms**
- Each change has a room, which holds the suggested value. Any pick from each room, all at once, is allowed and gets the wanted outcome, even if the budget ran out.
- In a complete answer, no room could be larger, with the earlier changes anywhere in their rooms and the later ones as suggested.

**Round figures**
- The result is allowed, gets the wanted outcome and states its true cost. It changes no field that the given suggestion doesn't.
- It stops working if any one change is left out, or if it has eight or fewer, any group of them.
- Each figure is the round one or the exact one. It only stays exact if its multiple is past the field's limit, or if rounding just that figure would lose the outcome.
- If the figures work when they're all rounded, as far as the fields' limits allow, those are the ones shown. Changes are then only left out if some were needless.

**Every call**
- A call is refused exactly when its table, input, question or units don't fit together, or its suggestion isn't allowed or doesn't get the wanted outcome.
- `suggest` and `rooms` make no more tries than their budget, and only say `:out_of_budget` once they've made them all.
- `suggest`, `rooms` and `rounded` always end. They only panic for a count or a budget that's out of range, or a total cost that overflows an `i128`. That would take about a billion fields, though this figure isn't proved. `Table.new` and `Table.outcome` don't panic.

The proofs suppose that memory doesn't run out, and that Stet's own library does what it says. As a second defense, `suggest` also checks each answer against the rows as you wrote them. The proofs don't rely on that check, and they show that it always passes.

## What's only tested
`stet test --scripts` runs the tests, and this page's examples in a new program.
- Nothing is proved about time or memory, or that any particular budget is enough. The tests limit the tries and the memory on awkward tables, including the kinds listed under "Budgets and speed". Times are only measured.
- Models that try every input are compared with the package on thousands of small tables. They share nothing with the claims, so they also test that the claims mean what this page says.
- Splitting a refusing row into bands keeps the advice and its rooms.
- A larger budget only adds to an answer, and the order of a question's fields or of a row's tests doesn't change it. A room that's cut short is either full or just its suggested value.
- The tests alone check which figure is rounded when two only work apart, and which change or group is left out when either could be. The same goes for which `Problem` is reported, and how answers are printed.

## Finding your way in the code
whatif.stet is the whole interface. In src/, terms.stet turns a question into axes and rules. search.stet and savings.stet find suggestions, the room_ files find rooms, and rounding.stet puts a suggestion in round figures. The lemmas are in src/proofs/. The tests in tests/ are filed by topic, and the models are in tests/model/. NOTES.md has the rules that must always hold.
