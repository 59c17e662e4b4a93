# Notes

## Open questions
- **Is rule 7 met well enough where a row is cut exactly where other rows' bands end?** The search can't tell those pieces from the rest of the grid. On about one drawn rate card in a hundred, it then needs over a quarter more tries, and at worst five times as many, as in 20 for 4 or 255 for 66. The advice is the same.

## Rules that must always hold
1. If I make a suggestion's changes, the table gives me the outcome that I wanted.
2. I'm never told to change a fixed field, to move a one-way field the wrong way, or to use a value that the field can't have.
3. Every change is needed: if I leave one out, the suggestion stops working. Round figures with up to eight changes stop working if I leave out any one or more of them.
4. Suggestions come cheapest first, at their true cost, and none asks for all that another does.
5. Nothing cheaper is kept from me. With different ways, any cheaper way that I'm not shown makes all the moves of a suggestion that I am shown, and costs at least as much as that one. If I'm told that the search was complete and found nothing, then nothing would have worked.
6. A search, for suggestions or for rooms, stays within its budget, and tells me if that cut it short.
7. Splitting one refusing row into bands never changes what I'm advised, ties apart, and hardly changes the budget that I need.
8. Whatever I pick from each room, all at once, is allowed and gets the wanted outcome, even if the budget ran out.
9. The cost that I'm shown for round figures is what the question charges for those figures.
10. Rounding leaves alone each field that the exact suggestion does, whether or not its value is round.

## Other rules
- Without the option for different ways, two suggestions are distinct if neither asks for all that the other does. So "earn 500 more and owe 100 less" and "earn 100 more and owe 500 less" are both offered, and so are two different choices for one field.
- With different ways, each suggestion is the cheapest that doesn't make all the moves of any one earlier suggestion. A move is raising a field, lowering it, or switching it to another choice, however far and to whichever choice.
- Near copies that are skipped don't use up the budget one by one, whether they come from one row or from many, and even if refusals stand before those rows.
- A refusing row whose fields no other row tests adds a few tries, and doesn't multiply them.
- A search that runs out of budget returns only the suggestions that it knows to be the cheapest, which may be none.
- Suggestions that cost the same come with the fewest steps first. Beyond that their order means nothing, but the same question always gets the same answer.
- It's fine that joining bands costs a few tables some extra tries.
- The budget counts tries, and not time or memory, so a hard table can take long.
- Long, scattered lists of labels mustn't make a search, for suggestions or for rooms, take gigabytes at the default budget, whichever labels each row lists.
- A search may say that it ran out of budget even though there was nothing more to find.
- A count below 1 or a negative budget panics.
- Each field needs a freedom. One that's left out is refused, and isn't taken as fixed.
- A wanted outcome that no row has is refused, and isn't answered with "nothing would work".
- An input outside its field's limits is refused. A row's range may reach past those limits, but may not run backward.
- A label given for a field of numbers, or a number for a field of levels or choices, has a problem of its own, both in a question and when reading a table's outcome.
- A row may test one field several times, and then all of those tests have to pass.
- An input that no row matches has no outcome, so it never counts as getting the wanted one.
- The room of a number or a level is the unbroken run from the suggested value onward, in the direction of the move. That of a choice is every choice that would work, apart from the present one.
- Rooms are settled in the order of the table's fields. Each is as large as it can be, with the earlier changes anywhere in their rooms and the later ones at their suggested values.
- Finding rooms has its own budget, and a long run doesn't take a try for each value. If it runs out, no room is larger than it would have been in full.
- Rooms are refused for a suggestion that doesn't get the wanted outcome, or that has a change which the question doesn't allow. That includes one that doesn't start from the input's value, one that changes nothing, and a second change to one field.
- A suggestion that's made by hand may list its changes in any order, and may have more than it needs. Its stated cost is ignored. One with no changes has no rooms, and is refused unless the input already gets the outcome.
- In round figures, a changed number that has a unit goes on to the next multiple of it, in the direction of its move, unless it's one already. Multiples are counted from zero. Nothing else is rounded.
- A figure stays exact if its multiple is past the field's limit. The others are rounded all together if that works, and otherwise one at a time, in the order of the table's fields, wherever the outcome stays the wanted one.
- A figure that can't be rounded stays exact, with no flag.
- A change that rounding makes needless is left out, and so is one that a suggestion made by hand never needed. The dearest goes first, and of two that tie in cost and steps, the later field's. Then, if eight changes or fewer remain, so is a group of them that can be left out together. The dearest group goes, and ties are settled in the same way. A figure that could then be rounded is.
- Each suggestion is rounded alone, so the caller sorts them and drops repeats. Rule 4's order and distinctness are only promised of what a search returns.
- Rounding refuses what rooms do, before it looks at the units. It refuses a unit below 1, or for a field of labels or one that the table lacks, even if the suggestion doesn't change that field.
