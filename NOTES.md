# Notes

## Rules that must always hold
1. If I make a suggestion's changes, the table gives me the outcome that I wanted.
2. I'm never told to change a fixed field, to move a one-way field the wrong way, or to use a value that the field can't have.
3. Every change is needed: if I leave one out, the suggestion stops working.
4. Suggestions come cheapest first, at their true cost, and none asks for all that another does.
5. Nothing cheaper is kept from me. If I'm told that the search was complete and found nothing, then nothing would have worked.
6. The search stays within its budget, and tells me if that cut it short.
7. Splitting one refusing row into bands never changes what I'm advised, ties apart, and hardly changes the budget that I need.

## Other rules
- Two suggestions are distinct if neither asks for all that the other does. So "earn 500 more and owe 100 less" and "earn 100 more and owe 500 less" are both offered, and so are two different choices for one field.
- A search that runs out of budget returns only the suggestions that it knows to be the cheapest, which may be none.
- Suggestions that cost the same come with the fewest steps first. Beyond that their order means nothing, but the same question always gets the same answer.
- The budget counts tries, and not time or memory, so a hard table can take long.
- Long, scattered lists of labels mustn't make a search take gigabytes at the default budget, whichever labels each row lists.
- A search may say that it ran out of budget even though there was nothing more to find.
- Each field needs a freedom. One that's left out is refused, and isn't taken as fixed.
- A wanted outcome that no row has is refused, and isn't answered with "nothing would work".
- An input outside its field's limits is refused. A row's range may reach past those limits, but may not run backward.
- A label given for a field of numbers, or a number for a field of levels or choices, has a problem of its own, both in a question and when reading a table's outcome.
- A row may test one field several times, and then all of those tests have to pass.
- An input that no row matches has no outcome, so it never counts as getting the wanted one.
