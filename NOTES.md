# Notes

## Rules that must always hold
1. If I make a suggestion's changes, the table gives me the outcome that I wanted.
2. I'm never told to change a fixed field, to move a one-way field the wrong way, or to use a value that the field can't have.
3. Every change is needed: if I leave one out, the suggestion stops working. Round figures with up to eight changes stop working if I leave out any one or more of them.
4. The cost that I'm shown is what the question charges for the figures that I'm shown, exact or round. A search's suggestions come cheapest first, and none asks for all that another does.
5. Nothing cheaper is kept from me. With different ways, any cheaper way that I'm not shown makes all the moves of a suggestion that I am shown, and costs at least as much as that one. If I'm told that the search was complete and found nothing, then nothing would have worked.
6. A search, for suggestions or for rooms, stays within its budget, and tells me if that cut it short.
7. Splitting one refusing row into bands never changes what I'm advised, ties apart, and hardly changes the budget that I need. The exception is a row that's cut exactly where other rows' bands end, which may take a few times as many tries. The joining of bands that this takes may cost a few other tables some extra tries.
8. Whatever I pick from each room, all at once, is allowed and gets the wanted outcome, even if the budget ran out.
9. Rounding leaves alone each field that the exact suggestion does, whether or not its value is round.

## Other rules
- The order of suggestions that tie in both cost and steps means nothing, but the same question always gets the same answer.
- A search may say that it ran out of budget even though there was nothing more to find.
- A row may test one field several times, and then all of those tests have to pass. Its range may reach past the field's limits, but may not run backward.
- An input that no row matches never counts as getting the wanted outcome.
- A question is refused if its input is outside a field's limits, if it leaves out a field's freedom, or if no row has its wanted outcome. The field isn't taken as fixed, and the answer isn't "nothing would work".
- A suggestion that's made by hand may have more changes than it needs, and its stated cost is ignored. One with no changes has no rooms, and is refused unless the input already gets the outcome.
- If two needless changes tie in cost and steps, rounding leaves out the later field's. Needless groups are only looked for once no single change can go, and their ties are settled in the same way.
- Rounding reports a fault in the question or the suggestion before one in the units.
