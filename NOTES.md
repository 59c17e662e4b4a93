# Notes

## Open questions
- **When are two suggestions distinct?** SPEC.md doesn't say. Here they are if neither asks for all that the other does. So "earn 500 more and owe 100 less" and "earn 100 more and owe 500 less" are both offered, and so are two different choices for one field. The other reading, one suggestion for each set of fields, would give more variety but hide real alternatives.
- **What should a search that runs out of budget return?** Here it returns only the suggestions that it knows to be the cheapest, which may be none. It doesn't fill the list with ones that work but might be needlessly costly. That can happen on a plain table: 400 refusing bands of one field, followed by 300 wanted rows, use up the default budget and give nothing, since the bands are crossed again for each wanted row.
- **Should the budget limit time and memory too?** Here it only counts tries. At the default, 600 rows of 50 tests take about 90 s and 530 MB, and rows that each shorten a list of 5,000 scattered labels can take several gigabytes. A budget that charged for the work of each try would bound both, but would change what its number means.
- **Should a value of the wrong kind have a problem of its own?** Here it's a `:bad_value`, so giving `:label("29")` for an age is reported as "age can't be 29". A new case would be clearer, but would break importers that match on every `Problem`.

## Rules that must always hold
1. If I make a suggestion's changes, the table gives me the outcome that I wanted.
2. I'm never told to change a fixed field, to move a one-way field the wrong way, or to use a value that the field can't have.
3. Every change is needed: if I leave one out, the suggestion stops working.
4. Suggestions come cheapest first, at their true cost, and none asks for all that another does.
5. Nothing cheaper is kept from me. If I'm told that the search was complete and found nothing, then nothing would have worked.
6. The search stays within its budget, and tells me if that cut it short.

## Other rules
- Suggestions that cost the same come with the fewest steps first. Beyond that their order means nothing, but the same question always gets the same answer.
- A search may say that it ran out of budget even though there was nothing more to find.
- Each field needs a freedom. One that's left out is refused, and isn't taken as fixed.
- A wanted outcome that no row has is refused, and isn't answered with "nothing would work".
- An input outside its field's limits is refused. A row's range may reach past those limits, but may not run backward.
- A row may test one field several times, and then all of those tests have to pass.
- An input that no row matches has no outcome, so it never counts as getting the wanted one.
