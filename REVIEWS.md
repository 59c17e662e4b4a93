# Reviews

## 2027-01-07, at 5fd55b7
I called the package from a throwaway program. On 6,000 small random tables, with ties, free changes, the highest costs and fields at either end of Int, I checked its suggestions, different ways, rooms and round figures against a new model that tries every input. None was wrong. I then timed rate cards of up to 90,000 rows in several orders, staircases, a row for each of 120,000 postcodes, and a count of 10,000 suggestions. That found two bugs. Neither gives advice that doesn't work.

### Bug 1. `rooms` takes gigabytes on a table with one scattered list of labels
**Input.** The wanted outcome is approve, and the budgets are the defaults. The fields, in order:
- Income is 0 to 1,000,000, starts at 0, and only goes up, at 1 a step.
- Debt is 0 to 1,000,000, starts at 1,000,000, and only goes down, at 1 a step.
- Postcode has the choices p0 to p39999, starts at p0, and costs 10 to change.

The first row approves an income of at least 1,000 with a debt of at most 900,000 and any odd-numbered postcode. Then for each i from 0 to 3,999, a row declines an income of at most 10,000 + 100i with a debt of at least 4,000 + 40i. A last row approves an income of at least 900,000. Ask for the rooms of the first suggestion, which is income to 1000, debt to 900000 and postcode to p1.

**Right answer.** The rooms, in some tens of MB. NOTES.md says that long, scattered lists of labels mustn't make a search take gigabytes at the default budget, and its rule 6 counts finding rooms as a search. README.md says that such lists add at most about 1 KB a try, however long they are.

**What it did.** The rooms are right, but they take 3.5 s and **2.0 GB**, in at most 12,000 tries. That's over 160 KB a try. With 8,000 declining rows they take 8 s and 4.0 GB. If the first row lists p1 to p20000 instead, which is just as many postcodes, they take 13 ms and 19 MB.

### Bug 2. Near copies use up the budget one by one, if a refusal stands before their rows
**Input.** The wanted outcome is approve, with `different_ways: true`. The fields, in order:
- Deposit is 0 to 1, starts at 0, and only goes up, at a cost of 1.
- Product has the choices p0 to p2000, starts at p0, and costs 10 to change.
- Guarantor is no or yes, starts at no, and costs 500 to change.

The first row approves a guarantor of yes. The second declines a deposit of at most 0. Then 2,000 rows each approve one product, p1 to p2000. The budget is 1,000.

**Right answer.** Complete, with two ways: deposit to 1 with another product (cost 11), and guarantor to yes (cost 500). The other 1,999 products are near copies of the first way. NOTES.md says that those don't use up the budget one by one, "whether they come from one row or from many", and README.md says that skipping one isn't a try, "even if it has a row of its own".

**What it did.** `:out_of_budget([])`. It needs 2,002 tries, and 4,002 for 4,000 products. It needs 3 if one row lists all the products, and 2 if the declining row and its field are taken out.

It happens at the default budget too. With five such fields, each with its own declining row, and 20,000 products, it needs 100,002 tries, against 7 for one row. So it says `:out_of_budget` after the first way, and never offers the guarantor.

### For the owner to decide
README.md or NOTES.md allows each of these, but they could hurt a user.
- **A refusal that's split by two fields gets no answer if its rows are shuffled.** Take the rate card in tests/bands.tests, without area and with home costing 5,000. Split each of its 400 income bands into a row for rent and one for own. In order, that's complete within 600 tries, with income to 40000. Shuffled, it's `:out_of_budget([])` at the default budget. README.md only calls rows bands if they differ in one field, but a reader of rule 7 in NOTES.md could expect this to work. Two refusals whose bands alternate can get no answer either.
- **The order of rows can turn a second into two minutes.** Eight fields of 0 to 399 each have four bands of 100, numbered 0 to 3. They start at 50 and go either way, at 1 to 8 a step. A row declines each of the 56,598 combinations whose numbers add up to under 16, and a last row approves the rest. In order, `suggest` takes 0.6 s. Shuffled, it takes 118 s for an answer that's also complete.
- **Nothing tells a caller that a figure wasn't rounded.** If only 41,010 to 41,900 is approved, `rounded` with a unit of 1,000 returns "income from 38250 to 41010", and that would go into the letter.
- **A letter can give the same advice twice.** If rows approve an income of at least 44,000, and one of at least 43,210 with a debt of at most 21,900, both suggestions round to "income from 40000 to 44000". README.md leaves it to the caller to drop repeats.
- **A count of 0 or a negative budget panics,** at the call, and isn't a `Problem`. That matters to a caller who works either one out, as in "three, less those already shown". README.md didn't give these limits, and said that `suggest` doesn't panic for any count or budget.

## 2027-01-07, at e502422
The code is the same as in the last review, so I left its findings alone and tried what it hadn't, from a throwaway program that adds the package. I split one refusal in each of 5,000 random rate cards, and compared the tries needed and the rooms. On those I also shuffled each row's tests and cut the budget short. I wrote one table in five first-match styles, and tried 50,000 suggestions, a list of 850,000 postcodes, and the memory of 195 different ways. I also made 50 calls as concurrent tasks, and stopped searches with `tasks.isolated`. I found one bug, and no advice that doesn't work.

### Bug. Splitting one refusing row in two can cost someone their only suggestion
**Input.** The wanted outcome is approve, and the count and budget are the defaults. The fields, in order:
- Income is 0 to 1,000,000, starts at 0, and only goes up, at 1 a step.
- Product has the choices p0 to p299, starts at p0, and costs 10 to change.
- Home is rent or own, starts at rent, and costs 5,000 to change.

For each i from 0 to 399, two rows decline an income of 100i to 100i + 99, one for rent and one for own. Rent comes first if i is even, and own if it's odd. Then 300 rows each approve one product. These are the rows of "bands that are each split by a second field" in tests/bands.tests. They give `:complete` with "income from 0 to 40000 (cost 40000)", in 600 tries.

Now split just the first row, which declines renters with 0 to 99, into one for 0 to 49 and one for 50 to 99.

**Right answer.** The same suggestion, in about 600 tries. Rule 7 in NOTES.md says that splitting one refusing row into bands never changes the advice, and hardly changes the budget that's needed. NOTES.md allows "some extra tries", but not 200 times as many.

**What it did.** `:out_of_budget([])`, with or without different ways. It needs 120,600 tries. Splitting the 2nd, 101st or 131st row instead gets no answer either, and splitting the 401st needs 60,900 tries. If rent comes first in every pair, each split that I tried still needs 600.

### For the owner to decide
README.md or NOTES.md allows each of these, but they could hurt a user.
- **Round figures can keep two changes that are needless together.** Income starts at 40,000 and costs 1 a step, product starts at "fixed" and costs 100 to switch to "tracker", and term starts at 25 and costs 10 a step. One row approves an income of at least 44,000 with "fixed" and a term of at most 25. Another approves at least 43,210 with "tracker" and a term of at least 30. With a unit of 1,000, the first suggestion becomes "income from 40000 to 44000, product from fixed to tracker, term from 25 to 30 (cost 4150)", though that income alone would do. Rule 3 only leaves out one change at a time.
- **A table of 13 rows can get no answer.** Ten rows each decline someone who has none of three documents. Each of the 30 documents is a field of no or yes, and costs 10. Income starts at 0 and goes up, and debt starts at 500 and goes down, each at 1 a step. Two more rows decline an income of at most 4 with a debt of at least 490, and one of 5 to 20 with a debt of at least 495. A last row approves the rest. That's `:out_of_budget([])`, and needs 147,625 tries. Each such row of documents triples the tries, although no other row tests its fields.
- **Brackets that are written as "up to" take far more tries.** Income is 0 to 999,999 and starts at 0, and debt starts at 200,000 and goes down, each at 1 a step. A row declines an income under 1,000. Then for each i from 0 to 9,999, a row declines an income of at most 100i + 99 with a debt over 40i, and the next approves an income of at most 100i + 99. That's `:out_of_budget([])` after 12 s. With `:between(100i, 100i + 99)`, which gives every input the same outcome, it's complete in 8 ms.
- **The order of the fields can decide whether rooms are found.** A row declines a debt of at least 10,000. Then for each i from 1 to 500, a row approves an income of 100i to 100i + 99, and the next declines one of at most 100i. Income starts at 0 and goes up, and debt starts at 12,000 and goes down. With debt as the first field, the rooms take 502 tries. With income first they need 125,751, so the default budget gives just "debt: 9999", where anything down to 0 would do.
- **A low budget doesn't always make `rooms` quick.** There are 200,000 postcodes, which come before income in the fields. Rows decline the even ones, then an income under 1,000, and then for each postcode i, an income of at least 50,000 + i. A last row approves the rest. Starting from p0 and an income of 0, the first suggestion's rooms take 15 s with a budget of 20. For 40,000 postcodes they take under 1 s.
