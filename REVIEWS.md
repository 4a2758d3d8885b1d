# Reviews

## 2027-01-07, of 5d2fb0e
**No bug found.** All of this went through the built command.
- 3,000 random nights of six calls each, with random trees, stages of 0 minutes, many ties and
  minimums. A separate checker agreed on stages, charges, lapse times, the revised batches, the most
  loaves that can be redirected, and who is rushed. Nobody paid more or went shorter than they did
  alone, and sending a set again, against its revised plan, changed nothing.
- Files that were cut short, doubled, linked or piped from the command itself, repeated and misspelled
  fields, time zones and microseconds, extreme numbers, a very deep tree, control characters in
  names, and a full disk.
- 5,000 changes to one dough took under two seconds, even against the spares of 5,000 cuts. 20,000
  against as many took 10 to 12 seconds, which is beyond the size that was asked for.

### For the owner to decide
README.md or NOTES.md allows each of these, but each could hurt someone. They use the example's
doughs, on 2027-01-07. Batch W1 starts at 01:00, and makes Ann's 100 white medium. The others start
with no loaves, and want white medium unless it says otherwise. All orders are due at 12:00.

1. **One loaf can still be rushed for 85.00, despite a minimum.** With `min_loaves` 50, at 03:00 Ann
   cuts to 41 and Di asks for 60. Di gets Ann's 59, and pays 85.00 to rush the last one. The ticket
   "Don't rush a handful of loaves" would leave her 1 short, for nothing. This is the open question
   in NOTES.md: the program puts rule 8 before the ticket.
2. **A customer goes short under the minimum when everyone could be served at no extra cost.** With
   `min_loaves` 50, at 03:00 Ann cuts to 70, Ed asks for 500 white thick, and Di asks for 30. Ed gets
   Ann's 30 and pays 85.00 to rush 470, and Di is 30 short. If Di asks before Ed, nobody is short, and
   he pays the same. The ticket does ask for the pairing to stay as it was.
3. **A shortfall isn't filled by a later cut.** At 09:00 Di asks for 50, and is 50 short. At 09:01 Ann
   cuts 50, and pays 20.77. They stay on offer, and Di gets them only if she asks again. An earlier
   ticket settled this, but the minimum makes shortfalls more common.
4. **The plan that's given is taken on trust.** At 03:00 Ann cuts to 0, and pays 35.45. Each of these
   is then accepted at 04:00, with no warning:
   - Two calls use that same revised plan. Each gives away the 100 spares, and credits Ann 35.45.
   - Her entry in `spares` is pasted twice. 200 loaves are given away, and she's credited 70.90.
   - Its `spent_per_loaf` is edited to 35.45. She's credited 3,545.00 when the 100 are taken.
5. **A spare's `can_become` may list less than the tree allows.** After that same cut, add a product
   beside white medium and white thick. An order for 60 of it at 04:00 is rushed for 85.00, while 100
   unsliced loaves stay on offer. The same happens if white thick is deleted from the list by hand.
   README.md says that spares keep their choices, but NOTES.md says that a plan is refused unless
   they "agree with the tree".
6. **A wrong date in the first set of changes makes a cut free.** Ann's cut to 0 costs 41.55 at 06:00.
   Dated a day early, it costs nothing, and her bagged loaves count as never started. An earlier
   ticket accepted this.
