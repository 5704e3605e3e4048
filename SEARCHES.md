# How the searches fit together

This is for programmers. README.md says what the program does, and which of it is proved.

There are two searches: one judges every count, and one finds the nearest sizes. Both only propose
answers. Before a line is printed, plain integer code knits it again from the rows as they were
written (src/checker.stet for a count, and src/measures.stet for a size).

## Words

| Word | Meaning |
|-|-|
| choice | One length for every section. Choices are numbered, with the last section changing fastest. |
| leg | An outermost repeat, or the rows between two of those. A *pass* is one time through it. |
| family | The choices that differ only in how often they work the legs. They share one plan. |
| dial | The lengths that a section may still have, and what each one more adds. |
| needle | What a row leaves for the next: the stitches, and where the center is. |
| lane | One needle in a SIMD vector, which drops out when a row fails. |
| trend | What some rows do to any needle that's wide enough, worked out by arithmetic. |
| effort | A rough measure of time, counted in lanes. |

## What both searches use

src/condense.stet shortens the rows, src/families.stet sorts the choices into families, and
src/plan.stet boils a family's rows down to numbers. src/lanes.stet and src/sweep.stet then do all
the knitting. One lane stands for all the counts and choices that are bound to fare alike, so the
answers are the same as with a lane for each:

- A lane skips the passes that would each do what the last one did (src/trend.stet).
- A family's choices share their lanes up to the repeat where they part ways (src/outcomes.stet).
- Lanes that come to the same needle there are joined (src/chains.stet).

## Judging counts

src/counts.stet follows every family, with one lane for all the wide counts that are whole repeats
apart. src/verdicts.stet keeps each count's best choice, and how many work.

## Finding sizes

src/sizes.stet shares out the requests and families among *scouts* (src/scout.stet). A scout keeps a
shortlist for each request. It halves the sections' lengths (src/scope.stet), and drops a half once
arithmetic shows that it can't beat the worst size on the list (src/target.stet and src/reach.stet).
Each count and choice that's left gets a lane (src/candidates.stet).

That alone gives the answer. Three more ways give the same one, and are sometimes far quicker:

- **A sifting** judges a family's counts first, to leave out those that never work.
- **A probe** knits all of a half's choices together, which finds the widths that no repeat fits.
- **The drafts** (src/drafts.stet) take over a search that drags on, as it can with long bands. They
  *survey* many shawls at once for the lengths that they can come to (src/survey.stet), and split
  the most promising until it's a single size.

src/pacer.stet keeps account of the effort, and says when each is tried. A slip there costs time, but
can't change an answer.

## Changing them

The tests compare the searches with src/by_hand.tests and src/one_by_one.tests, which must never use
any part of a search. The tests of the whole command are in src/command/, and the scripts in test/
try the largest and slowest patterns. `bench/time.sh tmp/stitches` times three shawls of 10,000 counts
and some 400,000 choices each, which should take milliseconds.
