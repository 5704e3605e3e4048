# Notes

## Open questions
SPEC.md is a short brief, so these were decided here. The guild may want them otherwise.
- **Where is the center?** It starts in the middle of the cast-on and is carried up through the rows
  like a marker, so shaping on one side moves it away from the middle of the needle. A motif has
  drifted if its middle is even half a stitch from it.
- **What is a section length?** A number that the designer leaves open within a range. It can count
  stitches, repeats within a row, or repeats of a block of rows.
- **What is a shawl's width?** Its widest row, at the swatch's gauge. For a triangle that is the
  length of the live edge, and not the wingspan.
- **How large can a shawl be?** SPEC.md gives no limit, but a lane's numbers have to end somewhere.
  A row holds at most 1,000,000 stitches, and a shawl has at most 1,000,000 rows.

## Rules that must always hold
1. In every size that I'm offered, each row uses exactly the stitches that the row before it made.
2. A size that's marked symmetrical has the same count on both sides of its center, after every row.
3. In every size that I'm offered, each center motif sits on the center.
4. The counts that are accepted, and the first failing row of each other count, are exactly what I'd
   find by knitting them one stitch at a time.
5. No workable size that's nearer to my request is passed over.
6. The yarn that I'm told to buy is never less than my swatch says the stitches take.
