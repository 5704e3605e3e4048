# Notes

## Rules that must always hold
1. In every size that I'm offered, and on every sheet, each row uses exactly the stitches that the row
   before it made. The count at the end of a sheet's row is what's on my needle.
2. A size that's marked symmetrical has the same count on both sides of its center, after every row.
3. In every size that I'm offered, each center motif sits on the center.
4. The counts that are accepted, and the first failing row of each other count, are exactly what I'd
   find by knitting them one stitch at a time.
5. No workable size that's nearer to my request is passed over.
6. The yarn that I'm told to buy is never less than my swatch says the stitches take. With the
   standard stitches, that's at least the swatch's rate for every stitch that the shawl makes, slipped
   or not. With `--gauge`, it grows with a stitch's width or its height, whichever grew more.
7. Every size that I'm offered, and every count that's said to work, has at least one row.
8. Followed just as it's printed, repeat lines and all, a sheet has me work the stitches of my pattern
   in order, and gives the size, yarn and symmetry in its heading.
9. With `--gauge`, each width and length is what I'd knit at that gauge, to the nearest millimeter.

## Other rules

### Patterns
- A section has to be declared before it's used.
- A pattern that can have no rows is refused, even with a `--with` that leaves out the 0.
- At the far end of a row, a border is reversed inside its brackets too.
- A row holds at most 1,000,000 stitches, and a shawl has at most 1,000,000 rows. A pattern is refused
  if its written stitches, loops or rows can pass that number, or if it nests more than about 100
  deep. The refusal only names a row's loops if its stitches aren't too many.
- A row fails if the needle is empty, or if it would make more than 1,000,000 stitches.
- A motif has drifted if its middle is even half a stitch from the center.
- If all of one side is decreased away, the center stays at that edge.
- Rows are numbered from 1 as they're knitted, with every repeat counted. The cast-on isn't a row.
  It does count toward the width, and a row of binding off counts toward the length.
- Yarn is counted in loops. A stitch that's made, cast on, slipped or bound off is one, and so are
  `skp` and `sk2p`. A stitch of the designer's own has a loop for each stitch that it makes, and at
  least one, unless `loops` says otherwise.

### Options
- A size's distance from a request is the difference in width plus the difference in length, each to
  the nearest millimeter. Ties go to the symmetrical size, then the smaller cast-on, then the shorter
  sections in the order declared.
- One lopsided row is enough for a size to lose the symmetrical mark, even if a later row evens it
  out. It's still offered, as long as its motifs are on center.
- `--count` shows a count's best choice of lengths: a symmetrical one, or else one that works, or else
  the one that gets furthest. Of equals, it shows the first. The count needn't be in the `cast on`
  range.
- `--with` can only narrow a section's range. A second `--with` for the same section has to be within
  the first, and doesn't add to it.
- Each number of a `--gauge` is from 0.1 to 1000. It's digits, and perhaps a point and one more digit.
  So `.5`, `16.`, `16.50`, `+16` and `1e2` are refused, though `--size` takes such numbers.
- The nearest sizes are chosen at the `--gauge`, and a sheet's heading is given at it. The count lines,
  and the rows of a given cast-on and lengths, don't depend on it. The yarn is rounded up just once,
  after it's scaled.
- `--write` needs a size or a count, and refuses a range of several counts. The sizes' sheets come
  first, and then the counts', each with the choice on its line.
- With `--write`, `--symmetrical` doesn't turn a count away. When there are no sheets, standard error
  has the message for sizes first, and then each failing count's line.

### Sheets
- A sheet's heading has the size table's figures and mark, or with no swatch just the rows and the mark.
- A sheet's numbers have no commas, and its singulars are `1 row`, `1 st` and `1 more time`.
- A sheet's row has my stitches by my names, with its border, and with a number for each section and
  each `*…*`. It's tidied from the innermost brackets out:
  - Whatever is worked 0 times or is empty is left out, and whatever is worked once loses its brackets.
  - Neighboring `k` stitches are added up, and so are `p`, `sl`, `yo`, `co` and `bo`. A bracket that
    holds only one of them is multiplied out. They always show their number, except a single `yo`.
  - No other stitches are joined, and nothing is joined across a bracket that remains.
  - `center […]` always stays, even if it's empty.
- In a `repeat`, each run of passes that read just like the pass before is one line of the sheet, which
  names the last pass that was written. Inner repeats are folded in the same way, and nothing else is.
- A sheet of a million rows takes seconds at most, folded or not.
