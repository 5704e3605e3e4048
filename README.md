# Stitch Counts That Work

`stitches` walks a lace pattern's rows for thousands of starting counts together, one in each SIMD
lane. It prints the workable sizes near those that you ask for, the yarn that they need, and the
first failing row of any other count. It can also write a size out, row by row.

    $ stet build -o tmp/stitches
    $ tmp/stitches patterns/haapsalu.lace --size 50x150 --count 100..101
    Near 50x150 cm
      Width    Length  Cast on  edge  gap  body  Rows   Yarn
    50.0 cm  148.8 cm       95     3    4    37   387  559 m  symmetrical
    50.0 cm  148.8 cm       95     6    3    37   387  559 m  symmetrical
    48.9 cm  148.8 cm       93     5    3    37   387  549 m  symmetrical

    100 with edge=3 gap=1 body=20: fails at row 9 (line 16), the motif is half a stitch off center
    101 with edge=3 gap=5 body=20: works, symmetrical (one of 93 choices that work)

| Option | What it does |
|-|-|
| `--size 60x180`, `--size 60` | Lists the sizes nearest to this width and length in cm, or to this width |
| `--nearest 10` | Lists that many for each size, in place of 3 |
| `--symmetrical` | Lists only symmetrical sizes |
| `--gauge 16x24`, `--gauge 17.5x24` | Works out sizes and yarn at this many stitches and rows to 10 cm |
| `--count 97`, `--count 90..110` | Says whether each count works, or where it first fails |
| `--with gap=2`, `--with gap=2..4` | Tries only these lengths of a section |
| `--write` | Prints a sheet for each size and count, in place of the tables and count lines |

`--size`, `--count` and `--with` can be repeated. With no size or count, it reports on every count
that the pattern may cast on. It exits with 1 if sizes were asked for and none works, 2 for a bad
pattern or option, and 3 if output was lost.

## At your own gauge

This pattern's swatch has 19 stitches and 26 rows to 10 cm. If you get 16 and 24:

    $ tmp/stitches patterns/haapsalu.lace --size 50x150 --gauge 16x24
    Near 50x150 cm
      Width    Length  Cast on  edge  gap  body  Rows   Yarn
    49.4 cm  148.8 cm       79     4    1    34   357  523 m  symmetrical
    49.4 cm  148.8 cm       79     6    5    34   357  498 m  symmetrical
    50.6 cm  148.8 cm       81     5    1    34   357  534 m  symmetrical

- **Each number** is from 0.1 to 1000, with at most one decimal. The pattern has to have a swatch.
- **Widths and lengths** are at your gauge, in the tables and in a sheet's heading, and the nearest
  sizes are chosen by them. The count lines, and the rows of a given cast-on and lengths, don't change.
- **A larger stitch takes more yarn,** in proportion to its width or its height, whichever grew more.
  Here that's 19/16 of what the swatch gives, and at `--gauge 19x18` it's 26/18. The yarn is rounded up
  just once, at the end.
- **A tighter gauge doesn't lower the yarn.** You're never told to buy less than the swatch gives for
  the same stitches, so you may have some left over.

## A sheet for the knitter

    $ tmp/stitches patterns/haapsalu.lace --size 50x150 --write
    Cast on 95 with edge=3 gap=4 body=37
    50.0 x 148.8 cm, 387 rows, 559 m, symmetrical
    Row 1: k95 (95 sts)
    Rows 2-8: repeat row 1, 7 more times
    Row 9: sl1, k3, [k2, k2tog, yo, k1, yo, ssk, k6] 3 times, center [k2, k2tog, yo, k1, yo, ssk, k2], [k6, k2tog, yo, k1, yo, ssk, k2] 3 times, k4 (95 sts)
    Row 10: sl1, k3, p87, k4 (95 sts)
    Row 11: sl1, k3, [k1, k2tog, yo, k1, nupp, k1, yo, ssk, k5] 6 times, k1, k2tog, yo, k1, nupp, k1, yo, ssk, k5 (95 sts)
    Row 12: sl1, k3, p87, k4 (95 sts)
    Row 13: sl1, k3, [k2tog, yo, k1, nupp, k1, nupp, k1, yo, ssk, k4] 6 times, k2tog, yo, k1, nupp, k1, nupp, k1, yo, ssk, k4 (95 sts)
    Row 14: sl1, k3, p87, k4 (95 sts)
    Row 15: sl1, k3, [k2, yo, ssk, nupp, k2tog, yo, k6] 6 times, k2, yo, ssk, nupp, k2tog, yo, k6 (95 sts)
    Row 16: sl1, k3, p87, k4 (95 sts)
    Row 17: sl1, k3, [k3, yo, cdd, yo, k7] 6 times, k3, yo, cdd, yo, k7 (95 sts)
    Row 18: sl1, k3, p87, k4 (95 sts)
    Rows 19-378: repeat rows 9-18, 36 more times
    Row 379: k95 (95 sts)
    Rows 380-386: repeat row 379, 7 more times
    Row 387: bo95 (0 sts)

- **Each `--size`** gives the first size of its list, and each `--count` the choice on its line. Sizes
  come first, and then counts. `--write` needs at least one, and refuses a range of several counts.
- **If no size works, or any count fails,** there are no sheets. It says why on standard error, and
  exits with 1.
- **The heading** has the size table's figures and mark, or with no swatch just the rows and the mark.
  The mark is that of the pattern as you wrote it, so a bias panel that's worked once keeps it, though
  the sheet drops the panel's brackets.
- **Each row** is tidied, and ends with the stitches that it leaves. NOTES.md has the rules for that,
  and for folding repeated rows.
- **At the far end of a row** the border is reversed, inside its brackets too. `k2tog` and `ssk` swap,
  so do `k3tog` and `sk2p`, `skp` becomes `k2tog`, and `sl` becomes `k`.

## Writing a pattern

    swatch 19 stitches x 26 rows = 10 x 10 cm, 6.4 m   # and the yarn that it took
    cast on 41..401                # the counts to try
    section edge 3..6              # a number for the program to choose
    section body 20..50
    stitch star uses 3 makes 3 loops 4

    border sl, k edge              # starts each later row, and ends it mirrored
    repeat body times
      row *yo, k2tog, star*, center [yo, cdd, yo], *star, ssk, yo*
      row [p1, k1] 2 times, *p1*, [k1, p1] 2 times
    end
    border none
    row *bo1*

- **Rows** are written as they're knitted, and the work is turned after each.
- **A `repeat`** may be worked 0 times, so long as every choice of lengths knits some row. Otherwise
  the pattern is refused, even with a `--with` that leaves out the 0.
- **The stitches** are `k p sl yo co bo`, which can take a number as in `k3`, and
  `m1 kfb k2tog p2tog ssk skp k3tog p3tog sk2p cdd nupp`. Any can be followed by a section's name, as
  in `k edge`. `stitch` defines another. A nupp counts as one stitch, and takes 7 loops of yarn.
- **Write a nupp or a bobble as one stitch,** and not as it's knitted. The rows can't say whether new
  stitches will lie flat, so every stitch that a row makes counts toward the width. If one row opens
  each nupp into 7 stitches and the next purls them together, a shawl that's said to be 46.8 cm wide
  can knit up to 24.7 cm. For any size, define a stitch that uses 1 and makes 1, and give all its yarn
  as `loops`. The next row then works it as one stitch:

      stitch nupp9 uses 1 makes 1 loops 9
      stitch bobble uses 1 makes 1 loops 16   # three short rows of 5, and the stitch that closes it
      row *k5, nupp9*, k5
      row *p1*

- **`[…] 3 times`** is worked that often, and **`*…*`** as often as it fits, which may be not at all.
  A row can have one `*…*`, or one on each side of its motif.
- **`center […]`** is a motif whose middle has to be on the center. `center []` is the gap between
  two stitches.
- **The center** starts in the middle of the cast-on, and follows each motif. In a row with none, an
  increase or a decrease counts for the side that its middle is on, or half for each if that's on the
  center.
- **A repeat that makes as many stitches as it uses** never moves the center, since the rows can't
  say whether it's lace or a bias panel. So `[yo, k20, k2tog] 1 times` leaves a shawl marked
  symmetrical, even where it would move a real marker. Write a panel that should move the center
  without the brackets, as `yo, k20, k2tog`.
- **The width** is that of the widest row. For a top-down triangle that's its live edge, and not its
  wingspan.
- **The swatch** is taken to have one loop of yarn in each stitch. A slipped stitch takes one loop,
  as a knit stitch does.

patterns/ has a rectangle and a crescent.

## What's proved, and what's tested

The proofs compare the program with src/model.stet, which writes every row out and knits it one
stitch at a time. That's what "by hand" means below. Most start from the pattern as it was read, with
its borders added, and end at the numbers that are printed. They're about answers that are given, and
don't rule out the program stopping with an error.

### Proved

Each size and each count's line is knitted again by integer code, from the rows as you wrote them.

The center in these rules is the one under "Writing a pattern", which a repeat that keeps its count
never moves. So after a bias panel in `[…]` or `*…*`, a real marker can be somewhere else. A motif
that's said to be centered can then be off it, and a shawl that's marked symmetrical can be lopsided.

- An offered size works by hand. Each row uses exactly the stitches that the row before it made, and
  each motif is on the center.
- Its rows are those knitted by hand, and its width and length are right to the nearest millimeter,
  at the swatch's gauge or at the one that you give with `--gauge`.
- Its yarn is the swatch's rate times the loops of all its stitches, scaled up by a stitch's width or
  its height at your gauge, whichever grew more, and then rounded up to the next meter. At no gauge is
  it less than the swatch gives.
- A size or a count is marked symmetrical exactly when it has as many stitches on each side of the
  center, after every row.
- With the lengths on its line, a count works exactly when it does by hand, and otherwise fails on
  the same row and line. That no other lengths would make it work is only tested.
- This code accepts every row that fits, within the limits in NOTES.md.

A sheet is knitted by the same code. These rules are proved of its rows before they're put into
words. The printed text, with the figures and the mark in its heading, is only tested.

- Followed with its repeat lines, it has every row of the pattern in order, each with just the
  stitches that it has by hand. Tidying a row never adds, drops, renames or reorders a stitch.
- Each of its rows uses exactly the stitches that the row before it made, and makes the count at its
  end.
- Mirroring a standard stitch for the far end of a row doesn't change its stitch counts or its yarn,
  and never gives `sl`. That a border gets the right mirrored stitches is only tested.

Two things are proved about reading a pattern:

- Each standard stitch, `sl` included, takes at least a loop for each stitch that it makes. That a
  pattern's words are read as those stitches is only tested.
- A pattern that's accepted has a row with every choice of the lengths that it declares. That each
  size and count is given one of those choices is only tested, and so is that no good pattern is
  refused.

These four shortcuts in the searches are proved, each by itself. Their other shortcuts, and the
searches as a whole, are only tested.

- Choices that differ only in how often they work the outermost repeats form a *family*, and all
  have the rows that are planned for it.
- Counts that share a lane because they're whole repeats apart fail on the same row, or all work and
  are as symmetrical as each other, with every choice in the family.
- The main search for sizes only looks at the widths, lengths and counts that are near enough to your
  request. Those ranges never leave out a size that could beat the worst on the list.
- A list only turns a size away, or drops one, when it's full of sizes that are no worse.

### Checked on every run

If the lanes disagree with the proved code about a line, the program stops before printing it. That
covers a count's verdict and failing row, and a size's widest row, symmetry and distance from the
request. It can't notice a better choice or a nearer size that the lanes missed.

### Only tested

- **That the lanes knit as the model does,** with their skipped passes and joined lanes. They count
  in floats, which the prover can't follow exactly. Their divisions are tried at and beside every
  multiple up to the limit on a row. Their answers are compared with the proved code, and with
  src/by_hand.tests, on generated patterns that include very wide and very steep rows.
- **That no nearer size is passed over,** as a whole. That includes being told that no size
  works. Besides the proved shortcuts, the search rules sizes out by knitting and joining them in
  lanes, and by surveying the lengths that they can come to. It's compared with knitting every row of
  every count and choice. Bands that are too long for that are only compared with narrower searches,
  and with some answers that are known.
- **That a size is one you asked for:** within the ranges of `cast on`, the sections and `--with`,
  and symmetrical if you gave `--symmetrical`. The order of ties is only tested too.
- **That `--gauge` is read as you wrote it,** and is the gauge that the tables and sheets are given.
  On generated patterns and gauges, the printed table is compared with knitting every size by hand.
- **A count's best choice, and how many work,** which are compared in the same way.
- **That condensing the rows changes nothing.** The searches work on condensed rows, so the proofs of
  their rules speak of those.
- **A sheet's text,** with its heading, its row numbers and where `center […]` stands, and that it's
  tidied and folded just as far as the rules say. On generated patterns, its rows are compared with
  those of src/plain_sheet.tests, and the printed sheet is read back and followed. Which size or count
  gets a sheet is only tested too.
- **The rest of reading a pattern,** with its borders and just what each stitch uses, makes and takes
  in yarn. So are the reason that's given for a failing row, and printing.

## Speed

Each shawl in bench/ tries 10,000 counts. `bench/time.sh tmp/stitches` times them. These are median
times on four cores of an AMD EPYC with AVX-512, and each run takes 2.8 to 3.5 MB.

| Shawl | Choices of lengths | 10 nearest to six sizes | Report on every count |
|-|-:|-:|-:|
| rectangle | 444,500 | 5 ms | 5 ms |
| crescent | 466,100 | 3 ms | 1.5 ms |
| triangle | 388,800 | 3 ms | 2 ms |

The lanes get there by not knitting anything twice:

- A lane skips the passes of a repeat that would each do what the last one did (src/trend.stet).
- Choices that differ only in how often they work the outermost repeats share their lanes up to the
  repeat where they part ways (src/outcomes.stet).
- Lanes that come to the same needle there are joined (src/chains.stet).
- In the report, one lane stands for all the wide counts that are whole repeats apart
  (src/counts.stet).
- For sizes, a count and a choice only get a lane if they could make the list (src/scout.stet).
- If that search drags on, as it can with long bands, the needles are surveyed for just the lengths
  that they can still come to (src/survey.stet), and the best are followed first (src/drafts.stet).

Some patterns gain less. These times are from four cores of a slower Intel Xeon. They're examples and
not limits, so a pattern of the same kind can take far longer.

- The time grows with the choices of the sections that are written in rows or count an inner repeat.
  With 96,000 of those, a size took 0.1 s and the report 3 s. If the pattern is also of a kind below,
  its time is multiplied by those choices.
- It multiplies with each section that counts two repeats, if the first changes the stitches. The
  report on a diamond that grows and shrinks by the same five bands of 1..20 took 17 s. With six, one
  size took half a minute, and the report was stopped after seven minutes.
- It also multiplies once there are more than a trillion choices in all. One size of a sampler took
  0.5 s with twelve bands of 1..20, and 10 s with thirteen.
- Bands that shape one side before a motif take time and memory by the square of their lengths. The
  report on three bands of 1..150 took under a second and 400 MB. With 1..300 it took 3 s and 1.4 GB,
  with 1..400 7 s, and with 1..600 25 s.
- Their sizes go by the square of the shawl's width in stitches. They mostly take under a second, and
  have taken 5 s with four or five long bands. It can take as long as the report to find that no size
  works, or one that's off by more than its own width and length. Rows near the limit of a million
  stitches can take minutes.
- With many long bands, the time also grows with `--nearest`. Five bands of 1..120 took 0.3 s to list
  1,000 sizes, and 17 s to list 100,000.

Holding a section with `--with` cuts the time in each case.

A sheet of a million short rows takes 0.1 s and 110 MB, and 1.3 s if they come to 530 MB of text.
It's slower if one repeat has thousands of increases or decreases, in a row with no motif, and each
pass changes the count or moves the center. With 1,000 a million rows take 1.6 s, and with 10,000 they
take 14 s, as they do in the size table.
