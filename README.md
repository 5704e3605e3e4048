# Stitch Counts That Work

`stitches` is a command for lace designers who want to offer one shawl in several sizes. You write
the rows once, and leave the cast-on and some lengths open. It finds the sizes near those that you
want in which every repeat comes out even, says how much yarn they take, and writes each one out for
the knitter. For any other count, it tells you the first row that fails.

## From a pattern to a sheet

Build the program with the Stet toolchain, from this folder:

    stet build -o tmp/stitches

This stole is in patterns/eyelets.lace. It may start with 60 to 140 stitches, have an edge of 3 or 4,
and work its four rows 80 to 120 times.

    swatch 19 stitches x 26 rows = 10 x 10 cm, 6.4 m
    cast on 60..140
    section edge 3..4
    section body 80..120

    border k edge
    repeat body times
      row *k2tog, yo, k4*, center [yo, cdd, yo], *k4, yo, ssk*
      row *p1*
      row *k1*, center [nupp], *k1*
      row *p1*
    end
    border none
    row *bo1*

Ask for the sizes that are nearest to 50 by 150 cm:

    $ tmp/stitches patterns/eyelets.lace --size 50x150
    Near 50x150 cm
      Width    Length  Cast on  edge  body  Rows   Yarn
    50.0 cm  149.6 cm       95     4    97   389  488 m  symmetrical
    50.0 cm  151.2 cm       95     4    98   393  493 m  symmetrical
    48.9 cm  149.6 cm       93     3    97   389  478 m  symmetrical

A symmetrical size has as many stitches on each side of its center, after every row. Add `--write` to
get a sheet for the first size:

    $ tmp/stitches patterns/eyelets.lace --size 50x150 --write
    Cast on 95 with edge=4 body=97
    50.0 x 149.6 cm, 389 rows, 488 m, symmetrical
    Row 1: k4, [k2tog, yo, k4] 7 times, center [yo, cdd, yo], [k4, yo, ssk] 7 times, k4 (95 sts)
    Row 2: k4, p87, k4 (95 sts)
    Row 3: k47, center [nupp], k47 (95 sts)
    Row 4: k4, p87, k4 (95 sts)
    Rows 5-388: repeat rows 1-4, 96 more times
    Row 389: bo95 (0 sts)

You can also ask how any count fares:

    $ tmp/stitches patterns/eyelets.lace --count 93..94
    93 with edge=3 body=80: works, symmetrical (one of 41 choices that work)
    94 with edge=3 body=80: fails at row 1 (line 8), the motif is half a stitch off center

The folder patterns/ also has a Haapsalu rectangle and a crescent.

## Writing a pattern

Each line is one statement, and `#` starts a comment.

- **`swatch`** gives your swatch's stitches, rows and size, and the yarn that it took. You need one to
  ask for sizes or give a gauge.
- **`cast on`** gives the counts to try.
- **`section`** names a number for the program to choose. It can count stitches, as in `k edge`, or the
  times that some stitches or rows are worked.
- **`row`** lists the stitches as they're knitted. The work is turned after each row.
- **`repeat 3 times`** repeats the rows up to its `end`. It may be worked 0 times, so long as every
  choice of lengths knits some row.
- **`border`** starts each later row with its stitches, and ends it with them in reverse, until
  `border none`. At the far end `k2tog` and `ssk` swap, so do `k3tog` and `sk2p`, `skp` becomes
  `k2tog`, and `sl` becomes `k`.
- **`stitch star uses 3 makes 3 loops 4`** defines a stitch of your own. Its `loops` say how much yarn
  it takes, where a knit stitch takes one.

A row is made of these:

- **The stitches** are `k p sl yo co bo`, which can take a number as in `k3`, and
  `m1 kfb k2tog p2tog ssk skp k3tog p3tog sk2p cdd nupp`. Any can be followed by a section's name. A
  nupp counts as one stitch, and takes 7 loops.
- **`[…] 3 times`** is worked that often, and **`*…*`** as often as it fits, which may be not at all.
  A row can have one `*…*`, or one on each side of its motif.
- **`center […]`** is a motif whose middle has to be on the center. `center []` is the gap between two
  stitches.

The center starts in the middle of the cast-on, and is carried up like a marker, so shaping on one side
moves it away from the middle of the needle. It follows each motif. In a row with none, an increase or
a decrease counts for the side that its middle is on, or half for each if that's on the center.

## Options

| Option | What it does |
|-|-|
| `--size 60x180`, `--size 60` | Lists the sizes nearest to this width and length in cm, or to this width. |
| `--nearest 10` | Lists that many for each size, in place of 3. |
| `--symmetrical` | Lists only symmetrical sizes. |
| `--gauge 17.5x24` | Works out sizes and yarn at this many stitches and rows to 10 cm, in place of the swatch's. |
| `--count 97`, `--count 90..110` | Says whether each count works, or where it first fails. |
| `--with gap=2`, `--with gap=2..4` | Tries only these lengths of a section. |
| `--write` | Prints a sheet for each size and each single count, in place of the tables and count lines. |

You can repeat `--size`, `--count` and `--with`. With no size or count, the program reports on every
count that the pattern may cast on.

At your own gauge, the yarn grows with a stitch's width or its height, whichever grew more. A tighter
gauge never lowers it, so you may have some left over.

The program exits with 1 if you asked for sizes and none works, or if a count for `--write` fails, and
then it prints no sheets. It exits with 2 for a bad pattern or option, and 3 if output was lost.

## Before you cast on

The program gives no warning of these, and each can cost you a shawl.

- **A size or a sheet is the nearest, however far off it is.** Ask the stole above for 60x300, and you
  get one that's 185 cm long. Always read the figures in the table or the heading.
- **The width is that of the widest row.** For a top-down triangle that's its live edge, and not its
  wingspan.
- **Write a nupp or a bobble as one stitch,** since every stitch that a row makes counts toward the
  width. If one row opens each nupp into 7 stitches and the next purls them together, a shawl that's
  said to be 46.8 cm wide can knit up to 24.7 cm. Define it with all its yarn as loops, as in
  `stitch nupp9 uses 1 makes 1 loops 9`, and have the next row work it as one stitch.
- **Write a bias panel without brackets or stars.** A repeat that makes as many stitches as it uses is
  taken for lace, and never moves the center. So after `[yo, k20, k2tog] 1 times` or
  `*yo, k20, k2tog*`, a motif that's said to be centered can be off a real marker, and a shawl that's
  marked symmetrical can be lopsided. Its sheet keeps the mark too, even where it drops the brackets.
  Written as `yo, k20, k2tog`, the panel does move the center.
- **A stitch of your own isn't mirrored in a border.** If you define `m1l`, then `border k2, m1l` puts
  `m1l` at both ends, so both lean the same way and the shawl is still marked symmetrical. Define its
  mirror image too, and write both ends in the rows.
- **The yarn has nothing added for tails or sewing.** Each stitch of your swatch is taken to be one
  loop, so a swatch with nupps gives a generous figure.

NOTES.md has the finer rules, such as how ties are broken and how a sheet is tidied.

## What's proved, and what's only tested

The proofs compare the program with knitting by hand, one stitch at a time (src/model.stet). They use
the center as it's described above, so the warning about bias panels still applies. They cover the
answers that are given, and don't rule out the program stopping with an error.

These are proved:

- An offered size works by hand. Each row uses exactly the stitches that the row before it made, and
  each motif is on the center.
- Its number of rows is right, and so are its width and length, to the nearest millimeter at the gauge
  in use.
- Its yarn is the swatch's rate for all its loops, scaled up for a larger stitch and rounded up to the
  next meter. It's never less than the swatch gives, and each standard stitch takes at least a loop
  for each stitch that it makes.
- A size or a count is marked symmetrical exactly when it is so by hand.
- With the lengths on its line, a count works exactly when it does by hand, and otherwise fails on the
  same row.
- Before a sheet is put into words, it has every row of the pattern in order, with the stitches and the
  count that it has by hand. Mirroring a standard stitch doesn't change its counts or its yarn.
- A pattern that's accepted has a row with every choice of the lengths that it declares.

The search itself is checked on every run. The proved code knits each size and count again before it's
printed, and the program stops if they disagree. That can't notice what the search missed.

These are only tested, mostly by comparing them with knitting every count and choice of generated
patterns:

- No nearer size is passed over, even when you're told that none works. A few of the search's
  shortcuts are proved, but not the whole. Very long bands are only compared with narrower searches
  and some known answers.
- Each size, and each count's lengths, are within the ranges and options that you gave. Ties come in the
  right order.
- A count's line shows its best choice of lengths, and how many choices work. So it's only tested that
  no other lengths would save a count that fails.
- Your pattern and options are read as you wrote them, with the right borders, stitches and gauge, and
  no good pattern is refused.
- The printed words are right. That includes the reason for a failing row, which size gets a sheet,
  and the sheet's text and heading.

## If it's slow

Most patterns take well under a second, even with thousands of counts. These kinds can take minutes or
longer:

- The sections that count stitches or inner repeats have many thousands of choices between them. This
  multiplies the time of each kind below.
- Several sections each count two repeats that change the stitches, as in a diamond that grows and
  shrinks by the same five or six bands.
- There are more than a trillion choices in all, as in a sampler with a dozen bands.
- Bands of hundreds of repeats shape one side before a motif. The report on every count can then take
  gigabytes of memory too. A size is usually quick, unless none works, the nearest is very far off, or
  the rows are very wide.
- There are many long bands, and you ask for thousands of sizes with `--nearest`.
- A repeat with thousands of increases or decreases is worked for a great many rows.

Narrow the sections' ranges, or hold one with `--with`, and ask for just the sizes and counts that you
need.

For programmers, SEARCHES.md says how the searches fit together.
