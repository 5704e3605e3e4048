# Reviews

## 2027-01-09, at 6688571

I found one bug, which is about time. I found no wrong answer and no panic.

### Bug: three ordinary sizes of a shawl with five bands take over two minutes

    swatch 19 stitches x 26 rows = 10 x 10 cm, 6.4 m
    cast on 41..401
    section edge 2..6
    section eyelets 1..6
    section a 1..120
    section b 1..120
    section c 1..120
    section d 1..120
    section e 1..120
    border k edge
    repeat a times
      row ssk, *k1*, k2tog
      row *p1*
    end
    repeat b times
      row yo, *k1*, yo
      row *p1*
    end
    repeat c times
      row [yo, k2tog] eyelets times, *k1*, [ssk, yo] eyelets times
      row *p1*
    end
    repeat d times
      row ssk, *k1*, k2tog
      row *p1*
    end
    repeat e times
      row yo, *k1*, yo
      row *p1*
    end
    border none
    row *bo1*

    stitches bands.lace --size 120x160 --size 150x180 --size 180x200

**It should** answer in seconds at most. Several sizes of one design is the job in SPEC.md, and this
pattern is none of the slow kinds that README.md lists. It has five bands and fewer than a trillion
choices, no section counts two repeats, and the sections in its rows have just 30 choices.

**It took** 161 s and 154 s in two runs on four cores, and printed nothing until the end.
`--size 150x180` alone takes 35 s, or 23 s with `--write`.

With each length 4 mm shorter, as `--size 120x159.6 --size 150x179.6 --size 180x199.6`, it takes
0.02 s, and each list starts with the same shawl. The report on every count takes 0.002 s.

### For the owner to decide

README.md, NOTES.md or the ticket allows each of these, but each could hurt a knitter.

- **A bias panel in brackets or stars can put a motif off center.** On 25 stitches, the rows
  `*yo, k20, k2tog*, k3`, then `*p1*`, then `k12, center [k1], k12` are said to work and to be
  symmetrical, and so they are with `[yo, k20, k2tog] 1 times`. Without the stars they fail, with
  the motif 1 stitch off center, and that's how the sheet prints them. The question that you settled
  was about the symmetrical mark, and didn't mention motifs.
- **Taller rows get no more yarn.** patterns/haapsalu.lace, on 95 with edge=3 gap=4 body=37, is
  148.8 cm long and takes 559 m. At `--gauge 19x18` it's 215.0 cm long, and still takes 559 m. The
  ticket asks for that, but the knitter may run out. Nothing is added for tails, either.
- **A tighter gauge gets no less yarn,** though the ticket says to scale it. At `--gauge 24x32` the
  same shawl is given 559 m, where the ticket's formula gives about 443 m. This is the open question
  in NOTES.md.
- **A sheet is written for the nearest size, however far off it is.**
  `patterns/crescent.lace --size 60x180 --write` gives a shawl of 59.5 x 19.6 cm, with no warning.
  Only the heading shows it.
- **The slow patterns that README.md names can be slower than it says.** I stopped a diamond of six
  bands of 1..20, cast on 41..401, after 100 s, both for the report and for one size. One size of a
  shawl with six bands and ten trillion choices took 93 s.

### What I tried

- About 32,000 generated patterns, against a separate parser and a brute force that knits every count
  and choice. About 3,000 were large, with up to six sections, 40,000 counts, or rows near a million
  stitches. They had borders, motifs, nested repeats and stitches of their own, and were run with
  `--gauge`, `--with`, `--symmetrical` and `--nearest` up to 700. Every table, yarn figure, best
  choice, number of working choices and failing row matched.
- The sheets for about 13,800 of those, read back and followed stitch by stitch. All matched.
- About 2,500 generated shawls with ranges too wide for brute force, for time and panics alone.
- The limits on counts, rows, loops, swatches and gauges, `--count 0..1000000` and `--nearest 100000`.
- Estonian names, CR LF, tabs, Latin-1, an empty file, a folder, misspelled stitches and options,
  and output that's full or closed.

## 2027-01-09, second review, at 9a18ae7

I found one more bug about time. I found no wrong answer and no panic. No code has changed since the
review above, so its bug and its questions stand.

### Bug: three bands that shape one side before a motif take minutes, even for the report

    swatch 19 stitches x 26 rows = 10 x 10 cm, 6.4 m
    cast on 41..2000
    section edge 2..6
    section a 1..150
    section b 1..150
    section c 1..150
    border k edge
    repeat a times
      row co3, *k1*
      row *p1*
    end
    repeat b times
      row yo, *k1*, k2tog
      row *p1*
    end
    repeat c times
      row bo2, *k1*
      row *p1*
    end
    row *k1*, center [yo, cdd, yo], *k1*
    border none
    row *bo1*

    stitches bias.lace

**It should** answer in seconds. Thousands of counts together, with a motif that can drift, is the job
in SPEC.md, and this is none of the slow kinds that README.md lists. It has three bands and 17 million
choices, no section counts two repeats, and the section in its rows has five choices. Ten runs in a
row, with `--count 41..236`, `--count 237..432` and so on, print the very same lines in 14 s in all.

**It took** 147 s and 170 MB on four cores. The bug above is in the sizes alone, but here the report is
slow, and so are the sizes:

| Bands | Cast on | Options | Time |
|-|-|-|-:|
| 1..150 | 41..2000 | none | 147 s |
| 1..150 | 41..401 | `--size 50x150 --size 60x180 --size 70x200` | 60 s |
| 1..120 | 41..2000 | none | 54 s and 69 s, or 6 s and 9 s in ten runs |
| 1..120 | 41..2000 | `--size 50x150 --size 60x180 --size 70x200` | 85 s |
| 1..120 | 41..2000 | `--size 60x180 --symmetrical` | 69 s, to say that none works |

With bands of 1..120 and `row *k1*, yo, cdd, yo` in place of the motif's row, the report takes under
0.01 s.

### For the owner to decide

README.md allows both of these, but each could hurt a knitter.

- **A nupp that's written as it's knitted can halve the shawl.** The width is that of the widest row,
  so loops that the next row gathers up count as full stitches. With this swatch and
  `cast on 21..201`, the rows `*k5, nupp*, k5` and `*p1*` get 95 stitches for `--size 50`. Now define
  `stitch open uses 1 makes 7` and `stitch p7tog uses 7 makes 1`, and write the same fabric as
  `*k5, open*, k5` and `*p5, p7tog*, p5`. It gets 47 stitches, said to be 46.8 cm wide, where the first
  spelling gives 24.7 cm for 47. There's no warning.
- **A designer's own stitch isn't mirrored in a border,** and there's no way to name its mirror image.
  With `stitch m1l uses 0 makes 1` and `border k2, m1l`, the row `*k1*` on 11 stitches is printed as
  `k2, m1l, k7, m1l, k2` and marked symmetrical, though both increases lean the same way.

### What I tried

- **Answers where the ranges are too wide for brute force,** which the first review only timed. About
  1,650 generated shawls had two to nine bands, lopsided shaping, motifs and up to 4 x 10^15 choices.
  I compared about 4,800 reports and size tables with a separate exact search, and 700 of them had over
  a billion choices. Every best choice, number of working choices, failing row, nearest size and tie
  matched, and so did every "no size works". About 110 more were too large for my search.
- **The lanes without AVX-512,** by running under valgrind, which offers only AVX2. All 620 answers
  that I compared, for about 210 shawls, matched.
- **Time,** on about 3,250 shawls of two to four long bands and up to 5,000 counts, five ways each.
  With four runs going at once, 91 runs took over 4 s, and they led to the bug above.
- **The reasons given for failing rows,** by hand, for rows with and without a motif.
- **Names that resemble the notation,** such as `2nd`, `row`, `end`, `k4tog` and `k1000001`, and borders
  that shape the shawl or change inside a repeat.
- **Decimal commas, units and repeated options,** and a pattern through a link or a pipe, in UTF-16,
  with bare CRs, or cut short at every byte.
