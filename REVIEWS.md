# Reviews

## 2027-01-09, at 6688571

I found one bug, which is about time. I found no wrong answer and no panic.

### Bug: three ordinary sizes of a shawl with five bands take over two minutes

    swatch 19 stitches x 26 rows = 10 x 10 cm, 6.4 m
    cast on 41..401
    section edge 2..6
    section eyelets 1..6
    section a 1..120
    section b 1..120
    section c 1..120
    section d 1..120
    section e 1..120
    border k edge
    repeat a times
      row ssk, *k1*, k2tog
      row *p1*
    end
    repeat b times
      row yo, *k1*, yo
      row *p1*
    end
    repeat c times
      row [yo, k2tog] eyelets times, *k1*, [ssk, yo] eyelets times
      row *p1*
    end
    repeat d times
      row ssk, *k1*, k2tog
      row *p1*
    end
    repeat e times
      row yo, *k1*, yo
      row *p1*
    end
    border none
    row *bo1*

    stitches bands.lace --size 120x160 --size 150x180 --size 180x200

**It should** answer in seconds at most. Several sizes of one design is the job in SPEC.md, and this
pattern is none of the slow kinds that README.md lists. It has five bands and fewer than a trillion
choices, no section counts two repeats, and the sections in its rows have just 30 choices.

**It took** 161 s and 154 s in two runs on four cores, and printed nothing until the end.
`--size 150x180` alone takes 35 s, or 23 s with `--write`.

With each length 4 mm shorter, as `--size 120x159.6 --size 150x179.6 --size 180x199.6`, it takes
0.02 s, and each list starts with the same shawl. The report on every count takes 0.002 s.

### For the owner to decide

README.md, NOTES.md or the ticket allows each of these, but each could hurt a knitter.

- **A bias panel in brackets or stars can put a motif off center.** On 25 stitches, the rows
  `*yo, k20, k2tog*, k3`, then `*p1*`, then `k12, center [k1], k12` are said to work and to be
  symmetrical, and so they are with `[yo, k20, k2tog] 1 times`. Without the stars they fail, with
  the motif 1 stitch off center, and that's how the sheet prints them. The question that you settled
  was about the symmetrical mark, and didn't mention motifs.
- **Taller rows get no more yarn.** patterns/haapsalu.lace, on 95 with edge=3 gap=4 body=37, is
  148.8 cm long and takes 559 m. At `--gauge 19x18` it's 215.0 cm long, and still takes 559 m. The
  ticket asks for that, but the knitter may run out. Nothing is added for tails, either.
- **A tighter gauge gets no less yarn,** though the ticket says to scale it. At `--gauge 24x32` the
  same shawl is given 559 m, where the ticket's formula gives about 443 m. This is the open question
  in NOTES.md.
- **A sheet is written for the nearest size, however far off it is.**
  `patterns/crescent.lace --size 60x180 --write` gives a shawl of 59.5 x 19.6 cm, with no warning.
  Only the heading shows it.
- **The slow patterns that README.md names can be slower than it says.** I stopped a diamond of six
  bands of 1..20, cast on 41..401, after 100 s, both for the report and for one size. One size of a
  shawl with six bands and ten trillion choices took 93 s.

### What I tried

- About 32,000 generated patterns, against a separate parser and a brute force that knits every count
  and choice. About 3,000 were large, with up to six sections, 40,000 counts, or rows near a million
  stitches. They had borders, motifs, nested repeats and stitches of their own, and were run with
  `--gauge`, `--with`, `--symmetrical` and `--nearest` up to 700. Every table, yarn figure, best
  choice, number of working choices and failing row matched.
- The sheets for about 13,800 of those, read back and followed stitch by stitch. All matched.
- About 2,500 generated shawls with ranges too wide for brute force, for time and panics alone.
- The limits on counts, rows, loops, swatches and gauges, `--count 0..1000000` and `--nearest 100000`.
- Estonian names, CR LF, tabs, Latin-1, an empty file, a folder, misspelled stitches and options,
  and output that's full or closed.
