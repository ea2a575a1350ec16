# Reviews

## 2027-01-07, of 1502dc3
Two bugs, and no wrong count, odds, best or score.

### Bugs, worst first
**1. A kingdom in tens can take twice the memory of its small figures, and be refused
where they're accepted.**

    districts 8
    people 140 to 200
    |10:20|10:0 |20:20|10:10|10:20|10:0 |20:20|
    |10:20|10:0 |20:20|10:10|10:20|10:0 |20:20|
    |10:20|10:0 |20:20|10:10|10:20|10:0 |20:20|
    |10:20|10:0 |20:20|10:10|10:20|10:0 |20:20|
    |10:20|10:0 |20:20|10:10|10:20|10:0 |20:20|
    |10:20|10:0 |20:20|10:10|10:20|10:0 |20:20|
    |10:20|10:0 |20:20|10:10|10:20|10:0 |20:20|

- Right answer: `count` gives 13,606,425,742 maps within the usual budget. It does with a zero struck
  off each figure and the walls left where they are (866 MiB), and with a zero added (911 MiB). The
  ticket names tens, and says that they cost "about the same time and memory as the small figures do".
  README.md says "The unit costs no extra time or memory".
- What it did: `count`, `odds`, `best` and `play` each exit with 1, and say "its diagram outgrows the
  memory budget of 1024 MiB". With `--memory 4000`, `count` is right, and reports 1104 MiB.
- A quicker case: `districts 9`, `people 100 to 150` and seven rows of
  `|10:20|10:0 |20:20|10:20|10:0 |20:20|10:20|` report 41 MiB, against 18 in small figures. Another 7
  by 7 took 507 MiB against 237. Invented kingdoms hardly show it.
- Rule 12 of NOTES.md bears on this, but it's there to keep answers, and the first kingdom gets none.

**2. Dragging the mouse past the edge of a tall map paints or erases parishes that aren't on the
screen.** Play `districts 2`, `people 4 to 4` and eight rows of `|1:0|`, on a screen of 80 by 24, which
shows five of them. Press enter. Press the left button on the fifth parish (column 40, line 16,
counting from 1), drag straight down onto the cards (line 20), and let go.

- Right answer: the fifth parish is painted, and at most the sixth, whose top wall is the map's last
  line. Below that the pointer is on the cards, and not on any parish.
- What it did: it painted the seventh as well, of which nothing is shown. The card says `3●+0○=3`, the
  map stays still, and the cursor is out of sight. After `c` and `f`, the same drag with the right
  button, down to line 24, erases the sixth, seventh and eighth. Undo brings them back, if the player
  notices. Any kingdom of six rows or more is too tall for this screen.

### For the owner to decide
Each of these was seen, and may be as you want it.
- **A scrolled map cuts figures short.** Kingdom 13 in thousands is twice as wide as 80 columns, and at
  the screen's edge `1000:1000` reads `1000:100`. Only the missing wall shows that there's more. Cards
  never cut a figure. Should parishes?
- **A hint can erase a drawn border.** With `districts 2`, `people 5 to 7` and one row of twelve `1:0`,
  paint `11.22..22.11` and press `h`. That leaves `11111..22...`, though a best map kept every border.
  Further hints do end on a map that keeps them. README.md's "keeps your drawn borders" reads as more.
- **A blank line between rows isn't water.** The rows on either side border each other, with no
  warning, so an island that's drawn that way is counted as mainland. It takes a row of `|~|`.
- **The best can be "too hard" when it's plain.** On a 7 by 7 kingdom with seven districts, a random map
  won all seven seats. Yet `best` refused it, `b` couldn't tell on a blank map, and a map with all seven
  wasn't told that none does better.
- **Islands share one frontier.** Four islands of 5 by 5, laid two by two, are refused as too wide,
  though each is narrow.
- **`q` ends the game at once,** and nothing is saved. It prints the verdict, but not the map.

### What was tried
- 6,000 random kingdoms of up to 16 parishes, against a counter written for this review: islands, empty
  parishes, ties, units up to 16 million, and laws that aren't round or are at the counters' edge. The
  counts, refusals, odds and most seats all agreed, and `show` read back the same. 2,032 had maps.
- 400 games in a real terminal, of 35 random clicks and keys each, against a list of every map. The
  counts, scores, `b`, `f` and undo agreed, and hints ended on a best map and spared legal districts.
- The memory of kingdoms 1 to 60, and the time and memory of about 35 others of six or seven rows, in
  small and in round figures. The least budget that `count` reports for kingdom 5, and 1 MiB less.
- Files with CR LF or a byte-order mark, doubled, cut short, linked, piped from `show`, and endless.
  The largest seed and budget, and 1 and 100 million samples.
- Keys and clicks behind a dialog, screens from 1 by 1 to 300 by 100, and a game whose best is too hard.

## 2027-01-07, second review, of 032f789
One more bug, and again no wrong count, odds, best or score. The code hasn't changed since the review
above, so its two bugs still stand.

### Bug
**3. A kingdom that's drawn wider, to hold a census's figures, can take over twice the memory of its
small figures, and be refused where they're accepted.** This is the kingdom in small figures:

    districts 5
    people 20 to 28
                    |1:1|1:1|
                |1:1|1:1|1:1|1:1|
            |1:1|1:1|1:1|1:1|1:1|1:1|
        |1:1|1:1|1:1|1:1|1:1|1:1|1:1|1:1|
    |1:1|1:1|1:1|1:1|1:1|1:1|1:1|1:1|1:1|1:1|
    |1:1|1:1|1:1|1:1|1:1|1:1|1:1|1:1|1:1|1:1|
        |1:1|1:1|1:1|1:1|1:1|1:1|1:1|1:1|
            |1:1|1:1|1:1|1:1|1:1|1:1|
                |1:1|1:1|1:1|1:1|
                    |1:1|1:1|

Write it in thousands: `people 20000 to 28000`, `1000:1000` for each `1:1`, and ten spaces for each
four of indent. No narrower parish holds those figures, and the 100 borders are the same.

- Right answer: `count` gives 81,541,758,933 maps within the usual budget, as it does for the small
  figures, in 536 MiB. The ticket says that a census "costs about the same time and memory as the small
  figures do", and its own example has the parishes drawn wider.
- What it did: `count`, `odds`, `best` and `play` each exit with 1, and say "its diagram outgrows the
  memory budget of 1024 MiB". With `--memory 4000`, `count` is right, reports 1331 MiB, and takes
  nearly twice as long.
- This isn't bug 1, where the walls stayed put. Small figures in the wide parishes take 1331 MiB too.
- A quicker case: with `districts 7` and `people 16 to 18`, it reports 76 MiB, and 116 in thousands.
  Of 57 random oval kingdoms of about 40 to 60 parishes, 14 took over half as much memory again when
  drawn wider, and the worst 2.4 times as much. Kingdoms 1 to 200 don't show it.

### For the owner to decide
Each of these was seen, and may be as you want it.
- **One bad border lets a hint redraw good districts, far from it.** With `districts 4`, `people 2 to 4`
  and one row of twelve `1:0`, paint `111222....34` and press `h`. That leaves `111122....34`. A best map
  has both of the districts that it changed, and the border that's at fault is still there. Rule 9 of
  NOTES.md holds only if the player's work is taken as a whole.
- **Each `b` searches again, and Ctrl-C waits its turn.** In kingdom 5, paint the first two parishes as
  1 and 2, and hold `b` for 30 repeats. The game then answers nothing for 30 seconds, not even Ctrl-C.
  On a harder 7 by 7, ten presses took 55 seconds. Nothing on the screen says that it's working.
- **Adding zeros without lining up the walls changes the borders,** with no warning. The rows
  `|1:1|0:1|` and `|0:1|1:1|`, with `districts 3` and `people 1 to 4`, have 4 maps. Retyped as
  `|1000:1000|0:1000|` and `|0:1000|1000:1000|`, with the law in thousands, they have 5. README.md
  could tell a census's typist to pad the columns.
- **A blank parish, or a doubled wall, is water.** `|1:1|   |0:1|` and `|1:1||0:1|` are each two
  islands, so a figure that's left out gives no error. README.md names only `~`.
- **An 8 by 8 chessboard is refused as too wide,** even with one district. README.md allows "8 parishes
  on the frontier", and doesn't say that this means a grid of at most seven across.

### What was tried
- 1,441 random kingdoms of 17 to 91 parishes, with up to 30 billion maps, against a counter written for
  this review that gives the exact number of maps for each number of seats. They had lakes, rings,
  long rows, parishes with many neighbours, and empty ones. The counts and the most seats agreed, and
  the odds were within sampling error, on 1 to 7 threads. Another 273 rightly had no maps.
- Rows with just under and just over 2^63 maps: counted exactly and sampled, or else refused.
- The 467 most unusual of 150,000 invented kingdoms, by borders and spread of people. Each had 8 to 464
  billion maps, and its best was found in about 3 seconds at most.
- 60 games on invented kingdoms in a real terminal. In 30, the count and `b` for a part-drawn map were
  compared with that counter, and agreed. Hints ended on a best map in all, and spared the player's
  district in the 7 where a best map had it.
- `best` on 110 kingdoms near its limits, two at a time. The slowest took 14 seconds, and the process
  never went more than 5 MiB over its budget.
- SIGTERM during a search, closing the terminal, and control keys. Screens with figures in the millions
  and billions. Odd options, a full disk for the output, and files with tabs, commas or Latin-1.
