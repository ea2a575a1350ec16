# Reviews

## 2027-01-07, of 1502dc3
Two bugs, and no wrong count, odds, best or score.

### Bugs, worst first
**1. A kingdom in tens can take twice the memory of its small figures, and be refused
where they're accepted.**

    districts 8
    people 140 to 200
    |10:20|10:0 |20:20|10:10|10:20|10:0 |20:20|
    |10:20|10:0 |20:20|10:10|10:20|10:0 |20:20|
    |10:20|10:0 |20:20|10:10|10:20|10:0 |20:20|
    |10:20|10:0 |20:20|10:10|10:20|10:0 |20:20|
    |10:20|10:0 |20:20|10:10|10:20|10:0 |20:20|
    |10:20|10:0 |20:20|10:10|10:20|10:0 |20:20|
    |10:20|10:0 |20:20|10:10|10:20|10:0 |20:20|

- Right answer: `count` gives 13,606,425,742 maps within the usual budget. It does with a zero struck
  off each figure and the walls left where they are (866 MiB), and with a zero added (911 MiB). The
  ticket names tens, and says that they cost "about the same time and memory as the small figures do".
  README.md says "The unit costs no extra time or memory".
- What it did: `count`, `odds`, `best` and `play` each exit with 1, and say "its diagram outgrows the
  memory budget of 1024 MiB". With `--memory 4000`, `count` is right, and reports 1104 MiB.
- A quicker case: `districts 9`, `people 100 to 150` and seven rows of
  `|10:20|10:0 |20:20|10:20|10:0 |20:20|10:20|` report 41 MiB, against 18 in small figures. Another 7
  by 7 took 507 MiB against 237. Invented kingdoms hardly show it.
- Rule 12 of NOTES.md bears on this, but it's there to keep answers, and the first kingdom gets none.

**2. Dragging the mouse past the edge of a tall map paints or erases parishes that aren't on the
screen.** Play `districts 2`, `people 4 to 4` and eight rows of `|1:0|`, on a screen of 80 by 24, which
shows five of them. Press enter. Press the left button on the fifth parish (column 40, line 16,
counting from 1), drag straight down onto the cards (line 20), and let go.

- Right answer: the fifth parish is painted, and at most the sixth, whose top wall is the map's last
  line. Below that the pointer is on the cards, and not on any parish.
- What it did: it painted the seventh as well, of which nothing is shown. The card says `3●+0○=3`, the
  map stays still, and the cursor is out of sight. After `c` and `f`, the same drag with the right
  button, down to line 24, erases the sixth, seventh and eighth. Undo brings them back, if the player
  notices. Any kingdom of six rows or more is too tall for this screen.

### For the owner to decide
Each of these was seen, and may be as you want it.
- **A scrolled map cuts figures short.** Kingdom 13 in thousands is twice as wide as 80 columns, and at
  the screen's edge `1000:1000` reads `1000:100`. Only the missing wall shows that there's more. Cards
  never cut a figure. Should parishes?
- **A hint can erase a drawn border.** With `districts 2`, `people 5 to 7` and one row of twelve `1:0`,
  paint `11.22..22.11` and press `h`. That leaves `11111..22...`, though a best map kept every border.
  Further hints do end on a map that keeps them. README.md's "keeps your drawn borders" reads as more.
- **A blank line between rows isn't water.** The rows on either side border each other, with no
  warning, so an island that's drawn that way is counted as mainland. It takes a row of `|~|`.
- **The best can be "too hard" when it's plain.** On a 7 by 7 kingdom with seven districts, a random map
  won all seven seats. Yet `best` refused it, `b` couldn't tell on a blank map, and a map with all seven
  wasn't told that none does better.
- **Islands share one frontier.** Four islands of 5 by 5, laid two by two, are refused as too wide,
  though each is narrow.
- **`q` ends the game at once,** and nothing is saved. It prints the verdict, but not the map.

### What was tried
- 6,000 random kingdoms of up to 16 parishes, against a counter written for this review: islands, empty
  parishes, ties, units up to 16 million, and laws that aren't round or are at the counters' edge. The
  counts, refusals, odds and most seats all agreed, and `show` read back the same. 2,032 had maps.
- 400 games in a real terminal, of 35 random clicks and keys each, against a list of every map. The
  counts, scores, `b`, `f` and undo agreed, and hints ended on a best map and spared legal districts.
- The memory of kingdoms 1 to 60, and the time and memory of about 35 others of six or seven rows, in
  small and in round figures. The least budget that `count` reports for kingdom 5, and 1 MiB less.
- Files with CR LF or a byte-order mark, doubled, cut short, linked, piped from `show`, and endless.
  The largest seed and budget, and 1 and 100 million samples.
- Keys and clicks behind a dialog, screens from 1 by 1 to 300 by 100, and a game whose best is too hard.
