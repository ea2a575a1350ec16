# Sly Kingdom

Sly Kingdom is a puzzle that you play in a terminal. You're the royal mapmaker, and have to divide a
kingdom's parishes into districts, each of which elects one seat. Your aim is for the Rose ● to win more
seats from the Thistle ○ than its voters deserve. The game holds every legal map, typically a hundred
billion of them, and tells you how rarely a random one does as well as yours.

## How to play
Build the program, and run it on a screen of 80 by 24 or more:

    stet build -o tmp/sly
    tmp/sly

It invents a kingdom of fifty parishes, and asks for seven districts. A map is legal if every parish is in
a district, and each district is in one piece and has a number of people that the kingdom's law allows,
such as 13 to 17. A seat goes to the side with more voters in its district, and a tie goes to nobody.

Pick a district, and paint parishes with it. Its card, below the map, says what it lacks or who wins it.

| Key | What it does |
|-|-|
| arrows | Moves the cursor. |
| 1 to 9, or a click on a district's card | Picks a district. |
| space, shift and an arrow, or the left button | Paints. |
| x, backspace, or the right button | Erases. |
| u | Undoes the last change. |
| c | Clears the map. |
| h | Asks the spymaster for a hint. She copies one district from a best map. |
| b | Asks her for the most seats among the legal maps that keep your borders. |
| f | Finishes the map at random, keeping your borders. |
| o, ?, q | Shows the odds, shows the help, or quits. |

As you paint, the game shows exactly how many legal maps still keep your borders. A border counts as
drawn if both of its parishes are painted, or if it's the edge of a district that's already legal. Once your
whole map is legal, you get a title for its *slyness*, which is how rarely a random legal map wins the Rose
as many seats. That's an estimate, from 200,000 random maps. A game isn't saved, so quitting loses the map.

A *best map* is one that wins the Rose the most seats. Hints take your borders as a whole. If a best map
keeps them all, hints end on one that does, though they may erase an unfinished district's paint on the
way, or renumber it. Otherwise any district may be redrawn.

A map that's larger than the screen scrolls. The mouse changes only a parish that's on the screen under
the pointer. Where the screen's edge would cut a parish's voters, it shows `…` in their place. Move to it
with the arrows to see them whole.

## The commands
You can also ask about a kingdom without playing it, as in `tmp/sly --seed 5 count`.

| Command or option | What it does |
|-|-|
| `play` | Starts a game. This is the default. |
| `count` | Prints the exact number of legal maps. |
| `odds` | Estimates how often a random map wins each number of seats. |
| `best` | Prints the most seats that the Rose can win, and a map that wins them. |
| `show` | Prints the kingdom, in the form that `--kingdom` reads. |
| `--seed N` | Invents kingdom N again, and not a new one. It also fixes the random maps. |
| `--kingdom FILE` | Reads your own kingdom from a file. |
| `--samples N` | Sets how many random maps you're compared with. |
| `--memory MIB` | Sets the memory budget. |

## Your own kingdom
Save this as `shire.txt`. It asks for three districts of 4 to 6 people each. `1:2` is a parish with one
voter for the Rose and two for the Thistle.

    districts 3
    people 4 to 6
    |0:1|1:2|1:0|
    |1:0|1:0|1:2|
    |1:0|2:1|0:2|

The two sides have eight voters each, yet the Rose can win two seats of the three. Few maps manage it:

    $ tmp/sly --kingdom shire.txt best
    Your kingdom
    Most seats  2 of 3
    |1  |2  |2  |
    |1  |2  |3  |
    |1  |1  |3  |
    District 1  4:2  Rose
    District 2  3:2  Rose
    District 3  1:4  Thistle

    $ tmp/sly --kingdom shire.txt --seed 1 odds
    Your kingdom has 22 legal maps.
    Seats  Random maps                     As many or more
        0  ███                     36,265  all of 200,000
        1  ███████████████        154,794  about 82%
        2                           8,941  about 1 in 22
        3                               0  none of 200,000

To play it, run `tmp/sly --kingdom shire.txt`.

Rows may be indented, and parishes may have any width. In a drawing, `~` is water and `#` begins a comment.

    |2:0  |0:1|1:2|
      |1:1|~~~|0:2  |  # This row has a lake.

Parishes border each other where they share some wall, so the walls' columns decide the borders. A blank
line isn't water: it's passed over, and the rows on either side of it touch. A blank parish, `|   |`, is
water, and so is a doubled wall, `||`.

The voters may be large, round figures, as a *census* gives them. Multiplying every figure by one number
costs no extra time or memory, and every figure that you see is your file's own. When you add zeros, pad
the parishes and indents so that the borders stay the same. It's best to stretch the drawing evenly, so that
all its indents and the distances between its walls grow by one factor, whole or not. That costs no extra
time or memory, except to read a longer file. Uneven redrawing may cost more, even with the same borders.

## Limits
A bad file or option is reported with exit code 2. That includes a kingdom that doesn't have 1 to 9
districts, and a parish with 2^32 or more voters on one side.

A kingdom is refused, with the reason and exit code 1, if it goes past any of these limits:
- **Memory.** Its file, and the diagram that holds its maps, have to fit the memory budget. That's 1024 MiB
  unless you pass `--memory`.
- **Width.** The *frontier* may have 8 parishes. Those are the parishes that have some of their borders
  decided, but not all, as a line sweeps over the kingdom. This means a grid of seven across at most, and
  islands that the line meets side by side share the limit.
- **Maps.** It must have fewer than 2^63 legal maps, and its diagram fewer than 2^32 nodes.
- **People.** A district may have no more than 255 whole *units*. The unit is the largest number that
  divides both sides' voters in every parish, such as 2, 10 or 250. So any voters will do for districts of up
  to 255 people, and past that they must be round. With voters in thousands, `people 4000 to 6000` is
  accepted, and so is any law up to 255999, but one parish of `2001:1000` brings the unit down to 1. The law's
  figures needn't be round, and a law that allows more people than the whole kingdom has is taken to allow
  just those.

The search for a best map has two limits of its own. Each search may use what the diagram leaves of the
memory budget, and 3 billion steps, which take 5 to 10 seconds. An invented kingdom typically needs a budget
of about 100 MiB and an eighth of those steps, and takes about a second. Sixty parishes in six rows can be
too many. The best may be too hard to find even where a random map wins every seat.

Past either limit, `best` refuses the kingdom with exit code 1, but it can still be played. The verdict
and the hints then go by the best of the random maps, and `b` says that the spymaster can't tell. If
just one `b` or `h` is too hard, only that one is affected. Either way, such a hint ignores your
borders, so it may spoil good work.

The game waits for a search to end, even to take Ctrl-C. While the map is unchanged, another `b` gives the
same answer at once.

## What's proved, and what's only tested
**The main rule is only tested.** That rule is that the diagram holds every legal map exactly once, and no
other map. The counts, the odds and the best all rest on it.

### What's proved
About your map:
- It's scored if it's legal, and only then: each parish is in one of the law's districts, and each of
  those is connected and has a legal number of people.
- The Rose wins just the districts where it has more voters than the Thistle.
- A random map does as well as yours if it was tallied with as many seats or more. Your title is the
  highest that the share of such maps and the sample's size allow. Winning more seats never lowers it.
- Painting or erasing changes the parish at the cursor, and no other.
- Undo takes back any change, even a hint or finishing.

About the maps that the diagram holds:
- They're counted exactly, and each has a number of its own. So a fair draw of a number is a fair draw
  of a map.
- Each random map is given the seats that the Rose wins in it.
- Those that keep a given set of borders are counted exactly, however often the set changes.
- None wins more seats than the best that's found, whether among them all or among those that keep a
  given set of borders.

About round figures:
- Multiplying the voters and the law's figures by one number, such as 1000, changes neither which
  districts are legal nor who wins them.
- Counting in a larger unit loses no voter, and allows just the sizes of district that your law does.
- If any unit divides all the voters and keeps a district within 255 units, such a unit is chosen.

About the limits:
- The program never charges more memory than the budget, even when it works on several cores.
- A kingdom is refused if any step of building its diagram could need 2^32 nodes.

### What's only tested
Tests try each of these, but no proof covers them.
- The diagram has each legal map exactly once, and no other. Some steps in building it are proved one by
  one, but nothing proves that they fit together.
- Your file is read correctly, and the right parishes are found to border each other.
- The random maps' numbers are drawn fairly, and their seats are added up into the right odds.
- The counts and the most seats that you see in a game are for the borders that you've drawn, and are up to
  date. An unchanged map is searched only once.
- Hints lead to a best map and spare good work, and finishing gives a legal map that keeps your borders.
- Each key and click does what it should, and the answers are worded and shown correctly.
- A kingdom in round figures is accepted if its unit is large enough. Multiplying its figures or stretching
  its drawing costs no extra time or memory.
- The charges to the budget cover the memory that's really used, and the other refusals come when they
  should.
- An invented kingdom has billions of maps and fits the budget, and a long kingdom's time grows only as its
  length does.
- The program doesn't panic or hang.

### What's checked on every run
If one of these checks fails, the program panics, and doesn't give a wrong answer.
- Arithmetic doesn't overflow and indexes are in range, wherever the compiler hasn't proved that.
- Each best map is legal, keeps the borders that were asked for, and wins the seats that are told.
- Each job in building the diagram keeps no more memory than its worst case.
- Each node's arcs are the right way round, no group's nodes run into another's, and a search that
  found maps has decided every border.

## For a reader of the code
A map is the set of borders that lie inside its districts, and all the legal ones are kept in a
zero-suppressed decision diagram. Only the nodes that offer a choice are stored. The rest are bits in
the arcs between them. While it's built, a *piece* is what there is of a district so far, a *state* describes
the frontier's pieces, and people are counted in the kingdom's unit.

| In src/ | What it does |
|-|-|
| kingdom, invent, rules, linkage | Reads or invents a kingdom, and judges one map in the plain way |
| sweep, route | Orders the borders for a narrow frontier, and gives its parishes their slots |
| lanes, frontier, group | Packs a state: its pieces, their populations and which must stay apart |
| move, merger | Decides one parish's borders for 64 states at a time, and merges the equal ones |
| outlook, sieve | Looks ahead, to drop hopeless states and to make more of the others equal |
| search, budget | Does that for each parish in turn, on all cores |
| reduce, diagram, atlas | Turns the search into the diagram, counts its maps, and picks one by number |
| register | Finds the size of the fully reduced diagram, which `count` prints as its nodes |
| course | Lists the voters that each border brings in, for counting seats |
| gateway, crowd, survey | Samples maps by the thousand, and estimates slyness |
| selection | Counts the maps that keep your borders, as you draw them |
| contest, standing | Finds a best map, by taking every map down the diagram and dropping those that can't beat another |
| advice, court | Works out hints and finished maps, and remembers the slow work |
| puzzle, sketch, cursor, remarks, game | Scores and edits your map, and words the advice and the verdict |
| picture, view, main | Draws the screen, and reads the keys and the command line |
| numbering, reckoning, proofs/ | Defines a diagram's paths, their numbers and their seats, and has the lemmas. None of it is built |

On four cores, kingdoms 1 to 300 each had 11 to 390 billion maps, and were counted and sampled in about
an eighth of a second at most. Finding the best, on one core, took that to about 2 seconds and 150 MB.
`PROGRAM=tmp/sly test/load.py 5` times the heaviest work.

### The steps that are proved one by one
- Each border is decided once, and no two parishes on the frontier share a slot (sweep, route).
- If the pieces are well formed, a decision is rejected just when it would leave a cut border inside a
  district. Otherwise the right pieces are joined or set apart (frontier).
- Adding up a state's people drops it just when a piece has too many, or a finished one too few (move).
- Two states are only merged if they have the same bytes (merger).
- Looking ahead rules out nothing that's possible. It never overstates the people that it takes to link
  two parishes, or misses a number of people that a parish's district could gain (outlook).
- A state is only dropped as hopeless if, going by that look ahead, it can't end in districts of legal
  sizes. Any other state keeps just the endings that it had. The proof doesn't say that each real map is
  one of those endings (sieve).
- Jobs are started in order, with none skipped or repeated, and only run together if there's room for
  all of their worst cases (budget).

### How the tests work
`stet prove --thorough` checks the proofs, and `stet test --thorough --scripts` runs all the tests. Those in
src/ share src/fixtures.tests, and the Python scripts in test/ share test/harness.py.

The slow models are kept apart from the code that they check, and from each other. The diagram is compared
with three of them, and with known answers:
- It's compared map for map with plain enumeration (src/model.tests) on generated kingdoms of up to 8
  parishes, with the borders in any order, and on one of 11.
- On generated kingdoms of up to 14, its count, its size and its maps' numbers are compared with
  those of a diagram that's built in the plain way, with no looking ahead (src/plain.tests).
- Its count is compared with one that uses no diagram (src/carving.tests) on generated kingdoms of
  up to 22, and on smaller ones whose districts have nearly 255 people or whose frontier is full.
- Larger counts are compared with the published ones for square grids up to 7 by 7 (test/count.py). Three
  invented kingdoms keep their counts when they're mirrored (test/invented.py), and with 2 or 15 times as
  many people (test/census.py).
- Kingdoms 1 to 20 have the counts and samples that they had before the program was tuned (test/load.py).

The rest is tested like this:
- Generated kingdoms in larger units are compared with enumeration and with carving, under laws that aren't
  round. Multiplying their figures changes neither the diagram nor its memory, and stretching a drawing evenly
  doesn't change the order of its borders. Kingdom 13 in thousands has the same count, nodes, memory, odds and
  best map as in small figures, and large kingdoms that are drawn wide, or in tens, fit the budgets that their
  small figures do (test/census.py).
- The maps that `f` picks from come up evenly. The survey draws its own, and its estimate is close to
  enumeration's. The odds that it tells are the nearest that their digits can say.
- The most seats match plain enumeration's on generated kingdoms and borders. Kingdoms 1 to 40 have
  their known bests, within the limits, and the maps that are printed are judged afresh (test/best.py).
- From generated positions, a hint for each district ends on a best map. If a best map kept the borders
  at any point, the last map keeps them too, and no legal district is touched from then on.
- Generated games are compared with a plain list of maps. Generated drags change only the parish that's seen
  under the pointer, and scrolled maps show no voters in part. Thirty presses of `b` cost what one does
  (test/held.py).
- Each refusal has a test. Those for 2^32 nodes are tested on the functions that make them, since a real
  kingdom would take tens of gigabytes to reach one.
- On four cores, the process stays within 32 MiB of its budget on kingdoms and files of many shapes, whether
  or not it refuses them, and in a short game (test/memory.py).
- Time is measured on nine long, narrow shapes (test/growth.py), and the maps of a few invented kingdoms are
  counted within the budget (test/invented.py).
