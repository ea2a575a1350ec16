# Sly Kingdom

A terminal puzzle. You're the royal mapmaker: divide fifty parishes into seven connected districts of
roughly equal population, so that the Rose ● wins more seats than its voters deserve. The game holds
every legal map, typically a hundred billion of them, and tells you how rarely a random one does as
well as yours.

    stet build -o tmp/sly
    tmp/sly                  # play a new kingdom, on a screen of 80 by 24 or more
    tmp/sly --seed 5         # play kingdom 5 again
    tmp/sly --seed 5 count   # the exact number of legal maps
    tmp/sly --seed 5 odds    # how often a random map wins each number of seats
    tmp/sly --seed 5 best    # the most seats that the Rose can win, and a map that wins them
    tmp/sly --seed 5 show    # print the kingdom, in the form that --kingdom reads

| Key | What it does |
|-|-|
| arrows | move |
| 1 to 7, or a click on a district's card | pick a district |
| space, shift and an arrow, or the left button | paint |
| x, backspace, or the right button | erase |
| u, c | undo, clear the map |
| h | a hint: copy one district from a best map, which keeps your borders if any does |
| b | ask for the most seats among the legal maps that keep your borders |
| f | finish the map at random, keeping the borders that you've drawn |
| o, ?, q | the odds, help, quit |

As you paint, the game shows exactly how many legal maps still keep your borders. Slyness is an
estimate, from 200,000 uniform random maps (`--samples N`). A game isn't saved, so quitting loses the map.

A map that's larger than the screen scrolls. The mouse changes only a parish that's on the screen under
the pointer. Where the screen's edge would cut a parish's voters, it shows `…` in their place. Move to it
with the arrows to see them whole.

Hints take your borders as a whole. If a best map keeps them all, hints end on one that does, though they
may erase an unfinished district's paint on the way, or renumber it. Otherwise any district may be redrawn.

## Your own kingdom
Draw it in a file, and pass that as `--kingdom FILE`. `2:0` is a parish with two voters for the Rose
and none for the Thistle, `~` is water and `#` begins a comment. Parishes border each other where
they share some wall.

    districts 2
    people 4 to 6
    |2:0  |0:1|1:2|
      |1:1|~~~|0:2  |

A blank line isn't water: it's passed over, and the rows on either side of it touch. A blank parish,
`|   |`, is water, and so is a doubled wall, `||`. The walls' columns decide the borders, so pad the
parishes and indents when you add zeros to the figures.

Any voters will do if a district may have no more than 255 people. Past that, they must be round
figures, as a census gives them. The game always counts in the largest unit that divides both sides'
voters in every parish, such as 2, 10 or 250, and accepts the kingdom if a district may have no more
than 255 whole units. So with voters in thousands, `people 4000 to 6000` is accepted, and so is any law
up to 255999, but one parish of `2001:1000` brings the unit down to 1. The law's figures needn't be
round, and a law that allows more people than the whole kingdom has is taken to allow just those.
Multiplying every figure by one number costs no extra time or memory, and every figure that you see is
your file's own.

To make room for longer figures, stretch the drawing evenly, so that all its indents and the distances
between its walls grow by one factor, whole or not. That costs no extra time or memory, except to read
a longer file. Uneven redrawing may cost more, even if the borders stay the same.

A kingdom is refused, with the reason and exit code 1, if its file or its diagram outgrows the memory
budget (`--memory MIB`, 1024 by default) or a counter: 8 parishes on the frontier, 255 units in a
district, 2^32 nodes or 2^63 maps. A bad file or option exits with 2, and that includes a parish with
2^32 or more voters on one side.

The *frontier* is the parishes that have some of their borders decided, but not all, as a line sweeps
over the kingdom. Its limit means a grid of seven across at most, and islands that the line meets side by
side share it.

## The limit on finding the best
Each search for a best map may use what the diagram leaves of the memory budget, and 3 billion steps,
which take 5 to 10 seconds. An invented kingdom typically needs a budget of about 100 MiB and an eighth
of those steps, and takes about a second. Sixty parishes in six rows can be too many. The best may be too
hard to find even where a random map wins every seat.

Past either limit, `best` refuses the kingdom with exit code 1, but it can still be played. The verdict
and the hints then go by the best of the random maps, and `b` says that the spymaster can't tell. If
just one `b` or `h` is too hard, only that one is affected. Either way, such a hint ignores your
borders, so it may spoil good work.

The game waits for a search to end, even to take Ctrl-C. While the map is unchanged, another `b` gives the
same answer at once.

## How it works
A map is the set of borders that lie inside its districts, and all the legal ones are kept in a
zero-suppressed decision diagram. Only the nodes that offer a choice are stored. The rest are bits in
the arcs between them.

| In src/ | What it does |
|-|-|
| kingdom, invent, rules, linkage | Kingdoms, and the plain judge of one map |
| sweep, route | Orders the borders for a narrow frontier, and gives its parishes their slots |
| lanes, frontier, group | A state: its frontier's pieces, their populations and which must stay apart |
| move, merger | Decides one parish's borders for 64 states at a time, and merges the equal ones |
| outlook, sieve | Looks ahead, to drop hopeless states and to make more of the others equal |
| search, budget | Does that for each parish in turn, on all cores |
| reduce, diagram, atlas | Turns the search into the diagram, counts its maps, and picks one by number |
| register | Finds the size of the fully reduced diagram, which `count` prints as its nodes |
| course | Lists the voters that each border brings in, for counting seats |
| gateway, crowd, survey | Samples maps by the thousand, and estimates slyness |
| selection | Counts the maps that keep your borders, as you draw them |
| contest, standing | Finds a best map, by taking every map down the diagram and dropping those that can't beat another |
| puzzle, sketch, cursor, advice, court, remarks, game | Editing, hints and the verdict |
| picture, view, main | The screen and the command line |
| numbering, reckoning, proofs/ | What a diagram's paths, their numbers and their seats are, and the lemmas. None of it is built |

On four cores, kingdoms 1 to 300 each had 11 to 390 billion maps, and were counted and sampled in about
an eighth of a second at most. Finding the best, on one core, took that to about 2 seconds and 150 MB.
`PROGRAM=tmp/sly test/load.py 5` times the heaviest work.

## What's proved
The main rule isn't proved: that the diagram holds every legal map once, and no other, is only tested.
The counts, the odds and the best all rest on it.

These are only tested too: reading your file, finding which parishes border each other, what each key and
click does, and how answers are worded and shown. No proof says that the program can't panic or hang.

**Your map**
- It's scored if it's legal, and only then: each parish is in one of the law's districts, and each of
  those is connected and has a legal number of people.
- The Rose wins just the districts where it has more voters than the Thistle.
- A random map does as well as yours if it was tallied with as many seats or more. Your title is the
  highest that the share of such maps and the sample's size allow. Winning more seats never lowers it.
- Painting or erasing changes the parish at the cursor, and no other.
- Undo takes back any change, even a hint or finishing.

**The maps in the diagram**
- They're counted exactly, and each has a number of its own. So a fair draw of a number is a fair draw
  of a map. That the numbers are drawn fairly is only tested.
- Each random map is given the seats that the Rose wins in it. Adding those up into the odds is only
  tested.
- Those that keep a given set of borders are counted exactly, however often the set changes.
- None wins more seats than the best that's found, whether among them all or among those that keep a
  given set of borders.

It's only tested that the game applies those last two rules to the borders that you've drawn, that its
answers are up to date, and that hints lead to a best map.

**Round figures**
- Multiplying the voters and the law's figures by one number, such as 1000, changes neither which
  districts are legal nor who wins them.
- Counting in a larger unit loses no voter, and allows just the sizes of district that your law does.
- If any unit divides all the voters and keeps a district within 255 units, such a unit is chosen. That
  the kingdom is then accepted is only tested.

**The limits**
- The program never charges more memory than the budget, even when it works on several cores. That the
  charges cover the memory that it really uses is only tested.
- A kingdom is refused if any step of building its diagram could need 2^32 nodes.

**Steps in building the diagram.** These are for a reader of the code. Each is proved on its own, and
nothing proves that they fit together. A *piece* is what there is of a district so far, and a *state*
describes the frontier's pieces. People are counted in the kingdom's unit.
- Each border is decided once, and no two parishes on the frontier share a slot (route).
- If the pieces are well formed, a decision is rejected just when it would leave a cut border inside a
  district. Otherwise the right pieces are joined or set apart (frontier).
- Adding up a state's people drops it just when a piece has too many, or a finished one too few (move).
- Two states are only merged if they have the same bytes (merger).
- Looking ahead rules out nothing that's possible. It never overstates the people that it takes to link
  two parishes, or misses a number of people that a parish's district could gain (outlook).
- A state is only dropped as hopeless if, going by that look ahead, it can't end in districts of legal
  sizes. Any other state keeps just the endings that it had. That each real map is one of those endings
  is only tested (sieve).
- Jobs are started in order, with none skipped or repeated, and only run together if there's room for
  all of their worst cases (budget).

## What's checked at run time
A failure of any of these is a panic, and not a wrong answer.
- Overflow and indexes, wherever the compiler hasn't proved them safe.
- The judge confirms that each best map is legal, keeps the borders that were asked for, and wins the
  seats that are told.
- A job keeps no more memory than its worst case.
- Each node's arcs are the right way round, no group's nodes run into another's, and a search that
  found maps has decided every border.

## What's only tested
- The diagram has each legal map exactly once, and no other.
  - It's compared map for map with plain enumeration on generated kingdoms of up to 8 parishes, with
    the borders in any order, and on one of 11.
  - On generated kingdoms of up to 14, its count, its size and its maps' numbers are compared with
    those of a diagram that's built in the plain way, with no looking ahead (src/plain.tests).
  - Its count is compared with one that uses no diagram (src/carving.tests) on generated kingdoms of
    up to 22, and on smaller ones whose districts have nearly 255 people or whose frontier is full.
  - Larger counts are compared with the published ones for square grids up to 7 by 7. Three full-size
    kingdoms keep their counts when they're mirrored, and with 2 or 15 times as many people.
  - Generated kingdoms in larger units are compared with enumeration and with carving, under laws
    that aren't round. Kingdom 13 in thousands has the same count, nodes, memory, odds and best map
    as in small figures.
- Multiplying a generated kingdom's figures changes neither its diagram nor its memory, and stretching its
  drawing evenly doesn't change the order of its borders. Large kingdoms that are drawn wide, or in
  tens, fit the budgets that their small figures do (test/census.py).
- Kingdoms 1 to 20 have the counts and samples that they had before the program was tuned.
- Maps that are picked one at a time come up evenly. The survey draws its own, and its estimate is
  close to enumeration's. The odds that it tells are the nearest that their digits can say.
- Each refusal. Those for 2^32 nodes are tested on the functions that make them, since a real kingdom
  would take tens of gigabytes to reach one.
- The charges cover the memory that's really used. On four cores, the process stays within 32 MiB of
  its budget on kingdoms and files of many shapes, whether or not it refuses them, and in a short game
  (test/memory.py).
- Time grows only as a kingdom does, on nine long, narrow shapes (test/growth.py).
- That an invented kingdom has billions of maps and fits the budget, for a few seeds.
- The most seats match plain enumeration's on generated kingdoms and borders. Kingdoms 1 to 40 have
  their known bests, within the limits, and the maps that are printed are judged afresh (test/best.py).
- From generated positions, a hint for each district ends on a best map. If a best map kept the borders
  at any point, the last map keeps them too, and no legal district is touched from then on.
- Finishing and the screen. Generated games are compared with a plain list of maps. Generated drags
  change only the parish that's seen under the pointer, and scrolled maps show no voters in part.
- An unchanged map is searched only once, so thirty presses of `b` cost what one does (test/held.py).
