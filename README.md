# Sly Kingdom

A terminal puzzle. You're the royal mapmaker: divide fifty parishes into seven connected districts of
roughly equal population, so that the Rose ● wins more seats than its voters deserve. The game holds
every legal map, typically a hundred billion of them, and tells you how rarely a random one does as
well as yours.

    stet build -o tmp/sly
    tmp/sly                  # play a new kingdom, on a screen of 80 by 24 or more
    tmp/sly --seed 5         # play kingdom 5 again
    tmp/sly --seed 5 count   # the exact number of legal maps
    tmp/sly --seed 5 odds    # how often a random map wins each number of seats
    tmp/sly --seed 5 show    # print the kingdom, in the form that --kingdom reads

| Key | What it does |
|-|-|
| arrows | move |
| 1 to 7, or a click on a district's card | pick a district |
| space, shift and an arrow, or the left button | paint |
| x, backspace, or the right button | erase |
| u, c | undo, clear the map |
| h | a hint: copy one district from the slyest of the random maps |
| f | finish the map at random, keeping the borders that you've drawn |
| o, ?, q | the odds, help, quit |

As you paint, the game shows exactly how many legal maps still keep your borders. Slyness is an
estimate, from 200,000 uniform random maps (`--samples N`).

## Your own kingdom
Draw it in a file, and pass that as `--kingdom FILE`. `2:0` is a parish with two voters for the Rose
and none for the Thistle, `~` is water and `#` begins a comment. Parishes border each other where
they share some wall.

    districts 2
    people 4 to 6
    |2:0  |0:1|1:2|
      |1:1|~~~|0:2  |

A kingdom is refused, with the reason and exit code 1, if its diagram outgrows the memory budget
(`--memory MIB`, 1024 by default) or a counter: 8 parishes on the frontier, 255 people in a district,
2^32 nodes or 2^63 maps. A bad file or option exits with 2.

## How it works
A map is the set of borders that lie inside its districts, and all the legal ones are kept in a
zero-suppressed decision diagram. Only the nodes that offer a choice are stored. The rest are bits in
the arcs between them.

| In src/ | What it does |
|-|-|
| kingdom, invent, rules | Kingdoms, and the plain judge of one map |
| route | Orders the borders, for a narrow frontier |
| lanes, frontier, group | A state: its frontier's pieces, their populations and which must stay apart |
| move, merger | Decides one parish's borders for 64 states at a time, and merges the equal ones |
| outlook, sieve | Looks ahead, to drop hopeless states and to make more of the others equal |
| search, budget | Does that for each parish in turn, on all cores |
| reduce, diagram, atlas | Turns the search into the diagram, counts its maps, and picks one by number |
| register | Finds the size of the fully reduced diagram, which `count` prints as its nodes |
| gateway, crowd, survey | Samples maps by the thousand, and estimates slyness |
| selection | Counts the maps that keep your borders, as you draw them |
| sketch, cursor, advice, game | Editing, hints and the verdict |
| picture, view, main | The screen and the command line |

On four cores, kingdoms 1 to 300 each had 11 to 390 billion maps, and were ready to play in about an
eighth of a second at most, within 100 MB. `PROGRAM=tmp/sly test/load.py 5` times the heaviest work.

## What's proved
- The votes in each district of your map are added up correctly. Who wins each seat is only tested,
  and so is adding up the votes in the random maps.
- A map is scored just when the judge finds it legal, and the judge never passes one that leaves a
  parish out or has a district with too few people or too many. That it checks connection, and passes
  every legal map, is only tested.
- The count of random maps that match yours never goes up when you win more seats.
- Painting changes one parish, each change saves the map before it, and undo brings that map back.
- What's charged to the memory budget never passes its limit. That the charges cover what's really
  allocated was only measured: the process took up to 25 MiB more than its budget.
- The tricks in src/lanes.stet that make masks and add up bytes are right for every word. The search
  that uses them is only tested.

## What's only tested
- The diagram has each legal map exactly once, and no other. It's compared map for map with plain
  enumeration on generated kingdoms of up to 8 parishes, with the borders in any order, and on one of
  11. On generated kingdoms of up to 14, its count, its size and its maps' numbers are compared with
  those of a diagram that's built in the plain way, with no looking ahead (src/plain.tests). Larger
  counts are compared with the published ones for square grids up to 7 by 7, and with each other for
  full-size kingdoms and their mirror images.
- Kingdoms 1 to 20 have the counts and odds that they had before the program was tuned.
- Random maps are uniform, each is scored as the judge would score it, and the estimate is close to
  enumeration's.
- Each refusal, apart from the one for 2^32 nodes, which would take tens of gigabytes to reach.
- That an invented kingdom has billions of maps and fits the budget, for a few seeds.
- Hints, finishing, the count of maps that keep your borders, and the screen.

Overflow and indexes are checked at run time wherever the compiler hasn't proved them safe.
