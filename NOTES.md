# Notes

## Open questions
None.

## Rules that must always hold
1. Every legal map is counted exactly once, and no illegal map is counted at all. So on a tiny kingdom,
   the count is what I'd get by listing every map by hand.
2. The random maps that I'm compared with are fair: each legal map is as likely as any other.
3. A kingdom that's too big for the memory budget or the counters is refused with a reason. I never
   get a wrong count in its place.
4. My map is scored if it's legal, and only then. Winning more seats never makes it less sly.
5. An invented kingdom has forty to fifty parishes and billions of maps, and is ready in seconds.
6. I can take back any change to my map, even a hint.
7. When I'm told the most seats, for the kingdom or for my borders, a legal map there wins that many,
   and none wins more.
8. A hint never spoils work that could still have become a best map, unless the best is too hard to
   find: if a best map keeps the drawn borders before a hint, one does after it. That work is the drawn
   borders and the legal districts, taken as a whole, and no other paint.
9. Multiplying every figure of a kingdom by one number, or stretching its drawing evenly, changes neither
   its legal maps nor the seats that each wins, and costs about the same time and memory.
10. Every number of people or voters that I see is in my file's own figures, without commas. The voters
    that I see in a parish are all of them, and a card never cuts a figure short.
11. The mouse changes only a parish that's on the screen under the pointer.
12. While the map is unchanged, another `b` gives the same answer at once, even if she can't tell.

## Other rules
### Kingdoms and maps
- Two maps that differ only in how their districts are numbered are the same map.
- Parishes that meet only at a corner don't border each other. An island is never in the same district
  as the mainland.
- A parish may have nobody in it.
- A law that isn't round is kept exactly: with voters in thousands, `people 3500 to 6999` allows 4000,
  5000 and 6000.
- A kingdom with no legal maps can be shown and counted. `play`, `odds` and `best` refuse it.
- Without `--seed`, a kingdom from a file gets new random maps each time.

### Playing
- Finishing a map may renumber painted parishes that don't touch.
- A hint costs nothing, and may take parishes from the player's other districts. Hints stay with one
  best map for as long as it keeps the drawn borders, or if a search for another is too hard. A hint
  erases what's left of a split district, if that would become a legal district that its map doesn't have.
- After a stroke and an undo, a hint's words come back, and the answer to `b` doesn't.
- Quitting prints the verdict.

### The screen
- A district's card that has no room for `7●+6○=13` says `7:6`, or failing that, just the people, or
  `…`. `needs 9000` likewise becomes `add 9000`, `+9000` or `too few`.
- A large map is scrolled by the arrows or the middle button. It stays still while the mouse paints or
  erases.
- A drag that leaves the map's area doesn't even move the cursor, and carries on when it's back. It does
  nothing while the help or the odds are open. A parish's north and west walls are its own.
- A parish that's partly in sight shows `…` even if all of its voters are past a side of the screen, so
  that it isn't taken for an empty one. While the help or the odds are open, so does any parish whose
  voters cross the column of that page's left or right side.

### The budget
- The memory budget covers reading a kingdom's file, building the diagram and keeping it. Each step is
  charged for its worst case, so a kingdom that would just have fitted may be refused. A file costs 80
  times its size, comments included, so the usual budget reads up to 13 MB.
- Undo has no limit, and is outside the budget.
- The search for a best map is limited by steps and never by time, so a kingdom gets the same answers on
  any machine.
- `count` reports the least budget that it could run in. With more to spare, it works on more at once.
  `play` and `odds` may need more or less than that, as only `count` reduces the diagram fully.
