# Notes

## Open questions
None.

## Rules that must always hold
1. Every legal map is counted exactly once, and no illegal map is counted at all.
2. On a tiny kingdom, the count is what I'd get by listing every map by hand.
3. The random maps that I'm compared with are fair: each legal map is as likely as any other.
4. A kingdom that's too big for the memory budget or the counters is refused with a reason. I never
   get a wrong count in its place.
5. My map is scored if it's legal, and only then. Winning more seats never makes it less sly.
6. An invented kingdom has forty to fifty parishes and billions of maps, and is ready in seconds.
7. I can take back any change to my map, even a hint.
8. When I'm told the most seats, for the kingdom or for my borders, a legal map there wins that many,
   and none wins more.
9. A hint never spoils work that could still have become a best map, unless the best is too hard to
   find. That work is the drawn borders and the legal districts, taken as a whole, and no other paint.
10. Writing every figure of a kingdom in thousands changes neither its legal maps nor the seats that
    each wins.
11. Every number of people or voters that I see is in my file's own figures, without commas.
12. Multiplying a kingdom's figures, or stretching its drawing evenly, changes neither its count nor
    its most seats, and costs about the same time and memory.
13. The mouse changes only a parish that's on the screen under the pointer.
14. The voters that I see in a parish are all of them.
15. While the map is unchanged, another `b` gives the same answer at once, even if she can't tell.

## Other rules
- A tied district goes to nobody, so a seat needs a strict majority.
- "Roughly equal" is a range of populations that each kingdom states, such as 11 to 15 people.
- The voters alone decide the unit that a kingdom is counted in. The law's figures needn't be round, and
  are kept exactly: with voters in thousands, `people 3500 to 6999` allows 4000, 5000 and 6000.
- Undo has no limit, and is outside the memory budget.
- Two maps that differ only in how their districts are numbered are the same map.
- Parishes that meet only at a corner don't border each other. An island is never in the same
  district as the mainland.
- A kingdom has 1 to 9 districts, since each has a number key. A parish may have nobody in it.
- A border counts as drawn if both of its parishes are painted, or if it's the edge of a district
  that's already legal.
- Finishing a map keeps its drawn borders, but may renumber painted parishes that don't touch.
- A hint may take parishes from the player's other districts, and costs nothing. Hints stay with one
  best map for as long as it keeps the drawn borders.
- If a best map keeps the drawn borders before a hint, one does after it. So a hint erases what's left
  of a split district, if that would become a legal district that its map doesn't have.
- Where the kingdom's best isn't known, hints come from the best map in the sample, and `b` never
  tells. Where just one `h` is too hard, it comes from the last best map, whatever the borders.
- The answer to `b` doesn't come back when a change is undone.
- The seed fixes the random maps as well as the kingdom. Without `--seed`, a kingdom from a file gets
  new ones each time.
- A title is never higher than the sample can justify, so a small `--samples` caps it.
- A kingdom with no legal maps can be shown and counted. `play` and `odds` refuse it.
- The memory budget covers reading a kingdom's file, building the diagram and keeping it. Each step is
  charged for its worst case, so a kingdom that would just have fitted may be refused. A file costs 80
  times its size, comments included, so the usual budget reads up to 13 MB.
- The search for a best map gets what the diagram leaves of the budget. Its other limit is on steps and
  not on time, so a kingdom gets the same answers on any machine.
- `count` reports the least budget that it could run in. With more to spare, it works on more at once.
  `play` and `odds` may need more or less than that, as only `count` reduces the diagram fully.
- A district's card that has no room for `7●+6○=13` says `7:6`, or failing that, just the people, or
  `…`. `needs 9000` likewise becomes `add 9000`, `+9000` or `too few`. A card never cuts a figure short.
- A map that's larger than the screen is scrolled by the arrows or the middle button. It stays still
  while the mouse paints or erases.
- A drag that leaves the map's area changes nothing, not even the cursor, and carries on when it's back.
  It also does nothing while the help or the odds are open. A parish's north and west walls are its own.
- A parish shows `…` if any of its voters are past a side of the screen, even all of them, so that it
  isn't taken for an empty one. While the help or the odds are open, so does any parish whose voters
  cross the column of that page's left or right side.
- Quitting prints the verdict.
