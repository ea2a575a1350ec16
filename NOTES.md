# Notes

## Open questions
- SPEC.md doesn't say who takes a tied district. Here nobody does, so a seat needs a strict majority.
- "Roughly equal" is a range of populations that each kingdom states, such as 11 to 15 people.

## Rules that must always hold
1. Every legal map is counted exactly once, and no illegal map is counted at all.
2. On a tiny kingdom, the count is what I'd get by listing every map by hand.
3. The random maps that I'm compared with are fair: each legal map is as likely as any other.
4. A kingdom that's too big for the memory budget or the counters is refused with a reason. I never
   get a wrong count in its place.
5. My map is scored if it's legal, and only then. Winning more seats never makes it less sly.
6. An invented kingdom has forty to fifty parishes and billions of maps, and is ready in seconds.
7. I can take back any change to my map, even a hint.
