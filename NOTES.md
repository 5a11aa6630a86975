# Notes

## Open questions
SPEC.md leaves these open. Each has the answer that the package gives today.

- **Is a bar a third scale to pin to?** No. The title says two, so a bar is only an address: an
  event that's added at a bar is pinned to that beat, and a later meter change may renumber it.
- **Do inserted bars move beat-pinned events?** Yes, or no order could change. Events at or after
  the barline move with their music, as do later tempo and meter changes. Time-pinned events stay.
- **What if a meter edit would leave a later meter change in the middle of a bar?** It's refused
  too. The alternative is to slide that change off the music that it was written for.
- **Do consecutive windows deliver each event once if the map is edited between them?** Only if
  the edit is at or after the edge that they share. An earlier edit can carry events across it.

## Rules that always hold
1. A beat that I convert to a time and back is exactly the beat that I started with.
2. Changing a tempo never alters a beat-pinned event's beat or a time-pinned event's time.
3. Consecutive windows give me each event once: none twice, and none skipped.
4. The meter never changes in the middle of a bar.
5. After I change a tempo or insert bars, I'm told of every event that changed order with another,
   and of no others.
6. An edit that's refused changes nothing.
