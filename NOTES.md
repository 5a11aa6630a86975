# Notes

## Open questions
SPEC.md leaves these open. Each has the answer that the package gives today.

- **Is a bar a third scale to pin to?** No. The title says two, so a bar is only an address: an
  event that's added at a bar is pinned to that beat, and a later meter change may renumber it.
- **Do inserted bars move beat-pinned events?** Yes, or no order could change. Events at or after
  the barline move with their music, as do later tempo and meter changes. Time-pinned events stay.
- **What if a meter edit would leave a later meter change in the middle of a bar?** It's refused
  too. The alternative is to slide that change off the music that it was written for.
- **Do consecutive windows deliver each event once if the timeline is edited between them?** Only
  for the edits that README.md lists as safe. The others aren't refused, since a timeline doesn't
  know where playback is. One of them is setting the opening tempo during a count-in. Another is a
  tempo slider that edits beat 0: going from 120 to 60 bpm after 4 seconds plays beats 4 to 7 again,
  and the report is empty. The alternative is a playhead that remembers what it has delivered.
- **Should many tempo changes be made in one call?** There's no such call. Each change compares the
  order of all the events, so a ramp of 100 steps in a piece with 110,000 events, 10,000 of them
  time-pinned, takes 4 to 10 seconds. The alternative is one call for the ramp, with one report.
- **Does a tempo or meter change that's placed by a time or a bar stay there?** No, it's pinned to
  its beat. One that's set at 10 seconds is at 20 once the tempo before it is halved, and has to be
  removed there. The alternative is to give changes a pin, as events have.

## Rules that always hold
1. A beat that I convert to a time and back is exactly the beat that I started with.
2. Changing a tempo never alters a beat-pinned event's beat or a time-pinned event's time.
3. Consecutive windows give me each event once: none twice, and none skipped. That still holds if I
   make safe edits between them.
4. The meter never changes in the middle of a bar.
5. After I change a tempo or insert bars, I'm told of every event that changed order with another,
   and of no others.
6. An edit that's refused changes nothing.
7. I can release a program that imports the package, whichever of its calls I make.

## Other rules
- Positions before beat 0 are a count-in, in the opening tempo and meter, with bars 0, -1 and so on.
  It can hold events, but no tempo change, meter change or inserted bar.
- The opening tempo and meter can be replaced, but not removed.
- A tempo holds until the next change. A ramp has to be written as many small changes.
- A change that repeats the tempo or meter before it is kept, and so limits later edits to that one.
- To bar a passage afresh ahead of another meter change, go by way of short bars that fit both ways.
- Inserted bars take the meter and the opening tempo of the bar that they come before. A change on
  that very barline stays there.
- A bar's offset has to be inside that bar, and a bar's number has to fit in 64 bits.
- A window that ends at or before its start is empty.
- A moved event keeps its id, and so its turn among simultaneous events.
- Events that become simultaneous, or stop being so, are reported only if their listing changes.
