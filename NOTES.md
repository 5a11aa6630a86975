# Notes

## Open questions
None.

## Rules that always hold
1. Nothing is rounded. A beat that I convert to a time and back is exactly the beat that I started
   with, and the same tempo map gives the same beats and times, whatever edits led to it and
   whenever I ask.
2. Changing a tempo never alters the beat of a beat-pinned event or playhead, or the time of a
   time-pinned one.
3. The meter never changes in the middle of a bar.
4. After I change a tempo or insert bars, I'm told of every event that changed order with another,
   and of no others.
5. Consecutive windows give me each event once, even if I make safe edits between them. With no
   edits, a playhead's steps deliver just what those windows would, and nothing is late.
6. Between jumps, whatever I edit, a playhead never delivers an event twice, even one that I remove
   and put back. After each step, no event that it's owed is left behind it.
7. Putting an event back leaves every other event where it was. If I put it straight back where it
   was pinned, with its value, the listing is exactly as it was, ties included.
8. Adding never gives an id that was given before.
9. A copy is a separate timeline that starts with the same events, maps and playheads. Ids from
   before the copy work in both, and later ones are like another timeline's. Rules 6 and 8 are about
   one timeline, so they don't reach across going back to a copy.
10. A call that's refused changes nothing, and no edit is refused because of a playhead.
11. I can release a program that imports the package, whichever of its calls I make.

## Other rules
- A meter change may renumber the bar of an event or a playhead that was placed by its bar.
- A count-in has bars 0, -1 and so on. It can hold events, but no meter change or inserted bar.
- The opening tempo and meter can be replaced, but not removed.
- A tempo holds until the next change. A ramp has to be written as many small changes.
- A change that repeats the tempo or meter before it is kept, and so limits later edits to that one.
- To bar a passage afresh ahead of another meter change, go by way of short bars that fit both ways.
- Inserted bars take the meter and the opening tempo of the bar that they come before. A change on
  that very barline stays there, and the later ones move with the music.
- A bar's offset has to be inside that bar, and a bar's number has to fit in 64 bits.
- A window that ends at or before its start is empty.
- An event that's moved keeps its id, and so its turn among simultaneous events.
- If both the id and the position of a `put_back` are bad, the refusal is about the id.
- Events that become simultaneous, or stop being so, are reported only if their listing changes.
- A discarded playhead says so even if the call would otherwise be refused, and its id is never
  given out again.
- A jump makes a playhead forget everything, even if it jumps to where it already is.
