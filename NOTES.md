# Notes

## Open questions
None.

## Rules that always hold
1. A beat that I convert to a time and back is exactly the beat that I started with.
2. Changing a tempo never alters a beat-pinned event's beat or a time-pinned event's time.
3. Consecutive windows give me each event once: none twice, and none skipped. That still holds if I
   make safe edits between them.
4. The meter never changes in the middle of a bar.
5. After I change a tempo or insert bars, I'm told of every event that changed order with another,
   and of no others.
6. A call that's refused changes nothing, and no edit is refused because of a playhead.
7. I can release a program that imports the package, whichever of its calls I make.
8. Between jumps, whatever I edit, a playhead never delivers an event twice, even one that I remove
   and put back. After each step, no event that it's owed is left behind it.
9. With no edits, a playhead's steps deliver just what consecutive windows would, and nothing is
   late.
10. Changing a tempo never alters a beat-pinned playhead's beat or a time-pinned playhead's time.
11. If I remove an event and put it straight back where it was pinned, with its value, the listing
    is exactly as it was, ties included.
12. Putting an event back leaves every other event where it was, and adding never gives an id that
    was given before.
13. The same tempo map gives the same beats and times, with nothing rounded, whatever edits led to
    it and whenever I ask.
14. A copy is a separate timeline that starts with the same events, maps and playheads. Ids from
    before the copy work in both, and later ones are like another timeline's. Rules 8 and 12 are
    about one timeline, so they don't reach across going back to a copy.

## Other rules
- A bar is only an address, and not a third scale to pin to. An event or a playhead that's placed at
  a bar is pinned to that beat, and a later meter change may renumber it.
- Inserted bars move the beat-pinned events at or after their barline, and the later tempo and meter
  changes. Time-pinned events stay.
- A meter edit that would leave a later meter change in the middle of a bar is refused.
- Each tempo change is a call of its own, with its own report.
- A tempo or meter change is pinned to its beat, even if it was placed by a time or a bar. One
  that's set at 10 seconds is at 20 once the tempo before it is halved, and has to be removed there.
- Plain windows remember nothing. An edit between two of them isn't refused, even if it makes them
  repeat or skip an event.
- Positions before beat 0 are a count-in, in the opening tempo and meter, with bars 0, -1 and so on.
  It can hold events, but no tempo change, meter change or inserted bar.
- The opening tempo and meter can be replaced, but not removed.
- A tempo holds until the next change. A ramp has to be written as many small changes.
- A change that repeats the tempo or meter before it is kept, and so limits later edits to that one.
- To bar a passage afresh ahead of another meter change, go by way of short bars that fit both ways.
- Inserted bars take the meter and the opening tempo of the bar that they come before. A change on
  that very barline stays there.
- A bar's offset has to be inside that bar, and a bar's number has to fit in 64 bits.
- A window that ends at or before its start is empty.
- An event that's moved or put back keeps its id, and so its turn among simultaneous events.
- Any id that this timeline has given out can be put back once its event is removed, at any position
  and with any value. An equal id from another timeline is taken as this one's.
- Putting back is refused if the event is on the timeline or its id was never given out. If the
  position is bad too, the refusal is about the id.
- Between plain windows, it's safe to put an event back behind their edge if they've delivered it,
  and at or after the edge if they haven't.
- Events that become simultaneous, or stop being so, are reported only if their listing changes.
- A playhead is owed each event that it hasn't delivered, from any moment when that event is at or
  after it. Each edit is one moment, so an event that's moved ahead and back again is owed.
- Inserted bars carry a beat-pinned playhead only if it's past their barline.
- A discarded playhead says so even if the call would otherwise be refused, and its id is never
  given out again.
- A jump makes a playhead forget what it's owed as well as what it has delivered, even if it jumps
  to where it already is.
