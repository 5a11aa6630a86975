# timeline

A Stet package for music, animation and choreography tools. It holds events that are pinned either
to a beat or to a clock time, under a tempo map and a meter map that you can edit. Every position is
an exact fraction of any size, so nothing drifts.

Add it to your project with `stet add PATH/TO/THIS/FOLDER music/timeline`.

```stet
import music/timeline { Timeline, bar, bars_of, beat, bpm, seconds }

fn main() {
  var scene = Timeline<Text>.new(bpm(120), bars_of(4))
  _ = scene.add(bar(2), "horns")  // Pinned to beat 4.
  _ = scene.add(seconds(5, 2), "lights out")  // Pinned to 2.5 seconds.

  reordered = scene.set_tempo(beat(0), bpm(90))
  Console.print("{reordered.size} events changed order")

  for event in scene.window(bar(1), seconds(10)) {
    Console.print("{event.value}: {event.seconds} s, {scene.bar_at(:beat(event.beat))}")
  }

  scene.set_meter(beat(5), bars_of(3)) catch refusal { Console.print("{refusal}") }
}
```
```text
2 events changed order
lights out: 5/2 s, bar 1 + 15/4
horns: 8/3 s, bar 2
the meter can't change at beat 5, in the middle of a bar
```

demo/main.stet is a longer example. Build it with `stet build demo/main.stet -o tmp/demo`.

## Calls

A position is `beat(9, 2)`, `seconds(1500, 1000)` or `bar(3, 1, 2)`, which is half a beat after the
downbeat of bar 3. The offset and the denominators are optional. Beat 0, bar 1 and 0 seconds are the
same point. If you have a `Fraction`, write `:beat(f)`, `:seconds(f)`, `Tempo.from_bpm(f)`,
`Tempo.new(seconds_per_beat)` or `Meter.new(beats_per_bar)`. To make one, call `fraction(1, 3)` from
`music/timeline/fractions`. Its `to_float()` is for handing a time to a player.

| Call | What it does |
|-|-|
| `beat_at(p)`, `bar_at(p)`, `seconds_at(p)` | Convert a position from any scale. |
| `add(p, value)` | Returns the new event's id. Seconds pin it to its time, and a beat or a bar to its beat. |
| `event(id)`, `value(id)`, `move(id, p)`, `remove(id)` | Read, change, pin afresh or remove an event. |
| `put_back(id, p, value)` | Put a removed event back under its old id, pinned as `add` would pin it. |
| `window(start, end)` | Lists the events from `start` up to, but not including, `end`. |
| `events()`, `size()` | List or count them all. |
| `set_tempo(p, tempo)`, `remove_tempo_change(p)` | Edit the tempo map, and return a report. |
| `insert_bars(before, count)` | Moves the music from that bar on later, and returns a report. |
| `set_meter(p, meter)`, `remove_meter_change(p)` | Edit the meter map, unless that would put any change in the middle of a bar. |
| `tempo_at(p)`, `meter_at(p)`, `tempo_changes()`, `meter_changes()` | Read the maps. |
| `start_playhead(p)` | Returns a new playhead's id. It's pinned as an event would be. |
| `step_by(id, duration, deliver)`, `step_to(id, p, deliver)` | Step a playhead forward, and call `deliver` with each event that it's owed before there. |
| `playhead(id)`, `jump(id, p)`, `discard_playhead(id)` | Read a playhead's pin, beat and time, start it afresh, or discard it. |

Events are listed by time, and simultaneous ones in the order that they were added. A report has
each event that changed order with another, with its old and new index in `events()`. A call that's
refused fails with a `Refusal`. A denominator below 1, a negative count of bars or a division by
zero is the caller's bug, and panics.

Conversions and windows use binary searches. A report compares the order of all the events, so load
a tempo map before its events. With 110,000 events and 1,000 tempos, a short window took 6 to 20
microseconds, and a tempo change 0.1 to 0.3 seconds (speed/large_piece.stet). Each step of a ramp
costs that much. Adding or removing an event shifts the later ones in a list, so add a very large
piece in order: 100,000 events in reverse took a second, and 400,000 took 16. Putting an event back
costs what adding it does.

## Long tempo maps

Exact times get longer with each different tempo before them, and arithmetic on them gets slower.
These costs are on top of an edit's report, and are for 5,000 tempos in thousandths of a bpm.

**Most of a tempo edit's cost is for the changes between it and the edit before it.** So you can
work through a map in either direction, or stay in one place.

| Editing | Each edit took |
|-|-|
| At the end of the map, as in loading it | 0.01 ms |
| In one place, as with a slider | 0.1 ms |
| In order, forward or backward | 1 ms on average. Every few dozen edits, one takes up to 50. |
| **In no order, or by turns in two distant places** | 15 to 20 ms on average, and up to 50 |
| **By time or at a playhead, ahead of many fine tempos on simple beats** | Up to 50 ms, in any order |
| **`insert_bars`** | Up to 50 ms, in any order |

The last three are still slow, since each edit works through much of the map. Sort scattered edits
by beat before you make them, and in a map like this one, put them on simple beats too. Live takes
over earlier takes are quick: seven takes of four minutes, with two changes a second, needed 2 s in
all.

With the 5,000 tempos, a conversion took 5 to 20 microseconds, also straight after an edit. Partway
through a long run of edits, one that's later in the map can take two or three times as long.

**Beats can get long too.** If you set tempos at a playhead's own beat, and they're in MIDI's
microseconds, each change falls on a longer fraction than the last. A later edit then leaves the
changes after it with long times as well. With an hour of those tempos and an edit halfway through,
a conversion in the second half took 2 ms. A listing or a playhead pays that about once for each
tempo, so listing 28,800 notes took 5 to 7 s, and playing for 10 s took 0.3. Each window pays it
afresh, as does each `step_to` a beat or a bar, and it grows with the square of the number of
tempos. To stay clear of it, round live tempos to thousandths of a bpm, or set each on a simple
beat, such as the next 1/960. Either way, that listing took under 0.1 s.

## Undoing a delete

`put_back` brings back the same event, with its old id and its old turn among simultaneous events.
You can call it at any time after the removal, and with any position and value. The timeline keeps
neither for you, so save them when you remove the event.

```stet
import music/timeline { Position, Timeline, bars_of, beat, bpm }

fn main() {
  var scene = Timeline<Text>.new(bpm(120), bars_of(4))
  patch = scene.add(beat(4), "patch change")
  _ = scene.add(beat(4), "chord")

  was = scene.event(patch) else return
  at: Position = if was.pin is :time { :seconds(was.seconds) } else { :beat(was.beat) }
  value = scene.remove(patch) else return

  scene.put_back(patch, at, value)
  for event in scene.events() { Console.print(event.value) }
}
```
```text
patch change
chord
```

It's refused with `still_on_timeline` if the event is there now, and with `id_never_given` if this
timeline never gave out that id. **An id doesn't say which timeline it came from.** One from another
timeline may happen to equal one of this timeline's, and is then taken as this timeline's.

## Copies

**A copy is a separate timeline that starts with the same events, maps and playheads.** Ids from
before the copy work in both, for events and for playheads. Later ones are like another timeline's.

So the promises that no id repeats and no event is delivered twice don't reach across going back to
a copy. If you undo that way, forget every id that you were given since the copy, because the next
`add` or `start_playhead` may give it out again. Each playhead goes back too, and will deliver again
what it has delivered since. To keep both promises, undo with `remove`, `put_back` and `move`.

## Editing during playback

A playhead remembers what it has delivered, so every edit is safe while it plays. Start it at a beat
or a bar to follow the music, or at a time to follow a film.

```stet
import music/timeline { Delivery, Timeline, bars_of, beat, bpm, seconds }
import music/timeline/fractions { fraction }

fn play(due: Delivery<Text>) { Console.print("  {due.event.value}, {due.lateness} s late") }

fn main() {
  var scene = Timeline<Text>.new(bpm(120), bars_of(4))
  for number in [0, 4, 7, 8] { _ = scene.add(beat(number), "note {number}") }
  _ = scene.add(seconds(5), "lights out")

  head = scene.start_playhead(beat(0))
  Console.print("Four seconds at 120 bpm")
  _ = scene.step_by(head, fraction(4), play)

  // The playhead stays on beat 8, which is now at 8 seconds, and so past the cue.
  _ = scene.set_tempo(beat(0), bpm(60))
  Console.print("One more at 60 bpm")
  _ = scene.step_by(head, fraction(1), play)
}
```
```text
Four seconds at 120 bpm
  note 0, 0 s late
  note 4, 0 s late
  note 7, 0 s late
One more at 60 bpm
  lights out, 3 s late
  note 8, 0 s late
```

- **What it's owed.** An event that it hasn't delivered becomes owed at any moment when it's at or
  after the playhead, and stays owed until it's delivered or removed. So one that an edit carries
  behind the playhead comes late in the next step, and one that's added behind it isn't owed.
- **An event that's put back** is the same event, so a playhead that has delivered it doesn't
  deliver it again. For any other it's like a new event, even if it was owed when it was removed.
- **A step** delivers the owed events that are strictly before its end, in the order of a window.
  `lateness` is the playhead's time when the step began less the event's time, or zero if that's
  negative. A step of zero delivers just the late events, and a step backward is refused.
- **`deliver`** can't fail or use the timeline, since a step edits it. To react to an event, save
  its id and act after the step.
- **Edits.** Tempo and meter edits leave a playhead fixed on its own scale. Inserted bars carry a
  beat-pinned one along if it's past their barline. To change speed from here on, so that neither
  its beat nor its time changes, set the tempo at the playhead's own beat.
- **A jump** delivers nothing and forgets everything, so events can then come again.
- **A discarded playhead** does nothing, and each call on it returns false or none.

In the piece with 110,000 events, a short step took 6 to 18 microseconds on average, with or without
edits between the steps. A playhead keeps the id of each event that it has delivered until it jumps,
even if the event is removed, and the rare step that has to grow that set took under a millisecond.
A step that delivered 100,000 late events took 0.2 seconds, and one with 400,000 took 0.6, in
whatever order they became late.

### With plain windows

Windows remember nothing. Start each at the position where the last one ended, which is their
*edge*. The edits in this table are safe between the two. Any other can carry events across the
edge, so that the next window repeats or skips them.

| Edit | Is safe |
|-|-|
| `add`, `remove_tempo_change`, `insert_bars` | At or after the edge. |
| `set_tempo` | At or after the edge, but not at beat 0 while the edge is before beat 0. |
| `remove_meter_change` | At or after the edge. If the edge isn't given as a bar, anywhere. |
| `set_meter` | Where `set_tempo` is. If the edge isn't given as a bar, anywhere. |
| `move` | If the event stays on its side of the edge. The edge itself is on the later side. |
| `put_back` | Behind the edge if a window has delivered the event, and otherwise at or after the edge. |
| `remove`, or changing a `value` | Always. |

Beat 0 is the exception because the opening tempo and meter also reach back through the count-in.
Set them before playback starts, or once the edge has reached beat 0.

## What's proved

These hold for every call that returns. They're proved for timelines whose values are Text.
proved.stet states most of them in terms of the calls that you'd make. Your own release proves none
of them again, unless you write a claim that relies on one. The promises about ids and deliveries
follow one timeline, and don't reach across going back to a copy.

**Tempos and bars**

- Converting a beat to a time and back returns it exactly, as does the reverse, and a later beat
  always has a later time.
- Two timelines that list the same tempo changes give the same time for each beat and the same beat
  for each time, whatever edits led to them.
- Setting or removing a tempo never alters a beat-pinned event's beat or a time-pinned event's time.
- Setting or removing a meter alters no event's beat or time.
- A meter change in the middle of a bar is refused, and every meter change is always on a barline.
- Inserting bars leaves each time-pinned event at its time, and each beat-pinned event before the
  barline on its beat. The other beat-pinned events move by the length of the new bars.
- A report has each event that changed order with another, once, and no others. It's in the new
  order, and its indexes are right. If `remove_tempo_change` returns none, nothing has changed.

**Events**

- `add`, `move` and `put_back` pin their event where you asked, on the scale that you asked for.
  They and `remove` leave every other event pinned where it was.
- `put_back` gives its event the value that you passed, and every other event keeps its own.
- A removed event can always be put back at a beat or a time, whatever you've done since. One that's
  still on the timeline can't be put back.
- If you remove an event and put it straight back where it was pinned, with its value, `events()`
  has the same ids in the same order, and `event` gives each the same pin, beat, time and value.
- `add` never gives an id that it gave before, whatever calls are made in between.

**Listings and windows**

- `events()` has each event once. It and `window` list by time, with ties in the order of adding.
- A window has each event whose time is inside it once, and no others. So consecutive windows, with
  no edit between them, neither repeat nor skip an event.
- Nor do two windows with one safe edit between them, as the table above defines it. The proof
  leaves out changing a `value`, and covers `put_back` only at or after the edge.
- Nor do they if, between them, you remove an event and put it back on the same side of the edge.

These proofs look at just two windows, and know nothing of what earlier ones delivered. If an
earlier window delivered an event, and you put it back at or after the edge, it comes again.

**Playheads**

- From a playhead's start or jump until its next jump, whatever calls are made, it never delivers an
  event twice, even one that's removed and put back.
- Each step delivers exactly the events that it's owed before its new position, so none that it's
  owed is left behind it. An event that's put back behind it isn't owed, even if it was before.
- With no edits since the playhead started or jumped, each `step_to` delivers exactly the events of
  the window from the playhead to the step's end, and none of them is late.
- `step_to` delivers in the order of a window, with each event's true time and lateness.
- A playhead starts or jumps where you asked, on the scale that you asked for.
- `step_by` refuses a step backward. Any other goes as far as you asked, and keeps the pin.
- Setting or removing a tempo never alters a beat-pinned playhead's beat or a time-pinned playhead's
  time.
- Inserting bars moves a beat-pinned playhead that's past the barline by the length of the new bars,
  and leaves any other playhead where it's pinned.

**Every call**

- A refused call changes nothing in the timeline or its playheads.
- No call trips the internal checks on signs and on repeated events: a helper is never handed a
  number with the wrong sign, or an event that it already has. This holds even for a call that
  doesn't return.

**Where the proofs stop.** They take a bar's beat and length from `beat_at` and `meter_at`, and
those answers are only tested. They hold for whatever tempos and meters the maps have, and don't say
that `new` or an edit left the right ones there. The proofs about windows suppose that no window is
refused, which can only happen to a position given as a bar. The proofs about a step are for a
`deliver` that just records what it's given.

**Checked on every call:** that reducing a fraction leaves no remainder, that inserting bars leaves
later meter changes on their barlines, and that an event which is looked up in the middle of a
listing or a report is there. The proofs rely on these checks, which would panic.

**Only tested,** mostly against a slow model that gives positions on all three scales
(tests/model.tests):

- Converting to and from bar numbers, bpm and floats, and reading the maps and `size()`.
- That an event in a listing or a step has the right beat, pin and value. The proofs cover its id
  and time.
- That `step_by` has the order and lateness of `step_to`, which it calls, and that a forward step to
  a beat or a bar is accepted.
- That a call on a discarded playhead says so, that playheads alter no listing, count or report, and
  that the calls not named above leave a playhead where it is.
- That each edit puts tempo and meter changes where you asked, and that events keep their values.
- That valid tempo and meter edits are accepted, and which refusal an invalid one gets.
- Which refusal `put_back` gives, that it refuses every id that wasn't given out, and that it
  accepts a valid bar.
- That fractions are in lowest terms.
- That a copy starts out the same as its original, and that neither then affects the other.
- How long edits, conversions, listings and steps take (the programs in speed/).
- Playback with many safe edits between its windows, such as putting back an event that an earlier
  window delivered, and that each kind of unsafe edit can do harm (proved.tests).
