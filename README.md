# timeline

This Stet package is for music, animation and choreography tools. It holds events that are pinned
either to a beat or to a clock time, under a tempo map and a meter map that you can edit. It lists
the events in any window, plays them, and tells you when an edit changes their order. Every position
is an exact fraction, so nothing drifts.

Add it to your project with `stet add PATH/TO/THIS/FOLDER music/timeline`. This program pins one
event of each kind, and then slows the music.

```stet
import music/timeline { Timeline, bar, bars_of, beat, bpm, seconds }

fn main() {
  var scene = Timeline<Text>.new(bpm(120), bars_of(4))
  _ = scene.add(bar(2), "horns")  // Pinned to beat 4.
  _ = scene.add(seconds(5, 2), "lights out")  // Pinned to 2.5 seconds.

  reordered = scene.set_tempo(beat(0), bpm(90))
  Console.print("{reordered.size} events changed order")

  for event in scene.window(bar(1), seconds(10)) {
    Console.print("{event.value}: {event.seconds} s, {scene.bar_at(:beat(event.beat))}")
  }

  scene.set_meter(beat(5), bars_of(3)) catch refusal { Console.print("{refusal}") }
}
```
```text
2 events changed order
lights out: 5/2 s, bar 1 + 15/4
horns: 8/3 s, bar 2
the meter can't change at beat 5, in the middle of a bar
```

demo/main.stet is a longer example. To work on the package itself, read AGENTS.md.

## Calls

A position is `beat(9, 2)`, `seconds(1500, 1000)` or `bar(3, 1, 2)`, which is half a beat after the
downbeat of bar 3. The offset and the denominators are optional. Beat 0, bar 1 and 0 seconds are the
same point, and anything earlier is a *count-in*.

If you have a `Fraction`, write `:beat(f)`, `:seconds(f)`, `Tempo.from_bpm(f)`,
`Tempo.new(seconds_per_beat)` or `Meter.new(beats_per_bar)`. To make one, call `fraction(1, 3)` from
`music/timeline/fractions`. Its `to_float()` is for handing a time to a player.

| Call | What it does |
|-|-|
| `beat_at(p)`, `bar_at(p)`, `seconds_at(p)` | Convert a position from any scale. |
| `add(p, value)` | Returns the new event's id. Seconds pin it to its time, and a beat or a bar to its beat. |
| `event(id)`, `value(id)`, `move(id, p)`, `remove(id)` | Read, change, pin afresh or remove an event. |
| `put_back(id, p, value)` | Put a removed event back under its old id, pinned as `add` would pin it. |
| `window(start, end)` | Lists the events from `start` up to, but not including, `end`. |
| `events()`, `size()` | List or count them all. |
| `set_tempo(p, tempo)`, `remove_tempo_change(p)` | Edit the tempo map, and return a report. |
| `insert_bars(before, count)` | Moves the music from that bar on later, and returns a report. |
| `set_meter(p, meter)`, `remove_meter_change(p)` | Edit the meter map, unless that would put any change in the middle of a bar. |
| `tempo_at(p)`, `meter_at(p)`, `tempo_changes()`, `meter_changes()` | Read the maps. |
| `start_playhead(p)` | Returns a new playhead's id. It's pinned as an event would be. |
| `step_by(id, duration, deliver)`, `step_to(id, p, deliver)` | Step a playhead forward, and call `deliver` with each event that it's owed before there. |
| `playhead(id)`, `jump(id, p)`, `discard_playhead(id)` | Read a playhead's pin, beat and time, start it afresh, or discard it. |

Events are listed by time, and simultaneous ones in the order that they were added. A report has
each event that changed order with another, with its old and new index in `events()`. A refused call
fails with a `Refusal`. A denominator below 1, a negative count of bars or a division by zero
panics.

## Playing

A playhead remembers what it has delivered, so you can edit the timeline while it plays. Start it at
a beat or a bar to follow the music, or at a time to follow a film.

```stet
import music/timeline { Delivery, Timeline, bars_of, beat, bpm, seconds }
import music/timeline/fractions { fraction }

fn play(due: Delivery<Text>) { Console.print("  {due.event.value}, {due.lateness} s late") }

fn main() {
  var scene = Timeline<Text>.new(bpm(120), bars_of(4))
  for number in [0, 4, 7, 8] { _ = scene.add(beat(number), "note {number}") }
  _ = scene.add(seconds(5), "lights out")

  head = scene.start_playhead(beat(0))
  Console.print("Four seconds at 120 bpm")
  _ = scene.step_by(head, fraction(4), play)

  // The playhead stays on beat 8, which is now at 8 seconds, and so past the cue.
  _ = scene.set_tempo(beat(0), bpm(60))
  Console.print("One more at 60 bpm")
  _ = scene.step_by(head, fraction(1), play)
}
```
```text
Four seconds at 120 bpm
  note 0, 0 s late
  note 4, 0 s late
  note 7, 0 s late
One more at 60 bpm
  lights out, 3 s late
  note 8, 0 s late
```

- A playhead is *owed* an undelivered event from any moment when that's at or after it, until it's
  delivered or removed. So one that an edit carries behind the playhead comes late, and one that's
  added or put back behind it doesn't come.
- A step delivers the owed events that are strictly before its end, in order. `lateness` is how far
  behind the playhead an event was when the step began, or else zero. A step of zero delivers just
  the late events, and a step backward is refused.
- `deliver` can't fail or use the timeline. To react to an event, save its id and act afterward.
- Tempo and meter edits leave a playhead fixed on its own scale. To change speed without altering
  its beat or its time, set the tempo at its own beat.
- A jump delivers nothing and forgets everything, so events can then come again.
- Each call on a discarded playhead returns false or none.

## What to watch for

- **Set tempos in order if you place them by time.** A tempo or meter change stays on its beat, so
  setting an earlier tempo moves its time. To remove it, give its beat or its new time.
- **After a slower tempo, `step_to` by your own clock can be a step backward** for a beat-pinned
  playhead, and is refused. Use `step_by`, or a time-pinned playhead.
- **Setting the tempo at the playhead's own beat is refused in a count-in.** You can set it at beat
  0, but that alters the playhead's beat or time.
- **A tempo change that you undo can fire a cue from before the playhead's start,** if the cue was
  ahead of it in between.
- **A played note that you move ahead stays silent** until that playhead jumps.
- **A refused `add` or `put_back` doesn't hand its value back,** so one that can't be copied is
  lost.
- **A short step or window can cost many times the average** that's given under Costs, so leave room
  for that in live playback.

## Undoing

`put_back` brings back a removed event, with its old id and its old turn among simultaneous events.
You can give it any position and value. The timeline keeps neither, so save them first.

```stet
import music/timeline { Position, Timeline, bars_of, beat, bpm }

fn main() {
  var scene = Timeline<Text>.new(bpm(120), bars_of(4))
  patch = scene.add(beat(4), "patch change")
  _ = scene.add(beat(4), "chord")

  was = scene.event(patch) else return
  at: Position = if was.pin is :time { :seconds(was.seconds) } else { :beat(was.beat) }
  value = scene.remove(patch) else return

  scene.put_back(patch, at, value)
  for event in scene.events() { Console.print(event.value) }
}
```
```text
patch change
chord
```

It's refused with `still_on_timeline` if the event is there now, and with `id_never_given` if this
timeline never gave out the id. An id from another timeline that happens to equal one of this
timeline's is taken as this timeline's.

**A copy is a separate timeline that starts with the same events, maps and playheads.** Ids from
before the copy work in both, and later ones are like another timeline's. If you undo by going back
to a copy, forget the ids that you were given since, because they may be given out again. Each
playhead goes back too, and repeats what it has delivered since. Undoing with `remove`, `put_back`
and `move` avoids both.

## Playing with plain windows

Windows remember nothing. Start each where the last one ended, which is their *edge*. The edits in
this table are safe between the two. Any other is accepted, but can make the next window repeat or
skip events.

| Edit | Is safe |
|-|-|
| `add`, `remove_tempo_change`, `insert_bars` | At or after the edge. |
| `set_tempo` | At or after the edge, but not at beat 0 while the edge is before beat 0. |
| `remove_meter_change` | At or after the edge. If the edge isn't given as a bar, anywhere. |
| `set_meter` | Where `set_tempo` is. If the edge isn't given as a bar, anywhere. |
| `move` | If the event stays on its side of the edge. The edge itself is on the later side. |
| `put_back` | Behind the edge if a window has delivered the event, and otherwise at or after the edge. |
| `remove`, or changing a `value` | Always. |

Beat 0 is the exception because the opening tempo and meter also reach back through the count-in.
Set them before playback starts, or once the edge has reached beat 0.

## Costs

These times are from one machine, and the programs in speed/ measure most of them.

| With 110,000 events and 1,000 tempos | It took |
|-|-|
| A short window or step | 6 to 20 microseconds on average, and over ten times that in places |
| A tempo edit, with its report | 0.1 to 0.3 s |
| A step with 100,000 late events | 0.2 s |

A report compares the order of all the events, and each change in a ramp makes one, so load the
tempos before the events. Add a very large piece in order, since adding, removing or putting back an
event shifts the later ones: 100,000 in reverse took a second, and 400,000 took 16. A playhead keeps
the id of each event that it has delivered until it jumps.

**Exact times get longer with each different tempo before them.** With 5,000 tempos in thousandths
of a bpm, a conversion took 5 to 20 microseconds, and up to three times that during a long run of
edits. An edit pays for the changes between it and the edit before it, on top of its report.

| Editing those 5,000 tempos | Each edit took |
|-|-|
| At the end of the map | 0.01 ms |
| In one place, as with a slider | 0.1 ms |
| In order, forward or backward | 1 ms on average, and up to 50 |
| In no order, or by turns in two distant places | 15 to 20 ms on average, and up to 50 |
| By time or at a playhead, ahead of many tempos on simple beats | Up to 50 ms |
| With `insert_bars` | Up to 50 ms |

So sort scattered edits by beat, and in such a map put them on simple beats. Live takes over earlier
takes are quick: seven of four minutes, with two changes a second, took 2 s in all.

**Beats get long too** if you set tempos in MIDI's microseconds at a playhead's own beat. After an
edit halfway through an hour of those, a later conversion took 2 ms, which grows with the square of
the number of tempos. Each window pays that, as does each `step_to` a beat or a bar. A listing or a
playhead pays it once for each tempo, so listing 28,800 notes took 5 to 7 s. To avoid it, round live
tempos to thousandths of a bpm, or set each on a simple beat, such as the next 1/960. That listing
then took under 0.1 s.

## What's proved

These hold for every call that returns, and are proved for timelines whose values are Text. Those
about ids and deliveries don't reach across going back to a copy. The files in laws/ state most of
them. Your release proves none again, unless a claim of yours relies on one.

**Tempos and bars**

- Converting a beat to a time and back returns it exactly, as does the reverse, and a later beat
  always has a later time. Two timelines that list the same tempo changes convert alike.
- A tempo edit leaves each event and playhead where it's pinned.
- A meter edit alters no event's beat or time. A meter change in the middle of a bar is refused, and
  every one is always on a barline.
- Inserting bars moves each beat-pinned event at or after the barline, and each beat-pinned playhead
  past it, by the length of the new bars. The rest stay where they're pinned.
- A report has each event that changed order with another, once, and no others. It's in the new
  order, with the right indexes. If `remove_tempo_change` returns none, nothing has changed.

**Events**

- `add`, `move` and `put_back` pin their event as you asked. They and `remove` leave every other
  event pinned where it was.
- `put_back` gives its event the value that you passed, and every other event keeps its own.
- A removed event can always be put back at a beat or a time, and one that's still there can't.
- Putting an event straight back as it was restores the order of `events()`, and the pin, beat, time
  and value that `event` gives for each.
- `add` never gives an id twice.

**Listings and windows**

- `events()` has each event once, and a window has just those whose time is inside it, once. Both
  list by time, with ties in the order of adding.
- Two consecutive windows neither repeat nor skip an event, with no edit or one safe edit between
  them. That leaves out changing a `value`, and covers `put_back` only at or after the edge.
- Nor do they if, between them, you remove an event and put it back on the same side of the edge.

**Playheads**

- A playhead starts or jumps where you asked, on the scale that you asked for.
- Between jumps, it never delivers an event twice, even one that's removed and put back. Each step
  delivers exactly the events that it's owed before its new position.
- With no edits since it started or jumped, each `step_to` delivers exactly what a window would, and
  nothing is late.
- `step_to` delivers in the order of a window, with each event's true time and lateness.
- `step_by` refuses a step backward. Any other goes as far as you asked, and keeps the pin.

**Every call**

- A refused call changes nothing in the timeline or its playheads.
- No internal helper is handed a number with the wrong sign, or an event that it already has.

The proofs take a bar's beat and length from `beat_at` and `meter_at`, and hold for whatever tempos
and meters the maps have. Those about windows suppose that neither is refused, and know nothing of
what earlier ones delivered. Those about a step are for a `deliver` that just records its events.

The proofs also rely on three things that are **checked on every call**, and would panic. Reducing a
fraction leaves no remainder, inserted bars leave later meter changes on their barlines, and each
event that a listing or a report looks up is there.

## What's only tested

The rest is only tested, mostly against a slow model in tests/model.tests.

- Bar numbers, bpm and floats convert correctly, and fractions are in lowest terms.
- `new` and each edit put tempos and meters where you asked, and the maps and `size()` read back
  correctly.
- Events keep their values, and one in a listing or a step has the right beat, pin and value.
- Valid map edits, forward steps to a beat or a bar, and a `put_back` at a valid bar are accepted.
  An invalid call gets the right refusal, as does a `put_back` of an id that wasn't given out.
- `step_by` has the order and lateness of `step_to`.
- A discarded playhead says so. Playheads alter no listing, count or report, and the calls not named
  above leave them where they are.
- A copy starts out the same as its original, and neither then affects the other.
- Windows deliver each event once through many safe edits, and each kind of unsafe edit can do harm.
- Long tempo edits, listings and steps keep to the time limits in speed/.
