# Reviews

## 2027-01-08, at 5f9f06d
I found one bug, which is about speed, and no wrong answer, lost event or panic.

**Tried,** from a separate program that imports the package:
- 480,000 random calls of every kind but `value`, against a model that I wrote in Python. They had
  ties, count-ins, edits exactly at a playhead, made-up ids and numbers at the limits of 64 bits.
  Every answer, report, delivery, refusal and float agreed.
- 200,000 simultaneous events, which I removed, put back in no order, played and reordered.
- Values that are none, that can't be copied, or that are timelines edited through `value`.
- Maps of up to 10,000 tempos, loaded in several orders, and 20,000 tempo changes during playback.

### Bug: editing a long tempo map takes minutes, even with no events
- **Input.** Start at 120 bpm with no events. For each `i` from 1 to 5,000, call
  `set_tempo(beat(i), bpm(60_000 + (i * 7919) % 120_000, 1000))`. That's a tempo on each beat, as
  from tracking a recording of about 45 minutes. Now make the piece 5% faster: for each entry of
  `tempo_changes()`, in order, set 21/20 of its bpm at its beat.
- **Right answer.** It should take seconds at most. The same calls on a new timeline give the same
  map in 0.06 seconds. README.md puts the cost of a tempo change down to the events, and there are
  none.
- **What it did.** It gave the right map after 115 seconds. With whole bpm it took 9 seconds, and
  with 1,000 tempos 1.3.

### For the owner to decide
README.md or NOTES.md allows each of these, but they could hurt a user. Each starts at 120 bpm.
1. **Undoing a delete can lose a cue** (the open question in NOTES.md). Add a cue at 5 s, step a
   playhead 4 s from beat 0, and set 60 bpm at beat 0. The next step delivers the cue 3 s late. If
   it's first removed and put straight back at 5 s, it never comes.
2. **Undoing a tempo change can fire a cue from before playback began.** Add a cue at 3 s, and start
   a playhead at beat 8, which is 4 s. Set 240 bpm at beat 0 and then 120 again, as a slider would.
   A step of zero delivers the cue, 1 s late.
3. **Tempos that are placed by time have to be set in order.** Set 90 bpm at 20 s and then 60 bpm at
   10 s, and the first is now at 30 s. NOTES.md has the rule, but README.md doesn't warn of it. It's
   slow too: 2,000 of them, in hundredths of a bpm, took 202 seconds out of order and 0.003 in order.
4. **A ramp in a large piece takes minutes.** One of 384 steps took 129 seconds in the piece with
   110,000 events and tempos in thousandths of a bpm.
5. **`put_back` accepts another timeline's id** if it equals a removed event's. Every timeline
   counts from 1, so that's likely in an editor with two pieces open.
6. **A refused `put_back` doesn't hand its value back,** so one that can't be copied is gone.
7. **An unsafe edit between plain windows drops an event silently.** With a cue at 5 s, list beats 0
   to 8, set 60 bpm at beat 0, and list on from beat 8. Neither window has the cue.
8. **A short step can cost ten times README.md's average.** In the piece of item 4, steps of 0.1 s
   took 31 microseconds each from 4,000 s, and 206 from beat 7,500. Windows took 38 and 378.
