# Reviews

## 2027-01-08, at 5f9f06d
I found one bug, which is about speed, and no wrong answer, lost event or panic.

**Tried,** from a separate program that imports the package:
- 480,000 random calls of every kind but `value`, against a model that I wrote in Python. They had
  ties, count-ins, edits exactly at a playhead, made-up ids and numbers at the limits of 64 bits.
  Every answer, report, delivery, refusal and float agreed.
- 200,000 simultaneous events, which I removed, put back in no order, played and reordered.
- Values that are none, that can't be copied, or that are timelines edited through `value`.
- Maps of up to 10,000 tempos, loaded in several orders, and 20,000 tempo changes during playback.

### Bug: editing a long tempo map takes minutes, even with no events
- **Input.** Start at 120 bpm with no events. For each `i` from 1 to 5,000, call
  `set_tempo(beat(i), bpm(60_000 + (i * 7919) % 120_000, 1000))`. That's a tempo on each beat, as
  from tracking a recording of about 45 minutes. Now make the piece 5% faster: for each entry of
  `tempo_changes()`, in order, set 21/20 of its bpm at its beat.
- **Right answer.** It should take seconds at most. The same calls on a new timeline give the same
  map in 0.06 seconds. README.md puts the cost of a tempo change down to the events, and there are
  none.
- **What it did.** It gave the right map after 115 seconds. With whole bpm it took 9 seconds, and
  with 1,000 tempos 1.3.

### For the owner to decide
README.md or NOTES.md allows each of these, but they could hurt a user. Each starts at 120 bpm.
1. **Undoing a delete can lose a cue** (the open question in NOTES.md). Add a cue at 5 s, step a
   playhead 4 s from beat 0, and set 60 bpm at beat 0. The next step delivers the cue 3 s late. If
   it's first removed and put straight back at 5 s, it never comes.
2. **Undoing a tempo change can fire a cue from before playback began.** Add a cue at 3 s, and start
   a playhead at beat 8, which is 4 s. Set 240 bpm at beat 0 and then 120 again, as a slider would.
   A step of zero delivers the cue, 1 s late.
3. **Tempos that are placed by time have to be set in order.** Set 90 bpm at 20 s and then 60 bpm at
   10 s, and the first is now at 30 s. NOTES.md has the rule, but README.md doesn't warn of it. It's
   slow too: 2,000 of them, in hundredths of a bpm, took 202 seconds out of order and 0.003 in order.
4. **A ramp in a large piece takes minutes.** One of 384 steps took 129 seconds in the piece with
   110,000 events and tempos in thousandths of a bpm.
5. **`put_back` accepts another timeline's id** if it equals a removed event's. Every timeline
   counts from 1, so that's likely in an editor with two pieces open.
6. **A refused `put_back` doesn't hand its value back,** so one that can't be copied is gone.
7. **An unsafe edit between plain windows drops an event silently.** With a cue at 5 s, list beats 0
   to 8, set 60 bpm at beat 0, and list on from beat 8. Neither window has the cue.
8. **A short step can cost ten times README.md's average.** In the piece of item 4, steps of 0.1 s
   took 31 microseconds each from 4,000 s, and 206 from beat 7,500. Windows took 38 and 378.

## 2027-01-08, second review, at 08dd8eb
I looked where the review above didn't. I found one more bug, which is also about speed, and no
wrong answer, lost event or panic.

**Tried,** from separate programs that import the package:
- Releasing a caller as JavaScript and as Wasm. Both gave the native build's answers to 60,000
  random calls. A caller with `must only panic explicitly` was released too.
- Tempos worked out to land 300 barlines on video frames. Each landed exactly, took a meter change
  by its time, and kept its three tied events in order.
- Recording live tempos for an hour, and over earlier takes, in bpm and in MIDI's microseconds.
- 16 playheads carried past 100,000 cues and back, 400,000 notes moved behind a playhead, 3,000
  meter changes, and going back to a copy of a timeline.

### Bug: live tempo changes over earlier takes need minutes, even with no events
- **Input.** Start at 120 bpm with no events, and start a playhead at beat 0. Play seven takes of
  four minutes, as in rehearsing with a tempo slider. For each, jump to beat 0, and then 480 times
  call `step_by` with 1/2 s and set the tempo at the playhead's own beat, as README.md advises. The
  `i`th tempo, counting from 1 through all the takes, is `bpm(11_000 + (i * 7919) % 2000, 100)`.
- **Right answer.** It should take seconds in all, and keep up with playback. A model in Python that
  works a take at a time gave the same beats and times in 4 seconds, and the finished map loads into
  a new timeline in 0.9.
- **What it did.** It gave the right map after 321 seconds. The first take needed 0.002, the fourth
  17 and the seventh 172, and by then one `set_tempo` took up to 0.6, which is more than the time
  between two. Removing the old tempos before each take brought the total to 0.02 seconds. A similar
  run with whole bpm took 7.

### For the owner to decide
These could also hurt a user. Each starts at 120 bpm.

9. **Going back to a copy gives an id out again, and replays events.** Add a cue at beat 1, start a
   playhead at beat 0, and save `copy piece`, as an editor's undo might. Add A, step 2 s, and go
   back to the copy. The next event that's added gets A's id, so removing A removes that one. The
   playhead is back at 0, so stepping to 3 s delivers the cue again. README.md doesn't mention
   copies.
10. **With MIDI's tempos, one edit can leave playback too slow to keep up.** Play one take as above,
    but of an hour, with `Tempo.new(fraction(480_000 + (i * 7919) % 40_000, 1_000_000))`. Add 28,800
    notes, four to a beat, and set 100 bpm at beat 3,600. `events()` then took 59 seconds, where it
    had taken 1.5, and playing 10 s from beat 7,100 in steps of 10 ms took 21. With the tempos cut
    to thousandths of a bpm, those took 0.03 and 0.003. Both runs had a bar inserted before bar 2.
11. **A slower tempo can stop a player that calls `step_to` with its own clock.** Step a playhead
    from beat 0 to 10 s, and set 119 bpm at beat 0. A step to 10.01 s is refused as backward, though
    README.md says that every edit is safe during playback.
12. **README.md's way to change speed fails in a count-in.** Step a playhead 1 s from beat -4, and
    setting the tempo at its own beat is refused.
13. **A played note that's moved ahead stays silent.** Play a note on beat 1 and move it to bar 9.
    That playhead passes bar 9 without delivering it.
14. **Late events can cost more than README.md's 0.2 seconds for 100,000.** Move that many notes
    behind a playhead, last first, and the next step took 1.3 seconds. With 400,000, it took 26, and
    the moves took 69.
