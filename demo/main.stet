// Scores a scene from a film. The music is pinned to beats and the picture to the clock, and the
// composer edits the music until the cymbal lands on the slam of the door.

import timeline { Reordered, Timeline, bar, bars_of, bpm, seconds }

fn print_cue_sheet(scene: Timeline<Text>) {
  for event in scene.window(bar(1), seconds(60)) {
    time = "{event.seconds} s".pad_end(8)
    place = "{scene.bar_at(:beat(event.beat))}".pad_end(13)
    Console.print("  {time}{place}{event.value.pad_end(12)}pinned to its {event.pin}")
  }
}

fn print_edit(scene: Timeline<Text>, title: Str, report: [Reordered]) {
  Console.print("\n{title}")
  for moved in report {
    name = scene.value(moved.id) else panic("a report names only events that exist")
    Console.print("  * {name} goes from place {moved.old_index + 1} to {moved.new_index + 1}")
  }

  print_cue_sheet(scene)
}

fn main() {
  var scene = Timeline<Text>.new(bpm(120), bars_of(4))
  scene.set_meter(bar(3), bars_of(3))
  _ = scene.add(bar(1), "strings")
  _ = scene.add(bar(2), "horns")
  _ = scene.add(bar(3), "cymbal")
  _ = scene.add(seconds(5, 2), "lights out")
  _ = scene.add(seconds(8), "door slams")
  Console.print("At 120 bpm")
  print_cue_sheet(scene)

  slowed = scene.set_tempo(bar(1), bpm(90))
  print_edit(scene, "Slowed to 90 bpm", slowed)

  lengthened = scene.insert_bars(before: 3)
  print_edit(scene, "With one more bar before the cymbal", lengthened)

  held_back = scene.set_tempo(bar(3), bpm(135, 2))
  print_edit(scene, "With that bar held back to 67.5 bpm", held_back)

  scene.set_meter(bar(2, 1), bars_of(5)) catch refusal { Console.print("\nRefused: {refusal}") }
}
