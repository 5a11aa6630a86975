// Why a call was refused. A refused call changes nothing.

import ../fractions { Fraction }

pub type Refusal =
  | tempo_not_positive
  | meter_not_positive
  | before_start  // Tempos, meters and bars can only be edited from beat 0 on.
  | mid_bar(Fraction)  // A meter change was asked for at this beat, which isn't a barline.
  | strands_meter_change(Fraction)  // The later change at this beat would lose its barline.
  | outside_bar
  | bar_number_too_large
  | step_backward
  | still_on_timeline  // Only an event that has been removed can be put back.
  | id_never_given

Refusal is Shown {
  fn text(self) -> Text {
    match self {
      :tempo_not_positive => "a tempo has to be above zero"
      :meter_not_positive => "a bar has to have more than zero beats"
      :before_start => "the tempo and the bars can't be edited before beat 0"
      :mid_bar(beat) => "the meter can't change at beat {beat}, in the middle of a bar"
      :strands_meter_change(beat) => "the meter change at beat {beat} would be left inside a bar"
      :outside_bar => "an offset has to be at least 0 and less than the length of its bar"
      :bar_number_too_large => "the bar's number doesn't fit in 64 bits"
      :step_backward => "a playhead can jump backward, but can't step backward"
      :still_on_timeline => "the event can't be put back, since it's on the timeline now"
      :id_never_given => "the event can't be put back, since this timeline never gave out its id"
    }
  }
}
