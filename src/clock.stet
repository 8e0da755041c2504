// The market day runs from 06:00 to 18:00, in turns of five minutes.

pub const minutes_per_turn = 5
const opening_hour = 6

pub const dusk = 144

// A time of day, in turns since dawn.
pub type Turn = Int where 0 <= it <= dusk

pub fn label(turn: Turn) -> Text {
  minutes = turn * minutes_per_turn
  "{(opening_hour + minutes / 60).zero_pad(2)}:{(minutes % 60).zero_pad(2)}"
}

expect label(0) == "06:00" and label(13) == "07:05" and label(dusk) == "18:00"
