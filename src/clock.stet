// The market day runs from 06:00 to 18:00, in turns of five minutes.

pub const minutes_per_turn = 5
const opening_hour = 6

pub const dusk = 144

// A time of day, in turns since dawn.
pub type Turn = Int where 0 <= it <= dusk

pub fn label(turn: Turn) -> Text {
  minutes = turn * minutes_per_turn
  "{(opening_hour + minutes / 60).zero_pad(2)}:{(minutes % 60).zero_pad(2)}"
}

// The first turn at or after a time such as "9:30".
pub fn parse(text: Str) -> Turn? {
  (hour_text, minute_text) = text.cut(':')
  hour = try hour_text.parse_digits(10)
  minute = try (try minute_text).parse_digits(10)
  if not (opening_hour <= hour < 24 and minute < 60) { return none }
  Turn.of(((hour - opening_hour) * 60 + minute).ceil_div(minutes_per_turn))
}

expect parse("6:00") == 0 and parse("07:01") == 13 and parse("18:00") == dusk
expect parse(each("", "7", "7:", "5:59", "18:01", "7:60", "9223372036854775807:00")) is none
expect label(0) == "06:00" and label(13) == "07:05" and label(dusk) == "18:00"
