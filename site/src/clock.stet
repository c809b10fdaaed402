// The story's clock. A time is a number of minutes after midnight.

// From this time on, only the porter who has the lantern can go any further.
pub const dusk = 16 * 60 + 30

pub fn time_text(time: Int) -> Text { "{time / 60}:{(time % 60).zero_pad(2)}" }

pub fn duration_text(minutes: Int) -> Text {
  if minutes < 60 { return "{minutes} min" }
  if minutes % 60 == 0 { "{minutes / 60} h" } else { "{minutes / 60} h {minutes % 60}" }
}

expect time_text(485) == "8:05"
expect duration_text(50) == "50 min"
expect duration_text(60) == "1 h"
expect duration_text(130) == "2 h 10"
