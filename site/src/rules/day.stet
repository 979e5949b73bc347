// The time of day, and the weather that goes with it. The world moves a minute at a time.
import math { tau }

pub const minutes_per_day = 24 * 60

// Warmth is in degrees Celsius. The rock's never changes.
pub const rock_warmth = 13.0

const average_outdoors = 18.0
const daily_swing = 18.0
const hottest_hour = 14.0

// From 0.0 at midnight up to 24.0.
pub fn hour(minute: Size) -> F64 { F64(minute % minutes_per_day) / 60.0 }

pub fn outdoor_warmth(minute: Size) -> F64 {
  average_outdoors + daily_swing * ((hour(minute) - hottest_hour) / 24.0 * tau).cos()
}

pub fn number(minute: Size) -> Int { minute / minutes_per_day + 1 }

pub fn clock(minute: Size) -> Text {
  "{(minute / 60 % 24).zero_pad(2)}:{(minute % 60).zero_pad(2)}"
}

expect (outdoor_warmth(2 * 60).round(), outdoor_warmth(14 * 60).round()) == (0.0, 36.0)
expect (number(1440 + 65), clock(1440 + 65)) == (2, "01:05")
