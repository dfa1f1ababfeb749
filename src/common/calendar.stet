// Time is counted in whole hours, from the midnight that begins day 1.
pub module

pub fn day(hour: Int) -> Int { hour / 24 + 1 }

pub fn hour_of_day(hour: Int) -> Int { hour % 24 }

// How long it is until the clock next shows `target`, which is a whole day if it does so now.
pub fn hours_until(hour: Int, target: Int) -> Int { (target - hour - 1).floor_mod(24) + 1 }

pub fn clock_text(hour: Int) -> Text { "{hour_of_day(hour).zero_pad(2)}:00" }

pub fn text(hour: Int) -> Text { "Day {day(hour)}, {clock_text(hour)}" }

expect text(23) == "Day 1, 23:00" and text(24) == "Day 2, 00:00"
expect hours_until(5, 6) == 1 and hours_until(6, 6) == 24 and hours_until(44, 6) == 10
