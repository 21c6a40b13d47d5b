// Simulated time, which passes in whole minutes on one clock that all the offices share.

// The minutes since the midnight that began day 1.
pub type Minute = Int

pub const minutes_per_day = 24 * 60

pub type TimeOfDay = Int where 0 <= it < minutes_per_day
pub type ShiftLength = Int where 1 <= it <= minutes_per_day

// The hours that someone works every day. A shift may run past midnight.
pub data Shift { start: TimeOfDay = 0, length: ShiftLength = minutes_per_day }

// Returns whether work that begins now and takes this long would be over by the end of the shift.
pub fn Shift.has_room(self, now: Minute, minutes: Int) -> Bool {
  @length == minutes_per_day or (now - @start).floor_mod(minutes_per_day) + minutes <= @length
}

// Returns the first time, from `now` on, that has room for this work, or none if no shift does.
pub fn Shift.next_start(self, now: Minute, minutes: Int) -> Minute? {
  if @has_room(now, minutes) { return now }
  if minutes > @length { return none }
  last_start = now - (now - @start).floor_mod(minutes_per_day)
  last_start + minutes_per_day
}

// Returns whether some minute is in both shifts. One may begin just as the other ends.
pub fn Shift.overlaps(self, other: Shift) -> Bool {
  claim result == any time: Minute { is_on_duty(self, time) and is_on_duty(other, time) }

  prove is_on_duty(self, @start) and is_on_duty(other, other.start)
  @has_room(other.start, 1) or other.has_room(@start, 1)
}

pub spec fn is_on_duty(shift: Shift, time: Minute) -> Bool {
  (time - shift.start).floor_mod(minutes_per_day) < shift.length
}

pub fn format_time(time: Minute) -> Text {
  of_day = time % minutes_per_day
  "day {time / minutes_per_day + 1} {(of_day / 60).zero_pad(2)}:{(of_day % 60).zero_pad(2)}"
}

pub fn format_duration(minutes: Int) -> Text {
  if minutes < 60 { "{minutes}m" } else { "{minutes / 60}h{(minutes % 60).zero_pad(2)}m" }
}

test "work has to fit in what's left of the shift" {
  shift = Shift { start: 9 * 60, length: 8 * 60 }
  expect not shift.has_room(9 * 60 - 1, 1)
  expect shift.has_room(9 * 60, 8 * 60)
  expect shift.has_room(16 * 60 + 30, 30)
  expect not shift.has_room(16 * 60 + 31, 30)
  expect shift.has_room(minutes_per_day + 9 * 60, 30)
}

test "a night shift runs past midnight" {
  shift = Shift { start: 22 * 60, length: 8 * 60 }
  expect shift.has_room(0, 6 * 60)
  expect shift.has_room(23 * 60, 7 * 60)
  expect not shift.has_room(6 * 60, 1)
}

test "the next start is the first minute with room" (shift: Shift, now: u16, minutes: ShiftLength) {
  times = List.filled_by(minutes_per_day, later => now + later)
  expect shift.next_start(now, minutes) == times.first_where(time => shift.has_room(time, minutes))
}

expect Shift {}.has_room(23 * 60, 3 * minutes_per_day)
expect format_time(0) == "day 1 00:00"
expect format_time(minutes_per_day + 9 * 60 + 5) == "day 2 09:05"
expect format_duration(59) == "59m"
expect format_duration(25 * 60 + 5) == "25h05m"
