// The viewing room's hours. Every date and time in this app is Benin City's.
import time { Date }

// Times of day are in minutes since midnight.
pub const opening = 9 * 60
pub const closing = 17 * 60
pub const quarter = 15

pub type Start = Int
  where opening <= it < closing and it % quarter == 0,
    "Start on a quarter hour from 09:00 to 16:45."

pub type Length = Int
  where quarter <= it <= closing - opening and it % quarter == 0,
    "Choose from 15 minutes to 8 hours, in quarters of an hour."

// What the calendar and the clock show in Benin City.
pub data LocalTime { day: Date, minute: Int }

// Nigeria is an hour ahead of UTC all year.
pub fn local(moment: Moment) -> LocalTime {
  clock = time.time_of_day(moment + 1h)
  LocalTime { day: time.date(moment + 1h), minute: clock.hour * 60 + clock.minute }
}

pub fn LocalTime.has_reached(self, day: Date, minute: Int) -> Bool {
  (@day.day_number() - day.day_number()) * 24 * 60 + @minute >= minute
}

// Viewings and spells can be booked up to the end of next year, so this returns next year.
pub fn LocalTime.last_open_year(self) -> Int { @day.year + 1 }

pub data Slot { day: Date, start: Start, minutes: Length }

pub fn Slot.end(self) -> Int { @start + @minutes }

pub fn Slot.has_begun(self, now: LocalTime) -> Bool { now.has_reached(@day, @start) }

pub fn Slot.has_ended(self, now: LocalTime) -> Bool {
  claim if result { @has_begun(now) }

  now.has_reached(@day, @end())
}

pub fn Slot.covers(self, day: Date, minute: Int) -> Bool {
  @day == day and @start <= minute < @end()
}

pub fn Slot.overlaps(self, other: Slot) -> Bool {
  claim result == (@covers(other.day, other.start) or other.covers(@day, @start))

  @day == other.day and @start < other.end() and other.start < @end()
}

// Why nobody can have this slot, whatever its light, or none if they can.
pub fn Slot.obstacle(self, now: LocalTime, taken: [Slot]) -> Obstacle? {
  if @has_begun(now) { return :passed }
  if @day.year > now.last_open_year() { return :too_far_ahead }
  if @end() > closing { return :after_closing }
  if taken.any(other => @overlaps(other)) { return :taken }
  none
}

pub table Obstacle | message: Str {
  passed           | "That time has already passed in Benin City."
  too_far_ahead    | "Viewings can be reserved up to the end of next year."
  after_closing    | "The viewing room closes at 17:00."
  taken            | "The work is already reserved for part of that time."
}
