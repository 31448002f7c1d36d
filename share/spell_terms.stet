// A spell is a run of whole days on which a work is out for something other than a viewing. This
// has the sums on its days and its light, which is in lux-minutes.
import time { Date }
import ./light { Lux }

// `state` follows "This work is".
pub table SpellKind | label: Str    | state: Str {
  display           | "Display"     | "on display"
  photography       | "Photography" | "being photographed"
  treatment         | "Treatment"   | "being treated"
}

// Both ends are included.
pub data Days { first: Date, last: Date }
  where first <= last, "The last day can't be before the first."

pub fn Days.has(self, day: Date) -> Bool { @first <= day and day <= @last }

pub fn Days.overlap(self, other: Days) -> Bool {
  claim result == any day: Date { @has(day) and other.has(day) }

  @first <= other.last and other.first <= @last
}

pub fn Days.touch(self, year: Int) -> Bool { @first.year <= year <= @last.year }

pub fn Days.years(self) -> List<Int> {
  List.filled_by(@last.year - @first.year + 1, i => @first.year + i)
}

pub fn Days.count_in(self, year: Int) -> Size {
  if not @touch(year) { return 0 }
  from = if year == @first.year { @first } else { Date { year, month: 1, day: 1 } }
  to = if year == @last.year { @last } else { Date { year, month: 12, day: 31 } }
  to.day_number() - from.day_number() + 1
}

// All that someone who is reserving needs to know of a spell.
pub data SpellDays { kind: SpellKind, days: Days }

pub type DailyMinutes = Int where 0 <= it <= 1_440, "Enter a whole number from 0 to 1,440."

// The light that a spell has on each of its days.
pub data Daily { minutes: DailyMinutes, lux: Lux }

pub fn Daily.is_dark(self) -> Bool { @minutes == 0 }

pub fn Daily.light_over(self, day_count: Int) -> Int { day_count * @minutes * @lux }

pub data Terms { kind: SpellKind, days: Days, daily: Daily }

pub fn Terms.light_in(self, year: Int) -> Int { @daily.light_over(@days.count_in(year)) }

pub fn Terms.light(self) -> Int { @days.years().sum(year => @light_in(year)) }

pub type DayCount = Int where 1 <= it <= 366

// One of a spell's years. `available` is all that the spell may use in it, or none if there's no
// limit.
pub data SpellYear { key year: Int, day_count: DayCount, available: Int? }

pub fn SpellYear.missing(self, daily: Daily) -> Int {
  max(0, daily.light_over(@day_count) - (@available else return 0))
}

pub fn Daily.fits(self, years: [SpellYear]) -> Bool { years.all(year => year.missing(self) == 0) }

// The brightest that these minutes can be in all of the years, or none if even 1 lux is too much.
pub fn brightest(years: [SpellYear], minutes: DailyMinutes) -> Lux? {
  require minutes > 0
  claim if result is some(lux) { Daily { minutes, lux }.fits(years) }
  claim every lux: Lux {
    if (Daily { minutes, lux }).fits(years) { lux <= (result else 0) }
  }

  var most = 100_000
  for done, year in years {
    invariant most <= 100_000 and every lux: Lux {
      (lux <= most)
        == every earlier in years[..done] { earlier.missing(Daily { minutes, lux }) == 0 }
    }

    if year.available is some(light) { most = min(most, light / (year.day_count * minutes)) }
  }

  Lux.of(most)
}
