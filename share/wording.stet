// How amounts are written, on the page and in the server's refusals.
import time { Date }
import zone
import ./hours { Slot }
import ./light { Allowance, Exposure }
import ./spell_terms { Daily, SpellDays }

// Writes lux-minutes as a number of lux-hours. Two places are enough to show even one lux-minute.
pub fn figure(lux_minutes: Int) -> Text {
  hundredths = (lux_minutes * 100 + 30) / 60
  (whole, fraction) = ((hundredths / 100).with_commas(), hundredths % 100)
  if fraction == 0 { return whole }
  if fraction % 10 == 0 { "{whole}.{fraction / 10}" } else { "{whole}.{fraction.zero_pad(2)}" }
}

pub fn lux_hours(lux_minutes: Int) -> Text {
  if lux_minutes == 60 { "1 lux-hour" } else { "{figure(lux_minutes)} lux-hours" }
}

expect [0, 1, 450, 59, 90_015].map(figure) == ["0", "0.02", "7.5", "0.98", "1,500.25"]
expect lux_hours(60) == "1 lux-hour" and lux_hours(120) == "2 lux-hours"

pub fn length(minutes: Int) -> Text {
  match (minutes / 60, minutes % 60) {
    (0, rest) => "{rest} min"
    (whole, 0) => "{whole} h"
    (whole, rest) => "{whole} h {rest} min"
  }
}

expect [0, 45, 120, 135].map(length) == ["0 min", "45 min", "2 h", "2 h 15 min"]

pub fn clock(minute: Int) -> Text { "{(minute / 60).zero_pad(2)}:{(minute % 60).zero_pad(2)}" }

expect clock(545) == "09:05"

pub fn day(date: Date) -> Text { zone.format("%-d %B %Y", date.start_of_day()) }

expect day(Date { year: 2027, month: 3, day: 9 }) == "9 March 2027"

pub fn times(slot: Slot) -> Text { "{clock(slot.start)}–{clock(slot.end())}" }

pub fn exposure(amount: Exposure) -> Text { "{length(amount.minutes)} at {amount.lux} lux" }

pub fn daily(amount: Daily) -> Text { "{length(amount.minutes)} a day at {amount.lux} lux" }

pub fn allowance(limit: Allowance?) -> Text {
  Allowance { total, set_aside } = limit else return "no limit"
  "{lux_hours(total * 60)}, with {set_aside.with_commas()} set aside"
}

pub fn closed(year: Int) -> Text { "Closed for {year} while a conservator checks its light" }

pub const no_reschedulings_left = "This viewing has been rescheduled as often as it can be."

pub fn out_for(spell: SpellDays) -> Text {
  "This work is {spell.kind.state} until {day(spell.days.last)}, so it can't be reserved on this day."
}

pub fn spell_over(missing: Int, year: Int) -> Text {
  "That takes {lux_hours(missing)} more than the open portion has left for {year}."
}
