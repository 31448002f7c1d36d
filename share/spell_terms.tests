fn days(first: Str, last: Str) -> Days {
  Days { first: Date.parse(first) else never, last: Date.parse(last) else never }
}

test "each day's light counts in that day's year" {
  over_new_year = Terms {
    kind: :display,
    days: days("2027-12-29", "2028-01-07"),
    daily: Daily { minutes: 480, lux: 50 },
  }

  expect [2026, 2027, 2028, 2029].map(year => over_new_year.light_in(year) / 60)
    == [0, 1_200, 2_800, 0]
  expect over_new_year.light() == 4_000 * 60 and over_new_year.days.years() == [2027, 2028]
}

expect days("2028-01-01", "2028-12-31").count_in(2028) == 366
expect days("2027-12-31", "2027-12-31").count_in(2027) == 1

type Offset = Int where 0 <= it <= 800

test "a year's days are those that a walk through them finds" (start: Offset, length: Offset) {
  first = Date { year: 2027, month: 1, day: 1 }.plus_days(start) else never
  last = first.plus_days(length) else never
  for year in 2026..=2032 {
    expect Days { first, last }.count_in(year) == first.through(last).count(it => it.year == year)
  }
}

test "the brightest lux is the one that the tightest year allows" {
  roomy = SpellYear { year: 2027, day_count: 3, available: 4_000 * 60 }
  tight = SpellYear { year: 2028, day_count: 7, available: 2_400 * 60 }
  expect brightest([roomy, tight], 480) == 42
  expect brightest([SpellYear { ..roomy, available: none }, tight], 480) == 42
  expect brightest([roomy, SpellYear { ..tight, available: 7 * 480 }], 480) == 1
  expect brightest([roomy, SpellYear { ..tight, available: 7 * 480 - 1 }], 480) is none
}
