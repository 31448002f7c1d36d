const day = Date { year: 2027, month: 3, day: 2 }
const ten_to_eleven = Slot { day, start: 600, minutes: 60 }

test "Benin City's new year begins an hour before UTC's" {
  now = local(time.parse("2027-12-31T23:05:00Z") else never)
  expect "{now.day}" == "2028-01-01" and now.minute == 5
}

test "a slot begins and ends on the minute" {
  minute = each(599, 600, 659, 660)
  expect ten_to_eleven.has_begun(LocalTime { day, minute }) == (minute != 599)
  expect ten_to_eleven.has_ended(LocalTime { day, minute }) == (minute == 660)
}

test "a slot that runs past midnight doesn't end with its day" {
  (late, minute) = (Slot { day, start: 1005, minutes: 480 }, each(44, 45))
  expect late.has_ended(LocalTime { day: day.with_day(3), minute }) == (minute == 45)
}

fn obstacle_to(date: Str, start: Start, minutes: Length) -> Obstacle? {
  slot = Slot { day: Date.parse(date) else never, start, minutes }
  slot.obstacle(LocalTime { day, minute: 545 }, [ten_to_eleven])
}

expect obstacle_to("2027-03-02", 540, 15) == :passed
expect obstacle_to("2027-03-01", 900, 15) == :passed
expect obstacle_to("2027-03-02", 555, 45) is none
expect obstacle_to("2027-03-02", 555, 60) == :taken
expect obstacle_to("2027-03-02", 645, 15) == :taken
expect obstacle_to("2027-03-02", 660, 360) is none
expect obstacle_to("2027-03-02", 660, 375) == :after_closing
expect obstacle_to("2028-12-31", 540, 480) is none
expect obstacle_to("2029-01-01", 600, 60) == :too_far_ahead
