import time { Date }
import ./light { Allowance }

const day = Date { year: 2027, month: 3, day: 2 }

// The offers, as lux and minutes, to a researcher who wants 100 lux from noon.
fn offered(open_portion: Int, taken: List<Slot> = []) -> List<(Int, Int)> {
  ledger = Ledger { allowance: Allowance { total: open_portion + 900, set_aside: 900 } }
  offers = Limits { ledger, kind: :research, taken }.offers(
    Slot { day, start: 720, minutes: 180 },
    :medium,
  )
  offers.map(offer => (Int(offer.lamp.lux), Int(offer.longest)))
}

expect offered(70) == [(100, 30), (50, 75), (30, 135)]
expect offered(8) == [(30, 15)]
expect offered(7).is_empty()

test "an offer ends by closing time, and before that day's next viewing" {
  expect offered(200) == [(100, 120), (50, 240), (30, 300)]
  others: List<Slot> = [
    Slot { day, start: 990, minutes: 15 },
    Slot { day, start: 930, minutes: 15 },
    Slot { day, start: 660, minutes: 60 },
    Slot { day: day.with_day(3), start: 735, minutes: 60 },
  ]
  expect offered(200, others) == [(100, 120), (50, 210), (30, 210)]
}
