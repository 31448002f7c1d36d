// What to offer in place of a viewing that would take too much light or time.
import ./hours { closing, Length, quarter, Slot }
import ./light { Kind, Lamp, Ledger }

// All that limits a viewing's length. `taken` has the work's other viewings.
pub data Limits { ledger: Ledger, kind: Kind, taken: List<Slot> }

pub data Offer { key lamp: Lamp, longest: Length }

// The longest viewing under the chosen lamp and under each dimmer one, brightest first.
pub fn Limits.offers(self, wanted: Slot, chosen: Lamp) -> List<Offer> {
  claim every offer in result {
    offer.lamp.lux <= chosen.lux and @longest(wanted, offer.lamp) == offer.longest
  }

  claim every lamp: Lamp {
    if lamp.lux <= chosen.lux and @longest(wanted, lamp) is some(longest) {
      result.has(Offer { lamp, longest })
    }
  }

  no_brighter = Lamp.all.reversed().filter(lamp => lamp.lux <= chosen.lux)
  no_brighter.filter_map(lamp => @longest(wanted, lamp).map(longest => Offer { lamp, longest }))
}

// The longest viewing under this lamp that begins when `wanted` does, or none if there's none.
pub fn Limits.longest(self, wanted: Slot, lamp: Lamp) -> Length? {
  claim if result is some(minutes) { @allow(Slot { ..wanted, minutes }, lamp) }
  claim every minutes: Length {
    if @allow(Slot { ..wanted, minutes }, lamp) { minutes <= (result else 0) }
  }

  var minutes = free_until(wanted, @taken) - wanted.start
  if @ledger.left_for(@kind) is some(left) { minutes = min(minutes, left / lamp.lux) }
  Length.of(minutes - minutes % quarter)
}

spec fn Limits.allow(self, slot: Slot, lamp: Lamp) -> Bool {
  @ledger.fits(@kind, slot.minutes * lamp.lux)
    and slot.end() <= closing
    and every other in @taken { not slot.overlaps(other) }
}

// When the room closes or the work is next needed.
fn free_until(wanted: Slot, taken: [Slot]) -> Int {
  var until = closing
  for other in taken {
    if other.day == wanted.day and other.end() > wanted.start { until = min(until, other.start) }
  }

  until
}
