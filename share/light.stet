// How light is counted and shared out. The server decides by these functions, and the page previews
// by them. People speak of lux-hours, but every amount of light here is in lux-minutes, which are
// whole numbers.
import json { Json }

// The limit is more than a gallery in daylight gives in a year.
pub type LuxHours = Int where 0 <= it <= 10_000_000, "Enter a whole number from 0 to 10,000,000."
pub type Lux = Int where 1 <= it <= 100_000, "Enter a whole number from 1 to 100,000."

// A lamp could be left on for a week.
pub type Minutes = Int where 0 <= it <= 10_080, "Enter a whole number from 0 to 10,080."

// The levels that the viewing room's lamp can be set to.
pub table Lamp | label: Str | lux: Lux | suits: Str {
  dim          | "Dim"      | 30       | "Sitting with a work"
  low          | "Low"      | 50       | "Colour and pattern"
  medium       | "Medium"   | 100      | "Close study"
  bright       | "Bright"   | 200      | "The finest detail"
}

pub data Exposure { minutes: Minutes, lux: Lux }

pub fn Exposure.light(self) -> Int { @minutes * @lux }

// Whose viewing it is, which decides what it may draw on.
pub table Kind | label: Str {
  custodian    | "Custodian"
  research     | "Research"
}

// `set_aside` is the custodians' portion. The rest is the open portion.
pub data Allowance { total: LuxHours, set_aside: LuxHours }
  where set_aside <= total, "The custodians' portion can't be more than the whole allowance."

pub fn Allowance.open(self) -> Int { @total - @set_aside }

// One work's light in one year, whether it's been used or only reserved. A work that light doesn't
// harm has no allowance.
pub data Ledger {
  allowance: Allowance?,
  research: Size = 0,
  custodians: Size = 0,
  spells: Size = 0,
}

// Everyone who has a role may see the whole of it.
pub Ledger is Json

pub fn Ledger.taken(self) -> Int { @research + @custodians + @spells }

// How much more a viewing of this kind may take, or none if there's no limit. A spell may take as
// much as research.
pub fn Ledger.left_for(self, kind: Kind) -> Int? {
  claim (result is none) == (@allowance is none)

  Allowance { total, set_aside } = try @allowance
  match kind {
    :custodian => total * 60 - @taken()
    :research => total * 60 - @research - @spells - max(set_aside * 60, @custodians)
  }
}

// What's left of the custodians' own portion, which they use before the open one.
pub fn Ledger.set_aside_left(self) -> Int {
  max(0, (@allowance?.set_aside else 0) * 60 - @custodians)
}

pub fn Ledger.open_left(self) -> Int { @left_for(:research) else 0 }

pub fn Ledger.fits(self, kind: Kind, light: Int) -> Bool {
  light <= (@left_for(kind) else return true)
}

// A negative amount gives light back.
pub fn Ledger.add(edit self, kind: Kind, light: Int) {
  match kind {
    :custodian => @custodians += light
    :research => @research += light
  }
}

// A year is closed to new reservations while one of its viewings or spells has an open report of an
// overrun.
pub data LightYear { key year: Int, ledger: Ledger, is_closed: Bool }

pub fn ledger_in(years: [LightYear], year: Int) -> Ledger? {
  years.first_where(it => it.year == year)?.ledger
}

// The brief's two limits, in its own terms. `open` is the light of research and spells together.
spec fn is_within(allowance: Allowance, open: Int, custodians: Int) -> Bool {
  open + custodians <= allowance.total * 60 and open <= (allowance.total - allowance.set_aside) * 60
}

// A viewing or a spell is refused for its light just when it would break one of the limits.
pub proof fn fits_just_when_within(ledger: Ledger, light: Int) {
  claim if ledger.allowance is none {
    every kind: Kind { ledger.fits(kind, light) }
  }

  claim if ledger.allowance is some(allowance) {
    ledger.fits(:research, light)
      == is_within(allowance, ledger.research + ledger.spells + light, ledger.custodians)
  }

  claim if ledger.allowance is some(allowance)
      and is_within(allowance, ledger.research + ledger.spells, ledger.custodians) {
    ledger.fits(:custodian, light)
      == is_within(allowance, ledger.research + ledger.spells, ledger.custodians + light)
  }
}

// Whatever research and spells are let take, the custodians can still have all the rest of their
// portion.
pub proof fn research_never_shuts_custodians_out(before: Ledger, after: Ledger, light: Size) {
  require before.fits(:research, light)
  require after.research + after.spells == before.research + before.spells + light
  require after.allowance == before.allowance and after.custodians == before.custodians
  claim if before.allowance is some(allowance) {
    every wanted: Size {
      if before.custodians + wanted <= allowance.set_aside * 60 { after.fits(:custodian, wanted) }
    }
  }
}
