// What a viewing would use, and what could be had in its place if it won't fit.
import locale
import ../../share/hours { Length, Obstacle, quarter, Slot }
import ../../share/light { Kind, Lamp, Ledger }
import ../../share/offers { Limits }
import ../../share/wording { lux_hours }
import ../../src/booking { Plan }
import ./light_bar { LightBar, Portions }

pub view Preview(plan: Plan, slot: Slot, lamp: Lamp, on.choose: (Lamp, Length)) {
  amount = slot.minutes * lamp.lux

  <div>
    <p>
      <strong>"{locale.date(slot.day, :full)}, {wording.clock(slot.start)}"</strong>
    </p>
    <p class="muted">"{wording.length(slot.minutes)} at {lamp.lux} lux would use"</p>
    <output class="amount">{lux_hours(amount)}</output>
  </div>

  obstacle = slot.obstacle(plan.now, plan.taken)

  refusals = outright_refusals(plan, slot, obstacle)

  if not refusals.is_empty() {
    for refusal in refusals {
      <p class="alert warning verdict" role="status">{refusal}</p>
    }
    <button class="primary" disabled>"Reserve"</button>
    return
  }

  ledger = light.ledger_in(plan.years, slot.day.year) else panic("a plan has every open year")
  fits = obstacle is none and ledger.fits(plan.kind, amount)

  <LightBar
    ledger={ledger}
    after={if fits { with_viewing(ledger, plan.kind, amount) } else { none }}
  />
  <Portions ledger={ledger}/>
  <p class="alert verdict" class.warning={not fits} role="status">
    {obstacle?.message else verdict(ledger.left_for(plan.kind), amount, slot.day.year)}
  </p>
  if not fits {
    <Offers
      limits={Limits { ledger, kind: plan.kind, taken: plan.taken }}
      slot={slot}
      lamp={lamp}
      on.choose={on.choose(value)}
    />
  }
  <button class="primary" disabled={not fits}>"Reserve"</button>
}

// No shorter or dimmer viewing would get past these.
fn outright_refusals(plan: Plan, slot: Slot, obstacle: Obstacle?) -> List<Text> {
  year = slot.day.year
  var found = plan.spells.filter(it => it.days.has(slot.day)).map(it => wording.out_for(it))
  if plan.years.any(it => it.year == year and it.is_closed) {
    found.push(wording.closed(year))
  } else if obstacle is some(it) and it is :passed | :too_far_ahead {
    found.push(it.message)
  }

  found
}

fn with_viewing(take ledger: Ledger, kind: Kind, amount: Int) -> Ledger {
  ledger.add(kind, amount)
  ledger
}

fn verdict(available: Int?, amount: Int, year: Int) -> Text {
  left = available else return "This work has no limit on light."
  if amount <= left {
    "It fits, and would leave {lux_hours(left - amount)} open to you in {year}."
  } else {
    "It won't fit. That's more than the {lux_hours(left)} open to you in {year}."
  }
}

view Offers(limits: Limits, slot: Slot, lamp: Lamp, on.choose: (Lamp, Length)) {
  live found = limits.offers(slot, lamp)

  if not Lamp.all.any(level => limits.ledger.fits(limits.kind, quarter * level.lux)) {
    <p>
      "There isn't enough for even 15 minutes under the dimmest lamp. Each year has its own allowance."
    </p>
  }
  if @found.is_empty() { return }
  <h3>"The longest you could have from {wording.clock(slot.start)}"</h3>
  <ul class="list offers">
    for offer in @found {
      // Light that isn't needed is better left unused.
      minutes: Length = min(offer.longest, slot.minutes)
      <li>
        <div>
          <strong>"Up to {wording.length(offer.longest)} at {offer.lamp.lux} lux"</strong>
          <small>
            "{offer.lamp.label} lamp, {wording.length(minutes)} uses {lux_hours(minutes * offer.lamp.lux)}"
          </small>
        </div>
        <button
          type="button"
          class="small"
          aria-label="Take {wording.length(minutes)} at {offer.lamp.lux} lux"
          on.click={on.choose((offer.lamp, minutes))}
        >
          "Take {wording.length(minutes)}"
        </button>
      </li>
    }
  </ul>
}
