// A year's light, drawn as a bar in two portions. What's left is lit, and what's taken is grey.
import ../../share/light { Ledger }
import ../../share/wording { figure }

// `after` is the ledger with a viewing that's being planned, whose light is drawn striped.
pub view LightBar(ledger: Ledger, after: Ledger? = none) {
  allowance = ledger.allowance else return
  planned = after else ledger

  <div
    class="light-bar"
    role="img"
    aria-label="{figure(ledger.set_aside_left())} lux-hours left for custodians alone, and {figure(ledger.open_left())} open to all"
  >
    <Portion
      name="set-aside"
      size={allowance.set_aside * 60}
      left={ledger.set_aside_left()}
      left_after={planned.set_aside_left()}
    />
    <Portion
      name="open"
      size={allowance.open() * 60}
      left={ledger.open_left()}
      left_after={planned.open_left()}
    />
  </div>
}

view Portion(name: Literal, size: Int, left: Int, left_after: Int) {
  if size > 0 {
    <div class="portion {name}" style.flex-grow="{size}">
      <span class="lit" style.width="{percent(left_after, size)}%"></span>
      <span class="planned" style.width="{percent(left - left_after, size)}%"></span>
    </div>
  }
}

fn percent(part: Int, whole: Int) -> F64 { F64(part) * 100.0 / F64(whole) }

// The bar's key, with its figures.
pub view Portions(ledger: Ledger) {
  allowance = ledger.allowance else return

  <dl class="portions">
    <div class="set-aside">
      <dt>"Custodians' portion"</dt>
      <dd>
        <strong>{figure(ledger.set_aside_left())}</strong>
        " of {allowance.set_aside.with_commas()} left"
      </dd>
    </div>
    <div class="open">
      <dt>"Open portion"</dt>
      <dd>
        <strong>{figure(ledger.open_left())}</strong>" of {allowance.open().with_commas()} left"
      </dd>
    </div>
  </dl>
}
