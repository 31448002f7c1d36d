// Plays generated cancellings and outages on the server and on a plain list, which was written from
// NOTES.md, and compares the mail that has come and the warnings on the Works screen.
import test_tabs { css }
import server/scenarios { checkpoint, kill, set_peer, start, wait }
import ./main { play }
import ./scene { dark, Scene, set_scene }
import ./scene_people { giving_role }

// Soonest first. It's 10:00 on the 1st.
table Held | holder: Str | day: Int | hour: Int {
  noon     | "rita"      | 1        | 12
  one      | "osaro"     | 1        | 13
  tenth    | "rita"      | 10       | 11
  eleventh | "osaro"     | 11       | 11
  twelfth  | "rita"      | 12       | 11
}

type Relay = working | down | refusing | not_set

type Step =
  | cancel(Held)
  | cancel_own(Held)
  | book_spell
  | change_role
  | set_relay(Relay)
  | tell_first
  | restart

type Mail = waiting | sent | given_up

// `mail` is none if they cancelled it themselves.
data Cancelling { minute: Int, mail: Mail?, is_told: Bool = false }

// That's long enough for each waiting mail to be tried again.
const minutes_a_step = 25

data Model {
  ids: Map<Held, Text>,
  cancelled: Map<Held, Cancelling> = Map(),
  relay: Relay = :working,
  minute: Int = 10 * 60,
}

fn Model.is_coming(self, held: Held) -> Bool { held.day > 1 or held.hour * 60 > @minute }

// Returns whether it could still be cancelled.
fn Model.cancel(edit self, held: Held, mail: Mail?) -> Bool {
  if @cancelled.has(held) or not @is_coming(held) { return false }
  @cancelled[held] = Cancelling { minute: @minute, mail }
  true
}

fn Model.warnings(self) -> List<Held> {
  Held.all.filter(held => {
    it = @cancelled.get(held) else return false
    is_lost = it.mail == :given_up or (it.mail == :waiting and @minute >= it.minute + 60)
    is_lost and not it.is_told and @is_coming(held)
  })
}

fn Model.take_step(edit self, scene: Scene, step: Step) {
  staff = scene.conservator
  match step {
    :cancel(held) => if @cancel(held, :waiting) { staff.send(scene.cancelling(@ids[held])) }
    :cancel_own(held) => {
      holder = if held.holder == "rita" { scene.rita } else { scene.osaro }
      if @cancel(held, none) { holder.send(scene.cancelling(@ids[held])) }
    }
    :book_spell => {
      if @cancel(:twelfth, :waiting) { _ = scene.book(dark("2027-03-12", "2027-03-19")) }
    }
    :change_role => {
      for held in [Held.one, :eleventh] { _ = @cancel(held, :waiting) }
      staff.send(giving_role(staff, "osaro", :researcher))
    }
    :set_relay(relay) => {
      set_peer(
        "smtp",
        match relay {
          :working | :not_set => :ok
          :down => :down
          :refusing => :status(550)
        },
        optional: true,
      )

      if relay is :not_set { start(["MAIL_FROM="]) }
      if relay is not :not_set and @relay is :not_set { start(["MAIL_FROM=app@example.com"]) }
      @relay = relay
    }
    :tell_first => {
      first = copy @warnings().first() else return
      @cancelled[first].is_told = true
      tab = staff.open_tab("/")
      tab.click(css(".untold tbody tr:first-child button"))
      tab.close()
    }
    :restart => {
      kill()
      start([])
    }
  }
}

fn Model.let_time_pass(edit self) {
  wait(1m * minutes_a_step, jumps: 25)
  @minute += minutes_a_step
  for _, edit it in @cancelled {
    if it.mail == :waiting and @relay is :working { it.mail = :sent }
    if it.mail == :waiting and @relay is :refusing { it.mail = :given_up }
  }
}

type Steps = List<Step> where it.size <= 8

test "each holder is mailed within the hour, or conservators are warned until it's too late" (
  relay: Relay,
  steps: Steps,
) with scenarios, test_tabs {
  set_time_limit(5m)
  play(() => {
    scene = set_scene()
    var model = Model {
      ids: Map.of(Held.all, held => {
        holder = if held.holder == "rita" { scene.rita } else { scene.osaro }
        day: Text = "2027-03-{held.day.zero_pad(2)}"
        (held, holder.send(scene.reserving(day, 15, :dim, hour: held.hour)))
      }),
    }

    model.take_step(scene, :set_relay(relay))
    since = checkpoint()
    for step in steps {
      model.take_step(scene, step)
      model.let_time_pass()
      for held, id in model.ids {
        expect since.outgoing_calls("MAIL {held.holder}@example.com").any(it => it.contains(id))
          == (model.cancelled.get(held)?.mail == :sent)
      }

      tab = scene.conservator.open_tab("/")
      expect tab.texts(css(".untold td:not(:last-child)")) == model.warnings().flat_map(it => [
        "{it.holder}",
        "{it.holder}@example.com",
        "Court cloth (BC-1)",
        "{it.day} March 2027 at {it.hour}:00",
      ])

      tab.close()
    }
  })
}
