// Plays generated steps on the server and on a plain list, which was written from NOTES.md. It
// covers what the proofs leave out: which years an allowance is for, changes of role, restarts, and
// what the queries then show. It counts in whole hours and lux-hours. spell_model.tests has what
// can happen to a spell once it's booked.
import calls { Edit, Seen }
import server/scenarios { kill, start, TestClient, wait }
import ../share/light { Allowance, Exposure, Lamp, Ledger }
import ./amending
import ./main { play }
import ./overruns
import ./scene { attempt, cloth_allowance, Scene, set_scene, spell }
import ./scene_people { giving_role }
import ./viewings
import ./works

type Person = rita | osaro | conservator

// Every viewing is on March 1st, so those in 2027 are today.
type Year = Int where 2027 <= it <= 2028
type Hour = Int where 11 <= it <= 14
type Few = Int where 0 <= it <= 3

table Limit | total: Int | set_aside: Int {
  tight     | 150        | 100
  reserved  | 500        | 450
  ample     | 900        | 100
}

type Step =
  | reserve(Person, Year, Hour, Lamp)
  | reschedule(Person, which: Few, Year, Hour)
  | cancel(Person, which: Few)
  | correct(which: Few, hours: Few, Lamp)
  | report(which: Few, hours: Few, Lamp)
  | withdraw(which: Few)
  | book_spell(Year, is_on_first: Bool, hours: Few)
  | allow(Year, is_onward: Bool, Limit?)
  | rest(Bool)
  | swap_roles
  | wait_an_hour
  | restart

data Booking {
  id: Text,
  holder: Person,
  is_research: Bool,
  year: Int,
  hour: Int,
  lux: Int,
  hours: Int = 1,
  reschedulings: Int = 0,
  is_cancelled: Bool = false,
  is_reported: Bool = false,
}

// Each is for March 1st or 2nd alone, at 50 lux.
data OneDaySpell { year: Int, is_on_first: Bool, hours: Int }

data Model {
  bookings: List<Booking> = [],
  spells: List<OneDaySpell> = [],
  allowances: List<Allowance?> = [cloth_allowance, cloth_allowance],  // from 2027
  usual: Allowance? = cloth_allowance,
  researcher: Person = :rita,
  is_resting: Bool = false,
  hour: Int = 10,
}

fn Model.standing(self) -> List<Booking> {
  @bookings.filter(it => not it.is_cancelled).sorted_by(it => (it.year, it.hour))
}

fn Model.used(self, year: Int, is_research: Bool) -> Int {
  @standing()
    .filter(it => it.year == year and it.is_research == is_research)
    .sum(it => it.lux * it.hours)
}

fn Model.used_by_spells(self, year: Int) -> Int {
  @spells.filter(it => it.year == year).sum(it => it.hours * 50)
}

fn Model.is_closed(self, year: Int) -> Bool {
  @bookings.any(it => it.year == year and it.is_reported)
}

fn Model.is_free(self, year: Int, hour: Int) -> Bool {
  not @is_resting
    and not @is_closed(year)
    and (year > 2027 or hour > @hour)
    and not @spells.any(it => it.year == year and it.is_on_first)
    and not @standing().any(it => it.year == year and it.hour == hour)
}

fn Model.is_within_limits(self) -> Bool {
  [2027, 2028].all(year => {
    Allowance { total, set_aside } = @allowances[year - 2027] else return true
    open = @used(year, true) + @used_by_spells(year)
    open + @used(year, false) <= total and open <= total - set_aside
  })
}

fn client_of(scene: Scene, person: Person) -> TestClient {
  [scene.rita, scene.osaro, scene.conservator][Int(person)]
}

// Returns whether the correction is fair, leaving light aside, and the edit that asks for it.
fn Model.correct(edit self, which: Few, hours: Few, lamp: Lamp) -> (Bool, Edit<Exposure>) {
  edit chosen = @bookings[which % @bookings.size]
  was = Exposure { minutes: chosen.hours * 60, lux: chosen.lux }
  actual = Exposure { minutes: hours * 60, lux: lamp.lux }
  is_fair =
    not chosen.is_cancelled and chosen.year == 2027 and chosen.hour < @hour and actual != was
  chosen.hours = hours
  chosen.lux = lamp.lux
  chosen.is_reported = false
  (is_fair, Edit.of(was, actual))
}

// Takes the step on both, even if the model shouldn't allow it. Returns whether it's fair, leaving
// light aside, and whether the server accepted it.
fn Model.try_step(edit self, scene: Scene, step: Step) -> (Bool, Bool) {
  match step {
    :reserve(holder, year, hour, lamp) => {
      is_fair = holder != :conservator and @is_free(year, hour)
      call = scene.reserving("{year}-03-01", 60, lamp, hour: hour)
      id = attempt(client_of(scene, holder), call)
      @bookings.push(Booking {
        id: id else "refused",
        holder,
        is_research: holder == @researcher,
        year,
        hour,
        lux: lamp.lux,
      })

      return (is_fair, id is not none)
    }
    :reschedule(person, which, year, hour) => {
      // Its own time isn't free either, since the new one can't be the same.
      is_free = @is_free(year, hour)
      edit chosen = @bookings[which % @bookings.size]
      is_fair = is_free
        and person == chosen.holder
        and chosen.reschedulings < 10
        and not chosen.is_cancelled
        and (chosen.year > 2027 or chosen.hour > @hour)
      chosen.reschedulings += 1
      chosen.year = year
      chosen.hour = hour
      call = scene.rescheduling(chosen.id, "{year}-03-01", hour)
      return (is_fair, attempt(client_of(scene, person), call) is not none)
    }
    :cancel(person, which) => {
      edit chosen = @bookings[which % @bookings.size]
      is_fair = (person == chosen.holder or person == :conservator)
        and not chosen.is_cancelled
        and (chosen.year > 2027 or chosen.hour > @hour)
      chosen.is_cancelled = true
      call = scene.cancelling(chosen.id)
      return (is_fair, attempt(client_of(scene, person), call) is not none)
    }
    :correct(which, hours, lamp) => {
      id = copy @bookings[which % @bookings.size].id
      (is_fair, change) = @correct(which, hours, lamp)
      call = Server.amending.correct(id, Seen.of(scene.opened(id).report), change, "From the meter")
      return (is_fair, attempt(scene.conservator, call) is not none)
    }
    :report(which, hours, lamp) => {
      var corrected = copy self
      (is_correctable, change) = corrected.correct(which, hours, lamp)
      edit chosen = @bookings[which % @bookings.size]
      is_fair = is_correctable and not corrected.is_within_limits() and not chosen.is_reported
      chosen.is_reported = true
      call = Server.overruns.report(chosen.id, change, "From the meter")
      return (is_fair, attempt(scene.conservator, call) is not none)
    }
    :withdraw(which) => {
      edit chosen = @bookings[which % @bookings.size]
      is_fair = chosen.is_reported
      chosen.is_reported = false
      seen = Seen.of(scene.opened(chosen.id).report)
      call = Server.overruns.withdraw(chosen.id, seen, "The meter was wrong")
      return (is_fair, attempt(scene.conservator, call) is not none)
    }
    :book_spell(year, is_on_first, hours) => {
      var is_fair = not @spells.any(it => it.year == year and it.is_on_first == is_on_first)
        and (hours == 0 or not (@is_resting or @is_closed(year)))
        and (year > 2027 or not is_on_first or @hour < 24)
      for edit held in @bookings {
        if not is_on_first or held.year != year or held.is_cancelled { continue }
        if not held.is_research or (year == 2027 and held.hour <= @hour) { is_fair = false }
        held.is_cancelled = true
      }

      @spells.push(OneDaySpell { year, is_on_first, hours })
      day = "{year}-03-0{if is_on_first { 1 } else { 2 }}"
      call = scene.booking(spell(day, day, hours * 60, 50))
      return (is_fair, attempt(scene.conservator, call) is not none)
    }
    :allow(year, is_onward, limit) => {
      allowance = limit.map(it => Allowance { total: it.total, set_aside: it.set_aside })
      @allowances[year - 2027] = allowance
      if is_onward {
        @allowances[1] = allowance
        @usual = allowance
      }

      call = scene.allowing(allowance, year, is_onward)
      return (true, attempt(scene.conservator, call) is not none)
    }
    :rest(is_resting) => {
      @is_resting = is_resting
      scene.conservator.send(Server.works.set_resting(scene.cloth, is_resting))
    }
    :swap_roles => {
      staff = scene.conservator
      staff.send(giving_role(staff, @researcher.name, :custodian))
      @researcher = if @researcher == :rita { :osaro } else { :rita }
      staff.send(giving_role(staff, @researcher.name, :researcher))
      for edit held in @bookings {
        is_coming = held.year > 2027 or held.hour > @hour
        if held.holder == @researcher and not held.is_research and is_coming {
          held.is_cancelled = true
        }
      }
    }
    :wait_an_hour => {
      @hour += 1
      wait(1h)
    }
    :restart => {
      kill()
      start([])
    }
  }

  (true, true)
}

fn Model.expect_shown(self, scene: Scene) {
  work = scene.rita.send(Server.works.one(scene.cloth))
  expect work.later.usual == @usual
  expect work.years.map(it => it.ledger) == [2027, 2028].map(year => Ledger {
    allowance: @allowances[year - 2027],
    research: @used(year, true) * 60,
    custodians: @used(year, false) * 60,
    spells: @used_by_spells(year) * 60,
  })

  expect work.years.map(it => it.is_closed) == [2027, 2028].map(year => @is_closed(year))
  for person in Person.all {
    shown = client_of(scene, person).send(Server.viewings.of_work(scene.cloth))
    expected = @standing().map(it => {
      name = if person == @researcher and person != it.holder { "?" } else { it.holder.name }
      "{it.id} {it.year} {it.hour * 60} {it.lux * it.hours * 60} {name}"
    })

    expect shown.map(
      it => "{it.id} {it.slot.day.year} {it.slot.start} {it.exposure.light()} {it.holder?.name else "?"}"
    ) == expected
  }
}

// After these, one viewing has finished, one is under way, and two are to come.
const opening_steps: List<Step> = [
  :reserve(:rita, 2027, 11, :low),
  :reserve(:osaro, 2027, 12, :low),
  :reserve(:osaro, 2027, 13, :low),
  :reserve(:rita, 2028, 11, :medium),
  :wait_an_hour,
  :wait_an_hour,
]

type Steps = List<Step> where it.size <= 24

test "the server agrees with a plain list of bookings" (steps: Steps) with scenarios {
  set_time_limit(5m)
  play(() => {
    scene = set_scene()
    var model = Model {}

    // Few drawn steps would be a report or a rescheduling that's accepted, let alone ten.
    rare: List<Step> = each(
      [],
      [:report(0, 2, :bright)],
      [:reschedule(:rita, 3, 2027, 14), :reschedule(:osaro, 2, 2028, 11)],
      List.filled_by(11, i => Step.reschedule(:rita, 3, 2028, 12 + i % 2)),
    )
    for step in opening_steps + rare + steps {
      var next = copy model
      (is_fair, is_accepted) = next.try_step(scene, step)
      expect is_accepted == (is_fair and next.is_within_limits())
      if is_accepted { model = next }
      model.expect_shown(scene)
    }
  })
}
