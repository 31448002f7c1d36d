// Plays generated steps on the server and on a plain diary, which was written from the ticket. It
// covers the six days around New Year, and adds up their light one day at a time, in lux-hours.
// model.tests has the steps that are about viewings and roles.
import time { Date }
import server/scenarios
import ../share/light { Allowance, Ledger }
import ../share/spell_terms { Daily, Days, Terms }
import ./main { play }
import ./scene { attempt, cloth_allowance, date, Scene, set_scene }
import ./spells
import ./works

// Day 0 is 29 December 2027, so the first three are in that year.
type Day = Int where 0 <= it <= 5
type Few = Int where 0 <= it <= 3

fn date_of(day: Int) -> Date { date("2027-12-29").plus_days(day) else never }

fn year_of(day: Int) -> Int {
  if day < 3 { 2027 } else { 2028 }
}

table Light | hours: Int | lux: Int {
  dark      | 0          | 50
  soft      | 1          | 40
  strong    | 2          | 75
  blinding  | 4          | 100
}

type Step =
  | book(first: Day, more_days: Few, Light)
  | cancel(which: Few)
  | shorten(which: Few, last: Day)
  | correct(which: Few, Light)
  | report(which: Few, Light)
  | withdraw(which: Few)
  | reserve(Day, is_research: Bool)
  | reschedule(which: Few, Day)
  | allow(Day, is_ample: Bool)
  | rest(Bool)
  | next_day

data Stay {
  id: Text,
  first: Int,
  last: Int,
  light: Light,
  is_cancelled: Bool = false,
  is_reported: Bool = false,
}

// Each is from 11:00 for an hour, at 100 lux. It's always about 10:00 when a step is taken.
data Visit { id: Text, day: Int, is_research: Bool, reschedulings: Int = 0 }

data Diary {
  stays: List<Stay> = [],
  visits: List<Visit> = [],
  allowances: List<Allowance> = [cloth_allowance, cloth_allowance],  // from 2027
  is_resting: Bool = false,
  today: Int = 0,
}

fn Diary.stay_on(self, day: Int) -> Stay? {
  @stays.first_where(it => not it.is_cancelled and it.first <= day <= it.last)
}

fn Diary.ledger(self, year: Int) -> Ledger {
  var ledger = Ledger { allowance: @allowances[year - 2027] }
  for day in 0..=8 {
    if year_of(day) != year { continue }
    if @stay_on(day) is some(stay) { ledger.spells += stay.light.hours * stay.light.lux * 60 }
    ledger.research += @visits.count(it => it.day == day and it.is_research) * 100 * 60
    ledger.custodians += @visits.count(it => it.day == day and not it.is_research) * 100 * 60
  }

  ledger
}

fn Diary.is_within_limits(self) -> Bool {
  [2027, 2028].all(year => {
    (used, limit) = (@ledger(year), @allowances[year - 2027])
    used.research + used.spells + used.custodians <= limit.total * 60
      and used.research + used.spells <= (limit.total - limit.set_aside) * 60
  })
}

fn Diary.is_closed(self, year: Int) -> Bool {
  @stays.any(it => it.is_reported and year_of(it.first) <= year <= year_of(it.last))
}

fn Diary.is_free(self, day: Int) -> Bool {
  day >= @today
    and not @is_resting
    and not @is_closed(year_of(day))
    and @stay_on(day) is none
    and not @visits.any(it => it.day == day)
}

fn daily(light: Light) -> Daily { Daily { minutes: light.hours * 60, lux: light.lux } }

// Returns whether the booking is fair, leaving light aside.
fn Diary.book(edit self, stay: Stay) -> Bool {
  var is_fair = stay.first >= @today
  for day in stay.first..=stay.last {
    if @stay_on(day) is not none or @visits.any(it => it.day == day and not it.is_research) {
      is_fair = false
    }

    if stay.light.hours > 0 and (@is_resting or @is_closed(year_of(day))) { is_fair = false }
    @visits.retain(it => it.day != day)
  }

  @stays.push(stay)
  is_fair
}

fn Diary.correct(edit self, which: Few, light: Light) -> Bool {
  today = @today
  edit stay = @stays[which % @stays.size]
  is_fair = not stay.is_cancelled and stay.last < today and stay.light != light
  stay.light = light
  stay.is_reported = false
  is_fair
}

// Takes the step on both, even if the diary shouldn't allow it. Returns whether it's fair, leaving
// light aside, and whether the server accepted it.
fn Diary.try_step(edit self, edit scene: Scene, step: Step) -> (Bool, Bool) {
  (today, admin) = (@today, copy scene.conservator)
  match step {
    :book(first, more_days, light) => {
      days = Days { first: date_of(first), last: date_of(first + more_days) }
      terms = Terms { kind: :display, days, daily: daily(light) }
      shown = scene.preview(terms)
      id = attempt(admin, scene.booking(terms))
      expect (shown.refusal is none and terms.daily.fits(shown.years)) == (id is not none)
      stay = Stay { id: id else "refused", first, last: first + more_days, light }
      return (@book(stay), id is not none)
    }
    :cancel(which) => {
      edit stay = @stays[which % @stays.size]
      is_fair = not stay.is_cancelled and today < stay.first
      stay.is_cancelled = true
      return (is_fair, attempt(admin, scene.cancelling_spell(stay.id)) is not none)
    }
    :shorten(which, last) => {
      edit stay = @stays[which % @stays.size]
      is_fair = not stay.is_cancelled and stay.first <= today <= last < stay.last
      stay.last = last
      return (is_fair, attempt(admin, scene.shortening(stay.id, "{date_of(last)}")) is not none)
    }
    :correct(which, light) => {
      call = scene.correcting_spell(@stays[which % @stays.size].id, light.hours * 60, light.lux)
      return (@correct(which, light), attempt(admin, call) is not none)
    }
    :report(which, light) => {
      var corrected = copy self
      is_correctable = corrected.correct(which, light)
      edit stay = @stays[which % @stays.size]
      is_fair = is_correctable and not corrected.is_within_limits() and not stay.is_reported
      stay.is_reported = true
      call = scene.reporting_spell(stay.id, light.hours * 60, light.lux)
      return (is_fair, attempt(admin, call) is not none)
    }
    :withdraw(which) => {
      edit stay = @stays[which % @stays.size]
      is_fair = stay.is_reported
      stay.is_reported = false
      return (is_fair, attempt(admin, scene.withdrawing_spell(stay.id)) is not none)
    }
    :reserve(day, is_research) => {
      is_fair = @is_free(day)
      person = if is_research { scene.rita } else { scene.osaro }
      id = attempt(person, scene.reserving("{date_of(day)}", 60, :medium))
      @visits.push(Visit { id: id else "refused", day, is_research })
      return (is_fair, id is not none)
    }
    :reschedule(which, day) => {
      if @visits.is_empty() { return (true, true) }
      is_free = @is_free(day)
      edit visit = @visits[which % @visits.size]
      is_fair = is_free and visit.day >= today and visit.reschedulings < 10
      visit.reschedulings += 1
      visit.day = day
      person = if visit.is_research { scene.rita } else { scene.osaro }
      call = scene.rescheduling(visit.id, "{date_of(day)}", 11)
      return (is_fair, attempt(person, call) is not none)
    }
    :allow(day, is_ample) => {
      allowance = Allowance { total: if is_ample { 1_500 } else { 300 }, set_aside: 100 }
      @allowances[year_of(day) - 2027] = allowance
      return (true, attempt(admin, scene.allowing(allowance, year_of(day))) is not none)
    }
    :rest(is_resting) => {
      @is_resting = is_resting
      admin.send(Server.works.set_resting(scene.cloth, is_resting))
    }
    :next_day => {
      @today += 1
      scene.skip_to("{date_of(@today)}")
    }
  }

  (true, true)
}

fn Diary.expect_shown(self, scene: Scene) {
  years = scene.rita.send(Server.works.one(scene.cloth)).years[..2]
  expect years.map(it => (it.ledger, it.is_closed))
    == [2027, 2028].map(year => (@ledger(year), @is_closed(year)))

  standing = @stays.filter(it => not it.is_cancelled).sorted_by(it => it.first)
  shown = scene.rita.send(Server.spells.of_work(scene.cloth))
  expect shown.map(it => (it.days.first, it.days.last, it.light)) == standing.map(it => {
    (
      date_of(it.first),
      date_of(it.last),
      (it.last - it.first + 1) * it.light.hours * it.light.lux * 60,
    )
  })
}

type Steps = List<Step> where it.size <= 16

// Few drawn steps would reach a spell over New Year that's running, finished or reported.
table Opening | days_waited: Int {
  booked      | 0
  running     | 2
  finished    | 4
  reported    | 4
}

test "the server agrees with a plain diary of spells" (opening: Opening, steps: Steps)
    with scenarios {
  set_time_limit(5m)
  play(() => {
    var scene = set_scene(), diary = Diary {}
    scene.skip_to("2027-12-29")
    var all: List<Step> = [:reserve(1, true), :reserve(4, true), :book(2, 1, :soft)]
    for _ in 0..opening.days_waited { all.push(:next_day) }
    if opening is :reported { all.push(:report(0, :blinding)) }
    for step in all + steps {
      var next = copy diary
      (is_fair, is_accepted) = next.try_step(edit scene, step)
      expect is_accepted == (is_fair and next.is_within_limits())
      if is_accepted { diary = next }
      diary.expect_shown(scene)
    }
  })
}
