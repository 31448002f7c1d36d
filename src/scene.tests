// The people and the work that most scenes begin with. A scene starts on Monday 2027-03-01, just
// after 10:00 in Benin City. Helpers that several features' tests share go here, in
// scene_people.tests or in scene_page.tests.
import calls { Edit, ExportCall, Seen }
import time { Date }
import server/scenarios { kill, start, TestClient, wait }
import ../share/catalogue { Details }
import ../share/hours { Slot }
import ../share/light { Allowance, Exposure, Lamp, Ledger }
import ../share/spell_terms { Daily, Days, SpellKind, Terms }
import ./amending
import ./booking
import ./overruns
import ./photos { ShownPhoto }
import ./pictures { one_pixel }
import ./scene_people { invited, signed_in }
import ./spell_amending
import ./spell_booking
import ./spells { OpenSpell }
import ./viewings { OpenViewing }
import ./works { NewWork, ShownWork }

pub const cloth_details = Details { title: "Court cloth", number: "BC-1" }

// That leaves 300 lux-hours open to research.
pub const cloth_allowance = Allowance { total: 500, set_aside: 200 }

// Rita is a researcher, and Osaro is a custodian. `cloth` is a work's id, and a helper that
// takes a `work` uses that one unless it's given another.
pub data Scene { conservator: TestClient, rita: TestClient, osaro: TestClient, cloth: Text }

pub fn set_scene() -> Scene {
  conservator = signed_in("admin")
  cloth = conservator.send(Server.works.add(NewWork {
    details: cloth_details,
    allowance: cloth_allowance,
  }))

  Scene { conservator, rita: invited("rita").0, osaro: invited("osaro", :custodian).0, cloth }
}

// Skips to the same time of day on a later one, and then on by `more`, with a restart. The sessions
// may have ended by then.
pub fn Scene.skip_to(edit self, day: Str, more: Duration = 0s) {
  kill()
  wait(24h * time.days_between(hours.local(Clock.now()).day, date(day)) + more)
  start([])
  (@conservator, @rita, @osaro) = (signed_in("admin"), signed_in("rita"), signed_in("osaro"))
}

// Returns none if it's refused in words. A rule that had to stop it fails the test.
pub fn attempt<T: Owned>(client: TestClient, call: ExportCall<T>) -> T? {
  some(client.send(call) catch refusal {
    expect refusal.kind is :invalid | :forbidden | :not_found
    return none
  })
}

// ## Works

// Lists a work that has no allowance, and returns its id.
pub fn Scene.add_work(self, details: Details) -> Text {
  @conservator.send(Server.works.add(NewWork { details, allowance: none }))
}

pub fn Scene.add_plaque(self) -> Text {
  @add_work(Details { title: "Brass plaque", number: "BC-2", material: :metal })
}

pub fn Scene.work(self, work: Text? = none) -> ShownWork {
  @conservator.send(Server.works.one(work else @cloth))
}

pub fn Scene.ledger(self, year: Int = 2027, work: Text? = none) -> Ledger {
  @work(work).years.first_where(it => it.year == year)?.ledger else panic("that year isn't shown")
}

pub fn Scene.allowing(
  self,
  allowance: Allowance?,
  year: Int = 2027,
  is_onward: Bool = false,
) -> ExportCall<Allowance?> {
  change = Edit.of(@ledger(year).allowance, allowance)
  Server.works.set_allowance(@cloth, year, Seen.of(@work().later), is_onward, change)
}

pub fn uploading(work_id: Str, bytes: [u8] = one_pixel, over: Text? = none) -> ExportCall<()> {
  Server.photos.set(Seen.of(ShownPhoto { work_id, photo_id: over }), calls.Upload {
    client_file_name: "a.png",
    client_content_type: "image/png",
    bytes,
  })
}

// ## Viewings

pub fn date(day: Str) -> Date { Date.parse(day) else panic("that isn't a date") }

pub fn slot_at(day: Str, hour: Int, minutes: Int) -> Slot {
  Slot { day: date(day), start: hour * 60, minutes }
}

pub fn Scene.reserving(
  self,
  day: Str,
  minutes: Int,
  lamp: Lamp,
  purpose: Str = "",
  hour: Int = 11,
  work: Text? = none,
) -> ExportCall<Text> {
  Server.booking.reserve(work else @cloth, slot_at(day, hour, minutes), lamp, purpose)
}

// Rita has had the cloth today from 11:00, and that has just finished. Returns its id too.
pub fn after_a_viewing(minutes: Int, lamp: Lamp) -> (Scene, Text) {
  scene = set_scene()
  id = scene.rita.send(scene.reserving("2027-03-01", minutes, lamp))
  wait(1h + 1m * minutes)
  (scene, id)
}

pub fn Scene.opened(self, id: Str) -> OpenViewing { @conservator.send(Server.viewings.one(id)) }

// The call that reschedules a viewing, from a screen that's up to date.
pub fn Scene.rescheduling(self, id: Str, day: Str, hour: Int, minute: Int = 0) -> ExportCall<()> {
  Server.amending.reschedule(id, Seen.of(@opened(id).revision), date(day), hour * 60 + minute)
}

pub fn Scene.cancelling(self, id: Str, reason: Str = "") -> ExportCall<()> {
  Server.amending.cancel(id, Seen.of(@opened(id).revision), reason)
}

pub fn Scene.change_to(self, id: Str, minutes: Int, lux: Int) -> Edit<Exposure> {
  Edit.of(@opened(id).viewing.exposure, Exposure { minutes, lux })
}

pub fn Scene.reporting(
  self,
  id: Str,
  minutes: Int,
  lux: Int,
  reason: Str = "The lamp was turned up",
) -> ExportCall<Exposure> {
  Server.overruns.report(id, @change_to(id, minutes, lux), reason)
}

pub fn Scene.correcting(self, id: Str, minutes: Int, lux: Int) -> ExportCall<Exposure> {
  seen = Seen.of(@opened(id).report)
  Server.amending.correct(id, seen, @change_to(id, minutes, lux), "From the meter")
}

pub fn Scene.withdrawing(self, id: Str, reason: Str = "The meter was wrong") -> ExportCall<()> {
  Server.overruns.withdraw(id, Seen.of(@opened(id).report), reason)
}

pub const closed_for_2027 = "Closed for 2027 while a conservator checks its light"

// ## Spells

// Makes the cloth a banner that has 6,000 lux-hours a year, with 2,000 set aside.
pub fn banner_scene() -> Scene {
  scene = set_scene()
  allowance = Allowance { total: 6_000, set_aside: 2_000 }
  _ = scene.conservator.send(scene.allowing(allowance, is_onward: true))
  scene
}

pub fn spell(first: Str, last: Str, minutes: Int, lux: Int, kind: SpellKind = :display) -> Terms {
  Terms { kind, days: Days { first: date(first), last: date(last) }, daily: Daily { minutes, lux } }
}

pub fn display(lux: Int = 50) -> Terms { spell("2027-03-10", "2027-03-19", 480, lux) }

pub fn dark(first: Str, last: Str) -> Terms { spell(first, last, 0, 1, :treatment) }

pub fn Scene.preview(self, terms: Terms, work: Text? = none) -> spell_booking.Preview {
  @conservator.send(Server.spell_booking.preview(work else @cloth, terms))
}

// The call that books a spell, once the conservator has agreed to what it cancels.
pub fn Scene.booking(self, terms: Terms, note: Str = "", work: Text? = none) -> ExportCall<Text> {
  shown = @preview(terms, work)
  agreed = Seen.of(shown.displaced.map(it => it.id).sorted())
  Server.spell_booking.book(work else @cloth, terms, agreed, Seen.of(shown.revision), note)
}

pub fn Scene.book(self, terms: Terms, note: Str = "", work: Text? = none) -> Text {
  @conservator.send(@booking(terms, note, work))
}

pub fn Scene.opened_spell(self, id: Str) -> OpenSpell { @conservator.send(Server.spells.one(id)) }

pub fn Scene.revision(self, id: Str) -> Seen<Int> { Seen.of(@opened_spell(id).revision) }

pub fn Scene.cancelling_spell(self, id: Str, reason: Str = "The loan is off") -> ExportCall<()> {
  Server.spell_amending.cancel(id, @revision(id), reason)
}

pub fn Scene.shortening(self, id: Str, last: Str, reason: Str = "It's fading") -> ExportCall<()> {
  Server.spell_amending.shorten(id, @revision(id), date(last), reason)
}

pub fn Scene.correcting_spell(
  self,
  id: Str,
  minutes: Int,
  lux: Int,
  reason: Str = "From the meter",
) -> ExportCall<()> {
  Server.spell_amending.correct(id, @revision(id), Daily { minutes, lux }, reason)
}

pub fn Scene.reporting_spell(
  self,
  id: Str,
  minutes: Int,
  lux: Int,
  reason: Str = "The case was too bright",
) -> ExportCall<()> {
  Server.spell_amending.report(id, @revision(id), Daily { minutes, lux }, reason)
}

pub fn Scene.withdrawing_spell(
  self,
  id: Str,
  reason: Str = "The meter was wrong",
) -> ExportCall<()> {
  Server.spell_amending.withdraw(id, @revision(id), reason)
}
