// What the server saves. The tables of works, viewings and spells are private to this module,
// whose other parts say who may see them, how they change, and which rules every change has to
// keep.
part access
part allowances
part changes
part entitlements
part ledgers
part rules
part secrecy
part specs
part spell_entitlements
part spell_rules
part viewing_rules

import calls
import error
import time { Date }
import unicode
import server/backend { Now, Staff, Tx, User }
import server/backend_uploads { SavedFile }
import server/members
import server/private_rows { Private }
import server/saved_state
import server/store
import ../share/catalogue { Details }
import ../share/hours { LocalTime, Slot }
import ../share/light { Allowance, Exposure, Kind, Ledger, LightYear, Lux }
import ../share/spell_terms { Daily, Days, SpellDays, SpellYear, Terms }
import ../share/wording
import ./account
import ./amending
import ./booking
import ./notices
import ./overruns
import ./people
import ./photos
import ./roles { Role }
import ./samples
import ./spell_amending
import ./spell_booking
import ./spells
import ./viewings
import ./works

// A form shows the message that follows each `where`.
pub type UserName = Text
  where not it.is_blank() and it.char_count() <= 100, "Enter a name of up to 100 characters."

// The conservator who last invited someone.
pub data Sender { id: Text }

pub data SenderIndexes { sender: store.Index<Text> }

pub SenderIndexes is store.Indexes<Text, Sender> {
  fn add_keys(edit self, _invited_id: Text, sender: Sender) { @sender.add(sender.id) }
}

pub data Photo { id: Text, file: SavedFile }

// `allowance` is the usual one, which each new year starts with.
pub data Work {
  details: Details,
  allowance: Allowance?,
  is_resting: Bool = false,
  photo: Photo? = none,
}

pub data WorkIndexes { number: store.Index<Text> }

pub WorkIndexes is store.Indexes<Text, Work> {
  fn add_keys(edit self, _id: Text, work: Work) {
    @number.add_unique(unicode.name_key(work.details.number))
  }
}

pub type Outcome = as_reserved | cancelled | corrected(Exposure)

// When a work is out, and under how much light. Nothing here says who asked for it.
pub data Viewing {
  work_id: Text,
  slot: Slot,
  lux: Lux,
  kind: Kind,
  outcome: Outcome = :as_reserved,
}

pub fn Viewing.reserved(self) -> Exposure { Exposure { minutes: @slot.minutes, lux: @lux } }

pub fn Viewing.exposure(self) -> Exposure {
  if @outcome is :corrected(actual) { actual } else { @reserved() }
}

// What it counts for in its year's ledger.
pub fn Viewing.light(self) -> Int {
  // The rules and the code both call this, so only this claim would notice a mistake in it.
  claim result == match @outcome {
    :as_reserved => @lux * @slot.minutes
    :cancelled => 0
    :corrected(actual) => actual.lux * actual.minutes
  }

  if @outcome is :cancelled { 0 } else { @exposure().light() }
}

// `ever` and `work` are both by work, but `work` leaves out the cancelled viewings.
pub data ViewingIndexes { ever: store.Index<Text>, work: store.Index<Text>, day: store.Index<Date> }

pub ViewingIndexes is store.Indexes<Text, Viewing> {
  fn add_keys(edit self, _id: Text, viewing: Viewing) {
    @ever.add(viewing.work_id)
    @day.add(viewing.slot.day)
    if viewing.outcome is not :cancelled { @work.add(viewing.work_id) }
  }
}

pub type Remark = Text where it.char_count() <= 500, "Keep this to 500 characters."

// What can happen to a viewing. A report of an overrun, and its withdrawal, have the figures that
// were reported. The saved type has always had `as_reserved`, but no entry may.
pub type Event =
  | as_reserved
  | cancelled
  | corrected(Exposure)
  | reported(Exposure)
  | withdrawn(Exposure)
  | rescheduled(from: Slot, to: Slot)

pub data Amendment { at: Moment, by_id: Text, event: Event, reason: Remark }

pub Amendment is store.Row { event as "outcome" }

// The part of a viewing that could tell who asked for it. Its row's owner is that person, the
// viewing's holder.
pub data Request { purpose: Remark, history: List<Amendment> = [] }

// Whatever happens to a viewing adds to its history.
pub fn Request.revision(self) -> Int { @history.size }

pub fn Request.reschedulings(self) -> Int { @history.count(it => it.event is :rescheduled(_, _)) }

pub data RequestIndexes { holder: store.Index<Text> }

pub RequestIndexes is store.Indexes<Text, Private<Request>> {
  fn add_keys(edit self, _id: Text, request: Private<Request>) { @holder.add(request.owner) }
}

// A cancelling whose mail hasn't been sent. Nothing here says whose viewing it was.
pub data Untold { cancelled_at: Moment, is_given_up: Bool = false }

// What a conservator has reported that a viewing really used. It isn't counted.
pub data Overrun { figures: Exposure }

// When a work is out for something other than a viewing. Nothing here says who booked it, or why.
pub data Spell { work_id: Text, terms: Terms, is_cancelled: Bool = false }
  where terms.days.last.year <= terms.days.first.year + 1

// What it counts for in that year's ledger.
pub fn Spell.light_in(self, year: Int) -> Int {
  // The rules and the code both call this, so only this claim would notice a mistake in it.
  claim result
    == if @is_cancelled {
      0
    } else {
      @terms.days.count_in(year) * @terms.daily.minutes * @terms.daily.lux
    }

  if @is_cancelled { 0 } else { @terms.light_in(year) }
}

// `ever` and `work` are both by work, and only `ever` has the cancelled spells.
pub data SpellIndexes { ever: store.Index<Text>, work: store.Index<Text>, last: store.Index<Date> }

pub SpellIndexes is store.Indexes<Text, Spell> {
  fn add_keys(edit self, _id: Text, spell: Spell) {
    @ever.add(spell.work_id)
    if spell.is_cancelled { return }
    @work.add(spell.work_id)
    @last.add(spell.terms.days.last)
  }
}

// The earlier entries have the figures that a change replaced. `shortened` has the new last day.
pub type SpellEvent =
  | booked(Terms)
  | cancelled
  | shortened(Date)
  | corrected(Daily)
  | reported(Daily)
  | withdrawn(Daily)

pub data SpellEntry { at: Moment, by_id: Text, event: SpellEvent, reason: Remark }

// The part of a spell that researchers may not see.
pub data SpellRecord { note: Remark, history: List<SpellEntry> }

// Whatever happens to a spell adds to its history.
pub fn SpellRecord.revision(self) -> Int { @history.size }

// What a conservator has reported that a spell really had. It isn't counted.
pub data SpellOverrun { figures: Daily }

pub type State {
  // By user id. Show these to others, and not email addresses.
  pub names: store.Table<Text, UserName> = store.Table(),

  // By the id of whoever was invited, who may since have accepted. Invitations from before senders
  // were recorded have no row.
  pub senders: store.Table<Text, Sender, store.InMemory, SenderIndexes> = store.Table(),
  works: store.Table<Text, Work, store.InMemory, WorkIndexes> = store.Table(),  // by id

  // By work and year. Each has its own allowance, so that changing the usual one doesn't rewrite
  // the past.
  ledgers: store.Table<(Text, Int), Ledger> = store.Table(),
  viewings: store.Table<Text, Viewing, store.InMemory, ViewingIndexes> = store.Table(),  // by id

  // By the viewing's id.
  requests: store.Table<Text, Private<Request>, store.InMemory, RequestIndexes> = store.Table(),

  // The open reports, by the viewing's id.
  reports: store.Table<Text, Overrun> = store.Table(),

  // By the viewing's id, until its holder has been told.
  untold: store.Table<Text, Untold> = store.Table(),

  // These are by the spell's id.
  spells: store.Table<Text, Spell, store.InMemory, SpellIndexes> = store.Table(),
  spell_records: store.Table<Text, SpellRecord> = store.Table(),
  spell_reports: store.Table<Text, SpellOverrun> = store.Table(),  // the open ones
}

pub State is store.Tables

pub const database = saved_state.Database<State>.new()

// Users sign in with an email address that they've shown is theirs. Their session is in a cookie.
pub const store_options: saved_state.Options = saved_state.Options {
  members: members.Options {
    token_transport: :cookie,
    names: :confirmed_emails,
    top_role: Role.conservator.rank(),  // so that one who leaves can be removed by another
  },
}
