// Who may see and do what. Queries and mutations get their rows from these functions, and don't
// test the user themselves.
part of state

pub type Action = browse | reserve | see_holders | conserve

table may(role: Role, action: Action) -> Bool {
  :researcher  | :browse or :reserve                  => true
  :custodian   | :browse or :reserve or :see_holders  => true
  :conservator | :browse or :see_holders or :conserve => true
  _            | _                                    => false
}

table refusal(role: Role, action: Action) -> Str {
  :newcomer | _        => "A conservator has yet to give you a role."
  _         | :reserve => "Only custodians and researchers reserve viewings."
  _         | _        => "Only a conservator can do that."
}

// The page offers just these, so it never tests a role itself.
pub fn allowed_actions(user: User) -> List<Action> {
  Action.all.filter(action => may(roles.with_rank(user.role), action))
}

// Someone who has a role. Only `permit` makes one, so an export can't skip the check, or ask as
// someone else.
pub check Viewer { id: Text, role: Role }

pub fn permit(user: User, action: Action) -> Viewer {
  role = roles.with_rank(user.role)
  if not may(role, action) { fail calls.forbidden(refusal(role, action)) }
  Viewer { id: user.id, role }
}

// A call's role is read before its change gets its turn. The library refuses the call if that rank
// has been lowered since, but not if it has been raised, as when a custodian is made a conservator.
pub fn check_still_custodian(user: User, tx: Tx) {
  if tx.members.get(tx.user_id) is some(member) and member.role != user.role {
    fail calls.forbidden("You're no longer a custodian.")
  }
}

pub fn Viewer.may(self, action: Action) -> Bool { may(@role, action) }

pub fn Viewer.is_person(self, id: Str) -> Bool { @id == id }

// The kind of viewing that they reserve, if they may.
pub fn Viewer.kind(self) -> Kind? {
  match @role {
    :custodian => :custodian
    :researcher => :research
    :newcomer | :conservator => none
  }
}

// ## Works

pub fn State.work(self, _viewer: Viewer, id: Str) -> Work {
  @works.get(id) else fail calls.not_found("That work isn't in the catalogue.")
}

pub fn State.work_ids(self, _viewer: Viewer) -> List<Text> { @works.all().keys() }

pub fn State.ledger(self, _viewer: Viewer, work_id: Str, year: Int) -> Ledger {
  @ledger_of(work_id, year)
}

pub fn State.closed_work_ids(self, viewer: Viewer, year: Int) -> List<Text> {
  @work_ids(viewer).filter(id => @is_closed(id, year))
}

// The past years that are on record, and then this year and next.
pub fn State.years(self, _viewer: Viewer, work_id: Str, this_year: Int) -> List<LightYear> {
  recorded = @ledgers.all().under(work_id).keys().map(key => key.1)
  shown = recorded.filter(year => year < this_year) + [this_year, this_year + 1]
  shown.map(year => LightYear {
    year,
    ledger: @ledger_of(work_id, year),
    is_closed: @is_closed(work_id, year),
  })
}

// ## Viewings

// When the work is out, without saying for whom.
pub fn State.taken_slots(self, _viewer: Viewer, work_id: Str) -> List<Slot> {
  @viewings.all_with_key(it => it.work, work_id).values().map(viewing => viewing.slot)
}

// The same, leaving out the viewing `id`.
pub fn State.slots_besides(self, _viewer: Viewer, work_id: Str, id: Str) -> List<Slot> {
  claim every other_id: Text {
    if other_id != id and @viewings.row(other_id) is some(it) and is_standing(it, work_id) {
      result.has(it.slot)
    }
  }

  claim every slot in result {
    any other_id: Text {
      other_id != id
        and @viewings.row(other_id) is some(it)
        and is_standing(it, work_id)
        and it.slot == slot
    }
  }

  rows = @viewings.all_with_key(it => it.work, work_id).to_list()
  rows.filter(row => row.0 != id).map(row => row.1.slot)
}

pub fn State.viewings_of(self, _viewer: Viewer, work_id: Str) -> List<(Text, Viewing)> {
  @viewings.all_with_key(it => it.work, work_id).to_list()
}

// The work's viewings on these days, unless they're cancelled.
pub fn State.ids_during(self, _viewer: Viewer, work_id: Str, days: Days) -> List<Text> {
  claim every id: Text {
    result.has(id) == (@viewings.row(id) is some(it) and is_during(it, work_id, days))
  }

  claim result.strictly_sorted((a, b) => a < b)

  ids = @viewings.all_with_key(it => it.work, work_id).keys()
  ids.filter(id => @viewings.get(id) is some(it) and days.has(it.slot.day))
}

pub fn State.viewings_during(
  self,
  viewer: Viewer,
  work_id: Str,
  days: Days,
) -> List<(Text, Viewing)> {
  @viewings.get_all(@ids_during(viewer, work_id, days))
}

// Both days are included. Researchers aren't given cancelled viewings.
pub fn State.viewings_between(
  self,
  viewer: Viewer,
  first: Date,
  last: Date,
) -> List<(Text, Viewing)> {
  rows = @viewings.all_by(it => it.day).from(first).through(last).to_list()
  rows.filter(row => row.1.outcome is not :cancelled or viewer.may(:see_holders))
}

pub fn State.work_name(self, viewing: Viewing) -> Text {
  work = @works.get(viewing.work_id) else panic("a work that has viewings is never removed")
  work.details.name()
}

// ## Who asked

pub fn State.own_viewings(self, viewer: Viewer) -> List<(Text, Viewing)> {
  @viewings.get_all(@ids_held_by(viewer.id))
}

// The viewings that someone would lose by being given this role. Only a custodian keeps those that
// they reserved as one, and that haven't begun.
pub fn State.lost_with_role(
  self,
  viewer: Viewer,
  holder_id: Text,
  role: Role,
  now: LocalTime,
) -> List<Text> {
  require viewer.may(:see_holders)

  if role is :custodian { return [] }
  @ids_held_by(holder_id).filter(id => {
    Viewing { kind: :custodian, slot, outcome, .. } = @viewings.get(id) else return false
    outcome is not :cancelled and not slot.has_begun(now)
  })
}

fn State.ids_held_by(self, holder_id: Text) -> List<Text> {
  claim every id: Text { result.has(id) == (@requests.row(id)?.owner == holder_id) }
  claim result.strictly_sorted((a, b) => a < b)

  @requests.all_with_key(it => it.holder, holder_id).keys()
}

// Returns the id of a viewing's holder, and their request, if the viewer may know them. Nothing
// else can look inside a request.
pub fn State.request(self, viewer: Viewer, id: Str) -> (Text, Request)? {
  claim if result is not none and viewer.role is :researcher {
    @requests.row(id)?.owner == viewer.id
  }

  claim if result is some((holder_id, request)) {
    @requests.row(id) is some(row) and row.owner == holder_id and inside(row) == request
  }

  stored = try @requests.get(id)
  if stored.owner != viewer.id and not viewer.may(:see_holders) { return none }
  (stored.owner, try stored.read(private_rows.read_as(stored.owner)))
}

// Returns a viewing with its request. One whose holder the viewer may not know is as good as
// missing.
pub fn State.open_viewing(self, viewer: Viewer, id: Str) -> (Viewing, Request) {
  (some(viewing), some((_, request))) = (@viewings.get(id), @request(viewer, id))
    else fail calls.not_found("There's no viewing here that you can open.")
  (viewing, request)
}

// ## Who may change a viewing

// Returns none if the viewer may cancel it. The page offers its button by this too.
pub fn State.refusal_to_cancel(
  self,
  viewer: Viewer,
  id: Str,
  viewing: Viewing,
  now: LocalTime,
) -> Text? {
  if @requests.get(id)?.owner != viewer.id and not viewer.may(:conserve) {
    return "Only its holder or a conservator can cancel a viewing."
  }

  if viewing.outcome is :cancelled { return "This viewing has already been cancelled." }
  if viewing.slot.has_begun(now) {
    return "This viewing has begun, so it can't be cancelled. A conservator can correct it afterwards."
  }

  none
}

pub table RefusalToReschedule | message: Str {
  not_holder                  | "Only its holder can reschedule a viewing."
  cancelled                   | "This viewing has been cancelled, so it can't be rescheduled."
  begun                       | "This viewing has begun, so it can't be rescheduled."
  not_custodian               | "Only a custodian can reschedule a custodian's viewing."
  at_limit                    | wording.no_reschedulings_left
}

// Each rescheduling saves the whole history again, and stops a cancelling that's under way.
const most_reschedulings = 10

// Returns none if the viewer may give it another time. The page offers its button by this too. The
// limit comes last, since the page mentions it only to someone whom nothing else stops.
pub fn State.refusal_to_reschedule(
  self,
  viewer: Viewer,
  id: Str,
  viewing: Viewing,
  request: Request,
  now: LocalTime,
) -> RefusalToReschedule? {
  if @requests.get(id)?.owner != viewer.id { return :not_holder }
  if viewing.outcome is :cancelled { return :cancelled }
  if viewing.outcome is :corrected(_) or viewing.slot.has_begun(now) { return :begun }
  if viewing.kind is :custodian and viewer.role is not :custodian { return :not_custodian }
  if request.reschedulings() >= most_reschedulings { return :at_limit }
  none
}

pub fn Viewer.refusal_to_correct(self, viewing: Viewing, now: LocalTime) -> Text? {
  if not @may(:conserve) { return "Only a conservator can correct a viewing." }
  if viewing.outcome is :cancelled {
    return "This viewing was cancelled, so there's nothing to correct."
  }

  if not viewing.slot.has_ended(now) { return "A viewing can be corrected once it has finished." }
  none
}

// ## Warnings of unsent mail

// The cancelled viewings that conservators are warned of, since their holders may still come.
pub fn State.ids_to_warn_of(self, viewer: Viewer, now: Now) -> List<Text> {
  require viewer.may(:conserve)
  claim every id: Text {
    result.has(id)
      == (@untold.row(id) is some(it)
        and (it.is_given_up or now - it.cancelled_at >= 60m)
        and @viewings.row(id) is some(viewing)
        and not has_begun(viewing.slot, now))
  }

  local = hours.local(now)
  @untold.all().keys().filter(id => {
    (some(untold), some(viewing)) = (@untold.get(id), @viewings.get(id)) else return false
    (untold.is_given_up or now >= untold.cancelled_at + 1h) and not viewing.slot.has_begun(local)
  })
}

// Returns any viewing, and takes no viewer, since a cancelling's mail has none. So pass only an id
// from a notice or a warning, and never one that a caller gave.
pub fn State.viewing_for_notice(self, id: Str) -> Viewing {
  @viewings.get(id) else panic("a viewing is never erased")
}

// ## Overruns

// An open report. `number` is its place in the viewing's history, which tells it from a later one
// with the same figures.
pub data Report { number: Int, figures: Exposure, reason: Remark }

// Returns a viewing's open report, if the viewer may open that viewing.
pub fn State.report(self, viewer: Viewer, id: Str) -> Report? {
  history = (try @request(viewer, id)).1.history
  figures = try @reports.get(id)?.figures

  // Whatever else can happen to the viewing ends the report, so that's the last entry.
  entry = history.last() else panic("every report is in its viewing's history")
  Report { number: history.size, figures, reason: entry.reason }
}

// ## Spells

// When the work is out for a spell, and for what.
pub fn State.spell_days(self, _viewer: Viewer, work_id: Str) -> List<SpellDays> {
  standing = @spells.all_with_key(it => it.work, work_id).values()
  standing.map(spell => SpellDays { kind: spell.terms.kind, days: spell.terms.days })
}

// One of the work's spells that has any of these days.
pub fn State.spell_during(self, viewer: Viewer, work_id: Str, days: Days) -> SpellDays? {
  claim (result is not none) == @is_out_on(work_id, days)

  @spell_days(viewer, work_id).first_where(it => it.days.overlap(days))
}

// Researchers aren't given cancelled spells.
pub fn State.spells_of(self, viewer: Viewer, work_id: Str) -> List<(Text, Spell)> {
  claim if viewer.role is :researcher {
    every row in result { not row.1.is_cancelled }
  }

  rows = @spells.all_with_key(it => it.ever, work_id).to_list()
  rows.filter(row => not row.1.is_cancelled or viewer.may(:see_holders))
}

// Every work's spells that have one of these days.
pub fn State.spells_during(self, _viewer: Viewer, days: Days) -> List<(Text, Spell)> {
  claim every row in result { not row.1.is_cancelled }

  rows = @spells.all_by(it => it.last).from(days.first).to_list()
  rows.filter(row => row.1.terms.days.first <= days.last)
}

// Returns a spell with its note and history. To a researcher, it's as good as missing.
pub fn State.open_spell(self, viewer: Viewer, id: Str) -> (Spell, SpellRecord) {
  claim if succeeds { viewer.role is :custodian | :conservator }

  (true, some(spell), some(record)) = (
    viewer.may(:see_holders),
    @spells.get(id),
    @spell_records.get(id),
  ) else fail calls.not_found("There's no spell here that you can open.")
  (spell, record)
}

// Why the work can't have this spell, however much light is left, or none if it can.
pub fn State.refusal_to_book(
  self,
  viewer: Viewer,
  work_id: Str,
  terms: Terms,
  now: LocalTime,
) -> Text? {
  claim succeeds == (@works.row(work_id) is not none)
  claim if succeeds { (result is none) == @can_take(work_id, terms, now) }

  (work, days) = (@work(viewer, work_id), terms.days)
  if not terms.daily.is_dark() {
    if work.is_resting { return "This work is resting, so it takes only dark spells." }
    if [days.first.year, days.last.year].first_where(it => @is_closed(work_id, it)) is some(year) {
      return "{wording.closed(year)}, so that year takes only dark spells."
    }
  }

  if @spell_during(viewer, work_id, days) is some(other) {
    return "This work is already {other.kind.state} from {wording.day(other.days.first)} to {wording.day(other.days.last)}."
  }

  during = @viewings_during(viewer, work_id, days)
  (_, fixed) = try during.first_where(((_, it)) => it.kind is :custodian or it.slot.has_begun(now))
  day = wording.day(fixed.slot.day)
  match fixed.kind {
    :custodian => "A custodian has a viewing on {day}, which a spell can't displace."
    :research => "A viewing on {day} has already begun."
  }
}

pub data SpellReport { figures: Daily, reason: Remark }

// Returns a spell's open report, if the viewer may open that spell.
pub fn State.spell_report(self, viewer: Viewer, id: Str) -> SpellReport? {
  if not viewer.may(:see_holders) { return none }
  figures = try @spell_reports.get(id)?.figures

  // Whatever else can happen to the spell ends the report, so that's the last entry.
  entry =
    @spell_records.get(id)?.history.last() else panic("every report is in its spell's history")
  SpellReport { figures, reason: entry.reason }
}
